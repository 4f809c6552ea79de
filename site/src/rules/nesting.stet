// Which states are inside which.
//
// States are numbered in the order that they're written, so everything inside a state comes
// straight after it. It's enough to know where each such run ends.
must not panic

pub type Nesting { ends: List<Size> }
  claim every state in 0..@ends.size { state < @ends[state] <= @ends.size }
  // Whatever is inside an inner state is inside its parent too.
  claim every outer in 0..@ends.size {
    every inner in outer..@ends[outer] { @ends[inner] <= @ends[outer] }
  }

// Takes how deep each state is. A state holds those after it, up to the next that's no deeper.
pub fn Nesting.new(depths: [Size]) -> Nesting {
  claim result.size() == depths.size
  claim every outer: Int {
    every inner: Int {
      if result.holds(outer, inner) { 0 <= outer <= inner < depths.size }
    }
  }

  claim every outer in 0..depths.size {
    every inner in outer..depths.size {
      result.holds(outer, inner) == (every at in outer + 1..=inner { depths[at] > depths[outer] })
    }
  }

  Nesting { ends: List.filled_by(depths.size, state => end_of(depths, state)) }
}

fn end_of(depths: [Size], state: Size) -> Size {
  require state < depths.size
  claim state < result <= depths.size
  claim every at in state + 1..result { depths[at] > depths[state] }
  claim result == depths.size or depths[result] <= depths[state]

  for at in state + 1..depths.size {
    if depths[at] <= depths[state] { return at }
  }

  depths.size
}

pub fn Nesting.size(self) -> Size { @ends.size }

// Whether a call that's in `inner` is in `outer` too. A state holds itself.
pub fn Nesting.holds(self, outer: Int, inner: Int) -> Bool {
  0 <= outer < @ends.size and outer <= inner < @ends[outer]
}

// Like `holds`, but no state surrounds itself.
pub fn Nesting.surrounds(self, outer: Int, inner: Int) -> Bool {
  outer != inner and @holds(outer, inner)
}

// A leaf has no states inside it. A call only ever rests in a leaf.
pub fn Nesting.is_leaf(self, state: Size) -> Bool {
  claim result == (every inner: Int { not @surrounds(state, inner) })

  not @holds(state, state + 1)
}

// The states that hold this one, from the outermost to the state itself.
pub fn Nesting.path(self, state: Size) -> List<Size> {
  claim every outer: Size { result.has(outer) == @holds(outer, state) }
  claim every later in 0..result.size {
    every earlier in 0..later { @surrounds(result[earlier], result[later]) }
  }

  var path = List<Size>()
  for outer in 0..@ends.size {
    if @holds(outer, state) { path.push(outer) }
  }

  path
}

// Where a call that's sent to this state comes to rest, by going into the first state of each.
pub fn Nesting.first_leaf(self, state: Size) -> Size {
  require state < @size()
  claim @holds(state, result) and @is_leaf(result)
  claim every passed in state..result { not @is_leaf(passed) }

  var leaf = state
  while not @is_leaf(leaf) { leaf += 1 }
  leaf
}

// The states directly inside `parent`, or with none, those at the top of the chart.
pub fn Nesting.children(self, parent: Size?) -> List<Size> {
  require if parent is some(state) { state < @size() }

  var children = List<Size>(), next: Size = 0, end = @ends.size
  if parent is some(state) { (next, end) = (state + 1, @ends[state]) }
  while next < end {
    children.push(next)
    next = @ends[next]
  }

  children
}
