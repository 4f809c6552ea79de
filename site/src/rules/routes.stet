// Which states a call could get to, whatever the lengths of its timers.
must not panic

import ./call { Move, Step }
import ./chart { Chart }
import ./nesting { Nesting }
import ./timers { is_possible, possible_events }

// `leaves` has each leaf that a call can reach, and `left` has every state, leaf or parent, that it
// can get out of on the way.
pub data Reach { leaves: Set<Size>, left: Set<Size> }

// Whether the leaf that this step takes a call to is noted, and so is each state that it leaves.
pub spec fn notes_step(leaves: Set<Size>, left: Set<Size>, chart: Chart, step: Step) -> Bool {
  leaves.has(step.move.to) and every state: Size {
    if chart.nesting.holds(state, step.from) and not chart.nesting.holds(state, step.move.to) {
      left.has(state)
    }
  }
}

spec fn notes_steps(leaves: Set<Size>, left: Set<Size>, chart: Chart, leaf: Size) -> Bool {
  every event: Text {
    if is_possible(chart, leaf, event) {
      notes_step(leaves, left, chart, call.step(chart, leaf, event))
    }
  }
}

// Whether the search has missed no step that a call could take.
pub spec fn Reach.is_complete(self, chart: Chart, from: Size) -> Bool {
  @leaves.has(from) and every leaf in @leaves { notes_steps(@leaves, @left, chart, leaf) }
}

pub fn from_state(chart: Chart, from: Size) -> Reach {
  claim result.is_complete(chart, from)

  var leaves = Set<Size>(), left = Set<Size>(), queue = Deque<Size>()
  leaves.add(from)
  queue.push_back(from)
  while queue.pop_front() is some(leaf) {
    // Each leaf that has been found is either waiting, or has had every event tried.
    invariant leaves.has(from) and every waiting in queue { leaves.has(waiting) }
    invariant every known in leaves { queue.has(known) or notes_steps(leaves, left, chart, known) }

    events = possible_events(chart, leaf)
    for done, event in events {
      invariant leaves.has(from)
        and leaves.has(leaf)
        and every waiting in queue { leaves.has(waiting) }
      invariant every sent in events[..done] {
        notes_step(leaves, left, chart, call.step(chart, leaf, sent))
      }

      invariant every known in leaves {
        known == leaf or queue.has(known) or notes_steps(leaves, left, chart, known)
      }

      move = call.step(chart, leaf, event).move
      note_left(edit left, chart, move)
      prove every state: Size {
        if chart.nesting.holds(state, leaf) and not chart.nesting.holds(state, move.to) {
          left.has(state)
        }
      }

      if leaves.has(move.to) { continue }
      leaves.add(move.to)
      queue.push_back(move.to)
    }
  }

  Reach { leaves, left }
}

// A state that's exited and entered again hasn't been left.
fn note_left(edit left: Set<Size>, chart: Chart, move: Move) {
  claim every state: Size {
    left.has(state)
      == ((old left).has(state)
        or (move.exits.has(state) and not chart.nesting.holds(state, move.to)))
  }

  for state in move.exits {
    if not chart.nesting.holds(state, move.to) { left.add(state) }
  }
}

pub fn Reach.gets_into(self, nesting: Nesting, state: Size) -> Bool {
  @leaves.any(leaf => nesting.holds(state, leaf))
}
