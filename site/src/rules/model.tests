// Checks the reader and the call together against a plain model, which keeps a stack of the states
// that the call is in. It shares no code with them.
import ./call
import ./reader
import ./sketches { Signal, Sketch, Sketches, depths_of, text_of }

type Model { sketches: List<Sketch>, stack: List<Int> = [], log: List<Text> = [] }

fn Model.parent(self, state: Int) -> Int? {
  depths = depths_of(@sketches)
  Int(try depths[..state].find_last_where(depth => depth < depths[state]))
}

fn Model.ancestors(self, state: Int) -> List<Int> {
  parent = @parent(state) else return []
  @ancestors(parent) + [parent]
}

fn Model.enter(edit self, target: Int) {
  for state in @ancestors(target) + [target] {
    if @stack.has(state) { continue }
    @stack.push(state)
    @log.push("enter {state}")
  }

  if target + 1 < @sketches.size and @parent(target + 1) == target { @enter(target + 1) }
}

fn Model.send(edit self, signal: Signal) {
  owner = copy @stack.last_where(state => @sketches[state].wishes.any(it => it.signal == signal))
    else return
  [wish] = @sketches[owner].wishes.filter(it => it.signal == signal) else return
  target = Int(wish.target else return) % @sketches.size
  shared = (@ancestors(owner) + [owner]).filter(state => @ancestors(target).has(state))
  while @stack != shared {
    @log.push("exit {@stack.pop() else panic("the stack begins with these")}")
  }

  @enter(target)
}

fn log_of(move: call.Move) -> List<Text> {
  move.exits.map(state => "exit {state}") + move.entries.map(state => "enter {state}")
}

test "a call runs the same exits and entries as the model" (
  sketches: Sketches,
  signals: List<Signal>,
) {
  var model = Model { sketches }
  model.enter(0)
  for signal in signals { model.send(signal) }

  chart = reader.read(text_of(sketches)).chart
  opening = call.start(chart) else panic("the chart has a state")
  steps = call.replay(chart, signals.map(signal => Text(signal.name)))
  expect log_of(opening) + steps.flat_map(step => log_of(step.move)) == model.log
}
