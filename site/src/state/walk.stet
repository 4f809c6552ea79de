// The call that's being walked through the chart.
//
// Only its events are kept. They're sent again whenever the text changes, so the call can never be
// in a state that has been deleted, and mending a gap shows at once what the call would have done.
import ../rules/call
import ../rules/syntax { name_key }
import ./document

var sent = List<Text>()

pub live opening = call.start(document.chart)
pub live steps = call.replay(document.chart, @sent.map(event => as_spelled_now(event)))
pub live current: Size? = if @steps.last() is some(step) { step.move.to } else { @opening?.to }

// The states that the call is in, from the outermost to the leaf.
pub live path: List<Size> = if @current is some(leaf) {
  document.chart.nesting.path(leaf)
} else {
  []
}

fn as_spelled_now(event: Str) -> Text {
  key = name_key(event)
  document.chart.events.first_where(known => name_key(known) == key) else event
}

pub fn send(event: Str) { @sent.push(event) }

pub fn step_back() { _ = @sent.pop() }

pub fn restart() { @sent.clear() }
