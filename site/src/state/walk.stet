// The call that's being walked through the chart.
//
// Only its events are kept. They're sent again whenever the text changes, so the call can never be
// in a state that has been deleted, and mending a gap shows at once what the call would have done.
import widgets/toasts

import ../rules/call
import ../rules/routes
import ../rules/syntax { name_key }
import ./document

var sent = List<Text>()

pub live opening = call.start(document.chart)
pub live steps = call.replay(document.chart, @sent.map(event => as_spelled_now(event)))
pub live current: Size? = @opening.map(move => call.position(move, @steps))

// The states that the call is in, from the outermost to the leaf.
pub live path: List<Size> = if @current is some(leaf) {
  document.chart.nesting.path(leaf)
} else {
  []
}

fn as_spelled_now(event: Str) -> Text {
  key = name_key(event)
  document.chart.events.first_where(known => name_key(known) == key) else event
}

// The state whose transitions would get this event, if it were sent now.
pub fn decider(event: Str) -> Size? { document.chart.reaction(try @current, event).owner() }

pub fn send(event: Str) { @sent.push(event) }

// Sends the fewest events that get the call from where it is into this state.
pub fn go_to(state: Size) {
  (chart, leaf) = (document.chart, @current else return)
  if routes.between(chart, leaf, state) is some(events) {
    @sent.extend(events)
  } else {
    toasts.show("No events lead from {chart.name(leaf)} to {chart.name(state)}.", kind: :warning)
  }
}

pub fn step_back() { _ = @sent.pop() }

pub fn restart() { @sent.clear() }
