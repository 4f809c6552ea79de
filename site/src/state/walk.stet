// The call that's being walked through the chart.
//
// Only its events are kept. They're sent again whenever the text changes, so the call can never be
// in a state that has been deleted, and mending a gap shows at once what the call would have done.
import widgets/toasts

import ../rules/call
import ../rules/clock { Click }
import ../rules/search
import ../rules/syntax { name_key }
import ./document

var sent = List<Text>()

pub live opening = call.start(document.chart)
pub live steps = call.replay(document.chart, @sent.map(event => as_spelled_now(event)))
pub live current: Size? = @opening.map(move => call.position(move, @steps))

// The states that the call is in, from the outermost to the leaf.
pub live path: List<Size> = if @current is some(leaf) {
  document.chart.nesting.path(leaf)
} else {
  []
}

fn as_spelled_now(event: Str) -> Text {
  key = name_key(event)
  document.chart.events.first_where(known => name_key(known) == key) else event
}

// The state whose transitions would get this event, if it were sent now.
pub fn decider(event: Str) -> Size? { document.chart.reaction(try @current, event).owner() }

pub fn send(event: Str) { @sent.push(event) }

// Makes the fewest clicks that get the call from where it is into this state.
pub fn go_to(state: Size) {
  chart = document.chart
  walked = clock.replay(chart, @sent.map(event => Click.event(as_spelled_now(event)))) else return
  way = "from {chart.name(walked.position.leaf)} to {chart.name(state)}"
  found = search.fewest_clicks(chart, walked.position, state) catch why {
    toasts.show(why.reason(way), kind: :warning)
    return
  }

  for click in found {
    if click is :event(name) | :timer(name) { send(name) }
  }
}

pub fn step_back() { _ = @sent.pop() }

pub fn restart() { @sent.clear() }
