// The call that's being walked through the chart.
//
// Only its clicks are kept. They're made again whenever the text changes, so the call can never be
// in a state that has been deleted, and mending a gap shows at once what the call would have done.
import widgets/toasts

import ../rules/chart { anything_else }
import ../rules/clock { Call, Click }
import ../rules/lengths { Length }
import ../rules/position { Running }
import ../rules/search
import ../rules/syntax { name_key }
import ./document

var clicks = List<Click>()

live spellings = Map.of(document.chart.events, event => (name_key(event), event))

pub live call: Call? = clock.replay(document.chart, @clicks.map(click => as_spelled_now(click)))
pub live current: Size? = @call?.position.leaf
pub live step_count: Size = @call?.steps.size else 0
pub live can_step_back = @call?.last_click is not none
pub live can_restart = not @clicks.is_empty() and @call is not none

// The states that the call is in, from the outermost to the leaf.
pub live path: List<Size> = if @current is some(leaf) {
  document.chart.nesting.path(leaf)
} else {
  []
}

// The timers that could run out now, with the soonest first.
pub live running_timers: List<Running> = if @call?.position is some(here) {
  here.running
    .filter(it => not it.timer.is_overridden(document.chart, here.leaf))
    .sorted_by(it => it.left)
} else {
  []
}

fn as_spelled_now(click: Click) -> Click {
  match click {
    :event(name) => :event(@spellings.get(name_key(name)) else name)
    :timer(name) => :timer(@spellings.get(name_key(name)) else name)
    :wait(_) => click
  }
}

// The state whose transitions would get this event, if it were sent now.
pub fn decider(event: Str) -> Size? { document.chart.reaction(try @current, event).owner() }

// The timer of this name that could run out now.
pub fn running(name: Str) -> Running? { (try @call).position.timer_named(document.chart, name) }

pub fn can_send(event: Str) -> Bool {
  event != anything_else and (not document.chart.is_timer(event) or running(event) is not none)
}

// Sends an event, or waits for a timer to send its own.
pub fn send(event: Str) {
  @clicks.push(if document.chart.is_timer(event) { :timer(event) } else { :event(event) })
}

pub fn wait(length: Length) { @clicks.push(:wait(length)) }

// Makes the fewest clicks that get the call from where it is into this state.
pub fn go_to(state: Size) {
  (chart, from) = (document.chart, @call?.position else return)
  found = search.fewest_clicks(chart, from, state) catch why {
    toasts.show(why.reason("from {chart.name(from.leaf)} to {chart.name(state)}"), kind: :warning)
    return
  }

  @clicks.extend(found)
}

// Any later clicks do nothing in today's text, so they go too.
pub fn step_back() { @clicks.truncate(@call?.last_click else return) }

pub fn restart() { @clicks.clear() }
