// Which timers a state starts, and which of them could run out.
must not panic

import ./chart { Chart }
import ./lengths { Length }

// The timer of one `after` line.
pub data Timer { state: Size, name: Text, line: Size, length: Length }

// The timers that start whenever this state is entered. A line with a mistake or a conflict starts
// none.
pub fn started_by(chart: Chart, state: Size) -> List<Timer> {
  require state < chart.states.size

  var timers = List<Timer>()
  for transition in chart.states[state].transitions {
    length = transition.length else continue
    if transition.target != :broken and chart.own(state, transition.event).size == 1 {
      timers.push(Timer { state, name: transition.event, line: transition.line, length })
    }
  }

  timers
}

// Whether a call in `leaf` is in an inner state with an `after` line of the same name, even one
// that starts no timer.
pub fn Timer.is_overridden(self, chart: Chart, leaf: Size) -> Bool {
  for inner in @state + 1..=leaf {
    if chart.nesting.holds(inner, leaf) and chart.has_after_line(inner, @name) { return true }
  }

  false
}

// The events that could come to a call in `leaf`, however long its timers are.
pub fn possible_events(chart: Chart, leaf: Size) -> List<Text> {
  var events = chart.events.filter(event => not chart.is_timer(event))
  for state in chart.nesting.path(leaf) {
    for timer in started_by(chart, state) {
      if not timer.is_overridden(chart, leaf) { events.push(timer.name) }
    }
  }

  events
}
