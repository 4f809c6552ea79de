// Which timers a state starts, and which of them could run out.
must not panic

import ./chart { Chart }
import ./lengths { Length }

// The timer of one `after` line. `place` is that line's among its state's transitions, which are in
// the order that they're written.
pub data Timer { state: Size, place: Size, name: Text, length: Length }

// Whether this is the timer of an `after` line that has no mistake and no conflict.
pub spec fn is_sound(chart: Chart, timer: Timer) -> Bool {
  state = chart.states.get(timer.state) else return false
  line = state.transitions.get(timer.place) else return false
  line.event == timer.name
    and line.after?.length == timer.length
    and line.target != :broken
    and chart.count_named(timer.state, timer.name) == 1
}

// The timers that start whenever these states are entered.
pub fn started_by(chart: Chart, states: [Size]) -> List<Timer> {
  proved require states.all(state => state < chart.states.size)
  claim every timer: Timer {
    result.has(timer) == (states.has(timer.state) and is_sound(chart, timer))
  }

  var timers = List<Timer>()
  for done, state in states {
    invariant every it: Timer {
      timers.has(it) == (states[..done].has(it.state) and is_sound(chart, it))
    }

    for place, transition in chart.states[state].transitions {
      invariant every it: Timer {
        is_passed = states[..done].has(it.state) or (it.state == state and it.place < place)
        timers.has(it) == (is_passed and is_sound(chart, it))
      }

      length = transition.after?.length else continue
      if transition.target != :broken
          and chart.transitions_named(state, transition.event).size == 1 {
        timers.push(Timer { state, place, name: transition.event, length })
      }
    }
  }

  timers
}

// Whether a call in `leaf` is in an inner state with an `after` line of the same name, even one
// that starts no timer.
pub spec fn is_outranked(chart: Chart, timer: Timer, leaf: Size) -> Bool {
  any inner in timer.state + 1..chart.states.size {
    chart.nesting.holds(inner, leaf) and any line in chart.states[inner].transitions {
      line.after is not none and line.event == timer.name
    }
  }
}

pub fn Timer.is_overridden(self, chart: Chart, leaf: Size) -> Bool {
  claim result == is_outranked(chart, self, leaf)

  for inner in @state..=leaf {
    is_inside = inner > @state and chart.nesting.holds(inner, leaf)
    if is_inside and chart.has_after_line(inner, @name) { return true }
  }

  false
}

// Of two states that a call is in, the one with the higher number is further in.
pub spec fn wins_tie(timer: Timer, other: Timer) -> Bool {
  timer.state > other.state or (timer.state == other.state and timer.place <= other.place)
}

// Whether the event could come to a call in `leaf`, however long its timers are.
pub spec fn is_possible(chart: Chart, leaf: Size, event: Text) -> Bool {
  (chart.events.has(event) and not chart.is_timer(event)) or any timer: Timer {
    timer.name == event
      and is_sound(chart, timer)
      and chart.nesting.holds(timer.state, leaf)
      and not is_outranked(chart, timer, leaf)
  }
}

pub fn possible_events(chart: Chart, leaf: Size) -> List<Text> {
  claim every event: Text {
    if is_possible(chart, leaf, event) { result.has(event) }
  }

  events = chart.events.filter(event => not chart.is_timer(event))
  started = started_by(chart, chart.nesting.path(leaf))
  events + started.filter(timer => not timer.is_overridden(chart, leaf)).map(timer => timer.name)
}
