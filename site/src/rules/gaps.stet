// The cells of the table that still need something written for them.
must not panic

import ./chart { Chart, anything_else }

// A gap is an event that could reach a resting call and find nothing to do. A call never rests in a
// parent, and a timer that isn't running sends nothing, so those empty cells aren't gaps.
pub fn is_gap(chart: Chart, state: Size, event: Str) -> Bool {
  // A state with an “anything else” line has none, and nor has any state inside it.
  claim every outer: Size {
    if chart.nesting.holds(outer, state) and chart.count_named(outer, anything_else) > 0 {
      not result
    }
  }

  chart.nesting.is_leaf(state)
    and not chart.is_timer(event)
    and chart.reaction(state, event) is :unhandled
}

pub fn count(chart: Chart) -> Int {
  var total = 0
  for state in 0..chart.states.size {
    total += chart.events.count(event => is_gap(chart, state, event))
  }

  total
}

// Whether any event finds a gap, a conflict or a broken transition in this state.
pub fn needs_mending(chart: Chart, state: Size) -> Bool {
  chart.events.any(event => is_gap(chart, state, event) or chart.reaction(state, event).is_faulty())
}
