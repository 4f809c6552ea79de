// The states that a call can get into and never out of, and the proof that it really can't.
must not panic

import ./call { Move }
import ./chart { Chart }
import ./clock { Call, Click }
import ./laws { are_on_buttons }
import ./nesting { Nesting }
import ./reach { Reach, notes_step }
import ./timers

// Whatever buttons are clicked and however long the waits, no step of the call goes from inside
// this state to outside it.
pub spec fn is_never_left(chart: Chart, state: Size) -> Bool {
  opaque
  every clicks: List<Click> {
    if are_on_buttons(chart, clicks) and clock.replay(chart, clicks) is some(walked) {
      every taken in walked.steps {
        if chart.nesting.holds(state, taken.step.from) {
          chart.nesting.holds(state, taken.step.move.to)
        }
      }
    }
  }
}

// Of traps that are inside one another, this has just the innermost.
pub fn find(chart: Chart, opening: Move, reach: Reach) -> Set<Size> {
  proved require call.start(chart) == opening and reach.is_complete(chart, opening.to)
  claim every trap in result { is_never_left(chart, trap) }

  traps = innermost_unescaped(chart.nesting, reach)
  prove every trap in traps { is_never_left(chart, trap) } by {
    stays_in(chart, opening, reach, trap)
  }

  traps
}

fn innermost_unescaped(nesting: Nesting, reach: Reach) -> Set<Size> {
  var traps = Set<Size>()

  // A state comes before those inside it, so going backward settles them first.
  for state in reverse 0..nesting.size() {
    if reach.escaped.has(state) or holds_whole_chart(nesting, state) { continue }
    is_reached = reach.gets_into(nesting, state)
    if is_reached and not traps.any(inner => nesting.holds(state, inner)) { traps.add(state) }
  }

  traps
}

// Whether this is a parent, and every other state is inside it or round it.
fn holds_whole_chart(nesting: Nesting, state: Size) -> Bool {
  if nesting.is_leaf(state) { return false }
  for other in 0..nesting.size() {
    if not (nesting.holds(state, other) or nesting.holds(other, state)) { return false }
  }

  true
}

// A call only ever rests where the search has been, so the search has seen all its ways out.
proof fn stays_in(chart: Chart, opening: Move, reach: Reach, state: Size) {
  require call.start(chart) == opening and reach.is_complete(chart, opening.to)
  require not reach.escaped.has(state)
  claim is_never_left(chart, state)

  prove every clicks: List<Click> {
    if are_on_buttons(chart, clicks) and clock.replay(chart, clicks) is some(walked) {
      every taken in walked.steps { notes_step(reach.reached, reach.escaped, chart, taken.step) }
    }
  } by {
    if clock.replay(chart, clicks) is some(walked) {
      laws.sends_possible_events(chart, clicks)
      stays_in_reach(chart, walked, reach, walked.steps.size)
    }
  }
}

// Each step begins where the last one ended, so this goes by induction on the steps.
proof fn stays_in_reach(chart: Chart, walked: Call, reach: Reach, count: Size) {
  require laws.is_chain(chart, walked.opening, walked.steps) and count <= walked.steps.size
  require reach.is_complete(chart, walked.opening.to)
  require every it in walked.steps { timers.is_possible(chart, it.step.from, it.step.event) }
  claim every at in 0..count {
    notes_step(reach.reached, reach.escaped, chart, walked.steps[at].step)
  }

  if count > 0 { stays_in_reach(chart, walked, reach, count - 1) }
}
