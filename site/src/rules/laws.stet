// What has to be true of a whole call, going by its log alone. Nothing here is ever run.
import ./call { Move, is_balanced, runs_inward, runs_outward }
import ./chart { Chart }
import ./nesting { Nesting }
import ./position { TimedStep }

// Where a call rests once it has taken these steps.
pub spec fn rests_in(opening: Move, steps: [TimedStep]) -> Size {
  if steps.size == 0 { opening.to } else { steps[steps.size - 1].step.move.to }
}

// Each step is the one that its event makes, from where the last one ended.
pub spec fn is_chain(chart: Chart, opening: Move, steps: [TimedStep]) -> Bool {
  every at, taken in steps {
    taken.step == call.step(chart, rests_in(opening, steps[..at]), taken.step.event)
  }
}

// How many more times the call has entered this state than it has exited it.
spec fn exits_owed(opening: Move, steps: [TimedStep], state: Size) -> Int {
  opening.entries.count_of(state)
    + steps.sum(it => it.step.move.entries.count_of(state) - it.step.move.exits.count_of(state))
}

// The call owes one exit to each state that it's in, and none to any other.
pub spec fn is_settled(nesting: Nesting, opening: Move, steps: [TimedStep]) -> Bool {
  every state: Size {
    is_in = nesting.holds(state, rests_in(opening, steps))
    exits_owed(opening, steps, state) == if is_in { 1 } else { 0 }
  }
}

// A list that runs inward or outward has no state twice.
pub proof fn counts_once(nesting: Nesting, states: [Size]) {
  require runs_inward(nesting, states) or runs_outward(nesting, states)
  claim every state: Size {
    states.count_of(state) == if states.has(state) { 1 } else { 0 }
  }

  if states.size > 0 { counts_once(nesting, states[..states.size - 1]) }
}

pub proof fn stays_settled(nesting: Nesting, opening: Move, steps: [TimedStep], next: TimedStep) {
  require is_settled(nesting, opening, steps)
  require is_balanced(nesting, rests_in(opening, steps), next.step.move)
  require runs_outward(nesting, next.step.move.exits)
    and runs_inward(nesting, next.step.move.entries)
  claim is_settled(nesting, opening, steps + [next])

  // `is_balanced` says which states are listed, and these turn that into counts.
  counts_once(nesting, next.step.move.exits)
  counts_once(nesting, next.step.move.entries)
}
