// What has to be true of a whole call, going by its log alone. Nothing here is ever run.
import ./call { Move, is_balanced, runs_inward, runs_outward }
import ./chart { Chart }
import ./clock { Click, TimedStep }
import ./nesting { Nesting }
import ./timers

// Where a call rests once it has taken these steps.
pub spec fn rests_in(opening: Move, steps: [TimedStep]) -> Size {
  if steps.size == 0 { opening.to } else { steps[steps.size - 1].step.move.to }
}

// Each step is the one that its event makes, from where the last one ended.
pub spec fn is_chain(chart: Chart, opening: Move, steps: [TimedStep]) -> Bool {
  every at, taken in steps {
    taken.step == call.step(chart, rests_in(opening, steps[..at]), taken.step.event)
  }
}

// How many more times the call has entered this state than it has exited it.
spec fn exits_owed(opening: Move, steps: [TimedStep], state: Size) -> Int {
  opening.entries.count_of(state)
    + steps.sum(it => it.step.move.entries.count_of(state) - it.step.move.exits.count_of(state))
}

// The call owes one exit to each state that it's in, and none to any other.
spec fn is_settled(nesting: Nesting, opening: Move, steps: [TimedStep]) -> Bool {
  every state: Size {
    is_in = nesting.holds(state, rests_in(opening, steps))
    exits_owed(opening, steps, state) == if is_in { 1 } else { 0 }
  }
}

// However long the call has gone on, nothing has been seized twice, released twice or left seized.
pub proof fn every_call_is_settled(chart: Chart, clicks: List<Click>) {
  claim if clock.replay(chart, clicks) is some(walked) {
    every count in 0..=walked.steps.size {
      is_settled(chart.nesting, walked.opening, walked.steps[..count])
    }
  }

  if clock.replay(chart, clicks) is some(walked) {
    settles(chart, walked.opening, walked.steps, walked.steps.size)
  }
}

// The opening settles the call, and each balanced step keeps it so.
proof fn settles(chart: Chart, opening: Move, steps: [TimedStep], last: Size) {
  require call.start(chart) == opening and is_chain(chart, opening, steps) and last <= steps.size
  claim every count in 0..=last { is_settled(chart.nesting, opening, steps[..count]) }

  if last == 0 {
    counts_once(chart.nesting, opening.entries)
  } else {
    settles(chart, opening, steps, last - 1)
    stays_settled(chart.nesting, opening, steps[..last - 1], steps[last - 1])
  }
}

// A list that runs inward or outward has no state twice.
proof fn counts_once(nesting: Nesting, states: [Size]) {
  require runs_inward(nesting, states) or runs_outward(nesting, states)
  claim every state: Size {
    states.count_of(state) == if states.has(state) { 1 } else { 0 }
  }

  if states.size > 0 { counts_once(nesting, states[..states.size - 1]) }
}

proof fn stays_settled(nesting: Nesting, opening: Move, steps: [TimedStep], next: TimedStep) {
  require is_settled(nesting, opening, steps)
  require is_balanced(nesting, rests_in(opening, steps), next.step.move)
  require runs_outward(nesting, next.step.move.exits)
    and runs_inward(nesting, next.step.move.entries)
  claim is_settled(nesting, opening, steps + [next])

  // `is_balanced` says which states are listed, and these turn that into counts.
  counts_once(nesting, next.step.move.exits)
  counts_once(nesting, next.step.move.entries)
}

// Each step of a call does what the table's cell and the button are worked out from.
pub proof fn calls_follow_the_table(chart: Chart, clicks: List<Click>) {
  claim if clock.replay(chart, clicks) is some(walked) {
    every it in walked.steps {
      it.step.reaction == chart.reaction(it.step.from, it.step.event)
    }
  }
}

// The steps that no timer made, as the clicks that would make them.
pub spec fn clicked_events(steps: [TimedStep]) -> [Click] {
  steps.filter(it => it.timer is none).map(it => Click.event(it.step.event))
}

pub spec fn sent_events(chart: Chart, clicks: [Click]) -> [Click] {
  clicks.filter(it => it is :event(name) and not chart.is_timer(name))
}

pub spec fn are_on_buttons(chart: Chart, clicks: [Click]) -> Bool {
  every click in clicks {
    if click is :event(name) { chart.events.has(name) }
  }
}

// The warnings about where a call can go leave out no event that it could get.
pub proof fn sends_possible_events(chart: Chart, clicks: List<Click>) {
  require are_on_buttons(chart, clicks)
  claim if clock.replay(chart, clicks) is some(walked) {
    every it in walked.steps { timers.is_possible(chart, it.step.from, it.step.event) }
  }

  if clock.replay(chart, clicks) is some(walked) {
    prove every it in walked.steps {
      if it.timer is none { clicked_events(walked.steps).has(Click.event(it.step.event)) }
    }
  }
}
