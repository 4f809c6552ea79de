// How a call moves through a chart.
must not panic

import ./chart { Chart, Reaction, Transition }
import ./nesting { Nesting }

// The states that a call leaves and enters, each in the order that their actions run.
pub data Move { exits: List<Size> = [], entries: List<Size> = [], to: Size }

pub data Step { event: Text, from: Size, reaction: Reaction, move: Move }

pub fn Move.is_within(self, chart: Chart) -> Bool {
  @exits.all(state => state < chart.states.size)
    and @entries.all(state => state < chart.states.size)
}

// No state surrounds itself, so these two also say that none is listed twice.
spec fn runs_inward(nesting: Nesting, states: [Size]) -> Bool {
  every later in 0..states.size {
    every earlier in 0..later { nesting.surrounds(states[earlier], states[later]) }
  }
}

spec fn runs_outward(nesting: Nesting, states: [Size]) -> Bool {
  every later in 0..states.size {
    every earlier in 0..later { nesting.surrounds(states[later], states[earlier]) }
  }
}

// Whatever an entry action seizes, the exit action gets one chance to release. A call never exits a
// state that it isn't in, enters one that it's still in, or crosses a border without the action.
spec fn is_balanced(nesting: Nesting, from: Size, move: Move) -> Bool {
  every state: Size {
    (exits, enters) = (move.exits.has(state), move.entries.has(state))
    match (nesting.holds(state, from), nesting.holds(state, move.to)) {
      (true, true) => exits == enters
      (was_in, is_in) => exits == was_in and enters == is_in
    }
  }
}

// Whether `leaf` is the one that's written first, of the leaves that `state` holds.
spec fn is_first_leaf(nesting: Nesting, state: Size, leaf: Size) -> Bool {
  nesting.holds(state, leaf) and nesting.is_leaf(leaf) and every other: Size {
    if nesting.holds(state, other) and nesting.is_leaf(other) { leaf <= other }
  }
}

// A new call enters the first state, and the first state inside that, and so on.
pub fn start(chart: Chart) -> Move? {
  claim (result is none) == (chart.nesting.size() == 0)
  claim if result is some(move) { is_first_leaf(chart.nesting, 0, move.to) }
  claim if result is some(move) {
    move.exits.is_empty() and runs_inward(chart.nesting, move.entries) and every state: Size {
      move.entries.has(state) == chart.nesting.holds(state, move.to)
    }
  }

  if chart.nesting.size() == 0 { return none }
  to = chart.nesting.first_leaf(0)
  Move { entries: chart.nesting.path(to), to }
}

// What happens when an event reaches a call that rests in `from`.
pub fn step(chart: Chart, from: Size, event: Str) -> Step {
  claim result.event == event and result.from == from
  claim result.reaction == chart.reaction(from, event)
  claim runs_outward(chart.nesting, result.move.exits)
  claim runs_inward(chart.nesting, result.move.entries)
  claim is_balanced(chart.nesting, from, result.move)
  claim if result.reaction is :handled(owner, transition) and transition.target is :state(target) {
    result.move.entries.has(target)
      and is_first_leaf(chart.nesting, target, result.move.to)
      // A state that's round both ends of the transition isn't disturbed, and the rest are exited.
      and every state: Size {
        is_shared = chart.nesting.holds(state, owner) and chart.nesting.surrounds(state, target)
        result.move.exits.has(state) == (chart.nesting.holds(state, from) and not is_shared)
      }
  } else {
    result.move.to == from and result.move.exits.is_empty() and result.move.entries.is_empty()
  }

  reaction = chart.reaction(from, event)
  move = if reaction is :handled(owner, transition) and transition.target is :state(target) {
    cross(chart.nesting, from, owner, target)
  } else {
    Move { to: from }
  }

  Step { event, from, reaction, move }
}

// The actions that run between the exits and the entries.
pub fn Step.actions(self) -> List<Text> {
  claim if @reaction is :handled(_, Transition { target: :state(_) | :stay, actions, .. }) {
    result == actions
  } else {
    result.is_empty()
  }

  :handled(_, transition) = @reaction else return []
  if transition.target == :broken { [] } else { transition.actions }
}

// The target is always entered afresh, so a transition to its own state, or to a parent, exits that
// first. One from a parent to a state inside it stays in the parent.
fn is_kept(nesting: Nesting, state: Size, owner: Size, target: Size) -> Bool {
  nesting.holds(state, owner) and nesting.surrounds(state, target)
}

fn cross(nesting: Nesting, from: Size, owner: Size, target: Size) -> Move {
  require target < nesting.size()

  to = nesting.first_leaf(target)
  exits = crossed(nesting, from, owner, target).reversed()
  Move { exits, entries: crossed(nesting, to, owner, target), to }
}

// The states round `leaf` whose borders the transition crosses.
fn crossed(nesting: Nesting, leaf: Size, owner: Size, target: Size) -> List<Size> {
  claim runs_inward(nesting, result)
  claim every state: Size {
    result.has(state) == (nesting.holds(state, leaf) and not is_kept(nesting, state, owner, target))
  }

  nesting.path(leaf).filter(state => not is_kept(nesting, state, owner, target))
}

// Where a call rests once it has taken these steps.
spec fn rests_in(opening: Move, steps: [Step]) -> Size {
  if steps.size == 0 { opening.to } else { steps[steps.size - 1].move.to }
}

pub fn position(opening: Move, steps: [Step]) -> Size {
  claim result == rests_in(opening, steps)

  steps.last()?.move.to else opening.to
}

// How many more times the call has entered this state than it has exited it.
spec fn exits_owed(opening: Move, steps: [Step], state: Size) -> Int {
  opening.entries.count_of(state)
    + steps.sum(it => it.move.entries.count_of(state) - it.move.exits.count_of(state))
}

// The call owes one exit to each state that it's in, and none to any other.
spec fn is_settled(nesting: Nesting, opening: Move, steps: [Step]) -> Bool {
  every state: Size {
    is_in = nesting.holds(state, rests_in(opening, steps))
    exits_owed(opening, steps, state) == if is_in { 1 } else { 0 }
  }
}

// Sends each event in turn to a new call.
pub fn replay(chart: Chart, events: [Text]) -> List<Step> {
  claim terminates
  claim result.size == if chart.states.is_empty() { 0 } else { events.size }
  claim if start(chart) is some(opening) {
    every at, taken in result {
      taken == step(chart, rests_in(opening, result[..at]), events[at])
    }
  }

  // However long the call has gone on, nothing has been seized twice, released twice or left
  // seized.
  claim if start(chart) is some(opening) {
    every count in 0..=result.size { is_settled(chart.nesting, opening, result[..count]) }
  }

  opening = start(chart) else return []
  var steps = List<Step>()
  proof counts_once(chart.nesting, opening.entries)
  for event in events {
    // The opening settles the call, and each balanced step keeps it so.
    invariant is_settled(chart.nesting, opening, steps)

    next = step(chart, position(opening, steps), event)
    proof stays_settled(chart.nesting, opening, steps, next)
    steps.push(next)
  }

  steps
}

// A list that runs inward or outward has no state twice.
proof fn counts_once(nesting: Nesting, states: [Size]) {
  require runs_inward(nesting, states) or runs_outward(nesting, states)
  claim every state: Size {
    states.count_of(state) == if states.has(state) { 1 } else { 0 }
  }

  if states.size > 0 { counts_once(nesting, states[..states.size - 1]) }
}

proof fn stays_settled(nesting: Nesting, opening: Move, steps: [Step], next: Step) {
  require is_settled(nesting, opening, steps)
  require is_balanced(nesting, rests_in(opening, steps), next.move)
  require runs_outward(nesting, next.move.exits) and runs_inward(nesting, next.move.entries)
  claim is_settled(nesting, opening, steps + [next])

  // `is_balanced` says which states are listed, and these turn that into counts.
  counts_once(nesting, next.move.exits)
  counts_once(nesting, next.move.entries)
}
