// How one event moves a call through a chart.
must not panic

import ./chart { Chart, Reaction, Transition }
import ./nesting { Nesting }

// The states that a call leaves and enters, each in the order that their actions run.
pub data Move { exits: List<Size> = [], entries: List<Size> = [], to: Size }

pub data Step { event: Text, from: Size, reaction: Reaction, move: Move }

pub fn Move.is_within(self, chart: Chart) -> Bool {
  @exits.all(state => state < chart.states.size)
    and @entries.all(state => state < chart.states.size)
}

// No state surrounds itself, so these two also say that none is listed twice.
pub spec fn runs_inward(nesting: Nesting, states: [Size]) -> Bool {
  every later in 0..states.size {
    every earlier in 0..later { nesting.surrounds(states[earlier], states[later]) }
  }
}

pub spec fn runs_outward(nesting: Nesting, states: [Size]) -> Bool {
  every later in 0..states.size {
    every earlier in 0..later { nesting.surrounds(states[later], states[earlier]) }
  }
}

// Whatever an entry action seizes, the exit action gets one chance to release. A call never exits a
// state that it isn't in, enters one that it's still in, or crosses a border without the action.
pub spec fn is_balanced(nesting: Nesting, from: Size, move: Move) -> Bool {
  every state: Size {
    (exits, enters) = (move.exits.has(state), move.entries.has(state))
    match (nesting.holds(state, from), nesting.holds(state, move.to)) {
      (true, true) => exits == enters
      (was_in, is_in) => exits == was_in and enters == is_in
    }
  }
}

// Whether `leaf` is the one that's written first, of the leaves that `state` holds.
spec fn is_first_leaf(nesting: Nesting, state: Size, leaf: Size) -> Bool {
  nesting.holds(state, leaf) and nesting.is_leaf(leaf) and every other: Size {
    if nesting.holds(state, other) and nesting.is_leaf(other) { leaf <= other }
  }
}

// A new call enters the first state, and the first state inside that, and so on.
pub fn start(chart: Chart) -> Move? {
  claim (result is none) == (chart.nesting.size() == 0)
  claim if result is some(move) { is_first_leaf(chart.nesting, 0, move.to) }
  claim if result is some(move) {
    move.exits.is_empty() and runs_inward(chart.nesting, move.entries) and every state: Size {
      move.entries.has(state) == chart.nesting.holds(state, move.to)
    }
  }

  if chart.nesting.size() == 0 { return none }
  to = chart.nesting.first_leaf(0)
  Move { entries: chart.nesting.path(to), to }
}

// What happens when an event reaches a call that rests in `from`.
pub fn step(chart: Chart, from: Size, event: Str) -> Step {
  claim result.event == event and result.from == from
  claim result.reaction == chart.reaction(from, event)
  claim runs_outward(chart.nesting, result.move.exits)
  claim runs_inward(chart.nesting, result.move.entries)
  claim is_balanced(chart.nesting, from, result.move)
  claim if result.reaction is :handled(owner, transition) and transition.target is :state(target) {
    result.move.entries.has(target)
      and is_first_leaf(chart.nesting, target, result.move.to)
      // A state that's round both ends of the transition isn't disturbed, and the rest are exited.
      and every state: Size {
        is_shared = chart.nesting.holds(state, owner) and chart.nesting.surrounds(state, target)
        result.move.exits.has(state) == (chart.nesting.holds(state, from) and not is_shared)
      }
  } else {
    result.move.to == from and result.move.exits.is_empty() and result.move.entries.is_empty()
  }

  reaction = chart.reaction(from, event)
  move = if reaction is :handled(owner, transition) and transition.target is :state(target) {
    cross(chart.nesting, from, owner, target)
  } else {
    Move { to: from }
  }

  Step { event, from, reaction, move }
}

// The actions that run between the exits and the entries.
pub fn Step.actions(self) -> List<Text> {
  claim if @reaction is :handled(_, Transition { target: :state(_) | :stay, actions, .. }) {
    result == actions
  } else {
    result.is_empty()
  }

  :handled(_, transition) = @reaction else return []
  if transition.target == :broken { [] } else { transition.actions }
}

// The target is always entered afresh, so a transition to its own state, or to a parent, exits that
// first. One from a parent to a state inside it stays in the parent.
fn is_kept(nesting: Nesting, state: Size, owner: Size, target: Size) -> Bool {
  nesting.holds(state, owner) and nesting.surrounds(state, target)
}

fn cross(nesting: Nesting, from: Size, owner: Size, target: Size) -> Move {
  require target < nesting.size()

  to = nesting.first_leaf(target)
  exits = crossed(nesting, from, owner, target).reversed()
  Move { exits, entries: crossed(nesting, to, owner, target), to }
}

// The states round `leaf` whose borders the transition crosses.
fn crossed(nesting: Nesting, leaf: Size, owner: Size, target: Size) -> List<Size> {
  claim runs_inward(nesting, result)
  claim every state: Size {
    result.has(state) == (nesting.holds(state, leaf) and not is_kept(nesting, state, owner, target))
  }

  nesting.path(leaf).filter(state => not is_kept(nesting, state, owner, target))
}
