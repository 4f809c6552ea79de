// A chart of states, and what an event does in each of them.
must not panic

import ./lengths { Length }
import ./nesting { Nesting }

// A timer that runs out sends the event of its own name. This is the name of one that's given none.
pub const timeout = "timeout"

// A transition has this in place of its event if it's for all those that its state doesn't name.
pub const anything_else = "anything else"

// A transition that's written wrongly is kept, as `broken`. If it were dropped, a slip of the
// keyboard would hand its event to the parent, or settle a conflict.
pub type Target = state(Size) | stay | broken

// What only an `after` line has: its length as it was written, and as a time if that can be read.
pub data After { written_length: Text, length: Length? }

pub fn After.new(written_length: Str) -> After {
  After { written_length, length: some(lengths.parse(written_length)) catch _ { none } }
}

// Lines count from 1.
pub data Transition {
  event: Text,
  target: Target,
  actions: List<Text> = [],
  after: After? = none,
  line: Size = 0,
}

pub data State {
  name: Text,
  transitions: List<Transition> = [],
  entry_actions: List<Text> = [],
  exit_actions: List<Text> = [],
  line: Size = 0,
}

pub type Chart {
  pub readonly states: List<State>,
  pub readonly nesting: Nesting,
  pub readonly events: List<Text>,
  timer_names: Set<Text>,
}
  // The states and the nesting go by the same numbers, and every target is one of them.
  claim @nesting.size() == @states.size
  claim has_real_targets(@states)

pub spec fn has_real_targets(states: [State]) -> Bool {
  every state in states {
    every transition in state.transitions {
      if transition.target is :state(target) { target < states.size }
    }
  }
}

// `owner` is the state in which the transitions are written.
pub type Reaction =
  | unhandled
  | handled(owner: Size, transition: Transition)
  | conflict(owner: Size, rivals: List<Transition>)

pub data Conflict { state: Size, event: Text }

pub fn Transition.is_after_line(self) -> Bool { @after is not none }

pub fn Transition.is_ignore(self) -> Bool { @target == :stay and @actions.is_empty() }

pub fn Reaction.owner(self) -> Size? {
  match self {
    :unhandled => none
    :handled(owner, _) | :conflict(owner, _) => owner
  }
}

// The parent that `state` gets this reaction from, unless it's the state's own.
pub fn Reaction.inherited_by(self, state: Size) -> Size? {
  if @owner() == state { none } else { @owner() }
}

pub fn Reaction.transitions(self) -> List<Transition> {
  match self {
    :unhandled => []
    :handled(_, transition) => [transition]
    :conflict(_, rivals) => rivals
  }
}

pub fn Reaction.is_anything_else(self) -> Bool {
  @transitions().any(it => it.event == anything_else)
}

pub fn Reaction.is_faulty(self) -> Bool {
  self is :conflict(_, _) | :handled(_, Transition { target: :broken, .. })
}

pub fn Chart.new(
  take states: List<State>,
  take nesting: Nesting,
  take events: List<Text>,
  take timer_names: Set<Text> = Set(),
) -> Chart {
  proved require nesting.size() == states.size and has_real_targets(states)

  Chart { states, nesting, events, timer_names }
}

// A name that's on any `after` line is a timer throughout the chart.
pub fn Chart.is_timer(self, event: Str) -> Bool { event == timeout or @timer_names.has(event) }

pub fn Chart.name(self, state: Size) -> Str {
  require state < @states.size

  @states[state].name
}

pub fn Chart.has_target(self, transition: Transition) -> Bool {
  if transition.target is :state(target) { target < @states.size } else { true }
}

pub fn Chart.has_after_line(self, state: Size, timer: Str) -> Bool {
  require state < @states.size

  @states[state].transitions.any(it => it.is_after_line() and it.event == timer)
}

// A state "names" an event if one of its own lines has it. A transition "takes" an event if it's
// written for it, or if it's “anything else” and the event falls to that. None of the next six
// functions looks at a parent. Each that runs has a spec function, which the claims use instead:
//
//     Runs                      Spec
//     transitions_named         count_named
//     falls_to_anything_else    name_taking
//     transitions_taking        count_taking

// The state's transitions under this name, which may be `anything_else`.
pub fn Chart.transitions_named(self, state: Size, name: Str) -> List<Transition> {
  require state < @states.size

  @states[state].transitions.filter(transition => transition.event == name)
}

// How many transitions the state has under this name.
pub spec fn Chart.count_named(self, state: Int, name: Str) -> Int {
  if 0 <= state < @states.size {
    @states[state].transitions.count(it => it.event == name)
  } else {
    0
  }
}

// Whether the state's “anything else” is for this event, if it has such a line.
pub fn Chart.falls_to_anything_else(self, state: Size, event: Str) -> Bool {
  require state < @states.size

  not @is_timer(event) and not @states[state].transitions.any(it => it.event == event)
}

// The name on any of the state's transitions that take this event: its own, or `anything_else`.
pub spec fn Chart.name_taking(self, state: Int, event: Str) -> Str {
  if @count_named(state, event) > 0 or @is_timer(event) { event } else { anything_else }
}

// The state's transitions that take this event, by its name or as anything else.
pub fn Chart.transitions_taking(self, state: Size, event: Str) -> List<Transition> {
  require state < @states.size

  name = if @falls_to_anything_else(state, event) { anything_else } else { event }
  @transitions_named(state, name)
}

// How many of the state's transitions take this event. More than one is a conflict.
pub spec fn Chart.count_taking(self, state: Int, event: Str) -> Int {
  @count_named(state, @name_taking(state, event))
}

// Whether `owner` is the innermost state round `state` that has a transition for the event.
pub spec fn Chart.decides(self, owner: Int, state: Int, event: Str) -> Bool {
  @nesting.holds(owner, state)
    and @count_taking(owner, event) > 0
    and every inner in 0..@states.size {
      if @nesting.surrounds(owner, inner) and @nesting.holds(inner, state) {
        @count_taking(inner, event) == 0
      }
    }
}

// The table and the call both ask this, so they can't disagree.
pub fn Chart.reaction(self, state: Size, event: Str) -> Reaction {
  claim (result is :unhandled) == (every outer in 0..@states.size {
    if @nesting.holds(outer, state) { @count_taking(outer, event) == 0 }
  })

  claim if result is :handled(owner, transition) {
    @decides(owner, state, event)
      and @count_taking(owner, event) == 1
      and transition.event == @name_taking(owner, event)
      and @states[owner].transitions.has(transition)
  }

  claim if result is :conflict(owner, rivals) {
    @decides(owner, state, event)
      and @count_taking(owner, event) == rivals.size
      and rivals.size > 1
      and rivals == @states[owner].transitions.filter(it => it.event == @name_taking(owner, event))
  }

  for owner in reverse 0..@states.size {
    if not @nesting.holds(owner, state) { continue }
    taking = @transitions_taking(owner, event)
    if taking.size == 1 { return :handled(owner, taking[0]) }
    if taking.size > 1 { return :conflict(owner, taking) }
  }

  :unhandled
}

// No event but a timer's gets past a state that has an “anything else” line.
pub proof fn lets_only_timers_by(chart: Chart, owner: Size, state: Size, event: Str) {
  require chart.count_named(owner, anything_else) > 0 and chart.nesting.holds(owner, state)
  claim if not chart.is_timer(event) {
    chart.reaction(state, event).owner() is some(decider) and chart.nesting.holds(owner, decider)
  }
}

// Whatever takes an event names it, unless that's no timer and its state doesn't name it. So
// “anything else” can't stand in for a transition that has a mistake or a conflict.
pub proof fn takes_only_the_rest(chart: Chart, state: Size, event: Str) {
  spec reaction = chart.reaction(state, event)
  claim every transition in reaction.transitions() {
    transition.event == event
      or (transition.event == anything_else
        and not chart.is_timer(event)
        and reaction.owner() is some(owner)
        and chart.count_named(owner, event) == 0)
  }
}

// With no “anything else” round a state, an event goes to the innermost state that names it.
pub proof fn changes_nothing_elsewhere(chart: Chart, state: Size, event: Str) {
  require every outer: Size {
    if chart.nesting.holds(outer, state) { chart.count_named(outer, anything_else) == 0 }
  }

  spec reaction = chart.reaction(state, event)
  claim every outer: Size {
    if chart.nesting.holds(outer, state) and chart.count_named(outer, event) > 0 {
      reaction.owner() is some(owner) and chart.nesting.holds(outer, owner)
    }
  }

  claim if reaction.owner() is some(owner) {
    chart.nesting.holds(owner, state)
      and reaction.transitions() == chart.transitions_named(owner, event)
  }
}

// Every state and event with more than one transition, even if all the inner states override it.
pub fn Chart.conflicts(self) -> Set<Conflict> {
  claim every conflict: Conflict {
    result.has(conflict) == (@count_named(conflict.state, conflict.event) > 1)
  }

  var conflicts = Set<Conflict>()
  for state in 0..@states.size {
    invariant every it: Conflict {
      conflicts.has(it) == (it.state < state and @count_named(it.state, it.event) > 1)
    }

    transitions = @states[state].transitions
    for done, transition in transitions {
      invariant every it: Conflict {
        is_passed = it.state < state
          or (it.state == state and transitions[..done].any(other => other.event == it.event))
        conflicts.has(it) == (is_passed and @count_named(it.state, it.event) > 1)
      }

      if @transitions_named(state, transition.event).size > 1 {
        conflicts.add(Conflict { state, event: transition.event })
      }
    }
  }

  conflicts
}
