// The words for what an event does, so that the table, the buttons and the log all use the same.
must not panic

import ./call { Move, Step }
import ./chart { Chart, Reaction, Transition }
import ./clock { Click }
import ./lengths { Length }

pub type Phase = exit | do | enter

// One line of a call's log. A transition's own actions belong to no state.
pub data Effect { phase: Phase, state: Text?, actions: List<Text> }

// A few words, such as "→ Idle" or "conflict".
pub fn outcome(chart: Chart, reaction: Reaction, event: Str) -> Text {
  require if reaction is :handled(_, transition) { chart.has_target(transition) }

  match reaction {
    :unhandled => if chart.is_timer(event) { "no timer" } else { "unhandled" }
    :conflict(_, _) => "conflict"
    :handled(_, transition) if transition.after is some(after) and transition.target != :broken =>
      "{after.written_length} {summary(chart, transition)}"
    :handled(_, transition) => summary(chart, transition)
  }
}

// What an event's button says. A running timer's has the time left in place of its length.
pub fn button_outcome(chart: Chart, reaction: Reaction, event: Str, left: Length?) -> Text {
  require if reaction is :handled(_, transition) { chart.has_target(transition) }

  match (reaction, left) {
    (:handled(_, transition), some(time)) =>
      "{lengths.write(time)} left · {summary(chart, transition)}"
    (_, some(time)) => "{lengths.write(time)} left · {outcome(chart, reaction, event)}"
    (:handled(_, _), none) if chart.is_timer(event) and not reaction.is_faulty() => "not running"
    else => outcome(chart, reaction, event)
  }
}

// All that a cell of the table says, including what it has no room to show.
pub fn full_outcome(chart: Chart, state: Size, event: Str) -> Text {
  reaction = chart.reaction(state, event)
  if reaction is :unhandled and not chart.nesting.is_leaf(state) { return "left to inner states" }
  var words = outcome(chart, reaction, event)
  if reaction is :handled(_, Transition { target: :state(_), actions, .. })
      and not actions.is_empty() {
    words += " / {actions.join("; ")}"
  }

  if reaction.is_anything_else() { words += ", as anything else" }
  if reaction.inherited_by(state) is some(parent) { words += ", from {chart.name(parent)}" }
  words
}

// A state's name after those of its parents, as in "Connected › On Hold".
pub fn full_name(chart: Chart, state: Size) -> Text {
  chart.nesting.path(state).map(outer => chart.name(outer)).join(" › ")
}

fn summary(chart: Chart, transition: Transition) -> Text {
  require chart.has_target(transition)

  match transition.target {
    :state(target) => "→ {chart.name(target)}"
    :broken => "mistake"
    :stay if transition.is_ignore() => "ignore"
    :stay => "/ {transition.actions.join("; ")}"
  }
}

// The log has a line for each exit, then one for the transition's actions if it has any, and then
// one for each entry. A state's line has just its own actions, and there are no other lines.
spec fn is_log_of(log: [Effect], chart: Chart, move: Move, actions: [Text]) -> Bool {
  first_entry = move.exits.size + if actions.size == 0 { 0 } else { 1 }
  if log.size != first_entry + move.entries.size or not move.is_within(chart) { return false }
  has_exits = every at, state in move.exits {
    says(log[at], :exit, chart.states[state].name, chart.states[state].exit_actions)
  }

  has_actions = actions.size == 0 or says(log[move.exits.size], :do, none, actions)
  has_entries = every at, state in move.entries {
    says(log[first_entry + at], :enter, chart.states[state].name, chart.states[state].entry_actions)
  }

  has_exits and has_actions and has_entries
}

spec fn says(effect: Effect, phase: Phase, state: Text?, actions: [Text]) -> Bool {
  effect.phase == phase and effect.state == state and effect.actions == actions
}

pub fn step_effects(chart: Chart, step: Step) -> List<Effect> {
  require step.move.is_within(chart)
  claim is_log_of(result, chart, step.move, step.actions())

  effects(chart, step.move, step.actions())
}

// The log never shows anything running for an event that's unhandled, in conflict or mistaken.
pub proof fn faults_log_nothing(chart: Chart, from: Size, event: Str) {
  claim if chart.reaction(from, event) is :unhandled or chart.reaction(from, event).is_faulty() {
    step_effects(chart, call.step(chart, from, event)).is_empty()
  }
}

// Every call meets what `effects`, `step_effects` and `excuse` require, so its log can't panic.
pub proof fn any_call_can_be_logged(chart: Chart, clicks: List<Click>) {
  claim if clock.replay(chart, clicks) is some(walked) {
    walked.opening.is_within(chart) and every taken in walked.steps {
      taken.step.move.is_within(chart) and taken.step.from < chart.states.size
    }
  }
}

// The exits, then the transition's own actions, and then the entries.
pub fn effects(chart: Chart, move: Move, actions: [Text]) -> List<Effect> {
  require move.is_within(chart)
  claim is_log_of(result, chart, move, actions)

  var found = List<Effect>()
  for state in move.exits {
    found.push(Effect {
      phase: :exit,
      state: chart.name(state),
      actions: chart.states[state].exit_actions,
    })
  }

  if not actions.is_empty() { found.push(Effect { phase: :do, state: none, actions }) }
  for state in move.entries {
    found.push(Effect {
      phase: :enter,
      state: chart.name(state),
      actions: chart.states[state].entry_actions,
    })
  }

  found
}

// Why a step ran nothing, if it didn't.
pub fn excuse(chart: Chart, step: Step) -> Text? {
  require step.from < chart.states.size

  match step.reaction {
    :unhandled => "Unhandled in {chart.name(step.from)}, so nothing ran."
    :conflict(_, rivals) =>
      "Lines {rivals.map(it => "{it.line}").join(" and ")} conflict, so nothing ran."
    :handled(_, transition) if transition.target == :broken =>
      "Line {transition.line} has a mistake, so nothing ran."
    :handled(_, transition) if transition.is_ignore() => "Ignored."
    :handled(_, _) => none
  }
}
