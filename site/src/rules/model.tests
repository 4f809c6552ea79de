// Checks everything from the text to the log against a plain model, which keeps a stack of the
// states that the call is in. It works from what the author meant, and shares no code with the
// page.
import unicode
import ./call
import ./chart { Chart, Reaction }
import ./drafts { MeantRule, MeantState, StateCount, draft_of, event_names }
import ./problems
import ./reader
import ./sketches { Signal, Sketch, Sketches, depths_of, text_of }
import ./wording { Effect }

pub data Model { states: List<MeantState>, stack: List<Int> = [], log: List<Text> = [] }

fn Model.ancestors(self, state: Int) -> List<Int> {
  parent = @states[state].parent else return []
  @ancestors(parent) + [parent]
}

fn Model.rules(self, state: Int, event: Str) -> List<MeantRule> {
  @states[state].rules.filter(rule => rule.event == event)
}

fn Model.decider(self, state: Int, event: Str) -> Int? {
  if @rules(state, event).is_empty() { @decider(try @states[state].parent, event) } else { state }
}

fn Model.note(edit self, words: Str, actions: [Text]) {
  @log.push("{words} {actions.join("; ")}".trim().lower_ascii())
}

fn Model.enter(edit self, target: Int) {
  for state in @ancestors(target) + [target] {
    if @stack.has(state) { continue }
    @stack.push(state)
    @note("enter {@states[state].name}", @states[state].entry_actions)
  }

  if @states.find_where(it => it.parent == target) is some(first) { @enter(first) }
}

fn Model.send(edit self, event: Str) {
  owner = @decider(@stack[@stack.size - 1], event) else return
  [rule] = @rules(owner, event) else return
  if rule.outcome == :mistaken { return }
  if rule.outcome is :goes_to(target) {
    shared = (@ancestors(owner) + [owner]).filter(state => @ancestors(target).has(state))
    while @stack != shared {
      state = @stack.pop() else panic("the stack begins with these")
      @note("exit {@states[state].name}", @states[state].exit_actions)
    }
  }

  if not rule.actions.is_empty() { @note("do", rule.actions) }
  if rule.outcome is :goes_to(target) { @enter(target) }
}

pub fn model_after(states: [MeantState], events: [Text]) -> Model {
  var model = Model { states }
  model.enter(0)
  for event in events { model.send(event) }
  model
}

fn as_spelled(chart: Chart, event: Str) -> Text {
  chart.events.first_where(it => unicode.lower(it) == event) else event
}

fn log_line(effect: Effect) -> Text {
  state = if effect.state is some(name) { " {name}" } else { "" }
  "{effect.phase.name}{state} {effect.actions.join("; ")}".trim().lower_ascii()
}

fn real_log(text: Str, events: [Text]) -> List<Text> {
  chart = reader.read(text).chart
  opening = call.start(chart) else panic("the chart has a state")
  steps = call.replay(chart, events.map(event => as_spelled(chart, event)))
  later = steps.flat_map(step => wording.step_effects(chart, step))
  (wording.effects(chart, opening, []) + later).map(log_line)
}

fn meant_by(sketches: [Sketch]) -> List<MeantState> {
  depths = depths_of(sketches)
  var states = List<MeantState>()
  for state, sketch in sketches {
    parent = depths[..state].find_last_where(depth => depth < depths[state]).map(it => Int(it))
    rules = sketch.wishes.map(wish => match wish.target {
      some(target) => MeantRule {
        event: wish.signal.name,
        outcome: :goes_to(target % sketches.size),
      }
      none => MeantRule { event: wish.signal.name, outcome: :stays, actions: ["beep"] }
    })

    states.push(MeantState { name: "s{state}", parent, rules })
  }

  states
}

test "a call runs the same exits and entries as the model" (
  sketches: Sketches,
  signals: List<Signal>,
) {
  events = signals.map(signal => Text(signal.name))
  expect real_log(text_of(sketches), events) == model_after(meant_by(sketches), events).log
}

test "a call through an untidy draft has the model's log" (seed: u64, count: StateCount) {
  (draft, events) = (draft_of(seed, count), drafts.events_of(seed, 20))
  expect real_log(draft.text, events) == model_after(draft.states, events).log
}

fn lines_of(reaction: Reaction) -> List<Int> {
  match reaction {
    :unhandled => []
    :handled(_, transition) => [transition.line]
    :conflict(_, rivals) => rivals.map(it => Int(it.line))
  }
}

test "each cell of a draft's table comes from the model's lines" (seed: u64, count: StateCount) {
  draft = draft_of(seed, count)
  (model, chart) = (Model { states: draft.states }, reader.read(draft.text).chart)
  for state in 0..count {
    for event in event_names {
      reaction = chart.reaction(state, as_spelled(chart, event))
      owner = model.decider(state, event)
      expect reaction.owner().map(it => Int(it)) == owner
      expect lines_of(reaction) == model.rules(owner else state, event).map(rule => rule.line)
    }
  }
}

test "a draft's conflicts are all reported, however they're spelled" (
  seed: u64,
  count: StateCount,
) {
  draft = draft_of(seed, count)
  model = Model { states: draft.states }
  var expected = List<List<Size>>()
  for state in 0..count {
    for event in event_names {
      rivals = model.rules(state, event)
      if rivals.size > 1 { expected.push(rivals.map(rule => Size(rule.line))) }
    }
  }

  found = problems.find(reader.read(draft.text)).filter(problem => problem.kind == :conflict)
  expect found.map(problem => problem.lines).sorted() == expected.sorted()
}

// The tests above would pass on drafts in which nothing ever happened.
test "many drafts are deep, have conflicts, and take a call a long way" {
  var deep = 0, torn = 0, long = 0
  for seed in 0..100 {
    model = model_after(draft_of(u64(seed), 8).states, drafts.events_of(u64(seed), 20))
    states = List.filled_by(8, state => state)
    if states.any(state => model.ancestors(state).size >= 2) { deep += 1 }
    if states.any(state => event_names.any(event => model.rules(state, event).size > 1)) {
      torn += 1
    }

    if model.log.count(line => line.starts_with("exit")) >= 10 { long += 1 }
  }

  expect deep >= 25 and torn >= 25 and long >= 25
}
