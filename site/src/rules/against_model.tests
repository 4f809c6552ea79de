// Checks everything from the text to the log against the model in model.tests, on generated charts.
import unicode
import ./chart { Chart, Reaction }
import ./clock { Call, Click }
import ./drafts { StateCount, draft_of, event_names }
import ./model { Model }
import ./problems
import ./reader
import ./search
import ./sketches { Signal, Sketches, busy_sketches, meant_by, text_of }
import ./timed_charts { clicks_of, timed_chart, timed_events }
import ./wording { Effect }

fn as_spelled(chart: Chart, event: Str) -> Text {
  chart.events.first_where(it => unicode.lower(it) == event) else event
}

fn log_line(effect: Effect) -> Text {
  state = if effect.state is some(name) { " {name}" } else { "" }
  "{effect.phase.name}{state} {effect.actions.join("; ")}".trim().lower_ascii()
}

fn log_of(chart: Chart, walked: Call) -> List<Text> {
  later = walked.steps.flat_map(it => wording.step_effects(chart, it.step))
  (wording.effects(chart, walked.opening, []) + later).map(log_line)
}

fn real_log(text: Str, events: [Text]) -> List<Text> {
  chart = reader.read(text).chart
  clicks = events.map(event => Click.event(as_spelled(chart, event)))
  log_of(chart, clock.replay(chart, clicks) else panic("the chart has a state"))
}

test "a call runs the same exits and entries as the model" (
  sketches: Sketches,
  signals: List<Signal>,
) {
  events = signals.map(signal => Text(signal.name))
  expect real_log(text_of(sketches), events) == Model(meant_by(sketches)).after_events(events).log
}

test "a call through an untidy draft has the model's log" (seed: u64, count: StateCount) {
  (draft, events) =
    (draft_of(seed, count, says_anything_else: each(false, true)), drafts.events_of(seed, 40))
  expect real_log(draft.text, events) == Model(draft.meant).after_events(events).log
}

fn lines_of(reaction: Reaction) -> List<Int> {
  match reaction {
    :unhandled => []
    :handled(_, transition) => [transition.line]
    :conflict(_, rivals) => rivals.map(it => Int(it.line))
  }
}

test "each cell of a draft's table comes from the model's lines" (seed: u64, count: StateCount) {
  draft = draft_of(seed, count, says_anything_else: each(false, true))
  (model, chart) = (Model(draft.meant), reader.read(draft.text).chart)
  for state in 0..count {
    for event in event_names {
      reaction = chart.reaction(state, as_spelled(chart, event))
      owner = model.decider(state, event)
      expect reaction.owner().map(it => Int(it)) == owner
      expect lines_of(reaction) == model.rules_for(owner else state, event).map(rule => rule.line)
    }
  }
}

test "a draft's conflicts are all reported, however they're spelled" (
  seed: u64,
  count: StateCount,
) {
  draft = draft_of(seed, count, says_anything_else: each(false, true))
  model = Model(draft.meant)
  var expected = List<List<Size>>()
  for state in 0..count {
    for event in event_names + ["anything else"] {
      rivals = model.rules(state, event)
      if rivals.size > 1 { expected.push(rivals.map(rule => Size(rule.line))) }
    }
  }

  found = problems.find(reader.read(draft.text)).filter(problem => problem.kind == :conflict)
  expect found.map(problem => problem.lines).sorted() == expected.sorted()
}

test "just the events that a draft uses and doesn't list get a warning, however they're spelled" (
  seed: u64,
  count: StateCount,
) {
  draft = draft_of(seed, count, says_anything_else: each(false, true))
  found = problems.find(reader.read(draft.text))
    .filter(it => it.kind == :warning and it.message.ends_with("events line."))
  expect found.map(it => (unicode.lower(it.message), it.lines)).sorted()
    == Model(draft.meant).unlisted_warnings().sorted()
}

// The tests above would pass on drafts in which nothing ever happened.
test "many drafts are deep, have conflicts and unlisted events, and take a call a long way" {
  var deep = 0, torn = 0, unlisted = 0, long = 0
  for seed in 0..100 {
    model = Model(draft_of(u64(seed), 8).meant).after_events(drafts.events_of(u64(seed), 40))
    if not model.unlisted_warnings().is_empty() { unlisted += 1 }
    states = List.filled_by(8, state => state)
    if states.any(state => model.ancestors(state).size >= 2) { deep += 1 }
    if states.any(state => event_names.any(event => model.rules(state, event).size > 1)) {
      torn += 1
    }

    if model.log.count(line => line.starts_with("exit")) >= 10 { long += 1 }
  }

  expect deep >= 25 and torn >= 25 and unlisted >= 25 and long >= 25
}

test "in many drafts, “anything else” overrides a parent, conflicts, or lets a timer by" {
  var overriding = 0, torn = 0, passing = 0
  for seed in 0..200 {
    model = Model(draft_of(u64(seed), 8, says_anything_else: true).meant)
    for number, state in model.states {
      lines = model.rules(number, "anything else")
      if lines.is_empty() { continue }
      if lines.size > 1 { torn += 1 }
      parent = state.parent else continue
      named = event_names.filter(event => not model.rules(parent, event).is_empty())
      if named.any(event => model.rules_for(number, event) == lines) { overriding += 1 }
      if named.any(event => model.decider(number, event) == parent) { passing += 1 }
    }
  }

  expect overriding >= 50 and torn >= 50 and passing >= 50
}

fn real_warnings(text: Str) -> List<Text> {
  problems.find(reader.read(text)).filter(it => it.kind == :warning).map(it => it.message)
}

test "the states that no call can reach or leave are the model's" (sketches: Sketches) {
  expect real_warnings(text_of(sketches)) == Model(meant_by(sketches)).reach_and_leave_warnings()
}

// Few of the charts above have a call that gets far, so these have more transitions.
test "busy charts have the model's warnings too, and many have a parent that traps the call" {
  var trapping = 0
  for seed in 0..2000 {
    sketches = busy_sketches(u64(seed))
    model = Model(meant_by(sketches))
    expected = model.reach_and_leave_warnings()
    expect real_warnings(text_of(sketches)) == expected
    if model.states.any(
      it => it.parent is some(parent) and expected.has("No call can leave S{parent}.")
    ) {
      trapping += 1
    }
  }

  expect trapping >= 25
}

test "charts with timers have the model's warnings, and many have a line that no timer reaches" {
  says_anything_else = each(false, true)
  var unreached = 0
  for seed in 0..1000 {
    chart = timed_chart(u64(seed), has_mistakes: false, says_anything_else: says_anything_else)
    model = Model(chart.meant)
    lines = model.no_timer_warnings()
    expect real_warnings(chart.text) == lines + model.reach_and_leave_warnings()
    if not lines.is_empty() { unreached += 1 }
  }

  expect unreached >= 100
}

test "a call with timers has the model's steps, times, log and time left" (seed: u64) {
  (timed, clicks) = (timed_chart(seed, says_anything_else: each(false, true)), clicks_of(seed, 12))
  (model, chart) = (Model(timed.meant).after(clicks), reader.read(timed.text).chart)
  walked = clock.replay(chart, clicks) else panic("the chart has a state")
  expect walked.steps.map(it => (it.step.event, Int(it.time))) == model.times
  expect walked.now == model.clock and walked.cut_short.size == model.cuts
  expect log_of(chart, walked) == model.log
  for event in timed_events {
    expect walked.position.timer_named(chart, event).map(it => Int(it.left))
      == model.unhindered().first_where(it => it.event == event)?.left
  }
}

test "many calls have timers that run out, are overridden, tie, or reach a wait's limit" {
  var busy = 0, overridden = 0, tied = 0, cut = 0
  for seed in 0..300 {
    model = Model(timed_chart(u64(seed)).meant).after(clicks_of(u64(seed), 12))
    times = model.times.filter(it => model.is_timer(it.0)).map(it => it.1)
    if times.size >= 5 { busy += 1 }
    if model.unhindered().size < model.countdowns.size { overridden += 1 }
    if Set.of(times).size < times.size { tied += 1 }
    if model.cuts > 0 { cut += 1 }
  }

  expect busy >= 75 and overridden >= 20 and tied >= 40 and cut >= 5
}

test "the clicks that are found lead to the state, and the model needs no fewer" (seed: u64) {
  (timed, before) = (timed_chart(seed, says_anything_else: each(false, true)), clicks_of(seed, 2))
  (model, chart) = (Model(timed.meant).after(before), reader.read(timed.text).chart)
  walked = clock.replay(chart, before) else panic("the chart has a state")
  for state in 0..chart.states.size {
    found = search.fewest_clicks(chart, walked.position, state) catch _ {
      expect model.distance_to(state) is none
      continue
    }

    expect model.distance_to(state) == if found.size <= 4 { some(Int(found.size)) } else { none }
    arrived = model.after(found)
    expect arrived.stack.has(state) and arrived.times.size == model.times.size + found.size
  }
}
