// Checks everything from the text to the log against a plain model, which keeps a stack of the
// states that the call is in. It works from what the author meant, and shares no code with the
// page.
import unicode
import ./chart { Chart, Reaction }
import ./clock { Call, Click }
import ./drafts { MeantChart, MeantRule, MeantState, StateCount, draft_of, event_names }
import ./problems
import ./reader
import ./search
import ./sketches { Signal, Sketches, busy_sketches, meant_by, text_of }
import ./timed_charts { clicks_of, timed_chart, timed_events }
import ./wording { Effect }

data Countdown { state: Int, event: Text, line: Int, left: Int, number: Int }

// `times` has each step's event and time. `started` counts the timers, to give each a number.
pub data Model {
  states: List<MeantState>,
  listed_events: List<Text>,
  stray_rules: List<MeantRule>,
  stack: List<Int> = [],
  log: List<Text> = [],
  clock: Int = 0,
  times: List<(Text, Int)> = [],
  countdowns: List<Countdown> = [],
  started: Int = 0,
  cuts: Int = 0,
}

// A chart with a call that has just started.
pub fn Model.new(meant: MeantChart) -> Model {
  MeantChart { states, listed_events, stray_rules } = meant
  var model = Model { states, listed_events, stray_rules }
  model.enter(0)
  model
}

// The model's clock ticks, and every length in these tests is a whole number of ticks.
const tick = 500

table milliseconds(written_length: Str) -> Int {
  "500ms"     => 500
  "1.5min"    => 90_000
  "1min 5s"   => 65_000
  "1s 1000ms" => 2000
  else        => (written_length.trim_suffix("s").to_int() else panic("it's in seconds")) * 1000
}

fn Model.ancestors(self, state: Int) -> List<Int> {
  parent = @states[state].parent else return []
  @ancestors(parent) + [parent]
}

fn Model.rules(self, state: Int, event: Str) -> List<MeantRule> {
  @states[state].rules.filter(rule => rule.event == event)
}

// An “anything else” line is its state's transition for any event that the state doesn't name. It's
// never for a timer.
fn Model.rules_for(self, state: Int, event: Str) -> List<MeantRule> {
  named = @rules(state, event)
  if named.is_empty() and not @is_timer(event) { @rules(state, "anything else") } else { named }
}

fn Model.decider(self, state: Int, event: Str) -> Int? {
  if @rules_for(state, event).is_empty() {
    @decider(try @states[state].parent, event)
  } else {
    state
  }
}

fn Model.has_after(self, state: Int, event: Str) -> Bool {
  @rules(state, event).any(rule => rule.written_length is not none)
}

// The events that have a column and a button. One that's only on lines outside any state has none.
fn Model.events(self) -> List<Text> {
  named = @states.flat_map(it => it.rules).map(rule => rule.event)
  Set.of(@listed_events + named).keys().filter(event => event != "anything else")
}

// Every line for this event, even one that's outside any state.
fn Model.all_rules(self, event: Str) -> List<MeantRule> {
  (@states.flat_map(it => it.rules) + @stray_rules).filter(rule => rule.event == event)
}

// An `after` line makes a timer of its name even from outside any state, but only if the chart has
// that event.
fn Model.is_timer(self, event: Str) -> Bool {
  event == "timeout"
    or (@all_rules(event).any(rule => rule.written_length is not none) and @events().has(event))
}

fn Model.starts_timer(self, state: Int, event: Str) -> Bool {
  @rules(state, event) is [rule] and rule.written_length is not none and rule.outcome != :mistaken
}

// The state whose `after` line overrides any others of this name, where the call is now.
fn Model.timer_owner(self, event: Str) -> Int? { @stack.last_where(it => @has_after(it, event)) }

fn Model.note(edit self, words: Str, actions: [Text]) {
  @log.push("{words} {actions.join("; ")}".trim().lower_ascii())
}

fn Model.enter(edit self, target: Int) {
  for state in @ancestors(target) + [target] {
    if @stack.has(state) { continue }
    @stack.push(state)
    @note("enter {@states[state].name}", @states[state].entry_actions)
    for rule in copy @states[state].rules {
      if rule.written_length is some(written_length) and @starts_timer(state, rule.event) {
        @started += 1
        left = milliseconds(written_length)
        @countdowns.push(Countdown {
          state,
          event: rule.event,
          line: rule.line,
          left,
          number: @started,
        })
      }
    }
  }

  if @states.find_where(it => it.parent == target) is some(first) { @enter(first) }
}

fn Model.send(edit self, event: Str) {
  @times.push((event, @clock))
  owner = @decider(@stack[@stack.size - 1], event) else return
  [rule] = @rules_for(owner, event) else return
  if rule.outcome == :mistaken { return }
  if rule.outcome is :goes_to(target) {
    shared = (@ancestors(owner) + [owner]).filter(state => @ancestors(target).has(state))
    while @stack != shared {
      state = @stack.pop() else panic("the stack begins with these")
      @note("exit {@states[state].name}", @states[state].exit_actions)
      @countdowns.retain(it => it.state != state)
    }
  }

  if not rule.actions.is_empty() { @note("do", rule.actions) }
  if rule.outcome is :goes_to(target) { @enter(target) }
}

fn Model.unhindered(self) -> List<Countdown> {
  @countdowns.filter(it => @timer_owner(it.event) == it.state)
}

// Goes on until the clock says `end`, or the countdown with the `awaited` number is over.
fn Model.wait(edit self, end: Int?, awaited: Int?) {
  var count = 0
  while count < 1000 {
    if awaited is not none and not @unhindered().any(it => it.number == awaited) { return }
    ready = @unhindered().filter(it => it.left == 0)
    if ready.sorted_by(it => (-@ancestors(it.state).size, it.line)) is [first, ..] {
      @countdowns.retain(it => it.number != first.number)
      @send(first.event)
      count += 1
    } else if @clock == end {
      return
    } else {
      @clock += tick
      for edit it in @countdowns { it.left = max(0, it.left - tick) }
    }
  }

  @cuts += 1
}

fn Model.click(edit self, click: Click) {
  match click {
    :wait(length) => @wait(end: @clock + length, awaited: none)
    :event(name) if not @is_timer(name) => @send(name)
    :event(name) | :timer(name) => {
      countdown = @unhindered().first_where(it => it.event == name) else return
      @wait(end: none, awaited: countdown.number)
    }
  }
}

// The model once these clicks have been made too.
pub fn Model.after(self, clicks: [Click]) -> Model {
  var model = copy self
  for click in clicks { model.click(click) }
  model
}

pub fn Model.after_events(self, events: [Text]) -> Model {
  @after(events.map(event => Click.event(event)))
}

fn as_spelled(chart: Chart, event: Str) -> Text {
  chart.events.first_where(it => unicode.lower(it) == event) else event
}

fn log_line(effect: Effect) -> Text {
  state = if effect.state is some(name) { " {name}" } else { "" }
  "{effect.phase.name}{state} {effect.actions.join("; ")}".trim().lower_ascii()
}

fn log_of(chart: Chart, walked: Call) -> List<Text> {
  later = walked.steps.flat_map(it => wording.step_effects(chart, it.step))
  (wording.effects(chart, walked.opening, []) + later).map(log_line)
}

fn real_log(text: Str, events: [Text]) -> List<Text> {
  chart = reader.read(text).chart
  clicks = events.map(event => Click.event(as_spelled(chart, event)))
  log_of(chart, clock.replay(chart, clicks) else panic("the chart has a state"))
}

test "a call runs the same exits and entries as the model" (
  sketches: Sketches,
  signals: List<Signal>,
) {
  events = signals.map(signal => Text(signal.name))
  expect real_log(text_of(sketches), events) == Model(meant_by(sketches)).after_events(events).log
}

test "a call through an untidy draft has the model's log" (seed: u64, count: StateCount) {
  (draft, events) =
    (draft_of(seed, count, says_anything_else: each(false, true)), drafts.events_of(seed, 40))
  expect real_log(draft.text, events) == Model(draft.meant).after_events(events).log
}

fn lines_of(reaction: Reaction) -> List<Int> {
  match reaction {
    :unhandled => []
    :handled(_, transition) => [transition.line]
    :conflict(_, rivals) => rivals.map(it => Int(it.line))
  }
}

test "each cell of a draft's table comes from the model's lines" (seed: u64, count: StateCount) {
  draft = draft_of(seed, count, says_anything_else: each(false, true))
  (model, chart) = (Model(draft.meant), reader.read(draft.text).chart)
  for state in 0..count {
    for event in event_names {
      reaction = chart.reaction(state, as_spelled(chart, event))
      owner = model.decider(state, event)
      expect reaction.owner().map(it => Int(it)) == owner
      expect lines_of(reaction) == model.rules_for(owner else state, event).map(rule => rule.line)
    }
  }
}

test "a draft's conflicts are all reported, however they're spelled" (
  seed: u64,
  count: StateCount,
) {
  draft = draft_of(seed, count, says_anything_else: each(false, true))
  model = Model(draft.meant)
  var expected = List<List<Size>>()
  for state in 0..count {
    for event in event_names + ["anything else"] {
      rivals = model.rules(state, event)
      if rivals.size > 1 { expected.push(rivals.map(rule => Size(rule.line))) }
    }
  }

  found = problems.find(reader.read(draft.text)).filter(problem => problem.kind == :conflict)
  expect found.map(problem => problem.lines).sorted() == expected.sorted()
}

// The warning and the lines of each event that's used and isn't listed. A name on any `after` line
// needs no listing, whether or not the chart has it.
fn Model.unlisted_warnings(self) -> List<(Text, List<Size>)> {
  if @listed_events.is_empty() { return [] }
  var found = List<(Text, List<Size>)>()
  for event in event_names {
    rules = @all_rules(event)
    is_exempt = event == "timeout" or rules.any(rule => rule.written_length is not none)
    if is_exempt or @listed_events.has(event) or rules.is_empty() { continue }
    found.push(("“{event}” isn't in any events line.", rules.map(rule => Size(rule.line)).sorted()))
  }

  found
}

test "just the events that a draft uses and doesn't list get a warning, however they're spelled" (
  seed: u64,
  count: StateCount,
) {
  draft = draft_of(seed, count, says_anything_else: each(false, true))
  found = problems.find(reader.read(draft.text))
    .filter(it => it.kind == :warning and it.message.ends_with("events line."))
  expect found.map(it => (unicode.lower(it.message), it.lines)).sorted()
    == Model(draft.meant).unlisted_warnings().sorted()
}

// The tests above would pass on drafts in which nothing ever happened.
test "many drafts are deep, have conflicts and unlisted events, and take a call a long way" {
  var deep = 0, torn = 0, unlisted = 0, long = 0
  for seed in 0..100 {
    model = Model(draft_of(u64(seed), 8).meant).after_events(drafts.events_of(u64(seed), 40))
    if not model.unlisted_warnings().is_empty() { unlisted += 1 }
    states = List.filled_by(8, state => state)
    if states.any(state => model.ancestors(state).size >= 2) { deep += 1 }
    if states.any(state => event_names.any(event => model.rules(state, event).size > 1)) {
      torn += 1
    }

    if model.log.count(line => line.starts_with("exit")) >= 10 { long += 1 }
  }

  expect deep >= 25 and torn >= 25 and unlisted >= 25 and long >= 25
}

test "in many drafts, “anything else” overrides a parent, conflicts, or lets a timer by" {
  var overriding = 0, torn = 0, passing = 0
  for seed in 0..200 {
    model = Model(draft_of(u64(seed), 8, says_anything_else: true).meant)
    for number, state in model.states {
      lines = model.rules(number, "anything else")
      if lines.is_empty() { continue }
      if lines.size > 1 { torn += 1 }
      parent = state.parent else continue
      named = event_names.filter(event => not model.rules(parent, event).is_empty())
      if named.any(event => model.rules_for(number, event) == lines) { overriding += 1 }
      if named.any(event => model.decider(number, event) == parent) { passing += 1 }
    }
  }

  expect overriding >= 50 and torn >= 50 and passing >= 50
}

fn Model.is_in(self, state: Int, outer: Int) -> Bool {
  state == outer or @ancestors(state).has(outer)
}

// The states that a call is in after each event that it could get, if it's now in these.
fn Model.next_stacks(self, stack: [Int]) -> List<List<Int>> {
  @events().map(event => {
    var model = Model { ..self, stack }
    is_started = model.timer_owner(event) is some(owner) and model.starts_timer(owner, event)
    if is_started or not model.is_timer(event) { model.send(event) }
    model.stack
  })
}

// The warnings that a text with no mistakes should get about where a call can go.
fn Model.reach_and_leave_warnings(self) -> List<Text> {
  var stacks: List<List<Int>> = [@stack]
  for _ in @states {
    for stack in copy stacks {
      for next in @next_stacks(stack) {
        if not stacks.has(next) { stacks.push(next) }
      }
    }
  }

  numbers = List.filled_by(@states.size, state => Int(state))
  var traps = List<Int>(), found = List<Text>()
  for state in reverse numbers {
    inside = stacks.filter(stack => stack.has(state))
    is_parent = @states.any(it => it.parent == state)
    if inside.is_empty() {
      if not is_parent { found.push("No call can reach S{state}.") }
      continue
    }

    if inside.any(stack => @next_stacks(stack).any(next => not next.has(state))) { continue }

    holds_all = numbers.all(other => @is_in(other, state) or @is_in(state, other))
    if is_parent and (holds_all or traps.any(trap => @is_in(trap, state))) { continue }
    traps.push(state)
    found.push("No call can leave S{state}.")
  }

  found.reversed()
}

fn real_warnings(text: Str) -> List<Text> {
  problems.find(reader.read(text)).filter(it => it.kind == :warning).map(it => it.message)
}

test "the states that no call can reach or leave are the model's" (sketches: Sketches) {
  expect real_warnings(text_of(sketches)) == Model(meant_by(sketches)).reach_and_leave_warnings()
}

// Few of the charts above have a call that gets far, so these have more transitions.
test "busy charts have the model's warnings too, and many have a parent that traps the call" {
  var trapping = 0
  for seed in 0..2000 {
    sketches = busy_sketches(u64(seed))
    model = Model(meant_by(sketches))
    expected = model.reach_and_leave_warnings()
    expect real_warnings(text_of(sketches)) == expected
    if model.states.any(
      it => it.parent is some(parent) and expected.has("No call can leave S{parent}.")
    ) {
      trapping += 1
    }
  }

  expect trapping >= 25
}

// The warnings that a text with no mistakes should get about lines that no timer reaches.
fn Model.no_timer_warnings(self) -> List<Text> {
  var found = List<Text>()
  for number, state in @states {
    for rule in state.rules {
      is_ignore = rule.outcome == :stays and rule.actions.is_empty()
      is_reached = (@ancestors(number) + [Int(number)]).any(it => @has_after(it, rule.event))
      if @is_timer(rule.event) and not is_ignore and not is_reached {
        found.push("No “{rule.event}” timer reaches S{number}.")
      }
    }
  }

  found
}

test "charts with timers have the model's warnings, and many have a line that no timer reaches" {
  says_anything_else = each(false, true)
  var unreached = 0
  for seed in 0..1000 {
    chart = timed_chart(u64(seed), has_mistakes: false, says_anything_else: says_anything_else)
    model = Model(chart.meant)
    lines = model.no_timer_warnings()
    expect real_warnings(chart.text) == lines + model.reach_and_leave_warnings()
    if not lines.is_empty() { unreached += 1 }
  }

  expect unreached >= 100
}

test "a call with timers has the model's steps, times, log and time left" (seed: u64) {
  (timed, clicks) = (timed_chart(seed, says_anything_else: each(false, true)), clicks_of(seed, 12))
  (model, chart) = (Model(timed.meant).after(clicks), reader.read(timed.text).chart)
  walked = clock.replay(chart, clicks) else panic("the chart has a state")
  expect walked.steps.map(it => (it.step.event, Int(it.time))) == model.times
  expect walked.now == model.clock and walked.cut_short.size == model.cuts
  expect log_of(chart, walked) == model.log
  for event in timed_events {
    expect walked.position.timer_named(chart, event).map(it => Int(it.left))
      == model.unhindered().first_where(it => it.event == event)?.left
  }
}

test "many calls have timers that run out, are overridden, tie, or reach a wait's limit" {
  var busy = 0, overridden = 0, tied = 0, cut = 0
  for seed in 0..300 {
    model = Model(timed_chart(u64(seed)).meant).after(clicks_of(u64(seed), 12))
    times = model.times.filter(it => model.is_timer(it.0)).map(it => it.1)
    if times.size >= 5 { busy += 1 }
    if model.unhindered().size < model.countdowns.size { overridden += 1 }
    if Set.of(times).size < times.size { tied += 1 }
    if model.cuts > 0 { cut += 1 }
  }

  expect busy >= 75 and overridden >= 20 and tied >= 40 and cut >= 5
}

// The calls that one more click makes of this one, on an event or on the next timer due.
fn Model.one_click_on(self) -> List<Model> {
  next = @unhindered().min_by(it => (it.left, -@ancestors(it.state).size, it.line))
  events = @events().filter(event => not @is_timer(event) or event == next?.event)
  events.map(event => Model { ..self, log: [], times: [] }.after([:event(event)]))
}

// The fewest clicks that get the call into this state, if four are enough.
fn Model.distance_to(self, state: Int) -> Int? {
  var models: List<Model> = [self]
  for clicks in 0..=4 {
    if models.any(it => it.stack.has(state)) { return clicks }
    if clicks < 4 { models = models.flat_map(it => it.one_click_on()) }
  }

  none
}

test "the clicks that are found lead to the state, and the model needs no fewer" (seed: u64) {
  (timed, before) = (timed_chart(seed, says_anything_else: each(false, true)), clicks_of(seed, 2))
  (model, chart) = (Model(timed.meant).after(before), reader.read(timed.text).chart)
  walked = clock.replay(chart, before) else panic("the chart has a state")
  for state in 0..chart.states.size {
    found = search.fewest_clicks(chart, walked.position, state) catch _ {
      expect model.distance_to(state) is none
      continue
    }

    expect model.distance_to(state) == if found.size <= 4 { some(Int(found.size)) } else { none }
    arrived = model.after(found)
    expect arrived.stack.has(state) and arrived.times.size == model.times.size + found.size
  }
}
