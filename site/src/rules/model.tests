// A slow, plain model of a chart and a call through it, which against_model.tests compares with the
// page's rules. It works from what the author meant, and not from the text. It repeats those rules
// on purpose, and must share no code with them, or one slip would change both.
import ./clock { Click }
import ./drafts { MeantChart, MeantRule, MeantState, event_names }

// A timer that has started. `number` tells it from a later one of the same line.
pub data Countdown { state: Int, event: Text, line: Int, left: Int, number: Int }

// `stack` has the states that the call is in, and `times` has each step's event and time. `started`
// counts the timers, to give each a number, and `cuts` counts the waits that reached their limit.
pub data Model {
  states: List<MeantState>,
  listed_events: List<Text>,
  stray_rules: List<MeantRule>,
  stack: List<Int> = [],
  log: List<Text> = [],
  clock: Int = 0,
  times: List<(Text, Int)> = [],
  countdowns: List<Countdown> = [],
  started: Int = 0,
  cuts: Int = 0,
}

// A chart with a call that has just started.
pub fn Model.new(meant: MeantChart) -> Model {
  MeantChart { states, listed_events, stray_rules } = meant
  var model = Model { states, listed_events, stray_rules }
  model.enter(0)
  model
}

// The model once these clicks have been made too.
pub fn Model.after(self, clicks: [Click]) -> Model {
  var model = copy self
  for click in clicks { model.click(click) }
  model
}

pub fn Model.after_events(self, events: [Text]) -> Model {
  @after(events.map(event => Click.event(event)))
}

// The chart: which lines take an event in a state.

pub fn Model.ancestors(self, state: Int) -> List<Int> {
  parent = @states[state].parent else return []
  @ancestors(parent) + [parent]
}

fn Model.is_in(self, state: Int, outer: Int) -> Bool {
  state == outer or @ancestors(state).has(outer)
}

pub fn Model.rules(self, state: Int, event: Str) -> List<MeantRule> {
  @states[state].rules.filter(rule => rule.event == event)
}

// Every line for this event, even one that's outside any state.
fn Model.all_rules(self, event: Str) -> List<MeantRule> {
  (@states.flat_map(it => it.rules) + @stray_rules).filter(rule => rule.event == event)
}

// The events that have a column and a button. One that's only on lines outside any state has none.
fn Model.events(self) -> List<Text> {
  named = @states.flat_map(it => it.rules).map(rule => rule.event)
  Set.of(@listed_events + named).keys().filter(event => event != "anything else")
}

fn Model.has_after(self, state: Int, event: Str) -> Bool {
  @rules(state, event).any(rule => rule.written_length is not none)
}

// An `after` line makes a timer of its name even from outside any state, but only if the chart has
// that event.
pub fn Model.is_timer(self, event: Str) -> Bool {
  event == "timeout"
    or (@all_rules(event).any(rule => rule.written_length is not none) and @events().has(event))
}

fn Model.starts_timer(self, state: Int, event: Str) -> Bool {
  @rules(state, event) is [rule] and rule.written_length is not none and rule.outcome != :mistaken
}

// An “anything else” line is its state's transition for any event that the state doesn't name. It's
// never for a timer.
pub fn Model.rules_for(self, state: Int, event: Str) -> List<MeantRule> {
  named = @rules(state, event)
  if named.is_empty() and not @is_timer(event) { @rules(state, "anything else") } else { named }
}

// The innermost state round this one that has a transition for the event.
pub fn Model.decider(self, state: Int, event: Str) -> Int? {
  if @rules_for(state, event).is_empty() {
    @decider(try @states[state].parent, event)
  } else {
    state
  }
}

// The call: what each click does to it.

// The model's clock ticks, and every length in these tests is a whole number of ticks.
const tick = 500

table milliseconds(written_length: Str) -> Int {
  "500ms"     => 500
  "1.5min"    => 90_000
  "1min 5s"   => 65_000
  "1s 1000ms" => 2000
  else        => (written_length.trim_suffix("s").to_int() else panic("it's in seconds")) * 1000
}

fn Model.click(edit self, click: Click) {
  match click {
    :wait(length) => @wait(end: @clock + length, awaited: none)
    :event(name) if not @is_timer(name) => @send(name)
    :event(name) | :timer(name) => {
      countdown = @unhindered().first_where(it => it.event == name) else return
      @wait(end: none, awaited: countdown.number)
    }
  }
}

fn Model.send(edit self, event: Str) {
  @times.push((event, @clock))
  owner = @decider(@stack[@stack.size - 1], event) else return
  [rule] = @rules_for(owner, event) else return
  if rule.outcome == :mistaken { return }
  if rule.outcome is :goes_to(target) {
    shared = (@ancestors(owner) + [owner]).filter(state => @ancestors(target).has(state))
    while @stack != shared {
      state = @stack.pop() else panic("the stack begins with these")
      @note("exit {@states[state].name}", @states[state].exit_actions)
      @countdowns.retain(it => it.state != state)
    }
  }

  if not rule.actions.is_empty() { @note("do", rule.actions) }
  if rule.outcome is :goes_to(target) { @enter(target) }
}

fn Model.enter(edit self, target: Int) {
  for state in @ancestors(target) + [target] {
    if @stack.has(state) { continue }
    @stack.push(state)
    @note("enter {@states[state].name}", @states[state].entry_actions)
    for rule in copy @states[state].rules {
      if rule.written_length is some(written_length) and @starts_timer(state, rule.event) {
        @started += 1
        left = milliseconds(written_length)
        @countdowns.push(Countdown {
          state,
          event: rule.event,
          line: rule.line,
          left,
          number: @started,
        })
      }
    }
  }

  if @states.find_where(it => it.parent == target) is some(first) { @enter(first) }
}

fn Model.note(edit self, words: Str, actions: [Text]) {
  @log.push("{words} {actions.join("; ")}".trim().lower_ascii())
}

// Goes on until the clock says `end`, or the countdown with the `awaited` number is over.
fn Model.wait(edit self, end: Int?, awaited: Int?) {
  var count = 0
  while count < 1000 {
    if awaited is not none and not @unhindered().any(it => it.number == awaited) { return }
    ready = @unhindered().filter(it => it.left == 0)
    if ready.sorted_by(it => (-@ancestors(it.state).size, it.line)) is [first, ..] {
      @countdowns.retain(it => it.number != first.number)
      @send(first.event)
      count += 1
    } else if @clock == end {
      return
    } else {
      @clock += tick
      for edit it in @countdowns { it.left = max(0, it.left - tick) }
    }
  }

  @cuts += 1
}

// The countdowns that no inner state overrides.
pub fn Model.unhindered(self) -> List<Countdown> {
  @countdowns.filter(it => @timer_owner(it.event) == it.state)
}

// The state whose `after` line overrides any others of this name, where the call is now.
fn Model.timer_owner(self, event: Str) -> Int? { @stack.last_where(it => @has_after(it, event)) }

// The warnings.

// The warning and the lines of each event that's used and isn't listed. A name on any `after` line
// needs no listing, whether or not the chart has it.
pub fn Model.unlisted_warnings(self) -> List<(Text, List<Size>)> {
  if @listed_events.is_empty() { return [] }
  var found = List<(Text, List<Size>)>()
  for event in event_names {
    rules = @all_rules(event)
    is_exempt = event == "timeout" or rules.any(rule => rule.written_length is not none)
    if is_exempt or @listed_events.has(event) or rules.is_empty() { continue }
    found.push(("“{event}” isn't in any events line.", rules.map(rule => Size(rule.line)).sorted()))
  }

  found
}

// The warnings that a text with no mistakes should get about lines that no timer reaches.
pub fn Model.no_timer_warnings(self) -> List<Text> {
  var found = List<Text>()
  for number, state in @states {
    for rule in state.rules {
      is_ignore = rule.outcome == :stays and rule.actions.is_empty()
      is_reached = (@ancestors(number) + [Int(number)]).any(it => @has_after(it, rule.event))
      if @is_timer(rule.event) and not is_ignore and not is_reached {
        found.push("No “{rule.event}” timer reaches S{number}.")
      }
    }
  }

  found
}

// The warnings that a text with no mistakes should get about where a call can go.
pub fn Model.reach_and_leave_warnings(self) -> List<Text> {
  var stacks: List<List<Int>> = [@stack]
  for _ in @states {
    for stack in copy stacks {
      for next in @next_stacks(stack) {
        if not stacks.has(next) { stacks.push(next) }
      }
    }
  }

  numbers = List.filled_by(@states.size, state => Int(state))
  var traps = List<Int>(), found = List<Text>()
  for state in reverse numbers {
    inside = stacks.filter(stack => stack.has(state))
    is_parent = @states.any(it => it.parent == state)
    if inside.is_empty() {
      if not is_parent { found.push("No call can reach S{state}.") }
      continue
    }

    if inside.any(stack => @next_stacks(stack).any(next => not next.has(state))) { continue }

    holds_all = numbers.all(other => @is_in(other, state) or @is_in(state, other))
    if is_parent and (holds_all or traps.any(trap => @is_in(trap, state))) { continue }
    traps.push(state)
    found.push("No call can leave S{state}.")
  }

  found.reversed()
}

// The states that a call is in after each event that it could get, if it's now in these.
fn Model.next_stacks(self, stack: [Int]) -> List<List<Int>> {
  @events().map(event => {
    var model = Model { ..self, stack }
    is_started = model.timer_owner(event) is some(owner) and model.starts_timer(owner, event)
    if is_started or not model.is_timer(event) { model.send(event) }
    model.stack
  })
}

// The routes.

// The fewest clicks that get the call into this state, if four are enough.
pub fn Model.distance_to(self, state: Int) -> Int? {
  var models: List<Model> = [self]
  for clicks in 0..=4 {
    if models.any(it => it.stack.has(state)) { return clicks }
    if clicks < 4 { models = models.flat_map(it => it.one_click_on()) }
  }

  none
}

// The calls that one more click makes of this one, on an event or on the next timer due.
fn Model.one_click_on(self) -> List<Model> {
  next = @unhindered().min_by(it => (it.left, -@ancestors(it.state).size, it.line))
  events = @events().filter(event => not @is_timer(event) or event == next?.event)
  events.map(event => Model { ..self, log: [], times: [] }.after([:event(event)]))
}
