// Turns a whole text into a chart. Any text gives one, so the preview keeps up with a half-typed
// line, and whatever couldn't be understood comes back as a mistake.
must not panic

import ./chart { Chart, State, Target, Transition, anything_else, has_real_targets, timeout }
import ./lengths
import ./nesting { Nesting }
import ./syntax { Rule, Statement, is_anything_else, name_key }

pub data Mistake { line: Size, message: Text }

// A line that runs as it's written, but looks like a slip for something else.
pub data Doubt { line: Size, message: Text }

pub data UsedEvent { name: Text, lines: List<Size> = [] }

pub data Reading {
  chart: Chart,
  mistakes: List<Mistake>,
  doubts: List<Doubt>,
  unlisted_events: List<UsedEvent>,
}

// A state that the next line could still belong to.
data OpenState { state: Size, indent: Size }

// A line that would be doubtful if the next one were indented under it.
data PossibleName { line: Size, indent: Size }

// A rule can name a state that's written further down, so it waits here until all have been read.
data WaitingRule { owner: Size, rule: Rule, is_faulty: Bool, line: Size }

type Reader {
  states: List<State> = [],
  depths: List<Size> = [],
  states_by_key: Map<Text, List<Size>> = Map(),
  events_by_key: Map<Text, Text> = Map(),
  declared_events: List<Text> = [],
  used_by_key: Map<Text, UsedEvent> = Map(),
  timer_keys: Set<Text> = Set.of([Text(timeout)]),
  open: List<OpenState> = [],
  possible_name: PossibleName? = none,
  waiting: List<WaitingRule> = [],
  mistakes: List<Mistake> = [],
  doubts: List<Doubt> = [],
}
  // Every state number that's kept is a real state's.
  claim @depths.size == @states.size and has_real_targets(@states)
  claim every _, named in @states_by_key { named.all(state => state < @states.size) }
  claim every it in @open { it.state < @states.size }
  claim every it in @waiting { it.owner < @states.size }

pub fn read(text: Str) -> Reading {
  claim terminates

  var reader = Reader {}
  var unknown_indent: Size? = none
  for index, source in text.lines() {
    line = syntax.parse(source)
    if line.statement is :blank { continue }

    // An unknown line may be a mistyped state, whose transitions mustn't be given to its parent.
    if unknown_indent is some(indent) and line.indent() > indent { continue }
    unknown_indent = if line.statement is :unknown(_) { line.indent() } else { none }
    reader.add(line.statement, line.indent(), index + 1)
  }

  reader.finish()
}

fn Reader.add(edit self, statement: Statement, indent: Size, line: Size) {
  if @possible_name is some(above) and indent > above.indent {
    @doubt(
      above.line,
      "This line isn't a state, but has lines indented under it. Begin it with “state”, or line them up with it.",
    )
  }

  @possible_name = if statement.could_be_name() { PossibleName { line, indent } } else { none }
  @open.retain(it => it.indent < indent)
  match statement {
    :blank => {}
    :state(name) => @add_state(name, indent, line)
    :entry(actions) => {
      owner = @find_owner(line) else return
      @check_actions(actions, line)
      @states[owner].entry_actions.extend(actions)
    }
    :exit(actions) => {
      owner = @find_owner(line) else return
      @check_actions(actions, line)
      @states[owner].exit_actions.extend(actions)
    }
    :events(names) => @declare_events(names, line)
    :rule(rule, fault) => @add_rule(rule, fault, line)
    :unknown(word) => @report(
      line,
      "A line begins with state, entry, exit, on, after, ignore or events, and not “{word}”. This one is left out, with anything indented under it.",
    )
  }
}

fn Reader.add_state(edit self, name: Str, indent: Size, line: Size) {
  if name.is_empty() {
    @report(line, "Give the state a name.")
  } else if syntax.has_sign(name) {
    @report(line, "A state's name can't have “/” or an arrow in it.")
  } else if @states_by_key.get(name_key(name)) is some([first, ..]) {
    @report(line, "Line {@states[first].line} already has a state called “{name}”.")
  }

  state = @states.size
  @states.push(State { name: if name.is_empty() { "(unnamed)" } else { name }, line })
  @states_by_key.get_or_insert(name_key(name), []).push(state)
  @depths.push(@open.size)
  @open.push(OpenState { state, indent })
}

fn Reader.check_actions(edit self, actions: [Text], line: Size) {
  if actions.any(syntax.has_arrow) {
    @report(line, "An action can't have an arrow in it. Only “on” and “after” move a call.")
  }
}

fn Reader.add_rule(edit self, rule: Rule, fault: Text?, line: Size) {
  names = rule.events.filter(name => not is_anything_else(name))
  for name in names {
    @note_use(name, line)
    if rule.delay is not none { @add_timer(name, line) }
  }

  owner = @find_owner(line) else return
  if fault is some(message) { @report(line, message) }
  var events = @learn_events(names)

  // An “after” line was meant for a timer, so it mustn't take its state's other events.
  if names.size < rule.events.size and rule.delay is none { events.push(anything_else) }
  @waiting.push(WaitingRule {
    owner,
    rule: Rule { ..rule, events },
    is_faulty: fault is not none,
    line,
  })
}

fn Reader.add_timer(edit self, name: Str, line: Size) {
  key = name_key(name)
  @timer_keys.add(key)
  if key.bytes is [first, ..] and first.is_digit() {
    @doubt(
      line,
      "“{name}” is read as this timer's name, and not as a part of its length. A part is a number with ms, s, min or h, as in 1min 30s.",
    )
  }
}

fn Reader.note_use(edit self, name: Str, line: Size) {
  edit used = @used_by_key.get_or_insert(name_key(name), UsedEvent { name })
  if used.lines.last() != line { used.lines.push(line) }
}

fn Reader.declare_events(edit self, names: [Text], line: Size) {
  if names.any(syntax.has_sign) {
    @report(line, "An event's name can't have “/” or an arrow in it.")
  }

  if names.any(is_anything_else) {
    @report(line, "“anything else” isn't an event, so it can't be listed.")
  }

  events =
    @learn_events(names.filter(name => not (syntax.has_sign(name) or is_anything_else(name))))
  @declared_events.append(events)
}

fn Reader.find_owner(edit self, line: Size) -> Size? {
  if @open.is_empty() {
    @report(line, "Indent this line under the state that it belongs to.")
  }

  @open.last()?.state
}

// Returns each of these events once, spelled as it was the first time that it came up.
fn Reader.learn_events(edit self, names: [Text]) -> List<Text> {
  var events = List<Text>()
  for name in names {
    key = name_key(name)
    event = @events_by_key.get_or_insert(key, if key == timeout { key } else { name })
    if not events.has(event) { events.push(event) }
  }

  events
}

fn Reader.find_target(edit self, waiting: WaitingRule) -> Target {
  if waiting.is_faulty { return :broken }
  name = waiting.rule.target else return :stay
  match @states_by_key.get(name_key(name)) {
    some([only]) => return :state(only)
    some(_) => @report(waiting.line, "More than one state is called “{name}”.")
    none => @report(waiting.line, "No state is called “{name}”.")
  }

  :broken
}

// The keyword of the action that an event's name may have been meant as.
table action_keyword(event_key: Str) -> Str? {
  "entry" or "enter" => "entry"
  "exit"             => "exit"
  else               => none
}

// Other notations write an entry action as "on entry / play tone".
fn Reader.check_for_action(edit self, rule: Rule, line: Size) {
  if rule.is_ignore or rule.delay is not none or rule.target is not none { return }
  for event in rule.events {
    keyword = action_keyword(name_key(event).trim_suffix(":")) else continue
    if @declared_events.has(event) { continue }
    actions = if rule.actions.is_empty() { "…" } else { rule.actions.join("; ") }
    @doubt(
      line,
      "This line is for an event called “{event}”. For an {keyword} action, write “{keyword} {actions}”. If it is an event, list it in an events line.",
    )
    return
  }
}

fn Reader.finish(edit self) -> Reading {
  for waiting in copy @waiting {
    (rule, line, target) = (waiting.rule, waiting.line, @find_target(waiting))
    @check_for_action(rule, line)
    (actions, delay) = (rule.actions, rule.delay)
    length = if delay is some(text) {
      some(lengths.parse(text)) catch _ { none }
    } else {
      none
    }

    for event in rule.events {
      transition = Transition { event, target, actions, delay, length, line }
      @states[waiting.owner].transitions.push(transition)
    }
  }

  timer_names = Set.of(@events_by_key.filter((key, _) => @timer_keys.has(key)).values())
  Reading {
    chart: Chart(@states, Nesting(@depths), @events_in_order(), timer_names),
    mistakes: @mistakes.sorted_by(mistake => mistake.line),
    doubts: @doubts.sorted_by(doubt => doubt.line),
    unlisted_events: @unlisted_events(),
  }
}

// Listing events is optional, so none is missing from a text that lists none.
fn Reader.unlisted_events(self) -> List<UsedEvent> {
  if @declared_events.is_empty() { return [] }
  listed = Set.of(@declared_events.map(name_key))
  @used_by_key.filter((key, _) => not @timer_keys.has(key) and not listed.has(key)).values()
}

// The order doesn't depend on where transitions are written, or inserting one would shuffle the
// table's columns.
fn Reader.events_in_order(self) -> List<Text> {
  declared = @declared_events
  @events_by_key.values().sorted_by(event => {
    key = name_key(event)
    (declared.find(event) else declared.size, @timer_keys.has(key), event == timeout, key)
  })
}

fn Reader.report(edit self, line: Size, take message: Text) {
  @mistakes.push(Mistake { line, message })
}

fn Reader.doubt(edit self, line: Size, take message: Text) { @doubts.push(Doubt { line, message }) }
