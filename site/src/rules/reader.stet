// Turns a whole text into a chart. Any text gives one, so the preview keeps up with a half-typed
// line, and whatever couldn't be understood comes back as a mistake.
must not panic

import ./chart { Chart, State, Target, Transition, anything_else, has_real_targets }
import ./event_index { EventIndex, UsedEvent }
import ./lengths
import ./nesting { Nesting }
import ./syntax { Rule, Statement, is_anything_else, name_key }

pub data Mistake { line: Size, message: Text }

// A line that runs as it's written, but looks like a slip for something else.
pub data Doubt { line: Size, message: Text }

pub data Reading {
  chart: Chart,
  mistakes: List<Mistake>,
  doubts: List<Doubt>,
  unlisted_events: List<UsedEvent>,
}

// A state that the next line could still belong to.
data OpenState { state: Size, indent: Size }

// A line that would be doubtful if the next one were indented under it.
data PossibleName { line: Size, indent: Size }

// A rule can name a state that's written further down, so it waits here until all have been read.
data WaitingRule { owner: Size, rule: Rule, is_faulty: Bool, line: Size }

type Reader {
  states: List<State> = [],
  depths: List<Size> = [],
  states_by_key: Map<Text, List<Size>> = Map(),
  events: EventIndex = EventIndex(),
  open: List<OpenState> = [],
  possible_name: PossibleName? = none,
  waiting: List<WaitingRule> = [],
  mistakes: List<Mistake> = [],
  doubts: List<Doubt> = [],
}
  // Every state number that's kept is a real state's.
  claim @depths.size == @states.size and has_real_targets(@states)
  claim every _, named in @states_by_key { named.all(state => state < @states.size) }
  claim every it in @open { it.state < @states.size }
  claim every it in @waiting { it.owner < @states.size }

pub fn read(text: Str) -> Reading {
  claim terminates

  var reader = Reader {}
  var unknown_indent: Size? = none
  for index, source in text.lines() {
    line = syntax.parse(source)
    if line.statement is :blank { continue }

    // An unknown line may be a mistyped state, whose transitions mustn't be given to its parent.
    if unknown_indent is some(indent) and line.indent() > indent { continue }
    unknown_indent = if line.statement is :unknown(_) { line.indent() } else { none }
    reader.add(line.statement, line.indent(), index + 1)
  }

  reader.finish()
}

fn Reader.add(edit self, statement: Statement, indent: Size, line: Size) {
  if @possible_name is some(above) and indent > above.indent {
    @doubt(
      above.line,
      "This line isn't a state, but has lines indented under it. Begin it with “state”, or line them up with it.",
    )
  }

  @possible_name = if statement.could_be_name() { PossibleName { line, indent } } else { none }
  @open.retain(it => it.indent < indent)
  match statement {
    :blank => {}
    :state(name) => @add_state(name, indent, line)
    :entry(actions) => {
      owner = @find_owner(line) else return
      @check_actions(actions, line)
      @states[owner].entry_actions.extend(actions)
    }
    :exit(actions) => {
      owner = @find_owner(line) else return
      @check_actions(actions, line)
      @states[owner].exit_actions.extend(actions)
    }
    :events(names) => @list_events(names, line)
    :rule(rule, fault) => @add_rule(rule, fault, line)
    :unknown(word) => @report(
      line,
      "A line begins with state, entry, exit, on, after, ignore or events, and not “{word}”. This one is left out, with anything indented under it.",
    )
  }
}

fn Reader.add_state(edit self, name: Str, indent: Size, line: Size) {
  if name.is_empty() {
    @report(line, "Give the state a name.")
  } else if syntax.has_sign(name) {
    @report(line, "A state's name can't have “/” or an arrow in it.")
  } else if @states_by_key.get(name_key(name)) is some([first, ..]) {
    @report(line, "Line {@states[first].line} already has a state called “{name}”.")
  }

  state = @states.size
  @states.push(State { name: if name.is_empty() { "(unnamed)" } else { name }, line })
  @states_by_key.get_or_insert(name_key(name), []).push(state)
  @depths.push(@open.size)
  @open.push(OpenState { state, indent })
}

fn Reader.check_actions(edit self, actions: [Text], line: Size) {
  if actions.any(syntax.has_arrow) {
    @report(line, "An action can't have an arrow in it. Only “on” and “after” move a call.")
  }
}

fn Reader.add_rule(edit self, rule: Rule, fault: Text?, line: Size) {
  var names = List<Text>(), says_anything_else = false
  for name in rule.events {
    if is_anything_else(name) { says_anything_else = true } else { names.push(name) }
  }

  for name in names {
    @events.note_use(name, line, starts_timer: rule.delay is not none)
    if rule.delay is not none { @check_timer_name(name, line) }
  }

  owner = @find_owner(line) else return
  if fault is some(message) { @report(line, message) }
  var events = List<Text>()
  for name in names { events.push_unique(@events.add_to_chart(name)) }

  // An “after” line was meant for a timer, so it mustn't take its state's other events.
  if says_anything_else and rule.delay is none { events.push(anything_else) }
  @waiting.push(WaitingRule {
    owner,
    rule: Rule { ..rule, events },
    is_faulty: fault is not none,
    line,
  })
}

fn Reader.check_timer_name(edit self, name: Str, line: Size) {
  if name_key(name).bytes is [first, ..] and first.is_digit() {
    @doubt(
      line,
      "“{name}” is read as this timer's name, and not as a part of its length. A part is a number with ms, s, min or h, as in 1min 30s.",
    )
  }
}

fn Reader.list_events(edit self, names: [Text], line: Size) {
  if names.any(syntax.has_sign) {
    @report(line, "An event's name can't have “/” or an arrow in it.")
  }

  if names.any(is_anything_else) {
    @report(line, "“anything else” isn't an event, so it can't be listed.")
  }

  for name in names {
    if not (syntax.has_sign(name) or is_anything_else(name)) { @events.note_listing(name) }
  }
}

fn Reader.find_owner(edit self, line: Size) -> Size? {
  if @open.is_empty() {
    @report(line, "Indent this line under the state that it belongs to.")
  }

  @open.last()?.state
}

fn Reader.find_target(edit self, waiting: WaitingRule) -> Target {
  if waiting.is_faulty { return :broken }
  name = waiting.rule.target else return :stay
  match @states_by_key.get(name_key(name)) {
    some([only]) => return :state(only)
    some(_) => @report(waiting.line, "More than one state is called “{name}”.")
    none => @report(waiting.line, "No state is called “{name}”.")
  }

  :broken
}

// The keyword of the action that an event's name may have been meant as.
table action_keyword(event_key: Str) -> Str? {
  "entry" or "enter" => "entry"
  "exit"             => "exit"
  else               => none
}

// Other notations write an entry action as "on entry / play tone".
fn Reader.check_for_action(edit self, rule: Rule, line: Size) {
  if rule.is_ignore or rule.delay is not none or rule.target is not none { return }
  for event in rule.events {
    keyword = action_keyword(name_key(event).trim_suffix(":")) else continue
    if @events.is_listed(event) { continue }
    actions = if rule.actions.is_empty() { "…" } else { rule.actions.join("; ") }
    @doubt(
      line,
      "This line is for an event called “{event}”. For an {keyword} action, write “{keyword} {actions}”. If it is an event, list it in an events line.",
    )
    return
  }
}

fn Reader.finish(edit self) -> Reading {
  for waiting in copy @waiting {
    (rule, line, target) = (waiting.rule, waiting.line, @find_target(waiting))
    @check_for_action(rule, line)
    (actions, delay) = (rule.actions, rule.delay)
    length = if delay is some(text) {
      some(lengths.parse(text)) catch _ { none }
    } else {
      none
    }

    for event in rule.events {
      transition = Transition { event, target, actions, delay, length, line }
      @states[waiting.owner].transitions.push(transition)
    }
  }

  Reading {
    chart: Chart(@states, Nesting(@depths), @events.in_column_order(), @events.timer_names()),
    mistakes: @mistakes.sorted_by(mistake => mistake.line),
    doubts: @doubts.sorted_by(doubt => doubt.line),
    unlisted_events: @events.unlisted(),
  }
}

fn Reader.report(edit self, line: Size, take message: Text) {
  @mistakes.push(Mistake { line, message })
}

fn Reader.doubt(edit self, line: Size, take message: Text) { @doubts.push(Doubt { line, message }) }
