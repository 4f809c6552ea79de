// Turns a whole text into a chart. Any text gives one, so the preview keeps up with a half-typed
// line, and whatever couldn't be understood comes back as a mistake.
must not panic

import ./chart { Chart, State, Target, Transition, anything_else, has_real_targets }
import ./doubts
import ./event_index { EventIndex, UsedEvent }
import ./nesting { Nesting }
import ./syntax { Rule, Statement, is_anything_else, name_key }

pub data Remark { line: Size, message: Text }

// A line with a mistake doesn't run as it's written. One that's in doubt does.
pub data Reading {
  chart: Chart,
  mistakes: List<Remark>,
  doubts: List<Remark>,
  unlisted_events: List<UsedEvent>,
}

// A state that the next line could still belong to.
data OpenState { state: Size, indent: Size }

// The lines below one can settle whether it's in doubt, so each is kept until all have been read.
data ReadLine { statement: Statement, line: Size, indent: Size, is_in_state: Bool }

// A rule can name a state that's written further down, so it waits here until all have been read.
data WaitingRule { owner: Size, rule: Rule, is_faulty: Bool, line: Size }

type Reader {
  states: List<State> = [],
  depths: List<Size> = [],
  states_by_key: Map<Text, List<Size>> = Map(),
  events: EventIndex = EventIndex(),
  open: List<OpenState> = [],
  waiting: List<WaitingRule> = [],
  lines: List<ReadLine> = [],
  mistakes: List<Remark> = [],
}
  // Every state number that's kept is a real state's.
  claim @depths.size == @states.size and has_real_targets(@states)
  claim every _, named in @states_by_key { named.all(state => state < @states.size) }
  claim every it in @open { it.state < @states.size }
  claim every it in @waiting { it.owner < @states.size }

pub fn read(text: Str) -> Reading {
  claim terminates

  var reader = Reader {}
  var unknown_indent: Size? = none
  for index, source in text.lines() {
    line = syntax.parse(source)
    if line.statement is :blank { continue }

    // An unknown line may be a mistyped state, whose transitions mustn't be given to its parent.
    if unknown_indent is some(indent) and line.indent() > indent { continue }
    unknown_indent = if line.statement is :unknown(_) { line.indent() } else { none }
    reader.add(line.statement, line.indent(), index + 1)
  }

  reader.finish()
}

fn Reader.add(edit self, statement: Statement, indent: Size, line: Size) {
  @open.retain(it => it.indent < indent)
  @lines.push(ReadLine { statement, line, indent, is_in_state: not @open.is_empty() })
  match statement {
    :blank => {}
    :state(name) => @add_state(name, indent, line)
    :entry(actions) => @add_actions(actions, line, is_entry: true)
    :exit(actions) => @add_actions(actions, line, is_entry: false)
    :events(names) => @list_events(names, line)
    :rule(rule, fault) => @add_rule(rule, fault, line)
    :unknown(word) => @report(
      line,
      "A line begins with state, entry, exit, on, after, ignore or events, and not “{word}”. This one is left out, with anything indented under it.",
    )
  }
}

fn Reader.add_state(edit self, name: Str, indent: Size, line: Size) {
  if name.is_empty() {
    @report(line, "Give the state a name.")
  } else if syntax.has_sign(name) {
    @report(line, "A state's name can't have “/” or an arrow in it.")
  } else if @states_by_key.get(name_key(name)) is some([first, ..]) {
    @report(line, "Line {@states[first].line} already has a state called “{name}”.")
  }

  state = @states.size
  @states.push(State { name: if name.is_empty() { "(unnamed)" } else { name }, line })
  @states_by_key.get_or_insert(name_key(name), []).push(state)
  @depths.push(@open.size)
  @open.push(OpenState { state, indent })
}

fn Reader.add_actions(edit self, actions: [Text], line: Size, is_entry: Bool) {
  owner = @find_owner(line) else return
  if actions.any(syntax.has_arrow) {
    @report(line, "An action can't have an arrow in it. Only “on” and “after” move a call.")
  }

  edit state = @states[owner]
  if is_entry { state.entry_actions.extend(actions) } else { state.exit_actions.extend(actions) }
}

fn Reader.add_rule(edit self, rule: Rule, fault: Text?, line: Size) {
  var names = List<Text>(), says_anything_else = false
  for name in rule.events {
    if is_anything_else(name) { says_anything_else = true } else { names.push(name) }
  }

  for name in names {
    @events.note_use(name, line, is_after_line: rule.is_after_line())
  }

  owner = @find_owner(line) else return
  if fault is some(message) { @report(line, message) }
  var events = List<Text>()
  for name in names { events.push_unique(@events.add_to_chart(name)) }

  // An “after” line was meant for a timer, so it mustn't take its state's other events.
  if says_anything_else and not rule.is_after_line() { events.push(anything_else) }
  @waiting.push(WaitingRule {
    owner,
    rule: Rule { ..rule, events },
    is_faulty: fault is not none,
    line,
  })
}

fn Reader.list_events(edit self, names: [Text], line: Size) {
  if names.any(syntax.has_sign) {
    @report(line, "An event's name can't have “/” or an arrow in it.")
  }

  if names.any(is_anything_else) {
    @report(line, "“anything else” isn't an event, so it can't be listed.")
  }

  for name in names {
    if not (syntax.has_sign(name) or is_anything_else(name)) { @events.note_listing(name) }
  }
}

fn Reader.find_owner(edit self, line: Size) -> Size? {
  if @open.is_empty() {
    @report(line, "Indent this line under the state that it belongs to.")
  }

  @open.last()?.state
}

fn Reader.find_target(edit self, waiting: WaitingRule) -> Target {
  if waiting.is_faulty { return :broken }
  name = waiting.rule.target else return :stay
  match @states_by_key.get(name_key(name)) {
    some([only]) => return :state(only)
    some(_) => @report(waiting.line, "More than one state is called “{name}”.")
    none => @report(waiting.line, "No state is called “{name}”.")
  }

  :broken
}

fn Reader.find_doubts(self) -> List<Remark> {
  var found = List<Remark>()
  for at, it in @lines {
    has_lines_under = @lines.get(at + 1) is some(next) and next.indent > it.indent
    message = doubts.about(it.statement, it.is_in_state, has_lines_under, @events) else continue
    found.push(Remark { line: it.line, message })
  }

  found
}

fn Reader.finish(edit self) -> Reading {
  for waiting in copy @waiting {
    (rule, line, target) = (waiting.rule, waiting.line, @find_target(waiting))
    for event in rule.events {
      transition = Transition { event, target, actions: rule.actions, after: rule.after, line }
      @states[waiting.owner].transitions.push(transition)
    }
  }

  Reading {
    chart: Chart(@states, Nesting(@depths), @events.in_column_order(), @events.timer_names()),
    mistakes: @mistakes.sorted_by(mistake => mistake.line),
    doubts: @find_doubts(),
    unlisted_events: @events.unlisted(),
  }
}

fn Reader.report(edit self, line: Size, take message: Text) {
  @mistakes.push(Remark { line, message })
}
