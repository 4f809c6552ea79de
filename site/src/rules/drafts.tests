// Generated charts that are written as untidily as people write them, with mistakes. Each comes
// with what its author meant, which is noted as the text is written, and never read back from it.
import random

pub const event_names: List<Text> = ["hang up", "flash", "décroché", "timer b", "timeout"]
const blanks: List<Text> = [" ", " ", " ", "  ", "\t", "\u{a0}", "\u{202f}", "\u{3000}"]

// What people write for "->", out of habit, by a slip, or because a word processor has changed it.
pub const other_arrows: List<Text> = [
  "→",
  "-->",
  "--->",
  "=>",
  "==>",
  "- >",
  "–>",
  "—>",
  "⇒",
  "⟶",
  "➔",
  "🡪",
  "\u{f0e0}",
]

pub type StateCount = Int where 1 <= it <= 12
pub type Outcome = goes_to(Int) | stays | mistaken

pub data MeantRule {
  event: Text,
  outcome: Outcome,
  actions: List<Text> = [],
  written_length: Text? = none,
  line: Int = 0,
}

pub data MeantState {
  name: Text,
  parent: Int?,
  line: Int = 0,
  entry_actions: List<Text> = [],
  exit_actions: List<Text> = [],
  rules: List<MeantRule> = [],
}

// The names are in lower case, however the text spells them. `stray_rules` are outside any state.
pub data MeantChart {
  states: List<MeantState>,
  listed_events: List<Text>,
  stray_rules: List<MeantRule> = [],
}

pub data Draft { text: Text, meant: MeantChart, mistaken_lines: List<Int> }

type Author {
  dice: random.Rng,
  says_anything_else: Bool,
  names: List<Text> = [],
  lines: List<Text> = [],
  states: List<MeantState> = [],
  stray_rules: List<MeantRule> = [],
  listed_events: List<Text> = [],
  mistaken_lines: List<Int> = [],
}

pub fn draft_of(seed: u64, count: StateCount, says_anything_else: Bool = false) -> Draft {
  var author = Author { dice: random.new(seed), says_anything_else }
  for state in 0..count {
    number = if author.one_in(20) { author.dice.below(count) } else { state }
    author.names.push("on hold {number}")
  }

  author.write_body(none, 0)
  ending = author.pick(["\n", "\r\n"])
  Draft {
    text: author.lines.join(ending) + author.pick(["", ending]),
    meant: MeantChart {
      states: author.states,
      listed_events: author.listed_events,
      stray_rules: author.stray_rules,
    },
    mistaken_lines: author.mistaken_lines,
  }
}

// Some events to send to a call.
pub fn events_of(seed: u64, count: Size) -> List<Text> {
  var dice = random.stream(seed, 1), events = List<Text>()
  for _ in 0..count { events.push(event_names[dice.below(event_names.size)]) }
  events
}

// Writes what's inside `owner`, or with none, the whole chart. The lines come in any order, and
// each has its own indent, of at least `least` columns.
fn Author.write_body(edit self, owner: Int?, least: Int) {
  var most = least + 4
  while if owner is none { @states.size < @names.size } else { not @one_in(6) } {
    indent = least + @dice.below(most - least + 1)
    if @states.size < @names.size and (@one_in(4) or (owner is none and not @one_in(4))) {
      @write_state(owner, indent)
      most = indent
    } else if @one_in(15) {
      @write_mistyped_state(indent)
      most = indent
    } else {
      @write_own_line(owner, indent)
      most = least + 4
    }
  }
}

fn Author.write_state(edit self, parent: Int?, indent: Int) {
  state = @states.size
  name = @names[state]
  line = @write(indent, @respell("state {name}"))
  if @names[..state].has(name) { @mistaken_lines.push(line) }
  @states.push(MeantState { name, parent, line })
  @write_body(state, indent + 1)
}

fn Author.write_mistyped_state(edit self, indent: Int) {
  @mistaken_lines.push(@write(indent, "stat Lost"))
  for _ in 0..@dice.below(4) {
    _ = @write(indent + 1 + @dice.below(4), @pick(["ignore flash", "exit lost", "state Lost", "?"]))
  }
}

fn Author.write_own_line(edit self, owner: Int?, indent: Int) {
  match @dice.below(8) {
    0 => {
      event = @pick(event_names)
      is_mistaken = @says_anything_else and @one_in(4)
      line =
        @write(indent, @respell("events {event}{if is_mistaken { ", anything else" } else { "" }}"))
      if is_mistaken { @mistaken_lines.push(line) }
      @listed_events.push(event)
      return
    }
    1 => {
      actions = @write_actions("entry", indent)
      if owner is some(state) { @states[state].entry_actions.append(actions) }
    }
    2 => {
      actions = @write_actions("exit", indent)
      if owner is some(state) { @states[state].exit_actions.append(actions) }
    }
    3 if @says_anything_else and owner is not none and @one_in(4) => {
      @mistaken_lines.push(@write(indent, @respell("after 5s anything else / beep")))
    }
    else => {
      rules = @write_rule(indent)
      if owner is some(state) {
        if rules[0].outcome == :mistaken { @mistaken_lines.push(@lines.size) }
        @states[state].rules.append(rules)
      } else {
        @stray_rules.append(rules)
      }
    }
  }

  if owner is none { @mistaken_lines.push(@lines.size) }
}

fn Author.write_actions(edit self, keyword: Str, indent: Int) -> List<Text> {
  actions = @new_actions(1 + @dice.below(2))
  _ = @write(indent, @respell(keyword) + @pick([" ", " / ", "/", ": "]) + actions.join("; "))
  actions
}

fn Author.write_rule(edit self, indent: Int) -> List<MeantRule> {
  var events: List<Text> = [@pick(event_names)], written_length: Text? = none
  while @one_in(5) { events.push(@pick(event_names)) }
  has_else = @says_anything_else and @one_in(4)
  if has_else { events[events.size - 1] = "anything else" }
  is_mixed = has_else and events.size > 1
  if @one_in(8) {
    line = @write(indent, @respell("ignore {events.join(", ")}"))
    ignored: Outcome = if is_mixed { :mistaken } else { :stays }
    return once_each(events).map(event => MeantRule { event, outcome: ignored, line })
  }

  var trigger = @respell("on {events.join(@pick([",", ", "]))}")

  // An "on" line for a timer seldom runs, so most of a timer's lines are "after" lines.
  if not has_else and ((events[0] is "timer b" | "timeout" and not @one_in(4)) or @one_in(30)) {
    length = @pick(["30s", "500ms", "1.5min", "15s", "1min 5s", "soon"])
    name = if events[0] == "timeout" and not @one_in(4) { "" } else { @respell(" {events[0]}") }
    (trigger, events, written_length) = ("{@respell("after ")}{length}{name}", [events[0]], length)
  }

  (effect, meant, actions) = @new_effect()
  outcome: Outcome = if written_length == "soon" or is_mixed { :mistaken } else { meant }
  line = @write(indent, trigger + effect)
  once_each(events).map(event => MeantRule { event, outcome, actions, written_length, line })
}

// What follows a rule's events, and the outcome and the actions that it stands for.
fn Author.new_effect(edit self) -> (Text, Outcome, List<Text>) {
  actions = @new_actions(@dice.below(3))
  tail = if actions.is_empty() { "" } else { @pick([" / ", "/"]) + actions.join(";") }
  arrow = @pick([" -> ", "->"])
  match @dice.below(10) {
    0 => (tail, if actions.is_empty() { :mistaken } else { :stays }, actions)
    1 if @one_in(2) => (arrow + @pick(["", "on hold", "Lost"]) + tail, :mistaken, actions)
    1 => (arrow.replace("->", @pick(other_arrows)) + @names[0] + tail, :mistaken, actions)
    else => {
      target = @dice.below(@names.size)
      name = @names[target]
      is_unique = @names.count(other => other == name) == 1
      (arrow + @respell(name) + tail, if is_unique { :goes_to(target) } else { :mistaken }, actions)
    }
  }
}

// No two lines have the same action, so one that's given to the wrong state shows.
fn Author.new_actions(edit self, count: Size) -> List<Text> {
  var actions = List<Text>()
  for index in 0..count {
    verb = @pick(["Act", "Act", "Call sip://desk//2 for"])
    actions.push("{verb} {@lines.size}.{index}")
  }

  actions
}

// Returns the line's number. A blank line or a comment may come first, with any margin.
fn Author.write(edit self, indent: Int, code: Str) -> Int {
  if @one_in(6) {
    @lines.push(@margin(@dice.below(12)) + @pick(["", "// state Gone"]))
  }

  comment = @pick(["", @pick(blanks)]) + "// on flash -> Gone / beep"
  @lines.push(@margin(indent) + code + @pick(["", "", " ", comment]))
  @lines.size
}

fn Author.margin(edit self, columns: Int) -> Text {
  var margin = "", column = 0
  while column < columns {
    tab_stop = (column / 4 + 1) * 4
    is_tab = tab_stop <= columns and @one_in(3)
    margin += if is_tab { "\t" } else { @pick([" ", " ", "\u{a0}"]) }
    column = if is_tab { tab_stop } else { column + 1 }
  }

  margin
}

fn Author.respell(edit self, words: Str) -> Text {
  var spelled = ""
  for letter in words.chars {
    spelled += match letter {
      ' ' => @pick(blanks)
      'é' => @pick(["é", "É"])
      else => @pick(["{letter}", "{letter}", "{letter}".upper_ascii()])
    }
  }

  spelled
}

fn Author.one_in(edit self, odds: Int) -> Bool { @dice.below(odds) == 0 }

fn Author.pick(edit self, choices: [Text]) -> Text { choices[@dice.below(choices.size)] }

fn once_each(names: [Text]) -> List<Text> {
  var found = List<Text>()
  for name in names {
    if not found.has(name) { found.push(name) }
  }

  found
}
