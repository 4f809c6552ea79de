// What one line of a chart's text says, without regard to the other lines.
must not panic

import unicode
import ./chart { After, anything_else, timeout }
import ./lengths

const tab_width = 4
const keyword_ends = ascii_set(" /:")
const plain_arrow = "->"

// A line that begins with "on", "after" or "ignore". With no target, the call stays where it is.
// An "after" line's one event is its timer.
// `arrow` is as it was written, so that an edit doesn't mend it by accident.
pub data Rule {
  events: List<Text>,
  after: After? = none,
  arrow: Text = plain_arrow,
  target: Text? = none,
  actions: List<Text> = [],
  is_ignore: Bool = false,
}

pub fn Rule.is_after_line(self) -> Bool { @after is not none }

pub type Statement =
  | blank
  | state(name: Text)
  | entry(actions: List<Text>)
  | exit(actions: List<Text>)
  | events(names: List<Text>)
  | rule(rule: Rule, fault: Text?)
  | unknown(word: Text)

// `margin` and `comment` are kept as they were written, so that an edit can put them back.
pub data Line { margin: Text, statement: Statement, comment: Text }

pub fn parse(line: Str) -> Line {
  end = comment_start(line)
  Line {
    margin: unicode.split_prefix_where(line, is_blank).0,
    statement: parse_statement(tidy(line.first_bytes(end))),
    comment: line.bytes[end..].utf8_lossy(),
  }
}

pub fn Line.indent(self) -> Size {
  var columns: Size = 0
  for blank in @margin.chars {
    columns += if blank == '\t' {
      tab_width - columns % tab_width
    } else {
      unicode.char_width(blank)
    }
  }

  columns
}

// Names that differ only in case, spacing or invisible characters are the same name, so "Hang  up"
// can't hide a conflict with "hang up".
pub fn name_key(name: Str) -> Text {
  var visible = ""
  for letter in name.chars {
    if not unicode.is_default_ignorable(letter) { visible.push_char(letter) }
  }

  unicode.name_key(tidy(visible))
}

pub fn is_anything_else(name: Str) -> Bool { name_key(name) == anything_else }

// A transition's line is split at these signs, so it couldn't use a name that had one.
pub fn has_sign(name: Str) -> Bool { name.has('/') or has_arrow(name) }

pub fn has_arrow(text: Str) -> Bool { find_arrow(text) is not none }

// Where the first arrow starts and ends. Only "->" is right, but another, such as "→" or "-->", has
// to be found too. Otherwise it would become part of a name, and the line would look sound.
fn find_arrow(text: Str) -> (Size, Size)? {
  var shaft_start: Size? = none, previous = ' '
  for (at, letter) in unicode.char_indices(text) {
    if is_arrow_sign(letter) or (letter == '>' and shaft_start is not none) {
      return (shaft_start else at, at + "{letter}".size)
    }

    if is_shaft(letter) {
      if not is_shaft(previous) { shaft_start = at }
    } else if letter != ' ' {
      shaft_start = none
    }

    previous = letter
  }

  none
}

fn is_shaft(letter: Char) -> Bool { letter is '-' | '=' | '‐'..='―' | '−' }

// The last three are what a word processor makes of "-->" and "==>".
fn is_arrow_sign(letter: Char) -> Bool {
  letter is '→' | '⇒' | '⟶' | '⟹' | '➔' | '➜'..='➞' | '🡪' | '\u{f0e0}' | '\u{f0e8}'
}

// Trims the text, and leaves one plain space between its words.
pub fn tidy(text: Str) -> Text { unicode.words(text).join(" ") }

// These are what `tidy` takes for spaces. Text that's pasted from a document often has no-break
// ones.
fn is_blank(letter: Char) -> Bool { letter.is_space() or letter == '\u{feff}' }

// A comment begins at the first "//" that isn't in an address, which runs from "://" to a space.
fn comment_start(line: Str) -> Size {
  var is_in_address = false
  for (at, letter) in unicode.char_indices(line) {
    if is_blank(letter) { is_in_address = false }
    if line.bytes[at..].starts_with("://") { is_in_address = true }
    if not is_in_address and line.bytes[at..].starts_with("//") { return at }
  }

  line.size
}

fn parse_statement(code: Str) -> Statement {
  if code.is_empty() { return :blank }
  word = code.first_bytes(code.bytes.find_in(keyword_ends) else code.size)
  after_word = code.strip_prefix(word) else ""
  rest = (after_word.strip_prefix(":") else after_word).trim()
  match word.lower_ascii() {
    "state" => :state(rest)
    "entry" => :entry(parse_actions(rest.strip_prefix("/") else rest))
    "exit" => :exit(parse_actions(rest.strip_prefix("/") else rest))
    "events" => :events(split_list(rest, ','))
    "on" => parse_rule(:on_event, rest)
    "after" => parse_rule(:after_length, rest)
    "ignore" => parse_rule(:ignore, rest)
    else => :unknown(code.cut(' ').0)
  }
}

type Opening = on_event | after_length | ignore

fn parse_rule(opening: Opening, text: Str) -> Statement {
  (head, tail) = text.cut('/')
  arrow = find_arrow(head)
  trigger = head.first_bytes(arrow?.0 else head.size)
  var rule = Rule { events: split_list(trigger, ','), actions: parse_actions(tail else "") }
  rule.is_ignore = opening == :ignore
  if arrow is some((start, end)) {
    rule.arrow = head.bytes[start..end].utf8_lossy()
    rule.target = tidy(head.bytes[end..].utf8_lossy())
  }

  if opening == :after_length {
    (length, name) = split_timer(trigger.cut(',').0.trim())
    timer = if name_key(name).is_empty() { Text(timeout) } else { name }
    (rule.events, rule.after) = ([timer], After(length))
  }

  fault = find_fault(rule, has_list: trigger.has(','))
  :rule(rule, fault)
}

// The length and the name in "1h 30min credit". The first word was meant as a length whatever it
// is, so that "after soon T1" still overrides T1.
fn split_timer(text: Str) -> (Text, Text) {
  words = text.split(' ').list()
  var end = min(1, words.size)
  while end < words.size and lengths.is_part(words[end]) { end += 1 }
  (words[..end].join(" "), words[end..].join(" "))
}

fn find_fault(rule: Rule, has_list: Bool) -> Text? {
  if rule.events.is_empty() { return "Name an event, as in “on answer -> Talking”." }
  if rule.length_fault() is some(fault) { return fault }
  if rule.is_after_line() and has_list {
    return "A timeout has a line to itself. Put other events on an “on” line."
  }

  if rule.events.any(it => is_anything_else(it)) {
    if rule.is_after_line() { return "A timer can't be called “anything else”." }
    if not rule.events.all(it => is_anything_else(it)) {
      return "“anything else” has a line to itself. Put other events on another."
    }
  }

  if rule.arrow != plain_arrow { return "Write the arrow as “->”, and not “{rule.arrow}”." }
  if rule.target == "" { return "Name a state after the arrow." }
  if rule.actions.any(it => has_arrow(it)) {
    return "An action can't have an arrow in it. The target goes before the “/”."
  }

  match (rule.is_ignore, rule.does_nothing()) {
    (true, false) => "An ignored event has no target or actions. Begin the line with “on”."
    (false, true) => "Say what happens, with “-> State” or “/ action”."
    else => none
  }
}

// A length that couldn't be read is read again here, to find out why.
fn Rule.length_fault(self) -> Text? {
  some(After { written_length, length: none }) = @after else return none
  _ = lengths.parse(written_length) catch bad { return bad.reason("the timeout") }
  none
}

pub fn parse_actions(text: Str) -> List<Text> { split_list(text, ';') }

fn split_list(text: Str, separator: Ascii) -> List<Text> {
  text.split(separator).list().map(tidy).filter(item => not item.is_empty())
}

fn Rule.does_nothing(self) -> Bool { @target is none and @actions.is_empty() }

// The rule as a line of text, with no margin.
pub fn Rule.text(self) -> Text {
  keyword = if @is_ignore { "ignore" } else { "on" }
  names = @events.join(", ")
  var line = if @after is some(after) {
    after_words(after.written_length, names)
  } else {
    "{keyword} {names}"
  }

  if @target is some(target) { line += " {@arrow} {target}" }
  if not @actions.is_empty() { line += " / {@actions.join("; ")}" }
  line
}

// How an "after" line begins.
pub fn after_words(written_length: Str, timer: Str) -> Text {
  if timer == timeout { "after {written_length}" } else { "after {written_length} {timer}" }
}

// Why this rule can't be put in a text, if it can't.
pub fn Rule.objection(self) -> Text? {
  // Words after the length would be read back as a part of the timer's name.
  if @length_fault() is some(fault) { return fault }
  match parse(@text()).statement {
    :rule(_, some(fault)) => fault
    :rule(rule, none) if rule == self => none
    else => "A “/” or an arrow in there would change what the line means."
  }
}
