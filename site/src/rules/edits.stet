// Changes that the page makes to a chart's text. Each adds or removes one transition, and leaves
// every other line with the state that it belonged to.
import ./chart { Transition }
import ./syntax { Line, Rule, name_key }

pub data Insertion { text: Text, line: Size }

// Adds a rule to the state that's declared on `state_line`, below its own lines and above any state
// that's inside it.
pub fn insert(text: Str, state_line: Size, rule: Rule) -> Insertion {
  var lines = split_lines(text)
  heading = syntax.parse(lines[state_line - 1])
  var position = state_line, margin = heading.margin + "  "
  for index in state_line..lines.size {
    line = syntax.parse(lines[index])
    if line.statement is :blank { continue }
    if line.indent() <= heading.indent() { break }
    margin = line.margin
    if line.statement is :state(_) | :unknown(_) { break }
    position = index + 1
  }

  lines.insert(position, margin + rule.text())
  Insertion { text: lines.join("\n"), line: position + 1 }
}

// Takes a transition out. If its line lists other events too, they stay.
pub fn remove(text: Str, transition: Transition) -> Text {
  var lines = split_lines(text)
  index = transition.line - 1
  line = syntax.parse(lines[index])
  :rule(rule, _) = line.statement else panic("a transition comes from a rule")
  events = rule.events.filter(event => name_key(event) != name_key(transition.event))
  if events.is_empty() {
    _ = lines.remove(index)
    outdent_hanging_lines(edit lines, index, line)
  } else {
    // The actions stay as they were written. A new space after a ";" could end an address, and make
    // a comment of what follows.
    code = lines[index].strip_suffix(line.comment) else panic("a line ends with its comment")
    written = syntax.tidy(code.cut('/').1 else "")
    actions = if written.is_empty() { "" } else { " / {written}" }
    comment = if line.comment.is_empty() { "" } else { " {line.comment}" }
    lines[index] = line.margin + Rule { ..rule, events, actions: [] }.text() + actions + comment
  }

  lines.join("\n")
}

// The line that was removed may have been what ended an inner state, which would now take in the
// deeper lines that follow. So those get its margin. What's under them in turn needn't move.
fn outdent_hanging_lines(edit lines: List<Text>, from: Size, removed: Line) {
  var heading_indent: Size? = none
  for index in from..lines.size {
    line = syntax.parse(lines[index])
    if line.statement is :blank { continue }
    if line.indent() <= removed.indent() { return }
    if heading_indent is some(indent) and line.indent() > indent { continue }
    heading_indent = if line.statement is :state(_) | :unknown(_) { line.indent() } else { none }
    code = lines[index].strip_prefix(line.margin) else panic("a line begins with its margin")
    lines[index] = removed.margin + code
  }
}

fn split_lines(text: Str) -> List<Text> { text.split('\n').list().map(line => Text(line)) }
