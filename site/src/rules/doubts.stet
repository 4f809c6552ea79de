// Lines that run as they're written, but look like a slip for something else.
must not panic

import ./event_index { EventIndex }
import ./syntax { Rule, Statement, name_key }

// What's doubtful about a line, if anything is.
pub fn about(
  statement: Statement,
  is_in_state: Bool,
  has_lines_under: Bool,
  events: EventIndex,
) -> Text? {
  if has_lines_under and could_be_state_name(statement) {
    return "This line isn't a state, but has lines indented under it. Begin it with “state”, or line them up with it."
  }

  :rule(rule, _) = statement else return none
  if rule.is_after_line() { return length_as_timer_name(rule) }
  if is_in_state { action_as_event(rule, events) } else { none }
}

// A name such as "Exit Pending" is a sound line by itself. "On Hold" isn't, since it has no target.
fn could_be_state_name(statement: Statement) -> Bool {
  statement is :entry(_) | :exit(_) | :events(_) | :rule(Rule { is_ignore: true, .. }, none)
}

// In "after 1min 30sec", the timer is called "30sec".
fn length_as_timer_name(rule: Rule) -> Text? {
  name = try rule.events.first()
  if not (try name_key(name).bytes.first()).is_digit() { return none }
  "“{name}” is read as this timer's name, and not as a part of its length. A part is a number with ms, s, min or h, as in 1min 30s."
}

// Other notations write an entry action as "on entry / play tone".
fn action_as_event(rule: Rule, events: EventIndex) -> Text? {
  if rule.is_ignore or rule.target is not none { return none }
  for name in rule.events {
    keyword = action_keyword(name_key(name).trim_suffix(":")) else continue
    if events.is_listed(name) { continue }
    actions = if rule.actions.is_empty() { "…" } else { rule.actions.join("; ") }
    return "This line is for an event called “{events.as_in_chart(name)}”. For an {keyword} action, write “{keyword} {actions}”. If it is an event, list it in an events line."
  }

  none
}

// The keyword of the action that an event's name may have been meant as.
table action_keyword(event_key: Str) -> Str? {
  "entry" or "enter" => "entry"
  "exit"             => "exit"
  else               => none
}
