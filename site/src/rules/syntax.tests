fn statement(line: Str) -> Statement { parse(line).statement }

fn fault(line: Str) -> Text? {
  :rule(_, found) = statement(line) else panic("this isn't a rule")
  found
}

test "a transition has events, a target and actions" {
  expected = Rule {
    events: ["hang up", "#"],
    target: "On Hold",
    actions: ["send REL(16, normal)", "a/b"],
  }

  expect statement("  on hang  up, #->On Hold/ send REL(16, normal); a/b;") == :rule(expected, none)
}

test "entry and exit actions may be written as UML writes them" {
  expect statement(each("entry ring", "entry / ring", "Entry/ring", "entry: ring"))
    == :entry(["ring"])
  expect statement("exit stop; bill") == :exit(["stop", "bill"])
}

test "a keyword is a whole word" {
  expect statement("on_hook -> Idle") == :unknown("on_hook")
  expect statement("states Idle") == :unknown("states")
}

test "a comment begins at “//”, except in an address" {
  expect parse("  state Idle // at rest")
    == Line { margin: "  ", statement: :state("Idle"), comment: "// at rest" }
  expect statement("state Idle\u{a0}// at rest") == :state("Idle")
  expect statement("// state Idle") == :blank
  expect statement("entry call sip://desk") == :entry(["call sip://desk"])
  expect statement("entry call sip://desk//2\u{a0}now//3") == :entry(["call sip://desk//2 now"])
  expect statement("entry call{each("//sip://desk", "/// note")}") == :entry(["call"])
}

test "a tab goes to the next multiple of four columns, as the editor shows it" {
  expect parse(each("\tstate A", "  \tstate A", "    state A")).indent() == 4
}

test "a rule that's unfinished or muddled has a fault" {
  expect fault(
    each(
      "on",
      "on -> Idle",
      "on flash",
      "on flash ->",
      "on flash / beep -> Idle",
      "ignore flash -> Idle",
      "after 30s",
    )
  ) is not none
  expect fault("after {each("", "30", "s", "-3s", "1.2.3s", "30 s", "soon")} -> Idle") is not none
}

test "a length has to be whole milliseconds, up to 1000h" {
  expect fault("after 0.5ms recall -> Idle") == "A length has to be a whole number of milliseconds."
  expect fault("after 1001h recall -> Idle") == "A length can't be more than 1000h."
  expect fault("after {each("0s", "1ms", "1000h")} recall -> Idle") is none
}

test "a dash or a “>” that isn't part of an arrow may be in a name" {
  event = each("off-hook", "line-", "-", "digits > 3", "digits >= 3", "n = 0", "<cr>")
  expect statement("on {event} -> A") == :rule(Rule { events: [event], target: "A" }, none)
}

test "a rule is written as it was read" {
  line = each(
    "on flash -> Held",
    "on a, b / log; count",
    "ignore a, timeout",
    "after 1.5s -> Idle / beep",
    "after 15s T302 -> Idle",
    "after 1h 30min credit -> Idle",
  )
  expect statement(line) is :rule(rule, none) and rule.text() == line
}

test "names are compared without case or spacing" {
  expect name_key(" Hang\u{a0} UP") == name_key("hang up")
  expect name_key("DÉCROCHÉ") == name_key("décroché")
}

test "any line can be read" (line: Text) {
  parsed = parse(line)
  expect line.starts_with(parsed.margin) and line.ends_with(parsed.comment)
}

test "a rule that wouldn't be read back as it was meant is objected to" {
  expect Rule { events: ["x"], target: "Busy", actions: ["a/b"] }.objection() is none
  expect Rule { events: ["x"], target: "Busy/Idle" }.objection() is not none
  expect Rule { events: [each("T1", "timeout")], after: After("5s T2"), target: "Busy" }.objection()
    == "Give the timeout a length, such as 30s, 500ms or 2min."
  expect Rule { events: ["x"], actions: ["ring // twice"] }.objection() is not none
  expect Rule { events: ["x"], actions: ["call sip://desk", "ring//twice"] }.objection() is not none
}
