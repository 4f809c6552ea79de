// “anything else”, as the page shows it.
import test_tabs { css }
import ./pages {
  column_names, downloaded, edit_text, has_no_problems, last_step, open_with, position, problems,
  runs, send, table_row, tallies, times_left, wait_for,
}

with test_tabs

const q931 = """
  events SETUP, ALERTING, CONNECT, RELEASE, INFO
  state Null
    on SETUP -> Call
    on anything else / send REL COMP
  state Call
    on RELEASE -> Null
    on anything else / send STATUS
    state Proceeding
      on ALERTING -> Delivered
    state Delivered
      on CONNECT -> Active
    state Active
  """

test "two “anything else” lines fill every empty cell, also those of an event that's listed later" {
  set_time_limit(120s)
  tab = open_with(q931.lines().filter(line => not line.contains("anything")).join("\n"))
  expect tallies(tab)[0] == "14 unhandled" and tab.count(css(".other")) == 0
  edit_text(tab, q931)
  expect has_no_problems(tab) and tallies(tab)[0] == "0 unhandled"
  expect column_names(tab) == ["SETUP", "ALERTING", "CONNECT", "RELEASE", "INFO"]
  expect tab.texts(css(".key span")) == column_names(tab)
  expect table_row(tab, "Null") == [Text("→ Call")] + List.filled(4, Text("/ send REL COMP"))
  expect tab.texts(css(".cell:not(.other)"))
    == ["→ Call", "→ Null", "→ Delivered", "→ Null", "→ Active", "→ Null", "→ Null"]
  expect tab.texts(css(".legend.other")) == ["as anything else"]
  edit_text(tab, q931.replace("INFO", "INFO, FACILITY"))
  expect column_names(tab).size == 6 and tallies(tab)[0] == "0 unhandled"
}

test "the buttons, the log and the CSV agree on an event that's taken as anything else" {
  set_time_limit(120s)
  tab = open_with(q931)
  expect tab.texts(css(".key small")) == table_row(tab, "Null")
  send(tab, "INFO")
  expect last_step(tab) == ["INFO", "do send REL COMP"]
  for event in ["SETUP", "CONNECT"] { send(tab, event) }
  expect last_step(tab) == ["CONNECT from Call", "do send STATUS"]
  expect position(tab) == "Call › Proceeding"
  expect tab.texts(css(".key small")) == table_row(tab, "Proceeding")
  rows = downloaded(tab, "Table, as CSV").text().lines()
  expect rows[1].ends_with(`,"/ send REL COMP, as anything else"`)
  expect rows[5].ends_with(`"→ Null, from Call","/ send STATUS, as anything else, from Call"`)
}

test "a cell that “anything else” fills shows the line, and inserts one for that event alone" {
  set_time_limit(120s)
  tab = open_with(q931)
  tab.click("INFO in Null: / send REL COMP, as anything else")
  expect tab.texts(css("dialog li button, dialog li code"))
    == ["Line 4", "on anything else / send REL COMP"]
  tab.type("Actions", "store")
  tab.click("Insert this line")
  expect tab.value("Chart text") == q931.replace("COMP\n", "COMP\n  on INFO / store\n")
  expect has_no_problems(tab) and tab.is_visible("INFO in Null: / store")
  expect tab.is_visible("CONNECT in Null: / send REL COMP, as anything else")
  send(tab, "INFO")
  expect last_step(tab) == ["INFO", "do store"]
}

test "two “anything else” lines conflict, and a cell that they fill removes one" {
  set_time_limit(120s)
  tab = open_with(q931 + "\n  ignore anything else")
  expect problems(tab) == ["Call has 2 transitions for “anything else”. Line 7 Line 13"]
  for event in ["SETUP", "INFO"] { send(tab, event) }
  expect last_step(tab) == ["INFO from Call", "Lines 7 and 13 conflict, so nothing ran."]
  tab.click("INFO in Active: conflict, as anything else, from Call")
  tab.click("Remove from line 13")
  expect tab.value("Chart text") == q931 and last_step(tab) == ["INFO from Call", "do send STATUS"]
}

test "“anything else” is never for a timer, and “*” is an ordinary event" {
  set_time_limit(120s)
  tab = open_with("""
    state Menu
      on * -> Agent
      after 5s no input -> Agent
      on anything else -> Menu / say sorry
    state Agent
      on # -> Menu
      on anything else / send tone
    """)
  expect has_no_problems(tab) and tallies(tab)[0] == "0 unhandled"
  expect column_names(tab) == ["#", "*", "no input"]
  expect table_row(tab, "Agent") == ["→ Menu", "/ send tone", ""]
  wait_for(tab, "3s")
  send(tab, "#")
  wait_for(tab, "3s")
  expect runs(tab, "say sorry") == 1 and position(tab) == "Menu"
  expect times_left(tab) == ["no input 2s"]
  for _ in 0..2 { send(tab, "*") }
  expect position(tab) == "Agent" and runs(tab, "send tone") == 1
}

const trunk = """
  state Idle
    ignore anything else
    on seize -> Trunk
  state Trunk
    exit free trunk
    on anything else -> Fault / alarm
    state Seized
      on wink -> Sending
    state Sending
      on clear -> Idle
  state Fault
    on reset -> Idle
  """

test "“anything else”, however it's spelled, leads to its target by an event or a click on the name" {
  set_time_limit(120s)
  tab = open_with(trunk.replace("on anything else", each("on anything else", "ON Anything  Else")))
  expect has_no_problems(tab) and tallies(tab)[0] == "3 unhandled"
  expect column_names(tab) == ["clear", "reset", "seize", "wink"]
  expect table_row(tab, "Idle") == ["ignore", "ignore", "→ Trunk", "ignore"]
  expect table_row(tab, "Seized") == ["→ Fault", "→ Fault", "→ Fault", "→ Sending"]
  expect table_row(tab, "Fault") == ["", "→ Idle", "", ""]
  send(tab, "wink")
  expect last_step(tab) == ["wink", "Ignored."]
  for event in ["seize", "wink", "wink"] { send(tab, event) }
  expect last_step(tab)
    == ["wink from Trunk", "exit Sending", "exit Trunk free trunk", "do alarm", "enter Fault"]
  expect tab.count(css(".taken")) == 1
  tab.click("Restart")
  tab.click(css(".chart .heading text", text: "Fault"))
  expect tab.texts(css(".call-log h3")) == ["Call starts", "seize", "clear from Trunk"]
  expect position(tab) == "Fault"
}

test "“anything else” has one row and one wire, and a click on that row sends nothing" {
  set_time_limit(120s)
  tab = open_with(trunk)
  expect tab.texts(css(".chart .transition"))
    == ["seize", "anything else / alarm", "wink", "clear", "reset"]
  expect tab.count(css(".chart .wire")) == 5
  send(tab, "seize")
  expect tab.texts(css(".chart .ready")) == ["wink"] and tab.count(css(".chart .overridden")) == 0
  tab.click(css(".chart .label", text: "anything else"))
  expect tab.texts(css(".call-log h3")) == ["Call starts", "seize"]

  // Each wire starts from a dot of this size.
  file = downloaded(tab, "Chart, as SVG").text()
  expect file.split_text(`r="2.75"`).list().size - 1 == 5
    and file.contains(">anything else / alarm<")
}

test "an inner “anything else” overrides its parent's rows, but not a timer's" {
  set_time_limit(120s)
  tab = open_with("""
    state Call
      on clear -> Call
      on anything else / log
      after 5s -> Call
      state Talking
        ignore anything else
    """)
  expect tab.texts(css(".chart .overridden")) == ["clear", "anything else / log"]
  expect tab.texts(css(".chart .ready")) == ["after 5s"]
  expect table_row(tab, "Talking") == ["ignore", "5s → Call"]
}

test "“anything else” is a mistake beside an event, as a timer or in a list, and gets no column or button" {
  set_time_limit(120s)
  tab = open_with(trunk)
  for line in [
    "on wink, anything else -> Idle",
    "after 5s anything else -> Idle",
    "events anything else",
  ] {
    edit_text(tab, "{trunk}\n  {line}")
    expect tab.texts(css(".problem .badge, .problem button")) == ["Mistake", "Line 13"]
    expect column_names(tab) == ["clear", "reset", "seize", "wink"]
    expect tab.texts(css(".key span")) == column_names(tab)
  }
}
