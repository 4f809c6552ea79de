// “anything else”, as the page shows it.
import test_tabs { BrowserTab, css, wait }
import ./pages {
  edit_text, last_step, open_with, position, runs, send, table_row, times_left, wait_for,
}

with test_tabs

const q931 = """
  events SETUP, ALERTING, CONNECT, RELEASE, INFO
  state Null
    on SETUP -> Call
    on anything else / send REL COMP
  state Call
    on RELEASE -> Null
    on anything else / send STATUS
    state Proceeding
      on ALERTING -> Delivered
    state Delivered
      on CONNECT -> Active
    state Active
  """

fn columns(tab: BrowserTab) -> List<Text> { tab.texts(css("th"))[1..] }

fn unhandled(tab: BrowserTab) -> Text { tab.texts(css(".tally"))[0] }

fn has_no_problems(tab: BrowserTab) -> Bool { tab.is_visible("No conflicts or mistakes") }

fn download(tab: BrowserTab, item: Str) -> Text {
  tab.click("Download")
  tab.click(item)
  wait(200ms)
  tab.downloads()[0].text()
}

test "two lines fill every empty cell, also those of an event that's listed later" {
  set_time_limit(120s)
  tab = open_with(q931.lines().filter(line => not line.contains("anything")).join("\n"))
  expect unhandled(tab) == "14 unhandled" and tab.count(css(".other")) == 0
  edit_text(tab, q931)
  expect has_no_problems(tab) and unhandled(tab) == "0 unhandled"
  expect columns(tab) == ["SETUP", "ALERTING", "CONNECT", "RELEASE", "INFO"]
  expect tab.texts(css(".key span")) == columns(tab)
  expect table_row(tab, "Null") == [Text("→ Call")] + List.filled(4, Text("/ send REL COMP"))
  expect tab.texts(css(".cell:not(.other)"))
    == ["→ Call", "→ Null", "→ Delivered", "→ Null", "→ Active", "→ Null", "→ Null"]
  expect tab.texts(css(".legend.other")) == ["as anything else"]
  edit_text(tab, q931.replace("INFO", "INFO, FACILITY"))
  expect columns(tab).size == 6 and unhandled(tab) == "0 unhandled"
}

test "the buttons, the log and the CSV agree on an event that's taken as anything else" {
  set_time_limit(120s)
  tab = open_with(q931)
  expect tab.texts(css(".key small")) == table_row(tab, "Null")
  send(tab, "INFO")
  expect last_step(tab) == ["INFO", "do send REL COMP"]
  for event in ["SETUP", "CONNECT"] { send(tab, event) }
  expect last_step(tab) == ["CONNECT from Call", "do send STATUS"]
  expect position(tab) == "Call › Proceeding"
  expect tab.texts(css(".key small")) == table_row(tab, "Proceeding")
  rows = download(tab, "Table, as CSV").lines()
  expect rows[1].ends_with(`,"/ send REL COMP, as anything else"`)
  expect rows[5].ends_with(`"→ Null, from Call","/ send STATUS, as anything else, from Call"`)
}

test "a cell that it fills shows the line, and inserts a transition for that event alone" {
  set_time_limit(120s)
  tab = open_with(q931)
  tab.click("INFO in Null: / send REL COMP, as anything else")
  expect tab.texts(css("dialog li button, dialog li code"))
    == ["Line 4", "on anything else / send REL COMP"]
  tab.type("Actions", "store")
  tab.click("Insert this line")
  expect tab.value("Chart text") == q931.replace("COMP\n", "COMP\n  on INFO / store\n")
  expect has_no_problems(tab) and tab.is_visible("INFO in Null: / store")
  expect tab.is_visible("CONNECT in Null: / send REL COMP, as anything else")
  send(tab, "INFO")
  expect last_step(tab) == ["INFO", "do store"]
}

test "two of them conflict, and a cell that they fill removes one" {
  set_time_limit(120s)
  tab = open_with(q931 + "\n  ignore anything else")
  expect tab.texts(css(".problem p"))
    == ["Call has 2 transitions for “anything else”. Line 7 Line 13"]
  for event in ["SETUP", "INFO"] { send(tab, event) }
  expect last_step(tab) == ["INFO from Call", "Lines 7 and 13 conflict, so nothing ran."]
  tab.click("INFO in Active: conflict, as anything else, from Call")
  tab.click("Remove from line 13")
  expect tab.value("Chart text") == q931 and last_step(tab) == ["INFO from Call", "do send STATUS"]
}

test "it's never for a timer, and “*” is an ordinary event" {
  set_time_limit(120s)
  tab = open_with("""
    state Menu
      on * -> Agent
      after 5s no input -> Agent
      on anything else -> Menu / say sorry
    state Agent
      on # -> Menu
      on anything else / send tone
    """)
  expect has_no_problems(tab) and unhandled(tab) == "0 unhandled"
  expect columns(tab) == ["#", "*", "no input"]
  expect table_row(tab, "Agent") == ["→ Menu", "/ send tone", ""]
  wait_for(tab, "3s")
  send(tab, "#")
  wait_for(tab, "3s")
  expect runs(tab, "say sorry") == 1 and position(tab) == "Menu"
  expect times_left(tab) == ["no input 2s"]
  for _ in 0..2 { send(tab, "*") }
  expect position(tab) == "Agent" and runs(tab, "send tone") == 1
}
