import test_tabs { BrowserTab, css, open_tab, role }
import ./pages {
  credit_chart, hold_chart, last_step, open_with, position, send, small_chart, table_row, tallies,
}

with test_tabs

fn is_open(tab: BrowserTab) -> Bool { tab.is_visible(role(:dialog)) }

test "an empty cell inserts a transition, and the call that was stuck on it goes on" {
  set_time_limit(120s)
  tab = open_with(small_chart)
  send(tab, "flash")
  tab.click("flash in Idle: unhandled. Insert a transition")
  tab.type("Go to", "Held")
  tab.type("Actions", "beep;log ")
  expect tab.texts(css("output")) == ["on flash -> Held / beep; log"]
  tab.click("Insert this line")
  expect tab.value("Chart text")
    == small_chart.replace("beep\n", "beep\n  on flash -> Held / beep; log\n")
  expect table_row(tab, "Idle") == ["→ Call", "", "→ Held", ""]
  expect tab.is_visible("Inserted line 4.") and position(tab) == "Call › Held" and not is_open(tab)
}

test "ignoring an event in a parent covers the states inside it" {
  set_time_limit(120s)
  tab = open_with(small_chart)
  tab.click("answer in Call: left to inner states. Insert a transition")
  tab.click("Insert this line")
  expect tab.is_visible("answer in Talking: ignore, from Call")
  expect tallies(tab) == ["2 unhandled", "1 conflict"]
}

test "an inherited timeout can be overridden, once it has a proper length" {
  set_time_limit(120s)
  tab = open_with(small_chart)
  tab.click("timeout in Held: 30s → Idle, from Call")
  expect tab.texts(css("dialog li code")) == ["after 30s -> Idle"]
  tab.type("Go to", "Talking")
  tab.type("After", "soon")
  tab.press_in("After", "enter")
  expect tab.is_visible("Give the timeout a length, such as 30s, 500ms or 2min.")
  expect tab.value("Chart text") == small_chart
  tab.type("After", "5s")
  tab.press_in("After", "enter")
  expect table_row(tab, "Held")[3] == "5s → Talking"
    and table_row(tab, "Talking")[3] == "30s → Idle"
}

test "a timer's empty cell inserts an “after” line with its name" {
  set_time_limit(120s)
  tab = open_with(credit_chart)
  tab.click("recall in Talking: no timer. Insert a transition")
  tab.type("Go to", "Idle")
  tab.type("After", "0.5ms")
  expect tab.is_disabled("Insert this line")
  tab.type("After", "20s")
  tab.click("Insert this line")
  expect tab.value("Chart text")
    == credit_chart.replace("-> Held\n", "-> Held\n    after 20s recall -> Idle\n")
}

test "a conflict shows both lines, and is settled by removing one" {
  set_time_limit(120s)
  tab = open_with(small_chart)
  tab.click("flash in Held: conflict")
  expect tab.texts(css("dialog li code")) == ["on flash -> Talking", "on flash -> Idle"]
  tab.click("Remove from line 15")
  expect table_row(tab, "Held")[2] == "→ Idle" and tab.is_visible("0 conflicts")
}

test "a line's link goes to it in the text" {
  set_time_limit(120s)
  tab = open_with(small_chart)
  tab.click("clear in Talking: → Idle, from Call")
  tab.click("Go to line 7")
  tab.press("x")
  expect tab.value("Chart text").lines()[6] == "  on clear -> Idlex"
}

test "a form that's abandoned changes nothing, and isn't there for the next cell" {
  set_time_limit(120s)
  tab = open_with(small_chart)
  tab.click("flash in Idle: unhandled. Insert a transition")
  tab.type("Actions", "beep")
  tab.press("escape")
  tab.click("clear in Idle: unhandled. Insert a transition")
  expect tab.value("Actions") == "" and tab.value("Chart text") == small_chart
}

test "the dialog closes for good if another tab changes the text" {
  set_time_limit(120s)
  tab = open_with(small_chart)
  tab.click("flash in Held: conflict")
  expect is_open(tab)
  other = open_tab("/")
  other.type("Chart text", "state Lone")
  expect not is_open(tab) and tab.value("Chart text") == "state Lone"
  other.type("Chart text", small_chart)
  expect not is_open(tab)
}

test "a transition can be removed from its own cell, but not from one that inherits it" {
  set_time_limit(120s)
  tab = open_with(small_chart)
  tab.click("clear in Talking: → Idle, from Call")
  expect tab.texts(css("dialog li button")) == ["Line 7"]
  tab.click("Cancel")
  tab.click("clear in Held: / recall")
  tab.click("Remove from line 14")
  expect tab.is_visible("clear in Held: → Idle, from Call")
}

test "removing an override takes its comment too, and the call follows that, Undo and Redo" {
  set_time_limit(120s)
  tab = open_with(hold_chart)
  for event in ["lift", "flash", "hang up"] { send(tab, event) }
  tab.click("hang up in On Hold: / ring back")
  tab.click("Remove from line 15")
  expect tab.is_visible("Removed “hang up” from line 15.")
  expect tab.value("Chart text")
    == hold_chart.replace("    on hang up / ring back    // This overrides Connected's.\n", "")
  expect last_step(tab) == [
    "hang up from Connected",
    "exit On Hold",
    "exit Connected stop billing",
    "do send release",
    "enter Idle",
  ]
  tab.click("Undo")
  expect tab.value("Chart text") == hold_chart and last_step(tab) == ["hang up", "do ring back"]
  tab.click("Redo")
  expect position(tab) == "Idle"
}

test "a timer's cell offers an “ignore” line, until there's an action for an “after” line" {
  set_time_limit(120s)
  tab = open_with(hold_chart)
  tab.click("recall in Talking: no timer. Insert a transition")
  expect tab.texts(css("output")) == ["ignore recall"]
  tab.type("Actions", "beep")
  expect tab.texts(css("output")) == ["after 30s recall / beep"]
  tab.click("Insert this line")
  expect tab.is_visible("Inserted line 12.")
  expect tab.value("Chart text").lines()[11] == "    after 30s recall / beep"
}

test "each kind of cell explains itself, and only the rows with a gap or a fault need mending" {
  set_time_limit(120s)
  tab = open_with("""
    state Call
      on clear -> Call
      after 9s T1 -> Call
      state Talking
        on hold -> Held
        on flash -> Typo
      state Held
        on anything else / log
    state Idle
      on hold / a
      on hold / b
    """)
  for (cell, words) in [
    (
      "hold in Call: left to inner states. Insert a transition",
      "A transition here covers every state inside Call that has none of its own.",
    ),
    ("hold in Talking: → Held", "Talking handles this event itself."),
    (
      "clear in Talking: → Call, from Call",
      "This is inherited from Call. A transition in Talking would override it.",
    ),
    ("flash in Talking: mistake", "This line has a mistake, so nothing runs."),
    (
      "clear in Held: / log, as anything else",
      "Held takes this event as anything else. A transition in Held would be for this event alone.",
    ),
    (
      "clear in Idle: unhandled. Insert a transition",
      "Nothing handles this event in Idle. Say what it should do, or ignore it.",
    ),
    (
      "hold in Idle: conflict",
      "Idle has 2 transitions for this event. None runs until just one is left.",
    ),
    (
      "T1 in Idle: no timer. Insert a transition",
      "No “T1” timer runs in Idle. An “after” line would start one.",
    ),
  ] {
    tab.click(cell)
    expect tab.texts(css(".explanation")) == [words]
    tab.press("escape")
  }

  tab.click("Only rows to mend")
  expect tab.texts(css(".state-name")) == ["Talking", "Idle"]
}
