// Conflicts, mistakes and warnings, as the page lists them under the text.
import test_tabs { css, open_tab }
import ./pages {
  column_names, edit_text, has_no_problems, last_step, open_with, position, problem_kinds, problems,
  send, small_chart,
}

with test_tabs

test "the first screen has an example with one conflict" {
  set_time_limit(120s)
  expect open_tab("/").texts(css(".problem .message")) == ["On Hold has 2 transitions for “flash”."]
}

test "problems come and go as the text is typed" {
  set_time_limit(120s)
  tab = open_with("state Idle\n  on lift -> Dail")
  expect problems(tab) == ["No state is called “Dail”. Line 2"]
  expect not has_no_problems(tab)
  tab.type("Chart text", "state Idle\n  on lift -> Dial\nstate Dial\n  on drop -> Idle")
  expect has_no_problems(tab)
}

test "both lines of a conflict are marked, and each has a link" {
  set_time_limit(120s)
  tab = open_with(small_chart)
  expect tab.texts(css(".problem button")) == ["Line 15", "Line 16"]
  expect tab.texts(css(".code-line:has(.is-marked)")) == ["on flash -> Talking", "on flash -> Idle"]
  tab.click("Line 15")
  tab.press("x")
  expect tab.value("Chart text").lines()[14] == "    on flash -> Talkingx"
}

test "conflicts come first, then mistakes and warnings, and more warnings once there's no mistake" {
  set_time_limit(120s)
  text = """
    events go
    state A
      on exit / log
      after 1min 30sec -> B
      on wink -> Typo
      on go -> B
      on go -> A
    state B
      Exit Pending
        on timeout -> A
    state C
    """
  conflict: List<Text> = ["A has 2 transitions for “go”. Line 6 Line 7"]
  warnings: List<Text> = [
    "This line is for an event called “exit”. For an exit action, write “exit log”. If it is an event, list it in an events line. Line 3",
    "“30sec” is read as this timer's name, and not as a part of its length. A part is a number with ms, s, min or h, as in 1min 30s. Line 4",
    "This line isn't a state, but has lines indented under it. Begin it with “state”, or line them up with it. Line 9",
    "“exit” isn't in any events line. Line 3",
    "“wink” isn't in any events line. Line 5",
  ]
  tab = open_with(text)
  expect problems(tab) == conflict + ["No state is called “Typo”. Line 5"] + warnings
  expect problem_kinds(tab) == [Text("Conflict"), "Mistake"] + List.filled(5, Text("Warning"))

  edit_text(tab, text.replace("Typo", "B"))
  expect problems(tab)
    == conflict + warnings + [
      "No “timeout” timer reaches B. Line 10",
      "No call can leave B. Line 8",
      "No call can reach C. Line 11",
    ]
  expect problem_kinds(tab) == [Text("Conflict")] + List.filled(8, Text("Warning"))
}

test "a line outside any state spells its event's warning, but makes and spells no column" {
  set_time_limit(120s)
  tab = open_with("""
    on WINK -> A
    ignore reset
    state A
      on Wink, Flash -> A
      after 2s Guard / log
      ignore TimeOut
    events FLASH, GUARD
    """)
  expect column_names(tab) == ["Flash", "Guard", "Wink", "timeout"]
  expect problems(tab) == [
    "Indent this line under the state that it belongs to. Line 1",
    "Indent this line under the state that it belongs to. Line 2",
    "“WINK” isn't in any events line. Line 1 Line 4",
    "“reset” isn't in any events line. Line 2",
  ]
  expect problem_kinds(tab) == ["Mistake", "Mistake", "Warning", "Warning"]
}

test "a state with no name or a bad one is kept, and each mistake says how to mend it" {
  set_time_limit(120s)
  tab = open_with("""
    state
      entry ring -> B
      exit stop -> B
      on x
    state B/C
    """)
  expect tab.texts(css(".state-name")) == ["(unnamed)", "B/C"]
  expect problems(tab) == [
    "Give the state a name. Line 1",
    "An action can't have an arrow in it. Only “on” and “after” move a call. Line 2",
    "An action can't have an arrow in it. Only “on” and “after” move a call. Line 3",
    "Say what happens, with “-> State” or “/ action”. Line 4",
    "A state's name can't have “/” or an arrow in it. Line 5",
  ]
  expect problem_kinds(tab) == List.filled(5, Text("Mistake"))
}

const misspelled_chart = """
  events flash, hang up
  state Idle
    on FLASH -> Call
    ignore hangup
    after 5s -> Call
  state Call
    on hang up -> Idle
    state Held
      on Hangup / ring back
  """

test "an event that isn't listed gets one warning with all its lines, and still runs" {
  set_time_limit(120s)
  tab = open_with(misspelled_chart)
  expect problems(tab) == ["“hangup” isn't in any events line. Line 4 Line 9"]
  expect problem_kinds(tab) == ["Warning"]
  expect column_names(tab) == ["flash", "hang up", "hangup", "timeout"]
  send(tab, "flash")
  send(tab, "hangup")
  expect last_step(tab) == ["hangup", "do ring back"] and position(tab) == "Call › Held"
  send(tab, "hang up")
  expect position(tab) == "Idle"
  tab.type("Chart text", misspelled_chart.replace("events flash, hang up\n", ""))
  expect has_no_problems(tab)
}

test "an event that isn't listed gets its warning while there are mistakes too" {
  set_time_limit(120s)
  tab = open_with(misspelled_chart.replace("hang up -> Idle", "hang up -> Nowhere"))
  expect problems(tab)
    == ["No state is called “Nowhere”. Line 7", "“hangup” isn't in any events line. Line 4 Line 9"]
}

const tone_chart = """
  state Idle
    on lift -> Dialing
  state Dialing
    on entry / play tone
    on exit -> Idle
  """

test "“on entry” gets a warning unless the event is listed, and runs as an event" {
  set_time_limit(120s)
  tab = open_with(tone_chart)
  expect problems(tab) == [
    "This line is for an event called “entry”. For an entry action, write “entry play tone”. If it is an event, list it in an events line. Line 4",
  ]
  expect problem_kinds(tab) == ["Warning"]
  send(tab, "lift")
  expect last_step(tab) == ["lift", "exit Idle", "enter Dialing"]
  send(tab, "entry")
  expect last_step(tab) == ["entry", "do play tone"]
  tab.type("Chart text", "events lift, entry, exit\n{tone_chart}")
  expect has_no_problems(tab) and last_step(tab) == ["entry", "do play tone"]
}
