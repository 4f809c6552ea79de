import random
import test_tabs { css, open_tab, wait }
import ./pages {
  column_names, has_no_problems, last_step, open_with, position, problem_kinds, problems, send,
  small_chart,
}

with test_tabs

test "the first screen has an example with one conflict" {
  set_time_limit(120s)
  expect open_tab("/").texts(css(".problem .message")) == ["On Hold has 2 transitions for “flash”."]
}

test "problems come and go as the text is typed" {
  set_time_limit(120s)
  tab = open_with("state Idle\n  on lift -> Dail")
  expect problems(tab) == ["No state is called “Dail”. Line 2"]
  expect not has_no_problems(tab)
  tab.type("Chart text", "state Idle\n  on lift -> Dial\nstate Dial\n  on drop -> Idle")
  expect has_no_problems(tab)
}

test "both lines of a conflict are marked, and each has a link" {
  set_time_limit(120s)
  tab = open_with(small_chart)
  expect tab.texts(css(".problem button")) == ["Line 15", "Line 16"]
  expect tab.texts(css(".code-line:has(.is-marked)")) == ["on flash -> Talking", "on flash -> Idle"]
  tab.click("Line 15")
  tab.press("x")
  expect tab.value("Chart text").lines()[14] == "    on flash -> Talkingx"
}

test "the text outlasts a reload, and reaches another tab" {
  set_time_limit(120s)
  other = open_tab("/")
  tab = open_with("state Lone")
  tab.reload()
  expect tab.value("Chart text") == "state Lone"
  expect other.value("Chart text") == "state Lone"
}

test "typing goes on when the browser's storage is full" {
  set_time_limit(120s)
  tab = open_tab("/")
  tab.set_storage_full(true)
  tab.type("Chart text", "state Lone")
  expect tab.texts(css(".problem .message")) == ["No call can leave Lone."]
}

test "Undo takes back an inserted line, and then the typing before it" {
  set_time_limit(120s)
  tab = open_with(small_chart)
  tab.click("flash in Idle: unhandled. Insert a transition")
  tab.click("Insert this line")
  inserted = tab.value("Chart text")
  tab.press("ctrl+z")
  expect tab.value("Chart text") == small_chart
  tab.click("Undo")
  expect tab.value("Chart text").contains("state Off Hook") and tab.is_disabled("Undo")
  tab.click("Redo")
  tab.press("ctrl+shift+z")
  expect tab.value("Chart text") == inserted and tab.is_disabled("Redo")
  tab.click("Undo")
  tab.reload()
  expect tab.value("Chart text") == small_chart
}

test "a pause ends a step of typing, and the caret stays where that was undone" {
  set_time_limit(120s)
  tab = open_with(small_chart)
  tab.click("Line 15")
  wait(2s)
  for key in ["x", "y", "ctrl+z", "q"] { tab.press(key) }
  expect tab.value("Chart text") == small_chart.replace("-> Talking", "-> Talkingq")
  expect tab.is_disabled("Redo")
}

test "Enter and Tab are saved like any other typing" {
  set_time_limit(120s)
  tab = open_with("state A\n  state B")
  for key in ["enter", "tab"] { tab.press(key) }
  tab.reload()
  expect tab.value("Chart text") == "state A\n  state B\n    "
}

test "Undo can't erase what another tab has written" {
  set_time_limit(120s)
  tab = open_with(small_chart)
  open_tab("/").type("Chart text", "state Theirs")
  expect tab.is_disabled("Undo")
  tab.type("Chart text", "state Mine")
  tab.click("Undo")
  expect tab.value("Chart text") == "state Theirs"
}

test "Undo brings back what was being typed when a slip wiped the text" {
  set_time_limit(120s)
  tab = open_with("state A")
  wait(2s)
  for key in ["enter", "o", "n", "space", "ctrl+a", "n", "s"] { tab.press(key) }
  expect tab.value("Chart text") == "ns"
  tab.press("ctrl+z")
  expect tab.value("Chart text") == "state A\non "
}

test "whatever is typed or pasted over, and however soon, Undo can bring it back" {
  set_time_limit(120s)
  tab = open_with("state A")
  var dice = random.new(1), overwritten = List<Text>()
  for selection in ["ctrl+a", "shift+home"] {
    for eraser in ["x", "backspace", "delete", "enter", "paste"] {
      for digit in "{100 + dice.below(900)}".chars { tab.press("{digit}") }
      if dice.below(4) == 0 { wait(2s) }
      overwritten.push(tab.value("Chart text"))
      tab.press(selection)
      if eraser == "paste" { tab.paste("Chart text", "state B") } else { tab.press(eraser) }
      expect not tab.value("Chart text").contains(overwritten[overwritten.size - 1])
    }
  }

  var recovered = List<Text>()
  while tab.is_enabled("Undo") {
    tab.press("ctrl+z")
    recovered.push(tab.value("Chart text"))
  }

  expect overwritten.filter(text => not recovered.has(text)) == []
}

const misspelled_chart = """
  events flash, hang up
  state Idle
    on FLASH -> Call
    ignore hangup
    after 5s -> Call
  state Call
    on hang up -> Idle
    state Held
      on Hangup / ring back
  """

test "an event that isn't listed gets one warning with all its lines, and still runs" {
  set_time_limit(120s)
  tab = open_with(misspelled_chart)
  expect problems(tab) == ["“hangup” isn't in any events line. Line 4 Line 9"]
  expect problem_kinds(tab) == ["Warning"]
  expect column_names(tab) == ["flash", "hang up", "hangup", "timeout"]
  send(tab, "flash")
  send(tab, "hangup")
  expect last_step(tab) == ["hangup", "do ring back"] and position(tab) == "Call › Held"
  send(tab, "hang up")
  expect position(tab) == "Idle"
  tab.type("Chart text", misspelled_chart.replace("events flash, hang up\n", ""))
  expect has_no_problems(tab)
}

test "an event that isn't listed gets its warning while there are mistakes too" {
  set_time_limit(120s)
  tab = open_with(misspelled_chart.replace("hang up -> Idle", "hang up -> Nowhere"))
  expect problems(tab)
    == ["No state is called “Nowhere”. Line 7", "“hangup” isn't in any events line. Line 4 Line 9"]
}

const timer_chart = "state A\n  after 5s -> B\nstate B\n"

test "Ctrl+Z in “Wait for” leaves the chart and its history alone" {
  set_time_limit(120s)
  tab = open_with(timer_chart)
  wait(2s)
  tab.paste("Chart text", "  on lift -> A")
  wait(2s)
  tab.type("Wait for", "45x")
  tab.press_in("Wait for", "ctrl+z")
  expect tab.value("Chart text") == timer_chart + "  on lift -> A" and tab.is_disabled("Redo")
  tab.click("Undo")
  expect tab.value("Chart text") == timer_chart
}

const tone_chart = """
  state Idle
    on lift -> Dialing
  state Dialing
    on entry / play tone
    on exit -> Idle
  """

test "“on entry” gets a warning unless the event is listed, and runs as an event" {
  set_time_limit(120s)
  tab = open_with(tone_chart)
  expect problems(tab) == [
    "This line is for an event called “entry”. For an entry action, write “entry play tone”. If it is an event, list it in an events line. Line 4",
  ]
  expect problem_kinds(tab) == ["Warning"]
  send(tab, "lift")
  expect last_step(tab) == ["lift", "exit Idle", "enter Dialing"]
  send(tab, "entry")
  expect last_step(tab) == ["entry", "do play tone"]
  tab.type("Chart text", "events lift, entry, exit\n{tone_chart}")
  expect has_no_problems(tab) and last_step(tab) == ["entry", "do play tone"]
}
