// Undo and Redo, by their buttons and keys. The scripts in test/ try the browser's own Undo, and
// other keyboards.
import random
import test_tabs { open_tab, wait }
import ./pages { open_with, small_chart }

with test_tabs

test "Undo takes back an inserted line, and then the typing before it" {
  set_time_limit(120s)
  tab = open_with(small_chart)
  tab.click("flash in Idle: unhandled. Insert a transition")
  tab.click("Insert this line")
  inserted = tab.value("Chart text")
  tab.press("ctrl+z")
  expect tab.value("Chart text") == small_chart
  tab.click("Undo")
  expect tab.value("Chart text").contains("state Off Hook") and tab.is_disabled("Undo")
  tab.click("Redo")
  tab.press("ctrl+shift+z")
  expect tab.value("Chart text") == inserted and tab.is_disabled("Redo")
  tab.click("Undo")
  tab.reload()
  expect tab.value("Chart text") == small_chart
}

test "a pause ends a step of typing, and the caret stays where that was undone" {
  set_time_limit(120s)
  tab = open_with(small_chart)
  tab.click("Line 15")
  wait(2s)
  for key in ["x", "y", "ctrl+z", "q"] { tab.press(key) }
  expect tab.value("Chart text") == small_chart.replace("-> Talking", "-> Talkingq")
  expect tab.is_disabled("Redo")
}

test "Undo can't erase what another tab has written" {
  set_time_limit(120s)
  tab = open_with(small_chart)
  open_tab("/").type("Chart text", "state Theirs")
  expect tab.is_disabled("Undo")
  tab.type("Chart text", "state Mine")
  tab.click("Undo")
  expect tab.value("Chart text") == "state Theirs"
}

test "Undo brings back what was being typed when a slip wiped the text" {
  set_time_limit(120s)
  tab = open_with("state A")
  wait(2s)
  for key in ["enter", "o", "n", "space", "ctrl+a", "n", "s"] { tab.press(key) }
  expect tab.value("Chart text") == "ns"
  tab.press("ctrl+z")
  expect tab.value("Chart text") == "state A\non "
}

test "whatever is typed or pasted over, and however soon, Undo can bring it back" {
  set_time_limit(120s)
  tab = open_with("state A")
  var dice = random.new(1), overwritten = List<Text>()
  for selection in ["ctrl+a", "shift+home"] {
    for eraser in ["x", "backspace", "delete", "enter", "paste"] {
      for digit in "{100 + dice.below(900)}".chars { tab.press("{digit}") }
      if dice.below(4) == 0 { wait(2s) }
      overwritten.push(tab.value("Chart text"))
      tab.press(selection)
      if eraser == "paste" { tab.paste("Chart text", "state B") } else { tab.press(eraser) }
      expect not tab.value("Chart text").contains(overwritten[overwritten.size - 1])
    }
  }

  var recovered = List<Text>()
  while tab.is_enabled("Undo") {
    tab.press("ctrl+z")
    recovered.push(tab.value("Chart text"))
  }

  expect overwritten.filter(text => not recovered.has(text)) == []
}

const timer_chart = "state A\n  after 5s -> B\nstate B\n"

test "Ctrl+Z in “Wait for” leaves the chart and its history alone" {
  set_time_limit(120s)
  tab = open_with(timer_chart)
  wait(2s)
  tab.paste("Chart text", "  on lift -> A")
  wait(2s)
  tab.type("Wait for", "45x")
  tab.press_in("Wait for", "ctrl+z")
  expect tab.value("Chart text") == timer_chart + "  on lift -> A" and tab.is_disabled("Redo")
  tab.click("Undo")
  expect tab.value("Chart text") == timer_chart
}
