// Typing the text, and keeping it.
import test_tabs { css, open_tab }
import ./pages { open_with }

with test_tabs

test "the text outlasts a reload, and reaches another tab" {
  set_time_limit(120s)
  other = open_tab("/")
  tab = open_with("state Lone")
  tab.reload()
  expect tab.value("Chart text") == "state Lone"
  expect other.value("Chart text") == "state Lone"
}

test "typing goes on when the browser's storage is full" {
  set_time_limit(120s)
  tab = open_tab("/")
  tab.set_storage_full(true)
  tab.type("Chart text", "state Lone")
  expect tab.texts(css(".problem .message")) == ["No call can leave Lone."]
}

test "Enter and Tab are saved like any other typing" {
  set_time_limit(120s)
  tab = open_with("state A\n  state B")
  for key in ["enter", "tab"] { tab.press(key) }
  tab.reload()
  expect tab.value("Chart text") == "state A\n  state B\n    "
}
