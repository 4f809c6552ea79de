import test_tabs { css, open_tab }
import ./pages { open_with, small_chart }

with test_tabs

test "the first screen has an example with one conflict" {
  set_time_limit(120s)
  expect open_tab("/").texts(css(".problem .message")) == ["On Hold has 2 transitions for “flash”."]
}

test "problems come and go as the text is typed" {
  set_time_limit(120s)
  tab = open_with("state Idle\n  on lift -> Dail")
  expect tab.texts(css(".problem p")) == ["No state is called “Dail”. Line 2"]
  expect not tab.is_visible("No conflicts or mistakes")
  tab.type("Chart text", "state Idle\n  on lift -> Dial\nstate Dial\n  on drop -> Idle")
  expect tab.is_visible("No conflicts or mistakes")
}

test "both lines of a conflict are marked, and each has a link" {
  set_time_limit(120s)
  tab = open_with(small_chart)
  expect tab.texts(css(".problem button")) == ["Line 15", "Line 16"]
  expect marks("a\n  bc", [Problem { kind: :conflict, lines: [2], message: "" }])
    == [Mark { line: 2, start: 2, end: 4 }]
  tab.click("Line 15")
  tab.press("x")
  expect tab.value("Chart text").lines()[14] == "    on flash -> Talkingx"
}

test "the text outlasts a reload, and reaches another tab" {
  set_time_limit(120s)
  other = open_tab("/")
  tab = open_with("state Lone")
  tab.reload()
  expect tab.value("Chart text") == "state Lone"
  expect other.value("Chart text") == "state Lone"
}

test "typing goes on when the browser's storage is full" {
  set_time_limit(120s)
  tab = open_tab("/")
  tab.set_storage_full(true)
  tab.type("Chart text", "state Lone")
  expect tab.texts(css(".problem .message")) == ["No call can leave Lone."]
}
