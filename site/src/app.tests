import test_tabs { css, open_tab, wait }
import ./views/pages {
  clock, column_names, downloaded, has_no_problems, hold_chart, last_step, open_with, position,
  send, small_chart, tallies, wait_for,
}

with test_tabs

test "README.md's example runs as it's shown there" {
  set_time_limit(120s)
  tab = open_with(hold_chart)
  expect has_no_problems(tab)
  expect tallies(tab) == ["2 unhandled", "0 conflicts"]
  expect column_names(tab) == ["flash", "hang up", "lift", "recall"]
  expect last_step(tab) == ["Call starts", "enter Idle"]
  send(tab, "lift")
  expect last_step(tab) == ["lift", "exit Idle", "enter Connected start billing", "enter Talking"]
  send(tab, "flash")
  expect last_step(tab) == ["flash", "exit Talking", "enter On Hold"]
  send(tab, "hang up")
  expect last_step(tab) == ["hang up", "do ring back"] and position(tab) == "Connected › On Hold"
  wait_for(tab, "45s")
  expect last_step(tab) == ["recall", "exit On Hold", "exit Connected stop billing", "enter Idle"]
  expect tab.texts(css(".call-log .time")) == ["0s", "0s", "0s", "0s", "30s"]
  expect clock(tab) == "45s" and position(tab) == "Idle"
}

test "with no text, the chart and the table say what goes there, and nothing is wrong" {
  set_time_limit(120s)
  tab = open_tab("/")
  tab.type("Chart text", "")
  wait(200ms)
  expect tab.is_visible("Type a line such as “state Idle”, and its box appears here.")
  expect tab.is_visible("Each state gets a row here, and each event a column.")
  expect tallies(tab) == ["0 unhandled", "0 conflicts"]
  expect has_no_problems(tab)
  expect downloaded(tab, "Table, as CSV").text().lines() == ["State"]
}

test "the page fits a phone, and keeps the text and the call as the window changes" {
  set_time_limit(120s)
  tab = open_with(small_chart)
  send(tab, "answer")
  tab.resize(360, 740)
  wait(200ms)
  expect not tab.overflows_horizontally(css("html")) and not tab.overflows_horizontally(css("main"))
  send(tab, "flash")
  expect position(tab) == "Call › Held" and tab.value("Chart text") == small_chart
}

test "clicking and typing at random breaks nothing" {
  set_time_limit(120s)
  expect open_tab("/").run_random_steps(80) succeeds
}
