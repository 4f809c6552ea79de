import test_tabs { css, open_tab, wait }
import ./views/pages { open_with, position, small_chart }

with test_tabs

test "the page fits a phone, and keeps the text and the call as the window changes" {
  set_time_limit(120s)
  tab = open_with(small_chart)
  tab.click("Send answer")
  tab.resize(360, 740)
  wait(200ms)
  expect not tab.overflows_horizontally(css("html")) and not tab.overflows_horizontally(css("main"))
  tab.click("Send flash")
  expect position(tab) == "Call › Held" and tab.value("Chart text") == small_chart
}

test "clicking and typing at random breaks nothing" {
  set_time_limit(120s)
  expect open_tab("/").run_random_steps(80) succeeds
}
