import test_tabs { css }
import ./pages { credit_chart, open_with, small_chart, table_row }

with test_tabs

test "the table has what every event does in every state" {
  set_time_limit(120s)
  tab = open_with(small_chart)
  expect tab.texts(css("th")) == ["State", "answer", "clear", "flash", "timeout"]
  expect table_row(tab, "Idle") == ["→ Call", "", "", ""]
  expect table_row(tab, "Call") == ["", "→ Idle", "", "30s → Idle"]
  expect table_row(tab, "Talking") == ["", "→ Idle", "→ Held", "30s → Idle"]
  expect table_row(tab, "Held") == ["ignore", "/ recall", "conflict", "30s → Idle"]
  expect tab.texts(css(".cell.inherited")) == ["→ Idle", "30s → Idle", "30s → Idle"]
  expect tab.count(css(".cell.gap")) == 3 and tab.texts(css(".cell.faulty")) == ["conflict"]
  expect tab.texts(css(".tally")) == ["3 unhandled", "1 conflict"]
}

test "the rows of the states that the call is in are marked" {
  set_time_limit(120s)
  tab = open_with(small_chart)
  tab.click("Send answer")
  expect tab.texts(css(".state-name.active")) == ["Call", "Talking"]
}

test "rows with nothing to mend can be hidden" {
  set_time_limit(120s)
  tab = open_with(small_chart)
  tab.click("Only rows to mend")
  expect tab.texts(css(".state-name")) == ["Idle", "Talking", "Held"]
  tab.type("Chart text", "state A\n  ignore name")
  expect tab.is_visible("No row has an unhandled event, a conflict or a mistake.")
  tab.click("Only rows to mend")
  expect table_row(tab, "A") == ["ignore"]
}

test "each timer has a column, also in the CSV, whose empty cells aren't unhandled" {
  set_time_limit(120s)
  tab = open_with(credit_chart)
  expect tab.texts(css("th")) == ["State", "dial", "hold", "retrieve", "credit", "recall"]
  expect tab.is_visible("No conflicts or mistakes")
  expect tab.texts(css(".tally")) == ["6 unhandled", "0 conflicts"]
  expect table_row(tab, "Held") == ["", "", "→ Talking", "1min → Idle", "45s → Talking"]
  expect tab.is_visible("credit in Held: 1min → Idle / warn, from Call")
  tab.click("Download")
  tab.click("Table, as CSV")
  expect tab.downloads()[0].text().lines()[..2] == [
    "State,dial,hold,retrieve,credit,recall",
    "Idle,→ Call,unhandled,unhandled,no timer,no timer",
  ]
}
