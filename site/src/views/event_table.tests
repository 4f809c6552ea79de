import test_tabs { css }
import ./pages {
  column_names, credit_chart, downloaded, has_no_problems, open_with, send, small_chart, table_row,
  tallies,
}

with test_tabs

test "the table has what every event does in every state" {
  set_time_limit(120s)
  tab = open_with(small_chart)
  expect column_names(tab) == ["answer", "clear", "flash", "timeout"]
  expect table_row(tab, "Idle") == ["→ Call", "", "", ""]
  expect table_row(tab, "Call") == ["", "→ Idle", "", "30s → Idle"]
  expect table_row(tab, "Talking") == ["", "→ Idle", "→ Held", "30s → Idle"]
  expect table_row(tab, "Held") == ["ignore", "/ recall", "conflict", "30s → Idle"]
  expect tab.texts(css(".cell.inherited")) == ["→ Idle", "30s → Idle", "30s → Idle"]
  expect tab.count(css(".cell.gap")) == 3 and tab.texts(css(".cell.faulty")) == ["conflict"]
  expect tallies(tab) == ["3 unhandled", "1 conflict"]
}

test "the rows of the states that the call is in are marked" {
  set_time_limit(120s)
  tab = open_with(small_chart)
  send(tab, "answer")
  expect tab.texts(css(".state-name.active")) == ["Call", "Talking"]
}

test "rows with nothing to mend can be hidden" {
  set_time_limit(120s)
  tab = open_with(small_chart)
  tab.click("Only rows to mend")
  expect tab.texts(css(".state-name")) == ["Idle", "Talking", "Held"]
  tab.type("Chart text", "state A\n  ignore name")
  expect tab.is_visible("No row has an unhandled event, a conflict or a mistake.")
  tab.click("Only rows to mend")
  expect table_row(tab, "A") == ["ignore"]
}

test "each timer has a column, also in the CSV, whose empty cells aren't unhandled" {
  set_time_limit(120s)
  tab = open_with(credit_chart)
  expect column_names(tab) == ["dial", "hold", "retrieve", "credit", "recall"]
  expect has_no_problems(tab)
  expect tallies(tab) == ["6 unhandled", "0 conflicts"]
  expect table_row(tab, "Held") == ["", "", "→ Talking", "1min → Idle", "45s → Talking"]
  expect tab.is_visible("credit in Held: 1min → Idle / warn, from Call")
  expect downloaded(tab, "Table, as CSV").text().lines()[..2] == [
    "State,dial,hold,retrieve,credit,recall",
    "Idle,→ Call,unhandled,unhandled,no timer,no timer",
  ]
}
