import test_tabs { BrowserTab, css, open_tab, wait }
import ./pages { choose, downloaded, open_with, position, send, small_chart }

with test_tabs

fn open_bytes(tab: BrowserTab, name: Str, bytes: [u8]) {
  tab.add_file(name, "text/plain", bytes)
  tab.type(css("input[type=file]"), name)
  wait(200ms)
}

test "an example replaces another at once, and starts a new call" {
  set_time_limit(120s)
  tab = open_tab("/")
  send(tab, "lift")
  send(tab, "digit")
  choose(tab, "Examples", "A small start")
  expect tab.texts(css(".state-name")) == ["Idle", "Off Hook", "Dial Tone"]
  expect position(tab) == "Idle"
}

test "someone's own chart is only replaced if they agree, and Undo brings it back" {
  set_time_limit(120s)
  tab = open_with(small_chart)
  choose(tab, "Examples", "SIP caller")
  tab.click("Cancel")
  expect tab.value("Chart text") == small_chart
  choose(tab, "Examples", "SIP caller")
  tab.click("Replace")
  expect tab.value("Chart text") == Example.sip.source
  tab.click("Undo")
  expect tab.value("Chart text") == small_chart
}

test "a file from Windows opens, and one that can't be a chart changes nothing" {
  set_time_limit(120s)
  tab = open_tab("/")
  open_bytes(tab, "line.txt", "\u{feff}state A\r\n  state B\r\n")
  expect tab.value("Chart text") == "state A\n  state B\n"
  open_bytes(tab, "photo.jpg", [0xff, 0xd8, 0xff])
  expect tab.is_visible("photo.jpg couldn't be read as text.")
  open_bytes(tab, "trace.log", "x".repeat(250_001))
  expect tab.is_visible("trace.log is too large to be a chart.")
  expect tab.texts(css(".state-name")) == ["A", "B"]
}

test "the text and the table can be downloaded" {
  set_time_limit(120s)
  tab = open_with(small_chart)
  expect downloaded(tab, "Text").text() == small_chart
  file = downloaded(tab, "Table, as CSV")
  expect file.body.starts_with("\u{feff}")
  expect file.text().lines() == [
    "State,answer,clear,flash,timeout",
    `"Idle","→ Call / log; beep","unhandled","unhandled","no timer"`,
    "Call,left to inner states,→ Idle,left to inner states,30s → Idle",
    `Call › Talking,unhandled,"→ Idle, from Call",→ Held,"30s → Idle, from Call"`,
    `"Call › Held","ignore","/ recall","conflict","30s → Idle, from Call"`,
  ]
}

test "the chart's file is of the newest text, with its names escaped" {
  set_time_limit(120s)
  tab = open_tab("/")
  tab.type("Chart text", "state A<B\n\ton R&D -> A<B")
  file = downloaded(tab, "Chart, as SVG").text()
  expect file.contains(">A&lt;B</text>")
    and file.contains(">R&amp;D</text>")
    and file.contains("<path d=")
}

test "a chart that was replaced still comes back after hundreds of changes" {
  set_time_limit(300s)
  tab = open_with("// Mine")
  open_bytes(tab, "blank.txt", "//")
  tab.click("Replace")
  tab.focus("Chart text")
  for _ in 0..200 {
    tab.press("x")
    wait(1100ms)
  }

  for _ in 0..201 { tab.press("ctrl+z") }
  expect tab.value("Chart text") == "// Mine"
}
