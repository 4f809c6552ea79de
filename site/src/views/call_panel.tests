import test_tabs { BoundingBox, BrowserTab, css, open_tab, wait }
import unicode
import ./pages {
  clock, is_inside, last_step, open_with, position, send, small_chart, times_left, wait_for,
}
import ../rules/drafts
import ../rules/model { Model }

with test_tabs

test "the log has the exits, the transition's actions and the entries, in order" {
  set_time_limit(120s)
  tab = open_with(small_chart)
  expect last_step(tab) == ["Call starts", "enter Idle"]
  send(tab, "answer")
  expect position(tab) == "Call › Talking"
  expect last_step(tab)
    == ["answer", "exit Idle wake", "do log; beep", "enter Call seize", "enter Talking open path"]
  send(tab, "timeout")
  expect last_step(tab)
    == ["timeout from Call", "exit Talking close path", "exit Call release", "enter Idle"]
}

fn model_of_call(seed: u64) -> Model {
  Model(drafts.draft_of(seed, 8).meant).after_events(drafts.events_of(seed, 20))
}

// A seed's draft changes whenever the generator does, so this looks for one with a long call.
fn busy_seed() -> u64 {
  List.filled_by(100, number => u64(number)).first_where(seed => model_of_call(seed).log.size >= 40)
    else panic("many drafts take a call a long way")
}

test "the whole log of a call through an untidy draft is the model's" {
  set_time_limit(120s)
  seed = busy_seed()
  (draft, events) = (drafts.draft_of(seed, 8), drafts.events_of(seed, 20))
  tab = open_with(draft.text)
  keys = tab.texts(css(".key span"))
  for event in events {
    name = keys.first_where(key => unicode.lower(key) == event) else event
    if not tab.is_disabled("Send {name}") { send(tab, name) }
  }

  expected = model_of_call(seed)
  expect tab.texts(css(".effect")).map(line => line.lower_ascii()) == expected.log
  expect position(tab).lower_ascii()
    == expected.stack.map(it => expected.states[it].name).join(" › ")
}

test "each button says what its event would do now" {
  set_time_limit(120s)
  tab = open_with(small_chart)
  expect tab.texts(css(".key span")) == ["answer", "clear", "flash", "timeout"]
  expect tab.texts(css(".key small")) == ["→ Call", "unhandled", "unhandled", "no timer"]
  expect tab.is_disabled("Send timeout")
  send(tab, "answer")
  send(tab, "flash")
  expect tab.texts(css(".key small")) == ["ignore", "/ recall", "conflict", "30s left · → Idle"]
}

test "an override, a conflict, an ignored event and a gap all leave the call where it is" {
  set_time_limit(120s)
  tab = open_with(small_chart)
  send(tab, "flash")
  expect last_step(tab) == ["flash", "Unhandled in Idle, so nothing ran."]
  for event in ["answer", "flash", "clear"] { send(tab, event) }
  expect last_step(tab) == ["clear", "do recall"]
  send(tab, "flash")
  expect last_step(tab) == ["flash", "Lines 15 and 16 conflict, so nothing ran."]
  send(tab, "answer")
  expect last_step(tab) == ["answer", "Ignored."]
  expect position(tab) == "Call › Held"
}

test "a transition with a mistake runs none of its actions" {
  set_time_limit(120s)
  tab = open_with("state A\n  exit leave\n  on go -> Typo / charge")
  send(tab, "go")
  expect last_step(tab) == ["go", "Line 3 has a mistake, so nothing ran."]
}

test "a call can step back and restart" {
  set_time_limit(120s)
  tab = open_with(small_chart)
  send(tab, "answer")
  send(tab, "flash")
  tab.click("Step back")
  expect position(tab) == "Call › Talking"
  send(tab, "flash")
  tab.click("Restart")
  expect position(tab) == "Idle" and tab.is_disabled("Step back") and tab.is_disabled("Restart")
}

test "the call follows the text as it's edited, or emptied" {
  set_time_limit(120s)
  tab = open_with(small_chart)
  send(tab, "answer")
  send(tab, "flash")
  tab.type("Chart text", "state A\n  on Answer -> B\nstate B")
  expect position(tab) == "B" and last_step(tab) == ["flash", "Unhandled in B, so nothing ran."]
  tab.type("Chart text", "")
  expect tab.is_visible("Once there's a state, you can walk a call through it here.")
  tab.type("Chart text", small_chart)
  expect position(tab) == "Call › Held"
}

test "a long log keeps its newest step in view" {
  set_time_limit(120s)
  tab = open_with(small_chart)
  for _ in 0..5 {
    send(tab, "answer")
    send(tab, "clear")
  }

  log = tab.bounding_box(css(".call-log"))
  newest = tab.bounding_box(css(".call-log li:last-child"))
  expect log.overlaps(newest) and newest.y + newest.height <= log.y + log.height
}

fn expect_whole_names(tab: BrowserTab, names: [Text]) {
  expect tab.texts(css(".key span")) == names
  expect not tab.overflows_horizontally(css(".controls, .key, .key span"))
  keys = tab.bounding_boxes(css(".key"))
  for index, name in tab.bounding_boxes(css(".key span")) { expect is_inside(name, keys[index]) }
  expect is_inside(tab.bounding_box(css(".call-log li")), tab.bounding_box(css(".call-log")))
  expect is_inside(
    tab.bounding_box(css(".call-log")),
    tab.bounding_box(css(".panel:has(.call-log)")),
  )
}

test "ordinary event names show whole on their buttons, with the log still in view" {
  set_time_limit(120s)
  names: List<Text> = [
    "SETUP ACKNOWLEDGE",
    "RELEASE COMPLETE",
    "RELEASE REQUEST",
    "DISCONNECT",
    "CONGESTION CONTROL START",
  ]
  tab = open_with("events {names.join(", ")}\nstate Null")
  for (width, height) in [(1500, 900), (1280, 720)] {
    tab.resize(width, height)
    wait(200ms)
    expect_whole_names(tab, names)
    controls = tab.bounding_box(css(".controls"))
    expect tab.bounding_boxes(css(".key")).all(key => is_inside(key, controls))
  }
}

test "a name of any length shows whole, however wide its letters, and with or without spaces" {
  set_time_limit(120s)
  var names = List<Text>()
  for letters in ["W", "i", "呼", "MW-", "Wait ", "RELEASE_"] {
    for length in [1, 7, 11, 16, 21, 24, 61] {
      names.push(letters.repeat(length).chars.list()[..length].map(it => "{it}").join(""))
    }
  }

  names = Set.of(names.map(name => Text(name.trim()))).keys()
  tab = open_with("events {names.join(", ")}\nstate Null")
  for (width, height) in [(1500, 900), (1280, 720), (360, 740)] {
    tab.resize(width, height)
    wait(200ms)
    expect_whole_names(tab, names)
  }
}

test "the buttons stay where they are as the call moves, whatever they say that they'd do" {
  set_time_limit(120s)
  tab = open_with(
    "state A\n  on go -> B\n  ignore RELEASE COMPLETE, x\nstate B\n  on go, x / play the long announcement"
  )
  before = tab.bounding_boxes(css(".key"))
  send(tab, "go")
  expect position(tab) == "B" and tab.bounding_boxes(css(".key")) == before
}

test "each digit restarts Dialing's timer, and a laptop shows both timers, the clock and the log" {
  set_time_limit(120s)
  tab = open_tab("/")
  tab.resize(1280, 800)
  wait(200ms)
  send(tab, "lift")
  for _ in 0..2 {
    send(tab, "digit")
    wait_for(tab, "3s")
  }

  expect position(tab) == "Off Hook › Setup › Dialing" and clock(tab) == "6s"
  expect times_left(tab) == ["interdigit 1s", "setup limit 24s"]
  panel = tab.bounding_box(css(".panel:has(.call-log)"))
  expect is_inside(panel, BoundingBox { x: 0.0, y: 0.0, width: 1280.0, height: 800.0 })
  for part in tab.bounding_boxes(css(".clock, .wait button, .controls, .call-log")) {
    expect is_inside(part, panel)
  }

  controls = tab.bounding_box(css(".controls"))
  expect tab.bounding_boxes(css(".position, .key")).all(it => is_inside(it, controls))
  expect is_inside(
    tab.bounding_box(css(".call-log li:last-child")),
    tab.bounding_box(css(".call-log")),
  )
}

test "the newest step stays in view when the clock needs a line of its own" {
  set_time_limit(120s)
  tab = open_with(small_chart)
  for _ in 0..3 {
    for event in ["answer", "clear"] { send(tab, event) }
  }

  wait_for(tab, "999.99999h")
  expect clock(tab) == "999h 59min 59.964s" and not tab.overflows_horizontally(css(".wait"))
  log = tab.bounding_box(css(".call-log"))
  expect is_inside(tab.bounding_box(css(".call-log li:last-child p:last-child")), log)
}

const many_events = """
  events SETUP ACK, CALL PROC, ALERTING, CONNECT, CONNECT ACK, PROGRESS, DISCONNECT
  events RELEASE, REL COMP, STATUS, STATUS ENQUIRY, INFORMATION, FACILITY, NOTIFY
  state Outgoing
    after 3min overall -> Null
    state Call Initiated
      after 4s T303 -> Null
  state Null
    on STATUS -> Outgoing
  """

fn open_on_laptop(text: Str) -> BrowserTab {
  tab = open_with(text)
  tab.resize(1280, 800)
  wait(200ms)
  tab
}

fn expect_in_view(tab: BrowserTab, timers: [Text]) {
  expect tab.texts(css(".running button")) == timers
  panel = tab.bounding_box(css(".panel:has(.call-log)"))
  expect is_inside(panel, BoundingBox { x: 0.0, y: 0.0, width: 1280.0, height: 800.0 })
  [controls, strip, form, log] =
    tab.bounding_boxes(css(".controls, .running, .wait, .call-log")) else panic("there are four")
  expect [controls, strip, form, log].all(part => is_inside(part, panel))
  expect controls.height >= 80.0 and not strip.overlaps(controls) and not strip.overlaps(form)
  expect tab.bounding_boxes(css(".running > *")).all(it => is_inside(it, strip))
  expect tab.bounding_boxes(css(".clock, .wait button")).all(it => is_inside(it, form))
  expect is_inside(tab.bounding_box(css(".call-log li:last-child")), log)
}

test "the running timers stay in view among many events, and each can be clicked" {
  set_time_limit(120s)
  tab = open_on_laptop(many_events)
  expect_in_view(tab, ["T303 4s left", "overall 3min left"])
  wait_button = tab.bounding_box("Wait")
  wait_for(tab, "1s")
  expect_in_view(tab, ["T303 3s left", "overall 2min 59s left"])
  for button in ["Wait for T303, 3s left", "Wait for overall, 2min 59s left"] {
    tab.click(button)
    expect position(tab) == "Null" and clock(tab) == "4s" and last_step(tab)[0] == "T303"
    expect_in_view(tab, [])
    expect tab.is_visible("No timer is running.") and tab.bounding_box("Wait") == wait_button
    tab.click("Step back")
  }

  send(tab, "NOTIFY")
  expect_in_view(tab, ["T303 3s left", "overall 2min 59s left"])
}

test "eight running timers stay in view, and those that are idle or overridden take no room" {
  set_time_limit(120s)
  inner = List.filled_by(7, number => "    after {number + 5}s T{number} / log").join("\n")
  idle = List.filled_by(12, number => "  after 1s U{number} -> Null").join("\n")
  text = many_events
    .replace("overall -> Null", "T303 / log")
    .replace("state Null", "{inner}\nstate Null\n{idle}")
  tab = open_on_laptop(text)
  expect_in_view(
    tab,
    [Text("T303 4s left")] + List.filled_by(7, number => "T{number} {number + 5}s left"),
  )
}

test "too many running timers scroll, and leave the events, the Wait button and the log their room" {
  set_time_limit(120s)
  timers = List.filled_by(40, number => "  after {40 - number}s long timer {number} / log")
  tab = open_with("events x\nstate A\n{timers.join("\n")}")
  for (width, height) in [(1280, 800), (1280, 480), (360, 740)] {
    tab.resize(width, height)
    wait(200ms)
    panel = tab.bounding_box(css(".panel:has(.call-log)"))
    parts = tab.bounding_boxes(css(".controls, .running, .wait, .call-log"))
    expect parts.all(part => is_inside(part, panel) and parts.count(it => it.overlaps(part)) == 1)
    expect is_inside(tab.bounding_box("Wait for long timer 39, 1s left"), parts[1])
    expect not tab.overflows_horizontally(css(".running"))
  }
}
