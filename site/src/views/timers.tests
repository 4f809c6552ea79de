// Timers and the clock, as the page shows them.
import test_tabs { BrowserTab, css }
import ./pages {
  clock, column_names, credit_chart, edit_text, has_no_problems, last_step, open_with, position,
  problem_kinds, problems, runs, send, times_left, wait_for,
}

with test_tabs

// Each step's time and heading, after the call's start.
fn steps(tab: BrowserTab) -> List<Text> {
  tab.texts(css(".call-log .time, .call-log h3"))[2..].chunks(2).map(pair => pair.join(" "))
}

test "a parent's timer and an inner one run together, and one step back undoes the wait" {
  set_time_limit(120s)
  tab = open_with(credit_chart)
  expect clock(tab) == "0s"
  send(tab, "dial")
  wait_for(tab, "10s")
  send(tab, "hold")
  expect times_left(tab) == ["credit 50s", "recall 45s"]
  wait_for(tab, "2min")
  expect steps(tab) == ["0s dial", "10s hold", "55s recall", "1min credit from Call"]
  expect tab.texts(css(".call-log li:nth-child(4) p")) == ["exit Held", "do ring", "enter Talking"]
  expect last_step(tab)[1..] == ["exit Talking", "exit Call stop billing", "do warn", "enter Idle"]
  expect clock(tab) == "2min 10s"
    and tab.is_disabled("Send credit")
    and tab.is_disabled("Send recall")
  tab.click("Step back")
  expect position(tab) == "Call › Held" and clock(tab) == "10s"
  expect times_left(tab) == ["credit 50s", "recall 45s"]
}

test "a click on a timer waits until it stops, and is made again under new lengths" {
  set_time_limit(120s)
  tab = open_with(credit_chart)
  send(tab, "dial")
  wait_for(tab, "20s")
  send(tab, "hold")
  send(tab, "recall")
  expect steps(tab)[2..] == ["1min credit from Call"]
    and position(tab) == "Idle"
    and clock(tab) == "1min"
  edit_text(tab, credit_chart.replace("1min", "2min"))
  expect steps(tab)[2..] == ["1min 5s recall"] and clock(tab) == "1min 5s"
  expect position(tab) == "Call › Talking" and times_left(tab) == ["credit 55s"]

  edit_text(tab, credit_chart)
  tab.click("Restart")
  send(tab, "dial")
  wait_for(tab, "15s")
  send(tab, "hold")
  wait_for(tab, "45s")
  expect steps(tab)[2..] == ["1min recall", "1min credit from Call"]
}

test "a click on a timer that no longer runs does nothing, and is no step to go back" {
  set_time_limit(120s)
  tab = open_with(credit_chart)
  for name in ["dial", "hold", "recall"] { send(tab, name) }
  edit_text(tab, credit_chart.replace("recall", "RECALL"))
  expect steps(tab) == ["0s dial", "0s hold", "45s RECALL"]
  edit_text(tab, credit_chart.replace("recall", "remind"))
  expect steps(tab) == ["0s dial", "0s hold"] and clock(tab) == "0s"
  tab.click("Step back")
  expect steps(tab) == ["0s dial"]
}

test "a retry doesn't repeat or hide giving up, and a conflict starts neither" {
  set_time_limit(120s)
  text = """
    state Releasing
      after 4s T308 / resend
      after 8s give up -> Null
    state Null
      on setup -> Releasing
    """
  tab = open_with(text)
  wait_for(tab, "1min")
  expect steps(tab) == ["4s T308", "8s give up"]
    and runs(tab, "resend") == 1
    and position(tab) == "Null"
  edit_text(tab, text.replace("give up", "t308"))
  expect steps(tab).is_empty() and clock(tab) == "1min" and tab.is_disabled("Send T308")
  expect tab.texts(css(".key.timer small")) == ["conflict"]
}

test "a timer that's overridden counts down to 0s, and runs out in the next wait after that" {
  set_time_limit(120s)
  tab = open_with("""
    state Setup
      after 30s -> Busy
      state Dial Tone
        on digit -> Dialing
      state Dialing
        on digit -> Dialing
        after 4s -> Ringback
      state Ringback
    state Busy
      on hang up -> Setup
    """)
  for length in ["25s", "3s"] {
    wait_for(tab, length)
    send(tab, "digit")
  }

  wait_for(tab, "3s")
  expect steps(tab) == ["25s digit", "28s digit"] and position(tab) == "Setup › Dialing"
  expect clock(tab) == "31s" and times_left(tab) == ["timeout 1s"]
  expect tab.texts(css(".chart .overridden")) == ["after 30s"]
  expect tab.texts(css(".chart .ready")) == ["digit", "after 4s"]
  send(tab, "timeout")
  expect position(tab) == "Setup › Ringback" and clock(tab) == "32s"
  expect tab.texts(css(".key.timer small")) == ["0s left · → Busy"]
  wait_for(tab, "0s")
  expect position(tab) == "Busy" and clock(tab) == "32s"
}

const guarded_chart = """
  state Call
    after 10s guard -> Idle
    state Talking
      on hold -> Held
    state Held
      on guard / beep
      on retrieve -> Talking
  state Idle
    on guard -> Call
  """

test "an inner “on” line takes a timer's event, and the timer is then spent" {
  set_time_limit(120s)
  tab = open_with(guarded_chart)
  expect problems(tab)
    == ["No “guard” timer reaches Idle. Line 9", "No call can leave Idle. Line 8"]
  send(tab, "hold")
  wait_for(tab, "1min")
  expect steps(tab) == ["0s hold", "10s guard"] and runs(tab, "beep") == 1
  send(tab, "retrieve")
  expect tab.is_disabled("Send guard") and tab.texts(css(".key.timer small")) == ["not running"]
  expect tab.texts(css(".chart .ready")) == ["hold"] and tab.count(css(".chart .overridden")) == 0
  wait_for(tab, "1h")
  expect steps(tab).size == 3 and position(tab) == "Call › Talking" and clock(tab) == "1h 1min"
}

test "a running timer's row waits for it, and so does the row that takes its event" {
  set_time_limit(120s)
  tab = open_with(guarded_chart)
  send(tab, "hold")
  for label in ["after 10s guard", "guard"] {
    expect tab.texts(css(".chart .ready .label")) == ["after 10s guard", "guard", "retrieve"]
    tab.click(css(".chart .ready .label", text: label))
    expect last_step(tab) == ["guard", "do beep"] and clock(tab) == "10s"
    tab.click("Step back")
  }
}

const retrying_chart = """
  state Calling
    after 32s Timer B -> Failed
    state Trying
      after 0.1s Timer A -> Trying / resend
  state Failed
    on dial -> Calling
  """

test "a quick timer runs out again and again on the way to a slow one" {
  set_time_limit(120s)
  tab = open_with(retrying_chart)
  wait_for(tab, "0.25s")
  expect runs(tab, "resend") == 2 and times_left(tab) == ["Timer A 0.05s", "Timer B 31.75s"]
  tab.click("Restart")
  send(tab, "Timer B")
  clicked = steps(tab)
  expect runs(tab, "resend") == 320
    and clicked[319..] == ["32s Timer A", "32s Timer B from Calling"]
  expect position(tab) == "Failed" and clock(tab) == "32s"
  tab.click("Restart")
  tab.click(css(".chart .heading text", text: "Failed"))
  expect steps(tab) == clicked
}

test "a timer that never lets time pass cuts a wait short, and leaves no way to a state" {
  set_time_limit(120s)
  tab = open_with(retrying_chart.replace("0.1s", "0s"))
  wait_for(tab, "1s")
  expect runs(tab, "resend") == 1000 and clock(tab) == "0s" and tab.count(css(".cut-short")) == 1
  expect last_step(tab).last() == "The wait was cut short, since 1,000 timers had run out."
  tab.click("Take the call to Failed")
  expect tab.is_visible("No way was found from Trying to Failed, with the timers as they are.")
  expect steps(tab).size == 1000 and position(tab) == "Calling › Trying"
}

test "a search that gives up says so, and the call stays" {
  set_time_limit(120s)
  tab = open_with(retrying_chart.replace("32s", "1000h"))
  tab.click("Take the call to Failed")
  expect tab.is_visible(
    "No way was found from Trying to Failed. The search gave up after 20,000 positions."
  )
  expect clock(tab) == "0s" and tab.is_disabled("Step back")
}

test "a bad length is refused with a reason, and the clock doesn't move" {
  set_time_limit(120s)
  tab = open_with(credit_chart)
  unreadable = "Give the wait a length, such as 30s, 500ms or 2min."
  for (length, reason) in [
    ("soon", unreadable),
    ("-1s", unreadable),
    ("", unreadable),
    ("0.5ms", "A length has to be a whole number of milliseconds."),
    ("1001h", "A length can't be more than 1000h."),
  ] {
    wait_for(tab, length)
    expect tab.texts(css(".wait [role=alert]")) == [reason]
    expect clock(tab) == "0s" and tab.is_disabled("Step back")
  }

  wait_for(tab, " 1000h ")
  expect clock(tab) == "1000h" and tab.count(css(".wait [role=alert]")) == 0
}

const ringing_chart = """
  state Idle
    on lift -> Ringing
  state Ringing
    after 1min 30s -> Idle / give up
  """

test "a length may have parts in the text, in a wait and in a cell" {
  set_time_limit(120s)
  tab = open_with(ringing_chart)
  expect has_no_problems(tab)
  expect column_names(tab) == ["lift", "timeout"]
  send(tab, "lift")
  wait_for(tab, "1min 10s")
  expect position(tab) == "Ringing" and times_left(tab) == ["timeout 20s"]
  wait_for(tab, "20s")
  expect steps(tab) == ["0s lift", "1min 30s timeout"]
  expect runs(tab, "give up") == 1 and position(tab) == "Idle"
  tab.click("timeout in Idle: no timer. Insert a transition")
  tab.type("Go to", "Ringing")
  tab.type("After", "5s 2min")
  expect tab.count(css("dialog [role=alert]")) == 1 and tab.is_disabled("Insert this line")
  tab.type("After", "2min 5s")
  tab.click("Insert this line")
  expect tab.value("Chart text")
    == ringing_chart.replace("-> Ringing\n", "-> Ringing\n  after 2min 5s -> Ringing\n")
}

test "a timer's name comes after all the parts of its length" {
  set_time_limit(120s)
  tab = open_with("""
    state Idle
      on lift -> Call
    state Call
      on hang up -> Idle
      after 1h 30min credit -> Idle
      state Talking
        after 5min credit / warn
    """)
  expect has_no_problems(tab)
  expect column_names(tab) == ["hang up", "lift", "credit"]
  send(tab, "lift")
  wait_for(tab, "2h")
  expect steps(tab) == ["0s lift", "5min credit"]
  expect runs(tab, "warn") == 1 and position(tab) == "Call › Talking"
}

test "parts add up, unless they're out of order, too long or run together" {
  set_time_limit(120s)
  tab = open_with(ringing_chart)
  wait_for(tab, "1h 2min 3.004s")
  expect clock(tab) == "1h 2min 3.004s"
  tab.click("Restart")
  wait_for(tab, "1m 500ms")
  expect clock(tab) == "1min 0.5s"

  out_of_order = "A length's units have to go from largest to smallest, each once, as in 1min 30s."
  unreadable = "Give the wait a length, such as 30s, 500ms or 2min."
  refusals = [
    ("30s 1min", out_of_order),
    ("1min 1m", out_of_order),
    ("1000h 1ms", "A length can't be more than 1000h."),
    ("1min30s", unreadable),
    ("1min 30", unreadable),
  ]

  for (length, reason) in refusals {
    wait_for(tab, length)
    expect tab.texts(css(".wait [role=alert]")) == [reason] and clock(tab) == "1min 0.5s"
  }

  for (length, reason) in refusals[..4] {
    edit_text(tab, ringing_chart.replace("1min 30s", length))
    expect problem_kinds(tab) == ["Mistake"]
    expect problems(tab) == ["{reason.replace("wait", "timeout")} Line 4"]
  }
}

test "a timer whose name begins with a digit gets a warning, and still runs" {
  set_time_limit(120s)
  name = each("30", "30sec")
  tab = open_with(ringing_chart.replace("30s", name))
  expect problem_kinds(tab) == ["Warning"]
  expect problems(tab) == [
    "“{name}” is read as this timer's name, and not as a part of its length. A part is a number with ms, s, min or h, as in 1min 30s. Line 4",
  ]
  send(tab, "lift")
  wait_for(tab, "2min")
  expect steps(tab) == ["0s lift", "1min {name}"] and runs(tab, "give up") == 1
}
