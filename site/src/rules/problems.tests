import ./clock { Click }
import ./sketches { Sketches, text_of }
import ./wording

fn messages(text: Str) -> List<Text> { find(reader.read(text)).map(problem => problem.message) }

test "a conflict is reported once, with all its lines, however many states inherit it" {
  problems = find(
    reader.read(
      "state A\n  on x -> B\n  on x -> C\n  ignore x\n  state B\n    on y -> C\n  state C\n    on y -> B"
    )
  )
  expect problems
    == [Problem { kind: :conflict, lines: [2, 3, 4], message: "A has 3 transitions for “x”." }]
}

test "states that no call can reach or leave get a warning" {
  expect messages("state A\n  on x -> B\nstate B\n  on x -> B\nstate C\n  on x -> A")
    == ["No call can leave B.", "No call can reach C."]
}

test "warnings wait until the mistakes are mended, but conflicts don't" {
  expect messages("state A\n  on x -> Typo\n  on x -> B\nstate B")
    == ["A has 2 transitions for “x”.", "No state is called “Typo”."]
}

test "a state whose name reads as an exit action gets a warning if “state” is left off" {
  text = "state Call\n  state Talking\n  Exit Pending\n    on clear -> Idle\nstate Idle\n  on lift -> Call"
  expect find(reader.read(text)).map(it => (it.kind, it.lines)) == [(:warning, [3])]
}

test "lines that are level, or are under a transition, get no warning" {
  expect messages(
    "state A\n  entry ring\n    // a note\n  on x -> B\n    exit stop\nstate B\n  on x -> A"
  ).is_empty()
}

test "leaving “state” off a state that has lines is reported there, whatever its name begins with" (
  sketches: Sketches,
) {
  word = each("Entry", "Exit", "Events", "Ignore", "On", "After", "Busy")
  for state, sketch in sketches {
    if sketch.wishes.is_empty() { continue }
    text = text_of(sketches).replace("state S{state}\n", "{word} Pending\n")
    slip = text.lines().find_where(line => line.ends_with("Pending")) else panic("it was put in")
    expect find(reader.read(text)).any(problem => problem.lines == [slip + 1])
  }
}

fn in_full(text: Str) -> List<(Text, List<Size>)> {
  find(reader.read(text)).map(problem => ("{problem.kind.label}: {problem.message}", problem.lines))
}

test "a parent whose way out is overridden everywhere traps the call" {
  text = """
    state Idle
      on lift -> Connected
    state Connected
      on hang up -> Idle
      state Talking
        on flash -> Held
        ignore hang up
      state Held
        on flash -> Talking
        ignore hang up
    """
  expect in_full(text) == [("Warning: No call can leave Connected.", [3])]
  expect in_full(text.replace("-> Held\n    ignore hang up", "-> Held")).is_empty()
}

test "a trap is reported once, and exiting a parent to enter it again is no way out" {
  text = """
    state Idle
      on lift -> Off Hook
    state Off Hook
      state Dialing
        on answer -> Connected
      state Connected
        on reset -> Connected
        state Talking
          on flash -> Held
        state Held
          on flash -> Talking
    """
  expect in_full(text) == [("Warning: No call can leave Connected.", [6])]
  expect in_full(text.replace("state Off Hook\n", "state Off Hook\n  after 2h -> Idle\n"))
    .is_empty()
}

test "a parent that holds the whole chart is no trap" {
  text = """
    state Line
      state Talking
        on flash -> Held
      state Held
        on flash -> Talking
    """
  expect in_full(text).is_empty()
  expect in_full(text + "\nstate Spare")
    == [("Warning: No call can leave Line.", [1]), ("Warning: No call can reach Spare.", [6])]
}

test "an events line counts wherever it is, and only if it lists something" {
  chart = "state A\n  on x, X -> B\nstate B\n  after 1s Timeout -> A\n"
  expect in_full(chart + each("events", "events ,", "events// y", "events y\nevents X")).is_empty()
  expect in_full(chart + each("events y", "events timeout", "  events y// , x"))
    == [("Warning: “x” isn't in any events line.", [2])]
}

test "timers of different names don't conflict, and a conflict of one name is no way out" {
  text = """
    state Releasing
      after 4s T308 / resend
      after 8s give up -> Null
    state Null
      on setup -> Releasing
    """
  expect messages(text).is_empty()
  expect messages(text.replace("give up", "t308")) == [
    "Releasing has 2 transitions for “T308”.",
    "No call can leave Releasing.",
    "No call can reach Null.",
  ]
}

test "an “on” line that no timer reaches gets a warning, and is no way out" {
  text = """
    state Call
      after 10s guard -> Idle
      state Talking
        on hold -> Held
      state Held
        on guard / beep
        on retrieve -> Talking
    state Idle
      on guard -> Call
    """
  expect in_full(text)
    == [("Warning: No “guard” timer reaches Idle.", [9]), ("Warning: No call can leave Idle.", [8])]
  expect messages(text + "\n  on dial -> Typo") == ["No state is called “Typo”."]
  expect messages(text.replace("on guard -> Call", "ignore guard")) == ["No call can leave Idle."]
  expect messages(text.replace("on guard -> Call", "on dial, guard -> Call"))
    == ["No “guard” timer reaches Idle."]
}

test "“on timeout” needs a timer too, but no listing" {
  expect messages("events x\nstate A\n  on x -> B\nstate B\n  on Timeout -> A")
    == ["No “timeout” timer reaches B.", "No call can leave B."]
}

test "a timer is a way out whatever its length, unless it's overridden" {
  text = "state A\n  after 9s slow -> B\n  state C\n    after 1s -> A\nstate B\n  on x -> A"
  expect messages(text).is_empty()
  expect messages(text.replace("1s", "1s slow")) == ["No call can leave C.", "No call can reach B."]
}

test "two “anything else” lines are one conflict, even if no event is left for them" {
  text = "state A\n  on anything else -> A\n  ignore x\n  ignore ANYTHING ELSE"
  expect in_full(text)[0] == ("Conflict: A has 2 transitions for “anything else”.", [2, 4])
  expect reader.read(text).chart.conflicts().size == 1
}

test "“anything else” is a way in and out, once an event is left for it" {
  text = "state A\n  ignore x\n  on anything else -> B\nstate B\n  on x -> A"
  expect messages(text) == ["No call can leave A.", "No call can reach B."]
  expect messages("events x, y\n{text}").is_empty()
}

test "an inner “anything else” closes its parent's way out, unless that's a timer" {
  text = "state A\n  on clear -> C\n  state B\n    ignore anything else\nstate C\n  on clear -> A"
  expect messages(text) == ["No call can leave B.", "No call can reach C."]
  expect messages(text.replace("on clear -> C", "after 1s -> C")).is_empty()
}

fn warned_lines(text: Str) -> List<Size> {
  find(reader.read(text)).filter(it => it.kind == :warning).flat_map(it => it.lines)
}

test "a timer whose name begins with a digit gets a warning, even while there are mistakes" {
  text = "state A\n  after 1min NAME -> B\nstate B\n  on x -> {each("A", "Typo")}"
  slip = each("30", "30sec", "30S", "30 s", "30s500ms", "2nd try", "\u{200b}30s")
  expect warned_lines(text.replace("NAME", slip)) == [2]
  expect warned_lines(text.replace("NAME", each("", "30s", "T1", "30s try 2"))).is_empty()
}

test "an event that begins with a digit gets no warning on an “on” line" {
  expect messages("state A\n  on 200 OK -> B\nstate B\n  on 30s -> A").is_empty()
}

// The actions that a call runs as it goes into B and out again.
fn actions_through(text: Str) -> List<Text> {
  chart = reader.read(text).chart
  walked = clock.replay(chart, [:event("go"), :event("go")]) else panic("the chart has a state")
  walked.steps.flat_map(it => wording.step_effects(chart, it.step)).flat_map(it => it.actions)
}

fn with_line(line: Str) -> Text { "state A\n  on go -> B\nstate B\n  {line}\n  on go -> A" }

test "however an entry or exit action is written, it runs or its line is reported" {
  opening = each("", "on ", "ON: ", "on x, ", "on", "on_", "upon ")
  word = each("entry", "Enter", "EXIT", "en\u{ad}try")
  text = with_line("{opening}{word}{each(" ", "/", " / ", ": ", ": / ", ", y / ")}beep")
  expect actions_through(text).any(it => it.ends_with("beep"))
    or find(reader.read(text)).any(problem => problem.lines == [4])
}

test "the warning of “on entry” shows a line that runs the actions" {
  (event, keyword) = each(("entry", "entry"), ("Enter", "entry"), ("EXIT", "exit"))
  text = with_line("on {event} / beep; log")
  expect messages(text) is [message] and message.contains("write “{keyword} beep; log”")
  expect actions_through(with_line("{keyword} beep; log")) == ["beep", "log"]
}

test "“on entry” gets one warning, and only with no target and an event that isn't listed" {
  expect warned_lines(with_line(each("on entry, exit / a", "on entry\n  on x -> Typo"))) == [4]
  expect messages(with_line("on entry, exit / a\n  events go, Entry"))[0].contains("“exit a”")
  line = each(
    "on exit -> A / a",
    "on exit -> Typo",
    "ignore entry",
    "after 1s exit / a",
    "on entry code / a",
    "on Entry / a\n  events go, ENTRY",
  )
  expect warned_lines(with_line(line)).is_empty()
}

test "a call does the same whether its events get warnings or not" (clicks: List<u8>) {
  text = "state A\n  on enter / a\n  on exit -> B\nstate B\n  on entry, exit / b\n  after 1s -> A"
  choices: List<Click> = [:event("enter"), :event("entry"), :event("exit"), :wait(600)]
  made = clicks.map(it => choices[it % choices.size])
  (warned, quiet) = (reader.read(text), reader.read("{text}\nevents enter, entry, exit"))
  expect find(warned).map(it => it.lines) == [[2], [5]] and find(quiet).is_empty()
  expect clock.replay(warned.chart, made) == clock.replay(quiet.chart, made)
}
