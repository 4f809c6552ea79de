import unicode
import ./chart { timeout }
import ./drafts { MeantRule, MeantState, StateCount, draft_of, other_arrows }
import ./lengths

fn mistaken_lines(text: Str) -> List<Size> { read(text).mistakes.map(mistake => mistake.line) }

test "indentation says what's inside what, and a target may come later" {
  reading = read("""
    state Call
       state Talking
         on flash -> on hold / beep

    // A comment's margin doesn't matter.
       state On Hold
       exit release; bill
       exit log
    state Idle
    """)
  chart = reading.chart
  expect reading.mistakes.is_empty()
  expect chart.nesting.children(none) == [0, 3] and chart.nesting.children(0) == [1, 2]
  expect chart.states[0].exit_actions == ["release", "bill", "log"]
  expect chart.states[1].transitions
    == [Transition { event: "flash", target: :state(2), actions: ["beep"], line: 3 }]
}

test "a margin that's pasted from a document counts for as much as it looks" {
  reading = read("state A\n  state B\n  {each("\u{a0}", "\u{2003}", "\u{3000}")}on x -> A")
  expect reading.chart.states.map(state => state.transitions.size) == [0, 1]
  expect read("state A\n\u{feff}state B").chart.nesting.children(none) == [0, 1]
}

test "declared events come first, then the others by name, and then the timeout" {
  chart = read("events Flash\nstate A\n  after 1s -> A\n  ignore Wink, digit, flash, TIMEOUT").chart
  expect chart.events == ["Flash", "digit", "Wink", "timeout"]
}

test "unlisted timers come last, by name and ending with the timeout, and listed ones don't" {
  text = "state A\n  after 1s -> A\n  after 2s Zed -> A\n  on guard, x -> A\n  state B\n    after 3s GUARD / log"
  expect read(text).chart.events == ["x", "guard", "Zed", "timeout"]
  expect read("events timeout, zed, y\n{text}").chart.events
    == ["timeout", "zed", "y", "x", "guard"]
}

test "a name on any “after” line is a timer throughout the chart, even if that line has a mistake" {
  line = each("  after 1s t1 -> A", "  after soon T1 -> A", "  after 1s T1, y -> A", "after 1s T1")
  reading = read("events x\nstate A\n  on T1, x -> A\nstate B\n{line}")
  expect reading.chart.events == ["x", "T1"] and reading.unlisted_events.is_empty()
  expect reading.chart.is_timer("T1") and not reading.chart.is_timer("x")
}

test "a conflict is found however its transitions are written" {
  lines = each(
    "on hang up -> A\n  on Hang  Up -> B",
    "on hang up -> A\n  on hang\u{202f}up -> B",
    "on disconnect -> A\n  on dis\u{ad}connect\u{200b} -> B",
    "on x -> A\n  on x -> A",
    "on x -> A\n  ignore y, x",
    "on x -> A\n  on x -> Nowhere",
    "on x -> A\n  state Inner\n  on x",
    "after 1s -> A\n  after 2s -> B",
    "after 1s -> A\n  on timeout -> B",
    "after 1s -> A\n  after 2s TimeOut -> B",
    "after 1s -> A\n  after 2s \u{200b} -> B",
    "after 1s Timer B -> A\n  after 2s timer  b -> B",
    "after 1s T1 -> A\n  ignore t1",
  )
  chart = read("state A\n  {lines}\nstate B").chart
  expect chart.conflicts().size == 1
  expect chart.reaction(0, chart.events[0]) is :conflict(0, [_, _])
}

test "an event that one line lists twice is one transition" {
  expect read("state A\n  on x, X -> A").chart.conflicts().is_empty()
}

test "a transition that's written wrongly still overrides its parent's" {
  reading = read("state A\n  on x -> A\n  state B\n    {each("on x -> Typo", "on x ->", "on x")}")
  expect reading.chart.reaction(1, "x") is :handled(1, Transition { target: :broken, .. })
  expect reading.mistakes.map(mistake => mistake.line) == [4]
}

test "neither of two states with one name is chosen as a target" {
  reading = read("state A\n  on x -> B\nstate B\nstate b")
  expect reading.chart.states[0].transitions[0].target == :broken
  expect reading.mistakes.map(mistake => mistake.message)
    == ["More than one state is called “B”.", "Line 3 already has a state called “b”."]
}

test "a mistyped state's lines aren't given to its parent" {
  reading = read("state A\n  stat B\n    on x -> A\n  on y -> A")
  expect reading.chart.states[0].transitions.map(it => it.event) == ["y"]
  expect reading.mistakes.map(mistake => mistake.line) == [2]
}

test "lines outside any state, and unusable names, are mistakes" {
  expect mistaken_lines("entry ring\nstate A\non x -> A\nstate\nstate Busy/Idle") == [1, 3, 4, 5]
  expect mistaken_lines("state A\r\n  on x -> A\r\n").is_empty()
  expect read("").chart.states.is_empty()
}

test "an event that no transition could name gets no column" {
  reading = read("events on/off, flash")
  expect reading.chart.events == ["flash"] and reading.mistakes.size == 1
}

test "“anything else” is one transition however it's spelled, and no event" {
  name =
    each("anything else", "Anything  ELSE", "anything\u{a0}else,", "anything else, ANYTHING ELSE")
  reading = read("events *\nstate A\n  on {name} -> A / alarm")
  expect reading.chart.states[0].transitions
    == [Transition { event: anything_else, target: :state(0), actions: ["alarm"], line: 3 }]
  expect reading.chart.events == ["*"]
  expect reading.mistakes.is_empty() and reading.unlisted_events.is_empty()
}

test "a name that's only like “anything else” is an ordinary event" {
  reading = read("state A\n  ignore *, anything, else, anything else 2")
  expect reading.chart.events == ["*", "anything", "anything else 2", "else"]
  expect reading.mistakes.is_empty()
}

test "“anything else” beside an event is a mistake, and both transitions are kept as broken" {
  reading = read("state A\n  {each("on x, anything else -> A", "ignore Anything Else, x")}")
  expect reading.mistakes.map(it => it.line) == [2] and reading.chart.events == ["x"]
  expect reading.chart.states[0].transitions.map(it => (it.event, it.target))
    == [("x", :broken), (anything_else, :broken)]
}

test "“anything else” as a timer's name is a mistake, and makes no timer and no transition" {
  reading = read("state A\n  after 5s Anything else -> A")
  expect reading.mistakes
    == [Remark { line: 2, message: "A timer can't be called “anything else”." }]
  expect reading.chart.events.is_empty() and reading.chart.states[0].transitions.is_empty()
}

test "“anything else” in an events line is a mistake, and only the other names are listed" {
  reading = read("events y, ANYTHING ELSE, x")
  expect reading.mistakes.map(it => it.line) == [1] and reading.chart.events == ["y", "x"]
  expect read("events anything else\nstate A\n  ignore x").unlisted_events.is_empty()
}

fn as_meant_rule(transition: Transition) -> MeantRule {
  MeantRule {
    event: unicode.lower(transition.event),
    outcome: match transition.target {
      :state(target) => :goes_to(target)
      :stay => :stays
      :broken => :mistaken
    },
    actions: transition.actions,
    written_length: transition.after?.written_length,
    line: transition.line,
  }
}

test "each line of an untidy draft goes to the state that it was meant for" (
  seed: u64,
  count: StateCount,
) {
  draft = draft_of(seed, count, says_anything_else: each(false, true))
  chart = read(draft.text).chart
  expect chart.states.size == count
    and mistaken_lines(draft.text).map(it => Int(it)) == draft.mistaken_lines
  for number, state in chart.states {
    found = MeantState {
      name: state.name.lower_ascii(),
      parent: chart.nesting.path(number).last_where(outer => outer != number).map(it => Int(it)),
      line: state.line,
      entry_actions: state.entry_actions,
      exit_actions: state.exit_actions,
      rules: state.transitions.map(as_meant_rule),
    }

    expect found == draft.meant.states[number]
    expect state.transitions.all(it => chart.events.has(it.event) == (it.event != anything_else))
  }

  expect Set.of(chart.events.map(unicode.lower)).size == chart.events.size
}

test "a timeout with the table's own arrow isn't taken for one that stays" {
  reading = read("state Ringing\n  after 30s → Idle / log\nstate Idle")
  expect reading.mistakes.map(mistake => mistake.line) == [2]
  expect reading.chart.reaction(0, timeout).is_faulty()
}

test "a long arrow doesn't hide a conflict" {
  chart = read("state A\n  on flash -> A\n  on flash --> B\nstate B").chart
  expect chart.events == ["flash"] and chart.reaction(0, "flash") is :conflict(0, [_, _])
}

const line_openings: List<Text> = [
  "on x", "on x, y", "after 1s", "after 1s T1", "on x / beep", "ignore x", "entry ring", "exit",
  "events x", "state C",
]

test "wherever a line has an arrow, it either takes the call there or is reported" {
  arrows = other_arrows + ["->"]
  opening = line_openings[each(0..line_openings.size)]
  line = "{opening} {arrows[each(0..arrows.size)]} B{each("", " / log")}"
  reading = read("state A\n  {line}\nstate B")
  transitions = reading.chart.states[0].transitions
  expect transitions.all(it => it.event is "x" | "y" | "T1" | "timeout")
  if reading.mistakes.is_empty() {
    expect transitions.first()?.target == :state(1)
  } else {
    expect reading.mistakes.all(it => it.line == 2) and transitions.all(it => it.target == :broken)
  }
}

test "an event that's listed after a timer's name isn't silently dropped" {
  expect mistaken_lines("state A\n  after 15s T302, hang up -> A") == [2]
}

test "whatever a list begins with, each event in it gets a transition, or the line is reported" {
  first = each("on x", "on timeout", "ignore x", "after 1s", "after 1s T1", "after 1s Timer B")
  comma = each(",", ", ", " , ", ", y, ")
  reading = read("state A\n  {first}{comma}last{each("", " -> A", " / log", " -> A / log")}")
  expect reading.chart.transitions_named(0, "last").size == 1
    or reading.mistakes.any(mistake => mistake.line == 2)
}

const line_pieces: List<Text> = [
  " ",
  "\u{a0}",
  "x",
  "B",
  "é",
  ", y",
  " -> ",
  "→",
  " / ",
  "/x",
  ";",
  ":",
  "sip://desk",
  "://a//2",
]

type Pieces = List<u8> where it.size <= 6

fn joined(pieces: [u8]) -> Text {
  pieces.map(it => line_pieces[it % line_pieces.size]).join("")
}

test "a comment changes nothing, whatever it says and whatever line it's on" (
  ending: Pieces,
  note: Pieces,
) {
  for opening in line_openings + ["", "stat", "on x -> B", "exit dial sip://desk now"] {
    code = opening + joined(ending)
    last_word = code.replace("\u{a0}", " ").split(' ').list().last() else ""
    plain = read("state A\n  {code}\n    on z -> B\nstate B")
    for space in ["", " ", "\t", "\u{a0}"] {
      if space.is_empty() and (last_word.contains("://") or last_word.ends_with(":")) { continue }
      expect read("state A\n  {code}{space}//{joined(note)}\n    on z -> B\nstate B") == plain
    }
  }
}

// The name and the length of the timer that these words start, or none if they're a mistake.
fn timer_after(words: Str) -> (Text, Int)? {
  reading = read("state A\n  after {words} -> A")
  if not reading.mistakes.is_empty() { return none }
  transition = reading.chart.states[0].transitions[0]
  (transition.event, transition.after?.length else panic("a sound “after” line has a length"))
}

test "any time that the page writes is that long on an “after” line, whatever name follows" (
  time: lengths.Length,
) {
  name = each("timeout", "T1", "Timer B", "s", "wait 5s", "30", "30sec")
  expect timer_after("{lengths.write(time)} {name}") == (Text(name), Int(time))
  expect timer_after(lengths.write(time)) == ("timeout", Int(time))
}

const units: List<(Text, Int)> = [
  ("h", 3_600_000),
  ("min", 60_000),
  ("m", 60_000),
  ("s", 1000),
  ("ms", 1),
]

// Each is a number of halves, and a choice of unit.
type Parts = List<(u16, u8)> where 1 <= it.size <= 4

test "every part of a length counts, or else its line is a mistake" (drawn: Parts) {
  var parts = drawn.map(((halves, unit)) => (Int(halves) % 2100, units[unit % units.size]))
  if each(false, true) { parts.sort_by(((_, unit)) => -unit.1) }
  words =
    parts.map(((halves, unit)) => "{halves / 2}{if halves % 2 == 1 { ".5" } else { "" }}{unit.0}")
  sizes = parts.map(((_, unit)) => unit.1)
  half_milliseconds = parts.map(((halves, unit)) => halves * unit.1)
  total = half_milliseconds.sum() / 2
  is_sound = sizes == Set.of(sizes).keys().sorted().reversed()
    and half_milliseconds.all(it => it % 2 == 0)
    and total <= 3_600_000_000
  found = timer_after("{words.join(each(" ", " \t\u{a0}"))} credit")
  expect found == if is_sound { some((Text("credit"), total)) } else { none }
}
