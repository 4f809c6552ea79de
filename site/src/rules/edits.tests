import ./chart { Chart, State, Target, anything_else }
import ./drafts { StateCount, draft_of }
import ./reader
import ./sketches { Signal, Sketches, text_of }

const to_a = Rule { events: ["x"], target: "A" }

test "a new line goes below the state's own, with their margin" {
  inserted = insert("state A\n\tentry ring\n\n\t// About B.\n\tstate B\n", 1, to_a)
  expect inserted == Insertion {
    text: "state A\n\tentry ring\n\ton x -> A\n\n\t// About B.\n\tstate B\n",
    line: 3,
  }
}

test "a bare state gets its first line" {
  expect insert("state A", 1, to_a).text == "state A\n  on x -> A"
  expect insert("state A\n  state B\n  exit go", 2, to_a).text
    == "state A\n  state B\n    on x -> A\n  exit go"
}

test "a new line doesn't go under one that's left out" {
  expect insert("state A\n  stat B\n    exit go", 1, to_a).line == 2
}

test "removing one of a line's events keeps the others, and the comment" {
  text = "state A\n  ignore x, Y, z // noise\n  on y -> A"
  expect remove(text, Transition { event: "y", target: :stay, line: 2 })
    == "state A\n  ignore x, z // noise\n  on y -> A"
  expect remove(text, Transition { event: "y", target: :stay, line: 3 })
    == "state A\n  ignore x, Y, z // noise"
}

test "a line that loses an event keeps its comment, and the rest of it runs as before" {
  (effect, space) =
    (each(" -> A", "/beep", " / call sip://desk;x//2 now", " ->A/ a;b"), each("", " "))
  text = "state A\n  on x, y{effect}{space}// park it; softly"
  changed = remove(text, Transition { event: "x", target: :stay, line: 2 })
  expect syntax.parse(changed.lines()[1]).comment == "// park it; softly"
  expect reader.read(changed).chart.states[0].transitions
    == reader.read("state A\n  on y{effect}").chart.states[0].transitions
}

test "removing the line that ended an inner state doesn't give it the lines below" {
  text = "state A\n  state B\n  ignore x\n    ignore y\n    state C\n      exit go\n  exit stop"
  expect remove(text, Transition { event: "x", target: :stay, line: 3 })
    == "state A\n  state B\n  ignore y\n  state C\n      exit go\n  exit stop"
}

test "removing an event from a faulty line doesn't settle what the others do" {
  text = "state A\n  {each("on x, y", "ignore x, y -> A", "on x, y ->", "on x, y → A")}"
  after = reader.read(remove(text, Transition { event: "x", target: :broken, line: 2 })).chart
  expect after.reaction(0, "y").is_faulty() and after.reaction(0, "x") is :unhandled
}

test "parting an event from “anything else” mends a line that has no other mistake" {
  text = "state A\n  on x, Anything Else -> A"
  expect remove(text, Transition { event: "x", target: :broken, line: 2 })
    == "state A\n  on Anything Else -> A"
  expect remove(text, Transition { event: anything_else, target: :broken, line: 2 })
    == "state A\n  on x -> A"
}

test "an inserted transition is the only change, and removing it restores the text" (
  sketches: Sketches,
  signal: Signal,
  from: u8,
  to: u8,
) {
  (text, state, target) = (text_of(sketches), from % sketches.size, to % sketches.size)
  before = reader.read(text).chart
  inserted =
    insert(text, before.states[state].line, Rule { events: [signal.name], target: "S{target}" })
  after = reader.read(inserted.text).chart
  added = Transition { event: signal.name, target: :state(target), line: inserted.line }
  expect after.states[state].transitions.last() == added and after.nesting == before.nesting
  for other in 0..sketches.size {
    kept = after.states[other].transitions.filter(it => it != added)
    expect kept.map(it => (it.event, it.target))
      == before.states[other].transitions.map(it => (it.event, it.target))
  }

  expect remove(inserted.text, added) == text
}

// An edit may move the lines, and change which spelling of an event comes first.
fn meaning(state: State) -> State {
  transitions = state.transitions.map(it => Transition { ..it, event: name_key(it.event), line: 0 })
  State { ..state, transitions, line: 0 }
}

test "inserting a transition in an untidy draft changes nothing else" (
  seed: u64,
  count: StateCount,
  pick: u8,
) {
  (text, state) = (draft_of(seed, count, says_anything_else: each(false, true)).text, pick % count)
  before = reader.read(text).chart
  inserted = insert(text, before.states[state].line, Rule { events: ["new"], is_ignore: true })
  after = reader.read(inserted.text).chart
  expect after.transitions_named(state, "new")
    == [Transition { event: "new", target: :stay, line: inserted.line }]
  var others = after.states.map(meaning)
  others[state].transitions.retain(it => it.event != "new")
  expect others == before.states.map(meaning) and after.nesting == before.nesting
}

// Where this line would lead if it had just one, ordinary event.
fn target_alone(text: Str, line: Size) -> Target {
  var lines = split_lines(text)
  written = syntax.parse(lines[line - 1])
  :rule(rule, _) = written.statement else panic("it's a rule")
  lines[line - 1] = written.margin + Rule { ..rule, events: ["alone"] }.text()
  chart = reader.read(lines.join("\n")).chart
  chart.states.flat_map(it => it.transitions).filter(it => it.event == "alone")[0].target
}

test "removing a transition from an untidy draft changes nothing else" (
  seed: u64,
  count: StateCount,
  pick: u8,
) {
  (text, state) = (draft_of(seed, count, says_anything_else: each(false, true)).text, pick % count)
  before = reader.read(text).chart
  for index, transition in before.states[state].transitions {
    after = reader.read(remove(text, transition)).chart
    var expected = before.states.map(meaning)

    // Having “anything else” beside an event is the one mistake that a removal can mend.
    mates = before.states[state].transitions.filter(it => it.line == transition.line)
    if transition.event == anything_else
        or (mates.size == 2 and mates.any(it => it.event == anything_else)) {
      for at, other in before.states[state].transitions {
        if mates.has(other) {
          expected[state].transitions[at].target = target_alone(text, other.line)
        }
      }
    }

    _ = expected[state].transitions.remove(index)
    expect after.states.map(meaning) == expected and after.nesting == before.nesting
  }
}
