// A chart that's half typed has lines in any order, at any margin, and some that make no sense.
import ./edits
import ./problems
import ./reader
import ./syntax { Rule }
import ../drawing/diagram

const margins: List<Text> = ["", " ", "  ", "    ", "\t", "       "]

const phrases: List<Text> = [
  "state A",
  "state B",
  "state é",
  "state",
  "stat C",
  "on x -> A",
  "on x, y -> B / go",
  "on y ->",
  "on",
  "after 1s -> é",
  "ignore x",
  "entry ring",
  "events z",
  "// note",
  "",
  "on anything else -> A",
  "ignore x, anything else",
  "after 1s anything else -> B",
  "after 1min 30s 2nd -> A",
  "on entry / ring",
]

type Jumble = List<(u8, u8)> where it.size <= 20

fn text_of(jumble: [(u8, u8)]) -> Text {
  jumble
    .map(((margin, phrase)) => margins[margin % margins.size] + phrases[phrase % phrases.size])
    .join("\n")
}

test "a jumble is still drawn, and its problems are on real lines" (jumble: Jumble) {
  reading = reader.read(text_of(jumble))
  expect diagram.lay_out(reading.chart).boxes.size == reading.chart.states.size
  for problem in problems.find(reading) {
    expect problem.lines.all(line => 1 <= line <= jumble.size)
  }
}

test "a line that's inserted in a jumble goes to its state, and to no other" (jumble: Jumble) {
  text = text_of(jumble)
  before = reader.read(text).chart
  for state, source in before.states {
    inserted = edits.insert(text, source.line, Rule { events: ["new"], is_ignore: true })
    after = reader.read(inserted.text).chart
    var counts = before.states.map(it => it.transitions.size)
    counts[state] += 1
    expect after.transitions_named(state, "new").size == 1 and after.nesting == before.nesting
    expect after.states.map(it => it.transitions.size) == counts
  }
}
