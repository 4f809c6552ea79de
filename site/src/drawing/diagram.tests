import random
import ../examples/examples
import ../rules/reader
import ../rules/sketches { Sketches, text_of }

fn segments(wire: Wire) -> List<Area> {
  List.filled_by(wire.points.size - 1, at => {
    (a, b) = (wire.points[at], wire.points[at + 1])
    Area { left: min(a.x, b.x), top: min(a.y, b.y), right: max(a.x, b.x), bottom: max(a.y, b.y) }
  })
}

fn cuts_into(segment: Area, card: Area) -> Bool {
  segment.left < card.right
    and card.left < segment.right
    and segment.top < card.bottom
    and card.top < segment.bottom
}

fn run_together(a: Area, b: Area) -> Bool {
  (across, down) =
    (min(a.right, b.right) - max(a.left, b.left), min(a.bottom, b.bottom) - max(a.top, b.top))
  min(across, down) == 0 and max(across, down) > 0
}

fn expect_sound(diagram: Diagram, wire: Wire, card: Area, row: Int, goal: Area) {
  (start, end) = (wire.points[0], wire.points[wire.points.size - 1])
  expect (start.x == card.left or start.x == card.right) and start.y == card.top + 4 + 2 * row
  expect goal.distance(end) == 0
  expect end.x == goal.left or end.x == goal.right or end.y == goal.top or end.y == goal.bottom
  for segment in segments(wire) {
    expect segment.width() == 0 or segment.height() == 0
    expect not diagram.boxes.any(box => cuts_into(segment, box.card_area))
  }
}

test "each transition has a wire from its row to its target's border, through no card" (
  sketches: Sketches,
) {
  diagram = lay_out(reader.read(text_of(sketches)).chart)
  var wires = copy diagram.wires.reversed()
  for owner, sketch in sketches {
    for row, wish in sketch.wishes {
      (card, goal) = (
        diagram.boxes[owner].card_area,
        diagram.boxes[(wish.target else continue) % sketches.size].area,
      )
      wire = wires.pop() else panic("a wire is missing")
      expect_sound(diagram, wire, card, row, goal)
    }
  }

  expect wires.is_empty()
}

fn expect_apart(text: Str) {
  wires = lay_out(reader.read(text).chart).wires
  for wire in wires {
    others = wires.filter(other => other.target != wire.target).flat_map(segments)
    expect not segments(wire).any(mine => others.any(other => run_together(mine, other)))
  }
}

test "in an example, wires for different states never run together" {
  example = examples.Example.all[each(0..examples.Example.all.size)]
  expect_apart(example.source)
}

test "a chart with no states has nothing to draw" {
  expect lay_out(reader.read("").chart).boxes.is_empty()
}

// The states are in groups of ten, and a quarter of the transitions go anywhere in the chart.
fn large_chart(states: Int, transitions_each: Int) -> Text {
  var dice = random.new(1), text = ""
  for state in 0..states {
    margin = if state % 10 == 0 { "" } else { "  " }
    text += "{margin}state S{state}\n"
    for event in 0..transitions_each {
      target = if dice.below(4) == 0 {
        dice.below(states)
      } else {
        state / 10 * 10 + dice.below(10)
      }

      text += "{margin}  on event {event} -> S{target}\n"
    }
  }

  text
}

test "a chart of 480 wires isn't hurried so much that they run together" {
  set_time_limit(60s)
  expect_apart(large_chart(40, 12))
}

test "a chart of 600 states is laid out in seconds, and not minutes" {
  set_time_limit(60s)
  expect lay_out(reader.read(large_chart(600, 3)).chart).wires.size == 1800
}

// The chart inside one more state, to which each of its states has a transition.
fn wrapped(text: Str) -> Text {
  lines = text.lines().map(line => {
    (margin, name) = line.cut_text("state")
    if name is none { "  {line}" } else { "  {line}\n    {margin}on reset -> All" }
  })

  "state All\n{lines.join("\n")}"
}

test "a chart that's dense, or wide, or all inside one target, has sound wires in seconds" {
  set_time_limit(60s)
  text = match each(0..3) {
    0 => large_chart(100, 25)
    1 => large_chart(1000, 2)
    else => wrapped(large_chart(600, 1))
  }

  diagram = lay_out(reader.read(text).chart)
  expect diagram.wires.size == text.lines().count(line => line.contains("->"))
  for wire in diagram.wires {
    card = diagram.boxes[wire.owner].card_area
    expect_sound(diagram, wire, card, wire.row, diagram.boxes[wire.target].area)
  }
}
