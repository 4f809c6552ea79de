fn flash(line: Size) -> Transition { Transition { event: "flash", target: :stay, line } }

// Three states, each inside the one before, with a transition for "flash" on each given line.
fn nested(outer: [Size], middle: [Size], inner: [Size]) -> Chart {
  states = [outer, middle, inner].map(lines => State { name: "", transitions: lines.map(flash) })
  Chart(states, Nesting([0, 1, 2]), ["flash"])
}

test "a state inherits from the nearest parent that handles the event" {
  expect nested([1], [], []).reaction(2, "flash") == :handled(0, flash(1))
  expect nested([1], [2], []).reaction(2, "flash") == :handled(1, flash(2))
}

test "an inner transition overrides its parent's, and does nothing for the parent" {
  expect nested([1], [2], [3]).reaction(2, "flash") == :handled(2, flash(3))
  expect nested([], [], [3]).reaction(1, "flash") == :unhandled
  expect nested([1], [2], [3]).reaction(2, "digit") == :unhandled
}

test "a conflict chooses neither transition, and doesn't fall back on the parent's" {
  expect nested([1], [2, 3], []).reaction(2, "flash") == :conflict(1, [flash(2), flash(3)])
}

test "a conflict is reported even where it's overridden" {
  chart = nested([1, 2], [3], [])
  expect chart.reaction(2, "flash") == :handled(1, flash(3))
  expect chart.conflicts() == Set.of([Conflict { state: 0, event: "flash" }])
}
