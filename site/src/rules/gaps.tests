import ./reader

test "only a leaf's empty cells are gaps, and not for the timeout" {
  chart = reader.read(
    "events z\nstate A\n  on x -> A\n  state B\n    ignore y\n  state C\n    after 1s -> B"
  ).chart
  expect is_gap(chart, 1, "z") and is_gap(chart, 2, "z") and is_gap(chart, 2, "y")
  expect count(chart) == 3
}
