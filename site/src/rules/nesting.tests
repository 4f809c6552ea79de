// State 1 holds 2 and 5, and 2 holds 3 and 4.
const sample = Nesting([0, 0, 1, 2, 2, 1, 0])

test "a path runs from the outermost state inward" {
  expect sample.path(0) == [0]
  expect sample.path(4) == [1, 2, 4]
  expect sample.path(5) == [1, 5]
}

test "a state's children leave out its grandchildren" {
  expect sample.children(none) == [0, 1, 6]
  expect sample.children(1) == [2, 5]
  expect sample.children(6).is_empty()
  expect Nesting([]).children(none).is_empty()
}

test "a call comes to rest in the first state of each parent" {
  expect sample.first_leaf(1) == 3
  expect sample.first_leaf(4) == 4
}
