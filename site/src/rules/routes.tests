import ./reader

const sample = reader.read("""
  state A
    on slow -> B
    on fast -> C
  state B
    on slow -> C
  state Outer
    state C
      on slow -> D
    state D
      on torn -> E
      on torn -> A
  state E
  """).chart

test "a route is the shortest, and may end anywhere in a parent" {
  expect between(sample, 0, 4) is some(["fast", "slow"])
  expect between(sample, 0, 2) is some(["fast"])
  expect between(sample, 4, 2) is some([])
}

test "no route goes through a conflict" {
  expect between(sample, 0, 5) is none and between(sample, 4, 0) is none
}
