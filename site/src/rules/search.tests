import ./reader

const sample = reader.read("""
  state A
    on slow -> B
    on fast -> C
  state B
    on slow -> C
  state Outer
    state C
      on slow -> D
    state D
      on torn -> E
      on torn -> A
  state E
  """).chart

fn between(from: Size, state: Size) -> List<Click> {
  fewest_clicks(sample, Position { leaf: from }, state)
}

test "a route is the shortest, and may end anywhere in a parent" {
  expect between(0, 4) == [:event("fast"), :event("slow")]
  expect between(0, 2) == [:event("fast")]
  expect between(4, 2) == []
}

test "no route goes through a conflict" {
  expect between(0, 5) fails NoWay.no_route
  expect between(4, 0) fails NoWay.no_route
}

fn to_last_state(text: Str, limit: Size = most_positions) -> List<Click> {
  chart = reader.read(text).chart
  walked = clock.replay(chart, []) else panic("the chart has a state")
  fewest_clicks(chart, walked.position, chart.states.size - 1, limit)
}

const retrying =
  "state A\n  after 32s B -> Failed\n  state Trying\n    after 0.1s A -> Trying\nstate Failed"

test "a route goes through each timer that's due first" {
  expect to_last_state(retrying) == List.filled(320, Click.timer("A")) + [Click.timer("B")]
}

test "a route may have to let time pass elsewhere, for a slow timer to beat a quick one" {
  text = """
    state Call
      after 5s limit -> Done
      state Dialing
        after 2s quick -> Call
        on park -> Parked
      state Parked
        after 4s limit -> Dialing
    state Done
    """
  expect to_last_state(text) == [:event("park"), :timer("limit"), :timer("limit")]
}

test "a search tells timers that never let a call through from its own limit" {
  expect to_last_state(retrying.replace("0.1s", "0s")) fails NoWay.not_in_time
  expect to_last_state(retrying, limit: 100) fails NoWay.gave_up
  expect to_last_state(retrying + "\nstate Lost", limit: 100) fails NoWay.no_route
}
