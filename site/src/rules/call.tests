import ./chart { State, Target, Transition }
import ./clock

// State 1 holds 2 and 5, 2 holds 3 and 4, and 5 holds 6.
const depths: List<Size> = [0, 0, 1, 2, 2, 1, 2]

fn chart_with(transitions: [(Size, Target)]) -> Chart {
  var states = depths.map(_ => State { name: "" })
  for (owner, target) in transitions {
    states[owner].transitions.push(Transition { event: "go", target })
  }

  Chart(states, Nesting(depths), ["go"])
}

fn move(from: Size, owner: Size, target: Size) -> Move {
  step(chart_with([(owner, :state(target))]), from, "go").move
}

test "entries run from the outside in, down to the first leaf" {
  expect move(from: 0, owner: 0, target: 1) == Move { exits: [0], entries: [1, 2, 3], to: 3 }
}

test "exits run from the inside out, even for a parent's transition" {
  expect move(from: 4, owner: 1, target: 0) == Move { exits: [4, 2, 1], entries: [0], to: 0 }
}

test "a parent that both ends share is neither exited nor entered" {
  expect move(from: 3, owner: 3, target: 4) == Move { exits: [3], entries: [4], to: 4 }
  expect move(from: 4, owner: 4, target: 6) == Move { exits: [4, 2], entries: [5, 6], to: 6 }
}

test "a transition to its own state or to a parent starts that over" {
  expect move(from: 4, owner: 4, target: 4) == Move { exits: [4], entries: [4], to: 4 }
  expect move(from: 4, owner: 4, target: 2) == Move { exits: [4, 2], entries: [2, 3], to: 3 }
}

test "a parent's transition to a state inside it stays in the parent" {
  expect move(from: 3, owner: 1, target: 4) == Move { exits: [3, 2], entries: [2, 4], to: 4 }
}

test "a conflict or a broken transition leaves the call where it is" {
  torn = chart_with([(1, :state(0)), (3, :state(4)), (3, :state(6))])
  expect step(torn, 3, "go").move == Move { to: 3 }
  expect step(chart_with([(1, :state(0)), (3, :broken)]), 3, "go").move == Move { to: 3 }
}

test "each step of a replay starts where the last one ended" {
  chart = chart_with([(0, :state(1)), (2, :state(5))])
  walked = clock.replay(chart, [:event("go"), :event("stop"), :event("go")]) else panic("it starts")
  expect walked.steps.map(it => (it.step.from, it.step.move.to)) == [(0, 3), (3, 3), (3, 6)]
}
