// Which states a call can get to, and by what events.
must not panic

import ./call
import ./chart { Chart }

// `routes` has the fewest events that take a call to each leaf that it can reach, nearest first.
// `left` has every state, leaf or parent, that it can get out of on the way.
pub data Reach { routes: Map<Size, List<Text>>, left: Set<Size> }

pub fn from_state(chart: Chart, from: Size) -> Reach {
  var routes = Map<Size, List<Text>>(), left = Set<Size>(), queue = Deque<Size>()
  routes[from] = []
  queue.push_back(from)
  while queue.pop_front() is some(leaf) {
    for event in chart.events {
      invariant routes.has(leaf) and every waiting in queue { routes.has(waiting) }

      move = call.step(chart, leaf, event).move
      for state in move.exits {
        if not chart.nesting.holds(state, move.to) { left.add(state) }
      }

      if routes.has(move.to) { continue }
      routes[move.to] = routes[leaf] + [event]
      queue.push_back(move.to)
    }
  }

  Reach { routes, left }
}

// The fewest events that take a call from `from` into `state`.
pub fn between(chart: Chart, from: Size, state: Size) -> List<Text>? {
  for leaf, events in from_state(chart, from).routes {
    if chart.nesting.holds(state, leaf) { return events }
  }

  none
}
