// Which states a call can get to, and by what events.
must not panic

import ./call
import ./chart { Chart }

// The fewest events that take a call from `from` to each leaf that it can reach, nearest first.
pub fn from_state(chart: Chart, from: Size) -> Map<Size, List<Text>> {
  var routes = Map<Size, List<Text>>(), queue = Deque<Size>()
  routes[from] = []
  queue.push_back(from)
  while queue.pop_front() is some(leaf) {
    for event in chart.events {
      invariant routes.has(leaf) and every waiting in queue { routes.has(waiting) }

      next = call.step(chart, leaf, event).move.to
      if routes.has(next) { continue }
      routes[next] = routes[leaf] + [event]
      queue.push_back(next)
    }
  }

  routes
}

// The fewest events that take a call from `from` into `state`.
pub fn between(chart: Chart, from: Size, state: Size) -> List<Text>? {
  for leaf, events in from_state(chart, from) {
    if chart.nesting.holds(state, leaf) { return events }
  }

  none
}
