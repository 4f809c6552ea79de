// Which states a call can get to, and by what events.
must not panic

import ./call { Move }
import ./chart { Chart }
import ./timers { possible_events }

// `routes` has the fewest events that take a call to each leaf that it can reach, nearest first.
// `left` has every state, leaf or parent, that it can get out of on the way.
pub data Reach { routes: Map<Size, List<Text>>, left: Set<Size> }

// Whether the leaf that this event takes a call to is noted, and so is each state that it leaves.
spec fn notes_step(
  routes: Map<Size, List<Text>>,
  left: Set<Size>,
  chart: Chart,
  leaf: Size,
  event: Str,
) -> Bool {
  to = call.step(chart, leaf, event).move.to
  routes.has(to) and every state: Size {
    if chart.nesting.holds(state, leaf) and not chart.nesting.holds(state, to) { left.has(state) }
  }
}

// Whether the search has missed no step that a call could take.
pub spec fn Reach.is_complete(self, chart: Chart, from: Size) -> Bool {
  @routes.has(from) and every leaf, _ in @routes {
    every event in possible_events(chart, leaf) { notes_step(@routes, @left, chart, leaf, event) }
  }
}

pub fn from_state(chart: Chart, from: Size) -> Reach {
  claim result.is_complete(chart, from)

  var routes = Map<Size, List<Text>>(), left = Set<Size>(), queue = Deque<Size>()
  routes[from] = []
  queue.push_back(from)
  while queue.pop_front() is some(leaf) {
    // Each leaf that has been found is either waiting, or has had every event tried.
    invariant routes.has(from) and every waiting in queue { routes.has(waiting) }
    invariant every known, _ in routes {
      queue.has(known) or every event in possible_events(chart, known) {
        notes_step(routes, left, chart, known, event)
      }
    }

    events = possible_events(chart, leaf)
    for done, event in events {
      invariant routes.has(from)
        and routes.has(leaf)
        and every waiting in queue { routes.has(waiting) }
      invariant every sent in events[..done] { notes_step(routes, left, chart, leaf, sent) }
      invariant every known, _ in routes {
        known == leaf or queue.has(known) or every sent in possible_events(chart, known) {
          notes_step(routes, left, chart, known, sent)
        }
      }

      move = call.step(chart, leaf, event).move
      note_left(edit left, chart, move)
      prove every state: Size {
        if chart.nesting.holds(state, leaf) and not chart.nesting.holds(state, move.to) {
          left.has(state)
        }
      }

      if routes.has(move.to) { continue }
      routes[move.to] = routes[leaf] + [event]
      queue.push_back(move.to)
    }
  }

  Reach { routes, left }
}

// A state that's exited and entered again hasn't been left.
fn note_left(edit left: Set<Size>, chart: Chart, move: Move) {
  claim every state: Size {
    left.has(state)
      == ((old left).has(state)
        or (move.exits.has(state) and not chart.nesting.holds(state, move.to)))
  }

  for state in move.exits {
    if not chart.nesting.holds(state, move.to) { left.add(state) }
  }
}

// The fewest events that take a call from `from` into `state`.
pub fn between(chart: Chart, from: Size, state: Size) -> List<Text>? {
  for leaf, events in from_state(chart, from).routes {
    if chart.nesting.holds(state, leaf) { return events }
  }

  none
}
