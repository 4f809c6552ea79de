// Which states a call could get to, whatever the lengths of its timers.
must not panic

import ./call { Move, Step }
import ./chart { Chart }
import ./nesting { Nesting }
import ./timers { is_possible, possible_events }

// `reached` has each leaf that a call can get to, and `escaped` has every state, leaf or parent,
// that it can get out of on the way.
pub data Reach { reached: Set<Size>, escaped: Set<Size> }

// Whether the leaf that this step takes a call to is noted, and so is each state that it leaves.
pub spec fn notes_step(reached: Set<Size>, escaped: Set<Size>, chart: Chart, step: Step) -> Bool {
  reached.has(step.move.to) and every state: Size {
    if chart.nesting.holds(state, step.from) and not chart.nesting.holds(state, step.move.to) {
      escaped.has(state)
    }
  }
}

spec fn notes_steps(reached: Set<Size>, escaped: Set<Size>, chart: Chart, leaf: Size) -> Bool {
  every event: Text {
    if is_possible(chart, leaf, event) {
      notes_step(reached, escaped, chart, call.step(chart, leaf, event))
    }
  }
}

// Whether the search has missed no step that a call could take.
pub spec fn Reach.is_complete(self, chart: Chart, from: Size) -> Bool {
  @reached.has(from) and every leaf in @reached { notes_steps(@reached, @escaped, chart, leaf) }
}

pub fn Reach.starting_at(chart: Chart, from: Size) -> Reach {
  claim result.is_complete(chart, from)

  var reached = Set<Size>(), escaped = Set<Size>(), queue = Deque<Size>()
  reached.add(from)
  queue.push_back(from)
  while queue.pop_front() is some(leaf) {
    // Each leaf that has been found is either waiting, or has had every event tried.
    invariant reached.has(from) and every waiting in queue { reached.has(waiting) }
    invariant every known in reached {
      queue.has(known) or notes_steps(reached, escaped, chart, known)
    }

    events = possible_events(chart, leaf)
    for done, event in events {
      invariant reached.has(from)
        and reached.has(leaf)
        and every waiting in queue { reached.has(waiting) }
      invariant every sent in events[..done] {
        notes_step(reached, escaped, chart, call.step(chart, leaf, sent))
      }

      invariant every known in reached {
        known == leaf or queue.has(known) or notes_steps(reached, escaped, chart, known)
      }

      move = call.step(chart, leaf, event).move
      note_escapes(edit escaped, chart, move)
      prove every state: Size {
        if chart.nesting.holds(state, leaf) and not chart.nesting.holds(state, move.to) {
          escaped.has(state)
        }
      }

      if reached.has(move.to) { continue }
      reached.add(move.to)
      queue.push_back(move.to)
    }
  }

  Reach { reached, escaped }
}

// A state that's exited and entered again hasn't been escaped.
fn note_escapes(edit escaped: Set<Size>, chart: Chart, move: Move) {
  claim every state: Size {
    escaped.has(state)
      == ((old escaped).has(state)
        or (move.exits.has(state) and not chart.nesting.holds(state, move.to)))
  }

  for state in move.exits {
    if not chart.nesting.holds(state, move.to) { escaped.add(state) }
  }
}

pub fn Reach.gets_into(self, nesting: Nesting, state: Size) -> Bool {
  @reached.any(leaf => nesting.holds(state, leaf))
}
