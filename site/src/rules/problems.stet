// Everything that a chart's author should hear about.
must not panic

import ./call { Move }
import ./chart { Chart, Conflict, anything_else }
import ./clock { Call, Click }
import ./laws { are_on_buttons }
import ./nesting { Nesting }
import ./reader { Reading }
import ./routes { Reach, notes_step }
import ./timers

pub table Kind | label: Str {
  conflict     | "Conflict"
  mistake      | "Mistake"
  warning      | "Warning"
}

pub data Problem { kind: Kind, lines: List<Size>, message: Text }

// The problem names the state and the event, and has the line of each of the rival transitions.
spec fn reports(problem: Problem, chart: Chart, conflict: Conflict) -> Bool {
  state = chart.states.get(conflict.state) else return false
  rivals = state.transitions.filter(it => it.event == conflict.event)
  rivals.size > 1
    and problem.kind == :conflict
    and problem.lines == rivals.map(it => it.line)
    and problem.message == "{state.name} has {rivals.size} transitions for “{conflict.event}”."
}

pub fn find(reading: Reading) -> List<Problem> {
  claim every conflict: Conflict {
    if reading.chart.written(conflict.state, conflict.event) > 1 {
      any problem in result { reports(problem, reading.chart, conflict) }
    }
  }

  // No conflict is made up or repeated.
  claim result.count(problem => problem.kind == :conflict) == reading.chart.conflicts().size
  claim every problem in result {
    if problem.kind == :conflict {
      any conflict: Conflict { reports(problem, reading.chart, conflict) }
    }
  }

  claim every mistake in reading.mistakes {
    any problem in result {
      problem.kind == :mistake
        and problem.lines == [mistake.line]
        and problem.message == mistake.message
    }
  }

  claim every doubt in reading.doubts {
    any problem in result {
      problem.kind == :warning
        and problem.lines == [doubt.line]
        and problem.message == doubt.message
    }
  }

  claim every event in reading.unlisted_events {
    any problem in result {
      problem.kind == :warning
        and problem.lines == event.lines
        and problem.message == "“{event.name}” isn't in any events line."
    }
  }

  var problems = List<Problem>()
  for conflict in reading.chart.conflicts() { problems.push(describe(reading.chart, conflict)) }
  for mistake in reading.mistakes {
    problems.push(Problem { kind: :mistake, lines: [mistake.line], message: mistake.message })
  }

  for doubt in reading.doubts {
    problems.push(Problem { kind: :warning, lines: [doubt.line], message: doubt.message })
  }

  for event in reading.unlisted_events {
    problems.push(Problem {
      kind: :warning,
      lines: event.lines,
      message: "“{event.name}” isn't in any events line.",
    })
  }

  // One mistyped target can cut off half the chart, and these warnings would bury the cause.
  if reading.mistakes.is_empty() {
    problems.append(timer_warnings(reading.chart))
    problems.append(warnings(reading.chart))
  }

  problems
}

fn describe(chart: Chart, conflict: Conflict) -> Problem {
  proved require chart.written(conflict.state, conflict.event) > 1
  claim reports(result, chart, conflict)

  lines = chart.own(conflict.state, conflict.event).map(transition => transition.line)
  name = chart.name(conflict.state)
  Problem {
    kind: :conflict,
    lines,
    message: "{name} has {lines.size} transitions for “{conflict.event}”.",
  }
}

// A timer that's started further in has a transition there, which overrides the `on` line.
fn timer_warnings(chart: Chart) -> List<Problem> {
  claim every problem in result { problem.kind == :warning }

  var found = List<Problem>()
  for number, state in chart.states {
    for transition in state.transitions {
      name = transition.event
      is_on_line = transition.delay is none and not transition.is_ignore()
      if not (is_on_line and chart.is_timer(name)) { continue }
      if chart.nesting.path(number).any(outer => chart.has_after_line(outer, name)) { continue }
      message = "No “{name}” timer reaches {state.name}."
      found.push(Problem { kind: :warning, lines: [transition.line], message })
    }
  }

  found
}

// Whatever buttons are clicked and however long the waits, no step of the call goes from inside
// this state to outside it.
spec fn is_never_left(chart: Chart, state: Size) -> Bool {
  opaque
  every clicks: List<Click> {
    if are_on_buttons(chart, clicks) and clock.replay(chart, clicks) is some(walked) {
      every taken in walked.steps {
        if chart.nesting.holds(state, taken.step.from) {
          chart.nesting.holds(state, taken.step.move.to)
        }
      }
    }
  }
}

fn warnings(chart: Chart) -> List<Problem> {
  claim every problem in result { problem.kind == :warning }

  // A state is never said to trap the call if a call can get out of it.
  claim every problem in result {
    any number, state in chart.states {
      problem.lines == [state.line]
        and (problem.message == "No call can reach {state.name}."
          or (problem.message == "No call can leave {state.name}."
            and is_never_left(chart, number)))
    }
  }

  opening = call.start(chart) else return []
  reach = routes.from_state(chart, opening.to)
  traps = find_traps(chart.nesting, reach)
  prove every trap in traps { is_never_left(chart, trap) } by {
    stays_in(chart, opening, reach, trap)
  }

  var found = List<Problem>()
  for number, state in chart.states {
    message = if traps.has(number) {
      "No call can leave {state.name}."
    } else if chart.nesting.is_leaf(number) and not reach.leaves.has(number) {
      "No call can reach {state.name}."
    } else {
      continue
    }

    found.push(Problem { kind: :warning, lines: [state.line], message })
  }

  found
}

// A call only ever rests where the search has been, so the search has seen all its ways out.
proof fn stays_in(chart: Chart, opening: Move, reach: Reach, state: Size) {
  require call.start(chart) == opening and reach.is_complete(chart, opening.to)
  require not reach.left.has(state)
  claim is_never_left(chart, state)

  prove every clicks: List<Click> {
    if are_on_buttons(chart, clicks) and clock.replay(chart, clicks) is some(walked) {
      every taken in walked.steps { notes_step(reach.leaves, reach.left, chart, taken.step) }
    }
  } by {
    if clock.replay(chart, clicks) is some(walked) {
      laws.sends_possible_events(chart, clicks)
      stays_in_reach(chart, walked, reach, walked.steps.size)
    }
  }
}

// Each step begins where the last one ended, so this goes by induction on the steps.
proof fn stays_in_reach(chart: Chart, walked: Call, reach: Reach, count: Size) {
  require laws.is_chain(chart, walked.opening, walked.steps) and count <= walked.steps.size
  require reach.is_complete(chart, walked.opening.to)
  require every it in walked.steps { timers.is_possible(chart, it.step.from, it.step.event) }
  claim every at in 0..count {
    notes_step(reach.leaves, reach.left, chart, walked.steps[at].step)
  }

  if count > 0 { stays_in_reach(chart, walked, reach, count - 1) }
}

// The innermost states that a call can get into and never out of.
fn find_traps(nesting: Nesting, reach: Reach) -> Set<Size> {
  var traps = Set<Size>()

  // A state comes before those inside it, so going backward settles them first.
  for state in reverse 0..nesting.size() {
    if reach.left.has(state) or holds_whole_chart(nesting, state) { continue }
    is_reached = reach.gets_into(nesting, state)
    if is_reached and not traps.any(inner => nesting.holds(state, inner)) { traps.add(state) }
  }

  traps
}

// Whether this is a parent, and every other state is inside it or round it.
fn holds_whole_chart(nesting: Nesting, state: Size) -> Bool {
  if nesting.is_leaf(state) { return false }
  for other in 0..nesting.size() {
    if not (nesting.holds(state, other) or nesting.holds(other, state)) { return false }
  }

  true
}

// A gap is an event that could reach a resting call and find nothing to do. A call never rests in a
// parent, and a timer that isn't running sends nothing, so those empty cells aren't gaps.
pub fn is_gap(chart: Chart, state: Size, event: Str) -> Bool {
  // A state with an “anything else” line has none, and nor has any state inside it.
  claim every outer: Size {
    if chart.nesting.holds(outer, state) and chart.written(outer, anything_else) > 0 { not result }
  }

  chart.nesting.is_leaf(state)
    and not chart.is_timer(event)
    and chart.reaction(state, event) is :unhandled
}

pub fn count_gaps(chart: Chart) -> Int {
  var count = 0
  for state in 0..chart.states.size {
    count += chart.events.count(event => is_gap(chart, state, event))
  }

  count
}

// Whether any event finds a gap, a conflict or a broken transition in this state.
pub fn needs_mending(chart: Chart, state: Size) -> Bool {
  chart.events.any(event => is_gap(chart, state, event) or chart.reaction(state, event).is_faulty())
}
