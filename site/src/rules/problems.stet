// The list of a chart's conflicts, mistakes and warnings, in the order that its author sees them.
must not panic

import ./call
import ./chart { Chart, Conflict }
import ./reach { Reach }
import ./reader { Reading }
import ./traps { is_never_left }

pub table Kind | label: Str {
  conflict     | "Conflict"
  mistake      | "Mistake"
  warning      | "Warning"
}

pub data Problem { kind: Kind, lines: List<Size>, message: Text }

// The problem names the state and the event, and has the line of each of the rival transitions.
spec fn reports(problem: Problem, chart: Chart, conflict: Conflict) -> Bool {
  state = chart.states.get(conflict.state) else return false
  rivals = state.transitions.filter(it => it.event == conflict.event)
  rivals.size > 1
    and problem.kind == :conflict
    and problem.lines == rivals.map(it => it.line)
    and problem.message == "{state.name} has {rivals.size} transitions for “{conflict.event}”."
}

pub fn find(reading: Reading) -> List<Problem> {
  claim every conflict: Conflict {
    if reading.chart.count_named(conflict.state, conflict.event) > 1 {
      any problem in result { reports(problem, reading.chart, conflict) }
    }
  }

  // No conflict is made up or repeated.
  claim result.count(problem => problem.kind == :conflict) == reading.chart.conflicts().size
  claim every problem in result {
    if problem.kind == :conflict {
      any conflict: Conflict { reports(problem, reading.chart, conflict) }
    }
  }

  claim every mistake in reading.mistakes {
    any problem in result {
      problem.kind == :mistake
        and problem.lines == [mistake.line]
        and problem.message == mistake.message
    }
  }

  claim every doubt in reading.doubts {
    any problem in result {
      problem.kind == :warning
        and problem.lines == [doubt.line]
        and problem.message == doubt.message
    }
  }

  claim every event in reading.unlisted_events {
    any problem in result {
      problem.kind == :warning
        and problem.lines == event.lines
        and problem.message == "“{event.name}” isn't in any events line."
    }
  }

  var problems = List<Problem>()
  for conflict in reading.chart.conflicts() { problems.push(describe(reading.chart, conflict)) }
  for mistake in reading.mistakes {
    problems.push(Problem { kind: :mistake, lines: [mistake.line], message: mistake.message })
  }

  for doubt in reading.doubts {
    problems.push(Problem { kind: :warning, lines: [doubt.line], message: doubt.message })
  }

  for event in reading.unlisted_events {
    problems.push(Problem {
      kind: :warning,
      lines: event.lines,
      message: "“{event.name}” isn't in any events line.",
    })
  }

  // One mistyped target can cut off half the chart, and these warnings would bury the cause.
  if reading.mistakes.is_empty() {
    problems.append(no_timer_warnings(reading.chart))
    problems.append(reach_and_leave_warnings(reading.chart))
  }

  problems
}

fn describe(chart: Chart, conflict: Conflict) -> Problem {
  proved require chart.count_named(conflict.state, conflict.event) > 1
  claim reports(result, chart, conflict)

  lines = chart.transitions_named(conflict.state, conflict.event).map(transition => transition.line)
  name = chart.name(conflict.state)
  Problem {
    kind: :conflict,
    lines,
    message: "{name} has {lines.size} transitions for “{conflict.event}”.",
  }
}

// Warns of each `on` line that no timer reaches. One that's started further in doesn't, since it
// has a transition there, which overrides the line.
fn no_timer_warnings(chart: Chart) -> List<Problem> {
  claim every problem in result { problem.kind == :warning }

  var found = List<Problem>()
  for number, state in chart.states {
    for transition in state.transitions {
      name = transition.event
      is_on_line = not (transition.is_after_line() or transition.is_ignore())
      if not (is_on_line and chart.is_timer(name)) { continue }
      if chart.nesting.path(number).any(outer => chart.has_after_line(outer, name)) { continue }
      message = "No “{name}” timer reaches {state.name}."
      found.push(Problem { kind: :warning, lines: [transition.line], message })
    }
  }

  found
}

fn reach_and_leave_warnings(chart: Chart) -> List<Problem> {
  claim every problem in result { problem.kind == :warning }

  // A state is never said to trap the call if a call can get out of it.
  claim every problem in result {
    any number, state in chart.states {
      problem.lines == [state.line]
        and (problem.message == "No call can reach {state.name}."
          or (problem.message == "No call can leave {state.name}."
            and is_never_left(chart, number)))
    }
  }

  opening = call.start(chart) else return []
  reach = Reach.starting_at(chart, opening.to)
  trapping = traps.find(chart, opening, reach)
  var found = List<Problem>()
  for number, state in chart.states {
    message = if trapping.has(number) {
      "No call can leave {state.name}."
    } else if chart.nesting.is_leaf(number) and not reach.reached.has(number) {
      "No call can reach {state.name}."
    } else {
      continue
    }

    found.push(Problem { kind: :warning, lines: [state.line], message })
  }

  found
}
