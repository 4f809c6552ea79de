// When a call's timers may run out, going by its log alone. Nothing here is ever run.
import ./call { Move }
import ./chart { Chart }
import ./clock { Click, TimedStep }
import ./laws { rests_in }
import ./position { Position }
import ./timers { Timer, is_outranked, is_sound, wins_tie }

pub spec fn last_time(steps: [TimedStep]) -> Int {
  if steps.size == 0 { 0 } else { steps[steps.size - 1].time }
}

// A timer is due its length after its state was last entered, unless that has been exited since, or
// it has run out.
pub spec fn due(opening: Move, steps: [TimedStep], timer: Timer) -> Int? {
  if steps.size == 0 {
    return if opening.entries.has(timer.state) { timer.length } else { none }
  }

  last = steps[steps.size - 1]
  if last.step.move.entries.has(timer.state) { return last.time + timer.length }
  if last.step.move.exits.has(timer.state) or last.timer == timer { return none }
  due(opening, steps[..steps.size - 1], timer)
}

// Whether the timer could run out after these steps, and is due by this time.
pub spec fn is_due_by(
  chart: Chart,
  opening: Move,
  steps: [TimedStep],
  timer: Timer,
  time: Int,
) -> Bool {
  is_sound(chart, timer)
    and not is_outranked(chart, timer, rests_in(opening, steps))
    and due(opening, steps, timer) is some(then)
    and then <= time
}

// The clock never goes back, and never passes a timer that could run out.
pub spec fn clock_may_say(chart: Chart, opening: Move, steps: [TimedStep], time: Int) -> Bool {
  time == last_time(steps)
    or (time > last_time(steps)
      and every timer: Timer { not is_due_by(chart, opening, steps, timer, time - 1) })
}

// A timer's event comes only from a timer that's due, in a state that the call is in, and that wins
// any tie.
pub spec fn may_send(
  chart: Chart,
  opening: Move,
  steps: [TimedStep],
  time: Int,
  event: Str,
  ran_out: Timer?,
) -> Bool {
  timer = ran_out else return not chart.is_timer(event)
  event == timer.name
    and chart.nesting.holds(timer.state, rests_in(opening, steps))
    and is_due_by(chart, opening, steps, timer, time)
    and every other: Timer {
      if is_due_by(chart, opening, steps, other, time) { wins_tie(timer, other) }
    }
}

pub spec fn may_follow(chart: Chart, opening: Move, steps: [TimedStep], next: TimedStep) -> Bool {
  clock_may_say(chart, opening, steps, next.time)
    and may_send(chart, opening, steps, next.time, next.step.event, next.timer)
}

pub spec fn is_timely(chart: Chart, opening: Move, steps: [TimedStep]) -> Bool {
  every at, taken in steps { may_follow(chart, opening, steps[..at], taken) }
}

// The running timers, and the time left on each, are just what the log says they should be.
pub spec fn agrees(
  position: Position,
  now: Int,
  chart: Chart,
  opening: Move,
  steps: [TimedStep],
) -> Bool {
  are_due = every it in position.running {
    chart.nesting.holds(it.timer.state, position.leaf)
      and is_sound(chart, it.timer)
      and due(opening, steps, it.timer) is some(then)
      and it.left == max(0, then - now)
  }

  are_all = every timer: Timer {
    if is_sound(chart, timer) and due(opening, steps, timer) is not none {
      any it in position.running { it.timer == timer }
    }
  }

  position.leaf == rests_in(opening, steps) and are_due and are_all
}

// However a call is clicked, a timer that has run out, or whose state has been exited, doesn't run
// out until that state has been entered again. Nor does one run out sooner than its length after
// any entry.
pub proof fn no_timer_is_stale_or_early(chart: Chart, clicks: List<Click>) {
  claim if clock.replay(chart, clicks) is some(walked) {
    every at, taken in walked.steps {
      if taken.timer is some(timer) { is_earned(walked.steps[..at], timer, taken.time) }
    }
  }

  if clock.replay(chart, clicks) is some(walked) {
    prove every at, taken in walked.steps {
      if taken.timer is some(timer) { is_earned(walked.steps[..at], timer, taken.time) }
    } by {
      if taken.timer is some(timer) {
        keeps_order(chart, walked.opening, walked.steps, at)
        earns(walked.opening, walked.steps[..at], timer, taken.time)
      }
    }
  }
}

spec fn is_earned(steps: [TimedStep], timer: Timer, time: Int) -> Bool {
  is_late_enough = timer.length <= time and every it in steps {
    if it.step.move.entries.has(timer.state) { it.time + timer.length <= time }
  }

  is_late_enough and every at, it in steps {
    if it.timer == timer or it.step.move.exits.has(timer.state) {
      any since in at..steps.size { steps[since].step.move.entries.has(timer.state) }
    }
  }
}

spec fn is_in_order(steps: [TimedStep]) -> Bool {
  every later in 0..steps.size {
    every earlier in 0..later { steps[earlier].time <= steps[later].time }
  }
}

proof fn keeps_order(chart: Chart, opening: Move, steps: [TimedStep], count: Int) {
  require is_timely(chart, opening, steps) and 0 <= count <= steps.size
  claim is_in_order(steps[..count])

  if count > 0 { keeps_order(chart, opening, steps, count - 1) }
}

proof fn earns(opening: Move, steps: [TimedStep], timer: Timer, time: Int) {
  require is_in_order(steps) and due(opening, steps, timer) is some(then) and then <= time
  claim is_earned(steps, timer, time)

  if steps.size > 0 and not steps[steps.size - 1].step.move.entries.has(timer.state) {
    earns(opening, steps[..steps.size - 1], timer, time)
  }
}
