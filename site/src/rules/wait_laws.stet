// What a wait has to do, and why it makes no difference to split one. Nothing here is ever run.
import ./call { Move }
import ./chart { Chart }
import ./clock { Call, TimedStep }
import ./laws { is_chain }
import ./timer_laws { is_due_by, is_timely, last_time, may_follow }
import ./timers { Timer }

// Whether `after` goes on from `before` with just the steps of timers, up to this time.
pub spec fn adds_timers(before: [TimedStep], after: [TimedStep], end: Int) -> Bool {
  before.size <= after.size and every at, taken in after {
    if at < before.size {
      taken == before[at]
    } else {
      taken.timer is not none and taken.time <= end
    }
  }
}

spec fn leaves_none_due(chart: Chart, opening: Move, steps: [TimedStep], end: Int) -> Bool {
  every timer: Timer { not is_due_by(chart, opening, steps, timer, end) }
}

// A wait goes on for its whole length, unless it's cut short at its thousandth timer.
pub spec fn has_waited(chart: Chart, before: Call, after: Call, length: Int) -> Bool {
  (count, end) = (after.steps.size - before.steps.size, before.now + length)
  adds_timers(before.steps, after.steps, end)
    and if count < 1000 {
      after.now == end
        and leaves_none_due(chart, after.opening, after.steps, end)
        and after.cut_short == before.cut_short
    } else {
      count == 1000
        and after.now == last_time(after.steps)
        and after.cut_short.has(after.steps.size - 1)
    }
}

// Short of the 1,000, one wait runs the same steps at the same times as two that add up to it.
// `Call.click` claims all that this requires of the calls.
pub proof fn two_waits_are_one(
  chart: Chart,
  before: Call,
  first_length: Int,
  first: Call,
  second_length: Int,
  second: Call,
  whole: Call,
) {
  require first.is_lawful(chart) and second.is_lawful(chart) and whole.is_lawful(chart)
  require has_waited(chart, before, first, first_length) and second_length >= 0
  require has_waited(chart, first, second, second_length)
  require has_waited(chart, before, whole, first_length + second_length)
  require whole.steps.size - before.steps.size < 1000
  claim second.steps == whole.steps and second.now == whole.now

  (opening, end) = (whole.opening, before.now + first_length + second_length)

  // Neither of the two gets further than the one, so neither is cut short.
  begins(chart, opening, before.steps, first.steps, whole.steps, end)
  begins(chart, opening, before.steps, second.steps, whole.steps, end)

  // So the second leaves no timer due either, and the one gets no further than that.
  begins(chart, opening, before.steps, whole.steps, second.steps, end)
}

// Whether these are the steps of a lawful call that has only waited since `before`.
spec fn is_waiting(
  chart: Chart,
  opening: Move,
  before: [TimedStep],
  steps: [TimedStep],
  end: Int,
) -> Bool {
  is_chain(chart, opening, steps)
    and is_timely(chart, opening, steps)
    and adds_timers(before, steps, end)
}

// Any part of a wait is the beginning of the whole.
proof fn begins(
  chart: Chart,
  opening: Move,
  before: [TimedStep],
  part: [TimedStep],
  whole: [TimedStep],
  end: Int,
) {
  require is_waiting(chart, opening, before, part, end)
  require is_waiting(chart, opening, before, whole, end)
    and leaves_none_due(chart, opening, whole, end)
  claim part.size <= whole.size and part == whole[..part.size]

  waits_agree(chart, opening, before, part, whole, end, min(part.size, whole.size))

  // A further step would be a timer that the whole wait had left, though it was due.
  if part.size > whole.size {
    prove part[whole.size].timer is some(timer)
      and is_due_by(chart, opening, part[..whole.size], timer, end)
  }
}

proof fn waits_agree(
  chart: Chart,
  opening: Move,
  before: [TimedStep],
  one: [TimedStep],
  other: [TimedStep],
  end: Int,
  count: Int,
) {
  require is_waiting(chart, opening, before, one, end)
    and is_waiting(chart, opening, before, other, end)
  require 0 <= count <= min(one.size, other.size)
  claim one[..count] == other[..count]

  if count > before.size {
    waits_agree(chart, opening, before, one, other, end, count - 1)

    // They've agreed so far, so their next steps do too.
    same_next(chart, opening, one[..count - 1], one[count - 1], other[count - 1])
  }
}

// The laws leave no choice of which timer runs out next, or when.
proof fn same_next(
  chart: Chart,
  opening: Move,
  steps: [TimedStep],
  one: TimedStep,
  other: TimedStep,
) {
  require one.timer is not none and other.timer is not none
  require may_follow(chart, opening, steps, one) and may_follow(chart, opening, steps, other)
  claim one.time == other.time and one.timer == other.timer and one.step.event == other.step.event
}
