// Where a call rests, what its clock says and which timers are running. That's all that decides
// what it can do next.
must not panic

import ./call { Move, Step }
import ./chart { Chart }
import ./lengths { Time }
import ./timers { Timer }

// A timer that's overridden stays here, and may be overdue.
pub data Running { timer: Timer, due: Time }

// `timer` is the one that ran out, unless the event was clicked.
pub data TimedStep { step: Step, time: Time, timer: Timer? = none }

pub data Position { leaf: Size, now: Time, running: List<Running> }

pub fn Position.new(chart: Chart, opening: Move) -> Position {
  proved require opening.is_within(chart)

  Position { leaf: opening.to, now: 0, running: start_timers(chart, opening.entries, 0) }
}

pub fn Position.after(self, chart: Chart, taken: TimedStep) -> Position {
  proved require taken.step.move.is_within(chart)

  kept = @running.filter(it => not taken.stops(it.timer))
  running = kept + start_timers(chart, taken.step.move.entries, taken.time)
  Position { leaf: taken.step.move.to, now: taken.time, running }
}

pub fn TimedStep.stops(self, timer: Timer) -> Bool {
  @timer == timer or @step.move.exits.has(timer.state)
}

fn start_timers(chart: Chart, entries: [Size], now: Time) -> List<Running> {
  proved require entries.all(state => state < chart.states.size)

  var running = List<Running>()
  for state in entries {
    for timer in timers.started_by(chart, state) {
      running.push(Running { timer, due: now + timer.length })
    }
  }

  running
}

// The timer of this name that could run out here, if one is running.
pub fn Position.timer_named(self, chart: Chart, name: Str) -> Running? {
  @running.first_where(it => it.timer.name == name and not it.timer.is_overridden(chart, @leaf))
}

pub fn Position.time_left(self, running: Running) -> Time { max(running.due, @now) - @now }

// The step that an event makes, which takes no time.
pub fn Position.event_step(self, chart: Chart, event: Str) -> TimedStep {
  TimedStep { step: call.step(chart, @leaf, event), time: @now }
}

// The step that the next timer due makes. Ties go to the innermost state, then the earlier line.
pub fn Position.timer_step(self, chart: Chart) -> TimedStep? {
  candidates = @running.filter(it => not it.timer.is_overridden(chart, @leaf))
  next = try candidates.min_by(it => (max(it.due, @now), -Int(it.timer.state), it.timer.line))
  step = call.step(chart, @leaf, next.timer.name)
  TimedStep { step, time: max(next.due, @now), timer: next.timer }
}
