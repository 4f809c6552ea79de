// A whole call: what each click does to it, and when.
must not panic

import ./call { Move }
import ./chart { Chart }
import ./laws
import ./lengths { Length, Time }
import ./position { Position, TimedStep }
import ./timers { Timer }

// A timer of 0s that starts itself again would never let a wait end.
pub const most_timers_in_a_wait = 1000

pub type Click = event(Text) | timer(Text) | wait(Length)

// `cut_short` has the number of each step at which a wait reached its limit. `last_click` is the
// number of the last click that sent an event or waited.
pub data Call {
  opening: Move,
  position: Position,
  steps: List<TimedStep> = [],
  cut_short: Set<Size> = Set(),
  last_click: Size? = none,
}

// Makes each click in turn on a new call.
pub fn replay(chart: Chart, clicks: [Click]) -> Call? {
  claim terminates
  claim result?.opening == call.start(chart)
  claim if result is some(walked) { laws.is_chain(chart, walked.opening, walked.steps) }

  // Each click on an event makes one step, and only timers make the others.
  claim if result is some(walked) {
    walked.steps.filter(it => it.timer is none).map(it => Click.event(it.step.event))
      == clicks.filter(it => it is :event(name) and not chart.is_timer(name))
  }

  // However long the call has gone on, nothing has been seized twice, released twice or left
  // seized.
  claim if result is some(walked) {
    every count in 0..=walked.steps.size {
      laws.is_settled(chart.nesting, walked.opening, walked.steps[..count])
    }
  }

  opening = try call.start(chart)
  var walked = Call { opening, position: Position(chart, opening) }
  for number, click in clicks {
    if walked.click(chart, click) { walked.last_click = number }
  }

  walked
}

// Returns false if the click is on a timer that isn't running.
fn Call.click(edit self, chart: Chart, click: Click) -> Bool {
  match click {
    :event(name) if not chart.is_timer(name) => @record(chart, @position.event_step(chart, name))
    // An edit may have made a timer of an event, and then only running out can send it.
    :event(name) | :timer(name) => {
      running = @position.timer_named(chart, name) else return false
      @wait(chart, until: max(running.due, @position.now), awaited: running.timer)
    }
    :wait(length) => @wait(chart, until: @position.now + length, awaited: none)
  }

  true
}

// The wait ends sooner if the awaited timer runs out, stops or is overridden.
fn Call.wait(edit self, chart: Chart, until: Time, awaited: Timer?) {
  for count in 1..=most_timers_in_a_wait {
    next = @position.timer_step(chart)
    if next is not some(taken) or taken.time > until {
      @position.now = until
      return
    }

    @record(chart, taken)
    if count == most_timers_in_a_wait { @cut_short.add(@steps.size - 1) }
    if awaited is some(timer)
        and (taken.stops(timer) or timer.is_overridden(chart, @position.leaf)) {
      return
    }
  }
}

fn Call.record(edit self, chart: Chart, take taken: TimedStep) {
  @position = @position.after(chart, taken)
  @steps.push(taken)
}
