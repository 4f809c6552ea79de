// A whole call: what each click does to it, and when.
must not panic

import ./call { Move, Step }
import ./chart { Chart }
import ./laws { clicked_events, sent_events }
import ./lengths { Length, Time, latest, longest }
import ./position { Position }
import ./timer_laws
import ./timers { Timer }
import ./wait_laws { adds_timers, has_waited }

// A timer of 0s that starts itself again would never let a wait end.
pub const most_timers_in_a_wait = 1000

pub type Click = event(Text) | timer(Text) | wait(Length)

// `timer` is the one that ran out, unless the event was clicked.
pub data TimedStep { step: Step, time: Time, timer: Timer? }

// `cut_short` has the number of each step at which a wait reached its limit. `last_click` is the
// number of the last click that sent an event or waited.
pub data Call {
  opening: Move,
  position: Position,
  now: Time = 0,
  steps: List<TimedStep> = [],
  cut_short: Set<Size> = Set(),
  last_click: Size? = none,
}

// All that's true of a call between its steps.
pub spec fn Call.is_lawful(self, chart: Chart) -> Bool {
  call.start(chart) == @opening
    and @position.leaf < chart.states.size
    and @steps.all(it => it.step.from < chart.states.size)
    and laws.is_chain(chart, @opening, @steps)
    and timer_laws.is_timely(chart, @opening, @steps)
    and timer_laws.clock_may_say(chart, @opening, @steps, @now)
    and timer_laws.agrees(@position, @now, chart, @opening, @steps)
}

// Makes each click in turn on a new call.
pub fn replay(chart: Chart, clicks: [Click]) -> Call? {
  claim terminates
  claim result?.opening == call.start(chart)
  claim if result is some(walked) { walked.is_lawful(chart) }

  // Each click on an event makes one step, and only timers make the others.
  claim if result is some(walked) { clicked_events(walked.steps) == sent_events(chart, clicks) }

  opening = try call.start(chart)
  var walked = Call { opening, position: Position { leaf: opening.to }.after(chart, opening) }
  for number, click in clicks {
    invariant walked.is_lawful(chart)
    invariant walked.now <= number * longest
    invariant clicked_events(walked.steps) == sent_events(chart, clicks[..number])

    if walked.click(chart, click) { walked.last_click = number }
  }

  walked
}

// Returns false if the click is on a timer that isn't running.
fn Call.click(edit self, chart: Chart, click: Click) -> Bool {
  proved require @is_lawful(chart) and @now <= latest
  claim @is_lawful(chart) and @now <= old @now + longest
  claim clicked_events(@steps) == clicked_events(old @steps) + sent_events(chart, [click])
  claim if click is :wait(length) { has_waited(chart, old self, self, length) }
  claim if click is :event(name) and not chart.is_timer(name) {
    @now == old @now and @steps.size == old @steps.size + 1
  }

  match click {
    :event(name) if not chart.is_timer(name) => @send(chart, name, ran_out: none)
    // An edit may have made a timer of an event, and then only running out can send it.
    :event(name) | :timer(name) => {
      running = @position.timer_named(chart, name) else return false
      @wait(chart, running.left, awaited: running.timer)
    }
    :wait(length) => @wait(chart, length, awaited: none)
  }

  true
}

// The wait ends sooner if the awaited timer runs out, stops or is overridden.
fn Call.wait(edit self, chart: Chart, length: Length, awaited: Timer?) {
  proved require @is_lawful(chart) and @now <= latest
  claim @is_lawful(chart) and @now <= old @now + length
  claim clicked_events(@steps) == clicked_events(old @steps)
  claim if awaited is none { has_waited(chart, old self, self, length) }

  var left = length
  for count in 1..=most_timers_in_a_wait {
    invariant @is_lawful(chart) and @now + left == old @now + length
    invariant @steps.size == old @steps.size + count - 1
    invariant adds_timers(old @steps, @steps, @now)
    invariant if count <= most_timers_in_a_wait {
      @cut_short == old @cut_short
    } else {
      @cut_short.has(@steps.size - 1) and @now == timer_laws.last_time(@steps)
    }

    if @position.next_due(chart) is not some(next) or next.left > left {
      @pass(chart, left)
      return
    }

    left -= next.left
    @pass(chart, next.left)
    number = @steps.size
    @send(chart, next.timer.name, ran_out: next.timer)
    if count == most_timers_in_a_wait { @cut_short.add(number) }
    if awaited is some(timer) and ends_wait_for(timer, chart, @steps[number]) { return }
  }
}

fn ends_wait_for(timer: Timer, chart: Chart, taken: TimedStep) -> Bool {
  move = taken.step.move
  taken.timer == timer or move.exits.has(timer.state) or timer.is_overridden(chart, move.to)
}

fn Call.pass(edit self, chart: Chart, length: Length) {
  proved require @is_lawful(chart) and @now + length <= i128.max_value()
  proved require every it in @position.running {
    timers.is_outranked(chart, it.timer, @position.leaf) or length <= it.left
  }

  claim @is_lawful(chart)
  claim identical(self, Call { ..old self, position: @position, now: @now })
  claim @now == old @now + length and @position == (old @position).later(length)

  @position = @position.later(length)
  @now += length
}

fn Call.send(edit self, chart: Chart, event: Str, ran_out: Timer?) {
  proved require @is_lawful(chart)
  proved require timer_laws.may_send(chart, @opening, @steps, @now, event, ran_out)
  claim @is_lawful(chart) and @now == old @now and @cut_short == old @cut_short
  claim @steps
    == old @steps + [
      TimedStep { step: call.step(chart, old @position.leaf, event), time: @now, timer: ran_out },
    ]

  step = call.step(chart, @position.leaf, event)
  @position = @position.after(chart, step.move, ran_out)
  @steps.push(TimedStep { step, time: @now, timer: ran_out })
}
