// The fewest clicks that take a call to a state, with its timers as they really run.
must not panic

import ./call { Step }
import ./chart { Chart }
import ./clock { Click }
import ./lengths { Time }
import ./position { Position, TimedStep }
import ./routes

// A few timers of unlike lengths can be at more points between them than there's time to try.
pub const most_positions = 20_000

// `no_route` would hold whatever the timers' lengths were, and `not_in_time` is down to them.
pub type NoWay = no_route | not_in_time | gave_up

// `way` is such as "from Idle to Held".
pub fn NoWay.reason(self, way: Str) -> Text {
  match self {
    :no_route => "No events lead {way}."
    :not_in_time => "No way was found {way}, with the timers as they are."
    :gave_up =>
      "No way was found {way}. The search gave up after {most_positions.with_commas()} positions."
  }
}

// `last` is the number of the visit before this one, and the click that led from there.
data Visit { position: Position, last: (Size, Click)? }

// Each click is on an event, or on the next timer due.
pub fn fewest_clicks(
  chart: Chart,
  from: Position,
  state: Size,
  limit: Size = most_positions,
) -> List<Click> {
  if chart.nesting.holds(state, from.leaf) { return [] }
  var visits: List<Visit> = [Visit { position: from, last: none }], next: Size = 0
  var seen = Set.of([outlook(from)]), moves = Map<Size, List<Step>>()
  while next < visits.size and visits.size < limit {
    here = visits[next].position
    if not moves.has(here.leaf) { moves[here.leaf] = moving_steps(chart, here.leaf) }
    var choices = moves[here.leaf].map(step => TimedStep { step, time: here.now })
    if here.timer_step(chart) is some(taken) { choices.push(taken) }
    for taken in choices {
      there = here.after(chart, taken)
      click: Click = if taken.timer is none {
        :event(taken.step.event)
      } else {
        :timer(taken.step.event)
      }

      if chart.nesting.holds(state, there.leaf) { return clicks_to(visits, next) + [click] }
      if seen.has(outlook(there)) { continue }
      seen.add(outlook(there))
      visits.push(Visit { position: there, last: (next, click) })
    }

    next += 1
  }

  if not routes.from_state(chart, from.leaf).gets_into(chart.nesting, state) { fail NoWay.no_route }
  fail if next < visits.size { NoWay.gave_up } else { NoWay.not_in_time }
}

// Two positions with the same leaf, and the same time left on each line's timer, go on alike.
fn outlook(position: Position) -> (Size, List<(Size, Time)>) {
  (position.leaf, position.running.map(it => (it.timer.line, position.time_left(it))))
}

// An event that enters no state changes no timer either, so it's never worth a click.
fn moving_steps(chart: Chart, leaf: Size) -> List<Step> {
  events = chart.events.filter(event => not chart.is_timer(event))
  events.map(event => call.step(chart, leaf, event)).filter(it => not it.move.entries.is_empty())
}

fn clicks_to(visits: [Visit], last: Size) -> List<Click> {
  var clicks = List<Click>(), at = last
  while visits[at].last is some((before, click)) {
    clicks.push(click)
    at = before
  }

  clicks.reversed()
}
