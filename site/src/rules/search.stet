// The fewest clicks that take a call to a state, with its timers as they really run.
must not panic

import ./call { Step }
import ./chart { Chart }
import ./clock { Click }
import ./position { Position, Running }
import ./reach { Reach }

// A few timers of unlike lengths can be at more points between them than there's time to try.
pub const most_positions = 20_000

// `no_route` would hold whatever the timers' lengths were, and `not_in_time` is down to them.
pub type NoWay = no_route | not_in_time | gave_up

// `way` is such as "from Idle to Held".
pub fn NoWay.reason(self, way: Str) -> Text {
  match self {
    :no_route => "No events lead {way}."
    :not_in_time => "No way was found {way}, with the timers as they are."
    :gave_up =>
      "No way was found {way}. The search gave up after {most_positions.with_commas()} positions."
  }
}

// `last` is the number of the visit before this one, and the click that led from there.
data Visit { position: Position, last: (Size, Click)? }

// Each click is on an event, or on the next timer due.
pub fn fewest_clicks(
  chart: Chart,
  from: Position,
  state: Size,
  limit: Size = most_positions,
) -> List<Click> {
  if chart.nesting.holds(state, from.leaf) { return [] }
  var visits: List<Visit> = [Visit { position: from, last: none }], next: Size = 0
  var seen = Set.of([from]), moves = Map<Size, List<Step>>()
  while next < visits.size and visits.size < limit {
    invariant looks_back(visits)
    invariant every _, steps in moves { steps.all(it => it.move.is_within(chart)) }

    here = visits[next].position
    steps = moves.get(here.leaf) else moving_steps(chart, here.leaf)
    moves[here.leaf] = steps
    for (click, there) in choices(chart, here, steps) {
      if chart.nesting.holds(state, there.leaf) { return clicks_to(visits, next) + [click] }
      if seen.has(there) { continue }
      seen.add(there)
      visits.push(Visit { position: there, last: (next, click) })
    }

    next += 1
  }

  if not Reach.starting_at(chart, from.leaf).gets_into(chart.nesting, state) { fail NoWay.no_route }
  fail if next < visits.size { NoWay.gave_up } else { NoWay.not_in_time }
}

// Each click that's worth making here, and where it leads.
fn choices(chart: Chart, here: Position, steps: [Step]) -> List<(Click, Position)> {
  proved require steps.all(it => it.move.is_within(chart))

  var found = List<(Click, Position)>()
  for step in steps {
    found.push((:event(step.event), here.after(chart, step.move)))
  }

  if here.next_due(chart) is some(Running { timer, left }) {
    move = call.step(chart, here.leaf, timer.name).move
    found.push((:timer(timer.name), here.later(left).after(chart, move, ran_out: timer)))
  }

  found
}

// An event that enters no state changes no timer either, so it's never worth a click.
fn moving_steps(chart: Chart, leaf: Size) -> List<Step> {
  claim result.all(it => it.move.is_within(chart))

  events = chart.events.filter(event => not chart.is_timer(event))
  events.map(event => call.step(chart, leaf, event)).filter(it => not it.move.entries.is_empty())
}

spec fn looks_back(visits: [Visit]) -> Bool {
  every at, visit in visits {
    if visit.last is some((before, _)) { before < at }
  }
}

fn clicks_to(visits: [Visit], last: Size) -> List<Click> {
  proved require looks_back(visits) and last < visits.size

  var clicks = List<Click>(), at = last
  while visits[at].last is some((before, click)) {
    clicks.push(click)
    at = before
  }

  clicks.reversed()
}
