// Where a call rests, and the time left on its timers. That's all that decides what it can do next.
must not panic

import ./call { Move }
import ./chart { Chart }
import ./lengths { Length }
import ./timers { Timer, is_outranked, is_sound, wins_tie }

// A timer that's overridden stays here, and counts down as far as 0.
pub data Running { timer: Timer, left: Length }

pub data Position { leaf: Size, running: List<Running> = [] }

// Where a move leaves the call. `ran_out` is the timer that sent the event, if one did.
pub fn Position.after(self, chart: Chart, move: Move, ran_out: Timer? = none) -> Position {
  proved require move.is_within(chart)
  claim result.leaf == move.to
  claim every it: Running {
    is_kept = @running.has(it) and it.timer != ran_out and not move.exits.has(it.timer.state)
    is_new = move.entries.has(it.timer.state) and is_sound(chart, it.timer)
    result.running.has(it) == (is_kept or (is_new and it.left == it.timer.length))
  }

  kept = @running.filter(it => it.timer != ran_out and not move.exits.has(it.timer.state))
  started =
    timers.started_by(chart, move.entries).map(timer => Running { timer, left: timer.length })
  Position { leaf: move.to, running: kept + started }
}

pub fn Position.later(self, elapsed: Length) -> Position {
  running = @running.map(it => Running { timer: it.timer, left: max(0, it.left - elapsed) })
  Position { leaf: @leaf, running }
}

// The timer of this name that could run out here, if one is running.
pub fn Position.timer_named(self, chart: Chart, name: Str) -> Running? {
  @running.first_where(it => it.timer.name == name and not it.timer.is_overridden(chart, @leaf))
}

// Ties go to the innermost state, and then to the earlier line.
pub fn Position.next_due(self, chart: Chart) -> Running? {
  claim (result is none) == every it in @running { is_outranked(chart, it.timer, @leaf) }
  claim if result is some(next) {
    @running.has(next) and not is_outranked(chart, next.timer, @leaf) and every other in @running {
      is_outranked(chart, other.timer, @leaf)
        or next.left < other.left
        or (next.left == other.left and wins_tie(next.timer, other.timer))
    }
  }

  candidates = @running.filter(it => not it.timer.is_overridden(chart, @leaf))
  candidates.min_by(it => (it.left, -Int(it.timer.state), it.timer.place))
}
