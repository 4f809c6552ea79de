// Generated charts, for the tests that have to hold of any chart.
import random
import ./drafts { MeantChart, MeantRule, MeantState }

pub type Signal = answer | flash | clear
pub data Wish { signal: Signal, target: u8? }

// One state. It goes inside the state before it, less `climb` levels.
pub data Sketch { climb: u8, wishes: List<Wish> } where wishes.size <= 4
pub type Sketches = List<Sketch> where 1 <= it.size <= 9

pub fn depths_of(sketches: [Sketch]) -> List<Int> {
  var depths = List<Int>()
  for sketch in sketches {
    depths.push(max(0, (depths.last() else -1) + 1 - sketch.climb % 4))
  }

  depths
}

// State number 3 is called S3.
pub fn text_of(sketches: [Sketch]) -> Text {
  var text = "events answer, flash, clear\n"
  for state, depth in depths_of(sketches) {
    margin = "  ".repeat(depth)
    text += "{margin}state S{state}\n"
    for wish in sketches[state].wishes {
      effect = if wish.target is some(target) { "-> S{target % sketches.size}" } else { "/ beep" }
      text += "{margin}  on {wish.signal.name} {effect}\n"
    }
  }

  text
}

// What `text_of` means these to say.
pub fn meant_by(sketches: [Sketch]) -> MeantChart {
  depths = depths_of(sketches)
  var states = List<MeantState>()
  for state, sketch in sketches {
    parent = depths[..state].find_last_where(depth => depth < depths[state]).map(it => Int(it))
    rules = sketch.wishes.map(wish => match wish.target {
      some(target) => MeantRule {
        event: wish.signal.name,
        outcome: :goes_to(target % sketches.size),
      }
      none => MeantRule { event: wish.signal.name, outcome: :stays, actions: ["beep"] }
    })

    states.push(MeantState { name: "s{state}", parent, rules })
  }

  MeantChart { states, listed_events: Signal.all.map(signal => Text(signal.name)) }
}

// A chart in which each state has two or three transitions, mostly to the states beside it.
pub fn busy_sketches(seed: u64) -> List<Sketch> {
  var dice = random.new(seed), sketches = List<Sketch>()
  for state in 0..4 + dice.below(6) {
    var wishes = List<Wish>()
    for _ in 0..2 + dice.below(2) {
      target = max(0, state - 1) + dice.below(3)
      wishes.push(Wish { signal: Signal.all[dice.below(Signal.all.size)], target: u8(target) })
    }

    sketches.push(Sketch { climb: u8(dice.below(3)), wishes })
  }

  sketches
}
