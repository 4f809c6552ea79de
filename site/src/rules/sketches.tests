// Generated charts, for the tests that have to hold of any chart.
pub type Signal = answer | flash | clear
pub data Wish { signal: Signal, target: u8? }

// One state. It goes inside the state before it, less `climb` levels.
pub data Sketch { climb: u8, wishes: List<Wish> } where wishes.size <= 4
pub type Sketches = List<Sketch> where 1 <= it.size <= 9

pub fn depths_of(sketches: [Sketch]) -> List<Int> {
  var depths = List<Int>()
  for sketch in sketches {
    depths.push(max(0, (depths.last() else -1) + 1 - sketch.climb % 4))
  }

  depths
}

// State number 3 is called S3.
pub fn text_of(sketches: [Sketch]) -> Text {
  var text = "events answer, flash, clear\n"
  for state, depth in depths_of(sketches) {
    margin = "  ".repeat(depth)
    text += "{margin}state S{state}\n"
    for wish in sketches[state].wishes {
      effect = if wish.target is some(target) { "-> S{target % sketches.size}" } else { "/ beep" }
      text += "{margin}  on {wish.signal.name} {effect}\n"
    }
  }

  text
}
