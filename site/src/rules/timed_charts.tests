// Generated charts that are full of short timers, which share names and often tie.
import random
import ./clock { Click }
import ./drafts { MeantChart, MeantRule, MeantState, Outcome }

pub const timed_events: List<Text> = ["go", "back", "guard", "retry", "timeout"]

pub data TimedChart { text: Text, meant: MeantChart }

// State number 3 is called S3.
pub fn timed_chart(
  seed: u64,
  has_mistakes: Bool = true,
  says_anything_else: Bool = false,
) -> TimedChart {
  var dice = random.new(seed), lines: List<Text> = ["events {timed_events.join(", ")}"]
  var states = List<MeantState>(), open = List<Int>()
  count = 2 + dice.below(6)
  for state in 0..count {
    open.truncate(max(0, open.size - dice.below(3)))
    margin = "  ".repeat(open.size)
    lines.push("{margin}state S{state}")
    var meant = MeantState { name: "s{state}", parent: open.last(), line: lines.size }
    for _ in 0..2 + dice.below(4) {
      var rule = MeantRule { ..new_rule(edit dice, count, has_mistakes), line: lines.size + 1 }
      if says_anything_else and rule.written_length is none and dice.below(3) == 0 {
        rule.event = "anything else"
      }

      if meant.rules.any(it => it.event == rule.event) and dice.below(4) > 0 { continue }
      lines.push("{margin}  {line_of(rule)}")
      meant.rules.push(rule)
    }

    states.push(meant)
    open.push(state)
  }

  TimedChart { text: lines.join("\n"), meant: MeantChart { states, listed_events: timed_events } }
}

pub fn clicks_of(seed: u64, count: Size) -> List<Click> {
  var dice = random.stream(seed, 1), clicks = List<Click>()
  for _ in 0..count {
    clicks.push(match dice.below(5) {
      0 | 1 => :wait(500 * dice.below(12))
      2 => :timer(timed_events[2 + dice.below(3)])
      else => :event(timed_events[dice.below(2)])
    })
  }

  clicks
}

fn new_rule(edit dice: random.Rng, count: Int, has_mistakes: Bool) -> MeantRule {
  number = dice.below(timed_events.size)
  is_after = number >= 2 and dice.below(4) > 0
  lengths: List<Text> = ["0s", "500ms", "1s", "1s", "1s", "1s", "2s", "2s", "1s 1000ms", "5s"]
  outcome: Outcome = match dice.below(10) {
    0 if has_mistakes => :mistaken
    1..=3 => :stays
    else => :goes_to(dice.below(count))
  }

  is_ignore = outcome == :stays and not is_after and dice.below(2) == 0
  MeantRule {
    event: timed_events[number],
    outcome,
    actions: if is_ignore { [] } else { ["act {dice.below(1000)}"] },
    written_length: if is_after { lengths[dice.below(lengths.size)] } else { none },
  }
}

fn line_of(rule: MeantRule) -> Text {
  action = rule.actions.first() else return "ignore {rule.event}"
  opening = if rule.written_length is some(written_length) {
    "after {written_length}"
  } else {
    "on"
  }

  target = match rule.outcome {
    :goes_to(state) => " -> S{state}"
    :stays => ""
    :mistaken => " -> Typo"
  }

  "{opening} {rule.event}{target} / {action}"
}
