import ./lengths
import ./reader
import ./timed_charts { clicks_of, timed_chart }

fn after(text: Str, clicks: [Click]) -> Call {
  replay(reader.read(text).chart, clicks) else panic("the chart has a state")
}

// Each step's event and time, and then the clock.
fn times(text: Str, clicks: [Click]) -> List<Text> {
  walked = after(text, clicks)
  walked.steps.map(it => "{it.step.event} {lengths.write(it.time)}") + [lengths.write(walked.now)]
}

test "a timer runs out once for each entry, and not at all after the exit" {
  text = "state A\n  after 4s retry / resend\n  on go -> B\nstate B\n  on go -> A"
  expect times(text, [:wait(3999)]) == ["3.999s"]
  expect times(text, [:wait(4000), :wait(60_000)]) == ["retry 4s", "1min 4s"]
  expect times(text, [:wait(3000), :event("go"), :wait(3000), :event("go"), :wait(9000)])
    == ["go 3s", "go 6s", "retry 10s", "15s"]
}

test "ties go to the innermost state, and then to the earlier line" {
  text = "state A\n  after 1s z / log\n  state B\n    after 1s y / log\n    after 1s x / log\n  after 1s w / log"
  expect times(text, [:wait(1000)]) == ["y 1s", "x 1s", "z 1s", "w 1s", "1s"]
  expect times(text, [:timer("x")]) == ["y 1s", "x 1s", "1s"]
}

test "timers that were overridden until they had no time left are tied, however long ago" {
  text = """
    state A
      after 2s late / log
      after 1s early / log
      state B
        after 9s late -> C
        after 9s early -> C
      state C
        after 0s inner / log
    """
  expect times(text, [:wait(9000)]) == ["late 9s", "inner 9s", "late 9s", "early 9s", "9s"]
}

test "a line that has run out, or has a mistake or a conflict, still overrides" {
  text = "state A\n  after 2s T -> A\n  state B\n    "
  expect times(text + "after 1s T / log", [:wait(5000)]) == ["T 1s", "5s"]
  line = each("after 1s T -> Typo", "after soon T -> A", "after 1s T -> A\n    ignore T")
  expect times(text + line, [:timer("T"), :wait(5000)]) == ["5s"]
}

test "an inner “on” or “ignore” line changes what a timer does, but not when" {
  line = each("on T / log", "ignore T", "on T -> Typo", "on T -> C\n    on T -> B")
  walked = after("state A\n  after 2s T -> C\n  state B\n    {line}\nstate C", [:wait(9000)])
  expect walked.steps.map(it => (it.time, it.step.reaction.owner(), it.step.move.to))
    == [(2000, 1, 1)]
}

test "a click on a timer stops waiting once it's overridden, or is started afresh" {
  text = "state A\n  after 9s T -> A\n  state B\n    after 1s -> C\n  state C\n    after 2s T / log"
  expect times(text, [:timer("T")]) == ["timeout 1s", "1s"]
  expect times(text.replace("1s -> C", "0s -> A"), [:timer("T")]) == ["timeout 0s", "0s"]
}

test "any wait ends once 1,000 timers have run out, with the clock at the last" {
  text = "state A\n  after 1h slow -> A\n  state B\n    after 1s -> B"
  cut = after(text, [
    each(Click.wait(1_000_000), :wait(1_000_500), :wait(2_000_000), :timer("slow")),
  ])
  expect cut.steps.size == 1000 and cut.now == 1_000_000 and cut.cut_short == Set.of([999])
  whole = after(text, [:wait(999_999), :wait(999_000)])
  expect whole.steps.size == 1998 and whole.now == 1_998_999 and whole.cut_short.is_empty()
}

test "only running out sends a timer's event, whatever it was when it was clicked" {
  expect times("state A\n  after 2s x -> A", [:event("x")]) == ["x 2s", "2s"]
  expect times("state A\n  on x -> A", [:timer("x"), :event("timeout")]) == ["0s"]
  expect after("state A", [:event("x"), :wait(0), :timer("x")]).last_click == 1
}

test "an old click on an event that's no longer in the chart goes to “anything else”" {
  text = "{each("", "after 1s gone -> A")}\nstate A\n  on anything else -> B\nstate B"
  walked = after(text, [:event("gone")])
  expect walked.steps.map(it => it.step.event) == ["gone"] and walked.position.leaf == 1
}

test "short of the 1,000, one wait does what two do that add up to it" (
  seed: u64,
  first: u16,
  second: u16,
) {
  (text, before) = (timed_chart(seed).text, clicks_of(seed, 4))
  one = after(text, before + [:wait(Int(first) + second)])
  if one.cut_short.size > after(text, before).cut_short.size { return }
  two = after(text, before + [:wait(first), :wait(second)])
  expect one.steps == two.steps and one.position == two.position and one.now == two.now
}
