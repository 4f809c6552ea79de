import ../rules/gaps
import ../rules/problems
import ../rules/reader

fn problems_and_gaps(example: Example) -> (Int, Int) {
  reading = reader.read(example.source)
  (problems.find(reading).size, gaps.count(reading.chart))
}

test "each example has only the faults that its comment owns up to" {
  expect Example.all.map(problems_and_gaps) == [(1, 6), (0, 0), (0, 1), (0, 2)]
}

test "the SIP caller's last two columns are its timers" {
  expect reader.read(Example.sip.source).chart.events is [.., "Timer B", "timeout"]
}
