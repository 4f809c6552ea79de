import ../rules/reader

fn words(text: Str, state: Size) -> List<Text> {
  card_for(reader.read(text).chart, state).rows.map(row => row.label + row.detail)
}

test "a card lists a state's actions and then its transitions" {
  expect words("state A\n  after 3s -> A / beep\n  exit b\n  entry a; c", 0)
    == ["entry / a; c", "exit / b", "after 3s / beep"]
  expect words("state A\n  after 32s Timer B -> A", 0) == ["after 32s Timer B"]
}

test "an ignored event is only shown if it overrides or conflicts" {
  expect words("state A\n  on x -> A\n  state B\n    ignore x, y, z\n    on z -> A", 1)
    == ["x ignored", "z ignored", "z"]
}

test "long text is cut between letters" {
  expect shorten("é".repeat(26)) == "é".repeat(26)
  expect shorten("é".repeat(27)) == "é".repeat(25) + "…"
}
