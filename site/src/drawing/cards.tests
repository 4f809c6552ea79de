import ../rules/reader

fn words(text: Str, state: Size) -> List<Text> {
  card_for(reader.read(text).chart, state, :page).rows.map(row => row.label + row.detail)
}

test "a card lists a state's actions and then its transitions" {
  expect words("state A\n  after 3s -> A / beep\n  exit b\n  entry a; c", 0)
    == ["entry / a; c", "exit / b", "after 3s / beep"]
  expect words("state A\n  after 32s Timer B -> A", 0) == ["after 32s Timer B"]
}

test "an ignored event is only shown if it overrides or conflicts" {
  expect words("state A\n  on x -> A\n  state B\n    ignore x, y, z\n    on z -> A", 1)
    == ["x ignored", "z ignored", "z"]
}

test "“anything else” has one row, however many events it takes" {
  expect words("events x, y\nstate A\n  on Anything Else -> A / alarm", 0)
    == ["anything else / alarm"]
}

fn inner_words(parent_line: Str, inner_lines: Str) -> List<Text> {
  words("state A\n  {parent_line}\n  state B\n    {inner_lines}", 1)
}

test "ignoring anything else is only shown if it overrides or conflicts" {
  (line, row) = ("ignore anything else", "anything else ignored")
  expect inner_words(each("on x -> A", "on anything else / log"), line) == [row]
  expect inner_words(each("events x", "after 1s T1 -> A"), line).is_empty()
  expect inner_words("on x -> A", "{line}\n    on x -> B") == ["x"]
  expect inner_words("", "{line}\n    {line}") == [row, row]
}

test "an ignored event is shown if it overrides a parent's “anything else”, which no timer does" {
  expect inner_words("on anything else -> A", "ignore x, timeout") == ["x ignored"]
  expect inner_words("", "ignore x\n    on anything else -> A") == ["anything else"]
}

test "long text is cut between letters" {
  expect shorten("é".repeat(26), 26) == "é".repeat(26)
  expect shorten("é".repeat(27), 26) == "é".repeat(25) + "…"
}

test "past 200 characters, a name or a row's actions are cut in the file too" {
  (long, cut) = ("é".repeat(201), "é".repeat(199) + "…")
  chart = reader.read("state {long}\n  after 1s {long} / {long}").chart
  expect card_for(chart, 0, each(Medium.page, Medium.file)).title == cut
  expect card_for(chart, 0, :file).rows.map(row => row.label + row.detail)
    == ["after 1s {cut} / {cut}"]
}
