// Where one version of the text differs from the next, which Undo needs to know.

// The start of `after`, up to the end of the last place where it differs from `before`.
pub fn through_change(before: Str, after: Str) -> Text {
  after.first_bytes(after.size - shared_end(before, after))
}

// Whether the change took out more than one letter, as typing over a selection does.
pub fn overwrites(before: Str, after: Str) -> Bool {
  var start = 0
  while start < min(before.size, after.size) and before[start] == after[start] { start += 1 }
  end = before.size - shared_end(before.bytes[start..], after.bytes[start..])
  before.bytes[start..end].utf8_lossy().char_count() > 1
}

// How many bytes the two have in common at their ends.
fn shared_end(before: [u8], after: [u8]) -> Int {
  var shared = 0
  while shared < min(before.size, after.size)
      and before[before.size - 1 - shared] == after[after.size - 1 - shared] {
    shared += 1
  }

  shared
}
