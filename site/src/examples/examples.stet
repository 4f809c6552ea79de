// Charts to start from.
pub const subscriber_line: Str = embed "subscriber-line.txt"
