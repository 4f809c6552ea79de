// Lengths of time, and times on a call's clock. Both are whole milliseconds, so sums are exact.
must not panic

const second = 1000
const minute = 60 * second
const hour = 60 * minute
pub const longest = 1000 * hour

pub type Length = Int where 0 <= it <= longest

// How long a call has lasted. There's no limit on the number of waits, and this has room for them.
pub type Time = i128 where it >= 0

// No list has room for enough clicks to get a call past this time.
pub const latest: Time = (1 << 56) * longest

pub type BadLength = unreadable | out_of_order | too_fine | too_long

const number_bytes = ascii_set("0123456789.")
const zero = ascii_set("0")

// Seven decimals of an hour can still be whole milliseconds, as 0.0000025h is, but eight can't.
const most_decimals = 7

// A number and its unit, such as "1.5min". `whole` and `decimals` are the digits round the point.
data Part { whole: Str, decimals: Str, unit: Unit }

// Reads a length such as "1.5min" or "1min 30s".
pub fn parse(text: Str) -> Length {
  var total: Length = 0, last_unit: Unit? = none
  for word in text.split(' ') {
    part = part_of(word) else fail BadLength.unreadable
    if last_unit is some(last) and part.unit >= last { fail BadLength.out_of_order }
    total = Length.of(total + part.length()) else fail BadLength.too_long
    last_unit = part.unit
  }

  total
}

// Whether a word is a number with a unit, even one that's too fine or too long.
pub fn is_part(word: Str) -> Bool { part_of(word) is not none }

fn part_of(word: Str) -> Part? {
  number = word.first_bytes(word.bytes.skip(0, number_bytes))
  unit = try unit_named(word.strip_prefix(number) else "")
  (whole, after_point) = number.cut('.')
  decimals = after_point else ""
  if number is "" | "." or decimals.has('.') { return none }
  Part { whole, decimals, unit }
}

fn Part.length(self) -> Length {
  decimals = @decimals.trim_end_chars(zero)
  if decimals.size > most_decimals { fail BadLength.too_fine }
  ten_millionths =
    u32.of(value_of(decimals.pad_end(most_decimals, '0'))) else fail BadLength.too_fine
  if Int(ten_millionths) * @unit % 10_000_000 != 0 { fail BadLength.too_fine }
  count = Length.of(value_of(@whole)) else fail BadLength.too_long
  Length.of(count * @unit + Int(ten_millionths) * @unit / 10_000_000) else fail BadLength.too_long
}

fn value_of(digits: Str) -> Int {
  if digits.is_empty() { return 0 }
  digits.bytes.parse_digits(10) else fail BadLength.too_long
}

type Unit = Int where 1 <= it <= hour

table unit_named(name: Str) -> Unit? {
  "ms"         => 1
  "s"          => second
  "m" or "min" => minute
  "h"          => hour
  else         => none
}

// `subject` is what needs the length, such as "the wait".
pub fn BadLength.reason(self, subject: Str) -> Text {
  match self {
    :unreadable => "Give {subject} a length, such as 30s, 500ms or 2min."
    :out_of_order =>
      "A length's units have to go from largest to smallest, each once, as in 1min 30s."
    :too_fine => "A length has to be a whole number of milliseconds."
    :too_long => "A length can't be more than 1000h."
  }
}

// Writes a time such as "1h 2min 4.5s", without the parts that are zero.
pub fn write(time: Time) -> Text {
  (hours, minutes, rest) = (time / hour, time % hour / minute, Int(time % minute))
  var parts = List<Text>()
  if hours > 0 { parts.push("{hours}h") }
  if minutes > 0 { parts.push("{minutes}min") }
  if rest > 0 or time == 0 {
    seconds = "{rest / second}.{(rest % second).zero_pad(3)}"
    parts.push("{seconds.without_trailing_zeros()}s")
  }

  parts.join(" ")
}
