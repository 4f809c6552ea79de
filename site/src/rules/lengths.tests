test "a length is read exactly, in any unit" {
  expect parse(each("90000ms", "90s", "1.5m", "1.5min", "0.025h", "090.000s", "90.s")) == 90_000
  expect parse(each(".1s", "0.1s")) == 100 and parse("1.001s") == 1001 and parse("0s") == 0
  expect parse("0.0000025h") == 9 and parse("0.00005min") == 3
  expect parse("{"0".repeat(40)}1.{"0".repeat(40)}s") == 1000
  expect parse(each("1000h", "60000min", "3600000000ms")) == 3_600_000_000
}

test "a length's parts add up" {
  expect parse(each("1min 30s", "1m 30000ms", "0h 0.5min 60s", "0.0125h 0.5m 14s 1000ms")) == 90_000
  expect parse(each("999h 59min 59s 1000ms", "1000h 0ms")) == 3_600_000_000
}

test "anything else is refused, with the reason" {
  expect parse(each("30s 1min", "1min 1m", "1s 1s", "1h 1s 1min")) fails BadLength.out_of_order
  expect parse("1min 0.5ms") fails BadLength.too_fine
  expect parse(each("1000h 1ms", "999h 61min")) fails BadLength.too_long
  expect parse(
    each("", "soon", "-1s", "+1s", "30", "s", ".s", "1.2.3s", "30 s", "1e3s", "1min5s", "1min 5")
  ) fails BadLength.unreadable
  expect parse(
    each("0.5ms", "1.0005s", "0.0000001h", "0.00000025h", "1.{"0".repeat(40)}1s")
  ) fails BadLength.too_fine
  expect parse(
    each("1001h", "3600000001ms", "1000.0000025h", "{"9".repeat(each(18, 40))}h")
  ) fails BadLength.too_long
}

test "a time is written without the parts that are zero" {
  expect write(3_724_500) == "1h 2min 4.5s" and write(3_660_000) == "1h 1min"
  expect write(3_600_001) == "1h 0.001s" and write(130_000) == "2min 10s"
  expect write(0) == "0s" and write(50) == "0.05s" and write(7_200_000_000) == "2000h"
}

test "the parts of a written time add up to it" (time: Length) {
  expect write(time).words().list().sum(part => parse(part)) == time
}

test "any time up to 1000h that's written can be read back" (time: Length) {
  expect parse(write(time)) == time
}
