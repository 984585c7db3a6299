test micros_of {
  "0"                            => 0
  "90"                           => 90_000_000
  "90s"                          => 90_000_000
  "0.000001"                     => 1
  "22m"                          => 1_320_000_000
  "1.5h"                         => 5_400_000_000
  "0.000001d"                    => 86_400
  "0000000000000000000000007.50" => 7_500_000
  "9223372036854.775807"         => Int.max_value()
  "106751991.167300d"            => 9_223_372_036_854_720_000
}

test "a malformed time is refused" {
  expect micros_of(each("", "s", ".", ".5", "5.", "5.s", "1.2.3", "0.0000001", "1.0000000")) is none
  expect micros_of(each("-1", "+1", "1.-5", "1.+5", " 1", "1 ", "1 s", "1_000", "1,5")) is none
  expect micros_of(each("1e3", "0x10", "1ms", "1H", "1w", "1h30m", "1µ", "١")) is none
}

test "a time of 2^63 microseconds or more is refused" {
  expect micros_of(each("9223372036854.775808", "106751991.167301d", "9223372036854d")) is none
  expect micros_of(each("18446744073709.551616", "9".repeat(50))) is none
}

test "every time that's printed can be typed" (time: Time) {
  expect micros_of(units.seconds(time)) == time
}
