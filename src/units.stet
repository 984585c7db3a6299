// Writes amounts for people to read.
import ./clocks { Time }
import ./ledger { Charge }

const picocoulombs_per_microamp_hour = 3_600_000_000

pub fn seconds(time: Time) -> Text { with_places(time, 6) }

pub fn picocoulombs(charge: Charge) -> Text { "{charge}".with_commas() }

pub fn milliamp_hours(charge: Charge) -> Text {
  with_places(nearest(charge, picocoulombs_per_microamp_hour), 3)
}

pub fn average_microamps(charge: Charge, time: Time) -> Text {
  with_places(nearest(1000 * charge, time), 3)
}

pub fn percent(part: Charge, total: Charge) -> Text {
  if total == 0 { "-" } else { "{with_places(nearest(1000 * part, total), 1)}%" }
}

// Divides, and rounds a half up.
fn nearest(amount: i128, divisor: i128) -> i128 { (2 * amount + divisor) / (2 * divisor) }

// Writes a count of tenths, hundredths or smaller parts as a decimal.
fn with_places(parts: i128, places: Size) -> Text {
  digits = "{parts}".pad_start(places + 1, '0')
  "{digits[..digits.size - places]}.{digits[digits.size - places..]}"
}

test seconds {
  0          => "0.000000"
  61_000_030 => "61.000030"
}

test picocoulombs {
  999                        => "999"
  i128(Int.max_value()) * 10 => "92,233,720,368,547,758,070"
}

test milliamp_hours {
  1_799_999_999      => "0.000"
  1_800_000_000      => "0.001"
  36_000_000_000_000 => "10.000"
}

test average_microamps {
  1, 2001 => "0.000"
  1, 2000 => "0.001"
  20, 3   => "6.667"
}

test percent {
  0, 0 => "-"
  2, 3 => "66.7%"
  5, 5 => "100.0%"
}
