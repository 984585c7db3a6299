// A time as it's typed on the command line, such as 90 or 1.5h.
import ./clocks { Time }
import ./units

pub data TypedTime { micros: Time }

const places = 6

table seconds_in(unit: u8) -> Int? {
  's'  => 1
  'm'  => 60
  'h'  => 3600
  'd'  => 86_400
  else => none
}

// This is none if the text is malformed, or is 2^63 microseconds or more.
fn micros_of(text: Str) -> Time? {
  unit = seconds_in(try text.bytes.last())
  number = if unit is none { text } else { text[..text.size - 1] }
  (whole, after_point) = number.cut('.')
  fraction = after_point else "0"
  if whole.is_empty() or not (1 <= fraction.size <= places) { return none }

  millionths = try "{whole}{fraction.pad_end(places, '0')}".parse_digits(10)
  Time.of(i128(millionths) * (unit else 1))
}

pub TypedTime is Shown {
  fn text(self) -> Text { units.seconds(@micros) }
}

pub TypedTime is FromText {
  misfit = "must be a time such as 90, 0.000250s, 22m, 1.5h or 2d, and under 2^63 microseconds"
  fn read(text: Str) -> TypedTime? { TypedTime { micros: try micros_of(text) } }
}
