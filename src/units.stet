// Writes amounts for people to read.
import ./clocks { Time }

pub fn seconds(time: Time) -> Text { "{time / 1_000_000}.{(time % 1_000_000).zero_pad(6)}" }

test seconds {
  0          => "0.000000"
  61_000_030 => "61.000030"
}
