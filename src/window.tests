fn against_10_to_20(from: Time, until: Time) -> (Bool, Time) {
  window = Window { from: 10, to: 20 }
  (window.meets(from, until), window.overlap(from, until))
}

test against_10_to_20 {
  9, 9   => (false, 0)
  5, 10  => (false, 0)
  5, 11  => (true, 1)
  10, 10 => (true, 0)
  5, 25  => (true, 10)
  19, 25 => (true, 1)
  20, 20 => (false, 0)
  20, 25 => (false, 0)
}

test "only a window with no limit has the last time that can be counted" {
  last = Int.max_value()
  expect Window {}.has(last) and not Window { to: last }.has(last)
}
