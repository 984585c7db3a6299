import ./samples
import ./trace { Overflow }

fn Clocks.time_after(edit self, ticks: Number, change: Change) -> Time {
  @place(Record { offset: 0, ticks, change }).until
}

test "the slow clock counts until the processor wakes, and the fast one until it rests" {
  var clocks = Clocks(samples.header())
  expect clocks.time_after(32_768, :level(1, 1)) == 1_000_000
  expect clocks.time_after(16_384, :level(0, 2)) == 1_500_000
  expect clocks.time_after(30, :level(1, 0)) == 1_500_010
  expect clocks.time_after(3, :level(0, 0)) == 1_500_011
  expect clocks.time_after(1, :end) == 1_500_041
}

test "fractions of a microsecond aren't lost when the clocks change" {
  var clocks = Clocks(samples.header())
  for _ in 0..3 * 32_768 {
    _ = clocks.time_after(1, :level(0, 1))
    _ = clocks.time_after(1, :level(0, 0))
  }

  expect clocks.now == 3_000_000 + 32_768
}

test "an overflow lasts for both clocks' ticks, and says which clock comes next" {
  var clocks = Clocks(samples.header())
  change = Change.overflow(Overflow {
    fast_ticks: 300,
    slow_ticks: 32_768,
    dropped: 1,
    levels: 2,
    kept: 0,
  })

  expect clocks.place(Record { offset: 0, ticks: 16_384, change })
    == Event { at: 500_000, until: 1_500_100, change }
  expect clocks.time_after(3, :tick) == 1_500_101
}

test "a time that can't be counted is refused" {
  var clocks = Clocks(samples.header())
  expect clocks.time_after(Int.max_value(), :tick) fails TooLong {}
  _ = clocks.time_after(0, :level(0, 1))
  _ = clocks.time_after(Int.max_value(), :tick)
  expect clocks.time_after(1, :tick) fails TooLong {}
}

test "the slow clock's ticks can run out before the time does" {
  var clocks = Clocks(Header { ..samples.header(), slow_hz: 2_000_000 })
  expect clocks.time_after(Int.max_value(), :tick) == Int.max_value() / 2
  expect clocks.time_after(1, :tick) fails TooLong {}
}
