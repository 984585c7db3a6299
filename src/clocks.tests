import ./samples
import ./trace { Overflow }

fn Clocks.time_after(edit self, ticks: Number, change: Change) -> Time {
  @place(Record { offset: 0, ticks, change }).until
}

test "the slow clock counts until the processor wakes, and the fast one until it rests" {
  var clocks = Clocks(samples.header())
  expect clocks.time_after(32_768, :level(1, 1)) == 1_000_000
  expect clocks.time_after(16_384, :level(0, 2)) == 1_500_000
  expect clocks.time_after(30, :level(1, 0)) == 1_500_010
  expect clocks.time_after(3, :level(0, 0)) == 1_500_011
  expect clocks.time_after(1, :end) == 1_500_041
}

test "fractions of a microsecond aren't lost when the clocks change" {
  var clocks = Clocks(samples.header())
  for _ in 0..3 * 32_768 {
    _ = clocks.time_after(1, :level(0, 1))
    _ = clocks.time_after(1, :level(0, 0))
  }

  expect clocks.now == 3_000_000 + 32_768
}

test "an overflow lasts for both clocks' ticks, and says which clock comes next" {
  var clocks = Clocks(samples.header())
  change = Change.overflow(Overflow {
    fast_ticks: 300,
    slow_ticks: 32_768,
    dropped: 1,
    levels: 2,
    kept: 0,
  })

  expect clocks.place(Record { offset: 0, ticks: 16_384, change })
    == Event { at: 500_000, until: 1_500_100, asleep: 1_000_000, change }
  expect clocks.time_after(3, :tick) == 1_500_101
}

test "a time that can't be counted is refused" {
  var clocks = Clocks(samples.header())
  expect clocks.time_after(Int.max_value(), :tick) fails TooLong {}

  // Three of the fast clock's ticks make a microsecond.
  _ = clocks.time_after(0, :level(0, 1))
  for _ in 0..3 { _ = clocks.time_after(Int.max_value(), :tick) }
  expect clocks.time_after(2, :tick) == Int.max_value()
  expect clocks.time_after(1, :tick) fails TooLong {}
}

test "at the highest rates, either clock counts up to the last microsecond" {
  var clocks = Clocks(Header { ..samples.header(), fast_hz: 0xffff_ffff, slow_hz: 0xffff_ffff })
  _ = clocks.time_after(0, :level(0, each(0, 1)))

  // That microsecond ends at 2^63 * 4294.967295 ticks.
  for _ in 0..2 * 4294 { _ = clocks.time_after(1 << 62, :tick) }
  expect clocks.time_after(Int((i128(1) << 63) * 967_295 / 1_000_000), :tick) == Int.max_value()
  expect clocks.time_after(each(1, Int.max_value()), :tick) fails TooLong {}
}
