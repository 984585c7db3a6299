// Joins the watch's two clocks into one time.
must not panic

import ./trace { Change, Header, Number, Rate, Record, level_set_by }

// Microseconds since the trace began.
pub type Time = Int where it >= 0

// A record with its time. Only an overflow lasts, so `until` is `at` for the other changes.
// `asleep` is how much of an overflow the watch slept through. It ran for the rest.
pub data Event { at: Time, until: Time, asleep: Time = 0, change: Change }
  where asleep <= until - at and (change is :overflow(_) or at == until)

// The trace has more microseconds than an Int can count, which only damage can give it.
pub data TooLong {}

const micros_per_second = 1_000_000

// A clock above 1 MHz can count more ticks than an Int holds.
type Ticks = i128 where it >= 0

// Whether `time` is the true time after these ticks, rounded down to a microsecond. Both sides are
// multiplied by the two rates, so that nothing is divided.
spec fn is_time_of(time: Int, fast: Int, fast_hz: Int, slow: Int, slow_hz: Int) -> Bool {
  time * fast_hz * slow_hz
    <= 1_000_000 * (fast * slow_hz + slow * fast_hz)
    < (time + 1) * fast_hz * slow_hz
}

// Whether the true time is 2^63 microseconds or more, which is over 292,000 years.
spec fn is_too_long(fast: Int, fast_hz: Int, slow: Int, slow_hz: Int) -> Bool {
  1_000_000 * (fast * slow_hz + slow * fast_hz) >= (1 << 63) * fast_hz * slow_hz
}

// The time always comes from the total ticks of each clock, so rounding never builds up.
pub type Clocks {
  fast_hz: Rate,
  slow_hz: Rate,
  fast_ticks: Ticks = 0,
  slow_ticks: Ticks = 0,
  is_running: Bool = false,
  pub readonly now: Time = 0,
}
  claim is_time_of(@now, @fast_ticks, @fast_hz, @slow_ticks, @slow_hz)

pub fn Clocks.new(header: Header) -> Clocks {
  claim result.fast_hz == header.fast_hz and result.slow_hz == header.slow_hz
  claim result.fast_ticks == 0 and result.slow_ticks == 0 and not result.is_running

  Clocks { fast_hz: header.fast_hz, slow_hz: header.slow_hz }
}

fn Clocks.advance(edit self, fast: Number, slow: Number) {
  claim @now >= old @now
  claim fails == is_too_long(old @fast_ticks + fast, @fast_hz, old @slow_ticks + slow, @slow_hz)

  (fast_ticks, slow_ticks) = (@fast_ticks + fast, @slow_ticks + slow)
  ticks = fast_ticks * @slow_hz + slow_ticks * @fast_hz

  // A product that an i128 can't hold is too long at any rates.
  if ticks > i128.max_value() / micros_per_second { fail TooLong {} }
  @now = Time.of(ticks * micros_per_second / (i128(@fast_hz) * @slow_hz)) else fail TooLong {}
  @fast_ticks = fast_ticks
  @slow_ticks = slow_ticks
}

// Gives the next record its time.
pub fn Clocks.place(edit self, record: Record) -> Event {
  claim if succeeds { result.at >= old @now and result.until == @now }
  claim if succeeds { result.change == record.change }

  // The record's ticks count before the event, and an overflow's own ticks count within it.
  spec fast = (old @fast_ticks) + if old @is_running { record.ticks } else { 0 }
  spec slow = (old @slow_ticks) + if old @is_running { 0 } else { record.ticks }
  claim if succeeds { is_time_of(result.at, fast, @fast_hz, slow, @slow_hz) }
  claim if succeeds {
    if record.change is :overflow(lost) {
      @fast_ticks == fast + lost.fast_ticks and @slow_ticks == slow + lost.slow_ticks
    } else {
      @fast_ticks == fast and @slow_ticks == slow
    }
  }

  // An overflow's running part is what its fast ticks alone add to the time. So the part that's
  // asleep is less than a microsecond from what its slow ticks say.
  claim if succeeds and record.change is :overflow(lost) {
    is_time_of(result.until - result.asleep, fast + lost.fast_ticks, @fast_hz, slow, @slow_hz)
  }

  claim if succeeds and record.change is :overflow(lost) {
    (result.asleep - 1) * @slow_hz < 1_000_000 * lost.slow_ticks < (result.asleep + 1) * @slow_hz
  }

  // A record is refused just when the trace is too long, however many ticks it has.
  spec all_fast = fast + if record.change is :overflow(lost) { lost.fast_ticks } else { 0 }
  spec all_slow = slow + if record.change is :overflow(lost) { lost.slow_ticks } else { 0 }
  claim fails == is_too_long(all_fast, @fast_hz, all_slow, @slow_hz)

  // The fast clock is in use while component 0 is above level 0, and the rates never change.
  claim if succeeds {
    @is_running
      == if level_set_by(record.change, 0) is some(level) { level > 0 } else { old @is_running }
  }

  claim @fast_hz == old @fast_hz and @slow_hz == old @slow_hz

  if @is_running { @advance(record.ticks, 0) } else { @advance(0, record.ticks) }
  at = @now
  var asleep: Time = 0
  match record.change {
    :level(trace.processor, level) => @is_running = level != trace.resting
    :overflow(overflow) => {
      @advance(overflow.fast_ticks, 0)
      after_running = @now
      @advance(0, overflow.slow_ticks)
      asleep = @now - after_running
      @is_running = overflow.level_of(trace.processor) != trace.resting
    }
    else => {}
  }

  Event { at, until: @now, asleep, change: record.change }
}
