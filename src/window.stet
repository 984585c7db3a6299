// The part of a trace's time that a command looks at.
must not panic

import ./clocks { Time }

// It includes `from`, and not `to`. With no `to`, it includes even the last time that can be
// counted.
pub data Window { from: Time = 0, to: Time? = none } where if to is some(end) { from < end }

// No trace lasts past the largest Time, so no time is lost by stopping there.
pub fn Window.end(self) -> Time {
  claim every time: Time {
    if time < Int.max_value() { @has(time) == (@from <= time < result) }
  }

  @to else Int.max_value()
}

pub fn Window.has(self, time: Time) -> Bool {
  @from <= time and if @to is some(to) { time < to } else { true }
}

// A time outside the window moves to its nearer edge.
pub fn Window.clamp(self, time: Time) -> Time {
  claim if @has(time) {
    result == time
  } else if time < @from {
    result == @from
  } else {
    @to == result
  }

  min(max(time, @from), @end())
}

// How much of this time is in the window.
pub fn Window.overlap(self, from: Time, until: Time) -> Time {
  max(min(until, @end()) - max(from, @from), 0)
}

// Whether an event or a request begins in the window, or lasts for some of its time.
pub fn Window.meets(self, from: Time, until: Time) -> Bool {
  claim result == any time: Time { @has(time) and (time == from or from < time < until) }

  @has(from) or @overlap(from, until) > 0
}
