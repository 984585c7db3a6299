// Cuts a window into periods of one length, in a single pass over the trace.
import ./clocks { Time }
import ./meter { Meter, Usage }
import ./timeline { Timeline }
import ./window { Window }

pub type Length = Time where it > 0

// Where a period that starts at this edge ends. There's none after the window's end.
fn edge_after(edge: Time, length: Length, window: Window) -> Time? {
  if edge >= window.end() { none } else { edge + min(length, window.end() - edge) }
}

// A claim can't name a callback's calls, so they all go through this.
fn emit<E>(period: Usage, visit: fn(Usage) fails E) { visit(period) }

// Whether the periods so far end at this time.
spec fn is_emitted_until(window: Window, time: Int) -> Bool {
  (emit never called and time == window.from)
    or (last emit(period, _) returned _ and window.from < period.until and period.until == time)
}

// Whether these are the two edges of the period that comes after those so far.
spec fn are_edges(window: Window, length: Length, at_start: Usage?, next_edge: Time?) -> Bool {
  if at_start is some(start) {
    is_emitted_until(window, start.until)
      and start.until <= window.end()
      and next_edge == edge_after(start.until, length, window)
  } else {
    emit never called and next_edge == window.from
  }
}

// Whether the events so far last until this time, or longer.
spec fn is_read_until(time: Int) -> Bool {
  time == 0 or any Timeline.next(_) returned next { next is some(event) and time <= event.until }
}

pub fn each_period<E>(
  edit timeline: Timeline,
  window: Window,
  length: Length,
  visit: fn(Usage) fails E,
) {
  // The periods follow one another from the window's start, and none is empty.
  claim before emit(period, _) {
    is_emitted_until(window, period.from) and period.from < period.until
  }

  // Each has the full length, unless the window or the trace ends first.
  claim before emit(period, _) {
    full_end = min(period.from + length, window.end())
    is_read_until(period.until)
      and (period.until == full_end
        or (period.until < full_end and last Timeline.next returned none))
  }

  // They reach the end of every event, as far as that's in the window.
  claim if succeeds { last Timeline.next returned none }
  claim if succeeds {
    every time: Time {
      not (window.from < time <= window.end() and is_read_until(time))
        or (last emit(period, _) returned _ and period.until >= time)
    }
  }

  var meter = Meter(timeline.header()), next_edge: Time? = window.from, at_start: Usage? = none
  while timeline.next() is some(event) {
    invariant are_edges(window, length, at_start, next_edge) and is_read_until(meter.now)
    invariant if at_start is some(start) { start.until <= meter.now }
    invariant if next_edge is some(edge) { edge >= meter.now }
    invariant every Timeline.next(_) returned next {
      if next is some(earlier) { earlier.until <= meter.now }
    }

    while next_edge is some(edge) and edge <= event.until {
      invariant are_edges(window, length, at_start, next_edge)
      invariant if at_start is some(start) { start.until <= max(meter.now, event.until) }

      at_edge = meter.usage_until(edge, event)
      if at_start is some(earlier) { emit(at_edge.since(earlier), visit) }
      at_start = at_edge
      next_edge = edge_after(edge, length, window)
    }

    meter.apply(event)
  }

  // The trace may have ended partway through a period.
  if next_edge is not none and at_start is some(earlier) and earlier.until < meter.now {
    emit(meter.usage().since(earlier), visit)
  }
}
