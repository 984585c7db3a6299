// Cuts a window into periods of one length, in a single pass over the trace.
import ./clocks { Time }
import ./meter { Meter, Usage }
import ./timeline { Timeline }
import ./window { Window }

pub type Length = Time where it > 0

// Where a period that starts at this edge ends. There's none after the window's end.
fn edge_after(edge: Time, length: Length, window: Window) -> Time? {
  if edge >= window.end() { none } else { edge + min(length, window.end() - edge) }
}

pub fn each_period<E>(
  edit timeline: Timeline,
  window: Window,
  length: Length,
  visit: fn(Usage) fails E,
) {
  var meter = Meter(timeline.header()), next_edge: Time? = window.from, at_start: Usage? = none
  while timeline.next() is some(event) {
    while next_edge is some(edge) and edge <= event.until {
      at_edge = meter.usage_until(edge, event)
      if at_start is some(earlier) { visit(at_edge.since(earlier)) }
      at_start = at_edge
      next_edge = edge_after(edge, length, window)
    }

    meter.apply(event)
  }

  // The trace may have ended partway through a period.
  if next_edge is not none and at_start is some(earlier) and earlier.until < meter.now {
    visit(meter.usage().since(earlier))
  }
}
