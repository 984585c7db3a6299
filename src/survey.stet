// Measures one window, while a meter follows the whole trace.
import ./clocks { Event }
import ./meter { Meter, Usage }
import ./trace { Header }
import ./window { Window }

pub type Survey {
  pub readonly window: Window,
  pub readonly meter: Meter,

  // The meter's usage at each of the window's edges, once the trace has reached it.
  at_start: Usage? = none,
  at_end: Usage? = none,

  // These count just the window's events.
  pub readonly stray_releases: Int = 0,
  pub readonly ended_in_overflow: Int = 0,
}

pub fn Survey.new(header: Header, window: Window) -> Survey {
  Survey { window, meter: Meter(header) }
}

// Only for claims, which can't call a method that edits.
fn meter_after(take meter: Meter, event: Event) -> Meter {
  meter.apply(event)
  meter
}

pub fn Survey.apply(edit self, event: Event) {
  // Every event reaches the meter, whatever the window. So the whole trace decides who is blamed.
  claim @meter == meter_after(old @meter, event) and @window == old @window

  if @at_start is none and @window.from <= event.until {
    @at_start = @meter.usage_until(@window.from, event)
  }

  if @at_end is none and @window.end() <= event.until {
    @at_end = @meter.usage_until(@window.end(), event)
  }

  (strays, ended) = (@meter.requests.stray_releases, @meter.requests.ended_in_overflow)
  @meter.apply(event)
  if @window.has(event.at) {
    @stray_releases += @meter.requests.stray_releases - strays
    @ended_in_overflow += @meter.requests.ended_in_overflow - ended
  }
}

// The usage in as much of the window as the trace has reached.
pub fn Survey.usage(self) -> Usage {
  (@at_end else @meter.usage()).since(@at_start else @meter.usage())
}
