// Measures one window, while a meter follows the whole trace.
import ./clocks { Event }
import ./ledger { Charge }
import ./meter { Account, Meter, Usage, current_of, holds_something_on }
import ./trace { Header }
import ./window { Window }

pub type Survey {
  pub readonly window: Window,
  pub readonly meter: Meter,

  // The meter's usage at each of the window's edges, once the trace has reached it.
  at_start: Usage? = none,
  at_end: Usage? = none,

  // These count just the window's events.
  pub readonly stray_releases: Int = 0,
  pub readonly ended_in_overflow: Int = 0,
}
  claim is_kept_at(@at_start, @window.from, @meter) and is_kept_at(@at_end, @window.end(), @meter)
  claim if @at_end is not none { @at_start is not none }

// Whether the usage is the one at this edge, or is none because the meter hasn't passed that.
spec fn is_kept_at(usage: Usage?, edge: Int, meter: Meter) -> Bool {
  if usage is some(kept) { kept.until == edge and edge <= meter.now } else { meter.now <= edge }
}

// What the account has gained in the window so far.
pub spec fn Survey.amount(self, account: Account) -> Int {
  (if @at_end is some(end) { end.amount(account) } else { @meter.amount(account) })
    - (if @at_start is some(start) { start.amount(account) } else { @meter.amount(account) })
}

pub fn Survey.new(header: Header, window: Window) -> Survey {
  claim result.window == window and result.meter == Meter(header)
  claim every account: Account { result.amount(account) == 0 }

  Survey { window, meter: Meter(header) }
}

// Only for claims, which can't call a method that edits.
fn meter_after(take meter: Meter, event: Event) -> Meter {
  meter.apply(event)
  meter
}

// This is inline because `stretches` is a few percent slower otherwise.
pub inline fn Survey.apply(edit self, event: Event) {
  // Every event reaches the meter, whatever the window. So the whole trace decides who is blamed.
  claim @meter == meter_after(old @meter, event) and @window == old @window

  // The window gets what's due before its end, less what's due before its start.
  spec earlier = old @meter
  claim every account: Account {
    @amount(account) - (old self).amount(account)
      == earlier.due(account, @window.end(), event) - earlier.due(account, @window.from, event)
  }

  // So the window with no limits has all that the meter has.
  claim if @window == Window {} {
    every account: Account {
      @amount(account) - (old self).amount(account)
        == @meter.amount(account) - earlier.amount(account)
    }
  }

  // A feature is only charged if the window has some known time in which it held something on.
  spec known_time = (old @window).overlap(earlier.now, event.at)
  claim every feature: Size {
    @amount(:feature(feature)) == (old self).amount(:feature(feature))
      or (known_time > 0 and holds_something_on(feature, earlier.requests, earlier.loads))
  }

  // The window's part of an overflow is all lost time, and only known time has a known cause.
  claim @amount(:lost_time) - (old self).amount(:lost_time)
    == @window.overlap(event.at, event.until)
  claim @amount(:total) - (old self).amount(:total)
    == current_of(earlier.loads) * known_time + (@amount(:lost) - (old self).amount(:lost))

  prove earlier.due(:total, @window.end(), event) - earlier.due(:total, @window.from, event)
    == current_of(earlier.loads) * known_time
      + earlier.due(:lost, @window.end(), event)
      - earlier.due(:lost, @window.from, event)
  if @at_start is none and @window.from <= event.until {
    @at_start = @meter.usage_until(@window.from, event)
  }

  if @at_end is none and @window.end() <= event.until {
    @at_end = @meter.usage_until(@window.end(), event)
  }

  (strays, ended) = (@meter.requests.stray_releases, @meter.requests.ended_in_overflow)
  @meter.apply(event)
  if @window.has(event.at) {
    @stray_releases += @meter.requests.stray_releases - strays
    @ended_in_overflow += @meter.requests.ended_in_overflow - ended
  }
}

// The usage in as much of the window as the trace has reached.
pub fn Survey.usage(self) -> Usage {
  claim result.from == min(@window.from, @meter.now)
    and result.until == min(@window.end(), @meter.now)
  claim every account: Account { result.amount(account) == @amount(account) }

  (@at_end else @meter.usage()).since(@at_start else @meter.usage())
}

// The charge for the time that's known, and for the time that was lost.
pub data Totals { known: Charge, lost: Charge }

// The window's charge so far. Unlike `usage`, this copies no ledger, so it suits every event.
pub fn Survey.totals(self) -> Totals {
  claim result.lost == @amount(:lost) and result.known + result.lost == @amount(:total)

  start = @at_start else return Totals { known: 0, lost: 0 }
  end = if @at_end is some(usage) { usage.ledger } else { @meter.ledger }
  lost = end.lost - start.ledger.lost
  Totals { known: end.total - start.ledger.total - lost, lost }
}

// Two windows that meet add up to the one that spans them, after any events. This is never run.
pub fn windows_add_up(
  header: Header,
  events: [Event],
  first: Window,
  second: Window,
) -> ProofOnly<Bool> {
  require first.to == second.from
  claim result

  var before = Survey(header, first), after = Survey(header, second)
  var both = Survey(header, Window { from: first.from, to: second.to })
  for event in events {
    invariant before.meter == both.meter and after.meter == both.meter
    invariant every account: Account {
      before.amount(account) + after.amount(account) == both.amount(account)
    }

    before.apply(event)
    after.apply(event)
    both.apply(event)
  }

  (a, b, sum) = (before.usage(), after.usage(), both.usage())
  proof_only(
    every account: Account { a.amount(account) + b.amount(account) == sum.amount(account) }
  )
}
