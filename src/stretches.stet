// Cuts a trace into stretches of time in which the same features are responsible for the same use.
import ./clocks { Event, Time }
import ./ledger { Cause, Charge }
import ./meter { Meter, is_cause_of }
import ./requests { holders_of }
import ./timeline { Timeline }
import ./trace { ComponentId, Level }
import ./window { Window }

pub data Use { component: ComponentId, level: Level, cause: Cause }

// A known activity lists the components that are on.
pub type Activity = known(List<Use>) | lost

// The charge is the whole watch's, including the components that are resting.
pub data Stretch { from: Time, until: Time, charge: Charge, activity: Activity }

// Whether the uses are the components that are on, each with just the features that hold it.
spec fn describes(uses: [Use], meter: Meter) -> Bool {
  is_true = every use in uses {
    use.component < meter.loads.size
      and use.level == meter.loads[use.component].level
      and use.level > 0
      and is_cause_of(use.cause, use.level, holders_of(meter.requests.open, use.component))
  }

  is_complete = every component, load in meter.loads {
    load.level == 0 or uses.any(use => use.component == component)
  }

  is_true and is_complete
}

fn uses_of(meter: Meter) -> List<Use> {
  claim describes(result, meter)

  var uses = List<Use>()
  for component, load in meter.loads {
    cause = meter.cause(component)
    if cause is not :idle { uses.push(Use { component, level: load.level, cause }) }
  }

  uses
}

// Applies the event. Returns all the charge between these two times, and the lost part of it.
fn charge_between(edit meter: Meter, event: Event, from: Time, until: Time) -> (Charge, Charge) {
  (now, total_before, lost_before) = (meter.now, meter.ledger.total, meter.ledger.lost)
  if from < until and (now < from or until < event.until) {
    part = meter.usage_until(until, event).since(meter.usage_until(from, event)).ledger
    meter.apply(event)
    return (part.total, part.lost)
  }

  // Nearly every event is wholly in the window or out of it, and needs no copy of the ledger.
  meter.apply(event)
  if from == until { return (0, 0) }
  (meter.ledger.total - total_before, meter.ledger.lost - lost_before)
}

// Applies the event. Returns the piece of time before it, and the piece that it lost, if any.
// Both are cut to the window.
fn pieces_of(edit meter: Meter, event: Event, window: Window) -> (Stretch, Stretch) {
  claim result.0.from == window.clamp(old meter.now) and result.0.until == window.clamp(event.at)
  claim result.0.activity is :known(uses) and describes(uses, old meter)
  claim result.1.from == window.clamp(event.at) and result.1.until == window.clamp(event.until)
  claim result.1.activity is :lost
  claim if window.from <= old meter.now and event.until <= window.end() {
    result.1.charge == meter.ledger.lost - old meter.ledger.lost
      and result.0.charge + result.1.charge == meter.ledger.total - old meter.ledger.total
  }

  claim meter.now == event.until

  (from, at, until) = (window.clamp(meter.now), window.clamp(event.at), window.clamp(event.until))
  activity = Activity.known(uses_of(meter))
  (charge, lost_charge) = charge_between(edit meter, event, from, until)
  known = Stretch { from, until: at, charge: charge - lost_charge, activity }
  lost = Stretch { from: at, until, charge: lost_charge, activity: :lost }
  (known, lost)
}

// Adds a piece to the growing stretch. If the activity is new, returns the stretch that it ends.
fn extend(edit growing: Stretch?, take piece: Stretch) -> Stretch? {
  if piece.from == piece.until { return none }
  if edit growing is some(stretch) and stretch.activity == piece.activity {
    stretch.until = piece.until
    stretch.charge += piece.charge
    return none
  }

  replace(edit growing, piece)
}

// A claim can't name a callback's calls, so they all go through this.
fn emit<E>(stretch: Stretch, visit: fn(Stretch) fails E) { visit(stretch) }

// Whether a stretch has the activity of every piece so far that it shares any time with.
spec fn is_true_to_pieces(stretch: Stretch) -> Bool {
  every pieces_of(_, _, _) returned pieces { agree(stretch, pieces.0) and agree(stretch, pieces.1) }
}

spec fn agree(a: Stretch, b: Stretch) -> Bool {
  a.activity == b.activity or min(a.until, b.until) <= max(a.from, b.from)
}

// Whether the stretches so far end at this time.
spec fn is_emitted_until(window: Window, time: Int) -> Bool {
  (emit never called and time == window.from)
    or (last emit(stretch, _) returned _ and stretch.until == time)
}

pub fn each_stretch<E>(edit timeline: Timeline, window: Window, visit: fn(Stretch) fails E) {
  // Joining pieces never names anyone for another's time, and leaves no gap or overlap.
  claim before emit(stretch, _) {
    is_true_to_pieces(stretch) and is_emitted_until(window, stretch.from)
  }

  claim before emit(stretch, _) {
    last pieces_of(_, event, _) returned _
      and stretch.from < stretch.until <= window.clamp(event.until)
  }

  // Every event is used once, in order, and the stretches reach the last's end or the window's.
  claim before pieces_of(_, event, _) { last Timeline.next returned next and next == event }
  claim before pieces_of(_, _, _) { Timeline.next.calls.size == pieces_of.calls.size + 1 }
  claim if succeeds { Timeline.next.calls.size == pieces_of.calls.size + 1 }
  claim if succeeds {
    pieces_of never called
      or (last pieces_of(_, event, _) returned _
        and is_emitted_until(window, window.clamp(event.until)))
  }

  var meter = Meter(timeline.header()), growing: Stretch? = none
  while timeline.next() is some(event) {
    invariant every pieces_of(_, _, _) returned pieces {
      pieces.0.until <= window.clamp(meter.now) and pieces.1.until <= window.clamp(meter.now)
    }

    invariant (pieces_of never called and meter.now == 0)
      or (last pieces_of(_, latest, _) returned _ and latest.until == meter.now)
    invariant if growing is some(stretch) {
      is_true_to_pieces(stretch)
        and is_emitted_until(window, stretch.from)
        and stretch.from < stretch.until
        and stretch.until == window.clamp(meter.now)
    } else {
      is_emitted_until(window, window.clamp(meter.now))
    }

    (known, lost) = pieces_of(edit meter, event, window)
    if extend(edit growing, known) is some(ended) { emit(ended, visit) }
    if extend(edit growing, lost) is some(ended) { emit(ended, visit) }
  }

  if growing is some(last) { emit(last, visit) }
}
