// Cuts a trace into stretches of time in which the same features are responsible for the same use.
import ./clocks { Event, Time }
import ./ledger { Cause, Charge }
import ./meter { Meter, is_cause_of }
import ./requests { holders_of }
import ./timeline { Timeline }
import ./trace { ComponentId, Level }

pub data Use { component: ComponentId, level: Level, cause: Cause }

// A known activity lists the components that are on.
pub type Activity = known(List<Use>) | lost

// The charge is the whole watch's, including the components that are resting.
pub data Stretch { from: Time, until: Time, charge: Charge, activity: Activity }

// Whether the uses are the components that are on, each with just the features that hold it.
spec fn describes(uses: [Use], meter: Meter) -> Bool {
  is_true = every use in uses {
    use.component < meter.loads.size
      and use.level == meter.loads[use.component].level
      and use.level > 0
      and is_cause_of(use.cause, use.level, holders_of(meter.requests.open, use.component))
  }

  is_complete = every component, load in meter.loads {
    load.level == 0 or uses.any(use => use.component == component)
  }

  is_true and is_complete
}

fn uses_of(meter: Meter) -> List<Use> {
  claim describes(result, meter)

  var uses = List<Use>()
  for component, load in meter.loads {
    cause = meter.cause(component)
    if cause is not :idle { uses.push(Use { component, level: load.level, cause }) }
  }

  uses
}

// Applies the event. Returns the piece of time before it, and the piece that it lost, if any.
fn pieces_of(edit meter: Meter, event: Event) -> (Stretch, Stretch) {
  claim result.0.from == old meter.now and result.0.until == event.at
  claim result.0.activity is :known(uses) and describes(uses, old meter)
  claim result.1.from == event.at and result.1.until == event.until and result.1.activity is :lost
  claim result.1.charge == meter.ledger.lost - old meter.ledger.lost
  claim result.0.charge + result.1.charge == meter.ledger.total - old meter.ledger.total
  claim meter.now == event.until

  (from, total_before, lost_before) = (meter.now, meter.ledger.total, meter.ledger.lost)
  activity = Activity.known(uses_of(meter))
  meter.apply(event)

  lost_charge = meter.ledger.lost - lost_before
  known_charge = meter.ledger.total - total_before - lost_charge
  known = Stretch { from, until: event.at, charge: known_charge, activity }
  lost = Stretch { from: event.at, until: event.until, charge: lost_charge, activity: :lost }
  (known, lost)
}

// Adds a piece to the growing stretch. If the activity is new, returns the stretch that it ends.
fn extend(edit growing: Stretch?, take piece: Stretch) -> Stretch? {
  if piece.from == piece.until { return none }
  if edit growing is some(stretch) and stretch.activity == piece.activity {
    stretch.until = piece.until
    stretch.charge += piece.charge
    return none
  }

  replace(edit growing, piece)
}

// A claim can't name a callback's calls, so they all go through this.
fn emit<E>(stretch: Stretch, visit: fn(Stretch) fails E) { visit(stretch) }

// Whether a stretch has the activity of every piece so far that it shares any time with.
spec fn is_true_to_pieces(stretch: Stretch) -> Bool {
  every pieces_of(_, _) returned pieces { agree(stretch, pieces.0) and agree(stretch, pieces.1) }
}

spec fn agree(a: Stretch, b: Stretch) -> Bool {
  a.activity == b.activity or min(a.until, b.until) <= max(a.from, b.from)
}

// Whether the stretches so far end at this time.
spec fn is_emitted_until(time: Int) -> Bool {
  (emit never called and time == 0) or (last emit(stretch, _) returned _ and stretch.until == time)
}

pub fn each_stretch<E>(edit timeline: Timeline, visit: fn(Stretch) fails E) {
  // Joining pieces never names anyone for another's time, and leaves no gap or overlap.
  claim before emit(stretch, _) {
    is_true_to_pieces(stretch) and is_emitted_until(stretch.from)
  }

  claim before emit(stretch, _) {
    last pieces_of(_, event) returned _ and stretch.from < stretch.until <= event.until
  }

  // Every event is used once, in order, and the stretches reach the end of the last.
  claim before pieces_of(_, event) { last Timeline.next returned next and next == event }
  claim before pieces_of(_, _) { Timeline.next.calls.size == pieces_of.calls.size + 1 }
  claim if succeeds { Timeline.next.calls.size == pieces_of.calls.size + 1 }
  claim if succeeds {
    pieces_of never called
      or (last pieces_of(_, event) returned _ and is_emitted_until(event.until))
  }

  var meter = Meter(timeline.header()), growing: Stretch? = none
  while timeline.next() is some(event) {
    invariant every pieces_of(_, _) returned pieces {
      pieces.0.until <= meter.now and pieces.1.until <= meter.now
    }

    invariant (pieces_of never called and meter.now == 0)
      or (last pieces_of(_, latest) returned _ and latest.until == meter.now)
    invariant if growing is some(stretch) {
      is_true_to_pieces(stretch)
        and is_emitted_until(stretch.from)
        and stretch.from < stretch.until
        and stretch.until == meter.now
    } else {
      is_emitted_until(meter.now)
    }

    (known, lost) = pieces_of(edit meter, event)
    if extend(edit growing, known) is some(ended) { emit(ended, visit) }
    if extend(edit growing, lost) is some(ended) { emit(ended, visit) }
  }

  if growing is some(last) { emit(last, visit) }
}
