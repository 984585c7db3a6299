// Cuts a trace into stretches of time in which the same features are responsible for the same use.
import ./clocks { Event, Time }
import ./ledger { Cause, Charge }
import ./meter { Meter, is_cause_of }
import ./requests { holders_of }
import ./survey { Survey }
import ./timeline { Timeline }
import ./trace { ComponentId, Level }
import ./window { Window }

pub data Use { component: ComponentId, level: Level, cause: Cause }

// A known activity lists the components that are on.
pub type Activity = known(List<Use>) | lost

// The charge is the whole watch's, including the components that are resting.
pub data Stretch { from: Time, until: Time, charge: Charge, activity: Activity }

// Whether the uses are the components that are on, each with just the features that hold it.
spec fn describes(uses: [Use], meter: Meter) -> Bool {
  is_true = every use in uses {
    use.component < meter.loads.size
      and use.level == meter.loads[use.component].level
      and use.level > 0
      and is_cause_of(use.cause, use.level, holders_of(meter.requests.open, use.component))
  }

  is_complete = every component, load in meter.loads {
    load.level == 0 or uses.any(use => use.component == component)
  }

  is_true and is_complete
}

fn uses_of(meter: Meter) -> List<Use> {
  claim describes(result, meter)

  var uses = List<Use>()
  for component, load in meter.loads {
    cause = meter.cause(component)
    if cause is not :idle { uses.push(Use { component, level: load.level, cause }) }
  }

  uses
}

// The window's part of the time before an event, and of the time that the event lost.
data Pieces { known: Stretch?, lost: Stretch? }

fn piece_of(from: Time, until: Time, charge: Charge, take activity: Activity) -> Stretch? {
  if from < until { Stretch { from, until, charge, activity } } else { none }
}

// Whether the piece has just this time and charge. Where there's no time, there's no piece.
spec fn has_span(piece: Stretch?, from: Int, until: Int, charge: Int) -> Bool {
  found = piece else return from == until and charge == 0
  from < until and found.from == from and found.until == until and found.charge == charge
}

spec fn known_charge(survey: Survey) -> Int { survey.amount(:total) - survey.amount(:lost) }

// Moves the survey on to the event's end, and returns the time that it passed.
fn advance(edit survey: Survey, event: Event) -> Pieces {
  spec before = old survey
  claim survey.meter.now == event.until and survey.window == before.window
  claim if result.known is some(piece) {
    piece.activity is :known(uses) and describes(uses, before.meter)
  }

  claim if result.lost is some(piece) { piece.activity is :lost }

  // The pieces have just the time and the charge that the window gains, wherever its edges fall.
  spec start = before.window.clamp(before.meter.now)
  spec middle = before.window.clamp(event.at)
  spec end = before.window.clamp(event.until)
  claim has_span(result.known, start, middle, known_charge(survey) - known_charge(before))
  claim has_span(result.lost, middle, end, survey.amount(:lost) - before.amount(:lost))

  window = survey.window
  from = window.clamp(survey.meter.now)
  (at, until) = (window.clamp(event.at), window.clamp(event.until))

  // Many events have no time before them in the window, and listing the uses is slow.
  uses: List<Use> = if from < at { uses_of(survey.meter) } else { [] }

  earlier = survey.totals()
  survey.apply(event)
  later = survey.totals()
  Pieces {
    known: piece_of(from, at, later.known - earlier.known, :known(uses)),
    lost: piece_of(at, until, later.lost - earlier.lost, :lost),
  }
}

// Adds a piece to the growing stretch. If the activity is new, returns the stretch that it ends.
fn extend(edit growing: Stretch?, take next: Stretch?) -> Stretch? {
  piece = try take next
  if edit growing is some(stretch) and stretch.activity == piece.activity {
    stretch.until = piece.until
    stretch.charge += piece.charge
    return none
  }

  replace(edit growing, piece)
}

// A claim can't name a callback's calls, so they all go through this.
fn emit<E>(take stretch: Stretch, visit: fn(take Stretch) fails E) { visit(stretch) }

// Whether a stretch has the activity of every piece so far that it shares any time with.
spec fn is_true_to_pieces(stretch: Stretch) -> Bool {
  every advance(_, _) returned pieces {
    agree(stretch, pieces.known) and agree(stretch, pieces.lost)
  }
}

spec fn agree(stretch: Stretch, piece: Stretch?) -> Bool {
  other = piece else return true
  stretch.activity == other.activity
    or min(stretch.until, other.until) <= max(stretch.from, other.from)
}

// Whether the stretches so far end at this time.
spec fn is_emitted_until(window: Window, time: Int) -> Bool {
  (emit never called and time == window.from)
    or (last emit(stretch, _) returned _ and stretch.until == time)
}

pub fn each_stretch<E>(edit timeline: Timeline, window: Window, visit: fn(take Stretch) fails E) {
  // Joining pieces never names anyone for another's time, and leaves no gap or overlap.
  claim before emit(stretch, _) {
    is_true_to_pieces(stretch) and is_emitted_until(window, stretch.from)
  }

  claim before emit(stretch, _) {
    last advance(_, event) returned _ and stretch.from < stretch.until <= window.clamp(event.until)
  }

  // Every event is used once, in order, and the stretches reach the last's end or the window's.
  claim before advance(_, event) { last Timeline.next returned next and next == event }
  claim before advance(_, _) { Timeline.next.calls.size == advance.calls.size + 1 }
  claim if succeeds { Timeline.next.calls.size == advance.calls.size + 1 }
  claim if succeeds {
    advance never called
      or (last advance(_, event) returned _ and is_emitted_until(window, window.clamp(event.until)))
  }

  var survey = Survey(timeline.header(), window), growing: Stretch? = none
  while timeline.next() is some(event) {
    invariant survey.window == window
    invariant every advance(_, _) returned pieces {
      (pieces.known?.until else 0) <= window.clamp(survey.meter.now)
        and (pieces.lost?.until else 0) <= window.clamp(survey.meter.now)
    }

    invariant (advance never called and survey.meter.now == 0)
      or (last advance(_, latest) returned _ and latest.until == survey.meter.now)
    invariant if growing is some(stretch) {
      is_true_to_pieces(stretch)
        and is_emitted_until(window, stretch.from)
        and stretch.from < stretch.until
        and stretch.until == window.clamp(survey.meter.now)
    } else {
      is_emitted_until(window, window.clamp(survey.meter.now))
    }

    Pieces { known, lost } = take advance(edit survey, event)
    if extend(edit growing, known) is some(ended) { emit(ended, visit) }
    if extend(edit growing, lost) is some(ended) { emit(ended, visit) }
  }

  if growing is some(last) { emit(last, visit) }
}
