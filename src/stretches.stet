// Cuts a trace into stretches of time in which the same features are responsible for the same use.
import ./clocks { Time }
import ./ledger { Cause, Charge }
import ./meter { Meter }
import ./timeline { Timeline }
import ./trace { ComponentId, Level }

pub data Use { component: ComponentId, level: Level, cause: Cause }

// A known activity lists the components that are on.
pub type Activity = known(List<Use>) | lost

// The charge is the whole watch's, including the components that are resting.
pub data Stretch { from: Time, until: Time, charge: Charge, activity: Activity }

fn uses_of(meter: Meter) -> List<Use> {
  var uses = List<Use>()
  for component, load in meter.loads {
    cause = meter.cause(component)
    if cause is not :idle { uses.push(Use { component, level: load.level, cause }) }
  }

  uses
}

// Adds a piece to the growing stretch. If the activity is new, returns the stretch that it ends.
fn extend(edit growing: Stretch?, take piece: Stretch) -> Stretch? {
  if piece.from == piece.until { return none }
  if edit growing is some(stretch) and stretch.activity == piece.activity {
    stretch.until = piece.until
    stretch.charge += piece.charge
    return none
  }

  replace(edit growing, piece)
}

pub fn each_stretch<E>(edit timeline: Timeline, visit: fn(Stretch) fails E) {
  var meter = Meter(timeline.header()), growing: Stretch? = none
  while timeline.next() is some(event) {
    (from, total_before, lost_before) = (meter.now, meter.ledger.total, meter.ledger.lost)
    activity = Activity.known(uses_of(meter))
    meter.apply(event)

    lost_charge = meter.ledger.lost - lost_before
    known_charge = meter.ledger.total - total_before - lost_charge
    known = Stretch { from, until: event.at, charge: known_charge, activity }
    lost = Stretch { from: event.at, until: event.until, charge: lost_charge, activity: :lost }
    if extend(edit growing, known) is some(ended) { visit(ended) }
    if extend(edit growing, lost) is some(ended) { visit(ended) }
  }

  if growing is some(last) { visit(last) }
}
