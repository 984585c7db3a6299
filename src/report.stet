// Ranks the features by charge, and lists the requests that were never released.
import unicode
import ./clocks { Time }
import ./labels { Labels }
import ./ledger { Charge, Ledger }
import ./meter { Meter }
import ./requests { Request }
import ./trace { ComponentId, FeatureId, Slot }
import ./units { milliamp_hours, percent, picocoulombs, seconds }

data Row { name: Str, charge: Charge }

// The features, costliest first, and then the other causes.
fn rows_of(labels: Labels, ledger: Ledger) -> List<Row> {
  require labels.features.size == ledger.features.size
  claim result.sum(row => row.charge) == ledger.total
  claim result.size == ledger.features.size + 3
  claim every rank in 1..ledger.features.size { result[rank - 1].charge >= result[rank].charge }

  // Each feature has one row, with its own name and its own charge, and so has each other cause.
  spec count = ledger.features.size
  claim is_permutation(result[..count], range_list(0, count)
    .map(feature => Row { name: labels.features[feature], charge: ledger.features[feature] }))
  claim result[count] == Row { name: "idle", charge: ledger.idle }
  claim result[count + 1] == Row { name: "unknown: on with no request", charge: ledger.unrequested }
  claim result[count + 2] == Row { name: "unknown: lost to overflow", charge: ledger.lost }

  var rows = List<Row>()
  for feature, charge in ledger.features {
    rows.push(Row { name: labels.features[feature], charge })
  }

  rows.sort_by(row => -row.charge)
  rows.push(Row { name: "idle", charge: ledger.idle })
  rows.push(Row { name: "unknown: on with no request", charge: ledger.unrequested })
  rows.push(Row { name: "unknown: lost to overflow", charge: ledger.lost })
  rows
}

fn charge_table(labels: Labels, ledger: Ledger) -> Text {
  var cells: List<List<Text>> = [["rank", "cause", "picocoulombs", "mAh", "share"]]
  for place, row in rows_of(labels, ledger) + [Row { name: "total", charge: ledger.total }] {
    cells.push([
      if place < ledger.features.size { "{place + 1}" } else { "" },
      row.name,
      picocoulombs(row.charge),
      milliamp_hours(row.charge),
      percent(row.charge, ledger.total),
    ])
  }

  unicode.format_table(cells, [:right, :left, :right, :right, :right])
}

// Requests that weren't released share a row if only their times differ, since a feature that
// leaks one every second would otherwise fill the report.
data Kind { feature: FeatureId, component: ComponentId, slot: Slot, ending: Text }
data Tally { count: Int = 0, first: Time, held: Time = 0 }
type Unreleased { tallies: Map<Kind, Tally> = Map() }

// Add the requests in the order that they ended.
fn Unreleased.add(edit self, request: Request, until: Time, ending: Str) {
  kind = Kind { feature: request.feature, component: request.component, slot: request.slot, ending }
  edit tally = @tallies.get_or_insert(kind, Tally { first: request.since })
  tally.count += 1
  tally.held += until - request.since
}

// The row that was held longest is first.
fn Unreleased.rows(self, labels: Labels) -> Text {
  if @tallies.is_empty() { return "" }
  var cells: List<List<Text>> = [
    ["feature", "component", "slot", "times", "first (s)", "held (s)", "until"],
  ]

  for entry in @tallies.entry_list().sorted_by(entry => -entry.value.held) {
    (kind, tally) = (entry.key, entry.value)
    cells.push([
      labels.features[kind.feature],
      labels.components[kind.component],
      "{kind.slot}",
      "{tally.count}",
      seconds(tally.first),
      seconds(tally.held),
      kind.ending,
    ])
  }

  unicode.format_table(cells, [:left, :left, :right, :right, :right, :right, :left])
}

fn request_sections(labels: Labels, meter: Meter) -> Text {
  requests = meter.requests
  var leaked = Unreleased {}
  for leak in requests.leaks {
    leaked.add(leak.request, leak.until, leak.reason.description)
  }

  text = "Requests never released: {requests.leaks.size}\n{leaked.rows(labels)}"
  if requests.open.is_empty() { return text }

  // The end record leaves none open, so these are only in a damaged trace.
  var open = Unreleased {}
  for request in requests.open { open.add(request, meter.now, "the damage") }
  "{text}\nRequests open where the trace breaks off: {requests.open.size}\n{open.rows(labels)}"
}

pub fn report(labels: Labels, meter: Meter, is_damaged: Bool) -> Text {
  extent = if is_damaged { "The trace is damaged. What can be read" } else { "The trace" }
  """
    {extent} lasts {seconds(meter.now)} s, with {seconds(meter.lost_time)} s lost to overflow.

    {charge_table(labels, meter.ledger)}
    {request_sections(labels, meter)}
    Requests that ended in an overflow: {meter.requests.ended_in_overflow}
    Releases with no open request: {meter.requests.stray_releases}

    """
}
