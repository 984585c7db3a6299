// Ranks the features by charge, and lists the requests that were never released.
import unicode
import ./clocks { Time }
import ./ledger { Charge, Ledger }
import ./meter { Meter }
import ./requests { Request }
import ./trace { Header }
import ./units { milliamp_hours, percent, picocoulombs, seconds }

data Row { name: Str, charge: Charge }

// The features, costliest first, and then the other causes.
fn rows_of(header: Header, ledger: Ledger) -> List<Row> {
  require header.features.size == ledger.features.size
  claim result.sum(row => row.charge) == ledger.total
  claim result.size == ledger.features.size + 3
  claim every rank in 1..ledger.features.size { result[rank - 1].charge >= result[rank].charge }

  var rows = List<Row>()
  for feature, charge in ledger.features {
    rows.push(Row { name: header.features[feature], charge })
  }

  rows.sort_by(row => -row.charge)
  rows.push(Row { name: "idle", charge: ledger.idle })
  rows.push(Row { name: "unknown: on with no request", charge: ledger.unrequested })
  rows.push(Row { name: "unknown: lost to overflow", charge: ledger.lost })
  rows
}

fn charge_table(header: Header, ledger: Ledger) -> Text {
  var cells: List<List<Text>> = [["rank", "cause", "picocoulombs", "mAh", "share"]]
  for place, row in rows_of(header, ledger) + [Row { name: "total", charge: ledger.total }] {
    cells.push([
      if place < ledger.features.size { "{place + 1}" } else { "" },
      row.name,
      picocoulombs(row.charge),
      milliamp_hours(row.charge),
      percent(row.charge, ledger.total),
    ])
  }

  unicode.format_table(cells, [:right, :left, :right, :right, :right])
}

// A request that we didn't see released, how far we followed it, and what stopped us.
data Unreleased { request: Request, until: Time, ending: Str }

// The request that was held longest is first.
fn request_table(header: Header, requests: [Unreleased]) -> Text {
  var cells: List<List<Text>> = [["feature", "component", "slot", "from (s)", "held (s)", "until"]]
  for item in requests.sorted_by(item => item.request.since - item.until) {
    request = item.request
    cells.push([
      header.features[request.feature],
      header.components[request.component].name,
      "{request.slot}",
      seconds(request.since),
      seconds(item.until - request.since),
      item.ending,
    ])
  }

  unicode.format_table(cells, [:left, :left, :right, :right, :right, :left])
}

fn request_sections(header: Header, meter: Meter) -> Text {
  leaks = meter.requests.leaks.map(leak => {
    Unreleased { request: leak.request, until: leak.until, ending: leak.reason.description }
  })

  var text = "Requests never released: {leaks.size}\n"
  if not leaks.is_empty() { text.add(request_table(header, leaks)) }

  // The end record leaves none open, so these are only in a damaged trace.
  open = meter.requests.open.map(request => {
    Unreleased { request, until: meter.now, ending: "the damage" }
  })

  if not open.is_empty() {
    text.add(
      "\nRequests open where the trace breaks off: {open.size}\n{request_table(header, open)}"
    )
  }

  text
}

pub fn report(header: Header, meter: Meter, is_damaged: Bool) -> Text {
  extent = if is_damaged { "The trace is damaged. What can be read" } else { "The trace" }
  """
    {extent} lasts {seconds(meter.now)} s, with {seconds(meter.lost_time)} s lost to overflow.

    {charge_table(header, meter.ledger)}
    {request_sections(header, meter)}
    Requests that ended in an overflow: {meter.requests.ended_in_overflow}
    Releases with no open request: {meter.requests.stray_releases}

    """
}
