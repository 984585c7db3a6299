// Ranks the features by charge, and lists the requests that were never released.
import unicode
import ./clocks { Time }
import ./labels { Labels, idle_row, total_row }
import ./ledger { Charge, Ledger }
import ./requests { Leak, Request }
import ./survey { Survey }
import ./trace { ComponentId, FeatureId, Slot }
import ./units { milliamp_hours, percent, picocoulombs, seconds }
import ./window { Window }

// A row whose name is one word could be taken for a feature's, so labels.stet has to reserve it.
data Row { name: Str, charge: Charge }

// The features, costliest first, and then the other causes.
fn rows_of(labels: Labels, ledger: Ledger) -> List<Row> {
  require labels.features.size == ledger.features.size
  claim result.sum(row => row.charge) == ledger.total
  claim result.size == ledger.features.size + 3
  claim every rank in 1..ledger.features.size { result[rank - 1].charge >= result[rank].charge }

  // Each feature has one row, with its own name and its own charge, and so has each other cause.
  spec count = ledger.features.size
  claim is_permutation(result[..count], range_list(0, count)
    .map(feature => Row { name: labels.features[feature], charge: ledger.features[feature] }))
  claim result[count] == Row { name: "idle", charge: ledger.idle }
  claim result[count + 1] == Row { name: "unknown: on with no request", charge: ledger.unrequested }
  claim result[count + 2] == Row { name: "unknown: lost to overflow", charge: ledger.lost }

  var rows = List<Row>()
  for feature, charge in ledger.features {
    rows.push(Row { name: labels.features[feature], charge })
  }

  rows.sort_by(row => -row.charge)
  rows.push(Row { name: idle_row, charge: ledger.idle })
  rows.push(Row { name: "unknown: on with no request", charge: ledger.unrequested })
  rows.push(Row { name: "unknown: lost to overflow", charge: ledger.lost })
  rows
}

// The name of the first row that has the most charge, if there's any charge.
pub fn largest_cause(labels: Labels, ledger: Ledger) -> Str? {
  var name: Str? = none, most: Charge = 0
  for row in rows_of(labels, ledger) {
    if row.charge > most { (name, most) = (row.name, row.charge) }
  }

  name
}

fn charge_table(labels: Labels, ledger: Ledger) -> Text {
  var cells: List<List<Text>> = [["rank", "cause", "picocoulombs", "mAh", "share"]]
  for place, row in rows_of(labels, ledger) + [Row { name: total_row, charge: ledger.total }] {
    cells.push([
      if place < ledger.features.size { "{place + 1}" } else { "" },
      row.name,
      picocoulombs(row.charge),
      milliamp_hours(row.charge),
      percent(row.charge, ledger.total),
    ])
  }

  unicode.format_table(cells, [:right, :left, :right, :right, :right])
}

// Requests that weren't released share a row if only their times differ, since a feature that
// leaks one every second would otherwise fill the report.
data Kind { feature: FeatureId, component: ComponentId, slot: Slot, ending: Text }
data Tally { count: Int = 0, first: Time, held: Time = 0 }
type Unreleased { window: Window, count: Int = 0, tallies: Map<Kind, Tally> = Map() }

// Add the requests in the order that they ended. Those that miss the window are left out.
fn Unreleased.add(edit self, request: Request, until: Time, ending: Str) {
  if not @window.meets(request.since, until) { return }
  kind = Kind { feature: request.feature, component: request.component, slot: request.slot, ending }
  edit tally = @tallies.get_or_insert(kind, Tally { first: request.since })
  tally.count += 1
  tally.held += @window.overlap(request.since, until)
  @count += 1
}

// The row that was held longest is first.
fn Unreleased.rows(self, labels: Labels) -> Text {
  if @tallies.is_empty() { return "" }
  var cells: List<List<Text>> = [
    ["feature", "component", "slot", "times", "first (s)", "held (s)", "until"],
  ]

  for entry in @tallies.entry_list().sorted_by(entry => -entry.value.held) {
    (kind, tally) = (entry.key, entry.value)
    cells.push([
      labels.features[kind.feature],
      labels.components[kind.component],
      "{kind.slot}",
      "{tally.count}",
      seconds(tally.first),
      seconds(tally.held),
      kind.ending,
    ])
  }

  unicode.format_table(cells, [:left, :left, :right, :right, :right, :right, :left])
}

// The requests that the window blames, out of those that the whole trace never released.
fn leaks_in(window: Window, leaks: [Leak]) -> Unreleased {
  claim result.count == leaks.count(leak => window.meets(leak.request.since, leak.until))

  var leaked = Unreleased { window }
  for leak in leaks {
    leaked.add(leak.request, leak.until, leak.reason.description)
  }

  leaked
}

fn request_sections(labels: Labels, survey: Survey) -> Text {
  requests = survey.meter.requests
  leaked = leaks_in(survey.window, requests.leaks)

  // The end record leaves none open, so these are only in a damaged trace.
  var open = Unreleased { window: survey.window }
  for request in requests.open { open.add(request, survey.meter.now, "the damage") }

  text = "Requests never released: {leaked.count}\n{leaked.rows(labels)}"
  if open.count == 0 { return text }
  "{text}\nRequests open where the trace breaks off: {open.count}\n{open.rows(labels)}"
}

pub fn report(labels: Labels, survey: Survey, is_damaged: Bool, shows_window: Bool) -> Text {
  (meter, usage) = (survey.meter, survey.usage())
  extent = if is_damaged { "The trace is damaged. What can be read" } else { "The trace" }
  span = "from {seconds(usage.from)} s until {seconds(usage.until)} s"
  window_line = "The window is {span}, with {seconds(usage.lost_time)} s lost to overflow.\n"
  """
    {extent} lasts {seconds(meter.now)} s, with {seconds(meter.lost_time)} s lost to overflow.
    {if shows_window { window_line } else { "" }}
    {charge_table(labels, usage.ledger)}
    {request_sections(labels, survey)}
    Requests that ended in an overflow: {survey.ended_in_overflow}
    Releases with no open request: {survey.stray_releases}

    """
}
