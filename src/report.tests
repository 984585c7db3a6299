import ./generated
import ./model { Model }
import ./samples { Recording }
import ./timeline { Timeline }

// The lines of the report's four paragraphs: its length, the charge, the leaks and the counts.
fn paragraphs(recording: Recording) -> List<List<Text>> {
  bytes = recording.trace()
  var timeline = Timeline.open(bytes), meter = Meter(timeline.header())
  while timeline.next() is some(event) { meter.apply(event) }
  text = report(timeline.header(), meter, is_damaged: false)
  text.split_text("\n\n").map(paragraph => paragraph.lines().map(line => model.unpadded(line)))
}

test "each charge is printed beside its own name, at its own rank" (seed: u64) {
  recording = generated.recording(seed)
  expected = Model.of(recording)
  features = recording.header.features
  printed = paragraphs(recording)
  rows = printed[1][1..]
  expect rows.size == features.size + 4

  // A feature comes after the costlier ones, and after equal ones that the header lists first.
  charges = features.map(name => expected.charge_of(name))
  for id, charge in charges {
    ahead = charges.count(other => other > charge) + charges[..id].count(other => other == charge)
    expect rows[ahead].starts_with("{ahead + 1} {features[id]} {model.picocoulombs(charge)} ")
  }

  others = [
    ("idle", expected.charge_of("idle")),
    ("unknown: on with no request", expected.charge_of("unrequested")),
    ("unknown: lost to overflow", expected.charge_of("lost")),
    ("total", expected.accounts.values().sum()),
  ]

  for place, (name, charge) in others {
    expect rows[features.size + place].starts_with("{name} {model.picocoulombs(charge)} ")
  }
}

test "every request that was never released is printed, and no other" (seed: u64) {
  recording = generated.recording(seed)
  (header, expected) = (recording.header, Model.of(recording))
  groups = expected.leaks.group_by(leak => {
    (leak.request.feature, leak.request.component, leak.request.slot, leak.reason is :slot_reused)
  })

  var expected_rows = List<Text>()
  for (feature, component, slot, is_reused), leaks in groups {
    who = "{header.features[feature]} {header.components[component].name} {slot}"
    first = model.seconds(leaks[0].request.since)
    held = model.seconds(leaks.sum(leak => leak.until - leak.request.since))
    ending = if is_reused { "its slot's reuse" } else { "the trace's end" }
    expected_rows.push("{who} {leaks.size} {first} {held} {ending}")
  }

  printed = paragraphs(recording)
  expect printed[2][0] == "Requests never released: {expected.leaks.size}"
  rows = printed[2][if expected.leaks.is_empty() { 1 } else { 2 }..]
  expect rows.sorted() == expected_rows.sorted()

  held_times = rows.filter_map(row => row.words().list()[5].replace(".", "").to_int())
  expect held_times.size == rows.size and held_times.reversed().is_sorted()
  expect printed[3] == [
    "Requests that ended in an overflow: {expected.ended_in_overflow}",
    "Releases with no open request: {expected.stray_releases}",
  ]
}
