import ./generated
import ./model { Model }
import ./requests { Leak }
import ./samples { Step }
import ./timeline { Timeline }
import ./trace { Header }

// The lines of the report's paragraphs: its length, the charge, the leaks, any requests that are
// open where it breaks off, and the counts.
fn paragraphs(bytes: [u8]) -> List<List<Text>> {
  var timeline = Timeline.open(bytes), meter = Meter(timeline.header())
  while timeline.next() is some(event) { meter.apply(event) }
  text = report(Labels(timeline.header()), meter, is_damaged: timeline.damage is not none)
  text.split_text("\n\n").map(paragraph => paragraph.lines().map(line => model.unpadded(line)))
}

test "each charge is printed beside its own name, at its own rank" (seed: u64) {
  recording = generated.recording(seed)
  expected = Model.of(recording)
  features = expected.header.features
  printed = paragraphs(recording.trace())
  (length, lost) = (model.seconds(expected.now), model.seconds(expected.lost_time))
  expect printed[0] == ["The trace lasts {length} s, with {lost} s lost to overflow."]

  rows = printed[1][1..]
  expect rows.size == features.size + 4

  // A feature comes after the costlier ones, and after equal ones that the header lists first.
  charges = features.map(name => expected.charge_of(name))
  for id, charge in charges {
    ahead = charges.count(other => other > charge) + charges[..id].count(other => other == charge)
    expect rows[ahead].starts_with("{ahead + 1} {features[id]} {model.picocoulombs(charge)} ")
  }

  others = [
    ("idle", expected.charge_of("idle")),
    ("unknown: on with no request", expected.charge_of("unrequested")),
    ("unknown: lost to overflow", expected.charge_of("lost")),
    ("total", expected.accounts.values().sum()),
  ]

  for place, (name, charge) in others {
    expect rows[features.size + place].starts_with("{name} {model.picocoulombs(charge)} ")
  }
}

// The paragraph has to count these requests and no others, and list them, longest held first.
fn expect_requests(paragraph: [Text], title: Str, header: Header, all: [Leak], last_moment: Str) {
  groups = all.group_by(leak => {
    (leak.request.feature, leak.request.component, leak.request.slot, leak.reason is :slot_reused)
  })

  var expected_rows = List<Text>()
  for (feature, component, slot, is_reused), leaks in groups {
    who = "{header.features[feature]} {header.components[component].name} {slot}"
    first = model.seconds(leaks[0].request.since)
    held = model.seconds(leaks.sum(leak => leak.until - leak.request.since))
    ending = if is_reused { "its slot's reuse" } else { last_moment }
    expected_rows.push("{who} {leaks.size} {first} {held} {ending}")
  }

  expect paragraph[0] == "{title}: {all.size}"
  rows = paragraph[if all.is_empty() { 1 } else { 2 }..]
  expect rows.sorted() == expected_rows.sorted()

  held_times = rows.filter_map(row => {
    cells = row.replace(" (", "(").words().list()  // A namesake's number is part of its cell.
    cells[5].replace(".", "").to_int()
  })

  expect held_times.size == rows.size and held_times.reversed().is_sorted()
}

test "every request that was never released is printed, and no other" (seed: u64) {
  recording = generated.recording(seed)
  expected = Model.of(recording)
  header = expected.header
  printed = paragraphs(recording.trace())
  expect_requests(printed[2], "Requests never released", header, expected.leaks, "the trace's end")
  expect printed[3] == [
    "Requests that ended in an overflow: {expected.ended_in_overflow}",
    "Releases with no open request: {expected.stray_releases}",
  ]
}

test "without its end, a trace still blames reused slots, and lists what's open apart" (seed: u64) {
  var recording = generated.recording(seed)
  recording.steps.push(Step { wait: 0, action: :tick })  // No time is left for the end record.
  expected = Model.of(recording)
  header = expected.header
  bytes = recording.trace()
  printed = paragraphs(bytes[..bytes.size - 1])

  reused = expected.leaks.filter(leak => leak.reason is :slot_reused)
  expect_requests(printed[2], "Requests never released", header, reused, "the trace's end")

  open = expected.leaks.filter(leak => leak.reason is :trace_ended)
  expect printed.size == if open.is_empty() { 4 } else { 5 }
  if not open.is_empty() {
    title = "Requests open where the trace breaks off"
    expect_requests(printed[3], title, header, open, "the damage")
  }
}
