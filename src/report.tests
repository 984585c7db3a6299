import ./generated { for_each_window }
import ./model { Model }
import ./requests { Leak }
import ./samples { Recording, Step }
import ./survey { survey_of }
import ./timeline { Timeline, passes_for_whole }
import ./trace { Header }

// The lines of the report's paragraphs: its length, the charge, the leaks, any requests that are
// open where it breaks off, and the counts.
fn paragraphs(bytes: [u8], window: Window) -> List<List<Text>> {
  (labels, is_damaged) = (Labels(Timeline.open(bytes).header()), not passes_for_whole(bytes))
  text = report(labels, survey_of(bytes, window), is_damaged, shows_window: window != Window {})
  text.split_text("\n\n").map(paragraph => paragraph.lines().map(line => model.unpadded(line)))
}

fn expect_charges(recording: Recording, window: Window) {
  (whole, expected) = (Model.of(recording), Model.of(recording, window))
  features = expected.header.features
  printed = paragraphs(recording.trace(), window)
  (length, lost) = (model.seconds(whole.now), model.seconds(whole.lost_time))
  var top: List<Text> = ["The trace lasts {length} s, with {lost} s lost to overflow."]
  if window != Window {} {
    until = min(window.to else whole.now, whole.now)
    span = "from {model.seconds(window.from)} s until {model.seconds(until)} s"
    top.push("The window is {span}, with {model.seconds(expected.lost_time)} s lost to overflow.")
  }

  expect printed[0] == top

  rows = printed[1][1..]
  expect rows.size == features.size + 4

  // A feature comes after the costlier ones, and after equal ones that the header lists first.
  charges = features.map(name => expected.charge_of(name))
  for id, charge in charges {
    ahead = charges.count(other => other > charge) + charges[..id].count(other => other == charge)
    expect rows[ahead].starts_with("{ahead + 1} {features[id]} {model.picocoulombs(charge)} ")
  }

  others = [
    ("idle", expected.charge_of("idle")),
    ("unknown: on with no request", expected.charge_of("unrequested")),
    ("unknown: lost to overflow", expected.charge_of("lost")),
    ("total", expected.accounts.values().sum()),
  ]

  for place, (name, charge) in others {
    expect rows[features.size + place].starts_with("{name} {model.picocoulombs(charge)} ")
  }
}

test "each charge is printed beside its own name, at its own rank" (seed: u64) {
  recording = generated.recording(seed)
  for_each_window(recording.trace(), seed, window => expect_charges(recording, window))
}

test "no word of the report can name a feature so that two rows print alike" {
  words = paragraphs(samples.write([]), Window {})[1].join(" ")
  for word in words.words() {
    header = Header { ..samples.header(), features: [word] }
    rows = paragraphs(samples.with_records(header, [0xc1, 0]), Window {})[1]

    // Every charge is 0, so without its rank a row only differs by its name.
    expect Set.of(rows.map(row => row.replace("1 ", ""))).size == rows.size
  }
}

// The paragraph has to count these requests and no others, and list them, longest held first.
fn expect_requests(paragraph: [Text], title: Str, expected: Model, all: [Leak], last_moment: Str) {
  header = expected.header
  groups = all.group_by(leak => {
    (leak.request.feature, leak.request.component, leak.request.slot, leak.reason is :slot_reused)
  })

  var expected_rows = List<Text>()
  for (feature, component, slot, is_reused), leaks in groups {
    who = "{header.features[feature]} {header.components[component].name} {slot}"
    first = model.seconds(leaks[0].request.since)
    held = model.seconds(leaks.sum(leak => expected.time_held(leak)))
    ending = if is_reused { "its slot's reuse" } else { last_moment }
    expected_rows.push("{who} {leaks.size} {first} {held} {ending}")
  }

  expect paragraph[0] == "{title}: {all.size}"
  rows = paragraph[if all.is_empty() { 1 } else { 2 }..]
  expect rows.sorted() == expected_rows.sorted()

  held_times = rows.filter_map(row => {
    cells = row.replace(" (", "(").words().list()  // A namesake's number is part of its cell.
    cells[5].replace(".", "").to_int()
  })

  expect held_times.size == rows.size and held_times.reversed().is_sorted()
}

test "every request that was never released is printed, and no other" (seed: u64) {
  recording = generated.recording(seed)
  bytes = recording.trace()
  for_each_window(bytes, seed, window => {
    (expected, printed) = (Model.of(recording, window), paragraphs(bytes, window))
    leaks = expected.listed_leaks()
    expect_requests(printed[2], "Requests never released", expected, leaks, "the trace's end")
    expect printed[3] == [
      "Requests that ended in an overflow: {expected.ended_in_overflow}",
      "Releases with no open request: {expected.stray_releases}",
    ]
  })
}

test "without its end, a trace still blames reused slots, and lists what's open apart" (seed: u64) {
  var recording = generated.recording(seed)
  recording.steps.push(Step { wait: 0, action: :tick })  // No time is left for the end record.
  bytes = recording.trace()
  for_each_window(bytes, seed, window => {
    (expected, printed) = (Model.of(recording, window), paragraphs(bytes[..bytes.size - 1], window))
    reused = expected.listed_leaks().filter(leak => leak.reason is :slot_reused)
    expect_requests(printed[2], "Requests never released", expected, reused, "the trace's end")

    open = expected.listed_leaks().filter(leak => leak.reason is :trace_ended)
    expect printed.size == if open.is_empty() { 4 } else { 5 }
    if not open.is_empty() {
      title = "Requests open where the trace breaks off"
      expect_requests(printed[3], title, expected, open, "the damage")
    }
  })
}

fn largest_of(features: [Int], idle: Int, unrequested: Int, lost: Int) -> Text {
  var ledger = Ledger(3)
  for feature, charge in features { ledger.book(charge, :held([feature])) }
  ledger.book(idle, :idle)
  ledger.book(unrequested, :unrequested)
  ledger.book(lost, :lost)
  labels = Labels(samples.header())
  largest_cause(labels, ledger) else "none"
}

test largest_of {
  [0, 0, 0], 0, 0, 0 => "none"
  [1, 2, 2], 2, 2, 2 => "steps"
  [1, 1, 1], 2, 2, 2 => "idle"
  [1, 1, 1], 1, 2, 2 => "unknown: on with no request"
  [0, 0, 0], 0, 0, 1 => "unknown: lost to overflow"
}
