import random
import ./generated { for_each_window }
import ./listing
import ./model { Model, ModelStretch }
import ./stretches { Use }
import ./survey { survey_of }

fn use_of(component: Int, cause: Cause) -> Use { Use { component, level: 1, cause } }

fn activity_named(name: Str) -> Activity {
  match name {
    "idle" => :known([])
    "lost" => :lost
    "nobody" => :known([use_of(0, :unrequested)])
    "a" => :known([use_of(0, :held([0]))])
    "b" => :known([use_of(0, :held([1]))])
    "both" => :known([use_of(0, :held([0, 1]))])
    "radio_a" => :known([use_of(1, :held([0]))])
    else => panic("no such activity")
  }
}

// Folds stretches that are given by name and length. Each draws 2 microamperes.
fn folded(minimum: Time, stretches: [(Str, Int)]) -> Text {
  var growing: Line? = none, lines = List<Line>(), now = 0
  for (name, length) in stretches {
    activity = activity_named(name)
    stretch = Stretch { from: now, until: now + length, charge: 2 * length, activity }
    if fold(edit growing, stretch, name, minimum) is some(ended) { lines.push(ended) }
    now += length
  }

  if growing is some(last) { lines.push(last) }
  expect lines.all(line => line.span.charge == 2 * (line.span.until - line.span.from))
  lines
    .map(line => "{line.span.from}-{line.span.until} {line.responsible} +{line.brief_count}")
    .join(", ")
}

test folded {
  5, []                                     => ""
  5, [("a", 1), ("idle", 9)]                => "0-1 a +0, 1-10 idle +0"
  5, [("idle", 9), ("a", 4), ("idle", 9)]   => "0-22 idle +1"
  5, [("idle", 9), ("a", 5), ("idle", 9)]   => "0-9 idle +0, 9-14 a +0, 14-23 idle +0"
  5, [("idle", 1), ("a", 1), ("idle", 1), ("b", 1)] => "0-4 idle +2"
  5, [("idle", 9), ("a", 1), ("b", 1), ("a", 9)] => "0-11 idle +2, 11-20 a +0"
  5, [("nobody", 9), ("idle", 1), ("a", 1)] => "0-11 nobody +2"
  5, [("idle", 9), ("a", 2), ("b", 2)]      => "0-13 idle +2"
  5, [("idle", 9), ("a", 2), ("b", 3)]      => "0-11 idle +1, 11-14 b +0"
  5, [("idle", 9), ("a", 4), ("idle", 1), ("a", 4)] => "0-18 idle +2"
  0, [("idle", 9), ("a", 1), ("idle", 9)]   => "0-9 idle +0, 9-10 a +0, 10-19 idle +0"
}

test "lost time and known time never share a line" {
  name = each("idle", "nobody", "a")
  expect folded(5, [(name, 9), ("lost", 1), (name, 9)])
    == "0-9 {name} +0, 9-10 lost +0, 10-19 {name} +0"
  expect folded(5, [("lost", 1), (name, 1), ("lost", 1)])
    == "0-1 lost +0, 1-2 {name} +0, 2-3 lost +0"
}

test "a line only takes in time that all of its features held something for" {
  name = each("idle", "nobody", "b")
  expect folded(5, [("a", 9), (name, 1)]) == "0-9 a +0, 9-10 {name} +0"
  expect folded(5, [("both", 9), ("a", 1)]) == "0-9 both +0, 9-10 a +0"
  expect folded(5, [("a", 9), ("both", 1), ("radio_a", 1)]) == "0-11 a +2"
}

fn lines_of(bytes: [u8], window: Window, minimum: Time) -> List<Line> {
  var timeline = Timeline.open(bytes), lines = List<Line>()
  labels = Labels(timeline.header())
  each_line(edit timeline, labels, window, minimum, line => lines.push(line))
  lines
}

// The least and the greatest that fold, the length of one stretch and of a few in a row, and a
// microsecond more than each of those.
fn minimums(stretches: [ModelStretch], seed: u64) -> List<Int> {
  var rng = random.new(seed)
  lengths = stretches.map(stretch => stretch.until - stretch.from)
  one = rng.choice(lengths) else 0
  few = lengths[rng.between(0, lengths.size)..].first_items(rng.between(2, 5)).sum()
  [1, one, one + 1, max(few, 1), few + 1, Int.max_value()]
}

fn expected_line(stretches: [ModelStretch]) -> Text {
  (first, last) = (stretches[0], stretches[stretches.size - 1])
  charge = model.picocoulombs(stretches.sum(stretch => stretch.charge))
  line = "{model.seconds(first.from)} {model.seconds(last.until)} {charge} {first.responsible}"
  others = stretches.count(stretch => stretch.responsible != first.responsible)
  if others == 0 { line } else { "{line} (+{others} brief)" }
}

test "each printed line has the model's times, charge, names and count" (seed: u64) {
  recording = generated.recording(seed)
  bytes = recording.trace()
  for_each_window(bytes, seed, window => {
    expected = Model.of(recording, window)
    for minimum in [0] + minimums(expected.stretches, seed) {
      expect lines_of(bytes, window, minimum)
          .map(line => model.unpadded(listing.stretch_line(line)))
        == expected.lines(minimum).map(stretches => expected_line(stretches))
    }
  })
}

test "the lines add up to the report's time and charge, and to the lost part of each" (seed: u64) {
  recording = generated.recording(seed)
  (bytes, whole) = (recording.trace(), Model.of(recording))
  for_each_window(bytes, seed, window => {
    usage = survey_of(bytes, window).usage()
    for minimum in [0] + minimums(whole.stretches, seed) {
      lines = lines_of(bytes, window, minimum)
      spans = lines.map(line => line.span)
      expect spans.map(span => span.from) + [usage.until]
        == [usage.from] + spans.map(span => span.until)
      expect spans.sum(span => span.charge) == usage.ledger.total

      lost = lines.filter(line => line.responsible == model.lost_text).map(line => line.span)
      expect lost.sum(span => span.until - span.from) == usage.lost_time
      expect lost.sum(span => span.charge) == usage.ledger.lost
    }
  })
}

test "no line hides --min or more in a row" (seed: u64) {
  recording = generated.recording(seed)
  bytes = recording.trace()
  for_each_window(bytes, seed, window => {
    stretches = Model.of(recording, window).stretches
    for minimum in minimums(stretches, seed) {
      for line in lines_of(bytes, window, minimum) {
        var hidden = 0
        for stretch in stretches {
          if not (line.span.from <= stretch.from < line.span.until) { continue }
          is_shown = stretch.responsible == line.responsible
          hidden = if is_shown { 0 } else { hidden + stretch.until - stretch.from }
          expect hidden < minimum
        }
      }
    }
  })
}
