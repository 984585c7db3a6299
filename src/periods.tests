import random
import ./generated
import ./labels { Labels }
import ./listing
import ./model { Model }
import ./samples { Recording }
import ./survey { survey_of }
import ./trace { Header }

fn periods_of(bytes: [u8], window: Window, length: Length) -> List<Usage> {
  var timeline = Timeline.open(bytes), periods = List<Usage>()
  each_period(edit timeline, window, length, period => periods.push(period))
  periods
}

// The line for a period, from the model of just that window.
fn expected_line(recording: Recording, from: Int, until: Int) -> Text {
  expected = Model.of(recording, Window { from, to: until })
  causes = expected.header.features.map(name => (name, name)) + [
    ("idle", "idle"),
    ("unrequested", "unknown: on with no request"),
    ("lost", "unknown: lost to overflow"),
  ]

  var largest = "-", most: i128 = 0
  for (payer, name) in causes {
    if expected.charge_of(payer) > most { (largest, most) = (name, expected.charge_of(payer)) }
  }

  total = expected.accounts.values().sum()
  nanoamps = (total * 10_000 / (until - from) + 5) / 10
  current = "{nanoamps / 1000}.{Int(nanoamps % 1000).zero_pad(3)}"
  times = "{model.seconds(from)} {model.seconds(until)}"
  "{times} {model.picocoulombs(total)} {current} {model.seconds(expected.lost_time)} {largest}"
}

test "periods fill the window, and each agrees with the report and the model" (seed: u64) {
  recording = generated.recording(seed)
  bytes = recording.trace()
  (labels, trace_end) = (Labels(Timeline.open(bytes).header()), Model.of(recording).now)
  var rng = random.new(seed)
  for window in generated.windows(bytes, seed) {
    end = min(window.to else trace_end, trace_end)
    length = max((end - window.from) / rng.between(1, 4) + rng.below(2), 1)
    var from = window.from
    for period in periods_of(bytes, window, length) {
      until = min(from + length, end)
      expect from < until and period == survey_of(bytes, Window { from, to: until }).usage()
      expect model.unpadded(listing.period_line(labels, period))
        == expected_line(recording, from, until)
      from = until
    }

    expect from == end
  }
}

test "a period can reach the last time that can be counted" {
  header = Header { ..samples.header(), slow_hz: 1_000_000 }
  (bytes, last) = (samples.with_records(header, samples.forever), Int.max_value())
  periods = periods_of(bytes, Window { from: 5 }, last - 7)
  expect periods.map(period => (period.from, period.until)) == [(5, last - 2), (last - 2, last)]
  expect periods_of(bytes, Window { from: last }, last).is_empty()
}
