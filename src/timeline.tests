import ./generated
import ./old_reader { Decoder }
import ./samples

test "every record that the old reader finds becomes an event, in order" (seed: u64) {
  bytes = generated.recording(seed).trace()
  var timeline = Timeline.open(bytes), decoder = Decoder.open(bytes)
  for reading in decoder.read(u16.max_value()) {
    if reading is :record(record) { expect timeline.next()?.change == record.change }
  }

  expect timeline.next() is none and timeline.damage is none
}

test "a good end record doesn't undo the damage before it" {
  bytes = samples.with_records(samples.header(), samples.forever)
  var timeline = Timeline.open(bytes)
  for _ in 0..3 {
    expect timeline.next() is none
    expect timeline.damage == Damage { offset: samples.header_size, problem: :too_long }
  }
}

pub fn passes_for_whole(bytes: [u8]) -> Bool {
  var timeline = Timeline.open(bytes) catch _ { return false }
  while timeline.next() is not none {}
  timeline.damage is none
}

// A record can take 16 of them as its fields, and the header 17.
test "no file with 81 zeros in a row passes for a whole trace" (seed: u64) {
  whole = generated.recording(seed).trace()
  expect passes_for_whole(whole)
  for start in 0..whole.size {
    for size in [81, 82] {
      expect not passes_for_whole(concat([whole[..start], List.filled(size, u8(0)), [0xc1, 0]]))
    }
  }
}
