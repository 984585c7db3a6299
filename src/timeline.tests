import ./generated
import ./old_reader { Decoder }
import ./samples

test "every record that the old reader finds becomes an event, in order" (seed: u64) {
  bytes = generated.recording(seed).trace()
  var timeline = Timeline.open(bytes), decoder = Decoder.open(bytes)
  for reading in decoder.read(u16.max_value()) {
    if reading is :record(record) { expect timeline.next()?.change == record.change }
  }

  expect timeline.next() is none and timeline.damage is none
}

test "a good end record doesn't undo the damage before it" {
  forever: List<u8> = [0xc0, 255, 255, 255, 255, 255, 255, 255, 255, 127]
  bytes = concat([samples.write([])[..samples.header_size], forever, [0xc1, 0]])
  var timeline = Timeline.open(bytes)
  for _ in 0..3 {
    expect timeline.next() is none
    expect timeline.damage == Damage { offset: samples.header_size, problem: :too_long }
  }
}
