import ./generated
import ./model { Model }
import ./samples { Recording }
import ./timeline { Timeline }

test "each event's line says what the firmware logged" (seed: u64) {
  recording = Recording { ..generated.recording(seed), buffer_size: 60_000 }
  header = Model.of(recording).header
  (components, features) = (header.components, header.features)
  var expected = List<Text>()
  for step in recording.steps {
    match step.action {
      :set_level(part, level) => expected.push("{components[part].name} goes to level {level}")
      :acquire(slot, feature, part) =>
        expected.push("{features[feature]} requests {components[part].name} in slot {slot}")
      :release(slot) => expected.push("slot {slot} is released")
      :tick => expected.push("tick")
      :flush | :finish => {}
    }
  }

  bytes = recording.trace()
  var timeline = Timeline.open(bytes)
  labels = Labels(timeline.header())
  for what in expected + ["end"] {
    event = timeline.next() else panic("an event is missing")
    line = event_line(labels, WatchState(), event)  // Only an overflow needs the state.
    expect model.unpadded(line) == "{model.seconds(event.at)} {what}"
  }
}
