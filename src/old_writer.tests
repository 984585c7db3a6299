// These tests call the real C writer. The expected bytes were worked out by hand from FORMAT.md.
import ./generated
import ./model { Model }
import ./samples { Recording, Step }
import ./timeline { Timeline }
import ./trace { Component }

fn tiny_header() -> Header {
  cpu = Component { name: "c", microamps: [1, 2, 3, 0x104] }
  Header { fast_hz: 0x100, slow_hz: 8, components: [cpu], features: ["f", "gg"] }
}

fn records_of(calls: [Call], buffer_size: u16) -> List<u8> {
  var writer = Writer.open(tiny_header(), buffer_size)
  _ = writer.run([])
  writer.run(calls)
}

test "the header is written at once" {
  var writer = Writer.open(tiny_header(), 0)
  expect writer.run([]) == concat([
    "WPT1",
    [0, 1, 0, 0],
    [8, 0, 0, 0],
    [1],
    [1, 'c'],
    [1, 0, 0, 0, 2, 0, 0, 0, 3, 0, 0, 0, 4, 1, 0, 0],
    [2],
    [1, 'f'],
    [2, 'g', 'g'],
  ])
}

test "each record is timed by the clock in use before it, even if that wraps" {
  calls = [
    Call { fast: 900, slow: 5, action: :set_level(0, 2) },
    Call { fast: 1200, slow: 6, action: :acquire(3, 1, 0) },
    Call { fast: 0xffff_ffff, slow: 7, action: :tick },
    Call { fast: 1, slow: 8, action: :release(3) },
    Call { fast: 2, slow: 9, action: :set_level(0, 0) },
    Call { fast: 77, slow: 19, action: :finish },
  ]

  expect records_of(calls, 100) == concat([
    [0x20, 5],
    [0x43, 0xac, 2, 1, 0],
    [0xc0, 0xcf, 0xf6, 0xff, 0xff, 0x0f],
    [0x83, 2],
    [0x00, 1],
    [0xc1, 10],
  ])
}

test "an overflow tells how long it lasted, and what the watch was doing after it" {
  calls = [
    Call { fast: 0, slow: 1, action: :acquire(0, 0, 0) },
    Call { fast: 0, slow: 2, action: :acquire(1, 0, 0) },
    Call { fast: 0, slow: 5, action: :acquire(0, 1, 0) },  // This is the first to be dropped.
    Call { fast: 0, slow: 9, action: :set_level(0, 1) },   // This would have fitted.
    Call { fast: 50, slow: 9, action: :flush },
    Call { fast: 57, slow: 9, action: :finish },
  ]

  expect records_of(calls, 10) == concat([
    [0x40, 1, 0, 0],
    [0x41, 1, 0, 0],
    [0xc2, 3, 50, 4, 2],
    [1, 0, 0, 0],
    [2, 0, 0, 0, 0, 0, 0, 0],
    [0x40, 0, 1, 0],
    [0xc1, 7],
  ])
}

// A recording with up to three more flushes after each step.
fn with_flushes(recording: Recording, wait: u32) -> Recording {
  var steps = List<Step>()
  for place, step in recording.steps {
    steps.push(step)
    steps.grow_by(place % 4, Step { wait, action: :flush })
  }

  Recording { ..recording, steps }
}

test "a trace lasts as long as the watch did, if no counter laps between two calls" (seed: u64) {
  recording = with_flushes(generated.recording(seed), each(0x8000_0000, 0xffff_ffff))
  bytes = recording.trace()
  var timeline = Timeline.open(bytes), length = 0
  while timeline.next() is some(event) { length = event.until }
  expect length == Model.of(recording).now and timeline.damage is none
}

test "outside an overflow, flushes change no byte unless a counter laps" (seed: u64) {
  recording = Recording { ..generated.recording(seed), buffer_size: 60_000 }
  unflushed = recording.steps.filter(step => step.action is not :flush)
  flushed = unflushed.flat_map(step => {
    early = step.wait / 3
    [Step { wait: early, action: :flush }, Step { ..step, wait: step.wait - early }]
  })

  expect Recording { ..recording, steps: flushed }.trace()
    == Recording { ..recording, steps: unflushed }.trace()
}

test "a name that the format can't hold is refused" {
  name = each("", "a b", "é", "a\0b", "x".repeat(32))
  expect Writer.open(Header { ..tiny_header(), features: [name] }, 9) fails glue.LibraryError { .. }
}

test "a call that names something unlisted, or follows the end, is refused" {
  first = each(Action.set_level(1, 1), :acquire(0, 2, 0), :acquire(0, 0, 1), :finish)
  calls = [Call { fast: 0, slow: 0, action: first }, Call { fast: 0, slow: 0, action: :tick }]
  expect records_of(calls, 9) fails glue.LibraryError { .. }
}
