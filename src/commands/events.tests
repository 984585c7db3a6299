// The events command.
import server/scenarios { CommandResult, run_command }
import /src/generated
import /src/handwritten { Loss }
import /src/main { unfinished, with_demo, with_trace }
import /src/meter { Meter }
import /src/model { Model }
import /src/samples
import /src/timeline { Timeline }
import /src/trace { Component, Level }
import ./watches { one_overflow, radio_watch }

test "events lists each record at its joined time" with scenarios {
  stdout = """
          0.500000  cpu goes to level 1
          0.500001  sync requests radio in slot 63
          0.500003  tick
          0.500006  overflow: 3 records lost, until 0.750106; cpu is now at level 0; radio is now at level 3
          0.750106  music requests cpu in slot 1
          0.875106  slot 63 is released
          0.875106  end

    """
  with_trace(samples.every_kind(), () => {
    expect run_command("events trace") == CommandResult { stdout }
  })
}

test "events lists what comes before damage, and then reports it" with scenarios {
  with_trace(samples.every_kind()[..80], () => {
    expect run_command("events trace") == CommandResult {
      exit_code: 1,
      stdout: "      0.500000  cpu goes to level 1\n",
      stderr: "watchtrace: byte 77: the trace is cut short\n",
    }
  })
}

test "events lists those in a window, and an overflow that reaches into it" with scenarios {
  overflow = "      1.015000  overflow: 7 records lost, until 2.025000; cpu is now at level 0; slot 0 ended\n"
  level = "      2.525000  radio goes to level 2\n"
  (edges, stdout) = each(
    ("--from 1.5 --to 3.025", "{overflow}{level}"),
    ("--from 2.025 --to 2.525001", "{level}"),
    ("--from 1.015 --to 1.015001", "{overflow}"),
    ("--from 1.5 --to 1.6", "{overflow}"),
    ("--from 1.000001 --to 1.015", ""),
    ("--to 1", ""),
    ("--from 4.025", "      4.025000  cpu goes to level 1\n"),
  )
  with_trace(one_overflow(), () => {
    expect run_command("events trace {edges}") == unfinished(one_overflow(), stdout)
  })
}

test "an event's line is the same in any window" (seed: u64) with scenarios {
  bytes = generated.recording(seed).trace()
  with_trace(bytes, () => {
    whole = run_command("events trace").stdout
    for window in generated.windows(bytes, seed) {
      edges = "--from {model.seconds(window.from)} --to {model.seconds(window.end())}"
      part = run_command("events trace {edges}")
      expect part.exit_code == 0 and whole.contains(part.stdout)
    }
  })
}

test "events shows that an overflow ended a request, which isn't a leak" with scenarios {
  stdout = """
       1262.023209  steps requests cpu in slot 0
       1262.023209  cpu goes to level 1
       1262.029209  overflow: 480 records lost, until 1380.025379; slot 0 ended
       1380.025379  steps requests cpu in slot 0
       1380.031379  slot 0 is released
       1380.031379  cpu goes to level 0

    """
  with_demo(() => {
    expect run_command("events trace --from 1262 --to 1381") == CommandResult { stdout }
  })
}

test "an overflow's line has what it changed, even from before the window" with scenarios {
  var header = radio_watch()
  header.components.push(Component { name: "gps", microamps: [3, 5200, 9000, 20_000] })
  on_after: List<(Text, Level)> = [("gps", 2)]
  bytes = handwritten.trace(header, [
    (0s, :acquire(slot: 5, "sync", "radio")),
    (0s, :acquire(slot: 2, "steps", "cpu")),
    (0s, :acquire(slot: 3, "sync", "radio")),
    (0s, :level("radio", 1)),
    (1.5s, :overflow(Loss { asleep: 1s, dropped: 7, on_after, kept_slots: [3, 6] })),
    // This doesn't keep slot 6, but that was never open.
    (4s, :overflow(Loss { asleep: 500ms, dropped: 1, on_after, kept_slots: [3] })),
    (5.5s, :level("gps", 0)),
  ])
  stdout = """
          1.500000  overflow: 7 records lost, until 2.500000; radio is now at level 0; gps is now at level 2; slot 2 ended; slot 5 ended
          4.000000  overflow: 1 record lost, until 4.500000
          5.500000  gps goes to level 0

    """
  with_trace(bytes, () => {
    expect run_command("events trace --from 2") == unfinished(bytes, stdout)
  })
}

test "an overflow ends a reused slot once, and the next one doesn't end it again" with scenarios {
  bytes = handwritten.trace(radio_watch(), [
    (0s, :acquire(slot: 3, "steps", "radio")),
    (0.1s, :acquire(slot: 3, "sync", "radio")),
    (0.1s, :acquire(slot: 4, "steps", "cpu")),
    (0.1s, :level("cpu", 1)),
    (0.115s, :overflow(Loss { running: 10ms, asleep: 100ms, dropped: 1 })),
    (1.625s, :overflow(Loss { asleep: 200ms, dropped: 2, on_after: [("radio", 2)] })),
    (1.825s, :acquire(slot: 3, "steps", "radio")),
    (1.875s, :level("radio", 0)),
  ])
  stdout = """
          0.000000  steps requests radio in slot 3
          0.100000  sync requests radio in slot 3
          0.100000  steps requests cpu in slot 4
          0.100000  cpu goes to level 1
          0.115000  overflow: 1 record lost, until 0.225000; cpu is now at level 0; slot 3 ended; slot 4 ended
          1.625000  overflow: 2 records lost, until 1.825000; radio is now at level 2
          1.825000  steps requests radio in slot 3
          1.875000  radio goes to level 0

    """
  with_trace(bytes, () => {
    expect run_command("events trace") == unfinished(bytes, stdout)
  })
}

// What a person knows of the watch from reading the lines of `events`.
data Told { levels: Map<Text, Text> = Map(), open_slots: Set<Text> = Set() }

// Makes a name and its number one word.
fn joined(text: Str) -> Text { text.replace(" (", "(") }

fn Told.follow(edit self, line: Str) {
  for phrase in joined(line.trim().cut(' ').1 else "").split_text("; ") {
    match phrase.words().list() {
      [name, "goes", "to", "level", level] => @levels[name] = level
      [name, "is", "now", "at", "level", level] => {
        expect (@levels.get(name) else "0") != level
        @levels[name] = level
      }
      [_, "requests", _, "in", "slot", slot] => @open_slots.add(slot)
      ["slot", slot, "is", "released"] => _ = @open_slots.swap_remove(slot)
      ["slot", slot, "ended"] => { expect @open_slots.swap_remove(slot) }
      ["end"] => @open_slots = Set()
      ["tick"] | ["overflow:", _, _, "lost,", "until", _] => {}
      else => panic("a line can't be understood")
    }
  }
}

test "events tells of every change to a level or a slot, and no other" (seed: u64) with scenarios {
  recording = generated.recording(seed)
  (bytes, components) = (recording.trace(), Model.of(recording).header.components)
  with_trace(bytes, () => {
    var timeline = Timeline.open(bytes), meter = Meter(timeline.header()), told = Told {}
    for line in run_command("events trace").stdout.lines() {
      told.follow(line)
      meter.apply(timeline.next() else panic("a line has no event"))
      expect told.open_slots == Set.of(meter.requests.open.map(request => "{request.slot}"))
      for id, load in meter.loads {
        expect (told.levels.get(joined(components[id].name)) else "0") == "{load.level}"
      }
    }

    expect timeline.next() is none
  })
}
