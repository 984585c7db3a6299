// These tests run the real main on a simulated machine.
import random
import system { Disk, Fs }
import server/scenarios {
  CommandResult, read_file, read_file_bytes, run_command, start_command, write_file,
}
import ./commands/watches { cpu, leaky_radio, one_overflow, radio_watch }
import ./generated
import ./handwritten { Loss }
import ./meter { Meter }
import ./model { Model }
import ./old_reader { Decoder, OldReader }
import ./samples { Recording }
import ./timeline { Timeline }
import ./trace { Component, Header, Level }

// Runs a test's commands on a machine that has these bytes in the file "trace".
pub fn with_trace(bytes: [u8], scene: fn()) {
  scenarios.run(main, autostart: false, () => {
    write_file("trace", bytes)
    scene()
  })
}

// Runs a test's commands on a machine that has three hours of the demo's watch in "trace".
pub fn with_demo(scene: fn()) {
  scenarios.run(main, autostart: false, () => {
    expect run_command("demo trace --hours 3") == CommandResult {}
    scene()
  })
}

// What a command gives for a trace that has whole records, but no end.
pub fn unfinished(bytes: [u8], stdout: Str) -> CommandResult {
  stderr = "watchtrace: byte {bytes.size}: the trace is cut short\n"
  CommandResult { exit_code: 1, stdout, stderr }
}

test "events lists each record at its joined time" with scenarios {
  stdout = """
          0.500000  cpu goes to level 1
          0.500001  sync requests radio in slot 63
          0.500003  tick
          0.500006  overflow: 3 records lost, until 0.750106; cpu is now at level 0; radio is now at level 3
          0.750106  music requests cpu in slot 1
          0.875106  slot 63 is released
          0.875106  end

    """
  with_trace(samples.every_kind(), () => {
    expect run_command("events trace") == CommandResult { stdout }
  })
}

test "events lists what comes before damage, and then reports it" with scenarios {
  with_trace(samples.every_kind()[..80], () => {
    expect run_command("events trace") == CommandResult {
      exit_code: 1,
      stdout: "      0.500000  cpu goes to level 1\n",
      stderr: "watchtrace: byte 77: the trace is cut short\n",
    }
  })
}

test "events lists those in a window, and an overflow that reaches into it" with scenarios {
  overflow = "      1.015000  overflow: 7 records lost, until 2.025000; cpu is now at level 0; slot 0 ended\n"
  level = "      2.525000  radio goes to level 2\n"
  (edges, stdout) = each(
    ("--from 1.5 --to 3.025", "{overflow}{level}"),
    ("--from 2.025 --to 2.525001", "{level}"),
    ("--from 1.015 --to 1.015001", "{overflow}"),
    ("--from 1.5 --to 1.6", "{overflow}"),
    ("--from 1.000001 --to 1.015", ""),
    ("--to 1", ""),
    ("--from 4.025", "      4.025000  cpu goes to level 1\n"),
  )
  with_trace(one_overflow(), () => {
    expect run_command("events trace {edges}") == unfinished(one_overflow(), stdout)
  })
}

test "events shows that an overflow ended a request, which isn't a leak" with scenarios {
  stdout = """
       1262.023209  steps requests cpu in slot 0
       1262.023209  cpu goes to level 1
       1262.029209  overflow: 480 records lost, until 1380.025379; slot 0 ended
       1380.025379  steps requests cpu in slot 0
       1380.031379  slot 0 is released
       1380.031379  cpu goes to level 0

    """
  with_demo(() => {
    expect run_command("events trace --from 1262 --to 1381") == CommandResult { stdout }
  })
}

test "an overflow's line has what it changed, even from before the window" with scenarios {
  var header = radio_watch()
  header.components.push(Component { name: "gps", microamps: [3, 5200, 9000, 20_000] })
  on_after: List<(Text, Level)> = [("gps", 2)]
  bytes = handwritten.trace(header, [
    (0s, :acquire(slot: 5, "sync", "radio")),
    (0s, :acquire(slot: 2, "steps", "cpu")),
    (0s, :acquire(slot: 3, "sync", "radio")),
    (0s, :level("radio", 1)),
    (1.5s, :overflow(Loss { asleep: 1s, dropped: 7, on_after, kept_slots: [3, 6] })),
    // This doesn't keep slot 6, but that was never open.
    (4s, :overflow(Loss { asleep: 500ms, dropped: 1, on_after, kept_slots: [3] })),
    (5.5s, :level("gps", 0)),
  ])
  stdout = """
          1.500000  overflow: 7 records lost, until 2.500000; radio is now at level 0; gps is now at level 2; slot 2 ended; slot 5 ended
          4.000000  overflow: 1 record lost, until 4.500000
          5.500000  gps goes to level 0

    """
  with_trace(bytes, () => {
    expect run_command("events trace --from 2") == unfinished(bytes, stdout)
  })
}

// What a person knows of the watch from reading the lines of `events`.
data Told { levels: Map<Text, Text> = Map(), open_slots: Set<Text> = Set() }

// Makes a name and its number one word.
fn joined(text: Str) -> Text { text.replace(" (", "(") }

fn Told.follow(edit self, line: Str) {
  for phrase in joined(line.trim().cut(' ').1 else "").split_text("; ") {
    match phrase.words().list() {
      [name, "goes", "to", "level", level] => @levels[name] = level
      [name, "is", "now", "at", "level", level] => {
        expect (@levels.get(name) else "0") != level
        @levels[name] = level
      }
      [_, "requests", _, "in", "slot", slot] => @open_slots.add(slot)
      ["slot", slot, "is", "released"] => _ = @open_slots.swap_remove(slot)
      ["slot", slot, "ended"] => { expect @open_slots.swap_remove(slot) }
      ["end"] => @open_slots = Set()
      ["tick"] | ["overflow:", _, _, "lost,", "until", _] => {}
      else => panic("a line can't be understood")
    }
  }
}

test "events tells of every change to a level or a slot, and no other" (seed: u64) with scenarios {
  recording = generated.recording(seed)
  (bytes, components) = (recording.trace(), Model.of(recording).header.components)
  with_trace(bytes, () => {
    var timeline = Timeline.open(bytes), meter = Meter(timeline.header()), told = Told {}
    for line in run_command("events trace").stdout.lines() {
      told.follow(line)
      meter.apply(timeline.next() else panic("a line has no event"))
      expect told.open_slots == Set.of(meter.requests.open.map(request => "{request.slot}"))
      for id, load in meter.loads {
        expect (told.levels.get(joined(components[id].name)) else "0") == "{load.level}"
      }
    }

    expect timeline.next() is none
  })
}

test "an event's line is the same in any window" (seed: u64) with scenarios {
  bytes = generated.recording(seed).trace()
  with_trace(bytes, () => {
    whole = run_command("events trace").stdout
    for window in generated.windows(bytes, seed) {
      edges = "--from {model.seconds(window.from)} --to {model.seconds(window.end())}"
      part = run_command("events trace {edges}")
      expect part.exit_code == 0 and whole.contains(part.stdout)
    }
  })
}

test "periods shows when the battery drained" with scenarios {
  stdout = """
          from (s)       until (s)         picocoulombs    microamperes        lost (s)  largest cause
        900.000000     2700.000000   13,056,918,042,123        7253.843      117.996170  workout
       2700.000000     4500.000000    1,269,977,144,747         705.543        0.000000  weather
       4500.000000     6300.000000    1,388,834,554,448         771.575      117.996170  weather
       6300.000000     8100.000000    1,433,702,322,976         796.501        0.000000  weather
       8100.000000     9900.000000    1,388,834,559,450         771.575      119.996208  weather
       9900.000000    10800.198698      693,443,249,376         770.322        0.000000  weather

    """
  with_demo(() => {
    expect run_command("periods trace --from 15m --every 0.5h") == CommandResult { stdout }
    hours =
      run_command("periods trace").stdout.lines()[1..].map(line => line[..14].trim().to_float())
    expect hours == [0.0, 3600.0, 7200.0, 10_800.0]
  })
}

test "periods covers what can be read, and has no empty period or cause" with scenarios {
  unpowered = Component { name: "cpu", microamps: [0, 1, 2, 3] }
  header = Header { fast_hz: 10, slow_hz: 10, components: [unpowered], features: [] }
  bytes = handwritten.trace(header, [(1.5s, :level("cpu", 1)), (2s, :tick)])
  heading = "      from (s)       until (s)         picocoulombs    microamperes        lost (s)  largest cause\n"
  lines = """
          0.000000        1.000000                    0           0.000        0.000000  -
          1.000000        2.000000              500,000           0.500        0.000000  unknown: on with no request

    """
  with_trace(bytes, () => {
    expect run_command("periods trace --every 1") == unfinished(bytes, "{heading}{lines}")
    expect run_command("periods trace --from 2") == unfinished(bytes, heading)
  })
}

test "a period of no length is refused" with scenarios {
  with_trace(leaky_radio(), () => {
    outcome = run_command("periods trace --every {each("0", "0.000000d")}")
    expect outcome.exit_code == 2 and outcome.stdout == ""
    expect outcome.stderr.contains("--every can't be 0")
  })
}

test "a day into three hours is past the end" with scenarios {
  stderr = "watchtrace: --from is past the end: what can be read lasts 10800.198698 s\n"
  with_demo(() => {
    expect run_command("stretches trace --from 1d") == CommandResult { exit_code: 2, stderr }
  })
}

test "a bad time or window is refused" with scenarios {
  command = each("report", "periods", "stretches", "events")
  (edges, complaint) = each(
    ("--from 1.5x", "must be a time"),
    ("--to -1", "must be a time"),
    ("--to 9223372036854.775808", "must be a time"),
    ("--from 2m --to 120s", "--to has to be after"),
    ("--from 2 --to 1", "--to has to be after"),
    ("--to 0", "--to has to be after"),
  )
  with_trace(one_overflow(), () => {
    outcome = run_command("{command} trace {edges}")
    expect outcome.exit_code == 2 and outcome.stdout == "" and outcome.stderr.contains(complaint)
  })
}

test "a window can't start past the end, and the refusal says where that is" with scenarios {
  command = each("report", "periods", "stretches", "events")
  stderr = "watchtrace: --from is past the end: what can be read lasts 8.000000 s\n"
  with_trace(leaky_radio(), () => {
    expect run_command("{command} trace --from {each("8.000001", "1d --to 2d")}")
      == CommandResult { exit_code: 2, stderr }
    expect run_command("{command} trace --from 8").exit_code == 0
  })
}

test "a window that starts past damage is refused, and the damage is reported" with scenarios {
  command = each("report", "periods", "stretches", "events")
  stderr = """
    watchtrace: --from is past the end: what can be read lasts 1.000000 s
    watchtrace: byte 81: the trace is cut short

    """
  with_trace(leaky_radio()[..83], () => {
    expect run_command("{command} trace --from 1.000001") == CommandResult { exit_code: 1, stderr }
  })
}

// Two features are named alarm, and two components and a feature are named led.
fn namesakes() -> List<u8> {
  led = Component { name: "led", microamps: [1, 100, 2560, 5200] }
  header = Header {
    fast_hz: 10_000,
    slow_hz: 100,
    components: [cpu(), led, led],
    features: ["alarm", "led", "alarm"],
  }

  handwritten.trace(header, [
    (0s, :acquire(slot: 0, "alarm (2)", "led (2)")),
    (0s, :level("led (2)", 2)),
    (1s, :acquire(slot: 1, "alarm (0)", "led (1)")),
    (1s, :level("led (1)", 1)),
    (1s, :acquire(slot: 2, "led", "led (2)")),
    (2s, :acquire(slot: 0, "alarm (2)", "led (1)")),
    (3s, :level("led (1)", 0)),
  ])
}

test "report tells namesakes apart by their numbers" with scenarios {
  stdout = """
    The trace is damaged. What can be read lasts 3.000000 s, with 0.000000 s lost to overflow.

    rank  cause                         picocoulombs    mAh   share
       1  alarm (2)                    3,890,000,000  0.001   49.2%
       2  led                          3,840,000,000  0.001   48.6%
       3  alarm (0)                      150,000,000  0.000    1.9%
          idle                            19,000,000  0.000    0.2%
          unknown: on with no request              0  0.000    0.0%
          unknown: lost to overflow                0  0.000    0.0%
          total                        7,899,000,000  0.002  100.0%

    Requests never released: 1
    feature    component  slot  times  first (s)  held (s)  until
    alarm (2)  led (2)       0      1   0.000000  2.000000  its slot's reuse

    Requests open where the trace breaks off: 3
    feature    component  slot  times  first (s)  held (s)  until
    alarm (0)  led (1)       1      1   1.000000  2.000000  the damage
    led        led (2)       2      1   1.000000  2.000000  the damage
    alarm (2)  led (1)       0      1   2.000000  1.000000  the damage

    Requests that ended in an overflow: 0
    Releases with no open request: 0

    """
  with_trace(namesakes(), () => {
    expect run_command("report trace") == unfinished(namesakes(), stdout)
  })
}

test "stretches tells namesakes apart by their numbers" with scenarios {
  stdout = """
          from (s)       until (s)         picocoulombs  responsible
          0.000000        1.000000        2,567,000,000  led (2) at 2: alarm (2)
          1.000000        2.000000        2,666,000,000  led (1) at 1: alarm (0); led (2) at 2: alarm (2), led
          2.000000        3.000000        2,666,000,000  led (1) at 1: alarm (0), alarm (2); led (2) at 2: led

    """
  with_trace(namesakes(), () => {
    expect run_command("stretches trace") == unfinished(namesakes(), stdout)
  })
}

test "events tells namesakes apart by their numbers" with scenarios {
  stdout = """
          0.000000  alarm (2) requests led (2) in slot 0
          0.000000  led (2) goes to level 2
          1.000000  alarm (0) requests led (1) in slot 1
          1.000000  led (1) goes to level 1
          1.000000  led requests led (2) in slot 2
          2.000000  alarm (2) requests led (1) in slot 0
          3.000000  led (1) goes to level 0

    """
  with_trace(namesakes(), () => {
    expect run_command("events trace") == unfinished(namesakes(), stdout)
  })
}

test "a feature named idle or total is printed with its number" with scenarios {
  header = Header { ..radio_watch(), features: ["total", "idle", "Idle"] }
  bytes = handwritten.trace(header, [
    (0s, :acquire(slot: 0, "idle (1)", "radio")),
    (0s, :level("radio", 2)),
    (1s, :level("radio", 0)),
    (2s, :acquire(slot: 0, "total (0)", "radio")),
    (2s, :level("radio", 1)),
    (3s, :acquire(slot: 0, "Idle", "radio")),
    (4s, :level("radio", 0)),
  ])
  stdout = """
          from (s)       until (s)         picocoulombs    microamperes        lost (s)  largest cause
          0.000000        1.000000        5,206,000,000        5206.000        0.000000  idle (1)
          1.000000        2.000000            8,000,000           8.000        0.000000  idle
          2.000000        3.000000          306,000,000         306.000        0.000000  total (0)
          3.000000        4.000000          306,000,000         306.000        0.000000  Idle

    """
  with_trace(bytes, () => {
    expect run_command("periods trace --every 1") == unfinished(bytes, stdout)
  })
}

test "both readers accept namesakes" with scenarios {
  with_trace(concat([namesakes(), [0xc1, 0]]), () => {
    expect run_command("compare trace")
      == CommandResult { stdout: "Both readers give the same 8 events.\n" }
  })
}

test "a file that isn't a trace, or whose time can't be counted, is refused" with scenarios {
  forever: List<u8> = [0xc0, 255, 255, 255, 255, 255, 255, 255, 255, 127, 0xc1, 0]
  with_trace(concat([samples.write([])[..samples.header_size], forever]), () => {
    expect run_command("events trace") == CommandResult {
      exit_code: 1,
      stderr: "watchtrace: byte 73: the trace lasts over 292,000 years\n",
    }

    write_file("empty", "")
    expect run_command("events empty") == CommandResult {
      exit_code: 1,
      stderr: "watchtrace: byte 0: this isn't a watch power trace\n",
    }
  })
}

// The bytes that the test's commands have read from files.
fn bytes_read() -> Int {
  Fs.read.calls.sum(call => if call.result is :ok(bytes) { bytes.size } else { 0 })
    + Disk.read_at.calls.sum(call => if call.result is :ok(size) { size } else { 0 })
    + Disk.read_at_yielding.calls.sum(call => if call.result is :ok(size) { size } else { 0 })
}

test "every command refuses a large file that isn't a trace by its start" with scenarios {
  command = each("report", "periods", "stretches", "events", "compare")
  var bytes = concat([samples.every_kind(), List.filled(1_000_000, u8(0))])
  bytes[each(0..4)] += 1
  with_trace(bytes, () => {
    outcome = run_command("{command} trace")
    expect outcome.exit_code == 1
    expect outcome.stderr == "watchtrace: byte 0: this isn't a watch power trace\n"
    expect 0 < bytes_read() < 100_000
  })
}

test "a trace of 68 years isn't said to last 292,000" with scenarios {
  header = Header { ..samples.header(), slow_hz: 0xffff_ffff }
  start = Recording { header, steps: [], buffer_size: 0 }.trace()[..samples.header_size]
  tick: List<u8> = [0xc0, 128, 128, 128, 128, 128, 128, 128, 128, 64]  // 2^62 ticks
  stdout = "1073741824.250000  tick\n2147483648.500000  tick\n2147483648.500000  end\n"
  with_trace(concat([start, tick, tick, [0xc1, 0]]), () => {
    expect run_command("events trace") == CommandResult { stdout }
  })
}

test "no command passes a trace that's cut between two records, or in its last" with scenarios {
  command = each("report", "periods", "stretches", "events", "compare")
  (size, offset) = each((73, 73), (109, 109), (110, 109))
  with_trace(samples.every_kind()[..size], () => {
    outcome = run_command("{command} trace")
    expect outcome.exit_code == 1
    expect outcome.stderr == "watchtrace: byte {offset}: the trace is cut short\n"
  })
}

test "changed bytes stop each command where they stop the old reader" (seed: u64) with scenarios {
  var bytes = generated.recording(seed).trace(), rng = random.new(seed)
  for _ in 0..rng.between(1, 3) { bytes[rng.below(bytes.size)] = u8(rng.below(256)) }
  with_trace(bytes, () => {
    compared = run_command("compare trace")
    expect compared.exit_code == if compared.stderr == "" { 0 } else { 1 }

    // The old reader doesn't join the clocks, so it can't tell that a trace is too long.
    listed = run_command("events trace")
    is_too_long = listed.stderr.ends_with("292,000 years\n")
    expected = if is_too_long { (1, listed.stderr) } else { (compared.exit_code, compared.stderr) }
    for outcome in [listed, run_command("report trace"), run_command("stretches trace")] {
      expect (outcome.exit_code, outcome.stderr) == expected
    }

    // Damage counts even if it comes after the window.
    for command in ["report", "periods --every 7", "stretches", "stretches --min 7", "events"] {
      outcome = run_command("{command} trace --to 1m")
      expect (outcome.exit_code, outcome.stderr) == expected
    }
  })
}

fn zeros(size: Size) -> List<u8> { List.filled(size, u8(0)) }

fn zero_run_error(offset: Size) -> Text {
  "watchtrace: byte {offset}: the trace has a run of zero bytes\n"
}

test "a block of zeros is damage to every command but compare" with scenarios {
  with_demo(() => {
    whole = read_file_bytes("trace") else panic("the demo wasn't saved")
    write_file("trace", concat([whole[..40_960], zeros(4096), whole[40_960 + 4096..]]))
    for command in ["report", "periods", "stretches", "events"] {
      outcome = run_command("{command} trace")
      expect (outcome.exit_code, outcome.stderr) == (1, zero_run_error(40_963))
    }

    expect run_command("compare trace").exit_code == 0
  })
}

test "64 zeros are damage, but only counting from where a record should begin" with scenarios {
  // The first run has 64 too, but one of them is the ticks of the record before.
  records = concat([
    [0x41, 100, 1, 1, 0x11, 0],
    zeros(63),
    [100, 0x21, 50, 0x31, 100],
    zeros(64),
    [0x01, 100],
  ])
  stdout = """
          from (s)       until (s)         picocoulombs  responsible
          0.000000        1.000000            8,000,000  idle
          1.000000        2.500000          459,000,000  radio at 1: sync
          2.500000        3.500000        5,206,000,000  radio at 2: sync

    """
  with_trace(samples.with_records(radio_watch(), records), () => {
    expect run_command("stretches trace")
      == CommandResult { exit_code: 1, stdout, stderr: zero_run_error(141) }
  })
}

// The first place where the old reader finds a record, and the next 64 bytes are zeros.
fn first_zero_run(bytes: [u8]) -> Size? {
  var decoder = Decoder.open(bytes) catch _ { return none }
  for reading in decoder.read(u16.max_value()) {
    :record(record) = reading else break
    if bytes[record.offset..].first_items(64) == zeros(64) { return record.offset }
  }

  none
}

test "zeros anywhere stop a command at their first run, or are read" (seed: u64) with scenarios {
  whole = generated.recording(seed).trace()
  var rng = random.new(seed)
  (start, size) = (rng.between(0, whole.size), rng.between(56, 90))
  bytes = concat([whole[..start], zeros(size), whole[rng.between(start, whole.size)..]])
  with_trace(bytes, () => {
    compared = run_command("compare trace")
    for command in ["report", "periods --to 1d", "stretches", "events", "events --to 1"] {
      outcome = run_command("{command} trace")
      if outcome.stderr.ends_with("292,000 years\n") {
        expect outcome.exit_code == 1  // The old reader doesn't join the clocks.
      } else if first_zero_run(bytes) is some(offset) {
        write_file("earlier", bytes[..offset])
        stdout = run_command("{command} earlier").stdout
        expect outcome == CommandResult { exit_code: 1, stdout, stderr: zero_run_error(offset) }
      } else {
        expect (outcome.exit_code, outcome.stderr) == (compared.exit_code, compared.stderr)
      }
    }
  })
}

test "compare says that the readers agree" with scenarios {
  with_trace(samples.every_kind(), () => {
    expect run_command("compare trace")
      == CommandResult { stdout: "Both readers give the same 7 events.\n" }
  })
}

test "compare reports damage that both readers stop at" with scenarios {
  with_trace(samples.every_kind()[..80], () => {
    expect run_command("compare trace") == CommandResult {
      exit_code: 1,
      stdout: "Both readers give the same 1 event.\n",
      stderr: "watchtrace: byte 77: the trace is cut short\n",
    }
  })
}

test "compare shows where the readers differ" with scenarios {
  OldReader.read.answer_next([:finished])
  with_trace(samples.write([]), () => {
    stdout = """
      The readers differ after 0 events.
      new: record(Record \{ offset: 73, ticks: 0, change: end })
      old: finished

      """
    expect run_command("compare trace") == CommandResult { exit_code: 4, stdout }
  })
}

test "demo records a trace, but never over another file" with scenarios {
  with_trace("precious", () => {
    expect run_command("demo new --hours 1") == CommandResult {}
    expect run_command("compare new").exit_code == 0
    expect run_command("demo trace --hours 1").exit_code == 2
    expect read_file("trace") == "precious"
    expect run_command("demo other --hours 0").exit_code == 2
  })
}

test "a missing file or command is refused" with scenarios {
  with_trace([], () => {
    expect run_command("compare x")
      == CommandResult { exit_code: 2, stderr: "watchtrace: \"x\": no such file or folder\n" }
    expect run_command("").exit_code == 2
  })
}

test "help is for the command that was given" with scenarios {
  stdout = """
    usage: watchtrace demo [options] NEW-TRACE
    record a made-up watch with the old C writer
      --hours N  how long to record (1 to 8760) (24 by default)
      -h, --help

    """
  with_trace([], () => {
    expect run_command(each("demo --help", "demo new -h", "help demo")) == CommandResult { stdout }
  })
}

test "a read that fails isn't taken for damage" with scenarios {
  with_trace(samples.every_kind(), () => {
    Disk.read_at_yielding.answer_next(:failed(:denied))
    expect run_command("report trace")
      == CommandResult { exit_code: 2, stderr: "watchtrace: \"trace\": access is denied\n" }
  })
}

test "a reader that goes away ends the tool with 141" with scenarios {
  with_trace(samples.every_kind(), () => {
    process = start_command(each("compare trace", "--help"))
    process.close_output()
    expect process.wait_for_exit(1m) == 141
  })
}
