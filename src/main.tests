// These tests run the real main on a simulated machine.
import random
import system { Disk, Fs }
import server/scenarios {
  CommandResult, read_file, read_file_bytes, run_command, start_command, write_file,
}
import ./commands/watches { cpu, radio_watch }
import ./generated
import ./handwritten
import ./old_reader { Decoder, OldReader }
import ./samples { Recording }
import ./trace { Component, Header }

// Runs a test's commands on a machine that has these bytes in the file "trace".
pub fn with_trace(bytes: [u8], scene: fn()) {
  scenarios.run(main, autostart: false, () => {
    write_file("trace", bytes)
    scene()
  })
}

// Runs a test's commands on a machine that has three hours of the demo's watch in "trace".
pub fn with_demo(scene: fn()) {
  scenarios.run(main, autostart: false, () => {
    expect run_command("demo trace --hours 3") == CommandResult {}
    scene()
  })
}

// What a command gives for a trace that has whole records, but no end.
pub fn unfinished(bytes: [u8], stdout: Str) -> CommandResult {
  stderr = "watchtrace: byte {bytes.size}: the trace is cut short\n"
  CommandResult { exit_code: 1, stdout, stderr }
}

// Two features are named alarm, and two components and a feature are named led.
fn namesakes() -> List<u8> {
  led = Component { name: "led", microamps: [1, 100, 2560, 5200] }
  header = Header {
    fast_hz: 10_000,
    slow_hz: 100,
    components: [cpu(), led, led],
    features: ["alarm", "led", "alarm"],
  }

  handwritten.trace(header, [
    (0s, :acquire(slot: 0, "alarm (2)", "led (2)")),
    (0s, :level("led (2)", 2)),
    (1s, :acquire(slot: 1, "alarm (0)", "led (1)")),
    (1s, :level("led (1)", 1)),
    (1s, :acquire(slot: 2, "led", "led (2)")),
    (2s, :acquire(slot: 0, "alarm (2)", "led (1)")),
    (3s, :level("led (1)", 0)),
  ])
}

test "report tells namesakes apart by their numbers" with scenarios {
  stdout = """
    The trace is damaged. What can be read lasts 3.000000 s, with 0.000000 s lost to overflow.

    rank  cause                         picocoulombs    mAh   share
       1  alarm (2)                    3,890,000,000  0.001   49.2%
       2  led                          3,840,000,000  0.001   48.6%
       3  alarm (0)                      150,000,000  0.000    1.9%
          idle                            19,000,000  0.000    0.2%
          unknown: on with no request              0  0.000    0.0%
          unknown: lost to overflow                0  0.000    0.0%
          total                        7,899,000,000  0.002  100.0%

    Requests never released: 1
    feature    component  slot  times  first (s)  held (s)  until
    alarm (2)  led (2)       0      1   0.000000  2.000000  its slot's reuse

    Requests open where the trace breaks off: 3
    feature    component  slot  times  first (s)  held (s)  until
    alarm (0)  led (1)       1      1   1.000000  2.000000  the damage
    led        led (2)       2      1   1.000000  2.000000  the damage
    alarm (2)  led (1)       0      1   2.000000  1.000000  the damage

    Requests that ended in an overflow: 0
    Releases with no open request: 0

    """
  with_trace(namesakes(), () => {
    expect run_command("report trace") == unfinished(namesakes(), stdout)
  })
}

test "stretches tells namesakes apart by their numbers" with scenarios {
  stdout = """
          from (s)       until (s)         picocoulombs  responsible
          0.000000        1.000000        2,567,000,000  led (2) at 2: alarm (2)
          1.000000        2.000000        2,666,000,000  led (1) at 1: alarm (0); led (2) at 2: alarm (2), led
          2.000000        3.000000        2,666,000,000  led (1) at 1: alarm (0), alarm (2); led (2) at 2: led

    """
  with_trace(namesakes(), () => {
    expect run_command("stretches trace") == unfinished(namesakes(), stdout)
  })
}

test "events tells namesakes apart by their numbers" with scenarios {
  stdout = """
          0.000000  alarm (2) requests led (2) in slot 0
          0.000000  led (2) goes to level 2
          1.000000  alarm (0) requests led (1) in slot 1
          1.000000  led (1) goes to level 1
          1.000000  led requests led (2) in slot 2
          2.000000  alarm (2) requests led (1) in slot 0
          3.000000  led (1) goes to level 0

    """
  with_trace(namesakes(), () => {
    expect run_command("events trace") == unfinished(namesakes(), stdout)
  })
}

test "a feature named idle or total is printed with its number" with scenarios {
  header = Header { ..radio_watch(), features: ["total", "idle", "Idle"] }
  bytes = handwritten.trace(header, [
    (0s, :acquire(slot: 0, "idle (1)", "radio")),
    (0s, :level("radio", 2)),
    (1s, :level("radio", 0)),
    (2s, :acquire(slot: 0, "total (0)", "radio")),
    (2s, :level("radio", 1)),
    (3s, :acquire(slot: 0, "Idle", "radio")),
    (4s, :level("radio", 0)),
  ])
  stdout = """
          from (s)       until (s)         picocoulombs    microamperes        lost (s)  largest cause
          0.000000        1.000000        5,206,000,000        5206.000        0.000000  idle (1)
          1.000000        2.000000            8,000,000           8.000        0.000000  idle
          2.000000        3.000000          306,000,000         306.000        0.000000  total (0)
          3.000000        4.000000          306,000,000         306.000        0.000000  Idle

    """
  with_trace(bytes, () => {
    expect run_command("periods trace --every 1") == unfinished(bytes, stdout)
  })
}

test "both readers accept namesakes" with scenarios {
  with_trace(concat([namesakes(), [0xc1, 0]]), () => {
    expect run_command("compare trace")
      == CommandResult { stdout: "Both readers give the same 8 events.\n" }
  })
}

test "a file that isn't a trace, or whose time can't be counted, is refused" with scenarios {
  forever: List<u8> = [0xc0, 255, 255, 255, 255, 255, 255, 255, 255, 127, 0xc1, 0]
  with_trace(concat([samples.write([])[..samples.header_size], forever]), () => {
    expect run_command("events trace") == CommandResult {
      exit_code: 1,
      stderr: "watchtrace: byte 73: the trace lasts over 292,000 years\n",
    }

    write_file("empty", "")
    expect run_command("events empty") == CommandResult {
      exit_code: 1,
      stderr: "watchtrace: byte 0: this isn't a watch power trace\n",
    }
  })
}

// The bytes that the test's commands have read from files.
fn bytes_read() -> Int {
  Fs.read.calls.sum(call => if call.result is :ok(bytes) { bytes.size } else { 0 })
    + Disk.read_at.calls.sum(call => if call.result is :ok(size) { size } else { 0 })
    + Disk.read_at_yielding.calls.sum(call => if call.result is :ok(size) { size } else { 0 })
}

test "every command refuses a large file that isn't a trace by its start" with scenarios {
  command = each("report", "periods", "stretches", "events", "compare")
  var bytes = concat([samples.every_kind(), List.filled(1_000_000, u8(0))])
  bytes[each(0..4)] += 1
  with_trace(bytes, () => {
    outcome = run_command("{command} trace")
    expect outcome.exit_code == 1
    expect outcome.stderr == "watchtrace: byte 0: this isn't a watch power trace\n"
    expect 0 < bytes_read() < 100_000
  })
}

test "a trace of 68 years isn't said to last 292,000" with scenarios {
  header = Header { ..samples.header(), slow_hz: 0xffff_ffff }
  start = Recording { header, steps: [], buffer_size: 0 }.trace()[..samples.header_size]
  tick: List<u8> = [0xc0, 128, 128, 128, 128, 128, 128, 128, 128, 64]  // 2^62 ticks
  stdout = "1073741824.250000  tick\n2147483648.500000  tick\n2147483648.500000  end\n"
  with_trace(concat([start, tick, tick, [0xc1, 0]]), () => {
    expect run_command("events trace") == CommandResult { stdout }
  })
}

test "no command passes a trace that's cut between two records, or in its last" with scenarios {
  command = each("report", "periods", "stretches", "events", "compare")
  (size, offset) = each((73, 73), (109, 109), (110, 109))
  with_trace(samples.every_kind()[..size], () => {
    outcome = run_command("{command} trace")
    expect outcome.exit_code == 1
    expect outcome.stderr == "watchtrace: byte {offset}: the trace is cut short\n"
  })
}

test "changed bytes stop each command where they stop the old reader" (seed: u64) with scenarios {
  var bytes = generated.recording(seed).trace(), rng = random.new(seed)
  for _ in 0..rng.between(1, 3) { bytes[rng.below(bytes.size)] = u8(rng.below(256)) }
  with_trace(bytes, () => {
    compared = run_command("compare trace")
    expect compared.exit_code == if compared.stderr == "" { 0 } else { 1 }

    // The old reader doesn't join the clocks, so it can't tell that a trace is too long.
    listed = run_command("events trace")
    is_too_long = listed.stderr.ends_with("292,000 years\n")
    expected = if is_too_long { (1, listed.stderr) } else { (compared.exit_code, compared.stderr) }
    for outcome in [listed, run_command("report trace"), run_command("stretches trace")] {
      expect (outcome.exit_code, outcome.stderr) == expected
    }

    // Damage counts even if it comes after the window.
    for command in ["report", "periods --every 7", "stretches", "stretches --min 7", "events"] {
      outcome = run_command("{command} trace --to 1m")
      expect (outcome.exit_code, outcome.stderr) == expected
    }
  })
}

fn zeros(size: Size) -> List<u8> { List.filled(size, u8(0)) }

fn zero_run_error(offset: Size) -> Text {
  "watchtrace: byte {offset}: the trace has a run of zero bytes\n"
}

test "a block of zeros is damage to every command but compare" with scenarios {
  with_demo(() => {
    whole = read_file_bytes("trace") else panic("the demo wasn't saved")
    write_file("trace", concat([whole[..40_960], zeros(4096), whole[40_960 + 4096..]]))
    for command in ["report", "periods", "stretches", "events"] {
      outcome = run_command("{command} trace")
      expect (outcome.exit_code, outcome.stderr) == (1, zero_run_error(40_963))
    }

    expect run_command("compare trace").exit_code == 0
  })
}

test "64 zeros are damage, but only counting from where a record should begin" with scenarios {
  // The first run has 64 too, but one of them is the ticks of the record before.
  records = concat([
    [0x41, 100, 1, 1, 0x11, 0],
    zeros(63),
    [100, 0x21, 50, 0x31, 100],
    zeros(64),
    [0x01, 100],
  ])
  stdout = """
          from (s)       until (s)         picocoulombs  responsible
          0.000000        1.000000            8,000,000  idle
          1.000000        2.500000          459,000,000  radio at 1: sync
          2.500000        3.500000        5,206,000,000  radio at 2: sync

    """
  with_trace(samples.with_records(radio_watch(), records), () => {
    expect run_command("stretches trace")
      == CommandResult { exit_code: 1, stdout, stderr: zero_run_error(141) }
  })
}

// The first place where the old reader finds a record, and the next 64 bytes are zeros.
fn first_zero_run(bytes: [u8]) -> Size? {
  var decoder = Decoder.open(bytes) catch _ { return none }
  for reading in decoder.read(u16.max_value()) {
    :record(record) = reading else break
    if bytes[record.offset..].first_items(64) == zeros(64) { return record.offset }
  }

  none
}

test "zeros anywhere stop a command at their first run, or are read" (seed: u64) with scenarios {
  whole = generated.recording(seed).trace()
  var rng = random.new(seed)
  (start, size) = (rng.between(0, whole.size), rng.between(56, 90))
  bytes = concat([whole[..start], zeros(size), whole[rng.between(start, whole.size)..]])
  with_trace(bytes, () => {
    compared = run_command("compare trace")
    for command in ["report", "periods --to 1d", "stretches", "events", "events --to 1"] {
      outcome = run_command("{command} trace")
      if outcome.stderr.ends_with("292,000 years\n") {
        expect outcome.exit_code == 1  // The old reader doesn't join the clocks.
      } else if first_zero_run(bytes) is some(offset) {
        write_file("earlier", bytes[..offset])
        stdout = run_command("{command} earlier").stdout
        expect outcome == CommandResult { exit_code: 1, stdout, stderr: zero_run_error(offset) }
      } else {
        expect (outcome.exit_code, outcome.stderr) == (compared.exit_code, compared.stderr)
      }
    }
  })
}

test "compare says that the readers agree" with scenarios {
  with_trace(samples.every_kind(), () => {
    expect run_command("compare trace")
      == CommandResult { stdout: "Both readers give the same 7 events.\n" }
  })
}

test "compare reports damage that both readers stop at" with scenarios {
  with_trace(samples.every_kind()[..80], () => {
    expect run_command("compare trace") == CommandResult {
      exit_code: 1,
      stdout: "Both readers give the same 1 event.\n",
      stderr: "watchtrace: byte 77: the trace is cut short\n",
    }
  })
}

test "compare shows where the readers differ" with scenarios {
  OldReader.read.answer_next([:finished])
  with_trace(samples.write([]), () => {
    stdout = """
      The readers differ after 0 events.
      new: record(Record \{ offset: 73, ticks: 0, change: end })
      old: finished

      """
    expect run_command("compare trace") == CommandResult { exit_code: 4, stdout }
  })
}

test "demo records a trace, but never over another file" with scenarios {
  with_trace("precious", () => {
    expect run_command("demo new --hours 1") == CommandResult {}
    expect run_command("compare new").exit_code == 0
    expect run_command("demo trace --hours 1").exit_code == 2
    expect read_file("trace") == "precious"
    expect run_command("demo other --hours 0").exit_code == 2
  })
}

test "a missing file or command is refused" with scenarios {
  with_trace([], () => {
    expect run_command("compare x")
      == CommandResult { exit_code: 2, stderr: "watchtrace: \"x\": no such file or folder\n" }
    expect run_command("").exit_code == 2
  })
}

test "help is for the command that was given" with scenarios {
  stdout = """
    usage: watchtrace demo [options] NEW-TRACE
    record a made-up watch with the old C writer
      --hours N  how long to record (1 to 8760) (24 by default)
      -h, --help

    """
  with_trace([], () => {
    expect run_command(each("demo --help", "demo new -h", "help demo")) == CommandResult { stdout }
  })
}

test "a read that fails isn't taken for damage" with scenarios {
  with_trace(samples.every_kind(), () => {
    Disk.read_at_yielding.answer_next(:failed(:denied))
    expect run_command("report trace")
      == CommandResult { exit_code: 2, stderr: "watchtrace: \"trace\": access is denied\n" }
  })
}

test "a reader that goes away ends the tool with 141" with scenarios {
  with_trace(samples.every_kind(), () => {
    process = start_command(each("compare trace", "--help"))
    process.close_output()
    expect process.wait_for_exit(1m) == 141
  })
}
