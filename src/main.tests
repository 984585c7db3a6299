// These tests run the real main on a simulated machine.
import random
import system { Disk, Fs }
import server/scenarios { CommandResult, read_file_bytes, run_command, start_command, write_file }
import ./commands/watches { radio_watch }
import ./generated
import ./old_reader { Decoder }
import ./samples { Recording }
import ./trace { Header }

// Runs a test's commands on a machine that has these bytes in the file "trace".
pub fn with_trace(bytes: [u8], scene: fn()) {
  scenarios.run(main, autostart: false, () => {
    write_file("trace", bytes)
    scene()
  })
}

// Runs a test's commands on a machine that has three hours of the demo's watch in "trace".
pub fn with_demo(scene: fn()) {
  scenarios.run(main, autostart: false, () => {
    expect run_command("demo trace --hours 3") == CommandResult {}
    scene()
  })
}

// What a command gives for a trace that has whole records, but no end.
pub fn unfinished(bytes: [u8], stdout: Str) -> CommandResult {
  stderr = "watchtrace: byte {bytes.size}: the trace is cut short\n"
  CommandResult { exit_code: 1, stdout, stderr }
}

test "a file that isn't a trace, or whose time can't be counted, is refused" with scenarios {
  forever: List<u8> = [0xc0, 255, 255, 255, 255, 255, 255, 255, 255, 127, 0xc1, 0]
  with_trace(concat([samples.write([])[..samples.header_size], forever]), () => {
    expect run_command("events trace") == CommandResult {
      exit_code: 1,
      stderr: "watchtrace: byte 73: the trace lasts over 292,000 years\n",
    }

    write_file("empty", "")
    expect run_command("events empty") == CommandResult {
      exit_code: 1,
      stderr: "watchtrace: byte 0: this isn't a watch power trace\n",
    }
  })
}

// The bytes that the test's commands have read from files.
fn bytes_read() -> Int {
  Fs.read.calls.sum(call => if call.result is :ok(bytes) { bytes.size } else { 0 })
    + Disk.read_at.calls.sum(call => if call.result is :ok(size) { size } else { 0 })
    + Disk.read_at_yielding.calls.sum(call => if call.result is :ok(size) { size } else { 0 })
}

test "every command refuses a large file that isn't a trace by its start" with scenarios {
  command = each("report", "periods", "stretches", "events", "compare")
  var bytes = concat([samples.every_kind(), List.filled(1_000_000, u8(0))])
  bytes[each(0..4)] += 1
  with_trace(bytes, () => {
    outcome = run_command("{command} trace")
    expect outcome.exit_code == 1
    expect outcome.stderr == "watchtrace: byte 0: this isn't a watch power trace\n"
    expect 0 < bytes_read() < 100_000
  })
}

test "a trace of 68 years isn't said to last 292,000" with scenarios {
  header = Header { ..samples.header(), slow_hz: 0xffff_ffff }
  start = Recording { header, steps: [], buffer_size: 0 }.trace()[..samples.header_size]
  tick: List<u8> = [0xc0, 128, 128, 128, 128, 128, 128, 128, 128, 64]  // 2^62 ticks
  stdout = "1073741824.250000  tick\n2147483648.500000  tick\n2147483648.500000  end\n"
  with_trace(concat([start, tick, tick, [0xc1, 0]]), () => {
    expect run_command("events trace") == CommandResult { stdout }
  })
}

test "no command passes a trace that's cut between two records, or in its last" with scenarios {
  command = each("report", "periods", "stretches", "events", "compare")
  (size, offset) = each((73, 73), (109, 109), (110, 109))
  with_trace(samples.every_kind()[..size], () => {
    outcome = run_command("{command} trace")
    expect outcome.exit_code == 1
    expect outcome.stderr == "watchtrace: byte {offset}: the trace is cut short\n"
  })
}

test "changed bytes stop each command where they stop the old reader" (seed: u64) with scenarios {
  var bytes = generated.recording(seed).trace(), rng = random.new(seed)
  for _ in 0..rng.between(1, 3) { bytes[rng.below(bytes.size)] = u8(rng.below(256)) }
  with_trace(bytes, () => {
    compared = run_command("compare trace")
    expect compared.exit_code == if compared.stderr == "" { 0 } else { 1 }

    // The old reader doesn't join the clocks, so it can't tell that a trace is too long.
    listed = run_command("events trace")
    is_too_long = listed.stderr.ends_with("292,000 years\n")
    expected = if is_too_long { (1, listed.stderr) } else { (compared.exit_code, compared.stderr) }
    for outcome in [listed, run_command("report trace"), run_command("stretches trace")] {
      expect (outcome.exit_code, outcome.stderr) == expected
    }

    // Damage counts even if it comes after the window.
    for command in ["report", "periods --every 7", "stretches", "stretches --min 7", "events"] {
      outcome = run_command("{command} trace --to 1m")
      expect (outcome.exit_code, outcome.stderr) == expected
    }
  })
}

fn zeros(size: Size) -> List<u8> { List.filled(size, u8(0)) }

fn zero_run_error(offset: Size) -> Text {
  "watchtrace: byte {offset}: the trace has a run of zero bytes\n"
}

test "a block of zeros is damage to every command but compare" with scenarios {
  with_demo(() => {
    whole = read_file_bytes("trace") else panic("the demo wasn't saved")
    write_file("trace", concat([whole[..40_960], zeros(4096), whole[40_960 + 4096..]]))
    for command in ["report", "periods", "stretches", "events"] {
      outcome = run_command("{command} trace")
      expect (outcome.exit_code, outcome.stderr) == (1, zero_run_error(40_963))
    }

    expect run_command("compare trace").exit_code == 0
  })
}

test "64 zeros are damage, but only counting from where a record should begin" with scenarios {
  // The first run has 64 too, but one of them is the ticks of the record before.
  records = concat([
    [0x41, 100, 1, 1, 0x11, 0],
    zeros(63),
    [100, 0x21, 50, 0x31, 100],
    zeros(64),
    [0x01, 100],
  ])
  stdout = """
          from (s)       until (s)         picocoulombs  responsible
          0.000000        1.000000            8,000,000  idle
          1.000000        2.500000          459,000,000  radio at 1: sync
          2.500000        3.500000        5,206,000,000  radio at 2: sync

    """
  with_trace(samples.with_records(radio_watch(), records), () => {
    expect run_command("stretches trace")
      == CommandResult { exit_code: 1, stdout, stderr: zero_run_error(141) }
  })
}

// The first place where the old reader finds a record, and the next 64 bytes are zeros.
fn first_zero_run(bytes: [u8]) -> Size? {
  var decoder = Decoder.open(bytes) catch _ { return none }
  for reading in decoder.read(u16.max_value()) {
    :record(record) = reading else break
    if bytes[record.offset..].first_items(64) == zeros(64) { return record.offset }
  }

  none
}

test "zeros anywhere stop a command at their first run, or are read" (seed: u64) with scenarios {
  whole = generated.recording(seed).trace()
  var rng = random.new(seed)
  (start, size) = (rng.between(0, whole.size), rng.between(56, 90))
  bytes = concat([whole[..start], zeros(size), whole[rng.between(start, whole.size)..]])
  with_trace(bytes, () => {
    compared = run_command("compare trace")
    for command in ["report", "periods --to 1d", "stretches", "events", "events --to 1"] {
      outcome = run_command("{command} trace")
      if outcome.stderr.ends_with("292,000 years\n") {
        expect outcome.exit_code == 1  // The old reader doesn't join the clocks.
      } else if first_zero_run(bytes) is some(offset) {
        write_file("earlier", bytes[..offset])
        stdout = run_command("{command} earlier").stdout
        expect outcome == CommandResult { exit_code: 1, stdout, stderr: zero_run_error(offset) }
      } else {
        expect (outcome.exit_code, outcome.stderr) == (compared.exit_code, compared.stderr)
      }
    }
  })
}

test "a missing file or command is refused" with scenarios {
  with_trace([], () => {
    expect run_command("compare x")
      == CommandResult { exit_code: 2, stderr: "watchtrace: \"x\": no such file or folder\n" }
    expect run_command("").exit_code == 2
  })
}

test "help is for the command that was given" with scenarios {
  stdout = """
    usage: watchtrace demo [options] NEW-TRACE
    record a made-up watch with the old C writer
      --hours N  how long to record (1 to 8760) (24 by default)
      -h, --help

    """
  with_trace([], () => {
    expect run_command(each("demo --help", "demo new -h", "help demo")) == CommandResult { stdout }
  })
}

test "a read that fails isn't taken for damage" with scenarios {
  with_trace(samples.every_kind(), () => {
    Disk.read_at_yielding.answer_next(:failed(:denied))
    expect run_command("report trace")
      == CommandResult { exit_code: 2, stderr: "watchtrace: \"trace\": access is denied\n" }
  })
}

test "a reader that goes away ends the tool with 141" with scenarios {
  with_trace(samples.every_kind(), () => {
    process = start_command(each("compare trace", "--help"))
    process.close_output()
    expect process.wait_for_exit(1m) == 141
  })
}
