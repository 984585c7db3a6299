// Files that aren't traces, or are cut, changed or too long. Runs of zeros are in zeros.tests.
import random
import system { Disk, Fs }
import server/scenarios { CommandResult, run_command, write_file }
import /src/generated
import /src/main { with_trace }
import /src/samples
import /src/trace { Header }

test "a file that isn't a trace, or whose time can't be counted, is refused" with scenarios {
  with_trace(samples.with_records(samples.header(), samples.forever), () => {
    expect run_command("events trace") == CommandResult {
      exit_code: 1,
      stderr: "watchtrace: byte 73: the trace lasts over 292,000 years\n",
    }

    write_file("empty", "")
    expect run_command("events empty") == CommandResult {
      exit_code: 1,
      stderr: "watchtrace: byte 0: this isn't a watch power trace\n",
    }
  })
}

test "a trace of 68 years isn't said to last 292,000" with scenarios {
  header = Header { ..samples.header(), slow_hz: 0xffff_ffff }
  tick: List<u8> = [0xc0, 128, 128, 128, 128, 128, 128, 128, 128, 64]  // 2^62 ticks
  stdout = "1073741824.250000  tick\n2147483648.500000  tick\n2147483648.500000  end\n"
  with_trace(samples.with_records(header, concat([tick, tick, [0xc1, 0]])), () => {
    expect run_command("events trace") == CommandResult { stdout }
  })
}

// The bytes that the test's commands have read from files.
fn bytes_read() -> Int {
  Fs.read.calls.sum(call => if call.result is :ok(bytes) { bytes.size } else { 0 })
    + Disk.read_at.calls.sum(call => if call.result is :ok(size) { size } else { 0 })
    + Disk.read_at_yielding.calls.sum(call => if call.result is :ok(size) { size } else { 0 })
}

test "every command refuses a large file that isn't a trace by its start" with scenarios {
  command = each("report", "periods", "stretches", "events", "compare")
  var bytes = concat([samples.every_kind(), List.filled(1_000_000, u8(0))])
  bytes[each(0..4)] += 1
  with_trace(bytes, () => {
    outcome = run_command("{command} trace")
    expect outcome.exit_code == 1
    expect outcome.stderr == "watchtrace: byte 0: this isn't a watch power trace\n"
    expect 0 < bytes_read() < 100_000
  })
}

test "no command passes a trace that's cut between two records, or in its last" with scenarios {
  command = each("report", "periods", "stretches", "events", "compare")
  (size, offset) = each((73, 73), (109, 109), (110, 109))
  with_trace(samples.every_kind()[..size], () => {
    outcome = run_command("{command} trace")
    expect outcome.exit_code == 1
    expect outcome.stderr == "watchtrace: byte {offset}: the trace is cut short\n"
  })
}

test "changed bytes stop each command where they stop the old reader" (seed: u64) with scenarios {
  var bytes = generated.recording(seed).trace(), rng = random.new(seed)
  for _ in 0..rng.between(1, 3) { bytes[rng.below(bytes.size)] = u8(rng.below(256)) }
  with_trace(bytes, () => {
    compared = run_command("compare trace")
    expect compared.exit_code == if compared.stderr == "" { 0 } else { 1 }

    // The old reader doesn't join the clocks, so it can't tell that a trace is too long.
    listed = run_command("events trace")
    is_too_long = listed.stderr.ends_with("292,000 years\n")
    expected = if is_too_long { (1, listed.stderr) } else { (compared.exit_code, compared.stderr) }
    for outcome in [listed, run_command("report trace"), run_command("stretches trace")] {
      expect (outcome.exit_code, outcome.stderr) == expected
    }

    // Damage counts even if it comes after the window.
    for command in ["report", "periods --every 7", "stretches", "stretches --min 7", "events"] {
      outcome = run_command("{command} trace --to 1m")
      expect (outcome.exit_code, outcome.stderr) == expected
    }
  })
}
