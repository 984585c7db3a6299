// Traces with a run of zero bytes.
import random
import server/scenarios { CommandResult, read_file_bytes, run_command, write_file }
import /src/generated
import /src/main { unfinished, with_demo, with_trace }
import /src/old_reader { Decoder }
import /src/samples
import ./watches { radio_watch }

fn zeros(size: Size) -> List<u8> { List.filled(size, u8(0)) }

fn zero_run_error(offset: Size) -> Text {
  "watchtrace: byte {offset}: the trace has a run of zero bytes\n"
}

test "a block of zeros is damage to every command but compare" with scenarios {
  with_demo(() => {
    whole = read_file_bytes("trace") else panic("the demo wasn't saved")
    write_file("trace", concat([whole[..40_960], zeros(4096), whole[40_960 + 4096..]]))
    for command in ["report", "periods", "stretches", "events"] {
      outcome = run_command("{command} trace")
      expect (outcome.exit_code, outcome.stderr) == (1, zero_run_error(40_963))
    }

    expect run_command("compare trace").exit_code == 0
  })
}

test "64 zeros are damage, but only counting from where a record should begin" with scenarios {
  // The first run has 64 too, but one of them is the ticks of the record before.
  records = concat([
    [0x41, 100, 1, 1, 0x11, 0],
    zeros(63),
    [100, 0x21, 50, 0x31, 100],
    zeros(64),
    [0x01, 100],
  ])
  stdout = """
          from (s)       until (s)         picocoulombs  responsible
          0.000000        1.000000            8,000,000  idle
          1.000000        2.500000          459,000,000  radio at 1: sync
          2.500000        3.500000        5,206,000,000  radio at 2: sync

    """
  with_trace(samples.with_records(radio_watch(), records), () => {
    expect run_command("stretches trace")
      == CommandResult { exit_code: 1, stdout, stderr: zero_run_error(141) }
  })
}

test "compare reads 64 zeros as 32 records" with scenarios {
  bytes = samples.with_records(radio_watch(), concat([[0x11, 100], zeros(64), [0x01, 100]]))
  with_trace(bytes, () => {
    expect run_command("compare trace")
      == unfinished(bytes, "Both readers give the same 34 events.\n")
  })
}

// The first place where the old reader finds a record, and the next 64 bytes are zeros.
fn first_zero_run(bytes: [u8]) -> Size? {
  var decoder = Decoder.open(bytes) catch _ { return none }
  for reading in decoder.read(u16.max_value()) {
    :record(record) = reading else break
    if bytes[record.offset..].first_items(64) == zeros(64) { return record.offset }
  }

  none
}

test "zeros anywhere stop a command at their first run, or are read" (seed: u64) with scenarios {
  whole = generated.recording(seed).trace()
  var rng = random.new(seed)
  (start, size) = (rng.between(0, whole.size), rng.between(56, 90))
  bytes = concat([whole[..start], zeros(size), whole[rng.between(start, whole.size)..]])
  with_trace(bytes, () => {
    compared = run_command("compare trace")
    for command in ["report", "periods --to 1d", "stretches", "events", "events --to 1"] {
      outcome = run_command("{command} trace")
      if outcome.stderr.ends_with("292,000 years\n") {
        expect outcome.exit_code == 1  // The old reader doesn't join the clocks.
      } else if first_zero_run(bytes) is some(offset) {
        write_file("earlier", bytes[..offset])
        stdout = run_command("{command} earlier").stdout
        expect outcome == CommandResult { exit_code: 1, stdout, stderr: zero_run_error(offset) }
      } else {
        expect (outcome.exit_code, outcome.stderr) == (compared.exit_code, compared.stderr)
      }
    }
  })
}
