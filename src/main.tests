// These tests run the real main on a simulated machine.
import server/scenarios { CommandResult, run_command, start_command, write_file }
import ./old_reader { OldReader }
import ./samples

// Runs a test's commands on a machine that has these bytes in the file "trace".
fn with_trace(bytes: [u8], scene: fn()) {
  scenarios.run(main, autostart: false, () => {
    write_file("trace", bytes)
    scene()
  })
}

test "events lists each record at its joined time" with scenarios {
  stdout = """
          0.500000  cpu goes to level 1
          0.500001  sync requests radio in slot 63
          0.500003  tick
          0.500006  overflow: 3 records lost, until 0.750106
          0.750106  music requests cpu in slot 1
          0.875106  slot 63 is released
          0.875106  end

    """
  with_trace(samples.every_kind(), () => {
    expect run_command("events trace") == CommandResult { stdout }
  })
}

test "events lists what comes before damage, and then reports it" with scenarios {
  with_trace(samples.every_kind()[..80], () => {
    expect run_command("events trace") == CommandResult {
      exit_code: 1,
      stdout: "      0.500000  cpu goes to level 1\n",
      stderr: "watchtrace: byte 77: the trace is cut short\n",
    }
  })
}

test "a file that isn't a trace, or whose time can't be counted, is refused" with scenarios {
  forever: List<u8> = [0xc0, 255, 255, 255, 255, 255, 255, 255, 255, 127, 0xc1, 0]
  with_trace(concat([samples.write([])[..samples.header_size], forever]), () => {
    expect run_command("events trace") == CommandResult {
      exit_code: 1,
      stderr: "watchtrace: byte 73: the trace lasts over 292,000 years\n",
    }

    write_file("empty", "")
    expect run_command("events empty") == CommandResult {
      exit_code: 1,
      stderr: "watchtrace: byte 0: this isn't a watch power trace\n",
    }
  })
}

test "compare says that the readers agree" with scenarios {
  with_trace(samples.every_kind(), () => {
    expect run_command("compare trace")
      == CommandResult { stdout: "Both readers give the same 7 events.\n" }
  })
}

test "compare reports damage that both readers stop at" with scenarios {
  with_trace(samples.every_kind()[..80], () => {
    expect run_command("compare trace") == CommandResult {
      exit_code: 1,
      stdout: "Both readers give the same 1 event.\n",
      stderr: "watchtrace: byte 77: the trace is cut short\n",
    }
  })
}

test "compare shows where the readers differ" with scenarios {
  OldReader.read.answer_next([:finished])
  with_trace(samples.write([]), () => {
    stdout = """
      The readers differ after 0 events.
      new: record(Record \{ offset: 73, ticks: 0, change: end })
      old: finished

      """
    expect run_command("compare trace") == CommandResult { exit_code: 4, stdout }
  })
}

test "a missing file or command is refused" with scenarios {
  with_trace([], () => {
    expect run_command("compare x")
      == CommandResult { exit_code: 2, stderr: "watchtrace: \"x\": no such file or folder\n" }
    expect run_command("").exit_code == 2
  })
}

test "a reader that goes away ends the tool with 141" with scenarios {
  with_trace(samples.every_kind(), () => {
    process = start_command("compare trace")
    process.close_output()
    expect process.wait_for_exit(1m) == 141
  })
}
