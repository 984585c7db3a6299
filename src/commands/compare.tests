// The compare command.
import server/scenarios { CommandResult, run_command }
import /src/main { with_trace }
import /src/old_reader { OldReader }
import /src/samples

test "compare says that the readers agree" with scenarios {
  with_trace(samples.every_kind(), () => {
    expect run_command("compare trace")
      == CommandResult { stdout: "Both readers give the same 7 events.\n" }
  })
}

test "compare reports damage that both readers stop at" with scenarios {
  with_trace(samples.every_kind()[..80], () => {
    expect run_command("compare trace") == CommandResult {
      exit_code: 1,
      stdout: "Both readers give the same 1 event.\n",
      stderr: "watchtrace: byte 77: the trace is cut short\n",
    }
  })
}

test "compare shows where the readers differ" with scenarios {
  OldReader.read.answer_next([:finished])
  with_trace(samples.write([]), () => {
    stdout = """
      The readers differ after 0 events.
      new: record(Record \{ offset: 73, ticks: 0, change: end })
      old: finished

      """
    expect run_command("compare trace") == CommandResult { exit_code: 4, stdout }
  })
}
