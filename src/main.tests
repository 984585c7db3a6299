// Runs the real main on a simulated machine. The tests here are of help, files and output, and
// commands/ has a file for each command and for each other subject.
import system { Disk }
import server/scenarios { CommandResult, run_command, start_command, write_file }
import ./samples

// Runs a test's commands on a machine that has these bytes in the file "trace".
pub fn with_trace(bytes: [u8], scene: fn()) {
  scenarios.run(main, autostart: false, () => {
    write_file("trace", bytes)
    scene()
  })
}

// Runs a test's commands on a machine that has three hours of the demo's watch in "trace".
pub fn with_demo(scene: fn()) {
  scenarios.run(main, autostart: false, () => {
    expect run_command("demo trace --hours 3") == CommandResult {}
    scene()
  })
}

// What a command gives for a trace that has whole records, but no end.
pub fn unfinished(bytes: [u8], stdout: Str) -> CommandResult {
  stderr = "watchtrace: byte {bytes.size}: the trace is cut short\n"
  CommandResult { exit_code: 1, stdout, stderr }
}

test "a missing file or command is refused" with scenarios {
  with_trace([], () => {
    expect run_command("compare x")
      == CommandResult { exit_code: 2, stderr: "watchtrace: \"x\": no such file or folder\n" }
    expect run_command("").exit_code == 2
  })
}

test "help is for the command that was given" with scenarios {
  stdout = """
    usage: watchtrace demo [options] NEW-TRACE
    record a made-up watch with the old C writer
      --hours N  how long to record (1 to 8760) (24 by default)
      -h, --help

    """
  with_trace([], () => {
    expect run_command(each("demo --help", "demo new -h", "help demo")) == CommandResult { stdout }
  })
}

test "a read that fails isn't taken for damage" with scenarios {
  with_trace(samples.every_kind(), () => {
    Disk.read_at_yielding.answer_next(:failed(:denied))
    expect run_command("report trace")
      == CommandResult { exit_code: 2, stderr: "watchtrace: \"trace\": access is denied\n" }
  })
}

test "a reader that goes away ends the tool with 141" with scenarios {
  with_trace(samples.every_kind(), () => {
    process = start_command(each("compare trace", "--help"))
    process.close_output()
    expect process.wait_for_exit(1m) == 141
  })
}
