// The demo command.
import server/scenarios { CommandResult, read_file, run_command }
import /src/main { with_trace }

test "demo records a trace, but never over another file" with scenarios {
  with_trace("precious", () => {
    expect run_command("demo new --hours 1") == CommandResult {}
    expect run_command("compare new").exit_code == 0
    expect run_command("demo trace --hours 1").exit_code == 2
    expect read_file("trace") == "precious"
    expect run_command("demo other --hours 0").exit_code == 2
  })
}
