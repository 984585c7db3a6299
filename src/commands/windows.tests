// The values of --from and --to that are refused. Each command's own tests have its windows.
import server/scenarios { CommandResult, run_command }
import /src/main { with_demo, with_trace }
import ./watches { leaky_radio, one_overflow }

test "a bad time or window is refused" with scenarios {
  command = each("report", "periods", "stretches", "events")
  (edges, complaint) = each(
    ("--from 1.5x", "must be a time"),
    ("--to -1", "must be a time"),
    ("--to 9223372036854.775808", "must be a time"),
    ("--from 2m --to 120s", "--to has to be after"),
    ("--from 2 --to 1", "--to has to be after"),
    ("--to 0", "--to has to be after"),
  )
  with_trace(one_overflow(), () => {
    outcome = run_command("{command} trace {edges}")
    expect outcome.exit_code == 2 and outcome.stdout == "" and outcome.stderr.contains(complaint)
  })
}

test "a window can't start past the end, and the refusal says where that is" with scenarios {
  command = each("report", "periods", "stretches", "events")
  stderr = "watchtrace: --from is past the end: what can be read lasts 8.000000 s\n"
  with_trace(leaky_radio(), () => {
    expect run_command("{command} trace --from {each("8.000001", "1d --to 2d")}")
      == CommandResult { exit_code: 2, stderr }
    expect run_command("{command} trace --from 8").exit_code == 0
  })
}

test "a day into three hours is past the end" with scenarios {
  stderr = "watchtrace: --from is past the end: what can be read lasts 10800.198698 s\n"
  with_demo(() => {
    expect run_command("stretches trace --from 1d") == CommandResult { exit_code: 2, stderr }
  })
}

test "a window that starts past damage is refused, and the damage is reported" with scenarios {
  command = each("report", "periods", "stretches", "events")
  stderr = """
    watchtrace: --from is past the end: what can be read lasts 1.000000 s
    watchtrace: byte 81: the trace is cut short

    """
  with_trace(leaky_radio()[..83], () => {
    expect run_command("{command} trace --from 1.000001") == CommandResult { exit_code: 1, stderr }
  })
}
