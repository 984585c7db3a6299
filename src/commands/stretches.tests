// The stretches command. The tests of --min are in folding.tests.
import server/scenarios { CommandResult, run_command, write_file }
import /src/handwritten { Loss }
import /src/main { unfinished, with_trace }
import /src/samples
import ./watches { cpu, leaky_radio, one_overflow, radio_watch }

test "stretches says who is responsible for each" with scenarios {
  stdout = """
          from (s)       until (s)         picocoulombs  responsible
          0.000000        1.000000        5,005,000,000  radio at 2: unknown (no request)
          1.000000        2.000000        5,005,000,000  radio at 2: steps
          2.000000        3.000000        5,005,000,000  radio at 2: steps, sync
          3.000000        4.000000        5,005,000,000  radio at 2: sync, steps
          4.000000        6.000000       10,010,000,000  radio at 2: sync
          6.000000        7.000000        5,005,000,000  unknown (lost to overflow)
          7.000000        8.000000        5,005,000,000  radio at 2: sync

    """
  with_trace(leaky_radio(), () => {
    expect run_command("stretches trace") == CommandResult { stdout }
    write_file("other", samples.every_kind())
    lines = run_command("stretches other").stdout.lines()
    expect lines[1].ends_with(" 3,500,000  idle")
  })
}

test "in lost time, the processor is costed as on just while it ran" with scenarios {
  from_level_2 = Loss {
    running: 10ms,
    asleep: 1s,
    dropped: 7,
    on_after: [("radio", 1)],
    kept_slots: [1],
  }

  from_level_0 = Loss { running: 5ms, asleep: 500ms, dropped: 3 }
  bytes = handwritten.trace(radio_watch(), [
    (1s, :level("cpu", 2)),
    (1s, :acquire(slot: 0, "steps", "cpu")),
    (1s, :level("radio", 1)),
    (1s, :acquire(slot: 1, "sync", "radio")),
    (1.015s, :overflow(from_level_2)),
    (3.525s, :overflow(from_level_0)),
    (5.03s, :level("cpu", 1)),
  ])
  stdout = """
          from (s)       until (s)         picocoulombs  responsible
          0.000000        1.000000            8,000,000  idle
          1.000000        1.015000           67,500,000  cpu at 2: steps; radio at 1: sync
          1.015000        2.025000          351,000,000  unknown (lost to overflow)
          2.025000        3.525000          459,000,000  radio at 1: sync
          3.525000        4.030000          163,500,000  unknown (lost to overflow)
          4.030000        5.030000            8,000,000  idle

    """
  with_trace(bytes, () => {
    expect run_command("stretches trace") == unfinished(bytes, stdout)
  })
}

test "stretches are cut at a window's edges, even inside an overflow" with scenarios {
  stdout = """
          from (s)       until (s)         picocoulombs  responsible
          1.500000        2.025000          182,454,606  unknown (lost to overflow)
          2.025000        2.525000          153,000,000  radio at 1: sync
          2.525000        2.750000        1,171,350,000  radio at 2: sync

    """
  with_trace(one_overflow(), () => {
    expect run_command("stretches trace --from 1.5 --to 2.75") == unfinished(one_overflow(), stdout)
  })
}

test "a window that starts where the trace breaks off has just the heading" with scenarios {
  bytes = handwritten.trace(radio_watch(), [(1s, :level("radio", 1)), (2s, :level("radio", 0))])
  heading = "      from (s)       until (s)         picocoulombs  responsible\n"
  with_trace(bytes, () => {
    expect run_command("stretches trace --from 2") == unfinished(bytes, heading)
  })
}
