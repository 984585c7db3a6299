// The --min option of the stretches command.
import server/scenarios { CommandResult, run_command }
import /src/handwritten
import /src/main { unfinished, with_demo, with_trace }
import /src/samples { Step }
import /src/trace { Header }
import ./watches { leaky_radio, radio_watch }

fn brief_stretches() -> List<u8> {
  handwritten.trace(radio_watch(), [
    (1s, :level("cpu", 1)),
    (1.002s, :acquire(slot: 0, "steps", "cpu")),
    (1.005s, :level("cpu", 0)),
    (1.015s, :acquire(slot: 1, "sync", "radio")),
    (1.015s, :level("radio", 1)),
    (1.035s, :level("radio", 2)),
    (2.035s, :level("cpu", 1)),
    (2.04s, :level("cpu", 0)),
    (3.04s, :level("radio", 3)),
    (3.54s, :level("radio", 0)),
  ])
}

test "nothing is folded without --min, or with --min 0" with scenarios {
  stdout = """
          from (s)       until (s)         picocoulombs  responsible
          0.000000        1.000000            8,000,000  idle
          1.000000        1.002000            3,604,000  cpu at 1: unknown (no request)
          1.002000        1.005000            5,406,000  cpu at 1: steps
          1.005000        1.015000               80,000  idle
          1.015000        1.035000            6,120,000  radio at 1: sync
          1.035000        2.035000        5,206,000,000  radio at 2: sync
          2.035000        2.040000           35,000,000  cpu at 1: steps; radio at 2: sync
          2.040000        3.040000        5,206,000,000  radio at 2: sync
          3.040000        3.540000        4,503,000,000  radio at 3: sync

    """
  with_trace(brief_stretches(), () => {
    expect run_command(each("stretches trace", "stretches trace --min 0"))
      == unfinished(brief_stretches(), stdout)
  })
}

test "a stretch that lasts exactly --min isn't brief" with scenarios {
  stdout = """
          from (s)       until (s)         picocoulombs  responsible
          0.000000        1.015000           17,090,000  idle (+2 brief)
          1.015000        1.035000            6,120,000  radio at 1: sync
          1.035000        3.040000       10,447,000,000  radio at 2: sync (+1 brief)
          3.040000        3.540000        4,503,000,000  radio at 3: sync

    """
  with_trace(brief_stretches(), () => {
    expect run_command("stretches trace --min 0.02") == unfinished(brief_stretches(), stdout)
  })
}

test "it's the part of a stretch in the window that's brief" with scenarios {
  stdout = """
          from (s)       until (s)         picocoulombs  responsible
          2.000000        3.100000        5,963,570,000  radio at 2: sync (+2 brief)

    """
  with_trace(brief_stretches(), () => {
    expect run_command("stretches trace --min 0.25 --from 2 --to 3.1")
      == unfinished(brief_stretches(), stdout)
  })
}

test "--min makes one line of a sleep that's broken only by step counts" with scenarios {
  start = """
          from (s)       until (s)         picocoulombs  responsible
          0.000000        0.006000           10,842,000  cpu at 1: steps
          0.006000        4.000000           84,214,000  idle (+3 brief)

    """
  later = """
          from (s)       until (s)         picocoulombs  responsible
         60.000000      125.008300        1,564,525,900  idle (+66 brief)
        125.008300      132.008430       10,673,944,560  pulse at 2: heart_rate (+7 brief)
        132.008430      133.000000        5,657,898,420  cpu at 2: heart_rate; pulse at 2: heart_rate

    """
  with_demo(() => {
    expect run_command("stretches trace --to 4 --min 0.01") == CommandResult { stdout: start }
    expect run_command("stretches trace --from 1m --to 133 --min 0.01s")
      == CommandResult { stdout: later }
  })
}

test "--min hides no overflow, and names no feature outside its requests" with scenarios {
  stdout = """
          from (s)       until (s)         picocoulombs  responsible
          1.000000        4.000000       15,015,000,000  radio at 2: steps (+2 brief)
          4.000000        6.000000       10,010,000,000  radio at 2: sync
          6.000000        7.000000        5,005,000,000  unknown (lost to overflow)
          7.000000        8.000000        5,005,000,000  radio at 2: sync

    """
  with_trace(leaky_radio(), () => {
    expect run_command("stretches trace --from 1 --min {each("2.5", "9223372036854.775807")}")
      == CommandResult { stdout }
  })
}

test "the stretch after lost time begins a new line, however brief" with scenarios {
  stdout = """
          from (s)       until (s)         picocoulombs  responsible
       1250.000000     1262.029209          296,311,717  idle (+13 brief)
       1262.029209     1380.025379        4,924,610,210  unknown (lost to overflow)
       1380.025379     1380.031379           10,842,000  cpu at 1: steps
       1380.031379     1400.000000          464,108,073  idle (+19 brief)

    """
  with_demo(() => {
    expect run_command("stretches trace --from 1250 --to 1400 --min 1") == CommandResult { stdout }
  })
}

test "a workout that's cut into brief stretches isn't shown as idle" with scenarios {
  stdout = """
          from (s)       until (s)         picocoulombs  responsible
       1800.000000     1800.039116           95,248,508  idle (+1 brief)
       1800.039116     1805.039209       70,100,122,837  gps at 2: workout; pulse at 3: workout (+5 brief)
       1805.039209     1812.039339       98,154,569,170  gps at 2: workout; pulse at 3: workout, heart_rate (+7 brief)
       1812.039339     1813.233339       21,734,382,000  cpu at 2: heart_rate; gps at 2: workout; pulse at 3: workout, heart_rate (+2 brief)
       1813.233339     1900.000000    1,216,439,857,949  gps at 2: workout; pulse at 3: workout (+86 brief)

    """
  with_demo(() => {
    expect run_command("stretches trace --from 1800 --to 1900 --min 1") == CommandResult { stdout }
  })
}

test "a line hides just under --min in a row, but not exactly that" with scenarios {
  bytes = handwritten.trace(radio_watch(), [
    (0s, :acquire(slot: 1, "sync", "radio")),
    (1s, :level("radio", 1)),
    (1.2s, :level("radio", 2)),
    (1.49s, :level("radio", 0)),  // It was on for just under 0.5 s.
    (1.5s, :level("radio", 1)),
    (1.7s, :level("radio", 2)),
    (2s, :level("radio", 3)),  // It has been on for exactly 0.5 s.
    (2.4s, :level("radio", 2)),
    (3.4s, :level("radio", 0)),
  ])
  stdout = """
          from (s)       until (s)         picocoulombs  responsible
          0.000000        1.700000        1,640,220,000  idle (+3 brief)
          1.700000        3.400000       10,370,200,000  radio at 2: sync (+1 brief)

    """
  with_trace(bytes, () => {
    expect run_command("stretches trace --min 0.5") == unfinished(bytes, stdout)
  })
}

test "the count of brief stretches has no commas" with scenarios {
  steps = List.filled_by(2000, place => Step { wait: 1, action: :set_level(1, 1 - place % 2) })
  with_trace(samples.write(steps), () => {
    expect run_command("stretches trace --min 1").stdout.ends_with("  idle (+1000 brief)\n")
  })
}

test "--min goes by the text, even if the holders differ, unless it's 0" with scenarios {
  header = Header { ..radio_watch(fast_hz: 1, slow_hz: 1), features: ["a,", "a,", "a", "(0)"] }
  bytes = handwritten.trace(header, [
    (0s, :level("radio", 1)),
    (0s, :acquire(slot: 0, "a, (0)", "radio")),
    (1s, :acquire(slot: 0, "a", "radio")),
    (1s, :acquire(slot: 1, "(0)", "radio")),
    (2s, :end),
  ])
  with_trace(bytes, () => {
    expect run_command("stretches trace --min 0").stdout.lines()[1..] == [
      "      0.000000        1.000000          306,000,000  radio at 1: a, (0)",
      "      1.000000        2.000000          306,000,000  radio at 1: a, (0)",
    ]
    expect run_command("stretches trace --min 0.000001").stdout.lines()[1..]
      == ["      0.000000        2.000000          612,000,000  radio at 1: a, (0)"]
  })
}

test "long stretches with the same text join, and aren't counted as brief" with scenarios {
  bytes = handwritten.trace(Header { ..radio_watch(), features: ["a,", "a,", "a", "(0)"] }, [
    (0s, :level("radio", 1)),
    (0s, :acquire(slot: 0, "a, (0)", "radio")),
    (1s, :acquire(slot: 0, "a", "radio")),
    (1s, :acquire(slot: 1, "(0)", "radio")),
    (2s, :level("radio", 0)),
  ])
  stdout = """
          from (s)       until (s)         picocoulombs  responsible
          0.000000        2.000000          612,000,000  radio at 1: a, (0)

    """
  with_trace(bytes, () => {
    expect run_command("stretches trace --min 0.01") == unfinished(bytes, stdout)
  })
}

test "a bad --min is refused as a bad --from is" with scenarios {
  time = each("10ms", "-1", "0.0000001", "9223372036854.775808")
  with_trace(leaky_radio(), () => {
    stderr = run_command("stretches trace --from {time}").stderr.replace("--from", "--min")
    expect stderr.contains("must be a time")
    expect run_command("stretches trace --min {time}") == CommandResult { exit_code: 2, stderr }
  })
}

test "only stretches takes --min, and its help says so" with scenarios {
  with_trace(leaky_radio(), () => {
    expect run_command("stretches --help").stdout.contains("--min T   fold stretches shorter")
    for command in ["report trace", "periods trace", "events trace", "compare trace", "demo new"] {
      outcome = run_command("{command} --min 1")
      expect outcome.exit_code == 2 and outcome.stdout == "" and outcome.stderr.contains("--min")
    }
  })
}
