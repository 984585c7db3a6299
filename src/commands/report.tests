// The report command, on a whole trace and then on a window.
import server/scenarios { CommandResult, run_command }
import /src/handwritten { Loss }
import /src/main { unfinished, with_demo, with_trace }
import /src/samples { Recording, Step }
import /src/trace { Header }
import ./watches { cpu, leaky_radio, one_overflow, radio_watch, second }

test "report ranks the features, and lists the requests never released" with scenarios {
  stdout = """
    The trace lasts 8.000000 s, with 1.000000 s lost to overflow.

    rank  cause                          picocoulombs    mAh   share
       1  sync                         20,000,000,000  0.006   50.0%
       2  steps                        10,000,000,000  0.003   25.0%
       3  music                                     0  0.000    0.0%
          idle                             35,000,000  0.000    0.1%
          unknown: on with no request   5,000,000,000  0.001   12.5%
          unknown: lost to overflow     5,005,000,000  0.001   12.5%
          total                        40,040,000,000  0.011  100.0%

    Requests never released: 2
    feature  component  slot  times  first (s)  held (s)  until
    sync     radio         7      1   2.000000  6.000000  the trace's end
    steps    radio         4      1   1.000000  2.000000  its slot's reuse

    Requests that ended in an overflow: 0
    Releases with no open request: 1

    """
  with_trace(leaky_radio(), () => {
    expect run_command("report trace") == CommandResult { stdout }
  })
}

test "report gives one row to a request that leaks again and again" with scenarios {
  steps = List.filled(1001, Step { wait: second, action: :acquire(9, 0, 0) })
  with_trace(samples.write(steps + [Step { wait: second, action: :release(9) }]), () => {
    expect run_command("report trace").stdout.contains("""
      Requests never released: 1000
      feature  component  slot  times  first (s)     held (s)  until
      music    cpu           9   1000   1.000000  1000.000000  its slot's reuse


      """)
  })
}

test "report blames nobody for being open where a trace breaks off" with scenarios {
  stdout = """
    The trace is damaged. What can be read lasts 1.000000 s, with 0.000000 s lost to overflow.

    rank  cause                         picocoulombs    mAh   share
       1  music                                    0  0.000    0.0%
       2  steps                                    0  0.000    0.0%
       3  sync                                     0  0.000    0.0%
          idle                             5,000,000  0.000    0.1%
          unknown: on with no request  5,000,000,000  0.001   99.9%
          unknown: lost to overflow                0  0.000    0.0%
          total                        5,005,000,000  0.001  100.0%

    Requests never released: 0

    Requests open where the trace breaks off: 1
    feature  component  slot  times  first (s)  held (s)  until
    steps    radio         4      1   1.000000  0.000000  the damage

    Requests that ended in an overflow: 0
    Releases with no open request: 0

    """
  stderr = "watchtrace: byte 81: the trace is cut short\n"
  with_trace(leaky_radio()[..83], () => {
    expect run_command("report trace") == CommandResult { exit_code: 1, stdout, stderr }
  })
}

test "an overflow's running part is what its fast ticks add to the joined time" with scenarios {
  // The overflow has one tick of each clock. The fast one takes the time from 42.666666 s to 43 s,
  // so it counts as 0.333334 s.
  bytes = handwritten.trace(radio_watch(fast_hz: 3, slow_hz: 7), [
    (0s, :level("cpu", 3)),
    (0s, :acquire(slot: 0, "steps", "cpu")),
    (128s / 3, :overflow(Loss { running: 1s / 3, asleep: 1s / 7, dropped: 2 })),
    (44s, :level("cpu", 1)),
  ])
  stdout = """
    The trace is damaged. What can be read lasts 44.000000 s, with 0.476191 s lost to overflow.

    rank  cause                           picocoulombs    mAh   share
       1  steps                        319,999,995,000  0.089   99.2%
       2  sync                                       0  0.000    0.0%
          idle                              92,190,476  0.000    0.0%
          unknown: on with no request                0  0.000    0.0%
          unknown: lost to overflow      2,501,814,524  0.001    0.8%
          total                        322,594,000,000  0.090  100.0%

    Requests never released: 0

    Requests that ended in an overflow: 1
    Releases with no open request: 0

    """
  with_trace(bytes, () => {
    expect run_command("report trace") == unfinished(bytes, stdout)
  })
}

test "no time is missing if the firmware only flushes while a counter laps" with scenarios {
  header = Header { fast_hz: 16_000_000, slow_hz: 32_768, components: [cpu()], features: ["music"] }
  var steps: List<Step> = [
    Step { wait: 0, action: :set_level(0, 1) },
    Step { wait: 0, action: :acquire(0, 0, 0) },
  ]
  steps.grow_by(30, Step { wait: 10 * 16_000_000, action: :flush })
  steps.push(Step { wait: 0, action: :release(0) })
  with_trace(Recording { header, steps, buffer_size: 1024 }.trace(), () => {
    outcome = run_command("report trace")
    lines = outcome.stdout.lines()
    expect outcome.exit_code == 0
    expect lines[0] == "The trace lasts 300.000000 s, with 0.000000 s lost to overflow."
    expect lines[3] == "   1  music                        540,000,000,000  0.150  100.0%"
  })
}

test "report ranks a window alone, and leaves out a later leak" with scenarios {
  stdout = """
    The trace lasts 10800.198698 s, with 355.988548 s lost to overflow.
    The window is from 1320.000000 s until 2400.000000 s, with 60.025379 s lost to overflow.

    rank  cause                             picocoulombs    mAh   share
       1  workout                      8,339,535,401,000  2.317   96.4%
       2  heart_rate                     136,119,960,000  0.038    1.6%
       3  notifications                   78,601,453,200  0.022    0.9%
       4  watch_face                      63,001,166,000  0.018    0.7%
       5  steps                           11,044,800,000  0.003    0.1%
       6  weather                                      0  0.000    0.0%
          idle                            10,719,057,721  0.003    0.1%
          unknown: on with no request     10,400,192,400  0.003    0.1%
          unknown: lost to overflow        2,505,180,197  0.001    0.0%
          total                        8,651,927,210,518  2.403  100.0%

    Requests never released: 0

    Requests that ended in an overflow: 0
    Releases with no open request: 0

    """
  with_demo(() => {
    expect run_command("report trace --from 22m --to 2400") == CommandResult { stdout }
  })
}

test "a window of a microsecond has its own shares, and the whole trace's blame" with scenarios {
  header = Header { ..radio_watch(fast_hz: 1_000_000), features: ["steps", "sync", "music"] }
  bytes = handwritten.trace(header, [
    (0s, :level("cpu", 1)),
    (0s, :acquire(slot: 0, "music", "radio")),
    (0s, :acquire(slot: 1, "steps", "radio")),
    (0s, :acquire(slot: 2, "sync", "radio")),
    (0s, :level("radio", 2)),
    (100us, :acquire(slot: 1, "steps", "cpu")),
    (110us, :level("radio", 0)),
  ])
  stdout = """
    The trace is damaged. What can be read lasts 0.000110 s, with 0.000000 s lost to overflow.
    The window is from 0.000001 s until 0.000002 s, with 0.000000 s lost to overflow.

    rank  cause                        picocoulombs    mAh   share
       1  steps                               1,734  0.000   24.8%
       2  sync                                1,733  0.000   24.8%
       3  music                               1,733  0.000   24.8%
          idle                                    0  0.000    0.0%
          unknown: on with no request         1,800  0.000   25.7%
          unknown: lost to overflow               0  0.000    0.0%
          total                               7,000  0.000  100.0%

    Requests never released: 1
    feature  component  slot  times  first (s)  held (s)  until
    steps    radio         1      1   0.000000  0.000001  its slot's reuse

    Requests open where the trace breaks off: 2
    feature  component  slot  times  first (s)  held (s)  until
    music    radio         0      1   0.000000  0.000001  the damage
    sync     radio         2      1   0.000000  0.000001  the damage

    Requests that ended in an overflow: 0
    Releases with no open request: 0

    """
  with_trace(bytes, () => {
    expect run_command("report trace --from 0.000001 --to 0.000002") == unfinished(bytes, stdout)
  })
}

test "a window doesn't blame a request that's released after it" with scenarios {
  // Slot 4 is acquired at 3 s and released at 4 s. Its earlier request ended as the window began.
  with_trace(leaky_radio(), () => {
    expect run_command("report trace --from 3 --to 3.5").stdout.ends_with("""
      Requests never released: 1
      feature  component  slot  times  first (s)  held (s)  until
      sync     radio         7      1   2.000000  0.500000  the trace's end

      Requests that ended in an overflow: 0
      Releases with no open request: 0

      """)
  })
}

test "a window inside an overflow is all lost, but lists a request that was kept" with scenarios {
  bytes = one_overflow(until: 3.025s)
  stdout = """
    The trace is damaged. What can be read lasts 3.025000 s, with 1.010000 s lost to overflow.
    The window is from 1.250000 s until 1.750000 s, with 0.500000 s lost to overflow.

    rank  cause                        picocoulombs    mAh   share
       1  steps                                   0  0.000    0.0%
       2  sync                                    0  0.000    0.0%
          idle                                    0  0.000    0.0%
          unknown: on with no request             0  0.000    0.0%
          unknown: lost to overflow     173,764,494  0.000  100.0%
          total                         173,764,494  0.000  100.0%

    Requests never released: 0

    Requests open where the trace breaks off: 1
    feature  component  slot  times  first (s)  held (s)  until
    sync     radio         1      1   1.000000  0.500000  the damage

    Requests that ended in an overflow: 0
    Releases with no open request: 0

    """
  with_trace(bytes, () => {
    expect run_command("report trace --from 1.25 --to 1.75") == unfinished(bytes, stdout)
  })
}

test "a window that takes in the whole trace only adds its own line" with scenarios {
  with_trace(leaky_radio(), () => {
    var lines = run_command("report trace").stdout.lines().map(line => "{line}")
    lines.insert(
      1,
      "The window is from 0.000000 s until 8.000000 s, with 1.000000 s lost to overflow.",
    )
    edges = each("--from 0", "--to 1d", "--to 9223372036854.775807")
    expect run_command("report trace {edges}") == CommandResult { stdout: lines.join("\n") + "\n" }
  })
}
