// The periods command.
import server/scenarios { CommandResult, run_command }
import /src/handwritten
import /src/main { unfinished, with_demo, with_trace }
import /src/trace { Component, Header }
import ./watches { leaky_radio, one_overflow, radio_watch }

test "periods shows when the battery drained" with scenarios {
  stdout = """
          from (s)       until (s)         picocoulombs    microamperes        lost (s)  largest cause
        900.000000     2700.000000   13,056,918,042,123        7253.843      117.996170  workout
       2700.000000     4500.000000    1,269,977,144,747         705.543        0.000000  weather
       4500.000000     6300.000000    1,388,834,554,448         771.575      117.996170  weather
       6300.000000     8100.000000    1,433,702,322,976         796.501        0.000000  weather
       8100.000000     9900.000000    1,388,834,559,450         771.575      119.996208  weather
       9900.000000    10800.198698      693,443,249,376         770.322        0.000000  weather

    """
  with_demo(() => {
    expect run_command("periods trace --from 15m --every 0.5h") == CommandResult { stdout }
    hours =
      run_command("periods trace").stdout.lines()[1..].map(line => line[..14].trim().to_float())
    expect hours == [0.0, 3600.0, 7200.0, 10_800.0]
  })
}

test "periods covers what can be read, and has no empty period or cause" with scenarios {
  unpowered = Component { name: "cpu", microamps: [0, 1, 2, 3] }
  header = Header { fast_hz: 10, slow_hz: 10, components: [unpowered], features: [] }
  bytes = handwritten.trace(header, [(1.5s, :level("cpu", 1)), (2s, :tick)])
  heading = "      from (s)       until (s)         picocoulombs    microamperes        lost (s)  largest cause\n"
  lines = """
          0.000000        1.000000                    0           0.000        0.000000  -
          1.000000        2.000000              500,000           0.500        0.000000  unknown: on with no request

    """
  with_trace(bytes, () => {
    expect run_command("periods trace --every 1") == unfinished(bytes, "{heading}{lines}")
    expect run_command("periods trace --from 2") == unfinished(bytes, heading)
  })
}

test "periods start at --from, and divide an overflow between them" with scenarios {
  bytes = one_overflow(until: 3.025s)
  stdout = """
          from (s)       until (s)         picocoulombs    microamperes        lost (s)  largest cause
          0.750000        1.150000          116,413,184         291.033        0.135000  steps
          1.150000        1.550000          139,012,434         347.531        0.400000  unknown: lost to overflow
          1.550000        1.950000          139,008,240         347.521        0.400000  unknown: lost to overflow
          1.950000        2.350000          125,516,142         313.790        0.075000  sync
          2.350000        2.750000        1,224,900,000        3062.250        0.000000  sync

    """
  with_trace(bytes, () => {
    expect run_command("periods trace --from 0.75 --to 2.75 --every 0.4")
      == unfinished(bytes, stdout)
  })
}

test "a period's largest cause is the first of equals, and is - with no charge" with scenarios {
  components: List<Component> = [
    Component { name: "cpu", microamps: [0, 10, 20, 30] },
    Component { name: "radio", microamps: [0, 100, 110, 120] },
  ]

  bytes = handwritten.trace(Header { ..radio_watch(), components }, [
    (1s, :acquire(slot: 0, "sync", "radio")),
    (1s, :level("radio", 1)),
    (1.5s, :acquire(slot: 0, "steps", "radio")),
    (2s, :acquire(slot: 0, "sync", "cpu")),
    (3s, :level("radio", 0)),
    (3.5s, :level("radio", 1)),
  ])
  stdout = """
          from (s)       until (s)         picocoulombs    microamperes        lost (s)  largest cause
          0.000000        1.000000                    0           0.000        0.000000  -
          1.000000        2.000000          100,000,000         100.000        0.000000  steps
          2.000000        3.000000          100,000,000         100.000        0.000000  unknown: on with no request
          3.000000        3.500000                    0           0.000        0.000000  -

    """
  with_trace(bytes, () => {
    expect run_command("periods trace --every 1") == unfinished(bytes, stdout)
  })
}

test "a period of no length is refused" with scenarios {
  with_trace(leaky_radio(), () => {
    outcome = run_command("periods trace --every {each("0", "0.000000d")}")
    expect outcome.exit_code == 2 and outcome.stdout == ""
    expect outcome.stderr.contains("--every can't be 0")
  })
}
