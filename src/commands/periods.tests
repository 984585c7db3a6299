// The periods command.
import server/scenarios { CommandResult, run_command }
import /src/handwritten
import /src/main { unfinished, with_demo, with_trace }
import /src/trace { Component, Header }
import ./watches { cpu, leaky_radio }

test "periods shows when the battery drained" with scenarios {
  stdout = """
          from (s)       until (s)         picocoulombs    microamperes        lost (s)  largest cause
        900.000000     2700.000000   13,056,918,042,123        7253.843      117.996170  workout
       2700.000000     4500.000000    1,269,977,144,747         705.543        0.000000  weather
       4500.000000     6300.000000    1,388,834,554,448         771.575      117.996170  weather
       6300.000000     8100.000000    1,433,702,322,976         796.501        0.000000  weather
       8100.000000     9900.000000    1,388,834,559,450         771.575      119.996208  weather
       9900.000000    10800.198698      693,443,249,376         770.322        0.000000  weather

    """
  with_demo(() => {
    expect run_command("periods trace --from 15m --every 0.5h") == CommandResult { stdout }
    hours =
      run_command("periods trace").stdout.lines()[1..].map(line => line[..14].trim().to_float())
    expect hours == [0.0, 3600.0, 7200.0, 10_800.0]
  })
}

test "periods covers what can be read, and has no empty period or cause" with scenarios {
  unpowered = Component { name: "cpu", microamps: [0, 1, 2, 3] }
  header = Header { fast_hz: 10, slow_hz: 10, components: [unpowered], features: [] }
  bytes = handwritten.trace(header, [(1.5s, :level("cpu", 1)), (2s, :tick)])
  heading = "      from (s)       until (s)         picocoulombs    microamperes        lost (s)  largest cause\n"
  lines = """
          0.000000        1.000000                    0           0.000        0.000000  -
          1.000000        2.000000              500,000           0.500        0.000000  unknown: on with no request

    """
  with_trace(bytes, () => {
    expect run_command("periods trace --every 1") == unfinished(bytes, "{heading}{lines}")
    expect run_command("periods trace --from 2") == unfinished(bytes, heading)
  })
}

test "a period of no length is refused" with scenarios {
  with_trace(leaky_radio(), () => {
    outcome = run_command("periods trace --every {each("0", "0.000000d")}")
    expect outcome.exit_code == 2 and outcome.stdout == ""
    expect outcome.stderr.contains("--every can't be 0")
  })
}
