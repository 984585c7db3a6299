// How the commands print names that could be taken for others.
import server/scenarios { CommandResult, run_command }
import /src/handwritten
import /src/main { unfinished, with_trace }
import /src/trace { Component, Header }
import ./watches { cpu, radio_watch }

// Two features are named alarm, and two components and a feature are named led.
fn namesakes() -> List<u8> {
  led = Component { name: "led", microamps: [1, 100, 2560, 5200] }
  header = Header {
    fast_hz: 10_000,
    slow_hz: 100,
    components: [cpu(), led, led],
    features: ["alarm", "led", "alarm"],
  }

  handwritten.trace(header, [
    (0s, :acquire(slot: 0, "alarm (2)", "led (2)")),
    (0s, :level("led (2)", 2)),
    (1s, :acquire(slot: 1, "alarm (0)", "led (1)")),
    (1s, :level("led (1)", 1)),
    (1s, :acquire(slot: 2, "led", "led (2)")),
    (2s, :acquire(slot: 0, "alarm (2)", "led (1)")),
    (3s, :level("led (1)", 0)),
  ])
}

test "report tells namesakes apart by their numbers" with scenarios {
  stdout = """
    The trace is damaged. What can be read lasts 3.000000 s, with 0.000000 s lost to overflow.

    rank  cause                         picocoulombs    mAh   share
       1  alarm (2)                    3,890,000,000  0.001   49.2%
       2  led                          3,840,000,000  0.001   48.6%
       3  alarm (0)                      150,000,000  0.000    1.9%
          idle                            19,000,000  0.000    0.2%
          unknown: on with no request              0  0.000    0.0%
          unknown: lost to overflow                0  0.000    0.0%
          total                        7,899,000,000  0.002  100.0%

    Requests never released: 1
    feature    component  slot  times  first (s)  held (s)  until
    alarm (2)  led (2)       0      1   0.000000  2.000000  its slot's reuse

    Requests open where the trace breaks off: 3
    feature    component  slot  times  first (s)  held (s)  until
    alarm (0)  led (1)       1      1   1.000000  2.000000  the damage
    led        led (2)       2      1   1.000000  2.000000  the damage
    alarm (2)  led (1)       0      1   2.000000  1.000000  the damage

    Requests that ended in an overflow: 0
    Releases with no open request: 0

    """
  with_trace(namesakes(), () => {
    expect run_command("report trace") == unfinished(namesakes(), stdout)
  })
}

test "stretches tells namesakes apart by their numbers" with scenarios {
  stdout = """
          from (s)       until (s)         picocoulombs  responsible
          0.000000        1.000000        2,567,000,000  led (2) at 2: alarm (2)
          1.000000        2.000000        2,666,000,000  led (1) at 1: alarm (0); led (2) at 2: alarm (2), led
          2.000000        3.000000        2,666,000,000  led (1) at 1: alarm (0), alarm (2); led (2) at 2: led

    """
  with_trace(namesakes(), () => {
    expect run_command("stretches trace") == unfinished(namesakes(), stdout)
  })
}

test "events tells namesakes apart by their numbers" with scenarios {
  stdout = """
          0.000000  alarm (2) requests led (2) in slot 0
          0.000000  led (2) goes to level 2
          1.000000  alarm (0) requests led (1) in slot 1
          1.000000  led (1) goes to level 1
          1.000000  led requests led (2) in slot 2
          2.000000  alarm (2) requests led (1) in slot 0
          3.000000  led (1) goes to level 0

    """
  with_trace(namesakes(), () => {
    expect run_command("events trace") == unfinished(namesakes(), stdout)
  })
}

test "both readers accept namesakes" with scenarios {
  with_trace(concat([namesakes(), [0xc1, 0]]), () => {
    expect run_command("compare trace")
      == CommandResult { stdout: "Both readers give the same 8 events.\n" }
  })
}

test "a feature named idle or total is printed with its number" with scenarios {
  header = Header { ..radio_watch(), features: ["total", "idle", "Idle"] }
  bytes = handwritten.trace(header, [
    (0s, :acquire(slot: 0, "idle (1)", "radio")),
    (0s, :level("radio", 2)),
    (1s, :level("radio", 0)),
    (2s, :acquire(slot: 0, "total (0)", "radio")),
    (2s, :level("radio", 1)),
    (3s, :acquire(slot: 0, "Idle", "radio")),
    (4s, :level("radio", 0)),
  ])
  stdout = """
          from (s)       until (s)         picocoulombs    microamperes        lost (s)  largest cause
          0.000000        1.000000        5,206,000,000        5206.000        0.000000  idle (1)
          1.000000        2.000000            8,000,000           8.000        0.000000  idle
          2.000000        3.000000          306,000,000         306.000        0.000000  total (0)
          3.000000        4.000000          306,000,000         306.000        0.000000  Idle

    """
  with_trace(bytes, () => {
    expect run_command("periods trace --every 1") == unfinished(bytes, stdout)
  })
}

test "a feature named - and a component named idle aren't numbered" with scenarios {
  var header = Header { ..radio_watch(), features: ["total", "-", "idle", "idle"] }
  header.components[1].name = "idle"
  bytes = handwritten.trace(header, [
    (0s, :acquire(slot: 0, "total (0)", "idle")),
    (0s, :level("idle", 1)),
    (1s, :acquire(slot: 0, "-", "idle")),
    (2s, :acquire(slot: 1, "idle (3)", "idle")),
    (3s, :level("idle", 0)),
  ])
  stdout = """
    The trace is damaged. What can be read lasts 3.000000 s, with 0.000000 s lost to overflow.

    rank  cause                        picocoulombs    mAh   share
       1  -                             450,000,000  0.000   49.0%
       2  total (0)                     300,000,000  0.000   32.7%
       3  idle (3)                      150,000,000  0.000   16.3%
       4  idle (2)                                0  0.000    0.0%
          idle                           18,000,000  0.000    2.0%
          unknown: on with no request             0  0.000    0.0%
          unknown: lost to overflow               0  0.000    0.0%
          total                         918,000,000  0.000  100.0%

    Requests never released: 1
    feature    component  slot  times  first (s)  held (s)  until
    total (0)  idle          0      1   0.000000  1.000000  its slot's reuse

    Requests open where the trace breaks off: 2
    feature   component  slot  times  first (s)  held (s)  until
    -         idle          0      1   1.000000  2.000000  the damage
    idle (3)  idle          1      1   2.000000  1.000000  the damage

    Requests that ended in an overflow: 0
    Releases with no open request: 0

    """
  with_trace(bytes, () => {
    expect run_command("report trace") == unfinished(bytes, stdout)
  })
}
