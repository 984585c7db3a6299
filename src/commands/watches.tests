// The watches and traces that the tests of several commands share.
import /src/handwritten { Happening, Loss }
import /src/samples { Step }
import /src/trace { Component, Header }

pub fn cpu() -> Component { Component { name: "cpu", microamps: [6, 1800, 4200, 7500] } }

pub fn radio_watch(fast_hz: u32 = 10_000, slow_hz: u32 = 100) -> Header {
  radio = Component { name: "radio", microamps: [2, 300, 5200, 9000] }
  Header { fast_hz, slow_hz, components: [cpu(), radio], features: ["steps", "sync"] }
}

// It's lost from 1.015 s until 2.025 s, and has nothing after `until`.
pub fn one_overflow(until: Duration = 4.025s) -> List<u8> {
  loss = Loss { running: 10ms, asleep: 1s, dropped: 7, on_after: [("radio", 1)], kept_slots: [1] }
  happenings: List<(Duration, Happening)> = [
    (1s, :level("cpu", 2)),
    (1s, :acquire(slot: 0, "steps", "cpu")),
    (1s, :level("radio", 1)),
    (1s, :acquire(slot: 1, "sync", "radio")),
    (1.015s, :overflow(loss)),
    (2.525s, :level("radio", 2)),
    (3.025s, :level("radio", 0)),
    (4.025s, :level("cpu", 1)),
  ]

  handwritten.trace(radio_watch(), happenings.filter(((at, _)) => at <= until))
}

pub const second: u32 = 32_768

// The processor sleeps throughout, at 5 microamperes, and the radio draws 5000 while it's on.
pub fn leaky_radio() -> List<u8> {
  (radio, steps, sync) = (1, 1, 2)
  samples.write(
    [
      Step { wait: 0, action: :set_level(radio, 2) },
      Step { wait: second, action: :acquire(slot: 4, steps, radio) },
      Step { wait: second, action: :acquire(slot: 7, sync, radio) },
      Step { wait: second, action: :acquire(slot: 4, steps, radio) },
      Step { wait: second, action: :release(slot: 4) },
      Step { wait: 0, action: :release(slot: 4) },
      Step { wait: 2 * second, action: :tick },  // This doesn't fit.
      Step { wait: second, action: :flush },
      Step { wait: second, action: :tick },
    ],
    buffer_size: 26,
  )
}
