import ./generated
import ./model { Model }
import ./samples { Recording, Script, Step }
import ./timeline { Timeline }
import ./trace { Overflow }

fn measure(bytes: [u8]) -> Meter {
  var timeline = Timeline.open(bytes), meter = Meter(timeline.header())
  while timeline.next() is some(event) { meter.apply(event) }
  meter
}

const slow_second: u32 = 32_768
const fast_second: u32 = 3_000_000
const million = 1_000_000  // the picocoulombs in a microampere for a second

test "overlapping requests share a component by feature, and only while it's on" {
  ledger = measure(samples.write([
    Step { wait: 0, action: :acquire(0, 0, 1) },
    Step { wait: slow_second, action: :set_level(1, 2) },
    Step { wait: slow_second, action: :acquire(1, 2, 1) },
    Step { wait: 0, action: :acquire(2, 2, 1) },
    Step { wait: slow_second, action: :release(0) },
    Step { wait: 0, action: :release(1) },
    Step { wait: 2 * slow_second, action: :release(2) },
    Step { wait: slow_second, action: :set_level(1, 0) },
  ])).ledger
  expect ledger.features == [7500 * million, 0, 12_500 * million]
  expect ledger.idle == (6 * 5 + 2) * million
  expect ledger.unrequested == 5000 * million and ledger.lost == 0
}

test "lost time is unknown, even under a request that was open throughout" {
  meter = measure(
    samples.write(
      [
        Step { wait: 0, action: :set_level(0, 1) },
        Step { wait: 0, action: :acquire(0, 1, 0) },
        Step { wait: fast_second, action: :set_level(0, 2) },  // This doesn't fit.
        Step { wait: 2 * fast_second, action: :flush },
        Step { wait: fast_second, action: :release(0) },
      ],
      buffer_size: 6,
    )
  )
  expect meter.lost_time == 2 * million and meter.ledger.lost == 2 * 1002 * million
  expect meter.ledger.features == [0, 4001 * million, 0]
}

test "the largest currents can be drawn for the longest time" {
  load = Load { microamps: [0xffff_ffff; 4] }
  var meter = Meter { loads: List.filled(16, load), ledger: Ledger(0) }
  meter.apply(Event { at: Int.max_value(), until: Int.max_value(), change: :end })
  expect meter.ledger.idle == i128(Int.max_value()) * 0xffff_ffff * 16
}

fn expect_agreement(recording: Recording) {
  expected = Model.of(recording)
  meter = measure(recording.trace())
  ledger = meter.ledger
  expect ledger.features == expected.header.features.map(name => expected.charge_of(name))
  expect ledger.idle == expected.charge_of("idle")
  expect ledger.unrequested == expected.charge_of("unrequested")
  expect ledger.lost == expected.charge_of("lost")
  expect meter.now == expected.now and meter.lost_time == expected.lost_time

  expect meter.requests.leaks == expected.leaks
  expect meter.requests.stray_releases == expected.stray_releases
  expect meter.requests.ended_in_overflow == expected.ended_in_overflow
}

test "from the firmware's calls to the ledger, it agrees with the model" (script: Script) {
  buffer_size = each(u16(script.buffer_size % 32), 60_000)
  expect_agreement(Recording { header: samples.header(), steps: script.steps(), buffer_size })
}

test "it agrees with the model on a watch of any size" (seed: u64) {
  expect_agreement(generated.recording(seed))
}

test "an overflow gives each of sixteen components its own level" {
  (component, level) = (each(0..16), each(1..4))
  var meter = Meter { loads: List.filled(16, Load { microamps: [1, 2, 3, 4] }), ledger: Ledger(0) }
  levels = u32(level * 4.pow(component))
  overflow = Overflow { fast_ticks: 0, slow_ticks: 0, dropped: 1, levels, kept: 0 }
  meter.apply(Event { at: 0, until: 0, change: :overflow(overflow) })
  for other, load in meter.loads {
    expect load.level == if other == component { level } else { 0 }
  }
}
