import ./generated
import ./model { Model }
import ./samples { Recording, Script, Step }
import ./timeline { Timeline }
import ./trace { Change, Overflow }

pub fn meter_of(bytes: [u8]) -> Meter {
  var timeline = Timeline.open(bytes), meter = Meter(timeline.header())
  while timeline.next() is some(event) { meter.apply(event) }
  meter
}

const slow_second: u32 = 32_768
const fast_second: u32 = 3_000_000
const million = 1_000_000  // the picocoulombs in a microampere for a second

test "overlapping requests share a component by feature, and only while it's on" {
  ledger = meter_of(samples.write([
    Step { wait: 0, action: :acquire(0, 0, 1) },
    Step { wait: slow_second, action: :set_level(1, 2) },
    Step { wait: slow_second, action: :acquire(1, 2, 1) },
    Step { wait: 0, action: :acquire(2, 2, 1) },
    Step { wait: slow_second, action: :release(0) },
    Step { wait: 0, action: :release(1) },
    Step { wait: 2 * slow_second, action: :release(2) },
    Step { wait: slow_second, action: :set_level(1, 0) },
  ])).ledger
  expect ledger.features == [7500 * million, 0, 12_500 * million]
  expect ledger.idle == (6 * 5 + 2) * million
  expect ledger.unrequested == 5000 * million and ledger.lost == 0
}

test "lost time is unknown, even under a request that was open throughout" {
  meter = meter_of(
    samples.write(
      [
        Step { wait: 0, action: :set_level(0, 1) },
        Step { wait: 0, action: :acquire(0, 1, 0) },
        Step { wait: fast_second, action: :set_level(0, 2) },  // This doesn't fit.
        Step { wait: 2 * fast_second, action: :flush },
        Step { wait: fast_second, action: :release(0) },
      ],
      buffer_size: 6,
    )
  )
  expect meter.lost_time == 2 * million and meter.ledger.lost == 2 * 1002 * million
  expect meter.ledger.features == [0, 4001 * million, 0]
}

test "the largest currents can be drawn for the longest time" {
  load = Load { microamps: [0xffff_ffff; 4] }
  var meter = Meter { loads: List.filled(16, load), ledger: Ledger(0) }
  meter.apply(Event { at: Int.max_value(), until: Int.max_value(), change: :end })
  expect meter.ledger.idle == i128(Int.max_value()) * 0xffff_ffff * 16
}

fn expect_agreement(recording: Recording) {
  expected = Model.of(recording)
  meter = meter_of(recording.trace())
  ledger = meter.ledger
  expect ledger.features == expected.header.features.map(name => expected.charge_of(name))
  expect ledger.idle == expected.charge_of("idle")
  expect ledger.unrequested == expected.charge_of("unrequested")
  expect ledger.lost == expected.charge_of("lost")
  expect meter.now == expected.now and meter.lost_time == expected.lost_time

  expect meter.requests.leaks == expected.leaks
  expect meter.requests.stray_releases == expected.stray_releases
  expect meter.requests.ended_in_overflow == expected.ended_in_overflow
}

test "from the firmware's calls to the ledger, it agrees with the model" (script: Script) {
  buffer_size = each(u16(script.buffer_size % 32), 60_000)
  expect_agreement(Recording { header: samples.header(), steps: script.steps(), buffer_size })
}

test "it agrees with the model on a watch of any size" (seed: u64) {
  expect_agreement(generated.recording(seed))
}

test "an overflow gives each of sixteen components its own level" {
  (component, level) = (each(0..16), each(1..4))
  var meter = Meter { loads: List.filled(16, Load { microamps: [1, 2, 3, 4] }), ledger: Ledger(0) }
  levels = u32(level * 4.pow(component))
  overflow = Overflow { fast_ticks: 0, slow_ticks: 0, dropped: 1, levels, kept: 0 }
  meter.apply(Event { at: 0, until: 0, change: :overflow(overflow) })
  for other, load in meter.loads {
    expect load.level == if other == component { level } else { 0 }
  }
}

// Both components are on from the start, and three features share the radio.
fn busy_meter() -> Meter {
  var meter = Meter(samples.header())
  changes: List<Change> = [
    :level(0, 2),
    :level(1, 1),
    :acquire(0, 2, 1),
    :acquire(1, 0, 1),
    :acquire(2, 1, 1),
  ]

  for change in changes { meter.apply(Event { at: 0, until: 0, change }) }
  meter
}

test "between events, each edge divides the charge as if the trace ended there" {
  (meter, next) = (busy_meter(), Event { at: 9, until: 9, change: :release(0) })
  (first, second) = (meter.usage_until(1, next), meter.usage_until(2, next))
  expect first.ledger.features == [134, 133, 134]
  expect second.ledger.features == [267, 267, 268]
  expect second.since(first).ledger.features == [133, 134, 134]
  expect second.since(first).ledger.total == 3001 + 401
}

test "inside an overflow, the running time is in proportion, and rounded down" {
  overflow = Overflow { fast_ticks: 9, slow_ticks: 1, dropped: 1, levels: 0, kept: 0 }
  next = Event { at: 100, until: 110, asleep: 7, change: :overflow(overflow) }
  (so_far, running) = each((0, 0), (3, 0), (4, 1), (9, 2), (10, 3))
  usage = busy_meter().usage_until(100 + so_far, next)
  expect usage.lost_time == so_far
  expect usage.ledger.lost == 401 * so_far + 3001 * running + 5 * (so_far - running)
  expect usage.ledger.features.sum() == 401 * 100
}

test "an edge can fall inside the longest overflow" {
  overflow = Overflow { fast_ticks: 1, slow_ticks: 1, dropped: 1, levels: 0, kept: 0 }
  last = Int.max_value()
  next = Event { at: 0, until: last, asleep: 1, change: :overflow(overflow) }
  usage = busy_meter().usage_until(last - 1, next)
  expect usage.ledger.lost == i128(last - 2) * (3001 + 401) + 5 + 401
}
