import ./samples { Script, Step }
import ./timeline { Timeline }

fn measure(bytes: [u8]) -> Meter {
  var timeline = Timeline.open(bytes), meter = Meter(timeline.header())
  while timeline.next() is some(event) { meter.apply(event) }
  meter
}

const slow_second: u32 = 32_768
const fast_second: u32 = 3_000_000
const million = 1_000_000  // the picocoulombs in a microampere for a second

test "overlapping requests share a component by feature, and only while it's on" {
  ledger = measure(samples.write([
    Step { wait: 0, action: :acquire(0, 0, 1) },
    Step { wait: slow_second, action: :set_level(1, 2) },
    Step { wait: slow_second, action: :acquire(1, 2, 1) },
    Step { wait: 0, action: :acquire(2, 2, 1) },
    Step { wait: slow_second, action: :release(0) },
    Step { wait: 0, action: :release(1) },
    Step { wait: 2 * slow_second, action: :release(2) },
    Step { wait: slow_second, action: :set_level(1, 0) },
  ])).ledger
  expect ledger.features == [7500 * million, 0, 12_500 * million]
  expect ledger.idle == (6 * 5 + 2) * million
  expect ledger.unrequested == 5000 * million and ledger.lost == 0
}

test "lost time is unknown, even under a request that was open throughout" {
  meter = measure(
    samples.write(
      [
        Step { wait: 0, action: :set_level(0, 1) },
        Step { wait: 0, action: :acquire(0, 1, 0) },
        Step { wait: fast_second, action: :set_level(0, 2) },  // This doesn't fit.
        Step { wait: 2 * fast_second, action: :flush },
        Step { wait: fast_second, action: :release(0) },
      ],
      buffer_size: 6,
    )
  )
  expect meter.lost_time == 2 * million and meter.ledger.lost == 2 * 1002 * million
  expect meter.ledger.features == [0, 4001 * million, 0]
}

test "the largest currents can be drawn for the longest time" {
  load = Load { microamps: [0xffff_ffff; 4] }
  var meter = Meter { loads: List.filled(16, load), ledger: Ledger(0) }
  meter.apply(Event { at: Int.max_value(), until: Int.max_value(), change: :end })
  expect meter.ledger.idle == i128(Int.max_value()) * 0xffff_ffff * 16
}

// A model that follows the watch itself, by README.md and FORMAT.md. It never sees the bytes.
data ModelRequest { slot: Int, feature: Int, component: Int, is_logged: Bool }

type Model {
  buffer_size: Int,
  buffered: Int = 0,
  levels: [Int; 2] = [0, 0],
  requests: List<ModelRequest> = [],
  fast_ticks: Int = 0,
  slow_ticks: Int = 0,
  unlogged_ticks: Int = 0,
  charged_until: Int = 0,
  lost_current: Int? = none,  // This is set during an overflow.
  lost_time: Int = 0,
  accounts: Map<Text, Int> = Map(),
}

fn Model.current(self, component: Int) -> Int {
  samples.header().components[component].microamps[@levels[component]]
}

fn Model.charge(edit self) {
  now = (@fast_ticks * 32_768 + @slow_ticks * 3_000_000) / (3 * 32_768)
  time = now - @charged_until
  @charged_until = now
  @unlogged_ticks = 0
  if @lost_current is some(current) {
    @accounts.get_or_insert("lost", 0) += current * time
    @lost_time += time
    return
  }

  for component in 0..2 {
    var payers = List<Text>()
    for request in @requests {
      if request.component == component { payers.push_unique("{request.feature}") }
    }

    if payers.is_empty() { payers = ["unrequested"] }
    if @levels[component] == 0 { payers = ["idle"] }
    var left = @current(component) * time
    for place, payer in payers {
      share = left.ceil_div(payers.size - place)
      @accounts.get_or_insert(payer, 0) += share
      left -= share
    }
  }
}

fn Model.flush(edit self) {
  @buffered = 0
  if @lost_current is none { return }
  @charge()
  @lost_current = none
  @requests.sort_by(request => if request.is_logged { -1 } else { request.slot })
  for edit request in @requests { request.is_logged = true }
}

fn Model.take_step(edit self, step: Step) {
  if @levels[0] == 0 { @slow_ticks += step.wait } else { @fast_ticks += step.wait }
  @unlogged_ticks += step.wait
  if step.action is :flush { return @flush() }

  fields = if step.action is :acquire(_, _, _) { 2 } else { 0 }
  @buffered += 1 + @unlogged_ticks.to_radix(2, 1).size.ceil_div(7) + fields
  @charge()
  if @buffered > @buffer_size and @lost_current is none {
    @lost_current = @current(0) + @current(1)
  }

  match step.action {
    :set_level(component, level) => @levels[component] = level
    :acquire(slot, feature, component) => {
      @requests.retain(request => request.slot != slot)
      @requests.push(ModelRequest { slot, feature, component, is_logged: @lost_current is none })
    }
    :release(slot) => @requests.retain(request => request.slot != slot)
    else => {}
  }
}

test "from the firmware's calls to the ledger, it agrees with the model" (script: Script) {
  // A flush isn't a tick, so shorter waits keep the counters from lapping between two records.
  steps = script.steps().map(step => Step { ..step, wait: step.wait % 1_000_003 })
  buffer_size = each(u16(script.buffer_size % 32), 60_000)
  var model = Model { buffer_size }
  for step in steps { model.take_step(step) }
  model.flush()
  model.charge()

  meter = measure(samples.write(steps, buffer_size))
  ledger = meter.ledger
  accounts = ["0", "1", "2", "idle", "unrequested", "lost"]
  expect ledger.features + [ledger.idle, ledger.unrequested, ledger.lost]
    == accounts.map(name => Charge(model.accounts.get(name) else 0))
  expect meter.now == model.charged_until and meter.lost_time == model.lost_time

  never_released = meter.requests.leaks.filter(leak => leak.reason is :trace_ended)
  expect never_released.map(leak => (Int(leak.request.slot), Int(leak.request.feature)))
    == model.requests.map(request => (request.slot, request.feature))
}
