// Lets a test write a trace as what happened and when, in seconds and by name. Unlike the C writer,
// this can put an overflow anywhere, and leave out the end.
import ./model
import ./samples
import ./trace { Header, Level, Slot }

// Components and features go by their printed names, such as "radio" or "alarm (2)".
pub type Happening =
  | level(component: Text, level: Level)
  | acquire(slot: Slot, feature: Text, component: Text)
  | tick
  | overflow(Loss)
  | end

pub data Loss {
  running: Duration = 0s,
  asleep: Duration,
  dropped: Int,
  on_after: List<(Text, Level)> = [],  // The other components are resting after it.
  kept_slots: List<Slot> = [],
}

// Each happening has its time since the trace began. Waits are rounded to the nearest tick.
pub fn trace(watch: Header, happenings: [(Duration, Happening)]) -> List<u8> {
  var log = Log { watch: model.with_printed_names(watch) }
  for (at, happening) in happenings { log.add(at, happening) }
  samples.with_records(watch, log.records)
}

type Log { watch: Header, records: List<u8> = [], now: Duration = 0s, is_running: Bool = false }

fn Log.component(self, name: Str) -> Int {
  @watch.components.find_where(component => component.name == name) else panic("no such component")
}

fn Log.feature(self, name: Str) -> Int {
  @watch.features.find_where(feature => feature == name) else panic("no such feature")
}

fn Log.add(edit self, at: Duration, happening: Happening) {
  wait = ticks(at - @now, if @is_running { @watch.fast_hz } else { @watch.slow_hz })
  @now = at
  match happening {
    :level(name, level) => {
      @begin_record(16 * level + @component(name), wait)
      if @component(name) == 0 { @is_running = level > 0 }
    }
    :acquire(slot, feature, component) => {
      @begin_record(0x40 + slot, wait)
      @records.extend([u8(@feature(feature)), u8(@component(component))])
    }
    :tick => @begin_record(0xc0, wait)
    :end => @begin_record(0xc1, wait)
    :overflow(loss) => {
      @begin_record(0xc2, wait)
      @add_loss(loss)
    }
  }
}

fn Log.begin_record(edit self, tag: Int, wait: Size) {
  @records.push(u8(tag))
  @add_number(wait)
}

fn Log.add_loss(edit self, loss: Loss) {
  @add_number(ticks(loss.running, @watch.fast_hz))
  @add_number(ticks(loss.asleep, @watch.slow_hz))
  @add_number(loss.dropped)
  levels = loss.on_after.sum(((name, level)) => level * 4.pow(@component(name)))
  @records.put_le32(u32(levels))
  @records.put_le64(loss.kept_slots.sum(slot => u64(1) << slot))
  @now += loss.running + loss.asleep
  @is_running = levels % 4 > 0
}

fn Log.add_number(edit self, number: Size) {
  @records.push(u8(if number < 128 { number } else { 128 + number % 128 }))
  if number >= 128 { @add_number(number / 128) }
}

fn ticks(time: Duration, hz: Int) -> Size { (time.micros() * hz + 500_000) / 1_000_000 }

test "the bytes are those that FORMAT.md gives" {
  watch = Header { ..samples.header(), fast_hz: 1000, slow_hz: 10 }
  loss = Loss { running: 5ms, asleep: 2s, dropped: 7, on_after: [("radio", 3)], kept_slots: [0, 9] }
  bytes = trace(watch, [
    (1s, :level("cpu", 2)),
    (1.3s, :acquire(slot: 9, "sync", "radio")),
    (1.304s, :overflow(loss)),
    (3.409s, :tick),
    (3.409s, :end),
  ])
  expect bytes[samples.header_size..] == concat([
    [0x20, 10],
    [0x49, 0xac, 2, 2, 1],
    [0xc2, 4, 5, 20, 7],
    [12, 0, 0, 0],
    [1, 2, 0, 0, 0, 0, 0, 0],
    [0xc0, 1],
    [0xc1, 0],
  ])
}
