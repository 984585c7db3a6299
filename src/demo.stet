// A made-up watch that logs through the real C writer, so that there's a trace to try.
// Its weather feature never releases the radio, and its buffer overflows once an hour.
import ./old_writer { Action, Call, Writer }
import ./trace { Component, Header, Level }

const fast_hz = 16_000_000
const slow_hz = 32_768
const buffer_size = 1024
const flush_period = 10s

table Part | microamps: [u32; 4] {
  cpu      | [6, 1800, 4200, 7500]
  display  | [1, 900, 6000, 14_000]
  radio    | [2, 450, 5200, 9000]
  gps      | [3, 4000, 11_000, 24_000]
  pulse    | [1, 700, 1500, 3000]
}

type Feature = steps | heart_rate | watch_face | notifications | workout | weather

// A request that repeats. Each has a slot of its own.
table Job | feature: Feature | part: Part | level: Level | first: Duration | period: Duration
    | length: Duration {
  count_steps    | :steps         | :cpu     | 1 | 0s  | 1s       | 6ms
  sense_pulse    | :heart_rate    | :pulse   | 2 | 5s  | 2m       | 8s
  filter_pulse   | :heart_rate    | :cpu     | 2 | 12s | 2m       | 1200ms
  glance         | :watch_face    | :display | 2 | 30s | 7m       | 5s
  receive        | :notifications | :radio   | 2 | 28s | 14m      | 3s
  notify         | :notifications | :display | 3 | 32s | 14m      | 6s
  track_route    | :workout       | :gps     | 2 | 30m | 24h      | 15m
  track_pulse    | :workout       | :pulse   | 3 | 30m | 24h      | 15m
  fetch_forecast | :weather       | :radio   | 1 | 50m | 100_000h | 100_000h
}

// The radio stays on for a while after a request, which no feature has asked for.
fn Job.on_time(self) -> Duration {
  if @part is :radio { @length + 2s } else { @length }
}

// How far `now` is into its current period.
fn phase(now: Duration, period: Duration) -> Duration { now - now.round_down(period) }

fn Job.is_within(self, length: Duration, now: Duration) -> Bool {
  now >= @first and phase(now - @first, @period) < length
}

fn Job.next_change(self, now: Duration) -> Duration {
  if now < @first { return @first }
  passed = phase(now - @first, @period)
  now
    - passed
    + if passed < @length { @length } else if passed < @on_time() { @on_time() } else { @period }
}

// The phone, which takes the trace off the watch, is out of range for three minutes an hour.
fn is_flush_time(now: Duration) -> Bool {
  phase(now, flush_period) == 0s and not (20m <= phase(now, 1h) < 23m)
}

type Watch {
  now: Duration = 0s,
  running_time: Duration = 0s,  // The fast counter stops during sleep.
  levels: List<Level> = List.filled(Part.all.size, Level(trace.resting)),
  is_held: List<Bool> = List.filled(Job.all.size, false),
  calls: List<Call> = [],
}

fn counter(time: Duration, hz: Int) -> u32 { u32.wrap(Int(i128(time.micros()) * hz / 1_000_000)) }

fn Watch.call(edit self, action: Action) {
  @calls.push(Call { fast: counter(@running_time, fast_hz), slow: counter(@now, slow_hz), action })
}

// Logs what changes now, and then moves on to the next change, or to the deadline.
fn Watch.step(edit self, deadline: Duration) {
  var levels = [Level(trace.resting); Part.all.size]
  var next = min(deadline, @now.round_down(flush_period) + flush_period)
  for slot, job in Job.all {
    is_held = job.is_within(job.length, @now)
    if is_held != replace(edit @is_held[slot], is_held) {
      @call(if is_held { :acquire(slot, Int(job.feature), Int(job.part)) } else { :release(slot) })
    }

    part = Int(job.part)
    if job.is_within(job.on_time(), @now) { levels[part] = max(levels[part], job.level) }
    next = min(next, job.next_change(@now))
  }

  for part, level in levels {
    if level != replace(edit @levels[part], level) { @call(:set_level(part, level)) }
  }

  if is_flush_time(@now) { @call(:flush) }
  if @levels[trace.processor] != trace.resting { @running_time += next - @now }
  @now = next
}

pub type Hours = Int where 1 <= it <= 365 * 24

pub fn record(hours: Hours) -> List<u8> {
  header = Header {
    fast_hz,
    slow_hz,
    components: Part.all.map(part => Component { name: part.name, microamps: part.microamps }),
    features: Feature.all.map(feature => "{feature.name}"),
  }

  var writer = Writer.open(header, buffer_size), watch = Watch {}, bytes = List<u8>()
  for hour in 1..=hours {
    while watch.now < 1h * hour { watch.step(1h * hour) }
    if hour == hours { watch.call(:finish) }
    bytes.append(writer.run(watch.calls))
    watch.calls.clear()
  }

  bytes
}
