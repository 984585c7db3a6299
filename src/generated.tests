// Random watches that reach all of the format's components, features, slots, rates and currents.
// They come from a seed, since a test's own inputs are mostly too small for that.
import random { Rng }
import ./old_writer { Action }
import ./samples { Recording, Step }
import ./timeline { Timeline }
import ./trace { Component, Header }
import ./window { Window }

// Each limit comes up a quarter of the time.
fn count(edit rng: Rng, least: Int, most: Int) -> Int {
  [least, most, rng.between(least, most), rng.between(least, most)][rng.below(4)]
}

// Every number of bits is as likely as any other.
fn amount(edit rng: Rng, least: Int) -> u32 {
  bits = rng.between(1, 32)
  u32(count(edit rng, least, (1 << bits) - 1))
}

// Some names are the report's own words, or those of earlier components or features, exactly or in
// capitals. Their alphabetical order isn't the header's.
fn name(edit rng: Rng, earlier: [Text]) -> Text {
  if rng.chance(0.25) and rng.choice(earlier) is some(taken) {
    return if rng.chance(0.25) { taken.upper_ascii() } else { taken }
  }

  if rng.chance(0.05) {
    return if rng.chance(0.5) { "idle" } else { "total" }
  }

  letter = Char(u8(rng.between('a', 'z')))
  "{letter}{earlier.size}".pad_end(count(edit rng, 2, 31), '~')
}

fn header(edit rng: Rng) -> Header {
  var components = List<Component>(), features = List<Text>()
  for _ in 0..count(edit rng, 1, 16) {
    var microamps = [u32(0); 4]
    for edit current in microamps { current = amount(edit rng, 0) }
    components.push(Component {
      name: name(edit rng, components.map(part => part.name)),
      microamps,
    })
  }

  feature_count = if rng.below(16) == 0 { 0 } else { count(edit rng, 1, 64) }
  for _ in 0..feature_count {
    features.push(name(edit rng, components.map(part => part.name) + features))
  }

  fast_hz = amount(edit rng, 1)
  Header { fast_hz, slow_hz: amount(edit rng, 1), components, features }
}

pub fn recording(seed: u64) -> Recording {
  var rng = random.new(seed)
  watch = header(edit rng)
  slots = count(edit rng, 1, 64)
  favorite = rng.below(watch.components.size)  // Many features share this one.

  var steps = List<Step>()
  for _ in 0..rng.below(200) {
    component = if rng.chance(0.3) { favorite } else { rng.below(watch.components.size) }
    action: Action = match rng.below(12) {
      0..=4 if watch.features.size > 0 =>
        :acquire(rng.below(slots), rng.below(watch.features.size), component)
      5 => :release(rng.below(slots))
      6 => :tick
      7 => :flush
      8 => :set_level(0, rng.below(2))
      else => :set_level(component, rng.below(4))
    }

    steps.push(Step { wait: amount(edit rng, 0), action })
  }

  buffer_size = if rng.chance(0.25) { 60_000 } else { rng.below(120) }
  Recording { header: watch, steps, buffer_size: u16(buffer_size) }
}

// Windows that meet, and cover the trace. Their edges are at its events, a microsecond from them
// and between them, and the last may stop at its end, after it or never.
pub fn windows(bytes: [u8], seed: u64) -> List<Window> {
  var timeline = Timeline.open(bytes), times: List<Int> = [0]
  while timeline.next() is some(event) { times.extend([event.at, event.until]) }

  var rng = random.new(seed), edges = List<Int>()
  for _ in 0..4 {
    place = rng.below(times.size - 1)
    (earlier, later) = (times[place], times[place + 1])
    edges.extend([count(edit rng, earlier, later), min(earlier + 1, later), max(later - 1, 0)])
  }

  length = times[times.size - 1]
  edges = edges.filter(_ => rng.chance(0.4)) + [0]
  if rng.chance(0.25) { edges.push(length) }
  edges.sort()
  edges.dedup()
  last_to: Int? = if rng.chance(0.5) { none } else { length + count(edit rng, 1, 1000) }
  List.filled_by(edges.size, place => Window {
    from: edges[place],
    to: edges.get(place + 1) else last_to,
  })
}

// Checks the whole trace, and then some windows.
pub fn for_each_window(bytes: [u8], seed: u64, check: fn(Window)) {
  check(Window {})
  for window in windows(bytes, seed) { check(window) }
}

test "the first hundred seeds use every component, feature and slot" {
  var components = Set<Int>(), features = Set<Int>(), slots = Set<Int>()
  for seed in 0..100 {
    for step in recording(u64(seed)).steps {
      :acquire(slot, feature, component) = step.action else continue
      slots.add(slot)
      features.add(feature)
      components.add(component)
    }
  }

  expect (components.size, features.size, slots.size) == (16, 64, 64)
}
