// Traces that several modules' tests share.
import ./old_writer { Action, Call, Writer }
import ./trace { Change, Component, Damage, Header, Level, Overflow, Problem, Reading, Record }

// Neither clock's tick is a whole number of microseconds.
pub fn header() -> Header {
  Header {
    fast_hz: 3_000_000,
    slow_hz: 32_768,
    components: [
      Component { name: "cpu", microamps: [5, 1000, 3001, 7000] },
      Component { name: "radio", microamps: [2, 401, 5000, 9001] },
    ],
    features: ["music", "steps", "sync"],
  }
}

// The wait comes before the action, and is in ticks of whichever clock is in use.
pub data Step { wait: u32, action: Action }

// A watch, and all that its firmware asked of the writer.
pub data Recording { header: Header, steps: List<Step>, buffer_size: u16 }

// Runs the steps through the C writer, and finishes the trace.
pub fn Recording.trace(self) -> List<u8> {
  var calls = List<Call>(), fast: u32 = 0, slow: u32 = 0, is_running = false
  for step in @steps {
    if is_running { fast = fast +% step.wait } else { slow = slow +% step.wait }
    if step.action is :set_level(0, level) { is_running = level > 0 }
    calls.push(Call { fast, slow, action: step.action })
  }

  calls.push(Call { fast, slow, action: :finish })
  var writer = Writer.open(@header, @buffer_size)
  writer.run(calls)
}

pub fn write(steps: [Step], buffer_size: u16 = 60_000) -> List<u8> {
  Recording { header: header(), steps, buffer_size }.trace()
}

// A trace whose records are given as bytes. If the bytes don't matter, use handwritten.tests.
pub fn with_records(watch: Header, records: [u8]) -> List<u8> {
  var writer = Writer.open(watch, 0)
  concat([writer.run([]), records])
}

// The records of a tick that comes after the most ticks that a number holds, and then of the end.
pub const forever: List<u8> = [0xc0, 255, 255, 255, 255, 255, 255, 255, 255, 127, 0xc1, 0]

// Generated steps use few values, so that requests often overlap and slots are used again.
pub type Few = Int where 0 <= it < 3
pub type Part = Int where 0 <= it < 2
pub type Move = level(Part, Level) | acquire(Few, Few, Part) | release(Few) | tick | flush
pub data Script { moves: List<(u32, Move)>, buffer_size: u8 }

pub fn Script.steps(self) -> List<Step> {
  @moves.map(((wait, move)) => {
    action: Action = match move {
      :level(component, level) => :set_level(component, level)
      :acquire(slot, feature, component) => :acquire(31 * slot, feature, component)
      :release(slot) => :release(31 * slot)
      :tick => :tick
      :flush => :flush
    }

    Step { wait, action }
  })
}

pub fn Script.trace(self) -> List<u8> { write(@steps(), @buffer_size) }

pub const header_size = 73

// A trace with each kind of record.
pub fn every_kind() -> List<u8> {
  write(
    steps: [
      Step { wait: 16_384, action: :set_level(0, 1) },
      Step { wait: 3, action: :acquire(63, 2, 1) },
      Step { wait: 6, action: :tick },
      Step { wait: 9, action: :acquire(1, 0, 0) },
      Step { wait: 300, action: :set_level(0, 0) },
      Step { wait: 8192, action: :set_level(1, 3) },
      Step { wait: 0, action: :flush },
      Step { wait: 4096, action: :release(63) },
    ],
    buffer_size: 12,
  )
}

fn record(offset: Size, ticks: Size, change: Change) -> Reading {
  :record(Record { offset, ticks, change })
}

pub fn readings_of_every_kind() -> List<Reading> {
  overflow = Overflow { fast_ticks: 300, slow_ticks: 8192, dropped: 3, levels: 12, kept: 1 << 63 }
  [
    record(73, 16_384, :level(0, 1)),
    record(77, 3, :acquire(63, 2, 1)),
    record(81, 6, :tick),
    record(83, 9, :overflow(overflow)),
    record(102, 0, :acquire(1, 0, 0)),
    record(106, 4096, :release(63)),
    record(109, 0, :end),
    :finished,
  ]
}

// Bytes that follow a good header, and the problem that the first record has.
pub table BadRecord    | bytes: [u8]     | problem: Problem {
  missing              | []              | :cut_short
  no_ticks             | [0xc0]          | :cut_short
  no_component         | [0x40, 0, 9]    | :cut_short
  unknown_tag          | [0xc3, 0]       | :bad_tag
  ten_byte_number      | [0xc0, 128, 128, 128, 128, 128, 128, 128, 128, 128, 0] | :long_number
  level_of_unlisted    | [0x12, 0]       | :unlisted
  unlisted_feature     | [0x40, 0, 3, 0] | :unlisted
  unlisted_component   | [0x40, 0, 0, 2] | :unlisted
  unlisted_in_overflow | [0xc2, 0, 0, 0, 1, 16, 0, 0, 0, 0, 0, 0, 0, 0, 0, 0, 0] | :unlisted
}

pub fn BadRecord.trace(self) -> List<u8> { with_records(header(), @bytes) }
pub fn BadRecord.damage(self) -> Damage { Damage { offset: header_size, problem: @problem } }

// Bytes to write over part of a good header, and the problem that it then has.
pub table BadHeader | offset: Size | bytes: [u8]                       | problem: Problem {
  other_magic       | 3            | ['2']                             | :not_a_trace
  no_fast_rate      | 4            | [0, 0, 0, 0]                      | :bad_header
  no_slow_rate      | 8            | [0, 0, 0, 0]                      | :bad_header
  no_components     | 12           | [0]                               | :bad_header
  many_components   | 12           | [17]                              | :bad_header
  empty_name        | 13           | [0]                               | :bad_header
  long_name         | 13           | [32]                              | :bad_header
  escape_in_name    | 14           | [0x1b]                            | :bad_header
  many_features     | 55           | [65]                              | :bad_header
  name_past_end     | 68           | [7, 's', 'y', 'n', 'c', 'e', 'd'] | :cut_short
}

pub fn BadHeader.trace(self) -> List<u8> {
  good = write([])
  concat([good[..@offset], @bytes, good[@offset + @bytes.size..]])
}

pub fn BadHeader.damage(self) -> Damage { Damage { offset: 0, problem: @problem } }
