// Reads a trace's bytes, in place of the older C reader.
must not panic

import ./framing {
  after_bytes, after_entries, after_header, after_number, after_overflow, after_record, is_whole,
  runs_to_end,
}
import ./trace {
  Change, Component, ComponentId, Damage, FeatureId, Header, Level, Number, Overflow, Problem, Rate,
  Reading, Record, Slot,
}

pub const magic = "WPT1"
const max_name_size = 31
const max_number_size = 9

// The bytes that are left. Each method reads one of the format's types, or fails with a Problem.
type Input { rest: [u8] }

fn Input.bytes(edit self, size: Size) -> [u8] {
  if size > @rest.size { fail Problem.cut_short }
  bytes = @rest[..size]
  @rest = @rest[size..]
  bytes
}

fn Input.byte(edit self) -> u8 { @bytes(1)[0] }
fn Input.le32(edit self) -> u32 { @bytes(4).load_le32(0) }
fn Input.le64(edit self) -> u64 { @bytes(8).load_le64(0) }

fn Input.number(edit self) -> Number {
  claim if succeeds { after_number(old @rest) == @rest }

  var number: u64 = 0
  for place in 0..max_number_size {
    byte = @byte()
    number |= u64(byte & 0x7f) << (7 * place)
    if byte < 0x80 { return Int(number) }
  }

  fail Problem.long_number
}

fn Input.count(edit self, least: u8, most: u8) -> u8 {
  count = @byte()
  if count < least or count > most { fail Problem.bad_header }
  count
}

fn Input.name(edit self) -> Text {
  claim if succeeds { not result.has(' ') }
  claim if succeeds {
    (old @rest).size > 0 and after_bytes(old @rest, 1 + (old @rest)[0]) == @rest
  }

  var name = ""
  for place in 0..@count(1, max_name_size) {
    invariant after_bytes(old @rest, 1 + place) == @rest

    byte = @byte()
    if byte is not '!'..='~' { fail Problem.bad_header }
    name.push(byte)
  }

  name
}

fn Input.header(edit self) -> Header {
  claim if succeeds { after_header(old @rest) == @rest }
  claim if succeeds { result.has_no_spaces() }

  @rest = @rest.strip_prefix(magic) else fail Problem.not_a_trace
  fast_hz = Rate.of(@le32()) else fail Problem.bad_header
  slow_hz = Rate.of(@le32()) else fail Problem.bad_header

  var components = List<Component>(), features = List<Text>()
  spec component_list = @rest
  for done in 0..@count(1, trace.max_components) {
    invariant after_entries(component_list[1..], done, 16) == @rest

    name = @name()
    var microamps = [u32(0); 4]
    spec currents = @rest
    for level, edit current in microamps {
      invariant after_bytes(currents, 4 * level) == @rest

      current = @le32()
    }

    components.push(Component { name, microamps })
  }

  spec feature_list = @rest
  for done in 0..@count(0, trace.max_features) {
    invariant after_entries(feature_list[1..], done, 0) == @rest

    features.push(@name())
  }

  Header { fast_hz, slow_hz, components, features }
}

fn Input.overflow(edit self) -> Overflow {
  claim if succeeds { after_overflow(old @rest) == @rest }

  fast_ticks = @number()
  slow_ticks = @number()
  dropped = @number()
  levels = @le32()
  Overflow { fast_ticks, slow_ticks, dropped, levels, kept: @le64() }
}

// Reads the fields that follow a record's ticks.
fn Input.change(edit self, tag: u8) -> Change {
  match tag {
    0x00..=0x3f => :level(tag & 15, tag >> 4)
    0x40..=0x7f => {
      fields = @bytes(2)
      feature = FeatureId.of(fields[0]) else fail Problem.unlisted
      component = ComponentId.of(fields[1]) else fail Problem.unlisted
      :acquire(tag & 63, feature, component)
    }
    0x80..=0xbf => :release(tag & 63)
    0xc0 => :tick
    0xc1 => :end
    else => :overflow(@overflow())
  }
}

fn Input.record(edit self, offset: Size) -> Record {
  claim if succeeds { after_record(old @rest) == @rest }
  claim if succeeds { (result.change is :end) == ((old @rest)[0] == 0xc1) }
  claim if succeeds { (result.change is :overflow(_)) == ((old @rest)[0] == 0xc2) }

  tag = @byte()
  if tag > 0xc2 { fail Problem.bad_tag }
  ticks = @number()
  Record { offset, ticks, change: @change(tag) }
}

pub type Reader {
  pub readonly header: Header,
  pub readonly bytes: [u8],
  input: Input,
  has_ended: Bool = false,
}
  claim @header.has_no_spaces()
  claim @input.rest.size <= @bytes.size
  claim is_whole(@bytes)
    == if @has_ended { @input.rest.is_empty() } else { runs_to_end(@input.rest) }

// Reads the header, or fails with its Damage.
pub fn Reader.open(bytes: [u8]) -> Reader {
  claim if succeeds {
    result.bytes == bytes and after_header(bytes) == result.input.rest and not result.has_ended
  }

  var input = Input { rest: bytes }
  header = input.header() catch problem { fail Damage { offset: 0, problem } }
  Reader { header, bytes, input }
}

pub fn Reader.next(edit self) -> Reading {
  claim if result is :record(record) { @header.lists(record.change) }
  claim @bytes == old @bytes and @header == old @header

  // A call passes just the record that it returns, and only a whole trace is ever finished.
  claim if result is :record(record) {
    after_record(old @input.rest) == @input.rest and @has_ended == (record.change is :end)
  } else {
    @input.rest == old @input.rest and @has_ended == old @has_ended
  }

  // Lost time can't pass for any other record.
  claim if result is :record(record) {
    (record.change is :overflow(_)) == ((old @input.rest)[0] == 0xc2)
  }

  claim (result is :finished) == (old @has_ended and is_whole(@bytes))

  offset = @bytes.size - @input.rest.size
  if @has_ended {
    if @input.rest.is_empty() { return :finished }
    return :damaged(Damage { offset, problem: :extra_bytes })
  }

  // Damage puts the reader back, so that it can't resume in the middle of a record.
  start = @input.rest
  record = @input.record(offset) catch problem {
    @input.rest = start
    return :damaged(Damage { offset, problem })
  }

  if not @header.lists(record.change) {
    @input.rest = start
    return :damaged(Damage { offset, problem: :unlisted })
  }

  @has_ended = record.change is :end
  :record(record)
}
