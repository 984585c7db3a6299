// Where FORMAT.md says that each part of a trace ends, and so which files hold a whole trace.
// This is only for claims. Each `after_` function gives the bytes that follow its part, or none if
// they run out first.

pub spec fn after_bytes(bytes: [u8], size: Int) -> [u8]? {
  if 0 <= size <= bytes.size { bytes[size..] } else { none }
}

pub spec fn after_number(bytes: [u8]) -> [u8]? {
  claim if result is some(rest) { rest.size < bytes.size }

  first = try bytes.first()
  if first < 0x80 { bytes[1..] } else { after_number(bytes[1..]) }
}

// An entry of the header is a name, and then `extra` bytes.
pub spec fn after_entries(bytes: [u8], count: Int, extra: Int) -> [u8]? {
  if count <= 0 { return bytes }
  last = try after_entries(bytes, count - 1, extra)
  after_bytes(last, 1 + (try last.first()) + extra)
}

pub spec fn after_header(bytes: [u8]) -> [u8]? {
  components = try after_bytes(bytes, 12)
  component_count = try components.first()
  features = try after_entries(components[1..], component_count, 16)
  feature_count = try features.first()
  after_entries(features[1..], feature_count, 0)
}

pub spec fn after_overflow(bytes: [u8]) -> [u8]? {
  after_bytes(try after_number(try after_number(try after_number(bytes))), 12)
}

pub spec fn after_record(bytes: [u8]) -> [u8]? {
  claim if result is some(rest) { rest.size < bytes.size }

  tag = try bytes.first()
  fields = try after_number(bytes[1..])
  match tag {
    0b0100_0000..=0b0111_1111 => after_bytes(fields, 2)
    0b1100_0010 => after_overflow(fields)
    else => fields
  }
}

// Whether the bytes are complete records, of which the last, and only that, is `end`.
pub spec fn runs_to_end(records: [u8]) -> Bool {
  decreases records.size

  rest = after_record(records) else return false
  if records[0] == 0b1100_0001 { rest.size == 0 } else { runs_to_end(rest) }
}

pub spec fn is_whole(bytes: [u8]) -> Bool {
  after_header(bytes) is some(records) and runs_to_end(records)
}

// Whether 64 zero bytes in a row begin at this offset.
pub spec fn is_zero_run(bytes: [u8], offset: Int) -> Bool {
  0 <= offset <= bytes.size - 64 and every place in offset..offset + 64 { bytes[place] == 0 }
}

// No whole trace can be cut, at any byte, so that it's still whole.
pub proof fn cut_is_never_whole(bytes: [u8], size: Int) {
  require is_whole(bytes), 0 <= size < bytes.size
  claim not is_whole(bytes[..size])

  (kept, cut_off) = (bytes[..size], bytes[size..])
  header_ignores(kept, cut_off)
  if after_header(kept) is some(records) { nothing_follows_end(records, cut_off) }
}

proof fn nothing_follows_end(records: [u8], more: [u8]) {
  decreases records.size
  claim if runs_to_end(records) and more.size > 0 { not runs_to_end(records + more) }

  record_ignores(records, more)
  if after_record(records) is some(rest) { nothing_follows_end(rest, more) }
}

// Each part ends at the same place, whatever follows it.
proof fn number_ignores(bytes: [u8], more: [u8]) {
  claim if after_number(bytes) is some(rest) { after_number(bytes + more) == rest + more }

  if bytes.size > 0 { number_ignores(bytes[1..], more) }
}

proof fn entries_ignore(bytes: [u8], count: Int, extra: Int, more: [u8]) {
  claim if after_entries(bytes, count, extra) is some(rest) {
    after_entries(bytes + more, count, extra) == rest + more
  }

  if count > 0 { entries_ignore(bytes, count - 1, extra, more) }
}

proof fn header_ignores(bytes: [u8], more: [u8]) {
  claim if after_header(bytes) is some(rest) { after_header(bytes + more) == rest + more }

  if bytes.size > 12 {
    entries_ignore(bytes[13..], bytes[12], 16, more)
    if after_entries(bytes[13..], bytes[12], 16) is some(features) and features.size > 0 {
      entries_ignore(features[1..], features[0], 0, more)
    }
  }
}

proof fn overflow_ignores(bytes: [u8], more: [u8]) {
  claim if after_overflow(bytes) is some(rest) { after_overflow(bytes + more) == rest + more }

  if after_number(bytes) is some(slow) {
    number_ignores(slow, more)
    if after_number(slow) is some(dropped) { number_ignores(dropped, more) }
  }
}

proof fn record_ignores(bytes: [u8], more: [u8]) {
  claim if after_record(bytes) is some(rest) { after_record(bytes + more) == rest + more }

  if bytes.size > 0 {
    number_ignores(bytes[1..], more)
    if after_number(bytes[1..]) is some(fields) { overflow_ignores(fields, more) }
  }
}
