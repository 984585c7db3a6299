// A trace's events in order, up to its end or its first damage.
must not panic

import ./clocks { Clocks, Event }
import ./framing { is_whole, is_zero_run }
import ./reader { Reader }
import ./trace { Damage, Header, Problem }

// Two zeros are a valid record, so a block that was wiped would otherwise pass for events. The
// Reader can't refuse them, since it has to read as the old one does.
const zero_run = [u8(0); 64]

pub type Timeline { reader: Reader, clocks: Clocks, pub readonly damage: Damage? = none }

// Fails with the Damage if the header can't be read.
pub fn Timeline.open(bytes: [u8]) -> Timeline {
  claim if succeeds { result.bytes() == bytes and result.damage is none }
  claim if succeeds {
    result.reader == Reader.open(bytes) and result.clocks == Clocks(result.reader.header)
  }

  reader = Reader.open(bytes)
  Timeline { clocks: Clocks(reader.header), reader }
}

pub fn Timeline.header(self) -> read Header { @reader.header }

pub spec fn Timeline.bytes(self) -> [u8] { @reader.bytes }

// After this returns none, `damage` says whether the trace was whole.
pub fn Timeline.next(edit self) -> Event? {
  claim @bytes() == (old self).bytes() and @reader.header == old @reader.header

  // It only stops without damage once a whole trace has been read through its end record.
  claim if result is none and @damage is none {
    Reader.next returned :finished and is_whole(@bytes())
  }

  // No event comes from a run of zeros.
  claim every Reader.next(_) returned reading {
    if reading is :record(record) and is_zero_run(@bytes(), record.offset) { result is none }
  }

  // No event begins before the last one ended.
  claim if result is some(event) { event.at >= old @clocks.now and event.until == @clocks.now }

  // The first damage is final. Until then, each call reads once.
  claim if old @damage is not none { result is none and @damage == old @damage }
  claim Reader.next.calls.size == if old @damage is none { 1 } else { 0 }

  // Each record becomes the event that the clocks make of it, unless it begins a run of zeros or
  // they can't count its time.
  claim Clocks.place.calls.size <= 1
  claim before Clocks.place(_, record) { Reader.next returned :record(record) }
  claim every Clocks.place(_, _) returned event { result == event and @damage is none }
  claim every Reader.next(_) returned reading {
    match reading {
      :record(record) => if result is some(event) {
        event.change == record.change and @damage is none
      } else {
        problem: Problem = if is_zero_run(@bytes(), record.offset) { :zero_run } else { :too_long }
        @damage == Damage { offset: record.offset, problem }
      }
      :damaged(damage) => result is none and @damage == damage
      :finished => result is none and @damage is none
    }
  }

  claim (Clocks.place called)
    == any Reader.next(_) returned reading {
      reading is :record(record) and not is_zero_run(@bytes(), record.offset)
    }

  if @damage is not none { return none }
  match @reader.next() {
    :record(record) if @reader.bytes[record.offset..].starts_with(zero_run) => {
      @damage = Damage { offset: record.offset, problem: :zero_run }
      none
    }
    :record(record) => @clocks.place(record) catch _ {
      @damage = Damage { offset: record.offset, problem: :too_long }
      none
    }
    :damaged(damage) => {
      @damage = damage
      none
    }
    :finished => none
  }
}
