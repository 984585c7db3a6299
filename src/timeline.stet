// A trace's events in order, up to its end or its first damage.
must not panic

import ./clocks { Clocks, Event }
import ./reader { Reader }
import ./trace { Damage, Header }

pub type Timeline { reader: Reader, clocks: Clocks, pub readonly damage: Damage? = none }

// Fails with the Damage if the header can't be read.
pub fn Timeline.open(bytes: [u8]) -> Timeline {
  reader = Reader.open(bytes)
  Timeline { clocks: Clocks(reader.header), reader }
}

pub fn Timeline.header(self) -> read Header { @reader.header }

// After this returns none, `damage` says whether the trace was whole.
pub fn Timeline.next(edit self) -> Event? {
  if @damage is not none { return none }
  match @reader.next() {
    :record(record) => @clocks.place(record) catch _ {
      @damage = Damage { offset: record.offset, problem: :too_long }
      none
    }
    :damaged(damage) => {
      @damage = damage
      none
    }
    :finished => none
  }
}
