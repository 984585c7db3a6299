// Runs the new reader and the old one over the same bytes, and finds where they first differ.
import ./old_reader { Decoder }
import ./reader { Reader }
import ./trace { Damage, Reading }

// The old reader runs in another process, so it's asked for many readings at once.
const batch_size = 4096

pub type Verdict =
  | same(records: Int, damage: Damage?)  // If the trace is damaged, both stopped at that damage.
  | different(records: Int, new_reading: Text, old_reading: Text)  // They agreed on these records.

type Opened<T> = opened(T) | refused(Damage)

fn open_new(bytes: [u8]) -> Opened<Reader> {
  :opened(Reader.open(bytes) catch damage { return :refused(damage) })
}

fn open_old(bytes: [u8]) -> Opened<Decoder> {
  :opened(Decoder.open(bytes) catch damage { return :refused(damage) })
}

pub fn compare(bytes: [u8]) -> Verdict {
  match (open_new(bytes), open_old(bytes)) {
    (:opened(reader), :opened(decoder)) => compare_opened(reader, decoder)
    (:opened(reader), :refused(damage)) => :different(0, "{reader.header}", "{damage}")
    (:refused(damage), :opened(decoder)) => :different(0, "{damage}", "{decoder.header()}")
    (:refused(ours), :refused(theirs)) => if ours == theirs {
      :same(0, ours)
    } else {
      :different(0, "{ours}", "{theirs}")
    }
  }
}

fn compare_opened(take reader: Reader, take decoder: Decoder) -> Verdict {
  old_header = decoder.header()
  if reader.header != old_header { return :different(0, "{reader.header}", "{old_header}") }

  var records = 0
  loop {
    batch = decoder.read(batch_size)
    if batch.is_empty() { return :different(records, "{reader.next()}", "nothing") }
    for theirs in batch {
      ours = reader.next()
      if ours != theirs { return :different(records, "{ours}", "{theirs}") }
      match ours {
        :record(_) => records += 1
        :finished => return :same(records, none)
        :damaged(damage) => return :same(records, damage)
      }
    }
  }
}
