// Drives the watch's own trace writer, legacy/wpt_writer.c. old_writer.c answers the port.
import glue
import ./trace { ComponentId, FeatureId, Header, Level, Slot }

// Something that the firmware asks of the writer.
pub type Action =
  | set_level(component: ComponentId, level: Level)
  | acquire(slot: Slot, feature: FeatureId, component: ComponentId)
  | release(slot: Slot)
  | tick
  | flush
  | finish

// An action, with what the two counters read at that moment. Both start at 0, and wrap.
pub data Call { fast: u32, slow: u32, action: Action }

pub foreign type Writer

pub port OldWriter {
  Writer.open(header: Header, buffer_size: u16) -> Writer fails glue.LibraryError

  // Makes the calls, and returns the bytes that have left the watch since the last answer.
  Writer.run(edit self, calls: [Call]) -> List<u8> fails glue.LibraryError
}
