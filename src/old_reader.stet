// Calls the older event reader, legacy/wpt_reader.c. old_reader.c answers the port.
import ./trace { Damage, Header, Reading }

pub foreign type Decoder

pub port OldReader {
  Decoder.open(bytes: [u8]) -> Decoder fails Damage
  Decoder.header(self) -> Header

  // Returns the next `count` readings, or stops after the first that isn't a record.
  Decoder.read(edit self, count: u16) -> List<Reading>
}
