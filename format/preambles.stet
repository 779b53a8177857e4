// A segment's first bytes, which say whose it is and how to check the rest.
//
//     preamble   magic (8 bytes), salt (4), log's id (16)

must only panic explicitly

import siphash
import ./stamps { Stamp }

const magic = "TENLOG3\n"
const salt_end = magic.size + 4
pub const id_size = 16
pub const encoded_size = salt_end + id_size

// Each log draws its own at random. It's also the key of the log's checks, so no tenant may see it.
pub data LogId { bytes: [u8; id_size] }

pub fn LogId.of(bytes: [u8]) -> LogId {
  require bytes.size == id_size

  var id = LogId { bytes: [0; id_size] }
  id.bytes.copy_from(bytes)
  id
}

pub type Preamble { pub readonly log: LogId, pub readonly salt: u32, pub readonly stamp: Stamp }

pub fn Preamble.new(log: LogId, salt: u32) -> Preamble {
  stamp = Stamp { bits: u32.wrap(siphash.siphash(log.bytes, salt.le_bytes())) }
  Preamble { log, salt, stamp }
}

pub fn Preamble.encode(self) -> List<u8> { concat([magic, @salt.le_bytes(), @log.bytes]) }

// Reads the preamble that a segment starts with.
pub fn Preamble.decode(bytes: [u8]) -> Preamble? {
  if not bytes.starts_with(magic) { return none }
  Preamble.new(LogId.of(try bytes.slice(salt_end, encoded_size)), try bytes.le32(magic.size))
}
