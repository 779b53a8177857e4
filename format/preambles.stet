// A segment's first bytes, which say whose it is and how to check the rest.
//
//     preamble   magic (8 bytes), salt (4), log's id (16)
//
// The first two formats had no id. They're still read, but no segment is started in them.

must only panic explicitly

import siphash
import ./stamps { Stamp }

const magic_size = 8
const salt_end = magic_size + 4
pub const id_size = 16

// Each log draws its own at random. It's also the key of the log's checks, so no tenant may see it.
pub data LogId { bytes: [u8; id_size] }

pub fn LogId.of(bytes: [u8]) -> LogId {
  require bytes.size == id_size

  var id = LogId { bytes: [0; id_size] }
  id.bytes.copy_from(bytes)
  id
}

pub type Format = first | second | third(LogId)

pub data Preamble { format: Format, salt: u32 }

pub fn Preamble.is_old(self) -> Bool { @format is not :third(_) }

pub fn Preamble.size(self) -> Size {
  if @is_old() { salt_end } else { salt_end + id_size }
}

// Returns the number that marks this segment's entries as its own. The older formats had none.
pub fn Preamble.stamp(self) -> Stamp? {
  :third(log) = @format else return none
  Stamp { bits: u32.wrap(siphash.siphash(log.bytes, @salt.le_bytes())) }
}

pub fn Preamble.encode(self) -> List<u8> {
  match @format {
    :first => concat(["TENLOG1\n", @salt.le_bytes()])
    :second => concat(["TENLOG2\n", @salt.le_bytes()])
    :third(log) => concat(["TENLOG3\n", @salt.le_bytes(), log.bytes])
  }
}

// Reads the preamble that a segment starts with.
pub fn Preamble.decode(bytes: [u8]) -> Preamble? {
  format: Format = match try bytes.first_items(magic_size).utf8() {
    "TENLOG1\n" => :first
    "TENLOG2\n" => :second
    "TENLOG3\n" => :third(LogId.of(try bytes.slice(salt_end, salt_end + id_size)))
    else => return none
  }

  Preamble { format, salt: try bytes.le32(magic_size) }
}
