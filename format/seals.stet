// The seal says which log is on the disk, and how far it's known to have come. It's kept apart from
// the segments, so that it isn't lost with their end.
//
//     seal   segment's number (8 bytes), its size (8), log's id (16), segment's digest (8), CRC (4)
//
// The second format's had no id or digest, and the first format had no seal.

must only panic explicitly

import crc
import ../storage { SegmentId }
import ./formats { Format }
import ./frames { Scan }
import ./preambles { LogId }

const old_size = 20
const present_size = 44

// That segment's first `size` bytes were durable, and so was all that came before them.
pub data Seal { segment: SegmentId, size: Size, owner: Owner? }

// The digest tells the sealed bytes from those of a log with no id, or of one that began as a copy.
pub data Owner { log: LogId, digest: u64 }

// Whether a log whose newest segment has that number and size has lost some of what's sealed.
pub fn Seal.is_past(self, segment: SegmentId, size: Int) -> Bool {
  @segment > segment or (@segment == segment and @size > size)
}

// Whether that can be the newest segment of the log that saved the seal.
pub fn Seal.admits(self, segment: SegmentId, format: Format, scanned: Scan) -> Bool {
  owner = @owner else return format is :legacy(_)
  if segment == @segment and scanned.digest(@size) != owner.digest { return false }
  match format {
    :present(preamble) => preamble.log == owner.log
    // Once a log has an id, it starts no segment without one.
    :legacy(_) => segment <= @segment
  }
}

pub fn Seal.encoded_size(self) -> Size {
  if @owner is none { old_size } else { present_size }
}

pub fn Seal.encode(self) -> List<u8> {
  var bytes = List<u8>()
  bytes.put_le64(u64(@segment))
  bytes.put_le64(u64(@size))
  if @owner is some(owner) {
    bytes.extend(owner.log.bytes)
    bytes.put_le64(owner.digest)
  }

  bytes.put_le32(crc.crc32c(0, bytes))
  bytes
}

pub fn Seal.decode(bytes: [u8]) -> Seal? {
  if bytes.size != old_size and bytes.size != present_size { return none }
  if bytes.load_le32(bytes.size - 4) != crc.crc32c(0, bytes[..bytes.size - 4]) { return none }
  Seal {
    segment: try Size.of(bytes.load_le64(0)),
    size: try Size.of(bytes.load_le64(8)),
    owner: if bytes.size == old_size {
      none
    } else {
      Owner { log: LogId.of(bytes[16..32]), digest: bytes.load_le64(32) }
    },
  }
}
