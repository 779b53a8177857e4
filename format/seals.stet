// The seal says which log is on the disk, and how far it's known to have come. It's kept apart from
// the segments, so that it isn't lost with their end.
//
//     seal   segment's number (8 bytes), its size (8), log's id (16), CRC (4)
//
// The second format's had no id, and the first format had no seal.

must only panic explicitly

import crc
import ../storage { SegmentId }
import ./frames { Contents }
import ./preambles { LogId }

const old_size = 20
const present_size = 36

// That segment's first `size` bytes were durable, and so was all that came before them.
pub data Seal { segment: SegmentId, size: Size, log: LogId? }

// Whether a log whose newest segment has that number and size has lost some of what's sealed.
pub fn Seal.is_past(self, segment: SegmentId, size: Int) -> Bool {
  @segment > segment or (@segment == segment and @size > size)
}

// Whether that can be the newest segment of the log that saved the seal.
pub fn Seal.admits(self, segment: SegmentId, contents: Contents) -> Bool {
  match contents.preamble.format {
    :third(log) => @log == log
    // Once a log has an id, it starts no segment without one.
    :first | :second => @log is none or segment <= @segment
  }
}

pub fn Seal.encoded_size(self) -> Size {
  if @log is none { old_size } else { present_size }
}

pub fn Seal.encode(self) -> List<u8> {
  var bytes = List<u8>()
  bytes.put_le64(u64(@segment))
  bytes.put_le64(u64(@size))
  if @log is some(log) { bytes.extend(log.bytes) }
  bytes.put_le32(crc.crc32c(0, bytes))
  bytes
}

pub fn Seal.decode(bytes: [u8]) -> Seal? {
  if bytes.size != old_size and bytes.size != present_size { return none }
  if bytes.load_le32(bytes.size - 4) != crc.crc32c(0, bytes[..bytes.size - 4]) { return none }
  Seal {
    segment: try Size.of(bytes.load_le64(0)),
    size: try Size.of(bytes.load_le64(8)),
    log: if bytes.size == old_size { none } else { LogId.of(bytes[16..32]) },
  }
}
