// The seal says how far the log is known to have come. It's kept apart from the segments, so that
// it isn't lost with their end.
//
//     seal   segment's number (8 bytes), its size (8), CRC (4)

must only panic explicitly

import crc
import ../storage { SegmentId }

pub const encoded_size = 20

// That segment's first `size` bytes were durable, and so was all that came before them.
pub data Seal { segment: SegmentId, size: Size }

// Whether a log whose newest segment has that number and size has lost some of what's sealed.
pub fn Seal.is_past(self, segment: SegmentId, size: Int) -> Bool {
  @segment > segment or (@segment == segment and @size > size)
}

pub fn Seal.encode(self) -> List<u8> {
  var bytes = List<u8>()
  bytes.put_le64(u64(@segment))
  bytes.put_le64(u64(@size))
  bytes.put_le32(crc.crc32c(0, bytes))
  bytes
}

pub fn Seal.decode(bytes: [u8]) -> Seal? {
  if bytes.size != encoded_size or bytes.load_le32(16) != crc.crc32c(0, bytes[..16]) { return none }
  Seal { segment: try Size.of(bytes.load_le64(0)), size: try Size.of(bytes.load_le64(8)) }
}
