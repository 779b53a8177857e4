// The seal says which log is on the disk, and how far it's known to have come. It's kept apart from
// the segments, so that it isn't lost with their end.
//
//     seal   segment's number (8 bytes), its size (8), log's id (16), segment's digest (8), CRC (4)

must only panic explicitly

import crc
import ../storage { SegmentId }
import ./frames { Scan }
import ./preambles { LogId }

pub const encoded_size = 44

// That segment's first `size` bytes were durable, and so was all that came before them.
pub data Reach { segment: SegmentId, size: Size }

pub const nothing = Reach { segment: 0, size: 0 }

// Whether it covers more than that segment's first `size` bytes.
pub fn Reach.is_past(self, segment: SegmentId, size: Int) -> Bool {
  @segment > segment or (@segment == segment and @size > size)
}

// Checks the CRC that a seal ends with, and reads the reach that it starts with.
pub fn Reach.decode(seal: [u8]) -> Reach? {
  require seal.size >= 20

  if seal.load_le32(seal.size - 4) != crc.crc32c(0, seal[..seal.size - 4]) { return none }
  Reach { segment: try Size.of(seal.load_le64(0)), size: try Size.of(seal.load_le64(8)) }
}

// The digest tells the sealed bytes from those of a log with no id, or of one that began as a copy.
pub data Seal { reach: Reach, log: LogId, digest: u64 }

// Whether that's the segment that was sealed, and it got to the seal's reach by other frames.
pub fn Seal.disagrees_with(self, segment: SegmentId, scanned: Scan) -> Bool {
  segment == @reach.segment and scanned.digest(@reach.size) != @digest
}

pub fn Seal.encode(self) -> List<u8> {
  var bytes = List<u8>()
  bytes.put_le64(u64(@reach.segment))
  bytes.put_le64(u64(@reach.size))
  bytes.extend(@log.bytes)
  bytes.put_le64(@digest)
  bytes.put_le32(crc.crc32c(0, bytes))
  bytes
}

pub fn Seal.decode(bytes: [u8]) -> Seal? {
  if bytes.size != encoded_size { return none }
  Seal { reach: try Reach.decode(bytes), log: LogId.of(bytes[16..32]), digest: bytes.load_le64(32) }
}
