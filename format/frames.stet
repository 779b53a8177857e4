// The layout of a segment: a preamble, and then frames, each of which is synced before the next one
// is written. So only the last frame can be torn.
//
//     frame   head's CRC (4 bytes), kind (1), body's size (8), body's CRC (4), body
//
// Once the next segment exists, a closed segment gets an end mark after its last frame.
//
// A batch's CRC leaves out the tenants' bytes, which have CRCs of their own, so that damage to one
// tenant's doesn't spoil the frame.
//
// A head's CRC also covers the salt, the log's id, the segment's number and the frame's offset. The
// salt is random, so a tenant can't write a record that looks like a frame.

must only panic explicitly

import crc
import ../storage { SegmentId }
import ./entries
import ./preambles { Preamble }

pub const head_size = 17
pub const end_mark = "END\n"

// A segment holds a catalog, then any number of batches, and an index if it has been closed.
pub table Kind | tag: u8 {
  catalog      | 0xc1
  batch        | 0xb2
  index        | 0xd3
}

pub data Frame { kind: Kind, at: Size, head: [u8], body: [u8] }

pub fn Frame.end(self) -> Int { @at + @head.size + @body.size }

// `size` is where the last whole frame ends.
pub data Contents { preamble: Preamble, frames: List<Frame>, size: Size }

// A segment's digest sums up its frames so far, by their heads. It starts at 0.
pub fn add_to_digest(digest: u64, head: [u8]) -> u64 { crc.crc64(digest, head) }

// Returns the digest of the frames that end by that offset.
pub fn Contents.digest(self, end: Size) -> u64 {
  var digest: u64 = 0
  for frame in @frames {
    if frame.end() <= end { digest = add_to_digest(digest, frame.head) }
  }

  digest
}

// The segment 0 stands for the seal.
pub data Damaged { segment: SegmentId }

Damaged is Shown {
  fn text(self) -> Text {
    if @segment == 0 { "the seal is damaged or missing" } else { "segment {@segment} is damaged" }
  }
}

// Empties the buffer and leaves room for a head. Add the body, and then call `finish`.
pub fn begin(edit frame: List<u8>) {
  frame.clear()
  frame.grow_by(head_size, 0)
}

// Fills in the head of a frame that will be written at the offset `at`, and stamps its entries.
pub fn finish(edit frame: [u8], kind: Kind, preamble: Preamble, segment: SegmentId, at: Size) {
  require frame.size >= head_size

  if kind is :batch and preamble.stamp() is some(stamp) {
    entries.stamp_all(edit frame[head_size..], stamp)
  }

  frame[4] = kind.tag
  frame.store_le64(5, u64(frame.size - head_size))
  frame.store_le32(13, body_crc(frame[head_size..], kind, preamble))
  frame.store_le32(0, head_crc(frame[4..head_size], preamble, segment, at))
}

// Returns what a new segment starts with.
pub fn opening(segment: SegmentId, preamble: Preamble, catalog: [u8]) -> List<u8> {
  var bytes = preamble.encode()
  at = bytes.size
  bytes.grow_by(head_size, 0)
  bytes.extend(catalog)
  finish(edit bytes[at..], :catalog, preamble, segment, at)
  bytes
}

// Splits a segment into frames, and leaves out a torn one at its end. A bad frame that has anything
// after it was once durable, so that's damage.
pub fn scan(segment: SegmentId, bytes: [u8]) -> Contents fails Damaged {
  preamble = Preamble.decode(bytes) else fail Damaged { segment }
  var frames = List<Frame>(), size = preamble.size()
  while frame_at(bytes, preamble, segment, size) is some(frame) {
    decreases bytes.size - size

    size += head_size + frame.body.size
    frames.push(frame)
  }

  // A segment is made whole with its first frame, so that one can't be torn.
  if frames.is_empty() { fail Damaged { segment } }

  // If the bad frame's head is sound, it says where the frame ends.
  if head_at(bytes, preamble, segment, size) is not none
      and bytes.load_le64(size + 5) < u64(bytes.size - size - head_size) {
    fail Damaged { segment }
  }

  // Otherwise, only a later head can show that something came after it.
  for at in size + 1..bytes.size {
    if head_at(bytes, preamble, segment, at) is not none { fail Damaged { segment } }
  }

  Contents { preamble, frames, size }
}

fn frame_at(bytes: [u8], preamble: Preamble, segment: SegmentId, at: Size) -> Frame? {
  from bytes
  claim if result is some(frame) { at + head_size + frame.body.size <= bytes.size }

  kind = try head_at(bytes, preamble, segment, at)
  rest = bytes[at + head_size..]
  size = try Size.of(bytes.load_le64(at + 5))
  body = try rest.slice(0, size)
  if body_crc(body, kind, preamble) != bytes.load_le32(at + 13) { return none }
  Frame { kind, at, head: bytes[at..at + head_size], body }
}

fn body_crc(body: [u8], kind: Kind, preamble: Preamble) -> u32 {
  if kind is :batch and preamble.format is not :first {
    entries.bookkeeping_crc(body)
  } else {
    crc.crc32c(0, body)
  }
}

fn head_at(bytes: [u8], preamble: Preamble, segment: SegmentId, at: Size) -> Kind? {
  claim if result is not none { at + head_size <= bytes.size }

  head = try bytes.slice(at, at + head_size)
  kind = try Kind.all.first_where(kind => kind.tag == head[4])
  if head.load_le32(0) == head_crc(head[4..], preamble, segment, at) { kind } else { none }
}

fn head_crc(fields: [u8], preamble: Preamble, segment: SegmentId, at: Size) -> u32 {
  seed = if preamble.format is :third(log) {
    crc.crc32c(preamble.salt, log.bytes)
  } else {
    preamble.salt
  }

  place = crc.crc32c(crc.crc32c(seed, u64(segment).le_bytes()), u64(at).le_bytes())
  crc.crc32c(place, fields)
}
