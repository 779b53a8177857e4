// The layout of a segment: a preamble, and then frames, each of which is synced before the next one
// is written. So only the last frame can be torn.
//
//     frame   head's check (8 bytes), kind (1), body's size (8), body's check (4), body
//
// Once the next segment exists, a closed segment gets an end mark after its last frame.
//
// A batch's check leaves out the tenants' bytes, which have CRCs of their own, so that damage to
// one tenant's doesn't spoil the frame.
//
// A head's check also covers the salt, the segment's number and the frame's offset. Both that and a
// batch's check are hashes whose key is the log's id, which no tenant knows. So a torn write passes
// for a batch once in 2^32 times, and any one place in it passes for a head once in 2^64.

must only panic explicitly

import crc
import siphash
import ../storage { SegmentId }
import ./entries
import ./preambles { Preamble }

const fields_size = 13  // all of a head but its check
pub const head_size = 8 + fields_size
pub const end_mark = "END\n"

// A segment holds a catalog, then any number of batches, and an index if it has been closed.
pub table Kind | tag: u8 {
  catalog      | 0xc1
  batch        | 0xb2
  index        | 0xd3
}

type Head { kind: Kind, body_size: Size, body_check: u32 }

pub data Frame { kind: Kind, at: Size, head: [u8], body: [u8] }

pub fn Frame.end(self) -> Int { @at + @head.size + @body.size }

// `size` is where the last whole frame ends.
pub data Scan { frames: List<Frame>, size: Size }

// A segment's digest sums up its frames so far, by their heads. It starts at 0.
pub fn add_to_digest(digest: u64, head: [u8]) -> u64 { crc.crc64(digest, head) }

// Returns the digest of the frames that end by that offset.
pub fn Scan.digest(self, end: Size) -> u64 {
  var digest: u64 = 0
  for frame in @frames {
    if frame.end() <= end { digest = add_to_digest(digest, frame.head) }
  }

  digest
}

// The segment 0 stands for the seal.
pub data Damaged { segment: SegmentId }

Damaged is Shown {
  fn text(self) -> Text {
    if @segment == 0 { "the seal is damaged or missing" } else { "segment {@segment} is damaged" }
  }
}

pub type HeadSize = Size where fields_size < it <= head_size

// What a segment's preamble decides about its frames.
pub trait Framing {
  first_frame_at(self) -> Size
  head_size(self) -> HeadSize
  head_check(self, take covered: List<u8>) -> u64
  batch_check(self, body: [u8]) -> u32
}

pub Preamble is Framing {
  fn first_frame_at(self) -> Size { preambles.encoded_size }

  fn head_size(self) -> HeadSize { head_size }

  fn head_check(self, take covered: List<u8>) -> u64 {
    covered.put_le32(@salt)
    siphash.siphash(@log.bytes, covered)
  }

  fn batch_check(self, body: [u8]) -> u32 {
    u32.wrap(siphash.siphash13(@log.bytes, @salt, entries.bookkeeping(body)))
  }
}

// Empties the buffer and leaves room for a head. Add the body, and then call `finish`.
pub fn begin(edit frame: List<u8>) {
  frame.clear()
  frame.grow_by(head_size, 0)
}

// Fills in the head of a frame that will be written at the offset `at`, and stamps its entries.
pub fn finish(edit frame: [u8], kind: Kind, preamble: Preamble, segment: SegmentId, at: Size) {
  require frame.size >= head_size

  if kind is :batch { entries.stamp_all(edit frame[head_size..], preamble.stamp) }
  fill_head(edit frame, kind, preamble, segment, at)
}

pub fn fill_head(edit frame: [u8], kind: Kind, framing: any Framing, segment: SegmentId, at: Size) {
  require frame.size >= framing.head_size()

  start = framing.head_size()
  check_size = start - fields_size
  frame[check_size] = kind.tag
  frame.store_le64(check_size + 1, u64(frame.size - start))
  frame.store_le32(check_size + 9, body_check(frame[start..], kind, framing))
  check = check_of_head(frame[check_size..start], framing, segment, at).le_bytes()
  frame[..check_size].copy_from(check[..check_size])
}

// Returns what a new segment starts with.
pub fn opening(segment: SegmentId, preamble: Preamble, catalog: [u8]) -> List<u8> {
  var bytes = preamble.encode()
  at = bytes.size
  bytes.grow_by(head_size, 0)
  bytes.extend(catalog)
  finish(edit bytes[at..], :catalog, preamble, segment, at)
  bytes
}

// Splits a segment into frames, and leaves out a torn one at its end. A bad frame that has anything
// after it was once durable, so that's damage.
pub fn scan(segment: SegmentId, bytes: [u8], framing: any Framing) -> Scan fails Damaged {
  from bytes

  var frames = List<Frame>(), size = framing.first_frame_at()
  while frame_at(bytes, framing, segment, size) is some(frame) {
    decreases bytes.size - size

    size += frame.head.size + frame.body.size
    frames.push(frame)
  }

  // A segment is made whole with its first frame, so that one can't be torn.
  if frames.is_empty() { fail Damaged { segment } }

  // If the bad frame's head is sound, it says where the frame ends.
  if head_at(bytes, framing, segment, size) is some(head)
      and head.body_size < bytes.size - size - framing.head_size() {
    fail Damaged { segment }
  }

  // Otherwise, only a later head can show that something came after it.
  for at in size + 1..=bytes.size - framing.head_size() {
    if head_at(bytes, framing, segment, at) is not none { fail Damaged { segment } }
  }

  Scan { frames, size }
}

fn frame_at(bytes: [u8], framing: any Framing, segment: SegmentId, at: Size) -> Frame? {
  from bytes
  claim if result is some(frame) {
    frame.head.size > 0 and at + frame.head.size + frame.body.size <= bytes.size
  }

  head = try head_at(bytes, framing, segment, at)
  start = at + framing.head_size()
  body = try bytes[start..].slice(0, head.body_size)
  if body_check(body, head.kind, framing) != head.body_check { return none }
  Frame { kind: head.kind, at, head: bytes[at..start], body }
}

fn body_check(body: [u8], kind: Kind, framing: any Framing) -> u32 {
  if kind is :batch { framing.batch_check(body) } else { crc.crc32c(0, body) }
}

fn head_at(bytes: [u8], framing: any Framing, segment: SegmentId, at: Size) -> Head? {
  claim if result is not none { at + framing.head_size() <= bytes.size }

  head = try bytes.slice(at, at + framing.head_size())
  check_size = head.size - fields_size
  fields = head[check_size..]
  kind = try Kind.all.first_where(kind => kind.tag == fields[0])

  // No run of one byte has both a kind and a size, however weak the check is.
  body_size = try Size.of(fields.load_le64(1))
  check = check_of_head(fields, framing, segment, at).le_bytes()
  if head[..check_size] != check[..check_size] { return none }
  Head { kind, body_size, body_check: fields.load_le32(9) }
}

fn check_of_head(fields: [u8], framing: any Framing, segment: SegmentId, at: Size) -> u64 {
  framing.head_check(concat([u64(segment).le_bytes(), u64(at).le_bytes(), fields]))
}
