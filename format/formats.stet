// How the three formats differ. The other files in this folder describe only the present one.
//
// The first and the second are called legacy. A log in either still opens, but all that's ever
// written in them is the index that closes its newest segment.
//
//                      first                 second                   present
//     preamble         magic and salt        magic and salt           those, and the log's id
//     head's check     salted CRC, 4 bytes   salted CRC, 4 bytes      keyed hash, 8 bytes
//     batch's check    CRC of its body       CRC of its bookkeeping   keyed hash of its bookkeeping
//     entry's CRC      none                  plain                    stamped
//     index            no slots              no slots                 a slot for each bucket
//     catalog          no formats            no formats               each closed segment's format
//     seal             none                  its reach                also the log's id and a digest

must only panic explicitly

import crc
import ../storage { SegmentId }
import ./entries { Placed }
import ./fields { Malformed, Reader, TenantId, put_size }
import ./frames { Damaged, Framing, HeadSize, Kind, Scan }
import ./index { Block }
import ./preambles { Preamble }
import ./seals { Reach, Seal }
import ./stamps { Stamp }

// A segment's format, as its first bytes give it.
pub type Format = present(Preamble) | legacy(LegacyPreamble)

// What a catalog keeps of a closed segment's format, which is all that it takes to read records.
pub type ClosedFormat = present(Stamp) | legacy

// The seal that's found on a disk. A log's first new seal is in the present format, even if its
// segments aren't.
pub type StoredSeal = present(Seal) | legacy(Reach) | missing

pub table LegacyVersion | magic: Str {
  first                 | "TENLOG1\n"
  second                | "TENLOG2\n"
}

pub data LegacyPreamble { version: LegacyVersion, salt: u32 }

const legacy_magic_size = 8
const legacy_seal_size = 20

pub LegacyPreamble is Framing {
  fn first_frame_at(self) -> Size { legacy_magic_size + 4 }

  fn head_size(self) -> HeadSize { 17 }

  fn head_check(self, take covered: List<u8>) -> u64 { crc.crc32c(@salt, covered) }

  fn batch_check(self, body: [u8]) -> u32 {
    match @version {
      :first => crc.crc32c(0, body)
      :second => crc.crc32c(0, entries.bookkeeping(body))
    }
  }
}

// Reads the format from the start of a segment.
pub fn Format.decode(bytes: [u8]) -> Format? {
  if Preamble.decode(bytes) is some(preamble) { return :present(preamble) }

  version = try LegacyVersion.all.first_where(version => bytes.starts_with(version.magic))
  :legacy(LegacyPreamble { version, salt: try bytes.le32(legacy_magic_size) })
}

pub fn Format.scan(self, segment: SegmentId, bytes: [u8]) -> Scan fails Damaged {
  from bytes

  match self {
    :present(preamble) => frames.scan(segment, bytes, preamble)
    :legacy(preamble) => frames.scan(segment, bytes, preamble)
  }
}

// Reads the entry at that offset in a batch's body.
pub inline fn Format.read_entry(self, body: [u8], at: Size) -> Placed fails Malformed {
  from body
  require at <= body.size

  stamp = match self {
    :present(preamble) => preamble.stamp
    :legacy(LegacyPreamble { version: :second, .. }) => stamps.blank
    :legacy(LegacyPreamble { version: :first, .. }) => return read_entry_without_crc(body, at)
  }

  entries.read(body, at, stamp)
}

fn read_entry_without_crc(body: [u8], at: Size) -> Placed fails Malformed {
  require at <= body.size

  (entry, bytes_at) = entries.read_up_to_crc(body, at)
  Placed { entry, bytes_at, crc: crc.crc32c(0, entry.bytes), end: bytes_at + entry.bytes.size }
}

// Whether a batch that has passed its check has damaged records.
pub fn Format.has_bad_bytes(self, body: [u8]) -> Bool fails Malformed {
  match self {
    :present(preamble) => entries.has_bad_bytes(body, preamble.stamp)
    :legacy(LegacyPreamble { version: :second, .. }) => entries.has_bad_bytes(body, stamps.blank)
    :legacy(LegacyPreamble { version: :first, .. }) => false  // That check covered them.
  }
}

// Begins a frame with the index that will be written at the offset `at`, and returns its directory.
pub fn Format.begin_index(
  self,
  edit frame: List<u8>,
  at: Size,
  extents_by_tenant: Map<TenantId, List<u8>>,
) -> Block {
  match self {
    :present(preamble) => {
      frames.begin(edit frame)
      index.put(edit frame, at, extents_by_tenant, preamble.stamp)
    }
    :legacy(preamble) => {
      frame = List.filled(preamble.head_size(), u8(0))
      index.put_up_to_slots(edit frame, at, extents_by_tenant).whole
    }
  }
}

// Makes a frame ready to be written at the offset `at`.
pub fn Format.finish(self, edit frame: [u8], kind: Kind, segment: SegmentId, at: Size) {
  require frame.size >= @min_frame_size()

  match self {
    :present(preamble) => frames.finish(edit frame, kind, preamble, segment, at)
    :legacy(preamble) => frames.fill_head(edit frame, kind, preamble, segment, at)
  }
}

fn Format.min_frame_size(self) -> Size {
  match self {
    :present(preamble) => preamble.head_size()
    :legacy(preamble) => preamble.head_size()
  }
}

pub fn Format.closed(self) -> ClosedFormat {
  match self {
    :present(preamble) => :present(preamble.stamp)
    :legacy(_) => :legacy
  }
}

pub fn put_closed(edit out: List<u8>, format: ClosedFormat) {
  match format {
    :present(stamp) => {
      put_size(edit out, 1)
      out.put_le32(stamp.bits)
    }
    :legacy => put_size(edit out, 0)
  }
}

// Reads a closed segment's format from a catalog that's in this one.
pub fn Format.next_closed(self, edit reader: Reader) -> ClosedFormat fails Malformed {
  if self is :legacy(_) { return :legacy }

  match reader.size() {
    1 => :present(Stamp { bits: reader.le32() })
    0 => :legacy
    else => fail Malformed {}
  }
}

pub fn StoredSeal.decode(bytes: [u8]) -> StoredSeal? {
  if bytes.size == legacy_seal_size { return :legacy(try Reach.decode(bytes)) }
  :present(try Seal.decode(bytes))
}

pub fn StoredSeal.size(self) -> Size {
  match self {
    :present(_) => seals.encoded_size
    :legacy(_) => legacy_seal_size
    :missing => 0
  }
}

pub fn StoredSeal.reach(self) -> Reach {
  match self {
    :present(seal) => seal.reach
    :legacy(reach) => reach
    :missing => seals.nothing
  }
}

// Fails unless that can be the newest segment of the log that left this seal.
pub fn StoredSeal.check_newest(self, segment: SegmentId, format: Format, scanned: Scan)
    fails Damaged {
  is_own = match (self, format) {
    (:present(seal), _) if seal.disagrees_with(segment, scanned) => false
    (:present(seal), :present(preamble)) => preamble.log == seal.log
    // Once a log has an id, it starts no segment without one.
    (:present(seal), :legacy(_)) => segment <= seal.reach.segment
    (:legacy(_), _) => format is :legacy(_)
    (:missing, :legacy(LegacyPreamble { version: :first, .. })) => true
    (:missing, _) => fail Damaged { segment: 0 }
  }

  if not is_own { fail Damaged { segment } }
}
