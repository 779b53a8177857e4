// The newest segment, which takes every batch.

import ../format/entries { Entry }
import ../format/fields { Malformed, TenantId }
import ../format/formats { Format }
import ../format/frames { Frame }
import ../format/index { Block, Extent }
import ../format/preambles { LogId, Preamble }
import ../storage { SegmentId, Storage }
import ./catalog { Catalog }
import ./disk

pub type OpenSegment {
  pub readonly id: SegmentId,
  pub readonly format: Format,
  batches_start: Size,
  pub readonly size: Size,  // where its last frame ends
  pub readonly digest: u64,
  // Its index so far, with each tenant's part already encoded.
  pub readonly extents: Map<TenantId, List<u8>> = Map(),
  // This is none while the seal covers all of it.
  pub readonly unsealed: Unsealed? = Unsealed {},
  // Whether opening left one byte of a torn write after `size`, for want of room for a seal.
  pub has_torn_byte: Bool = false,
}

// What depends on the batches that the seal doesn't cover yet. If the last of them is damaged,
// opening takes it for a torn write, and drops it.
pub data Unsealed {
  originals: Set<SegmentId> = Set(),  // They copied from these segments, which have to stay.
  has_removal: Bool = false,          // Dropping one would bring its tenant back.
  ends_in_damage: Bool = false,       // Only a torn write after the last shows that it was durable.
}

// Makes a durable segment that starts with the catalog.
pub fn OpenSegment.create(log: LogId, id: SegmentId, catalog: Catalog) -> OpenSegment {
  claim if succeeds { result.id == id and Storage.create(id) returned :done }
  claim if succeeds { result.format is :present(made) and made.log == log }

  // Each segment draws a salt of its own, which a tenant can't know.
  claim if succeeds {
    last Random.below(range) returned drawn
      and range == 1 << 32
      and result.format is :present(made)
      and made.salt == drawn
  }

  preamble = Preamble.new(log, salt: u32(Random.below(1 << 32)))
  bytes = frames.opening(id, preamble, catalog.encode())
  disk.create(id, bytes)
  digest = frames.add_to_digest(0, bytes[preambles.encoded_size..][..frames.head_size])
  OpenSegment {
    id,
    format: :present(preamble),
    batches_start: bytes.size,
    size: bytes.size,
    digest,
  }
}

// Returns a segment that's on the disk, as it was when it had only its first frame.
pub fn OpenSegment.resume(id: SegmentId, format: Format, first: Frame) -> OpenSegment {
  digest = frames.add_to_digest(0, first.head)
  OpenSegment { id, format, batches_start: first.end(), size: first.end(), digest }
}

pub fn OpenSegment.size_of_batches(self) -> Int { @size - @batches_start }

pub fn OpenSegment.size_on_disk(self) -> Int {
  if @has_torn_byte { @size + 1 } else { @size }
}

pub fn OpenSegment.has_unsealed_copy_from(self, original: SegmentId) -> Bool {
  @unsealed is some(unsealed) and unsealed.originals.has(original)
}

pub fn OpenSegment.note_sealed(edit self) { @unsealed = none }

// Takes in the durable batch that comes next, and applies it to the catalog.
pub fn OpenSegment.apply(
  edit self,
  edit catalog: Catalog,
  head: [u8],
  body: [u8],
  is_damaged: Bool = false,
) fails Malformed {
  claim before Catalog.apply(_, home, _) { home == old @id }

  body_at = @size + head.size
  @size = body_at + body.size
  @digest = frames.add_to_digest(@digest, head)

  var unsealed = @unsealed.take() else Unsealed {}, at: Size = 0
  while at < body.size {
    placed = @format.read_entry(body, at)
    entry = placed.entry
    if catalog.original_of(entry) is some(segment) { unsealed.originals.add(segment) }
    if entry.action is :remove { unsealed.has_removal = true }
    catalog.apply(@id, entry)
    @add_to_index(entry, body_at + placed.bytes_at, placed.crc)
    at = placed.end
  }

  unsealed.ends_in_damage = is_damaged
  @unsealed = unsealed
}

fn OpenSegment.add_to_index(edit self, entry: Entry, at: Size, crc: u32) {
  if entry.action is :remove {
    // The id's next owner will use the same positions, and mustn't find these records there.
    _ = @extents.swap_remove(entry.tenant)
    return
  }

  block = Block { at, size: entry.bytes.size, crc }
  edit own = @extents.get_or_insert(entry.tenant, [])
  index.put_extent(edit own, Extent { start: entry.position, block })
}
