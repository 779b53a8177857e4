// A segment's index, which says where each tenant's records are in it. It has a block of extents
// for each tenant, then a directory of those blocks, which is grouped into buckets by a hash of the
// tenant, and then a slot for each bucket.
//
//     slot   bucket's offset (8 bytes), its size (8), its CRC (4), the slot's stamped CRC (4)
//
// Recovering a tenant reads one slot, one bucket, its own block, and its own records.

import crc
import splitmix
import ./entries { crc_size }
import ./fields { Malformed, Reader, TenantId, put_size }
import ./stamps { Stamp }

pub const slot_size = 20     // without its own CRC
const mean_bucket_size = 24  // That's about two tenants.

// Some bytes of a segment, with their CRC, so that they can be read and checked by themselves.
pub data Block { at: Size, size: Size, crc: u32 }

// The block holds whole records, which begin at `start` in their tenant's stream.
pub data Extent { start: Size, block: Block }

pub fn Block.of(bytes: [u8], at: Size) -> Block {
  Block { at, size: bytes.size, crc: crc.crc32c(0, bytes) }
}

pub fn Extent.end(self) -> Int { @start + @block.size }

pub fn put_block(edit out: List<u8>, block: Block) {
  put_size(edit out, block.at)
  put_size(edit out, block.size)
  put_size(edit out, block.crc)
}

pub fn next_block(edit reader: Reader) -> Block fails Malformed {
  Block { at: reader.size(), size: reader.size(), crc: reader.u32() }
}

pub fn put_extent(edit out: List<u8>, extent: Extent) {
  put_size(edit out, extent.start)
  put_block(edit out, extent.block)
}

// Decodes one tenant's extents, and puts them in its stream's order. Those of its checkpoints are
// empty, and are left out.
pub fn extents(bytes: [u8]) -> List<Extent> fails Malformed {
  var reader = Reader.new(bytes), found = List<Extent>()
  while reader.has_more() {
    found.push(Extent { start: reader.size(), block: next_block(edit reader) })
  }

  found.retain(extent => extent.block.size > 0)
  found.sort_by(extent => extent.start)
  found
}

// Adds an index to `out`, which will be written at the offset `at`, and returns its directory.
pub fn put(
  edit out: List<u8>,
  at: Size,
  extents_by_tenant: Map<TenantId, List<u8>>,
  stamp: Stamp,
) -> Block {
  Directory { whole, buckets } = put_up_to_slots(edit out, at, extents_by_tenant)
  for bucket in buckets { put_slot(edit out, bucket, slot_stamp(whole, stamp)) }
  whole
}

pub data Directory { whole: Block, buckets: List<Block> }

// Adds the tenants' extents and their directory.
pub fn put_up_to_slots(
  edit out: List<u8>,
  at: Size,
  extents_by_tenant: Map<TenantId, List<u8>>,
) -> Directory {
  var lines = List<(TenantId, List<u8>)>()
  for tenant, encoded in extents_by_tenant {
    var line = List<u8>()
    put_size(edit line, tenant)
    put_block(edit line, Block.of(encoded, at + out.size))
    lines.push((tenant, line))
    out.extend(encoded)
  }

  var buckets = List.filled(bucket_count(lines.sum(((_, line)) => line.size)), List<u8>())
  for (tenant, line) in lines { buckets[bucket_number(tenant, buckets.size)].extend(line) }

  start = out.size
  var blocks = List<Block>()
  for bucket in buckets {
    blocks.push(Block.of(bucket, at + out.size))
    out.extend(bucket)
  }

  Directory { whole: Block.of(out[start..], at + start), buckets: blocks }
}

fn bucket_count(directory_size: Size) -> Size { directory_size / mean_bucket_size + 1 }

fn bucket_number(tenant: TenantId, count: Size) -> Size { Size(splitmix.mix(tenant) % u64(count)) }

// The directory's CRC ties a slot to the index that the catalog knows.
pub fn slot_stamp(directory: Block, segment_stamp: Stamp) -> Stamp {
  segment_stamp.tied_to(directory.crc)
}

fn put_slot(edit out: List<u8>, bucket: Block, stamp: Stamp) {
  out.put_le64(u64(bucket.at))
  out.put_le64(u64(bucket.size))
  out.put_le32(bucket.crc)
  out.put_le32(stamp.put_on(crc.crc32c(0, out.last_items(slot_size))))
}

// Returns the offset of the slot for a tenant's bucket.
pub fn slot_at(directory: Block, tenant: TenantId) -> Size fails Malformed {
  bucket = bucket_number(tenant, bucket_count(directory.size))
  Size.of(directory.at + directory.size + bucket * (slot_size + crc_size)) else fail Malformed {}
}

pub fn bucket_in(slot: [u8]) -> Block fails Malformed {
  require slot.size == slot_size

  Block {
    at: Size.of(slot.load_le64(0)) else fail Malformed {},
    size: Size.of(slot.load_le64(8)) else fail Malformed {},
    crc: slot.load_le32(16),
  }
}

// Returns the block that has a tenant's extents, given a part of the directory that lists it.
pub fn find(directory: [u8], tenant: TenantId) -> Block? fails Malformed {
  var reader = Reader.new(directory)
  while reader.has_more() {
    owner = reader.u32()
    block = next_block(edit reader)
    if owner == tenant { return block }
  }

  none
}
