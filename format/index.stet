// A segment's index, which says where each tenant's records are in it. It has a block of
// extents for each tenant, and then a directory of those blocks. Recovering a tenant reads the
// directory, its own block, and its own records.

import crc
import ./fields { Malformed, Reader, TenantId, put_size }

// Some bytes of a segment, with their CRC, so that they can be read and checked by themselves.
pub data Block { at: Size, size: Size, crc: u32 }

// The block holds whole records, which begin at `start` in their tenant's stream.
pub data Extent { start: Size, block: Block }

pub fn Block.of(bytes: [u8], at: Size) -> Block {
  Block { at, size: bytes.size, crc: crc.crc32c(0, bytes) }
}

pub fn Extent.end(self) -> Int { @start + @block.size }

pub fn put_block(edit out: List<u8>, block: Block) {
  put_size(edit out, block.at)
  put_size(edit out, block.size)
  put_size(edit out, block.crc)
}

pub fn next_block(edit reader: Reader) -> Block fails Malformed {
  Block { at: reader.size(), size: reader.size(), crc: reader.u32() }
}

pub fn put_extent(edit out: List<u8>, extent: Extent) {
  put_size(edit out, extent.start)
  put_block(edit out, extent.block)
}

// Decodes one tenant's extents, and puts them in its stream's order.
pub fn extents(bytes: [u8]) -> List<Extent> fails Malformed {
  var reader = Reader.new(bytes), found = List<Extent>()
  while reader.has_more() {
    found.push(Extent { start: reader.size(), block: next_block(edit reader) })
  }

  found.sort_by(extent => extent.start)
  found
}

// Adds an index to `out`, which will be written at the offset `at`, and returns its directory.
pub fn put(edit out: List<u8>, at: Size, extents_by_tenant: Map<TenantId, List<u8>>) -> Block {
  var directory = List<u8>()
  for tenant, encoded in extents_by_tenant {
    put_size(edit directory, tenant)
    put_block(edit directory, Block.of(encoded, at + out.size))
    out.extend(encoded)
  }

  block = Block.of(directory, at + out.size)
  out.extend(directory)
  block
}

// Returns the block that has a tenant's extents.
pub fn find(directory: [u8], tenant: TenantId) -> Block? fails Malformed {
  var reader = Reader.new(directory)
  while reader.has_more() {
    owner = reader.u32()
    block = next_block(edit reader)
    if owner == tenant { return block }
  }

  none
}
