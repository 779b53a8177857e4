// Reads stretches of a segment, and gives out only bytes whose CRC has been checked.

import crc
import ../format/entries { crc_size }
import ../format/frames { Damaged }
import ../format/index { Block }
import ../format/stamps { Stamp }
import ../storage { SegmentId, Storage }

// What one read of the disk gave.
pub type Window { segment: SegmentId, at: Size, bytes: List<u8> }

// Reads that many bytes, and the stamped CRC that may follow them.
pub fn Window.read(segment: SegmentId, at: Size, size: Size) -> Window {
  with_crc = Size.of(size + crc_size) else fail Damaged { segment }
  Window { segment, at, bytes: Storage.read(segment, at, with_crc) }
}

pub fn Window.covers(self, block: Block) -> Bool {
  @at <= block.at and block.at + block.size + crc_size <= @at + @bytes.size
}

pub fn Window.block(self, block: Block) -> [u8] {
  from self
  claim if succeeds {
    result.size == block.size and crc.crc32c(0, result) == block.crc
  }

  bytes = @bytes.slice(block.at - @at, block.at - @at + block.size)
    else fail Damaged { segment: @segment }
  if crc.crc32c(0, bytes) != block.crc { fail Damaged { segment: @segment } }
  bytes
}

// The block also has to be followed by its CRC under that stamp.
pub fn Window.stamped_block(self, block: Block, stamp: Stamp) -> [u8] {
  from self
  claim if succeeds {
    result.size == block.size and crc.crc32c(0, result) == block.crc
  }

  claim if succeeds { @has_stamped(block.at, result, stamp) }

  if @bytes.le32(block.at - @at + block.size) != stamp.put_on(block.crc) {
    fail Damaged { segment: @segment }
  }

  @block(block)
}

// Returns bytes whose CRC is known only from the stamped one that follows them.
pub fn Window.stamped(self, at: Size, size: Size, stamp: Stamp) -> [u8] {
  from self
  claim if succeeds { result.size == size and @has_stamped(at, result, stamp) }

  written_crc = @bytes.le32(at - @at + size) else fail Damaged { segment: @segment }
  @stamped_block(Block { at, size, crc: stamp.take_off(written_crc) }, stamp)
}

// Whether the disk had those bytes at that place, and then their CRC under that stamp.
spec fn Window.has_stamped(self, at: Size, bytes: [u8], stamp: Stamp) -> Bool {
  @bytes.slice(at - @at, at - @at + bytes.size) == bytes
    and @bytes.le32(at - @at + bytes.size) == crc.crc32c(0, bytes) ^ stamp.bits
}
