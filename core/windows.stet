// Reads stretches of a segment, and gives out only bytes whose CRC has been checked.

import crc
import ../format/entries { crc_size }
import ../format/frames { Damaged }
import ../format/index { Block }
import ../storage { SegmentId, Storage }

// What one read of the disk gave.
pub type Window { segment: SegmentId, at: Size, bytes: List<u8> }

// Reads that many bytes, and the stamped CRC that may follow them.
pub fn Window.read(segment: SegmentId, at: Size, size: Size) -> Window {
  with_crc = Size.of(size + crc_size) else fail Damaged { segment }
  Window { segment, at, bytes: Storage.read(segment, at, with_crc) }
}

pub fn Window.covers(self, block: Block) -> Bool {
  @at <= block.at and block.at + block.size + crc_size <= @at + @bytes.size
}

// With a stamp, the block also has to be followed by its CRC under that stamp.
pub fn Window.block(self, block: Block, stamp: u32? = none) -> [u8] {
  from self
  claim if succeeds {
    result.size == block.size and crc.crc32c(0, result) == block.crc
  }

  claim if succeeds and stamp is some(own) { @has_stamped(block.at, result, own) }

  if stamp is some(own) and @bytes.le32(block.at - @at + block.size) != block.crc ^ own {
    fail Damaged { segment: @segment }
  }

  bytes = @bytes.slice(block.at - @at, block.at - @at + block.size)
    else fail Damaged { segment: @segment }
  if crc.crc32c(0, bytes) != block.crc { fail Damaged { segment: @segment } }
  bytes
}

// Returns bytes whose CRC is known only from the stamped one that follows them.
pub fn Window.stamped(self, at: Size, size: Size, stamp: u32) -> [u8] {
  from self
  claim if succeeds { result.size == size and @has_stamped(at, result, stamp) }

  written_crc = @bytes.le32(at - @at + size) else fail Damaged { segment: @segment }
  @block(Block { at, size, crc: written_crc ^ stamp }, stamp)
}

// Whether the disk had those bytes at that place, and then their CRC under that stamp.
spec fn Window.has_stamped(self, at: Size, bytes: [u8], stamp: u32) -> Bool {
  @bytes.slice(at - @at, at - @at + bytes.size) == bytes
    and @bytes.le32(at - @at + bytes.size) == crc.crc32c(0, bytes) ^ stamp
}
