// The numbers and byte strings that records, batches, indexes and catalogs are made of. A number is
// a varint, and a byte string is its size and then its bytes.

must only panic explicitly

import leb128

pub type TenantId = u32

// Bytes that passed their CRC, but that this package wouldn't have written.
pub data Malformed {}

pub inline fn put_size(edit out: List<u8>, n: Size) { leb128.put(edit out, u64(n)) }

pub inline fn put_bytes(edit out: List<u8>, bytes: [u8]) {
  put_size(edit out, bytes.size)
  out.extend(bytes)
}

// Returns how many bytes `put_bytes` writes for a string of that size.
pub fn encoded_size(size: Size) -> Int {
  claim result == leb128.encoding(size).size + size

  var prefix = 1, rest = size
  while rest >= 128 {
    prefix += 1
    rest /= 128
  }

  prefix + size
}

pub type Reader { pub readonly rest: [u8] }

pub fn Reader.new(bytes: [u8]) -> Reader { Reader { rest: bytes } }

pub fn Reader.has_more(self) -> Bool { @rest.size > 0 }

pub inline fn Reader.size(edit self) -> Size fails Malformed {
  claim if succeeds { @rest.size < old @rest.size }
  claim every n: Size {
    if (old @rest).starts_with(leb128.encoding(n)) {
      succeeds and result == n and old @rest == leb128.encoding(n) + @rest
    }
  }

  var at = 0
  number = leb128.read(@rest, edit at) else fail Malformed {}
  @rest = @rest[at..]
  Size.of(number) else fail Malformed {}
}

pub fn Reader.u32(edit self) -> u32 fails Malformed { u32.of(@size()) else fail Malformed {} }

pub fn Reader.le32(edit self) -> u32 fails Malformed {
  number = @rest.le32(0) else fail Malformed {}
  @rest = @rest[4..]
  number
}

// Reads a size, and returns the position that far past `start`.
pub fn Reader.offset_from(edit self, start: Size) -> Size fails Malformed {
  Size.of(start + @size()) else fail Malformed {}
}

pub inline fn Reader.bytes(edit self) -> [u8] fails Malformed {
  claim if succeeds { @rest.size < old @rest.size }
  claim every written: List<u8> {
    if (old @rest).starts_with(leb128.encoding(written.size) + written) {
      succeeds
        and result == written
        and old @rest == leb128.encoding(written.size) + written + @rest
    }
  }

  size = @size()
  bytes = @rest.slice(0, size) else fail Malformed {}
  @rest = @rest[size..]
  bytes
}
