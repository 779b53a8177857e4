// The body of a batch is a run of entries. Each is a tag, a tenant, a position in that tenant's
// stream, some bytes, and their CRC.
//
// On the disk, the CRC has its segment's stamp on it.
//
// The CRC comes last, so that a batch never ends in a tenant's bytes. Damage that ran from those to
// the segment's end would pass for a bad record and then a torn write, however many batches it
// took.

must only panic explicitly

import crc
import ./fields { Malformed, Reader, TenantId, put_bytes, put_size }
import ./stamps { Stamp }

pub const crc_size = 4

pub table Action | tag: Size {
  add            | 0  // The bytes are new records, which start at the position.
  release        | 1  // The position is a checkpoint, and there are no bytes.
  move           | 2  // The bytes are a copy of one span's records, which start at the position.
  remove         | 3  // The tenant is forgotten. The position is its end, and there are no bytes.
}

pub data Entry { action: Action, tenant: TenantId, position: Size, bytes: [u8] }

pub fn put(edit out: List<u8>, entry: Entry) {
  put_size(edit out, entry.action.tag)
  put_size(edit out, entry.tenant)
  put_size(edit out, entry.position)
  put_bytes(edit out, entry.bytes)
  out.put_le32(crc.crc32c(0, entry.bytes))
}

// An entry as it lies in a batch's body. The offsets count from the body's start, and `crc` is the
// plain CRC that its bytes should have.
pub data Placed { entry: Entry, bytes_at: Size, crc: u32, end: Size }

fn Placed.crc_at(self) -> Int { @bytes_at + @entry.bytes.size }

// Reads the entry at that offset in a batch's body.
pub inline fn read(body: [u8], at: Size, stamp: Stamp) -> Placed fails Malformed {
  require at <= body.size

  (entry, bytes_at) = read_up_to_crc(body, at)
  crc_at = bytes_at + entry.bytes.size
  written_crc = body.le32(crc_at) else fail Malformed {}
  Placed { entry, bytes_at, crc: stamp.take_off(written_crc), end: crc_at + crc_size }
}

// Returns the entry at that offset, and the offset of its bytes.
pub inline fn read_up_to_crc(body: [u8], at: Size) -> (Entry, Size) fails Malformed {
  require at <= body.size

  var reader = Reader.new(body[at..])
  tag = reader.size()
  action = Action.all.first_where(action => action.tag == tag) else fail Malformed {}
  (tenant, position, size) = (reader.u32(), reader.size(), reader.size())
  bytes = reader.rest.slice(0, size) else fail Malformed {}
  (Entry { action, tenant, position, bytes }, body.size - reader.rest.size)
}

// Marks each of a batch's entries as belonging to the segment with that stamp.
pub fn stamp_all(edit body: [u8], stamp: Stamp) {
  var at: Size = 0
  while at < body.size {
    decreases body.size - at

    placed = read(body, at, stamps.blank) catch _ { return }
    at = placed.end
    body.store_le32(placed.crc_at(), stamp.put_on(placed.crc))
  }
}

// Returns all of a batch's body but its entries' bytes.
pub fn bookkeeping(body: [u8]) -> List<u8> {
  var found = List<u8>(), from: Size = 0, at: Size = 0
  while at < body.size {
    placed = read(body, at, stamps.blank) catch _ { break }
    found.extend(body[from..placed.bytes_at])
    (from, at) = (placed.crc_at(), placed.end)
  }

  found.extend(body[from..])
  found
}

// Whether any of a batch's entries has bytes that don't match its CRC.
pub fn has_bad_bytes(body: [u8], stamp: Stamp) -> Bool fails Malformed {
  var at: Size = 0
  while at < body.size {
    placed = read(body, at, stamp)
    if crc.crc32c(0, placed.entry.bytes) != placed.crc { return true }
    at = placed.end
  }

  false
}
