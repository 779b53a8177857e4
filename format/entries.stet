// The body of a batch is a run of entries. Each is a tag, a tenant, a position in that tenant's
// stream, some bytes, and their CRC, which the first format didn't have.
//
// On the disk, the CRC has its segment's stamp on it.
//
// The CRC comes last, so that a batch never ends in a tenant's bytes. Damage that ran from those to
// the segment's end would pass for a bad record and then a torn write, however many batches it
// took.

must only panic explicitly

import crc
import ./fields { Malformed, Reader, TenantId, put_bytes, put_size }
import ./stamps { Stamp }

pub const crc_size = 4

pub table Action | tag: Size {
  add            | 0  // The bytes are new records, which start at the position.
  release        | 1  // The position is a checkpoint, and there are no bytes.
  move           | 2  // The bytes are a copy of one span's records, which start at the position.
  remove         | 3  // The tenant is forgotten. The position is its end, and there are no bytes.
}

pub data Entry { action: Action, tenant: TenantId, position: Size, bytes: [u8] }

pub fn put(edit out: List<u8>, entry: Entry) {
  put_size(edit out, entry.action.tag)
  put_size(edit out, entry.tenant)
  put_size(edit out, entry.position)
  put_bytes(edit out, entry.bytes)
  out.put_le32(crc.crc32c(0, entry.bytes))
}

// Marks each of a batch's entries as belonging to the segment with that stamp.
pub fn stamp_all(edit body: [u8], stamp: Stamp) {
  var end: Size = 0
  while end < body.size {
    decreases body.size - end

    var reader = Reader.new(body[end..])
    (_, plain_crc) = next(edit reader) catch _ { return }
    end = body.size - reader.rest.size
    body.store_le32(end - crc_size, stamp.put_on(plain_crc))
  }
}

// Returns an entry, and the CRC that was written with it, which has any stamp in it.
pub inline fn next(edit reader: Reader, is_first_format: Bool = false) -> (Entry, u32)
    fails Malformed {
  tag = reader.size()
  action = Action.all.first_where(action => action.tag == tag) else fail Malformed {}
  entry = Entry { action, tenant: reader.u32(), position: reader.size(), bytes: reader.bytes() }
  (entry, if is_first_format { crc.crc32c(0, entry.bytes) } else { reader.le32() })
}

pub fn unstamped(written_crc: u32, stamp: Stamp?) -> u32 {
  (stamp else stamps.blank).take_off(written_crc)
}

// Returns all of a batch's body but its entries' bytes.
pub fn bookkeeping(body: [u8]) -> List<u8> {
  var reader = Reader.new(body), found = List<u8>(), from = 0
  while reader.has_more() {
    (entry, _) = next(edit reader) catch _ { break }
    end = body.size - reader.rest.size - crc_size
    found.extend(
      body.slice(from, end - entry.bytes.size) else panic("an entry is inside its batch")
    )
    from = end
  }

  found.extend(body[from..])
  found
}

pub fn has_bad_bytes(body: [u8], stamp: Stamp?) -> Bool fails Malformed {
  var reader = Reader.new(body)
  while reader.has_more() {
    (entry, written_crc) = next(edit reader)
    if crc.crc32c(0, entry.bytes) != unstamped(written_crc, stamp) { return true }
  }

  false
}
