// The body of a batch is a run of entries. Each is a tag, a tenant, a position in that tenant's
// stream, and some bytes.

must only panic explicitly

import ./fields { Malformed, Reader, TenantId, put_bytes, put_size }

pub table Action | tag: Size {
  add            | 0  // The bytes are new records, which start at the position.
  release        | 1  // The position is a checkpoint, and there are no bytes.
  move           | 2  // The bytes are a copy of one span's records, which start at the position.
}

pub data Entry { action: Action, tenant: TenantId, position: Size, bytes: [u8] }

pub fn put(edit out: List<u8>, entry: Entry) {
  put_size(edit out, entry.action.tag)
  put_size(edit out, entry.tenant)
  put_size(edit out, entry.position)
  put_bytes(edit out, entry.bytes)
}

pub fn next(edit reader: Reader) -> Entry fails Malformed {
  tag = reader.size()
  action = Action.all.first_where(action => action.tag == tag) else fail Malformed {}
  Entry { action, tenant: reader.u32(), position: reader.size(), bytes: reader.bytes() }
}
