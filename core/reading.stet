// Reads a tenant's records back from the segments that its ledger names.

import ../format/fields { Malformed, Reader, TenantId, put_bytes }
import ../format/frames { Damaged }
import ../format/index { Extent }
import ../storage
import ./ledger { Lsn, Span }
import ./segments { Segments }
import ./windows { Window }

// Visits each of the span's records that ends past `after`, in order.
pub fn each_record<E>(
  segments: Segments,
  tenant: TenantId,
  span: Span,
  after: Lsn,
  visit: fn(Lsn, [u8]) fails E,
) fails E | Damaged | storage.Error {
  from = max(after, span.start)
  if from >= span.end { return }

  damaged = Damaged { segment: span.segment }
  extents = segments.extents(tenant, span.segment) catch Malformed(_) { fail damaged }
  stamp = segments.stamp(span.segment)
  for extent in covering(extents, from, span.end) else fail damaged {
    window = Window.read(span.segment, extent.block.at, extent.block.size)
    var reader = Reader.new(window.block(extent.block, stamp))
    while reader.has_more() {
      record = reader.bytes() catch _ { fail damaged }
      lsn = extent.end() - reader.rest.size
      if lsn > from { visit(lsn, record) }
    }
  }
}

// Returns the span's records, encoded as they are in a batch.
pub fn encoded(segments: Segments, tenant: TenantId, span: Span) -> List<u8>
    fails Damaged | storage.Error {
  var bytes = List<u8>()
  each_record(segments, tenant, span, span.start, (_, record) => put_bytes(edit bytes, record))
  bytes
}

// Picks the extents that hold the stream from `from` up to `to`, or returns none if they leave a
// gap or overlap. The rest have been released or moved, or belong to another span.
fn covering(extents: [Extent], from: Lsn, to: Lsn) -> List<Extent>? {
  // Read in this order, they give each byte once, and end just where they should.
  claim if result is some(chain) {
    chain.size > 0
      and chain[0].start <= from < chain[0].end()
      and chain[chain.size - 1].end() == to
      and (every i in 1..chain.size {
        chain[i].start == chain[i - 1].start + chain[i - 1].block.size
      })
      and every extent in chain { extents.has(extent) }
  }

  picked = extents.filter(extent => extent.end() > from and extent.start < to)
  if (try picked.first()).start > from or (try picked.last()).end() != to { return none }
  for i in 1..picked.size {
    if picked[i].start != picked[i - 1].end() { return none }
  }

  picked
}
