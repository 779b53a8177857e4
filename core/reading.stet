// Reads a tenant's records back from the segments that its ledger names.

import ../format/fields { Malformed, Reader, TenantId, put_bytes }
import ../format/formats { ClosedFormat }
import ../format/frames { Damaged }
import ../format/index { Extent }
import ../storage { SegmentId }
import ./ledger { Lsn, Span }
import ./lookup
import ./segments { Segments }
import ./windows { Window }

// One read takes in extents that are this close, as a tenant's copies in one batch are, up to this
// many bytes.
const max_gap = 32
const max_read_ahead = 64 << 10

// Reads one tenant's spans in order, while the segments that they're in don't change. A quiet
// tenant has thousands, which take turns among a few segments, so this keeps its place in each.
pub type Cursor { pub readonly tenant: TenantId, homes: Map<SegmentId, Home> = Map() }

// The tenant's extents in one segment, and the latest read of them.
type Home { extents: List<Extent>, format: ClosedFormat, window: Window? = none }

pub fn Cursor.new(tenant: TenantId) -> Cursor { Cursor { tenant } }

// Visits each of the span's records that ends past `after`, in order.
pub fn Cursor.each_record<E>(
  edit self,
  segments: Segments,
  span: Span,
  after: Lsn,
  visit: fn(Lsn, [u8]) fails E,
) fails E | Damaged | storage.Error {
  from = max(after, span.start)
  if from >= span.end { return }

  if not @homes.has(span.segment) {
    // A damaged index covers no span, and isn't read again for the next.
    extents = lookup.extents(segments, @tenant, span.segment) catch Malformed(_) | Damaged(_) { [] }
    @homes[span.segment] = Home { extents, format: segments.format_of(span.segment) }
  }

  damaged = Damaged { segment: span.segment }
  edit home = @homes[span.segment]
  for extent in covering(home.extents, from, span.end) else fail damaged {
    window = match home.window.take() {
      some(latest) if latest.covers(extent.block) => latest
      else => Window.read(span.segment, extent.block.at, run_size(home.extents, extent))
    }

    var reader = Reader.new(match home.format {
      :present(stamp) => window.stamped_block(extent.block, stamp)
      :legacy => window.block(extent.block)
    })

    while reader.has_more() {
      record = reader.bytes() catch _ { fail damaged }
      lsn = extent.end() - reader.rest.size
      if lsn > from { visit(lsn, record) }
    }

    if extent.block.size < max_read_ahead { home.window = window }
  }

  if home.extents.last()?.end() == span.end { _ = @homes.swap_remove(span.segment) }
}

// Returns the span's records, encoded as they are in a batch.
pub fn Cursor.encoded(edit self, segments: Segments, span: Span) -> List<u8>
    fails Damaged | storage.Error {
  var bytes = List<u8>()
  @each_record(segments, span, span.start, (_, record) => put_bytes(edit bytes, record))
  bytes
}

// Returns how many bytes to read for an extent and the run of those that follow it closely.
fn run_size(extents: [Extent], first: Extent) -> Size {
  var size = first.block.size
  for next in extents[extents.partition_point(extent => extent.start <= first.start)..] {
    offset = next.block.at - first.block.at
    if not (size <= offset <= size + max_gap) or offset + next.block.size > max_read_ahead { break }
    size = offset + next.block.size
  }

  size
}

// Picks the extents that hold the stream from `from` up to `to`, or returns none if they leave a
// gap or overlap. The rest have been released or moved, or belong to another span.
fn covering(extents: [Extent], from: Lsn, to: Lsn) -> [Extent]? {
  // Read in this order, they give each byte once, and end just where they should.
  claim if result is some(chain) {
    chain.size > 0
      and chain[0].start <= from < chain[0].end()
      and chain[chain.size - 1].end() == to
      and (every i in 1..chain.size {
        chain[i].start == chain[i - 1].start + chain[i - 1].block.size
      })
      and every extent in chain { extents.has(extent) }
  }

  later = extents[extents.partition_point(extent => extent.end() <= from)..]
  picked = later[..later.partition_point(extent => extent.start < to)]
  if (try picked.first()).start > from or (try picked.last()).end() != to { return none }
  for i in 1..picked.size {
    if picked[i].start != picked[i - 1].end() { return none }
  }

  picked
}
