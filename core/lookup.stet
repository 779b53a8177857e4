// Looks a tenant up in a segment's index.

import ../format/fields { Malformed, TenantId }
import ../format/index { Block, Extent }
import ../storage { SegmentId }
import ./catalog { ClosedSegment }
import ./segments { Segments }
import ./windows { Window }

// Returns where a tenant's records are in a segment that holds some, in its stream's order.
pub fn extents(segments: Segments, tenant: TenantId, segment: SegmentId) -> List<Extent> {
  if segment == segments.open.id { return index.extents(segments.open.extents[tenant]) }

  bucket = find_bucket(tenant, segment, segments.catalog.closed[segment])
  block = index.find(Window.read(segment, bucket.at, bucket.size).block(bucket), tenant)
    else fail Malformed {}
  index.extents(Window.read(segment, block.at, block.size).block(block))
}

// Returns the part of a closed segment's directory that lists the tenant.
fn find_bucket(tenant: TenantId, segment: SegmentId, closed: ClosedSegment) -> Block {
  match closed.format {
    :present(segment_stamp) => {
      stamp = index.slot_stamp(closed.directory, segment_stamp)
      at = index.slot_at(closed.directory, tenant)
      index.bucket_in(Window.read(segment, at, index.slot_size).stamped(at, index.slot_size, stamp))
    }
    :legacy => closed.directory  // It has no slots, so all of it is read.
  }
}
