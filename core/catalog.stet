// What's durable in the log, and where. It's changed only by batches that have been synced, and in
// the same way whether they were just written or are being replayed.
//
// Each segment starts with a copy of the catalog, so opening the log reads only the newest one.

import ../format/entries { Entry }
import ../format/fields { Malformed, Reader, TenantId, put_size }
import ../format/formats { ClosedFormat, Format }
import ../format/index { Block }
import ../storage { SegmentId }
import ./ledger { Ledger, Lsn }

pub type Catalog {
  pub readonly ledgers: Map<TenantId, Ledger> = Map(),
  pub readonly closed: Map<SegmentId, ClosedSegment> = Map(),
  // The bytes of new records that have ever been logged, which is the clock that segments age by.
  logged: Size = 0,
}

pub data ClosedSegment { directory: Block, format: ClosedFormat, closed_at: Size }

pub fn Catalog.new() -> Catalog { Catalog {} }

pub fn Catalog.checkpoint(self, tenant: TenantId) -> Lsn { @ledgers.get(tenant)?.checkpoint else 0 }

pub fn Catalog.durable(self, tenant: TenantId) -> Lsn { @ledgers.get(tenant)?.durable else 0 }

spec fn Catalog.copied(self, tenant: TenantId) -> Int { @ledgers.get(tenant)?.copied else 0 }

// Whether that segment is the home of the tenant's byte at that position.
pub spec fn Catalog.holds(self, tenant: TenantId, segment: SegmentId, position: Int) -> Bool {
  @ledgers.get(tenant) is some(ledger) and ledger.holds(segment, position)
}

// Whether the entry can come next. A copy has to be of one whole span.
spec fn Catalog.accepts(self, entry: Entry) -> Bool {
  (tenant, start, end) = (entry.tenant, entry.position, entry.position + entry.bytes.size)
  end <= 1 << 56 and match entry.action {
    :add => start == @durable(tenant) and start < end
    :release => @checkpoint(tenant) < start <= @durable(tenant)
    :move => @ledgers.get(tenant) is some(ledger) and any span in ledger.spans {
      span.start == max(start, ledger.checkpoint) and span.end == end
    }
    :remove => 0 < start == @durable(tenant)
  }
}

// Applies an entry that's durable in that segment.
pub fn Catalog.apply(edit self, segment: SegmentId, entry: Entry) fails Malformed {
  claim succeeds == (old self).accepts(entry)

  // Bytes that are added or copied get this segment as their home. The others keep theirs, until a
  // checkpoint passes them or their tenant is removed.
  claim if succeeds {
    every home: SegmentId, position: Int {
      @holds(entry.tenant, home, position)
        == if entry.action is :remove or position < @checkpoint(entry.tenant) {
          false
        } else if entry.action is not :release
            and entry.position <= position < entry.position + entry.bytes.size {
              home == segment
            } else {
              (old self).holds(entry.tenant, home, position)
            }
    }
  }

  claim every id: SegmentId {
    if @needs(id) { id == segment or (old self).needs(id) }
  }

  // Only new records make segments older, and no segment's index is touched.
  claim if succeeds {
    @logged == old @logged + if entry.action is :add { entry.bytes.size } else { 0 }
  }

  claim identical(@closed, old @closed)

  // It can't affect another tenant.
  claim every other: TenantId {
    other == entry.tenant or identical(@ledgers.get(other), (old @ledgers).get(other))
  }

  // A removal leaves nothing of its tenant.
  claim if succeeds { @ledgers.has(entry.tenant) == (entry.action is not :remove) }

  // Otherwise, only new records move the end of the stream, and only a checkpoint moves its start.
  // So a copy neither adds a record nor loses one.
  claim if succeeds and entry.action is not :remove {
    @durable(entry.tenant)
      == (old self).durable(entry.tenant) + if entry.action is :add { entry.bytes.size } else { 0 }
  }

  claim if succeeds and entry.action is not :remove {
    @checkpoint(entry.tenant)
      == if entry.action is :release { entry.position } else { (old self).checkpoint(entry.tenant) }
  }

  // Every byte of a copy is counted, until its tenant's next checkpoint.
  claim if succeeds {
    @copied(entry.tenant) == match entry.action {
      :add => (old self).copied(entry.tenant)
      :release | :remove => 0
      :move => (old self).copied(entry.tenant) + entry.bytes.size
    }
  }

  end = Lsn.of(entry.position + entry.bytes.size) else fail Malformed {}
  edit ledger = @ledgers.get_or_insert_by(entry.tenant, () => Ledger.new())
  match entry.action {
    :add => {
      if entry.position != ledger.durable or entry.bytes.is_empty() { fail Malformed {} }
      ledger.extend(segment, end)
      @logged += entry.bytes.size
    }
    :release => {
      if not (ledger.checkpoint < entry.position <= ledger.durable) { fail Malformed {} }
      ledger.release(entry.position)
    }
    :move => {
      // The copy starts before its span if the checkpoint is in the middle of a record.
      at = ledger.find_end(end) else fail Malformed {}
      if max(entry.position, ledger.checkpoint) != ledger.spans[at].start { fail Malformed {} }
      ledger.relocate(at, segment, entry.bytes.size)
    }
    :remove => {
      if not (0 < entry.position == ledger.durable) { fail Malformed {} }
      _ = @ledgers.swap_remove(entry.tenant)
    }
  }
}

// Returns the segment that an entry was copied from. Ask before it's applied.
pub fn Catalog.original_of(self, entry: Entry) -> SegmentId? {
  claim if entry.action is :move and @accepts(entry) {
    every home: SegmentId, position: Int {
      if entry.position <= position < entry.position + entry.bytes.size
          and @holds(entry.tenant, home, position) {
        result == home
      }
    }
  }

  if entry.action is not :move { return none }
  ledger = try @ledgers.get(entry.tenant)
  ledger.spans[try ledger.find_end(entry.position + entry.bytes.size)].segment
}

// Whether that segment is the home of any byte that a tenant hasn't released.
pub spec fn Catalog.needs(self, segment: SegmentId) -> Bool {
  any _, ledger in @ledgers {
    any span in ledger.spans { span.segment == segment }
  }
}

pub fn Catalog.needed_segments(self) -> Set<SegmentId> {
  claim every segment: SegmentId { result.has(segment) == @needs(segment) }

  var needed = Set<SegmentId>()
  for _, ledger in @ledgers {
    invariant every segment in needed { @needs(segment) }
    invariant every tenant, done in @ledgers {
      _rest.has(tenant) or every span in done.spans { needed.has(span.segment) }
    }

    add_segments(edit needed, ledger)
  }

  needed
}

// Returns the segments that the tenant needs, oldest first.
pub fn Catalog.segments_of(self, tenant: TenantId) -> List<SegmentId> {
  var needed = Set<SegmentId>()
  if @ledgers.get(tenant) is some(ledger) { add_segments(edit needed, ledger) }
  needed.keys().sorted()
}

fn add_segments(edit segments: Set<SegmentId>, ledger: Ledger) {
  claim every segment: SegmentId {
    segments.has(segment)
      == ((old segments).has(segment) or any span in ledger.spans { span.segment == segment })
  }

  for span in ledger.spans { segments.add(span.segment) }
}

// A closed segment is old once `max_age` bytes of new records have been logged after it.
pub spec fn Catalog.is_old(self, id: SegmentId, max_age: Int) -> Bool {
  @closed.get(id) is some(segment) and segment.closed_at + max_age <= @logged
}

pub fn Catalog.old_segments(self, max_age: Size) -> Set<SegmentId> {
  claim every id: SegmentId { result.has(id) == @is_old(id, max_age) }

  Set.of(@closed.filter((_, segment) => @logged - segment.closed_at >= max_age).keys())
}

// Notes where a segment's index is, and forgets the segments that nobody needs.
pub fn Catalog.close(edit self, segment: SegmentId, directory: Block, format: ClosedFormat) {
  claim identical(@ledgers, old @ledgers) and @logged == old @logged

  // Each segment that's needed keeps its index, its format and its age.
  claim every id: SegmentId {
    @closed.get(id)
      == if not @needs(id) {
        none
      } else if id == segment {
        ClosedSegment { directory, format, closed_at: @logged }
      } else {
        (old @closed).get(id)
      }
  }

  @closed[segment] = ClosedSegment { directory, format, closed_at: @logged }
  needed = @needed_segments()
  @closed.retain((id, _) => needed.has(id))
}

pub fn Catalog.encode(self) -> List<u8> {
  var out = List<u8>()
  put_size(edit out, @logged)
  put_size(edit out, @closed.size)
  for id, segment in @closed {
    put_size(edit out, id)
    index.put_block(edit out, segment.directory)
    put_size(edit out, segment.closed_at)
    formats.put_closed(edit out, segment.format)
  }

  for tenant, ledger in @ledgers {
    put_size(edit out, tenant)
    put_size(edit out, ledger.checkpoint)
    put_size(edit out, ledger.copied)
    put_size(edit out, ledger.spans.size)
    for span in ledger.spans {
      put_size(edit out, span.segment)
      put_size(edit out, span.end - span.start)
    }
  }

  out
}

pub fn Catalog.decode(bytes: [u8], own_format: Format) -> Catalog fails Malformed {
  claim if succeeds {
    every id: SegmentId {
      if result.needs(id) { result.closed.has(id) }
    }
  }

  var reader = Reader.new(bytes), catalog = Catalog { logged: reader.size() }
  for _ in 0..reader.size() {
    id = reader.size()
    directory = index.next_block(edit reader)
    closed_at = reader.size()
    format = own_format.next_closed(edit reader)
    catalog.closed[id] = ClosedSegment { directory, format, closed_at }
  }

  while reader.has_more() {
    tenant = reader.u32()
    var ledger = Ledger.new(checkpoint: reader.size(), copied: reader.size())
    for _ in 0..reader.size() {
      invariant every span in ledger.spans { catalog.closed.has(span.segment) }

      segment = reader.size()
      end = reader.offset_from(ledger.durable)
      if end == ledger.durable or not catalog.closed.has(segment) { fail Malformed {} }
      ledger.extend(segment, end)
    }

    catalog.ledgers[tenant] = ledger
  }

  catalog
}
