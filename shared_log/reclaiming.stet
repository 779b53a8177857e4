// The steps of `reclaim`. pins.stet and space.stet make the choices that these carry out.

part of tenantlog

// What a call of `reclaim` has done so far.
type Progress {
  segments_deleted: Size = 0,
  bytes_copied: Size = 0,
  asked: List<CheckpointRequest> = [],
  failures: Map<SegmentId, storage.Error> = Map(),
}

fn SharedLog.free_space(edit self, edit progress: Progress) {
  progress.segments_deleted += @segments.free_space(edit progress.failures)
}

// Copies or asks each tenant that keeps an old segment alive.
fn SharedLog.free_old_segments(
  edit self,
  checkpoint_cost: fn(TenantId) -> Size?,
  edit progress: Progress,
) {
  if @options.disk_limit is none {
    @copy_tenant_by_tenant(checkpoint_cost, edit progress)
  } else {
    @copy_segment_by_segment(checkpoint_cost, edit progress)
  }
}

// This takes the fewest flushes, but deletes nothing until all of the copies are made.
fn SharedLog.copy_tenant_by_tenant(
  edit self,
  checkpoint_cost: fn(TenantId) -> Size?,
  edit progress: Progress,
) {
  @begin_batch()
  for pin in pins.find(@segments.catalog, @options.max_age) {
    var cursor = Cursor.new(pin.tenant)
    var plan = @plan_or_ask(pin, checkpoint_cost(pin.tenant), edit cursor, edit progress)
    for span in plan.spans {
      bytes =
        plan.first_bytes.take() else @read_for_copy(edit cursor, span, edit progress) else continue
      @add_copy(Piece { tenant: pin.tenant, span }, bytes, edit progress)
    }
  }

  @commit()
  @free_space(edit progress)
}

// This takes the least spare disk, since it deletes each segment before it copies from the next.
fn SharedLog.copy_segment_by_segment(
  edit self,
  checkpoint_cost: fn(TenantId) -> Size?,
  edit progress: Progress,
) {
  var pieces = List<Piece>()
  for pin in pins.find(@segments.catalog, @options.max_age) {
    var cursor = Cursor.new(pin.tenant)
    plan = @plan_or_ask(pin, checkpoint_cost(pin.tenant), edit cursor, edit progress)
    for span in plan.spans { pieces.push(Piece { tenant: pin.tenant, span }) }
  }

  // If the seal couldn't be saved, this tries once more before the copies take room.
  @free_space(edit progress)

  pieces.sort_by(piece => piece.span.segment)
  for together in pieces.chunks_by(piece => piece.span.segment) {
    @empty_segment(together, edit progress)
  }
}

// The spans to copy for one tenant, with the first one's bytes if they've been read already.
type CopyPlan { spans: [Span] = [], first_bytes: List<u8>? = none }

// Plans a tenant's copies, or asks it for a checkpoint and plans none, whichever is cheaper.
fn SharedLog.plan_or_ask(
  self,
  pin: Pin,
  checkpoint_cost: Size?,
  edit cursor: Cursor,
  edit progress: Progress,
) -> CopyPlan {
  from pin

  var plan = CopyPlan { spans: pin.spans }, remedy = pin.remedy(checkpoint_cost)

  // A record that a checkpoint has split is copied whole, and only reading it shows its size.
  first = pin.spans[0]
  may_be_split = first.start > 0 and first.start == @segments.catalog.checkpoint(pin.tenant)
  if remedy is :copy_forward and may_be_split and checkpoint_cost is not none {
    bytes = @read_for_copy(edit cursor, first, edit progress)
      else return CopyPlan { spans: pin.spans[1..] }
    remedy = pin.remedy(checkpoint_cost, overhang: bytes.size - first.size())
    plan.first_bytes = bytes
  }

  if remedy is :copy_forward { return plan }

  progress.asked.push(CheckpointRequest {
    tenant: pin.tenant,
    through: pin.end(),
    reason: :cheaper,
  })

  CopyPlan {}
}

// Frees what it can with no tenant's help, until use isn't high. `first_open` is the segment that
// was open when `reclaim` began. It and any later ones may have this call's copies, so they aren't
// copied.
fn SharedLog.make_room(edit self, first_open: SegmentId, edit progress: Progress) {
  all = space.live_segments(@segments.catalog)
  for sparse in space.worth_emptying(all, @segments.closed_files.sizes, first_open) {
    @empty_segment(sparse.pieces, edit progress)
    if not @is_use_high() { return }
  }

  if @segments.is_open_one_spent() {
    @roll()
    @free_space(edit progress)
  }
}

fn SharedLog.excess(self) -> Int { space.excess(@bytes_used(), @options.disk_limit) }

fn SharedLog.is_use_high(self) -> Bool { @excess() > 0 }

// Copies pieces out of one segment, and deletes it if nobody needs it then.
fn SharedLog.empty_segment(edit self, pieces: [Piece], edit progress: Progress) {
  @begin_batch()
  for own in pieces.chunks_by(piece => piece.tenant) {
    var cursor = Cursor.new(own[0].tenant)
    for piece in own {
      bytes = @read_for_copy(edit cursor, piece.span, edit progress) else continue
      @add_copy(piece, bytes, edit progress)
    }
  }

  @commit()
  @free_space(edit progress)
}

// A piece that can't be read mustn't hold up the rest, so this asks for a checkpoint that covers
// it.
fn SharedLog.read_for_copy(
  self,
  edit cursor: Cursor,
  span: Span,
  edit progress: Progress,
) -> List<u8>? {
  tenant = cursor.tenant
  cursor.encoded(@segments, span) catch e {
    progress.asked.push(CheckpointRequest { tenant, through: span.end, reason: :unreadable("{e}") })
    return none
  }
}

// Adds a copy to the batch, and starts another when it would outgrow a segment.
fn SharedLog.add_copy(edit self, piece: Piece, bytes: [u8], edit progress: Progress) {
  if @frame.size + bytes.size > @options.segment_size {
    @commit()
    @begin_batch()
  }

  position = piece.span.end - bytes.size
  entries.put(edit @frame, Entry { action: :move, tenant: piece.tenant, position, bytes })
  progress.bytes_copied += bytes.size
}

// Making room may have copied some or all of what a `cheaper` request was for.
fn SharedLog.still_due(self, asked: [CheckpointRequest]) -> List<CheckpointRequest> {
  left = Map.of(pins.find(@segments.catalog, @options.max_age), pin => (pin.tenant, pin.end()))
  asked.filter_map(request => {
    if request.reason is not :cheaper { return some(request) }
    CheckpointRequest { ..request, through: try left.get(request.tenant) }
  })
}

fn SharedLog.space_requests(self) -> List<CheckpointRequest> {
  largest_first = space.live_tenants(@segments.catalog)
  largest_first[..space.enough(largest_first, @excess())].map(large => CheckpointRequest {
    tenant: large.tenant,
    through: large.durable,
    reason: :space,
  })
}

fn SharedLog.quota_requests(self) -> List<CheckpointRequest> {
  @segments.catalog.ledgers.filter_map((tenant, ledger) => {
    if space.excess(ledger.live(), @quota(tenant)) == 0 { return none }
    CheckpointRequest { tenant, through: ledger.durable, reason: :quota }
  })
}
