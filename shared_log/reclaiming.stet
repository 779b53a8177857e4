// The steps of `reclaim`. pins.stet and space.stet make the choices that these carry out.

part of tenantlog

// What a call of `reclaim` has done so far.
type Progress {
  segments_deleted: Size = 0,
  bytes_copied: Size = 0,
  asked: List<CheckpointRequest> = [],
  failures: Map<SegmentId, storage.Error> = Map(),
}

fn SharedLog.free_space(edit self, edit progress: Progress) {
  progress.segments_deleted += @segments.free_space(edit progress.failures)
}

// Copies or asks each tenant that keeps an old segment alive. With no limit, the copies share as
// few batches as they can. With one, they're put off until they can be made a segment at a time.
fn SharedLog.free_old_segments(
  edit self,
  checkpoint_cost: fn(TenantId) -> Size?,
  edit progress: Progress,
) {
  var put_off = List<Piece>()
  @begin_batch()
  for pin in pins.find(@segments.catalog, @options.max_age) {
    cost = checkpoint_cost(pin.tenant)
    match pin.remedy(cost) {
      :copy_forward => @copy_forward(pin, cost, edit put_off, edit progress)
      :ask_for_checkpoint => progress.asked.push(cheaper_checkpoint(pin))
    }
  }

  @commit()
  @free_space(edit progress)

  put_off.sort_by(piece => piece.span.segment)
  for pieces in put_off.chunks_by(piece => piece.span.segment) {
    @empty_segment(pieces, edit progress)
  }
}

// Copies the pin's spans, or with a limit adds them to `put_off`. It asks for a checkpoint instead
// if that turns out to be cheaper after all.
fn SharedLog.copy_forward(
  edit self,
  pin: Pin,
  checkpoint_cost: Size?,
  edit put_off: List<Piece>,
  edit progress: Progress,
) {
  has_limit = @options.disk_limit is not none
  checkpoint = @segments.catalog.checkpoint(pin.tenant)
  var cursor = Cursor.new(pin.tenant)
  for span in pin.spans {
    // Only reading the first span shows whether a checkpoint has split a record, which is copied
    // whole. That has to be known before any of the tenant's other spans is copied.
    piece = Piece { tenant: pin.tenant, span }
    may_cost_more = checkpoint_cost is not none and checkpoint > 0 and span.start == checkpoint
    if has_limit and not may_cost_more {
      put_off.push(piece)
      continue
    }

    bytes = @read_for_copy(edit cursor, span, edit progress) else continue
    if may_cost_more
        and pin.remedy(checkpoint_cost, bytes.size - span.size()) is :ask_for_checkpoint {
      progress.asked.push(cheaper_checkpoint(pin))
      return
    }

    if has_limit { put_off.push(piece) } else { @add_copy(piece, bytes, edit progress) }
  }
}

// Frees what it can with no tenant's help, until use isn't high. `first_open` is the segment that
// was open when `reclaim` began. It and any later ones may have this call's copies, so they aren't
// copied.
fn SharedLog.make_room(edit self, first_open: SegmentId, edit progress: Progress) {
  all = space.live_segments(@segments.catalog)
  for sparse in space.worth_emptying(all, @segments.closed_files.sizes, first_open) {
    @empty_segment(sparse.pieces, edit progress)
    if not @is_use_high() { return }
  }

  if @segments.is_open_one_spent() {
    @roll()
    @free_space(edit progress)
  }
}

fn SharedLog.excess(self) -> Int { space.excess(@bytes_used(), @options.disk_limit) }

fn SharedLog.is_use_high(self) -> Bool { @excess() > 0 }

// Copies pieces out of one segment, and deletes it if nobody needs it then.
fn SharedLog.empty_segment(edit self, pieces: [Piece], edit progress: Progress) {
  @begin_batch()
  for own in pieces.chunks_by(piece => piece.tenant) {
    var cursor = Cursor.new(own[0].tenant)
    for piece in own {
      bytes = @read_for_copy(edit cursor, piece.span, edit progress) else continue
      @add_copy(piece, bytes, edit progress)
    }
  }

  @commit()
  @free_space(edit progress)
}

// A piece that can't be read mustn't hold up the rest, so this asks for a checkpoint that covers
// it.
fn SharedLog.read_for_copy(
  self,
  edit cursor: Cursor,
  span: Span,
  edit progress: Progress,
) -> List<u8>? {
  tenant = cursor.tenant
  cursor.encoded(@segments, span) catch e {
    progress.asked.push(CheckpointRequest { tenant, through: span.end, reason: :unreadable("{e}") })
    return none
  }
}

// Adds a copy to the batch, and starts another when it would outgrow a segment.
fn SharedLog.add_copy(edit self, piece: Piece, bytes: [u8], edit progress: Progress) {
  if @frame.size + bytes.size > @options.segment_size {
    @commit()
    @begin_batch()
  }

  position = piece.span.end - bytes.size
  entries.put(edit @frame, Entry { action: :move, tenant: piece.tenant, position, bytes })
  progress.bytes_copied += bytes.size
}

fn cheaper_checkpoint(pin: Pin) -> CheckpointRequest {
  CheckpointRequest { tenant: pin.tenant, through: pin.end(), reason: :cheaper }
}

// Making room may have copied some or all of what a `cheaper` request was for.
fn SharedLog.still_due(self, asked: [CheckpointRequest]) -> List<CheckpointRequest> {
  left = Map.of(pins.find(@segments.catalog, @options.max_age), pin => (pin.tenant, pin.end()))
  asked.filter_map(request => {
    if request.reason is not :cheaper { return some(request) }
    CheckpointRequest { ..request, through: try left.get(request.tenant) }
  })
}

fn SharedLog.space_requests(self) -> List<CheckpointRequest> {
  largest_first = space.live_tenants(@segments.catalog)
  largest_first[..space.enough(largest_first, @excess())].map(large => CheckpointRequest {
    tenant: large.tenant,
    through: large.durable,
    reason: :space,
  })
}

fn SharedLog.quota_requests(self) -> List<CheckpointRequest> {
  @segments.catalog.ledgers.filter_map((tenant, ledger) => {
    if space.excess(ledger.live(), @quota(tenant)) == 0 { return none }
    CheckpointRequest { tenant, through: ledger.durable, reason: :quota }
  })
}
