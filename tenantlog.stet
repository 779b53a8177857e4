// One write-ahead log for many small databases, called tenants. Their records share batches, so one
// flush serves them all, and each tenant is recovered by itself.

pub module

part shared_log/reclaiming, shared_log/writing

import leb128
import ./core/backlog { Backlog }
import ./core/ledger { Span }
import ./core/lock { Lock }
import ./core/pins { Pin }
import ./core/reading { Cursor }
import ./core/requests
import ./core/segments { Segments }
import ./core/space { Piece }
import ./core/windows { Window }
import ./format/entries { Entry }
import ./format/fields
import ./format/frames
import ./storage { SegmentId, Storage }

// There's only one way to delete a segment, and it's proved to spare those that are needed.
claim never uses Storage.remove except [Segments.delete_unneeded]

// All that's used has its CRC checked: frame by frame on opening, and block by block after that.
claim never uses Storage.read except [Segments.load, Window.read]

// Any number will do. A tenant exists from its first record until it's removed.
pub type TenantId = fields.TenantId

// A log sequence number. Each tenant has its own, which rise with each record by that record's size
// in the log. No record has the LSN 0, so it means "before the first".
pub type Lsn = ledger.Lsn

// At 0, a segment would be old as soon as it had been filled with copies.
pub type Age = Size where it >= 1

// All sizes are in bytes. They may differ each time that a log is opened.
pub data Options {
  // The most that one batch takes of records. One that's larger gets a batch to itself.
  batch_size: Size = 1 << 20,
  // A segment is closed when the next batch would take its batches past this size.
  segment_size: Size = 16 << 20,
  // A closed segment is old once this many bytes of new records have been logged after it.
  max_age: Age = 64 << 20,
  // The most that a tenant may hold, unless `set_quota` gives it its own.
  quota: Size? = none,
  // Appends may not take the log's use past this. Bookkeeping and copies may, so leave spare disk.
  disk_limit: Size? = none,
}

// A tenant's records are durable up to and including that LSN.
pub data Ack { tenant: TenantId, durable: Lsn }

// How far a tenant has come. Each is an LSN, and none is past the next.
pub data Status {
  checkpoint: Lsn,  // Records up to here are gone, or may go at any time.
  durable: Lsn,
  appended: Lsn,  // Less `durable`, this is how many of its bytes are waiting in memory.
}

// The log's use is the sum of the first two.
pub data Usage {
  on_disk: Size,           // the bytes in its segments and its seal
  waiting: Size,           // the bytes of the records that are only in memory
  tenants: List<Holding>,  // those that hold anything, by id
}

// A tenant holds the bytes from its written checkpoint to its appended LSN. Those that are durable
// are called live, and are in these segments, oldest first.
pub data Holding { tenant: TenantId, bytes: Size, segments: List<SegmentId> }

// What one call of `reclaim` did, and what it needs from the tenants.
pub data Reclaimed {
  segments_deleted: Size = 0,
  bytes_copied: Size = 0,
  requests: List<CheckpointRequest> = [],  // one at most for each tenant
  not_deleted: List<FailedDeletion> = [],  // oldest first
}

// Nobody needs the segment, but the disk wouldn't delete it. The next `reclaim` tries again.
pub data FailedDeletion { segment: SegmentId, reason: Text }

// It asks a `tenant` to checkpoint at `through` or later, for a `reason`.
pub type CheckpointRequest = requests.CheckpointRequest

// The first that applies of `unreadable(why)`, `quota`, `space` and `cheaper`.
pub type Reason = requests.Reason

// A segment doesn't hold what was written to it, or the newest is missing. The segment 0 stands for
// the seal.
pub type Damaged = frames.Damaged

// Another log is open on the disk, in this program or another.
pub type InUse = lock.InUse

// A write failed earlier, so what's on the disk is unknown. Open the log again, and recover.
pub data NeedsReopening {}

NeedsReopening is Shown {
  fn text(self) -> Text { "a write to the log failed, so it has to be opened again" }
}

// The record would take what the tenant holds past its quota. It has to checkpoint first.
pub data OverQuota { tenant: TenantId, holding: Size, quota: Size }

OverQuota is Shown {
  fn text(self) -> Text {
    "tenant {@tenant} holds {@holding} bytes, and the record would pass its quota of {@quota}"
  }
}

// The record would take the log's use past `disk_limit`. Call `reclaim`, and answer its requests.
pub data Full {}

Full is Shown {
  fn text(self) -> Text { "the record would take the log past its disk limit" }
}

// The call needed an LSN from `low` to `high`.
pub data OutOfRange { tenant: TenantId, lsn: Lsn, low: Lsn, high: Lsn }

OutOfRange is Shown {
  fn text(self) -> Text {
    "LSN {@lsn} of tenant {@tenant} isn't between {@low} and {@high}"
  }
}

// It has the disk to itself until it's closed or dropped, or a write fails. Dropping it calls
// Storage, so it has to stay inside the `with` that it was opened in.
pub unique type SharedLog {
  options: Options,
  segments: Segments,
  backlog: Backlog,
  checkpoints: Map<TenantId, Lsn> = Map(),  // those that are waiting to be written
  quotas: Map<TenantId, Size> = Map(),  // those that `set_quota` has given
  frame: List<u8> = [],  // The batch that's being built. It's kept here to reuse its memory.
  lock: Lock?,  // This is none once a write has failed.
}

// Opens the log on the current Storage, or starts one if that's empty.
pub fn open(options: Options = Options {}) -> SharedLog fails InUse | Damaged | storage.Error
    uses Storage, Random {
  // It doesn't look at the disk without holding the lock.
  claim before Segments.load(_) {
    last Storage.lock returned some(_) and Storage.unlock never called
  }

  held = Lock.acquire()
  segments = Segments.load(options.segment_size)
  var backlog = Backlog.new()
  for tenant, ledger in segments.catalog.ledgers { backlog.resume(tenant, ledger.durable) }
  SharedLog { options, segments, backlog, lock: held }
}

// Queues a record, and returns its LSN. It isn't durable until a flush says so. A refusal changes
// nothing.
pub fn SharedLog.append(edit self, tenant: TenantId, record: [u8]) -> Lsn
    fails OverQuota | Full | NeedsReopening {
  spec encoded = leb128.encoding(record.size) + record
  spec held = old @backlog.end(tenant) - old @segments.catalog.checkpoint(tenant)
  spec used = old @segments.bytes_on_disk() + old @backlog.size
  spec own_quota = if (old @quotas).has(tenant) {
    (old @quotas).get(tenant)
  } else {
    old @options.quota
  }

  spec passes_quota = own_quota is some(quota) and held + encoded.size > quota
  spec passes_limit = old @options.disk_limit is some(limit) and used + encoded.size > limit

  // It's refused for space exactly when it would pass the quota or the limit.
  claim if old @lock is not none {
    (fails OverQuota) == passes_quota
      and (fails Full) == (passes_limit and not passes_quota)
      and succeeds == not (passes_quota or passes_limit)
  }

  // A refusal costs nobody anything, and a record that's accepted is queued.
  claim if fails { identical(self, old self) }
  claim if succeeds {
    @backlog.waiting(tenant) == (old @backlog).waiting(tenant) + encoded
  }

  // No accepted record leaves the log over its limit, or its tenant over quota.
  claim if succeeds and @options.disk_limit is some(limit) { @bytes_used() <= limit }
  claim if succeeds and @quota(tenant) is some(quota) {
    result - @status(tenant).checkpoint <= quota
  }

  @check_usable()
  if @has_budget() { @check_room(tenant, fields.encoded_size(record.size)) }
  @backlog.push(tenant, record)
}

// This spares a log with no limit or quota the cost of checking them.
fn SharedLog.has_budget(self) -> Bool {
  @options.disk_limit is not none or @options.quota is not none or not @quotas.is_empty()
}

fn SharedLog.check_room(self, tenant: TenantId, size: Int) {
  if @quota(tenant) is some(quota) and @holding(tenant) + size > quota {
    fail OverQuota { tenant, holding: @holding(tenant), quota }
  }

  if @options.disk_limit is some(limit) and @bytes_used() + size > limit { fail Full {} }
}

// Gives the tenant a quota in place of the option's, until it's removed or the log is reopened.
pub fn SharedLog.set_quota(edit self, tenant: TenantId, quota: Size) {
  claim every other: TenantId {
    @quota(other) == if other == tenant { some(quota) } else { (old self).quota(other) }
  }

  @quotas[tenant] = quota
}

fn SharedLog.quota(self, tenant: TenantId) -> Size? { @quotas.get(tenant) else @options.quota }

fn SharedLog.bytes_used(self) -> Int { @segments.bytes_on_disk() + @backlog.size }

// Says that the tenant has durably saved the effect of its records up to and including that LSN, so
// the log can let go of them. It's written with the log's next batch. An LSN that an earlier
// checkpoint covers changes nothing, and one that isn't durable yet is refused.
pub fn SharedLog.checkpoint(edit self, tenant: TenantId, lsn: Lsn)
    fails OutOfRange | NeedsReopening {
  claim succeeds == (old @lock is not none and lsn <= old @segments.catalog.durable(tenant))

  // Nothing is let go of beyond what was asked, and nothing of another tenant's.
  claim if succeeds { @saved(tenant) == max((old self).saved(tenant), lsn) }
  claim every other: TenantId {
    (succeeds and other == tenant) or @saved(other) == (old self).saved(other)
  }

  @check_usable()
  status = @status(tenant)
  if lsn > status.durable {
    fail OutOfRange { tenant, lsn, low: 0, high: status.durable }
  }

  if lsn > (@checkpoints.get(tenant) else status.checkpoint) { @checkpoints[tenant] = lsn }
}

// The tenant's latest checkpoint, whether or not it has been written.
spec fn SharedLog.saved(self, tenant: TenantId) -> Int {
  @checkpoints.get(tenant) else @segments.catalog.checkpoint(tenant)
}

// Durably drops the tenant's records, its checkpoint and its own quota, so that its id is as if it
// had never been used. The next `reclaim` frees the room. If the tenant has had a durable record,
// this also writes the others' waiting checkpoints, and otherwise it doesn't touch the disk.
pub fn SharedLog.remove(edit self, tenant: TenantId) fails NeedsReopening | storage.Error
    uses Storage, Random {
  spec was_durable = old @segments.catalog.durable(tenant) > 0

  // Only a failed write, now or earlier, can stop it.
  claim (fails NeedsReopening) == (old @lock is none)
  claim succeeds == (@lock is not none)
  claim if succeeds {
    @backlog.waiting(tenant).size == 0
      and @backlog.end(tenant) == 0
      and not @checkpoints.has(tenant)
      and not @quotas.has(tenant)
  }

  // It costs nobody else a waiting record, a place in the line or a quota.
  claim if succeeds { (old @backlog).loses_only(tenant, @backlog) }
  claim every other: TenantId { other == tenant or @quota(other) == (old self).quota(other) }

  // It reads and deletes nothing, and writes only if it has to.
  claim Storage.read never called and Storage.remove never called
  claim if not was_durable { Segments.commit never called and Segments.seal never called }

  // Then it doesn't return until its batch is synced and sealed.
  claim if succeeds and was_durable { Segments.commit returned _ }
  claim if succeeds {
    after Segments.commit returned _ { Segments.seal returned _ }
  }

  @check_usable()
  _ = @checkpoints.swap_remove(tenant)
  durable = @segments.catalog.durable(tenant)
  if durable > 0 {
    @begin_batch()
    entries.put(edit @frame, Entry { action: :remove, tenant, position: durable, bytes: [] })
    @commit()
  }

  // The queue goes just when the ledger has, so that `status` makes sense whichever write fails.
  @backlog.remove(tenant)
  _ = @quotas.swap_remove(tenant)

  // Unsealed, a damaged removal would pass for a torn write, and hand the old records to the id's
  // next owner.
  if durable > 0 { @seal() }
}

pub fn SharedLog.status(self, tenant: TenantId) -> Status {
  Status {
    checkpoint: @segments.catalog.checkpoint(tenant),
    durable: @segments.catalog.durable(tenant),
    appended: @backlog.end(tenant),
  }
}

// Says how much room the log takes, and who's responsible.
pub fn SharedLog.usage(self) -> Usage uses nothing {
  holders = @backlog.tenants().filter(tenant => @holding(tenant) > 0).sorted()
  Usage {
    on_disk: @segments.bytes_on_disk(),
    waiting: @backlog.size,
    tenants: holders.map(tenant => Holding {
      tenant,
      bytes: @holding(tenant),
      segments: @segments.catalog.segments_of(tenant),
    }),
  }
}

fn SharedLog.holding(self, tenant: TenantId) -> Int {
  @backlog.end(tenant) - @segments.catalog.checkpoint(tenant)
}

// Whether there's anything for `flush` to write.
pub fn SharedLog.has_waiting(self) -> Bool {
  claim result == not @is_drained()

  not (@backlog.is_empty() and @checkpoints.is_empty())
}

// No tenant has a record or a checkpoint that's only in memory.
spec fn SharedLog.is_drained(self) -> Bool {
  every tenant: TenantId {
    @backlog.waiting(tenant).size == 0 and not @checkpoints.has(tenant)
  }
}

// Writes one batch, and returns an Ack for each tenant that has records in it.
pub fn SharedLog.flush(edit self) -> List<Ack> fails NeedsReopening | storage.Error
    uses Storage, Random {
  // Nothing is acknowledged before the disk has synced it.
  claim if succeeds { result.is_empty() or last Storage.sync returned :done }

  @check_usable()
  var acks = List<Ack>()
  @begin_batch()
  @backlog.take_batch(@options.batch_size, (tenant, position, bytes) => {
    invariant @frame.size >= frames.head_size + acks.size

    entries.put(edit @frame, Entry { action: :add, tenant, position, bytes })
    acks.push(Ack { tenant, durable: position + bytes.size })
  })

  @commit()
  acks
}

// Visits the tenant's durable records that come after the LSN `after`, in order. Pass the last LSN
// that its own saved state includes, or 0 if it has none. If this fails partway, the records that
// were visited are still right.
pub fn SharedLog.recover<E>(self, tenant: TenantId, after: Lsn, visit: fn(Lsn, [u8]) fails E)
    fails E | OutOfRange | Damaged | NeedsReopening | storage.Error uses Storage {
  claim if succeeds {
    @segments.catalog.checkpoint(tenant) <= after <= @segments.catalog.durable(tenant)
  }

  // It reads only segments that are home to some of the bytes that were asked for.
  claim before Storage.read(segment, _, _) {
    @segments.catalog.ledgers.get(tenant) is some(own)
      and any span in own.spans { span.segment == segment and span.end > after }
  } except [visit]

  @check_usable()

  // Below this range, the tenant would silently miss records. Above it, LSNs would be used twice.
  Status { checkpoint, durable, .. } = @status(tenant)
  if not (checkpoint <= after <= durable) {
    fail OutOfRange { tenant, lsn: after, low: checkpoint, high: durable }
  }

  ledger = @segments.catalog.ledgers.get(tenant) else return
  var cursor = Cursor.new(tenant)
  for span in ledger.spans { cursor.each_record(@segments, span, after, visit) }
}

// Frees disk space. It writes any waiting checkpoints, deals with each tenant that keeps an old
// segment alive, and deletes the segments that nobody needs. It then makes room if use is high, and
// asks those who are near their quotas to checkpoint. `checkpoint_cost` says how many bytes a
// tenant's checkpoint would write now, or none if it can't take one, so that it has to be copied.
pub fn SharedLog.reclaim(edit self, checkpoint_cost: fn(TenantId) -> Size?) -> Reclaimed
    fails NeedsReopening | storage.Error uses Storage, Random {
  @check_usable()
  @segments.measure()
  first_open = @segments.open.id

  // The disk may be full, so what can go is deleted before the checkpoints and before the copies.
  var progress = Progress {}
  @free_space(edit progress)

  // The checkpoints go first, so that nothing they cover is copied or asked for.
  @begin_batch()
  @commit()
  @free_space(edit progress)

  @free_old_segments(checkpoint_cost, edit progress)
  if @is_use_high() {
    @make_room(first_open, edit progress)
    progress.asked = @still_due(progress.asked) + @space_requests()
  }

  Reclaimed {
    segments_deleted: progress.segments_deleted,
    bytes_copied: progress.bytes_copied,
    requests: requests.one_each(progress.asked + @quota_requests()),
    not_deleted: progress.failures
      .map((segment, error) => FailedDeletion { segment, reason: error.message })
      .sorted_by(failure => failure.segment),
  }
}

// Writes all that's waiting, and seals it, so that its loss would be reported. Calling it is
// optional, but without it, a lost end or a damaged last batch looks like a write that a crash cut
// short.
pub fn SharedLog.close(take self) fails NeedsReopening | storage.Error uses Storage, Random {
  claim if succeeds { SharedLog.drain returned _ }
  claim if succeeds {
    after SharedLog.drain returned _ { Segments.seal returned _ }
  }

  @check_usable()
  @drain()
  @segments.seal()
}
