// Runs the log beside plain lists of each tenant's records, while the disk fails, decays and loses
// power. It finds each record by searching the disk, and so owes nothing to the log's catalog.

import random
import tenantlog {
  CheckpointRequest, Damaged, Full, Holding, Options, OverQuota, Reclaimed, SharedLog, Status,
}
import ../format/frames
import ../format/preambles { Preamble }
import ../simulated_disk { SimulatedDisk, Usage }
import ../storage { Storage }

// The helpers go by this line to know the fake. Each test provides one with a seed of its own.
with Storage = SimulatedDisk.new()

const tenant_count = 4
const ample = 1 << 20  // No run comes near this limit.

// A run starts with the first, and may choose another whenever it opens the log.
const settings = [
  Options { batch_size: 60, segment_size: 150, max_age: 100 },
  Options { batch_size: 0, segment_size: 0, max_age: 1 },
  Options { batch_size: 400, segment_size: 60, max_age: 300 },
  Options { batch_size: 25, segment_size: 600, max_age: 30 },
  Options { batch_size: 60, segment_size: 150, max_age: 100, quota: 400 },
  Options { batch_size: 60, segment_size: 150, max_age: 100, disk_limit: ample },
  Options { batch_size: 400, segment_size: 300, max_age: 200, disk_limit: 1500, quota: 600 },
  Options { batch_size: 100, segment_size: 100, max_age: 5000, disk_limit: 602 },
]

// The smallest record is empty but for its name. From 128 bytes, its length prefix takes two.
const record_sizes = [0, 7, 13, 23, 37, 55, 77, 103, 127, 128, 300]

type Tenant = Int where 0 <= it < tenant_count
type Few = Int where 0 <= it < 8
type Setting = Int where 0 <= it < settings.size
type SizeChoice = Int where 0 <= it < record_sizes.size

type Step =
  | append(Tenant, SizeChoice)
  | set_quota(Tenant, Few)
  | remove(Tenant)
  | flush
  // It leaves that many of the acknowledged records, and then that many bytes of one more.
  | checkpoint(Tenant, Few, Few)
  | reclaim(Few)          // The number sets the cost of a checkpoint.
  | answer_requests(Few)  // The disk works, and it reclaims at that cost until use isn't high.
  | fail_after(Few)
  | refuse_deletions(u8)  // Each bit says whether one of the eight oldest segments is stuck.
  | restart(Setting)
  | cut_power
  | close(Setting)
  | damage(Spot, Few)        // A bit flips, and stays so for a recovery and a reclaim at that cost.
  | damage_closed_log(Spot)  // A bit flips between closing the log and opening it.

// This picks a byte, out of whatever is on the disk.
data Spot { segment: u8, at: u16 }

fn Spot.place(self) -> (Size, Size) {
  segments = Storage.segments()
  segment = segments[Int(@segment) % segments.size]
  (segment, Int(@at) % Storage.size(segment))
}

// Flips the bit back, unless the log has deleted it or cut it off.
fn repair(segment: Size, at: Size) {
  if Storage.segments().has(segment) and at < Storage.size(segment) { Storage.damage(segment, at) }
}

type Steps = List<Step> where it.size <= 60

// Once it's durable, `origin` is the segment that it was first written to, and `home` is the newest
// that has had it.
data Record { lsn: Int, text: Text, origin: Size = 0, home: Size = 0 }

fn Record.size(self) -> Int {
  @text.size + if @text.size < 128 { 1 } else { 2 }
}

data Database {
  records: List<Record> = [],
  acked: Int = 0,
  saved: Int = 0,     // The tenant's own state includes the records up to here.
  noted: Int = 0,     // The latest checkpoint that the log knows of.
  released: Int = 0,  // The latest that it has written.
  copied: Int = 0,    // The bytes that have been copied since then.
  quota: Size? = none,
}

fn Database.appended(self) -> Int { @records.last()?.lsn else 0 }

fn Database.durable_after(self, lsn: Int) -> List<Record> {
  @records.filter(record => lsn < record.lsn <= @acked)
}

fn Database.live_records(self) -> List<Record> { @durable_after(@released) }

fn Database.live(self) -> Int { @acked - @released }

fn Database.holding(self) -> Int { @appended() - @released }

fn Database.unreleased_size(self, record: Record) -> Int {
  min(record.size(), record.lsn - @released)
}

fn Database.write_checkpoint(edit self) {
  if @noted > @released { (@released, @copied) = (@noted, 0) }
}

// Finds the records that were just written or copied, and returns how many bytes were copied.
fn Database.locate(edit self, damaged: Size? = none) -> Int {
  var moved = 0
  for at, record in copy @records {
    if not (@released < record.lsn <= @acked) { continue }

    homes = Storage.segments().filter(id => {
      id >= record.home
        and (Storage.contains(id, record.text) or (id == record.home and id == damaged))
    })

    expect not homes.is_empty()
    @records[at].home = homes[homes.size - 1]
    if record.origin == 0 {
      expect homes.size == 1
      @records[at].origin = homes[0]
    } else if @records[at].home != record.home {
      moved += record.size()
    }
  }

  @copied += moved
  moved
}

fn newest_segment() -> Size { Storage.segments().max() else panic("a log has a segment") }

fn has_batches(segment: Size) -> Bool {
  bytes = Storage.read(segment, 0, Storage.size(segment))
  preamble = Preamble.decode(bytes) else panic("it has a preamble")
  frames.scan(segment, bytes, preamble).frames.size > 1
}

data Read { bytes: List<u8>, on_disk: Int }

// Stands between the log and the disk, and notes what's there in the middle of a call.
type Watcher {
  segment_size: Size,
  miscounts: Map<Size, Int> = Map(),  // how far the log's count of each segment has to be off
  sizes: Map<Size, Int> = Map(),      // what each closed segment counts as
  reads: List<Read> = [],
  has_batches: Bool = false,  // whether the newest segment has any
  before_append: Int = 0,     // the bytes that counted just before the latest append
  before_roll: Int = 0,       // and just before a segment was last closed
}

fn Watcher.bytes_counted(self) -> Int { Storage.bytes_used() + @miscounts.values().sum() }

fn Watcher.last_read_of(self, record: Record) -> Int {
  @reads.find_last_where(one => one.bytes.contains(record.text)) else panic("a copy was never read")
}

Watcher is Storage {
  forward lock, unlock, list, sync, truncate, save_seal, load_seal

  fn read(edit self, segment: Size, at: Size, size: Size) -> List<u8> fails storage.Error {
    bytes = Storage.read(segment, at, size)
    @reads.push(Read { bytes, on_disk: @bytes_counted() })
    bytes
  }

  fn create(edit self, segment: Size, bytes: [u8]) -> Storage.create {
    (@has_batches, @before_roll) = (false, @before_append)
    Storage.create(segment, bytes)
  }

  fn append(edit self, segment: Size, at: Size, bytes: [u8]) fails storage.Error {
    if bytes != frames.end_mark.bytes { @has_batches = true }
    @before_append = @bytes_counted()
    @sizes[segment] = at + bytes.size
    Storage.append(segment, at, bytes)
  }

  fn size(edit self, segment: Size) -> Size fails storage.Error {
    size = Storage.size(segment) catch error {
      @miscounts[segment] = @segment_size - Storage.size(segment)  // Only one call fails.
      @sizes[segment] = @segment_size
      fail error
    }

    @miscounts[segment] = 0
    @sizes[segment] = size
    size
  }

  fn remove(edit self, segment: Size) -> Storage.remove {
    before = Storage.bytes_used()
    answer = Storage.remove(segment)
    edit miscount = @miscounts.get_or_insert(segment, 0)
    miscount = if answer is :done { 0 } else { miscount + before - Storage.bytes_used() }
    answer
  }
}

unique type World {
  log: SharedLog,
  watcher: Watcher = Watcher { segment_size: settings[0].segment_size },
  options: Options = settings[0],
  databases: List<Database> = List.filled(tenant_count, Database {}),
  removed_records: List<Record> = [],  // They still count toward the segments' ages.
  leaving: Tenant? = none,             // the tenant whose removal has just failed
  records_made: Int = 0,
  bytes_copied: Int = 0,
  requests: Int = 0,
  segments_deleted: Int = 0,
  // What the last reclaim reported. A deletion that failed may have been done all the same.
  not_deleted: List<Size> = [],
  last_requests: List<CheckpointRequest> = [],
}

fn World.new() -> World { World { log: tenantlog.open(settings[0]) } }

fn World.run(edit self, steps: [Step]) {
  for step in steps {
    could_fail = Storage.is_failure_ahead()
    @take_step(step) catch storage.Error(_) {
      expect could_fail
      if @records_made % 2 == 0 { Storage.cut_power() }
      @restart(is_in_doubt: true)
    }

    for tenant, database in @databases {
      expect @log.status(u32(tenant)) == Status {
        checkpoint: database.released,
        durable: database.acked,
        appended: database.appended(),
      }
    }

    expect @log.has_waiting() == @has_waiting()
    expect @log.usage() == @usage()
  }
}

fn World.usage(self) -> tenantlog.Usage {
  var tenants = List<Holding>()
  for tenant, database in @databases {
    if database.holding() == 0 { continue }
    segments = Set.of(database.live_records().map(record => record.home)).keys().sorted()
    tenants.push(Holding { tenant: u32(tenant), bytes: database.holding(), segments })
  }

  tenantlog.Usage { on_disk: @watcher.bytes_counted(), waiting: @bytes_waiting(), tenants }
}

fn World.bytes_waiting(self) -> Int {
  @databases.sum(database => database.appended() - database.acked)
}

fn World.has_waiting(self) -> Bool {
  @databases.any(
    database => database.appended() > database.acked or database.noted > database.released
  )
}

fn World.take_step(edit self, step: Step) {
  match step {
    :append(tenant, choice) => @append(tenant, record_sizes[choice])
    :set_quota(tenant, choice) => {
      @databases[tenant].quota = choice * 67
      @log.set_quota(u32(tenant), choice * 67)
    }
    :remove(tenant) => @remove(tenant)
    :flush => @flush()
    :checkpoint(tenant, left, short) => {
      edit database = @databases[tenant]
      acked = database.durable_after(0)
      record = acked.get(acked.size - 1 - left) else return
      lsn = max(record.lsn - short, 0)
      database.saved = max(database.saved, lsn)
      database.noted = max(database.noted, lsn)
      @log.checkpoint(u32(tenant), lsn)
    }
    :reclaim(cost) => @reclaim(checkpoint_cost(cost))
    :answer_requests(cost) => @answer_requests(checkpoint_cost(cost))
    :fail_after(calls) => Storage.fail_after(calls)
    :refuse_deletions(bits) => {
      Storage.undeletable = Set()
      for at, id in Storage.segments().first_items(8) {
        if ((bits >> at) & 1) == 1 { Storage.undeletable.add(id) }
      }
    }
    :restart(setting) => {
      @options = settings[setting]
      Storage.kill_program()
      @restart()
    }
    :cut_power => {
      Storage.cut_power()
      @restart()
    }
    :close(setting) => {
      @close()
      @options = settings[setting]
      Storage.cut_power()
      @restart()
    }
    :damage(spot, cost) => {
      Storage.fail_after(none)
      (segment, at) = spot.place()
      Storage.damage(segment, at)
      @check_recovery(damaged: segment)
      @reclaim(checkpoint_cost(cost), damaged: segment)
      repair(segment, at)
      @check_recovery()
    }
    :damage_closed_log(spot) => @damage_closed_log(spot)
  }
}

fn World.append(edit self, tenant: Tenant, size: Size) {
  // No record's text is part of another's, even with a bit flipped, so it can be searched for.
  @records_made += 1
  var record = Record { lsn: 0, text: "<{@records_made}.{@records_made}>".pad_end(size, '-') }
  holding = @databases[tenant].holding()
  if @databases[tenant].quota is some(quota) and holding + record.size() > quota {
    _ = @log.append(u32(tenant), record.text) catch OverQuota(refusal) {
      expect refusal == OverQuota { tenant: u32(tenant), holding, quota }
      return
    }

    panic("an append passed its quota")
  } else if @options.disk_limit is some(limit)
      and @watcher.bytes_counted() + @bytes_waiting() + record.size() > limit {
    expect @log.append(u32(tenant), record.text) fails Full {}
  } else {
    record.lsn = @log.append(u32(tenant), record.text)
    expect record.lsn == @databases[tenant].appended() + record.size()
    @databases[tenant].records.push(record)
  }
}

fn World.remove(edit self, tenant: Tenant) {
  (calls, segments) = (Storage.usage.calls, Storage.segments())
  @databases[tenant].noted = @databases[tenant].released
  @leaving = tenant
  with Storage = edit @watcher { @log.remove(u32(tenant)) }
  @leaving = none

  if @databases[tenant].acked == 0 {
    expect Storage.usage.calls == calls
  } else {
    for edit database in @databases { database.write_checkpoint() }
  }

  expect Set.of(Storage.segments()).has_all(Set.of(segments))
  @forget(tenant)
}

fn World.forget(edit self, tenant: Tenant) {
  @removed_records += @databases[tenant].durable_after(0)
  @databases[tenant] = Database { quota: @options.quota }
}

fn checkpoint_cost(choice: Few) -> Size? {
  if choice == 7 { none } else { choice * 40 }
}

// Closing uses the log up, so one on another disk stands in until the next restart.
fn World.close(edit self) {
  stand_in = with Storage = SimulatedDisk.new() { tenantlog.open() }
  replace(edit @log, stand_in).close()
  for edit database in @databases {
    database.acked = database.appended()
    database.write_checkpoint()
    expect database.locate() == 0
  }
}

fn World.damage_closed_log(edit self, spot: Spot) {
  Storage.fail_after(none)
  @close()
  (segment, at) = spot.place()
  Storage.damage(segment, at)
  {
    @log = tenantlog.open(@options)
    @check_recovery(damaged: segment)
  } catch Damaged(damage) {
    expect damage.segment == segment and segment == newest_segment()
  }

  repair(segment, at)
  Storage.kill_program()
  @restart()
}

fn World.flush(edit self) {
  had_records = @databases.any(database => database.appended() > database.acked)
  acks = with Storage = edit @watcher { @log.flush() }
  for edit database in @databases { database.write_checkpoint() }

  var batch = List<Record>()
  for ack in acks {
    edit database = @databases[ack.tenant]
    written = database.records.filter(record => database.acked < record.lsn <= ack.durable)
    expect written.last()?.lsn == ack.durable
    batch.append(written)
    database.acked = ack.durable
    expect database.locate() == 0
  }

  expect batch.is_empty() == not had_records
  expect batch.size == 1 or batch.sum(record => record.size()) <= @options.batch_size
}

fn World.is_old(self, segment: Size) -> Bool {
  logged_after = @databases.sum(database => size_after(segment, database.records))
  logged_after + size_after(segment, @removed_records) >= @options.max_age
}

fn size_after(segment: Size, records: [Record]) -> Int {
  records.sum(record => if record.origin > segment { record.size() } else { 0 })
}

// Returns the tenant's records that keep old segments alive.
fn World.pinning(self, database: Database) -> List<Record> {
  database.live_records().filter(record => @is_old(record.home))
}

// Each tenant's checkpoint costs a little more than the last one's.
fn World.reclaim(edit self, cost: Size?, damaged: Size? = none) {
  could_fail = Storage.is_failure_ahead()
  before = Set.of(Storage.segments() + @not_deleted).keys().sorted()
  first_open = newest_segment()
  @watcher.reads.clear()
  reclaimed = with Storage = edit @watcher { @log.reclaim(tenant => (try cost) + tenant) }
  has_failed = could_fail and not Storage.is_failure_ahead()

  for edit database in @databases { database.write_checkpoint() }
  earlier = copy @databases
  var bytes_copied = 0
  for edit database in @databases { bytes_copied += database.locate(damaged) }

  var requests = if @options.disk_limit is none or @options.disk_limit == ample {
    @check_old_segments(earlier, cost, reclaimed, has_failed, damaged)
  } else if reclaimed.requests.any(request => request.reason is :unreadable(_)) {
    // The disk doesn't show which step a failed read was for, so the copies can't be predicted.
    expect has_failed or damaged is not none
    reclaimed.requests.filter(request => request.reason is :unreadable(_) | :cheaper)
  } else {
    @check_copies(earlier, cost, first_open)
  }

  @check_open_segment(first_open)
  requests += @space_requests()
  for tenant, database in @databases {
    if database.quota is some(quota) and 4 * database.live() > 3 * quota {
      requests.push(CheckpointRequest {
        tenant: u32(tenant),
        through: database.acked,
        reason: :quota,
      })
    }
  }

  check_requests(reclaimed.requests, requests)
  expect reclaimed.bytes_copied == bytes_copied

  // What's kept is the open segment, and the homes of the records that aren't released.
  newest = newest_segment()
  @not_deleted = reclaimed.not_deleted.map(failure => failure.segment)
  kept = Storage.segments().filter(id => not @not_deleted.has(id))
  expect Set.of(kept) == Set.of(@homes() + [newest])
  expect reclaimed.segments_deleted
    == before.size + newest - before[before.size - 1] - kept.size - @not_deleted.size

  // Any other is listed once, in order, and only if the disk wouldn't delete it.
  expect @not_deleted == Set.of(@not_deleted).keys().sorted()
  expect @not_deleted.count(id => not Storage.undeletable.has(id)) <= if has_failed { 1 } else { 0 }

  @bytes_copied += reclaimed.bytes_copied
  @requests += reclaimed.requests.size
  @last_requests = reclaimed.requests
  @segments_deleted += reclaimed.segments_deleted
}

// Checks what was copied when use couldn't be high, and returns the requests about old segments.
fn World.check_old_segments(
  self,
  earlier: [Database],
  cost: Size?,
  reclaimed: Reclaimed,
  has_failed: Bool,
  damaged: Size?,
) -> List<CheckpointRequest> {
  var requests = List<CheckpointRequest>()
  for tenant, database in earlier {
    pinning = @pinning(database)
    moved = @databases[tenant].copied - database.copied
    last = pinning.last() else {
      expect moved == 0
      continue
    }

    asked = CheckpointRequest { tenant: u32(tenant), through: last.lsn, reason: :cheaper }
    given = reclaimed.requests.first_where(request => request.tenant == tenant)?.reason

    // A copy costs its whole size. But the log can't know that of a record that it couldn't read,
    // if a checkpoint splits it.
    unread = if given is some(:unreadable(_)) { @pinning(@databases[tenant]) } else { [] }
    copying = database.copied + pinning.sum(record => {
      if unread.has(record) { database.unreleased_size(record) } else { record.size() }
    })

    if cost is some(base) and base + tenant < copying {
      expect moved == 0
      requests.push(asked)
    } else if given is some(:unreadable(why)) {
      // One fault leaves one old segment in use, and the checkpoint is to free just that.
      left = @pinning(@databases[tenant])
      stuck = left.last() else panic("a checkpoint was asked for that frees nothing")
      expect left.all(record => record.home == stuck.home) and (has_failed or stuck.home == damaged)
      expect moved == pinning.sum(record => record.size()) - left.sum(record => record.size())
      requests.push(CheckpointRequest { ..asked, through: stuck.lsn, reason: :unreadable(why) })
    } else {
      expect moved == pinning.sum(record => record.size())
        and @pinning(@databases[tenant]).is_empty()
    }
  }

  requests
}

fn World.is_high(self, on_disk: Int) -> Bool {
  @options.disk_limit is some(limit) and 4 * (on_disk + @bytes_waiting()) > 3 * limit
}

// A record that `reclaim`'s usual work left where it was.
data Leftover { record: Record, live: Int, has_moved: Bool }

// The same when use could be high, and every record could be read.
fn World.check_copies(
  self,
  earlier: [Database],
  cost: Size?,
  first_open: Size,
) -> List<CheckpointRequest> {
  var requests = List<CheckpointRequest>(), leftovers = List<Leftover>()
  for tenant, database in earlier {
    pinning = @pinning(database)
    is_asked =
      cost is some(base) and base + tenant < database.copied + pinning.sum(record => record.size())
    if is_asked and @pinning(@databases[tenant]).last() is some(last) {
      requests.push(CheckpointRequest { tenant: u32(tenant), through: last.lsn, reason: :cheaper })
    }

    for record in database.live_records() {
      has_moved = not @databases[tenant].records.has(record)
      if not is_asked and pinning.has(record) {
        expect has_moved
      } else {
        leftovers.push(Leftover { record, live: database.unreleased_size(record), has_moved })
      }
    }
  }

  @check_emptying(leftovers, first_open)
  requests
}

// Segments are emptied in order, each while use is high, and one is left only if it no longer is.
fn World.check_emptying(self, leftovers: [Leftover], first_open: Size) {
  var has_stopped = false, last_read = -1
  groups = leftovers.group_by(left => left.record.home).values()
  for group in groups.sorted_by(group => (group.sum(left => left.live), group[0].record.home)) {
    segment = group[0].record.home
    expect group.all(left => left.has_moved == group[0].has_moved)
    if segment >= first_open or 2 * group.sum(left => left.live) > @watcher.sizes[segment] {
      expect not group[0].has_moved
    } else if group[0].has_moved {
      first_read = group.map(left => @watcher.last_read_of(left.record)).min()
        else panic("a group has a record")
      expect not has_stopped and first_read > last_read
      expect @is_high(@watcher.reads[first_read].on_disk)
      last_read = first_read
    } else {
      expect not @is_high(@watcher.bytes_counted())
      has_stopped = true
    }
  }
}

fn World.check_open_segment(self, first_open: Size) {
  newest = newest_segment()
  if @watcher.has_batches {
    expect @homes().has(newest) or not @is_high(@watcher.bytes_counted())
  } else if newest != first_open {
    expect @is_high(@watcher.before_roll) and not @homes().has(newest - 1)
  }
}

fn World.homes(self) -> List<Size> {
  @databases.flat_map(database => database.live_records()).map(record => record.home)
}

fn World.space_requests(self) -> List<CheckpointRequest> {
  var requests = List<CheckpointRequest>(), left = @watcher.bytes_counted()
  tenants = List.filled_by(tenant_count, tenant => tenant)
  for tenant in tenants.sorted_by(tenant => -@databases[tenant].live()) {
    database = @databases[tenant]
    if database.live() == 0 or not @is_high(left) { break }
    requests.push(CheckpointRequest {
      tenant: u32(tenant),
      through: database.acked,
      reason: :space,
    })

    left -= database.live()
  }

  requests
}

// Each round that leaves use high frees at least one tenant of all its live bytes.
fn World.answer_requests(edit self, cost: Size?) {
  Storage.fail_after(none)
  Storage.undeletable = Set()
  for _ in 0..=tenant_count {
    @reclaim(cost)
    if not @is_high(Storage.bytes_used()) { return }

    for request in @last_requests {
      edit database = @databases[request.tenant]
      database.saved = max(database.saved, request.through)
      database.noted = request.through
      @log.checkpoint(request.tenant, request.through)
    }
  }

  expect Storage.segments().size == 1 and not has_batches(newest_segment())
}

// A tenant gets one request for all that's due from it.
fn check_requests(given: [CheckpointRequest], due: [CheckpointRequest]) {
  expect given.map(request => request.tenant).sorted()
    == Set.of(due.map(request => request.tenant)).keys().sorted()
  for request in given {
    own = due.filter(other => other.tenant == request.tenant)
    reasons = own.map(other => other.reason)
    first = reasons.first_where(reason => reason is :unreadable(_))
      else reasons.first_where(reason => reason is :quota)
      else reasons.first_where(reason => reason is :space)
      else reasons.first()
    expect request.reason == first and request.through == own.map(other => other.through).max()
  }
}

fn World.open(edit self) {
  @watcher = Watcher { segment_size: @options.segment_size }
  with Storage = edit @watcher { @log = tenantlog.open(@options) }
}

// If a write has just failed, what it held may survive, but a record only with all those before it.
fn World.restart(edit self, is_in_doubt: Bool = false) {
  @open() catch storage.Error(_) {
    Storage.cut_power()
    @open()
  }

  Storage.fail_after(none)
  @watcher.has_batches = has_batches(newest_segment())
  @not_deleted.clear()
  if @leaving.take() is some(tenant) and @log.status(u32(tenant)).durable == 0 { @forget(tenant) }
  for tenant, edit database in @databases {
    Status { checkpoint, durable, .. } = @log.status(u32(tenant))
    expect durable == database.acked or (is_in_doubt and durable > database.acked)
    expect durable == 0 or database.records.any(record => record.lsn == durable)
    expect checkpoint == database.released or (is_in_doubt and checkpoint == database.noted)
    database.records.retain(record => record.lsn <= durable)
    database.acked = durable
    database.noted = checkpoint
    database.quota = @options.quota
    database.write_checkpoint()
    _ = database.locate()
  }

  @check_recovery()
}

// Damage may stop a tenant that has records in that segment, but only after all its earlier ones.
fn World.check_recovery(self, damaged: Size? = none) {
  for tenant, database in @databases {
    unsaved = database.durable_after(database.saved)
    expected = unsaved.map(record => (record.lsn, record.text))
    var records = List<(Int, Text)>()
    Storage.usage = Usage {}
    @log.recover(u32(tenant), database.saved, (lsn, bytes) => {
      records.push((lsn, bytes.utf8_lossy()))
    }) catch Damaged(damage) {
      expect damage.segment == damaged and records == expected.first_items(records.size)
      expect unsaved.get(records.size)?.home == damaged
      continue
    }

    expect records == expected
    expect Storage.usage.segments_read == Set.of(unsaved.map(record => record.home))
  }
}

// With the faults over, everything can be flushed, and no segment is kept for nothing.
fn World.finish(edit self) {
  Storage.fail_after(none)
  Storage.undeletable = Set()
  while @has_waiting() { @flush() }
  for tenant, edit database in @databases {
    database.noted = database.saved
    @log.checkpoint(u32(tenant), database.saved)
  }

  @reclaim(none)
  @check_recovery()
  Storage.cut_power()
  @restart()
}

fn any_spot(edit rng: random.Rng) -> Spot {
  Spot { segment: u8(rng.below(1 << 8)), at: u16(rng.below(1 << 16)) }
}

// Tenant 0 is busy and checkpoints often. The others write now and then, and seldom checkpoint.
fn workload(seed: u64, size: Size, has_faults: Bool) -> List<Step> {
  var rng = random.new(seed)
  List.filled_by(size, _ => match rng.below(if has_faults { 39 } else { 29 }) {
    0..=8 => Step.append(0, rng.below(record_sizes.size))
    9..=11 => :append(rng.between(1, tenant_count - 1), rng.below(4))
    12 => :append(rng.between(1, tenant_count - 1), rng.below(record_sizes.size))
    13..=20 => :flush
    21..=23 => :checkpoint(0, rng.below(2), 0)
    24 => :checkpoint(rng.below(tenant_count), rng.below(3), rng.below(8))
    25..=28 => :reclaim(rng.below(8))
    29 => :fail_after(rng.below(8))
    30 => :restart(rng.below(settings.size))
    31 => :close(rng.below(settings.size))
    32 => :damage(any_spot(edit rng), rng.below(8))
    33 => :damage_closed_log(any_spot(edit rng))
    34 => :refuse_deletions(u8(rng.below(1 << 8)))
    35 => :set_quota(rng.below(tenant_count), rng.below(8))
    36 => :answer_requests(rng.below(8))
    37 => :remove(rng.below(tenant_count))
    else => :cut_power
  })
}

test "the log agrees with plain lists, whatever is done to it" (steps: Steps, seed: u64) {
  with Storage = SimulatedDisk.new(seed) {
    var world = World.new()
    world.run(steps)
    world.finish()
  }
}

test "and through a long run with faults" (seed: u64) {
  set_time_limit(120s)
  with Storage = SimulatedDisk.new(seed) {
    var world = World.new()
    world.run(workload(seed, 400, true))
    world.finish()
  }
}

test "and when any one call to the disk fails, in a run that copies, asks, deletes and removes" {
  set_time_limit(120s)
  start: List<Step> = each([], [:restart(6)], [:restart(7)])  // The last two have tight limits.
  turnover: List<Step> = [:checkpoint(3, 0, 0), :remove(2), :append(2, 0), :flush, :reclaim(7)]
  steps =
    start + workload(1, 150, false) + turnover + [:append(1, 0), :checkpoint(0, 0, 0), :close(0)]
  calls = with Storage = SimulatedDisk.new() {
    var world = World.new()
    world.run(steps)
    expect world.bytes_copied > 0 and world.requests > 0 and world.segments_deleted > 0
    Storage.usage.calls
  }

  for call in 0..calls {
    for seed in 0..4 {
      with Storage = SimulatedDisk.new(u64(seed)) {
        var world = World.new()
        world.records_made = seed  // This decides whether the power fails too.
        Storage.fail_after(call)
        world.run(steps)
        world.finish()
      }
    }
  }
}
