// The records that are waiting to be written, and how each batch is divided among their tenants.
//
// Tenants with records wait in one line. A batch first takes one record from each, in the line's
// order, and only then gives out the room that's left. Those whose record didn't fit move up, ahead
// of everyone who was served.

import leb128
import ../format/fields { Reader, TenantId, put_bytes }
import ./ledger { Lsn }

// A buffer that has held no more than this keeps its spare room, to be reused.
const max_kept = 32 << 10

// The waiting records are `buffer[taken..]`, already encoded. `end` is the last one's LSN.
type Queue { buffer: List<u8> = [], taken: Size = 0, end: Lsn = 0 }
  claim @taken < @buffer.size or (@taken == 0 and @buffer.size == 0)

pub type Backlog {
  queues: Map<TenantId, Queue> = Map(),
  line: List<TenantId> = [],
  pub readonly size: Int = 0,  // the bytes that are waiting, in all the queues
}
  // Nobody who has records waiting is missing from the line.
  claim every tenant, queue in @queues { queue.buffer.size == 0 or @line.has(tenant) }
  // Nobody else is in it, and nobody holds two places.
  claim every tenant in @line { @queues.get(tenant) is some(queue) and queue.buffer.size > 0 }
  claim every tenant: TenantId { @line.count_of(tenant) <= 1 }
  claim @size == @queues.values().sum(queue => queue.buffer.size - queue.taken)

// The tenant's waiting records, as they'll be written.
pub spec fn Backlog.waiting(self, tenant: TenantId) -> [u8] {
  if @queues.get(tenant) is some(queue) { queue.buffer[queue.taken..] } else { [] }
}

// Whether the tenant stands ahead of that place in the line.
spec fn is_ahead(line: [TenantId], tenant: TenantId, place: Int) -> Bool {
  any earlier, other in line { earlier < place and other == tenant }
}

// A tenant's part of a batch, which is the first `size` of its waiting bytes.
data Share { tenant: TenantId, size: Size }

data Plan { shares: List<Share>, left_out: List<TenantId> }

// A request to grow the share at that index to `size`, by one record.
data Bid { size: Size, index: Size }

pub fn Backlog.new() -> Backlog { Backlog {} }

// Says where a tenant's stream ended before the log was opened.
pub fn Backlog.resume(edit self, tenant: TenantId, end: Lsn) {
  require @line.is_empty()

  @queues[tenant] = Queue { end }
}

pub fn Backlog.is_empty(self) -> Bool {
  claim result == every tenant: TenantId { @waiting(tenant).size == 0 }

  @line.is_empty()
}

// Returns the LSN of the tenant's latest record, whether or not it's still waiting.
pub fn Backlog.end(self, tenant: TenantId) -> Lsn { @queues.get(tenant)?.end else 0 }

// Returns every tenant that has appended a record, and hasn't been removed since.
pub fn Backlog.tenants(self) -> List<TenantId> { @queues.keys() }

pub fn Backlog.push(edit self, tenant: TenantId, record: [u8]) -> Lsn {
  // Nobody pushes in.
  claim @line == old @line or @line == old @line + [tenant]

  // The record goes after its tenant's earlier ones, and into nobody else's queue.
  spec encoded = leb128.encoding(record.size) + record

  claim @waiting(tenant) == (old self).waiting(tenant) + encoded
  claim @size == old @size + encoded.size
  claim result == @end(tenant) and result == (old self).end(tenant) + encoded.size
  claim every other: TenantId {
    other == tenant
      or (@waiting(other) == (old self).waiting(other) and @end(other) == (old self).end(other))
  }

  edit queue = @queues.get_or_insert_by(tenant, () => Queue {})
  before = queue.buffer.size
  if before == 0 { @line.push(tenant) }
  put_bytes(edit queue.buffer, record)
  @size += queue.buffer.size - before
  queue.end += queue.buffer.size - before
  queue.end
}

// Drops the tenant's waiting records, and starts its stream again from 0.
pub fn Backlog.remove(edit self, tenant: TenantId) {
  claim @waiting(tenant).size == 0 and @end(tenant) == 0
  claim (old self).loses_only(tenant, self)

  queue = @queues.swap_remove(tenant) else return
  @size -= queue.size()
  if not queue.buffer.is_empty() { @line.retain(other => other != tenant) }
}

// Whether every other tenant has the same records in `later`, and the same order in its line.
pub spec fn Backlog.loses_only(self, tenant: TenantId, later: Backlog) -> Bool {
  later.line == @line.filter(other => other != tenant) and every other: TenantId {
    other == tenant or (later.waiting(other) == @waiting(other) and later.end(other) == @end(other))
  }
}

// Removes a batch of at most `limit` bytes, or of one record that's larger. It passes each tenant's
// part to `write`, with the position in its stream where that starts.
pub fn Backlog.take_batch(edit self, limit: Size, write: fn(TenantId, Lsn, [u8])) {
  // Each waiting tenant is served or moves up, so the one at place n waits for n batches at most.
  claim every place, tenant in old @line {
    @waiting(tenant).size < (old self).waiting(tenant).size or is_ahead(@line, tenant, place)
  }

  // The bytes that leave a tenant's queue are its first, and they're written once, as its own and
  // at their place in its stream.
  claim every hand_over(tenant, position, bytes, _) returned _ {
    (old self).waiting(tenant) == bytes + @waiting(tenant)
      and position == (old self).end(tenant) - (old self).waiting(tenant).size
  }

  claim before hand_over(tenant, _, bytes, _) { bytes.size > 0 and not hand_over(tenant) called }
  claim every tenant: TenantId {
    @end(tenant) == (old self).end(tenant)
      and (hand_over(tenant) called or @waiting(tenant) == (old self).waiting(tenant))
  }

  Plan { shares, left_out } = @plan(limit)
  var unfinished = List<Share>()
  for done, share in shares {
    invariant @size == @queues.values().sum(queue => queue.buffer.size - queue.taken)
    invariant every tenant: TenantId { @queues.has(tenant) == (old @queues).has(tenant) }
    invariant every tenant, queue in @queues {
      queue.end == (old @queues)[tenant].end
        and (places(shares[..done], tenant) > 0 or queue == (old @queues)[tenant])
    }

    invariant every served in shares[..done] {
      @queues.has(served.tenant)
        and @queues[served.tenant].size() == (old @queues)[served.tenant].size() - served.size
    }

    invariant every tenant: TenantId {
      hand_over(tenant) called == (places(shares[..done], tenant) > 0)
    }

    invariant every tenant: TenantId {
      places(unfinished, tenant)
        == if @queues.get(tenant) is some(queue) and queue.buffer.size > 0 {
          places(shares[..done], tenant)
        } else {
          0
        }
    }

    invariant every hand_over(tenant, position, bytes, _) returned _ {
      places(shares[..done], tenant) > 0
        and @queues.has(tenant)
        and (old self).waiting(tenant) == bytes + @queues[tenant].waiting()
        and position == (old self).end(tenant) - (old self).waiting(tenant).size
    }

    prove places(shares[..done], share.tenant) == 0

    edit queue = @queues[share.tenant]
    hand_over(share.tenant, queue.end - queue.size(), queue.waiting()[..share.size], write)
    queue.drop_first(share.size)
    @size -= share.size
    if not queue.buffer.is_empty() { unfinished.push(share) }
  }

  @line = next_line(left_out, unfinished)
}

// Of those who were served, whoever got least goes first, so that the odd record doesn't always go
// to the same tenant.
fn next_line(take left_out: List<TenantId>, take unfinished: List<Share>) -> List<TenantId> {
  claim (old left_out).is_prefix_of(result)
  claim every tenant: TenantId {
    result.count_of(tenant) == (old left_out).count_of(tenant) + places(old unfinished, tenant)
  }

  unfinished.sort_by(share => share.size)
  left_out + unfinished.map(share => share.tenant)
}

// A claim can't name the calls of a closure, so they all go through here.
fn hand_over(tenant: TenantId, position: Lsn, bytes: [u8], write: fn(TenantId, Lsn, [u8])) {
  write(tenant, position, bytes)
}

// How many of the shares are the tenant's.
spec fn places(shares: [Share], tenant: TenantId) -> Int {
  shares.count(share => share.tenant == tenant)
}

fn Backlog.plan(self, limit: Size) -> Plan {
  claim every tenant: TenantId {
    places(result.shares, tenant) + result.left_out.count_of(tenant) == @line.count_of(tenant)
  }

  claim every share in result.shares { share.size > 0 }
  claim every place, tenant in @line {
    is_ahead(result.left_out, tenant, place)
      or any share in result.shares { share.tenant == tenant }
  }

  all = @line.map(tenant => Share { tenant, size: @queues[tenant].size() })
  if all.sum(share => share.size) <= limit { return Plan { shares: all, left_out: [] } }

  firsts = @line.map(tenant => Share { tenant, size: record_size(@queues[tenant].waiting()) })
  var plan = admit(firsts, limit)
  top_up(edit plan.shares, plan.shares.map(share => @queues[share.tenant].waiting()), limit)
  plan
}

// Takes each tenant's first record if it fits, in the line's order.
fn admit(firsts: [Share], limit: Size) -> Plan {
  claim every tenant: TenantId {
    places(result.shares, tenant) + result.left_out.count_of(tenant) == places(firsts, tenant)
  }

  claim every share in result.shares { firsts.has(share) }
  claim every place, first in firsts {
    result.shares.has(first) or is_ahead(result.left_out, first.tenant, place)
  }

  var plan = Plan { shares: [], left_out: [] }, used = 0
  for place, first in firsts {
    invariant place == 0 or plan.left_out.size < place

    if place == 0 or used + first.size <= limit {
      plan.shares.push(first)
      used += first.size
    } else {
      plan.left_out.push(first.tenant)
    }
  }

  plan
}

spec fn only_grew(before: [Share], after: [Share]) -> Bool {
  after.size == before.size and every i, share in before {
    after[i].tenant == share.tenant and after[i].size >= share.size
  }
}

// Gives out the rest of the batch a record at a time, always to the tenant whose share would then
// be smallest.
fn top_up(edit shares: [Share], waiting: [[u8]], limit: Size) {
  claim only_grew(old shares, shares)

  var room = limit - shares.sum(share => share.size), bids = Heap<Bid>()
  if room <= 0 { return }

  raise_level(edit shares, waiting, edit room)
  for index, share in shares {
    if next_bid(waiting[index], share.size, index) is some(bid) { bids.push(bid, is_lower) }
  }

  while bids.pop(is_lower) is some(bid) {
    edit share = shares[bid.index]
    growth = Size(bid.size - share.size)
    if growth > room { continue }
    room -= growth
    share.size = bid.size
    if next_bid(waiting[bid.index], bid.size, bid.index) is some(next) { bids.push(next, is_lower) }
  }
}

// Does the bulk of `top_up` without a heap. It raises a level only as far as every share could
// follow it, so each record that ends below the level fits, in whatever order they're taken. It
// stops once a pass over the tenants gains less than a record for each.
fn raise_level(edit shares: [Share], waiting: [[u8]], edit room: Int) {
  claim only_grew(old shares, shares)

  var hungry = List.filled_by(shares.size, index => index), level = 0
  loop {
    hungry.retain(index => shares[index].size < waiting[index].size)
    if hungry.is_empty() { return }

    promised = hungry.sum(index => max(level - shares[index].size, 0))
    level += (room - promised) / hungry.size
    var records = 0
    for index in hungry {
      edit share = shares[index]
      while next_bid(waiting[index], share.size, index) is some(bid) and bid.size <= level {
        room -= bid.size - share.size
        share.size = bid.size
        records += 1
      }
    }

    if records < hungry.size { return }
  }
}

fn next_bid(waiting: [u8], size: Size, index: Size) -> Bid? {
  if size == waiting.size { none } else { Bid { size: size + record_size(waiting[size..]), index } }
}

fn is_lower(a: Bid, b: Bid) -> Bool { (a.size, a.index) < (b.size, b.index) }

// Returns the encoded size of the first record.
fn record_size(records: [u8]) -> Size {
  claim result > 0

  var reader = Reader.new(records)
  _ = reader.bytes() catch _ { panic("a queue holds whole records") }
  records.size - reader.rest.size
}

fn Queue.size(self) -> Int { @buffer.size - @taken }

fn Queue.waiting(self) -> [u8] { @buffer[@taken..] }

// Once half of the buffer has been taken, the rest moves to its front.
fn Queue.drop_first(edit self, size: Size) {
  require size <= @size()
  claim @waiting() == (old self).waiting()[size..] and @end == old @end

  @taken += size
  if @taken < @buffer.size - @taken { return }

  if @buffer.size > max_kept {
    @buffer = copy @buffer[@taken..]
  } else {
    @buffer.remove_range(0, @taken)
  }

  @taken = 0
}
