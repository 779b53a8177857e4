// Queues records that each take `size` bytes once they're encoded.
fn Backlog.push_many(edit self, tenant: TenantId, count: Int, size: Int) {
  require 1 <= size <= 128

  for _ in 0..count { _ = @push(tenant, List.filled(size - 1, u8(0))) }
}

fn Backlog.next_shares(edit self, limit: Size) -> List<(Int, Int)> {
  var shares = List<(Int, Int)>()
  @take_batch(limit, (tenant, _, bytes) => shares.push((Int(tenant), bytes.size)))
  shares
}

test "busy tenants split the room that a quiet one leaves, by bytes" {
  var backlog = Backlog.new()
  backlog.push_many(1, 100, 5)
  backlog.push_many(2, 100, 15)
  backlog.push_many(3, 1, 10)
  expect backlog.next_shares(100) == [(1, 45), (2, 45), (3, 10)]
}

test "the odd record goes to each tenant in turn" {
  var backlog = Backlog.new()
  backlog.push_many(1, 9, 10)
  backlog.push_many(2, 9, 10)
  expect backlog.next_shares(30) == [(1, 20), (2, 10)]
  expect backlog.next_shares(30) == [(2, 20), (1, 10)]
}

test "a stream of oversized records takes only every other batch" {
  var backlog = Backlog.new()
  backlog.push_many(1, 9, 100)
  backlog.push_many(2, 9, 10)
  for _ in 0..3 {
    expect backlog.next_shares(20) == [(1, 100)]
    expect backlog.next_shares(20) == [(2, 20)]
  }
}

test "a large record isn't starved by small ones" {
  var backlog = Backlog.new()
  for tenant in [1, 2, 3] { backlog.push_many(u32(tenant), 99, 2) }
  backlog.push_many(4, 1, 20)
  expect not backlog.next_shares(20).has((4, 20))
  expect backlog.next_shares(20) == [(4, 20)]
}

test "a queue that's never empty doesn't keep what it has written" {
  var backlog = Backlog.new()
  backlog.push_many(1, 2, 10)
  for _ in 0..100 {
    backlog.push_many(1, 1, 10)
    expect backlog.next_shares(10) == [(1, 10)] and backlog.queues[1].buffer.size <= 40
  }
}

test "a removed tenant's id starts again at the back of the line, and the others keep their order" {
  var backlog = Backlog.new()
  for tenant in 1..=4 { backlog.push_many(u32(tenant), 2, 10) }
  backlog.remove(2)
  expect backlog.size == 60 and backlog.push(2, "new") == 4
  expect backlog.next_shares(100) == [(1, 20), (3, 20), (4, 20), (2, 4)]
}

type Tenant = Int where 0 <= it < 5
type RecordSize = Int where 1 <= it <= 30
type Count = Int where 1 <= it <= 20
type Step = push(Tenant, Count, RecordSize) | batch(u8) | remove(Tenant)

// The plain version, which keeps only the size of each waiting record.
type Model { queues: List<List<Int>> = List.filled(5, List<Int>()), line: List<Int> = [] }

fn Model.next_shares(edit self, limit: Int) -> List<(Int, Int)> {
  var got = [0; 5], served = List<Int>()
  for tenant in copy @line {
    if served.is_empty() or got.sum() + @queues[tenant][0] <= limit {
      got[tenant] = @queues[tenant].remove(0)
      served.push(tenant)
    }
  }

  loop {
    able = served.filter(tenant => @queues[tenant].first() is some(n) and got.sum() + n <= limit)
    next = able.min_by(tenant => got[tenant] + @queues[tenant][0]) else break
    got[next] += @queues[next].remove(0)
  }

  @line = @line.filter(tenant => got[tenant] == 0)
    + served.filter(tenant => not @queues[tenant].is_empty()).sorted_by(tenant => got[tenant])
  served.map(tenant => (tenant, got[tenant]))
}

test "batches match the plain version, and every wait is short" (steps: List<Step>) {
  var backlog = Backlog.new(), model = Model {}, batches_missed = [0; 5]
  for step in steps {
    match step {
      :push(tenant, count, size) => {
        backlog.push_many(u32(tenant), count, size)
        model.queues[tenant].grow_by(count, size)
        _ = model.line.push_unique(tenant)
      }
      :batch(limit) => {
        for tenant in model.line { batches_missed[tenant] += 1 }
        shares = backlog.next_shares(limit)
        expect shares == model.next_shares(limit)
        expect shares.size == 1 or shares.sum(share => share.1) <= limit
        for (tenant, _) in shares { batches_missed[tenant] = 0 }

        // Each of the other four can cost a tenant one batch at most.
        expect batches_missed.all(missed => missed <= 4)
      }
      :remove(tenant) => {
        backlog.remove(u32(tenant))
        model.queues[tenant].clear()
        model.line.retain(other => other != tenant)
        batches_missed[tenant] = 0
      }
    }
  }
}
