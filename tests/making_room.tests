// What `reclaim` does when the log's use is over three quarters of its limit.

import tenantlog { CheckpointRequest, FailedDeletion, Lsn, Options, Reason, Reclaimed, SharedLog }
import ../simulated_disk { SimulatedDisk }
import ../storage { Storage }
import ./helpers { HidesSize, churn, damage_record, recovered, recovered_with_lsns, restart, write }

with Storage = SimulatedDisk.new()

fn ask(tenant: u32, through: Lsn, take reason: Reason) -> CheckpointRequest {
  CheckpointRequest { tenant, through, reason }
}

// How many bytes each of tenants 1 to 5 has in the segment with its number.
const shares = [30_000, 10_000, 60_000, 10_000, 5000]

// Returns a record that takes that many bytes in the log.
fn sized_record(tenant: Int, size: Size) -> Text {
  "{tenant}".repeat(size - if size < 16_384 { 2 } else { 3 })
}

// Tenant 9 fills each segment up to 90,000 bytes, and checkpoints all of its own.
fn make_five_segments() {
  var log = tenantlog.open(Options { segment_size: 100_000 })
  for at, size in shares {
    expect log.append(u32(at + 1), sized_record(at + 1, size)) == size
    _ = write(edit log, 9, sized_record(9, 90_000 - size))
  }

  log.checkpoint(9, log.status(9).durable)
  log.close()
  expect Storage.segments() == [1, 2, 3, 4, 5] and 450_500 < Storage.bytes_used() < 451_500
}

fn limited_to(disk_limit: Size) -> Options { Options { segment_size: 100_000, disk_limit } }

fn check_five_tenants(log: SharedLog) {
  expect log.usage().on_disk == Storage.bytes_used()
  for at, size in shares {
    expect recovered(log, u32(at + 1)) == [sized_record(at + 1, size)]
  }
}

test "it empties the segment with the fewest live bytes, the older of two, and stops there" {
  make_five_segments()
  var log = tenantlog.open(limited_to(520_000))
  expect log.reclaim(_ => 0) == Reclaimed { segments_deleted: 1, bytes_copied: 10_000 }
  expect Storage.segments() == [1, 3, 4, 5, 6]
  check_five_tenants(log)
}

test "it leaves a segment that's mostly live or was open, and asks the largest tenant" {
  make_five_segments()
  var log = tenantlog.open(limited_to(300_000))
  expect log.reclaim(_ => 0)
    == Reclaimed { segments_deleted: 3, bytes_copied: 50_000, requests: [ask(3, 60_000, :space)] }
  expect Storage.remove.calls.map(call => call.args.segment) == [2, 4, 1]
  expect Storage.segments() == [3, 5, 6]

  expect log.reclaim(_ => 0) == Reclaimed { segments_deleted: 1, bytes_copied: 5000 }
  expect Storage.segments() == [3, 6]
  check_five_tenants(log)
}

test "a tenant that's copied to make room is no longer asked for a cheaper checkpoint" {
  make_five_segments()
  quota: Size? = each(none, 70_000)
  var log = tenantlog.open(Options { ..limited_to(520_000), max_age: 1, quota })
  reclaimed = log.reclaim(_ => 0)
  expect reclaimed.bytes_copied == 10_000
  expect reclaimed.requests == [
    ask(1, 30_000, :cheaper),
    ask(3, 60_000, if quota is none { :cheaper } else { :quota }),
    ask(4, 10_000, :cheaper),
  ]
}

test "it moves on from a segment that can't be deleted, which still counts" {
  var came_back = Set<Bool>()
  for seed in 0..8 {
    with Storage = SimulatedDisk.new(u64(seed)) {
      make_five_segments()
      Storage.undeletable = Set.of([2])
      var log = tenantlog.open(limited_to(520_000))
      not_deleted = [FailedDeletion { segment: 2, reason: "segment 2 can't be deleted" }]
      expect log.reclaim(_ => 0)
        == Reclaimed { segments_deleted: 1, bytes_copied: 20_000, not_deleted }
      expect Storage.segments() == [1, 2, 3, 5, 6]
      check_five_tenants(log)

      Storage.cut_power()
      came_back.add(Storage.segments().has(4))
      check_five_tenants(tenantlog.open(limited_to(520_000)))
    }
  }

  expect came_back.size == 2
}

test "it moves on from a record that can't be read, and asks its tenant" {
  make_five_segments()
  damage_record(sized_record(2, 10_000))
  var log = tenantlog.open(limited_to(520_000))
  requests = [ask(2, 10_000, :unreadable("segment 2 is damaged"))]
  expect log.reclaim(_ => 0) == Reclaimed { segments_deleted: 1, bytes_copied: 10_000, requests }
  expect Storage.segments() == [1, 2, 3, 5, 6]
}

test "it gets a size that opening couldn't, before it decides how much to copy" {
  make_five_segments()
  var log = with Storage = HidesSize { segment: 3 } {
    tenantlog.open(limited_to(each(500_000, 520_000)))
  }

  expect log.usage().on_disk == Storage.bytes_used() - Storage.size(3) + 100_000
  expect log.reclaim(_ => 0).bytes_copied == 10_000
  check_five_tenants(log)
}

test "use isn't high at three quarters of the limit, and is with one more byte waiting" {
  make_five_segments()
  quarter = Storage.bytes_used().ceil_div(3)
  var log = tenantlog.open(limited_to(4 * quarter))
  for _ in Storage.bytes_used()..3 * quarter { _ = log.append(7, "") }
  expect log.reclaim(_ => 0) == Reclaimed {}
  _ = log.append(7, "")
  expect log.reclaim(_ => 0).bytes_copied == 10_000
}

test "a segment that's just half live is emptied, and one with a byte more isn't" {
  var log = tenantlog.open(Options { segment_size: 1 })
  end = write(edit log, 1, "x".repeat(each(1000, 1001)))
  log.checkpoint(2, write(edit log, 2, "this closes the segment"))
  extra = each(0, 1)
  log.checkpoint(1, end - Storage.size(1) / 2 - extra)
  log.close()

  log = tenantlog.open(Options { disk_limit: 0 })
  expect log.reclaim(_ => 0).bytes_copied == if extra == 0 { end } else { 0 }
}

test "a large segment that's all live isn't emptied, and its tenant is asked" {
  options = Options { segment_size: 1 }
  var log = tenantlog.open(options)
  _ = write(edit log, 1, "x".repeat(2_999_996))
  _ = write(edit log, 2, "x")
  log.close()

  log = tenantlog.open(Options { ..options, disk_limit: 3_500_000 })
  expect log.reclaim(_ => none) == Reclaimed { requests: [ask(1, 3_000_000, :space)] }
}

test "requests about old segments come first, then those for space, and then those for quotas" {
  options = Options { segment_size: 1, max_age: 1 }
  var log = tenantlog.open(options)
  _ = write(edit log, 7, "x".repeat(998))
  _ = log.append(3, "x".repeat(99))
  _ = write(edit log, 5, "x".repeat(9998))
  log.close()

  log = tenantlog.open(Options { ..options, disk_limit: 12_000 })
  log.set_quota(3, 100)
  requests = [ask(7, 1000, :cheaper), ask(5, 10_000, :space), ask(3, 100, :quota)]
  expect log.reclaim(_ => 0) == Reclaimed { requests }
}

test "a copy that made room shortens a cheaper request, and counts toward the cost of the next" {
  options = Options { segment_size: 1, max_age: 1 }
  var log = tenantlog.open(options)
  _ = write(edit log, 1, "x".repeat(198))
  _ = log.append(1, "quiet two")
  log.checkpoint(9, write(edit log, 9, "x".repeat(5000)))
  log.checkpoint(9, write(edit log, 9, "this ages the others"))
  log.close()

  log = tenantlog.open(Options { ..options, disk_limit: 4000 })
  reclaimed = log.reclaim(_ => 0)
  expect reclaimed.bytes_copied == 10 and reclaimed.requests == [ask(1, 200, :cheaper)]
  expect log.reclaim(_ => 209).requests == [ask(1, 200, :cheaper)]
  expect log.reclaim(_ => 210).bytes_copied == 200
}

test "tenants are asked by size and then by id, until they cover the excess or none are left" {
  var log = tenantlog.open()
  for (tenant, size) in [(8, 300), (5, 200), (2, 300), (9, 400)] {
    _ = write(edit log, u32(tenant), sized_record(tenant, size))
  }

  (excess, count) = each((0, 0), (1, 1), (400, 1), (401, 2), (700, 2), (701, 3), (1201, 4))
  log = restart(Options { disk_limit: (4 * (Storage.bytes_used() - excess)).ceil_div(3) })
  all = [ask(9, 400, :space), ask(2, 300, :space), ask(8, 300, :space), ask(5, 200, :space)]
  expect log.reclaim(_ => none) == Reclaimed { requests: all[..count] }
}

test "waiting records alone get nobody asked, and no empty segment is closed" {
  var log = tenantlog.open(Options { disk_limit: 1000 })
  log.checkpoint(1, write(edit log, 1, "saved"))
  _ = log.append(1, "x".repeat(800))
  expect log.reclaim(_ => 0) == Reclaimed { segments_deleted: 1 }
  expect log.reclaim(_ => 0) == Reclaimed {} and Storage.segments() == [2]
  log.close()
  expect recovered(tenantlog.open(), 1, after: 6) == ["x".repeat(800)]
}

test "thirty tenants that ignore requests can't fill the disk" {
  set_time_limit(120s)
  record = "x".repeat(100)
  var log = tenantlog.open(Options { disk_limit: 128 << 20 })
  for tenant in 0..30 {
    expect log.append(u32(tenant), record) == 101
    churn(edit log, 999, mebibytes: 16)
    _ = log.reclaim(_ => 50)
    expect Storage.bytes_used() <= 96 << 20
  }

  for tenant in 0..30 {
    expect recovered_with_lsns(log, u32(tenant)) == [(101, record)]
  }
}
