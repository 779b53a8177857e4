// Damage within a tenant's records costs no other tenant anything.

import tenantlog { CheckpointRequest, Damaged, Lsn, Options, SharedLog }
import ../simulated_disk { SimulatedDisk }
import ../storage { Storage }
import ./helpers { churn, damage_record, record_of, recovered, restart, write }

with Storage = SimulatedDisk.new()

// Each of 300 tenants has a record in each of three batches, and tenant 7's second is damaged.
fn damaged_log(is_closed: Bool) -> SharedLog {
  var log = tenantlog.open()
  for round in 0..3 {
    for tenant in 0..300 { _ = log.append(u32(tenant), record_of(tenant, round)) }
    _ = log.flush()
  }

  if is_closed { log.close() } else { Storage.cut_power() }
  damage_record(record_of(7, 1), at: 50)
  tenantlog.open()
}

// Returns the LSNs that were visited, and whether the tenant was then told of damage.
fn outcome(log: SharedLog, tenant: Int, after: Lsn = 0) -> (List<Lsn>, Bool) {
  var lsns = List<Lsn>()
  log.recover(u32(tenant), after, (lsn, record) => {
    expect record == record_of(tenant, lsn / 101 - 1).bytes
    lsns.push(lsn)
  }) catch Damaged(_) {
    return (lsns, true)
  }

  (lsns, false)
}

fn check_only_tenant_7_is_hurt(log: SharedLog) {
  for tenant in 0..300 {
    if tenant != 7 { expect outcome(log, tenant) == ([101, 202, 303], false) }
  }

  expect log.status(7).durable == 303
  expect outcome(log, 7) == ([101], true)
  expect outcome(log, 7, after: 202) == ([303], false)
}

test "one bad bit in the newest segment hurts one tenant of 300, which can still append" {
  var log = damaged_log(is_closed: each(true, false))
  check_only_tenant_7_is_hurt(log)
  expect write(edit log, 7, record_of(7, 3)) == 404
  expect outcome(restart(), 7, after: 202) == ([303, 404], false)
}

test "it stays so once the segment is closed and old, until that tenant checkpoints" {
  var log = damaged_log(is_closed: true)
  churn(edit log, 999, mebibytes: 90)
  reclaimed = log.reclaim(_ => none)
  reason: tenantlog.Reason = :unreadable("segment 1 is damaged")
  expect reclaimed.bytes_copied == 299 * 303
  expect reclaimed.requests == [CheckpointRequest { tenant: 7, through: 303, reason }]

  log = restart()
  check_only_tenant_7_is_hurt(log)
  log.checkpoint(7, 303)
  expect log.reclaim(_ => none).requests.is_empty() and not Storage.segments().has(1)
  expect log.append(7, record_of(7, 3)) == 404
}

test "a bad bit in one copy, after a crash, costs no other tenant its old records" {
  options = Options { batch_size: 200, segment_size: 400, max_age: 500 }
  records = List.filled_by(4, tenant => "{tenant}".repeat(30))
  var log = tenantlog.open(options)
  for tenant in 1..=3 { _ = write(edit log, u32(tenant), records[tenant]) }
  for _ in 0..8 { _ = write(edit log, 9, "x".repeat(150)) }
  log.checkpoint(9, log.status(9).durable)
  expect log.reclaim(_ => none).bytes_copied == 93

  Storage.kill_program()
  damage_record(records[1], at: 10)
  log = tenantlog.open(options)
  for tenant in 2..=3 {
    expect recovered(log, u32(tenant)) == [records[tenant]]
      and log.status(u32(tenant)).durable == 31
  }

  expect recovered(log, 1) fails Damaged { .. }
}

test "a bad bit costs its tenant all of a copy, but only one batch's share of the originals" {
  var log = tenantlog.open()
  for record in ["first", "second", "third"] { _ = write(edit log, 1, record) }
  log.close()

  log = tenantlog.open(Options { segment_size: 1, max_age: 1 })
  _ = write(edit log, 2, "x")
  is_copied = each(true, false)
  if is_copied { expect log.reclaim(_ => none).bytes_copied == 19 }
  log.close()
  damage_record("first")

  log = tenantlog.open()
  expect recovered(log, 2) == ["x"]
  if is_copied {
    expect log.recover(1, 6, (_, _) => panic("it was given a record")) fails Damaged { segment: 3 }
  } else {
    expect recovered(log, 1, after: 6) == ["second", "third"]
  }
}
