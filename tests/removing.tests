// A client that has left is removed, and its id is free for another.

import tenantlog {
  Ack, CheckpointRequest, Damaged, Full, Holding, NeedsReopening, Options, OutOfRange, OverQuota,
  Reclaimed, SharedLog, Status,
}
import ../simulated_disk { SimulatedDisk }
import ../storage { Storage }
import ./helpers {
  NoRoomForSeal, damage_record, drain, record_of, recovered, recovered_with_lsns, restart, write,
}

with Storage = SimulatedDisk.new()

const unused = Status { checkpoint: 0, durable: 0, appended: 0 }

// Tenants 1 and 2 each have two durable records, and a third that waits.
fn two_tenants(options: Options = Options {}) -> SharedLog {
  var log = tenantlog.open(options)
  for n in 1..=3 {
    for tenant in [1, 2] { _ = log.append(u32(tenant), record_of(tenant, n)) }
    if n == 2 { drain(edit log) }
  }

  log
}

test "a removed tenant has nothing, durable or waiting, and the other's record still waits" {
  var log = two_tenants()
  log.remove(1)
  expect log.status(1) == unused and recovered(log, 1).is_empty()
  expect recovered(log, 1, after: 101) fails OutOfRange { tenant: 1, lsn: 101, low: 0, high: 0 }
  expect log.checkpoint(1, 101) fails OutOfRange { tenant: 1, lsn: 101, low: 0, high: 0 }
  expect log.usage().waiting == 101
  expect log.usage().tenants == [Holding { tenant: 2, bytes: 303, segments: [1] }]
  expect log.flush() == [Ack { tenant: 2, durable: 303 }]
}

test "a removal and the other's checkpoint survive a power cut" {
  var log = two_tenants()
  for tenant in [1, 2] { log.checkpoint(u32(tenant), 101) }
  log.remove(1)
  Storage.cut_power()

  log = tenantlog.open()
  expect log.status(1) == unused
  expect log.status(2) == Status { checkpoint: 101, durable: 202, appended: 202 }
  expect recovered(log, 2, after: 101) == [record_of(2, 2)]
}

test "the next reclaim frees its segment, damaged or not, and a new client takes its id" {
  options = Options { segment_size: 100_000, max_age: 1 }
  var log = tenantlog.open(options)
  for tenant in 1..=3 {
    expect write(edit log, u32(tenant), "<{tenant}>".pad_end(89_997, '-')) == 90_000
  }

  if each(true, false) { damage_record("<1>---", at: 500) }
  log.remove(1)
  expect Storage.segments() == [1, 2, 3]

  requests = [CheckpointRequest { tenant: 2, through: 90_000, reason: :cheaper }]
  expect log.reclaim(_ => 0) == Reclaimed { segments_deleted: 1, requests }
  expect Storage.segments() == [2, 3]

  expect write(edit log, 1, record_of(1, 1)) == 101
  expect recovered(restart(options), 1) == [record_of(1, 1)]
}

test "with nothing durable, it doesn't touch the disk, and the tenant's own quota goes too" {
  var log = tenantlog.open(Options { quota: 202 })
  log.set_quota(1, 1000)
  for n in 1..=5 { _ = log.append(1, record_of(1, n)) }

  calls = Storage.usage.calls
  log.remove(1)
  log.remove(9)
  expect Storage.usage.calls == calls and not log.has_waiting() and log.usage().waiting == 0

  for lsn in [101, 202] { expect log.append(1, record_of(1, lsn)) == lsn }
  expect log.append(1, record_of(1, 3)) fails OverQuota { tenant: 1, holding: 202, quota: 202 }
}

test "a full log lets a tenant be removed, and has room once it has reclaimed" {
  record = "x".repeat(998)
  var log = tenantlog.open(Options { disk_limit: 1_000_000 })
  for _ in 0..999 { _ = log.append(1, record) }
  drain(edit log)

  expect log.append(2, record) fails Full {}
  log.remove(1)
  expect log.append(2, record) fails Full {}
  expect log.reclaim(_ => each(0, none)).requests.is_empty() and Storage.bytes_used() < 1000
  expect log.append(2, record) == 1000
}

test "a thousand removed tenants cost a new segment nothing" {
  var log = tenantlog.open()
  for tenant in 0..1000 { _ = log.append(u32(tenant), record_of(tenant, 1)) }
  drain(edit log)
  for tenant in 0..1000 { log.remove(u32(tenant)) }

  log = restart(Options { disk_limit: 1000 })
  _ = log.reclaim(_ => none)
  expect Storage.segments().size == 1 and Storage.bytes_used() < 200
}

test "whichever call fails, the tenant has all of its durable records or is removed" {
  // With the small size, the removal has to start a segment.
  (options, calls) = each((Options {}, 3), (Options { segment_size: 1 }, 8))
  with Storage = SimulatedDisk.new(u64(each(0..8))) {
    var log = two_tenants(options), has_failed = false
    failing = each(0..=calls)
    Storage.fail_after(failing)
    log.remove(1) catch storage.Error(_) { has_failed = true }
    expect has_failed == (failing < calls)
    if has_failed {
      expect log.remove(each(1, 9)) fails NeedsReopening {}
      expect log.flush() fails NeedsReopening {}
      expect [unused, Status { checkpoint: 0, durable: 202, appended: 303 }].has(log.status(1))
    }

    Storage.fail_after(none)
    Storage.cut_power()
    log = tenantlog.open(options)
    if log.status(1) != unused {
      expect has_failed and log.status(1) == Status { checkpoint: 0, durable: 202, appended: 202 }
      expect recovered(log, 1) == [record_of(1, 1), record_of(1, 2)]
    }

    expect recovered_with_lsns(log, 2) == [(101, record_of(2, 1)), (202, record_of(2, 2))]
  }
}

test "a damaged removal is reported, even if its call failed and only an opening showed it" {
  var log = two_tenants()
  start = Storage.size(1)
  if each(true, false) {
    log.remove(1)
  } else {
    with Storage = NoRoomForSeal {} { expect log.remove(1) fails storage.Error { .. } }
    log = tenantlog.open()
  }

  expect log.status(1) == unused
  Storage.cut_power()
  Storage.damage(1, each(start..Storage.size(1)))
  expect tenantlog.open() fails Damaged { segment: 1 }
}

test "a second removal doesn't touch the disk, even if nothing could seal the first" {
  var log = tenantlog.open()
  _ = write(edit log, 1, "old client")
  _ = write(edit log, 2, "other")
  with Storage = NoRoomForSeal {} {
    expect log.remove(1) fails storage.Error { .. }
    log = tenantlog.open()
  }

  calls = Storage.usage.calls
  log.remove(1)
  expect Storage.usage.calls == calls
  expect log.status(1) == unused and recovered(log, 2) == ["other"]
}

test "a removal costs two flushes, and adds none to the next opening" {
  var log = two_tenants()
  flushes = Storage.usage.flushes
  log.remove(1)
  expect Storage.usage.flushes == flushes + 2
  _ = restart()
  expect Storage.usage.flushes == flushes + 3
}

test "an id's new owner never sees the old one's records, even from the same segment" {
  var log = two_tenants()
  log.remove(1)
  _ = write(edit log, 1, record_of(1, 9))
  expect recovered(log, 1) == [record_of(1, 9)]

  // The segment is replayed, then closed, and then copied from.
  options = Options { segment_size: 1, max_age: 1 }
  log = restart(options)
  expect recovered(log, 1) == [record_of(1, 9)]
  _ = write(edit log, 3, "later")
  expect recovered(log, 1) == [record_of(1, 9)]
  expect log.reclaim(_ => none).bytes_copied == 404
  expect recovered(log, 1) == [record_of(1, 9)]
}

test "a removal that writes nothing leaves the others' checkpoints waiting" {
  var log = two_tenants()
  log.remove(1)
  log.checkpoint(2, 101)
  _ = log.append(1, "the new client's")

  calls = Storage.usage.calls
  log.remove(1)
  expect Storage.usage.calls == calls and log.status(2).checkpoint == 0
  _ = log.flush()
  expect log.status(2).checkpoint == 101
}

test "the others keep their places in the line for a batch" {
  var log = tenantlog.open(Options { batch_size: 0 })
  if each(true, false) { _ = write(edit log, 2, "durable") }
  for tenant in 1..=5 { _ = log.append(u32(tenant), "waits") }
  log.remove(2)
  _ = log.append(2, "the new client's")
  for tenant in [1, 3, 4, 5, 2] { expect log.flush().map(ack => Int(ack.tenant)) == [tenant] }
}
