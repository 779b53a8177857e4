// The other tests keep to small numbers. These have the sizes that a log reaches in real use.

import tenantlog { Ack, CheckpointRequest, Damaged, FailedDeletion, Options, Reclaimed, Status }
import ../core/disk
import ../format/fields { put_size }
import ../format/frames
import ../simulated_disk { SimulatedDisk }
import ../storage { Storage }
import ./helpers { churn, damage_record, drain, forge_seal, forged, recovered, restart, write }

with Storage = SimulatedDisk.new()

test "tenants whose ids differ in one bit are kept apart, in an index and in a copy" {
  options = Options { segment_size: 1, max_age: 1 }
  tenants = [0, 0xffff_ffff] + List.filled_by(32, bit => 1 << bit)
  var log = tenantlog.open(options)
  for tenant in tenants { _ = log.append(u32(tenant), tenant.hex(8)) }
  _ = log.flush()

  for _ in 0..2 {
    _ = write(edit log, 3, "this closes the segment")
    log = restart(options)
    for tenant in tenants { expect recovered(log, u32(tenant)) == [tenant.hex(8)] }
    expect log.reclaim(_ => none).bytes_copied >= 9 * tenants.size
  }
}

test "a log carries on as its LSNs, its clock and its segments' numbers pass a power of two" {
  // This is a catalog with no closed segments, in which tenant 1 has checkpointed all it wrote.
  start = (1 << each(16, 31, 32, 53, 55)) - 2
  var catalog = List<u8>()
  for n in [start, 0, 1, start, 0, 0] { put_size(edit catalog, n) }
  forge_seal()
  disk.create(start, frames.opening(start, forged, catalog))

  options = Options { segment_size: 1, max_age: 1 }
  var log = tenantlog.open(options)
  for record in ["a", "b", "c", "d"] { _ = write(edit log, 1, record) }
  expect recovered(restart(), 1, start) == ["a", "b", "c", "d"]

  log = tenantlog.open(options)
  log.checkpoint(1, start + 4)
  expect log.reclaim(_ => none).bytes_copied == 2
  expect Storage.segments() == [start + 3, start + 5]

  log = restart(options)
  expect log.status(1) == Status { checkpoint: start + 4, durable: start + 8, appended: start + 8 }
  expect recovered(log, 1, start + 4) == ["c", "d"]
}

test "a record on either side of each longer prefix is batched whole, and copied whole" {
  size = (1 << each(7, 14, 21)) - each(0, 1)
  options = Options { batch_size: size + 4, segment_size: 1, max_age: 1 }
  records = ["x".repeat(size), "y".repeat(size)]
  var log = tenantlog.open(options)
  first = log.append(1, records[0])
  _ = log.append(1, records[1])
  expect log.flush() == [Ack { tenant: 1, durable: first }]

  drain(edit log)
  expect log.reclaim(_ => none).bytes_copied == first
  expect recovered(restart(), 1) == records
}

test "all of a large copy counts toward the cost of the next" {
  var log = tenantlog.open()
  _ = write(edit log, 1, "x".repeat(1_048_576))
  churn(edit log, 9, mebibytes: 90)
  expect log.reclaim(_ => 1_572_864).bytes_copied == 1_048_579

  churn(edit log, 9, mebibytes: 90)
  reclaimed = log.reclaim(_ => 1_572_864)
  expect reclaimed.bytes_copied == 0
  expect reclaimed.requests
    == [CheckpointRequest { tenant: 1, through: 1_048_579, reason: :cheaper }]
}

test "a segment that can't be deleted keeps no other, and goes once it can" {
  var log = tenantlog.open()
  Storage.undeletable = Set.of([1])
  var reclaimed = Reclaimed {}
  for _ in 0..20 {
    churn(edit log, 1, mebibytes: 16)
    reclaimed = log.reclaim(_ => none)
  }

  expect reclaimed.not_deleted
    == [FailedDeletion { segment: 1, reason: "segment 1 can't be deleted" }]
  [1, open] = Storage.segments() else panic("segments {Storage.segments()} are left")
  Storage.undeletable = Set()
  expect log.reclaim(_ => none) == Reclaimed { segments_deleted: 1 }
  expect Storage.segments() == [open]
}

test "a record that's larger than a default segment comes back" {
  record = List.filled(17 << 20, u8(7))
  var log = tenantlog.open(), sizes = List<Int>()
  _ = log.append(1, record)
  drain(edit log)
  restart().recover(1, 0, (_, bytes) => sizes.push(if bytes == record { bytes.size } else { -1 }))
  expect sizes == [record.size]
}

test "damage to a full batch is reported, however far it is from the next one" {
  var log = tenantlog.open()
  start = Storage.size(1)
  _ = write(edit log, 1, "x".repeat(1 << 20))
  log.close()
  if each(true, false) {
    Storage.damage(1, start)
    expect tenantlog.open() fails Damaged { segment: 1 }
  } else {
    damage_record("x".repeat(100), at: 70)
    log = tenantlog.open()
    expect recovered(log, 1) fails Damaged { segment: 1 }
  }
}

test "the options' defaults are those in README.md" {
  expect Options {} == Options {
    batch_size: 1_048_576,
    segment_size: 16_777_216,
    max_age: 67_108_864,
    quota: none,
    disk_limit: none,
  }
}
