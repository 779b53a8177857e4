// A host calls `reclaim` when its disk has filled up, so that's when it most has to work.

import tenantlog { FailedDeletion, Options, Reclaimed }
import ../simulated_disk { SimulatedDisk }
import ../storage { Error, SegmentId, Storage }
import ./helpers {
  NoRoomForSeal, churn, damage_record, drain, old_after, recovered, restart, write,
}

with Storage = SimulatedDisk.new()

// Refuses any write that would take the disk past its capacity.
type SmallDisk { capacity: Int }

fn SmallDisk.has_room(self, bytes: [u8]) -> Bool { Storage.bytes_used() + bytes.size <= @capacity }

fn full() -> Error { Error { message: "it's full" } }

SmallDisk is Storage {
  forward lock, unlock, list, size, read, sync, truncate, remove, load_seal

  fn save_seal(self, bytes: [u8]) -> Storage.save_seal {
    if @has_room(bytes) { Storage.save_seal(bytes) } else { :failed(full()) }
  }

  fn create(self, segment: SegmentId, bytes: [u8]) -> Storage.create {
    if @has_room(bytes) { Storage.create(segment, bytes) } else { :failed(full()) }
  }

  fn append(self, segment: SegmentId, at: Size, bytes: [u8]) fails Error {
    if not @has_room(bytes) { fail full() }
    Storage.append(segment, at, bytes)
  }
}

test "on a full disk, the segments that nobody needs make room for a copy" {
  var log = tenantlog.open(old_after(100))
  _ = write(edit log, 1, "quiet one")
  log.checkpoint(2, write(edit log, 2, "x".repeat(10_000)))
  _ = log.flush()

  with Storage = SmallDisk { capacity: Storage.bytes_used() } {
    expect log.reclaim(_ => none).bytes_copied == 10
  }

  expect Storage.segments() == [4] and recovered(log, 1) == ["quiet one"]
}

test "however little room there is, no failed write keeps a checkpointed segment on the disk" {
  var log = tenantlog.open(old_after(100))
  _ = write(edit log, 1, "x".repeat(300))

  // Tenants 2 and 3 have the segments with their numbers. Their checkpoints may still be waiting.
  lsns = [2, 3].map(tenant => write(edit log, u32(tenant), "x".repeat(100)))
  written = each(0..=2)
  for at, lsn in lsns {
    log.checkpoint(u32(2 + at), lsn)
    if at < written { _ = log.flush() }
  }

  with Storage = SmallDisk { capacity: Storage.bytes_used() + 20 * each(-10..30) } {
    _ = log.reclaim(_ => none) catch Error(_) {}
  }

  log = restart(old_after(100))
  expect recovered(log, 1) == ["x".repeat(300)]
  for tenant in [2, 3] {
    expect Storage.segments().has(tenant) == (log.status(u32(tenant)).checkpoint == 0)
  }
}

test "a full disk opens, and until the seal can be saved, only checkpoints free its segments" {
  var log = tenantlog.open(old_after(100))
  _ = write(edit log, 1, "quiet one")
  log.checkpoint(2, write(edit log, 2, "x".repeat(100)))

  not_deleted = [FailedDeletion { segment: 1, reason: "it's full" }]
  with Storage = NoRoomForSeal {} {
    expect log.reclaim(_ => none)
      == Reclaimed { segments_deleted: 2, bytes_copied: 10, not_deleted }
  }

  Storage.kill_program()
  with Storage = SmallDisk { capacity: Storage.bytes_used() } {
    log = tenantlog.open(old_after(100))
    expect log.reclaim(_ => none) == Reclaimed { not_deleted }
  }

  expect log.reclaim(_ => none) == Reclaimed { segments_deleted: 1 }
  expect Storage.segments() == [4] and recovered(log, 1) == ["quiet one"]
}

test "a removal that a full disk can't seal still lets the log open, and frees its segment" {
  var log = tenantlog.open(old_after(100))
  _ = write(edit log, 1, "x".repeat(100))
  with Storage = NoRoomForSeal {} {
    expect log.remove(1) fails Error { .. }
    log = tenantlog.open(old_after(100))
    expect log.status(1).durable == 0
    expect log.reclaim(_ => none) == Reclaimed { segments_deleted: 1 }
  }
}

test "a full disk opens even if a damaged record is followed only by a torn write" {
  var log = tenantlog.open()
  _ = log.append(1, "goes bad")
  _ = write(edit log, 2, "payroll")
  Storage.append(1, Storage.size(1), "a torn write")
  damage_record("goes bad")

  for _ in 0..2 {
    Storage.kill_program()
    with Storage = NoRoomForSeal {} { log = tenantlog.open(each(old_after(100), Options {})) }
    expect recovered(log, 2) == ["payroll"] and log.usage().on_disk == Storage.bytes_used()
  }

  // Once there's room, the batch is kept wherever the next write stops.
  calls = each(0..=9)
  Storage.fail_after(calls)
  _ = write(edit log, 3, "later") catch Error(_) { expect calls < 9 }
  if Storage.is_failure_ahead() { expect log.usage().on_disk == Storage.bytes_used() }
  Storage.fail_after(none)
  Storage.cut_power()
  expect recovered(tenantlog.open(), 2) == ["payroll"]
}

test "with a limit, copying 200 MiB needs little more room than one segment" {
  set_time_limit(120s)
  var log = tenantlog.open(Options { disk_limit: 1 << 30 })
  record = "x".repeat(4094)
  for _ in 0..8 {
    for tenant in 0..400 {
      for _ in 0..16 { _ = log.append(u32(tenant), record) }
    }

    drain(edit log)
  }

  churn(edit log, 999, mebibytes: 90)
  with Storage = SmallDisk { capacity: Storage.bytes_used() + (20 << 20) } {
    reclaimed = log.reclaim(_ => 50 << 20)
    expect reclaimed.bytes_copied == 209_715_200 and reclaimed.not_deleted.is_empty()
  }

  for tenant in 0..400 {
    expect recovered(log, u32(tenant)) == List.filled(128, record)
  }
}
