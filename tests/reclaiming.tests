import tenantlog { CheckpointRequest, Options, Reclaimed, SharedLog }
import ../core/disk
import ../simulated_disk { SimulatedDisk }
import ../storage { Storage }
import ./helpers { damage_record, find_record, old_after, recovered, restart, write }

with Storage = SimulatedDisk.new()

const busy: u32 = 99

// Has the busy tenant log that many bytes, and checkpoint them.
fn pass(edit log: SharedLog, bytes: Int = 100) {
  log.checkpoint(busy, write(edit log, busy, "x".repeat(bytes - 1)))
  _ = log.flush()
}

// Each of these records takes 10 bytes.
fn log_with_quiet_tenant() -> SharedLog {
  var log = tenantlog.open(old_after(100))
  _ = write(edit log, 1, "quiet one")
  pass(edit log)
  log
}

test "records that cost no more than a checkpoint are copied, and their segment is deleted" {
  var log = log_with_quiet_tenant()
  expect log.reclaim(_ => each(10, 1000, none))
    == Reclaimed { segments_deleted: 3, bytes_copied: 10 }
  expect Storage.segments() == [4]
  expect recovered(log, 1) == ["quiet one"] and recovered(restart(), 1) == ["quiet one"]
}

test "a cheaper checkpoint is asked for until it comes, and the segment stays till then" {
  var log = log_with_quiet_tenant()
  for _ in 0..2 {
    reclaimed = log.reclaim(_ => 9)
    expect reclaimed.requests == [CheckpointRequest { tenant: 1, through: 10, reason: :cheaper }]
    expect reclaimed.bytes_copied == 0 and recovered(log, 1) == ["quiet one"]
  }

  log.checkpoint(1, 10)
  expect log.reclaim(_ => 9).requests.is_empty() and not Storage.segments().has(1)
}

// Tenant 1 has 10 bytes in each of segments 1 to 3, which are old, and in 6, which is young.
fn log_with_scattered_tenant() -> SharedLog {
  var log = tenantlog.open(old_after(100))
  for n in 1..=3 { _ = write(edit log, 1, "scatter {n}") }
  pass(edit log)
  _ = write(edit log, 1, "scatter 4")
  log
}

const scattered: List<Text> = ["scatter 1", "scatter 2", "scatter 3", "scatter 4"]

test "one reclaim copies a tenant out of all its old segments, and out of no young one" {
  var log = log_with_scattered_tenant()
  expect log.reclaim(_ => 30) == Reclaimed { segments_deleted: 5, bytes_copied: 30 }
  expect Storage.segments() == [6, 7, 8, 9]
  expect recovered(log, 1) == scattered and recovered(restart(), 1) == scattered
}

test "the checkpoint that's asked for frees all of a tenant's old segments, and no earlier one" {
  var log = log_with_scattered_tenant()
  requests = [CheckpointRequest { tenant: 1, through: 30, reason: :cheaper }]
  expect log.reclaim(_ => 29).requests == requests

  log.checkpoint(1, 29)
  expect log.reclaim(_ => 0).requests == requests and Storage.segments().has(3)

  log.checkpoint(1, 30)
  expect log.reclaim(_ => 0).requests.is_empty() and Storage.segments() == [6, 8]
  expect recovered(log, 1, 30) == ["scatter 4"]
}

test "damage to a tenant's second old segment leaves the copies of the others sound" {
  var log = log_with_scattered_tenant()
  (segment, at) = find_record("scatter 2")
  damage_record("scatter 2")

  reclaimed = log.reclaim(_ => none)
  reason: tenantlog.Reason = :unreadable("segment 2 is damaged")
  expect reclaimed.requests == [CheckpointRequest { tenant: 1, through: 20, reason }]
  expect reclaimed.bytes_copied == 20 and Storage.segments() == [2, 6, 7, 8]

  Storage.damage(segment, at)  // This flips the bit back.
  expect recovered(restart(), 1) == scattered
}

test "with two of a tenant's old segments lost, the checkpoint that's asked for covers both" {
  var log = log_with_scattered_tenant()
  for segment in [1, 3] { disk.remove(segment) }

  reclaimed = log.reclaim(_ => none)
  reason: tenantlog.Reason = :unreadable("the disk failed: there's no segment 3")
  expect reclaimed.requests == [CheckpointRequest { tenant: 1, through: 30, reason }]
  expect reclaimed.bytes_copied == 10
}

test "a segment that isn't old yet is left alone" {
  var log = tenantlog.open(old_after(100))
  _ = write(edit log, 1, "quiet one")
  pass(edit log, 99)
  reclaimed = log.reclaim(_ => each(0, 1000))
  expect reclaimed.bytes_copied == 0 and reclaimed.requests.is_empty()

  // Its age survives a restart.
  log = restart(old_after(100))
  pass(edit log, 1)
  expect log.reclaim(_ => 1000).bytes_copied == 10
}

test "a segment's age is exact after a restart, however much was logged before it" {
  var log = tenantlog.open(old_after(100))
  pass(edit log, 100_000)
  _ = write(edit log, 1, "quiet one")
  pass(edit log, 99)
  log = restart(old_after(100))
  expect log.reclaim(_ => none).bytes_copied == 0

  pass(edit log, 1)
  log = restart(old_after(100))
  expect log.reclaim(_ => none).bytes_copied == 10
}

test "copying stops when it would have cost more than a checkpoint, even across restarts" {
  var log = log_with_quiet_tenant()
  for _ in 0..3 {
    expect log.reclaim(_ => 35).bytes_copied == 10
    pass(edit log)
    log = restart(old_after(100))
  }

  expect log.reclaim(_ => 35).requests.size == 1

  // A checkpoint starts the count again.
  log.checkpoint(1, 10)
  _ = write(edit log, 1, "quiet two")
  pass(edit log)
  expect log.reclaim(_ => 10).bytes_copied == 10
}

test "copies that land after newer records still come back first, and once" {
  var log = log_with_quiet_tenant()
  _ = write(edit log, 1, "quiet two")

  // The power cut may bring back the segment that has the original.
  for _ in 0..8 {
    _ = log.reclaim(_ => none)
    Storage.cut_power()
    log = tenantlog.open(old_after(100))
    expect recovered(log, 1) == ["quiet one", "quiet two"]
    pass(edit log, 60)
  }
}

test "only the records after the checkpoint are copied, even if it splits one" {
  var log = tenantlog.open(old_after(100))
  _ = log.append(1, "quiet one")
  _ = write(edit log, 1, "quiet two")
  checkpoint = each(10, 15)
  log.checkpoint(1, checkpoint)
  pass(edit log)
  expect log.reclaim(_ => 10).bytes_copied == 10
  expect recovered(restart(), 1, checkpoint) == ["quiet two"]
}

test "a record that a checkpoint splits costs its whole size to copy, each time" {
  var log = tenantlog.open(old_after(100))
  log.checkpoint(1, write(edit log, 1, "quiet one") - 1)
  pass(edit log)
  requests = [CheckpointRequest { tenant: 1, through: 10, reason: :cheaper }]
  expect log.reclaim(_ => 9).requests == requests
  expect log.reclaim(_ => 19).bytes_copied == 10
  pass(edit log)
  expect log.reclaim(_ => 19).requests == requests
}

test "hundreds of tenants are copied with one flush, and copies age nothing" {
  var log = tenantlog.open(Options { segment_size: 5000, max_age: 100 })
  for tenant in 100..400 { _ = log.append(u32(tenant), "quiet one") }
  _ = log.flush()
  for _ in 0..12 { pass(edit log) }
  _ = write(edit log, busy, "")
  log = restart(Options { max_age: 100 })

  flushes = Storage.usage.flushes
  expect log.reclaim(_ => none).bytes_copied == 3000
  expect log.reclaim(_ => none) == Reclaimed {}
  expect Storage.usage.flushes == flushes + 2  // The other is the seal's.
}

test "copies fill one segment after another" {
  options = Options { segment_size: 1000, max_age: 100 }
  var log = tenantlog.open(options)
  for tenant in 0..20 { _ = write(edit log, u32(tenant), "x".repeat(200)) }
  pass(edit log, 1000)
  newest = Storage.segments().max() else panic("a log has a segment")

  // With its entry and its CRC, each copy takes 211 bytes, so four fit in a segment and five don't.
  expect log.reclaim(_ => none).bytes_copied == 20 * 202
  copies = Storage.segments().filter(id => id >= newest).map(id => {
    Storage.read(id, 0, Storage.size(id)).utf8_lossy().count("x".repeat(200))
  })

  expect copies == [4, 4, 4, 4, 4]
  for tenant in 0..20 { expect recovered(log, u32(tenant)) == ["x".repeat(200)] }
}

test "a read that fails holds up only that tenant, and only until the next reclaim" {
  var log = tenantlog.open(old_after(100))
  _ = log.append(1, "quiet one")
  _ = write(edit log, 2, "quiet two")
  pass(edit log)

  // After a seal and a deletion, tenant 1's copy reads a slot, a bucket, its extents and its
  // records.
  Storage.fail_after(each(2..6))
  reclaimed = log.reclaim(_ => none)
  reason: tenantlog.Reason = :unreadable("the disk failed: a simulated failure")
  expect reclaimed.requests == [CheckpointRequest { tenant: 1, through: 10, reason }]
  expect reclaimed.bytes_copied == 10
  expect log.reclaim(_ => none) == Reclaimed { segments_deleted: 1, bytes_copied: 10 }
  expect recovered(log, 1) == ["quiet one"] and recovered(log, 2) == ["quiet two"]
}

test "a tenant whose records are damaged is asked for a checkpoint, and the others are copied" {
  var log = tenantlog.open(old_after(100))
  _ = log.append(1, "quiet one")
  _ = write(edit log, 2, "quiet two")
  pass(edit log)
  damage_record("one")

  reclaimed = log.reclaim(_ => none)
  reason: tenantlog.Reason = :unreadable("segment 1 is damaged")
  expect reclaimed.requests == [CheckpointRequest { tenant: 1, through: 10, reason }]
  expect reclaimed.bytes_copied == 10 and Storage.segments().has(1)
}

test "one damaged record doesn't keep all of its tenant's later segments alive" {
  var log = tenantlog.open(old_after(100))
  _ = write(edit log, 1, "quiet one")
  damage_record("quiet one")
  for _ in 0..20 {
    _ = log.append(1, "quiet two")
    pass(edit log, 1000)
    _ = log.reclaim(_ => none)
  }

  // The busy tenant's latest record shares a young segment with one of tenant 1's.
  expect Storage.segments().count(id => Storage.contains(id, "x".repeat(999))) == 1
  expect recovered(log, 1, after: 10).size == 20
}

test "with a limit, each old segment is deleted before the next one's records are copied" {
  var log = tenantlog.open(Options { ..old_after(100), disk_limit: 1 << 20 })
  for n in 1..=3 {
    _ = log.append(2, "another {n}")
    _ = write(edit log, 1, "scatter {n}")
  }

  pass(edit log)
  var disk = Originals {}
  with Storage = edit disk { expect log.reclaim(_ => none).bytes_copied == 60 }
  expect disk.at_each_copy == [[1, 2, 3], [2, 3], [3]]
}

// Notes which of segments 1 to 3 are on the disk whenever a record of tenant 2's is written.
type Originals { at_each_copy: List<List<Size>> = [] }

Originals is Storage {
  forward lock, unlock, list, size, read, create, sync, truncate, remove, save_seal, load_seal

  fn append(edit self, segment: Size, at: Size, bytes: [u8]) fails storage.Error {
    if bytes.contains("another") { @at_each_copy.push(Storage.segments().filter(id => id <= 3)) }

    Storage.append(segment, at, bytes)
  }
}

test "limit or not, a split record's cost counts before a later record in an older segment is copied" {
  var log = log_with_quiet_tenant()
  _ = write(edit log, 1, "quiet two")
  expect log.reclaim(_ => none).bytes_copied == 10
  log.checkpoint(1, 9)
  pass(edit log)

  log = restart(Options { ..old_after(100), disk_limit: each(none, 1 << 20) })
  reclaimed = log.reclaim(_ => 19)
  expect reclaimed.requests == [CheckpointRequest { tenant: 1, through: 20, reason: :cheaper }]
  expect reclaimed.bytes_copied == 0 and log.reclaim(_ => 20).bytes_copied == 20
}
