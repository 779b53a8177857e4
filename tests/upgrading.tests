// A log in an earlier format has to open, and to carry on.

import tenantlog { Damaged, NeedsReopening, Options, SharedLog, Status }
import ../core/disk
import ../format/formats { LegacyPreamble, LegacyVersion }
import ../format/frames { Framing, Kind }
import ../simulated_disk { SimulatedDisk }
import ../storage { Storage }
import ./helpers { check_refused, damage_record, recovered, restore, snapshot, write }
import ./saved_logs

with Storage = SimulatedDisk.new()

fn check_saved_records(log: SharedLog) {
  expect log.usage().on_disk == Storage.bytes_used()
  for (tenant, checkpoint, durable) in [(1, 0, 16), (2, 6, 11), (3, 0, 51), (9, 81, 81)] {
    expect log.status(u32(tenant)) == Status { checkpoint, durable, appended: durable }
  }

  expect recovered(log, 1) == ["old", "a newer one"]
  expect recovered(log, 2, after: 6) == ["kept"]
  expect recovered(log, 3) == ["in a young segment".pad_end(50, '.')]
  expect recovered(log, 9, after: 81).is_empty()
}

test "a legacy log opens as it was, closed or not, takes new records, and can be closed again" {
  restore(saved_logs.legacy(each(LegacyVersion.all), is_closed: each(true, false)))
  var log = tenantlog.open(Options { segment_size: each(1, 1000) })
  check_saved_records(log)

  records = List.filled_by(each(0..3), n => "new {n}")
  for record in records { _ = write(edit log, 5, record) }
  check_saved_records(log)
  log.close()
  Storage.cut_power()

  log = tenantlog.open()
  check_saved_records(log)
  expect recovered(log, 5) == records
}

test "a legacy log loses nothing if any call fails as it takes its first new record" {
  restore(saved_logs.legacy(each(LegacyVersion.all), is_closed: each(true, false)))
  Storage.fail_after(each(0..20))
  {
    var log = tenantlog.open()
    _ = write(edit log, 5, "new")
  } catch storage.Error(_) {}

  Storage.fail_after(none)
  if each(true, false) { Storage.cut_power() }
  check_saved_records(tenantlog.open())
}

test "a tenant can be removed from a legacy log, even one that has checkpointed everything" {
  restore(saved_logs.legacy(each(LegacyVersion.all), is_closed: each(true, false)))
  var log = tenantlog.open(Options { segment_size: 100 })
  for tenant in [1, 9] { log.remove(u32(tenant)) }
  Storage.cut_power()

  log = tenantlog.open()
  expect recovered(log, 1).is_empty() and recovered(log, 9).is_empty()
  expect recovered(log, 2, after: 6) == ["kept"]
  expect log.reclaim(_ => none).segments_deleted == 1
  expect log.usage().on_disk == Storage.bytes_used()
}

test "a bad record in a legacy log's newest segment is still reported, by refusing to open" {
  restore(saved_logs.legacy(:first, is_closed: each(true, false)))
  damage_record("a newer one")
  expect tenantlog.open() fails Damaged { segment: 4 }
}

test "or, in the second format, to its tenant alone" {
  restore(saved_logs.legacy(:second, is_closed: true))
  damage_record("a newer one")
  log = tenantlog.open()
  expect recovered(log, 1) fails Damaged { segment: 4 }
  expect recovered(log, 2, after: 6) == ["kept"]
}

// Makes a segment that has these frames, with valid checks.
fn forge_segment(version: LegacyVersion, id: Size, parts: [(Kind, List<u8>)]) {
  preamble = LegacyPreamble { version, salt: 0 }
  var bytes = concat([version.magic, preamble.salt.le_bytes()])
  for (kind, body) in parts {
    var frame = List.filled(preamble.head_size(), u8(0)) + body
    frames.fill_head(edit frame, kind, preamble, id, bytes.size)
    bytes.extend(frame)
  }

  disk.create(id, bytes)
}

test "a legacy log whose open segment nobody needs is sealed before that's closed to make room" {
  // In this catalog, tenant 1 has checkpointed its 5 bytes. An empty batch closed the log.
  forge_segment(:first, 1, [(:catalog, [5, 0, 1, 5, 0, 0]), (:batch, [])])

  options = Options { disk_limit: 0 }
  var log = tenantlog.open(options)
  Storage.fail_after(each(0..10))
  _ = log.reclaim(_ => none) catch storage.Error(_) { expect log.flush() fails NeedsReopening {} }

  Storage.fail_after(none)
  Storage.cut_power()
  log = tenantlog.open(options)
  _ = log.reclaim(_ => none)
  expect Storage.segments() == [2] and log.usage().on_disk == Storage.bytes_used()
  expect log.status(1) == Status { checkpoint: 5, durable: 5, appended: 5 }
}

// Makes a log that ends in that segment, in the present format.
fn make_new_log(newest: Size) {
  var log = tenantlog.open(Options { segment_size: 1 })
  for _ in 0..newest { _ = write(edit log, 1, "new") }
}

test "a legacy log's segment doesn't pass for a new log's newest" {
  earlier = with Storage = SimulatedDisk.new() {
    restore(saved_logs.legacy(each(LegacyVersion.all), is_closed: true))
    snapshot()
  }

  make_new_log(1)
  if each(true, false) { tenantlog.open().close() }
  id = each(3, 4)
  disk.create(id, earlier.segments[id])
  check_refused(id)
}

test "nor does a new log's for a legacy log's, even once this version has sealed that" {
  later = with Storage = SimulatedDisk.new() {
    make_new_log(5)
    snapshot()
  }

  restore(saved_logs.legacy(:second, is_closed: true))
  if each(true, false) { tenantlog.open().close() }
  disk.create(5, later.segments[5])
  check_refused(5)
}

test "once this version has sealed a legacy log, another legacy log's newest segment is refused" {
  restore(saved_logs.legacy(:second, is_closed: true))
  tenantlog.open().close()

  // This one has the same number, and reaches past the seal.
  var catalog: List<u8> = [0, 0]
  for tenant in 0..100 { catalog.extend([u8(tenant), 0, 0, 0]) }
  disk.remove(4)
  forge_segment(:second, 4, [(:catalog, catalog)])
  check_refused(4)
}
