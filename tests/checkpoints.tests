import tenantlog { FailedDeletion, Options, OutOfRange, Reclaimed, Status }
import ../simulated_disk { SimulatedDisk }
import ../storage { Storage }
import ./helpers { recovered, restart, segment_per_batch, write }

with Storage = SimulatedDisk.new()

test "a segment is deleted once the last of its tenants has checkpointed" {
  var log = tenantlog.open(segment_per_batch)
  one = log.append(1, "a")
  two = write(edit log, 2, "b")
  log.checkpoint(1, one)
  expect log.reclaim(_ => none).segments_deleted == 0 and Storage.segments() == [1, 2]
  expect recovered(log, 2) == ["b"]

  log.checkpoint(2, two)
  expect log.reclaim(_ => none).segments_deleted == 2 and Storage.segments() == [3]
}

test "a segment goes even if an older one has to stay" {
  var log = tenantlog.open(segment_per_batch)
  _ = write(edit log, 1, "quiet")
  log.checkpoint(2, write(edit log, 2, "busy"))
  _ = log.reclaim(_ => none)
  expect Storage.segments() == [1, 3]
}

test "a checkpoint in the middle of a batch keeps the records after it" {
  var log = tenantlog.open(segment_per_batch)
  first = log.append(1, "a")
  _ = write(edit log, 1, "b")
  log.checkpoint(1, first)
  _ = log.reclaim(_ => none)
  log = restart(segment_per_batch)
  expect recovered(log, 1, first) == ["b"]
  for lsn in [0, 1, 5] {
    expect recovered(log, 1, lsn) fails OutOfRange { tenant: 1, lsn, low: 2, high: 4 }
  }
}

test "a checkpoint can't pass what's durable, and never goes back" {
  var log = tenantlog.open()
  first = log.append(1, "a")
  second = write(edit log, 1, "b")
  queued = log.append(1, "c")
  expect log.checkpoint(1, queued) fails OutOfRange { tenant: 1, lsn: 6, low: 0, high: 4 }
  expect log.checkpoint(2, 1) fails OutOfRange { .. }

  log.checkpoint(1, second)
  log.checkpoint(1, first)
  expect log.status(1) == Status { checkpoint: 0, durable: second, appended: queued }

  _ = log.flush()
  log.checkpoint(1, first)
  expect not log.has_waiting()
  expect log.status(1) == Status { checkpoint: second, durable: queued, appended: queued }
}

test "a checkpoint waits by itself, and flush, reclaim and close each write it" {
  var log = tenantlog.open(each(segment_per_batch, Options {}))
  lsn = write(edit log, 1, "a")
  log.checkpoint(1, lsn)
  expect log.has_waiting()

  match each(0..3) {
    0 => expect log.flush().is_empty() and not log.has_waiting()
    1 => expect log.reclaim(_ => none).requests.is_empty() and not log.has_waiting()
    else => log.close()
  }

  Storage.cut_power()
  expect tenantlog.open().status(1) == Status { checkpoint: lsn, durable: lsn, appended: lsn }
}

test "a tenant keeps its LSNs when all of its segments are gone" {
  var log = tenantlog.open(segment_per_batch)
  lsn = write(edit log, 1, "a")
  log.checkpoint(1, lsn)
  _ = write(edit log, 2, "b")
  log.checkpoint(2, write(edit log, 2, "c"))
  _ = log.reclaim(_ => none)
  expect Storage.segments() == [4]
  expect restart().status(1) == Status { checkpoint: lsn, durable: lsn, appended: lsn }
}

test "nothing is deleted for a checkpoint that couldn't be written" {
  var log = tenantlog.open(segment_per_batch)
  log.checkpoint(1, write(edit log, 1, "a"))
  Storage.fail_after(each(0..7))
  expect log.reclaim(_ => none) fails storage.Error { .. }
  expect Storage.segments().has(1)
}

test "a failed deletion is tried again, and the log carries on" {
  var log = tenantlog.open(segment_per_batch)
  log.checkpoint(1, write(edit log, 1, "a"))
  _ = log.flush()
  Storage.fail_after(1)  // The seal is saved first.
  not_deleted = [FailedDeletion { segment: 1, reason: "a simulated failure" }]
  expect log.reclaim(_ => none) == Reclaimed { not_deleted }
  expect log.reclaim(_ => none) == Reclaimed { segments_deleted: 1 } and Storage.segments() == [2]
}
