import tenantlog {
  Ack, CheckpointRequest, Full, Holding, NeedsReopening, Options, OverQuota, Reclaimed,
}
import ../simulated_disk { SimulatedDisk }
import ../storage { Storage }
import ./helpers { recovered, restart, write }

with Storage = SimulatedDisk.new()

test "a tenant is refused at its quota, until a checkpoint is written or the quota is raised" {
  record = "x".repeat(100)
  var log = tenantlog.open(Options { quota: 303 })
  for lsn in [101, 202, 303] { expect log.append(1, record) == lsn }
  expect log.append(1, each(record, "")) fails OverQuota { tenant: 1, holding: 303, quota: 303 }
  expect log.append(2, record) == 101
  expect log.usage().waiting == 404
  expect log.usage().tenants == [
    Holding { tenant: 1, bytes: 303, segments: [] },
    Holding { tenant: 2, bytes: 101, segments: [] },
  ]

  _ = log.flush()
  expect log.usage().waiting == 0
  expect log.usage().tenants.map(holding => holding.segments) == [[1], [1]]
  expect log.reclaim(_ => each(0, none)).requests
    == [CheckpointRequest { tenant: 1, through: 303, reason: :quota }]

  log.checkpoint(1, 101)
  expect log.append(1, record) fails OverQuota { tenant: 1, holding: 303, quota: 303 }
  _ = log.flush()
  expect log.append(1, record) == 404
  log.set_quota(1, 404)
  expect log.append(1, record) == 505
}

test "a tenant's own quota is for it alone, and lasts until the next opening" {
  options = Options { quota: each(none, 100) }
  var log = tenantlog.open(options)
  _ = write(edit log, 1, "kept")
  log.set_quota(1, 0)
  expect log.append(1, "") fails OverQuota { tenant: 1, holding: 5, quota: 0 }
  expect log.append(2, "") == 1

  log = restart(options)
  _ = write(edit log, 1, "more")
  expect recovered(log, 1) == ["kept", "more"]
}

test "a tenant is asked once its live bytes pass three quarters of its quota, whatever is waiting" {
  var log = tenantlog.open()
  log.set_quota(1, each(100, 101))
  _ = write(edit log, 1, "x".repeat(74))
  _ = log.append(1, "")
  expect log.reclaim(_ => none).requests.is_empty()

  _ = log.flush()
  _ = log.append(1, "")
  expect log.reclaim(_ => none).requests
    == [CheckpointRequest { tenant: 1, through: 76, reason: :quota }]
}

test "a log at its limit refuses appends, and keeps what it accepted until that's checkpointed" {
  record = "x".repeat(998)
  var log = tenantlog.open(Options { disk_limit: 1_000_000 })
  for _ in 0..999 { _ = log.append(1, record) }
  expect log.append(1, record) fails Full {}
  expect log.flush() == [Ack { tenant: 1, durable: 999_000 }]

  log = restart(Options { disk_limit: 500_000 })
  expect recovered(log, 1) == List.filled(999, record)
  expect log.append(each(1, 2), "") fails Full {}

  requests = [CheckpointRequest { tenant: 1, through: 999_000, reason: :space }]
  expect log.reclaim(_ => none) == Reclaimed { requests }
  log.checkpoint(1, 999_000)
  expect log.reclaim(_ => none) == Reclaimed { segments_deleted: 1 }
  expect Storage.segments() == [2] and Storage.bytes_used() < 1000
  expect log.append(1, record) == 1_000_000
}

test "either may be reached exactly, whatever the length prefix, and the quota is told first" {
  (size, prefix) = each((0, 1), (127, 1), (128, 2), (16_383, 2), (16_384, 3))
  record = "x".repeat(size)
  empty = tenantlog.open().usage().on_disk
  (quota, disk_limit) = (size + prefix, empty + size + prefix)

  var log = restart(Options { quota: quota - 1, disk_limit: disk_limit - each(0, 1) })
  expect log.append(1, record) fails OverQuota { holding: 0, .. }
  log = restart(Options { quota, disk_limit: disk_limit - 1 })
  expect log.append(1, record) fails Full {}
  expect not log.has_waiting() and log.usage().tenants.is_empty()
  log = restart(Options { quota, disk_limit })
  expect log.append(1, record) == quota
}

test "a log that needs reopening says so, and not that it's full" {
  var log = tenantlog.open(Options { quota: 5, disk_limit: 100 })
  Storage.fail_after(0)
  expect write(edit log, 1, "lost") fails storage.Error { .. }
  expect log.append(1, "x".repeat(100)) fails NeedsReopening {}
}
