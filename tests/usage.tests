import tenantlog { Holding, Options, Usage }
import ../simulated_disk { SimulatedDisk }
import ../storage { Storage }
import ./helpers { HidesSize, old_after, recovered, restart, write }

with Storage = SimulatedDisk.new()

test "usage lists by id those who hold anything, and doesn't touch the disk" {
  var log = tenantlog.open(old_after(20))
  _ = write(edit log, 8, "a durable")
  log.checkpoint(5, write(edit log, 5, "all saved"))
  _ = write(edit log, 8, "b durable")
  _ = log.append(8, "waits")
  _ = log.append(2, "waits")
  log.checkpoint(8, 10)  // This doesn't count until it's written.

  calls = Storage.usage.calls
  expect log.usage() == Usage {
    on_disk: Storage.bytes_used(),
    waiting: 12,
    tenants: [
      Holding { tenant: 2, bytes: 6, segments: [] },
      Holding { tenant: 8, bytes: 26, segments: [1, 3] },
    ],
  }

  expect Storage.usage.calls == calls
}

test "a tenant's segments are listed once each and ascending, wherever its copies have gone" {
  var log = tenantlog.open(old_after(20))
  for n in 1..=3 { _ = write(edit log, 1, "scatter {n}") }

  // The first record joins the third.
  log = restart(Options { max_age: 20 })
  expect log.reclaim(_ => none).bytes_copied == 10
  expect log.usage().tenants == [Holding { tenant: 1, bytes: 30, segments: [2, 3] }]
  expect log.usage().on_disk == Storage.bytes_used()
}

test "a segment whose size is unknown counts as a full one, until it's measured or deleted" {
  var log = tenantlog.open(old_after(20))
  for tenant in [1, 2] { _ = write(edit log, u32(tenant), "quiet one") }

  Storage.kill_program()
  miscount = 5000 - Storage.size(1)
  with Storage = HidesSize { segment: 1 } {
    log = tenantlog.open(Options { segment_size: 5000 })
    if each(true, false) { _ = log.reclaim(_ => none) }
  }

  expect log.usage().on_disk == Storage.bytes_used() + miscount
  expect recovered(log, 1) == ["quiet one"]

  if each(true, false) {
    _ = log.reclaim(_ => none)
  } else {
    log.checkpoint(1, 10)
    with Storage = HidesSize { segment: 1 } { expect log.reclaim(_ => none).segments_deleted == 1 }
  }

  expect log.usage().on_disk == Storage.bytes_used()

  // Either way, there's nothing more to ask.
  calls = Storage.usage.calls
  _ = log.reclaim(_ => none)
  expect Storage.usage.calls == calls
}
