// The loss of anything that a `close` covered is reported.

import tenantlog { Damaged, Options, Status }
import ../core/disk
import ../simulated_disk { SimulatedDisk }
import ../storage { Storage }
import ./helpers { check_refused, recovered, snapshot, write }
import ./histories { Steps }

with Storage = SimulatedDisk.new()

test "a closed log that's cut short, or has no segment, is refused until its end is put back" {
  records = List.filled_by(5, n => "{n}".repeat(1000))
  var log = tenantlog.open()
  for record in records { _ = write(edit log, 1, record) }
  log.close()
  if each(true, false) {
    _reopened = tenantlog.open()
    Storage.cut_power()
  }

  whole = Storage.read(1, 0, Storage.size(1))
  for size in 0..whole.size {
    disk.truncate(1, size)
    check_refused(1)
    Storage.append(1, size, whole[size..])
    expect recovered(tenantlog.open(), 1) == records
  }

  disk.remove(1)
  check_refused(1)
  disk.create(1, whole)
  expect recovered(tenantlog.open(), 1) == records
}

test "a seal that's missing, cut short or changed is refused" {
  var log = tenantlog.open()
  _ = write(edit log, 1, "a")
  log.close()

  var seal = Storage.seal else panic("a log has a seal")
  at = each(0..seal.size)
  if each(true, false) { seal[at] ^= 1 } else { seal.truncate(at) }
  Storage.seal = if each(true, false) { seal } else { none }
  check_refused(0)
}

test "closing costs one flush, and reopening one" {
  log = tenantlog.open()
  flushes = Storage.usage.flushes
  log.close()
  expect Storage.usage.flushes == flushes + 1
  _ = tenantlog.open()
  expect Storage.usage.flushes == flushes + 2
}

// Segments are counted from the newest.
type Loss = segment(u8) | end_of_segment(u8, u8) | seal

fn Loss.happen(self) {
  left = Storage.segments().reversed()
  match self {
    :seal => Storage.seal = none
    :segment(_) | :end_of_segment(_, _) if left.is_empty() => {}
    :segment(choice) => disk.remove(left[Int(choice) % left.size])
    :end_of_segment(choice, size) => {
      id = left[Int(choice) % left.size]
      disk.truncate(id, max(Storage.size(id) - size, 0))
    }
  }
}

test "whatever is lost, a tenant gets all that was covered by a close, or is told" (
  earlier: Steps,
  later: Steps,
  losses: List<Loss>,
) {
  options = Options { segment_size: 70, max_age: 20 }
  databases = histories.run_new_log(earlier + [:close] + later, options)
  for loss in losses { loss.happen() }

  before = snapshot()
  if before.segments.is_empty() and before.seal is none { return }  // That's a new log's disk.

  log = tenantlog.open() catch Damaged(_) {
    expect not losses.is_empty() and snapshot() == before
    return
  }

  for tenant, database in databases {
    Status { checkpoint, durable, .. } = log.status(u32(tenant))
    expect checkpoint >= database.covered.checkpoint and durable >= database.covered.durable
    records = recovered(log, u32(tenant), database.saved) catch _ {
      expect not losses.is_empty()
      continue
    }

    kept = database.unsaved.filter(record => record.lsn <= durable)
    expect records == kept.map(record => record.bytes.utf8_lossy())
  }
}
