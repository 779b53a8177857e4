// The loss of anything that a `close` covered is reported.

import tenantlog { Damaged }
import ../core/disk
import ../simulated_disk { SimulatedDisk }
import ../storage { Storage }
import ./helpers { recovered, snapshot, write }

with Storage = SimulatedDisk.new()

fn check_refused(segment: Size) {
  before = snapshot()
  expect tenantlog.open() fails Damaged { segment }
  expect snapshot() == before
}

test "a closed log that's cut short, or has no segment, is refused until its end is put back" {
  records = List.filled_by(5, n => "{n}".repeat(1000))
  var log = tenantlog.open()
  for record in records { _ = write(edit log, 1, record) }
  log.close()
  if each(true, false) {
    _reopened = tenantlog.open()
    Storage.cut_power()
  }

  whole = Storage.read(1, 0, Storage.size(1))
  for size in 0..whole.size {
    disk.truncate(1, size)
    check_refused(1)
    Storage.append(1, size, whole[size..])
    expect recovered(tenantlog.open(), 1) == records
  }

  disk.remove(1)
  check_refused(1)
  disk.create(1, whole)
  expect recovered(tenantlog.open(), 1) == records
}
