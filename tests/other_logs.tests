// A segment of another log never passes for one of this log's.

import tenantlog { Damaged, Options }
import ../core/disk
import ../simulated_disk { SimulatedDisk }
import ../storage { Storage }
import ./helpers { check_refused, recovered, write }

with Storage = SimulatedDisk.new()

// Every batch gets a segment of its own.
const tiny = Options { segment_size: 1, max_age: 1 }

test "a new log is refused while a power cut has brought back a segment of the old one" {
  with Storage = SimulatedDisk.new(each(0, 3)) {
    var log = tenantlog.open(tiny)
    log.checkpoint(1, write(edit log, 1, "old a"))
    _ = write(edit log, 2, "old b")
    log.close()
    for segment in [1, 2] { disk.remove(segment) }
    Storage.seal = none

    log = tenantlog.open()
    _ = write(edit log, 2, "new b")
    _ = write(edit log, 3, "new c")
    log.close()
    Storage.cut_power()
    check_refused(2)

    disk.remove(2)
    log = tenantlog.open()
    for _ in 0..2 {
      expect recovered(log, 2) == ["new b"] and recovered(log, 3) == ["new c"]
      _ = log.reclaim(_ => none)
    }
  }
}
