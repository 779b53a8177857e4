// Several programs that want the same disk at the same time.

import tenantlog { Ack, SharedLog }
import ../simulated_disk { SimulatedDisk }
import ../storage { SegmentId, Storage }
import ./helpers { recovered, write }

with Storage = SimulatedDisk.new()

type Timing = before_listing | before_reading | before_cutting | afterward

// The disk as a second program sees it, while the first one's log flushes at the chosen point.
unique type Rival { first: SharedLog, timing: Timing, acks: List<Ack> = [] }

fn Rival.reach(edit self, point: Timing) {
  if point == @timing {
    @acks.append(@first.flush() catch e { panic("{e}") })
  }
}

Rival is Storage {
  forward size, read, create, append, sync, remove

  fn list(edit self) -> Storage.list {
    @reach(:before_listing)
    ids = Storage.list()
    @reach(:before_reading)
    ids
  }

  fn truncate(edit self, segment: SegmentId, size: Size) -> Storage.truncate {
    @reach(:before_cutting)
    Storage.truncate(segment, size)
  }
}

test "a second opening is refused, wherever in it the first log's flush falls" {
  var first = tenantlog.open()
  records = ["a".repeat(100), "b".repeat(100)]
  _ = write(edit first, 1, records[0])
  _ = first.append(1, records[1])

  var rival = Rival { first, timing: each(Timing.all) }, is_refused = false
  with Storage = edit rival {
    _ = tenantlog.open() catch _ { is_refused = true }
  }

  expect rival.acks + rival.first.flush() == [Ack { tenant: 1, durable: 202 }]
  _ = take rival
  expect recovered(tenantlog.open(), 1) == records
  expect is_refused
}
