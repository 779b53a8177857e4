// A thousand tenants that ignore requests are scattered through a log that's filled to its limit,
// over and over. It panics if `reclaim` leaves use high, or if a record is lost.

import tenantlog { Full, Options, SharedLog }
import ../simulated_disk { SimulatedDisk }
import ../storage { Storage }

const quiet_count = 1000
const busy: u32 = 1000
const disk_limit = 512 << 20

// Logs until it's refused, and counts each quiet tenant's records.
fn fill(edit log: SharedLog, edit counts: [u32]) {
  record = List.filled(4000, u8(0))
  loop {
    for tenant, edit count in counts {
      {
        _ = log.append(busy, record)
        _ = log.append(u32(tenant), count.le_bytes())
      } catch Full(_) {
        return
      }

      count += 1
      if tenant % 100 == 0 { _ = log.flush() }
    }
  }
}

fn run(segment_size: Size) {
  var log = tenantlog.open(Options { segment_size, disk_limit })
  var counts = List.filled(quiet_count, u32(0))
  for _ in 0..4 {
    fill(edit log, edit counts)
    while log.has_waiting() { _ = log.flush() }
    log.checkpoint(busy, log.status(busy).durable)

    start = Clock.monotonic()
    reclaimed = log.reclaim(_ => 0)
    Console.print(
      "{reclaimed.segments_deleted} segments went in {(Clock.monotonic() - start).ms()} ms"
    )
    if log.usage().on_disk > disk_limit / 4 * 3 { panic("use is still high") }
  }

  for tenant, count in counts {
    var next = 0
    log.recover(u32(tenant), 0, (_, record) => {
      if record.load_le32(0) != next { panic("a wrong record") }
      next += 1
    })

    if next != count { panic("a lost record") }
  }
}

fn main() {
  for segment_size in [16 << 20, 1 << 20] {
    with Storage = SimulatedDisk.new() { run(segment_size) }
  }
}
