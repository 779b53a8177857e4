// Has tenants log bursts one after another, under a memory limit that's far less than their total.
// It fails if their queues keep the memory.

import tasks
import tenantlog { Options }
import ../simulated_disk { SimulatedDisk }
import ../storage { Storage }

const tenant_count = 100
const limits = tasks.Limits { memory: 64 << 20 }

fn log_bursts() {
  record = List.filled(1000, u8(0))
  with Storage = SimulatedDisk.new() {
    var log = tenantlog.open(Options { segment_size: 1 << 20 })
    for id in 0..tenant_count {
      tenant = u32(id)
      for _ in 0..4000 { _ = log.append(tenant, record) }
      while log.has_waiting() { _ = log.flush() }
      log.checkpoint(tenant, log.status(tenant).durable)
      _ = log.reclaim(_ => none)
    }
  }
}

fn main() { tasks.isolated(limits, () => log_bursts()) }
