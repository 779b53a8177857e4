// Has tenants log bursts one after another, under a memory limit that's far less than their total.
// It fails if their queues keep the memory, whatever the sizes of the bursts and the batches.

import random
import tasks
import tenantlog { Options }
import ../simulated_disk { SimulatedDisk }
import ../storage { Storage }

const tenant_count = 300
const limits = tasks.Limits { memory: 64 << 20 }

fn log_bursts(batch_size: Size, max_burst: Size) {
  var rng = random.new(1)
  with Storage = SimulatedDisk.new() {
    var log = tenantlog.open(Options { batch_size, segment_size: 1 << 20 })
    for id in 0..tenant_count {
      tenant = u32(id)
      record = List.filled(1 << rng.between(8, 18), u8(0))
      for _ in 0..rng.below(max_burst) / record.size { _ = log.append(tenant, record) }
      while log.has_waiting() { _ = log.flush() }
      log.checkpoint(tenant, log.status(tenant).durable)
      _ = log.reclaim(_ => none)
    }
  }
}

fn main() {
  for batch_size in [0, 10_000, 1 << 20, 1 << 40] {
    for max_burst in [1 << 20, 4 << 20] {
      Console.print("batches of {batch_size}, bursts of up to {max_burst}")
      tasks.isolated(limits, () => log_bursts(batch_size, max_burst))
    }
  }
}
