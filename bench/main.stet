// Times the log with 500 tenants on the simulated disk, and checks all that they recover.

import random
import tenantlog { Lsn, SharedLog }
import ../simulated_disk { SimulatedDisk, Usage }
import ../storage { Storage }

const tenant_count = 500
const record_count = 10_000_000
const checkpoint_cost = 256 << 10

// Of each tenant's records, the first `saved` are in its checkpoint, which is at `saved_lsn`.
data Tenant { records: Int = 0, saved: Int = 0, saved_lsn: Lsn = 0 }

pub data Load { name: Str, busy_tenants: Int, records_per_flush: Int }

pub const loads = [
  Load { name: "even, small batches", busy_tenants: tenant_count, records_per_flush: 500 },
  Load { name: "even, full batches", busy_tenants: tenant_count, records_per_flush: 10_000 },
  Load { name: "even, overloaded", busy_tenants: tenant_count, records_per_flush: 200_000 },
  Load { name: "10 busy, overloaded", busy_tenants: 10, records_per_flush: 200_000 },
]

// Each record has 50 to 150 bytes, and starts with its tenant and its number.
fn write(load: Load, edit tenants: [Tenant]) -> Int {
  var log = tenantlog.open(), rng = random.new(1), record = [u8(0); 150], bytes_copied = 0
  for n in 1..=record_count {
    id = rng.below(if n % 1000 == 0 { tenant_count } else { load.busy_tenants })
    record.store_le32(0, u32(id))
    record.store_le32(4, u32(tenants[id].records))
    tenants[id].records += 1
    _ = log.append(u32(id), record[..50 + n % 101])
    if n % load.records_per_flush == 0 {
      while log.has_waiting() { _ = log.flush() }
    }

    if n % 200_000 == 0 { bytes_copied += reclaim(edit log, edit tenants) }
  }

  while log.has_waiting() { _ = log.flush() }
  bytes_copied
}

fn reclaim(edit log: SharedLog, edit tenants: [Tenant]) -> Int {
  reclaimed = log.reclaim(_ => checkpoint_cost)
  for request in reclaimed.requests {
    edit tenant = tenants[request.tenant]
    tenant.saved = tenant.records
    tenant.saved_lsn = log.status(request.tenant).durable
    log.checkpoint(request.tenant, tenant.saved_lsn)
  }

  reclaimed.bytes_copied
}

fn recover_all(log: SharedLog, tenants: [Tenant]) -> Int {
  var total = 0
  for id, tenant in tenants {
    var next = tenant.saved
    log.recover(u32(id), tenant.saved_lsn, (_, record) => {
      if record.load_le32(0) != id or record.load_le32(4) != next { panic("a wrong record") }
      next += 1
    })

    if next != tenant.records { panic("a lost record") }
    total += next - tenant.saved
  }

  total
}

pub fn run(load: Load) {
  var disk = SimulatedDisk.new(), tenants = List.filled(tenant_count, Tenant {})
  start = Clock.monotonic()
  bytes_copied = with Storage = edit disk { write(load, edit tenants) }
  writing = Clock.monotonic() - start

  Console.print(load.name)
  Console.print("  writing     {writing.micros() * 1000 / record_count} ns a record")
  Console.print("  flushes     {disk.usage.flushes.with_commas()}")
  Console.print(
    "  written     {disk.usage.bytes_written >> 20} MiB, {bytes_copied >> 20} of it copies"
  )
  Console.print("  kept        {disk.bytes_used() >> 20} MiB in {disk.segments().size} segments")

  disk.cut_power()
  with Storage = edit disk {
    restart = Clock.monotonic()
    log = tenantlog.open()
    opened = Clock.monotonic()
    records = recover_all(log, tenants)
    Console.print("  opening     {(opened - restart).ms()} ms")
    Console.print(
      "  recovering  {(Clock.monotonic() - opened).ms()} ms for {records.with_commas()} records"
    )
  }
}

fn main() {
  for load in loads { run(load) }
}
