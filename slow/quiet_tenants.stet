// Four hundred tenants each write 8 bytes in each of 2,000 full segments. It panics if recovering
// them, or reclaiming for 100 more segments, reads too much.

import tenantlog { SharedLog }
import ../simulated_disk { SimulatedDisk, Usage }
import ../storage { Storage }

const quiet_count: u32 = 400
const busy: u32 = 999
const round_count = 2000

fn run_rounds(first: Size, count: Size) {
  record = List.filled(16_381, u8(0))
  var log = tenantlog.open(), spent = 0s, copied = 0
  for round in first..first + count {
    for tenant in 0..quiet_count { _ = log.append(tenant, u64(round).le_bytes()) }
    for _ in 0..1024 { _ = log.append(busy, record) }
    while log.has_waiting() { _ = log.flush() }
    log.checkpoint(busy, log.status(busy).durable)

    start = Clock.monotonic()
    reclaimed = log.reclaim(_ => 50 << 20)
    spent += Clock.monotonic() - start
    copied += reclaimed.bytes_copied
    if not reclaimed.requests.is_empty() { panic("a tenant was asked for a checkpoint") }
  }

  Console.print("{count} calls of reclaim copied {copied.with_commas()} bytes in {spent.ms()} ms")
}

fn recover_all(log: SharedLog) {
  start = Clock.monotonic()
  for tenant in 0..quiet_count {
    var next: u64 = 0
    log.recover(tenant, 0, (_, record) => {
      if record.load_le64(0) != next { panic("a wrong record") }
      next += 1
    })

    if next != round_count { panic("a lost record") }
  }

  Console.print("recovery took {(Clock.monotonic() - start).ms()} ms")
}

fn check_reads(edit disk: SimulatedDisk, limit: Int) {
  bytes_read = replace(edit disk.usage, Usage {}).bytes_read
  Console.print("  with its opening, that read {bytes_read.with_commas()} bytes")
  if bytes_read >= limit { panic("it read too much") }
}

fn main() {
  var disk = SimulatedDisk.new()
  with Storage = edit disk { run_rounds(0, round_count) }
  disk.usage = Usage {}
  with Storage = edit disk { recover_all(tenantlog.open()) }
  check_reads(edit disk, 100_000_000)
  with Storage = edit disk { run_rounds(round_count, 100) }
  check_reads(edit disk, 3_000_000_000)
}
