// A hundred thousand clients leave, each with a record waiting. It panics if a later segment still
// pays for them, if the one that stays loses a record, or if an id can't be used again.

import tenantlog { Options, SharedLog }
import ../simulated_disk { SimulatedDisk }
import ../storage { Storage }

const client_count: u32 = 100_000
const staying = client_count

fn append_for_all(edit log: SharedLog, record: Str) {
  for tenant in 0..=staying { _ = log.append(tenant, record) }
}

fn drain(edit log: SharedLog) {
  while log.has_waiting() { _ = log.flush() }
}

fn recovered(log: SharedLog, tenant: u32) -> List<Text> {
  var records = List<Text>()
  log.recover(tenant, 0, (_, record) => records.push(record.utf8_lossy()))
  records
}

fn remove_all() {
  var log = tenantlog.open()
  append_for_all(edit log, "durable")
  drain(edit log)
  append_for_all(edit log, "waits")

  start = Clock.monotonic()
  for tenant in 0..client_count { log.remove(tenant) }
  Console.print("removing them took {(Clock.monotonic() - start).ms()} ms")
  drain(edit log)
}

fn reuse_ids() {
  // With these, the next batch starts a segment, and makes the first one old.
  var log = tenantlog.open(Options { segment_size: 1, max_age: 1 })
  _ = log.append(staying, "later")
  drain(edit log)
  _ = log.reclaim(_ => none)
  Console.print("{log.usage().on_disk} bytes are left on the disk")
  if log.usage().on_disk > 1000 { panic("the past clients still take room") }

  append_for_all(edit log, "new")
  drain(edit log)
  if recovered(log, staying) != ["durable", "waits", "later", "new"] { panic("a lost record") }
  for tenant in 0..client_count {
    if recovered(log, tenant) != ["new"] { panic("a wrong record") }
  }
}

fn main() {
  var disk = SimulatedDisk.new()
  with Storage = edit disk { remove_all() }
  disk.cut_power()
  with Storage = edit disk { reuse_ids() }
}
