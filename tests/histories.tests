// Gives a log a generated history, for the tests that then harm its disk.

import tenantlog { Lsn, Options, Status }
import ../simulated_disk { SimulatedDisk }
import ../storage { Storage }
import ./helpers { drain }

with Storage = SimulatedDisk.new()

const tenant_count = 3

pub type Tenant = u32 where it < tenant_count
pub type Step = write(Tenant) | checkpoint(Tenant) | reclaim | cut_power | close
pub type Steps = List<Step> where it.size <= 30

pub data Record { lsn: Lsn, bytes: List<u8> }

// What one tenant knows.
pub data Database {
  saved: Lsn = 0,  // its latest checkpoint
  unsaved: List<Record> = [],  // its acknowledged records after that
  covered: Status = Status { checkpoint: 0, durable: 0, appended: 0 },  // as of the last `close`
}

pub fn new_databases() -> List<Database> { List.filled(tenant_count, Database {}) }

// Opens the log on the current disk, and takes the steps. `make_record` is given the step's number.
// Unless checkpoints are flushed, each waits for a later step, and a power cut may lose it.
pub fn run(
  steps: [Step],
  options: Options,
  edit databases: [Database],
  make_record: fn(Int) -> List<u8>,
  flushes_checkpoints: Bool = false,
) {
  var log = tenantlog.open(options)
  for n, step in steps {
    match step {
      :write(tenant) => {
        bytes = make_record(n)
        databases[tenant].unsaved.push(Record { lsn: log.append(tenant, bytes), bytes })
        drain(edit log)
      }
      :checkpoint(tenant) => {
        databases[tenant].saved = log.status(tenant).durable
        databases[tenant].unsaved.clear()
        log.checkpoint(tenant, databases[tenant].saved)
        if flushes_checkpoints { drain(edit log) }
      }
      :reclaim => _ = log.reclaim(_ => none)
      :cut_power => {
        Storage.cut_power()
        log = tenantlog.open(options)
      }
      :close => {
        log.close()
        log = tenantlog.open(options)
        for tenant, edit database in databases { database.covered = log.status(u32(tenant)) }
      }
    }
  }
}

// The same for a new log, whose records are text.
pub fn run_new_log(steps: [Step], options: Options) -> List<Database> {
  var databases = new_databases()
  run(steps, options, edit databases, n => "record {n}".into_bytes())
  databases
}
