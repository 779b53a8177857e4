// Runs the log beside plain lists of each tenant's records, while the disk fails and loses power.

import random
import tenantlog { Options, SharedLog }
import ../simulated_disk { SimulatedDisk, Usage }
import ../storage { Storage }
import ./helpers { drain }

// The helpers go by this line to know the fake. Each test provides one with a seed of its own.
with Storage = SimulatedDisk.new()

const tenant_count = 4
const options = Options { batch_size: 60, segment_size: 150, max_age: 100 }

type Tenant = Int where 0 <= it < tenant_count
type Few = Int where 0 <= it < 8

type Step =
  | append(Tenant, Few)  // The number sets the record's size.
  | flush
  | checkpoint(Tenant, Few)  // It leaves that many of the acknowledged records.
  | reclaim(Few)             // The number sets the cost of a checkpoint.
  | fail_after(Few)
  | restart
  | cut_power

type Steps = List<Step> where it.size <= 60

data Record { lsn: Int, text: Text }

// What a tenant knows. `acked` and `saved` are LSNs.
data Database { records: List<Record> = [], acked: Int = 0, saved: Int = 0 }

unique type World {
  log: SharedLog,
  databases: List<Database> = List.filled(tenant_count, Database {}),
  records_made: Int = 0,
  bytes_copied: Int = 0,
  requests: Int = 0,
  segments_deleted: Int = 0,
}

fn World.new() -> World { World { log: tenantlog.open(options) } }

fn World.run(edit self, steps: [Step]) {
  for step in steps {
    @take_step(step) catch storage.Error(_) {
      if @records_made % 2 == 0 { Storage.cut_power() }
      @restart()
    }
  }
}

fn World.take_step(edit self, step: Step) {
  match step {
    :append(tenant, size) => {
      // No record's text is part of another's, so a segment can be searched for it.
      @records_made += 1
      text = "<{tenant}.{@records_made}{"-".repeat(size * size * 2)}>"
      @databases[tenant].records.push(Record { lsn: @log.append(u32(tenant), text), text })
    }
    :flush => for ack in @log.flush() { @databases[ack.tenant].acked = ack.durable }
    :checkpoint(tenant, left) => {
      edit database = @databases[tenant]
      acked = database.records.filter(record => record.lsn <= database.acked)
      record = acked.get(acked.size - 1 - left) else return
      database.saved = max(database.saved, record.lsn)
      @log.checkpoint(u32(tenant), record.lsn)
    }
    :reclaim(cost) => {
      reclaimed = @log.reclaim(_ => if cost == 7 { none } else { cost * 40 })
      @bytes_copied += reclaimed.bytes_copied
      @requests += reclaimed.requests.size
      @segments_deleted += reclaimed.segments_deleted
    }
    :fail_after(calls) => Storage.fail_after(calls)
    :restart => @restart()
    :cut_power => {
      Storage.cut_power()
      @restart()
    }
  }
}

// A record that wasn't acknowledged may survive, but only with all those before it.
fn World.restart(edit self) {
  @log = tenantlog.open(options) catch storage.Error(_) {
    Storage.cut_power()
    tenantlog.open(options)
  }

  Storage.fail_after(none)
  for tenant, edit database in @databases {
    durable = @log.status(u32(tenant)).durable
    expect durable >= database.acked
    expect durable == 0 or database.records.any(record => record.lsn == durable)
    database.records.retain(record => record.lsn <= durable)
    database.acked = durable
  }

  @check_recovery()
}

fn Database.unsaved(self) -> List<Record> {
  @records.filter(record => @saved < record.lsn <= @acked)
}

fn holds_any(segment: Size, records: [Record]) -> Bool {
  bytes = Storage.read(segment, 0, Storage.size(segment))
  records.any(record => bytes.contains(record.text))
}

fn World.check_recovery(self) {
  for tenant, database in @databases {
    var records = List<Record>()
    Storage.usage = Usage {}
    @log.recover(u32(tenant), database.saved, (lsn, bytes) => {
      records.push(Record { lsn, text: bytes.utf8_lossy() })
    })

    expect records == database.unsaved()
    segments_read = Storage.usage.segments_read.keys()
    expect segments_read.all(segment => holds_any(segment, records))
  }
}

// With the faults over, everything can be flushed, and no segment is kept for nothing.
fn World.finish(edit self) {
  Storage.fail_after(none)
  drain(edit @log)
  for tenant, edit database in @databases {
    database.acked = database.records.last()?.lsn else 0
    @log.checkpoint(u32(tenant), database.saved)
  }

  _ = @log.reclaim(_ => none)
  @check_recovery()
  needed = @databases.flat_map(database => database.unsaved())
  segments = Storage.segments()
  expect segments[..segments.size - 1].all(segment => holds_any(segment, needed))

  Storage.cut_power()
  @restart()
}

// Tenant 0 is busy and checkpoints often. The others write now and then, and seldom checkpoint.
fn workload(seed: u64, size: Size, has_faults: Bool) -> List<Step> {
  var rng = random.new(seed)
  List.filled_by(size, _ => match rng.below(if has_faults { 32 } else { 29 }) {
    0..=8 => Step.append(0, rng.below(8))
    9..=12 => :append(rng.between(1, tenant_count - 1), rng.below(4))
    13..=20 => :flush
    21..=23 => :checkpoint(0, rng.below(2))
    24 => :checkpoint(rng.below(tenant_count), rng.below(3))
    25..=28 => :reclaim(rng.below(8))
    29 => :fail_after(rng.below(8))
    30 => :restart
    else => :cut_power
  })
}

test "the log agrees with plain lists, whatever is done to it" (steps: Steps, seed: u64) {
  with Storage = SimulatedDisk.new(seed) {
    var world = World.new()
    world.run(steps)
    world.finish()
  }
}

test "and through a long run with faults" (seed: u64) {
  set_time_limit(120s)
  with Storage = SimulatedDisk.new(seed) {
    var world = World.new()
    world.run(workload(seed, 400, true))
    world.finish()
  }
}

test "and when any one call to the disk fails, in a run that copies, asks and deletes" {
  set_time_limit(120s)
  steps = workload(1, 150, false)
  calls = with Storage = SimulatedDisk.new() {
    var world = World.new()
    world.run(steps)
    expect world.bytes_copied > 0 and world.requests > 0 and world.segments_deleted > 0
    Storage.usage.calls
  }

  for call in 0..calls {
    for seed in 0..4 {
      with Storage = SimulatedDisk.new(u64(seed)) {
        var world = World.new()
        world.records_made = seed  // This decides whether the power fails too.
        Storage.fail_after(call)
        world.run(steps)
        world.finish()
      }
    }
  }
}
