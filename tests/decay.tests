// Runs the log while its records go bad and stay bad. Only their own tenants may notice, except
// that the last batch of a log that wasn't closed may be dropped.

import random
import tenantlog { Damaged, Lsn, Options, SharedLog }
import ../simulated_disk { SimulatedDisk }
import ../storage { Storage }
import ./helpers {
  NoRoomForSeal, damage_record, drain, recovered, restart, restore, snapshot, write,
}

with Storage = SimulatedDisk.new()

const options = Options { segment_size: 200, max_age: 30 }
const tenant_count = 3
const bystander: u32 = 9  // Its records aren't checked.

type Tenant = u32 where it < tenant_count
type Tenants = List<Tenant> where 1 <= it.size <= 4
type Calls = Size where it < 16

type Step =
  | batch(Tenants)
  | damage(u8, u8)  // It picks a record, counting from the newest, and one of its bytes.
  | checkpoint(Tenant)
  | remove(Tenant)
  | reclaim
  | close
  // The power fails, maybe during a write, and again after that many calls of the next opening.
  | crash(Bool, Calls)
  | fill_up  // A write is torn, and the next opening has no room for a seal.

type Steps = List<Step> where it.size <= 40

data Record { tenant: u32, lsn: Lsn, text: Text, batch: Int, is_damaged: Bool = false }

type World {
  records: List<Record> = [],  // those that are acknowledged, and not checkpointed
  batches: Int = 0,
  closed_batch: Int = 0,         // the last one that a `close` has covered
  droppable_batch: Int? = none,  // the last one, if it came after that and has just been damaged
}

fn World.take_step(edit self, take log: SharedLog, step: Step) -> SharedLog {
  match step {
    :batch(tenants) => {
      @batches += 1
      for n, tenant in tenants {
        text = "<{@batches}.{n}|{@batches}.{n}>"  // No flipped bit makes it another's.
        @records.push(Record { tenant, lsn: log.append(tenant, text), text, batch: @batches })
      }

      _ = log.flush()
      @droppable_batch = none
    }
    :damage(choice, byte) => @damage(choice, byte)
    :checkpoint(tenant) => {
      log.checkpoint(tenant, log.status(tenant).durable)
      drain(edit log)
      @records.retain(record => record.tenant != tenant)
    }
    :remove(tenant) => {
      log.remove(tenant)
      @records.retain(record => record.tenant != tenant)
      expect log.status(tenant).durable == 0
    }
    :reclaim => _ = log.reclaim(_ => none)
    :close => {
      log.close()
      (@closed_batch, @droppable_batch) = (@batches, none)
      return @open_after_power_cut()
    }
    :crash(is_writing, calls) => {
      if is_writing {
        Storage.fail_after(calls % 2)
        expect write(edit log, bystander, "torn") fails storage.Error { .. }
      }

      Storage.cut_power()
      Storage.fail_after(calls / 2)
      _ = tenantlog.open(options) catch storage.Error(_) {}
      return @open_after_power_cut()
    }
    :fill_up => {
      Storage.fail_after(0)
      expect write(edit log, bystander, "torn") fails storage.Error { .. }
      with Storage = NoRoomForSeal {} { log = tenantlog.open(options) }
      @note_dropped_batch(log)
    }
  }

  log
}

fn World.damage(edit self, choice: Int, byte: Int) {
  last_batch = @records.last()?.batch else return
  edit record = @records[@records.size - 1 - choice % @records.size]
  if record.is_damaged { return }

  damage_record(record.text, byte % (record.text.size + 1) - 1)
  record.is_damaged = true
  if record.batch == last_batch and last_batch > @closed_batch { @droppable_batch = last_batch }
}

fn World.open_after_power_cut(edit self) -> SharedLog {
  Storage.fail_after(none)
  Storage.cut_power()
  log = tenantlog.open(options)
  @note_dropped_batch(log)
  log
}

fn World.note_dropped_batch(edit self, log: SharedLog) {
  if @droppable_batch.take() is some(batch)
      and @records.any(record => record.lsn > log.status(record.tenant).durable) {
    @records.retain(record => record.batch != batch)
  }
}

fn World.check(self, log: SharedLog) {
  for tenant in 0..u32(tenant_count) {
    own = @records.filter(record => record.tenant == tenant)
    status = log.status(tenant)
    expect status.durable == (own.last()?.lsn else status.checkpoint)

    var seen = List<(Lsn, Text)>(), is_told = false
    log.recover(
      tenant,
      status.checkpoint,
      (lsn, bytes) => seen.push((lsn, bytes.utf8_lossy())),
    ) catch Damaged(_) {
      is_told = true
    }

    expect seen == own.first_items(seen.size).map(record => (record.lsn, record.text))
    expect is_told == (seen.size < own.size)
    expect is_told == own.any(record => record.is_damaged)
  }
}

fn run(steps: [Step], seed: u64) {
  with Storage = SimulatedDisk.new(seed) {
    var world = World {}, log = tenantlog.open(options)
    for step in steps {
      log = world.take_step(log, step)
      world.check(log)
    }
  }
}

test "a tenant gets all of its records, or is told if its own are damaged" (
  steps: Steps,
  seed: u64,
) {
  run(steps, seed)
}

test "and through a long run" (seed: u64) {
  set_time_limit(120s)
  var rng = random.new(seed)
  steps = List.filled_by(200, _ => match rng.below(19) {
    0..=4 => Step.batch(List.filled_by(rng.between(1, 4), _ => u32(rng.below(tenant_count))))
    5..=6 => :damage(u8(rng.below(8)), u8(rng.below(1 << 8)))
    7..=8 => :checkpoint(u32(rng.below(tenant_count)))
    9..=10 => :reclaim
    11 => :close
    12 => :remove(u32(rng.below(tenant_count)))
    13..=14 => :fill_up
    else => :crash(rng.chance(0.5), rng.below(16))
  })

  run(steps, seed)
}

// Tenants 1 and 2 have a record in an old segment. Tenant 3's fills a segment, and is checkpointed
// by the last batch.
const earlier_records: List<Text> = ["one", "two", "x".repeat(200)]

fn log_to_reclaim() -> SharedLog {
  var log = tenantlog.open(options)
  for n, record in earlier_records { _ = write(edit log, u32(n + 1), record) }
  log.checkpoint(3, log.status(3).durable)
  _ = write(edit log, bystander, "last")
  log
}

// The opening may be refused. If it isn't, nothing that the log still counts on has been deleted.
fn check_earlier_records() {
  log = tenantlog.open(options) catch Damaged(_) { return }
  var told = 0
  for n, record in earlier_records {
    checkpoint = log.status(u32(n + 1)).checkpoint
    records = recovered(log, u32(n + 1), checkpoint) catch Damaged(_) {
      told += 1
      continue
    }

    expect records == if checkpoint == 0 { [record] } else { [] }
  }

  expect told <= 1
}

test "wherever reclaim stops, no bad byte after a crash costs a record of an earlier batch" {
  set_time_limit(120s)
  var log = log_to_reclaim()
  cost: Size? = each(0, none)
  max_calls = 20
  calls = each(0..=max_calls)
  Storage.fail_after(calls)
  _ = log.reclaim(_ => cost) catch storage.Error(_) {}
  expect calls < max_calls or Storage.is_failure_ahead()

  Storage.fail_after(none)
  if each(true, false) {
    log = restart(options)
    _ = log.reclaim(_ => cost)
  }

  Storage.cut_power()
  crashed = snapshot()
  newest = Storage.segments().max() else panic("a log has a segment")
  for at in 0..Storage.size(newest) {
    with Storage = SimulatedDisk.new() {
      restore(crashed)
      Storage.damage(newest, at)
      check_earlier_records()
    }
  }
}
