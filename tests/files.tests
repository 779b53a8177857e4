// The log on the provider for real files. It runs on std's fake disk, whose ways of failing
// owe nothing to SimulatedDisk's.

import io
import random
import sim
import system { FakeDisk }
import tenantlog { InUse, Options, SharedLog }
import unix { FileControl }
import ../core/disk
import ../examples/files { Files }
import ../storage { Error, Storage }
import ./helpers { recovered, write }

with Fs, Disk, FileInfo, FileControl = FakeDisk.new(), Storage = Files.new()

const options = Options { segment_size: 100, max_age: 100 }
const max_changes = 200

// Tenant 1 writes once in each of three sessions, and tenant 2 pushes its records into old
// segments.
fn work() -> List<Text> {
  var acked = List<Text>()
  for session in 0..3 {
    {
      var log = tenantlog.open(options)
      _ = write(edit log, 1, "quiet {session}")
      acked.push("quiet {session}")
      log.checkpoint(2, write(edit log, 2, "x".repeat(100)))
      _ = log.reclaim(_ => none)
      if session == 1 { log.close() }
    } catch storage.Error(_) {}
  }

  acked
}

// A record whose write failed may be there or not.
fn check(acked: [Text]) {
  records = recovered(tenantlog.open(options), 1)
  expect records.filter(record => acked.has(record)) == acked
  expect records
    == List.filled_by(3, session => "quiet {session}").filter(text => records.has(text))
}

test "acknowledged records survive failed and lost calls, and then a power cut" {
  io.make_folders("log")
  acked = simulate(work)
  Disk.restart(Sim.below(9))
  check(acked)
}

test "and a power cut that garbles any one write" {
  io.make_folders("log")
  Disk.garbles_torn_writes = true
  Disk.power_loss_after = each(0..max_changes)
  acked = work()
  Disk.restart(each(0..3))
  check(acked)
}

test "those power cuts cover the whole run" {
  io.make_folders("log")
  expect work().size == 3 and Disk.changes_tried <= max_changes
}

test "a removal that returned survives failed and lost calls, and then a power cut" {
  io.make_folders("log")
  var log = tenantlog.open(options)
  for tenant in [1, 2] { _ = write(edit log, u32(tenant), "x".repeat(100)) }
  has_returned = simulate(() => {
    log.remove(1) catch storage.Error(_) { return false }
    true
  })

  Disk.restart(Sim.below(9))
  _ = take log
  reopened = tenantlog.open(options)
  records = recovered(reopened, 1)
  expect records.is_empty() or (not has_returned and records == ["x".repeat(100)])
  expect recovered(reopened, 2) == ["x".repeat(100)]
}

test "another program is kept out of the folder until the first log is dropped or killed" {
  io.make_folders("log")
  var first = tenantlog.open()
  with Storage = Files.new() { expect tenantlog.open() fails InUse {} }
  expect tenantlog.open() fails InUse {}
  _ = write(edit first, 1, "kept")

  if each(true, false) { _ = take first } else { Disk.kill_process() }
  with Storage = Files.new() { expect recovered(tenantlog.open(), 1) == ["kept"] }
}

test "a log that has filled its disk opens, gives back its records, and frees room" {
  set_time_limit(120s)
  io.make_folders("log")
  Disk.free_bytes = 60_000_000
  record = "x".repeat(999_997)
  var log = tenantlog.open(), acked = 0
  for _ in 0..35 { _ = write(edit log, 1, record) }
  log.checkpoint(1, 35_000_000)
  _ = write(edit log, 2, "payroll")
  loop {
    _ = write(edit log, 1, record) catch Error(error) {
      expect error.message.contains("the disk is full")
      break
    }

    acked += 1
  }

  if each(true, false) { Disk.free_bytes = 0 }
  log = tenantlog.open()
  expect recovered(log, 2) == ["payroll"]
  expect acked > 0 and recovered(log, 1, 35_000_000) == List.filled(acked, record)
  expect log.reclaim(_ => 0).segments_deleted == 2 and disk.list().min() == 3
  _ = write(edit log, 2, "bonus")
  Disk.restart(0)
  expect recovered(tenantlog.open(), 2) == ["payroll", "bonus"]
}

test "with its reserve gone too, it opens, and adds nothing to a lost write until it has room" {
  io.make_folders("log")
  var log = tenantlog.open(Options { segment_size: 20_000 })
  log.checkpoint(1, write(edit log, 1, "x".repeat(20_000)))
  _ = write(edit log, 2, "payroll")
  Disk.failing_syncs = 1
  in_doubt = "y".repeat(10_000)
  expect write(edit log, 2, in_doubt) fails Error { .. }
  io.remove("log/reserve")
  Disk.free_bytes = 0

  log = tenantlog.open()
  expect recovered(log, 2) == ["payroll", in_doubt]
  Disk.free_bytes = 1000
  if each(true, false) {
    expect log.close() fails Error { .. }
  } else {
    expect write(edit log, 2, "refused") fails Error { .. }
  }

  has_lost_power = each(true, false)
  if has_lost_power { Disk.restart(0) }
  Disk.free_bytes = 0
  log = tenantlog.open()
  expect log.reclaim(_ => 0).segments_deleted == 1
  _ = write(edit log, 2, "bonus")
  Disk.restart(0)
  expect recovered(tenantlog.open(), 2)
    == if has_lost_power { ["payroll", "bonus"] } else { ["payroll", in_doubt, "bonus"] }
}

test "a disk that refuses every write opens" {
  io.make_folders("log")
  var log = tenantlog.open()
  _ = write(edit log, 2, "payroll")
  Disk.fullness = :filling
  expect write(edit log, 1, "refused") fails Error { .. }
  expect recovered(tenantlog.open(), 2) == ["payroll"]
}

test "a segment that something else has cut short fails to be truncated, and is left as it is" {
  io.make_folders("log")
  left = each("", "hea")
  io.save("log/1", left)
  expect disk.truncate(1, 4) fails Error { .. }
  expect io.read("log/1") == left.bytes
}

type Tenant = u32 where it < 2
type Few = Int where 0 <= it < 8

type Step =
  | write(Tenant, Few)
  | checkpoint(Tenant)
  | reclaim
  | leave_room(Few)
  | fail_syncs_after(Few)
  | kill
  | cut_power(Few)

type Steps = List<Step> where it.size <= 30

// The records that a tenant was told are durable, by a flush or an opening, and one that may be.
data Database { records: List<(Size, Text)> = [], in_doubt: (Size, Text)? = none, saved: Size = 0 }

// Records of this size cross the fake disk's blocks.
const unit = 1500
const roomy = Options { segment_size: 10 * unit, max_age: 10 * unit }

// Something else takes all the room that's left, for as long as the opening and recovery last.
fn open_on_full_disk(edit databases: [Database]) -> SharedLog {
  Disk.kill_process()
  Disk.syncs_before_failure = none
  taken = replace(edit Disk.free_bytes, 0)
  log = tenantlog.open(roomy)
  for tenant, edit database in databases {
    if database.in_doubt.take() is some(record) and log.status(u32(tenant)).durable == record.0 {
      database.records.push(record)
    }

    expect recovered(log, u32(tenant), database.saved) == database.records.map(record => record.1)
  }

  Disk.free_bytes += taken
  log
}

fn run(steps: [Step]) {
  io.make_folders("log")
  var log = tenantlog.open(roomy), databases = List.filled(2, Database {})
  for n, step in steps {
    {
      match step {
        :write(tenant, units) => {
          text = "{n}".pad_end(units * unit, '-')
          record = (log.append(tenant, text), text)
          databases[tenant].in_doubt = record
          _ = log.flush()
          databases[tenant].in_doubt = none
          databases[tenant].records.push(record)
        }
        :checkpoint(tenant) => {
          databases[tenant] = Database { saved: log.status(tenant).durable }
          log.checkpoint(tenant, databases[tenant].saved)
        }
        :reclaim => _ = log.reclaim(_ => none)
        :leave_room(units) => Disk.free_bytes = units * unit
        :fail_syncs_after(syncs) => Disk.syncs_before_failure = syncs
        :kill => log = open_on_full_disk(edit databases)
        :cut_power(seed) => {
          Disk.restart(seed)
          log = open_on_full_disk(edit databases)
        }
      }
    } catch Error(_) {
      expect step is not :kill | :cut_power(_)
      log = open_on_full_disk(edit databases)
    }
  }
}

test "whatever came before, a full disk opens, and what it shows is durable" (steps: Steps) {
  run(steps + [:kill, :cut_power(0)])
}

test "and through a long run" (seed: u64) {
  set_time_limit(120s)
  var rng = random.new(seed)
  run(List.filled_by(100, _ => match rng.below(14) {
    0..=5 => Step.write(u32(rng.below(2)), rng.below(8))
    6..=7 => :checkpoint(u32(rng.below(2)))
    8..=9 => :reclaim
    10 => if rng.chance(0.2) { :leave_room(rng.below(8)) } else { :kill }
    11 => :fail_syncs_after(rng.below(8))
    else => :cut_power(rng.below(8))
  }))
}
