// A segment of another log never passes for one of this log's.

import clock { FakeRandom }
import crc
import tenantlog { CheckpointRequest, Damaged, Options, SharedLog }
import ../core/disk
import ../simulated_disk { SimulatedDisk }
import ../storage { Storage }
import ./helpers {
  Snapshot, check_refused, drain, old_after, recovered, restore, segment_per_batch, snapshot, write,
}
import ./histories { Database, Step, Steps }

// Generated random numbers are mostly 0, which would make two logs alike.
with Storage = SimulatedDisk.new(), Random = FakeRandom.new()

test "a new log is refused while a power cut has brought back a segment of the old one" {
  with Storage = SimulatedDisk.new(each(0, 3)) {
    var log = tenantlog.open(old_after(1))
    log.checkpoint(1, write(edit log, 1, "old a"))
    _ = write(edit log, 2, "old b")
    log.close()
    for segment in [1, 2] { disk.remove(segment) }
    Storage.seal = none

    log = tenantlog.open()
    _ = write(edit log, 2, "new b")
    _ = write(edit log, 3, "new c")
    log.close()
    Storage.cut_power()
    check_refused(2)

    disk.remove(2)
    log = tenantlog.open()
    for _ in 0..2 {
      expect recovered(log, 2) == ["new b"] and recovered(log, 3) == ["new c"]
      _ = log.reclaim(_ => none)
    }
  }
}

test "and so it is if the old log's seal, which covered nothing, was left on the disk" {
  _ = log_of([(1, ['a']), (2, ['b'])], old_after(1))
  removed = snapshot()
  for segment in [1, 2] { disk.remove(segment) }
  _ = log_of([(3, ['c'])], old_after(1))
  disk.create(2, removed.segments[2])
  check_refused(2)
}

// The CRC-32C of any such record depends only on its size.
fn with_own_crc(text: Str) -> List<u8> { concat([text, crc.crc32c(0, text).le_bytes()]) }

// Starts a log, and flushes each record by itself.
fn log_of(records: [(u32, List<u8>)], settings: Options) -> SharedLog {
  var log = tenantlog.open(settings)
  for (tenant, record) in records {
    _ = log.append(tenant, record)
    drain(edit log)
  }

  log
}

fn replace_segment(id: Size, bytes: [u8]) {
  disk.remove(id)
  disk.create(id, bytes)
}

// Replaces segment 1 with that of a closed log that has these records.
fn restore_by_mistake(records: [(u32, List<u8>)], settings: Options) {
  other = with Storage = SimulatedDisk.new() {
    log_of(records, settings).close()
    snapshot()
  }

  replace_segment(1, other.segments[1])
}

fn check_tenant_1_gets_nothing(log: SharedLog) {
  expect log.recover(1, 0, (_, _) => panic("it was given a record")) fails Damaged { segment: 1 }
}

test "a segment that's replaced under an open log gives nobody its records" {
  log = log_of([(1, with_own_crc("Mazur 9999"))], old_after(1))
  restore_by_mistake([(7, with_own_crc("Nowak 4000"))], old_after(1))
  check_tenant_1_gets_nothing(log)
}

test "nor does it if the records are large" {
  log = log_of([(1, with_own_crc("Mazur".pad_end(100_000, '-')))], segment_per_batch)
  restore_by_mistake([(7, with_own_crc("Nowak".pad_end(100_000, '-')))], segment_per_batch)
  check_tenant_1_gets_nothing(log)
}

test "a closed segment that's replaced between openings is neither recovered nor copied" {
  log_of([(1, with_own_crc("Mazur 9999")), (2, ['x'])], old_after(1)).close()
  restore_by_mistake([(1, with_own_crc("Nowak 4000")), (2, ['x'])], old_after(1))

  var log = tenantlog.open(old_after(1))
  expect recovered(log, 2) == ["x"]
  check_tenant_1_gets_nothing(log)

  reclaimed = log.reclaim(_ => none)
  reason: tenantlog.Reason = :unreadable("segment 1 is damaged")
  expect reclaimed.bytes_copied == 0
  expect reclaimed.requests == [CheckpointRequest { tenant: 1, through: 15, reason }]
}

test "a log whose newest segment is replaced between openings is refused" {
  log_of([(1, copy "Mazur 9999".bytes)], Options {}).close()
  restore_by_mistake([(1, copy "Nowak 4000".bytes)], Options {})
  check_refused(1)
}

const options = Options { segment_size: 100, max_age: 20 }

// A log's disk, and what its tenants know.
data History {
  disk: Snapshot = Snapshot { segments: Map(), seal: none },
  databases: List<Database> = histories.new_databases(),
}

// Takes the steps on a disk of its own. Each record has the name in it.
fn History.after(self, steps: [Step], name: Str, has_own_crc: Bool = false) -> History {
  with Storage = SimulatedDisk.new() {
    restore(@disk)
    var databases = @databases
    histories.run(
      steps,
      options,
      edit databases,
      n => if has_own_crc { with_own_crc("{name} {n}") } else { "{name} {n}".into_bytes() },
      flushes_checkpoints: true,
    )
    History { disk: snapshot(), databases }
  }
}

// Each tenant gets its own records, and all of them unless it's told of a replaced one of its
// homes.
fn History.check(self, log: SharedLog, replaced: Size? = none) {
  for tenant, database in @databases {
    unsaved = database.unsaved.map(record => record.bytes)
    var seen = List<List<u8>>()
    after = log.status(u32(tenant)).checkpoint
    log.recover(u32(tenant), after, (_, record) => seen.push(record)) catch Damaged(damage) {
      expect damage.segment == replaced and seen == unsaved.first_items(seen.size)
      expect log.usage().tenants
        .any(one => one.tenant == tenant and one.segments.has(damage.segment))
      continue
    }

    expect seen == unsaved
  }
}

test "whichever segment of another log turns up, the log is itself, or is refused until that goes" (
  own_steps: Steps,
  other_steps: Steps,
) {
  own = History {}.after(own_steps, "Mazur")
  other = History {}.after(other_steps, "Nowak")
  for id, bytes in other.disk.segments {
    if own.disk.segments.has(id) { continue }
    with Storage = SimulatedDisk.new() {
      restore(own.disk)
      disk.create(id, bytes)
      if id == Storage.segments().max() {
        check_refused(id)
        disk.remove(id)
      }

      var log = tenantlog.open(options)
      own.check(log)
      _ = log.reclaim(_ => none)
      own.check(log)
    }
  }
}

fn History.check_replacement(self, id: Size, bytes: [u8]) {
  for is_open in [true, false] {
    with Storage = SimulatedDisk.new() {
      restore(@disk)
      if not is_open { replace_segment(id, bytes) }
      if not is_open and id == Storage.segments().max() {
        check_refused(id)
      } else {
        var log = tenantlog.open(Options { ..options, max_age: 1 })
        if is_open { replace_segment(id, bytes) }
        @check(log, id)
        _ = log.reclaim(_ => none) catch storage.Error(_) {
          // The disk refuses to append to an open segment whose size has changed.
          expect id == Storage.segments().max() and bytes.size != @disk.segments[id].size
          check_refused(id)
          continue
        }

        @check(log, id)
      }
    }
  }
}

test "whichever segment is replaced by its twin from another log, nobody gets a wrong record" (
  steps: Steps,
  has_own_crc: Bool,
) {
  own = History {}.after(steps, "Mazur", has_own_crc)
  other = History {}.after(steps, "Nowak", has_own_crc)
  for id, bytes in other.disk.segments { own.check_replacement(id, bytes) }
}

test "nor if that log began as a copy of this one's disk, within README.md's limits" (
  earlier: Steps,
  steps: Steps,
  has_own_crc: Bool,
) {
  common = History {}.after(earlier, "Kowal", has_own_crc)
  own = common.after(steps + [:close], "Mazur", has_own_crc)
  other = common.after(steps + [:close], "Nowak", has_own_crc)
  for id, bytes in other.disk.segments {
    if bytes == own.disk.segments[id] or (has_own_crc and common.disk.segments.has(id)) { continue }
    own.check_replacement(id, bytes)
  }
}
