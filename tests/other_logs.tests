// A segment of another log never passes for one of this log's.

import clock { FakeRandom }
import crc
import tenantlog { CheckpointRequest, Damaged, Options, SharedLog }
import ../core/disk
import ../simulated_disk { SimulatedDisk }
import ../storage { Storage }
import ./helpers { Snapshot, check_refused, drain, recovered, restore, snapshot, write }

// Generated random numbers are mostly 0, which would make two logs alike.
with Storage = SimulatedDisk.new(), Random = FakeRandom.new()

// Every batch gets a segment of its own.
const tiny = Options { segment_size: 1, max_age: 1 }

test "a new log is refused while a power cut has brought back a segment of the old one" {
  with Storage = SimulatedDisk.new(each(0, 3)) {
    var log = tenantlog.open(tiny)
    log.checkpoint(1, write(edit log, 1, "old a"))
    _ = write(edit log, 2, "old b")
    log.close()
    for segment in [1, 2] { disk.remove(segment) }
    Storage.seal = none

    log = tenantlog.open()
    _ = write(edit log, 2, "new b")
    _ = write(edit log, 3, "new c")
    log.close()
    Storage.cut_power()
    check_refused(2)

    disk.remove(2)
    log = tenantlog.open()
    for _ in 0..2 {
      expect recovered(log, 2) == ["new b"] and recovered(log, 3) == ["new c"]
      _ = log.reclaim(_ => none)
    }
  }
}

// The CRC-32C of any such record depends only on its size.
fn with_own_crc(text: Str) -> List<u8> { concat([text, crc.crc32c(0, text).le_bytes()]) }

// Starts a log, and flushes each record by itself.
fn log_of(records: [(u32, List<u8>)], settings: Options) -> SharedLog {
  var log = tenantlog.open(settings)
  for (tenant, record) in records {
    _ = log.append(tenant, record)
    drain(edit log)
  }

  log
}

fn replace_segment(id: Size, bytes: [u8]) {
  disk.remove(id)
  disk.create(id, bytes)
}

// Replaces segment 1 with that of a closed log that has these records.
fn restore_by_mistake(records: [(u32, List<u8>)], settings: Options) {
  other = with Storage = SimulatedDisk.new() {
    log_of(records, settings).close()
    snapshot()
  }

  replace_segment(1, other.segments[1])
}

fn check_tenant_1_gets_nothing(log: SharedLog) {
  expect log.recover(1, 0, (_, _) => panic("it was given a record")) fails Damaged { segment: 1 }
}

test "a segment that's replaced under an open log gives nobody its records" {
  log = log_of([(1, with_own_crc("Mazur 9999"))], tiny)
  restore_by_mistake([(7, with_own_crc("Nowak 4000"))], tiny)
  check_tenant_1_gets_nothing(log)
}

test "a closed segment that's replaced between openings is neither recovered nor copied" {
  log_of([(1, with_own_crc("Mazur 9999")), (2, ['x'])], tiny).close()
  restore_by_mistake([(1, with_own_crc("Nowak 4000")), (2, ['x'])], tiny)

  var log = tenantlog.open(tiny)
  expect recovered(log, 2) == ["x"]
  check_tenant_1_gets_nothing(log)

  reclaimed = log.reclaim(_ => none)
  reason: tenantlog.Reason = :unreadable("segment 1 is damaged")
  expect reclaimed.bytes_copied == 0
  expect reclaimed.requests == [CheckpointRequest { tenant: 1, through: 15, reason }]
}

test "a log whose newest segment is replaced between openings is refused" {
  log_of([(1, copy "Mazur 9999".bytes)], Options {}).close()
  restore_by_mistake([(1, copy "Nowak 4000".bytes)], Options {})
  check_refused(1)
}

const tenant_count = 3
const options = Options { segment_size: 100, max_age: 20 }

type Tenant = u32 where it < tenant_count
type Step = write(Tenant) | checkpoint(Tenant) | reclaim | cut_power | close
type Steps = List<Step> where it.size <= 30

// A log's disk, and the records that each tenant hasn't checkpointed.
data History {
  disk: Snapshot = Snapshot { segments: Map(), seal: none },
  unsaved: List<List<Text>> = List.filled(tenant_count, List<Text>()),
}

// Takes the steps on a disk of its own. Each record has the name in it.
fn History.after(self, steps: [Step], name: Str) -> History {
  with Storage = SimulatedDisk.new() {
    restore(@disk)
    var log = tenantlog.open(options), unsaved = @unsaved
    for n, step in steps {
      match step {
        :write(tenant) => {
          _ = write(edit log, tenant, "{name} {n}")
          unsaved[tenant].push("{name} {n}")
        }
        :checkpoint(tenant) => {
          log.checkpoint(tenant, log.status(tenant).durable)
          drain(edit log)
          unsaved[tenant].clear()
        }
        :reclaim => _ = log.reclaim(_ => none)
        :cut_power | :close => {
          if step is :close { log.close() } else { Storage.cut_power() }
          log = tenantlog.open(options)
        }
      }
    }

    History { disk: snapshot(), unsaved }
  }
}

fn History.check(self, log: SharedLog) {
  for tenant, unsaved in @unsaved {
    expect recovered(log, u32(tenant), log.status(u32(tenant)).checkpoint) == unsaved
  }
}

test "whichever segment of another log turns up, the log is itself, or is refused until that goes" (
  own_steps: Steps,
  other_steps: Steps,
) {
  own = History {}.after(own_steps, "Mazur")
  other = History {}.after(other_steps, "Nowak")
  for id, bytes in other.disk.segments {
    if own.disk.segments.has(id) { continue }
    with Storage = SimulatedDisk.new() {
      restore(own.disk)
      disk.create(id, bytes)
      if id == Storage.segments().max() {
        check_refused(id)
        disk.remove(id)
      }

      var log = tenantlog.open(options)
      own.check(log)
      _ = log.reclaim(_ => none)
      own.check(log)
    }
  }
}
