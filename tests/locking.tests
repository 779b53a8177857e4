// Several programs that want the same disk at the same time.

import tasks
import tenantlog { Ack, InUse, Options, SharedLog }
import ../simulated_disk { SimulatedDisk, Usage }
import ../storage { SegmentId, Storage }
import ./helpers { recovered, write }

with Storage = SimulatedDisk.new()

type Timing = before_listing | before_reading | before_cutting | afterward

// The disk as a second program sees it, while the first one's log flushes at the chosen point.
unique type Rival { first: SharedLog, timing: Timing, acks: List<Ack> = [] }

fn Rival.reach(edit self, point: Timing) {
  if point == @timing {
    @acks.append(@first.flush() catch e { panic("{e}") })
  }
}

Rival is Storage {
  forward lock, unlock, size, read, create, append, sync, remove, save_seal, load_seal

  fn list(edit self) -> Storage.list {
    @reach(:before_listing)
    ids = Storage.list()
    @reach(:before_reading)
    ids
  }

  fn truncate(edit self, segment: SegmentId, size: Size) -> Storage.truncate {
    @reach(:before_cutting)
    Storage.truncate(segment, size)
  }
}

test "a second opening is refused, wherever in it the first log's flush falls" {
  var first = tenantlog.open()
  records = ["a".repeat(100), "b".repeat(100)]
  _ = write(edit first, 1, records[0])
  _ = first.append(1, records[1])

  var rival = Rival { first, timing: each(Timing.all) }, is_refused = false
  with Storage = edit rival {
    _ = tenantlog.open() catch InUse(_) { is_refused = true }
  }

  expect rival.acks + rival.first.flush() == [Ack { tenant: 1, durable: 202 }]
  _ = take rival
  expect recovered(tenantlog.open(), 1) == records
  expect is_refused
}

test "an opening that's refused only asks for the lock, and the first log carries on" {
  var first = tenantlog.open()
  for _ in 0..2 {
    Storage.usage = Usage {}
    expect tenantlog.open() fails InUse {}
    expect Storage.usage == Usage { calls: 1 }
  }

  _ = write(edit first, 1, "first")
  first.close()
  expect recovered(tenantlog.open(), 1) == ["first"]
}

test "a log that's dropped or closed lets the next one open, even if the closing fails" {
  var first = tenantlog.open()
  _ = first.append(1, "waiting")
  if each(true, false) {
    _ = take first
  } else {
    Storage.fail_after(each(0..5))
    first.close() catch storage.Error(_) {}
    Storage.fail_after(none)
  }

  expect tenantlog.open() succeeds
}

test "so does one that has failed a write or died, and dropping it then lets nobody else in" {
  var first = tenantlog.open()
  match each(0..3) {
    0 => Storage.kill_program()
    1 => Storage.cut_power()
    else => {
      Storage.fail_after(each(0, 1))
      expect write(edit first, 1, "in doubt") fails storage.Error { .. }
    }
  }

  second = tenantlog.open()
  _ = take first
  expect tenantlog.open() fails InUse {}
  second.close()
}

// A disk that takes its time, so that other tasks run in the middle of the log's calls.
type SlowDisk { delay: Duration }

fn SlowDisk.pause(self) { _ = Timer.sleep(@delay) }

SlowDisk is Storage {
  forward lock, unlock, size, read, append, remove, save_seal, load_seal

  fn list(self) -> Storage.list {
    ids = Storage.list()
    @pause()
    ids
  }

  fn create(self, segment: SegmentId, bytes: [u8]) -> Storage.create {
    @pause()
    Storage.create(segment, bytes)
  }

  fn sync(self, segment: SegmentId) -> Storage.sync {
    @pause()
    Storage.sync(segment)
  }

  fn truncate(self, segment: SegmentId, size: Size) -> Storage.truncate {
    @pause()
    Storage.truncate(segment, size)
  }
}

type Few = Int where 0 <= it < 6

// Its times are in milliseconds.
data Program { start: Few, delay: Few, records: Few, closes: Bool }

type Programs = List<Program> where 2 <= it.size <= 4

// Tries three times to open the log and write to it, and returns what was acknowledged.
fn Program.run(self, tenant: u32) -> List<Text> {
  var acked = List<Text>()
  for session in 0..3 {
    _ = Timer.sleep(Duration.from_ms(5 * @start))
    with Storage = SlowDisk { delay: Duration.from_ms(@delay) } {
      {
        var log = tenantlog.open(Options { segment_size: 70 })
        for n in 0..@records {
          _ = write(edit log, tenant, "{session}.{n}")
          acked.push("{session}.{n}")
        }

        if @closes { log.close() }
      } catch InUse(_) {}
    }
  }

  acked
}

test "however programs' openings overlap, each keeps what was acknowledged" (programs: Programs) {
  acked = tasks.map_index(programs.size, tenant => programs[tenant].run(u32(tenant)))
  log = tenantlog.open()
  for tenant, records in acked { expect recovered(log, u32(tenant)) == records }
}
