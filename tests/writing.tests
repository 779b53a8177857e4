import tenantlog { Ack, NeedsReopening, Options, OutOfRange }
import ../simulated_disk { SimulatedDisk }
import ../storage { Storage }
import ./helpers { drain, recovered, restart, write }

with Storage = SimulatedDisk.new()

test "hundreds of tenants share one flush, and each gets back its own records" {
  var log = tenantlog.open()
  for round in 0..2 {
    for tenant in 0..300 { _ = log.append(u32(tenant), "{tenant}:{round}") }
  }

  flushes = Storage.usage.flushes
  expect log.flush().size == 300
  expect Storage.usage.flushes == flushes + 1

  Storage.cut_power()
  log = tenantlog.open()
  for tenant in 0..300 {
    expect recovered(log, u32(tenant)) == ["{tenant}:0", "{tenant}:1"]
  }

  expect recovered(log, 300).is_empty()
}

test "a flush with nothing to write leaves the disk alone" {
  var log = tenantlog.open()
  usage = Storage.usage
  expect log.flush().is_empty() and Storage.usage == usage
}

test "a quiet tenant gets into the next batch, however much a busy one has queued" {
  var log = tenantlog.open(Options { batch_size: 100 })
  for _ in 0..1000 { _ = log.append(1, "busy busy") }
  lsn = log.append(2, "quiet one")
  expect log.flush() == [Ack { tenant: 1, durable: 90 }, Ack { tenant: 2, durable: lsn }]
}

test "empty records, and ones larger than a batch, come back" {
  var log = tenantlog.open(Options { batch_size: 10 })
  records: List<Text> = ["", "x".repeat(300), "", "end"]
  for record in records { _ = log.append(0xffff_ffff, record) }
  drain(edit log)
  expect recovered(restart(), 0xffff_ffff) == records
}

test "recovery starts after the LSN that it's given, and leaves out what's only queued" {
  var log = tenantlog.open()
  first = log.append(1, "a")
  last = write(edit log, 1, "b")
  queued = log.append(1, "c")
  expect recovered(log, 1, first) == ["b"] and recovered(log, 1, last).is_empty()
  expect recovered(log, 1, queued) fails OutOfRange { tenant: 1, lsn: 6, low: 0, high: 4 }
}

test "LSNs carry on after the log is opened again" {
  var log = tenantlog.open()
  first = write(edit log, 1, "a")
  log = restart()
  expect write(edit log, 1, "b") > first
  expect recovered(log, 1) == ["a", "b"]
}

test "after a failed write, the log refuses everything until it's opened again" {
  var log = tenantlog.open()
  _ = write(edit log, 1, "kept")
  Storage.fail_after(each(0, 1))
  expect write(edit log, 1, "in doubt") fails storage.Error { .. }
  expect log.append(1, "refused") fails NeedsReopening {}
  expect log.flush() fails NeedsReopening {}
  expect recovered(log, 1) fails NeedsReopening {}
  expect log.checkpoint(1, 5) fails NeedsReopening {}
  expect log.reclaim(_ => none) fails NeedsReopening {}
  expect log.close() fails NeedsReopening {}

  // Whatever the next opening shows is then durable.
  shown = recovered(tenantlog.open(), 1)
  expect shown == ["kept"] or shown == ["kept", "in doubt"]
  Storage.cut_power()
  expect recovered(tenantlog.open(), 1) == shown
}

test "a call that goes unanswered is never taken for done" {
  var log = tenantlog.open(Options { segment_size: 1 })
  _ = write(edit log, 1, "kept")

  // The next batch closes the segment, so it makes both of these calls.
  if each(true, false) {
    Storage.sync.answer_next(each(:timed_out, :canceled, :malformed))
  } else {
    Storage.create.answer_next(each(:timed_out, :canceled, :malformed))
  }

  expect write(edit log, 1, "lost") fails storage.Error { .. }
  expect log.flush() fails NeedsReopening {}
  expect Storage.append.calls.size == 2

  Storage.truncate.answer_next(each(:timed_out, :canceled, :malformed))
  expect tenantlog.open() fails storage.Error { .. }
  expect recovered(tenantlog.open(), 1) == ["kept"]
}

test "opening fails if any of its calls does" {
  var log = tenantlog.open()
  _ = write(edit log, 1, "kept")
  _ = take log
  Storage.fail_after(each(0..6))
  expect tenantlog.open() fails storage.Error { .. }
  expect recovered(tenantlog.open(), 1) == ["kept"]
}

data Stop {}

test "recovery stops at its visitor's failure" {
  var log = tenantlog.open()
  _ = write(edit log, 1, "a")
  expect log.recover(1, 0, (_, _) => fail Stop {}) fails Stop {}
}
