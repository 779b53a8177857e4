import tenantlog { Damaged, Options, SharedLog }
import ../core/disk
import ../simulated_disk { SimulatedDisk, Usage }
import ../storage { Storage }
import ./helpers { damage_record, drain, record_of, recovered, restart, segment_per_batch, write }

with Storage = SimulatedDisk.new()

// Tenant 1 has records in each of segments 1 to 6, and tenant 2 in segments 2 and 4.
fn six_segments() -> SharedLog {
  var log = tenantlog.open(segment_per_batch)
  for segment in 1..=6 {
    if segment == 2 or segment == 4 { _ = log.append(2, "quiet {segment}") }
    _ = write(edit log, 1, "busy {segment}")
  }

  log
}

test "opening reads one segment, and recovery only those of its tenant" {
  _ = six_segments()
  expect Storage.segments() == [1, 2, 3, 4, 5, 6]

  Storage.usage = Usage {}
  log = tenantlog.open(segment_per_batch)
  expect Storage.usage.segments_read == Set.of([6])

  Storage.usage = Usage {}
  expect recovered(log, 2) == ["quiet 2", "quiet 4"]
  expect Storage.usage.segments_read == Set.of([2, 4])

  Storage.usage = Usage {}
  expect recovered(log, 2, after: 8) == ["quiet 4"]
  expect Storage.usage.segments_read == Set.of([4])
}

test "recovery skips the other tenants' records in a segment that it reads" {
  var log = tenantlog.open(segment_per_batch)
  _ = log.append(2, "quiet")
  _ = write(edit log, 1, "x".repeat(10_000))
  _ = write(edit log, 1, "next segment")

  Storage.usage = Usage {}
  expect recovered(log, 2) == ["quiet"]
  expect Storage.usage.bytes_read < 100
}

test "a segment is filled before it's closed" {
  var log = tenantlog.open(Options { segment_size: 1000 })

  // With its frame, each of these takes over 100 bytes and under 111.
  for _ in 0..18 { _ = write(edit log, 1, "x".repeat(76)) }
  expect Storage.segments() == [1, 2]
}

test "a segment's batches may come to its size exactly, and no more, even across a restart" {
  // With its head and its entry, each of these batches takes 31 bytes.
  options = Options { segment_size: each(61, 62) }
  var log = tenantlog.open(options)
  _ = write(edit log, 1, "a")
  if each(true, false) { log = restart(options) }
  _ = write(edit log, 1, "b")
  expect Storage.segments().size == if options.segment_size == 62 { 1 } else { 2 }
}

test "a failure at any step of closing a segment loses nothing" {
  var log = tenantlog.open(segment_per_batch)
  _ = write(edit log, 1, "a")
  Storage.fail_after(each(0..5))
  expect write(edit log, 1, "lost") fails storage.Error { .. }
  if each(true, false) { Storage.cut_power() }

  log = tenantlog.open(each(segment_per_batch, Options {}))
  _ = write(edit log, 1, "b")
  log = restart(segment_per_batch)
  _ = write(edit log, 1, "c")
  expect recovered(restart(), 1) == ["a", "b", "c"]
}

test "any bad byte in a closed segment is harmless, or is reported to a tenant that it concerns" {
  var log = six_segments(), reports = 0
  busy = recovered(log, 1)
  for at in 0..Storage.size(3) {
    Storage.damage(3, at)
    expect recovered(log, 2) == ["quiet 2", "quiet 4"]

    var seen = List<Text>()
    log.recover(1, 0, (_, record) => seen.push(record.utf8_lossy())) catch Damaged(damage) {
      expect damage.segment == 3 and seen == busy[..2]
      reports += 1
      seen = copy busy
    }

    expect seen == busy
    Storage.damage(3, at)
  }

  expect reports > "busy 3".size
}

test "a bad byte in an index never gives a tenant the records of one that's just like it" {
  var log = tenantlog.open(segment_per_batch)
  for tenant in [2, 3] { _ = log.append(u32(tenant), "tenant {tenant}") }
  _ = log.flush()
  _ = write(edit log, 1, "next segment")
  for at in 0..Storage.size(1) {
    Storage.damage(1, at)
    for tenant in [2, 3] {
      records = recovered(log, u32(tenant)) catch Damaged { segment: 1 } { continue }
      expect records == ["tenant {tenant}"]
    }

    Storage.damage(1, at)
  }
}

test "a bad bit near the end of an index costs at most ten tenants of 300" {
  records = List.filled_by(300, tenant => record_of(tenant, 1))
  var log = tenantlog.open(segment_per_batch)
  for tenant, record in records { _ = log.append(u32(tenant), record) }
  expect log.flush().size == 300
  _ = write(edit log, 999, "x")

  for at in Storage.size(1) - 200..Storage.size(1) {
    Storage.damage(1, at)
    var told = 0
    for tenant, record in records {
      own = recovered(log, u32(tenant)) catch Damaged { segment: 1 } {
        told += 1
        continue
      }

      expect own == [record]
    }

    expect told <= 10
    Storage.damage(1, at)
  }
}

test "without close, a bad byte in the last batch costs that batch and nothing else" {
  var log = tenantlog.open()
  _ = write(edit log, 1, "first")
  size = Storage.size(1)
  _ = write(edit log, 1, "last")
  Storage.damage(1, each(size..Storage.size(1)))

  log = restart()
  _ = write(edit log, 1, "next")
  expect recovered(restart(), 1) == ["first", "next"]
}

test "any bad byte before the newest segment's last batch is reported" {
  var log = tenantlog.open()
  _ = write(edit log, 1, "first")
  size = Storage.size(1)
  _ = write(edit log, 1, "second")
  for at in 0..size {
    Storage.damage(1, at)
    if size - 10 <= at < size - 4 {  // the record and its length
      log = restart()
      expect recovered(log, 1) fails Damaged { segment: 1 }
    } else {
      expect restart() fails Damaged { segment: 1 }
    }

    Storage.damage(1, at)
  }

  expect recovered(tenantlog.open(), 1) == ["first", "second"]
}

test "closing writes what's waiting, and damage to that is reported too" {
  var log = tenantlog.open(Options { batch_size: 1 })
  for record in ["first", "last"] { _ = log.append(1, record) }
  log.close()
  Storage.cut_power()
  expect recovered(tenantlog.open(), 1) == ["first", "last"]

  damage_record("last")
  log = tenantlog.open()
  expect recovered(log, 1) fails Damaged { segment: 1 }
}

test "a bad last sector of a closed log is reported" {
  var log = tenantlog.open()
  for _ in 0..5 { _ = write(edit log, 1, "x".repeat(1000)) }
  log.close()
  for at in Storage.size(1) - 512..Storage.size(1) { Storage.damage(1, at) }
  expect tenantlog.open() fails Damaged { segment: 1 }
}

test "a missing segment is reported, and only to its tenants" {
  log = six_segments()
  disk.remove(3)
  expect recovered(log, 1) fails storage.Error { .. }
  expect recovered(restart(), 2) == ["quiet 2", "quiet 4"]
}

test "a missing newest segment stops the log from opening, until it's put back" {
  var log = six_segments()
  _ = write(edit log, 2, "quiet 7")
  if each(true, false) { log.close() } else { Storage.cut_power() }
  kept = [6, 7].map(id => (id, Storage.read(id, 0, Storage.size(id))))
  for (id, _) in kept { disk.remove(id) }
  expect tenantlog.open() fails Damaged { segment: 6 }

  for (id, bytes) in kept { disk.create(id, bytes) }
  expect recovered(tenantlog.open(), 1) == List.filled_by(6, at => "busy {at + 1}")
}
