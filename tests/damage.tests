// Damage that's wider than one byte. A tenant gets all of its records or is told, except where the
// disk looks just as it could after a crash.

import tenantlog { Damaged, Options }
import ../core/disk
import ../format/entries
import ../format/frames
import ../simulated_disk { SimulatedDisk }
import ../storage { Storage }
import ./helpers { recovered, restart, write }
import ./histories { Step, Steps }

with Storage = SimulatedDisk.new()

test "any bad stretch of the newest segment is reported, unless it could be one torn write" {
  set_time_limit(120s)
  records: List<Text> = ["a", "second", "c"]
  var log = tenantlog.open(), starts = List<Int>(), own_bytes = List<(Int, Int)>()
  for record in records {
    starts.push(Storage.size(1))
    _ = write(edit log, 1, record)
    end = Storage.size(1) - entries.crc_size
    own_bytes.push((end - record.size - 1, end))
  }

  is_closed = each(true, false)
  if is_closed { log.close() }

  sound = Storage.read(1, 0, Storage.size(1))
  seal = Storage.seal
  last = starts[starts.size - 1]
  for from in 0..sound.size {
    var bytes = copy sound
    for at in from..sound.size {
      bytes[at] ^= 0xff
      with Storage = SimulatedDisk.new() {
        expect Storage.create(1, bytes) is :done
        Storage.seal = seal

        // With no head left to say where a batch ended, all the rest could be part of it.
        if not is_closed
            and starts.find_last_where(start => start <= from) is some(batch)
            and (from >= last or (from < starts[batch] + frames.head_size and at >= last)) {
          expect recovered(tenantlog.open(), 1) == records[..batch]
        } else if own_bytes.any(((start, end)) => start <= from and at < end) {
          opened = tenantlog.open()
          expect recovered(opened, 1) fails Damaged { segment: 1 }
          expect Storage.size(1) == sound.size
        } else {
          expect tenantlog.open() fails Damaged { segment: 1 }
          expect Storage.size(1) == sound.size
        }
      }
    }
  }
}

test "whichever segments go missing, a tenant gets all of its records or is told" (
  steps: Steps,
  lost: List<u8>,
) {
  options = Options { segment_size: 50, max_age: 20 }

  // These losses have to show without the seal that a `close` would save.
  unclosed = steps.map(step => if step is :close { Step.cut_power } else { step })
  databases = histories.run_new_log(unclosed, options)

  // One segment stays, since a disk with none is a new log's.
  newest = Storage.segments().max()
  for choice in lost {
    left = Storage.segments().reversed()
    if left.size > 1 { disk.remove(left[Int(choice) % left.size]) }
  }

  log = restart(options) catch Damaged(_) {
    expect Storage.segments().max() != newest
    return
  }

  for tenant, database in databases {
    records = recovered(log, u32(tenant), database.saved) catch storage.Error(_) {
      expect not lost.is_empty()
      continue
    }

    expect records == database.unsaved.map(record => record.bytes.utf8_lossy())
  }
}
