// Damage that's wider than one byte. A tenant gets all of its records or is told, except where the
// disk looks just as it could after a crash.

import tenantlog { Damaged }
import ../format/frames
import ../simulated_disk { SimulatedDisk }
import ../storage { Storage }
import ./helpers { recovered, write }

with Storage = SimulatedDisk.new()

test "any bad stretch of the newest segment is reported, unless it could be one torn write" {
  set_time_limit(120s)
  records: List<Text> = ["a", "second", "c"]
  var log = tenantlog.open(), starts = List<Int>()
  for record in records {
    starts.push(Storage.size(1))
    _ = write(edit log, 1, record)
  }

  if each(true, false) {
    starts.push(Storage.size(1))
    log.close()
  }

  sound = Storage.read(1, 0, Storage.size(1))
  last = starts[starts.size - 1]
  for from in 0..sound.size {
    var bytes = copy sound
    for at in from..sound.size {
      bytes[at] ^= 0xff
      with Storage = SimulatedDisk.new() {
        expect Storage.create(1, bytes) is :done

        // With no head left to say where a batch ended, all the rest could be part of it.
        if starts.find_last_where(start => start <= from) is some(batch)
            and (from >= last or (from < starts[batch] + frames.head_size and at >= last)) {
          expect recovered(tenantlog.open(), 1) == records[..batch]
        } else {
          expect tenantlog.open() fails Damaged { segment: 1 }
          expect Storage.size(1) == sound.size
        }
      }
    }
  }
}
