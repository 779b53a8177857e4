// What a torn write holds never stops the log from opening.

import crc
import random
import tenantlog { Status }
import ../core/disk
import ../format/frames
import ../format/preambles { LogId, Preamble }
import ../simulated_disk { SimulatedDisk }
import ../storage { Storage }
import ./helpers { recovered, restart, restore, snapshot, write }
import ./saved_logs

with Storage = SimulatedDisk.new()

fn check_only_the_torn_write_is_lost() {
  log = restart()
  expect recovered(log, 1) == ["acked"]
  expect log.status(2) == Status { checkpoint: 0, durable: 0, appended: 0 }
}

test "a legacy log opens whose torn megabyte has a head's CRC in it" {
  restore(saved_logs.unlucky())
  check_only_the_torn_write_is_lost()
}

test "and so does a new one with the same salt" {
  Random.below.answer_next(2316818018)
  var log = tenantlog.open()
  _ = write(edit log, 1, "acked")
  _ = log.append(2, List.filled(1_000_000, u8(0xd3)))
  _ = log.flush()
  disk.truncate(1, 600_000)
  check_only_the_torn_write_is_lost()
}

// Each pair of these is a try at guessing a head, so there are 80 billion tries.
test "of 400,000 logs, none would take another's head for its own" {
  set_time_limit(120s)
  var rng = random.new(1), heads = Set<List<u8>>(), head = List<u8>()
  for _ in 0..400_000 {
    id = LogId.of(rng.bytes(preambles.id_size))
    frames.begin(edit head)
    frames.finish(edit head, :index, Preamble.new(id, salt: u32(rng.below(1 << 32))), 1, 1000)
    heads.add(head)
  }

  expect heads.size == 400_000
}

// A tenant can't tell which sectors will be lost, but it can choose what their loss would change.
test "a tear is noticed even if it would leave a CRC as it was, whatever that was salted with" {
  var log = tenantlog.open()
  _ = write(edit log, 1, "acked")
  start = Storage.size(1)
  _ = write(edit log, 0xffff_ffff, "")
  whole = snapshot()

  for byte in 1..=u8(255) {
    change = concat([[byte], (crc.crc32c(0, [byte]) ^ crc.crc32c(0, [0])).le_bytes()])
    for at in start..=Storage.size(1) - change.size {
      var torn = copy whole
      for i, bits in change { torn.segments[1][at + i] ^= bits }
      with Storage = SimulatedDisk.new() {
        restore(torn)
        expect recovered(tenantlog.open(), 1) == ["acked"] and Storage.size(1) == start
      }
    }
  }
}
