// What a torn write holds never stops the log from opening.

import codec
import tenantlog { Status }
import ../core/disk
import ../simulated_disk { SimulatedDisk }
import ../storage { Storage }
import ./helpers { recovered, restart, write }

with Storage = SimulatedDisk.new()

fn check_only_the_torn_write_is_lost() {
  log = restart()
  expect recovered(log, 1) == ["acked"]
  expect log.status(2) == Status { checkpoint: 0, durable: 0, appended: 0 }
}

// A segment in the second format, whose salt is 2316818018. Tenant 1 has flushed "acked", and this
// ends where tenant 2's megabyte of 0xd3 starts.
const unlucky_segment =
  "54454e4c4f47320a62d6178a09985fdac10200000000000000d27761f10000fc1c20e4b20e00000000000000"
    + "10d72f9f000100060561636b65644f0f108f3ea6f795b24d420f000000000091707c33000200c3843dc0843d"

const unlucky_seal = "00000000000000000000000000000000ea9a7042"

test "an old log opens whose torn megabyte has a head's CRC in it" {
  var bytes = codec.from_hex(unlucky_segment) else panic("it's hex")
  bytes.grow_to(600_000, 0xd3)
  disk.create(1, bytes)
  Storage.seal = codec.from_hex(unlucky_seal)
  check_only_the_torn_write_is_lost()
}

test "and so does a new one with the same salt" {
  Random.below.answer_next(2316818018)
  var log = tenantlog.open()
  _ = write(edit log, 1, "acked")
  _ = log.append(2, List.filled(1_000_000, u8(0xd3)))
  _ = log.flush()
  disk.truncate(1, 600_000)
  check_only_the_torn_write_is_lost()
}
