// Tears a megabyte of each repeated byte, and of lookalikes of the log's heads. It fails if any of
// them stops the log from opening, or costs another tenant its record.

import random
import tenantlog
import ../core/disk
import ../format/frames
import ../format/preambles { LogId, Preamble }
import ../simulated_disk { SimulatedDisk }
import ../storage { Storage }

const record_size = 1_000_000

// Before the record come its batch's head, its entry's four numbers, and its own size.
const record_offset = frames.head_size + 9

// `make_record` is given the place in the segment that its record will have.
fn tear(is_head_lost: Bool, make_record: fn(Size) -> List<u8>) {
  var simulated = SimulatedDisk.new()
  start = with Storage = edit simulated {
    var log = tenantlog.open()
    _ = log.append(1, "acked")
    _ = log.flush()
    size = Storage.size(1)
    _ = log.append(2, make_record(size + record_offset))
    _ = log.flush()
    disk.truncate(1, 600_000)
    size
  }

  if is_head_lost { simulated.damage(1, start) }
  with Storage = edit simulated {
    log = tenantlog.open()
    var records = List<Text>()
    log.recover(1, 0, (_, record) => records.push(record.utf8_lossy()))
    if records != ["acked"] or log.status(2).appended != 0 { panic("the wrong records were kept") }
  }
}

// Each head is right for its place, and has its own guess at the log's secrets.
fn lookalikes(at: Size, edit rng: random.Rng) -> List<u8> {
  var record = List<u8>(), head = List<u8>()
  while record.size < record_size {
    log = LogId.of(rng.bytes(preambles.id_size))
    guess = Preamble.new(log, salt: u32(rng.below(1 << 32)))
    frames.begin(edit head)
    frames.finish(edit head, :batch, guess, 1, at + record.size)
    record.extend(head)
  }

  record
}

fn main() {
  var rng = random.new(1)
  for is_head_lost in [false, true] {
    for byte in 0..=u8(255) { tear(is_head_lost, _ => List.filled(record_size, byte)) }
    for _ in 0..20 { tear(is_head_lost, at => lookalikes(at, edit rng)) }
  }
}
