// This file is only here for its proofs. It imports each public module, so that the claim at the
// top of tenantlog.stet covers them all.

import crc
import ./core/catalog { Catalog }
import ./core/ledger { Ledger }
import ./core/pins
import ./format/entries { Entry }
import ./format/fields { Reader, TenantId }
import ./format/index { Block }
import ./format/stamps
import ./simulated_disk
import ./storage { SegmentId }
import ./tenantlog

// No byte is at home in two segments, where recovery would find it twice.
pub proof fn one_home_at_most(ledger: Ledger, position: Int, a: SegmentId, b: SegmentId) {
  require ledger.holds(a, position), ledger.holds(b, position)
  claim a == b
}

// Each byte that a tenant hasn't checkpointed is at home in a segment that counts as needed.
pub proof fn unsaved_bytes_are_kept(catalog: Catalog, tenant: TenantId, position: Int) {
  require catalog.checkpoint(tenant) <= position < catalog.durable(tenant)
  claim any span in catalog.ledgers[tenant].spans {
    span.start <= position < span.end and catalog.needs(span.segment)
  }
}

// A checkpoint at a pin's end leaves its tenant nothing in an old segment, and no earlier one
// would.
pub proof fn the_checkpoint_asked_for_is_enough(catalog: Catalog, max_age: Size) {
  claim every pin in pins.find(catalog, max_age) {
    every span in catalog.ledgers[pin.tenant].spans {
      if catalog.is_old(span.segment, max_age) { span.end <= pin.end() }
    }
  }

  claim every pin in pins.find(catalog, max_age) {
    any span in catalog.ledgers[pin.tenant].spans {
      catalog.is_old(span.segment, max_age) and span.end == pin.end()
    }
  }
}

// An entry reads back as it was written, with its bytes' CRC, whatever its numbers are and whatever
// follows it.
pub fn entry_reads_back(entry: Entry, rest: [u8]) -> Bool {
  claim succeeds and result

  var out = List<u8>()
  entries.put(edit out, entry)
  out.extend(rest)
  placed = entries.read(out, 0, stamps.blank)
  placed.entry == entry and placed.crc == crc.crc32c(0, entry.bytes) and out[placed.end..] == rest
}

// So does a block's place, size and CRC, which an index and the catalog are made of.
pub fn block_reads_back(block: Block, rest: [u8]) -> Bool {
  claim succeeds and result

  var out = List<u8>()
  index.put_block(edit out, block)
  out.extend(rest)
  var reader = Reader.new(out)
  index.next_block(edit reader) == block and reader.rest == rest
}
