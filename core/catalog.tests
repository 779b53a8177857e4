import ../format/preambles { LogId, Preamble }
import ../format/stamps { Stamp }

const present = Format.present(Preamble.new(LogId { bytes: [7; 16] }, salt: 0))

// Generated numbers lean small, so each is moved to some width of varint, up to `max_bits`.
data Number { low: u16, shift: u8 }

fn Number.value(self, max_bits: Int = 56) -> Size {
  (Int(@low) << (Int(@shift) % (max_bits - 15))) + Int(@low) % 128
}

data SampleSegment {
  id: Number,
  at: Number,
  size: Number,
  crc: u32,
  format: ClosedFormat,
  closed_at: Number,
}

// Each span is a choice among the closed segments, and a size.
data SampleLedger { tenant: TenantId, checkpoint: Number, copied: Number, spans: SampleSpans }

type SampleSpans = List<(u8, Number)> where it.size <= 100

test "any catalog reads back as it was saved" (
  logged: Number,
  segments: List<SampleSegment>,
  ledgers: List<SampleLedger>,
) {
  var catalog = Catalog { logged: logged.value() }
  for sample in segments {
    catalog.closed[sample.id.value()] = ClosedSegment {
      directory: Block { at: sample.at.value(), size: sample.size.value(), crc: sample.crc },
      format: sample.format,
      closed_at: sample.closed_at.value(),
    }
  }

  ids = catalog.closed.keys()
  for sample in ledgers {
    var ledger = Ledger.new(sample.checkpoint.value(55), sample.copied.value())
    for (choice, size) in sample.spans {
      if ids.is_empty() { break }
      ledger.extend(ids[Int(choice) % ids.size], ledger.durable + 1 + size.value(48))
    }

    catalog.ledgers[sample.tenant] = ledger
  }

  expect Catalog.decode(catalog.encode(), present) == catalog
}

test "and so does one of hundreds of tenants and segments, with the largest numbers" {
  top = 1 << 56
  var catalog = Catalog { logged: top }
  for n in 0..300 {
    directory = Block { at: top - n, size: top - 2 * n, crc: u32(0xffff_ffff - n) }
    catalog.closed[top - n] = ClosedSegment {
      directory,
      format: :present(Stamp { bits: u32(0xffff_ffff - n) }),
      closed_at: top - 3 * n,
    }
  }

  for n in 0..300 {
    var ledger = Ledger.new(checkpoint: top / 2 - n, copied: top - n)
    for older in 0..=n {
      ledger.extend(top - older, ledger.durable + (1 << 46) + older)
    }

    catalog.ledgers[u32(0xffff_ffff - n)] = ledger
  }

  expect Catalog.decode(catalog.encode(), present) == catalog
}
