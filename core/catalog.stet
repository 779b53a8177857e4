// What's durable in the log, and where. It's changed only by batches that have been synced, and in
// the same way whether they were just written or are being replayed.

import ../format/entries { Entry }
import ../format/fields { Malformed, TenantId }
import ../storage { SegmentId }
import ./ledger { Ledger, Lsn }

pub type Catalog { pub readonly ledgers: Map<TenantId, Ledger> = Map() }

pub fn Catalog.new() -> Catalog { Catalog {} }

pub fn Catalog.durable(self, tenant: TenantId) -> Lsn { @ledgers.get(tenant)?.durable else 0 }

// Applies an entry that's durable in that segment.
pub fn Catalog.apply(edit self, segment: SegmentId, entry: Entry) fails Malformed {
  end = Lsn.of(entry.position + entry.bytes.size) else fail Malformed {}
  edit ledger = @ledgers.get_or_insert_by(entry.tenant, () => Ledger.new())
  match entry.action {
    :add => {
      if entry.position != ledger.durable or entry.bytes.is_empty() { fail Malformed {} }
      ledger.extend(segment, end)
    }
  }
}
