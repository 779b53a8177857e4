// This file is only here for its proofs. It imports each public module, so that the claim at the
// top of tenantlog.stet covers them all.

import ./core/catalog { Catalog }
import ./core/ledger { Ledger }
import ./format/fields { TenantId }
import ./simulated_disk
import ./storage { SegmentId }
import ./tenantlog

// No byte is at home in two segments, where recovery would find it twice.
pub proof fn one_home_at_most(ledger: Ledger, position: Int, a: SegmentId, b: SegmentId) {
  require ledger.holds(a, position), ledger.holds(b, position)
  claim a == b
}

// Each byte that a tenant hasn't checkpointed is at home in a segment that counts as needed.
pub proof fn unsaved_bytes_are_kept(catalog: Catalog, tenant: TenantId, position: Int) {
  require catalog.checkpoint(tenant) <= position < catalog.durable(tenant)
  claim any span in catalog.ledgers[tenant].spans {
    span.start <= position < span.end and catalog.needs(span.segment)
  }
}
