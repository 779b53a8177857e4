// The choices that keep the log within its limit, and each tenant within its quota.

import ../format/fields { TenantId }
import ./ledger { Span }

// One of a tenant's spans, which is the unit of copying.
pub data Piece { tenant: TenantId, span: Span }

// Returns how many bytes have to go, to leave at most three quarters of a limit or a quota.
pub fn excess(bytes: Int, limit: Size?) -> Int {
  if limit is some(most) { max(bytes - most * 3 / 4, 0) } else { 0 }
}
