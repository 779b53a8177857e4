// The checkpoints that `reclaim` asks for.

import ../format/fields { TenantId }
import ./ledger { Lsn }

// The tenant should checkpoint at `through` or later.
pub data CheckpointRequest { tenant: TenantId, through: Lsn, reason: Reason }

// If several apply, the first of them is given.
pub type Reason =
  | unreadable(Text)  // Some of its records couldn't be read for copying, for the reason given.
  | quota             // Its live bytes are over three quarters of its quota.
  | space             // The log's use is high, and this tenant is among the largest.
  | cheaper           // It keeps an old segment alive, and a checkpoint costs less than copying.

table rank(reason: Reason) -> Int {
  :unreadable(_) => 1
  :quota         => 2
  :space         => 3
  :cheaper       => 4
}

// Merges each tenant's requests into one, which takes the place of its first.
pub fn one_each(asked: [CheckpointRequest]) -> List<CheckpointRequest> {
  var merged = Map<TenantId, CheckpointRequest>()
  for request in asked {
    merged[request.tenant] = merge(merged.get(request.tenant) else request, request)
  }

  merged.values()
}

// Of several records that couldn't be read, it's the furthest whose reason is given.
fn merge(a: CheckpointRequest, b: CheckpointRequest) -> CheckpointRequest {
  is_first = (rank(a.reason), -a.through) < (rank(b.reason), -b.through)
  CheckpointRequest {
    tenant: a.tenant,
    through: max(a.through, b.through),
    reason: if is_first { a.reason } else { b.reason },
  }
}
