// The checkpoints that `reclaim` asks for.

import ../format/fields { TenantId }
import ./ledger { Lsn }

// The tenant should checkpoint at `through` or later.
pub data CheckpointRequest { tenant: TenantId, through: Lsn, reason: Reason }

// If several apply, the first of them is given.
pub type Reason =
  | unreadable(Text)  // Some of its records couldn't be read for copying, for the reason given.
  | quota             // Its live bytes are over three quarters of its quota.
  | space             // The log's use is high, and this tenant is among the largest.
  | cheaper           // It keeps an old segment alive, and a checkpoint costs less than copying.

table rank(reason: Reason) -> Int {
  :unreadable(_) => 1
  :quota         => 2
  :space         => 3
  :cheaper       => 4
}

// Merges each tenant's requests into one, which takes the place of its first.
pub fn one_each(asked: [CheckpointRequest]) -> List<CheckpointRequest> {
  claim every i in 0..result.size {
    every j in 0..i { result[j].tenant != result[i].tenant }
  }

  // Answering it answers all of that tenant's requests, and none of those has an earlier reason.
  claim every request in asked {
    any given in result { covers(given, request) }
  }

  // Its LSN and its reason were both asked of that tenant.
  claim every given in result { is_from(given, asked) }

  var merged = Map<TenantId, CheckpointRequest>()
  for done, request in asked {
    invariant every tenant, given in merged { given.tenant == tenant and is_from(given, asked) }
    invariant every earlier in asked[..done] {
      merged.get(earlier.tenant) is some(given) and covers(given, earlier)
    }

    merged[request.tenant] = merge(merged.get(request.tenant) else request, request)
  }

  merged.values()
}

spec fn covers(given: CheckpointRequest, request: CheckpointRequest) -> Bool {
  given.tenant == request.tenant
    and given.through >= request.through
    and rank(given.reason) <= rank(request.reason)
}

spec fn is_from(given: CheckpointRequest, asked: [CheckpointRequest]) -> Bool {
  (any request in asked {
    request.tenant == given.tenant and request.through == given.through
  })
    and any request in asked {
      request.tenant == given.tenant and request.reason == given.reason
    }
}

// Of several records that couldn't be read, it's the furthest whose reason is given.
fn merge(a: CheckpointRequest, b: CheckpointRequest) -> CheckpointRequest {
  is_first = (rank(a.reason), -a.through) < (rank(b.reason), -b.through)
  CheckpointRequest {
    tenant: a.tenant,
    through: max(a.through, b.through),
    reason: if is_first { a.reason } else { b.reason },
  }
}
