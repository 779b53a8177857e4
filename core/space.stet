// The choices that keep the log within its limit, and each tenant within its quota.

import ../format/fields { TenantId }
import ../storage { SegmentId }
import ./catalog { Catalog }
import ./ledger { Lsn, Span }

// One of a tenant's spans, which is the unit of copying.
pub data Piece { tenant: TenantId, span: Span }

// Returns how many bytes have to go, to leave at most three quarters of a limit or a quota.
pub fn excess(bytes: Int, limit: Size?) -> Int {
  claim (result > 0) == (limit is some(most) and 4 * bytes > 3 * most)
  claim every freed: Size {
    (freed >= result) == not (limit is some(most) and 4 * (bytes - freed) > 3 * most)
  }

  if limit is some(most) { max(bytes - most * 3 / 4, 0) } else { 0 }
}

// All that's live in one segment.
pub data LiveSegment { segment: SegmentId, live: Int, pieces: List<Piece> }

pub fn live_segments(catalog: Catalog) -> List<LiveSegment> {
  var found = Map<SegmentId, LiveSegment>()
  for tenant, ledger in catalog.ledgers {
    for span in ledger.spans {
      edit home = found.get_or_insert(span.segment, LiveSegment {
        segment: span.segment,
        live: 0,
        pieces: [],
      })

      home.live += span.size()
      home.pieces.push(Piece { tenant, span })
    }
  }

  found.values()
}

// Picks the segments before `first_open` that are at most half live, in the order to empty them.
pub fn worth_emptying(
  take all: List<LiveSegment>,
  sizes: Map<SegmentId, Size>,
  first_open: SegmentId,
) -> List<LiveSegment> {
  claim every one: LiveSegment {
    result.has(one)
      == ((old all).has(one)
        and one.segment < first_open
        and sizes.get(one.segment) is some(size)
        and 2 * one.live <= size)
  }

  claim every i in 1..result.size {
    result[i - 1].live < result[i].live
      or (result[i - 1].live == result[i].live and result[i - 1].segment <= result[i].segment)
  }

  all.retain(
    one => one.segment < first_open
      and sizes.get(one.segment) is some(size)
      and one.live <= size / 2
  )
  all.sort_by(one => (one.live, one.segment))
  all
}

pub data LiveTenant { tenant: TenantId, live: Size, durable: Lsn }

// Returns the tenants that have live bytes, those with most first, and then by id.
pub fn live_tenants(catalog: Catalog) -> List<LiveTenant> {
  claim every tenant, ledger in catalog.ledgers {
    ledger.checkpoint == ledger.durable or any one in result { one.tenant == tenant }
  }

  claim every one in result {
    one.durable == catalog.durable(one.tenant)
      and one.live == one.durable - catalog.checkpoint(one.tenant)
      and one.live > 0
  }

  claim every i in 1..result.size {
    result[i - 1].live > result[i].live
      or (result[i - 1].live == result[i].live and result[i - 1].tenant <= result[i].tenant)
  }

  catalog.ledgers
    .map((tenant, ledger) => LiveTenant { tenant, live: ledger.live(), durable: ledger.durable })
    .filter(one => one.live > 0)
    .sorted_by(one => (-one.live, one.tenant))
}

// Returns how many of the tenants it takes, from the first, to cover the excess.
pub fn enough(tenants: [LiveTenant], excess: Int) -> Size {
  claim result <= tenants.size
  claim result == tenants.size or tenants[..result].sum(one => one.live) >= excess

  // Nobody is asked for nothing.
  claim every fewer in 0..result { tenants[..fewer].sum(one => one.live) < excess }

  var covered = 0
  for count, one in tenants {
    if covered >= excess { return count }
    covered += one.live
  }

  tenants.size
}
