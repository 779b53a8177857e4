// Finds the tenants that keep old segments alive, and chooses what to do about each.

import ../format/fields { TenantId }
import ./catalog { Catalog }
import ./ledger { Lsn, Span }

// A tenant's spans in old segments, in its stream's order.
pub data Pin { tenant: TenantId, spans: List<Span>, copied_before: Size } where spans.size > 0

pub type Remedy = copy_forward | ask_for_checkpoint

pub fn find(catalog: Catalog, max_age: Size) -> List<Pin> {
  // Nobody who keeps an old segment alive is overlooked, and nobody else is bothered.
  claim every tenant, ledger in catalog.ledgers {
    every span in ledger.spans {
      if catalog.is_old(span.segment, max_age) {
        any pin in result { pin.tenant == tenant and pin.spans.has(span) }
      }
    }
  }

  claim every pin in result {
    catalog.ledgers.get(pin.tenant) is some(ledger)
      and pin.copied_before == ledger.copied
      and pin.spans == ledger.spans.filter(span => catalog.is_old(span.segment, max_age))
  }

  var pins = List<Pin>()
  old_segments = catalog.old_segments(max_age)
  if old_segments.is_empty() { return pins }

  for tenant, ledger in catalog.ledgers {
    spans = ledger.spans.filter(span => old_segments.has(span.segment))
    if not spans.is_empty() {
      pins.push(Pin { tenant, spans, copied_before: ledger.copied })
    }
  }

  pins
}

// Returns the earliest checkpoint that would free the old segments.
pub fn Pin.end(self) -> Lsn { @spans[@spans.size - 1].end }

pub fn Pin.size(self) -> Int { @spans.sum(span => span.end - span.start) }

// Earlier copies count, because copying only puts off a checkpoint. So between two checkpoints, a
// tenant's copies never cost more than one of them would. `overhang` is what would be copied from
// before the first span, if a checkpoint has split a record.
pub fn Pin.remedy(self, checkpoint_cost: Size?, overhang: Int = 0) -> Remedy {
  claim (result is :ask_for_checkpoint)
    == (checkpoint_cost is some(cost)
      and cost < @copied_before + overhang + @spans.sum(span => span.end - span.start))

  cost = checkpoint_cost else return :copy_forward
  if @copied_before + overhang + @size() <= cost { :copy_forward } else { :ask_for_checkpoint }
}
