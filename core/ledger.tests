type Few = Int where 0 <= it <= 3
type Step = extend(Few, Few) | release(Few) | relocate(Few, Few)

test "a ledger agrees with a list of each byte's home" (steps: List<Step>) {
  var ledger = Ledger.new(), homes = List<SegmentId>(), checkpoint = 0
  for step in steps {
    match step {
      :extend(segment, extra) => {
        homes.grow_by(extra + 1, segment)
        ledger.extend(segment, homes.size)
      }
      :release(extra) => if checkpoint + extra < homes.size {
        checkpoint += extra + 1
        ledger.release(checkpoint)
      }
      :relocate(index, segment) => if ledger.spans.get(index) is some(span) {
        homes[span.start..span.end].fill(segment)
        ledger.relocate(index, segment, span.end - span.start)
      }
    }

    expect ledger.checkpoint == checkpoint and ledger.durable == homes.size
    expect ledger.spans.flat_map(span => List.filled(span.end - span.start, span.segment))
      == homes[checkpoint..]

    // Neighbors are always joined, so copying can't make the ledger grow.
    for i in 1..ledger.spans.size {
      expect ledger.spans[i - 1].segment != ledger.spans[i].segment
    }
  }
}
