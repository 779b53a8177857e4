// Where one tenant's records live.
//
// A tenant's records form one stream of bytes, and an LSN is a position in that stream. The ledger
// gives each byte after the checkpoint exactly one home. Recovery follows it, so a copy that's left
// behind in an old segment is never seen again.

import ../storage { SegmentId }

pub type Lsn = Size

// The bytes of the stream from `start` up to `end` live in that segment.
pub data Span { segment: SegmentId, start: Lsn, end: Lsn }

pub fn Span.size(self) -> Int { @end - @start }

pub type Ledger {
  pub readonly checkpoint: Lsn,
  pub readonly durable: Lsn,
  pub readonly spans: List<Span>,
  // The bytes that have been copied forward since the checkpoint last moved.
  pub readonly copied: Size,
}
  // The spans run from the checkpoint to the end of the stream, with no gap and no overlap.
  claim tiles(@spans, @checkpoint, @durable)

spec fn tiles(spans: [Span], start: Int, end: Int) -> Bool {
  (if spans.size == 0 {
    start == end
  } else {
    spans[0].start == start and spans[spans.size - 1].end == end
  })
    and (every span in spans { start <= span.start < span.end <= end })
    and (every i in 1..spans.size { spans[i - 1].end == spans[i].start })
    and every i in 0..spans.size {
      every j in 0..i { spans[j].end <= spans[i].start }
    }
}

// Whether that segment is the home of the stream's byte at that position.
pub spec fn Ledger.holds(self, segment: SegmentId, position: Int) -> Bool {
  any span in @spans {
    span.segment == segment and span.start <= position < span.end
  }
}

pub fn Ledger.new(checkpoint: Lsn = 0, copied: Size = 0) -> Ledger {
  claim result.checkpoint == checkpoint and result.durable == checkpoint

  Ledger { checkpoint, durable: checkpoint, spans: [], copied }
}

// Returns how many of the stream's bytes are durable and not checkpointed.
pub fn Ledger.live(self) -> Int { @durable - @checkpoint }

// Returns the index of the span that ends there. A quiet tenant has thousands, all to be copied.
pub fn Ledger.find_end(self, end: Int) -> Size? {
  claim if result is some(at) { at < @spans.size and @spans[at].end == end }
  claim if result is none {
    every span in @spans { span.end != end }
  }

  at = @spans.partition_point(span => span.end < end)
  if @spans.get(at)?.end == end { at } else { none }
}

// Notes that the stream has grown to `end`, in that segment.
pub fn Ledger.extend(edit self, segment: SegmentId, end: Lsn) {
  require end > @durable
  claim @durable == end and @checkpoint == old @checkpoint and @copied == old @copied
  claim every home: SegmentId, position: Int {
    @holds(home, position)
      == ((old self).holds(home, position) or (home == segment and old @durable <= position < end))
  }

  if edit @spans.last() is some(last) and last.segment == segment {
    last.end = end
  } else {
    @spans.push(Span { segment, start: @durable, end })
  }

  @durable = end
}

// Lets go of the stream up to `checkpoint`.
pub fn Ledger.release(edit self, checkpoint: Lsn) {
  require @checkpoint < checkpoint <= @durable
  claim @checkpoint == checkpoint and @durable == old @durable and @copied == 0
  claim every home: SegmentId, position: Int {
    @holds(home, position) == ((old self).holds(home, position) and position >= checkpoint)
  }

  dead = @spans.find_where(span => span.end > checkpoint) else @spans.size
  @spans.remove_range(0, dead)
  if edit @spans.first() is some(first) { first.start = checkpoint }
  @checkpoint = checkpoint
  @copied = 0
}

// Gives the span at that index a new home, and joins it to its neighbors that live there too.
// `copy_size` is how many bytes were written there.
pub fn Ledger.relocate(edit self, index: Size, segment: SegmentId, copy_size: Size) {
  require index < @spans.size

  spec moved = old @spans[index]

  claim @checkpoint == old @checkpoint and @durable == old @durable
  claim @copied == old @copied + copy_size
  claim every home: SegmentId, position: Int {
    @holds(home, position)
      == if moved.start <= position < moved.end {
        home == segment
      } else {
        (old self).holds(home, position)
      }
  }

  @copied += copy_size
  @spans[index].segment = segment
  @join(index + 1)
  @join(index)
}

// Joins the span at that index to the one before it, if both exist and share a segment.
fn Ledger.join(edit self, index: Size) {
  claim @checkpoint == old @checkpoint and @durable == old @durable and @copied == old @copied
  claim every home: SegmentId, position: Int {
    @holds(home, position) == (old self).holds(home, position)
  }

  if 0 < index < @spans.size and @spans[index - 1].segment == @spans[index].segment {
    @spans[index - 1].end = @spans[index].end
    _ = @spans.remove(index)
  }
}
