// The closed segments that are on the disk, and how much of it they take.

import ../storage { SegmentId, Storage }

pub type ClosedFiles {
  pub readonly sizes: Map<SegmentId, Size> = Map(),  // oldest first
  pub readonly total: Int = 0,
  guessed: Set<SegmentId> = Set(),  // those whose size the disk has yet to give
}
  claim @total == @sizes.values().sum()

// Asks the disk for each segment's size, and counts `guess` for any that it won't give.
pub fn ClosedFiles.measure(ids: [SegmentId], guess: Size) -> ClosedFiles {
  var files = ClosedFiles { guessed: Set.of(ids) }
  for id in ids { files.put(id, guess) }
  files.correct_guesses()
  files
}

pub fn ClosedFiles.new() -> ClosedFiles { ClosedFiles {} }

pub fn ClosedFiles.correct_guesses(edit self) {
  for id in @guessed.keys() {
    size = Storage.size(id) catch _ { continue }
    @put(id, size)
    _ = @guessed.swap_remove(id)
  }
}

pub fn ClosedFiles.put(edit self, id: SegmentId, size: Size) {
  @total += size - (@sizes.get(id) else 0)
  @sizes[id] = size
}

pub fn ClosedFiles.forget(edit self, deleted: Set<SegmentId>) {
  @sizes.retain((id, _) => not deleted.has(id))
  @guessed.retain(id => not deleted.has(id))
  @total = @sizes.values().sum()
}
