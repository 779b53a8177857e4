// What the log needs from a disk: numbered files, called segments, that grow at the end, and one
// small file, called the seal, that's replaced whole.

pub module

pub type SegmentId = Size
pub type LockId = Int

// A call that fails may have been done in whole, in part or not at all.
pub data Error { message: Text }

Error is Shown {
  fn text(self) -> Text { "the disk failed: {@message}" }
}

// Whatever happens, a provider must leave bytes that are already durable as they are. A power cut
// may lose or garble any of the others, but never leaves a segment longer than it was.
pub port Storage {
  // Takes the disk's one lock, or returns none if it's held, whether by this program or another.
  // Each time gets a new id. The lock must end by itself if its program or the power dies.
  lock() keeps -> LockId? fails Error

  // Gives the lock back. It does nothing if the lock with that id has already ended.
  unlock(id: LockId) keeps

  // Returns the segments that exist, in any order.
  list() within forever -> ok(List<SegmentId>) | failed(Error)

  size(segment: SegmentId) -> Size fails Error

  // Returns fewer than `size` bytes only if the segment ends first.
  read(segment: SegmentId, at: Size, size: Size) -> List<u8> fails Error

  // Makes a durable segment, and fails if it exists. It's atomic: after a crash or a failure, the
  // segment is either absent or whole.
  create(segment: SegmentId, bytes: [u8]) keeps within forever -> done | failed(Error)

  // Adds bytes that needn't be durable yet. It fails unless `at` is the segment's size.
  append(segment: SegmentId, at: Size, bytes: [u8]) keeps fails Error

  // Makes what was appended durable. If this fails, the log's next change to the segment is
  // `truncate` or `remove`.
  sync(segment: SegmentId) keeps within forever -> done | failed(Error)

  // Keeps the first `size` bytes, and makes the segment and all of those durable, even if an
  // earlier sync failed. It's called each time that the log is opened, so it mustn't fail for want
  // of room. If it has none, it may just sync, and do the rest by the next sync or seal.
  truncate(segment: SegmentId, size: Size) keeps within forever -> done | failed(Error)

  // Succeeds if the segment is already gone. A power cut may bring it back.
  remove(segment: SegmentId) keeps within forever -> done | failed(Error)

  // Replaces the seal, durably. It's atomic: after a crash or a failure, the seal is either as it
  // was or the new one.
  save_seal(bytes: [u8]) keeps within forever -> done | failed(Error)

  // Returns the seal, if there is one, and makes it durable, even if the call that saved it failed.
  load_seal() keeps within forever -> ok(List<u8>?) | failed(Error)
}
