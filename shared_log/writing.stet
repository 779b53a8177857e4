// How the log's calls write, and how a failed write stops the log.

part of tenantlog

fn SharedLog.check_usable(self) {
  if @lock is none { fail NeedsReopening {} }
}

// After a failed write, what's on the disk is unknown. So the lock is taken out of the log for the
// write, and put back only if that succeeds. Otherwise it's dropped, which frees the disk for the
// next opening, and has this log's later calls fail with `NeedsReopening`.
fn write_or_stop(edit lock: Lock?, write: fn() fails storage.Error) {
  held = lock.take()
  write()
  lock = held
}

// Starts a batch with the waiting checkpoints.
fn SharedLog.begin_batch(edit self) {
  frames.begin(edit @frame)
  for tenant, position in @checkpoints {
    entries.put(edit @frame, Entry { action: :release, tenant, position, bytes: [] })
  }

  @checkpoints.clear()
}

// Writes the batch, unless it's empty.
fn SharedLog.commit(edit self) {
  claim if fails { @lock is none }

  if @frame.size == frames.head_size { return }

  write_or_stop(edit @lock, () => @segments.commit(edit @frame))
}

// Saves the seal, and stops the log if it can't.
fn SharedLog.seal(edit self) {
  claim if fails { @lock is none }

  write_or_stop(edit @lock, () => @segments.seal())
}

// Closes the open segment, and starts an empty one.
fn SharedLog.roll(edit self) {
  claim if fails { @lock is none }

  write_or_stop(edit @lock, () => @segments.roll())
}

fn SharedLog.drain(edit self) {
  claim if succeeds { @is_drained() }

  while @has_waiting() { _ = @flush() }
}
