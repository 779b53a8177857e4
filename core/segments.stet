// The segments on the disk. The newest is open, and takes every batch.

part segments/deleting

import ../format/fields { Malformed }
import ../format/formats { ClosedFormat, Format, StoredSeal }
import ../format/frames { Damaged }
import ../format/preambles { LogId }
import ../format/seals { Reach, Seal }
import ../storage { SegmentId, Storage }
import ./catalog { Catalog }
import ./closed_files { ClosedFiles }
import ./disk
import ./open_segment { OpenSegment, Unsealed }

pub unique type Segments {
  log: LogId,
  pub readonly catalog: Catalog,
  pub readonly open: OpenSegment,
  // The other segments on the disk. A power cut may have brought back deleted ones.
  pub readonly closed_files: ClosedFiles = ClosedFiles.new(),
  seal_size: Size,
  max_size: Size,
}
  // Recovery can find the index of every segment that's needed.
  claim every id: SegmentId {
    if @catalog.needs(id) { id == @open.id or @catalog.closed.has(id) }
  }

// Starts a log on an empty disk, or else replays the newest segment and cuts off its torn end.
pub fn Segments.load(max_size: Size) -> Segments {
  // What the log shows from now on is durable.
  claim if succeeds {
    Storage.create(result.open.id) returned :done
      or Storage.truncate(
        result.open.id,
        result.open.size + if result.open.has_torn_byte { 1 } else { 0 },
      ) returned :done
  }

  // It reaches at least as far as the seal says.
  claim if succeeds {
    every read_seal returned found {
      match found {
        :present(Seal { reach, .. }) | :legacy(reach) => result.open.id > reach.segment
          or (result.open.id == reach.segment and result.open.size >= reach.size)
        :missing => true
      }
    }
  }

  // Unless it's new, it's the log that the seal names. Its newest segment names no other.
  claim if succeeds and Storage.create never called {
    every read_seal returned found {
      if found is :present(seal) { result.log == seal.log }
    }
  }

  claim if succeeds and result.open.format is :present(preamble) { result.log == preamble.log }

  // A log that's refused is left as it is.
  claim if fails Damaged {
    Storage.create never called and Storage.truncate never called and Storage.save_seal never called
  }

  seal = read_seal()
  var ids = disk.list().sorted()
  id = ids.pop() else {
    check_end(seal.reach(), 0, 0)
    return Segments.start(max_size)
  }

  bytes = Storage.read(id, 0, Storage.size(id))
  var segments = replay(id, bytes, seal, max_size) catch Malformed(_) {
    fail Damaged { segment: id }
  }

  check_end(seal.reach(), id, segments.open.size)

  // Only what's about to be cut off shows that the last batch isn't torn, so the seal takes over.
  // If the disk has no room for that, one torn byte stays until the next write.
  if segments.open.unsealed is some(Unsealed { ends_in_damage: true, .. }) {
    segments.seal() catch _ { segments.open.has_torn_byte = true }
  }

  // This also syncs. After a crash, the last batch may be readable and yet not durable.
  disk.truncate(id, segments.open.size_on_disk())

  // This finishes a `remove` that was cut short. A full disk has to open all the same.
  if segments.open.unsealed is some(Unsealed { has_removal: true, .. }) {
    segments.seal() catch _ {}
  }

  segments.closed_files = ClosedFiles.measure(ids, guess: max_size)
  segments
}

// The id is new even if an empty seal was left, since that log's segments may yet come back.
fn Segments.start(max_size: Size) -> Segments {
  log = new_log_id()

  // The seal comes first, so that a log with none has lost it.
  disk.save_seal(Seal { reach: seals.nothing, log, digest: 0 }.encode())
  catalog = Catalog.new()
  Segments {
    log,
    open: OpenSegment.create(log, 1, catalog),
    catalog,
    seal_size: seals.encoded_size,
    max_size,
  }
}

fn new_log_id() -> LogId { LogId.of(Random.bytes(preambles.id_size)) }

pub fn Segments.bytes_on_disk(self) -> Int {
  @closed_files.total + @open.size_on_disk() + @seal_size
}

// Asks again for the sizes that opening couldn't get.
pub fn Segments.measure(edit self) { @closed_files.correct_guesses() }

fn read_seal() -> StoredSeal {
  bytes = disk.load_seal() else return :missing
  StoredSeal.decode(bytes) else fail Damaged { segment: 0 }
}

fn check_end(sealed: Reach, newest: SegmentId, size: Size) {
  if sealed.is_past(newest, size) { fail Damaged { segment: sealed.segment } }
}

// Records how far the log has come, so that no loss before there can pass for a torn write.
pub fn Segments.seal(edit self) {
  claim if succeeds {
    last Storage.save_seal(bytes) returned :done
      and Seal.decode(bytes) == Seal {
        reach: Reach { segment: @open.id, size: @open.size },
        log: @log,
        digest: @open.digest,
      }
  }

  reach = Reach { segment: @open.id, size: @open.size }
  disk.save_seal(Seal { reach, log: @log, digest: @open.digest }.encode())
  @seal_size = seals.encoded_size
  @open.note_sealed()
}

fn replay(id: SegmentId, bytes: [u8], seal: StoredSeal, max_size: Size) -> Segments {
  format = Format.decode(bytes) else fail Damaged { segment: id }
  scanned = format.scan(id, bytes)
  seal.check_newest(id, format, scanned)

  first = scanned.frames.first() else fail Malformed {}
  if first.kind != :catalog { fail Malformed {} }

  var segments = Segments {
    // A legacy log keeps its new id from its next seal on.
    log: if seal is :present(own) { own.log } else { new_log_id() },
    catalog: Catalog.decode(first.body, format),
    open: OpenSegment.resume(id, format, first),
    seal_size: seal.size(),
    max_size,
  }

  if segments.catalog.closed.any((closed, _) => closed >= id) { fail Malformed {} }

  for frame in scanned.frames[1..] {
    match frame.kind {
      :batch => {
        is_sealed = seal.reach().is_past(id, frame.at)
        looks_torn = not is_sealed and format.has_bad_bytes(frame.body)

        // If anything follows it, it was once durable.
        if looks_torn and frame.end() == bytes.size { break }
        segments.open.apply(edit segments.catalog, frame.head, frame.body, is_damaged: looks_torn)
        if is_sealed { segments.open.note_sealed() }
      }
      // Even a torn end mark shows that the next segment was made, so it has been lost.
      :index if frame.end() < bytes.size => fail Damaged { segment: id + 1 }
      // A crash came before the next segment was made, so this one stays open and loses its index.
      :index => break
      :catalog => fail Malformed {}
    }
  }

  segments
}

// Makes a batch durable with one flush, and then applies it. `frames.begin` starts the frame.
pub fn Segments.commit(edit self, edit frame: [u8]) {
  // The catalog decides what's deleted, so it must never be ahead of the disk.
  claim before OpenSegment.apply(open, _, _, _, _) {
    last Storage.sync(id) returned :done and id == open.id
  }

  // The segment that's synced is the one that was given the batch.
  claim before OpenSegment.apply(open, _, _, body, _) {
    last Storage.append(id, at, bytes) returned _
      and id == open.id
      and at == open.size
      and bytes.size >= frames.head_size
      and bytes[frames.head_size..] == body
  }

  claim if succeeds {
    after Storage.append(id, _, _) returned _ { Storage.sync(id) returned :done }
  }

  used = @open.size_of_batches()
  if @open.format is :legacy(_) or (used > 0 and used + frame.size > @max_size) { @roll() }

  @write(edit frame, :batch)
  @open.apply(edit @catalog, frame[..frames.head_size], frame[frames.head_size..]) catch _ {
    panic("the log wrote a batch that it can't replay")
  }
}

// Returns the format of a segment that holds some records.
pub fn Segments.format_of(self, segment: SegmentId) -> ClosedFormat {
  if segment == @open.id { @open.format.closed() } else { @catalog.closed[segment].format }
}

// Whether the open segment has batches, and nobody needs any of them.
pub fn Segments.is_open_one_spent(self) -> Bool {
  @open.size_of_batches() > 0 and not @catalog.needed_segments().has(@open.id)
}

// Closes the open segment, and starts the next. The index is durable before a catalog points to it.
pub fn Segments.roll(edit self) {
  claim before Storage.create(_, _) { last Storage.sync(id) returned :done and id == old @open.id }
  claim if succeeds {
    @open.format is :present(preamble) and preamble.log == old @log
  }

  // The next segment needs a seal that has the log's id.
  if @open.format is :legacy(_) { @seal() }

  var frame = List<u8>()
  directory = @open.format.begin_index(edit frame, @open.size, @open.extents)
  @write(edit frame, :index)
  @catalog.close(@open.id, directory, @open.format.closed())
  closed = replace(edit @open, OpenSegment.create(@log, @open.id + 1, @catalog))
  @closed_files.put(closed.id, closed.size + frame.size + frames.end_mark.size)

  // Without this, losing the new segment would look like a crash just before it was made.
  Storage.append(closed.id, closed.size + frame.size, frames.end_mark)
  disk.sync(closed.id)
}

fn Segments.write(edit self, edit frame: [u8], kind: frames.Kind) {
  if @open.has_torn_byte {
    @seal()
    disk.truncate(@open.id, @open.size)
    @open.has_torn_byte = false
  }

  @open.format.finish(edit frame, kind, @open.id, @open.size)
  Storage.append(@open.id, @open.size, frame)
  disk.sync(@open.id)
}
