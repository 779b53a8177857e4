// Opens a log, from its seal and its newest segment.

part of segments

// Starts a log on an empty disk, or else replays the newest segment and cuts off its torn end.
pub fn Segments.load(max_size: Size) -> Segments {
  // What the log shows from now on is durable.
  claim if succeeds {
    Storage.create(result.open.id) returned :done
      or Storage.truncate(
        result.open.id,
        result.open.size + if result.open.has_torn_byte { 1 } else { 0 },
      ) returned :done
  }

  // It reaches at least as far as the seal says.
  claim if succeeds {
    every read_seal returned found {
      match found {
        :present(Seal { reach, .. }) | :legacy(reach) => {
          result.open.id > reach.segment
            or (result.open.id == reach.segment and result.open.size >= reach.size)
        }
        :missing => true
      }
    }
  }

  // Unless it's new, it's the log that the seal names. Its newest segment names no other.
  claim if succeeds and Storage.create never called {
    every read_seal returned found {
      if found is :present(seal) { result.log == seal.log }
    }
  }

  claim if succeeds and result.open.format is :present(preamble) { result.log == preamble.log }

  // A log that's refused is left as it is.
  claim if fails Damaged {
    Storage.create never called and Storage.truncate never called and Storage.save_seal never called
  }

  seal = read_seal()
  var ids = disk.list().sorted()
  id = ids.pop() else {
    check_end(seal.reach(), 0, 0)
    return Segments.start(max_size)
  }

  bytes = Storage.read(id, 0, Storage.size(id))
  var segments = replay(id, bytes, seal, max_size) catch Malformed(_) {
    fail Damaged { segment: id }
  }

  check_end(seal.reach(), id, segments.open.size)

  // Only what's about to be cut off shows that the last batch isn't torn, so the seal takes over.
  // If the disk has no room for that, one torn byte stays until the next write.
  if segments.open.unsealed is some(Unsealed { ends_in_damage: true, .. }) {
    segments.seal() catch _ { segments.open.has_torn_byte = true }
  }

  // This also syncs. After a crash, the last batch may be readable and yet not durable.
  disk.truncate(id, segments.open.size_on_disk())

  // This finishes a `remove` that was cut short. A full disk has to open all the same.
  if segments.open.unsealed is some(Unsealed { has_removal: true, .. }) {
    segments.seal() catch _ {}
  }

  segments.closed_files = ClosedFiles.measure(ids, guess: max_size)
  segments
}

// The id is new even if an empty seal was left, since that log's segments may yet come back.
fn Segments.start(max_size: Size) -> Segments {
  log = new_log_id()

  // The seal comes first, so that a log with none has lost it.
  disk.save_seal(Seal { reach: seals.nothing, log, digest: 0 }.encode())
  catalog = Catalog.new()
  Segments {
    log,
    open: OpenSegment.create(log, 1, catalog),
    catalog,
    seal_size: seals.encoded_size,
    max_size,
  }
}

fn new_log_id() -> LogId { LogId.of(Random.bytes(preambles.id_size)) }

fn read_seal() -> StoredSeal {
  bytes = disk.load_seal() else return :missing
  StoredSeal.decode(bytes) else fail Damaged { segment: 0 }
}

// Fails if the log ends before what was sealed does.
fn check_end(sealed: Reach, newest: SegmentId, size: Size) {
  if sealed.is_past(newest, size) { fail Damaged { segment: sealed.segment } }
}

// Works out the log's state from its newest segment's bytes. It doesn't touch the disk.
fn replay(id: SegmentId, bytes: [u8], seal: StoredSeal, max_size: Size) -> Segments {
  format = Format.decode(bytes) else fail Damaged { segment: id }
  scanned = format.scan(id, bytes)
  seal.check_newest(id, format, scanned)

  first = scanned.frames.first() else fail Malformed {}
  if first.kind != :catalog { fail Malformed {} }

  var segments = Segments {
    // A legacy log keeps its new id from its next seal on.
    log: if seal is :present(own) { own.log } else { new_log_id() },
    catalog: Catalog.decode(first.body, format),
    open: OpenSegment.resume(id, format, first),
    seal_size: seal.size(),
    max_size,
  }

  if segments.catalog.closed.any((closed, _) => closed >= id) { fail Malformed {} }

  for frame in scanned.frames[1..] {
    match frame.kind {
      :batch => {
        is_sealed = seal.reach().is_past(id, frame.at)
        looks_torn = not is_sealed and format.has_bad_bytes(frame.body)

        // If anything follows it, it was once durable.
        if looks_torn and frame.end() == bytes.size { break }
        segments.open.apply(edit segments.catalog, frame.head, frame.body, is_damaged: looks_torn)
        if is_sealed { segments.open.note_sealed() }
      }
      // Even a torn end mark shows that the next segment was made, so it has been lost.
      :index if frame.end() < bytes.size => fail Damaged { segment: id + 1 }
      // A crash came before the next segment was made, so this one stays open and loses its index.
      :index => break
      :catalog => fail Malformed {}
    }
  }

  segments
}
