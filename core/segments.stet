// The segments on the disk. The newest is open, and takes every batch. This file writes and seals
// them, and its parts load and delete them.

part segments/deleting, segments/loading

import ../format/fields { Malformed }
import ../format/formats { ClosedFormat, Format, StoredSeal }
import ../format/frames { Damaged }
import ../format/preambles { LogId }
import ../format/seals { Reach, Seal }
import ../storage { SegmentId, Storage }
import ./catalog { Catalog }
import ./closed_files { ClosedFiles }
import ./disk
import ./open_segment { OpenSegment, Unsealed }

pub unique type Segments {
  log: LogId,
  pub readonly catalog: Catalog,
  pub readonly open: OpenSegment,
  // The other segments on the disk. A power cut may have brought back deleted ones.
  pub readonly closed_files: ClosedFiles = ClosedFiles.new(),
  seal_size: Size,
  max_size: Size,
}
  // Recovery can find the index of every segment that's needed.
  claim every id: SegmentId {
    if @catalog.needs(id) { id == @open.id or @catalog.closed.has(id) }
  }

pub fn Segments.bytes_on_disk(self) -> Int {
  @closed_files.total + @open.size_on_disk() + @seal_size
}

// Returns the format of a segment that holds some records.
pub fn Segments.format_of(self, segment: SegmentId) -> ClosedFormat {
  if segment == @open.id { @open.format.closed() } else { @catalog.closed[segment].format }
}

// Whether the open segment has batches, and nobody needs any of them.
pub fn Segments.is_open_one_spent(self) -> Bool {
  @open.size_of_batches() > 0 and not @catalog.needed_segments().has(@open.id)
}

// Asks again for the sizes that opening couldn't get.
pub fn Segments.measure(edit self) { @closed_files.correct_guesses() }

// Makes a batch durable with one flush, and then applies it. `frames.begin` starts the frame.
pub fn Segments.commit(edit self, edit frame: [u8]) {
  // The catalog decides what's deleted, so it must never be ahead of the disk.
  claim before OpenSegment.apply(open, _, _, _, _) {
    last Storage.sync(id) returned :done and id == open.id
  }

  // The segment that's synced is the one that was given the batch.
  claim before OpenSegment.apply(open, _, _, body, _) {
    last Storage.append(id, at, bytes) returned _
      and id == open.id
      and at == open.size
      and bytes.size >= frames.head_size
      and bytes[frames.head_size..] == body
  }

  claim if succeeds {
    after Storage.append(id, _, _) returned _ { Storage.sync(id) returned :done }
  }

  used = @open.size_of_batches()
  if @open.format is :legacy(_) or (used > 0 and used + frame.size > @max_size) { @roll() }

  @write(edit frame, :batch)
  @open.apply(edit @catalog, frame[..frames.head_size], frame[frames.head_size..]) catch _ {
    panic("the log wrote a batch that it can't replay")
  }
}

// Closes the open segment, and starts the next. The index is durable before a catalog points to it.
pub fn Segments.roll(edit self) {
  claim before Storage.create(_, _) { last Storage.sync(id) returned :done and id == old @open.id }
  claim if succeeds {
    @open.format is :present(preamble) and preamble.log == old @log
  }

  // The next segment needs a seal that has the log's id.
  if @open.format is :legacy(_) { @seal() }

  var frame = List<u8>()
  directory = @open.format.begin_index(edit frame, @open.size, @open.extents)
  @write(edit frame, :index)
  @catalog.close(@open.id, directory, @open.format.closed())
  closed = replace(edit @open, OpenSegment.create(@log, @open.id + 1, @catalog))
  @closed_files.put(closed.id, closed.size + frame.size + frames.end_mark.size)

  // Without this, losing the new segment would look like a crash just before it was made.
  Storage.append(closed.id, closed.size + frame.size, frames.end_mark)
  disk.sync(closed.id)
}

fn Segments.write(edit self, edit frame: [u8], kind: frames.Kind) {
  // That byte stands in for a seal, so it can't go until there is one.
  if @open.has_torn_byte {
    @seal()
    disk.truncate(@open.id, @open.size)
    @open.has_torn_byte = false
  }

  @open.format.finish(edit frame, kind, @open.id, @open.size)
  Storage.append(@open.id, @open.size, frame)
  disk.sync(@open.id)
}

// Records how far the log has come, so that no loss before there can pass for a torn write.
pub fn Segments.seal(edit self) {
  claim if succeeds {
    last Storage.save_seal(bytes) returned :done
      and Seal.decode(bytes) == Seal {
        reach: Reach { segment: @open.id, size: @open.size },
        log: @log,
        digest: @open.digest,
      }
  }

  reach = Reach { segment: @open.id, size: @open.size }
  disk.save_seal(Seal { reach, log: @log, digest: @open.digest }.encode())
  @seal_size = seals.encoded_size
  @open.note_sealed()
}
