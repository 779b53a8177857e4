// A provider of Storage for real files. To use it, copy this file into your program, and put the
// package's scope in the import below. It isn't a public module, so that a host doesn't have to
// grant the package any files.
//
// The folder log/ has to exist. It gets a file for each segment, the seal, and the reserve.
//
// After a failed sync, a file can show bytes that no later sync will save, and only a new file is
// safe. So `truncate`, which each opening calls, copies the newest segment. That takes room, and a
// full disk has to open all the same:
//
// - The reserve is a file as large as that segment, which gives up its room for the copy.
// - If that isn't enough, the copy is put off. The log can then be read, and can delete segments to
//   make room. Appends wait in memory, and no sync or seal succeeds until the copy is made.

import io
import unix { FileControl }
import tenantlog/storage { Error, LockId, SegmentId, Storage }

const folder: Path = "log"

pub type Files {
  locked: io.Folder? = none,  // The lock is an flock on the folder, and lasts while this is open.
  locks_given: Int = 0,
  put_off: Truncation? = none,
}

pub fn Files.new() -> Files { Files {} }

pub Files is Storage {
  fn lock(edit self) -> LockId? fails Error {
    opened = io.Folder.open_to_edit(folder) catch e { fail failure(e) }
    match FileControl.flock(opened.handle, :exclusive) {
      :done => @locked = opened
      :failed(:busy) => return none
      :failed(reason) => fail failure(io.error(folder, reason))
    }

    @put_off = none
    @locks_given += 1
    @locks_given
  }

  fn unlock(edit self, id: LockId) {
    if id == @locks_given { @locked = none }
  }

  fn list(self) -> Storage.list {
    names = io.list_names(folder) catch e { return :failed(failure(e)) }
    :ok(names.filter_map(name => Size.of(try name.to_int())))
  }

  fn size(self, segment: SegmentId) -> Size fails Error {
    io.open(path(segment)).size() catch e { fail failure(e) }
  }

  fn read(self, segment: SegmentId, at: Size, size: Size) -> List<u8> fails Error {
    {
      file = io.open(path(segment))
      file.read_exact(at, min(size, max(file.size() - at, 0))) else []
    } catch e {
      fail failure(e)
    }
  }

  fn create(self, segment: SegmentId, bytes: [u8]) -> Storage.create {
    io.save_new(path(segment), bytes) catch e { return :failed(failure(e)) }
    :done
  }

  fn append(edit self, segment: SegmentId, at: Size, bytes: [u8]) fails Error {
    if edit @put_off is some(cut) and cut.segment == segment {
      check_end(segment, cut.size + cut.appended.size, at)
      cut.appended.extend(bytes)
      return
    }

    {
      file = io.Folder.open_to_edit(folder).open_to_write("{segment}", create: false)
      check_end(segment, file.size(), at)
      grow_reserve(at + bytes.size)
      file.write_at(at, bytes)
    } catch io.Error(e) {
      fail failure(e)
    }
  }

  fn sync(edit self, segment: SegmentId) -> Storage.sync {
    @finish_truncation() catch e { return :failed(failure(e)) }
    io.sync(path(segment)) catch e { return :failed(failure(e)) }
    :done
  }

  fn truncate(edit self, segment: SegmentId, size: Size) -> Storage.truncate {
    @put_off = Truncation { segment, size }
    {
      // Even with no reserve, the log has to open, so that it can be read and can free some room.
      @finish_truncation() catch io.Error { reason: :full, .. } { io.sync(path(segment)) }
    } catch e {
      return :failed(failure(e))
    }

    :done
  }

  fn remove(self, segment: SegmentId) -> Storage.remove {
    io.remove(path(segment), durable: false) catch e { return :failed(failure(e)) }
    :done
  }

  fn save_seal(edit self, bytes: [u8]) -> Storage.save_seal {
    @finish_truncation() catch e { return :failed(failure(e)) }
    io.save("{folder}/seal", bytes) catch e { return :failed(failure(e)) }
    :done
  }

  fn load_seal(self) -> Storage.load_seal {
    io.sync(folder) catch e { return :failed(failure(e)) }
    bytes = io.read("{folder}/seal") catch e {
      return if e.reason is :missing { :ok(none) } else { :failed(failure(e)) }
    }

    :ok(bytes)
  }
}

// A truncation whose copy has yet to be made, and what has been appended since.
data Truncation { segment: SegmentId, size: Size, appended: List<u8> = [] }

// Makes the copy, if one is waiting. If this fails, it still waits.
fn Files.finish_truncation(edit self) {
  cut = @put_off else return
  var bytes = io.read(path(cut.segment))
  if bytes.size < cut.size { fail io.error(path(cut.segment), :changed) }
  bytes.remove_range(cut.size, bytes.size)
  bytes.extend(cut.appended)
  save_with_reserve(cut.segment, bytes)
  @put_off = none
  reset_reserve(bytes.size)
}

// Replaces a segment with a new file, and spends the reserve if the disk is full.
fn save_with_reserve(segment: SegmentId, bytes: [u8]) {
  io.save(path(segment), bytes) catch io.Error { reason: :full, .. } {
    io.remove("{folder}/reserve")
    io.save(path(segment), bytes)
  }
}

// Makes the reserve at least that large.
fn grow_reserve(size: Size) {
  file = open_reserve()
  pad(file, file.size(), size)
}

// Makes the reserve just that large. If there's no room, the next append has to find it.
fn reset_reserve(size: Size) {
  {
    file = open_reserve()
    reserved = file.size()
    if reserved > size { file.resize(size) } else { pad(file, reserved, size) }
  } catch io.Error { reason: :full, .. } {}
}

// The reserve needn't be durable, since no failed sync outlasts a power cut.
fn open_reserve() -> io.File {
  io.Folder.open_to_edit(folder).open_to_write("reserve", durable: false)
}

// This writes zeros, since a file that's only resized needn't take any room.
fn pad(file: io.File, end: Int, size: Size) {
  if end < size { file.write_at(end, List.filled(size - end, u8(0))) }
}

fn path(segment: SegmentId) -> Path { "{folder}/{segment}" }

fn failure(error: io.Error) -> Error { Error { message: "{error}" } }

fn check_end(segment: SegmentId, size: Int, at: Size) {
  if size != at {
    fail Error { message: "segment {segment} doesn't end at {at}" }
  }
}
