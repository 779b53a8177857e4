// A disk in memory that counts its work, fails when it's told to, and loses what wasn't durable
// when its power is cut.

pub module

import random
import ./storage { Error, LockId, SegmentId, Storage }

// A power cut keeps, zeroes or garbles each sector separately. They're small here, so that even a
// short write can be torn.
const sector_size = 16

pub data Usage {
  calls: Int = 0,
  flushes: Int = 0,
  bytes_written: Int = 0,
  bytes_read: Int = 0,
  segments_read: Set<SegmentId> = Set(),
}

// `durable_size` is none while the file's very existence isn't durable.
type File { bytes: List<u8>, durable_size: Size? }

pub shared type SimulatedDisk {
  files: Map<SegmentId, File> = Map(),
  last_removed: (SegmentId, File)? = none,
  held_lock: LockId? = none,
  locks_given: Int = 0,
  calls_before_failure: Size? = none,
  rng: random.Rng,
  pub seal: List<u8>? = none,
  pub usage: Usage = Usage {},
  pub undeletable: Set<SegmentId> = Set(),  // It refuses to remove these.
}

// The seed decides what each failure and power cut leaves behind.
pub fn SimulatedDisk.new(seed: u64 = 0) -> SimulatedDisk { SimulatedDisk { rng: random.new(seed) } }

// Returns the segments that exist, oldest first.
pub fn SimulatedDisk.segments(self) -> List<SegmentId> { @files.keys().sorted() }

pub fn SimulatedDisk.bytes_used(self) -> Int {
  @files.map((_, file) => file.bytes.size).sum() + (@seal?.size else 0)
}

// Searches a segment. Unlike a read, this isn't counted and can't fail.
pub fn SimulatedDisk.contains(self, segment: SegmentId, bytes: [u8]) -> Bool {
  @files.get(segment) is some(file) and file.bytes.contains(bytes)
}

// Whether the failure that `fail_after` set up has yet to happen.
pub fn SimulatedDisk.is_failure_ahead(self) -> Bool { @calls_before_failure is not none }

// Lets that many calls through, and fails the next one partway. With none, no call fails.
pub fn SimulatedDisk.fail_after(edit self, calls: Size?) { @calls_before_failure = calls }

// Ends the lock, as the death of the program that held it would. Don't use its log afterward.
pub fn SimulatedDisk.kill_program(edit self) { @held_lock = none }

// Kills the program, tears whatever wasn't durable, and may undo the latest removal.
pub fn SimulatedDisk.cut_power(edit self) {
  @kill_program()
  @files.retain((_, file) => file.durable_size is not none)
  for _, edit file in @files {
    file.tear(edit @rng)
    file.durable_size = file.bytes.size
  }

  if @last_removed.take() is some((segment, file))
      and @rng.chance(0.5)
      and not @files.has(segment) {
    @files[segment] = file
  }
}

// Flips one bit, as a decaying disk would.
pub fn SimulatedDisk.damage(edit self, segment: SegmentId, at: Size) {
  require @files.has(segment) and at < @files[segment].bytes.size

  @files[segment].bytes[at] ^= 1
}

fn File.tear(edit self, edit rng: random.Rng) {
  start = @durable_size else return
  if rng.chance(0.25) { return }
  if rng.chance(0.5) { @bytes.truncate(rng.between(start, @bytes.size)) }
  for at in start..@bytes.size by sector_size {
    edit sector = @bytes[at..min(at + sector_size, @bytes.size)]
    match rng.below(6) {
      0 => sector.fill(0)
      1 => sector.copy_from(rng.bytes(sector.size))
      else => {}
    }
  }
}

// Counts a call, and says whether it's the one that has to fail.
fn SimulatedDisk.is_due_to_fail(edit self) -> Bool {
  @usage.calls += 1
  calls = @calls_before_failure else return false
  @calls_before_failure = Size.of(calls - 1)
  calls == 0
}

fn injected() -> Error { Error { message: "a simulated failure" } }

fn missing(segment: SegmentId) -> Error { Error { message: "there's no segment {segment}" } }

pub SimulatedDisk is Storage {
  fn lock(edit self) -> LockId? fails Error {
    if @is_due_to_fail() { fail injected() }
    if @held_lock is not none { return none }
    @locks_given += 1
    @held_lock = @locks_given
    @held_lock
  }

  fn unlock(edit self, id: LockId) {
    if @held_lock == id { @held_lock = none }
  }

  fn list(edit self) -> Storage.list {
    if @is_due_to_fail() { return :failed(injected()) }
    :ok(@files.keys())
  }

  fn size(edit self, segment: SegmentId) -> Size fails Error {
    if @is_due_to_fail() { fail injected() }
    file = @files.get(segment) else fail missing(segment)
    file.bytes.size
  }

  fn read(edit self, segment: SegmentId, at: Size, size: Size) -> List<u8> fails Error {
    if @is_due_to_fail() { fail injected() }
    file = @files.get(segment) else fail missing(segment)
    bytes = file.bytes[min(at, file.bytes.size)..].first_items(size)
    @usage.bytes_read += bytes.size
    @usage.segments_read.add(segment)
    copy bytes
  }

  fn create(edit self, segment: SegmentId, bytes: [u8]) -> Storage.create {
    if @files.has(segment) {
      return :failed(Error { message: "segment {segment} exists" })
    }

    if @is_due_to_fail() {
      if @rng.chance(0.5) {
        @files[segment] = File { bytes: copy bytes, durable_size: none }
      }

      return :failed(injected())
    }

    @files[segment] = File { bytes: copy bytes, durable_size: bytes.size }
    @usage.bytes_written += bytes.size
    @usage.flushes += 1
    :done
  }

  fn append(edit self, segment: SegmentId, at: Size, bytes: [u8]) fails Error {
    must_fail = @is_due_to_fail()
    edit file = @files.get(segment) else fail missing(segment)
    if at != file.bytes.size {
      fail Error { message: "segment {segment} doesn't end at {at}" }
    }

    if must_fail {
      file.bytes.extend(bytes[..@rng.between(0, bytes.size)])
      fail injected()
    }

    file.bytes.extend(bytes)
    @usage.bytes_written += bytes.size
  }

  fn sync(edit self, segment: SegmentId) -> Storage.sync {
    must_fail = @is_due_to_fail()
    edit file = @files.get(segment) else return :failed(missing(segment))
    if must_fail {
      file.tear(edit @rng)
      return :failed(injected())
    }

    file.durable_size = file.bytes.size
    @usage.flushes += 1
    :done
  }

  fn truncate(edit self, segment: SegmentId, size: Size) -> Storage.truncate {
    must_fail = @is_due_to_fail()
    edit file = @files.get(segment) else return :failed(missing(segment))
    if not must_fail or @rng.chance(0.5) {
      file.bytes.truncate(size)
      file.durable_size = file.bytes.size
      @usage.flushes += 1
    }

    if must_fail { :failed(injected()) } else { :done }
  }

  fn remove(edit self, segment: SegmentId) -> Storage.remove {
    must_fail = @is_due_to_fail()
    if @undeletable.has(segment) {
      return :failed(Error { message: "segment {segment} can't be deleted" })
    }

    if not must_fail or @rng.chance(0.5) {
      if @files.swap_remove(segment) is some(file) { @last_removed = (segment, file) }
    }

    if must_fail { :failed(injected()) } else { :done }
  }

  fn save_seal(edit self, bytes: [u8]) -> Storage.save_seal {
    must_fail = @is_due_to_fail()
    if not must_fail or @rng.chance(0.5) {
      @seal = copy bytes
      @usage.bytes_written += bytes.size
      @usage.flushes += 1
    }

    if must_fail { :failed(injected()) } else { :done }
  }

  fn load_seal(edit self) -> Storage.load_seal {
    if @is_due_to_fail() { return :failed(injected()) }
    @usage.bytes_read += @seal?.size else 0
    :ok(@seal)
  }
}
