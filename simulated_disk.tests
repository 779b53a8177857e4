import ./core/disk

with Storage = SimulatedDisk.new()

test "a power cut keeps what was synced, and sometimes tears the rest" {
  written = List.filled(100, u8(7))
  var torn = 0
  for _ in 0..40 {
    segment = disk.list().size
    disk.create(segment, "head")
    Storage.append(segment, 4, "synced")
    disk.sync(segment)
    Storage.append(segment, 10, written)
    Storage.cut_power()
    expect Storage.read(segment, 0, 10) == "headsynced".bytes
    if Storage.read(segment, 10, 100) != written { torn += 1 }
  }

  expect 0 < torn < 40
}

// The log's tests would pass more easily on a disk that was kinder than this.
test "a failed sync may tear, a failed creation isn't durable, and a removal may be undone" {
  written = List.filled(100, u8(7))
  var torn = 0, half_made = 0, undone = 0
  for _ in 0..40 {
    disk.create(1, "")
    Storage.append(1, 0, written)
    Storage.fail_after(0)
    expect disk.sync(1) fails Error { .. }
    if Storage.read(1, 0, 100) != written { torn += 1 }

    Storage.fail_after(0)
    expect disk.create(2, "whole") fails Error { .. }
    if Storage.contains(2, "whole") { half_made += 1 }

    disk.remove(1)
    Storage.cut_power()
    expect not Storage.segments().has(2)
    if Storage.segments().has(1) { undone += 1 }
    disk.remove(1)
  }

  expect 0 < torn < 40 and 0 < half_made < 40 and 0 < undone < 40
}

test "only the chosen call fails" {
  Storage.fail_after(1)
  disk.create(1, "head")
  expect Storage.contains(1, "ea") and not Storage.contains(1, "ae") and not Storage.contains(2, "")
  expect Storage.is_failure_ahead()
  expect disk.sync(1) fails Error { .. }
  expect not Storage.is_failure_ahead()
  expect disk.sync(1) succeeds
}

test "a second writer can't overwrite the first" {
  disk.create(1, "head")
  Storage.append(1, 4, "first")
  expect Storage.append(1, 4, "second") fails Error { .. }
  expect disk.create(1, "other") fails Error { .. }
  expect Storage.read(1, 0, 99) == "headfirst".bytes
}

test "it counts calls, flushes, bytes and the segments that were read" {
  disk.create(1, "one")
  disk.create(2, "two")
  Storage.append(2, 3, "!")
  disk.sync(2)
  _ = Storage.read(2, 1, 99)
  disk.remove(1)
  expect Storage.usage
    == Usage { calls: 6, flushes: 3, bytes_written: 7, bytes_read: 3, segments_read: Set.of([2]) }
  expect Storage.segments() == [2] and Storage.bytes_used() == 4
}

test "a removal that's undone doesn't overwrite a newer segment with that number" {
  for _ in 0..40 {
    disk.create(1, "old")
    disk.remove(1)
    disk.create(1, "new")
    Storage.cut_power()
    expect Storage.read(1, 0, 99) == "new".bytes
    disk.remove(1)
  }
}

type Segment = Size where it < 2
type Step = create(Segment) | append(Segment) | sync(Segment) | remove(Segment) | cut_power

test "whatever is done to the disk, its durable bytes stay as they are" (
  steps: List<Step>,
  seed: u64,
) {
  with Storage = SimulatedDisk.new(seed) {
    var durable = Map<SegmentId, List<u8>>()
    for n, step in steps {
      {
        match step {
          :create(id) => {
            disk.create(id, "<{n}>")
            durable[id] = copy "<{n}>".bytes
          }
          :append(id) => Storage.append(id, Storage.size(id), "<{n}>")
          :sync(id) => {
            disk.sync(id)
            durable[id] = Storage.read(id, 0, Storage.size(id))
          }
          :remove(id) => {
            disk.remove(id)
            _ = durable.swap_remove(id)
          }
          :cut_power => Storage.cut_power()
        }
      } catch Error(_) {}  // The segment was missing, or was there already.

      for id, bytes in durable { expect Storage.read(id, 0, bytes.size) == bytes }
    }
  }
}
