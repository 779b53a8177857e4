// A log in the first format has to open, and to carry on.

import codec
import tenantlog { Damaged, NeedsReopening, Options, SharedLog, Status }
import ../core/disk
import ../format/frames
import ../simulated_disk { SimulatedDisk }
import ../storage { Storage }
import ./helpers { damage_record, recovered, write }

with Storage = SimulatedDisk.new()

// The last version to write that format wrote these. Tenants 2 and 9 have checkpointed, segment 2
// has been deleted, and the last batch is a copy of tenant 1's first record.
const old_segments: List<(Size, Text)> = [
  (
    1,
    "54454e4c4f47310a057dc945e8cbb18cc10200000000000000d27761f1000043cf96c3b21700000000000000"
      + "501db33e00010004036f6c640002000b057361766564046b657074b43e542ad3200000000000000000438523"
      + "00340480c1edac0b003c0bb1ea8de90d0158088089af820102600897f7b8aa0f454e440a",
  ),
  (
    3,
    "54454e4c4f47310a5555b8a49316af24c12700000000000000342c4b706002016810dceaca9d0d0f02b30109"
      + "dda895d3076001000001010402000001010b0900000102514b2afd06b237000000000000002c2362b6000300"
      + "3332696e206120796f756e67207365676d656e742e2e2e2e2e2e2e2e2e2e2e2e2e2e2e2e2e2e2e2e2e2e2e2e"
      + "2e2e2e2e2e2e2e2e66a92abad311000000000000005c3c2129005933a99994c806039d0108b0e1b5f90f454e"
      + "440a",
  ),
  (
    4,
    "54454e4c4f47310a9ce6c973d1d01d2ec139000000000000006238ccb9930103016810dceaca9d0d0f02b301"
      + "09dda895d3076003a5010982a6b6e008930101000001010402000001010b09000001025103000001033300e4"
      + "6383b2180000000000000063111d3a01095100010206000001040c0b61206e65776572206f6e6546cc8f26b2"
      + "0800000000000000fbf1ea6b02010004036f6c64",
  ),
]

// What its `close` added to segment 4.
const old_closing = "2baf00e8b2000000000000000000000000"

fn make_old_log(is_closed: Bool) {
  for (id, hex) in old_segments {
    closing = if is_closed and id == 4 { old_closing } else { "" }
    disk.create(id, codec.from_hex(hex + closing) else panic("it's hex"))
  }
}

fn check_old_contents(log: SharedLog) {
  expect log.usage().on_disk == Storage.bytes_used()
  for (tenant, checkpoint, durable) in [(1, 0, 16), (2, 6, 11), (3, 0, 51), (9, 81, 81)] {
    expect log.status(u32(tenant)) == Status { checkpoint, durable, appended: durable }
  }

  expect recovered(log, 1) == ["old", "a newer one"]
  expect recovered(log, 2, after: 6) == ["kept"]
  expect recovered(log, 3) == ["in a young segment".pad_end(50, '.')]
  expect recovered(log, 9, after: 81).is_empty()
}

test "an old log opens as it was, closed or not, takes new records, and can be closed again" {
  make_old_log(is_closed: each(true, false))
  var log = tenantlog.open(Options { segment_size: each(1, 1000) })
  check_old_contents(log)

  records = List.filled_by(each(0..3), n => "new {n}")
  for record in records { _ = write(edit log, 5, record) }
  check_old_contents(log)
  log.close()
  Storage.cut_power()

  log = tenantlog.open()
  check_old_contents(log)
  expect recovered(log, 5) == records
}

test "an old log loses nothing if any call fails as it takes its first new record" {
  make_old_log(is_closed: each(true, false))
  Storage.fail_after(each(0..20))
  {
    var log = tenantlog.open()
    _ = write(edit log, 5, "new")
  } catch storage.Error(_) {}

  Storage.fail_after(none)
  if each(true, false) { Storage.cut_power() }
  check_old_contents(tenantlog.open())
}

test "a tenant can be removed from an old log, even one that has checkpointed everything" {
  make_old_log(is_closed: each(true, false))
  var log = tenantlog.open()
  for tenant in [1, 9] { log.remove(u32(tenant)) }
  Storage.cut_power()

  log = tenantlog.open()
  expect recovered(log, 1).is_empty() and recovered(log, 9).is_empty()
  expect recovered(log, 2, after: 6) == ["kept"]
  expect log.reclaim(_ => none).segments_deleted == 1
  expect log.usage().on_disk == Storage.bytes_used()
}

test "a bad record in an old log's newest segment is still reported, by refusing to open" {
  make_old_log(is_closed: each(true, false))
  damage_record("a newer one")
  expect tenantlog.open() fails Damaged { segment: 4 }
}

test "an old log whose open segment nobody needs is sealed before that's closed to make room" {
  // In this catalog, tenant 1 has checkpointed its 5 bytes. An empty batch closed the log.
  var bytes = frames.opening(1, 0, [5, 0, 1, 5, 0, 0]), closing = List<u8>()
  bytes[..8].copy_from("TENLOG1\n")
  frames.begin(edit closing)
  frames.finish(edit closing, :batch, 0, 1, bytes.size)
  disk.create(1, bytes + closing)

  options = Options { disk_limit: 0 }
  var log = tenantlog.open(options)
  Storage.fail_after(each(0..10))
  _ = log.reclaim(_ => none) catch storage.Error(_) { expect log.flush() fails NeedsReopening {} }

  Storage.fail_after(none)
  Storage.cut_power()
  log = tenantlog.open(options)
  _ = log.reclaim(_ => none)
  expect Storage.segments() == [2] and log.usage().on_disk == Storage.bytes_used()
  expect log.status(1) == Status { checkpoint: 5, durable: 5, appended: 5 }
}
