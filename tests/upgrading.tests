// A log in an earlier format has to open, and to carry on.

import codec
import tenantlog { Damaged, NeedsReopening, Options, SharedLog, Status }
import ../core/disk
import ../format/formats { LegacyPreamble, LegacyVersion }
import ../format/frames { Framing, Kind }
import ../simulated_disk { SimulatedDisk }
import ../storage { Storage }
import ./helpers { check_refused, damage_record, recovered, snapshot, write }

with Storage = SimulatedDisk.new()

// The last version to write the first format wrote these. Tenants 2 and 9 have checkpointed,
// segment 2 has been deleted, and the last batch is a copy of tenant 1's first record.
const first_segments: List<(Size, Text)> = [
  (
    1,
    "54454e4c4f47310a057dc945e8cbb18cc10200000000000000d27761f1000043cf96c3b21700000000000000"
      + "501db33e00010004036f6c640002000b057361766564046b657074b43e542ad3200000000000000000438523"
      + "00340480c1edac0b003c0bb1ea8de90d0158088089af820102600897f7b8aa0f454e440a",
  ),
  (
    3,
    "54454e4c4f47310a5555b8a49316af24c12700000000000000342c4b706002016810dceaca9d0d0f02b30109"
      + "dda895d3076001000001010402000001010b0900000102514b2afd06b237000000000000002c2362b6000300"
      + "3332696e206120796f756e67207365676d656e742e2e2e2e2e2e2e2e2e2e2e2e2e2e2e2e2e2e2e2e2e2e2e2e"
      + "2e2e2e2e2e2e2e2e66a92abad311000000000000005c3c2129005933a99994c806039d0108b0e1b5f90f454e"
      + "440a",
  ),
  (
    4,
    "54454e4c4f47310a9ce6c973d1d01d2ec139000000000000006238ccb9930103016810dceaca9d0d0f02b301"
      + "09dda895d3076003a5010982a6b6e008930101000001010402000001010b09000001025103000001033300e4"
      + "6383b2180000000000000063111d3a01095100010206000001040c0b61206e65776572206f6e6546cc8f26b2"
      + "0800000000000000fbf1ea6b02010004036f6c64",
  ),
]

// What its `close` added to segment 4.
const first_closing = "2baf00e8b2000000000000000000000000"

// The last version to write the second format wrote these. They hold the same, and tenant 4 has
// come and been removed.
const second_segments: List<(Size, Text)> = [
  (
    1,
    "54454e4c4f47320a243b3390a89b81a0c10200000000000000d27761f10000b71e96ccb21f00000000000000"
      + "828d49e900010004036f6c6480609bb50002000b057361766564046b657074317523dd93848686d320000000"
      + "000000003feeccf200340480c1edac0b00400bb1ea8de90d0160088089af8201026808f4fad1a90c454e440a",
  ),
  (
    3,
    "54454e4c4f47320a56e63d3f44fe0b15c127000000000000005061c2176002017010f595e0d10a0f02b70109"
      + "b0ace3db056001000001010402000001010b0900000102510d618011b23b00000000000000929cc3a4000300"
      + "3332696e206120796f756e67207365676d656e742e2e2e2e2e2e2e2e2e2e2e2e2e2e2e2e2e2e2e2e2e2e2e2e"
      + "2e2e2e2e2e2e2e2ea90c056961ccff64d31100000000000000c6d671c3005933a99994c80603a10108b0e1b5"
      + "f90f454e440a",
  ),
  (
    4,
    "54454e4c4f47320acbb112dab94a284dc13900000000000000225621e8930103017010f595e0d10a0f02b701"
      + "09b0ace3db056003a9010998f3f5b206930101000001010402000001010b090000010251030000010333cc9d"
      + "c178b20d000000000000008ae98e530004000504676f6e65b02a448a80ff89dab208000000000000005cac49"
      + "af0304050000000000840d5121b21000000000000000bb95925e010951000000000001020600000000009b0e"
      + "9677b20c00000000000000c26e860802010004036f6c6480609bb5118791d5b2140000000000000076def68f"
      + "0001040c0b61206e65776572206f6e656ed47b26",
  ),
]

// Its seal before and after `close`.
const second_seal = "0400000000000000cb00000000000000e4e80a33"
const second_closed_seal = "0400000000000000f0000000000000007a070323"

fn from_hex(hex: Str) -> List<u8> { codec.from_hex(hex) else panic("it's hex") }

fn make_old_log(format: LegacyVersion, is_closed: Bool) {
  match format {
    :first => for (id, hex) in first_segments {
      disk.create(id, from_hex(hex + if is_closed and id == 4 { first_closing } else { "" }))
    }
    :second => {
      for (id, hex) in second_segments { disk.create(id, from_hex(hex)) }
      Storage.seal = from_hex(if is_closed { second_closed_seal } else { second_seal })
    }
  }
}

fn check_old_contents(log: SharedLog) {
  expect log.usage().on_disk == Storage.bytes_used()
  for (tenant, checkpoint, durable) in [(1, 0, 16), (2, 6, 11), (3, 0, 51), (9, 81, 81)] {
    expect log.status(u32(tenant)) == Status { checkpoint, durable, appended: durable }
  }

  expect recovered(log, 1) == ["old", "a newer one"]
  expect recovered(log, 2, after: 6) == ["kept"]
  expect recovered(log, 3) == ["in a young segment".pad_end(50, '.')]
  expect recovered(log, 9, after: 81).is_empty()
}

test "an old log opens as it was, closed or not, takes new records, and can be closed again" {
  make_old_log(each(LegacyVersion.all), is_closed: each(true, false))
  var log = tenantlog.open(Options { segment_size: each(1, 1000) })
  check_old_contents(log)

  records = List.filled_by(each(0..3), n => "new {n}")
  for record in records { _ = write(edit log, 5, record) }
  check_old_contents(log)
  log.close()
  Storage.cut_power()

  log = tenantlog.open()
  check_old_contents(log)
  expect recovered(log, 5) == records
}

test "an old log loses nothing if any call fails as it takes its first new record" {
  make_old_log(each(LegacyVersion.all), is_closed: each(true, false))
  Storage.fail_after(each(0..20))
  {
    var log = tenantlog.open()
    _ = write(edit log, 5, "new")
  } catch storage.Error(_) {}

  Storage.fail_after(none)
  if each(true, false) { Storage.cut_power() }
  check_old_contents(tenantlog.open())
}

test "a tenant can be removed from an old log, even one that has checkpointed everything" {
  make_old_log(each(LegacyVersion.all), is_closed: each(true, false))
  var log = tenantlog.open(Options { segment_size: 100 })
  for tenant in [1, 9] { log.remove(u32(tenant)) }
  Storage.cut_power()

  log = tenantlog.open()
  expect recovered(log, 1).is_empty() and recovered(log, 9).is_empty()
  expect recovered(log, 2, after: 6) == ["kept"]
  expect log.reclaim(_ => none).segments_deleted == 1
  expect log.usage().on_disk == Storage.bytes_used()
}

test "a bad record in an old log's newest segment is still reported, by refusing to open" {
  make_old_log(:first, is_closed: each(true, false))
  damage_record("a newer one")
  expect tenantlog.open() fails Damaged { segment: 4 }
}

test "or, in the second format, to its tenant alone" {
  make_old_log(:second, is_closed: true)
  damage_record("a newer one")
  log = tenantlog.open()
  expect recovered(log, 1) fails Damaged { segment: 4 }
  expect recovered(log, 2, after: 6) == ["kept"]
}

// Makes a segment that has these frames, with valid checks.
fn forge_segment(version: LegacyVersion, id: Size, parts: [(Kind, List<u8>)]) {
  preamble = LegacyPreamble { version, salt: 0 }
  var bytes = concat([version.magic, preamble.salt.le_bytes()])
  for (kind, body) in parts {
    var frame = List.filled(preamble.head_size(), u8(0)) + body
    frames.fill_head(edit frame, kind, preamble, id, bytes.size)
    bytes.extend(frame)
  }

  disk.create(id, bytes)
}

test "an old log whose open segment nobody needs is sealed before that's closed to make room" {
  // In this catalog, tenant 1 has checkpointed its 5 bytes. An empty batch closed the log.
  forge_segment(:first, 1, [(:catalog, [5, 0, 1, 5, 0, 0]), (:batch, [])])

  options = Options { disk_limit: 0 }
  var log = tenantlog.open(options)
  Storage.fail_after(each(0..10))
  _ = log.reclaim(_ => none) catch storage.Error(_) { expect log.flush() fails NeedsReopening {} }

  Storage.fail_after(none)
  Storage.cut_power()
  log = tenantlog.open(options)
  _ = log.reclaim(_ => none)
  expect Storage.segments() == [2] and log.usage().on_disk == Storage.bytes_used()
  expect log.status(1) == Status { checkpoint: 5, durable: 5, appended: 5 }
}

// Makes a log that ends in that segment, in the present format.
fn make_new_log(newest: Size) {
  var log = tenantlog.open(Options { segment_size: 1 })
  for _ in 0..newest { _ = write(edit log, 1, "new") }
}

test "an old log's segment doesn't pass for a new log's newest" {
  earlier = with Storage = SimulatedDisk.new() {
    make_old_log(each(LegacyVersion.all), is_closed: true)
    snapshot()
  }

  make_new_log(1)
  if each(true, false) { tenantlog.open().close() }
  id = each(3, 4)
  disk.create(id, earlier.segments[id])
  check_refused(id)
}

test "nor does a new log's for an old log's, even once this version has sealed that" {
  later = with Storage = SimulatedDisk.new() {
    make_new_log(5)
    snapshot()
  }

  make_old_log(:second, is_closed: true)
  if each(true, false) { tenantlog.open().close() }
  disk.create(5, later.segments[5])
  check_refused(5)
}

test "once this version has sealed an old log, another old log's newest segment is refused" {
  make_old_log(:second, is_closed: true)
  tenantlog.open().close()

  // This one has the same number, and reaches past the seal.
  var catalog: List<u8> = [0, 0]
  for tenant in 0..100 { catalog.extend([u8(tenant), 0, 0, 0]) }
  disk.remove(4)
  forge_segment(:second, 4, [(:catalog, catalog)])
  check_refused(4)
}
