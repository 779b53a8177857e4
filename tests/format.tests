// What's on the disk has to stay readable, and nonsense there is refused even if its CRCs are
// right.

import tenantlog { Damaged, Options, Status }
import ../core/catalog { Catalog }
import ../core/disk
import ../format/entries { Entry }
import ../format/frames
import ../format/index { Block, Extent }
import ../format/preambles { Preamble }
import ../simulated_disk { SimulatedDisk }
import ../storage { Storage }
import ./helpers {
  forge_seal, forged, recovered, recovered_with_lsns, restart, restore, snapshot, write,
}
import ./saved_logs

with Storage = SimulatedDisk.new()

test "a log in the first format can be read" {
  restore(saved_logs.earliest())
  log = tenantlog.open()
  expect recovered(log, 1) == ["old", "a newer one"]
  expect recovered(log, 2, after: 6) == ["kept"]
  expect log.status(2) == Status { checkpoint: 6, durable: 11, appended: 11 }
}

test "a saved log in the present format gives each of sixty tenants its own record" {
  restore(saved_logs.sixty_tenants())
  log = tenantlog.open()
  for tenant in 0..60 {
    expect recovered_with_lsns(log, u32(tenant)) == [(3, tenant.zero_pad(2))]
  }

  expect recovered(log, 60) == ["x"]
}

test "given the same id and salts, that log is written again byte for byte" {
  saved = saved_logs.sixty_tenants()
  Random.bytes.answer_next(copy saved.segments[1][12..28])
  for _, bytes in saved.segments { Random.below.answer_next(bytes.load_le32(8)) }

  var log = tenantlog.open(Options { segment_size: 1 })
  for tenant in 0..60 { _ = log.append(u32(tenant), tenant.zero_pad(2)) }
  _ = log.flush()
  _ = write(edit log, 60, "x")
  log.close()
  expect snapshot() == saved
}

// Puts its CRC after each entry, up to the first that can't be read.
fn with_crcs(batch: [u8]) -> List<u8> {
  var body = List<u8>(), at: Size = 0
  loop {
    (entry, bytes_at) = entries.read_up_to_crc(batch, at) catch _ { return body + batch[at..] }
    entries.put(edit body, entry)
    at = bytes_at + entry.bytes.size
  }
}

// Makes segment 9 from a catalog and one batch, with valid CRCs.
fn forge(catalog: [u8], batch: [u8]) {
  var bytes = frames.opening(9, forged, catalog), frame = List<u8>()
  frames.begin(edit frame)
  frame.extend(with_crcs(batch))
  frames.finish(edit frame, :batch, forged, 9, bytes.size)
  forge_seal()
  disk.create(9, bytes + frame)
}

// Tenant 1 adds the record "a", which has the LSN 2.
const first_entry: List<u8> = [0, 1, 0, 2, 1, 'a']

test "after a removal, an id's records start again from 0, and the old ones aren't seen" {
  forge([0, 0], first_entry + [3, 1, 2, 0] + [0, 1, 0, 2, 1, 'b'])
  log = tenantlog.open()
  expect log.status(1) == Status { checkpoint: 0, durable: 2, appended: 2 }
  expect recovered(log, 1) == ["b"]
}

const impossible_entries: List<List<u8>> = [
  [0, 1, 0, 2, 1, 'b'],                             // a record that repeats an LSN
  [0, 1, 3, 2, 1, 'b'],                             // one that leaves a gap
  [1, 1, 3, 0],                                     // a checkpoint past the end
  [2, 1, 2, 2, 1, 'b'],                             // a copy of what was never written
  [2, 1, 1, 1, 0],                                  // a copy of part of a span
  [3, 1, 0, 0],                                     // a removal from before the tenant's end
  [3, 1, 3, 0],                                     // or from past it
  [3, 2, 0, 0],                                     // or of a tenant that has no records
  [3, 1, 2, 0, 0, 1, 2, 2, 1, 'b'],                 // a record that carries on after a removal
  [4, 1, 0, 0],                                     // an unknown action
  [0, 1, 2, 9],                                     // an entry that's cut short
  [0, 0x81, 0x80, 0x80, 0x80, 0x10, 2, 2, 1, 'b'],  // a tenant of 33 bits, whose low ones are 1
]

test "an entry that can't follow the ones before it is damage" {
  forge([0, 0], first_entry + impossible_entries[each(0..impossible_entries.size)])
  expect tenantlog.open() fails Damaged { segment: 9 }
}

const impossible_catalogs: List<List<u8>> = [
  [0, 1, 9, 0, 0, 0, 0, 1, 0, 0, 1, 9, 2],  // one that calls its own segment closed
  [0, 1, 10, 0, 0, 0, 0],                   // or a later one
  [0, 1, 8, 0, 0, 0, 0, 1, 0, 0, 1, 7, 2],  // a span in a segment that has no index
  [0, 1, 8, 0, 0, 0, 0, 1, 0, 0, 1, 8, 0],  // an empty span
]

test "a catalog that can't be right is damage" {
  forge(impossible_catalogs[each(0..impossible_catalogs.size)], [])
  expect tenantlog.open() fails Damaged { segment: 9 }
}

test "so is a segment that doesn't start with its one catalog" {
  var bytes = forged.encode(), frame = List<u8>()
  for kind in each([frames.Kind.batch, :index], [:catalog, :catalog]) {
    frames.begin(edit frame)
    frame.extend([0, 0])
    frames.finish(edit frame, kind, forged, 9, bytes.size)
    bytes.extend(frame)
  }

  forge_seal()
  disk.create(9, bytes)
  expect tenantlog.open() fails Damaged { segment: 9 }
}

// Tenant 1's records "a", "b" and "c", and then a "d" that's past the end of its stream.
const stream: List<u8> = [1, 'a', 1, 'b', 1, 'c', 1, 'd']

// Makes segment 8 the home of tenant 1's three records. Its index has valid CRCs, and gives `owner`
// those stretches of the stream.
fn forge_index(stretches: [(Int, Int)], owner: u32 = 1) {
  var bytes = copy stream, extents = List<u8>()
  for (start, end) in stretches {
    index.put_extent(edit extents, Extent { start, block: Block.of(stream[start..end], start) })
  }

  directory = index.put_up_to_slots(edit bytes, 0, Map.of_pairs([(owner, extents)])).whole
  disk.create(8, bytes)

  var catalog = Catalog.new()
  catalog.apply(8, Entry { action: :add, tenant: 1, position: 0, bytes: stream[..6] })
  catalog.close(8, directory, :legacy)
  forge(catalog.encode(), [])
}

test "an index gives a tenant all of its records once each, or else it's damage" {
  // These are all the indexes of up to three stretches of whole records, in any order.
  var stretches = List<(Int, Int)>()
  for _ in 0..each(0..=3) {
    start = each(0, 2, 4)
    stretches.push((start, each(start / 2 + 1..=4) * 2))
  }

  forge_index(stretches)
  records = stretches.sorted().flat_map(((start, end)) => copy stream[start..end])
  if records == stream[..6] {
    expect recovered(tenantlog.open(), 1) == ["a", "b", "c"]
  } else {
    expect recovered(tenantlog.open(), 1) fails Damaged { segment: 8 }
  }
}

test "an index that splits a record, or leaves the tenant out, is damage" {
  if each(true, false) { forge_index([(0, 3), (3, 6)]) } else { forge_index([(0, 6)], owner: 2) }
  expect recovered(tenantlog.open(), 1) fails Damaged { segment: 8 }
}

fn salt_of(segment: Size) -> u32 { Storage.read(segment, 8, 4).load_le32(0) }

test "a record that imitates a frame isn't believed, unless it has its own segment's salt" {
  var log = tenantlog.open(Options { segment_size: 1 })
  for record in ["a", "b"] { _ = write(edit log, 1, record) }

  // The record will come after a head, an entry's four numbers, and its own size.
  size = Storage.size(2)
  salt = each(0, salt_of(1), salt_of(2))
  own = Preamble.decode(Storage.read(2, 0, size)) else panic("it has a preamble")
  var imitation = List<u8>()
  frames.begin(edit imitation)
  frames.finish(edit imitation, :batch, Preamble.new(own.log, salt), 2, size + frames.head_size + 5)

  log = restart()
  _ = log.append(2, imitation)
  _ = log.flush()

  // Its batch's head is torn. If the imitation passed for a later frame, that would be damage.
  Storage.damage(2, size)
  expect salt_of(2) != 0 and salt_of(2) != salt_of(1)
  if salt == salt_of(2) {
    expect restart() fails Damaged { segment: 2 }
  } else {
    expect recovered(restart(), 1) == ["a", "b"]
  }
}

type Small = u8 where it < 5

test "no catalog or batch makes opening or recovery panic" (
  catalog: List<Small>,
  batch: List<Small>,
) {
  forge(if catalog.size % 2 == 0 { [0, 0] } else { catalog.map(n => u8(n)) }, batch.map(n => u8(n)))
  log = tenantlog.open() catch Damaged(_) { return }
  for tenant in 0..4 {
    status = log.status(u32(tenant))
    expect status.checkpoint <= status.durable
    _ = recovered(log, u32(tenant), status.checkpoint) catch Damaged(_) | storage.Error(_) {
      continue
    }
  }
}
