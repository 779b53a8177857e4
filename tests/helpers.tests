import tenantlog { Age, Damaged, Lsn, Options, SharedLog, TenantId }
import ../core/disk
import ../format/preambles { LogId, Preamble }
import ../format/seals { Seal }
import ../simulated_disk { SimulatedDisk }
import ../storage { Error, SegmentId, Storage }

with Storage = SimulatedDisk.new()

// Every batch gets a segment of its own.
pub const segment_per_batch = Options { segment_size: 1 }

// The same, and a segment is old once that many bytes have been logged after it.
pub fn old_after(max_age: Age) -> Options { Options { ..segment_per_batch, max_age } }

// Returns a tenant's nth record, of 100 bytes, which can be searched for.
pub fn record_of(tenant: Int, n: Int) -> Text { "<{tenant}.{n}>".pad_end(100, '-') }

// Opens the log as a new program would, once the last one had been killed.
pub fn restart(options: Options = Options {}) -> SharedLog {
  Storage.kill_program()
  tenantlog.open(options)
}

pub fn drain(edit log: SharedLog) {
  while log.has_waiting() { _ = log.flush() }
}

// Appends a record, and makes it durable.
pub fn write(edit log: SharedLog, tenant: TenantId, record: Str) -> Lsn {
  lsn = log.append(tenant, record)
  drain(edit log)
  lsn
}

pub fn recovered(log: SharedLog, tenant: TenantId, after: Lsn = 0) -> List<Text> {
  var records = List<Text>()
  log.recover(tenant, after, (_, record) => records.push(record.utf8_lossy()))
  records
}

pub fn recovered_with_lsns(log: SharedLog, tenant: TenantId) -> List<(Int, Text)> {
  var records = List<(Int, Text)>()
  log.recover(tenant, 0, (lsn, record) => records.push((lsn, record.utf8_lossy())))
  records
}

// Has the tenant log that many MiB, in records of 16 KiB, and checkpoint them all.
pub fn churn(edit log: SharedLog, tenant: TenantId, mebibytes: Size) {
  record = List.filled(16 << 10, u8(0))
  for _ in 0..mebibytes * 64 { _ = log.append(tenant, record) }
  drain(edit log)
  log.checkpoint(tenant, log.status(tenant).durable)
}

// All that's on the disk.
pub data Snapshot { segments: Map<Size, List<u8>>, seal: List<u8>? }

pub fn snapshot() -> Snapshot {
  Snapshot {
    segments: Map.of(Storage.segments(), id => (id, Storage.read(id, 0, Storage.size(id)))),
    seal: Storage.seal,
  }
}

// Puts a snapshot on an empty disk.
pub fn restore(saved: Snapshot) {
  for id, bytes in saved.segments { disk.create(id, bytes) }
  Storage.seal = saved.seal
}

// Opening names that segment as damaged, and changes nothing.
pub fn check_refused(segment: SegmentId) {
  before = snapshot()
  expect tenantlog.open() fails Damaged { segment }
  expect snapshot() == before
}

const forged_id = LogId { bytes: [7; 16] }
pub const forged = Preamble.new(forged_id, salt: 0)

// Gives the disk a new log's seal, which any segments that start with `forged` will satisfy.
pub fn forge_seal() {
  Storage.seal = Seal { reach: seals.nothing, log: forged_id, digest: 0 }.encode()
}

// Returns the segment that has the newest copy of a record, and where it starts there.
pub fn find_record(record: Str) -> (SegmentId, Size) {
  segment =
    Storage.segments().last_where(id => Storage.contains(id, record)) else panic("it's on the disk")
  start =
    Storage.read(segment, 0, Storage.size(segment)).find_bytes(record) else panic("it's there")
  (segment, start)
}

// Flips a bit in the newest copy of a record. Its length prefix ends at -1.
pub fn damage_record(record: Str, at: Int = 0) {
  (segment, start) = find_record(record)
  Storage.damage(segment, start + at)
}

// A disk that won't give one segment's size.
pub data HidesSize { segment: SegmentId }

pub HidesSize is Storage {
  forward lock, unlock, list, read, create, append, sync, truncate, remove, save_seal, load_seal

  fn size(self, segment: SegmentId) -> Size fails Error {
    if segment == @segment { fail Error { message: "its size is unknown" } }
    Storage.size(segment)
  }
}

pub data NoRoomForSeal {}

pub NoRoomForSeal is Storage {
  forward lock, unlock, list, size, read, create, append, sync, truncate, remove, load_seal

  fn save_seal(self, _bytes: [u8]) -> Storage.save_seal { :failed(Error { message: "it's full" }) }
}
