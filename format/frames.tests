import ./formats { Format }

const salt: u32 = 0x1234_5678
const own = Preamble.new(preambles.LogId { bytes: [7; 16] }, salt)

fn add_batch(edit segment: List<u8>, body: [u8]) {
  var frame = List<u8>()
  begin(edit frame)
  frame.extend(body)
  finish(edit frame, :batch, own, 1, segment.size)
  segment.extend(frame)
}

fn segment_with(bodies: [List<u8>]) -> List<u8> {
  var segment = opening(1, own, "catalog")
  for body in bodies { add_batch(edit segment, body) }
  segment
}

// Scans a segment as opening does, by the preamble that it starts with.
fn scan_segment(segment: SegmentId, bytes: [u8]) -> Scan {
  format = Format.decode(bytes) else fail Damaged { segment }
  format.scan(segment, bytes)
}

// Stamping a second time undoes the first.
fn without_stamps(body: [u8]) -> List<u8> {
  var plain = copy body
  entries.stamp_all(edit plain, own.stamp)
  plain
}

test "frames read back as they were written, but for their stamps" (bodies: List<List<u8>>) {
  segment = segment_with(bodies)
  scanned = scan_segment(1, segment)
  expect scanned.size == segment.size and Preamble.decode(segment) == own
  expect scanned.frames[0].kind == :catalog and scanned.frames[0].body == "catalog".bytes
  expect scanned.frames[1..].map(frame => without_stamps(frame.body)) == bodies
}

test "a last frame that's cut short or garbled is left out" {
  whole = segment_with([[1, 2, 3]])
  var segment = copy whole
  add_batch(edit segment, "torn")
  for at in whole.size..segment.size {
    expect scan_segment(1, segment[..at]).size == whole.size
    segment[at] ^= 1
    expect scan_segment(1, segment).size == whole.size
    segment[at] ^= 1
  }
}

test "a bad byte in an earlier frame is damage, even if the last frame is torn" {
  var segment = segment_with([[1, 2, 3]])
  size = segment.size
  add_batch(edit segment, "last")
  for at in 0..size {
    segment[at] ^= 1
    for bytes in [segment[..], segment[..segment.size - 1]] {
      expect scan_segment(1, bytes) fails Damaged { segment: 1 }
    }

    segment[at] ^= 1
  }
}

test "a segment under another number is damaged" {
  expect scan_segment(2, segment_with([[1]])) fails Damaged { segment: 2 }
}

test "a frame that's forged inside a torn one isn't believed" {
  var segment = segment_with([]), forged = List<u8>()
  size = segment.size
  begin(edit forged)
  finish(edit forged, :batch, Preamble.new(own.log, salt + 1), 1, size + head_size)
  add_batch(edit segment, forged)
  segment[size] ^= 1
  expect scan_segment(1, segment).size == size
}
