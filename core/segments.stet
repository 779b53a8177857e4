// The segments on the disk. The newest is open, and takes every batch.

import ../format/entries
import ../format/fields { Malformed, Reader, TenantId }
import ../format/frames { Damaged }
import ../format/index { Block, Extent }
import ../storage { SegmentId, Storage }
import ./catalog { Catalog }

pub unique type Segments { pub readonly catalog: Catalog, open: OpenSegment }

// `extents` is the segment's index so far, with each tenant's part already encoded.
type OpenSegment { id: SegmentId, salt: u32, size: Size, extents: Map<TenantId, List<u8>> = Map() }

// Starts a log on an empty disk, or else replays the newest segment and cuts off its torn end.
pub fn Segments.load() -> Segments {
  id = Storage.list().max() else return Segments { catalog: Catalog.new(), open: create(1) }

  bytes = Storage.read(id, 0, Storage.size(id))
  segments = replay(id, bytes) catch Malformed(_) { fail Damaged { segment: id } }

  // This also syncs. After a crash, the last batch may be readable and yet not durable.
  Storage.truncate(id, segments.open.size)
  segments
}

fn create(id: SegmentId) -> OpenSegment {
  salt = u32(Random.below(1 << 32))
  bytes = frames.opening(id, salt, [])
  Storage.create(id, bytes)
  OpenSegment { id, salt, size: bytes.size }
}

fn replay(id: SegmentId, bytes: [u8]) -> Segments {
  contents = frames.scan(id, bytes)
  first = contents.frames.first() else fail Malformed {}
  if first.kind != :catalog { fail Malformed {} }

  var segments = Segments {
    catalog: Catalog.new(),
    open: OpenSegment {
      id,
      salt: contents.salt,
      size: first.at + frames.head_size + first.body.size,
    },
  }

  for frame in contents.frames[1..] {
    if frame.kind != :batch { fail Malformed {} }
    segments.apply(frame.body)
  }

  segments
}

// Makes a batch durable with one flush, and then applies it. `frames.begin` starts the frame.
pub fn Segments.commit(edit self, edit frame: [u8]) {
  @write(edit frame, :batch)
  @apply(frame[frames.head_size..]) catch _ { panic("the log wrote a batch that it can't replay") }
}

fn Segments.write(self, edit frame: [u8], kind: frames.Kind) {
  frames.finish(edit frame, kind, @open.salt, @open.id, @open.size)
  Storage.append(@open.id, @open.size, frame)
  Storage.sync(@open.id)
}

// Takes in the body of the batch that comes next in the open segment.
fn Segments.apply(edit self, body: [u8]) fails Malformed {
  @open.size += frames.head_size + body.size
  var reader = Reader.new(body)
  while reader.has_more() {
    entry = entries.next(edit reader)
    @catalog.apply(@open.id, entry)
    block = Block.of(entry.bytes, @open.size - reader.rest.size - entry.bytes.size)
    edit extents = @open.extents.get_or_insert(entry.tenant, [])
    index.put_extent(edit extents, Extent { start: entry.position, block })
  }
}

// Returns where a tenant's records are in a segment that holds some, in its stream's order.
pub fn Segments.extents(self, tenant: TenantId, _segment: SegmentId) -> List<Extent> {
  index.extents(@open.extents[tenant])
}

pub fn read_block(segment: SegmentId, block: Block) -> List<u8> {
  bytes = Storage.read(segment, block.at, block.size)
  if Block.of(bytes, block.at) != block { fail Damaged { segment } }
  bytes
}
