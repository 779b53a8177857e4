// Deletes the closed segments that nobody needs.

part of segments

// Returns how many segments went. One that can't be deleted is added to `failures`, and those that
// are already there aren't tried.
pub fn Segments.free_space(edit self, edit failures: Map<SegmentId, storage.Error>) -> Size {
  if @is_seal_due() {
    @seal() catch _ { return @free_space_on_full_disk(edit failures) }
  }

  @delete_unneeded(edit failures)
}

// Copies, and batches that free a segment, are sealed so that opening can't drop them as torn.
fn Segments.is_seal_due(self) -> Bool {
  unsealed = @open.unsealed else return false
  unsealed.originals.size > 0 or @unneeded().size > 0
}

// What checkpoints alone have freed goes without a seal, which may make room for one. The originals
// of copies go only if it does.
fn Segments.free_space_on_full_disk(
  edit self,
  edit failures: Map<SegmentId, storage.Error>,
) -> Size {
  deleted = @delete_unneeded(edit failures)
  @seal() catch error {
    for id in @unneeded() {
      if not failures.has(id) { failures[id] = error }
    }

    return deleted
  }

  deleted + @delete_unneeded(edit failures)
}

fn Segments.unneeded(self) -> List<SegmentId> {
  claim every id: SegmentId {
    result.has(id) == (@closed_files.sizes.has(id) and id != @open.id and not @catalog.needs(id))
  }

  needed = @catalog.needed_segments()
  @closed_files.sizes.keys().filter(id => id != @open.id and not needed.has(id))
}

spec fn Segments.must_keep(self, id: SegmentId) -> Bool {
  id == @open.id
    or @catalog.needs(id)
    or (@open.unsealed is some(unsealed) and unsealed.originals.has(id))
}

fn Segments.delete_unneeded(edit self, edit failures: Map<SegmentId, storage.Error>) -> Size {
  claim before Storage.remove(id) { not (old self).must_keep(id) }
  claim identical(@catalog, old @catalog)
  claim every id, _ in old @closed_files.sizes {
    @must_keep(id) or (old failures).has(id) or Storage.remove(id) called
  }

  // One that wasn't deleted is reported, and remembered for the next time.
  claim every id, _ in old @closed_files.sizes {
    @must_keep(id)
      or Storage.remove(id) returned :done
      or (failures.has(id) and @closed_files.sizes.has(id))
  }

  unneeded = @unneeded().filter(id => not @open.has_unsealed_copy_from(id) and not failures.has(id))
  for done, id in unneeded {
    invariant every failed, _ in old failures { failures.has(failed) }
    invariant every tried in unneeded[..done] {
      Storage.remove(tried) called and (Storage.remove(tried) returned :done or failures.has(tried))
    }

    disk.remove(id) catch error { failures[id] = error }
  }

  deleted = Set.of(unneeded.filter(id => not failures.has(id)))
  @closed_files.forget(deleted)
  deleted.size
}
