// Keeps a disk to one log at a time.

import ../storage { LockId, Storage }

pub data InUse {}

InUse is Shown {
  fn text(self) -> Text { "another log is open on this disk" }
}

pub unique type Lock { id: LockId } cleanup Storage.unlock(id)

pub fn Lock.acquire() -> Lock fails InUse | storage.Error {
  id = Storage.lock() else fail InUse {}
  Lock { id }
}
