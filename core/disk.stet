// The Storage operations that wait, with each bad answer turned into a failure.

import ../storage { Error, SegmentId, Storage }

pub fn list() -> List<SegmentId> fails Error {
  match Storage.list() {
    :ok(ids) => ids
    :failed(error) => fail error
    :timed_out | :canceled | :malformed => fail no_answer()
  }
}

pub fn create(segment: SegmentId, bytes: [u8]) fails Error {
  match Storage.create(segment, bytes) {
    :done => {}
    :failed(error) => fail error
    :timed_out | :canceled | :malformed => fail no_answer()
  }
}

pub fn sync(segment: SegmentId) fails Error {
  match Storage.sync(segment) {
    :done => {}
    :failed(error) => fail error
    :timed_out | :canceled | :malformed => fail no_answer()
  }
}

pub fn truncate(segment: SegmentId, size: Size) fails Error {
  match Storage.truncate(segment, size) {
    :done => {}
    :failed(error) => fail error
    :timed_out | :canceled | :malformed => fail no_answer()
  }
}

pub fn remove(segment: SegmentId) fails Error {
  match Storage.remove(segment) {
    :done => {}
    :failed(error) => fail error
    :timed_out | :canceled | :malformed => fail no_answer()
  }
}

pub fn save_seal(bytes: [u8]) fails Error {
  match Storage.save_seal(bytes) {
    :done => {}
    :failed(error) => fail error
    :timed_out | :canceled | :malformed => fail no_answer()
  }
}

pub fn load_seal() -> List<u8>? fails Error {
  match Storage.load_seal() {
    :ok(bytes) => bytes
    :failed(error) => fail error
    :timed_out | :canceled | :malformed => fail no_answer()
  }
}

fn no_answer() -> Error { Error { message: "the call was canceled or got no answer" } }
