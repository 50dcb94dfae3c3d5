// The desk's folder, as a worker uses it. This is why two workers can't share one.
//
// A worker locks worker.lock in its folder, so a second one can't start there. But a worker knows
// its folder by name, and the lock stays with the folder if that's moved. Another folder may then
// take the name at any moment, and have a worker of its own. So:
// - `follow_name` begins each round. It locks the new folder, or fails if another worker has.
// - `load` and `change` only read or save a paper if it's in the folder that's locked.
// - After either has failed, the worker asks `is_superseded` before it adds to alerts.log.
import file_details
import io
import ./paper { Event, Paper }
import ./store

pub type LockedFolder { pub readonly path: Path, held: io.Lock }

// Another worker has the folder, so this one has to end.
pub type Taken {}

pub Taken is Shown {
  fn text(self) -> LogLine { "another worker is using that folder" }
}

fn lock_file(path: Path) -> Path { "{path}/worker.lock" }

fn take_lock(path: Path) -> io.Lock {
  io.lock(lock_file(path), 0s) catch io.Error { reason: :busy, .. } { fail Taken {} }
}

pub fn LockedFolder.new(path: Path) -> LockedFolder {
  store.check_usable(path)  // A mistyped folder is reported now, and isn't waited on all night.
  LockedFolder { path, held: take_lock(path) }
}

// If another folder now has the name, locks that one and lets the old one go.
pub fn LockedFolder.follow_name(edit self) {
  if not @is_current() and io.exists(@path) { @held = take_lock(@path) }
}

pub fn LockedFolder.load(self) -> Paper {
  claim after store.load(_) returned _ { LockedFolder.check called }
  claim if succeeds {
    LockedFolder.check never failed
      and any store.load(_) returned saved { identical(saved, result) }
  }

  state = store.load(@path)
  @check()
  state
}

// Saves the events, and returns the paper as it was saved.
pub fn LockedFolder.change(self, events: [Event]) -> Paper {
  claim before store.change_checked(_, given, _) { given == events }
  claim after store.change_checked(_, _, _) returned _ { LockedFolder.check called }
  claim if succeeds {
    LockedFolder.check never failed
      and any store.change_checked(_, _, _) returned saved { identical(saved.state, result) }
  }

  // The folder may be replaced while this waits for its turn, and again during the save.
  saved = store.change_checked(@path, events, () => @check())
  @check()
  saved.state
}

// Returns true if the folder that has the name has a lock of its own, which another worker may
// hold.
pub fn LockedFolder.is_superseded(self) -> Bool {
  io.exists(lock_file(@path)) and not @is_current()
}

// Fails unless the folder that has the name is the one that's locked.
fn LockedFolder.check(self) {
  if not @is_current() { fail io.error(@path, :changed) }
}

fn LockedFolder.is_current(self) -> Bool {
  locked = file_details.metadata_of(@held.file)
  file_details.metadata(lock_file(@path), follow: true) is some(named)
    and named.is_same_file(locked)
}
