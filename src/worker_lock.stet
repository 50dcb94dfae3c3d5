// The lock that keeps a second worker out of a folder. A worker knows its folder by name, and a
// lock stays with the folder if that's moved, so the worker has to keep checking that they still
// match.
import file_details
import io

pub type WorkerLock { folder: Path, held: io.Lock }

// Another worker has the folder, so this one has to end.
pub type Taken {}

pub Taken is Shown {
  fn text(self) -> LogLine { "another worker is using that folder" }
}

fn lock_file(folder: Path) -> Path { "{folder}/worker.lock" }

pub fn WorkerLock.new(folder: Path) -> WorkerLock {
  held = io.lock(lock_file(folder), 0s) catch io.Error { reason: :busy, .. } { fail Taken {} }
  WorkerLock { folder, held }
}

// If another folder now has the name, locks that one and lets the old one go.
pub fn WorkerLock.follow(edit self) {
  if not @is_current() and io.exists(@folder) { self = WorkerLock.new(@folder) }
}

// Fails unless the folder that has the name is the one that's locked.
pub fn WorkerLock.check(self) {
  if not @is_current() { fail io.error(@folder, :changed) }
}

// Returns true if the folder that has the name has a lock of its own, which another worker may
// hold.
pub fn WorkerLock.is_superseded(self) -> Bool {
  io.exists(lock_file(@folder)) and not @is_current()
}

fn WorkerLock.is_current(self) -> Bool {
  locked = file_details.metadata_of(@held.file)
  file_details.metadata(lock_file(@folder), follow: true) is some(named)
    and named.is_same_file(locked)
}
