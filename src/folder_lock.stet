// The lock that keeps other servers out of the folder. It's held until the server ends, or locks
// another folder that has taken the name. It's on the folder itself, since anything inside it could
// be removed, lock and all.
import io

shared port Held = HeldLock { is_on, keep }

default Held = HeldLock {}

type HeldLock { lock: io.Lock? = none, folder: io.Stat? = none }

// Locks this folder, and lets go of any other. Fails with :busy if it's locked already.
pub fn acquire(folder: io.Folder) fails io.Error { Held.keep(folder.lock(wait: 0s), folder.stat()) }

// Whether this is the folder that's locked, and not another that has taken its name.
pub fn is_on(folder: io.Stat?) -> Bool { folder is some(stat) and Held.is_on(stat) }

fn HeldLock.is_on(self, folder: io.Stat) -> Bool {
  @folder is some(locked) and locked.is_same_file(folder)
}

fn HeldLock.keep(edit self, take lock: io.Lock, folder: io.Stat?) {
  @lock = lock
  @folder = folder
}
