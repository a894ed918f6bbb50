// Tells other running games that this one is using a save file.
//
// The lock is on the file itself, so it holds through a symbolic link, and the program needs no
// access to the rest of its folder. But each save puts a new file in the old one's place, and
// that's unlocked for a moment.
import io
import tasks

// A game that has just saved locks the new file well within this time. If it stalls for longer, a
// newcomer takes over with all that was saved, and it's the stalled game that stops saving.
const time_to_renew = 200ms

// This is a port because an open file can't be copied, as the view's state has to be.
shared port Locked = Holder { hold }
default Locked = Holder {}

type Holder { file: io.File? = none }

fn Holder.hold(edit self, take file: io.File?) { @file = file }

// Locks a file that's already there. Fails with `busy` if another game is using it.
pub fn acquire(path: Path) {
  file = io.open_to_write(path, create: false)

  // After this wait, a game that's using the file has either locked it or replaced it.
  if tasks.sleep(time_to_renew) is not :woke { fail file.error(:canceled) }
  file.lock(wait: 0s)
  current = io.stat(path) else fail file.error(:missing)
  if not current.is_same_file(file.stat()) { fail file.error(:busy) }
  Locked.hold(file)
}

// Locks the file that this game has just saved.
pub fn renew(path: Path) {
  file = io.open_to_write(path, create: false)
  file.lock(wait: 0s)
  Locked.hold(file)
}

pub fn release() { Locked.hold(none) }
