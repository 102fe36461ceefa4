// Makes the folder fit for drafts. That's done at the start, and again before each upload, since
// somebody who tidies up may have removed or replaced the folder, or the drafts' subfolder.
import file_details
import io
import unix
import ./draft { subfolder }
import ./folder_lock

pub data FolderMissing {}

pub FolderMissing is Shown {
  fn text(self) -> LogLine { "the folder is missing" }
}

// Creates the folder if it's missing, locks it, and removes the drafts that a crash left.
pub fn prepare_at_start(root: Path) fails io.Error {
  io.make_folders(root)
  folder = io.Folder.open_to_edit(root)
  folder_lock.acquire(folder)
  make_drafts_folder(root)
  draft.discard_leftovers(root, folder)
}

// Opens whichever folder has the name now, locks it if it's a new one, and restores its subfolder.
pub fn prepare_for_upload(root: Path) -> io.Folder fails io.Error | FolderMissing {
  found = io.stat(root)
  if found?.kind != :folder { fail FolderMissing {} }

  // Whoever put a new folder there may not have synced its name, and its proofs depend on that.
  if not folder_lock.is_on(found) { io.sync_parent(root) }
  folder = io.Folder.open_to_edit(root)
  if not folder_lock.is_on(folder.stat()) { folder_lock.acquire(folder) }
  restore_drafts_folder(folder)
  folder
}

fn make_drafts_folder(root: Path) fails io.Error {
  path: Path = "{root}/{subfolder}"
  if io.stat_no_follow(path)?.kind == :link { fail io.error(path, :link) }
  io.make_private_folders(path, durable: false)
}

// Does the same for a running server. It goes through the open folder, since making the subfolder
// by its path would also bring back a folder that has just been moved away.
fn restore_drafts_folder(folder: io.Folder) fails io.Error {
  folder.make_folders(subfolder, mode: 0o700, durable: false)
  found = file_details.metadata_in(folder, subfolder) else fail folder.error(subfolder, :missing)
  if may_be_planted(found, file_details.metadata_of(folder)) {
    fail folder.error(subfolder, :denied)
  }
}

// Whether another user may have put the subfolder there, by `io.make_private_folders`'s rule.
fn may_be_planted(inner: unix.Metadata, outer: unix.Metadata) -> Bool {
  (superuser, server) = (0, Process.user())
  if [superuser, server, outer.user].has(inner.user) { return false }
  if outer.user == server { return (outer.mode & 0o002) != 0 }
  outer.user != superuser or (outer.mode & 0o022) != 0
}
