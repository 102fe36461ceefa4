// The shared folder. An upload is written as a draft in a private subfolder, and gets its name by a
// rename, so the proof appears whole or not at all.
//
// Other people can write to the folder too. So files in it are reached through an `io.Folder`,
// which follows no symbolic link.
//
// capacity.stet relies on an upload having at most one file open here whenever it waits, unless it
// has the turn.
import crc
import file_details
import io
import semaphore
import tasks
import unix
import uuid { Uuid }
import ./folder_lock
import ./packet { Refusal }
import ./proof_name { ProofName }
import ./resend
import ./revision

// The drafts are inside the folder because a rename can't cross disks.
const drafts = ".incoming"

// One upload at a time goes from listing the revisions to becoming the latest. All proofs share the
// turn, which bounds the files and the memory that this takes.
pub shared port Turn = semaphore.Semaphore

pub type ProofFolder { root: Path, pub readonly keeps_revisions: Bool }

// A draft that isn't published is removed when it's dropped, however its upload ends.
pub unique type Draft {
  root: Path,
  id: Uuid,
  file: io.File,
  checksum: u32 = 0,  // of the blocks that have been written, in that order
} cleanup discard(root, id)

// Where a station's drawing is. A resend adds nothing, since the latest revision has it already.
pub type Arrival = stored(ProofName) | resend(latest: Text)

pub data FolderMissing {}

pub FolderMissing is Shown {
  fn text(self) -> LogLine { "the folder is missing" }
}

// Creates the folder if it's missing, and removes the drafts that a crash left. Fails with :busy if
// another server is using it.
pub fn open(root: Path, keeps_revisions: Bool = false) -> ProofFolder fails io.Error {
  // Another server's drafts are left alone.
  claim before discard(from, _) { from == root and has_locked(root) }
  claim if succeeds {
    has_locked(root) and result.keeps_revisions == keeps_revisions
  }

  io.make_folders(root)
  folder = io.Folder.open_to_edit(root)
  folder_lock.acquire(folder)
  make_drafts_folder(root)
  for entry in folder.list(drafts) {
    if entry.stat.kind is :file and uuid.parse(entry.name) is some(id) { discard(root, id) }
  }

  ProofFolder { root, keeps_revisions }
}

spec fn has_locked(root: Path) -> Bool {
  any io.Folder.open_to_edit(path) returned opened {
    path == root and any io.Folder.lock(locked, _, is_shared) returned _ {
      locked.name == opened.name and not is_shared
    }
  }
}

spec fn was_opened_at(folder: io.Folder, root: Path) -> Bool {
  any io.Folder.open_to_edit(path) returned opened { path == root and opened.name == folder.name }
}

fn make_drafts_folder(root: Path) fails io.Error {
  path: Path = "{root}/{drafts}"
  if io.stat_no_follow(path)?.kind == :link { fail io.error(path, :link) }
  io.make_private_folders(path, durable: false)
}

// Does the same for a running server. It goes through the open folder, since making the subfolder
// by its path would also bring back a folder that has just been moved away.
fn restore_drafts_folder(folder: io.Folder) fails io.Error {
  folder.make_folders(drafts, mode: 0o700, durable: false)
  found = file_details.metadata_in(folder, drafts) else fail folder.error(drafts, :missing)
  if may_be_planted(found, file_details.metadata_of(folder)) { fail folder.error(drafts, :denied) }
}

// Whether another user may have put the subfolder there, by `io.make_private_folders`'s rule.
fn may_be_planted(subfolder: unix.Metadata, folder: unix.Metadata) -> Bool {
  (superuser, server) = (0, Process.user())
  if [superuser, server, folder.user].has(subfolder.user) { return false }
  if folder.user == server { return (folder.mode & 0o002) != 0 }
  folder.user != superuser or (folder.mode & 0o022) != 0
}

pub spec fn is_draft_path(path: Str) -> Bool {
  path.starts_with(".incoming/") and uuid.is_uuid_text(path.bytes[10..])
}

fn draft_path(id: Uuid) -> Text {
  claim is_draft_path(result)

  "{drafts}/{id}"
}

pub fn ProofFolder.has(self, name: ProofName) -> Bool fails io.Error {
  io.exists("{@root}/{Text(name)}")
}

// The name is only for the log.
pub fn ProofFolder.new_draft(self, name: ProofName) -> Draft fails io.Error | FolderMissing {
  claim before io.Folder.create_new(opened, path, _, _, _) {
    is_draft_path(path) and was_opened_at(opened, @root)
  }

  // No older file has its group changed.
  claim before give_group(changed, _) {
    any io.Folder.create_new returned created { created.name == changed.name }
  }

  // Dropping the draft removes the file that was created for it, and no other.
  claim if succeeds {
    result.root == @root and any io.Folder.create_new(_, path, _, _, _) returned file {
      path == draft_path(result.id) and file.name == result.file.name
    }
  }

  // Somebody who tidies up may have removed or replaced the folder, or the drafts' subfolder.
  found = io.stat(@root)
  if found?.kind != :folder { fail FolderMissing {} }

  // Whoever put a new folder there may not have synced its name, and its proofs depend on that.
  if not folder_lock.is_on(found) { io.sync_parent(@root) }
  folder = io.Folder.open_to_edit(@root)
  if not folder_lock.is_on(folder.stat()) { folder_lock.acquire(folder) }
  restore_drafts_folder(folder)

  id = uuid.v4(Random.bytes(16))
  file = folder.create_new(draft_path(id), replacing: none)
  draft = Draft { root: @root, id, file }
  give_group(draft.file, folder) catch e {
    Log.line("couldn't give {Text(name)} the group of a new file in the folder: {e}")
  }

  draft
}

// Gives a draft the group that it would have got directly in the folder. The subfolder can't be
// relied on for that, since it passes on whatever the folder did when it was made.
fn give_group(draft: io.File, folder: io.Folder) fails io.Error {
  // Nothing changes but the draft's group.
  claim file_details.set_metadata<io.Folder> never called
  claim before file_details.set_metadata<io.File>(file, path, mode, _, _, user, _) {
    file.name == draft.name and path == "" and mode is none and user is none
  }

  outer = file_details.metadata_of(folder)
  inner = file_details.metadata_in(folder, drafts) else fail folder.error(drafts, :missing)

  // The disk has chosen as it would in the folder, and some don't choose the server's group.
  if not passes_on_group(outer) and not passes_on_group(inner) { return }

  group = if passes_on_group(outer) { outer.group } else { Process.group() }
  if file_details.metadata_of(draft).group != group {
    file_details.set_metadata(draft, group: group)
  }
}

// Whether it has the set-group-ID bit.
fn passes_on_group(folder: unix.Metadata) -> Bool { (folder.mode & 0o2000) != 0 }

// Each call has to go on from where the last one ended.
pub fn Draft.write(edit self, at: Size, bytes: [u8]) fails io.Error {
  claim before io.File.write_at(file, offset, written) {
    file.name == (old @file).name and offset == at and written == bytes
  }

  claim if succeeds {
    io.File.write_at returned _ and io.File.write_at.calls.size == 1
  }

  @file.write_at(at, bytes)
  @checksum = crc.crc32(@checksum, bytes)
}

// Gives the draft its name, or finds that it's a resend. Either way the proof is durable. Fails
// with :changed if another program has changed or replaced the draft. Unless revisions are kept, it
// fails with :exists if anything has the name by now.
pub fn ProofFolder.publish(self, take draft: Draft, name: ProofName) -> Arrival
    fails io.Error | Refusal {
  claim before io.Folder.rename_new(_, _, to, _, _) { @keeps_revisions or to == Text(name) }
  claim before ProofFolder.add_revision(_, _, asked) { @keeps_revisions and asked == name }

  // A draft is on the disk before it can be seen.
  claim before io.Folder.rename_new(_, from, _, _, _) {
    from == draft_path(draft.id)
      and any io.File.sync(file) returned _ { file.name == draft.file.name }
  }

  // So is its new name, before anybody is told that it arrived.
  claim if succeeds and result is :stored(_) { io.Folder.rename_new returned _ }
  claim if succeeds {
    after io.Folder.rename_new(renamed_in, _, _, _, _) returned _ {
      any io.Folder.sync(synced, below) returned _ {
        synced.name == renamed_in.name and below == ""
      }
    }
  }

  // The same goes for the name of a file that a resend relies on.
  claim if succeeds and result is :resend(_) { resend.sync_if_same returned true }
  claim if succeeds {
    after resend.sync_if_same(found_in, _, _) returned true {
      any io.Folder.sync(synced, below) returned _ { synced.name == found_in.name and below == "" }
    }
  }

  draft.file.sync()
  (folder, arrival) = if @keeps_revisions {
    // The draft is handed over, since removing it takes spare files too.
    var waiting = some(draft)
    semaphore.with_permit(Turn, () => {
      @add_revision(waiting.take() else panic("this runs once"), name)
    }) catch tasks.CancelReason(_) {
      fail Refusal.stopping
    }
  } else {
    draft.check_contents()
    opened = @open_around(draft)
    draft.rename(opened, name)
    draft.cancel_cleanup()
    (opened, Arrival.stored(name))
  }

  // The proof can be seen by now, so a shutdown waits for this.
  tasks.uncanceled(forever, () => folder.sync())
  arrival
}

// Sees to it that the proof's latest revision holds the draft's drawing. Returns the folder too,
// which is still to be synced.
fn ProofFolder.add_revision(self, take draft: Draft, asked: ProofName) -> (io.Folder, Arrival) {
  // The revisions are looked for directly in the shared folder.
  claim before io.Folder.list_names(opened, below) { was_opened_at(opened, @root) and below == "" }

  // A drawing is never stored as another proof, or behind an older drawing.
  claim before io.Folder.rename_new(_, _, to, _, _) {
    last io.Folder.list_names returned names and revision.is_latest(to, Text(asked), names)
  }

  // Nor is it dropped, unless the latest revision has it.
  claim if succeeds and result.1 is :resend(name) {
    last io.Folder.list_names returned names
      and revision.is_latest(name, Text(asked), names)
      and any resend.sync_if_same(_, compared, file) returned true {
        compared == name and file.name == draft.file.name
      }
  }

  claim if succeeds {
    every resend.sync_if_same(found_in, _, _) returned is_same {
      not is_same or found_in.name == result.0.name
    }
  }

  var last_tried: ProofName? = none
  loop {
    listed = @open_around(draft)
    latest = revision.to_follow(Text(asked), listed.list_names())
    is_resend = latest is some(found) and resend.sync_if_same(listed, found.name(), draft.file)

    // The draft or the folder may have been changed during those waits.
    draft.check_contents()
    folder = @open_around(draft)
    if is_resend and latest is some(found) { return (listed, :resend(found.name())) }

    name = if latest is some(found) { found.next_name() } else { asked }
    draft.rename(folder, name) catch error {
      // Another program got there first, and the next listing will show that. But a disk that
      // ignores case can go on refusing a name that it doesn't list.
      if error.reason != :exists or name == last_tried { fail error }
      last_tried = name
      continue
    }

    draft.cancel_cleanup()
    return (folder, :stored(name))
  }
}

// A durable rename would keep several files open while it waits, and a full server has none to
// spare. So the folder is synced afterward, once the draft is closed.
fn Draft.rename(self, folder: io.Folder, name: ProofName) fails io.Error {
  folder.rename_new(draft_path(@id), Text(name), durable: false)
}

// Reads the draft back, since a backup may have been restored over it during the upload.
fn Draft.check_contents(self) fails io.Error {
  var found: u32 = 0
  @file.read_with(chunk => { found = crc.crc32(found, chunk) })
  if found != @checksum { fail @file.error(:changed) }
}

// Opens the folder, which has to have this draft in it. A rename goes by the path, which leads to
// another file if the folder has been replaced by a copy.
fn ProofFolder.open_around(self, draft: Draft) -> io.Folder fails io.Error {
  folder = io.Folder.open_to_edit(@root)
  found = folder.stat(draft_path(draft.id)) else fail draft.file.error(:missing)
  if not found.is_same_file(draft.file.stat()) { fail draft.file.error(:changed) }
  folder
}

// If this fails, or a power cut undoes it, the next start removes the draft.
fn discard(root: Path, id: Uuid) {
  // A cleanup calls this, so main's rules can't cover it.
  claim before io.Folder.remove(folder, path, _) {
    path == draft_path(id)
      and is_draft_path(path)
      and any io.Folder.open_to_edit(from) returned opened {
        from == root and opened.name == folder.name
      }
  }

  io.Folder.open_to_edit(root).remove(draft_path(id), durable: false) catch e {
    Log.line("couldn't remove a draft: {e}")
  }
}
