// An unfinished upload's file. It's written in a private subfolder, and gets its name by a rename,
// so the proof appears whole or not at all.
import crc
import io
import uuid { Uuid }
import ./group { give_group }
import ./proof_name { ProofName }

// The drafts are inside the folder because a rename can't cross disks.
pub const subfolder = ".incoming"

// A draft that isn't kept is removed when it's dropped, however its upload ends.
pub unique type Draft {
  pub readonly root: Path,
  id: Uuid,
  pub readonly file: io.File,
  pub readonly asked_name: ProofName,
  checksum: u32 = 0,  // of the blocks that have been written, in that order
} cleanup discard(root, id)

pub spec fn is_draft_path(path: Str) -> Bool {
  path.starts_with(".incoming/") and uuid.is_uuid_text(path.bytes[10..])
}

pub spec fn was_opened_at(folder: io.Folder, root: Path) -> Bool {
  any io.Folder.open_to_edit(path) returned opened { path == root and opened.name == folder.name }
}

fn draft_path(id: Uuid) -> Text {
  claim is_draft_path(result)

  "{subfolder}/{id}"
}

// `folder` is the one that's at `root` now.
pub fn Draft.create(root: Path, folder: io.Folder, asked_name: ProofName) -> Draft fails io.Error {
  claim before io.Folder.create_new(opened, path, _, _, _) {
    is_draft_path(path) and opened.name == folder.name
  }

  // No older file has its group changed.
  claim before give_group(changed, _) {
    any io.Folder.create_new returned created { created.name == changed.name }
  }

  // Dropping the draft removes the file that was created for it, and no other.
  claim if succeeds {
    result.root == root and any io.Folder.create_new(_, path, _, _, _) returned file {
      path == draft_path(result.id) and file.name == result.file.name
    }
  }

  id = uuid.v4(Random.bytes(16))
  file = folder.create_new(draft_path(id), replacing: none)
  draft = Draft { root, id, file, asked_name }
  give_group(draft.file, folder) catch e {
    Log.line("couldn't give {Text(asked_name)} the group of a new file in the folder: {e}")
  }

  draft
}

// Where it is in the folder.
pub fn Draft.path(self) -> Text {
  claim result == draft_path(@id)

  draft_path(@id)
}

// Each call has to go on from where the last one ended.
pub fn Draft.write(edit self, at: Size, bytes: [u8]) fails io.Error {
  claim before io.File.write_at(file, offset, written) {
    file.name == (old @file).name and offset == at and written == bytes
  }

  claim if succeeds {
    io.File.write_at returned _ and io.File.write_at.calls.size == 1
  }

  @file.write_at(at, bytes)
  @checksum = crc.crc32(@checksum, bytes)
}

// Reads the draft back, since a backup may have been restored over it during the upload.
pub fn Draft.check_contents(self) fails io.Error {
  var found: u32 = 0
  @file.read_with(chunk => { found = crc.crc32(found, chunk) })
  if found != @checksum { fail @file.error(:changed) }
}

// Opens the folder, which has to have this draft in it. A rename goes by the path, which leads to
// another file if the folder has been replaced by a copy.
pub fn Draft.open_folder(self) -> io.Folder fails io.Error {
  folder = io.Folder.open_to_edit(@root)
  found = folder.stat(@path()) else fail @file.error(:missing)
  if not found.is_same_file(@file.stat()) { fail @file.error(:changed) }
  folder
}

// A durable rename would keep several files open while it waits, and a full server has none to
// spare. So sync the folder afterward, once the draft is closed.
pub fn Draft.rename(self, folder: io.Folder, name: ProofName) fails io.Error {
  folder.rename_new(@path(), Text(name), durable: false)
}

// Closes a draft that has been renamed.
pub fn Draft.keep(take self) { @cancel_cleanup() }

// Removes the drafts that a crash left. `folder` is the one that's at `root`.
pub fn discard_leftovers(root: Path, folder: io.Folder) fails io.Error {
  for entry in folder.list(subfolder) {
    if entry.stat.kind is :file and uuid.parse(entry.name) is some(id) { discard(root, id) }
  }
}

// If this fails, or a power cut undoes it, the next start removes the draft.
fn discard(root: Path, id: Uuid) {
  // A cleanup calls this, so main's rules can't cover it.
  claim before io.Folder.remove(folder, path, _) {
    path == draft_path(id)
      and is_draft_path(path)
      and any io.Folder.open_to_edit(from) returned opened {
        from == root and opened.name == folder.name
      }
  }

  io.Folder.open_to_edit(root).remove(draft_path(id), durable: false) catch e {
    Log.line("couldn't remove a draft: {e}")
  }
}
