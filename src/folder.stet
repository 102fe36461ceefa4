// The shared folder. An upload is written as a draft in a private subfolder, and gets its name by a
// rename, so the proof appears whole or not at all.
import io
import uuid
import ./proof_name { ProofName }

pub type ProofFolder { root: Path }

// A draft that isn't published is removed when it's dropped, however its upload ends.
pub unique type Draft { path: Path, file: io.File } cleanup discard(path)

// Creates the folder if it's missing, and removes the drafts that a crash left. Keep the lock while
// the folder is in use, or a second server would remove this one's drafts too.
pub fn open(root: Path) -> (ProofFolder, io.Lock) fails io.Error {
  folder = ProofFolder { root }
  io.make_folders(root)
  io.make_private_folders(folder.drafts())
  lock = io.lock(folder.drafts(), wait: 0s)
  for name in io.list_names(folder.drafts()) { discard("{folder.drafts()}/{name}") }
  (folder, lock)
}

// The drafts are inside the folder because a rename can't cross disks.
fn ProofFolder.drafts(self) -> Path { "{@root}/.incoming" }

fn ProofFolder.path_of(self, name: ProofName) -> Path { "{@root}/{Text(name)}" }

pub fn ProofFolder.has(self, name: ProofName) -> Bool fails io.Error { io.exists(@path_of(name)) }

pub fn ProofFolder.new_draft(self) -> Draft fails io.Error {
  // Somebody who tidies the shared folder may have removed it.
  io.make_private_folders(@drafts(), durable: false)
  path: Path = "{@drafts()}/{uuid.v4(Random.bytes(16))}"
  Draft { path, file: io.create_new(path, replacing: none) }
}

pub fn Draft.write(self, at: Size, bytes: [u8]) fails io.Error {
  claim before io.File.write_at(file, offset, written) {
    file.name == @file.name and offset == at and written == bytes
  }

  claim if succeeds {
    io.File.write_at returned _ and io.File.write_at.calls.size == 1
  }

  @file.write_at(at, bytes)
}

// Gives the draft its name, durably. Fails with :exists if anything has that name by now.
pub fn ProofFolder.publish(self, take draft: Draft, name: ProofName) fails io.Error {
  // A draft is on the disk before it can be seen.
  claim before io.rename_new(from, _, _) {
    from == draft.path and any io.File.sync(file) returned _ { file.name == draft.file.name }
  }

  claim if succeeds { io.rename_new(durable: true) returned _ }

  draft.file.sync()
  io.rename_new(draft.path, @path_of(name))
  draft.cancel_cleanup()
}

// If this fails, the next start removes the draft.
fn discard(path: Path) {
  io.remove(path) catch e { Log.line("couldn't remove a draft: {e}") }
}
