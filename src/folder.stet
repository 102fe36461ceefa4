// The shared folder, where finished drafts are published as proofs.
//
// Other people can write to the folder too. So files in it are reached through an `io.Folder`,
// which follows no symbolic link.
//
// capacity.stet relies on an upload having at most one file open here whenever it waits, unless it
// has the turn.
import io
import semaphore
import tasks
import ./draft { Draft, is_draft_path }
import ./packet { Refusal }
import ./proof_name { ProofName }
import ./resend
import ./revision
import ./upkeep { FolderMissing }

// One upload at a time goes from listing the revisions to becoming the latest. All proofs share the
// turn, which bounds the files and the memory that this takes.
pub shared port Turn = semaphore.Semaphore

pub type ProofFolder { root: Path, pub readonly keeps_revisions: Bool }

// Where a station's drawing is. A resend adds nothing, since the latest revision has it already.
pub type Arrival = stored(ProofName) | resend(latest: Text)

// Takes over the folder as the server starts. Fails with :busy if another server is using it.
pub fn open(root: Path, keeps_revisions: Bool = false) -> ProofFolder fails io.Error {
  // Another server's drafts are left alone.
  claim before draft.discard(from, _) { from == root and has_locked(root) }
  claim if succeeds {
    has_locked(root) and result.keeps_revisions == keeps_revisions
  }

  upkeep.prepare_at_start(root)
  ProofFolder { root, keeps_revisions }
}

spec fn has_locked(root: Path) -> Bool {
  any io.Folder.open_to_edit(path) returned opened {
    path == root and any io.Folder.lock(locked, _, is_shared) returned _ {
      locked.name == opened.name and not is_shared
    }
  }
}

spec fn was_opened_at(folder: io.Folder, root: Path) -> Bool {
  any io.Folder.open_to_edit(path) returned opened { path == root and opened.name == folder.name }
}

pub fn ProofFolder.has(self, name: ProofName) -> Bool fails io.Error {
  io.exists("{@root}/{Text(name)}")
}

// Prepares the folder for an upload, and returns its empty draft.
pub fn ProofFolder.begin_upload(self, name: ProofName) -> Draft fails io.Error | FolderMissing {
  claim before io.Folder.create_new(opened, path, _, _, _) {
    is_draft_path(path) and was_opened_at(opened, @root)
  }

  folder = upkeep.prepare_for_upload(@root)
  Draft.create(@root, folder, name)
}

// Gives the draft its name, or finds that it's a resend. Either way the proof is durable. Fails
// with :changed if another program has changed or replaced the draft. Unless revisions are kept, it
// fails with :exists if anything has the name by now.
pub fn ProofFolder.publish(self, take draft: Draft) -> Arrival fails io.Error | Refusal {
  claim before io.Folder.rename_new(_, _, to, _, _) {
    @keeps_revisions or to == Text(draft.asked_name)
  }

  claim before ProofFolder.add_revision(_, _, asked) {
    @keeps_revisions and asked == draft.asked_name
  }

  // A draft is on the disk before it can be seen.
  claim before io.Folder.rename_new(_, from, _, _, _) {
    from == draft.path() and any io.File.sync(file) returned _ { file.name == draft.file.name }
  }

  // So is its new name, before anybody is told that it arrived.
  claim if succeeds and result is :stored(_) { io.Folder.rename_new returned _ }
  claim if succeeds {
    after io.Folder.rename_new(renamed_in, _, _, _, _) returned _ {
      any io.Folder.sync(synced, below) returned _ {
        synced.name == renamed_in.name and below == ""
      }
    }
  }

  // The same goes for the name of a file that a resend relies on.
  claim if succeeds and result is :resend(_) { resend.sync_if_same returned true }
  claim if succeeds {
    after resend.sync_if_same(found_in, _, _) returned true {
      any io.Folder.sync(synced, below) returned _ { synced.name == found_in.name and below == "" }
    }
  }

  name = draft.asked_name
  draft.file.sync()
  (folder, arrival) = if @keeps_revisions {
    // The draft is handed over, since removing it takes spare files too.
    var waiting = some(draft)
    semaphore.with_permit(Turn, () => {
      @add_revision(waiting.take() else panic("this runs once"), name)
    }) catch tasks.CancelReason(_) {
      fail Refusal.stopping
    }
  } else {
    draft.check_contents()
    opened = draft.open_folder()
    draft.rename(opened, name)
    draft.keep()
    (opened, Arrival.stored(name))
  }

  // The proof can be seen by now, so a shutdown waits for this.
  tasks.uncanceled(forever, () => folder.sync())
  arrival
}

// Sees to it that the proof's latest revision holds the draft's drawing. Returns the folder too,
// which is still to be synced.
fn ProofFolder.add_revision(self, take draft: Draft, asked: ProofName) -> (io.Folder, Arrival) {
  // The revisions are looked for directly in the shared folder.
  claim before io.Folder.list_names(opened, below) { was_opened_at(opened, @root) and below == "" }

  // A drawing is never stored as another proof, or behind an older drawing.
  claim before io.Folder.rename_new(_, _, to, _, _) {
    last io.Folder.list_names returned names and revision.is_latest(to, Text(asked), names)
  }

  // Nor is it dropped, unless the latest revision has it.
  claim if succeeds and result.1 is :resend(name) {
    last io.Folder.list_names returned names
      and revision.is_latest(name, Text(asked), names)
      and any resend.sync_if_same(_, compared, file) returned true {
        compared == name and file.name == draft.file.name
      }
  }

  claim if succeeds {
    every resend.sync_if_same(found_in, _, _) returned is_same {
      not is_same or found_in.name == result.0.name
    }
  }

  var last_tried: ProofName? = none
  loop {
    listed = draft.open_folder()
    latest = revision.to_follow(Text(asked), listed.list_names())
    is_resend = latest is some(found) and resend.sync_if_same(listed, found.name(), draft.file)

    // The draft or the folder may have been changed during those waits.
    draft.check_contents()
    folder = draft.open_folder()
    if is_resend and latest is some(found) { return (listed, :resend(found.name())) }

    name = if latest is some(found) { found.next_name() } else { asked }
    draft.rename(folder, name) catch error {
      // Another program got there first, and the next listing will show that. But a disk that
      // ignores case can go on refusing a name that it doesn't list.
      if error.reason != :exists or name == last_tried { fail error }
      last_tried = name
      continue
    }

    draft.keep()
    return (folder, :stored(name))
  }
}
