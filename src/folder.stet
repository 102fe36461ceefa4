// The shared folder, where finished drafts are published as proofs.
//
// Other people can write to the folder too. So files in it are reached through an `io.Folder`,
// which follows no symbolic link.
//
// capacity.stet relies on an upload having at most one file open here whenever it waits, unless it
// has the turn.
import io
import semaphore
import tasks
import ./draft { Draft, is_draft_path, was_opened_at }
import ./packet { Refusal }
import ./proof_name { ProofName }
import ./resend
import ./upkeep { FolderMissing }

// One upload at a time goes from listing the revisions to becoming the latest. All proofs share the
// turn, which bounds the files and the memory that this takes.
pub shared port Turn = semaphore.Semaphore

pub type ProofFolder { root: Path, pub readonly keeps_revisions: Bool }

// Where a station's drawing is. A resend adds nothing, since the latest revision has it already.
pub type Arrival = stored(ProofName) | resend(latest: Text)

// Takes over the folder as the server starts. Fails with :busy if another server is using it.
pub fn open(root: Path, keeps_revisions: Bool = false) -> ProofFolder fails io.Error {
  // Another server's drafts are left alone.
  claim before draft.discard(from, _) { from == root and has_locked(root) }
  claim if succeeds {
    has_locked(root) and result.keeps_revisions == keeps_revisions
  }

  upkeep.prepare_at_start(root)
  ProofFolder { root, keeps_revisions }
}

spec fn has_locked(root: Path) -> Bool {
  any io.Folder.open_to_edit(path) returned opened {
    path == root and any io.Folder.lock(locked, _, is_shared) returned _ {
      locked.name == opened.name and not is_shared
    }
  }
}

pub fn ProofFolder.has(self, name: ProofName) -> Bool fails io.Error {
  io.exists("{@root}/{Text(name)}")
}

// Prepares the folder for an upload, and returns its empty draft.
pub fn ProofFolder.begin_upload(self, name: ProofName) -> Draft fails io.Error | FolderMissing {
  claim before io.Folder.create_new(opened, path, _, _, _) {
    is_draft_path(path) and was_opened_at(opened, @root)
  }

  claim if succeeds { result.root == @root and result.asked_name == name }

  folder = upkeep.prepare_for_upload(@root)
  Draft.create(@root, folder, name)
}

// Gives the draft its name, or finds that it's a resend. Either way the proof is durable. Fails
// with :changed if another program has changed or replaced the draft. Unless revisions are kept, it
// fails with :exists if anything has the name by now.
pub fn ProofFolder.publish(self, take draft: Draft) -> Arrival fails io.Error | Refusal {
  claim before io.Folder.rename_new(_, _, to, _, _) {
    @keeps_revisions or to == Text(draft.asked_name)
  }

  claim before resend.decide(decided) {
    @keeps_revisions and decided.asked_name == draft.asked_name
  }

  // A draft is on the disk before it can be seen.
  claim before io.Folder.rename_new(_, from, _, _, _) {
    from == draft.path() and any io.File.sync(file) returned _ { file.name == draft.file.name }
  }

  // So is its new name, before anybody is told that it arrived.
  claim if succeeds and result is :stored(_) { io.Folder.rename_new returned _ }
  claim if succeeds {
    after io.Folder.rename_new(renamed_in, _, _, _, _) returned _ {
      any io.Folder.sync(synced, below) returned _ {
        synced.name == renamed_in.name and below == ""
      }
    }
  }

  // The same goes for the name of a file that a resend relies on.
  claim if succeeds and result is :resend(_) { resend.sync_if_same returned true }
  claim if succeeds {
    after resend.sync_if_same(found_in, _, _) returned true {
      any io.Folder.sync(synced, below) returned _ { synced.name == found_in.name and below == "" }
    }
  }

  draft.file.sync()
  (folder, arrival) = @in_turn(() => @place(draft))
  match arrival {
    :stored(_) => draft.keep()
    :resend(_) => _ = take draft
  }

  // The proof can be seen by now, so a shutdown waits for this.
  tasks.uncanceled(forever, () => folder.sync())
  arrival
}

// Without revisions nobody has to take turns, since the rename settles who gets a name.
fn ProofFolder.in_turn<T: Owned>(self, work: fn() -> T fails io.Error | Refusal) -> T
    fails io.Error | Refusal {
  if not @keeps_revisions { return work() }
  semaphore.with_permit(Turn, () => work()) catch tasks.CancelReason(_) { fail Refusal.stopping }
}

// Renames the draft, unless it's a resend. Returns the folder that has the drawing too, which is
// still to be synced.
fn ProofFolder.place(self, draft: Draft) -> (io.Folder, Arrival) fails io.Error | Refusal {
  // A drawing is never stored as another proof, or behind an older drawing.
  claim before io.Folder.rename_new(_, _, to, _, _) {
    if @keeps_revisions { resend.is_latest_listed(to, draft) } else { to == Text(draft.asked_name) }
  }

  // Nor is it dropped, unless the latest revision has it.
  claim if succeeds and result.1 is :resend(latest) { resend.has_matched(latest, draft) }
  claim if succeeds {
    every resend.sync_if_same(found_in, _, _) returned is_same {
      not is_same or found_in.name == result.0.name
    }
  }

  var last_tried: ProofName? = none
  loop {
    invariant resend.sync_if_same never returned true

    decision = if @keeps_revisions { resend.decide(draft) } else { :store_as(draft.asked_name) }

    // The draft or the folder may have been changed during any wait, which overrules the decision.
    draft.check_contents()
    folder = draft.open_folder()
    name = match take decision {
      :store_as(name) => name
      :resend(found_in, latest) => return (found_in, :resend(latest))
      :refuse(refusal) => fail refusal
    }

    draft.rename(folder, name) catch error {
      // Another program got there first, and the next listing will show that. But a disk that
      // ignores case can go on refusing a name that it doesn't list.
      may_retry = @keeps_revisions and error.reason == :exists and name != last_tried
      if not may_retry { fail error }
      last_tried = name
      continue
    }

    return (folder, :stored(name))
  }
}
