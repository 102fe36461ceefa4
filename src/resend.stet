// Tells a resend from a correction.
import cores
import io
import ./draft { Draft, was_opened_at }
import ./packet { Refusal }
import ./proof_name { ProofName }
import ./revision

const chunk_size = 65_536

// What's to become of a finished draft.
pub type Decision =
  | store_as(ProofName)

  // It's this folder that has to be synced, even if another has taken its name since it was listed.
  | resend(found_in: io.Folder, latest: Text)

  // It's a correction, but no name is left for it.
  | refuse(Refusal)

// Compares a draft with the revisions of its proof that the folder has now.
pub fn decide(draft: Draft) -> Decision fails io.Error {
  // The revisions are looked for directly in the shared folder.
  claim before io.Folder.list_names(opened, below) {
    was_opened_at(opened, draft.root) and below == ""
  }

  claim if succeeds and result is :store_as(name) { is_latest_listed(Text(name), draft) }
  claim if succeeds and result is :resend(_, latest) { has_matched(latest, draft) }

  folder = draft.open_folder()
  latest = revision.to_follow(Text(draft.asked_name), folder.list_names())
    else return :store_as(draft.asked_name)
  if sync_if_same(folder, latest.name(), draft.file) { return :resend(folder, latest.name()) }
  next = latest.next_name() catch refusal { return :refuse(refusal) }
  :store_as(next)
}

// Whether this is a revision of the draft's proof, and the last listing had no later one.
pub spec fn is_latest_listed(name: Str, draft: Draft) -> Bool {
  last io.Folder.list_names returned names
    and revision.is_latest(name, Text(draft.asked_name), names)
}

// Whether it's that latest revision, and was found to have the draft's bytes.
pub spec fn has_matched(name: Str, draft: Draft) -> Bool {
  is_latest_listed(name, draft) and any sync_if_same(_, compared, file) returned true {
    compared == name and file.name == draft.file.name
  }
}

// If the folder has a regular file of this name with the draft's bytes, syncs it and returns true.
// It will then outlast a power cut once the folder is synced. A file that can't be read counts as
// different. So does one that can't be synced, since a second try could succeed without saving it.
fn sync_if_same(folder: io.Folder, name: Str, draft: io.File) -> Bool fails io.Error {
  claim if succeeds and result {
    any io.Folder.open(from, path) returned opened {
      from.name == folder.name
        and path == name
        and (any has_same_bytes(file, other) returned true {
          file.name == opened.name and other.name == draft.name
        })
        and any io.File.sync(file) returned _ { file.name == opened.name }
    }
  }

  {
    // This blocks for as long as another program holds a lease on the file, as file servers do.
    file = cores.without_blocking(() => folder.open(name))
    file.fail_if_changed(() => {
      if not has_same_bytes(file, draft) { return false }

      // Whoever copied it in may not have synced it.
      file.sync()
      true
    })
  } catch e {
    // Neither a shutdown nor a fault of the draft says anything about the file.
    match e {
      cores.Interrupted(_) => fail folder.error(name, :canceled)
      io.Error(error) => if error.reason == :canceled or error.path == draft.name { fail error }
    }

    false
  }
}

fn has_same_bytes(file: io.File, draft: io.File) -> Bool fails io.Error {
  claim never uses files except [files.read]
  claim every kept: List<u8> {
    every sent: List<u8> {
      if succeeds and io.holds(file.name, kept) and io.holds(draft.name, sent) {
        result == (kept == sent)
      }
    }
  }

  if file.size() != draft.size() { return false }

  var theirs = List.filled(chunk_size, u8(0)), ours = List.filled(chunk_size, u8(0)), at = 0
  loop {
    invariant theirs.size == chunk_size and ours.size == chunk_size and at >= 0
    invariant every kept: List<u8> {
      every sent: List<u8> {
        if io.holds(file.name, kept) and io.holds(draft.name, sent) {
          at <= kept.size and at <= sent.size and kept[..at] == sent[..at]
        }
      }
    }

    their_count = file.read_at(at, edit theirs)
    our_count = draft.read_at(at, edit ours)
    if theirs[..their_count] != ours[..our_count] { return false }
    if our_count < chunk_size { return true }
    at += chunk_size
  }
}
