// Tells a resend from a correction.
import io

const chunk_size = 65_536

// Whether the folder has a regular file of this name, with the draft's bytes, that will outlast a
// power cut once the folder is synced. A file that can't be read counts as different. So does one
// that can't be synced, since a second try could succeed without saving it.
pub fn is_kept_as(folder: io.Folder, name: Str, draft: io.File) -> Bool fails io.Error {
  {
    file = folder.open(name)
    file.fail_if_changed(() => {
      if not has_same_bytes(file, draft) { return false }

      // Whoever copied it in may not have synced it.
      file.sync()
      true
    })
  } catch error {
    // Neither a shutdown nor a fault of the draft says anything about the file.
    if error.reason == :canceled or error.path == draft.name { fail error }
    false
  }
}

fn has_same_bytes(file: io.File, draft: io.File) -> Bool fails io.Error {
  if file.size() != draft.size() { return false }

  var theirs = List.filled(chunk_size, u8(0)), ours = List.filled(chunk_size, u8(0)), at = 0
  loop {
    their_count = file.read_at(at, edit theirs)
    our_count = draft.read_at(at, edit ours)
    if theirs[..their_count] != ours[..our_count] { return false }
    if our_count < chunk_size { return true }
    at += chunk_size
  }
}
