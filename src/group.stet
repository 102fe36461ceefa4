// The group that a proof gets, which decides who can review it.
import file_details
import io
import unix
import ./draft { subfolder }

// Gives a draft the group that it would have got directly in the folder. The subfolder can't be
// relied on for that, since it passes on whatever the folder did when it was made.
pub fn give_group(draft: io.File, folder: io.Folder) fails io.Error {
  // Nothing changes but the draft's group.
  claim file_details.set_metadata<io.Folder> never called
  claim before file_details.set_metadata<io.File>(file, path, mode, _, _, user, _) {
    file.name == draft.name and path == "" and mode is none and user is none
  }

  outer = file_details.metadata_of(folder)
  inner = file_details.metadata_in(folder, subfolder) else fail folder.error(subfolder, :missing)

  // The disk has chosen as it would in the folder, and some don't choose the server's group.
  if not passes_on_group(outer) and not passes_on_group(inner) { return }

  group = if passes_on_group(outer) { outer.group } else { Process.group() }
  if file_details.metadata_of(draft).group != group {
    file_details.set_metadata(draft, group: group)
  }
}

// Whether it has the set-group-ID bit.
fn passes_on_group(folder: unix.Metadata) -> Bool { (folder.mode & 0o2000) != 0 }
