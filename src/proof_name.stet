// The names that a proof may have.

const max_name_size = 255  // File systems allow no more.

// One name, directly inside the folder.
pub type ProofName = distinct Text where is_allowed(it)

// A leading dot is refused because it hides a file, which also keeps out `.`, `..` and the server's
// own files. A backslash separates folders for those who open the share from Windows.
fn is_allowed(name: Str) -> Bool {
  1 <= name.size <= max_name_size
    and not name.starts_with(".")
    and not name.has('/')
    and not name.has('\\')
    and not name.has(0)
    and not name.chars.any(char => char.is_unsafe_to_print())
}

// Such a name can't lead to another folder, to the folder itself or to a hidden file.
pub spec fn stays_in_folder(name: [u8]) -> Bool {
  name.size > 0
    and name[0] != '.'
    and every byte in name { byte != '/' and byte != '\\' and byte != 0 }
}

pub fn ProofName.read(bytes: [u8]) -> ProofName? {
  claim if result is some(name) { Text(name).bytes == bytes }
  claim if result is not none { stays_in_folder(bytes) }

  ProofName.of(try bytes.utf8())
}
