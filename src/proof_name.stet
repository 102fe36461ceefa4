// The names that a proof may have.
import ./packet { Refusal }

const max_name_size = 255  // File systems allow no more.

// Windows allows the first nowhere in a name, and the second not at its end.
const reserved = ascii_set(`<>:"|?*`)
const space_or_dot = ascii_set(" .")

// One name, directly inside the folder, that Windows can open.
pub type ProofName = distinct Text where is_allowed(it) and is_clean(it)

fn is_allowed(name: Str) -> Bool { fault_of(name) is none }

// A leading dot is refused because it hides a file, which also keeps out `.`, `..` and the server's
// own files. A backslash separates folders for those who open the share from Windows.
fn fault_of(name: Str) -> Refusal? {
  if name.bytes.all(byte => byte == ' ') { return :name_blank }
  if name.size > max_name_size { return :name_too_long }
  if name.has('/') or name.has('\\') { return :name_has_folder }
  if name.starts_with(".") { return :name_has_leading_dot }

  // The last line would find this too, but the proof of `stays_in_folder` needs it said in bytes.
  if name.has(0) { return :name_has_control }
  fault_of_unsafe(try name.chars.first_where(char => char.is_unsafe_to_print()))
}

// Sorts the characters that are unsafe to print. The private-use ones are among them because Stet
// puts those in a file's name for bytes that aren't UTF-8.
table fault_of_unsafe(char: Char) -> Refusal {
  '\u{0}'..='\u{9F}'          => :name_has_control
  '\u{2028}'..='\u{2029}'     => :name_has_separator
  '\u{10FE80}'..='\u{10FEFF}' => :name_has_private_use
  else                        => :name_has_direction
}

fn is_clean(name: Str) -> Bool {
  claim result == suits_windows(name.bytes)

  name.bytes.all(byte => not reserved.has(byte))
    and not name.starts_with(" ")
    and not name.ends_with(" ")
    and not name.ends_with(".")
}

// Such a name can't lead to another folder, to the folder itself or to a hidden file.
pub spec fn stays_in_folder(name: [u8]) -> Bool {
  name.size > 0
    and name[0] != '.'
    and every byte in name { byte != '/' and byte != '\\' and byte != 0 }
}

pub spec fn suits_windows(name: [u8]) -> Bool {
  name.first() is not some(' ')
    and name.last() is not some(' ' | '.')
    and every byte in name { byte is not '<' | '>' | ':' | '"' | '|' | '?' | '*' }
}

// What a name is once it's cleaned.
pub spec fn cleaning_of(name: [u8]) -> [u8] {
  first = name.find_where(byte => byte != ' ') else return []
  last = name.find_last_where(byte => byte != ' ' and byte != '.') else return []
  name[first..last + 1].map(byte => {
    if byte is '<' | '>' | ':' | '"' | '|' | '?' | '*' { '_' } else { byte }
  })
}

pub fn ProofName.read(bytes: [u8]) -> ProofName? {
  claim if result is some(name) { Text(name).bytes == bytes }
  claim if result is not none { stays_in_folder(bytes) }

  ProofName.of(try bytes.utf8())
}

// The name in a station's request, and the one that its proof goes by in the folder.
pub type AskedName { pub readonly sent: Text, pub readonly cleaned: ProofName }
  claim Text(@cleaned).bytes == cleaning_of(@sent.bytes)

// A name has to be allowed as it was sent, and again once it's cleaned.
pub fn AskedName.read(bytes: [u8]) -> AskedName fails Refusal {
  claim if succeeds { result.sent.bytes == bytes and is_allowed(result.sent) }

  // A name that needs no cleaning is accepted as it is.
  claim if ProofName.read(bytes) is some(plain) { succeeds and result.cleaned == plain }

  sent = bytes.utf8() else fail :name_not_utf8
  if fault_of(sent) is some(fault) { fail fault }

  // Cleaning can only spoil a name whose spaces are followed by a dot.
  AskedName { sent, cleaned: ProofName.read(clean(bytes)) else fail :name_gets_leading_dot }
}

fn clean(name: [u8]) -> List<u8> {
  claim result == cleaning_of(name)

  // Cleaning always does its job, and changes nothing where there's none to do.
  claim suits_windows(result)
  claim if suits_windows(name) { result == name }

  trimmed = name.trim_start_chars(" ").trim_end_chars(space_or_dot)
  trimmed.map(byte => if reserved.has(byte) { '_' } else { byte })
}
