test "a shop's names are accepted as they are" {
  name = each("a", "sign.svg", "Café Müller (v2).pdf", "a..b", "-rf", "x".repeat(255))
  expect ProofName.read(name) is some(accepted) and Text(accepted) == name
}

test "a name that could lead elsewhere is refused" {
  expect ProofName.read(each("", ".", "..", "../a", "/etc/a", "a/b", "a/", "..\\a", "a\\b")) is none
}

test "a name that's hidden, misleading or too long is refused" {
  expect ProofName.read(each(".a", "a\nb", "a\0b", "a\u{202E}gvs.exe", "x".repeat(256))) is none
  expect ProofName.read(['a', 0xff]) is none
}

fn cleaned_name(sent: [u8]) -> Text? {
  name = AskedName.read(sent) catch _ { return none }
  Text(name.cleaned)
}

test cleaned_name {
  `fascia 48"x24".pdf`  => "fascia 48_x24_.pdf"
  `a<b>c:d"e|f?g*h.svg` => "a_b_c_d_e_f_g_h.svg"
  "???"                 => "___"
  "  van.pdf . ."       => "van.pdf"
  " ? . ? "             => "_ . _"
  " Café: é. "          => "Café_ é"
  "\u{A0} a \u{3000}."  => "\u{A0} a \u{3000}"
  "{"x".repeat(254)}?"  => "{"x".repeat(254)}_"
}

test "a name that Windows can open isn't changed" {
  name = each("door .svg", "CON", "Café.svg", "sign\u{A0}", "a..b", "a？b", "_", "x".repeat(255))
  expect cleaned_name(name) == name
}

test "cleaning rescues no name that's refused as it was sent" {
  expect cleaned_name(each("", "jobs/a?.svg", ".a?", "a\t", "a\\?", "{"x".repeat(255)} ")) is none
  expect cleaned_name(['?', 0xff]) is none
}

test "a name is refused if cleaning leaves it empty or hidden" {
  expect cleaned_name(each("   ", " .", " ..", " . . ", " .a", " .incoming")) is none
}

// The two rules of cleaning, one character at a time.
fn cleaned_by_model(sent: Str) -> Text? {
  var chars = sent.char_list().map(char => {
    if char is '<' | '>' | ':' | '"' | '|' | '?' | '*' { Char('_') } else { char }
  })

  while chars.first() == ' ' { _ = chars.remove(0) }
  while chars.last() is some(' ' | '.') { _ = chars.pop() }
  if chars.is_empty() or chars[0] == '.' { return none }
  chars.map(char => "{char}").join("")
}

test "every short name is cleaned as a slow model cleans it" {
  pieces = ["", " ", ".", "?", "a", "\u{A0}"]
  var names: List<Text> = [""]
  for _ in 0..5 {
    names = names.flat_map(name => pieces.map(piece => "{name}{piece}"))
  }

  for name in names { expect cleaned_name(name) == cleaned_by_model(name) }
}

test "of the printable ASCII characters, just the seven are replaced" {
  for byte in u8(' ')..='~' {
    name = "a{Char(byte)}b"
    expect cleaned_name(name) == if byte is '/' | '\\' { none } else { cleaned_by_model(name) }
  }
}

// The characters that NOTES.md lists.
table listed_fault(code: Int) -> Refusal? {
  0..=0x1F or 0x7F..=0x9F => :name_has_control
  0x2F or 0x5C            => :name_has_folder
  0x2028..=0x2029         => :name_has_separator
  0x61C or 0x200E..=0x200F or 0x202A..=0x202E or 0x2066..=0x2069 => :name_has_direction
  0x10FE80..=0x10FEFF     => :name_has_private_use
  else                    => none
}

test "just the listed characters are refused, each for its own reason" {
  for code in 0..=0x10FFFF {
    char = Char.of(u32(code)) else continue
    expect fault_of("a{char}") == listed_fault(code)
  }
}
