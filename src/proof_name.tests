test "a shop's names are accepted as they are" {
  name = each("a", "sign.svg", "Café Müller (v2).pdf", "a..b", "-rf", "x".repeat(255))
  expect ProofName.read(name) is some(accepted) and Text(accepted) == name
}

test "a name that could lead elsewhere is refused" {
  expect ProofName.read(each("", ".", "..", "../a", "/etc/a", "a/b", "a/", "..\\a", "a\\b")) is none
}

test "a name that's hidden, misleading or too long is refused" {
  expect ProofName.read(each(".a", "a\nb", "a\0b", "a\u{202E}gvs.exe", "x".repeat(256))) is none
  expect ProofName.read(['a', 0xff]) is none
}
