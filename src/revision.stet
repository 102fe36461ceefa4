// The names of a proof's revisions: bakery.svg, bakery-rev2.svg, bakery-rev3.svg and so on.
import ./packet { Refusal }
import ./proof_name { ProofName }

const last_number = 999

type Number = Int where 1 <= it <= last_number

// A name, taken apart at its mark. The number is 1 if it has none.
pub type Revision { stem: Str, number: Number, ending: Str }

// Other programs put things in the folder too, so this takes any name.
fn Revision.read(name: Str) -> Revision {
  (before_ending, _) = name.cut_last('.')
  ending = name[before_ending.size..]
  (stem, after_dash) = before_ending.cut_last('-')
  if after_dash is some(mark) and marked_number(mark) is some(number) {
    return Revision { stem, number, ending }
  }

  Revision { stem: before_ending, number: 1, ending }
}

// Reads what follows a mark's dash.
fn marked_number(mark: Str) -> Number? {
  digits = try mark.strip_prefix("rev")
  number = try digits.bytes.parse_digits(10)
  if digits.starts_with("0") or number < 2 { none } else { Number.of(number) }
}

pub fn Revision.name(self) -> Text {
  if @number == 1 { "{@stem}{@ending}" } else { "{@stem}-rev{@number}{@ending}" }
}

// Returns the latest revision of this proof among the folder's names. It's none if the upload can
// have the name that it asked for, since no revision has that number or a higher one.
pub fn to_follow(asked: Str, names: [Text]) -> Revision? {
  wanted = Revision.read(asked)
  var latest: Number? = none
  for name in names {
    found = Revision.read(name)
    if found.stem == wanted.stem and found.ending == wanted.ending {
      if found.number >= (latest else wanted.number) { latest = found.number }
    }
  }

  Revision { ..wanted, number: try latest }
}

pub fn Revision.next_name(self) -> ProofName fails Refusal {
  number = Number.of(@number + 1) else fail :no_number_left

  // The rest of the name was allowed, so only its size can be wrong.
  ProofName.read(Revision { ..self, number }.name()) else fail :name_too_long
}
