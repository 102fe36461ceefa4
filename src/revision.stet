// The names of a proof's revisions: bakery.svg, bakery-rev2.svg, bakery-rev3.svg and so on.
import ./packet { Refusal }
import ./proof_name { ProofName }

const last_number = 999

type Number = Int where 1 <= it <= last_number

// A name, taken apart at its mark. The number is 1 if it has none.
pub type Revision { stem: Str, number: Number, ending: Str }

spec fn mark_of(number: Int) -> [u8] {
  if number == 1 { [] } else { ['-', 'r', 'e', 'v'] + signed_decimal(number) }
}

// Other programs put things in the folder too, so this takes any name.
fn Revision.read(name: Str) -> Revision {
  claim name.bytes == result.stem.bytes + mark_of(result.number) + result.ending.bytes

  // The ending runs from the last dot.
  claim result.ending.bytes == name.bytes[(name.bytes.find_last('.') else name.size)..]

  // No mark is overlooked.
  claim if result.number == 1 {
    every number in 2..=999 { not result.stem.bytes.ends_with(mark_of(number)) }
  }

  (before_ending, _) = name.cut_last('.')
  ending = name[before_ending.size..]
  (stem, after_dash) = before_ending.cut_last('-')
  if after_dash is some(mark) and marked_number(mark) is some(number) {
    return Revision { stem, number, ending }
  }

  Revision { stem: before_ending, number: 1, ending }
}

// Reads what follows a mark's dash.
fn marked_number(mark: Str) -> Number? {
  claim if result is some(number) { ['-'] + mark.bytes == mark_of(number) }

  digits = try mark.strip_prefix("rev")
  proof one_decimal(digits.bytes)
  number = try digits.bytes.parse_digits(10)
  if digits.starts_with("0") or number < 2 { none } else { Number.of(number) }
}

pub fn Revision.name(self) -> Text {
  claim result.bytes == @stem.bytes + mark_of(@number) + @ending.bytes

  if @number == 1 { "{@stem}{@ending}" } else { "{@stem}-rev{@number}{@ending}" }
}

spec fn is_same_proof(first: Revision, second: Revision) -> Bool {
  first.stem == second.stem and first.ending == second.ending
}

// Whether the names have no revision of this proof with this number or a higher one.
spec fn is_above_all(revision: Revision, number: Int, names: [Text]) -> Bool {
  every name in names {
    if is_same_proof(Revision.read(name), revision) { Revision.read(name).number < number }
  }
}

// Whether this is a revision of the proof that was asked for, and the names have no later one.
pub spec fn is_latest(name: Str, asked: Str, names: [Text]) -> Bool {
  is_same_proof(Revision.read(name), Revision.read(asked))
    and is_above_all(Revision.read(name), Revision.read(name).number + 1, names)
}

// Returns the latest revision of this proof among the folder's names. It's none if the upload can
// have the name that it asked for, since no revision has that number or a higher one.
pub fn to_follow(asked: Str, names: [Text]) -> Revision? {
  claim (result is none) == is_above_all(Revision.read(asked), Revision.read(asked).number, names)
  claim if result is some(found) {
    is_same_proof(found, Revision.read(asked))
      and is_above_all(found, found.number + 1, names)
      and any name in names { Revision.read(name) == found }
  }

  wanted = Revision.read(asked)
  var latest: Number? = none
  for name in names {
    found = Revision.read(name)
    if found.stem == wanted.stem and found.ending == wanted.ending {
      if found.number >= (latest else wanted.number) { latest = found.number }
    }
  }

  Revision { ..wanted, number: try latest }
}

pub fn Revision.next_name(self) -> ProofName fails Refusal {
  claim if succeeds {
    Text(result).bytes == @stem.bytes + mark_of(@number + 1) + @ending.bytes
  }

  claim (fails :no_number_left) == (@number == 999)

  number = Number.of(@number + 1) else fail :no_number_left

  // The rest of the name was allowed and clean, so only its size can be wrong.
  ProofName.read(Revision { ..self, number }.name()) else fail :next_name_too_long
}

// Stored under its next name, a drawing is the same proof's new latest revision.
pub proof fn correction_becomes_latest(asked: Str, next: Str, number: Int) {
  require 2 <= number <= 999
  require next.bytes
    == Revision.read(asked).stem.bytes + mark_of(number) + Revision.read(asked).ending.bytes

  claim is_same_proof(Revision.read(next), Revision.read(asked))
  claim Revision.read(next).number == number
}
