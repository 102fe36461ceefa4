// The name that a new drawing gets.
fn name_for(asked: Str, names: [Text]) -> Text {
  latest = to_follow(asked, names) else return asked
  Text(latest.next_name())
}

test "a correction gets a mark just before its ending, or a higher number" {
  (first, second) = each<(Text, Text)>(
    ("bakery.svg", "bakery-rev2.svg"),
    ("sign", "sign-rev2"),
    ("sign.tar.gz", "sign.tar-rev2.gz"),
    ("Café.svg", "Café-rev2.svg"),
    ("sign-rev9.svg", "sign-rev10.svg"),
    ("sign-rev998", "sign-rev999"),
    ("sign-rev9-rev4.svg", "sign-rev9-rev5.svg"),
    ("-rev2.svg", "-rev3.svg"),
  )
  expect name_for(first, []) == first and name_for(first, [first]) == second
}

test "what only looks like a mark is part of the proof's name" {
  stem = each(
    "a-rev",
    "a-rev0",
    "a-rev1",
    "a-rev02",
    "a-rev1000",
    "a-rev+2",
    "a-rev-2",
    "a-rev2 ",
    "a-REV2",
    "arev2",
    "rev2",
    "a-rev2.tar",
    "a-rev٢",
    "a-rev99999999999999999999",
  )
  expect name_for("{stem}.svg", ["{stem}.svg"]) == "{stem}-rev2.svg"
}

test "the latest revision has the highest number, and gaps aren't filled" {
  names: List<Text> = ["van-rev10.pdf", "van-rev3.pdf", "van-rev9.pdf"]
  expect name_for(each("van.pdf", "van-rev2.pdf", "van-rev10.pdf"), names) == "van-rev11.pdf"
  expect name_for("van-rev12.pdf", names) == "van-rev12.pdf"
}

test "other proofs don't count" {
  other = each<Text>(
    "van.svg",
    "van",
    "Van.pdf",
    "van-rev02.pdf",
    "van-rev2-rev3.pdf",
    "caravan.pdf",
    "van.pdf-rev2",
    "van.pdf.",
    " van.pdf",
    ".incoming",
    "",
  )
  expect name_for("van.pdf", [other]) == "van.pdf"
}

test "numbers end at 999, and otherwise names end at 255 bytes" {
  expect name_for("z.svg", ["z-rev999.svg"]) fails :no_number_left

  stem = "x".repeat(246)
  expect name_for("{stem}.svg", ["{stem}-rev8.svg"]).size == 255
  expect name_for("{stem}.svg", ["{stem}-rev9.svg"]) fails :next_name_too_long

  longest = "{"x".repeat(244)}-rev999.svg"
  expect name_for(longest, [longest]) fails :no_number_left
}
