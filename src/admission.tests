fn source(host: u32, port: Int) -> Source {
  Source { endpoint: addr.Endpoint { address: :v4(host), port: u16(port) } }
}

fn sign() -> AskedName { AskedName.read("sign.svg") else panic("it's a plain name") }

fn slot_for(from: Source) -> Slot {
  :admitted(slot) = take ask(from, sign()) else panic("the request wasn't admitted")
  slot
}

test "a request is a repeat while the same station is uploading the same name" {
  first = ask(source(1, 5000), sign())
  expect first is :admitted(_) and not end_other(source(1, 5000), "sign.svg")
  expect ask(source(1, 5000), sign()) is :repeat
  expect ask(source(1, 5001), sign()) is :admitted(_)
  expect ask(source(2, 5000), sign()) is :admitted(_)

  _ = take first
  expect ask(source(1, 5000), sign()) is :admitted(_)
}

test "only its own port's request for another name ends an upload" {
  slot = slot_for(source(1, 5000))
  for other in [source(1, 5001), source(2, 5000), Source { ..source(1, 5000), zone: 2 }] {
    expect not end_other(other, "other.svg")
  }

  slot.check()
  expect end_other(source(1, 5000), "other.svg")
  expect slot.check() fails SlotEnded {}
}

test "an upload that was ended isn't mixed up with its port's next one, even of the same name" {
  first = slot_for(source(1, 5000))
  expect end_other(source(1, 5000), "other.svg")
  second = slot_for(source(1, 5000))
  expect first.check() fails SlotEnded {}
  expect not first.release()

  _ = take first
  expect second.release()
}

test "an address that has too many uploads doesn't keep out another" {
  var held = List<Admission>()
  for port in 0..128 { held.push(ask(source(1, port), sign())) }
  expect held.all(admission => admission is :admitted(_))
  expect ask(source(1, 5000), sign()) is :too_many and ask(source(2, 5000), sign()) is :admitted(_)

  _ = held.pop()
  expect ask(source(1, 5000), sign()) is :admitted(_)
}
