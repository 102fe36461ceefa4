fn upload(host: u32, port: Int, name: Str = "sign.svg") -> Upload {
  Upload {
    station: addr.Endpoint { address: :v4(host), port: u16(port) },
    name: ProofName.read(name) else panic("it's a plain name"),
  }
}

test "a request is a repeat while the same station is uploading the same name" {
  first = ask(upload(1, 5000))
  expect first is :admitted(_) and ask(upload(1, 5000)) is :repeat
  expect ask(upload(1, 5001)) is :admitted(_) and ask(upload(2, 5000)) is :admitted(_)
  expect ask(upload(1, 5000, "other.svg")) is :admitted(_)

  _ = take first
  expect ask(upload(1, 5000)) is :admitted(_)
}

test "an address that has too many uploads doesn't keep out another" {
  var held = List<Admission>()
  for port in 0..128 { held.push(ask(upload(1, port))) }
  expect held.all(admission => admission is :admitted(_))
  expect ask(upload(1, 5000)) is :too_many and ask(upload(2, 5000)) is :admitted(_)

  _ = held.pop()
  expect ask(upload(1, 5000)) is :admitted(_)
}
