import net { fake_sender }

fn station(host: u32, port: Int) -> net.Peer { fake_sender(host.be_bytes(), u16(port)) }

fn sign() -> AskedName {
  AskedName.read("sign.svg") catch _ { panic("it's a plain name") }
}

fn start_next() -> Slot { Unfinished.start_next() else panic("nobody is waiting") }

fn slot_for(from: net.Peer) -> Slot {
  expect ask(from, sign()) is :admitted
  start_next()
}

test "a request is a repeat while the same station is uploading the same name" {
  first = slot_for(station(1, 5000))
  expect not end_other(station(1, 5000), "sign.svg")
  expect ask(station(1, 5000), sign()) is :repeated_request
  expect ask(station(1, 5001), sign()) is :admitted
  expect ask(station(2, 5000), sign()) is :admitted

  _ = take first
  expect ask(station(1, 5000), sign()) is :admitted
}

test "only its own port's request for another name ends an upload" {
  slot = slot_for(station(1, 5000))
  for other in [station(1, 5001), station(2, 5000)] { expect not end_other(other, "other.svg") }

  slot.check()
  expect end_other(station(1, 5000), "other.svg")
  expect slot.check() fails SlotEnded {}
}

test "an upload that was ended isn't mixed up with its port's next one, even of the same name" {
  first = slot_for(station(1, 5000))
  expect end_other(station(1, 5000), "other.svg")
  second = slot_for(station(1, 5000))
  expect first.check() fails SlotEnded {}
  expect not first.release()

  _ = take first
  expect second.release()
}

test "an address that has too many uploads doesn't keep out another" {
  var held = List<Slot>()
  for port in 0..128 { held.push(slot_for(station(1, port))) }
  expect ask(station(1, 5000), sign()) is :too_many and ask(station(2, 5000), sign()) is :admitted

  _ = held.pop()
  expect ask(station(1, 5000), sign()) is :admitted
}

test "requests that wait count against their address" {
  for port in 0..128 { expect ask(station(1, port), sign()) is :admitted }
  expect ask(station(1, 5000), sign()) is :too_many and ask(station(2, 5000), sign()) is :admitted
}

test "1,024 requests may wait, and they keep their order when one leaves the line" {
  for host in 0..1024 { expect ask(station(u32(host), 5000), sign()) is :admitted }
  expect ask(station(2000, 5000), sign()) is :too_many
    and ask(station(7, 5000), sign()) is :repeated_request

  expect end_other(station(7, 5000), "other.svg")
  expect ask(station(7, 5000), sign()) is :admitted
  for host in 0..1024 {
    if host != 7 { expect start_next().station == station(u32(host), 5000) }
  }

  expect start_next().station == station(7, 5000) and Unfinished.start_next() is none
}
