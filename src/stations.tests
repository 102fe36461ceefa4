// Plays drafting stations in a scene. The packets are spelled out from RFC 1350, and don't use the
// server's own code.
import server/scenarios { udp_connect_to, write_bytes }

pub fn write_request(name: [u8], mode: Str = "octet") -> List<u8> {
  concat([[0, 2], name, "\0{mode}\0"])
}

pub fn block(number: u16, body: [u8]) -> List<u8> { concat([[0, 3], number.be_bytes(), body]) }

pub fn ack(number: u16) -> List<u8> { concat([[0, 4], number.be_bytes()]) }

pub fn error(code: u16) -> List<u8> { concat([[0, 5], code.be_bytes(), "no\0"]) }

pub fn error_code(reply: [u8]) -> u16? {
  if reply.be16(0) == 5 { reply.be16(2) } else { none }
}

// Sends a datagram to the port that the station last used, and returns the next one that arrives.
// That's empty if none does.
pub fn send(station: Str, bytes: [u8]) -> List<u8> { write_bytes(station, bytes, 100ms).bytes() }

// Like `send`, to the server's own port.
pub fn ask(station: Str, bytes: [u8]) -> List<u8> {
  udp_connect_to(station, scenarios.port)
  send(station, bytes)
}
