// Plays drafting stations in a scene. The packets are spelled out from RFC 1350, and don't use the
// server's own code.
import net
import tasks
import server/scenarios { udp_connect_to, write_bytes }

pub fn write_request(name: [u8], mode: Str = "octet") -> List<u8> {
  concat([[0, 2], name, "\0{mode}\0"])
}

pub fn block(number: u16, body: [u8]) -> List<u8> { concat([[0, 3], number.be_bytes(), body]) }

pub fn ack(number: u16) -> List<u8> { concat([[0, 4], number.be_bytes()]) }

pub fn error(code: u16) -> List<u8> { concat([[0, 5], code.be_bytes(), "no\0"]) }

pub fn error_code(reply: [u8]) -> u16? {
  if reply.be16(0) == 5 { reply.be16(2) } else { none }
}

// Sends a datagram to the port that the station last used, and returns the next one that arrives.
// That's empty if none does.
pub fn send(station: Str, bytes: [u8]) -> List<u8> { write_bytes(station, bytes, 100ms).bytes() }

// Returns the next datagram that arrives within the time limit, or nothing.
pub fn receive(station: Str, limit: Duration) -> List<u8> {
  write_bytes(station, [], limit).bytes()
}

// Like `send`, but passes over the reminders that have piled up.
pub fn send_after_reminders(station: Str, bytes: [u8], stored: u16) -> List<u8> {
  var reply = send(station, bytes)
  while reply == ack(stored) { reply = receive(station, 100ms) }
  reply
}

// Like `send`, to the server's own port.
pub fn ask(station: Str, bytes: [u8]) -> List<u8> {
  udp_connect_to(station, scenarios.port)
  send(station, bytes)
}

// Asks to upload. If that's accepted, it points the station at the upload's port and returns that.
pub fn try_begin(station: Str, name: Str) -> net.Port? {
  udp_connect_to(station, scenarios.port)
  follow_acceptance(station, write_bytes(station, write_request(name), 100ms))
}

// Like `try_begin`, for a request that was sent earlier.
pub fn is_accepted_within(station: Str, limit: Duration) -> Bool {
  follow_acceptance(station, write_bytes(station, [], limit)) is not none
}

fn follow_acceptance(station: Str, reply: scenarios.Reply) -> net.Port? {
  if reply.bytes() != ack(0) { return none }
  port = port_of(reply.header("from")) else panic("an address ends with its port")
  udp_connect_to(station, port)
  port
}

pub fn begin(station: Str, name: Str) -> net.Port {
  try_begin(station, name) else panic("the request wasn't accepted")
}

// Uploads a whole file with no retries, and returns whether every block was acknowledged.
pub fn upload(station: Str, name: Str, contents: [u8]) -> Bool {
  if try_begin(station, name) is none { return false }
  for index in 0..=contents.size / 512 {
    number = u16(index + 1)
    body = contents[index * 512..].first_items(512)
    if send(station, block(number, body)) != ack(number) { return false }
  }

  true
}

// Uploads a drawing of one block, and returns the reply to that block.
pub fn send_drawing(station: Str, name: Str, contents: Str) -> List<u8> {
  _ = begin(station, name)
  send(station, block(1, contents))
}

// Each station asks for its name, and then they all send their final blocks at once. They take
// turns, so the last has longer to wait than `send` allows.
pub fn finish_together(group: Str, uploads: [(Text, Text)]) -> Bool {
  for i, (name, _) in uploads { _ = begin("{group}-{i}", name) }
  replies = tasks.map_index(uploads.size, i => {
    scenarios.write_bytes("{group}-{i}", block(1, uploads[i].1), 1s).bytes()
  })

  replies.all(reply => reply == ack(1))
}

// A block's worth of one letter.
pub fn full(letter: Str) -> Text { letter.repeat(512) }

// Three blocks that no other station sends.
pub fn drawing(station: Int) -> Text { "{full("{station}")}{full("x")}{station}" }

// The sizes that a generated block may have. Half of them let the upload go on.
pub table Length | size: Size {
  whole          | 512
  also_whole     | 512
  one_short      | 511
  empty          | 0
}

fn port_of(address: Str) -> net.Port? {
  (_, digits) = address.cut_last(':')
  net.Port.of(try (try digits).to_int())
}

// A station with a socket of its own, which can choose its address and needn't pause after a reply.
pub type QuickStation { socket: net.Socket }

pub fn QuickStation.new(address: Host, port: net.Port) -> QuickStation {
  QuickStation { socket: net.listen_udp(address, port) }
}

pub fn QuickStation.request(self, name: Str) {
  _ = Udp.send(@socket, "127.0.0.1", scenarios.port, write_request(name))
}

pub fn QuickStation.send(self, to: net.Peer, bytes: [u8]) { _ = Udp.reply(@socket, to, bytes) }

// Returns the next datagram and its sender, if one arrives in time.
pub fn QuickStation.receive(self, limit: Duration = 1s) -> (List<u8>, net.Peer)? {
  var bytes = List<u8>()
  :ok(_, sender) =
    tasks.limit_waits(limit, () => Udp.receive(@socket, edit bytes, 516)) else return none
  (bytes, sender)
}

pub fn QuickStation.begin(self, name: Str) -> net.Peer {
  @request(name)
  (reply, upload) = @receive() else panic("the request got no answer")
  if reply != ack(0) { panic("the request wasn't accepted") }
  upload
}

// Sends a block, and returns whether the next datagram acknowledges it.
pub fn QuickStation.deliver(self, to: net.Peer, number: u16, body: [u8]) -> Bool {
  @send(to, block(number, body))
  @receive() == (ack(number), to)
}

// Uploads a drawing of one block. Like curl, it repeats its request until something answers, and
// takes the first datagram that comes for that answer. Returns whether the block was acknowledged.
pub fn QuickStation.wait_and_upload(self, name: Str, contents: Str, retry: Duration) -> Bool {
  for _ in 0..=600s.ms() / retry.ms() {
    @request(name)
    (reply, upload) = @receive(retry) else continue
    return reply == ack(0) and @deliver(upload, 1, contents)
  }

  false
}
