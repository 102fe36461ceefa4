// Plays a drafting station on a real socket. The packets are spelled out from RFC 1350, and don't
// use the server's own code.
import net
import tasks

pub const largest_size = 65_535 * 512 - 1

pub type Station { pub readonly name: Text, socket: net.Socket }

// Asks to upload, from a new port of this address, and doesn't wait for the answer.
pub fn Station.ask(server: net.Port, name: Str, address: Host = "127.0.0.1") -> Station {
  socket = net.listen_udp(address, 0)
  _ = Udp.send(socket, "127.0.0.1", server, concat([[0, 2], "{name}\0octet\0"]))
  Station { name, socket }
}

// Waits for this acknowledgment, past any reminder of an earlier one, and returns its sender.
pub fn Station.wait_for_ack(self, number: u16, limit: Duration = 30s) -> net.Peer {
  loop {
    var bytes = List<u8>()
    :ok(_, sender) = tasks.limit_waits(limit, () => Udp.receive(@socket, edit bytes, 516))
      else panic("block {number} of {@name} got no answer")
    if bytes.be16(0) != 4 { panic("block {number} of {@name} was refused") }
    if bytes.be16(2) == number { return sender }
  }
}

pub fn Station.has_answer(self) -> Bool {
  var bytes = List<u8>()
  Udp.receive_now(@socket, edit bytes, 516) is not :empty
}

// Sends the drawing's block with this number.
pub fn Station.send_block(self, upload: net.Peer, number: u16, drawing: [u8]) {
  body = drawing[(Int(number) - 1) * 512..].first_items(512)
  _ = Udp.reply(@socket, upload, concat([[0, 3], number.be_bytes(), body]))
}

// Like `send_block`, and waits until it's acknowledged.
pub fn Station.deliver(self, upload: net.Peer, number: u16, drawing: [u8]) {
  @send_block(upload, number, drawing)
  _ = @wait_for_ack(number)
}

pub fn Station.give_up(self, upload: net.Peer) { _ = Udp.reply(@socket, upload, [0, 5, 0, 0, 0]) }
