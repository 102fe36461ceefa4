// Sends and receives datagrams.
import addr
import net
import tasks
import ./packet { Refusal }

// Even a datagram that's too long for TFTP is received, so that its sender can be told.
const max_datagram_size = 65_535

pub data Datagram { sender: net.Peer, bytes: List<u8> }

// The way to one peer, from one of the server's sockets.
pub data Link { socket: net.SocketId, peer: net.Peer }

pub Link is Shown {
  fn text(self) -> Text { "{@endpoint()}" }
}

fn Link.endpoint(self) -> addr.Endpoint {
  @peer.endpoint() else panic("a UDP sender has an address")
}

// Returns :not_yet if the wait timed out, and :done if it was canceled or the socket failed.
pub fn receive(socket: net.SocketId) -> tasks.Next<Datagram> {
  // No block is too long to be received, and no datagram is passed off as silence.
  claim before Udp.receive(_, _, max_bytes) { max_bytes >= 516 }
  claim Udp.receive.calls.size == 1
  claim (result is :ok(_)) == (Udp.receive returned :ok(_, _))

  claim if result is :ok(datagram) {
    any Udp.receive(from, bytes, _) returned :ok(_, sender) {
      from == socket and datagram.sender == sender and datagram.bytes == bytes
    }
  }

  var bytes = List<u8>()
  match Udp.receive(socket, edit bytes, max_datagram_size) {
    :ok(_, sender) => :ok(Datagram { sender, bytes })
    :refused | :timed_out => :not_yet
    :closed | :canceled | :malformed => :done
  }
}

pub fn Link.acknowledge(self, number: u16) {
  claim Udp.reply called
  claim before Udp.reply(from, to, bytes) {
    from == @socket
      and to == @peer
      and bytes.size == 4
      and bytes.be16(0) == 4
      and bytes.be16(2) == number
  }

  @send(packet.ack_bytes(number))
}

pub fn Link.refuse(self, refusal: Refusal) {
  claim before Udp.reply(_, to, bytes) { to == @peer and bytes.be16(0) == 5 }

  @send(packet.error_bytes(refusal))
}

// A datagram that can't be sent is like one that the network loses, which TFTP recovers from. It's
// sent even during a shutdown, so that a station hears how its upload ended.
fn Link.send(self, bytes: [u8]) { _ = as_cleanup(() => Udp.reply(@socket, @peer, bytes)) }
