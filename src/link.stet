// Sends and receives datagrams.
import net
import tasks
import ./packet { Refusal }

// Even a datagram that's too long for TFTP is received, so that its sender can be told.
const max_datagram_size = 65_535

pub data Datagram { sender: net.Peer, bytes: List<u8> }

// The way to one peer, from one of the server's sockets.
pub data Link { socket: net.SocketId, peer: net.Peer }

// Returns :not_yet if the wait timed out, and :done if it was canceled or the socket failed.
pub fn receive(socket: net.SocketId) -> tasks.Next<Datagram> {
  var bytes = List<u8>()
  match Udp.receive(socket, edit bytes, max_datagram_size) {
    :ok(_, sender) => :ok(Datagram { sender, bytes })
    :refused | :timed_out => :not_yet
    :closed | :canceled | :malformed => :done
  }
}

pub fn Link.refuse(self, refusal: Refusal) { @send(packet.error_bytes(refusal)) }

// A datagram that can't be sent is like one that the network loses, which TFTP recovers from.
fn Link.send(self, bytes: [u8]) { _ = Udp.reply(@socket, @peer, bytes) }
