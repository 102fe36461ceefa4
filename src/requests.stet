// Answers the datagrams that arrive at the server's own port.
import net
import tasks
import ./link { Datagram, Link }
import ./packet { Packet, Refusal }
import ./proof_name { ProofName }

// Gives each datagram a task of its own, until it's canceled or the socket fails.
pub fn serve(socket: net.SocketId) {
  tasks.workers<Datagram>(
    limits: tasks.request_limits,
    () => link.receive(socket),
    datagram => answer(Link { socket, peer: datagram.sender }, packet.parse(datagram.bytes)),
  )
}

fn answer(caller: Link, request: Packet) {
  if not request.deserves_answer() { return }
  _ = requested_name(request) catch refusal { return caller.refuse(refusal) }
}

fn requested_name(request: Packet) -> ProofName fails Refusal {
  match request {
    :write_request(name, mode) => {
      if not mode.equals_no_case_ascii("octet") { fail :not_octet }
      ProofName.read(name) else fail :bad_name
    }
    :read_request => fail :download
    :block(_, _) | :ack => fail :unknown_sender
    :malformed | :error | :not_tftp => fail :illegal_packet
  }
}
