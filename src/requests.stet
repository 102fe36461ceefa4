// Answers the datagrams that arrive at the server's own port.
import io
import net
import semaphore
import tasks
import ./admission { Source }
import ./capacity
import ./folder { ProofFolder }
import ./link { Datagram, Link }
import ./packet { Packet, Refusal }
import ./proof_name { AskedName }
import ./transfer

// Gives each datagram a task of its own, until it's canceled or the socket fails. While the server
// is full, datagrams wait unread in the socket's queue.
pub fn serve(socket: net.SocketId, host: Host, proofs: ProofFolder) {
  // That would create a folder that's missing.
  claim never uses folder.open

  with folder.Turn = semaphore.Semaphore.new(1) {
    tasks.workers<Datagram>(
      max_tasks: capacity.of_this_process(),
      limits: tasks.request_limits,
      () => link.receive(socket),
      datagram => answer(Link { socket, peer: datagram.sender }, datagram.bytes, host, proofs),
    )
  }
}

fn answer(caller: Link, bytes: [u8], host: Host, proofs: ProofFolder) {
  // Unless revisions are kept, a proof gets the name that its station asked for, cleaned.
  claim before io.Folder.rename_new(_, _, to, _, _) {
    proofs.keeps_revisions or asks_to_store_as(bytes, to.bytes)
  }

  claim before folder.ProofFolder.publish(_, _, name) { asks_to_store_as(bytes, Text(name).bytes) }

  // Repeats are answered after each proof that was stored, and never after a failure.
  claim after transfer.store_proof returned _ { transfer.linger called }
  claim before transfer.linger(station, progress) {
    any transfer.store_proof(from, _, _, _) returned stored {
      from == station and stored.0 == progress
    }
  }

  // The upload belongs to whoever asked for it.
  claim before transfer.store_proof(station, slot, _, _) {
    station.peer == caller.peer and any admission.ask(source, _) returned :admitted(given) {
      is_source_of(source, caller) and given.source == slot.source
    }
  }

  // A request can end no upload but its own sender's, and starts nothing if it does.
  claim before admission.end_other(source, name) {
    is_source_of(source, caller) and asks_to_write(bytes, name)
  }

  // An upload is listed under the name as it was sent, which is what later requests are held to.
  claim before admission.ask(_, name) { asks_to_write(bytes, name.sent.bytes) }

  claim before admission.ask { admission.end_other returned false }
  claim if packet.parse(bytes) is :write_request(_, _) { admission.end_other called }

  request = packet.parse(bytes)
  if not request.deserves_answer() { return }

  // A station that has dropped an upload could take its acknowledgments for answers to this
  // request, even a bad one. So that upload ends first, and the station has to start afresh.
  source = source_of(caller)
  has_ended_upload = request is :write_request(asked, _) and admission.end_other(source, asked)
  name = requested_name(request) catch refusal { return caller.refuse(refusal) }
  if has_ended_upload { return caller.refuse(:port_in_use) }

  slot = match take admission.ask(source, name) {
    :admitted(slot) => slot
    :too_many => return caller.refuse(:busy)

    // The upload's next reminder answers it. Acknowledging block 0 here could have a station that
    // has restarted send a new drawing into the middle of the old one.
    :repeat => return
  }

  // Each upload gets a port of its own, which is its transfer ID.
  socket = net.listen_udp(host, 0) catch e {
    Log.line("couldn't open a socket for {caller}: {e}")
    return transfer.refuse(caller, slot, :busy)
  }

  station = Link { ..caller, socket: socket.id() }
  progress = transfer.run(station, slot, proofs, name) else return
  transfer.linger(station, progress)
}

fn source_of(caller: Link) -> Source {
  Source { endpoint: caller.endpoint(), zone: caller.peer.zone }
}

spec fn is_source_of(source: Source, caller: Link) -> Bool {
  caller.peer.endpoint() == source.endpoint and caller.peer.zone == source.zone
}

// Whether this datagram begins with a write request's opcode, this name and a zero byte.
spec fn asks_to_write(bytes: [u8], name: [u8]) -> Bool {
  end = 2 + name.size
  end < bytes.size and bytes[0] == 0 and bytes[1] == 2 and bytes[2..end] == name and bytes[end] == 0
}

// Whether it's a write request whose name, once it's cleaned, is this one.
spec fn asks_to_store_as(bytes: [u8], name: [u8]) -> Bool {
  packet.parse(bytes) is :write_request(sent, _)
    and asks_to_write(bytes, sent)
    and name == proof_name.cleaning_of(sent)
}

fn requested_name(request: Packet) -> AskedName fails Refusal {
  match request {
    :write_request(name, mode) => {
      if not mode.equals_no_case_ascii("octet") { fail :not_octet }
      AskedName.read(name) else fail :bad_name
    }
    :read_request => fail :download
    :block(_, _) | :ack => fail :unknown_sender
    :malformed | :error | :not_tftp => fail :illegal_packet
  }
}
