// Answers the datagrams that arrive at the server's own port.
import io
import net
import semaphore
import tasks
import ./admission { Slot, is_same_slot }
import ./capacity
import ./folder { ProofFolder }
import ./link { Datagram, Link }
import ./packet { Packet, Refusal }
import ./proof_name { AskedName }
import ./transfer

// Answers requests and runs their uploads, until it's canceled or the socket fails.
//
// Datagrams are read even while the server is full. If they were left in the socket's queue, a
// repeat could be read after its upload had finished, and start another that nobody asked for.
pub fn serve(socket: net.SocketId, host: Host, proofs: ProofFolder) {
  // That would create a folder that's missing.
  claim never uses folder.open

  // A request keeps its station and its name from its datagram to its upload. These two claims join
  // the steps: `answer` puts it in line, `next_in_line` takes it out, and `run_upload` stores it.
  claim before answer(caller, bytes) {
    any link.receive(from) returned :ok(datagram) {
      from == socket and caller.peer == datagram.sender and bytes == datagram.bytes
    }
  }

  claim before run_upload(slot, _, _, _) {
    any admission.next_in_line returned :ok(next) { is_same_slot(slot, next) }
  }

  with folder.Turn = semaphore.Semaphore.new(1) {
    tasks.cancel_when(
      () => tasks.workers<Datagram>(
        limits: tasks.request_limits,
        () => link.receive(socket),
        datagram => answer(Link { socket, peer: datagram.sender }, datagram.bytes),
      ),
      () => tasks.workers<Slot>(
        max_tasks: capacity.of_this_process(),
        limits: tasks.request_limits,
        admission.next_in_line,
        slot => run_upload(slot, socket, host, proofs),
      ),
    )
  }
}

fn answer(caller: Link, bytes: [u8]) {
  // No answer has to wait for a place, or for the disk.
  claim never uses admission.next_in_line
  claim never uses files

  // A request can end no upload but its own sender's, and starts nothing if it does.
  claim before admission.end_other(station, name) {
    station == caller.peer and asks_to_write(bytes, name)
  }

  // An upload belongs to whoever asked for it. It's listed under the name as it was sent, which is
  // what later requests are held to.
  claim before admission.ask(station, name) {
    station == caller.peer and asks_to_write(bytes, name.sent.bytes)
  }

  claim before admission.ask { admission.end_other returned false }
  claim if packet.parse(bytes) is :write_request(_, _) { admission.end_other called }

  request = packet.parse(bytes)
  if not request.deserves_answer() { return }

  // A station that has dropped an upload could take its acknowledgments for answers to this
  // request, even a bad one. So that upload ends first, and the station has to start afresh.
  has_ended_upload = request is :write_request(asked, _) and admission.end_other(caller.peer, asked)
  name = requested_name(request) catch refusal { return caller.refuse(refusal) }
  if has_ended_upload { return caller.refuse(:port_in_use) }

  match admission.ask(caller.peer, name) {
    :admitted => {}
    :too_many => caller.refuse(:busy)

    // The upload answers it, once it has a place or with its next reminder. Acknowledging block 0
    // here could have a station that has restarted send a new drawing into the middle of the old
    // one.
    :repeated_request => {}
  }
}

// Holds one of the server's places until it returns.
fn run_upload(slot: Slot, server_socket: net.SocketId, host: Host, proofs: ProofFolder) {
  // Unless revisions are kept, a proof gets the name that its station asked for, cleaned.
  claim before io.Folder.rename_new(_, _, to, _, _) {
    proofs.keeps_revisions or to.bytes == proof_name.cleaning_of(slot.name.sent.bytes)
  }

  claim before folder.ProofFolder.publish(_, draft) {
    Text(draft.asked_name).bytes == proof_name.cleaning_of(slot.name.sent.bytes)
  }

  // Repeats are answered after each proof that was stored, and never after a failure.
  claim after transfer.store_proof returned _ { transfer.linger called }
  claim before transfer.linger(station, progress) {
    any transfer.store_proof(from, _, _) returned stored {
      from == station and stored.0 == progress
    }
  }

  // The upload belongs to whoever asked for it.
  claim before transfer.store_proof(station, given, _) {
    station.peer == slot.station and is_same_slot(given, slot)
  }

  caller = Link { socket: server_socket, peer: slot.station }

  // Each upload gets a port of its own, which is its transfer ID.
  socket = net.listen_udp(host, 0) catch e {
    Log.line("couldn't open a socket for {caller}: {e}")
    return transfer.refuse(caller, slot, :busy)
  }

  station = Link { ..caller, socket: socket.id() }
  progress = transfer.run(station, slot, proofs) else return
  transfer.linger(station, progress)
}

// Whether this datagram begins with a write request's opcode, this name and a zero byte.
spec fn asks_to_write(bytes: [u8], name: [u8]) -> Bool {
  end = 2 + name.size
  end < bytes.size and bytes[0] == 0 and bytes[1] == 2 and bytes[2..end] == name and bytes[end] == 0
}

fn requested_name(request: Packet) -> AskedName fails Refusal {
  match request {
    :write_request(name, mode) => {
      if not mode.equals_no_case_ascii("octet") { fail :not_octet }
      AskedName.read(name)
    }
    :read_request => fail :download
    :block(_, _) | :ack => fail :unknown_sender
    :malformed | :error | :not_tftp => fail :illegal_packet
  }
}
