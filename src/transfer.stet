// One upload, on a socket of its own, from its first acknowledgment to its last.
import io
import tasks
import ./admission { Slot, SlotEnded }
import ./draft { Draft }
import ./folder { Arrival, ProofFolder }
import ./link { Datagram, Link }
import ./packet { Refusal }
import ./progress { Progress }
import ./reminders { Reminders, check_interval }
import ./upkeep { FolderMissing }

// How long a station has to send each new block. If the reminders are lost, it has to repeat one by
// itself, and curl waits 73 seconds for that.
const patience = 90s

// How long a station has to repeat its final block. No reminder prompts it, and curl waits 73
// seconds. A reminder would also reach stations that have gone on to their next upload.
const linger_time = 90s

// What a datagram was to an upload.
type Heard = new_block(List<u8>) | repeated_block | stray

// The station sent an error, which mustn't be answered.
data StationGaveUp {}

StationGaveUp is Shown {
  fn text(self) -> LogLine { "the station gave up" }
}

// Receives a proof. If that fails, it tells the station why and returns none.
pub fn run(station: Link, slot: Slot, proofs: ProofFolder) -> Progress? {
  (progress, arrival) = store_proof(station, slot, proofs) catch e {
    Log.line("dropped {slot.name.sent} from {station}: {e}")
    match e {
      Refusal(refusal) => refuse(station, slot, refusal)
      io.Error(error) => refuse(station, slot, refusal_for(error))
      FolderMissing(_) => refuse(station, slot, :folder_missing)
      StationGaveUp(_) | SlotEnded(_) => {}
    }

    return none
  }

  var line: LogLine = "received {slot.name.sent} from {station}"
  match arrival {
    :stored(given) => if Text(given) != slot.name.sent { line.add(" as {Text(given)}") }
    :resend(latest) => line.add(", same as {latest}")
  }

  Log.line(line)
  progress
}

// Ends an upload with an error. One that its station has ended sends nothing more.
pub fn refuse(station: Link, slot: Slot, refusal: Refusal) {
  if slot.release() { station.refuse(refusal) }
}

fn store_proof(station: Link, slot: Slot, proofs: ProofFolder) -> (Progress, Arrival) {
  // Each block is asked for once, in order, and none is asked for after a short one.
  claim before next_block(from, _, progress) {
    from == station and progress.blocks == Draft.write.calls.size and not has_final_block()
  }

  // The draft gets just those blocks, each in its place.
  claim before Draft.write(_, at, bytes) {
    last next_block returned body
      and bytes == body
      and next_block.calls.size == Draft.write.calls.size + 1
      and at == 512 * Draft.write.calls.size
  }

  // No block is stored unless the upload was still unfinished after the last wait on its socket.
  claim before Draft.write { Slot.check never failed }
  claim before Draft.write {
    after link.receive returned _ { Slot.check(slot) returned _ }
  }

  claim before Draft.write {
    after Udp.reply returned _ { Slot.check(slot) returned _ }
  }

  // There's one draft, so the one that's published is the one that was written.
  claim Draft.create.calls.size <= 1

  // Nobody sees half a drawing.
  claim before ProofFolder.publish(_, published) {
    published.asked_name == slot.name.cleaned
      and has_final_block()
      and Draft.write.calls.size == next_block.calls.size
      and Draft.write never failed
  }

  // Only what's stored is acknowledged, and the final block only once the proof is in the folder.
  claim before Link.acknowledge(_, number) {
    number <= Draft.write.calls.size
      and Draft.write never failed
      and (not has_final_block() or ProofFolder.publish returned _)
  }

  claim if succeeds {
    ProofFolder.publish returned _
      and result.0.is_complete
      and result.0.blocks == Draft.write.calls.size
      and Link.acknowledge(station, result.0.blocks) called
  }

  // This only saves the station's time. What keeps a proof from being replaced is `publish`.
  if not proofs.keeps_revisions and proofs.has(slot.name.cleaned) { fail Refusal.name_taken }

  var draft = proofs.begin_upload(slot.name.cleaned)
  var progress = Progress {}
  while not progress.is_complete {
    slot.check()
    station.acknowledge(progress.blocks)
    body = next_block(station, slot, progress)
    draft.write(progress.offset(), body)
    progress.advance(body.size)
  }

  arrival = proofs.publish(draft)

  // The station may ask for its next upload as soon as it hears this.
  _ = slot.release()
  station.acknowledge(progress.blocks)
  (progress, arrival)
}

spec fn has_final_block() -> Bool {
  any next_block returned body { body.size < 512 }
}

// Whether the station sent this datagram, and it's the block with this number.
spec fn is_block(datagram: Datagram, station: Link, number: Int) -> Bool {
  bytes = datagram.bytes
  datagram.sender == station.peer
    and 4 <= bytes.size <= 516
    and bytes[0] == 0
    and bytes[1] == 3
    and Int(bytes[2]) * 256 + bytes[3] == number
}

// Only a new block ends the wait, so repeats and strays can't keep an upload alive.
fn next_block(station: Link, slot: Slot, progress: Progress) -> List<u8> {
  claim if succeeds {
    any link.receive returned :ok(datagram) {
      is_block(datagram, station, Int(progress.blocks) + 1) and result == datagram.bytes[4..]
    }
  }

  // The upload was still unfinished after the last wait on its socket.
  claim if succeeds { Slot.check never failed }
  claim if succeeds {
    after link.receive returned _ { Slot.check(slot) returned _ }
  }

  started = Clock.monotonic()
  var reminders = Reminders()
  loop {
    body = tasks.limit_waits(check_interval, () => {
      wait_for_block(station, slot, progress, edit reminders)
    })

    if body is some(bytes) { return bytes }
    if tasks.is_canceled() { fail Refusal.stopping }
    waited = Clock.monotonic() - started
    if waited >= patience { fail Refusal.timed_out }
    has_repeated_request = slot.take_repeated_request()
    if reminders.take_due(waited, has_repeated_request) { station.acknowledge(progress.blocks) }
  }
}

// Stays to acknowledge repeats, since the station may not have heard that its proof arrived.
pub fn linger(station: Link, progress: Progress) {
  claim before Link.acknowledge(to, number) { to == station and 1 <= number <= progress.blocks }

  // Each datagram is handled as it came, and none of them ends the wait.
  claim before handle(from, so_far, datagram) {
    from == station
      and so_far == progress
      and last link.receive returned :ok(latest)
      and latest == datagram
  }

  claim before link.receive(socket) { socket == station.socket }
  claim link.receive returned :not_yet | :done
  claim if succeeds { link.receive.calls.size == handle.calls.size + 1 }

  tasks.limit_waits(linger_time, () => {
    while link.receive(station.socket) is :ok(datagram) {
      // No block is new any more, and no error can take the proof back.
      _ = handle(station, progress, datagram) catch _ { continue }
    }
  })
}

// Returns none if the wait is interrupted.
fn wait_for_block(
  station: Link,
  slot: Slot,
  progress: Progress,
  edit reminders: Reminders,
) -> List<u8>? {
  // Each datagram is handled as it came.
  claim before handle(from, so_far, datagram) {
    from == station
      and so_far == progress
      and last link.receive returned :ok(latest)
      and latest == datagram
  }

  claim before link.receive(_) { link.receive.calls.size == handle.calls.size }
  claim after link.receive returned :ok(_) { handle called or Slot.check failed _ }

  while receive_unless_ended(station, slot) is :ok(datagram) {
    match take handle(station, progress, datagram) {
      :new_block(body) => return body
      :repeated_block => reminders.note_repeated_block()
      :stray => {}
    }
  }

  none
}

// A wake only reaches a task that's waiting, and may come too late to stop a datagram. So the slot
// is checked both before and after.
fn receive_unless_ended(station: Link, slot: Slot) -> tasks.Next<Datagram> {
  slot.check()
  received = tasks.cancel_on_wake(slot.end_notice(), () => link.receive(station.socket))
  slot.check()
  received
}

// Returns what a new block holds, and deals with any other datagram.
fn handle(station: Link, progress: Progress, datagram: Datagram) -> Heard {
  // A repeat is acknowledged again, even after the final block, and nothing else is.
  claim every number in 1..=progress.blocks {
    if is_block(datagram, station, number) { Link.acknowledge(station, number) called }
  }

  claim before Link.acknowledge(_, number) {
    1 <= number <= progress.blocks and is_block(datagram, station, number)
  }

  // A stranger can't add to an upload, or end it.
  claim if datagram.sender != station.peer { succeeds and result is :stray }

  received = packet.parse(datagram.bytes)
  if datagram.sender != station.peer {
    stranger = Link { ..station, peer: datagram.sender }
    if received.deserves_answer() { stranger.refuse(:unknown_sender) }
    return :stray
  }

  match received {
    :block(number, body) => match progress.judge(number, body.size) {
      :new => :new_block(body)
      :repeat => {
        station.acknowledge(number)
        :repeated_block
      }
      :stray => :stray
      :too_large => fail Refusal.too_large
    }
    :error => fail StationGaveUp {}
    :write_request(_, _) | :read_request | :ack | :malformed | :not_tftp => {
      fail Refusal.illegal_packet
    }
  }
}

fn refusal_for(error: io.Error) -> Refusal {
  match error.reason {
    :exists => :name_taken
    :full => :disk_full
    :canceled => :stopping
    else => :disk_failed
  }
}
