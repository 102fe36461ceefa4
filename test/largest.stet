// Sends the largest proof that's allowed to the built server, and repeats every thousandth block
// and the final one.
import exec
import io
import net
import settings
import tasks

const largest_size = 65_535 * 512 - 1

// Waits for this acknowledgment, past any reminder of an earlier one, and returns its sender.
fn wait_for_ack(socket: net.Socket, number: u16) -> net.Peer {
  loop {
    var bytes = List<u8>()
    :ok(_, sender) = tasks.limit_waits(30s, () => Udp.receive(socket, edit bytes, 516))
      else panic("block {number} got no answer")
    if bytes.be16(0) != 4 { panic("block {number} was refused") }
    if bytes.be16(2) == number { return sender }
  }
}

fn main() {
  program = Env.get("PROGRAM") else panic("PROGRAM isn't set")
  port = settings.port("PORT") else panic("PORT isn't set")
  command = exec.any_program(program, ["--listen", "127.0.0.1:{port}", "--folder", "proofs"])
  :started(server) = exec.start(command, exec.Start { output: :pipe, error: :inherit })
    else panic("the server didn't start")
  if Exec.stream(server, :output)?.next() is none { panic("the server didn't start") }

  drawing = List.filled_by(largest_size, at => u8(at % 251))
  socket = net.listen_udp("127.0.0.1", 0)
  _ = Udp.send(socket, "127.0.0.1", port, concat([[0, 2], "largest.svg\0octet\0"]))
  upload = wait_for_ack(socket, 0)
  for index in 0..65_535 {
    number = u16(index + 1)
    block = concat([[0, 3], number.be_bytes(), drawing[index * 512..].first_items(512)])
    copies = if number % 1000 == 0 or number == 65_535 { 2 } else { 1 }
    for _ in 0..copies {
      _ = Udp.reply(socket, upload, block)
      _ = wait_for_ack(socket, number)
    }
  }

  if io.read("proofs/largest.svg") != drawing { panic("the proof isn't what was sent") }
  if exec.stop(server, :term, 10s) is not :exited(0) { panic("the server didn't stop cleanly") }
}
