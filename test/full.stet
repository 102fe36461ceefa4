// Fills the built server with uploads, under a real limit on open files. A simulated server never
// runs out of those.
//
// With --slow it also waits for the finished uploads' places, which slow/full.sh asks for.
import exec
import io
import net
import settings
import tasks

// One address may only have 128 uploads.
const addresses: [Host; 5] = ["127.0.0.1", "127.0.0.2", "127.0.0.3", "127.0.0.4", "127.0.0.5"]

const waiting_count = 5

type Station { name: Text, socket: net.Socket }

fn ask(index: Int, port: net.Port) -> Station {
  station = Station { name: "{index}.svg", socket: net.listen_udp(addresses[index % 5], 0) }
  _ = Udp.send(station.socket, "127.0.0.1", port, concat([[0, 2], "{station.name}\0octet\0"]))
  station
}

// Waits for this acknowledgment, past any reminder of an earlier one, and returns its sender.
fn Station.wait_for_ack(self, number: u16) -> net.Peer {
  loop {
    var bytes = List<u8>()
    :ok(_, sender) = tasks.limit_waits(120s, () => Udp.receive(@socket, edit bytes, 516))
      else panic("block {number} of {@name} got no answer")
    if bytes.be16(0) != 4 { panic("block {number} of {@name} was refused") }
    if bytes.be16(2) == number { return sender }
  }
}

// Each proof holds its own name.
fn Station.send_proof(self, upload: net.Peer) {
  _ = Udp.reply(@socket, upload, concat([[0, 3, 0, 1], @name]))
}

fn Station.give_up(self, upload: net.Peer) { _ = Udp.reply(@socket, upload, [0, 5, 0, 0, 0]) }

fn Station.has_answer(self) -> Bool {
  var bytes = List<u8>()
  Udp.receive_now(@socket, edit bytes, 516) is not :empty
}

fn fill_server(port: net.Port, open_files: Int, capacity: Int, is_slow: Bool) {
  program = Env.get("PROGRAM") else panic("PROGRAM isn't set")
  folder = "proofs-{open_files}"
  command = exec.any_program(program, ["--listen", "127.0.0.1:{port}", "--folder", folder])
  limit = exec.ResourceLimit { resource: :files, soft: open_files, hard: open_files }
  :started(server) = exec.start(command, exec.Start {
    output: :pipe,
    error: :inherit,
    limits: [limit],
  }) else panic("the server didn't start")

  if Exec.stream(server, :output)?.next() is none { panic("the server didn't start") }

  var running = List<Station>(), uploads = List<net.Peer>(), waiting = List<Station>()
  for index in 0..capacity {
    running.push(ask(index, port))
    uploads.push(running[index].wait_for_ack(0))
  }

  for index in 0..2 * waiting_count { waiting.push(ask(capacity + index, port)) }
  _ = tasks.sleep(1s)
  if waiting.any(station => station.has_answer()) { panic("a request didn't wait") }

  // Half of them get the places of stations that give up. Nobody has to ask again.
  for index in 0..waiting_count {
    running[index].give_up(uploads[index])
    running[index] = waiting.remove(0)
    uploads[index] = running[index].wait_for_ack(0)
  }

  // They all finish at once, which is when the server needs the most files.
  for index, station in running { station.send_proof(uploads[index]) }
  for station in running { _ = station.wait_for_ack(1) }

  // The finished uploads keep their places for 90 seconds.
  if is_slow {
    for station in take waiting {
      station.send_proof(station.wait_for_ack(0))
      _ = station.wait_for_ack(1)
      running.push(station)
    }
  }

  proofs = io.Folder.open_to_read("./{folder}")
  for station in running {
    if proofs.read_text(station.name) != station.name {
      panic("{station.name} isn't what was sent")
    }
  }

  if not proofs.list_names(".incoming").is_empty() { panic("a draft was left") }
  if exec.stop(server, :term, 10s) is not :exited(0) { panic("the server didn't stop cleanly") }
}

fn main() {
  port = settings.port("PORT") else panic("PORT isn't set")
  is_slow = Env.args().any(arg => arg == "--slow")
  _ = tasks.all(
    () => fill_server(port, open_files: 64, capacity: 14, is_slow),
    () => fill_server(port + 1, open_files: 1024, capacity: 464, is_slow),
  )
}
