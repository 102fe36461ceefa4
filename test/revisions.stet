// Sends resends and corrections to the built server, which has years of proofs in its folder and
// may open only 64 files.
import exec
import io
import net
import settings
import tasks

const other_files = 20_000
const open_files = 64
const capacity = 14

type Station { socket: net.Socket, upload: net.Peer, drawing: List<u8> }

// Waits for this acknowledgment, past any reminder of an earlier one, and returns its sender.
fn wait_for_ack(socket: net.Socket, number: u16) -> net.Peer {
  loop {
    var bytes = List<u8>()
    :ok(_, sender) = tasks.limit_waits(30s, () => Udp.receive(socket, edit bytes, 516))
      else panic("block {number} got no answer")
    if bytes.be16(0) != 4 { panic("block {number} was refused") }
    if bytes.be16(2) == number { return sender }
  }
}

// Sends all but the final block.
fn begin(port: net.Port, name: Str, take drawing: List<u8>) -> Station {
  socket = net.listen_udp("127.0.0.1", 0)
  _ = Udp.send(socket, "127.0.0.1", port, concat([[0, 2], "{name}\0octet\0"]))
  upload = wait_for_ack(socket, 0)
  station = Station { socket, upload, drawing }
  for index in 0..station.drawing.size / 512 { station.deliver(index) }
  station
}

fn Station.deliver(self, index: Int) {
  number = u16(index + 1)
  body = @drawing[index * 512..].first_items(512)
  _ = Udp.reply(@socket, @upload, concat([[0, 3], number.be_bytes(), body]))
  _ = wait_for_ack(@socket, number)
}

fn Station.finish(self) { @deliver(@drawing.size / 512) }

fn drawing(size: Size, last_byte: u8) -> List<u8> {
  List.filled_by(size, at => if at == size - 1 { last_byte } else { u8(at % 251) })
}

fn with_server<E>(port: net.Port, work: fn() fails E | io.Error) {
  program = Env.get("PROGRAM") else panic("PROGRAM isn't set")
  arguments: List<Text> = ["--listen", "127.0.0.1:{port}", "--folder", "proofs", "--revisions"]
  limit = exec.ResourceLimit { resource: :files, soft: open_files, hard: open_files }
  :started(server) = exec.start(exec.any_program(program, arguments), exec.Start {
    output: :pipe,
    error: :inherit,
    limits: [limit],
  }) else panic("the server didn't start")

  if Exec.stream(server, :output)?.next() is none { panic("the server didn't start") }
  work()
  if not io.list_names("proofs/.incoming").is_empty() { panic("a draft was left") }
  if exec.stop(server, :term, 10s) is not :exited(0) { panic("the server didn't stop cleanly") }
}

// Every other station's drawing differs from its proof, in the last byte only.
fn fill_server(port: net.Port, proofs: io.Folder) {
  original = drawing(1_000_000, 0)
  for index in 0..capacity { proofs.save("{index}.svg", original, durable: false) }
  stations = tasks.map_index(
    capacity,
    index => begin(port, "{index}.svg", drawing(1_000_000, u8(index % 2))),
  )
  tasks.each_index(capacity, index => stations[index].finish())

  for index, station in stations {
    if proofs.read("{index}.svg") != original { panic("{index}.svg was changed") }
    if index % 2 == 1 and proofs.read("{index}-rev2.svg") != station.drawing {
      panic("{index}-rev2.svg isn't what was sent")
    }
  }

  if proofs.list_names().size != 1 + other_files + capacity + capacity / 2 {
    panic("a resend added a file")
  }
}

// A busy disk can hold up any one sync, so the quickest of three counts.
fn time_small_uploads(port: net.Port) {
  times = List.filled_by(3, index => {
    started = Clock.monotonic()
    begin(port, "small.svg", drawing(100, u8(index))).finish()
    Clock.monotonic() - started
  })

  if times.all(time => time >= 1s) { panic("small uploads took {times}") }
}

fn resend_largest(port: net.Port, proofs: io.Folder) {
  size = 65_535 * 512 - 1
  proofs.save("largest.svg", drawing(size, 0), durable: false)
  for last_byte in 0..2 {
    begin(port, "largest.svg", drawing(size, u8(last_byte))).finish()
  }

  if proofs.read("largest-rev2.svg") != drawing(size, 1) or proofs.exists("largest-rev3.svg") {
    panic("the largest proof has the wrong revisions")
  }
}

fn main() {
  port = settings.port("PORT") else panic("PORT isn't set")
  proofs = io.Folder.open_or_create("proofs")
  for index in 0..other_files {
    _ = proofs.create_new("old-{index}-rev2.svg", replacing: none)
  }

  with_server(port, () => fill_server(port, proofs))
  with_server(port, () => {
    time_small_uploads(port)
    resend_largest(port, proofs)
  })
}
