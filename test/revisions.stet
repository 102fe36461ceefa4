// Sends resends and corrections to the built server, which has years of proofs in its folder and
// may open only 64 files.
import io
import net
import tasks
import ./helpers/server { free_port, with_server }
import ./helpers/station { Station, largest_size }

const other_files = 20_000
const open_files = 64
const capacity = 14

// An upload that has sent all but its final block.
type Upload { station: Station, port: net.Peer, drawing: List<u8> }

fn begin(server: net.Port, name: Str, take drawing: List<u8>) -> Upload {
  station = Station.ask(server, name)
  port = station.wait_for_ack(0)
  for number in 1..=drawing.size / 512 { station.deliver(port, u16(number), drawing) }
  Upload { station, port, drawing }
}

fn Upload.finish(self) {
  @station.deliver(@port, u16(@drawing.size / 512 + 1), @drawing)
}

fn drawing(size: Size, last_byte: u8) -> List<u8> {
  List.filled_by(size, at => if at == size - 1 { last_byte } else { u8(at % 251) })
}

// Every other station's drawing differs from its proof, in the last byte only.
fn fill_server(port: net.Port, proofs: io.Folder) {
  original = drawing(1_000_000, 0)
  for index in 0..capacity { proofs.save("{index}.svg", original, durable: false) }
  uploads = tasks.map_index(
    capacity,
    index => begin(port, "{index}.svg", drawing(1_000_000, u8(index % 2))),
  )
  tasks.each_index(capacity, index => uploads[index].finish())

  for index, upload in uploads {
    if proofs.read("{index}.svg") != original { panic("{index}.svg was changed") }
    if index % 2 == 1 and proofs.read("{index}-rev2.svg") != upload.drawing {
      panic("{index}-rev2.svg isn't what was sent")
    }
  }

  if proofs.list_names().size != 1 + other_files + capacity + capacity / 2 {
    panic("a resend added a file")
  }
}

// A busy disk can hold up any one sync, so the quickest of three counts.
fn time_small_uploads(port: net.Port) {
  times = List.filled_by(3, index => {
    started = Clock.monotonic()
    begin(port, "small.svg", drawing(100, u8(index))).finish()
    Clock.monotonic() - started
  })

  if times.all(time => time >= 1s) { panic("small uploads took {times}") }
}

fn resend_largest(port: net.Port, proofs: io.Folder) {
  proofs.save("largest.svg", drawing(largest_size, 0), durable: false)
  for last_byte in 0..2 {
    begin(port, "largest.svg", drawing(largest_size, u8(last_byte))).finish()
  }

  if proofs.read("largest-rev2.svg") != drawing(largest_size, 1)
      or proofs.exists("largest-rev3.svg") {
    panic("the largest proof has the wrong revisions")
  }
}

fn main() {
  port = free_port()
  proofs = io.Folder.open_or_create("proofs")
  for index in 0..other_files {
    _ = proofs.create_new("old-{index}-rev2.svg", replacing: none)
  }

  with_server(port, revisions: true, open_files: open_files, () => fill_server(port, proofs))
  with_server(port, revisions: true, open_files: open_files, () => {
    time_small_uploads(port)
    resend_largest(port, proofs)
  })
}
