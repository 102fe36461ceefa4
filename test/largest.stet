// Sends the largest proof that's allowed to the built server, and repeats every thousandth block
// and the final one.
import io
import ./helpers/server { free_port, with_server }
import ./helpers/station { Station, largest_size }

fn main() {
  port = free_port()
  drawing = List.filled_by(largest_size, at => u8(at % 251))
  with_server(port, () => {
    station = Station.ask(port, "largest.svg")
    upload = station.wait_for_ack(0)
    for number in 1..=65_535 {
      copies = if number % 1000 == 0 or number == 65_535 { 2 } else { 1 }
      for _ in 0..copies { station.deliver(upload, u16(number), drawing) }
    }

    if io.read("proofs/largest.svg") != drawing { panic("the proof isn't what was sent") }
  })
}
