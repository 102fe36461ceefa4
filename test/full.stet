// Fills the built server with uploads, under a real limit on open files. A simulated server never
// runs out of those.
//
// With --slow it also waits for the finished uploads' places, which slow/full.sh asks for.
import io
import net
import tasks
import ./helpers/server { free_port, with_server }
import ./helpers/station { Station }

// One address may only have 128 uploads.
const addresses: [Host; 5] = ["127.0.0.1", "127.0.0.2", "127.0.0.3", "127.0.0.4", "127.0.0.5"]

const waiting_count = 5

// Each server's limit on open files, and the places that it then has.
const servers = [(64, 14), (1024, 464)]

// It can take 90 seconds for a place to come free.
const patience = 120s

// Each station's drawing is its own name.
fn ask(index: Int, port: net.Port) -> Station {
  Station.ask(port, "{index}.svg", addresses[index % 5])
}

fn fill_server(port: net.Port, folder: Str, capacity: Int, is_slow: Bool) {
  var running = List<Station>(), uploads = List<net.Peer>(), waiting = List<Station>()
  for index in 0..capacity {
    running.push(ask(index, port))
    uploads.push(running[index].wait_for_ack(0, patience))
  }

  for index in 0..2 * waiting_count { waiting.push(ask(capacity + index, port)) }
  _ = tasks.sleep(1s)
  if waiting.any(station => station.has_answer()) { panic("a request didn't wait") }

  // Half of them get the places of stations that give up. Nobody has to ask again.
  for index in 0..waiting_count {
    running[index].give_up(uploads[index])
    running[index] = waiting.remove(0)
    uploads[index] = running[index].wait_for_ack(0, patience)
  }

  // They all finish at once, which is when the server needs the most files.
  for index, station in running { station.send_block(uploads[index], 1, station.name) }
  for station in running { _ = station.wait_for_ack(1, patience) }

  // The finished uploads keep their places for 90 seconds.
  if is_slow {
    for station in take waiting {
      station.send_block(station.wait_for_ack(0, patience), 1, station.name)
      _ = station.wait_for_ack(1, patience)
      running.push(station)
    }
  }

  proofs = io.Folder.open_to_read("./{folder}")
  for station in running {
    if proofs.read_text(station.name) != station.name {
      panic("{station.name} isn't what was sent")
    }
  }
}

fn main() {
  is_slow = Env.args().any(arg => arg == "--slow")
  tasks.each_index(servers.size, index => {
    (open_files, capacity) = servers[index]
    port = net.Port.of(Int(free_port()) + index) else panic("PORT is too high")
    folder = "proofs-{open_files}"
    with_server(port, folder, open_files: open_files, () => {
      fill_server(port, folder, capacity, is_slow)
    })
  })
}
