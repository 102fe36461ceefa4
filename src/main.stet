// proof-drop --listen HOST:PORT --folder FOLDER
//
// A TFTP server that receives a sign shop's proof drawings.

import cli
import io
import net
import serving
import sockets
import tasks
import ./folder
import ./requests

// Receives proof drawings over TFTP.
data Options is cli.Cli {
  listen: net.Address,  // where stations send their requests
  folder: cli.File,     // where proofs appear
}

// The exit code is 0 after SIGTERM, 2 for a bad option, and 1 for any other failure.
fn main() -> u8 {
  Options { listen: address, folder: root } = cli.read<Options>("proof-drop")
  (proofs, _lock) = folder.open(root.path())
  _serving = serving.begin()
  socket = net.listen_udp(address.host, address.port)
  bound = Datagrams.local_address(socket) else panic("a socket that listens has an address")
  Console.line("listening on {bound}")

  was_told_to_stop = tasks.cancel_when(
    () => {
      requests.serve(socket.id(), address.host, proofs)
      tasks.is_canceled()
    },
    () => { _ = Signal.wait_for_term() },
  )
  if was_told_to_stop { 0 } else { io.report(1, "proof-drop: the socket failed") }
}
