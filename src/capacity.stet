// How many uploads the server can hold at once.
import runtime
import unix

// An upload's socket, and either its draft or the folder that it's syncing.
const files_per_upload = 2

// For the standard streams, the runtime, the server's socket and its lock, and for the few that one
// upload at a time opens, between two waits or while it has the turn to add a revision.
const spare_files = 32

// As in the runtime's own pools, each task gets 64 KB out of half of the memory.
const memory_per_upload = 2 * 65_536

// For a system that doesn't report its limit.
const usual_open_files = 1024

pub fn of_this_process() -> Int {
  open_files = if Process.resource_limit(:files) is :ok(soft, _) { soft } else { usual_open_files }
  max_uploads(open_files, runtime.read(:memory_limit))
}

fn max_uploads(open_files: Int, memory: Int?) -> Int {
  // The server always takes an upload, and never so many that it runs out of files.
  claim result >= 1
  claim if open_files >= 36 { 2 * result + 32 + open_files / 16 <= open_files }

  // The runtime keeps the last sixteenth from a pool's tasks.
  by_files = (open_files - open_files / 16 - spare_files) / files_per_upload
  max(1, if memory is some(bytes) { min(by_files, bytes / memory_per_upload) } else { by_files })
}
