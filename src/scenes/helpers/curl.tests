// Plays curl 7.88 in a scene, as it uploads from a pipe over a network that may lose datagrams.
//
// curl sends its block again after a silence, and for each acknowledgment of an earlier block. It
// gives up if that happens too often for one block. While it waits for the pipe, it reads nothing.
import net
import server/scenarios { wait }
import ./stations { QuickStation, ack, block, error_code }

// With no --max-time, curl waits this long before it sends a block again.
pub const retry_seconds = 73

// How long a generated station waits before it repeats itself, and how long it pauses.
pub type RetrySeconds = Int where 1 <= it <= retry_seconds
pub type Seconds = Int where 0 <= it <= 30

// Its limits follow from --max-time.
pub table Options | max_time: Duration | max_retries: Int | retry: Duration {
  usual           | forever            | 50               | 1s * retry_seconds
  max_time_30     | 30s                | 6                | 6s
  max_time_15     | 15s                | 3                | 6s
}

// What's piped in: a pause, and then this many bytes.
pub data Burst { pause: Duration, size: Size }

pub fn piped_bytes(bursts: [Burst]) -> List<u8> {
  List.filled_by(bursts.sum(burst => burst.size), at => u8(at % 251))
}

// `lost` has the places of the datagrams that are lost, counting both directions from 1.
type Line { station: QuickStation, lost: List<Int>, count: Int = 0 }

fn Line.gets_through(edit self) -> Bool {
  @count += 1
  not @lost.has(@count)
}

fn Line.send(edit self, to: net.Peer, bytes: [u8]) {
  if @gets_through() { @station.send(to, bytes) }
}

fn Line.receive(edit self, deadline: MonotonicTime) -> (List<u8>, net.Peer)? {
  while Clock.monotonic() < deadline {
    received = try @station.receive(deadline - Clock.monotonic())
    if @gets_through() { return received }
  }

  none
}

// How long curl waits for the pipe before it has this block.
fn pause_before(number: u16, bursts: [Burst]) -> Duration {
  var at = 0, total = 0s
  for burst in bursts {
    if at / 512 == number - 1 { total += burst.pause }
    at += burst.size
  }

  total
}

// Returns whether curl would exit with 0.
pub fn upload(name: Str, bursts: [Burst], options: Options = :usual, lost: [Int] = []) -> Bool {
  started = Clock.monotonic()
  var line = Line { station: QuickStation("127.0.0.1", 0), lost: copy lost }
  server = try_request(edit line, name) else return false
  contents = piped_bytes(bursts)
  for index in 0..=contents.size / 512 {
    number = u16(index + 1)
    var deadline = Clock.monotonic() + options.retry
    pause = pause_before(number, bursts)
    if pause > 0s { wait(pause) }

    var retries = 0
    loop {
      line.send(server, block(number, contents[index * 512..].first_items(512)))
      match line.receive(deadline) {
        some((reply, _)) => {
          if reply == ack(number) { break }
          if error_code(reply) is not none { return false }
        }
        none => deadline = Clock.monotonic() + options.retry
      }

      retries += 1
      if retries > options.max_retries { return false }
    }
  }

  Clock.monotonic() - started < options.max_time
}

// Returns the upload's port. Whatever its options, curl repeats a request every few seconds.
fn try_request(edit line: Line, name: Str) -> net.Peer? {
  for _ in 0..50 {
    if line.gets_through() { line.station.request(name) }
    (reply, server) = line.receive(Clock.monotonic() + 7s) else continue
    return if reply == ack(0) { server } else { none }
  }

  none
}
