// Reminders and timeouts, and how stations get over pauses and lost datagrams.
import server/scenarios { checkpoint, read_file, read_file_bytes, udp_connect_to, wait }
import ./helpers/curl { Burst, RetrySeconds, Seconds }
import ./helpers/shop { draft_count, with_server }
import ./helpers/stations {
  ack, ask, begin, block, error_code, full, is_accepted_within, receive, send, send_after_reminders,
  upload, write_request,
}

with scenarios

test "a silent station is reminded after 2 seconds and 16, and its upload is dropped after 90" {
  with_server(() => {
    _ = begin("ann", "sign.svg")
    expect receive("ann", 3s) == ack(0)
    expect send("ann", block(1, full("a"))) == ack(1)

    since = checkpoint()
    for due in [2000, 16_000] {
      expect receive("ann", 20s) == ack(1) and (checkpoint().at - since.at - due).abs() <= 500
    }

    expect error_code(receive("ann", 100s)) == 0
    expect 89_500 <= checkpoint().at - since.at <= 90_500
    expect draft_count() == 0
    expect upload("ann", "sign.svg", "OPEN")
  })
}

test "each repeat is acknowledged, and takes the place of a reminder" {
  repeats = each(1, 2, 10)
  with_server(() => {
    _ = begin("ann", "sign.svg")
    for _ in 0..=repeats { expect send("ann", block(1, full("a"))) == ack(1) }
    if repeats == 1 {
      expect receive("ann", 15s).is_empty() and receive("ann", 2s) == ack(1)
    }

    expect receive("ann", 60s).is_empty() and send("ann", block(1, full("a"))) == ack(1)
  })
}

test "a repeated request gets one answer, even after the reminders have stopped" {
  with_server(() => {
    _ = begin("ann", "sign.svg")
    for _ in 0..2 { expect receive("ann", 15s) == ack(0) }
    expect receive("ann", 10s).is_empty() and ask("ann", write_request("sign.svg")).is_empty()
    expect is_accepted_within("ann", 2s) and receive("ann", 10s).is_empty()
    expect send("ann", block(1, "OPEN")) == ack(1)
  })
}

test "repeats and strangers don't keep an upload alive" {
  with_server(() => {
    udp_connect_to("bo", begin("ann", "sign.svg"))
    for _ in 0..91 {
      _ = send("ann", block(1, full("a")))
      _ = send("bo", block(2, full("b")))
      wait(1s)
    }

    expect draft_count() == 0
  })
}

test "a slow station has 90 seconds for each block" {
  with_server(() => {
    _ = begin("ann", "sign.svg")
    for stored, body in [full("a"), full("b"), "c"] {
      for _ in 0..2 { expect receive("ann", 15s) == ack(u16(stored)) }
      expect receive("ann", 73s).is_empty()
      expect send("ann", block(u16(stored + 1), body)) == ack(u16(stored + 1))
    }

    expect read_file("proofs/sign.svg") == "{full("a")}{full("b")}c"
  })
}

test "curl is told that its proof arrived, though the final acknowledgment was lost" {
  with_server(() => {
    expect upload("ann", "sign.svg", "OPEN")
    wait(1s * curl.retry_seconds)
    expect send("ann", block(1, "OPEN")) == ack(1)
  })
}

type Loss = nothing | block | acknowledgment

// Like curl, the station sends a block again after a silence or an earlier block's acknowledgment.
test "whichever blocks or acknowledgments are lost once, a station is told that its proof arrived" (
  losses: [Loss; 3],
  retry: RetrySeconds,
) {
  with_server(() => {
    _ = begin("ann", "sign.svg")
    for index, body in [full("a"), full("b"), "c"] {
      number = u16(index + 1)
      if losses[index] != :block { _ = send("ann", block(number, body)) }
      if losses[index] != :nothing and receive("ann", 1s * retry) != ack(number) {
        expect send_after_reminders("ann", block(number, body), stored: number - 1) == ack(number)
      }
    }

    expect read_file("proofs/sign.svg") == "{full("a")}{full("b")}c"
  })
}

test "ten lost datagrams cost curl under 30 seconds" {
  with_server(() => {
    bursts = [Burst { pause: 0s, size: 511_900 }]
    since = checkpoint()
    expect curl.upload("sign.pdf", bursts, lost: List.filled_by(10, i => 101 * (i + 1)))
    expect checkpoint().at - since.at < 30_000
    expect read_file_bytes("proofs/sign.pdf") == curl.piped_bytes(bursts)
  })
}

test "curl's proof lands, though a block and both reminders are lost" {
  with_server(() => {
    bursts = [Burst { pause: 0s, size: 1000 }]
    expect curl.upload("sign.pdf", bursts, lost: [3, 4, 5])
    expect read_file_bytes("proofs/sign.pdf") == curl.piped_bytes(bursts)
  })
}

// What `(for i in $(seq count); do head -c 4096 /dev/zero; sleep pause; done; …)` writes.
fn slow_export(count: Size, pause: Duration, last_size: Size) -> List<Burst> {
  List.filled_by(count + 1, i => {
    Burst { pause: if i == 0 { 0s } else { pause }, size: if i < count { 4096 } else { last_size } }
  })
}

test "curl's proof lands, though the export that's piped in pauses" {
  (bursts, options, size) = each<(List<Burst>, curl.Options, Int)>(
    (slow_export(1, 15s, last_size: 4096), :max_time_30, 8192),
    (slow_export(60, 3s, last_size: 4), :usual, 245_764),
    (slow_export(5, 25s, last_size: 4), :usual, 20_484),
  )
  with_server(() => {
    expect curl.upload("sign.pdf", bursts, options)
    expect read_file_bytes("proofs/sign.pdf") is some(proof)
      and proof.size == size
      and proof == curl.piped_bytes(bursts)
  })
}

test "curl's proof lands after two pauses that each make it repeat its block" {
  with_server(() => {
    bursts = [Burst { pause: 7s, size: 1024 }, Burst { pause: 6300ms, size: 1024 }]
    expect curl.upload("sign.pdf", bursts, :max_time_15)
    expect read_file_bytes("proofs/sign.pdf") == curl.piped_bytes(bursts)
  })
}

// An upload of 16 full blocks has more datagrams than this before its final block.
type Place = Int where 1 <= it <= 34

test "however curl's export pauses, and whichever two datagrams are lost, its proof lands" (
  pauses: [Seconds; 8],
  lost: [Place; 2],
) {
  bursts = pauses.map(pause => Burst { pause: 1s * pause, size: 1024 })
  with_server(() => {
    expect curl.upload("sign.pdf", bursts, lost: lost)
    expect read_file_bytes("proofs/sign.pdf") == curl.piped_bytes(bursts)
  })
}

// Each share is of the time that's left.
type Tenths = Int where 0 <= it <= 9

test "pauses that fit into curl's --max-time don't cost it its proof" (
  shares: [Tenths; 4],
  is_hurried: Bool,
) {
  options: curl.Options = if is_hurried { :max_time_15 } else { :max_time_30 }
  var left = options.max_time - 1s, bursts = List<Burst>()
  for share in shares {
    pause = left * share / 10
    bursts.push(Burst { pause, size: 1024 })
    left -= pause
  }

  with_server(() => {
    expect curl.upload("sign.pdf", bursts, options)
    expect read_file_bytes("proofs/sign.pdf") == curl.piped_bytes(bursts)
  })
}
