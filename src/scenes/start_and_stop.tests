// How the server starts and stops.
import io
import tasks
import server/scenarios { checkpoint, read_file, run_command, send_sigterm, set_disk_fault, wait }
import ./helpers/shop {
  door, draft_count, files_for_three, folder_holds, hold_up, stops_at_once, with_server,
  without_server,
}
import ./helpers/stations {
  QuickStation, ack, ask, begin, block, error_code, full, receive, send, send_drawing, upload,
  write_request,
}

with scenarios

test "an unknown or a missing option stops the start with 2, before the folder is created" {
  arguments = each("--listen 127.0.0.1:8090 --folder proofs --bogus", "--listen 127.0.0.1:8090")
  without_server(() => {
    expect run_command(arguments).exit_code == 2 and not io.exists("proofs")
  })
}

test "a file in place of the folder stops the start with 1" {
  without_server(() => {
    io.save("proofs", "OPEN")
    ended = run_command("--listen 127.0.0.1:8090 --folder proofs")
    expect ended.exit_code == 1 and ended.stderr.contains("isn't a folder")
    expect read_file("proofs") == "OPEN"
  })
}

test "SIGTERM stops the server at once, and it tells the stations whose uploads are dropped" {
  with_server(() => {
    expect upload("bo", "done.svg", "OPEN")
    _ = begin("ann", "sign.svg")
    expect send("ann", block(1, full("a"))) == ack(1)

    expect stops_at_once()
    expect error_code(receive("ann", 1s)) == 0 and receive("bo", 1s).is_empty()
    expect draft_count() == 0 and read_file("proofs/done.svg") == "OPEN"
  })
}

test "SIGTERM stops a full server at once" {
  with_server(open_files: files_for_three, () => {
    for station in ["ann", "bo", "cy"] { _ = begin(station, "{station}.svg") }
    expect ask("di", write_request("di.svg")).is_empty()

    expect stops_at_once()
    for station in ["ann", "bo", "cy"] { expect error_code(receive(station, 1s)) == 0 }
    expect receive("di", 1s).is_empty() and draft_count() == 0
  })
}

test "if the listening socket fails, uploads are dropped as at a shutdown, and the exit code is 1" {
  with_server(() => {
    _ = begin("ann", "sign.svg")
    since = checkpoint()

    // The server is waiting for a datagram, so it's the wait after that one that fails.
    Udp.receive.answer_next(:closed)
    QuickStation("127.0.0.1", 5000).request(".a")
    wait(100ms)
    expect since.exit_codes() == [1] and since.was_logged("the socket failed")

    refusal = receive("ann", 1s)
    expect error_code(refusal) == 0 and refusal.contains("shutting down") and folder_holds([])
  })
}

test "a station whose final block meets a shutdown is told truly whether its proof arrived" {
  delay = each(0ms, 50ms, 150ms, 250ms)
  with_server(() => {
    _ = begin("ann", "sign.svg")
    set_disk_fault(:slow(100ms), optional: true)
    (reply, _) = simulate(
      only: [],
      () => tasks.all(
        () => scenarios.write_bytes("ann", block(1, "OPEN"), 1s).bytes(),
        () => {
          wait(delay)
          send_sigterm()
        },
      ),
    )

    proof = read_file("proofs/sign.svg")
    expect if reply == ack(1) { proof == "OPEN" } else { error_code(reply) == 0 and proof is none }
    expect draft_count() == 0
  })
}

test "stations that wait for their turn at a shutdown are told truly whether their proofs arrived" {
  delay = each(0ms, 150ms, 250ms, 350ms, 450ms)
  with_server(revisions: true, () => {
    expect upload("bo", door(1), "OPEN")
    for i in 0..3 { _ = begin("{i}", door(1)) }
    set_disk_fault(:slow(100ms), optional: true)
    (replies, _) = tasks.all(
      () => tasks.map_index(3, i => scenarios.write_bytes("{i}", block(1, "{i}"), 2s).bytes()),
      () => {
        wait(delay)
        send_sigterm()
      },
    )

    stored = [1, 2, 3, 4].filter_map(number => read_file("proofs/{door(number)}"))
    for i, reply in replies {
      is_kept = stored.has("{i}")
      expect if reply == ack(1) { is_kept } else { error_code(reply) == 0 and not is_kept }
    }

    expect draft_count() == 0
  })
}

test "a shutdown doesn't wait for the latest revision's file, and its station is told" {
  with_server(revisions: true, () => {
    expect upload("ann", "lease.svg", "A")
    hold_up("lease.svg")
    expect send_drawing("ann", "lease.svg", "B").is_empty()

    expect stops_at_once()
    expect error_code(receive("ann", 1s)) == 0

    set_disk_fault(:ok)
    expect folder_holds([("lease.svg", "A")])
  })
}
