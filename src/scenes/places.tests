// A full server, and the line for its places.
import io
import io
import net
import tasks
import server/scenarios { read_file, udp_connect_to, wait }
import ./helpers/curl { RetrySeconds, Seconds }
import ./helpers/shop { draft_count, files_for_three, folder_holds, with_server }
import ./helpers/stations {
  QuickStation, ack, ask, begin, block, error, error_code, full, is_accepted_within, receive, send,
  send_after_reminders, upload, write_request,
}

with scenarios

test "an address may have 128 uploads at once, and finished ones don't count" {
  with_server(() => {
    _ = tasks.map_index(128, i => begin("station-{i}", "{i}.svg"))
    expect error_code(ask("ann", write_request("sign.svg"))) == 0
    expect send("station-0", block(1, "OPEN")) == ack(1)
    expect upload("ann", "sign.svg", "OPEN")
  })
}

test "a full server has requests wait, and serves them in order as uploads end" {
  with_server(open_files: files_for_three, () => {
    for station in ["ann", "bo", "cy"] { _ = begin(station, "{station}.svg") }
    for station in ["di", "ed"] {
      expect ask(station, write_request("{station}.svg")).is_empty()
    }

    expect draft_count() == 3

    expect send("ann", error(0)).is_empty()
    expect is_accepted_within("di", 100ms) and not is_accepted_within("ed", 100ms)
    expect send("bo", error(0)).is_empty()
    expect is_accepted_within("ed", 100ms)

    for station in ["cy", "di", "ed"] {
      expect send(station, block(1, station)) == ack(1)
      expect read_file("proofs/{station}.svg") == station
    }
  })
}

test "a place comes free 90 seconds after a proof or a silence, and a slow upload goes on" {
  with_server(open_files: files_for_three, () => {
    expect upload("finished", "finished.svg", "OPEN")
    for station in ["abandoned", "slow"] { _ = begin(station, "{station}.svg") }
    for station in ["di", "ed"] {
      expect ask(station, write_request("{station}.svg")).is_empty()
    }

    expect not is_accepted_within("di", 88s)
    expect send("finished", block(1, "OPEN")) == ack(1)
    expect send_after_reminders("slow", block(1, full("a")), stored: 0) == ack(1)

    for station in ["di", "ed"] {
      expect is_accepted_within(station, 2s) and send(station, block(1, station)) == ack(1)
    }

    expect send_after_reminders("slow", block(2, "b"), stored: 1) == ack(2)
    expect read_file("proofs/slow.svg") == "{full("a")}b" and draft_count() == 0
    expect io.list_names("proofs") == [".incoming", "di.svg", "ed.svg", "finished.svg", "slow.svg"]
  })
}

test "a full server refuses a bad name at once, and a taken one when its turn comes" {
  with_server(open_files: files_for_three, () => {
    io.save("proofs/taken.svg", "OPEN")
    older = io.stat("proofs/taken.svg")
    for station in ["ann", "bo", "cy"] { _ = begin(station, "{station}.svg") }
    expect ask("di", write_request("taken.svg")).is_empty()
    expect error_code(ask("ed", write_request(".a"))) == 2
    expect ask("flo", write_request("new.svg")).is_empty() and receive("di", 100ms).is_empty()

    expect send("ann", error(0)).is_empty()
    expect error_code(receive("di", 100ms)) == 6 and is_accepted_within("flo", 100ms)
    expect io.stat("proofs/taken.svg") == older and read_file("proofs/taken.svg") == "OPEN"
  })
}

test "a request that was repeated while it waited starts one upload, and doesn't spoil it" {
  with_server(open_files: files_for_three, () => {
    for station in ["ann", "bo", "cy"] { _ = begin(station, "{station}.svg") }
    for _ in 0..3 { expect ask("di", write_request("di.svg")).is_empty() }
    expect send("ann", error(0)).is_empty() and is_accepted_within("di", 100ms)
    expect send("di", block(1, full("a"))) == ack(1)

    // The repeats don't take the next place that comes free.
    expect send("bo", error(0)).is_empty() and draft_count() == 2
    expect upload("ed", "ed.svg", "OPEN")
    expect send("di", block(2, "b")) == ack(2)
    expect read_file("proofs/di.svg") == "{full("a")}b"
  })
}

test "a full server ends a port's upload as soon as it asks for another name, and frees its place" {
  with_server(open_files: files_for_three, () => {
    for station in ["ann", "bo", "cy"] { _ = begin(station, "{station}.svg") }
    expect error_code(ask("ann", write_request("dentist.svg"))) == 0 and draft_count() == 2

    expect send("bo", error(0)).is_empty() and draft_count() == 1
    expect upload("ann", "dentist.svg", "DENTIST") and upload("di", "di.svg", "OPEN")
  })
}

test "at a full server, a request for another name ends its port's wait or upload at once" {
  with_server(open_files: 64, () => {
    for i in 0..13 { expect upload("other-{i}", "{i}.svg", "x") }
    port = begin("ann", "old.svg")

    expect ask("bo", write_request("a.svg")).is_empty()
    refusal = ask("bo", write_request("b.svg"))
    expect error_code(refusal) == 0 and refusal.contains("send the proof again")

    expect error_code(ask("ann", write_request("new.svg"))) == 0
    udp_connect_to("ann", port)
    expect send("ann", block(1, "NEW")).is_empty()

    expect receive("ann", 100s).is_empty() and receive("bo", 1s).is_empty()
    expect folder_holds(List.filled_by(13, i => ("{i}.svg", Text("x"))))
  })
}

test "a flood of requests is turned away once the line is full, and harms no upload" {
  with_server(open_files: files_for_three, () => {
    for station in ["ann", "bo", "cy"] { _ = begin(station, "{station}.svg") }
    addresses: [Host; 8] = [
      "127.0.1.1", "127.0.1.2", "127.0.1.3", "127.0.1.4", "127.0.1.5", "127.0.1.6", "127.0.1.7",
      "127.0.1.8",
    ]
    flood = List.filled_by(1024, i => QuickStation(addresses[i % 8], 0))
    for i, station in flood {
      station.request("{i}.svg")
      if i % 64 == 63 { wait(10ms) }
    }

    refusal = ask("di", write_request("di.svg"))
    expect error_code(refusal) == 0 and refusal.contains("busy")
    expect error_code(ask("ann", write_request("dentist.svg"))) == 0
    expect flood[0].receive(1ms)?.0 == ack(0) and flood[1023].receive(1ms) is none

    for station in ["bo", "cy"] {
      expect send(station, block(1, station)) == ack(1)
      expect read_file("proofs/{station}.svg") == station
    }
  })
}

test "a station that keeps its port and waits for a place has each proof under its own name" {
  with_server(revisions: each(false, true), open_files: 64, () => {
    var files = List<(Text, Text)>()
    for i in 0..14 {
      expect upload("other-{i}", "other{i}.svg", "x")
      files.push(("other{i}.svg", "x"))
      wait(3s)
    }

    // The first place comes free about ten seconds after this.
    wait(35s)
    for stem in ["a", "b", "c", "d", "e"] {
      station = QuickStation("127.0.0.1", 7001)
      expect station.wait_and_upload("{stem}.svg", "drawing {stem}", retry: 6s)
      files.push(("{stem}.svg", "drawing {stem}"))
    }

    expect folder_holds(files)
  })
}

// When a station starts, and how often it repeats a request that gets no answer.
data Habits { delay: Seconds, retry: RetrySeconds }

test "however stations wait for places and repeat their requests, each proof has its own name" (
  gaps: [Seconds; 3],
  habits: [Habits; 2],
  keeps_revisions: Bool,
) {
  with_server(revisions: keeps_revisions, open_files: files_for_three, () => {
    var files = List<(Text, Text)>()
    for i, gap in gaps {
      expect upload("other-{i}", "other{i}.svg", "x")
      files.push(("other{i}.svg", "x"))
      wait(1s * gap)
    }

    sent = tasks.map_index(2, i => {
      wait(1s * habits[i].delay)
      station = QuickStation("127.0.0.1", if i == 0 { 7001 } else { 7002 })
      ["a", "b", "c"].map(stem => {
        (name, contents) = ("{stem}{i}.svg", "drawing {stem}{i}")
        expect station.wait_and_upload(name, contents, retry: 1s * habits[i].retry)
        (name, contents)
      })
    })

    expect folder_holds(files + sent[0] + sent[1])
  })
}

type Caller = ann | bo | cy | di
type Choice = first | second
type Call = asks(Caller, Choice) | gives_up(Caller)

// Two places are taken throughout, so the callers share one. There are too few calls for a reminder
// to fall due among them.
test "whatever ports ask of a full server, each has one place in line, and they're served in order" (
  calls: [Call; 12],
) {
  with_server(open_files: files_for_three, () => {
    for station in ["ed", "flo"] { _ = begin(station, "{station}.svg") }
    stations = [5000, 5001, 5002, 5003].map(port => {
      QuickStation("127.0.0.1", net.Port.of(port) else panic("it's in range"))
    })

    // Whoever is first in line has the place, and `accepted` is the port of that upload.
    var line = List<(Caller, Text)>(), accepted: net.Peer? = none
    for call in calls {
      served = line.first()?.0
      var refused: Caller? = none
      match call {
        :asks(caller, choice) => {
          name = "{caller}-{choice}.svg"
          stations[Int(caller)].request(name)
          if line.find_where(entry => entry.0 == caller) is some(at) {
            if line[at].1 != name { refused = line.remove(at).0 }
          } else {
            line.push((caller, name))
          }
        }
        :gives_up(caller) => if caller == served and accepted is some(port) {
          stations[Int(caller)].send(port, error(0))
          _ = line.remove(0)
        }
      }

      wait(50ms)
      for caller in Caller.all {
        station = stations[Int(caller)]
        if caller == refused {
          expect station.receive(1ms) is some((reply, _)) and error_code(reply) == 0
        } else if caller == line.first()?.0 and caller != served {
          answer = station.receive(1ms)
          expect answer?.0 == ack(0)
          accepted = answer?.1
        }

        expect station.receive(1ms) is none
      }
    }

    var files: List<(Text, Text)> = [("ed.svg", "ed"), ("flo.svg", "flo")]
    if line.first() is some((caller, name)) and accepted is some(port) {
      expect stations[Int(caller)].deliver(port, 1, name)
      files.push((name, name))
    }

    for station in ["ed", "flo"] { expect send(station, block(1, station)) == ack(1) }
    expect folder_holds(files)
  })
}
