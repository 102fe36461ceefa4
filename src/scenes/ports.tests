// A port carries one upload at a time, and its request for another name ends that upload.
import io
import net
import server/scenarios { read_file, read_file_bytes, set_disk_fault, udp_connect_to, wait }
import ./helpers/shop { draft_count, folder_holds, with_server }
import ./helpers/stations {
  Length, QuickStation, ack, ask, begin, block, error, error_code, full, receive, send, try_begin,
  upload, write_request,
}

with scenarios

test "a repeated request doesn't start a second upload" {
  with_server(() => {
    port = begin("ann", "sign.svg")
    expect ask("ann", write_request("sign.svg")).is_empty()
    expect receive("ann", 2s) == ack(0) and draft_count() == 1

    udp_connect_to("ann", port)
    expect send("ann", block(1, full("a"))) == ack(1)
    expect ask("ann", write_request("sign.svg")).is_empty()

    udp_connect_to("ann", port)
    expect send("ann", block(2, "b")) == ack(2)
    expect read_file("proofs/sign.svg") == "{full("a")}b"
  })
}

test "a repeated request ends nothing, and nor does one from another port or address" {
  with_server(() => {
    ann = QuickStation("127.0.0.1", 5000)
    first = ann.begin("a.svg")
    expect ann.deliver(first, 1, full("a"))
    ann.request("a.svg")

    bo = QuickStation("127.0.0.1", 5001)
    cy = QuickStation("127.0.0.2", 5000)
    (second, third) = (bo.begin("b.svg"), cy.begin("c.svg"))
    expect ann.deliver(first, 2, "a") and bo.deliver(second, 1, "b") and cy.deliver(third, 1, "c")
    expect ann.receive() is none and bo.receive() is none and cy.receive() is none
    expect read_file("proofs/a.svg") == "{full("a")}a"
    expect read_file("proofs/b.svg") == "b" and read_file("proofs/c.svg") == "c"
  })
}

test "a download request or a broken write request doesn't end its port's upload" {
  with_server(() => {
    port = begin("ann", "a.svg")
    expect error_code(ask("ann", concat([[0, 1], "b.svg\0octet\0"]))) == 4
    expect error_code(ask("ann", concat([[0, 2], "b.svg\0octet"]))) == 4

    udp_connect_to("ann", port)
    expect send("ann", block(1, "A")) == ack(1) and folder_holds([("a.svg", "A")])
  })
}

test "a late copy of a request stores nothing, and its port goes by the name that was asked for" {
  with_server(revisions: true, () => {
    expect upload("ann", "a.svg", "A")
    expect ask("ann", write_request("a.svg")) == ack(0)
    expect upload("bo", "a.svg", "B")
    expect error_code(ask("ann", write_request("a-rev2.svg"))) == 0
    expect folder_holds([("a.svg", "A"), ("a-rev2.svg", "B")])
  })
}

test "a port's request for another name ends its upload, which stores and sends nothing more" {
  with_server(() => {
    port = begin("ann", "bakery.svg")
    refusal = ask("ann", write_request("dentist.svg"))
    expect error_code(refusal) == 0 and refusal.contains("send the proof again")

    udp_connect_to("ann", port)
    expect send("ann", block(1, "DENTIST")).is_empty() and receive("ann", 5s).is_empty()
    expect folder_holds([])
  })
}

test "a port's request for another name ends its upload, even if both are cleaned to the same" {
  (first, second) =
    each<(Text, Text)>(("a:b.svg", "a?b.svg"), ("a:b.svg", "a_b.svg"), ("a_b.svg", "a_b.svg "))
  with_server(revisions: each(false, true), () => {
    port = begin("ann", first)
    expect ask("ann", write_request(first)).is_empty() and draft_count() == 1
    expect error_code(ask("ann", write_request(second))) == 0

    udp_connect_to("ann", port)
    expect send("ann", block(1, "SECOND")).is_empty() and folder_holds([])
    expect upload("ann", second, "SECOND") and folder_holds([("a_b.svg", "SECOND")])
  })
}

test "a request with a bad name or mode is refused for that, and still ends its port's upload" {
  (request, code) = each<(List<u8>, u16)>(
    (write_request("../x"), 2),
    (write_request([0xff]), 2),
    (write_request("dentist.svg", mode: "netascii"), 4),
  )
  with_server(() => {
    port = begin("ann", "bakery.svg")
    expect error_code(ask("ann", request)) == code

    udp_connect_to("ann", port)
    expect send("ann", block(1, "DENTIST")).is_empty()
    expect folder_holds([])
  })
}

test "the request after one that ended an upload is served at once" {
  name = each("dentist.svg", "bakery.svg")
  with_server(() => {
    _ = begin("ann", "bakery.svg")
    expect send("ann", block(1, full("a"))) == ack(1)
    expect send("ann", block(2, full("b"))) == ack(2)
    expect error_code(ask("ann", write_request("dentist.svg"))) == 0

    expect upload("ann", name, "DENTIST")
    expect io.list_names("proofs") == [".incoming", name] and draft_count() == 0
    expect read_file("proofs/{name}") == "DENTIST"
  })
}

test "once a station is told to send again, no block gets into its old upload" {
  with_server(() => {
    ann = QuickStation("127.0.0.1", 5000)
    old_upload = ann.begin("bakery.svg")
    expect ann.deliver(old_upload, 1, full("a"))
    simulate(only: [], () => {
      // The server may handle these in any order.
      ann.send(old_upload, block(1, full("a")))
      ann.send(old_upload, block(2, full("b")))
      ann.request("dentist.svg")
      while ann.receive() is some((reply, sender)) and error_code(reply) != 0 {
        expect sender == old_upload
      }

      // An acknowledgment that was already on its way can arrive after the error.
      ann.send(old_upload, block(3, "DENTIST"))
      if ann.receive() is some((reply, _)) { expect reply == ack(1) or reply == ack(2) }
      expect ann.receive() is none
    })

    expect folder_holds([])
  })
}

test "an upload that's ended while it's being stored sends no second error" {
  is_name_taken = each(false, true)
  with_server(() => {
    ann = QuickStation("127.0.0.1", 5000)
    old_upload = ann.begin("bakery.svg")
    if is_name_taken { expect upload("bo", "bakery.svg", "OPEN") }
    set_disk_fault(:slow(100ms))
    ann.send(old_upload, block(1, "OPEN"))
    wait(50ms)
    ann.request("dentist.svg")

    var replies = List<List<u8>>()
    while ann.receive() is some((reply, _)) { replies.push(reply) }
    expect error_code(replies[0]) == 0
    expect replies[1..] == if is_name_taken { [] } else { [ack(1)] }
    expect read_file("proofs/bakery.svg") == "OPEN" and draft_count() == 0
  })
}

test "an upload that's ended while a new folder is being synced is never acknowledged" {
  with_server(() => {
    io.rename("proofs", "archive")
    io.make_folders("proofs")
    set_disk_fault(:slow(100ms))
    ann = QuickStation("127.0.0.1", 5000)
    ann.request("bakery.svg")
    wait(50ms)
    ann.request("dentist.svg")
    expect ann.receive() is some((reply, _)) and error_code(reply) == 0
    expect ann.receive() is none and draft_count() == 0
  })
}

test "a station may send proof after proof from one port, with no pause" {
  with_server(() => {
    ann = QuickStation("127.0.0.1", 5000)
    var uploads = List<net.Peer>()
    for i in 0..300 {
      uploads.push(ann.begin("{i}.svg"))
      expect ann.deliver(uploads[i], 1, full("a")) and ann.deliver(uploads[i], 2, i.zero_pad(88))
    }

    expect ann.deliver(uploads[0], 2, 0.zero_pad(88))
    for i in 0..300 {
      expect read_file("proofs/{i}.svg") == "{full("a")}{i.zero_pad(88)}"
    }
  })
}

test "a port is free as soon as its upload has ended, however the tasks take turns" {
  ending = each(block(1, "OPEN"), ack(1))
  with_server(() => {
    ann = QuickStation("127.0.0.1", 5000)
    simulate(only: [], () => {
      ann.send(ann.begin("bakery.svg"), ending)
      expect ann.receive() is not none
      expect ann.deliver(ann.begin("dentist.svg"), 1, "DENTIST")
    })
  })
}

test "a station that gives up with an error may ask for another name at once" {
  with_server(() => {
    ann = QuickStation("127.0.0.1", 5000)
    old_upload = ann.begin("bakery.svg")
    ann.send(old_upload, error(0))
    expect ann.deliver(ann.begin("dentist.svg"), 1, "DENTIST")
  })
}

table Name | file: Str {
  bakery   | "bakery.svg"
  dentist  | "dentist.svg"
  outside  | "../x"
}

type Mode = octet | also_octet | netascii

// Blocks go to the upload that was accepted last, even if that has ended.
type Move = asks(Name, Mode) | sends(Length) | neighbor_asks(Name)

data Accepted { name: Name, port: net.Port, blocks: u16 = 0, contents: List<u8> = [] }

// There are too few moves for a reminder to fall due among them.
test "whatever a port asks for and sends, a proof holds only what was sent for its name" (
  moves: [Move; 12],
) {
  with_server(() => {
    var latest = Accepted { name: :bakery, port: begin("ann", "bakery.svg") }, is_unfinished = true
    var proofs = Map<Name, List<u8>>()
    for index, move in moves {
      match move {
        :asks(name, mode) => {
          request = write_request(name.file, if mode == :netascii { "netascii" } else { "octet" })
          if mode == :netascii or name == :outside {
            expect error_code(ask("ann", request)) == if mode == :netascii { 4 } else { 2 }
          } else if is_unfinished {
            reply = ask("ann", request)
            expect if name == latest.name { reply.is_empty() } else { error_code(reply) == 0 }
          } else if proofs.has(name) {
            expect error_code(ask("ann", request)) == 6
          } else {
            latest = Accepted { name, port: begin("ann", name.file) }
            is_unfinished = true
          }

          if name != latest.name { is_unfinished = false }
        }
        :sends(length) => {
          body = List.filled(length.size, u8(index))
          udp_connect_to("ann", latest.port)
          reply = send("ann", block(latest.blocks + 1, body))
          if is_unfinished {
            latest.blocks += 1
            latest.contents.extend(body)
            expect reply == ack(latest.blocks)
            is_unfinished = body.size == 512
            if not is_unfinished { proofs[latest.name] = latest.contents }
          } else {
            expect reply.is_empty()
          }
        }
        :neighbor_asks(name) => {
          if try_begin("bo", name.file) is not none { expect send("bo", error(0)).is_empty() }
        }
      }

      expect draft_count() == if is_unfinished { 1 } else { 0 }
      for name in [Name.bakery, Name.dentist] {
        expect read_file_bytes("proofs/{name.file}") == proofs.get(name)
      }
    }
  })
}
