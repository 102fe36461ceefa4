// New, repeated and stray blocks, and the other packets that reach an upload's port.
import io
import server/scenarios {
  checkpoint, read_file, read_file_bytes, remove_file, udp_connect_to, wait,
}
import ./helpers/shop { draft_count, folder_holds, with_server }
import ./helpers/stations {
  Length, QuickStation, ack, ask, begin, block, error, error_code, full, send, upload,
}

with scenarios

test "a proof arrives unchanged, whatever the size of its final block" {
  with_server(() => {
    for size in [0, 1, 511, 512, 513, 1024, 1500] {
      contents = List.filled_by(size, at => u8(at % 251))
      expect upload("ann", "{size}.svg", contents)
      expect read_file_bytes("proofs/{size}.svg") == contents
    }
  })
}

test "a proof appears only with its final block" {
  with_server(() => {
    expect begin("ann", "sign.svg") != 8090
    expect send("ann", block(1, full("a"))) == ack(1)
    expect io.list_names("proofs") == [".incoming"] and draft_count() == 1
    expect send("ann", block(2, "")) == ack(2)
    expect read_file("proofs/sign.svg") == full("a") and draft_count() == 0
  })
}

test "a repeat is acknowledged again and not written, and a stray number is ignored" {
  with_server(() => {
    _ = begin("ann", "sign.svg")
    expect send("ann", block(0, "x")).is_empty()
    expect send("ann", block(1, full("a"))) == ack(1)
    expect send("ann", block(1, full("a"))) == ack(1)
    expect send("ann", block(3, "x")).is_empty()
    expect send("ann", block(2, full("b"))) == ack(2)
    expect send("ann", block(1, "x")) == ack(1)
    expect send("ann", block(3, "c")) == ack(3)
    expect read_file("proofs/sign.svg") == "{full("a")}{full("b")}c"
  })
}

test "a repeated final block is acknowledged again, and changes nothing" {
  with_server(() => {
    expect upload("ann", "sign.svg", "{full("a")}b")
    expect send("ann", block(2, "b")) == ack(2)
    expect send("ann", block(3, "c")).is_empty()
    expect send("ann", "noise").is_empty()

    wait(85s)
    expect send("ann", block(2, "x")) == ack(2)
    expect read_file("proofs/sign.svg") == "{full("a")}b"

    // A proof that was taken away for review doesn't come back.
    remove_file("proofs/sign.svg")
    expect send("ann", block(2, "b")) == ack(2)
    expect read_file("proofs/sign.svg") is none

    wait(5s)
    expect send("ann", block(2, "b")).is_empty()
  })
}

test "a station's error or broken packet ends its upload, and leaves nothing" {
  (ending, code) =
    each<(List<u8>, u16?)>((error(0), none), (block(2, "x".repeat(513)), 4), (ack(1), 4))
  with_server(() => {
    _ = begin("ann", "sign.svg")
    expect send("ann", block(1, full("a"))) == ack(1)
    expect error_code(send("ann", ending)) == code
    expect send("ann", block(2, "")).is_empty()
    expect draft_count() == 0
  })
}

test "a stranger can't add to an upload, or end it" {
  with_server(() => {
    udp_connect_to("bo", begin("ann", "sign.svg"))
    expect error_code(send("bo", block(1, "CLOSED"))) == 5
    expect send("bo", error(0)).is_empty()
    expect send("ann", block(1, "OPEN")) == ack(1)
    expect read_file("proofs/sign.svg") == "OPEN"
  })
}

test "once a proof has arrived, neither its station's error nor a stranger changes anything" {
  with_server(() => {
    since = checkpoint()
    ann = QuickStation("127.0.0.1", 5000)
    port = ann.begin("a.svg")
    expect ann.deliver(port, 1, "A")
    ann.send(port, error(0))
    expect ann.receive() is none

    bo = QuickStation("127.0.0.1", 5001)
    bo.send(port, block(1, "B"))
    expect bo.receive() is some((reply, _)) and error_code(reply) == 5

    expect ann.deliver(port, 1, "A") and folder_holds([("a.svg", "A")])
    expect since.log_lines() == ["received a.svg from 127.0.0.1:5000"]
  })
}

// Random bytes would seldom begin with an opcode.
type Opcode = u8 where it <= 6

test "whatever a stranger sends to either port, an upload goes on" (
  noise: [(Opcode, List<u8>); 4],
) {
  with_server(() => {
    port = begin("ann", "sign.svg")
    expect send("ann", block(1, full("a"))) == ack(1)
    for (opcode, rest) in noise {
      datagram = concat([[0, opcode], rest])
      udp_connect_to("bo", port)
      reply = send("bo", datagram)
      expect if 1 <= opcode <= 4 { error_code(reply) == 5 } else { reply.is_empty() }
      _ = ask("cy", datagram)
    }

    expect send("ann", block(2, "b")) == ack(2)
    expect read_file("proofs/sign.svg") == "{full("a")}b"

    wait(91s)
    expect io.list_names("proofs") == [".incoming", "sign.svg"] and draft_count() == 0
  })
}

// A block's number is given by its distance from the next one that the upload needs.
type Distance = Int where -2 <= it <= 1
type Step = in_order(Length) | from_station(Distance, Length) | from_stranger(Length)

// There are too few steps for a reminder to fall due among them.
test "any mix of new, repeated and stray blocks goes as the spec says" (steps: [Step; 12]) {
  with_server(() => {
    udp_connect_to("stranger", begin("ann", "sign.svg"))
    var stored = List<List<u8>>()
    for index, step in steps {
      (sender, distance, length) = match step {
        :in_order(length) => ("ann", 0, length)
        :from_station(distance, length) => ("ann", Int(distance), length)
        :from_stranger(length) => ("stranger", 0, length)
      }

      number = u16.wrap(stored.size + 1 + distance)
      body = List.filled(length.size, u8(index))
      reply = send(sender, block(number, body))
      if sender == "stranger" {
        expect error_code(reply) == 5
      } else if distance == 0 and stored.all(earlier => earlier.size == 512) {
        stored.push(body)
        expect reply == ack(number)
      } else if 1 <= number <= stored.size {
        expect reply == ack(number)
      } else {
        expect reply.is_empty()
      }

      proof = read_file_bytes("proofs/sign.svg")
      has_ended = stored.any(earlier => earlier.size < 512)
      expect if has_ended {
        proof == stored.flat_map(earlier => copy earlier)
      } else {
        proof is none
      }
    }
  })
}
