// Which names are refused, how they're cleaned, and who gets one that's contested.
import io
import tasks
import server/scenarios { checkpoint, read_file, wait }
import ./helpers/shop { draft_count, folder_holds, with_server }
import ./helpers/stations {
  QuickStation, ack, ask, begin, block, drawing, error_code, finish_together, send, upload,
  write_request,
}

with scenarios

test "a name that leads out of the folder is refused" {
  with_server(() => {
    for name in ["../sign.svg", "/etc/sign.svg", "old/sign.svg", "..", ""] {
      expect error_code(ask("ann", write_request(name))) == 2
    }
  })
}

test "a name gets error 2 if it isn't allowed, either as it was sent or once it's cleaned" {
  with_server(revisions: each(false, true), () => {
    for name in ["   ", "jobs/a?.svg", ".a?", "{"x".repeat(255)} ", " ..", " .a", " .incoming"] {
      expect error_code(ask("ann", write_request(name))) == 2 and folder_holds([])
    }
  })
}

test "a name that's refused is told why" {
  (name, reason) = each<(List<u8>, Text)>(
    (concat(["caf", [0xE9], ".svg"]), "must be UTF-8"),
    ("x".repeat(256).into_bytes(), "255 bytes"),
    (copy "a\tb.svg".bytes, "control character"),
    (copy "   ".bytes, "blank"),
    (copy "jobs/a.svg".bytes, "folder"),
    (copy ".a".bytes, "leading dot"),
  )
  with_server(() => {
    refusal = ask("ann", write_request(name))
    expect error_code(refusal) == 2 and refusal.contains(reason) and folder_holds([])
    expect refusal.contains("folder") == (reason == "folder")
    expect upload("ann", "café.svg", "OPEN") and folder_holds([("café.svg", "OPEN")])
  })
}

// Each piece that spoils a name wherever it stands has the words for what's wrong with it.
table OddPiece | text: Str    | reason: Str {
  nothing      | ""           | ""
  space        | " "          | ""
  dot          | "."          | ""
  letter       | "é"          | ""
  long_run     | ""           | ""
  not_utf8     | ""           | "UTF-8"
  slash        | "/"          | "folder"
  backslash    | "\\"         | "folder"
  tab          | "\t"         | "control character"
  next_line    | "\u{85}"     | "control character"
  separator    | "\u{2028}"   | "line or paragraph separator"
  direction    | "\u{202E}"   | "direction"
  private_use  | "\u{10FE80}" | "private-use"
}

fn OddPiece.bytes(self) -> List<u8> {
  match self {
    :long_run => List.filled(127, u8('x'))
    :not_utf8 => [0xE9]
    else => copy @text.bytes
  }
}

test "a name is refused just when something is wrong with it, and only for what is" (
  names: [[OddPiece; 4]; 8],
) {
  reasons = OddPiece.all.map(piece => piece.reason) + ["255 bytes", "blank", "leading dot"]
  with_server(() => {
    for i, pieces in names {
      name = pieces.flat_map(piece => piece.bytes())
      var faults = pieces.map(piece => piece.reason).filter(reason => reason != "")
      if name.size > 255 { faults.push("255 bytes") }
      if name.all(byte => byte == ' ') { faults.push("blank") }
      if name.trim_start_chars(" ").starts_with(".") { faults.push("leading dot") }

      reply = ask("station-{i}", write_request(name))
      given = reasons.filter(reason => reason != "" and reply.contains(reason))
      expect if faults.is_empty() { reply == ack(0) } else { error_code(reply) == 2 }
      expect given.is_empty() == faults.is_empty() and given.all(reason => faults.has(reason))
    }
  })
}

test "a proof lands under a name that Windows can open, and keeps one that it could already" {
  letters = "x".repeat(254)
  names: List<(Text, Text)> = [
    (`fascia 48"x24".pdf`, "fascia 48_x24_.pdf"),
    (`a<b>c:d"e|f?g*h.svg`, "a_b_c_d_e_f_g_h.svg"),
    ("???", "___"),
    ("  van.pdf . .", "van.pdf"),
    ("{letters}?", "{letters}_"),
    ("door .svg", "door .svg"),
    ("CON", "CON"),
    ("Café.svg", "Café.svg"),
    ("sign\u{A0}", "sign\u{A0}"),
  ]
  with_server(revisions: each(false, true), () => {
    var files = List<(Text, Text)>()
    for i, (sent, stored) in names {
      expect upload("ann", sent, drawing(i))
      files.push((stored, drawing(i)))
      expect folder_holds(files)
    }
  })
}

test "an older file keeps a name that Windows can't open, and doesn't count as the cleaned one" {
  (sent, stored) = each<(Text, Text)>(("a:b.svg", "a_b.svg"), ("a.", "a"), (" a ", "a"))
  with_server(revisions: each(false, true), () => {
    io.save("proofs/{sent}", "A")
    older = io.stat("proofs/{sent}")
    wait(5s)
    expect upload("ann", sent, "A") and folder_holds([(sent, "A"), (stored, "A")])
    expect io.stat("proofs/{sent}") == older
  })
}

test "corrections and resends go by the cleaned name" {
  with_server(revisions: true, () => {
    since = checkpoint()
    ann = QuickStation("127.0.0.1", 5000)
    for contents in ["A", "B", "B"] { expect ann.deliver(ann.begin("a:b.svg"), 1, contents) }

    expect folder_holds([("a_b.svg", "A"), ("a_b-rev2.svg", "B")])
    expect since.log_lines() == [
      "received a:b.svg from 127.0.0.1:5000 as a_b.svg",
      "received a:b.svg from 127.0.0.1:5000 as a_b-rev2.svg",
      "received a:b.svg from 127.0.0.1:5000, same as a_b-rev2.svg",
    ]
  })
}

test "the mark and the ending are read from the cleaned name" {
  with_server(revisions: true, () => {
    expect upload("ann", "sign-rev5.svg. ", "A") and upload("ann", "sign.svg.", "B")
    files: List<(Text, Text)> = [("sign-rev5.svg", "A"), ("sign-rev6.svg", "B")]
    expect folder_holds(files)

    expect upload("ann", "sign.", "C") and upload("ann", "sign.", "D")
    expect folder_holds([("sign", "C"), ("sign-rev2", "D")] + files)
  })
}

table NamePiece | text: Str {
  nothing       | ""
  space         | " "
  dot           | "."
  colon         | ":"
  letter        | "a"
  mark          | "-rev2"
}

test "whatever name is sent twice, both drawings are kept under names that Windows can open" (
  pieces: [NamePiece; 5],
) {
  sent = pieces.map(piece => piece.text).join("")
  with_server(revisions: true, () => {
    if sent.trim_start().first_bytes(1) is "" | "." {
      expect error_code(ask("ann", write_request(sent))) == 2 and folder_holds([])
      return
    }

    expect upload("ann", sent, "A") and upload("ann", sent, "B")
    names = io.list_names("proofs").filter(name => name != ".incoming")
    expect names.filter_map(name => read_file("proofs/{name}")).sorted() == ["A", "B"]
    for name in names {
      expect not name.has(':') and name == name.trim() and not name.ends_with(".")
    }
  })
}

test "a name that's taken is refused, even if that happens during the upload" {
  with_server(() => {
    _ = begin("bo", "sign.svg")
    expect upload("ann", "sign.svg", "OPEN")
    expect error_code(send("bo", block(1, "CLOSED"))) == 6
    expect error_code(ask("cy", write_request("sign.svg"))) == 6
    expect read_file("proofs/sign.svg") == "OPEN" and draft_count() == 0
  })
}

test "it's the cleaned name that's taken, and the log gives the one that was sent" {
  with_server(() => {
    since = checkpoint()
    ann = QuickStation("127.0.0.1", 5000)
    expect ann.deliver(ann.begin("a:b.svg"), 1, "A")
    for name in ["a:b.svg", "a_b.svg"] {
      ann.request(name)
      expect ann.receive() is some((reply, _)) and error_code(reply) == 6
    }

    expect folder_holds([("a_b.svg", "A")])
    expect since.log_lines() == [
      "received a:b.svg from 127.0.0.1:5000 as a_b.svg",
      `dropped a:b.svg from 127.0.0.1:5000: "a proof with that name already exists"`,
      `dropped a_b.svg from 127.0.0.1:5000: "a proof with that name already exists"`,
    ]
  })
}

test "stations that upload at once get their own proofs, and only one gets a contested name" {
  with_server(() => {
    names = ["a.svg", "b.svg", "same.svg", "same.svg"]
    arrived =
      simulate(only: [], () => tasks.map_index(4, i => upload("station-{i}", names[i], drawing(i))))
    expect arrived[0] and arrived[1] and arrived[2] != arrived[3]
    for i in 0..4 {
      if arrived[i] { expect read_file("proofs/{names[i]}") == drawing(i) }
    }
  })
}

const cleaned_alike = ["a:b.svg", " a?b.svg.", "a_b.svg"]

test "of stations whose names are cleaned to the same one, only one gets it" {
  with_server(() => {
    arrived = simulate(only: [], () => {
      tasks.map_index(3, i => upload("station-{i}", cleaned_alike[i], drawing(i)))
    })

    expect arrived.count(is_kept => is_kept) == 1
    expect arrived.find(true) is some(i) and folder_holds([("a_b.svg", drawing(i))])
  })
}

test "with revisions, stations whose names are cleaned to the same one get a revision each" {
  with_server(revisions: true, () => {
    uploads = List.filled_by(3, i => (Text(cleaned_alike[i]), "drawing {i}"))
    expect simulate(only: [], () => finish_together("station", uploads))

    names: List<Text> = ["a_b.svg", "a_b-rev2.svg", "a_b-rev3.svg"]
    stored = names.map(name => (name, read_file("proofs/{name}") else ""))
    expect stored.map(file => file.1).sorted() == uploads.map(sent => sent.1)
    expect folder_holds(stored)
  })
}
