// These tests run the real main on a simulated network, disk and clock.
import file_details
import server/scenarios {
  checkpoint, power_loss, read_file, remove_file, set_disk_fault, start, wait,
}
import ./scenes/helpers/shop { door, draft_count, folder_holds, hold_up, with_server }
import ./scenes/helpers/stations {
  QuickStation, ack, ask, begin, block, drawing, error, error_code, finish_together, full, receive,
  send, send_after_reminders, send_drawing, try_begin, upload, write_request,
}

with scenarios

test "a name that's taken is refused, even if that happens during the upload" {
  with_server(() => {
    _ = begin("bo", "sign.svg")
    expect upload("ann", "sign.svg", "OPEN")
    expect error_code(send("bo", block(1, "CLOSED"))) == 6
    expect error_code(ask("cy", write_request("sign.svg"))) == 6
    expect read_file("proofs/sign.svg") == "OPEN" and draft_count() == 0
  })
}

test "a name that leads out of the folder is refused" {
  with_server(() => {
    for name in ["../sign.svg", "/etc/sign.svg", "old/sign.svg", "..", ""] {
      expect error_code(ask("ann", write_request(name))) == 2
    }
  })
}

test "stations that upload at once get their own proofs, and only one gets a contested name" {
  with_server(() => {
    names = ["a.svg", "b.svg", "same.svg", "same.svg"]
    arrived =
      simulate(only: [], () => tasks.map_index(4, i => upload("station-{i}", names[i], drawing(i))))
    expect arrived[0] and arrived[1] and arrived[2] != arrived[3]
    for i in 0..4 {
      if arrived[i] { expect read_file("proofs/{names[i]}") == drawing(i) }
    }
  })
}

test "with revisions, a correction lands beside the first drawing, under the next number" {
  names: List<(Text, Text)> = [
    ("sign", "sign-rev2"),
    ("sign.tar.gz", "sign.tar-rev2.gz"),
    ("sign-rev02.svg", "sign-rev02-rev2.svg"),
    ("sign-rev1.svg", "sign-rev1-rev2.svg"),
    ("sign-rev1000.svg", "sign-rev1000-rev2.svg"),
    ("sign-rev9.svg", "sign-rev10.svg"),
    ("sign-rev9-rev4.svg", "sign-rev9-rev5.svg"),
  ]
  with_server(revisions: true, () => {
    var files = List<(Text, Text)>()
    for (first, second) in names {
      expect upload("ann", first, "A") and upload("ann", first, "B")
      files.extend([(first, "A"), (second, "B")])
      expect folder_holds(files)
    }
  })
}

test "a link, a subfolder or a pipe counts as a revision, and is left as it was" {
  with_server(revisions: true, () => {
    io.save("outside", "X")
    file_details.make_symlink("../outside", "proofs/a.svg")
    io.make_folders("proofs/b.svg")
    file_details.make_pipe("proofs/c.svg", 0o644)
    for stem in ["a", "b", "c"] {
      older = io.stat_no_follow("proofs/{stem}.svg")
      expect upload("ann", "{stem}.svg", "X") and read_file("proofs/{stem}-rev2.svg") == "X"
      expect io.stat_no_follow("proofs/{stem}-rev2.svg")?.kind == :file
      expect io.stat_no_follow("proofs/{stem}.svg") == older
    }

    expect io.list_names("proofs").size == 7 and read_file("outside") == "X" and draft_count() == 0
  })
}

test "an abandoned upload uses up no number, and nor does a restart change the next one" {
  with_server(revisions: true, () => {
    expect upload("ann", "a.svg", "A")
    _ = begin("bo", "a.svg")
    expect send("bo", block(1, full("b"))) == ack(1)
    expect upload("ann", "a.svg", "B")
    wait(91s)

    start([])
    expect upload("ann", "a.svg", "C")
    expect folder_holds([("a.svg", "A"), ("a-rev2.svg", "B"), ("a-rev3.svg", "C")])
  })
}

test "only a drawing that differs from the latest revision makes a new one" {
  with_server(revisions: true, () => {
    since = checkpoint()
    ann = QuickStation("127.0.0.1", 5000)
    for contents in ["BAKREY", "BAKERY", "BAKERY", "BAKREY", ""] {
      expect ann.deliver(ann.begin("bakery.svg"), 1, contents)
    }

    expect folder_holds([
      ("bakery.svg", "BAKREY"),
      ("bakery-rev2.svg", "BAKERY"),
      ("bakery-rev3.svg", "BAKREY"),
      ("bakery-rev4.svg", ""),
    ])
    expect since.log_lines() == [
      "received bakery.svg from 127.0.0.1:5000",
      "received bakery.svg from 127.0.0.1:5000 as bakery-rev2.svg",
      "received bakery.svg from 127.0.0.1:5000, same as bakery-rev2.svg",
      "received bakery.svg from 127.0.0.1:5000 as bakery-rev3.svg",
      "received bakery.svg from 127.0.0.1:5000 as bakery-rev4.svg",
    ]

    // Without the option, a mark means nothing.
    start(shop.options(revisions: false))
    expect error_code(ask("bo", write_request("bakery.svg"))) == 6
    expect upload("bo", "bakery-rev9.svg", "") and read_file("proofs/bakery-rev9.svg") == ""
  })
}

test "revisions that somebody copies in or removes count, and a resend leaves the file as it was" {
  with_server(revisions: true, () => {
    io.save("proofs/van-rev3.pdf", "plumless")
    copied = io.stat("proofs/van-rev3.pdf")
    wait(5s)
    expect upload("ann", "van.pdf", "plumless") and folder_holds([("van-rev3.pdf", "plumless")])
    expect io.stat("proofs/van-rev3.pdf") == copied

    // This has the same size and CRC-32.
    expect upload("ann", "van-rev2.pdf", "buckeroo") and upload("ann", "van-rev7.pdf", "buckeroo")
    older: List<(Text, Text)> = [("van-rev3.pdf", "plumless"), ("van-rev4.pdf", "buckeroo")]
    expect folder_holds([("van-rev7.pdf", "buckeroo")] + older)

    remove_file("proofs/van-rev7.pdf")
    expect upload("ann", "van.pdf", "C") and folder_holds([("van-rev5.pdf", "C")] + older)
  })
}

test "a proof that has run out of numbers, or of room in its name, can only be resent" {
  with_server(revisions: true, () => {
    io.save("proofs/z-rev999.svg", "A")
    expect upload("ann", "z.svg", "A")
    expect error_code(send_drawing("ann", "z.svg", "B")) == 6

    stem = "x".repeat(246)
    var files: List<(Text, Text)> = [("z-rev999.svg", "A"), ("{stem}.svg", "1")]
    for number in 2..=9 { files.push(("{stem}-rev{number}.svg", "{number}")) }
    for number in 1..=9 { expect upload("ann", "{stem}.svg", "{number}") }
    expect error_code(send_drawing("ann", "{stem}.svg", "10")) == 2
    expect upload("ann", "{stem}.svg", "9") and folder_holds(files)
  })
}

test "stations that finish together get a revision each, or one between them for one drawing" {
  with_server(revisions: true, () => {
    drawings = List.filled_by(20, i => "drawing {i.zero_pad(2)}")
    expect finish_together("first", drawings.map(contents => (door(1), contents)))
    stored = List.filled_by(20, i => (door(i + 1), read_file("proofs/{door(i + 1)}") else ""))
    expect stored.map(((_, contents)) => contents).sorted() == drawings and folder_holds(stored)

    expect finish_together("second", List.filled(20, (door(1), Text("new"))))
    for i in 0..20 {
      expect send("first-{i}", block(1, drawings[i])) == ack(1)
      expect send("second-{i}", block(1, "new")) == ack(1)
    }

    expect folder_holds([(door(21), "new")] + stored)
  })
}

// The ticket's rules, for one proof. Returns false if it has no number left.
fn store_in_model(edit revisions: Map<Int, Text>, asked: Int, contents: Str) -> Bool {
  latest = revisions.keys().max() else 0
  if asked > latest {
    revisions[asked] = contents
  } else if revisions.get(latest) != contents {
    if latest == 999 { return false }
    revisions[latest + 1] = contents
  }

  true
}

fn folder_matches(revisions: Map<Int, Text>) -> Bool {
  folder_holds(revisions.map((number, contents) => (door(number), contents)))
}

test "uploads that finish together end as they would one after another, however tasks take turns" {
  uploads: List<(Int, Text)> = [(1, "B"), (1, "B"), (each(2, 7), "C")]
  with_server(revisions: true, () => {
    expect upload("ann", door(1), "A")
    expect simulate(only: [], () => {
      finish_together("station", uploads.map(((asked, contents)) => (door(asked), contents)))
    })

    // The first two are alike, so these are all the orders.
    expect [[0, 1, 2], [0, 2, 1], [2, 0, 1]].any(order => {
      var revisions = Map.of_pairs([(1, Text("A"))])
      for i in order {
        _ = store_in_model(edit revisions, uploads[i].0, uploads[i].1)
      }

      folder_matches(revisions)
    })
  })
}

table Number   | value: Int {
  first        | 1
  second       | 2
  ninth        | 9
  tenth        | 10
  next_to_last | 998
}

type Drawing = a | b
type Event = sent(Number, Drawing) | copied_in(Number, Drawing) | latest_removed | power_cut

test "any mix of uploads, copies and removals goes as the ticket says" (events: [Event; 10]) {
  with_server(revisions: true, () => {
    var revisions = Map<Int, Text>()
    for event in events {
      match event {
        :sent(number, contents) => {
          reply = send_drawing("ann", door(number.value), contents.name)
          is_kept = store_in_model(edit revisions, number.value, contents.name)
          expect if is_kept { reply == ack(1) } else { error_code(reply) == 6 }
        }
        :copied_in(number, contents) => {
          io.save("proofs/{door(number.value)}", contents.name)
          revisions[number.value] = contents.name
        }
        :latest_removed => if revisions.keys().max() is some(latest) {
          io.remove("proofs/{door(latest)}")
          _ = revisions.swap_remove(latest)
        }
        :power_cut => {
          power_loss()
          start([])
        }
      }

      expect folder_matches(revisions)
    }
  })
}

test "while an upload waits for the latest revision's file, other stations are acknowledged" {
  contents = each("B", "A")
  with_server(revisions: true, () => {
    expect upload("ann", "lease.svg", "A")
    _ = begin("bo", "other.svg")
    hold_up("lease.svg")
    expect send_drawing("ann", "lease.svg", contents).is_empty()

    wait(400ms)
    expect send("bo", block(1, full("b"))) == ack(1) and try_begin("cy", "new.svg") is not none
    expect send("cy", error(0)).is_empty() and receive("ann", 5s).is_empty()

    set_disk_fault(:ok)
    expect receive("ann", 1s) == ack(1)
    expect send_after_reminders("bo", block(2, ""), stored: 1) == ack(2)
    var files: List<(Text, Text)> = [("lease.svg", "A"), ("other.svg", full("b"))]
    if contents == "B" { files.push(("lease-rev2.svg", "B")) }
    expect folder_holds(files)
  })
}

test "a proof lands under a name that Windows can open, and keeps one that it could already" {
  letters = "x".repeat(254)
  names: List<(Text, Text)> = [
    (`fascia 48"x24".pdf`, "fascia 48_x24_.pdf"),
    (`a<b>c:d"e|f?g*h.svg`, "a_b_c_d_e_f_g_h.svg"),
    ("???", "___"),
    ("  van.pdf . .", "van.pdf"),
    ("{letters}?", "{letters}_"),
    ("door .svg", "door .svg"),
    ("CON", "CON"),
    ("Café.svg", "Café.svg"),
    ("sign\u{A0}", "sign\u{A0}"),
  ]
  with_server(revisions: each(false, true), () => {
    var files = List<(Text, Text)>()
    for i, (sent, stored) in names {
      expect upload("ann", sent, drawing(i))
      files.push((stored, drawing(i)))
      expect folder_holds(files)
    }
  })
}

test "a name gets error 2 if it isn't allowed, either as it was sent or once it's cleaned" {
  with_server(revisions: each(false, true), () => {
    for name in ["   ", "jobs/a?.svg", ".a?", "{"x".repeat(255)} ", " ..", " .a", " .incoming"] {
      expect error_code(ask("ann", write_request(name))) == 2 and folder_holds([])
    }
  })
}

test "a name that's refused is told why" {
  (name, reason) = each<(List<u8>, Text)>(
    (concat(["caf", [0xE9], ".svg"]), "must be UTF-8"),
    ("x".repeat(256).into_bytes(), "255 bytes"),
    (copy "a\tb.svg".bytes, "control character"),
    (copy "   ".bytes, "blank"),
    (copy "jobs/a.svg".bytes, "folder"),
    (copy ".a".bytes, "leading dot"),
  )
  with_server(() => {
    refusal = ask("ann", write_request(name))
    expect error_code(refusal) == 2 and refusal.contains(reason) and folder_holds([])
    expect refusal.contains("folder") == (reason == "folder")
    expect upload("ann", "café.svg", "OPEN") and folder_holds([("café.svg", "OPEN")])
  })
}

// Each piece that spoils a name wherever it stands has the words for what's wrong with it.
table OddPiece | text: Str    | reason: Str {
  nothing      | ""           | ""
  space        | " "          | ""
  dot          | "."          | ""
  letter       | "é"          | ""
  long_run     | ""           | ""
  not_utf8     | ""           | "UTF-8"
  slash        | "/"          | "folder"
  backslash    | "\\"         | "folder"
  tab          | "\t"         | "control character"
  next_line    | "\u{85}"     | "control character"
  separator    | "\u{2028}"   | "line or paragraph separator"
  direction    | "\u{202E}"   | "direction"
  private_use  | "\u{10FE80}" | "private-use"
}

fn OddPiece.bytes(self) -> List<u8> {
  match self {
    :long_run => List.filled(127, u8('x'))
    :not_utf8 => [0xE9]
    else => copy @text.bytes
  }
}

test "a name is refused just when something is wrong with it, and only for what is" (
  names: [[OddPiece; 4]; 8],
) {
  reasons = OddPiece.all.map(piece => piece.reason) + ["255 bytes", "blank", "leading dot"]
  with_server(() => {
    for i, pieces in names {
      name = pieces.flat_map(piece => piece.bytes())
      var faults = pieces.map(piece => piece.reason).filter(reason => reason != "")
      if name.size > 255 { faults.push("255 bytes") }
      if name.all(byte => byte == ' ') { faults.push("blank") }
      if name.trim_start_chars(" ").starts_with(".") { faults.push("leading dot") }

      reply = ask("station-{i}", write_request(name))
      given = reasons.filter(reason => reason != "" and reply.contains(reason))
      expect if faults.is_empty() { reply == ack(0) } else { error_code(reply) == 2 }
      expect given.is_empty() == faults.is_empty() and given.all(reason => faults.has(reason))
    }
  })
}

test "it's the cleaned name that's taken, and the log gives the one that was sent" {
  with_server(() => {
    since = checkpoint()
    ann = QuickStation("127.0.0.1", 5000)
    expect ann.deliver(ann.begin("a:b.svg"), 1, "A")
    for name in ["a:b.svg", "a_b.svg"] {
      ann.request(name)
      expect ann.receive() is some((reply, _)) and error_code(reply) == 6
    }

    expect folder_holds([("a_b.svg", "A")])
    expect since.log_lines() == [
      "received a:b.svg from 127.0.0.1:5000 as a_b.svg",
      `dropped a:b.svg from 127.0.0.1:5000: "a proof with that name already exists"`,
      `dropped a_b.svg from 127.0.0.1:5000: "a proof with that name already exists"`,
    ]
  })
}

test "corrections and resends go by the cleaned name" {
  with_server(revisions: true, () => {
    since = checkpoint()
    ann = QuickStation("127.0.0.1", 5000)
    for contents in ["A", "B", "B"] { expect ann.deliver(ann.begin("a:b.svg"), 1, contents) }

    expect folder_holds([("a_b.svg", "A"), ("a_b-rev2.svg", "B")])
    expect since.log_lines() == [
      "received a:b.svg from 127.0.0.1:5000 as a_b.svg",
      "received a:b.svg from 127.0.0.1:5000 as a_b-rev2.svg",
      "received a:b.svg from 127.0.0.1:5000, same as a_b-rev2.svg",
    ]
  })
}

test "the mark and the ending are read from the cleaned name" {
  with_server(revisions: true, () => {
    expect upload("ann", "sign-rev5.svg. ", "A") and upload("ann", "sign.svg.", "B")
    files: List<(Text, Text)> = [("sign-rev5.svg", "A"), ("sign-rev6.svg", "B")]
    expect folder_holds(files)

    expect upload("ann", "sign.", "C") and upload("ann", "sign.", "D")
    expect folder_holds([("sign", "C"), ("sign-rev2", "D")] + files)
  })
}

test "an older file keeps a name that Windows can't open, and doesn't count as the cleaned one" {
  (sent, stored) = each<(Text, Text)>(("a:b.svg", "a_b.svg"), ("a.", "a"), (" a ", "a"))
  with_server(revisions: each(false, true), () => {
    io.save("proofs/{sent}", "A")
    older = io.stat("proofs/{sent}")
    wait(5s)
    expect upload("ann", sent, "A") and folder_holds([(sent, "A"), (stored, "A")])
    expect io.stat("proofs/{sent}") == older
  })
}

const cleaned_alike = ["a:b.svg", " a?b.svg.", "a_b.svg"]

test "of stations whose names are cleaned to the same one, only one gets it" {
  with_server(() => {
    arrived = simulate(only: [], () => {
      tasks.map_index(3, i => upload("station-{i}", cleaned_alike[i], drawing(i)))
    })

    expect arrived.count(is_kept => is_kept) == 1
    expect arrived.find(true) is some(i) and folder_holds([("a_b.svg", drawing(i))])
  })
}

test "with revisions, stations whose names are cleaned to the same one get a revision each" {
  with_server(revisions: true, () => {
    uploads = List.filled_by(3, i => (Text(cleaned_alike[i]), "drawing {i}"))
    expect simulate(only: [], () => finish_together("station", uploads))

    names: List<Text> = ["a_b.svg", "a_b-rev2.svg", "a_b-rev3.svg"]
    stored = names.map(name => (name, read_file("proofs/{name}") else ""))
    expect stored.map(file => file.1).sorted() == uploads.map(sent => sent.1)
    expect folder_holds(stored)
  })
}

table NamePiece | text: Str {
  nothing       | ""
  space         | " "
  dot           | "."
  colon         | ":"
  letter        | "a"
  mark          | "-rev2"
}

test "whatever name is sent twice, both drawings are kept under names that Windows can open" (
  pieces: [NamePiece; 5],
) {
  sent = pieces.map(piece => piece.text).join("")
  with_server(revisions: true, () => {
    if sent.trim_start().first_bytes(1) is "" | "." {
      expect error_code(ask("ann", write_request(sent))) == 2 and folder_holds([])
      return
    }

    expect upload("ann", sent, "A") and upload("ann", sent, "B")
    names = io.list_names("proofs").filter(name => name != ".incoming")
    expect names.filter_map(name => read_file("proofs/{name}")).sorted() == ["A", "B"]
    for name in names {
      expect not name.has(':') and name == name.trim() and not name.ends_with(".")
    }
  })
}
