// Corrections and resends, with --revisions.
import file_details
import io
import server/scenarios {
  checkpoint, power_loss, read_file, remove_file, set_disk_fault, start, wait,
}
import ./helpers/shop { door, draft_count, folder_holds, hold_up, with_server }
import ./helpers/stations {
  QuickStation, ack, ask, begin, block, error, error_code, finish_together, full, receive, send,
  send_after_reminders, send_drawing, try_begin, upload, write_request,
}

with scenarios

test "with revisions, a correction lands beside the first drawing, under the next number" {
  names: List<(Text, Text)> = [
    ("sign", "sign-rev2"),
    ("sign.tar.gz", "sign.tar-rev2.gz"),
    ("sign-rev02.svg", "sign-rev02-rev2.svg"),
    ("sign-rev1.svg", "sign-rev1-rev2.svg"),
    ("sign-rev1000.svg", "sign-rev1000-rev2.svg"),
    ("sign-rev9.svg", "sign-rev10.svg"),
    ("sign-rev9-rev4.svg", "sign-rev9-rev5.svg"),
  ]
  with_server(revisions: true, () => {
    var files = List<(Text, Text)>()
    for (first, second) in names {
      expect upload("ann", first, "A") and upload("ann", first, "B")
      files.extend([(first, "A"), (second, "B")])
      expect folder_holds(files)
    }
  })
}

test "only a drawing that differs from the latest revision makes a new one" {
  with_server(revisions: true, () => {
    since = checkpoint()
    ann = QuickStation("127.0.0.1", 5000)
    for contents in ["BAKREY", "BAKERY", "BAKERY", "BAKREY", ""] {
      expect ann.deliver(ann.begin("bakery.svg"), 1, contents)
    }

    expect folder_holds([
      ("bakery.svg", "BAKREY"),
      ("bakery-rev2.svg", "BAKERY"),
      ("bakery-rev3.svg", "BAKREY"),
      ("bakery-rev4.svg", ""),
    ])
    expect since.log_lines() == [
      "received bakery.svg from 127.0.0.1:5000",
      "received bakery.svg from 127.0.0.1:5000 as bakery-rev2.svg",
      "received bakery.svg from 127.0.0.1:5000, same as bakery-rev2.svg",
      "received bakery.svg from 127.0.0.1:5000 as bakery-rev3.svg",
      "received bakery.svg from 127.0.0.1:5000 as bakery-rev4.svg",
    ]

    // Without the option, a mark means nothing.
    start(shop.options(revisions: false))
    expect error_code(ask("bo", write_request("bakery.svg"))) == 6
    expect upload("bo", "bakery-rev9.svg", "") and read_file("proofs/bakery-rev9.svg") == ""
  })
}

test "revisions that somebody copies in or removes count, and a resend leaves the file as it was" {
  with_server(revisions: true, () => {
    io.save("proofs/van-rev3.pdf", "plumless")
    copied = io.stat("proofs/van-rev3.pdf")
    wait(5s)
    expect upload("ann", "van.pdf", "plumless") and folder_holds([("van-rev3.pdf", "plumless")])
    expect io.stat("proofs/van-rev3.pdf") == copied

    // This has the same size and CRC-32.
    expect upload("ann", "van-rev2.pdf", "buckeroo") and upload("ann", "van-rev7.pdf", "buckeroo")
    older: List<(Text, Text)> = [("van-rev3.pdf", "plumless"), ("van-rev4.pdf", "buckeroo")]
    expect folder_holds([("van-rev7.pdf", "buckeroo")] + older)

    remove_file("proofs/van-rev7.pdf")
    expect upload("ann", "van.pdf", "C") and folder_holds([("van-rev5.pdf", "C")] + older)
  })
}

test "a link, a subfolder or a pipe counts as a revision, and is left as it was" {
  with_server(revisions: true, () => {
    io.save("outside", "X")
    file_details.make_symlink("../outside", "proofs/a.svg")
    io.make_folders("proofs/b.svg")
    file_details.make_pipe("proofs/c.svg", 0o644)
    for stem in ["a", "b", "c"] {
      older = io.stat_no_follow("proofs/{stem}.svg")
      expect upload("ann", "{stem}.svg", "X") and read_file("proofs/{stem}-rev2.svg") == "X"
      expect io.stat_no_follow("proofs/{stem}-rev2.svg")?.kind == :file
      expect io.stat_no_follow("proofs/{stem}.svg") == older
    }

    expect io.list_names("proofs").size == 7 and read_file("outside") == "X" and draft_count() == 0
  })
}

test "an abandoned upload uses up no number, and nor does a restart change the next one" {
  with_server(revisions: true, () => {
    expect upload("ann", "a.svg", "A")
    _ = begin("bo", "a.svg")
    expect send("bo", block(1, full("b"))) == ack(1)
    expect upload("ann", "a.svg", "B")
    wait(91s)

    start([])
    expect upload("ann", "a.svg", "C")
    expect folder_holds([("a.svg", "A"), ("a-rev2.svg", "B"), ("a-rev3.svg", "C")])
  })
}

test "a proof that has run out of numbers, or of room in its name, can only be resent" {
  with_server(revisions: true, () => {
    io.save("proofs/z-rev999.svg", "A")
    expect upload("ann", "z.svg", "A")
    expect error_code(send_drawing("ann", "z.svg", "B")) == 6

    stem = "x".repeat(246)
    var files: List<(Text, Text)> = [("z-rev999.svg", "A"), ("{stem}.svg", "1")]
    for number in 2..=9 { files.push(("{stem}-rev{number}.svg", "{number}")) }
    for number in 1..=9 { expect upload("ann", "{stem}.svg", "{number}") }
    expect error_code(send_drawing("ann", "{stem}.svg", "10")) == 2
    expect upload("ann", "{stem}.svg", "9") and folder_holds(files)
  })
}

test "while an upload waits for the latest revision's file, other stations are acknowledged" {
  contents = each("B", "A")
  with_server(revisions: true, () => {
    expect upload("ann", "lease.svg", "A")
    _ = begin("bo", "other.svg")
    hold_up("lease.svg")
    expect send_drawing("ann", "lease.svg", contents).is_empty()

    wait(400ms)
    expect send("bo", block(1, full("b"))) == ack(1) and try_begin("cy", "new.svg") is not none
    expect send("cy", error(0)).is_empty() and receive("ann", 5s).is_empty()

    set_disk_fault(:ok)
    expect receive("ann", 1s) == ack(1)
    expect send_after_reminders("bo", block(2, ""), stored: 1) == ack(2)
    var files: List<(Text, Text)> = [("lease.svg", "A"), ("other.svg", full("b"))]
    if contents == "B" { files.push(("lease-rev2.svg", "B")) }
    expect folder_holds(files)
  })
}

test "a disk that takes over a minute to open the latest revision is waited for" {
  with_server(revisions: true, () => {
    expect upload("ann", "a.svg", "A")
    since = checkpoint()
    hold_up("a.svg")
    expect send_drawing("ann", "a.svg", "A").is_empty() and receive("ann", 75s).is_empty()

    set_disk_fault(:ok)
    expect receive("ann", 1s) == ack(1) and since.was_logged("same as a.svg")
    expect folder_holds([("a.svg", "A")])
  })
}

test "stations that finish together get a revision each, or one between them for one drawing" {
  with_server(revisions: true, () => {
    drawings = List.filled_by(20, i => "drawing {i.zero_pad(2)}")
    expect finish_together("first", drawings.map(contents => (door(1), contents)))
    stored = List.filled_by(20, i => (door(i + 1), read_file("proofs/{door(i + 1)}") else ""))
    expect stored.map(((_, contents)) => contents).sorted() == drawings and folder_holds(stored)

    expect finish_together("second", List.filled(20, (door(1), Text("new"))))
    for i in 0..20 {
      expect send("first-{i}", block(1, drawings[i])) == ack(1)
      expect send("second-{i}", block(1, "new")) == ack(1)
    }

    expect folder_holds([(door(21), "new")] + stored)
  })
}

// How NOTES.md says that one proof's revisions are numbered. Returns false if it has no number
// left.
fn store_in_model(edit revisions: Map<Int, Text>, asked: Int, contents: Str) -> Bool {
  latest = revisions.keys().max() else 0
  if asked > latest {
    revisions[asked] = contents
  } else if revisions.get(latest) != contents {
    if latest == 999 { return false }
    revisions[latest + 1] = contents
  }

  true
}

fn folder_matches(revisions: Map<Int, Text>) -> Bool {
  folder_holds(revisions.map((number, contents) => (door(number), contents)))
}

test "uploads that finish together end as they would one after another, however tasks take turns" {
  uploads: List<(Int, Text)> = [(1, "B"), (1, "B"), (each(2, 7), "C")]
  with_server(revisions: true, () => {
    expect upload("ann", door(1), "A")
    expect simulate(only: [], () => {
      finish_together("station", uploads.map(((asked, contents)) => (door(asked), contents)))
    })

    // The first two are alike, so these are all the orders.
    expect [[0, 1, 2], [0, 2, 1], [2, 0, 1]].any(order => {
      var revisions = Map.of_pairs([(1, Text("A"))])
      for i in order {
        _ = store_in_model(edit revisions, uploads[i].0, uploads[i].1)
      }

      folder_matches(revisions)
    })
  })
}

table Number   | value: Int {
  first        | 1
  second       | 2
  ninth        | 9
  tenth        | 10
  next_to_last | 998
}

type Drawing = a | b
type Event = sent(Number, Drawing) | copied_in(Number, Drawing) | latest_removed | power_cut

test "any mix of uploads, copies and removals leaves the revisions that a model does" (
  events: [Event; 10],
) {
  with_server(revisions: true, () => {
    var revisions = Map<Int, Text>()
    for event in events {
      match event {
        :sent(number, contents) => {
          reply = send_drawing("ann", door(number.value), contents.name)
          is_kept = store_in_model(edit revisions, number.value, contents.name)
          expect if is_kept { reply == ack(1) } else { error_code(reply) == 6 }
        }
        :copied_in(number, contents) => {
          io.save("proofs/{door(number.value)}", contents.name)
          revisions[number.value] = contents.name
        }
        :latest_removed => if revisions.keys().max() is some(latest) {
          io.remove("proofs/{door(latest)}")
          _ = revisions.swap_remove(latest)
        }
        :power_cut => {
          power_loss()
          start([])
        }
      }

      expect folder_matches(revisions)
    }
  })
}
