// What people and other servers do to the folder while the server runs.
import file_details
import io
import tasks
import server/scenarios { checkpoint, power_loss, read_file, set_disk_fault }
import ./helpers/shop { door, folder_holds, keeps_out_second_server, mode_of, with_server }
import ./helpers/stations {
  ack, ask, begin, block, error_code, full, receive, send, upload, write_request,
}

with scenarios

test "a second server is kept out, however it spells the folder" {
  spelling = each("proofs", "./proofs/", "proofs/../proofs", "alias")
  with_server(() => {
    file_details.make_symlink("proofs", "alias")
    expect keeps_out_second_server(spelling)
  })
}

test "a second server is kept out after somebody removes the drafts' subfolder" {
  with_server(() => {
    io.remove_tree("proofs/.incoming")
    expect keeps_out_second_server()

    _ = begin("ann", "sign.svg")
    expect keeps_out_second_server()
    expect send("ann", block(1, "OPEN")) == ack(1)
    expect read_file("proofs/sign.svg") == "OPEN"
  })
}

test "a server stays out of a new folder that another has taken, until that one stops" {
  with_server(() => {
    _ = begin("ann", "early.svg")
    io.rename("proofs", "archive")
    second = scenarios.start_command("--listen 127.0.0.1:8099 --folder proofs")
    expect second.wait_for_exit(1s) is none

    expect error_code(send("ann", block(1, "OPEN"))) == 0
    expect error_code(ask("bo", write_request("late.svg"))) == 0
    expect io.list_names("proofs") == [".incoming"] and io.list_names("archive") == [".incoming"]

    second.signal(:term)
    expect second.wait_for_exit(1s) == 0 and upload("bo", "late.svg", "OPEN")
  })
}

test "while the folder is moved away, requests are refused, and it comes back as it was" {
  with_server(() => {
    file_details.chmod("proofs", 0o2770)
    io.rename("proofs", "archive")
    since = checkpoint()
    refusal = ask("ann", write_request("a.svg"))
    expect error_code(refusal) == 0 and refusal.contains("the folder is missing")
    expect since.was_logged("the folder is missing") and not io.exists("proofs")

    io.rename("archive", "proofs")
    expect upload("ann", "a.svg", "OPEN") and read_file("proofs/a.svg") == "OPEN"
    expect mode_of("proofs") == 0o2770 and keeps_out_second_server()
  })
}

test "an upload goes on while the folder is moved away, and lands if it's back by the final block" {
  with_server(() => {
    _ = begin("ann", "a.svg")
    io.rename("proofs", "archive")
    expect send("ann", block(1, full("a"))) == ack(1)

    io.rename("archive", "proofs")
    expect send("ann", block(2, "b")) == ack(2) and folder_holds([("a.svg", "{full("a")}b")])
  })
}

test "only a start creates the folder above, and uploads go on once somebody has made both" {
  with_server(folder: "shop/proofs", () => {
    expect io.exists("shop/proofs")
    io.remove_tree("shop")
    expect error_code(ask("ann", write_request("a.svg"))) == 0 and not io.exists("shop")

    io.make_folders("shop/proofs")
    file_details.chmod("shop/proofs", 0o770)
    expect upload("ann", "a.svg", "OPEN") and read_file("shop/proofs/a.svg") == "OPEN"
    expect mode_of("shop/proofs") == 0o770 and keeps_out_second_server("shop/proofs")
  })
}

test "a new folder keeps its proofs through a power cut, and a second server is kept out of it" {
  with_server(() => {
    io.rename("proofs", "archive")
    io.make_folders("proofs", durable: false)
    arrived = simulate(only: [], () => tasks.map_index(3, i => upload("{i}", "{i}.svg", "OPEN")))
    expect arrived == [true, true, true] and keeps_out_second_server()
    expect mode_of("proofs/.incoming") == 0o700

    power_loss()
    for i in 0..3 { expect read_file("proofs/{i}.svg") == "OPEN" }
  })
}

// Copies the drafts as they are now, as a backup of the folder would.
fn copy_drafts(from: Path, to: Path) {
  io.make_private_folders("{to}/.incoming")
  for name in io.list_names("{from}/.incoming") {
    io.save("{to}/.incoming/{name}", io.read("{from}/.incoming/{name}"))
  }
}

fn swap_names(first: Path, second: Path) {
  io.rename(first, "aside")
  io.rename(second, first)
  io.rename("aside", second)
}

// Writes into a file that's there, as `cp` does, where `io.save` would put a new one in its place.
fn overwrite(path: Path, contents: [u8]) {
  file = io.open_to_write(path)
  file.resize(0)
  file.write_at(0, contents)
}

test "a folder that's replaced by a copy during an upload doesn't show half a drawing" {
  with_server(() => {
    _ = begin("ann", "sign.svg")
    expect send("ann", block(1, full("a"))) == ack(1)
    copy_drafts("proofs", "new")
    io.rename("proofs", "old")
    io.rename("new", "proofs")

    expect error_code(send("ann", block(2, "b"))) == 0
    expect folder_holds([])
    expect upload("ann", "sign.svg", "OPEN")
  })
}

test "a resend or a correction is refused if the folder was replaced by a copy during its upload" {
  contents = each("OPEN", "SHUT")
  with_server(revisions: true, () => {
    expect upload("bo", door(1), "OPEN")
    _ = begin("ann", door(1))
    copy_drafts("proofs", "backup")
    io.save("backup/door.svg", "OPEN")
    swap_names("proofs", "backup")

    expect error_code(send("ann", block(1, contents))) == 0 and folder_holds([(door(1), "OPEN")])
  })
}

test "a backup that's restored over a draft doesn't leave a hole in the drawing" {
  with_server(() => {
    _ = begin("ann", "sign.svg")
    expect send("ann", block(1, full("a"))) == ack(1)
    expect send("ann", block(2, full("b"))) == ack(2)
    [name] = io.list_names("proofs/.incoming") else panic("there's one draft")
    overwrite("proofs/.incoming/{name}", full("a"))

    expect error_code(send("ann", block(3, "c"))) == 0
    expect folder_holds([])
    expect upload("ann", "sign.svg", "OPEN")
  })
}

test "a draft that's cut short while it's being synced isn't published" {
  with_server(() => {
    _ = begin("ann", "sign.svg")
    [name] = io.list_names("proofs/.incoming") else panic("there's one draft")
    set_disk_fault(:slow(1s), optional: true)
    expect send("ann", block(1, "OPEN")).is_empty()
    scenarios.main_host().edit_disk(disk => disk.write_file("proofs/.incoming/{name}", "OP"))

    expect error_code(receive("ann", 10s)) == 0
    expect io.list_names("proofs") == [".incoming"]
  })
}

// What somebody who looks after the folder might do to it.
type Chore =
  | nothing
  | back_up
  | move_folder_away
  | swap_folder_with_backup
  | swap_subfolder_with_backup
  | replace_drafts_from_backup
  | overwrite_drafts_from_backup
  | lengthen_drafts
  | change_a_byte_of_drafts
  | remove_drafts

fn for_each_draft(change: fn(Path) fails io.Error) {
  for name in io.list_names("proofs/.incoming") { change("proofs/.incoming/{name}") }
}

fn do_chore(chore: Chore) {
  match chore {
    :nothing => {}
    :back_up => copy_drafts("proofs", "backup")
    :move_folder_away => {
      io.remove_tree("archive")
      io.rename("proofs", "archive")
      io.make_folders("proofs")
      io.make_private_folders("proofs/.incoming")
    }
    :swap_folder_with_backup => swap_names("proofs", "backup")
    :swap_subfolder_with_backup => swap_names("proofs/.incoming", "backup/.incoming")
    :replace_drafts_from_backup => copy_drafts("backup", "proofs")
    :overwrite_drafts_from_backup => {
      for name in io.list_names("backup/.incoming") {
        overwrite("proofs/.incoming/{name}", io.read("backup/.incoming/{name}"))
      }
    }
    :lengthen_drafts => for_each_draft(path => io.open_to_write(path).resize(2000))
    :change_a_byte_of_drafts => for_each_draft(path => io.open_to_write(path).write_at(100, "?"))
    :remove_drafts => for_each_draft(path => io.remove(path))
  }
}

test "whatever is done to the folder between blocks, a proof is whole or its station is refused" (
  chores: [[Chore; 2]; 3],
) {
  with_server(() => {
    _ = begin("ann", "sign.svg")
    do_chore(:back_up)

    var reply = List<u8>()
    for index, body in [full("a"), full("b"), "c"] {
      for chore in chores[index] { do_chore(chore) }
      reply = send("ann", block(u16(index + 1), body))
      if reply != ack(u16(index + 1)) { break }
    }

    proof = read_file("proofs/sign.svg")
    if reply == ack(3) {
      expect proof == "{full("a")}{full("b")}c"
    } else {
      expect error_code(reply) == 0 and proof is none
      expect chores.any(pair => pair.any(chore => chore is not :nothing | :back_up))
    }

    expect upload("bo", "next.svg", "OPEN")
  })
}
