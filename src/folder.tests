import file_details
import system { FakeDisk }
import unix

with Fs, Disk, FileInfo, FileControl = FakeDisk.new(), Process = unix.FakeProcess.new()
with Turn = semaphore.Semaphore.new(1)

fn sign() -> ProofName { ProofName.read("sign.svg") else panic("it's a plain name") }

fn draft_of(folder: ProofFolder, text: Str, name: ProofName = sign()) -> Draft {
  var draft = folder.begin_upload(name)
  draft.write(0, text)
  draft
}

fn has_drafts() -> Bool { not io.list_names("proofs/.incoming").is_empty() }

test "a draft appears only when it's published, and then outlasts a power cut" {
  folder = open("proofs")
  draft = draft_of(folder, "OPEN")
  expect not folder.has(sign())

  _ = folder.publish(draft)
  expect folder.has(sign()) and not has_drafts()

  Disk.restart(each(0..10))
  expect io.read_text("proofs/sign.svg") == "OPEN"
}

test "a draft can't replace a proof that arrived in the meantime" {
  folder = open("proofs")
  late = draft_of(folder, "CLOSED")
  _ = folder.publish(draft_of(folder, "OPEN"))
  expect folder.publish(late) fails io.Error { reason: :exists, .. }
  expect io.read_text("proofs/sign.svg") == "OPEN" and not has_drafts()
}

test "a link in the folder can't lead a proof out of it" {
  folder = open("proofs")
  file_details.make_symlink("../outside", "proofs/sign.svg")
  expect folder.has(sign())
  expect folder.publish(draft_of(folder, "OPEN")) fails io.Error { reason: :exists, .. }
  expect not io.exists("outside")
}

test "a draft that's dropped is removed" {
  folder = open("proofs")
  _ = draft_of(folder, "OPEN")
  expect not has_drafts()
}

test "a link that's put there during an upload isn't followed" {
  folder = open("proofs")
  draft = draft_of(folder, "OPEN")

  // Somebody else's file is now where the draft's path leads.
  [name] = io.list_names("proofs/.incoming") else panic("there's one draft")
  io.rename("proofs/.incoming", "proofs/moved")
  Fs.files["proofs/sub/{name}"] = "CLOSED"
  file_details.make_symlink("sub", "proofs/.incoming")

  expect folder.publish(draft) fails io.Error { reason: :link, .. }
  expect folder.begin_upload(sign()) fails io.Error { reason: :link, .. }
  expect io.list_names("proofs/sub") == [name] and not folder.has(sign())
}

test "a second server can't open the folder, and leaves the drafts alone" {
  folder = open("proofs")
  _draft = draft_of(folder, "OPEN")
  expect open("proofs") fails io.Error { reason: :busy, .. }
  expect has_drafts()
}

test "uploads go on after somebody removes the drafts' subfolder" {
  folder = open("proofs")
  io.remove_tree("proofs/.incoming")
  _ = folder.publish(draft_of(folder, "OPEN"))
  expect folder.has(sign())
}

test "nothing is made while the folder is missing, even if something else has its name" {
  folder = open("proofs")
  io.rename("proofs", "archive")
  match each(0..3) {
    0 => io.save("proofs", "OPEN")
    1 => file_details.make_symlink("nowhere", "proofs")
    else => {}
  }

  names = io.list_names(".")
  expect folder.begin_upload(sign()) fails FolderMissing {}
  expect io.list_names(".") == names
}

test "a new folder outlasts a power cut once it has a proof" {
  folder = open("proofs")
  io.remove_tree("proofs")
  io.make_folders("proofs", durable: false)
  _ = folder.publish(draft_of(folder, "OPEN"))

  Disk.restart(each(0..10))
  expect io.read_text("proofs/sign.svg") == "OPEN"
}

test "on a disk that ignores case, a proof can't be replaced by another spelling" {
  Fs.ignores_case = true
  folder = open("proofs", keeps_revisions: each(false, true))
  _ = folder.publish(draft_of(folder, "OPEN"))
  capitals = ProofName.read("SIGN.SVG") else panic("it's a plain name")
  expect folder.publish(draft_of(folder, "CLOSED", capitals)) fails io.Error { reason: :exists, .. }
  expect io.read_text("proofs/sign.svg") == "OPEN"
}

test "a power cut at any step leaves a proof whole or missing, and the next start tidies up" {
  // Some disks, such as NFS, publish by a hard link instead.
  Fs.supports_new_renames = each(true, false)
  folder = open("proofs")
  Disk.power_loss_after = each(0..10)
  was_published = {
    _ = folder.publish(draft_of(folder, "OPEN"))
    true
  } catch _ {
    false
  }

  Disk.restart(each(0..10))
  _ = open("proofs")
  expect not has_drafts()
  if was_published or io.exists("proofs/sign.svg") {
    expect io.read_text("proofs/sign.svg") == "OPEN"
  }
}

test "if another program takes the chosen name first, the upload is decided afresh" {
  folder = open("proofs", keeps_revisions: true)
  Fs.files["proofs/sign.svg"] = "OPEN"
  Fs.files["proofs/sign-rev2.svg"] = "SHUT"
  Fs.files["proofs/sign-rev5.svg"] = "AJAR"

  // The files arrive just after the first listing and the second.
  Fs.list.answer_next(:ok([]))
  Fs.list.answer_next(:ok(["sign.svg"]))
  expect folder.publish(draft_of(folder, "CLOSED")) is :stored(name)
    and Text(name) == "sign-rev6.svg"
  expect io.read_text("proofs/sign-rev6.svg") == "CLOSED" and not has_drafts()
  expect io.read_text("proofs/sign.svg") == "OPEN"
  expect io.read_text("proofs/sign-rev2.svg") == "SHUT"
}

test "an upload that's decided afresh can turn out to be a resend" {
  folder = open("proofs", keeps_revisions: true)
  Fs.files["proofs/sign.svg"] = "OPEN"
  Fs.list.answer_next(:ok([]))
  expect folder.publish(draft_of(folder, "OPEN")) == :resend("sign.svg")
  expect Fs.files.keys() == ["proofs/sign.svg"]
}

// As `cp` does, this syncs neither the file nor its name.
fn copy_in(name: Str, contents: Str) {
  io.Folder.open_to_edit("proofs").save(name, contents, durable: false)
}

test "a resend of a file that was just copied in outlasts a power cut" {
  folder = open("proofs", keeps_revisions: true)
  copy_in("sign-rev3.svg", "OPEN")
  expect folder.publish(draft_of(folder, "OPEN")) == :resend("sign-rev3.svg")
  expect not has_drafts()

  Disk.restart(each(0..10))
  expect io.read_text("proofs/sign-rev3.svg") == "OPEN"
}

test "a file that couldn't be synced isn't relied on, even at the next try" {
  folder = open("proofs", keeps_revisions: true)
  copy_in("sign.svg", "OPEN")
  draft = draft_of(folder, "OPEN")

  // The draft's sync is skipped, so it's the file's that fails.
  Disk.sync_yielding.answer_next(:done)
  Disk.failing_syncs = 1
  expect folder.publish(draft) is :stored(_)
  expect folder.publish(draft_of(folder, "OPEN")) == :resend("sign-rev2.svg")

  Disk.restart(each(0..10))
  expect io.read_text("proofs/sign-rev2.svg") == "OPEN"
}

test "a file that can't be read counts as different" {
  folder = open("proofs", keeps_revisions: true)
  copy_in("sign.svg", "OPEN")
  match each(0..2) {
    0 => file_details.chmod("proofs/sign.svg", 0o200)
    else => Disk.read_at_yielding.answer_next(:failed(:other))
  }

  expect folder.publish(draft_of(folder, "OPEN")) is :stored(_)
  expect io.read_text("proofs/sign-rev2.svg") == "OPEN"
}

test "a draft that was changed to match the latest revision isn't taken for a resend" {
  folder = open("proofs", keeps_revisions: true)
  copy_in("sign.svg", "OPEN")
  draft = draft_of(folder, "SHUT")
  [name] = io.list_names("proofs/.incoming") else panic("there's one draft")
  io.open_to_write("proofs/.incoming/{name}").write_at(0, "OPEN")
  expect folder.publish(draft) fails io.Error { reason: :changed, .. }
}

test "a disk that chooses its own group is left to it, unless the folder passes one on" {
  Fs.group = 100
  folder = open("proofs")
  _ = folder.publish(draft_of(folder, "OPEN"))
  expect file_details.metadata("proofs/sign.svg", follow: false)?.group == 100
  expect FileControl.chown_in never called
}

test "a proof is stored even if the system refuses its group, and the log says so" {
  folder = open("proofs")
  file_details.chown("proofs", none, 4321)
  file_details.chmod("proofs", 0o2770)
  FileControl.chown_in.answer_next(:failed(:denied))
  _ = folder.publish(draft_of(folder, "OPEN"))
  expect io.read_text("proofs/sign.svg") == "OPEN"
  expect file_details.metadata("proofs/sign.svg", follow: false)?.group == 0
  expect Log.line.calls.map(call => "{call.args.s}") is [line]
    and line.contains("couldn't give sign.svg the group")
}
