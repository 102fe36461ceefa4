import file_details
import system { FakeDisk }

with Fs, Disk, FileInfo, FileControl = FakeDisk.new()

fn sign() -> ProofName { ProofName.read("sign.svg") else panic("it's a plain name") }

fn draft_of(folder: ProofFolder, text: Str) -> Draft {
  draft = folder.new_draft()
  draft.write(0, text)
  draft
}

fn has_drafts() -> Bool { not io.list_names("proofs/.incoming").is_empty() }

test "a draft appears only when it's published, and then outlasts a power cut" {
  (folder, _lock) = open("proofs")
  draft = draft_of(folder, "OPEN")
  expect not folder.has(sign())

  folder.publish(draft, sign())
  expect folder.has(sign()) and not has_drafts()

  Disk.restart(each(0..10))
  expect io.read_text("proofs/sign.svg") == "OPEN"
}

test "a draft can't replace a proof that arrived in the meantime" {
  (folder, _lock) = open("proofs")
  late = draft_of(folder, "CLOSED")
  folder.publish(draft_of(folder, "OPEN"), sign())
  expect folder.publish(late, sign()) fails io.Error { reason: :exists, .. }
  expect io.read_text("proofs/sign.svg") == "OPEN" and not has_drafts()
}

test "a link in the folder can't lead a proof out of it" {
  (folder, _lock) = open("proofs")
  file_details.make_symlink("../outside", "proofs/sign.svg")
  expect folder.has(sign())
  expect folder.publish(draft_of(folder, "OPEN"), sign()) fails io.Error { reason: :exists, .. }
  expect not io.exists("outside")
}

test "a draft that's dropped is removed" {
  (folder, _lock) = open("proofs")
  _ = draft_of(folder, "OPEN")
  expect not has_drafts()
}

test "opening the folder removes old drafts, and nothing else" {
  Fs.files["proofs/.incoming/left"] = "OP"
  Fs.files["proofs/sign.svg"] = "OPEN"
  _ = open("proofs")
  expect not has_drafts() and io.read_text("proofs/sign.svg") == "OPEN"
}

test "a second server can't open the folder, and leaves the drafts alone" {
  (folder, _lock) = open("proofs")
  _draft = draft_of(folder, "OPEN")
  expect open("proofs") fails io.Error { reason: :busy, .. }
  expect has_drafts()
}

test "uploads go on after somebody removes the drafts' subfolder" {
  (folder, _lock) = open("proofs")
  io.remove_tree("proofs/.incoming")
  folder.publish(draft_of(folder, "OPEN"), sign())
  expect folder.has(sign())
}
