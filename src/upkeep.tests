import system { FakeDisk }

with Fs, Disk, FileInfo, FileControl = FakeDisk.new(), Process = unix.FakeProcess.new()

const old_draft = "316f7b39-bfe7-4597-8c83-9d94c390cf82"

test "a start removes old drafts, and nothing else" {
  kept = each("sign.svg", old_draft, ".incoming/notes.txt", ".incoming/{old_draft}.svg")
  Fs.files["proofs/.incoming/{old_draft}"] = "OP"
  Fs.files["proofs/{kept}"] = "OPEN"
  prepare_at_start("proofs")
  expect Fs.files.keys() == ["proofs/{kept}"]
}

test "a link or a subfolder isn't taken for a draft, whatever its name" {
  path: Path = "proofs/.incoming/{old_draft}"
  io.make_private_folders("proofs/.incoming")
  if each(true, false) { io.make_folders(path) } else { file_details.make_symlink("sub", path) }
  prepare_at_start("proofs")
  expect io.exists(path)
}

test "a link in place of the drafts' subfolder stops the start, and nothing is removed" {
  Fs.files["proofs/sub/sign.svg"] = "OPEN"
  Fs.files["proofs/sub/{old_draft}"] = "OPEN"
  Fs.files["proofs/{old_draft}"] = "OPEN"
  Fs.files["outside/{old_draft}"] = "OPEN"
  file_details.make_symlink(each<Path>("sub", ".", "../outside", "nowhere"), "proofs/.incoming")
  expect prepare_at_start("proofs") fails io.Error { reason: :link, .. }
  expect Fs.files.size == 4
}

test "a running server refuses another user's subfolder just when a start would" {
  Fs.ignores_modes = true
  prepare_at_start("proofs")
  file_details.chown("proofs", each(0, 1000, 1001), none)
  file_details.chmod("proofs", each(0o755, 0o2770, 0o757, 0o1777))
  file_details.chown("proofs/.incoming", each(0, 1000, 1001, 1002), none)
  Fs.user = 1000
  Process.own_user = 1000

  would_start = {
    make_drafts_folder("proofs")
    true
  } catch _ {
    false
  }

  if would_start {
    _ = prepare_for_upload("proofs")
  } else {
    expect prepare_for_upload("proofs") fails io.Error { reason: :denied, .. }
  }
}
