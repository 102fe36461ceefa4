import system { FakeDisk }

with Fs, Disk, FileInfo, FileControl = FakeDisk.new()

fn is_resend(latest: [u8], sent: [u8]) -> Bool {
  Fs.files["proofs/sign.svg"] = copy latest
  Fs.files["draft"] = copy sent
  sync_if_same(io.Folder.open_to_edit("proofs"), "sign.svg", io.open("draft"))
}

test "every byte is compared, wherever the chunks end" {
  size = each(0, 1, chunk_size - 1, chunk_size, chunk_size + 1, 2 * chunk_size)
  drawing = List.filled_by(size, at => u8(at % 251))
  longer = concat([drawing, [0]])
  expect is_resend(drawing, drawing)
  expect not is_resend(drawing, longer) and not is_resend(longer, drawing)
  for at in [0, size / 2, size - 1] {
    var corrected = copy drawing
    edit byte = corrected.get(at) else continue
    byte += 1
    expect not is_resend(drawing, corrected)
  }
}

test "a shutdown or a draft that can't be read is a failure, and not a difference" {
  if each(true, false) {
    Disk.read_at_yielding.answer_next(:canceled)
  } else {
    Disk.read_at_yielding.answer_next(:ok(0))
    Disk.read_at_yielding.answer_next(:failed(:other))
  }

  expect is_resend("", "") fails io.Error { .. }
}
