test "only the next block is new" {
  progress = Progress { blocks: 2 }
  verdicts = [0, 1, 2, 3, 4].map(number => progress.judge(u16(number), 512))
  expect verdicts == [:stray, :repeat, :repeat, :new, :stray]
}

test "a short block ends the upload, even an empty one" {
  var progress = Progress {}
  progress.advance(512)
  expect not progress.is_complete and progress.offset() == 512

  progress.advance(each(0, 1, 511))
  expect progress.is_complete
  expect progress.judge(2, 0) == :repeat and progress.judge(3, 0) == :stray
}

test "the last number has to be a final block" {
  progress = Progress { blocks: 65_534 }
  expect progress.judge(65_535, 511) == :new and progress.judge(65_535, 512) == :too_large
  expect Progress { blocks: 65_535, is_complete: true }.judge(0, 0) == :stray
}
