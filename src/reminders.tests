// The seconds at which reminders go out, if the station repeats its block or request at these.
fn sent_at(repeated_blocks: [Int] = [], repeated_requests: [Int] = []) -> List<Int> {
  var reminders = Reminders(), times = List<Int>()
  for second in 1..90 {
    if repeated_blocks.has(second) { reminders.note_repeated_block() }
    if reminders.take_due(1s * second, repeated_requests.has(second)) { times.push(second) }
  }

  times
}

test "there are two reminders, and each repeated block takes the place of the next" {
  expect sent_at() == [2, 16]
  expect sent_at(repeated_blocks: [1]) == [16]
  expect sent_at(repeated_blocks: [5]) == [2]
  expect sent_at(repeated_blocks: [1, 5, 9]) == []
}

test "a repeated request always gets a reminder, which counts as one of the two" {
  expect sent_at(repeated_requests: [2]) == [2, 16]
  expect sent_at(repeated_requests: [6]) == [2, 6]
  expect sent_at(repeated_requests: [30, 40]) == [2, 16, 30, 40]
}
