// Decides when an upload that waits for a block repeats its last acknowledgment, as a reminder.
//
// The server can't tell a pause from a loss. After a pause, curl answers each reminder with a copy
// of its block, which has to be acknowledged, and so the copies go round until the upload ends.
// Those acknowledgments use up reminders too, so later pauses add no more.

// How long after a new block each reminder is due. curl allows about one copy for each 5 seconds of
// its --max-time, and adds one itself after a pause that long, so the second comes late.
const delays = [2s, 16s]

// How often the upload should ask whether one is due.
pub const check_interval = 2s

// The reminders of the wait for one block.
pub type Reminders { used: Int }

pub fn Reminders.new() -> Reminders { Reminders { used: 0 } }

// Acknowledging a repeated block takes the place of the next reminder.
pub fn Reminders.note_repeated_block(edit self) { @used += 1 }

// Returns whether to send a reminder now, and counts it if so. A repeated request is owed one
// whatever the time, even if they've all been used.
pub fn Reminders.take_due(edit self, waited: Duration, has_repeated_request: Bool) -> Bool {
  is_due = has_repeated_request or (delays.get(@used) is some(delay) and waited >= delay)
  if is_due { @used += 1 }
  is_due
}
