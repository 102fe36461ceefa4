// Tells a new block from a repeated or a stray one.
import ./packet { block_size }

// Block numbers never start again at 0, so each one has a single meaning in an upload.
const last_number = 65_535

// How far an upload has got. It has stored the blocks from 1 to `blocks`.
pub data Progress { blocks: u16 = 0, is_complete: Bool = false }

pub type Verdict =
  | new
  | repeat

  // It has a number that the upload hasn't reached, or never will.
  | stray

  // It's the next block, but no number is left for the one that would have to follow it.
  | too_large

// Judges a block that came from the upload's own station.
pub fn Progress.judge(self, number: u16, size: Size) -> Verdict {
  claim (result == :repeat) == (1 <= number <= @blocks)
  claim (result == :new)
    == (not @is_complete and number == Int(@blocks) + 1 and (number < 65_535 or size < 512))

  if number == 0 { return :stray }
  if number <= @blocks { return :repeat }
  if @is_complete or number - 1 != @blocks { return :stray }
  if number == last_number and not is_final(size) { :too_large } else { :new }
}

// Counts a new block of this size.
pub fn Progress.advance(edit self, size: Size) {
  require @blocks < last_number
  claim @blocks == old @blocks + 1 and @is_complete == (size < 512)

  @blocks += 1
  @is_complete = is_final(size)
}

// Where the next block belongs in the file.
pub fn Progress.offset(self) -> Size { Int(@blocks) * block_size }

fn is_final(size: Size) -> Bool { size < block_size }
