// A log that starts or resumes in the hour that the clocks repeat doesn't say which time round it
// is. It's taken for the first, and a later row may show that it was the second.
import ./local_time { When }
import ./timeline { Time }

// The clocks may have gone back by `change` seconds in the gap before this line.
data Guess { line_number: Int, gap: Int, change: Int }

pub type Guesses {
  open: Guess? = none,                  // It has the longest gap so far in this hour.
  pub readonly wrong_lines: List<Int>,  // These came the second time round.
}

pub fn Guesses.new(take wrong_lines: List<Int>) -> Guesses { Guesses { wrong_lines } }

// Takes a row that was recorded `at`, after one at `before`.
pub fn Guesses.note_row(
  edit self,
  line_number: Int,
  when: When,
  at: Time,
  before: Time?,
  settle_seconds: Int,
) {
  gap = if before is some(last) { at - last } else { Int.max_value() }
  if @open is some(guess) and gap >= guess.change {
    // Had the clocks already gone back, this row would follow straight on.
    if gap - guess.change <= settle_seconds { @wrong_lines.push(guess.line_number) }
    @open = none
  }

  if at == when.last {
    @open = none
  } else if gap > (@open?.gap else settle_seconds) {
    @open = Guess { line_number, gap, change: when.last - when.first }
  }
}
