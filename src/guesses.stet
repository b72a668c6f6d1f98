// Picks the time round for a local time in the hour that the clocks repeat. A log that starts or
// resumes in that hour doesn't say which it is. It's taken for the first, and a later row may show
// that it was the second.
import ./local_time { When }
import ./timeline { Time }

// The clocks may have gone back by `change` seconds in the gap before this line.
data Guess { line_number: Int, gap: Int, change: Int }

pub type Guesses {
  open: Guess? = none,                  // It has the longest gap so far in this hour.
  pub readonly wrong_lines: List<Int>,  // These came the second time round.
}

pub fn Guesses.new(take wrong_lines: List<Int>) -> Guesses { Guesses { wrong_lines } }

// Returns the second that a row's time means. The row follows one that was recorded at `before`,
// and perhaps one at `jump` that's still waiting.
pub fn Guesses.pick(
  self,
  line_number: Int,
  when: When,
  before: Time?,
  jump: Time?,
  end_seconds: Int,
) -> Time {
  if when.first == when.last or @wrong_lines.has(line_number) { return when.last }
  last = before else return when.first
  at = when.after(last, end_seconds)
  ahead = jump else return at

  // The jump may be garbled, so the row follows whichever of the two it comes sooner after.
  onward = when.after(ahead, end_seconds)
  if onward < ahead or 0 <= at - last < onward - ahead { at } else { onward }
}

// Takes a row that was recorded `at`, after one at `before`.
pub fn Guesses.note_row(
  edit self,
  line_number: Int,
  when: When,
  at: Time,
  before: Time?,
  settle_seconds: Int,
) {
  gap = if before is some(last) { at - last } else { Int.max_value() }
  if @open is some(guess) and gap >= guess.change {
    // Had the clocks already gone back, this row would follow straight on.
    if gap - guess.change <= settle_seconds { @wrong_lines.push(guess.line_number) }
    @open = none
  }

  if at == when.last {
    @open = none
  } else if gap > (@open?.gap else settle_seconds) {
    @open = Guess { line_number, gap, change: when.last - when.first }
  }
}
