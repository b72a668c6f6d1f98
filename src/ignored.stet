// The lines of the log that were ignored, and whether enough came in a row to hide a milking.
import ./recipe { Recipe }
import ./rows { Problem }
import ./timeline { Time }

pub data IgnoredLine { number: Int, problem: Problem }

// At least as many ignored lines in a row as a milking has seconds. They could hide one, so a wash
// that passed before them no longer leaves the line clean. `after` is the last second that was
// recorded ahead of them.
pub data IgnoredRun { after: Time }

pub type Ignored {
  pub readonly count: Int = 0,
  pub readonly first: IgnoredLine? = none,
  pub readonly in_a_row: Int = 0,   // These have come since the last row that was recorded.
  earlier_run: IgnoredRun? = none,  // The latest one before that row.
}

pub fn Ignored.new() -> Ignored { Ignored {} }

// The lines may be out of order, since a jump is only found out after any that follow it.
pub fn Ignored.add(edit self, line: IgnoredLine) {
  @count += 1
  @in_a_row += 1
  if line.number < (@first?.number else Int.max_value()) { @first = line }
}

// Returns the latest run, given that this many `lines` follow the row that was recorded at `last`.
pub fn Ignored.latest_run(self, recipe: Recipe, last: Time?, lines: Int) -> IgnoredRun? {
  could_hide_milking = recipe.milking is some(milking) and lines >= milking.seconds
  if could_hide_milking { IgnoredRun { after: try last } } else { @earlier_run }
}

// A row has been recorded, with this many `lines` just ahead of it and `run` as the latest run. Any
// other lines came while the row waited, so they follow it.
pub fn Ignored.note_row(edit self, lines: Int, run: IgnoredRun?) {
  (@in_a_row, @earlier_run) = (@in_a_row - lines, run)
}
