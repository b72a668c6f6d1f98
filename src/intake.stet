// Decides which rows are recorded, and at what time. A row that jumps ahead may have a garbled
// time, so it waits for the next one.
import ./guesses { Guesses }
import ./history { History }
import ./ignored { Ignored, IgnoredLine }
import ./local_time { When }
import ./reading { Reading }
import ./recipe { Recipe }
import ./recording { Recording }
import ./rows { Problem, Row }
import ./timeline { Second, Time, adds_row, has_same_rows, is_backward }

// A row as it came. `ignored_ahead` counts the ignored lines just ahead of it.
data Arrival { at: Time, row: Row, line_number: Int, ignored_ahead: Int }

pub type Intake {
  pub readonly recording: Recording,
  pub readonly ignored: Ignored = Ignored.new(),
  guesses: Guesses = Guesses.new([]),
  jump: Arrival? = none,
}
  claim if @jump is some(jump) {
    @recording.last_time() is some(last) and jump.at > last + @recording.recipe().settle_seconds
  }

// Every row that has been recorded.
pub spec fn Intake.seconds(self) -> [Second] { @recording.seconds() }

pub fn Intake.new(take recipe: Recipe) -> Intake { Intake { recording: Recording.new(recipe) } }

// Counts the lines that have turned out to come the second time round, after they were taken.
pub fn Intake.wrong_guesses(self) -> Size { @guesses.wrong_lines.size }

// Returns an empty intake that knows those lines.
pub fn Intake.restarted(self) -> Intake {
  Intake { ..Intake.new(@recording.recipe()), guesses: Guesses.new(copy @guesses.wrong_lines) }
}

pub fn Intake.history(self, is_called_over: Bool) -> History {
  ignored_run = @ignored.latest_run(@recording.recipe(), @recording.last_time(), @ignored.in_a_row)
  @recording.history(ignored_run, is_called_over)
}

spec fn is_jump(recipe: Recipe, seconds: [Second], at: Time) -> Bool {
  seconds.last() is some(last) and at > last.at + recipe.settle_seconds
}

// A waiting jump has been recorded unchanged, unless this row came back from it. So has this
// row, unless it goes back in time, or is a jump and now waits.
pub spec fn Intake.has_taken(self, earlier: Intake, at: Time, reading: Reading) -> Bool {
  (before, after) = (earlier.seconds(), @seconds())
  kept = if earlier.jump is some(jump) and (is_backward(before, at) or at >= jump.at) {
    before + [Second { at: jump.at, readings: [jump.row.reading], stage: none }]
  } else {
    before
  }

  if is_jump(@recording.recipe(), kept, at) {
    has_same_rows(after, kept)
      and @jump is some(jump)
      and jump.at == at
      and identical(jump.row.reading, reading)
  } else if is_backward(kept, at) {
    has_same_rows(after, kept) and @jump is none
  } else {
    adds_row(kept, after, at, reading) and @jump is none
  }
}

pub spec fn Intake.has_taken_nothing(self, earlier: Intake) -> Bool {
  identical(@recording, earlier.recording) and identical(@jump, earlier.jump)
}

pub fn Intake.ignore(edit self, line: IgnoredLine) { @ignored.add(line) }

// Returns the second that the next row's time means.
pub fn Intake.time_of(self, when: When, line_number: Int) -> Time {
  claim result == when.first or result == when.last

  end_seconds = @recording.recipe().end_seconds
  @guesses.pick(line_number, when, @recording.last_time(), @jump?.at, end_seconds)
}

// Fails if the row goes back in time.
pub fn Intake.add(edit self, take row: Row, line_number: Int) {
  claim @has_taken(old self, (old self).time_of((old row).when, line_number), (old row).reading)
  claim identical(@recording.recipe(), (old @recording).recipe())

  at = @time_of(row.when, line_number)
  if @jump.take() is some(jump) {
    if @recording.last_time() is some(last) and last <= at < jump.at {
      @ignore(IgnoredLine { number: jump.line_number, problem: :jumps_ahead })
    } else {
      @record(jump) catch _ { panic("a jump is ahead") }
    }
  }

  arrival = Arrival { at, row, line_number, ignored_ahead: @ignored.in_a_row }
  if @recording.last_time() is some(last) and at - last > @recording.recipe().settle_seconds {
    @jump = arrival
  } else {
    @record(arrival) catch _ { fail Problem.backward }
  }
}

fn Intake.record(edit self, arrival: Arrival) {
  proved require @jump is none
  claim fails == is_backward((old self).seconds(), arrival.at)
  claim if fails { identical(@seconds(), (old self).seconds()) }
  claim if succeeds {
    adds_row((old self).seconds(), @seconds(), arrival.at, arrival.row.reading)
  }

  Arrival { at, row, line_number, ignored_ahead } = arrival
  before = @recording.last_time()
  ignored_run = @ignored.latest_run(@recording.recipe(), before, ignored_ahead)
  @recording.add(at, row, ignored_run)
  @ignored.note_row(ignored_ahead, ignored_run)
  @guesses.note_row(line_number, row.when, at, before, @recording.recipe().settle_seconds)
}
