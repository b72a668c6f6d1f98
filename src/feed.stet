// Feeds a wash, or a day of milkings and washes, from the contents of a log that keeps changing.
import ./guesses { Guesses }
import ./history { History, are_cut_from }
import ./ignored { Ignored, IgnoredLine }
import ./local_time { When, Zone }
import ./reading { Reading }
import ./recipe { Recipe }
import ./recording { Recording }
import ./report { Report }
import ./rows { Columns, Problem, Row }
import ./timeline { Second, Time, adds_row, has_same_rows, is_backward }

// A row that's more than `settle_seconds` ahead of the last. Its time may be garbled, so it waits
// for the next row. `ignored_ahead` counts the ignored lines just ahead of it.
data Jump { at: Time, row: Row, line_number: Int, ignored_ahead: Int }

pub type Feed {
  pub readonly recording: Recording,
  pub readonly ignored: Ignored = Ignored.new(),
  pub readonly has_unfinished_line: Bool = false,
  zone: Zone?,
  guesses: Guesses = Guesses.new([]),
  columns: Columns? = none,
  pub readonly consumed: List<u8> = [],
  line_count: Int = 0,
  jump: Jump? = none,
}
  claim if @jump is some(jump) {
    @recording.last_time() is some(last) and jump.at > last + @recording.recipe().settle_seconds
  }

spec fn is_jump(recipe: Recipe, seconds: [Second], at: Time) -> Bool {
  seconds.last() is some(last) and at > last.at + recipe.settle_seconds
}

pub fn Feed.new(take recipe: Recipe) -> Feed {
  claim result.recording.seconds().size == 0

  Feed { zone: recipe.time_zone.map(name => Zone.new(name)), recording: Recording.new(recipe) }
}

pub fn Feed.recipe(self) -> read Recipe { @recording.recipe() }

// The latest second that's been recorded.
pub fn Feed.last_time(self) -> Time? {
  claim result == @recording.seconds().last()?.at

  @recording.last_time()
}

// `is_called_over` ends a wash that's under way, for a reason that isn't in the log.
pub fn Feed.history(self, is_called_over: Bool = false) -> History {
  // Without `milking`, the one entry is the report on every row that was recorded.
  claim if @recording is :one_wash(wash, _) {
    result.entries.size == 1
      and result.entries[0].kind is :wash(shown, rows)
      and identical(rows, wash)
      and identical(shown, Report.of(wash.value, is_called_over))
  }

  // With it, each wash is judged on the rows that were recorded.
  claim if @recording is :all_day(day) { are_cut_from(result.entries, day.ticks()) }

  // Whatever came before, a log that ends in a milking's worth of ignored lines isn't clean.
  claim if @recording is :all_day(_)
      and @recipe().milking is some(milking)
      and @ignored.in_a_row >= milking.seconds {
    not result.is_clean()
  }

  @recording.history(
    @ignored.latest_run(@recipe(), @last_time(), @ignored.in_a_row),
    is_called_over,
  )
}

pub fn Feed.is_continued_by(self, contents: [u8]) -> Bool { contents.starts_with(@consumed) }

// What a new feed makes of these whole lines, taken one at a time.
spec fn fed_lines(recipe: Recipe, lines: [u8]) -> Feed? {
  if lines.is_empty() { return Feed.new(recipe) }
  start = whole_lines(lines[..lines.size - 1]).size
  with_line(try fed_lines(recipe, lines[..start]), lines[start..])
}

spec fn whole_lines(log: [u8]) -> [u8] {
  claim result.is_prefix_of(log)

  log[..(log.find_last('\n') else -1) + 1]
}

fn with_line(feed: Feed, line: [u8]) -> Feed? {
  var next = copy feed
  next.take_line(line)
  next
}

// All that's in the feed follows from its recipe and this log, and not from how the log arrived.
pub spec fn Feed.is_reading_of(self, log: [u8]) -> Bool {
  @consumed == whole_lines(log)
    and @has_unfinished_line == (@consumed.size < log.size)
    and @is_faithful()
}

// The feed is what a new one would make of the lines that it has consumed.
pub spec fn Feed.is_faithful(self) -> Bool {
  fed_lines(@recipe(), @consumed) is some(fresh)
    and identical(fresh, Feed { ..self, has_unfinished_line: false })
    and @consumed == whole_lines(@consumed)
}

// A log gives the same wash and warnings, however it grew, shrank or was replaced on the way.
pub proof fn one_log_one_result(watched: Feed, opened: Feed, log: [u8]) {
  require identical(watched.recipe(), opened.recipe())
  require watched.is_reading_of(log), opened.is_reading_of(log)
  claim identical(watched, opened)
}

// Takes the whole log as it now stands. If it has done anything but grow, the wash starts afresh,
// so that an old verdict never stands for a new log.
pub fn Feed.update(edit self, contents: [u8]) {
  claim if (old self).is_faithful() { @is_reading_of(contents) }
  claim identical(@recipe(), (old self).recipe())

  if not @is_continued_by(contents) { self = Feed.new(@recipe()) }
  @extend(contents[@consumed.size..])
}

// Takes all of the log that follows the lines that have been consumed.
pub fn Feed.extend(edit self, more: [u8]) {
  claim if (old self).is_faithful() { @is_reading_of(old @consumed + more) }
  claim identical(@recipe(), (old self).recipe())

  @has_unfinished_line = false

  // A line waits for its ending, since "1" may be the start of "12.5".
  var rest = more
  while rest.find('\n') is some(end) {
    invariant @consumed + rest == old @consumed + more and not @has_unfinished_line
    invariant identical(@recipe(), (old self).recipe())
    invariant if (old self).is_faithful() { @is_faithful() }

    @take_line(rest[..end + 1])
    rest = rest[end + 1..]
  }

  @has_unfinished_line = not rest.is_empty()
}

// Takes a line with its ending. If it shows that earlier rows came the second time round, the whole
// log is read again, knowing that.
fn Feed.take_line(edit self, line: [u8]) {
  claim @consumed == old @consumed + line
  claim identical(@recipe(), (old self).recipe())
  claim @has_unfinished_line == old @has_unfinished_line

  known = @guesses.wrong_lines.size
  @add_line(line)
  if @guesses.wrong_lines.size > known { self = @read_again() }
}

// Returns an empty feed that knows which lines came the second time round.
fn Feed.restarted(self) -> Feed {
  claim result.recording.seconds().size == 0

  Feed {
    ..Feed.new(copy @recipe()),
    guesses: Guesses.new(copy @guesses.wrong_lines),
    has_unfinished_line: @has_unfinished_line,
  }
}

fn with_added_line(feed: Feed, line: [u8]) -> Feed? {
  var next = copy feed
  next.add_line(line)
  next
}

// What the feed makes of these whole lines, if it never reads them again.
spec fn with_added_lines(feed: Feed, lines: [u8]) -> Feed? {
  if lines.is_empty() { return feed }
  start = whole_lines(lines[..lines.size - 1]).size
  with_added_line(try with_added_lines(feed, lines[..start]), lines[start..])
}

fn Feed.read_again(self) -> Feed {
  // Each line is added once and in its order, so no row is lost or doubled.
  claim identical(with_added_lines(@restarted(), @consumed), some(result))
  claim result.consumed == @consumed and result.has_unfinished_line == @has_unfinished_line
  claim identical(result.recipe(), @recipe())

  var again = @restarted()
  while again.consumed.size < @consumed.size {
    invariant again.consumed.is_prefix_of(@consumed)
      and again.consumed == whole_lines(again.consumed)
    invariant identical(with_added_lines(@restarted(), again.consumed), some(again))
    invariant identical(again.recipe(), @recipe())
    invariant again.has_unfinished_line == @has_unfinished_line

    rest = @consumed[again.consumed.size..]
    end = rest.find('\n') else panic("only whole lines are consumed")
    again.add_line(rest[..end + 1])
  }

  again
}

// A waiting jump has been recorded unchanged, unless this row came back from it. So has this
// row, unless it goes back in time, or is a jump and now waits.
spec fn Feed.has_taken(self, earlier: Feed, at: Time, reading: Reading) -> Bool {
  (before, after) = (earlier.recording.seconds(), @recording.seconds())
  kept = if earlier.jump is some(jump) and (is_backward(before, at) or at >= jump.at) {
    before + [Second { at: jump.at, readings: [jump.row.reading], stage: none }]
  } else {
    before
  }

  if is_jump(@recipe(), kept, at) {
    has_same_rows(after, kept)
      and @jump is some(jump)
      and jump.at == at
      and identical(jump.row.reading, reading)
  } else if is_backward(kept, at) {
    has_same_rows(after, kept) and @jump is none
  } else {
    adds_row(kept, after, at, reading) and @jump is none
  }
}

// Takes a line with its ending.
fn Feed.add_line(edit self, line: [u8]) {
  // Only a row that parses adds anything.
  claim if old @columns is some(columns)
      and not line.trim().is_empty()
      and columns.parse(line.trim(), old @zone) returns row {
    @has_taken(old self, (old self).time_of(row.when, @line_count), row.reading)
  } else {
    identical(@recording, old @recording) and identical(@jump, old @jump)
  }

  claim @consumed == old @consumed + line
  claim identical(@recipe(), (old self).recipe())
  claim @has_unfinished_line == old @has_unfinished_line

  @line_count += 1
  @read_line(line.trim()) catch problem {
    @ignored.add(IgnoredLine { number: @line_count, problem })
  }

  @consumed.extend(line)
}

fn Feed.read_line(edit self, line: [u8]) {
  if line.is_empty() { return }

  if @columns is some(columns) {
    row = columns.parse(line, @zone)
    @add_row(@time_of(row.when, @line_count), row)
  } else {
    @columns = Columns.of_header(line)
  }
}

// Returns the second that the next row's time means.
fn Feed.time_of(self, when: When, line_number: Int) -> Time {
  claim result == when.first or result == when.last

  if when.first == when.last or @guesses.wrong_lines.has(line_number) { return when.last }
  last = @last_time() else return when.first
  at = when.after(last, @recipe().end_seconds)
  jump = @jump else return at

  // The jump may be garbled, so the row follows whichever of the two it comes sooner after.
  onward = when.after(jump.at, @recipe().end_seconds)
  if onward < jump.at or 0 <= at - last < onward - jump.at { at } else { onward }
}

fn Feed.add_row(edit self, at: Time, take row: Row) {
  claim @has_taken(old self, at, (old row).reading)

  if @jump.take() is some(jump) {
    if @last_time() is some(last) and last <= at < jump.at {
      @ignored.add(IgnoredLine { number: jump.line_number, problem: :jumps_ahead })
    } else {
      @record(jump.at, jump.row, jump.line_number, jump.ignored_ahead) catch _ {
        panic("a jump is ahead")
      }
    }
  }

  if @last_time() is some(last) and at - last > @recipe().settle_seconds {
    @jump = Jump { at, row, line_number: @line_count, ignored_ahead: @ignored.in_a_row }
  } else {
    @record(at, row, @line_count, @ignored.in_a_row) catch _ { fail Problem.backward }
  }
}

fn Feed.record(edit self, at: Time, row: Row, line_number: Int, ignored_ahead: Int) {
  proved require @jump is none
  claim fails == is_backward((old self).recording.seconds(), at)
  claim if fails {
    identical(@recording.seconds(), (old self).recording.seconds())
  }

  claim if succeeds {
    adds_row((old self).recording.seconds(), @recording.seconds(), at, row.reading)
  }

  before = @last_time()
  ignored_run = @ignored.latest_run(@recipe(), before, ignored_ahead)
  @recording.add(at, row, ignored_run)
  @ignored.note_row(ignored_ahead, ignored_run)
  @guesses.note_row(line_number, row.when, at, before, @recipe().settle_seconds)
}
