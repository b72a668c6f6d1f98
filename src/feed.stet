// Follows the contents of a log that keeps changing: it cuts them into lines, and those into rows.
import ./history { History, are_cut_from }
import ./ignored { IgnoredLine }
import ./intake { Intake }
import ./local_time { Zone }
import ./recipe { Recipe }
import ./report { Report }
import ./rows { Columns }
import ./timeline { Time }

pub type Feed {
  pub readonly intake: Intake,
  pub readonly consumed: List<u8> = [],  // The whole lines that have been taken.
  pub readonly has_unfinished_line: Bool = false,
  line_count: Int = 0,
  columns: Columns? = none,
  zone: Zone?,
}

pub fn Feed.new(take recipe: Recipe) -> Feed {
  claim result.intake.seconds().size == 0

  Feed { zone: recipe.time_zone.map(name => Zone.new(name)), intake: Intake.new(recipe) }
}

pub fn Feed.recipe(self) -> read Recipe { @intake.recording.recipe() }

// The latest second that's been recorded.
pub fn Feed.last_time(self) -> Time? {
  claim result == @intake.seconds().last()?.at

  @intake.recording.last_time()
}

// `is_called_over` ends a wash that's under way, for a reason that isn't in the log.
pub fn Feed.history(self, is_called_over: Bool = false) -> History {
  // Without `milking`, the one entry is the report on every row that was recorded.
  claim if @intake.recording is :one_wash(wash, _) {
    result.entries.size == 1
      and result.entries[0].kind is :wash(shown, rows)
      and identical(rows, wash)
      and identical(shown, Report.of(wash.value, is_called_over))
  }

  // With it, each wash is judged on the rows that were recorded.
  claim if @intake.recording is :all_day(day) { are_cut_from(result.entries, day.ticks()) }

  // Whatever came before, a log that ends in a milking's worth of ignored lines isn't clean.
  claim if @intake.recording is :all_day(_)
      and @recipe().milking is some(milking)
      and @intake.ignored.in_a_row >= milking.seconds {
    not result.is_clean()
  }

  @intake.history(is_called_over)
}

pub fn Feed.is_continued_by(self, contents: [u8]) -> Bool { contents.starts_with(@consumed) }

// What a new feed makes of these whole lines, taken one at a time.
spec fn fed_lines(recipe: Recipe, lines: [u8]) -> Feed? {
  if lines.is_empty() { return Feed.new(recipe) }
  start = whole_lines(lines[..lines.size - 1]).size
  with_line(try fed_lines(recipe, lines[..start]), lines[start..])
}

spec fn whole_lines(log: [u8]) -> [u8] {
  claim result.is_prefix_of(log)

  log[..(log.find_last('\n') else -1) + 1]
}

fn with_line(feed: Feed, line: [u8]) -> Feed? {
  var next = copy feed
  next.take_line(line)
  next
}

// All that's in the feed follows from its recipe and this log, and not from how the log arrived.
pub spec fn Feed.is_reading_of(self, log: [u8]) -> Bool {
  @consumed == whole_lines(log)
    and @has_unfinished_line == (@consumed.size < log.size)
    and @is_faithful()
}

// The feed is what a new one would make of the lines that it has consumed.
pub spec fn Feed.is_faithful(self) -> Bool {
  fed_lines(@recipe(), @consumed) is some(fresh)
    and identical(fresh, Feed { ..self, has_unfinished_line: false })
    and @consumed == whole_lines(@consumed)
}

// A log gives the same wash and warnings, however it grew, shrank or was replaced on the way.
pub proof fn one_log_one_result(watched: Feed, opened: Feed, log: [u8]) {
  require identical(watched.recipe(), opened.recipe())
  require watched.is_reading_of(log), opened.is_reading_of(log)
  claim identical(watched, opened)
}

// Takes the whole log as it now stands. If it has done anything but grow, the wash starts afresh,
// so that an old verdict never stands for a new log.
pub fn Feed.update(edit self, contents: [u8]) {
  claim if (old self).is_faithful() { @is_reading_of(contents) }
  claim identical(@recipe(), (old self).recipe())

  if not @is_continued_by(contents) { self = Feed.new(@recipe()) }
  @extend(contents[@consumed.size..])
}

// Takes all of the log that follows the lines that have been consumed.
pub fn Feed.extend(edit self, more: [u8]) {
  claim if (old self).is_faithful() { @is_reading_of(old @consumed + more) }
  claim identical(@recipe(), (old self).recipe())

  @has_unfinished_line = false

  // A line waits for its ending, since "1" may be the start of "12.5".
  var rest = more
  while rest.find('\n') is some(end) {
    invariant @consumed + rest == old @consumed + more and not @has_unfinished_line
    invariant identical(@recipe(), (old self).recipe())
    invariant if (old self).is_faithful() { @is_faithful() }

    @take_line(rest[..end + 1])
    rest = rest[end + 1..]
  }

  @has_unfinished_line = not rest.is_empty()
}

// Takes a line with its ending. If it shows that earlier rows came the second time round, the whole
// log is read again, knowing that.
fn Feed.take_line(edit self, line: [u8]) {
  claim @consumed == old @consumed + line
  claim identical(@recipe(), (old self).recipe())
  claim @has_unfinished_line == old @has_unfinished_line

  known = @intake.wrong_guesses()
  @add_line(line)
  if @intake.wrong_guesses() > known { self = @read_again() }
}

// Returns an empty feed that knows which lines came the second time round.
fn Feed.restarted(self) -> Feed {
  claim result.intake.seconds().size == 0

  Feed {
    ..Feed.new(copy @recipe()),
    intake: @intake.restarted(),
    has_unfinished_line: @has_unfinished_line,
  }
}

fn with_added_line(feed: Feed, line: [u8]) -> Feed? {
  var next = copy feed
  next.add_line(line)
  next
}

// What the feed makes of these whole lines, if it never reads them again.
spec fn with_added_lines(feed: Feed, lines: [u8]) -> Feed? {
  if lines.is_empty() { return feed }
  start = whole_lines(lines[..lines.size - 1]).size
  with_added_line(try with_added_lines(feed, lines[..start]), lines[start..])
}

fn Feed.read_again(self) -> Feed {
  // Each line is added once and in its order, so no row is lost or doubled.
  claim identical(with_added_lines(@restarted(), @consumed), some(result))
  claim result.consumed == @consumed and result.has_unfinished_line == @has_unfinished_line
  claim identical(result.recipe(), @recipe())

  var again = @restarted()
  while again.consumed.size < @consumed.size {
    invariant again.consumed.is_prefix_of(@consumed)
      and again.consumed == whole_lines(again.consumed)
    invariant identical(with_added_lines(@restarted(), again.consumed), some(again))

    rest = @consumed[again.consumed.size..]
    end = rest.find('\n') else panic("only whole lines are consumed")
    again.add_line(rest[..end + 1])
  }

  again
}

// Takes a line with its ending.
fn Feed.add_line(edit self, line: [u8]) {
  // Only a row that parses adds anything.
  claim if old @columns is some(columns)
      and not line.trim().is_empty()
      and columns.parse(line.trim(), old @zone) returns row {
    @intake.has_taken(old @intake, (old @intake).time_of(row.when, @line_count), row.reading)
  } else {
    @intake.has_taken_nothing(old @intake)
  }

  claim @consumed == old @consumed + line
  claim identical(@recipe(), (old self).recipe())
  claim @has_unfinished_line == old @has_unfinished_line

  @line_count += 1
  @read_line(line.trim()) catch problem {
    @intake.ignore(IgnoredLine { number: @line_count, problem })
  }

  @consumed.extend(line)
}

fn Feed.read_line(edit self, line: [u8]) {
  if line.is_empty() { return }

  if @columns is some(columns) {
    row = columns.parse(line, @zone)
    @intake.add(row, @line_count)
  } else {
    @columns = Columns.of_header(line)
  }
}
