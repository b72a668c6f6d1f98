// Feeds a wash from the contents of a log that keeps changing.
import ./recipe { Recipe }
import ./rows { Columns, Problem }
import ./wash { Wash }

pub data BadLine { number: Int, problem: Problem }

pub type Feed {
  pub readonly wash: Wash,
  pub readonly bad_line_count: Int = 0,
  pub readonly first_bad_line: BadLine? = none,
  pub readonly has_unfinished_line: Bool = false,
  columns: Columns? = none,
  consumed: List<u8> = [],
  line_count: Int = 0,
}

pub fn Feed.new(take recipe: Recipe) -> Feed { Feed { wash: Wash.new(recipe) } }

pub fn Feed.is_continued_by(self, contents: [u8]) -> Bool { contents.starts_with(@consumed) }

// Takes the whole log as it now stands. If it has done anything but grow, the wash starts afresh,
// so that an old verdict never stands for a new log.
pub fn Feed.update(edit self, contents: [u8]) {
  if not @is_continued_by(contents) { self = Feed.new(@wash.recipe) }

  // A line waits for its ending, since "1" may be the start of "12.5".
  var rest = contents[@consumed.size..]
  while rest.find('\n') is some(end) {
    @line_count += 1
    @add_line(rest[..end].trim()) catch problem {
      @bad_line_count += 1
      @first_bad_line = @first_bad_line else BadLine { number: @line_count, problem }
    }

    @consumed.extend(rest[..end + 1])
    rest = rest[end + 1..]
  }

  @has_unfinished_line = not rest.is_empty()
}

fn Feed.add_line(edit self, line: [u8]) {
  if line.is_empty() { return }

  if @columns is some(columns) {
    (at, reading) = columns.parse(line)
    @wash.add(at, reading) catch _ { fail Problem.backward }
  } else {
    @columns = Columns.of_header(line)
  }
}
