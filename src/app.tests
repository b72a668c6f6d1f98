import ./samples {
  acid, all_day, cold_water, detergent, leak, milk, parlor, repeated, shortened, still, warm_water,
}

// Rows that may be good, misdosed, still, incomplete or damaged.
table Cells       | text: Str {
  warm_water      | "40,100,0.5"
  cold_water      | "15,100,0.5"
  detergent       | "70,100,12"
  weak_detergent  | "70,100,8"
  acid            | "40,100,4.5"
  weak_acid       | "40,100,2.5"
  leak            | "15,100,2.5"
  milk            | "35,20,4.8"
  still           | "25,0.3,0"
  no_temperature  | ",100,4.5"
  no_flow         | "70,,12"
  no_conductivity | "40,100,"
  dead_probe      | "35,20,-999"
  dead_meter      | "34,,4.8"
  too_few         | "40,100"
  open_quote      | "40,\"100,0.5"
  not_ascii       | "40°,100,0.5"
}

table Pace | seconds: Int {
  steady   | 1
  repeated | 0
  gap      | 3
  backward | -1
}

table Ending | text: Str {
  unix       | "\n"
  windows    | "\r\n"
  blank_line | "\n\n"
  lost       | ""
}

type Count = Int where 1 <= it <= 4
data Rows { cells: Cells, pace: Pace, count: Count, ending: Ending }
type Splices = List<(u8, Rows)> where it.size <= 12

fn brief(recipe: Recipe) -> Recipe {
  shortened(recipe, stages: 3, milking: 3, settle: 2, drain: 2, end: 6)
}

// Returns the log of a good wash, with these rows spliced into it.
fn spliced_log(splices: Splices) -> List<u8> {
  stages: List<Cells> = [:warm_water, :detergent, :cold_water, :acid, :cold_water]
  var parts = stages
    .flat_map(cells => [cells, Cells.still])
    .map(cells => Rows { cells, pace: :steady, count: 3, ending: :unix })
  for (place, rows) in splices { parts.insert(place % (parts.size + 1), rows) }

  var text = "time,temperature,flow,conductivity\n", at = 100
  for rows in parts {
    for _ in 0..rows.count {
      at += rows.pace.seconds
      text.add("{at},{rows.cells.text}{rows.ending.text}")
    }
  }

  text.into_bytes()
}

fn opened_on(log: [u8], recipe: Recipe) -> App {
  var panel = App.new(recipe)
  panel.receive(log)
  panel
}

test "the log that rows are spliced into passes without them" {
  expect opened_on(spliced_log([]), brief(each(parlor(), all_day()))).history.is_clean()
}

test "at every byte of any log, the panel is as if it had just been opened" (splices: Splices) {
  set_time_limit(120s)
  log = spliced_log(splices)
  recipe = brief(each(parlor(), all_day()))
  var watching = App.new(recipe)
  for size in 0..=log.size {
    watching.receive(log[..size])

    // Between line endings, one byte is much like another.
    if size % 16 == 0 or log[size - 1] == '\n' { expect watching == opened_on(log[..size], recipe) }
  }
}

test "if a log jumps, shrinks, is replaced or falls silent, the panel is as if just opened" (
  logs: [Splices; 2],
  polls: List<(Bool, u16, u8)>,
) {
  (first, second) = (spliced_log(logs[0]), spliced_log(logs[1]))
  recipe = brief(each(parlor(), all_day()))
  var watching = App.new(recipe), lines = List<u8>(), quiet = 0s
  for (is_second, cut, silence) in polls {
    log = if is_second { second[..] } else { first[..] }
    contents = log[..log.size - cut % (log.size + 1)]
    watching.pass_time(Duration.from_seconds(silence))
    watching.receive(contents)

    // The silence goes on until the log has a later second, or loses a line that it had.
    var opened = opened_on(contents, recipe)
    is_idle = contents.starts_with(lines)
      and opened.feed.last_time() == opened_on(lines, recipe).feed.last_time()
    quiet = if is_idle { quiet + Duration.from_seconds(silence) } else { 0s }
    opened.pass_time(quiet)
    expect watching == opened
    lines = copy contents[..(contents.find_last('\n') else -1) + 1]
  }
}

// Returns the log with this in place of the temperature, or else the conductivity, of some lines.
fn with_cells(log: [u8], places: [(u8, Bool)], cell: Str) -> Text {
  var lines = log.utf8_lossy().lines().map(line => line.split(',').map(text => "{text}"))
  for (place, is_temperature) in places {
    edit cells = lines[1 + place % (lines.size - 1)]
    if cells.size == 4 {
      cells[if is_temperature { 1 } else { 3 }] = cell
    }
  }

  lines.map(cells => "{cells.join(",")}\n").join("")
}

test "in any log, a probe's -999 or less gives just the answers that a blank does" (
  splices: Splices,
  places: List<(u8, Bool)>,
  below: u16,
) {
  (log, recipe) = (spliced_log(splices), brief(each(parlor(), all_day())))
  blank = opened_on(with_cells(log, places, ""), recipe)
  dead = opened_on(with_cells(log, places, "{-999.0 - F64(below) / 4.0}"), recipe)
  expect (dead.history, dead.wash(), dead.trends) == (blank.history, blank.wash(), blank.trends)
}
