import time
import ./looks
import ./printout
import ./report { Report }
import ./samples {
  Spell, a_milking, all_day, by_the_book, chicago, cold_water, detergent, good_wash, header,
  hot_water, idle, leak, local_rows, log_of, milk, on_clean_line, one_round, parlor, pumped,
  repeated, replacing, shortened, spell, still, wash_of, with_bad_lines,
}

fn fed(contents: [u8], recipe: Recipe = parlor()) -> Feed {
  var made = Feed.new(recipe)
  made.update(contents)
  made
}

test "a log gives the same wash, wherever it's cut as it grows" (cuts: List<u16>) {
  whole = log_of(by_the_book).replace("\n", "\r\n")
  var growing = Feed.new(parlor())
  for size in cuts.map(cut => cut % whole.size).sorted() { growing.update(whole.bytes[..size]) }
  growing.update(whole)
  expect growing.wash == wash_of(by_the_book) and growing == fed(whole)
}

test "half a line isn't a reading" {
  partial = fed(log_of([]) + "0,40,100,1")
  expect partial.wash.timeline.seconds.is_empty() and partial.has_unfinished_line
}

test "a log that's emptied or rewritten starts a new wash" {
  var watched = fed(log_of(by_the_book))
  expect Report.of(watched.wash).verdict is :passed

  next = each("", log_of(replacing(1, [spell(hot_water, 240)])))
  watched.update(next)
  expect watched == fed(next) and Report.of(watched.wash).verdict is not :passed
}

test "bad lines are counted, and the rest are still read" {
  damaged = fed(log_of([]) + "5,40,100,1\n\n\"oops\n4,40,100,1\n6,40,100,1\n")
  expect damaged.wash.timeline.seconds.map(second => second.at) == [5, 6]
  expect damaged.bad_line_count == 2
  expect damaged.first_bad_line == BadLine { number: 4, problem: :not_csv }
}

test "a pass doesn't stand once the logger has restarted its clock" {
  count = each(14, 15)
  again = List.filled_by(count, at => "{at},40,100,4.5\n").join("")
  shown = Report.of(fed(log_of(by_the_book) + again).wash)
  expect shown.verdict == if count < 15 { :passed } else { :failed }
  expect shown.causes.any(cause => cause.subject == "Log") == (count == 15)
}

test "nothing is read under a bad header" {
  unnamed = fed(log_of(by_the_book).replace("flow", "speed"))
  expect unnamed.wash.timeline.seconds.is_empty()
  expect unnamed.first_bad_line == BadLine { number: 1, problem: :bad_header }
}

test "one row that's far in the future is ignored, and the rest are read" {
  garbled = fed(log_of(good_wash).replace("\n100,", "\n99999,70,100,12\n100,"))
  expect Report.of(garbled.wash).verdict is :passed
  expect Report.of(garbled.wash).bars == Report.of(wash_of(good_wash)).bars
  expect garbled.bad_line_count == 1 and garbled.first_bad_line?.number == 102
}

test "a clock that's put forward, and stays there, is believed" {
  var spells = good_wash
  spells[1].seconds = 10
  spells.insert(2, spell(none, 300))
  spells.insert(3, spell(still, 10))
  later = fed(log_of(spells))
  expect Report.of(later.wash).verdict is :passed and later.bad_line_count == 0
  expect later.wash == wash_of(spells)
}

// Any step up to 15 is no jump.
type Step = Int where -20 <= it <= 20

test "a row is ignored for its time just if it goes back, or jumps ahead and the next returns" (
  steps: List<Step>,
) {
  var times: List<Int> = [1000]
  for step in steps.first_items(40) { times.push(times[times.size - 1] + step) }

  // A jump can't be judged until there's a row after it.
  times.append([2000, 2000])

  var kept: List<Int> = [1000], ignored = List<Int>(), went_back = 0
  for index in 1..times.size {
    (before, at, next) = (kept[kept.size - 1], times[index], times.get(index + 1) else 2000)
    if at < before { went_back += 1 }
    if at < before or (at > before + 15 and before <= next < at) {
      ignored.push(index + 2)
    } else {
      kept.push(at)
    }
  }

  shown = fed(log_of([]) + times.map(at => "{at},40,100,0.5\n").join(""))
  expect shown.wash.timeline.seconds.flat_map(second => second.readings.map(_ => Int(second.at)))
    == kept
  expect shown.bad_line_count == ignored.size and shown.first_bad_line?.number == ignored.first()
  expect shown.wash.has_lost_order() == (went_back >= 15)

  // A log that runs all day keeps the same rows.
  long = fed(shown.consumed, Recipe { ..all_day(), end_seconds: 2000 })
  expect (long.bad_line_count, long.first_bad_line) == (shown.bad_line_count, shown.first_bad_line)
  for entry in long.history().entries {
    expect entry.rows?.timeline == shown.wash.timeline and entry.has_lost_order == (went_back >= 15)
  }
}

test "garbled times anywhere in a good wash leave it as it was" (garbles: List<(u16, u32)>) {
  var lines = log_of(good_wash).lines().map(line => "{line}\n")
  ahead = Map.of(garbles, ((place, seconds)) => (1 + place % (lines.size - 2), seconds))
  for index, seconds in ahead { lines[index].add("{index + 15 + Int(seconds)},40,100,4.5\n") }

  garbled = fed(lines.join(""))
  expect garbled.wash == wash_of(good_wash) and garbled.bad_line_count == ahead.size
}

test "a jump waits for the next row, and is still the first bad line if others come between" {
  waiting = log_of([]) + "5,40,100,1\n99,40,100,1\noops\n"
  expect fed(waiting).wash.timeline.span() == 1 and fed(waiting).first_bad_line?.number == 4

  returned = fed(waiting + "6,40,100,1\n")
  expect returned.wash.timeline.span() == 2 and returned.bad_line_count == 2
  expect returned.first_bad_line == BadLine { number: 3, problem: :jumps_ahead }
}

test "with a milking in the recipe the log has entries, and without one it's a wash" {
  log = log_of(one_round + idle(3600) + one_round)
  split = fed(log, all_day()).history()
  expect split.entries.map(entry => entry.written) == ["0", "1920", "6130", "8050"]
    and split.is_clean()

  whole = fed(log).history()
  [only] = whole.entries else panic("it should be one wash")
  expect only.kind is :wash(shown)
    and shown == Report.of(fed(log).wash)
    and shown.verdict is :failed
  expect (only.written, only.length) == ("0", 8660) and not whole.is_clean()
  expect fed(log_of(good_wash)).history().is_clean()
}

test "an entry's start is written as the log has it" {
  rows = List.filled_by(20, at => " 2027-01-08T07:00:{at.zero_pad(2)}+01:00 ,40,100,0.5\n")
  shown = fed(log_of([]) + rows.join(""), each(parlor(), all_day())).history()
  expect shown.entries[0].written == "2027-01-08T07:00:00+01:00"
}

test "one garbled time doesn't end a wash or a milking" {
  at = each(100, 2000)
  garbled = fed(log_of(one_round).replace("\n{at},", "\n99999,70,100,12\n{at},"), all_day())
  expect garbled.history() == fed(log_of(one_round), all_day()).history()
}

fn fed_in(zone: Str, rows: Str, recipe: Recipe = all_day()) -> Feed {
  fed(header + rows, Recipe { ..recipe, time_zone: zone })
}

// All that it has found, apart from how the times were written.
fn Feed.findings(self) -> (List<(Time, Int, history.Kind)>, Int) {
  (@history().entries.map(entry => (entry.start, entry.length, entry.kind)), @bad_line_count)
}

table Change    | zone: Str             | at: Str {
  back          | "America/Chicago"     | "2027-11-07T07:00:00Z"
  forward       | "America/Chicago"     | "2027-03-14T08:00:00Z"
  back_by_half  | "Australia/Lord_Howe" | "2027-04-03T15:00:00Z"
  back_into_eve | "America/Santiago"    | "2027-04-04T03:00:00Z"
}

fn Change.plus(self, seconds: Int) -> Text {
  time.format((time.parse(@at) else panic("it's a time")) + 1s * seconds)
}

// The spells begin this many seconds after the change.
fn expect_same_as_in_seconds(change: Change, start: Int, spells: [Spell]) {
  local = local_rows(change.plus(start), spells, change.zone)
  exact = local_rows(change.plus(start), spells, pattern: "%s")
  for recipe in [parlor(), all_day()] {
    expect fed_in(change.zone, local, recipe).findings() == fed(header + exact, recipe).findings()
  }
}

test "a change of the clocks makes no difference to a milking or a wash" {
  (change, start) = (each(Change.all), each(-1800, -2000, -4000, -5200))
  expect_same_as_in_seconds(change, start, one_round + idle(600) + one_round)
  expect fed_in(change.zone, local_rows(change.plus(start), one_round, change.zone))
    .history()
    .is_clean()
}

test "the clocks may go back while the logger is off" {
  (off_at, gap) = each((-5, each(10, 20, 2999)), (-1200, each(1500, 1800, 2400, 2999)))
  expect_same_as_in_seconds(:back, off_at - 60, idle(60) + [spell(none, gap)] + good_wash)
}

test "or just after it has come on again" {
  expect_same_as_in_seconds(:back, -7201, idle(60) + [spell(none, 7140)] + good_wash)
}

test "a log may start or resume either time round" {
  change = each(Change.back, Change.back_into_eve)
  (start, wash) = (each(-300, 3300), good_wash + idle(600))
  expect_same_as_in_seconds(change, start, wash)
  expect_same_as_in_seconds(change, start - 9000, a_milking + [spell(none, 7200)] + wash)
}

test "if the clocks weren't seen to go back, they did in the longest gap" {
  (brief, long) = (idle(30) + [spell(none, 30)], idle(30) + [spell(none, 5970)])
  expect_same_as_in_seconds(:back, -3660, idle(60) + brief + long + brief + good_wash + idle(600))
}

test "a wash doesn't stay passed once a pause in it turns out to have been an hour longer" {
  halves = good_wash[..4] + [spell(none, 3700)] + good_wash[4..] + idle(3600)
  expect_same_as_in_seconds(:back, -4000, halves)
  expect not fed_in(chicago, local_rows(Change.back.plus(-4000), halves)).history().is_clean()
}

test "a time with an offset shows which time round its neighbors are" {
  (start, forms) = (each(-2000, 1000), each(("%F %T", "%FT%T%:z"), ("%FT%T%:z", "%F %T")))
  rows = local_rows(Change.back.plus(start), good_wash[..4], pattern: forms.0)
    + local_rows(Change.back.plus(start + 340), good_wash[4..], pattern: forms.1)
  exact = local_rows(Change.back.plus(start), good_wash, pattern: "%s")
  expect fed_in(chicago, rows).findings() == fed_in(chicago, exact).findings()
}

test "a log that's read again keeps its warnings, wherever it's cut as it grows" (cut: u16) {
  whole = header + "oops\n" + local_rows(Change.back.plus(3300), good_wash) + "2027-"
  var growing = fed_in(chicago, "")
  growing.update(whole.bytes[..cut % whole.size])
  growing.update(whole)
  expect growing == fed(whole, growing.wash.recipe) and growing.history().is_clean()
  expect growing.bad_line_count == 1 and growing.has_unfinished_line
}

type NearChange = Int where -4000 <= it <= 4000

test "an unbroken log that runs past a change is read as it would be in seconds" (
  change: Change,
  start: NearChange,
) {
  set_time_limit(120s)
  expect_same_as_in_seconds(change, start, good_wash + idle(4000 - start))
}

test "a short step back in the repeated hour goes backward, as at any other time" {
  (end, step) = (each(-1200, 30, 1800), each(61, 599))
  rows = local_rows(Change.back.plus(end - 4210), good_wash + idle(3600))
  shown = fed_in(chicago, rows + local_rows(Change.back.plus(end - step), idle(60)))
  expect shown.bad_line_count == 60 and shown.first_bad_line?.problem == :backward
  expect not shown.history().is_clean()
}

test "one garbled time leaves a wash in the repeated hour as it was" (place: u16, second: u16) {
  rows = local_rows(Change.back.plus(-300), good_wash)
  var lines = rows.lines().map(line => "{line}\n")
  index = 1 + Int(place) % (lines.size - 1)
  garbled = index - 300 + each(-3600, 0) + 15 + Int(second) % 3584
  lines.insert(index, local_rows(Change.back.plus(garbled), idle(1)))
  expect fed_in(chicago, lines.join("")).findings() == (fed_in(chicago, rows).findings().0, 1)
}

test "a zone changes nothing for a log with no local times" (steps: List<(Step, u8)>) {
  patterns = ["%s", "%FT%T%:z", "%F %T.5%z", "%F %R", "%F"]
  var rows = "", at = 0
  for (step, form) in steps {
    at += step
    rows.add(local_rows(Change.back.plus(at), [spell(hot_water, 9)], pattern: patterns[form % 5]))
  }

  recipe = each(parlor(), all_day())
  (zoned, plain) = (fed_in(chicago, rows, recipe), fed(header + rows, recipe))
  expect zoned.printed() == plain.printed()
}

// Returns what --report prints.
fn Feed.printed(self) -> Text { printout.text(self, @history()) }

fn printed(spells: List<Spell>, recipe: Recipe = all_day()) -> Text {
  fed(log_of(spells + idle(600)), recipe).printed()
}

test "a conductivity of -999 doesn't pass for clear water" {
  leaking = repeated(60, [spell(leak, 9), spell(pumped(15.0, -999.0), 1)])
  expect printed(good_wash[..9] + leaking, each(parlor(), all_day()))
    .contains(each("FAILED", "Leak: chemical got into the line", "NOT CLEAN"))

  unrinsed = repeated(14, [spell(detergent, 14), spell(pumped(70.0, -999.0), 1)])
  expect printed(on_clean_line(unrinsed)).contains("4210     3:30  Wash     FAILED")
  expect printed(on_clean_line(unrinsed)).contains("NOT CLEAN")
}

test "a temperature of -999 doesn't hide a milking that comes in bursts" {
  burst = spell(Reading { ..milk, temperature: -999.0 }, 10)
  expect printed(on_clean_line(repeated(30, [burst] + idle(50))))
    .contains(each("4210    29:10  Wash     FAILED", "check the temperature probe", "NOT CLEAN"))
}

test "a probe's -999 in a wash isn't blamed on a drum or the heater" {
  (row, cause) = each(
    (pumped(70.0, -999.0), "Hot wash: never seen, but readings are missing for 4:00."),
    (pumped(-999.0, 12.0), "Hot wash: no temperature reading for 4:00."),
  )
  text = printed(replacing(1, [spell(row, 240)]))
  expect text.contains("FAILED") and text.contains(cause)
  expect not text.contains("drum") and not text.contains("heater")
}

// Returns each entry's start and what the history says of it, and then the line's state.
fn Feed.outline(self) -> Text {
  shown = @history()
  words = shown.entries.map(entry => {
    (outcome, _) = looks.outcome(entry.value)
    "{entry.written} {looks.kind_title(entry.kind)} {outcome}".trim_end() + ", "
  })

  "{words.join("")}{looks.line_look(shown.is_clean()).0}"
}

fn with_ignored(spells: List<Spell>, start: Size, count: Size, recipe: Recipe = all_day()) -> Feed {
  fed(with_bad_lines(log_of(spells + idle(600)), start, count), recipe)
}

const ignored_notice = "The line isn't clean because 300 or more lines in a row were ignored"

test "a milking's worth of ignored lines in a row ends a clean line, and the report says so" {
  count = each(299, 300, 1800)
  shown = with_ignored(on_clean_line([spell(milk, count)]), 4210, count)
  expect shown.outline() == "0 Wash PASSED, {if count < 300 { "CLEAN" } else { "NOT CLEAN" }}"
  expect shown.bad_line_count == count
  expect shown.printed().contains(ignored_notice) == (count >= 300)
}

test "a row that's taken breaks the run" {
  between = each(1, 10)
  log = log_of(on_clean_line([spell(milk, 299)] + idle(between) + [spell(milk, 299)] + idle(600)))
  shown = fed(with_bad_lines(with_bad_lines(log, 4210, 299), 4509 + between, 299), all_day())
  expect shown.outline() == "0 Wash PASSED, CLEAN" and shown.bad_line_count == 598
}

test "after them, the line is like any other that isn't clean" {
  (next, expected) = each<(List<Spell>, Str)>(
    (good_wash, "6610 Wash PASSED, CLEAN"),
    (a_milking, "6610 Milking on an unwashed line, NOT CLEAN"),
    ([spell(cold_water, 60)], "6610 Wash FAILED, NOT CLEAN"),
    ([spell(cold_water, 14)], "NOT CLEAN"),
    ([spell(Reading { ..milk, temperature: 34.0, flow: none }, 60)], "NOT CLEAN"),
  )
  shown = with_ignored(on_clean_line(a_milking + idle(600) + next), 4210, 1800)
  expect shown.outline() == "0 Wash PASSED, {expected}"
  expect shown.printed().contains(ignored_notice) == (expected == "NOT CLEAN")
}

test "they count from the second of the pass, though its wash or a flush goes on around them" {
  (before, expected) = each((44, "0 Wash PASSED, CLEAN"), (45, "0 Wash PASSED, NOT CLEAN"))
  rinsing = good_wash[..8] + [spell(cold_water, before + 300 + 60)]
  expect with_ignored(rinsing, 545 + before, 300).outline() == expected
  expect with_ignored(on_clean_line([spell(cold_water, 360)]), 4240, 300).outline()
    == "0 Wash PASSED, 4210 Flush, NOT CLEAN"
}

test "a logger that isn't put forward in spring leaves the line not clean" {
  spells = good_wash + idle(3590) + a_milking + idle(3000)
  shown = fed_in(chicago, local_rows("2027-03-14T01:00:00Z", spells, "UTC"))
  expect shown.outline() == "2027-03-14 01:00:00 Wash PASSED, NOT CLEAN"
  expect shown.bad_line_count == 3600 and shown.printed().contains(ignored_notice)
}

test "without a milking, ignored lines leave a pass as it was" {
  expect with_ignored(on_clean_line(a_milking), 4210, 1800, parlor()).outline()
    == "0 Wash PASSED, CLEAN"
}

// What a logger can write on a line. A row's time is this long after the last one that it wrote.
table Line    | text: Str                    | step: Int? {
  next_second | "25,0,0"                     | 1
  same_second | "25,0,0"                     | 0
  water       | "15,100,0.5"                 | 1
  far_ahead   | "25,0,0"                     | 700
  far_back    | "25,0,0"                     | -700
  blank       | ""                           | none
  extra_cell  | "1,25,0,0,1"                 | none
  open_quote  | "1,\"25,0,0"                 | none
  bad_time    | "noon,25,0,0"                | none
  local_time  | "2027-01-08 06:00:00,25,0,0" | none
}

// Returns the most lines in a row that are ignored after a row at `last`. Each line has its time,
// or none if it can't be read.
fn longest_ignored_run(start: Int, times: [Int?]) -> Int {
  var last = start, run = 0, longest = 0
  for index, written in times {
    if written is some(at) and at >= last {
      // A jump is neither taken nor ignored until there's a row after it.
      next = if at <= last + 15 {
        at
      } else {
        times[index + 1..].filter_map(t => t).first() else continue
      }

      if next >= at or next < last {
        (last, run) = (at, 0)
        continue
      }
    }

    run += 1
    longest = max(longest, run)
  }

  longest
}

test "after a pass, the line is clean just until enough lines in a row are ignored, for any reasons" (
  lines: List<Line>,
) {
  recipe = shortened(all_day(), stages: 2, milking: 3)
  washed = [spell(none, 10_000)] + by_the_book.map(one => spell(one.reading, 2)) + idle(1)
  var growing = fed(log_of(washed), recipe), times = List<Int?>(), at = 10_010

  // With no more than this, too few can go back to fail the wash by their own rule.
  for line in lines.first_items(14) {
    at += line.step else 0
    growing.extend(if line.step is none { "{line.text}\n" } else { "{at},{line.text}\n" })
    if line is not :blank { times.push(line.step.map(_ => at)) }
    is_clean = longest_ignored_run(10_010, times) < 3
    expect growing.history().entries[0].has_passed() and growing.history().is_clean() == is_clean
    expect growing.printed().contains("in a row were ignored") == not is_clean
  }
}
