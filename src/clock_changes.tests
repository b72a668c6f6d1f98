// Logs with local times, as the clocks change.
import time
import ./feed { Feed }
import ./feed_samples { Step, fed, fed_in, text_of }
import ./history { Start }
import ./report { Report }
import ./samples {
  Spell, a_milking, all_day, chicago, good_wash, header, hot_water, idle, local_rows, one_round,
  parlor, spell,
}

// An entry's kind without a wash's rows, since those hold the recipe and its zone.
type Finding = milking(is_marked: Bool) | flush | wash(Report)

// All that it has found, apart from how the times were written.
fn Feed.findings(self) -> (List<(Start, Int, Finding)>, Int) {
  found = @history().entries.map(entry => {
    finding: Finding = match entry.kind {
      :milking(is_marked) => :milking(is_marked)
      :flush => :flush
      :wash(shown, _) => :wash(shown)
    }

    (entry.start, entry.length, finding)
  })

  (found, @intake.ignored.count)
}

table Change    | zone: Str             | at: Str {
  back          | "America/Chicago"     | "2027-11-07T07:00:00Z"
  forward       | "America/Chicago"     | "2027-03-14T08:00:00Z"
  back_by_half  | "Australia/Lord_Howe" | "2027-04-03T15:00:00Z"
  back_into_eve | "America/Santiago"    | "2027-04-04T03:00:00Z"
}

fn Change.plus(self, seconds: Int) -> Text {
  time.format((time.parse(@at) else panic("it's a time")) + 1s * seconds)
}

// The spells begin this many seconds after the change.
fn expect_same_as_in_seconds(change: Change, start: Int, spells: [Spell]) {
  local = local_rows(change.plus(start), spells, change.zone)
  exact = local_rows(change.plus(start), spells, pattern: "%s")
  for recipe in [parlor(), all_day()] {
    expect fed_in(change.zone, local, recipe).findings() == fed(header + exact, recipe).findings()
  }
}

test "a change of the clocks makes no difference to a milking or a wash" {
  (change, start) = (each(Change.all), each(-1800, -2000, -4000, -5200))
  expect_same_as_in_seconds(change, start, one_round + idle(600) + one_round)
  expect fed_in(change.zone, local_rows(change.plus(start), one_round, change.zone))
    .history()
    .is_clean()
}

test "the clocks may go back while the logger is off" {
  (off_at, gap) = each((-5, each(10, 20, 2999)), (-1200, each(1500, 1800, 2400, 2999)))
  expect_same_as_in_seconds(:back, off_at - 60, idle(60) + [spell(none, gap)] + good_wash)
}

test "the clocks may go back just after the logger has come on again" {
  expect_same_as_in_seconds(:back, -7201, idle(60) + [spell(none, 7140)] + good_wash)
}

test "a log may start or resume either time round" {
  change = each(Change.back, Change.back_into_eve)
  (start, wash) = (each(-300, 3300), good_wash + idle(600))
  expect_same_as_in_seconds(change, start, wash)
  expect_same_as_in_seconds(change, start - 9000, a_milking + [spell(none, 7200)] + wash)
}

test "if the clocks weren't seen to go back, they did in the longest gap" {
  (brief, long) = (idle(30) + [spell(none, 30)], idle(30) + [spell(none, 5970)])
  expect_same_as_in_seconds(:back, -3660, idle(60) + brief + long + brief + good_wash + idle(600))
}

test "a wash doesn't stay passed once a pause in it turns out to have been an hour longer" {
  halves = good_wash[..4] + [spell(none, 3700)] + good_wash[4..] + idle(3600)
  expect_same_as_in_seconds(:back, -4000, halves)
  expect not fed_in(chicago, local_rows(Change.back.plus(-4000), halves)).history().is_clean()
}

test "a time with an offset shows which time round its neighbors are" {
  (start, forms) = (each(-2000, 1000), each(("%F %T", "%FT%T%:z"), ("%FT%T%:z", "%F %T")))
  rows = local_rows(Change.back.plus(start), good_wash[..4], pattern: forms.0)
    + local_rows(Change.back.plus(start + 340), good_wash[4..], pattern: forms.1)
  exact = local_rows(Change.back.plus(start), good_wash, pattern: "%s")
  expect fed_in(chicago, rows).findings() == fed_in(chicago, exact).findings()
}

test "a log that's read again keeps its warnings, wherever it's cut as it grows" (cut: u16) {
  whole = header + "oops\n" + local_rows(Change.back.plus(3300), good_wash) + "2027-"
  var growing = fed_in(chicago, "")
  growing.update(whole.bytes[..cut % whole.size])
  growing.update(whole)
  expect growing == fed(whole, growing.recipe()) and growing.history().is_clean()
  expect growing.intake.ignored.count == 1 and growing.has_unfinished_line
}

type NearChange = Int where -4000 <= it <= 4000

test "an unbroken log that runs past a change is read as it would be in seconds" (
  change: Change,
  start: NearChange,
) {
  set_time_limit(120s)
  expect_same_as_in_seconds(change, start, good_wash + idle(4000 - start))
}

test "a short step back in the repeated hour goes backward, as at any other time" {
  (end, step) = (each(-1200, 30, 1800), each(61, 599))
  rows = local_rows(Change.back.plus(end - 4210), good_wash + idle(3600))
  shown = fed_in(chicago, rows + local_rows(Change.back.plus(end - step), idle(60)))
  expect shown.intake.ignored.count == 60 and shown.intake.ignored.first?.problem == :backward
  expect not shown.history().is_clean()
}

test "one garbled time leaves a wash in the repeated hour as it was" (place: u16, second: u16) {
  rows = local_rows(Change.back.plus(-300), good_wash)
  var lines = rows.lines().map(line => "{line}\n")
  index = 1 + Int(place) % (lines.size - 1)
  garbled = index - 300 + each(-3600, 0) + 15 + Int(second) % 3584
  lines.insert(index, local_rows(Change.back.plus(garbled), idle(1)))
  expect fed_in(chicago, lines.join("")).findings() == (fed_in(chicago, rows).findings().0, 1)
}

test "a zone changes nothing for a log with no local times" (steps: List<(Step, u8)>) {
  patterns = ["%s", "%FT%T%:z", "%F %T.5%z", "%F %R", "%F"]
  var rows = "", at = 0
  for (step, form) in steps {
    at += step
    rows.add(local_rows(Change.back.plus(at), [spell(hot_water, 9)], pattern: patterns[form % 5]))
  }

  recipe = each(parlor(), all_day())
  (zoned, plain) = (fed_in(chicago, rows, recipe), fed(header + rows, recipe))
  expect text_of(zoned) == text_of(plain)
}
