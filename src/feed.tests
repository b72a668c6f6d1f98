import ./feed_samples { fed, text_of, wash_in }
import ./ignored { IgnoredLine }
import ./reading { Reading }
import ./report { Report }
import ./samples {
  Spell, all_day, by_the_book, detergent, good_wash, hot_water, idle, leak, log_of, milk,
  on_clean_line, one_round, parlor, pumped, repeated, replacing, spell, wash_of,
}

test "a log gives the same wash, wherever it's cut as it grows" (cuts: List<u16>) {
  whole = log_of(by_the_book).replace("\n", "\r\n")
  var growing = Feed.new(parlor())
  for size in cuts.map(cut => cut % whole.size).sorted() { growing.update(whole.bytes[..size]) }
  growing.update(whole)
  expect wash_in(growing) == wash_of(by_the_book) and growing == fed(whole)
}

test "half a line isn't a reading" {
  partial = fed(log_of([]) + "0,40,100,1")
  expect wash_in(partial).timeline.seconds.is_empty() and partial.has_unfinished_line
}

test "a log that's emptied or rewritten starts a new wash" {
  var watched = fed(log_of(by_the_book))
  expect Report.of(wash_in(watched)).verdict is :passed

  next = each("", log_of(replacing(1, [spell(hot_water, 240)])))
  watched.update(next)
  expect watched == fed(next) and Report.of(wash_in(watched)).verdict is not :passed
}

test "ignored lines are counted, and the rest are still read" {
  damaged = fed(log_of([]) + "5,40,100,1\n\n\"oops\n4,40,100,1\n6,40,100,1\n")
  expect wash_in(damaged).timeline.seconds.map(second => second.at) == [5, 6]
  expect damaged.intake.ignored.count == 2
  expect damaged.intake.ignored.first == IgnoredLine { number: 4, problem: :not_csv }
}

test "nothing is read under a bad header" {
  unnamed = fed(log_of(by_the_book).replace("flow", "speed"))
  expect wash_in(unnamed).timeline.seconds.is_empty()
  expect unnamed.intake.ignored.first == IgnoredLine { number: 1, problem: :bad_header }
}

test "with a milking in the recipe the log has entries, and without one it's a wash" {
  log = log_of(one_round + idle(3600) + one_round)
  split = fed(log, all_day()).history()
  expect split.entries.map(entry => entry.written) == ["0", "1920", "6130", "8050"]
    and split.is_clean()

  whole = fed(log).history()
  [only] = whole.entries else panic("it should be one wash")
  expect only.kind is :wash(shown, _)
    and shown == Report.of(wash_in(fed(log)))
    and shown.verdict is :failed
  expect (only.written, only.length) == ("0", 8660) and not whole.is_clean()
  expect fed(log_of(good_wash)).history().is_clean()
}

test "an entry's start is written as the log has it" {
  rows = List.filled_by(20, at => " 2027-01-08T07:00:{at.zero_pad(2)}+01:00 ,40,100,0.5\n")
  shown = fed(log_of([]) + rows.join(""), each(parlor(), all_day())).history()
  expect shown.entries[0].written == "2027-01-08T07:00:00+01:00"
}

fn printed(spells: List<Spell>, recipe: Recipe = all_day()) -> Text {
  text_of(fed(log_of(spells + idle(600)), recipe))
}

test "a conductivity of -999 doesn't pass for clear water" {
  leaking = repeated(60, [spell(leak, 9), spell(pumped(15.0, -999.0), 1)])
  expect printed(good_wash[..9] + leaking, each(parlor(), all_day()))
    .contains(each("FAILED", "Leak: chemical got into the line", "NOT CLEAN"))

  unrinsed = repeated(14, [spell(detergent, 14), spell(pumped(70.0, -999.0), 1)])
  expect printed(on_clean_line(unrinsed)).contains("4210     3:30  Wash     FAILED")
  expect printed(on_clean_line(unrinsed)).contains("NOT CLEAN")
}

test "a temperature of -999 doesn't hide a milking that comes in bursts" {
  burst = spell(Reading { ..milk, temperature: -999.0 }, 10)
  expect printed(on_clean_line(repeated(30, [burst] + idle(50))))
    .contains(each("4210    29:10  Wash     FAILED", "check the temperature probe", "NOT CLEAN"))
}

test "a probe's -999 in a wash isn't blamed on a drum or the heater" {
  (row, cause) = each(
    (pumped(70.0, -999.0), "Hot wash: never seen, but readings are missing for 4:00."),
    (pumped(-999.0, 12.0), "Hot wash: no temperature reading for 4:00."),
  )
  text = printed(replacing(1, [spell(row, 240)]))
  expect text.contains("FAILED") and text.contains(cause)
  expect not text.contains("drum") and not text.contains("heater")
}
