import ./day_samples { day_of, outline, outline_of, report_at, two_milkings }
import ./report { Report }
import ./samples {
  a_milking, all_day, bar_times, by_the_book, cold_water, detergent, empty_line, full_bars,
  good_wash, hot_water, idle, leak, milk, replacing, shortened, spell, wash_of,
}

test "two milkings and their washes are four entries" {
  log = two_milkings(good_wash)
  expect outline(log) == "0 milking, 1920 passed, 6130 milking, 8050 passed: clean"
  expect bar_times(report_at(log, each(1, 3))) == full_bars
  expect day_of(log).history().entries.map(entry => entry.length) == [1800, 590, 1800, 590]
  expect outline(log[..log.size - 11]) == "0 milking, 1920 passed, 6130 milking: not clean"
  expect outline(idle(each(0, 700))) == ": not clean"
}

test "a milking after a failed wash, or none, is marked" {
  log = two_milkings(replacing(1, [spell(hot_water, 240)]))
  expect outline(log) == "0 milking, 1920 failed, 6130 marked milking, 8050 passed: clean"
  expect report_at(log, 1).causes[0].explanation.contains("detergent drum")
  expect outline(two_milkings(idle(610))) == "0 milking, 6130 marked milking, 8050 passed: clean"
}

test "a wash that's restarted too soon is the same wash" {
  expect outline(good_wash + idle(580) + good_wash) == "0 passed, 1190 passed: clean"

  hasty = good_wash + idle(579) + good_wash
  expect outline(hasty) == "0 failed: not clean"
  expect report_at(hasty, 0) == Report.of(wash_of(hasty))
}

test "a wash that has ended never resumes, or lends its time to the next" {
  pause = spell(each(empty_line, none), 600)
  halves = by_the_book[..2] + [pause] + by_the_book[2..] + idle(20)
  expect outline(halves) == "0 failed, 900 failed: not clean"
  expect bar_times(report_at(halves, 0)) == [60, 240, 0, 0, 0]
  expect report_at(halves, 1) == Report.of(wash_of(halves[3..]))
}

test "water through a clean line is a flush, and lasting chemical is a failed wash" {
  (run, expected) = each(
    (spell(cold_water, 60), "0 passed, 4210 flush: clean"),
    (spell(leak, 60), "0 passed, 4210 failed: not clean"),
    (spell(leak, 15), "0 passed, 4210 failed: not clean"),
    (spell(leak, 14), "0 passed: clean"),
    (spell(Reading { ..leak, temperature: none }, 15), "0 passed, 4210 failed: not clean"),
    (spell(Reading { ..detergent, flow: none }, 15), "0 passed, 4210 failed: not clean"),
    (spell(Reading { ..milk, temperature: none }, 1800), "0 passed, 4210 failed: not clean"),
  )
  log = good_wash + idle(3600) + [run] + idle(600)
  expect outline(log) == expected and bar_times(report_at(log, 0)) == full_bars
}

test "in a flush, chemical lasts just if it would as a leak" {
  (between, is_flush) = each(
    (spell(cold_water, 1), true),
    (spell(empty_line, 10), true),
    (spell(empty_line, 9), false),
    (spell(none, 9), false),
    (spell(Reading { ..leak, conductivity: none }, 9), false),
  )
  log = good_wash + idle(600) + [spell(leak, 14), between, spell(leak, 14)]
  expect day_of(log).history().is_clean() == is_flush
}

test "a flush doesn't clean a line, or hide what came before it" {
  water = idle(600) + [spell(cold_water, 60)] + idle(600)
  expect outline(a_milking + water) == "0 milking, 2400 failed: not clean"
  expect outline(good_wash + water + a_milking) == "0 passed, 1210 flush, 1870 milking: not clean"
}

test "milk straight after a wash is a milking if it lasts, and no failure until it has stopped" {
  expect outline(good_wash + [spell(milk, 300)] + idle(600)) == "0 passed, 610 milking: not clean"

  brief = good_wash + [spell(milk, 299)] + idle(600)
  expect outline(brief) == "0 failed: not clean"
  expect report_at(brief, 0) == Report.of(wash_of(brief))
  expect outline(good_wash + [spell(milk, each(1, 299))]) == "0 passed: not clean"
}

test "lasting other flow cuts a milking in two" {
  (seconds, expected) =
    each((60, "0 milking, 900 failed, 960 marked milking: not clean"), (14, "0 milking: not clean"))
  expect outline([spell(milk, 900), spell(detergent, seconds), spell(milk, 900 - seconds)])
    == expected
}

test "a later row can change what the latest second is" {
  var growing = day_of(good_wash + [spell(milk, 300)])
  expect growing.history().entries.size == 2
  growing.add(909, "909", detergent)
  expect outline_of(growing.history()) == "0 passed: not clean"
}

test "a wash that follows a brief recipe passes, though it has little flow and no lasting chemical" {
  brief = shortened(all_day(), stages: 2)
  quick = by_the_book.map(one => spell(one.reading, 2)) + idle(600)
  expect outline(quick + quick, brief) == "0 passed, 610 passed: clean"
  expect outline(quick + quick[1..], brief) == "0 passed: clean"
}
