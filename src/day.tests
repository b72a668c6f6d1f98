import ./reading { Sensor, Value }
import ./report { Report }
import ./samples {
  Spell, a_milking, acid, all_day, bar_times, blanked, by_the_book, cause_lines, cold_water,
  detergent, empty_line, full_bars, good_wash, hot_water, idle, leak, milk, on_clean_line, pumped,
  repeated, replacing, shortened, spell, still, ticks_of, warm_water, wash_of, with_probe, without,
}

fn day_of(spells: [Spell], recipe: Recipe = all_day()) -> Day {
  var made = Day.new(recipe, recipe.milking else panic("it runs all day"))
  for tick in ticks_of(spells) {
    made.add(tick.at, tick.written, tick.readings[0]) catch _ { panic("time went back") }
  }

  made
}

// Returns each entry's start and what it is, and then the line's state.
fn History.outline(self) -> Text {
  words = @entries.map(entry => match entry.kind {
    :milking(is_marked) => "{entry.start} {if is_marked { "marked " } else { "" }}milking"
    :flush => "{entry.start} flush"
    :wash(shown) => "{entry.start} {shown.verdict.name}"
  })

  "{words.join(", ")}: {if @is_clean() { "clean" } else { "not clean" }}"
}

fn outline(spells: [Spell], recipe: Recipe = all_day()) -> Text {
  day_of(spells, recipe).history().outline()
}

fn report_at(spells: [Spell], index: Size) -> Report {
  :wash(shown) = day_of(spells).history().entries[index].kind else panic("it isn't a wash")
  shown
}

fn two_milkings(first_wash: List<Spell>) -> List<Spell> {
  a_milking + idle(120) + first_wash + idle(3600) + a_milking + idle(120) + good_wash
}

test "two milkings and their washes are four entries" {
  log = two_milkings(good_wash)
  expect outline(log) == "0 milking, 1920 passed, 6130 milking, 8050 passed: clean"
  expect bar_times(report_at(log, each(1, 3))) == full_bars
  expect day_of(log).history().entries.map(entry => entry.length) == [1800, 590, 1800, 590]
  expect outline(log[..log.size - 11]) == "0 milking, 1920 passed, 6130 milking: not clean"
  expect outline(idle(each(0, 700))) == ": not clean"
}

test "a milking after a failed wash, or none, is marked" {
  log = two_milkings(replacing(1, [spell(hot_water, 240)]))
  expect outline(log) == "0 milking, 1920 failed, 6130 marked milking, 8050 passed: clean"
  expect report_at(log, 1).causes[0].explanation.contains("detergent drum")
  expect outline(two_milkings(idle(610))) == "0 milking, 6130 marked milking, 8050 passed: clean"
}

test "a wash that's restarted too soon is the same wash" {
  expect outline(good_wash + idle(580) + good_wash) == "0 passed, 1190 passed: clean"

  hasty = good_wash + idle(579) + good_wash
  expect outline(hasty) == "0 failed: not clean"
  expect report_at(hasty, 0) == Report.of(wash_of(hasty))
}

test "a wash that has ended never resumes, or lends its time to the next" {
  pause = spell(each(empty_line, none), 600)
  halves = by_the_book[..2] + [pause] + by_the_book[2..] + idle(20)
  expect outline(halves) == "0 failed, 900 failed: not clean"
  expect bar_times(report_at(halves, 0)) == [60, 240, 0, 0, 0]
  expect report_at(halves, 1) == Report.of(wash_of(halves[3..]))
}

test "water through a clean line is a flush, and lasting chemical is a failed wash" {
  (run, expected) = each(
    (spell(cold_water, 60), "0 passed, 4210 flush: clean"),
    (spell(leak, 60), "0 passed, 4210 failed: not clean"),
    (spell(leak, 15), "0 passed, 4210 failed: not clean"),
    (spell(leak, 14), "0 passed: clean"),
    (spell(Reading { ..leak, temperature: none }, 15), "0 passed, 4210 failed: not clean"),
    (spell(Reading { ..detergent, flow: none }, 15), "0 passed, 4210 failed: not clean"),
    (spell(Reading { ..milk, temperature: none }, 1800), "0 passed, 4210 failed: not clean"),
  )
  log = good_wash + idle(3600) + [run] + idle(600)
  expect outline(log) == expected and bar_times(report_at(log, 0)) == full_bars
}

test "in a flush, chemical lasts just if it would as a leak" {
  (between, is_flush) = each(
    (spell(cold_water, 1), true),
    (spell(empty_line, 10), true),
    (spell(empty_line, 9), false),
    (spell(none, 9), false),
    (spell(Reading { ..leak, conductivity: none }, 9), false),
  )
  log = good_wash + idle(600) + [spell(leak, 14), between, spell(leak, 14)]
  expect day_of(log).history().is_clean() == is_flush
}

test "a flush doesn't clean a line, or hide what came before it" {
  water = idle(600) + [spell(cold_water, 60)] + idle(600)
  expect outline(a_milking + water) == "0 milking, 2400 failed: not clean"
  expect outline(good_wash + water + a_milking) == "0 passed, 1210 flush, 1870 milking: not clean"
}

test "milk straight after a wash is a milking if it lasts, and no failure until it has stopped" {
  expect outline(good_wash + [spell(milk, 300)] + idle(600)) == "0 passed, 610 milking: not clean"

  brief = good_wash + [spell(milk, 299)] + idle(600)
  expect outline(brief) == "0 failed: not clean"
  expect report_at(brief, 0) == Report.of(wash_of(brief))
  expect outline(good_wash + [spell(milk, each(1, 299))]) == "0 passed: not clean"
}

test "lasting other flow cuts a milking in two" {
  (seconds, expected) =
    each((60, "0 milking, 900 failed, 960 marked milking: not clean"), (14, "0 milking: not clean"))
  expect outline([spell(milk, 900), spell(detergent, seconds), spell(milk, 900 - seconds)])
    == expected
}

test "a later row can change what the latest second is" {
  var growing = day_of(good_wash + [spell(milk, 300)])
  expect growing.history().entries.size == 2
  growing.add(909, "909", detergent)
  expect growing.history().outline() == "0 passed: not clean"
}

test "a wash that follows a brief recipe passes, though it has little flow and no lasting chemical" {
  brief = shortened(all_day(), stages: 2)
  quick = by_the_book.map(one => spell(one.reading, 2)) + idle(600)
  expect outline(quick + quick, brief) == "0 passed, 610 passed: clean"
  expect outline(quick + quick[1..], brief) == "0 passed: clean"
}

const pushed_milk = pumped(36.0, 4.5)

fn after_milking(spells: List<Spell>) -> List<Spell> { a_milking + idle(120) + spells }

test "the milk that a wash pushes out earns nothing, and is no fault" {
  opening: List<Spell> = each(
    [spell(pushed_milk, each(1, 15, 60))],
    [spell(pushed_milk, 60), spell(empty_line, 9)],
    [spell(pushed_milk, 25), spell(empty_line, 9), spell(pushed_milk, 26)],
    [
      spell(pushed_milk, 25),
      spell(Reading { ..milk, temperature: none }, 9),
      spell(pushed_milk, 26),
    ],
    [spell(pushed_milk, 20), spell(milk, 20), spell(Reading { ..milk, flow: 60.0 }, 20)],
    [spell(pushed_milk, 60), spell(pumped(43.0, 2.0), 30)],  // It mixes with the rinse.
    [spell(cold_water, 3), spell(empty_line, 100), spell(pushed_milk, 60)],
  )
  log = after_milking(opening + good_wash)
  expect outline(log) == "0 milking, 1920 passed: clean"
    and bar_times(report_at(log, 1)) == full_bars
}

test "any other opening flow is judged as it would be alone" {
  wash = each(
    [spell(pushed_milk, 61)] + good_wash,
    [spell(pushed_milk, 60)] + idle(each(10, 20)) + good_wash,
    [spell(pushed_milk, 30), spell(empty_line, 9), spell(pushed_milk, 22)] + good_wash,
    [spell(pushed_milk, 20), spell(empty_line, 10), spell(pushed_milk, 20)] + good_wash,
    [spell(pushed_milk, 60), spell(warm_water, 14)] + idle(20) + good_wash,
    [spell(pushed_milk, 30), spell(pumped(45.0, 4.5), 15)] + good_wash,
    [spell(pumped(41.0, 4.5), 60)] + good_wash,
    [spell(pushed_milk, 60)] + good_wash[2..],
    [spell(pushed_milk, 60)],
  )
  log = after_milking(wash + idle(600))
  expect outline(log) == "0 milking, 1920 failed: not clean"
  expect report_at(log, 1) == Report.of(wash_of(wash + idle(600)))
}

test "opening flow is only excused after a milking, and ahead of a rinse" {
  wash = [spell(pushed_milk, 60)] + good_wash
  expect outline(wash) == "0 failed: not clean"
  expect outline(after_milking(good_wash + idle(600) + wash))
    == "0 milking, 1920 passed, 3130 failed: not clean"

  no_pre_rinse = Recipe { ..all_day(), stages: all_day().stages[1..] }
  expect outline(after_milking(wash[..1] + good_wash[2..]), no_pre_rinse)
    == "0 milking, 1920 failed: not clean"
}

test "opening milk shows no fault on its way into the rinse, unless the wash is ended there" {
  var growing = day_of(after_milking([spell(pushed_milk, 15)]))
  for tick in ticks_of([spell(none, 1935), spell(pushed_milk, 45), spell(warm_water, 60)]) {
    growing.add(tick.at, tick.written, tick.readings[0])
    expect growing.history().entries[1].kind is :wash(shown) and shown.causes.is_empty()
    expect growing.history(is_called_over: true).outline() == "0 milking, 1920 failed: not clean"
  }
}

test "a rinse that's as strong as weak milk isn't taken for the opening milk" {
  log = after_milking([spell(acid, 30)] + replacing(0, [spell(pumped(40.0, 1.5), 60)]))
  expect report_at(log, 1).verdict is :passed and bar_times(report_at(log, 1)) == full_bars
}

// Returns a log's history, with this many rows that go back after each of these times.
fn going_back(spells: [Spell], counts: [(Int, Size)]) -> History {
  var made = day_of([])
  for tick in ticks_of(spells) {
    made.add(tick.at, tick.written, tick.readings[0]) catch _ { panic("time went back") }
    for (at, count) in counts {
      if at == tick.at {
        for _ in 0..count {
          made.add(0, "0", milk) catch _ {}
        }
      }
    }
  }

  made.history()
}

test "rows that go back count against the entry that they come in or follow, and no other" {
  log = idle(10) + two_milkings(good_wash) + idle(700)
  (at, expected) = each(
    (each(5, 100, 1929), "10 milking, 1930 passed, 6140 milking, 8060 passed: clean"),
    (each(1930, 2600, 6139), "10 milking, 1930 failed, 6140 marked milking, 8060 passed: clean"),
    (each(6140, 8059), "10 milking, 1930 passed, 6140 milking, 8060 passed: clean"),
    (each(8060, 9369), "10 milking, 1930 passed, 6140 milking, 8060 failed: not clean"),
  )
  shown = going_back(log, [(at, 15)])
  expect shown.outline() == expected
  blamed = shown.entries.find_last_where(entry => entry.start <= at)
  for index, entry in shown.entries { expect entry.has_lost_order == (index == blamed) }
}

test "they add up within an entry, and not across entries" {
  log = two_milkings(good_wash)
  expect going_back(log, [(1919, 14), (1920, 14), (8049, 14), (8050, 14)]).outline() == outline(log)
  expect going_back(log, [(2000, 14), (5000, 1)]).entries[1].kind is :wash(shown)
    and shown.causes.map(cause => cause.subject) == ["Log"]
  expect going_back(a_milking + idle(20), [(1799, 7), (1810, 8)]).entries[0].has_lost_order
}

test "after a flush or brief flow, they leave the line not clean until a later wash passes" {
  (seconds, expected) = each((14, "0 failed"), (60, "0 passed, 1210 flush"))
  log = good_wash + idle(600) + [spell(cold_water, seconds)] + idle(600)
  at = each(1215, 1500, 1209 + seconds + 600)
  expect going_back(log, [(at, 14)]).is_clean()
  expect going_back(log, [(at, 15)]).outline() == "{expected}: not clean"
  expect going_back(log + good_wash, [(at, 15)]).is_clean()
}

const blank_milk = Reading { ..milk, conductivity: none }
const blank_water = Reading { ..cold_water, conductivity: none }

// Returns the sensors that a wash's first cause says were out.
fn Report.blamed(self) -> List<Str> {
  ["temperature probe", "conductivity probe", "flow meter"].filter(
    name => @causes[0].subject == "Sensor" and @causes[0].explanation.contains(name)
  )
}

test "a milking that a dead probe hides is a failed wash, from its 15th second" {
  dead = each<Value?>(none, -999.0)
  hidden = with_probe(dead, a_milking + idle(120) + good_wash + idle(3600) + a_milking + idle(600))
  log = on_clean_line(hidden)
  expect outline(log) == "0 passed, 4210 failed, 10340 failed: not clean"
  expect report_at(log, 1).blamed() == ["conductivity probe"]
  expect not day_of(on_clean_line(with_probe(dead, [spell(milk, 15)]))).history().is_clean()
  expect outline(on_clean_line(with_probe(dead, [spell(milk, 14)]))) == "0 passed: clean"
}

test "so is one that comes in bursts" {
  slugs = repeated(30, [spell(blank_milk, 10)] + idle(50))
  expect outline(on_clean_line(slugs + idle(600))) == "0 passed, 4210 failed: not clean"
}

test "or one whose bursts have no temperature, unless they're water" {
  burst = Reading { ..milk, temperature: none }
  log = on_clean_line(repeated(30, [spell(burst, 10)] + idle(50)) + idle(600))
  expect outline(log) == "0 passed, 4210 failed: not clean"
  expect report_at(log, 1).blamed() == ["temperature probe"]

  water = repeated(30, [spell(Reading { ..burst, conductivity: 0.5 }, 10)] + idle(50))
  expect outline(on_clean_line(water + idle(600))) == "0 passed, 4210 flush: clean"
}

test "after a hidden milking, the line needs a wash" {
  (next, expected) = each(
    (a_milking, "0 passed, 4210 failed, 6610 marked milking: not clean"),
    (good_wash, "0 passed, 4210 failed, 6610 passed: clean"),
  )
  expect outline(on_clean_line([spell(blank_milk, 1800)] + idle(600) + next + idle(600)))
    == expected
}

test "a flush with a lasting dropout is a failed wash, and one with brief ones is a flush" {
  (water, blank) = (spell(cold_water, 30), spell(blank_water, 14))
  lasting = on_clean_line([water, spell(blank_water, 15), water] + idle(600))
  expect outline(lasting) == "0 passed, 4210 failed: not clean"
  expect report_at(lasting, 1).blamed() == ["conductivity probe"]
  expect outline(on_clean_line([water, blank, spell(cold_water, 1), blank, water] + idle(600)))
    == "0 passed, 4210 flush: clean"
}

test "a dead probe takes no pass away while the line is still, or before the wash has ended" {
  log = each(
    on_clean_line(with_probe(none, idle(7200))),
    good_wash[..9] + [spell(blank_water, 60)] + idle(20),
  )
  expect outline(log + idle(600)) == "0 passed: clean"
}

test "a wash that unchecked seconds began passes or fails on its rows" {
  opening = [spell(blank_milk, 1800)] + idle(120)
  passing = on_clean_line(opening + good_wash)
  expect outline(passing) == "0 passed, 4210 passed: clean" and report_at(passing, 1).causes == []

  // Its detergent would have made it a wash anyway, so the probe isn't its first cause.
  short = opening + good_wash[..4] + idle(600)
  expect report_at(on_clean_line(short), 1) == Report.of(wash_of(short))
}

test "only clear flow with no unchecked row, or a long break, starts the count again" {
  (between, is_clean) = each(
    (spell(cold_water, 1), true),
    (spell(leak, 14), false),
    (spell(Reading { ..cold_water, flow: none }, 60), false),
    (spell(each(empty_line, none), 599), false),
    (spell(each(empty_line, none), 600), true),
  )
  log = on_clean_line([spell(blank_water, 14), between, spell(blank_water, 1)])
  expect day_of(log).history().is_clean() == is_clean

  var mixed = day_of(on_clean_line([]))
  for at in 4210..4225 {
    for row in [cold_water, blank_water, cold_water] { mixed.add(at, "{at}", row) }
  }

  expect not mixed.history().is_clean()
}

test "a probe that's late for a milking makes no entry" {
  log = on_clean_line(
    [spell(blank_milk, 60), spell(milk, 1740)] + idle(120) + good_wash + idle(600)
  )
  expect outline(log) == "0 passed, 4270 milking, 6130 passed: clean"
}

// It's at no wash's temperature, so nothing shows that it's flowing.
const unmetered_milk = Reading { temperature: 34.0, flow: none, conductivity: 4.8 }

test "a milking that a dead flow meter hides is a failed wash, from its 15th second" {
  log = on_clean_line([spell(unmetered_milk, 1800)] + idle(600))
  expect outline(log) == "0 passed, 4210 failed: not clean"
  expect report_at(log, 1).blamed() == ["flow meter"]
  expect day_of(log).history().entries[1].length == 1800
  expect not day_of(on_clean_line([spell(unmetered_milk, 15)])).history().is_clean()

  harmless =
    each(spell(unmetered_milk, 14), spell(Reading { ..unmetered_milk, conductivity: 0.5 }, 1800))
  expect outline(on_clean_line([harmless] + idle(each(0, 600)))) == "0 passed: clean"
}

test "unchecked seconds make a wash from their first, or from the start of the flush they're in" {
  (rest, expected) = each(
    (599, "0 passed, 4210 failed: not clean"),
    (600, "0 passed, 4210 flush, 4840 failed: not clean"),
  )
  burst = [spell(unmetered_milk, 5)] + idle(599)
  log = on_clean_line([spell(cold_water, 30)] + idle(rest) + burst + burst + [spell(blank_milk, 5)])
  expect outline(log + idle(600)) == expected
  expect day_of(log).history().entries.last()?.kind is :wash(shown) and shown.blamed().size == 2
}

test "too few of them neither begin an entry nor join two" {
  (water, blip) = ([spell(cold_water, 30)], idle(400) + [spell(unmetered_milk, 14)] + idle(400))
  expect outline(on_clean_line(water + blip + water)) == "0 passed, 4210 flush, 5054 flush: clean"
  expect outline(on_clean_line(blip + good_wash)) == "0 passed, 5024 passed: clean"
  expect outline(on_clean_line(blip + a_milking)) == "0 passed, 5024 milking: not clean"
  expect day_of(on_clean_line(water + blip)).history().entries[1].has_ended
}

test "they only count once the wash that passed has ended, and don't put that off" {
  // A wash of rinses alone passes with no chemical.
  rinsing = Recipe { ..all_day(), stages: all_day().stages[4..] }
  (recipe, wash) = each((all_day(), good_wash), (rinsing, [spell(cold_water, 590)] + idle(20)))
  twice = wash + idle(600) + wash
  late = each(0, 570)
  expect outline(twice + idle(late) + [spell(unmetered_milk, 594 - late)], recipe)
    == "0 passed, 1210 passed: clean"
  expect outline(twice + idle(late) + [spell(unmetered_milk, 595 - late)] + idle(600), recipe)
    == "0 passed, 1210 passed, 2400 failed: not clean"
}

test "a milking only takes over the unchecked seconds that could have been milk" {
  (run, expected) = each(
    (unmetered_milk, "0 passed, 4270 milking: not clean"),
    (blank_water, "0 passed, 4210 failed, 4270 marked milking: not clean"),
    (
      Reading { ..unmetered_milk, temperature: 55.0 },
      "0 passed, 4210 failed, 4270 marked milking: not clean",
    ),
  )
  expect outline(on_clean_line([spell(run, 60)] + a_milking)) == expected
  expect outline(on_clean_line([spell(cold_water, 30), spell(run, 30)] + a_milking))
    == "0 passed, 4210 failed, 4270 marked milking: not clean"
}

test "a second of milk doesn't hide the unchecked seconds that follow it" {
  log = on_clean_line([spell(milk, 1), spell(unmetered_milk, 15)] + idle(600))
  expect outline(log) == "0 passed, 4210 failed: not clean"
}

test "if a recipe ends with a wash, chemical may stand in the line with no flow value" {
  recipe = Recipe { ..all_day(), stages: all_day().stages[..4] }
  (run, expected) =
    each((unmetered_milk, "0 passed: clean"), (blank_milk, "0 passed, 1145 failed: not clean"))
  expect outline(good_wash[..8] + idle(600) + [spell(run, 1800)] + idle(600), recipe) == expected
}

test "rows that go back among unchecked seconds count against their wash, if they make one" {
  (seconds, expected) = each((14, "0 failed"), (15, "0 passed, 4210 failed"))
  log = on_clean_line([spell(unmetered_milk, seconds)] + idle(600))
  expect going_back(log, [(4215, 15)]).outline() == "{expected}: not clean"
}

test "on a line that isn't clean, a dead flow meter begins no wash and prolongs none" {
  unseen = [spell(Reading { ..unmetered_milk, temperature: 30.0 }, 1800)]
  (before, expected) = each(
    (a_milking, "0 milking, 3720 passed: clean"),
    (idle(0), "1920 passed: clean"),
    (on_clean_line([spell(leak, 15)]), "0 passed, 4210 failed, 6145 passed: clean"),
  )
  expect outline(before + unseen + idle(120) + good_wash + idle(600)) == expected
}

const misread_milk = Reading { ..unmetered_milk, flow: -999.0 }

test "a meter that writes -999 or less can't hide a milking" {
  hidden = Reading { ..milk, temperature: each(34.0, 35.0), flow: each(-999.0, -9999.0) }
  log = on_clean_line([spell(hidden, 1800)] + idle(600))
  expect outline(log) == "0 passed, 4210 failed: not clean"
  expect report_at(log, 1).blamed() == ["flow meter"]
  expect day_of(log).history().entries[1].length == 1800
}

test "any other negative flow is no flow, and so is -999 with water in the line" {
  harmless = each(
    Reading { ..misread_milk, flow: each(-1.0, -998.9) },
    Reading { ..misread_milk, conductivity: 0.5 },
  )
  expect outline(on_clean_line([spell(harmless, 1800)] + idle(600))) == "0 passed: clean"
}

test "where it isn't unchecked, -999 is no flow, even at a wash's temperature" {
  standing = [spell(Reading { ..acid, flow: -999.0 }, 120)]
  expect outline(good_wash[..2] + standing + good_wash[2..] + standing) == "0 passed: clean"
  expect outline(a_milking + standing + good_wash) == "0 milking, 1920 passed: clean"

  ends_with_acid = Recipe { ..all_day(), stages: all_day().stages[..4] }
  expect outline(good_wash[..8] + idle(600) + standing, ends_with_acid) == "0 passed: clean"
}

test "a meter that writes -999 until a milking is under way makes no entry" {
  expect outline(on_clean_line([spell(misread_milk, 60)] + a_milking))
    == "0 passed, 4270 milking: not clean"
}

// Milk may flow at under a tenth of every stage's minimum.
fn with_slow_milk(take recipe: Recipe, least_flow: Value = 2.0) -> Recipe {
  if edit recipe.milking is some(milking) { milking.flow.min = least_flow }
  recipe
}

const slow_milk = Reading { ..milk, flow: 5.0 }

test "a dead probe can't hide milk that flows slowly" {
  (run, name) = each(
    (Reading { ..slow_milk, conductivity: none }, "conductivity probe"),
    (Reading { ..slow_milk, temperature: none }, "temperature probe"),
  )
  shown = day_of(on_clean_line([spell(run, 1800)] + idle(600)), with_slow_milk(all_day())).history()
  expect shown.outline() == "0 passed, 4210 failed: not clean" and shown.entries[1].length == 1800
  expect shown.entries[1].kind is :wash(hidden) and hidden.blamed() == [name]

  // As at any flow, a probe that's only late makes no entry.
  expect outline(on_clean_line([spell(run, 60), spell(slow_milk, 300)]), with_slow_milk(all_day()))
    == "0 passed, 4270 milking: not clean"
}

test "any other slow flow is a milking or no flow" {
  (run, expected) = each(
    (slow_milk, "0 passed, 4210 milking: not clean"),
    (Reading { ..slow_milk, conductivity: each(0.5, -1.0) }, "0 passed: clean"),
    (Reading { ..slow_milk, temperature: none, conductivity: 0.5 }, "0 passed: clean"),
    (Reading { ..slow_milk, flow: 1.9, conductivity: none }, "0 passed: clean"),
  )
  expect outline(on_clean_line([spell(run, 1800)] + idle(600)), with_slow_milk(all_day()))
    == expected
}

test "a sensor that's out through a good wash is its one cause, whatever came before" {
  (sensor, before) = (each(Sensor.all), each(idle(0), on_clean_line([]), after_milking([])))
  shown = day_of(before + blanked(sensor, good_wash) + idle(600)).history()
  expect shown.entries.last()?.kind is :wash(last)
    and last.verdict is :failed
    and last.causes.size == 1
    and last.blamed() == [sensor.device]
}

test "so is one that hid a milking" {
  (run, names) = each<(Reading, List<Str>)>(
    (blank_milk, ["conductivity probe"]),
    (Reading { ..milk, temperature: none }, ["temperature probe"]),
    (Reading { ..blank_water, temperature: none }, ["temperature probe", "conductivity probe"]),
    (unmetered_milk, ["flow meter"]),
    (Reading { ..slow_milk, conductivity: none }, ["conductivity probe"]),
  )
  shown = day_of(on_clean_line([spell(run, 1800)] + idle(600)), with_slow_milk(all_day())).history()
  expect shown.entries[1].kind is :wash(last) and last.causes.size == 1 and last.blamed() == names
}

test "a flow meter that dies partway gets nothing else blamed, and hides no earlier fault" {
  cold = replacing(1, [spell(pumped(50.0, 12.0), 240)])
  shown = report_at(cold[..4] + blanked(:flow, cold[4..]) + idle(600), 0)
  expect shown.verdict is :failed
    and cause_lines(shown)[0].starts_with("Hot wash: too cold for 4:00.")
  expect cause_lines(shown).filter(line => line.starts_with("Acid wash"))
    == ["Acid wash: no flow reading for 4:30. Check the flow meter and its cable."]
}

fn brief_day() -> Recipe {
  shortened(all_day(), stages: 4, milking: 6, settle: 3, drain: 2, end: 8)
}

const liquids: List<Reading?> = [
  none,
  empty_line,
  milk,
  Reading { ..milk, temperature: none },
  Reading { ..milk, flow: none },
  pushed_milk,
  warm_water,
  cold_water,
  detergent,
  leak,
  blank_milk,
  unmetered_milk,
]

type Event = good_wash | rest | milking | run(liquid: u8, seconds: u8)

fn Event.spells(self) -> List<Spell> {
  match self {
    :good_wash => idle(8) + by_the_book.map(one => spell(one.reading, 4))
    :rest => idle(8)
    :milking => [spell(milk, 6)]
    :run(liquid, seconds) => [spell(liquids[liquid % liquids.size], 1 + seconds % 9)]
  }
}

// Returns the ticks that follow the last run of this many like seconds in a row.
fn after_last_run(log: [Tick], seconds: Size, is_like: fn(Reading) -> Bool) -> [Tick] {
  for end in reverse seconds..log.size + 1 {
    run = log[end - seconds..end]
    is_unbroken = run[seconds - 1].at - run[0].at == seconds - 1
    if is_unbroken and run.all(tick => is_like(tick.readings[0])) { return log[end..] }
  }

  log
}

test "at no second is the line clean with milk or chemical left in it" (events: List<Event>) {
  set_time_limit(120s)
  (recipe, log) = (brief_day(), ticks_of(events.first_items(12).flat_map(event => event.spells())))
  var growing = day_of([], recipe)
  for position, tick in log {
    growing.add(tick.at, tick.written, tick.readings[0])
    if not growing.history().is_clean() { continue }

    since_milk = after_last_run(log[..position + 1], 6, row => row == milk)
    for stage in recipe.stages {
      expect since_milk.count(one => stage.is_met_by(one.readings[0])) >= 4
    }

    since_chemical = after_last_run(log[..position + 1], 3, row => {
      row.flow is not none and row.conductivity is some(strength) and strength > 1.5
    })

    expect since_chemical.count(one => one.readings[0] == cold_water) >= 4
  }
}

test "whatever came before, a good wash on a line that has rested leaves it clean" (
  events: List<Event>,
) {
  log = (events + [Event.good_wash]).flat_map(event => event.spells())
  shown = day_of(log, brief_day()).history()
  expect shown.is_clean()
  expect shown.entries.last()?.kind is :wash(last) and bar_times(last) == [4, 4, 4, 4, 4]
}

test "unchecked seconds make the same entries with a flow of -999 as with none" (
  events: List<Event>,
) {
  // They aren't unchecked until a good wash has ended. Before that, only -999 is a drain.
  blank = ([Event.good_wash] + events).flat_map(event => {
    event.spells() + idle(if event is :good_wash { 8 } else { 0 }) + [spell(unmetered_milk, 2)]
  })

  misread = blank.map(one => if one.reading == unmetered_milk {
    spell(misread_milk, one.seconds)
  } else {
    one
  })

  expect outline(misread + idle(8), brief_day()) == outline(blank + idle(8), brief_day())
}

// What can run through a line that no wash or milking reaches.
table Doubt       | reading: Reading?                            | is_unchecked: Bool {
  no_rows         | none                                         | false
  still           | empty_line                                   | false
  blank_and_still | Reading { ..empty_line, conductivity: none } | false
  water           | cold_water                                   | false
  blank_milk      | blank_milk                                   | true
  blank_water     | blank_water                                  | true
  negative        | Reading { ..milk, conductivity: -999.0 }     | true
  unmetered_milk  | unmetered_milk                               | true
  unmetered_lye   | Reading { ..unmetered_milk, conductivity: 12.0 } | true
  unmetered_water | Reading { ..cold_water, flow: none }         | false
  misread_milk    | misread_milk                                 | true
  misread_water   | Reading { ..cold_water, flow: -999.0 }       | false
  backflow        | Reading { ..milk, flow: -1.0 }               | false
  unprobed_milk   | Reading { ..milk, temperature: none }        | true
  both_out        | Reading { ..unmetered_milk, conductivity: none } | false
}

type Length = Int where 1 <= it <= 9

test "a clean line stays clean just until it has had enough unchecked seconds" (
  events: List<Event>,
  runs: List<(Doubt, Length)>,
) {
  set_time_limit(120s)
  washed = (events.first_items(4) + [Event.good_wash, Event.rest]).flat_map(event => event.spells())
  start = washed.sum(one => one.seconds)
  seconds = runs.first_items(16).flat_map(((doubt, length)) => {
    List.filled(if doubt.is_unchecked { 1 + length / 5 } else { length }, doubt)
  })

  var growing = day_of(washed, brief_day()), count = 0, since = 0
  for offset, doubt in seconds {
    if count < 3 {
      since = if doubt.is_unchecked { 0 } else { since + 1 }
      if doubt.is_unchecked { count += 1 }
      if doubt is :water or since >= 8 { count = 0 }
    }

    growing.add(start + offset, "", doubt.reading else continue)
    expect growing.history().is_clean() == (count < 3)
  }
}

// What a logger can lose of a row of milk, and still show that something's there.
table Loss     | sensors: List<Sensor> {
  nothing      | []
  temperature  | [:temperature]
  conductivity | [:conductivity]
  both_probes  | [:temperature, :conductivity]
  flow         | [:flow]
}

type Pause = Int where 0 <= it <= 6
type MilkFlow = Int where 1 <= it <= 50

// In eight seconds of milk, either six make a milking or three have lost a reading.
test "however a milking is broken up, and whatever it loses, it never leaves the line clean" (
  seconds: [(Loss, Pause); 8],
  drawn_flow: MilkFlow,
) {
  flow = F64(drawn_flow) / each(1.0, 10.0)
  recipe = with_slow_milk(Recipe { ..brief_day(), end_seconds: 60 }, least_flow: flow)
  var milking = List<Spell>()
  for (loss, pause) in seconds {
    var row = Reading { ..milk, flow }
    for sensor in loss.sensors { row = without(row, sensor) }
    milking.append([spell(row, 1)] + idle(pause))
  }

  log = Event.good_wash.spells() + idle(60) + milking + idle(each(0, 60))
  expect not day_of(log, recipe).history().is_clean()
}
