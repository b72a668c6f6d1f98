import ./day_samples {
  blamed_in, blank_milk, blank_water, day_of, misread_milk, outline, outline_of, report_at,
  slow_milk, unmetered_milk, with_slow_milk,
}
import ./reading { Value }
import ./report { Report }
import ./samples {
  a_milking, acid, all_day, cold_water, empty_line, good_wash, idle, leak, milk, on_clean_line,
  repeated, spell, wash_of, with_probe,
}

test "a milking that a dead probe hides is a failed wash, from its 15th second" {
  dead = each<Value?>(none, -1.0, -998.9)
  hidden = with_probe(dead, a_milking + idle(120) + good_wash + idle(3600) + a_milking + idle(600))
  log = on_clean_line(hidden)
  expect outline(log) == "0 passed, 4210 failed, 10340 failed: not clean"
  expect blamed_in(report_at(log, 1)) == ["conductivity probe"]
  expect not day_of(on_clean_line(with_probe(dead, [spell(milk, 15)]))).history().is_clean()
  expect outline(on_clean_line(with_probe(dead, [spell(milk, 14)]))) == "0 passed: clean"
}

test "a milking in bursts that a dead probe hides is a failed wash" {
  slugs = repeated(30, [spell(blank_milk, 10)] + idle(50))
  expect outline(on_clean_line(slugs + idle(600))) == "0 passed, 4210 failed: not clean"
}

test "bursts of milk with no temperature are a failed wash, and such bursts of water are a flush" {
  burst = Reading { ..milk, temperature: none }
  log = on_clean_line(repeated(30, [spell(burst, 10)] + idle(50)) + idle(600))
  expect outline(log) == "0 passed, 4210 failed: not clean"
  expect blamed_in(report_at(log, 1)) == ["temperature probe"]

  water = repeated(30, [spell(Reading { ..burst, conductivity: 0.5 }, 10)] + idle(50))
  expect outline(on_clean_line(water + idle(600))) == "0 passed, 4210 flush: clean"
}

test "after a hidden milking, the line needs a wash" {
  (next, expected) = each(
    (a_milking, "0 passed, 4210 failed, 6610 marked milking: not clean"),
    (good_wash, "0 passed, 4210 failed, 6610 passed: clean"),
  )
  expect outline(on_clean_line([spell(blank_milk, 1800)] + idle(600) + next + idle(600)))
    == expected
}

test "a flush with a lasting dropout is a failed wash, and one with brief ones is a flush" {
  (water, blank) = (spell(cold_water, 30), spell(blank_water, 14))
  lasting = on_clean_line([water, spell(blank_water, 15), water] + idle(600))
  expect outline(lasting) == "0 passed, 4210 failed: not clean"
  expect blamed_in(report_at(lasting, 1)) == ["conductivity probe"]
  expect outline(on_clean_line([water, blank, spell(cold_water, 1), blank, water] + idle(600)))
    == "0 passed, 4210 flush: clean"
}

test "a dead probe takes no pass away while the line is still, or before the wash has ended" {
  log = each(
    on_clean_line(with_probe(none, idle(7200))),
    good_wash[..9] + [spell(blank_water, 60)] + idle(20),
  )
  expect outline(log + idle(600)) == "0 passed: clean"
}

test "a wash that unchecked seconds began passes or fails on its rows" {
  opening = [spell(blank_milk, 1800)] + idle(120)
  passing = on_clean_line(opening + good_wash)
  expect outline(passing) == "0 passed, 4210 passed: clean" and report_at(passing, 1).causes == []

  // Its detergent would have made it a wash anyway, so the probe isn't its first cause.
  short = opening + good_wash[..4] + idle(600)
  expect report_at(on_clean_line(short), 1) == Report.of(wash_of(short))
}

test "only clear flow with no unchecked row, or a long break, restarts the unchecked count" {
  (between, is_clean) = each(
    (spell(cold_water, 1), true),
    (spell(leak, 14), false),
    (spell(Reading { ..cold_water, flow: none }, 60), false),
    (spell(each(empty_line, none), 599), false),
    (spell(each(empty_line, none), 600), true),
  )
  log = on_clean_line([spell(blank_water, 14), between, spell(blank_water, 1)])
  expect day_of(log).history().is_clean() == is_clean

  var mixed = day_of(on_clean_line([]))
  for at in 4210..4225 {
    for row in [cold_water, blank_water, cold_water] { mixed.add(at, "{at}", row) }
  }

  expect not mixed.history().is_clean()
}

test "a probe that's late for a milking makes no entry" {
  log = on_clean_line(
    [spell(blank_milk, 60), spell(milk, 1740)] + idle(120) + good_wash + idle(600)
  )
  expect outline(log) == "0 passed, 4270 milking, 6130 passed: clean"
}

test "a milking that a dead flow meter hides is a failed wash, from its 15th second" {
  log = on_clean_line([spell(unmetered_milk, 1800)] + idle(600))
  expect outline(log) == "0 passed, 4210 failed: not clean"
  expect blamed_in(report_at(log, 1)) == ["flow meter"]
  expect day_of(log).history().entries[1].length == 1800
  expect not day_of(on_clean_line([spell(unmetered_milk, 15)])).history().is_clean()

  harmless =
    each(spell(unmetered_milk, 14), spell(Reading { ..unmetered_milk, conductivity: 0.5 }, 1800))
  expect outline(on_clean_line([harmless] + idle(each(0, 600)))) == "0 passed: clean"
}

test "unchecked seconds make a wash from their first, or from the start of the flush they're in" {
  (rest, expected) = each(
    (599, "0 passed, 4210 failed: not clean"),
    (600, "0 passed, 4210 flush, 4840 failed: not clean"),
  )
  burst = [spell(unmetered_milk, 5)] + idle(599)
  log = on_clean_line([spell(cold_water, 30)] + idle(rest) + burst + burst + [spell(blank_milk, 5)])
  expect outline(log + idle(600)) == expected
  expect day_of(log).history().entries.last()?.kind is :wash(shown, _)
    and blamed_in(shown).size == 2
}

test "too few unchecked seconds neither begin an entry nor join two" {
  (water, blip) = ([spell(cold_water, 30)], idle(400) + [spell(unmetered_milk, 14)] + idle(400))
  expect outline(on_clean_line(water + blip + water)) == "0 passed, 4210 flush, 5054 flush: clean"
  expect outline(on_clean_line(blip + good_wash)) == "0 passed, 5024 passed: clean"
  expect outline(on_clean_line(blip + a_milking)) == "0 passed, 5024 milking: not clean"
  expect day_of(on_clean_line(water + blip)).history().entries[1].has_ended
}

test "unchecked seconds only count once the wash that passed has ended, and don't put that off" {
  // A wash of rinses alone passes with no chemical.
  rinsing = Recipe { ..all_day(), stages: all_day().stages[4..] }
  (recipe, wash) = each((all_day(), good_wash), (rinsing, [spell(cold_water, 590)] + idle(20)))
  twice = wash + idle(600) + wash
  late = each(0, 570)
  expect outline(twice + idle(late) + [spell(unmetered_milk, 594 - late)], recipe)
    == "0 passed, 1210 passed: clean"
  expect outline(twice + idle(late) + [spell(unmetered_milk, 595 - late)] + idle(600), recipe)
    == "0 passed, 1210 passed, 2400 failed: not clean"
}

test "a milking only takes over the unchecked seconds that could have been milk" {
  (run, expected) = each(
    (unmetered_milk, "0 passed, 4270 milking: not clean"),
    (blank_water, "0 passed, 4210 failed, 4270 marked milking: not clean"),
    (
      Reading { ..unmetered_milk, temperature: 55.0 },
      "0 passed, 4210 failed, 4270 marked milking: not clean",
    ),
  )
  expect outline(on_clean_line([spell(run, 60)] + a_milking)) == expected
  expect outline(on_clean_line([spell(cold_water, 30), spell(run, 30)] + a_milking))
    == "0 passed, 4210 failed, 4270 marked milking: not clean"
}

test "a second of milk doesn't hide the unchecked seconds that follow it" {
  log = on_clean_line([spell(milk, 1), spell(unmetered_milk, 15)] + idle(600))
  expect outline(log) == "0 passed, 4210 failed: not clean"
}

test "if a recipe ends with a wash, chemical may stand in the line with no flow value" {
  recipe = Recipe { ..all_day(), stages: all_day().stages[..4] }
  (run, expected) =
    each((unmetered_milk, "0 passed: clean"), (blank_milk, "0 passed, 1145 failed: not clean"))
  expect outline(good_wash[..8] + idle(600) + [spell(run, 1800)] + idle(600), recipe) == expected
}

test "on a line that isn't clean, a dead flow meter begins no wash and prolongs none" {
  unseen = [spell(Reading { ..unmetered_milk, temperature: 30.0 }, 1800)]
  (before, expected) = each(
    (a_milking, "0 milking, 3720 passed: clean"),
    (idle(0), "1920 passed: clean"),
    (on_clean_line([spell(leak, 15)]), "0 passed, 4210 failed, 6145 passed: clean"),
  )
  expect outline(before + unseen + idle(120) + good_wash + idle(600)) == expected
}

test "a meter that writes -999 or less can't hide a milking" {
  hidden = Reading { ..milk, temperature: each(34.0, 35.0), flow: each(-999.0, -9999.0) }
  log = on_clean_line([spell(hidden, 1800)] + idle(600))
  expect outline(log) == "0 passed, 4210 failed: not clean"
  expect blamed_in(report_at(log, 1)) == ["flow meter"]
  expect day_of(log).history().entries[1].length == 1800
}

test "a negative flow above -999 is no flow, and so is -999 with water in the line" {
  harmless = each(
    Reading { ..misread_milk, flow: each(-1.0, -998.9) },
    Reading { ..misread_milk, conductivity: 0.5 },
  )
  expect outline(on_clean_line([spell(harmless, 1800)] + idle(600))) == "0 passed: clean"
}

test "where it isn't unchecked, -999 is no flow, even at a wash's temperature" {
  standing = [spell(Reading { ..acid, flow: -999.0 }, 120)]
  expect outline(good_wash[..2] + standing + good_wash[2..] + standing) == "0 passed: clean"
  expect outline(a_milking + standing + good_wash) == "0 milking, 1920 passed: clean"

  ends_with_acid = Recipe { ..all_day(), stages: all_day().stages[..4] }
  expect outline(good_wash[..8] + idle(600) + standing, ends_with_acid) == "0 passed: clean"
}

test "a meter that writes -999 until a milking is under way makes no entry" {
  expect outline(on_clean_line([spell(misread_milk, 60)] + a_milking))
    == "0 passed, 4270 milking: not clean"
}

test "a dead probe can't hide milk that flows slowly" {
  (run, name) = each(
    (Reading { ..slow_milk, conductivity: none }, "conductivity probe"),
    (Reading { ..slow_milk, temperature: none }, "temperature probe"),
  )
  shown = day_of(on_clean_line([spell(run, 1800)] + idle(600)), with_slow_milk(all_day())).history()
  expect outline_of(shown) == "0 passed, 4210 failed: not clean" and shown.entries[1].length == 1800
  expect shown.entries[1].kind is :wash(hidden, _) and blamed_in(hidden) == [name]

  // As at any flow, a probe that's only late makes no entry.
  expect outline(on_clean_line([spell(run, 60), spell(slow_milk, 300)]), with_slow_milk(all_day()))
    == "0 passed, 4270 milking: not clean"
}

test "slow flow that isn't unchecked is a milking or no flow" {
  (run, expected) = each(
    (slow_milk, "0 passed, 4210 milking: not clean"),
    (Reading { ..slow_milk, conductivity: each(0.5, -1.0) }, "0 passed: clean"),
    (Reading { ..slow_milk, temperature: none, conductivity: 0.5 }, "0 passed: clean"),
    (Reading { ..slow_milk, flow: 1.9, conductivity: none }, "0 passed: clean"),
  )
  expect outline(on_clean_line([spell(run, 1800)] + idle(600)), with_slow_milk(all_day()))
    == expected
}
