import ./reading { Reading, Sensor, Value }
import ./report_samples { blames_drums, leak_cause, report_of, spliced, statuses_of }
import ./samples {
  Spell, acid, bar_times, by_the_book, cause_lines, cold_water, detergent, full_bars, hot_water,
  parlor, pumped, replacing, spell, still, warm_water, wash_of, with_drains, without,
}

test "a good wash goes from not started to passed" {
  expect report_of([]).verdict is :not_started
  expect report_of([spell(still, 700)]).verdict is :not_started

  midway = report_of([spell(warm_water, 60), spell(detergent, 100)])
  expect midway.verdict is :washing
  expect statuses_of(midway) == [:done, :running, :waiting, :waiting, :waiting]

  finished = report_of(with_drains(by_the_book))
  expect finished.verdict is :passed and finished.causes.is_empty()
}

test "an empty detergent drum is named" {
  finished = report_of(replacing(1, [spell(hot_water, 240)]))
  expect finished.verdict is :failed
  expect statuses_of(finished) == [:done, :fell_short, :done, :done, :done]
  expect cause_lines(finished)
    == ["Hot wash: no detergent for 4:00. The detergent drum may be empty, or its pump has failed."]
}

test "a skipped stage is reported before the wash ends" {
  midway = report_of(with_drains([spell(warm_water, 60), spell(cold_water, 20)]))
  expect midway.verdict is :cannot_pass
  expect statuses_of(midway) == [:done, :skipped, :paused, :waiting, :waiting]
}

test "swapped drums put the hot wash out of order" {
  var spells = by_the_book
  spells.swap(1, 3)
  finished = report_of(with_drains(spells))
  expect finished.verdict is :failed and finished.bars[1].status == :out_of_order(3)
  expect cause_lines(finished)[0].starts_with("Hot wash: ran after Acid wash.")
}

test "a pass is withdrawn if a chemical follows the last rinse" {
  expect report_of(with_drains(by_the_book + [spell(acid, 30)])).verdict is :failed
}

test "an abandoned wash fails after ten minutes, or when it's called over" {
  expect report_of([spell(warm_water, 60), spell(still, 599)]).verdict is :washing
  expect report_of([spell(warm_water, 60), spell(still, 600)]).verdict is :failed

  called = Report.of(wash_of([spell(warm_water, 30)]), is_called_over: true)
  expect called.verdict is :failed
  expect statuses_of(called) == [:fell_short, :skipped, :skipped, :skipped, :skipped]
}

test "a stage that the sensors missed isn't blamed on the washer" {
  blind: List<Reading?> = [none, Reading { ..acid, conductivity: none }]
  finished = report_of(replacing(3, [spell(blind[each(0, 1)], 120)]))
  expect finished.verdict is :failed
  expect cause_lines(finished)[0]
    .starts_with("Acid wash: never seen, but readings are missing for 2:00")
}

test "whatever is spliced into a wash, a failure has a cause and a pass has none" (
  splices: List<(u8, u8, u8)>,
) {
  spells = spliced(splices)
  finished = Report.of(wash_of(spells), is_called_over: true)
  expect finished.verdict is :passed | :failed
  expect (finished.verdict is :passed) == finished.causes.is_empty()
  expect (finished.verdict is :passed)
    == (finished.bars.all(shown => shown.status is :done)
      and not cause_lines(finished).has(leak_cause))
}

test "a probe that fails for a while in a good wash doesn't put it out of order" {
  stage = each(0..5)
  right = by_the_book[stage].reading else panic("it has a reading")
  blind = spell(
    each(
      Reading { ..right, temperature: none },
      Reading { ..right, flow: none },
      Reading { ..right, conductivity: none },
    ),
    100,
  )
  var run: List<Spell> = [spell(right, 20), by_the_book[stage]]
  run.insert(each(0..=2), blind)
  expect report_of(replacing(stage, run)).verdict is :passed
}

test "an acid drum that runs dry partway is named" {
  finished = report_of(replacing(3, [spell(acid, 60), spell(warm_water, 60)]))
  expect statuses_of(finished) == [:done, :done, :done, :fell_short, :done]
  expect cause_lines(finished)
    == ["Acid wash: no acid for 1:00. The acid drum may be empty, or its pump has failed."]
}

test "an acid wash that gets its dose back, and earns its time, passes" {
  finished = report_of(replacing(3, [spell(acid, 60), spell(warm_water, 15), spell(acid, 60)]))
  expect finished.verdict is :passed and bar_times(finished) == full_bars
}

test "a skipped stage isn't blamed on a probe that reads nothing in an empty pipe" {
  dry = Reading { ..still, conductivity: none }
  spells = (by_the_book[..2] + by_the_book[3..]).flat_map(one => [one, spell(dry, 20)])
  expect cause_lines(report_of(spells))
    == ["Middle rinse: skipped. Check the washer's program and this stage's fill valve."]
}

test "the sensors are only blamed for a stage that could have run while they were out" (
  dropouts: [(Sensor, u8); 5],
  is_dry: Bool,
  gap: u8,
) {
  skipped = each(1, 2, 3)
  drain = spell(if is_dry { without(still, :conductivity) } else { still }, 20)
  var spells = List<Spell>()
  for index, one in by_the_book {
    if index == skipped {
      spells.append([spell(none, gap), drain])
      continue
    }

    // Each stage that does run has a dropout in its middle.
    (sensor, seconds) = dropouts[index]
    blind = without(one.reading else panic("it has a reading"), sensor)
    spells.append([spell(one.reading, 15), spell(blind, seconds), one, drain])
  }

  name = parlor().stages[skipped].name
  words = if gap >= full_bars[skipped] {
    "never seen, but readings are missing for {clock.text(gap)}."
  } else {
    "skipped."
  }

  [line] = cause_lines(report_of(spells)) else panic("there should be one cause")
  expect line.starts_with("{name}: {words}")
}

// Flow at one strength whose temperature falls evenly, a second at a time.
fn cooling(from: Value, to: Value, strength: Value, seconds: Size) -> List<Spell> {
  List.filled_by(seconds, at => {
    spell(pumped(from + (to - from) * F64(at) / F64(seconds - 1), strength), 1)
  })
}

test "an empty detergent drum is named though its water cools to the pre-rinse's range" {
  finished = report_of(replacing(1, cooling(78.0, 40.0, 0.5, 600)))
  expect finished.verdict is :failed and finished.bars[0] == Bar { earned: 60, status: :done }
  expect cause_lines(finished)[0].contains("The detergent drum may be empty")
  expect not blames_drums(finished)
}

test "a pre-rinse inside a hot wash that has had its dose is out of order" {
  run: List<Spell> = [spell(detergent, 100), spell(warm_water, 60), spell(detergent, 240)]
  finished = report_of(replacing(1, run))
  expect finished.verdict is :failed and finished.bars[0].status == :out_of_order(1)
}
