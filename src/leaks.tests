import ./reading { Reading }
import ./report { Report, Verdict }
import ./report_samples { Length, leak_cause, report_of }
import ./samples {
  Spell, acid, bar_times, by_the_book, cause_lines, cold_water, leak, parlor, pumped, replacing,
  spell, still, wash_of, with_drains, with_run,
}

// A good wash whose final rinse goes straight on into these spells.
fn going_on(spells: List<Spell>) -> List<Spell> { replacing(4, [by_the_book[4]] + spells) }

test "chemical after the final rinse fails the wash, and clean water doesn't mend it" {
  finished = report_of(going_on([spell(leak, 120), spell(cold_water, each(0, 60))]))
  expect finished.verdict is :failed and cause_lines(finished) == [leak_cause]
}

test "a leak takes fifteen seconds in a row, at any temperature, drain or no drain" {
  seconds = each(14, 15)
  chemical = each(
    leak,
    pumped(55.0, 1.51),
    Reading { ..leak, temperature: none },
    Reading { ..leak, flow: 8.0 },
  )
  log = with_drains(by_the_book[..4])
    + [by_the_book[4], spell(still, each(0, 20)), spell(chemical, seconds)]
  shown = report_of(log)
  expect shown.verdict == if seconds == 15 { :failed } else { :passed }
  expect cause_lines(shown) == if seconds == 15 { [leak_cause] } else { [] }
}

test "clear flow or a drain ends a leak, and a gap between slugs or in the readings doesn't" {
  cases: List<(Spell, Verdict)> = [
    (spell(cold_water, 1), :passed),
    (spell(still, 10), :passed),
    (spell(still, 9), :failed),
    (spell(none, 9), :failed),
    (spell(Reading { ..leak, conductivity: none }, 9), :failed),
  ]
  for (between, verdict) in cases {
    expect (between, report_of(going_on([spell(leak, 14), between, spell(leak, 14)])).verdict)
      == (between, verdict)
  }
}

test "chemical that isn't flowing, or that the final rinse is still clearing, isn't a leak" {
  spells = each(
    going_on([spell(Reading { ..still, conductivity: 4.5 }, 120)]),
    going_on([spell(pumped(15.0, 1.5), 120)]),
    replacing(4, [spell(leak, 120), spell(cold_water, 45)]),
  )
  expect report_of(spells).verdict is :passed
}

test "a recipe that ends with a wash may leave its chemical in the line" {
  no_final_rinse = Recipe { ..parlor(), stages: parlor().stages[..4] }
  spells = with_drains(by_the_book[..3]) + [spell(acid, 120), spell(pumped(40.0, 7.0), 60)]
  expect Report.of(wash_of(spells, no_final_rinse)).verdict is :passed
}

test "chemical that's named as a wash out of order gets no second cause" {
  stray = [spell(leak, 20), spell(pumped(70.0, each(12.0, 20.0)), 60)]
  expect report_of(with_run(5, stray[..])).causes.map(cause => cause.subject) == ["Hot wash"]

  // A leak of its own still does.
  both = report_of(going_on([spell(leak, 20), spell(still, 20)] + stray[..]))
  expect both.causes.map(cause => cause.subject) == ["Hot wash", "Leak"]
}

test "one strong row among a second's clean ones is chemical" {
  var leaking = wash_of(by_the_book)
  for at in 1000..1015 {
    for reading in [cold_water, leak] { leaking.add(at, reading) }
  }

  expect cause_lines(Report.of(leaking)) == [leak_cause]
}

const late_chemical_cause = "Final rinse: chemical came in during it"

test "lasting chemical empties the final rinse's bar, which has to fill again" {
  (chemical, water, verdict, earned) = each(
    (600, 1, Verdict.failed, 1),
    (600, 45, Verdict.passed, 45),
    (14, 1, Verdict.passed, 45),
    (15, 1, Verdict.failed, 1),
  )
  run: List<Spell> = [spell(cold_water, 44), spell(leak, chemical), spell(cold_water, water)]
  finished = report_of(replacing(4, run))
  expect finished.verdict == verdict and bar_times(finished) == [60, 240, 45, 120, earned]
  expect cause_lines(finished).any(line => line.starts_with(late_chemical_cause))
    == (verdict is :failed)
}

type Piece = water | chemical | pause | gap | dry_probe
type Pieces = List<(Piece, Length)> where it.size <= 10

test "a final rinse passes just if it has its whole time after the last lasting chemical" (
  pieces: Pieces,
) {
  var run: List<Spell> = [spell(cold_water, 15)]
  var earned = 15, in_a_row = 0, unseen = 0, has_leaked = false, was_emptied = false
  for (piece, seconds) in pieces {
    reading: Reading? = match piece {
      :water => cold_water
      :chemical => leak
      :pause => still
      :gap => none
      :dry_probe => Reading { ..leak, conductivity: none }
    }

    run.push(spell(reading, seconds))
    unseen = if piece is :water | :chemical { 0 } else { unseen + seconds }
    if piece is :water or unseen >= 10 { in_a_row = 0 }
    if piece is :water { earned += seconds }
    if piece is :chemical { in_a_row += seconds }
    if in_a_row < 15 { continue }
    if earned >= 45 { has_leaked = true } else { (earned, was_emptied) = (0, true) }
  }

  finished = report_of(replacing(4, run))
  expect finished.bars[4].earned == earned
  expect finished.verdict == if earned >= 45 and not has_leaked { :passed } else { :failed }
  expect cause_lines(finished).has(leak_cause) == has_leaked
  expect cause_lines(finished).any(line => line.starts_with(late_chemical_cause))
    == (was_emptied and earned < 45)
}

// A proof is only worth as much as its condition, so this tries the conditions on logs.
test "chemical is a leak just if the closing rinse had filled its bar" {
  rinse = Stage { ..parlor().stages[4], seconds: 4 }
  brief = Recipe { ..parlor(), stages: [rinse], settle_seconds: 2 }
  (before, between, after) = (each(0, 3, 4), each(1, 4), each(1, 4))
  water = [before, between, after].map(n => spell(cold_water, n))
  done = wash_of([water[0], spell(leak, 2), water[1], spell(leak, 2), water[2]], brief)
  claim took_in_chemical(brief, done.timeline.seconds) == (before == 4 or between == 4)
  claim is_rinsed_out(brief, done.timeline.seconds) == (after == 4)
}
