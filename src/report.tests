import ./reading { Reading, Sensor, Value }
import ./recipe { Recipe }
import ./samples {
  Spell, acid, bar_times, blanked, by_the_book, cause_lines, cold_water, detergent, full_bars,
  hot_water, idle, leak, parlor, pumped, replacing, spell, still, warm_water, wash_of, with_drains,
  with_run, without,
}

fn report_of(spells: [Spell]) -> Report { Report.of(wash_of(spells)) }
fn Report.statuses(self) -> List<Status> { @bars.map(shown => shown.status) }

test "a good wash goes from not started to passed" {
  expect report_of([]).verdict is :not_started
  expect report_of([spell(still, 700)]).verdict is :not_started

  midway = report_of([spell(warm_water, 60), spell(detergent, 100)])
  expect midway.verdict is :washing
  expect midway.statuses() == [:done, :running, :waiting, :waiting, :waiting]

  finished = report_of(with_drains(by_the_book))
  expect finished.verdict is :passed and finished.causes.is_empty()
}

test "an empty detergent drum is named" {
  finished = report_of(replacing(1, [spell(hot_water, 240)]))
  expect finished.verdict is :failed
  expect finished.statuses() == [:done, :fell_short, :done, :done, :done]
  expect cause_lines(finished)
    == ["Hot wash: no detergent for 4:00. The detergent drum may be empty, or its pump has failed."]
}

test "a skipped stage is reported before the wash ends" {
  midway = report_of(with_drains([spell(warm_water, 60), spell(cold_water, 20)]))
  expect midway.verdict is :cannot_pass
  expect midway.statuses() == [:done, :skipped, :paused, :waiting, :waiting]
}

test "swapped drums put the hot wash out of order" {
  var spells = by_the_book
  spells.swap(1, 3)
  finished = report_of(with_drains(spells))
  expect finished.verdict is :failed and finished.bars[1].status == :out_of_order(3)
  expect cause_lines(finished)[0].starts_with("Hot wash: ran after Acid wash.")
}

test "a pass is withdrawn if a chemical follows the last rinse" {
  expect report_of(with_drains(by_the_book + [spell(acid, 30)])).verdict is :failed
}

test "an abandoned wash fails after ten minutes, or when it's called over" {
  expect report_of([spell(warm_water, 60), spell(still, 599)]).verdict is :washing
  expect report_of([spell(warm_water, 60), spell(still, 600)]).verdict is :failed

  called = Report.of(wash_of([spell(warm_water, 30)]), is_called_over: true)
  expect called.verdict is :failed
  expect called.statuses() == [:fell_short, :skipped, :skipped, :skipped, :skipped]
}

test "a stage that the sensors missed isn't blamed on the washer" {
  blind: List<Reading?> = [none, Reading { ..acid, conductivity: none }]
  finished = report_of(replacing(3, [spell(blind[each(0, 1)], 120)]))
  expect finished.verdict is :failed
  expect cause_lines(finished)[0]
    .starts_with("Acid wash: never seen, but readings are missing for 2:00")
}

const liquids: List<Reading?> = [
  none,
  still,
  warm_water,
  cold_water,
  hot_water,
  detergent,
  acid,
  pumped(55.0, 7.0),
  pumped(70.0, 8.0),
  pumped(40.0, 2.5),
  leak,
  Reading { ..acid, flow: 30.0 },
  Reading { ..detergent, temperature: none },
]

test "whatever is spliced into a wash, a failure has a cause and a pass has none" (
  splices: List<(u8, u8, u8)>,
) {
  var spells = with_drains(by_the_book)
  for (place, liquid, seconds) in splices {
    spells.insert(place % (spells.size + 1), spell(liquids[liquid % liquids.size], seconds))
  }

  finished = Report.of(wash_of(spells), is_called_over: true)
  expect finished.verdict is :passed | :failed
  expect (finished.verdict is :passed) == finished.causes.is_empty()
  expect (finished.verdict is :passed)
    == (finished.bars.all(shown => shown.status is :done)
      and not cause_lines(finished).has(leak_cause))
}

test "a misdosed hot wash after the last rinse is out of order" {
  finished = report_of(with_run(5, [spell(pumped(70.0, each(20.0, 8.0)), 240)]))
  expect finished.verdict is :failed and bar_times(finished) == full_bars
  expect finished.statuses() == [:done, :out_of_order(2), :done, :done, :done]
}

test "weak acid ahead of the hot wash puts that out of order" {
  finished = report_of(with_run(1, [spell(pumped(40.0, 2.5), 120)]))
  expect finished.verdict is :failed and bar_times(finished) == full_bars
  expect finished.bars[1].status == :out_of_order(3)
  expect cause_lines(finished)[0].starts_with("Hot wash: ran after Acid wash.")
}

test "a weak hot wash at the log's start reads as a full one does" {
  weak = report_of(with_run(0, [spell(pumped(70.0, 8.0), 120)]))
  right = report_of(with_run(0, [spell(detergent, 120)]))
  expect weak.verdict is :failed
  expect weak.statuses() == right.statuses() and weak.causes == right.causes
}

test "a wash out of its turn fails even if its flow or its temperature is missing throughout" {
  (place, stray) = each(
    (1, Reading { ..acid, temperature: none }),
    (1, Reading { ..acid, flow: none }),
    (1, Reading { ..pumped(40.0, 2.5), flow: none }),
    (3, Reading { ..detergent, temperature: none }),
    (5, Reading { ..detergent, flow: none }),
    (5, Reading { ..pumped(70.0, 20.0), flow: none }),
  )
  seconds = each(14, 15)
  finished = report_of(with_run(place, [spell(stray, seconds)]))
  expect finished.verdict == if seconds == 15 { :failed } else { :passed }
  expect finished.statuses().any(status => status is :out_of_order(_)) == (seconds == 15)
  expect bar_times(finished) == full_bars
}

test "seconds with no temperature can't outvote those that show a wash out of its turn" {
  flicker: List<Spell> = [spell(Reading { ..acid, temperature: none }, 2), spell(acid, 1)]
  run = List.filled_by(30, at => flicker[at % 2])
  finished = report_of(with_run(each(0, 1, 2, 5), run))
  expect finished.verdict is :failed
}

test "a probe that fails for a while in a good wash doesn't put it out of order" {
  stage = each(0..5)
  right = by_the_book[stage].reading else panic("it has a reading")
  blind = spell(
    each(
      Reading { ..right, temperature: none },
      Reading { ..right, flow: none },
      Reading { ..right, conductivity: none },
    ),
    100,
  )
  var run: List<Spell> = [spell(right, 20), by_the_book[stage]]
  run.insert(each(0..=2), blind)
  expect report_of(replacing(stage, run)).verdict is :passed
}

test "a run that's too brief, or no stronger than a rinse, isn't a wash" {
  expect report_of(with_run(5, [spell(pumped(70.0, 20.0), 14)])).verdict is :passed
  expect report_of(with_run(5, [spell(pumped(70.0, 20.0), 15)])).verdict is :failed
  expect report_of(with_run(5, [spell(pumped(70.0, 1.5), 240)])).verdict is :passed
}

test "milk, mixing and leftovers that lead into a stage aren't a wash" {
  murky = pumped(40.0, 2.5)
  var spells = with_drains(by_the_book)
  spells.insert(4, spell(murky, 40))
  spells.insert(2, spell(murky, 30))
  spells.insert(0, spell(murky, 40))
  finished = report_of(spells)
  expect finished.verdict is :passed and bar_times(finished) == full_bars
}

test "a wash in its turn with one fault is still that wash" {
  (faulty, cause) = each((pumped(40.0, 12.0), "too cold"), (pumped(70.0, 8.0), "too weak"))
  finished = report_of(replacing(1, [spell(faulty, 240)]))
  expect finished.verdict is :failed and finished.causes.size == 1
  expect cause_lines(finished)[0].starts_with("Hot wash: {cause} for 4:00.")
}

// What else happens in a run, besides holding its temperature and strength.
type Course = steady | late_dose | warming | cooling | hot_pipes | slugs | dropouts

fn run_of(course: Course, temperature: Value, strength: Value, seconds: Size) -> List<Spell> {
  held = pumped(temperature, strength)
  match course {
    :steady => [spell(held, seconds)]
    :late_dose => [spell(pumped(temperature, 0.5), 30), spell(held, seconds)]
    :warming => [spell(pumped(temperature - 30.0, 2.0), 40), spell(held, seconds)]
    :cooling => [spell(held, seconds), spell(pumped(temperature - 28.0, strength), seconds / 3)]
    :hot_pipes => [spell(pumped(temperature + 25.0, strength), 10), spell(held, seconds)]
    :slugs | :dropouts => {
      between = if course is :slugs { still } else { Reading { ..held, conductivity: none } }
      List.filled_by(seconds * 2, at => spell(if at % 2 == 0 { held } else { between }, 1))
    }
  }
}

// Strengths in hundredths of a mS/cm, from just over what a rinse allows.
type Dose = Int where 151 <= it <= 3000

test "out of its turn, a wash reads the same at any dose" (dose: Dose, extra_seconds: u8) {
  set_time_limit(120s)
  stages = parlor().stages
  (wash, temperature, right_dose) = each((1, 70.0, 12.0), (3, 40.0, 4.5))
  (strength, seconds) = (F64(dose) / 100.0, 15 + Int(extra_seconds))
  for place in 0..=5 {
    is_due = stages.get(place) is some(due)
      and (due.temperature.has(temperature) or due.conductivity.has(strength))
    if is_due { continue }

    for course in Course.all {
      // Detergent as weak as acid cools into what the sensors can only call a true acid wash.
      if course is :cooling and wash == 1 and stages[3].conductivity.has(strength) { continue }

      done = wash_of(with_run(place, run_of(course, temperature, strength, seconds)))
      dosed = Report.of(done)
      right = report_of(with_run(place, run_of(course, temperature, right_dose, seconds)))
      expect (place, course, dosed.verdict, dosed.statuses(), dosed.causes)
        == (place, course, right.verdict, right.statuses(), right.causes)

      // Only more of the wash that has just run leaves the order whole.
      if place != wash + 1 {
        expect Report.of(done, is_called_over: true).verdict is :failed
      }

      if not stages[wash].conductivity.has(strength) and course is not :late_dose {
        expect dosed.bars[wash].earned <= full_bars[wash]
      }
    }
  }
}

const leak_cause = "Leak: chemical got into the line after Final rinse. Check the dosing pumps."

// A good wash whose final rinse goes straight on into these spells.
fn going_on(spells: List<Spell>) -> List<Spell> { replacing(4, [by_the_book[4]] + spells) }

test "chemical after the final rinse fails the wash, and clean water doesn't mend it" {
  finished = report_of(going_on([spell(leak, 120), spell(cold_water, each(0, 60))]))
  expect finished.verdict is :failed and cause_lines(finished) == [leak_cause]
}

test "it takes fifteen seconds in a row, at any temperature, drain or no drain" {
  seconds = each(14, 15)
  chemical = each(
    leak,
    pumped(55.0, 1.51),
    Reading { ..leak, temperature: none },
    Reading { ..leak, flow: 8.0 },
  )
  log = with_drains(by_the_book[..4])
    + [by_the_book[4], spell(still, each(0, 20)), spell(chemical, seconds)]
  shown = report_of(log)
  expect shown.verdict == if seconds == 15 { :failed } else { :passed }
  expect cause_lines(shown) == if seconds == 15 { [leak_cause] } else { [] }
}

test "clear flow or a drain ends a leak, and a gap between slugs or in the readings doesn't" {
  cases: List<(Spell, Verdict)> = [
    (spell(cold_water, 1), :passed),
    (spell(still, 10), :passed),
    (spell(still, 9), :failed),
    (spell(none, 9), :failed),
    (spell(Reading { ..leak, conductivity: none }, 9), :failed),
  ]
  for (between, verdict) in cases {
    expect (between, report_of(going_on([spell(leak, 14), between, spell(leak, 14)])).verdict)
      == (between, verdict)
  }
}

test "chemical that isn't flowing, or that the final rinse is still clearing, isn't a leak" {
  spells = each(
    going_on([spell(Reading { ..still, conductivity: 4.5 }, 120)]),
    going_on([spell(pumped(15.0, 1.5), 120)]),
    replacing(4, [spell(leak, 120), spell(cold_water, 45)]),
  )
  expect report_of(spells).verdict is :passed
}

test "a recipe that ends with a wash may leave its chemical in the line" {
  no_final_rinse = Recipe { ..parlor(), stages: parlor().stages[..4] }
  spells = with_drains(by_the_book[..3]) + [spell(acid, 120), spell(pumped(40.0, 7.0), 60)]
  expect Report.of(wash_of(spells, no_final_rinse)).verdict is :passed
}

test "chemical that's named as a wash out of order gets no second cause" {
  stray = [spell(leak, 20), spell(pumped(70.0, each(12.0, 20.0)), 60)]
  expect report_of(with_run(5, stray[..])).causes.map(cause => cause.subject) == ["Hot wash"]

  // A leak of its own still does.
  both = report_of(going_on([spell(leak, 20), spell(still, 20)] + stray[..]))
  expect both.causes.map(cause => cause.subject) == ["Hot wash", "Leak"]
}

test "one strong row among a second's clean ones is chemical" {
  var leaking = wash_of(by_the_book)
  for at in 1000..1015 {
    for reading in [cold_water, leak] { leaking.add(at, reading) }
  }

  expect cause_lines(Report.of(leaking)) == [leak_cause]
}

test "an acid drum that runs dry partway is named" {
  finished = report_of(replacing(3, [spell(acid, 60), spell(warm_water, 60)]))
  expect finished.statuses() == [:done, :done, :done, :fell_short, :done]
  expect cause_lines(finished)
    == ["Acid wash: no acid for 1:00. The acid drum may be empty, or its pump has failed."]
}

test "an acid wash that gets its dose back, and earns its time, passes" {
  finished = report_of(replacing(3, [spell(acid, 60), spell(warm_water, 15), spell(acid, 60)]))
  expect finished.verdict is :passed and bar_times(finished) == full_bars
}

test "a pause just before the middle rinse's bar is full doesn't fail a good wash" {
  before = each(30, 31, 44)
  paused = [spell(cold_water, before), spell(still, 20), spell(cold_water, 80 - before)]
  finished = report_of(replacing(2, paused[..]))
  expect finished.verdict is :passed and bar_times(finished) == [60, 240, 80, 120, 45]
}

test "a rinse that paused doesn't stand in for a second one that was skipped" {
  two_final_rinses = Recipe { ..parlor(), stages: parlor().stages + [parlor().stages[4]] }
  paused = replacing(4, [spell(cold_water, 40), spell(still, 20), spell(cold_water, 50)])
  finished = Report.of(wash_of(paused, two_final_rinses), is_called_over: true)
  expect finished.verdict is :failed and finished.bars[5].status is :skipped
}

test "a skipped stage isn't blamed on a probe that reads nothing in an empty pipe" {
  dry = Reading { ..still, conductivity: none }
  spells = (by_the_book[..2] + by_the_book[3..]).flat_map(one => [one, spell(dry, 20)])
  expect cause_lines(report_of(spells))
    == ["Middle rinse: skipped. Check the washer's program and this stage's fill valve."]
}

test "the sensors are only blamed for a stage that could have run while they were out" (
  dropouts: [(Sensor, u8); 5],
  is_dry: Bool,
  gap: u8,
) {
  skipped = each(1, 2, 3)
  drain = spell(if is_dry { without(still, :conductivity) } else { still }, 20)
  var spells = List<Spell>()
  for index, one in by_the_book {
    if index == skipped {
      spells.append([spell(none, gap), drain])
      continue
    }

    // Each stage that does run has a dropout in its middle.
    (sensor, seconds) = dropouts[index]
    blind = without(one.reading else panic("it has a reading"), sensor)
    spells.append([spell(one.reading, 15), spell(blind, seconds), one, drain])
  }

  name = parlor().stages[skipped].name
  words = if gap >= full_bars[skipped] {
    "never seen, but readings are missing for {clock.text(gap)}."
  } else {
    "skipped."
  }

  [line] = cause_lines(report_of(spells)) else panic("there should be one cause")
  expect line.starts_with("{name}: {words}")
}

const late_chemical_cause = "Final rinse: chemical came in during it"

test "lasting chemical empties the final rinse's bar, which has to fill again" {
  (chemical, water, verdict, earned) = each(
    (600, 1, Verdict.failed, 1),
    (600, 45, Verdict.passed, 45),
    (14, 1, Verdict.passed, 45),
    (15, 1, Verdict.failed, 1),
  )
  run: List<Spell> = [spell(cold_water, 44), spell(leak, chemical), spell(cold_water, water)]
  finished = report_of(replacing(4, run))
  expect finished.verdict == verdict and bar_times(finished) == [60, 240, 45, 120, earned]
  expect cause_lines(finished).any(line => line.starts_with(late_chemical_cause))
    == (verdict is :failed)
}

type Piece = water | chemical | pause | gap | dry_probe
type Length = Int where 1 <= it <= 50
type Pieces = List<(Piece, Length)> where it.size <= 10

test "a final rinse passes just if it has its whole time after the last lasting chemical" (
  pieces: Pieces,
) {
  var run: List<Spell> = [spell(cold_water, 15)]
  var earned = 15, in_a_row = 0, unseen = 0, has_leaked = false, was_emptied = false
  for (piece, seconds) in pieces {
    reading: Reading? = match piece {
      :water => cold_water
      :chemical => leak
      :pause => still
      :gap => none
      :dry_probe => Reading { ..leak, conductivity: none }
    }

    run.push(spell(reading, seconds))
    unseen = if piece is :water | :chemical { 0 } else { unseen + seconds }
    if piece is :water or unseen >= 10 { in_a_row = 0 }
    if piece is :water { earned += seconds }
    if piece is :chemical { in_a_row += seconds }
    if in_a_row < 15 { continue }
    if earned >= 45 { has_leaked = true } else { (earned, was_emptied) = (0, true) }
  }

  finished = report_of(replacing(4, run))
  expect finished.bars[4].earned == earned
  expect finished.verdict == if earned >= 45 and not has_leaked { :passed } else { :failed }
  expect cause_lines(finished).has(leak_cause) == has_leaked
  expect cause_lines(finished).any(line => line.starts_with(late_chemical_cause))
    == (was_emptied and earned < 45)
}

test "a middle rinse that pauses after its bar is full doesn't fail a good wash" {
  paused: List<Spell> = [spell(cold_water, 50), spell(still, 12), spell(cold_water, 40)]
  var spells = replacing(2, paused)
  spells.insert(8, spell(pumped(25.0, 4.5), each(0, 30)))
  finished = report_of(spells)
  expect finished.verdict is :passed and bar_times(finished) == [60, 240, 90, 120, 45]
}

test "a middle rinse that runs twice doesn't stand in for the final rinse, or for the acid" {
  twice = with_drains(by_the_book[..3] + [by_the_book[2]])
  no_final_rinse = report_of(twice + [by_the_book[3], spell(still, 600)])
  expect no_final_rinse.verdict is :failed and bar_times(no_final_rinse) == [60, 240, 90, 120, 0]
  expect no_final_rinse.statuses() == [:done, :done, :done, :done, :skipped]

  no_acid = report_of(twice + [spell(still, 600)])
  expect no_acid.verdict is :failed and bar_times(no_acid) == [60, 240, 45, 0, 45]
  expect no_acid.statuses() == [:done, :done, :done, :skipped, :done]
}

// Seconds of extra rinsing. The first run is long enough to be taken for a stage.
type Extra = Int where 15 <= it <= 100
type Extras = List<Length> where it.size <= 3

test "however the acid wash goes, extra middle rinsing only adds to that rinse's bar" (
  first: Extra,
  others: Extras,
  course: Course,
  drains: Bool,
) {
  set_time_limit(120s)
  extra = [Int(first)] + others.map(seconds => Int(seconds))
  rinsing = extra.flat_map(seconds => [spell(still, 12), spell(cold_water, seconds)])
  run = each(
    run_of(course, 40.0, 4.5, 120),
    run_of(course, 40.0, 2.5, 120),
    [spell(pumped(25.0, 4.5), 30), spell(acid, 120)],
    [spell(pumped(25.0, 2.0), 30), spell(acid, 120)],
    [spell(warm_water, 120)],
  )
  before = with_drains(by_the_book[..2]) + [by_the_book[2]]
  after = [spell(still, if drains { 20 } else { 0 })]
    + run
    + [spell(still, 20)]
    + with_drains(by_the_book[4..])

  // A run that's too brief to be a stage doesn't undo the drain ahead of it.
  pause = [spell(still, if extra[extra.size - 1] < 15 { 12 } else { 0 })]
  (shown, plain) = (report_of(before + rinsing + after), report_of(before + pause + after))
  expect (shown.verdict, shown.statuses(), shown.causes)
    == (plain.verdict, plain.statuses(), plain.causes)

  var times = bar_times(plain)
  times[2] += extra.sum()
  expect bar_times(shown) == times
}

test "water isn't given back if anything else ran between the rinse and the wash" {
  water = spell(cold_water, 45)
  between = each(
    [water, spell(leak, 20), spell(cold_water, 15)],
    [water, spell(leak, 20), spell(still, 20)],
    [spell(leak, 5), spell(still, 20), water],
    [water, spell(still, 20), spell(detergent, 15)],
  )
  finished = report_of(replacing(3, between + [spell(acid, 120)]))
  expect finished.verdict is :failed and finished.bars[3].status == :out_of_order(4)
  expect finished.bars[2].earned == 45

  // The middle rinse's water isn't like the pre-rinse's.
  expect report_of(with_run(1, [water])).bars[1].status == :out_of_order(2)
}

test "at no second is the acid after a repeated rinse called a leak or out of order" {
  var growing = wash_of(with_drains(by_the_book[..3] + [by_the_book[2]]))
  warming = each(acid, pumped(25.0, 4.5), leak, warm_water)
  for reading in List.filled(30, warming) + List.filled(120, acid) {
    growing.add(growing.timeline.span(), reading)
    expect Report.of(growing).causes.all(cause => cause.explanation.starts_with("skipped"))
  }

  expect Report.of(growing).verdict is :washing
}

test "chemical after a skipped wash and the final rinse is a leak once it can't be warming up" {
  leaking = replacing(3, []) + [spell(leak, 30)]
  shown = each(
    report_of(leaking + [spell(still, 10)]),
    report_of(leaking + [spell(cold_water, 15)]),
    Report.of(wash_of(leaking), is_called_over: true),
  )
  expect shown.verdict is :failed
    and shown.causes.map(cause => cause.subject) == ["Acid wash", "Leak"]
}

test "a rinse may run again ahead of a wash that the recipe has twice" {
  var two_acids = Recipe { ..parlor(), stages: parlor().stages + parlor().stages[3..] }
  (first, second, times) = (each(5, 15, 120), each(5, 120), each(1, 2))
  (two_acids.stages[3].seconds, two_acids.stages[5].seconds) = (first, second)
  spells = by_the_book[..3]
    + List.filled(times, by_the_book[2])
    + [spell(acid, first), by_the_book[2], spell(acid, second), by_the_book[2]]
  finished = Report.of(wash_of(with_drains(spells), two_acids))
  expect finished.verdict is :passed
  expect bar_times(finished) == [60, 240, 45 + 45 * times, first, 45, second, 45]
}

test "a rinse may run again where its water has the temperature of the washes after it" {
  var warm = Recipe { ..parlor(), stages: [0, 3, 1].map(index => parlor().stages[index]) }
  warm.stages[0].temperature.max = 70.0
  spells: List<Spell> = [
    by_the_book[0],
    spell(warm_water, 30),
    spell(each(pumped(55.0, 0.5), hot_water), 30),
    by_the_book[3],
    by_the_book[1],
  ]
  finished = Report.of(wash_of(with_drains(spells), warm))
  expect finished.verdict is :passed and bar_times(finished) == [120, 120, 240]
}

// Flow at one strength whose temperature falls evenly, a second at a time.
fn cooling(from: Value, to: Value, strength: Value, seconds: Size) -> List<Spell> {
  List.filled_by(seconds, at => {
    spell(pumped(from + (to - from) * F64(at) / F64(seconds - 1), strength), 1)
  })
}

fn Report.blames_drums(self) -> Bool {
  cause_lines(self).any(line => line.contains("swapped drums"))
}

test "an empty detergent drum is named though its water cools to the pre-rinse's range" {
  finished = report_of(replacing(1, cooling(78.0, 40.0, 0.5, 600)))
  expect finished.verdict is :failed and finished.bars[0] == Bar { earned: 60, status: :done }
  expect cause_lines(finished)[0].contains("The detergent drum may be empty")
  expect not finished.blames_drums()
}

test "a pre-rinse inside a hot wash that has had its dose is out of order" {
  run: List<Spell> = [spell(detergent, 100), spell(warm_water, 60), spell(detergent, 240)]
  finished = report_of(replacing(1, run))
  expect finished.verdict is :failed and finished.bars[0].status == :out_of_order(1)
}

test "a cold wash's empty drum isn't taken for extra rinsing when the recipe has that wash twice" {
  var cold = Recipe { ..parlor(), stages: parlor().stages[2..] + parlor().stages[3..] }
  for index in [1, 3] { cold.stages[index].temperature = cold.stages[0].temperature }
  spells = [0.5, 0.5, 0.5, 4.5, 0.5].map(strength => spell(pumped(15.0, strength), 120))
  finished = Report.of(wash_of(with_drains(spells), cold))
  expect finished.statuses() == [:done, :fell_short, :done, :done, :done]
  expect cause_lines(finished)[0].contains("The acid drum may be empty")
}

const outage_cause = "the flow meter was out, and the liquid may only have been standing."

fn Report.blames_meter(self) -> Bool { cause_lines(self).first()?.contains(outage_cause) == true }

test "milk that stands in the line while the flow meter is out isn't blamed on swapped drums" {
  fast_milk = pumped(35.0, 4.8)
  blank = report_of(with_run(0, [spell(without(fast_milk, :flow), 30)]))
  expect blank.verdict is :failed and blank.blames_meter() and not blank.blames_drums()

  flowing = report_of(with_run(0, [spell(fast_milk, 30)]))
  expect flowing.verdict is :failed and flowing.blames_drums() and not flowing.blames_meter()
  expect flowing.causes.map(cause => cause.subject) == ["Pre-rinse", "Hot wash", "Middle rinse"]
}

test "a run with no flow value that breaks the order only adds the meter to a wash's causes" (
  dose: Dose,
  extra_seconds: u8,
  drains: Bool,
) {
  set_time_limit(120s)
  (temperature, places) = each((40.0, [0, 1, 2, 5]), (70.0, [0, 3, 4, 5]))
  blank = without(pumped(temperature, F64(dose) / 100.0), :flow)
  hot_wash = each(detergent, hot_water, pumped(55.0, 12.0))
  var stages = by_the_book
  stages[1].reading = hot_wash
  for place in places {
    // It may lead straight into a rinse, when the meter comes back.
    has_drain = drains or place % 2 == 1
    run = [spell(blank, 15 + Int(extra_seconds)), spell(still, if has_drain { 20 } else { 0 })]
    spells = with_drains(stages[..place]) + run + with_drains(stages[place..])
    shown = Report.of(wash_of(spells), is_called_over: true)
    is_out_of_order = shown.statuses().any(status => status is :out_of_order(_))
    expect (place, shown.blames_meter(), shown.blames_drums()) == (place, is_out_of_order, false)
    if is_out_of_order {
      expect shown.verdict is :failed
      expect shown.causes[1..] == report_of(with_drains(stages)).causes
    }
  }
}

test "the meter isn't blamed if the run had a flow value, or the order is broken anyway" {
  blank = without(acid, :flow)
  spells = each(
    with_run(0, [spell(blank, 29), spell(acid, 1)]),
    with_run(0, [spell(acid, 1), spell(still, 9), spell(blank, 29)]),
    with_run(0, [spell(blank, 15), spell(without(acid, :conductivity), 1), spell(blank, 15)]),
    with_run(0, [spell(blank, 30)]) + with_drains([spell(detergent, 15)]),
    replacing(3, [spell(blank, 120), spell(still, 20), spell(detergent, 15)]),
  )
  finished = Report.of(wash_of(spells), is_called_over: true)
  expect finished.verdict is :failed and finished.blames_drums() and not finished.blames_meter()
}

test "a wash that ran in its turn while the meter was out too isn't blamed on the washer" {
  blank = without(acid, :flow)
  finished = report_of(with_drains([spell(blank, 30)]) + replacing(3, [spell(blank, 120)]))
  expect finished.blames_meter() and finished.causes.size == 2
  expect cause_lines(finished)[1]
    .starts_with("Acid wash: never seen, but readings are missing for 2:00")
}

test "a flow meter that's out through a good wash is its one cause" {
  finished = report_of(blanked(:flow, with_drains(by_the_book)) + [spell(still, 600)])
  [line] = cause_lines(finished) else panic("there should be one cause")
  expect finished.verdict is :failed and line.starts_with("Sensor: check the flow meter.")
}

test "a dead probe is also the one cause while the wash cannot pass, but not if it gave a reading" {
  blind = blanked(:temperature, with_drains(by_the_book[..2]))
  midway = report_of(blind)
  expect midway.verdict is :cannot_pass and midway.causes.map(cause => cause.subject) == ["Sensor"]

  // It's enough that it read in a drain.
  expect report_of(blind[..1] + [spell(still, 20)] + blind[2..]).causes[0].subject == "Pre-rinse"
}

test "a wash with no flow blames no sensor" {
  unwashed = wash_of(blanked(each(Sensor.all), [spell(still, 60)]))
  expect Report.of(unwashed, is_called_over: true).causes.all(cause => cause.subject != "Sensor")
}

test "in any failed wash, a sensor that gave nothing is the one cause, and no other is named" (
  splices: List<(u8, u8, u8)>,
  sensor: Sensor,
) {
  var spells = with_drains(by_the_book)
  for (place, liquid, seconds) in splices {
    spells.insert(place % (spells.size + 1), spell(liquids[liquid % liquids.size], seconds))
  }

  // It works while the line is still, before and afterward.
  idle = [spell(still, each(0, 30))]
  finished = Report.of(wash_of(idle + blanked(sensor, spells) + idle), is_called_over: true)
  [cause] = finished.causes else panic("there should be one cause")
  expect finished.verdict is :failed
    and Sensor.all.filter(named => cause.explanation.contains(named.device)) == [sensor]
}
