// Rinses that pause or run again.
import ./report { Report }
import ./report_samples { Course, Length, report_of, run_of, statuses_of }
import ./samples {
  Spell, acid, bar_times, by_the_book, cause_lines, cold_water, detergent, hot_water, leak, parlor,
  pumped, replacing, spell, still, warm_water, wash_of, with_drains, with_run,
}

test "a pause just before the middle rinse's bar is full doesn't fail a good wash" {
  before = each(30, 31, 44)
  paused = [spell(cold_water, before), spell(still, 20), spell(cold_water, 80 - before)]
  finished = report_of(replacing(2, paused[..]))
  expect finished.verdict is :passed and bar_times(finished) == [60, 240, 80, 120, 45]
}

test "a rinse that paused doesn't stand in for a second one that was skipped" {
  two_final_rinses = Recipe { ..parlor(), stages: parlor().stages + [parlor().stages[4]] }
  paused = replacing(4, [spell(cold_water, 40), spell(still, 20), spell(cold_water, 50)])
  finished = Report.of(wash_of(paused, two_final_rinses), is_called_over: true)
  expect finished.verdict is :failed and finished.bars[5].status is :skipped
}

test "a middle rinse that pauses after its bar is full doesn't fail a good wash" {
  paused: List<Spell> = [spell(cold_water, 50), spell(still, 12), spell(cold_water, 40)]
  var spells = replacing(2, paused)
  spells.insert(8, spell(pumped(25.0, 4.5), each(0, 30)))
  finished = report_of(spells)
  expect finished.verdict is :passed and bar_times(finished) == [60, 240, 90, 120, 45]
}

test "a middle rinse that runs twice doesn't stand in for the final rinse, or for the acid" {
  twice = with_drains(by_the_book[..3] + [by_the_book[2]])
  no_final_rinse = report_of(twice + [by_the_book[3], spell(still, 600)])
  expect no_final_rinse.verdict is :failed and bar_times(no_final_rinse) == [60, 240, 90, 120, 0]
  expect statuses_of(no_final_rinse) == [:done, :done, :done, :done, :skipped]

  no_acid = report_of(twice + [spell(still, 600)])
  expect no_acid.verdict is :failed and bar_times(no_acid) == [60, 240, 45, 0, 45]
  expect statuses_of(no_acid) == [:done, :done, :done, :skipped, :done]
}

// Seconds of extra rinsing. The first run is long enough to be taken for a stage.
type Extra = Int where 15 <= it <= 100
type Extras = List<Length> where it.size <= 3

test "however the acid wash goes, extra middle rinsing only adds to that rinse's bar" (
  first: Extra,
  others: Extras,
  course: Course,
  drains: Bool,
) {
  set_time_limit(120s)
  extra = [Int(first)] + others.map(seconds => Int(seconds))
  rinsing = extra.flat_map(seconds => [spell(still, 12), spell(cold_water, seconds)])
  run = each(
    run_of(course, 40.0, 4.5, 120),
    run_of(course, 40.0, 2.5, 120),
    [spell(pumped(25.0, 4.5), 30), spell(acid, 120)],
    [spell(pumped(25.0, 2.0), 30), spell(acid, 120)],
    [spell(warm_water, 120)],
  )
  before = with_drains(by_the_book[..2]) + [by_the_book[2]]
  after = [spell(still, if drains { 20 } else { 0 })]
    + run
    + [spell(still, 20)]
    + with_drains(by_the_book[4..])

  // A run that's too brief to be a stage doesn't undo the drain ahead of it.
  pause = [spell(still, if extra[extra.size - 1] < 15 { 12 } else { 0 })]
  (shown, plain) = (report_of(before + rinsing + after), report_of(before + pause + after))
  expect (shown.verdict, statuses_of(shown), shown.causes)
    == (plain.verdict, statuses_of(plain), plain.causes)

  var times = bar_times(plain)
  times[2] += extra.sum()
  expect bar_times(shown) == times
}

test "water isn't given back if anything else ran between the rinse and the wash" {
  water = spell(cold_water, 45)
  between = each(
    [water, spell(leak, 20), spell(cold_water, 15)],
    [water, spell(leak, 20), spell(still, 20)],
    [spell(leak, 5), spell(still, 20), water],
    [water, spell(still, 20), spell(detergent, 15)],
  )
  finished = report_of(replacing(3, between + [spell(acid, 120)]))
  expect finished.verdict is :failed and finished.bars[3].status == :out_of_order(4)
  expect finished.bars[2].earned == 45

  // The middle rinse's water isn't like the pre-rinse's.
  expect report_of(with_run(1, [water])).bars[1].status == :out_of_order(2)
}

test "at no second is the acid after a repeated rinse called a leak or out of order" {
  var growing = wash_of(with_drains(by_the_book[..3] + [by_the_book[2]]))
  warming = each(acid, pumped(25.0, 4.5), leak, warm_water)
  for reading in List.filled(30, warming) + List.filled(120, acid) {
    growing.add(growing.timeline.span(), reading)
    expect Report.of(growing).causes.all(cause => cause.explanation.starts_with("skipped"))
  }

  expect Report.of(growing).verdict is :washing
}

test "chemical after a skipped wash and the final rinse is a leak once it can't be warming up" {
  leaking = replacing(3, []) + [spell(leak, 30)]
  shown = each(
    report_of(leaking + [spell(still, 10)]),
    report_of(leaking + [spell(cold_water, 15)]),
    Report.of(wash_of(leaking), is_called_over: true),
  )
  expect shown.verdict is :failed
    and shown.causes.map(cause => cause.subject) == ["Acid wash", "Leak"]
}

test "a rinse may run again ahead of a wash that the recipe has twice" {
  var two_acids = Recipe { ..parlor(), stages: parlor().stages + parlor().stages[3..] }
  (first, second, times) = (each(5, 15, 120), each(5, 120), each(1, 2))
  (two_acids.stages[3].seconds, two_acids.stages[5].seconds) = (first, second)
  spells = by_the_book[..3]
    + List.filled(times, by_the_book[2])
    + [spell(acid, first), by_the_book[2], spell(acid, second), by_the_book[2]]
  finished = Report.of(wash_of(with_drains(spells), two_acids))
  expect finished.verdict is :passed
  expect bar_times(finished) == [60, 240, 45 + 45 * times, first, 45, second, 45]
}

test "a rinse may run again where its water has the temperature of the washes after it" {
  var warm = Recipe { ..parlor(), stages: [0, 3, 1].map(index => parlor().stages[index]) }
  warm.stages[0].temperature.max = 70.0
  spells: List<Spell> = [
    by_the_book[0],
    spell(warm_water, 30),
    spell(each(pumped(55.0, 0.5), hot_water), 30),
    by_the_book[3],
    by_the_book[1],
  ]
  finished = Report.of(wash_of(with_drains(spells), warm))
  expect finished.verdict is :passed and bar_times(finished) == [120, 120, 240]
}

test "a cold wash's empty drum isn't taken for extra rinsing when the recipe has that wash twice" {
  var cold = Recipe { ..parlor(), stages: parlor().stages[2..] + parlor().stages[3..] }
  for index in [1, 3] { cold.stages[index].temperature = cold.stages[0].temperature }
  spells = [0.5, 0.5, 0.5, 4.5, 0.5].map(strength => spell(pumped(15.0, strength), 120))
  finished = Report.of(wash_of(with_drains(spells), cold))
  expect statuses_of(finished) == [:done, :fell_short, :done, :done, :done]
  expect cause_lines(finished)[0].contains("The acid drum may be empty")
}
