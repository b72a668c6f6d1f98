import ./day_samples { after_milking, day_of, outline, outline_of, pushed_milk, report_at }
import ./reading { Reading }
import ./report { Report }
import ./samples {
  Spell, acid, all_day, bar_times, cold_water, empty_line, full_bars, good_wash, idle, milk, pumped,
  replacing, spell, ticks_of, warm_water,
}

test "the milk that a wash pushes out earns nothing, and is no fault" {
  opening: List<Spell> = each(
    [spell(pushed_milk, each(1, 15, 60))],
    [spell(pushed_milk, 60), spell(empty_line, 9)],
    [spell(pushed_milk, 25), spell(empty_line, 9), spell(pushed_milk, 26)],
    [
      spell(pushed_milk, 25),
      spell(Reading { ..milk, temperature: none }, 9),
      spell(pushed_milk, 26),
    ],
    [spell(pushed_milk, 20), spell(milk, 20), spell(Reading { ..milk, flow: 60.0 }, 20)],
    [spell(pushed_milk, 60), spell(pumped(43.0, 2.0), 30)],  // It mixes with the rinse.
    [spell(cold_water, 3), spell(empty_line, 100), spell(pushed_milk, 60)],
  )
  log = after_milking(opening + good_wash)
  expect outline(log) == "0 milking, 1920 passed: clean"
    and bar_times(report_at(log, 1)) == full_bars
}

test "opening flow that isn't milk on its way into the rinse is judged as it would be alone" {
  wash = each(
    [spell(pushed_milk, 61)] + good_wash,
    [spell(pushed_milk, 60)] + idle(each(10, 20)) + good_wash,
    [spell(pushed_milk, 30), spell(empty_line, 9), spell(pushed_milk, 22)] + good_wash,
    [spell(pushed_milk, 20), spell(empty_line, 10), spell(pushed_milk, 20)] + good_wash,
    [spell(pushed_milk, 60), spell(warm_water, 14)] + idle(20) + good_wash,
    [spell(pushed_milk, 30), spell(pumped(45.0, 4.5), 15)] + good_wash,
    [spell(pumped(41.0, 4.5), 60)] + good_wash,
    [spell(pushed_milk, 60)] + good_wash[2..],
    [spell(pushed_milk, 60)],
  )
  log = after_milking(wash + idle(600))
  expect outline(log) == "0 milking, 1920 failed: not clean"
  expect report_at(log, 1) == Report.of(samples.wash_of(wash + idle(600)))
}

test "opening flow is only excused after a milking, and ahead of a rinse" {
  wash = [spell(pushed_milk, 60)] + good_wash
  expect outline(wash) == "0 failed: not clean"
  expect outline(after_milking(good_wash + idle(600) + wash))
    == "0 milking, 1920 passed, 3130 failed: not clean"

  no_pre_rinse = Recipe { ..all_day(), stages: all_day().stages[1..] }
  expect outline(after_milking(wash[..1] + good_wash[2..]), no_pre_rinse)
    == "0 milking, 1920 failed: not clean"
}

test "opening milk shows no fault on its way into the rinse, unless the wash is ended there" {
  var growing = day_of(after_milking([spell(pushed_milk, 15)]))
  for tick in ticks_of([spell(none, 1935), spell(pushed_milk, 45), spell(warm_water, 60)]) {
    growing.add(tick.at, tick.written, tick.readings[0])
    expect growing.history().entries[1].kind is :wash(shown, _) and shown.causes.is_empty()
    expect outline_of(growing.history(is_called_over: true)) == "0 milking, 1920 failed: not clean"
  }
}

test "a rinse that's as strong as weak milk isn't taken for the opening milk" {
  log = after_milking([spell(acid, 30)] + replacing(0, [spell(pumped(40.0, 1.5), 60)]))
  expect report_at(log, 1).verdict is :passed and bar_times(report_at(log, 1)) == full_bars
}
