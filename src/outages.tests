// The causes of a wash in which a sensor was out.
import ./day_samples {
  after_milking, blamed_in, blank_milk, blank_water, day_of, report_at, slow_milk, unmetered_milk,
  with_slow_milk,
}
import ./reading { Reading, Sensor }
import ./report { Report }
import ./report_samples { Dose, blames_drums, report_of, spliced, statuses_of }
import ./samples {
  acid, all_day, blanked, by_the_book, cause_lines, detergent, good_wash, hot_water, idle, milk,
  on_clean_line, pumped, replacing, spell, still, wash_of, with_drains, with_run, without,
}

test "a sensor that's out through a good wash is its one cause, whatever came before" {
  (sensor, before) = (each(Sensor.all), each(idle(0), on_clean_line([]), after_milking([])))
  shown = day_of(before + blanked(sensor, good_wash) + idle(600)).history()
  expect shown.entries.last()?.kind is :wash(last, _)
    and last.verdict is :failed
    and last.causes.size == 1
    and blamed_in(last) == [sensor.device]
}

test "a sensor that hid a milking is its wash's one cause" {
  (run, names) = each<(Reading, List<Str>)>(
    (blank_milk, ["conductivity probe"]),
    (Reading { ..milk, temperature: none }, ["temperature probe"]),
    (Reading { ..blank_water, temperature: none }, ["temperature probe", "conductivity probe"]),
    (unmetered_milk, ["flow meter"]),
    (Reading { ..slow_milk, conductivity: none }, ["conductivity probe"]),
  )
  shown = day_of(on_clean_line([spell(run, 1800)] + idle(600)), with_slow_milk(all_day())).history()
  expect shown.entries[1].kind is :wash(last, _)
    and last.causes.size == 1
    and blamed_in(last) == names
}

test "a flow meter that dies partway gets nothing else blamed, and hides no earlier fault" {
  cold = replacing(1, [spell(pumped(50.0, 12.0), 240)])
  shown = report_at(cold[..4] + blanked(:flow, cold[4..]) + idle(600), 0)
  expect shown.verdict is :failed
    and cause_lines(shown)[0].starts_with("Hot wash: too cold for 4:00.")
  expect cause_lines(shown).filter(line => line.starts_with("Acid wash"))
    == ["Acid wash: no flow reading for 4:30. Check the flow meter and its cable."]
}

const outage_cause = "the flow meter was out, and the liquid may only have been standing."

fn Report.blames_meter(self) -> Bool { cause_lines(self).first()?.contains(outage_cause) == true }

test "milk that stands in the line while the flow meter is out isn't blamed on swapped drums" {
  fast_milk = pumped(35.0, 4.8)
  blank = report_of(with_run(0, [spell(without(fast_milk, :flow), 30)]))
  expect blank.verdict is :failed and blank.blames_meter() and not blames_drums(blank)

  flowing = report_of(with_run(0, [spell(fast_milk, 30)]))
  expect flowing.verdict is :failed and blames_drums(flowing) and not flowing.blames_meter()
  expect flowing.causes.map(cause => cause.subject) == ["Pre-rinse", "Hot wash", "Middle rinse"]
}

test "a run with no flow value that breaks the order only adds the meter to a wash's causes" (
  dose: Dose,
  extra_seconds: u8,
  drains: Bool,
) {
  set_time_limit(120s)
  (temperature, places) = each((40.0, [0, 1, 2, 5]), (70.0, [0, 3, 4, 5]))
  blank = without(pumped(temperature, F64(dose) / 100.0), :flow)
  hot_wash = each(detergent, hot_water, pumped(55.0, 12.0))
  var stages = by_the_book
  stages[1].reading = hot_wash
  for place in places {
    // It may lead straight into a rinse, when the meter comes back.
    has_drain = drains or place % 2 == 1
    run = [spell(blank, 15 + Int(extra_seconds)), spell(still, if has_drain { 20 } else { 0 })]
    spells = with_drains(stages[..place]) + run + with_drains(stages[place..])
    shown = Report.of(wash_of(spells), is_called_over: true)
    is_out_of_order = statuses_of(shown).any(status => status is :out_of_order(_))
    expect (place, shown.blames_meter(), blames_drums(shown)) == (place, is_out_of_order, false)
    if is_out_of_order {
      expect shown.verdict is :failed
      expect shown.causes[1..] == report_of(with_drains(stages)).causes
    }
  }
}

test "the meter isn't blamed if the run had a flow value, or the order is broken anyway" {
  blank = without(acid, :flow)
  spells = each(
    with_run(0, [spell(blank, 29), spell(acid, 1)]),
    with_run(0, [spell(acid, 1), spell(still, 9), spell(blank, 29)]),
    with_run(0, [spell(blank, 15), spell(without(acid, :conductivity), 1), spell(blank, 15)]),
    with_run(0, [spell(blank, 30)]) + with_drains([spell(detergent, 15)]),
    replacing(3, [spell(blank, 120), spell(still, 20), spell(detergent, 15)]),
  )
  finished = Report.of(wash_of(spells), is_called_over: true)
  expect finished.verdict is :failed and blames_drums(finished) and not finished.blames_meter()
}

test "a wash that ran in its turn while the meter was out too isn't blamed on the washer" {
  blank = without(acid, :flow)
  finished = report_of(with_drains([spell(blank, 30)]) + replacing(3, [spell(blank, 120)]))
  expect finished.blames_meter() and finished.causes.size == 2
  expect cause_lines(finished)[1]
    .starts_with("Acid wash: never seen, but readings are missing for 2:00")
}

test "a flow meter that's out through a good wash is its one cause" {
  finished = report_of(blanked(:flow, with_drains(by_the_book)) + [spell(still, 600)])
  [line] = cause_lines(finished) else panic("there should be one cause")
  expect finished.verdict is :failed and line.starts_with("Sensor: check the flow meter.")
}

test "a dead probe is the one cause while the wash cannot pass, but not if it gave a reading" {
  blind = blanked(:temperature, with_drains(by_the_book[..2]))
  midway = report_of(blind)
  expect midway.verdict is :cannot_pass and midway.causes.map(cause => cause.subject) == ["Sensor"]

  // It's enough that it read in a drain.
  expect report_of(blind[..1] + [spell(still, 20)] + blind[2..]).causes[0].subject == "Pre-rinse"
}

test "a wash with no flow blames no sensor" {
  unwashed = wash_of(blanked(each(Sensor.all), [spell(still, 60)]))
  expect Report.of(unwashed, is_called_over: true).causes.all(cause => cause.subject != "Sensor")
}

test "in any failed wash, a sensor that gave nothing is the one cause, and no other is named" (
  splices: List<(u8, u8, u8)>,
  sensor: Sensor,
) {
  spells = spliced(splices)

  // It works while the line is still, before and afterward.
  idle = [spell(still, each(0, 30))]
  finished = Report.of(wash_of(idle + blanked(sensor, spells) + idle), is_called_over: true)
  [cause] = finished.causes else panic("there should be one cause")
  expect finished.verdict is :failed
    and Sensor.all.filter(named => cause.explanation.contains(named.device)) == [sensor]
}
