// The causes of a wash in which a sensor was out.
import ./day_samples {
  after_milking, blamed_in, blank_milk, blank_water, day_of, report_at, slow_milk, unmetered_milk,
  with_slow_milk,
}
import ./reading { Reading, Sensor }
import ./samples {
  all_day, blanked, cause_lines, good_wash, idle, milk, on_clean_line, pumped, replacing, spell,
}

test "a sensor that's out through a good wash is its one cause, whatever came before" {
  (sensor, before) = (each(Sensor.all), each(idle(0), on_clean_line([]), after_milking([])))
  shown = day_of(before + blanked(sensor, good_wash) + idle(600)).history()
  expect shown.entries.last()?.kind is :wash(last)
    and last.verdict is :failed
    and last.causes.size == 1
    and blamed_in(last) == [sensor.device]
}

test "a sensor that hid a milking is its wash's one cause" {
  (run, names) = each<(Reading, List<Str>)>(
    (blank_milk, ["conductivity probe"]),
    (Reading { ..milk, temperature: none }, ["temperature probe"]),
    (Reading { ..blank_water, temperature: none }, ["temperature probe", "conductivity probe"]),
    (unmetered_milk, ["flow meter"]),
    (Reading { ..slow_milk, conductivity: none }, ["conductivity probe"]),
  )
  shown = day_of(on_clean_line([spell(run, 1800)] + idle(600)), with_slow_milk(all_day())).history()
  expect shown.entries[1].kind is :wash(last) and last.causes.size == 1 and blamed_in(last) == names
}

test "a flow meter that dies partway gets nothing else blamed, and hides no earlier fault" {
  cold = replacing(1, [spell(pumped(50.0, 12.0), 240)])
  shown = report_at(cold[..4] + blanked(:flow, cold[4..]) + idle(600), 0)
  expect shown.verdict is :failed
    and cause_lines(shown)[0].starts_with("Hot wash: too cold for 4:00.")
  expect cause_lines(shown).filter(line => line.starts_with("Acid wash"))
    == ["Acid wash: no flow reading for 4:30. Check the flow meter and its cable."]
}
