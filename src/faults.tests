import ./samples {
  Spell, blanked, cold_water, detergent, hot_water, parlor, pumped, replacing, spell, wash_of,
}

// Returns what's found when these spells take the place of a stage.
fn found_in(stage: Size, spells: List<Spell>) -> List<(Fault, Int)> {
  done = wash_of(replacing(stage, spells))
  find(done.recipe, done.timeline, stage).map(found => (found.fault, found.seconds))
}

test "each fault is named" {
  cases: List<(Reading?, Fault)> = [
    (hot_water, :no_chemical),
    (pumped(70.0, 1.5), :no_chemical),
    (pumped(70.0, 1.6), :too_weak),
    (pumped(70.0, 17.0), :too_strong),
    (pumped(55.0, 12.0), :too_cold),
    (pumped(90.0, 12.0), :too_hot),
    (Reading { ..detergent, flow: 40.0 }, :low_flow),
    (Reading { ..detergent, temperature: none }, :no_temperature),
    (Reading { ..detergent, flow: none }, :no_flow_reading),
    (Reading { ..detergent, conductivity: none }, :no_conductivity),
    (none, :unlogged),
  ]
  for (reading, fault) in cases {
    expect found_in(1, [spell(detergent, 100), spell(reading, 140)]) == [(fault, 140)]
    expect found_in(1, [spell(reading, 140), spell(detergent, 100)]) == [(fault, 140)]
  }
}

test "flow can be too high, if the recipe has a limit" {
  var gentle = parlor()
  gentle.stages[1].flow.max = 90.0
  done = wash_of([spell(detergent, 240)], gentle)
  expect find(gentle, done.timeline, 1) == [Finding { fault: :high_flow, seconds: 240 }]
}

test "a good stage that ends early was cut short" {
  expect found_in(1, [spell(detergent, 200)]) == [(:cut_short, 40)]
}

test "the worst fault comes first, and warming up is left out" {
  slow = Reading { ..detergent, flow: 40.0 }
  spells: List<Spell> = [spell(pumped(50.0, 12.0), 20), spell(slow, 60), spell(hot_water, 180)]
  expect found_in(1, spells) == [(:no_chemical, 180), (:low_flow, 60)]
}

test "the advice names the stage's own chemical" {
  stages = parlor().stages
  empty = Finding { fault: :no_chemical, seconds: 125 }
  expect empty.explain(stages[1]).starts_with("no detergent for 2:05. The detergent drum may be")
  expect empty.explain(stages[3]).contains("acid drum")
  expect Finding { fault: :too_strong, seconds: 5 }.explain(stages[2]).contains("drain valves")
}

test "a long gap ahead of the hot wash doesn't hide its empty drum" {
  expect found_in(1, [spell(none, 1000), spell(hot_water, 240)]).has((:no_chemical, 240))
}

test "no gap hides a fault that cost a stage a quarter of its time" (gap: u16, extra_seconds: u8) {
  (faulty, fault) = each(
    (hot_water, Fault.no_chemical),
    (pumped(55.0, 12.0), Fault.too_cold),
    (Reading { ..detergent, flow: 40.0 }, Fault.low_flow),
  )
  seconds = 60 + Int(extra_seconds)
  var spells: List<Spell> = [spell(detergent, 20), spell(faulty, seconds)]
  spells.insert(each(0..=2), spell(none, gap))
  expect found_in(1, spells).has((fault, seconds))
}

// Seconds of a good wash's log, in which the flow meter gives nothing.
type Outages = List<(u16, u8)> where it.size <= 4

test "wherever the flow meter is out, only metered seconds count against the heat or the dose" (
  outages: Outages,
) {
  hot_wash = each(detergent, hot_water, pumped(50.0, 12.0), pumped(90.0, 20.0))
  var rows = replacing(1, [spell(hot_wash, 240)])
    .flat_map(one => List.filled(one.seconds, spell(one.reading, 1)))
  for (place, seconds) in outages {
    start = Int(place) % rows.size
    end = min(start + seconds, rows.size)
    rows = rows[..start] + blanked(:flow, rows[start..end]) + rows[end..]
  }

  done = wash_of(rows)
  for index, stage in done.recipe.stages {
    metered = done.timeline.seconds
      .filter(second => second.stage == index and second.readings[0].flow is not none)
      .map(second => second.readings[0])
    for found in find(done.recipe, done.timeline, index) {
      if found.fault is :too_cold | :too_hot {
        expect found.seconds <= metered.count(row => not stage.temperature.has(row.temperature))
      } else if found.fault is :no_chemical | :too_weak | :too_strong {
        expect found.seconds <= metered.count(row => not stage.conductivity.has(row.conductivity))
      }
    }
  }
}
