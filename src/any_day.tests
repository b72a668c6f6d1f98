// The rules that have to hold of any log that runs all day, tried on drawn ones.
import ./day_samples {
  blank_milk, blank_water, day_of, misread_milk, outline, pushed_milk, unmetered_milk,
  with_slow_milk,
}
import ./reading { Reading, Sensor }
import ./recipe { Recipe }
import ./samples {
  Spell, all_day, bar_times, by_the_book, cold_water, detergent, empty_line, good_wash, idle, leak,
  milk, shortened, spell, still, ticks_of, warm_water, without,
}
import ./ticks { Tick }

fn brief_day() -> Recipe {
  shortened(all_day(), stages: 4, milking: 6, settle: 3, drain: 2, end: 8)
}

const liquids: List<Reading?> = [
  none,
  empty_line,
  milk,
  Reading { ..milk, temperature: none },
  Reading { ..milk, flow: none },
  pushed_milk,
  warm_water,
  cold_water,
  detergent,
  leak,
  blank_milk,
  unmetered_milk,
]

type Event = good_wash | rest | milking | run(liquid: u8, seconds: u8)

fn Event.spells(self) -> List<Spell> {
  match self {
    :good_wash => idle(8) + by_the_book.map(one => spell(one.reading, 4))
    :rest => idle(8)
    :milking => [spell(milk, 6)]
    :run(liquid, seconds) => [spell(liquids[liquid % liquids.size], 1 + seconds % 9)]
  }
}

// Returns the ticks that follow the last run of this many like seconds in a row.
fn after_last_run(log: [Tick], seconds: Size, is_like: fn(Reading) -> Bool) -> [Tick] {
  for end in reverse seconds..log.size + 1 {
    run = log[end - seconds..end]
    is_unbroken = run[seconds - 1].at - run[0].at == seconds - 1
    if is_unbroken and run.all(tick => is_like(tick.readings[0])) { return log[end..] }
  }

  log
}

test "at no second is the line clean with milk or chemical left in it" (events: List<Event>) {
  set_time_limit(120s)
  (recipe, log) = (brief_day(), ticks_of(events.first_items(12).flat_map(event => event.spells())))
  var growing = day_of([], recipe)
  for position, tick in log {
    growing.add(tick.at, tick.written, tick.readings[0])
    if not growing.history().is_clean() { continue }

    since_milk = after_last_run(log[..position + 1], 6, row => row == milk)
    for stage in recipe.stages {
      expect since_milk.count(one => stage.is_met_by(one.readings[0])) >= 4
    }

    since_chemical = after_last_run(log[..position + 1], 3, row => {
      row.flow is not none and row.conductivity is some(strength) and strength > 1.5
    })

    expect since_chemical.count(one => one.readings[0] == cold_water) >= 4
  }
}

test "whatever came before, a good wash on a line that has rested leaves it clean" (
  events: List<Event>,
) {
  log = (events + [Event.good_wash]).flat_map(event => event.spells())
  shown = day_of(log, brief_day()).history()
  expect shown.is_clean()
  expect shown.entries.last()?.kind is :wash(last, _) and bar_times(last) == [4, 4, 4, 4, 4]
}

test "unchecked seconds make the same entries with a flow of -999 as with none" (
  events: List<Event>,
) {
  // They aren't unchecked until a good wash has ended. Before that, only -999 is a drain.
  blank = ([Event.good_wash] + events).flat_map(event => {
    event.spells() + idle(if event is :good_wash { 8 } else { 0 }) + [spell(unmetered_milk, 2)]
  })

  misread = blank.map(one => if one.reading == unmetered_milk {
    spell(misread_milk, one.seconds)
  } else {
    one
  })

  expect outline(misread + idle(8), brief_day()) == outline(blank + idle(8), brief_day())
}

// What can run through a line that no wash or milking reaches.
table Doubt       | reading: Reading?                            | is_unchecked: Bool {
  no_rows         | none                                         | false
  still           | empty_line                                   | false
  blank_and_still | Reading { ..empty_line, conductivity: none } | false
  water           | cold_water                                   | false
  blank_milk      | blank_milk                                   | true
  blank_water     | blank_water                                  | true
  negative        | Reading { ..milk, conductivity: -1.0 }       | true
  unmetered_milk  | unmetered_milk                               | true
  unmetered_lye   | Reading { ..unmetered_milk, conductivity: 12.0 } | true
  unmetered_water | Reading { ..cold_water, flow: none }         | false
  misread_milk    | misread_milk                                 | true
  misread_water   | Reading { ..cold_water, flow: -999.0 }       | false
  backflow        | Reading { ..milk, flow: -1.0 }               | false
  unprobed_milk   | Reading { ..milk, temperature: none }        | true
  both_out        | Reading { ..unmetered_milk, conductivity: none } | false
}

type Length = Int where 1 <= it <= 9

test "a clean line stays clean just until it has had enough unchecked seconds" (
  events: List<Event>,
  runs: List<(Doubt, Length)>,
) {
  set_time_limit(120s)
  washed = (events.first_items(4) + [Event.good_wash, Event.rest]).flat_map(event => event.spells())
  start = washed.sum(one => one.seconds)
  seconds = runs.first_items(16).flat_map(((doubt, length)) => {
    List.filled(if doubt.is_unchecked { 1 + length / 5 } else { length }, doubt)
  })

  var growing = day_of(washed, brief_day()), count = 0, since = 0
  for offset, doubt in seconds {
    if count < 3 {
      since = if doubt.is_unchecked { 0 } else { since + 1 }
      if doubt.is_unchecked { count += 1 }
      if doubt is :water or since >= 8 { count = 0 }
    }

    growing.add(start + offset, "", doubt.reading else continue)
    expect growing.history().is_clean() == (count < 3)
  }
}

// What a logger can lose of a row of milk, and still show that something's there.
table Loss     | sensors: List<Sensor> {
  nothing      | []
  temperature  | [:temperature]
  conductivity | [:conductivity]
  both_probes  | [:temperature, :conductivity]
  flow         | [:flow]
}

type Pause = Int where 0 <= it <= 6
type MilkFlow = Int where 1 <= it <= 50

// In eight seconds of milk, either six make a milking or three have lost a reading.
test "however a milking is broken up, and whatever it loses, it never leaves the line clean" (
  seconds: [(Loss, Pause); 8],
  drawn_flow: MilkFlow,
) {
  flow = F64(drawn_flow) / each(1.0, 10.0)
  recipe = with_slow_milk(Recipe { ..brief_day(), end_seconds: 60 }, least_flow: flow)
  var milking = List<Spell>()
  for (loss, pause) in seconds {
    var row = Reading { ..milk, flow }
    for sensor in loss.sensors { row = without(row, sensor) }
    milking.append([spell(row, 1)] + idle(pause))
  }

  log = Event.good_wash.spells() + idle(60) + milking + idle(each(0, 60))
  expect not day_of(log, recipe).history().is_clean()
}
