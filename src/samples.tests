// The example recipe, and the readings, logs and helpers that the other tests share.
import time
import tzdata
import ./reading { Reading, Sensor, Value }
import ./recipe { Recipe, Seconds }
import ./report { Report }
import ./ticks { Tick }
import ./wash { Wash }

pub const recipe_json: [u8] = embed "../examples/recipe.json"

pub fn parlor() -> Recipe {
  Recipe.parse(recipe_json) catch e { panic("{e}") }
}

// The same, with `milking`.
pub const all_day_json: [u8] = embed "../examples/all-day.json"

pub fn all_day() -> Recipe {
  Recipe.parse(all_day_json) catch e { panic("{e}") }
}

// Returns the recipe with any of its times cut to these seconds, so that a few rows reach a rule.
pub fn shortened(
  take recipe: Recipe,
  stages: Seconds? = none,
  milking: Seconds? = none,
  settle: Seconds? = none,
  drain: Seconds? = none,
  end: Seconds? = none,
) -> Recipe {
  for edit stage in recipe.stages { stage.seconds = stages else stage.seconds }
  if edit recipe.milking is some(its) { its.seconds = milking else its.seconds }
  recipe.settle_seconds = settle else recipe.settle_seconds
  recipe.drain_seconds = drain else recipe.drain_seconds
  recipe.end_seconds = end else recipe.end_seconds
  recipe
}

pub fn pumped(temperature: Value, conductivity: Value) -> Reading {
  Reading { temperature, flow: 100.0, conductivity }
}

pub const detergent = pumped(70.0, 12.0)
pub const warm_water = pumped(40.0, 0.5)
pub const cold_water = pumped(15.0, 0.5)
pub const hot_water = pumped(70.0, 0.5)
pub const acid = pumped(40.0, 4.5)
pub const leak = pumped(15.0, 2.5)
pub const still = Reading { temperature: 25.0, flow: 0.3, conductivity: 0.0 }
pub const empty_line = Reading { ..still, flow: 0.0 }
pub const milk = Reading { temperature: 35.0, flow: 20.0, conductivity: 4.8 }

// A reading that lasts some seconds. With none, the logger writes nothing for that long.
pub data Spell { reading: Reading?, seconds: Size }

pub fn spell(reading: Reading?, seconds: Size) -> Spell { Spell { reading, seconds } }

// The five stages, each for exactly as long as the recipe asks.
pub const by_the_book: List<Spell> = [
  spell(warm_water, 60),
  spell(detergent, 240),
  spell(cold_water, 45),
  spell(acid, 120),
  spell(cold_water, 45),
]

pub const full_bars: List<Size> = [60, 240, 45, 120, 45]

pub fn with_drains(spells: [Spell]) -> List<Spell> {
  spells.flat_map(one => [one, spell(still, 20)])
}

// A good wash with drains, in which these spells take the place of one stage.
pub fn replacing(stage: Size, spells: List<Spell>) -> List<Spell> {
  with_drains(by_the_book[..stage])
    + spells
    + [spell(still, 20)]
    + with_drains(by_the_book[stage + 1..])
}

// A good wash with drains, and an extra run ahead of the stage at `place`.
pub fn with_run(place: Size, run: List<Spell>) -> List<Spell> {
  with_drains(by_the_book[..place]) + run + [spell(still, 20)] + with_drains(by_the_book[place..])
}

pub const good_wash = with_drains(by_the_book)
pub const a_milking: List<Spell> = [spell(milk, 1800)]

pub fn idle(seconds: Size) -> List<Spell> { [spell(empty_line, seconds)] }

pub const one_round = a_milking + idle(120) + good_wash

pub fn repeated(times: Size, spells: List<Spell>) -> List<Spell> {
  List.filled(times, spells).flat_map(once => once)
}

// The same, from a conductivity probe that gives this in every row.
pub fn with_probe(conductivity: Value?, spells: [Spell]) -> List<Spell> {
  spells.map(one => spell(one.reading.map(row => Reading { ..row, conductivity }), one.seconds))
}

pub fn without(reading: Reading, sensor: Sensor) -> Reading {
  match sensor {
    :temperature => Reading { ..reading, temperature: none }
    :flow => Reading { ..reading, flow: none }
    :conductivity => Reading { ..reading, conductivity: none }
  }
}

// The same, with a blank for this sensor in every row.
pub fn blanked(sensor: Sensor, spells: [Spell]) -> List<Spell> {
  spells.map(one => spell(one.reading.map(row => without(row, sensor)), one.seconds))
}

// A good wash and an hour's rest, so that these spells start at 4210.
pub fn on_clean_line(spells: List<Spell>) -> List<Spell> { good_wash + idle(3600) + spells }

pub fn ticks_of(spells: [Spell]) -> List<Tick> {
  var made = List<Tick>(), at = 0
  for one in spells {
    for _ in 0..one.seconds {
      if one.reading is some(reading) {
        made.push(Tick { at, written: "{at}", readings: [reading] })
      }

      at += 1
    }
  }

  made
}

pub fn wash_of(spells: [Spell], recipe: Recipe = parlor()) -> Wash {
  var made = Wash.new(recipe), at = 0
  for one in spells {
    for _ in 0..one.seconds {
      if one.reading is some(reading) {
        made.add(at, reading) catch _ { panic("time went back") }
      }

      at += 1
    }
  }

  made
}

pub fn bar_times(shown: Report) -> List<Size> { shown.bars.map(bar => bar.earned) }

pub fn cause_lines(shown: Report) -> List<Text> {
  shown.causes.map(cause => "{cause.subject}: {cause.explanation}")
}

fn cell(value: Value?) -> Text {
  if value is some(number) { "{number}" } else { "" }
}

fn rows_of(spells: [Spell], written: fn(Int) -> Text) -> Text {
  var text = ""
  for tick in ticks_of(spells) {
    row = tick.readings[0]
    text.add(
      "{written(tick.at)},{cell(row.temperature)},{cell(row.flow)},{cell(row.conductivity)}\n"
    )
  }

  text
}

pub const header = "time,temperature,flow,conductivity\n"

pub fn log_of(spells: [Spell]) -> Text { header + rows_of(spells, at => "{at}") }

// Returns the log with a fifth cell in `count` rows from the one at `start`, so they're ignored.
pub fn with_ignored_lines(log: Str, start: Size, count: Size) -> Text {
  var lines = log.lines().map(line => "{line}")
  for edit line in lines[start + 1..start + 1 + count] { line.add(",1") }
  lines.join("\n") + "\n"
}

pub const chicago = "America/Chicago"

// Returns rows with the times that a zone's clocks show from `start` on, which is in RFC 3339.
pub fn local_rows(
  start: Str,
  spells: [Spell],
  zone: Str = chicago,
  pattern: Str = "%F %T",
) -> Text {
  first = time.parse(start) else panic("it isn't a time")
  rules = tzdata.load(zone) else panic("it isn't a zone")
  rows_of(spells, at => rules.format(pattern, first + 1s * at))
}
