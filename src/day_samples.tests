// What the tests of a log that runs all day share.
import ./day { Day }
import ./history { Entry, History }
import ./reading { Reading, Value }
import ./recipe { Recipe }
import ./report { Report }
import ./samples { Spell, a_milking, all_day, cold_water, good_wash, idle, milk, pumped, ticks_of }

pub const pushed_milk = pumped(36.0, 4.5)
pub const blank_milk = Reading { ..milk, conductivity: none }
pub const blank_water = Reading { ..cold_water, conductivity: none }

// It's at no wash's temperature, so nothing shows that it's flowing.
pub const unmetered_milk = Reading { temperature: 34.0, flow: none, conductivity: 4.8 }
pub const misread_milk = Reading { ..unmetered_milk, flow: -999.0 }

pub const slow_milk = Reading { ..milk, flow: 5.0 }

pub fn day_of(spells: [Spell], recipe: Recipe = all_day()) -> Day {
  var made = Day.new(recipe, recipe.milking else panic("it runs all day"))
  for tick in ticks_of(spells) {
    made.add(tick.at, tick.written, tick.readings[0]) catch _ { panic("time went back") }
  }

  made
}

pub fn start_of(entry: Entry) -> Int {
  :at(start) = entry.start else panic("it's the whole log")
  start
}

// Returns each entry's start and what it is, and then the line's state.
pub fn outline_of(shown: History) -> Text {
  words = shown.entries.map(entry => match entry.kind {
    :milking(is_marked) => "{start_of(entry.value)} {if is_marked { "marked " } else { "" }}milking"
    :flush => "{start_of(entry.value)} flush"
    :wash(judged, _) => "{start_of(entry.value)} {judged.verdict.name}"
  })

  "{words.join(", ")}: {if shown.is_clean() { "clean" } else { "not clean" }}"
}

pub fn outline(spells: [Spell], recipe: Recipe = all_day()) -> Text {
  outline_of(day_of(spells, recipe).history())
}

pub fn report_at(spells: [Spell], index: Size) -> Report {
  :wash(shown, _) = day_of(spells).history().entries[index].kind else panic("it isn't a wash")
  shown
}

pub fn two_milkings(first_wash: List<Spell>) -> List<Spell> {
  a_milking + idle(120) + first_wash + idle(3600) + a_milking + idle(120) + good_wash
}

pub fn after_milking(spells: List<Spell>) -> List<Spell> { a_milking + idle(120) + spells }

// Returns the sensors that a wash's first cause says were out.
pub fn blamed_in(shown: Report) -> List<Str> {
  ["temperature probe", "conductivity probe", "flow meter"].filter(
    name => shown.causes[0].subject == "Sensor" and shown.causes[0].explanation.contains(name)
  )
}

// Milk may flow at under a tenth of every stage's minimum.
pub fn with_slow_milk(take recipe: Recipe, least_flow: Value = 2.0) -> Recipe {
  if edit recipe.milking is some(milking) { milking.flow.min = least_flow }
  recipe
}
