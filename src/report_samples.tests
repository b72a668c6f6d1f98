// What the tests of one wash's report share.
import ./reading { Reading, Value }
import ./report { Report, Status }
import ./samples {
  Spell, acid, by_the_book, cause_lines, cold_water, detergent, hot_water, leak, pumped, spell,
  still, warm_water, wash_of, with_drains,
}

pub fn report_of(spells: [Spell]) -> Report { Report.of(wash_of(spells)) }
pub fn statuses_of(shown: Report) -> List<Status> { shown.bars.map(bar => bar.status) }

pub fn blames_drums(shown: Report) -> Bool {
  cause_lines(shown).any(line => line.contains("swapped drums"))
}

pub const leak_cause = "Leak: chemical got into the line after Final rinse. Check the dosing pumps."

const liquids: List<Reading?> = [
  none,
  still,
  warm_water,
  cold_water,
  hot_water,
  detergent,
  acid,
  pumped(55.0, 7.0),
  pumped(70.0, 8.0),
  pumped(40.0, 2.5),
  leak,
  Reading { ..acid, flow: 30.0 },
  Reading { ..detergent, temperature: none },
]

// Returns a good wash with some seconds of a liquid at each of these places.
pub fn spliced(splices: [(u8, u8, u8)]) -> List<Spell> {
  var spells = with_drains(by_the_book)
  for (place, liquid, seconds) in splices {
    spells.insert(place % (spells.size + 1), spell(liquids[liquid % liquids.size], seconds))
  }

  spells
}

// What else happens in a run, besides holding its temperature and strength.
pub type Course = steady | late_dose | warming | cooling | hot_pipes | slugs | dropouts

pub fn run_of(course: Course, temperature: Value, strength: Value, seconds: Size) -> List<Spell> {
  held = pumped(temperature, strength)
  match course {
    :steady => [spell(held, seconds)]
    :late_dose => [spell(pumped(temperature, 0.5), 30), spell(held, seconds)]
    :warming => [spell(pumped(temperature - 30.0, 2.0), 40), spell(held, seconds)]
    :cooling => [spell(held, seconds), spell(pumped(temperature - 28.0, strength), seconds / 3)]
    :hot_pipes => [spell(pumped(temperature + 25.0, strength), 10), spell(held, seconds)]
    :slugs | :dropouts => {
      between = if course is :slugs { still } else { Reading { ..held, conductivity: none } }
      List.filled_by(seconds * 2, at => spell(if at % 2 == 0 { held } else { between }, 1))
    }
  }
}

// Strengths in hundredths of a mS/cm, from just over what a rinse allows.
pub type Dose = Int where 151 <= it <= 3000

// The seconds that one spell lasts.
pub type Length = Int where 1 <= it <= 50
