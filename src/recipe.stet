// The wash that the technician intends, and what it takes for a reading to meet it.
import json { Json }
import ./local_time { ZoneName }
import ./reading { Reading, Sensor, Value }

// Both ends are included.
pub data Range is Json { min: Value, max: Value? = none }
  where min <= (max else min), "min is above max"

pub type Level = missing | low | within | high

pub fn Range.level(self, measured: Value?) -> Level {
  value = measured else return :missing
  if value < @min { :low } else if @max is some(top) and value > top { :high } else { :within }
}

pub fn Range.has(self, measured: Value?) -> Bool { @level(measured) is :within }

// A missing value is neither in a range nor out of it.
pub fn Range.excludes(self, measured: Value?) -> Bool { @level(measured) is :low | :high }

// Returns how far a value is outside the range.
pub fn Range.distance(self, value: Value) -> F64 {
  claim not result.is_nan()

  (value - value.clamp(@min, @max else F64.max_value())).abs()
}

fn Range.overlaps(self, other: Range) -> Bool { @has(other.min) or other.has(@min) }

pub type Kind = rinse | detergent | acid | sanitizer
pub Kind is Json

pub type Seconds = Int where it >= 1
pub type Name = Text where not it.is_blank(), "can't be blank"

pub data Stage is Json {
  name: Name,
  kind: Kind,
  seconds: Seconds,
  temperature: Range,
  flow: Range,
  conductivity: Range,
} where flow.min > 0.0, "the flow's min must be above 0"

pub fn Stage.range(self, sensor: Sensor) -> Range {
  match sensor {
    :temperature => @temperature
    :flow => @flow
    :conductivity => @conductivity
  }
}

pub spec fn is_between(measured: Value?, range: Range) -> Bool {
  measured is some(value) and range.min <= value <= (range.max else value)
}

pub spec fn meets_all_three(reading: Reading, stage: Stage) -> Bool {
  is_between(reading.temperature, stage.temperature)
    and is_between(reading.flow, stage.flow)
    and is_between(reading.conductivity, stage.conductivity)
}

pub fn Stage.is_met_by(self, reading: Reading) -> Bool {
  claim result == meets_all_three(reading, self)

  @temperature.has(reading.temperature)
    and @flow.has(reading.flow)
    and @conductivity.has(reading.conductivity)
}

pub spec fn is_like(reading: Reading, stage: Stage) -> Bool {
  is_between(reading.temperature, stage.temperature)
    and is_between(reading.conductivity, stage.conductivity)
}

// Flow is left out, since it says how well a stage is going, and not which one it is.
pub fn fits(stage: Stage, reading: Reading) -> Bool {
  claim result == is_like(reading, stage)

  stage.temperature.has(reading.temperature) and stage.conductivity.has(reading.conductivity)
}

pub type Stages = List<Stage> where it.size > 0, "needs at least one stage"

// What milk looks like, and how many seconds of it make a milking.
pub data Milking is Json { seconds: Seconds, temperature: Range, flow: Range, conductivity: Range }

pub spec fn is_milk(reading: Reading, milking: Milking) -> Bool {
  is_between(reading.temperature, milking.temperature)
    and is_between(reading.flow, milking.flow)
    and is_between(reading.conductivity, milking.conductivity)
}

pub fn Milking.is_met_by(self, reading: Reading) -> Bool {
  claim result == is_milk(reading, self)

  @temperature.has(reading.temperature)
    and @flow.has(reading.flow)
    and @conductivity.has(reading.conductivity)
}

// One of the values that it has rules milk out.
pub fn Milking.excludes(self, reading: Reading) -> Bool {
  @temperature.excludes(reading.temperature)
    or @flow.excludes(reading.flow)
    or @conductivity.excludes(reading.conductivity)
}

pub data Recipe is Json {
  name: Name,
  stages: Stages,
  milking: Milking? = none,      // With this, the log runs all day. Without it, it's one wash.
  time_zone: ZoneName? = none,   // With this, the log may have local times.
  settle_seconds: Seconds = 15,  // It takes this many seconds like a stage to recognize it.
  drain_seconds: Seconds = 10,   // This long without flow is a drain, and not a gap between slugs.
  end_seconds: Seconds = 600,    // This long without flow ends an unfinished wash.
}

// A flow meter seldom reads exactly 0, so under a tenth of the gentlest stage's flow is none.
pub fn Recipe.is_still(self, flow: Value) -> Bool {
  @stages.all(stage => flow < stage.flow.min / 10.0)
}

pub fn Recipe.shows_stillness(self, reading: Reading) -> Bool {
  // Flow that a stage accepts is never taken for none.
  claim every stage in @stages {
    if is_between(reading.flow, stage.flow) { not result }
  }

  reading.flow is some(flow) and @is_still(flow)
}

pub spec fn is_stronger_than_water(recipe: Recipe, strength: Value) -> Bool {
  has_rinse = any stage in recipe.stages { stage.kind is :rinse }
  every stage in recipe.stages {
    if not has_rinse {
      strength >= stage.conductivity.min / 10.0
    } else {
      stage.kind is not :rinse or (stage.conductivity.max is some(allowed) and strength > allowed)
    }
  }
}

// Whether a conductivity is stronger than any rinse allows. A recipe with no rinse doesn't say what
// water is like, so there water is under a tenth of the strongest wash.
pub fn Recipe.is_chemical(self, conductivity: Value) -> Bool {
  claim result == is_stronger_than_water(self, conductivity)

  if @stages.any(stage => stage.kind is :rinse) {
    @stages.all(
      stage => stage.kind is not :rinse or stage.conductivity.level(conductivity) is :high
    )
  } else {
    @stages.all(stage => conductivity >= stage.conductivity.min / 10.0)
  }
}

// Two stages use different liquids, and the sensors couldn't tell which was in the line.
pub data LookAlikes { first: Text, second: Text }

pub LookAlikes is Shown {
  fn text(self) -> LogLine {
    "{@first} and {@second} can't be told apart: separate their temperature or conductivity ranges"
  }
}

// Only its flow tells milk from a wash like acid.
pub data FastMilk { stage: Text }

pub FastMilk is Shown {
  fn text(self) -> LogLine { "the milking's flow needs a max below the min of {@stage}" }
}

pub spec fn Recipe.has_no_look_alikes(self) -> Bool {
  opaque

  every second in 0..@stages.size {
    every first in 0..second {
      @stages[first].kind == @stages[second].kind or every reading: Reading {
        not (is_like(reading, @stages[first]) and is_like(reading, @stages[second]))
      }
    }
  }
}

pub fn Recipe.parse(source: [u8]) -> Recipe {
  claim if succeeds { result.has_no_look_alikes() }

  // A row that could earn time is never taken for milk.
  claim if succeeds and result.milking is some(milking) {
    every stage in result.stages {
      every reading: Reading {
        not (is_milk(reading, milking) and meets_all_three(reading, stage))
      }
    }
  }

  recipe = json.decode_strict<Recipe>(source)
  for index, second in recipe.stages {
    for first in recipe.stages[..index] {
      if first.kind != second.kind
          and first.temperature.overlaps(second.temperature)
          and first.conductivity.overlaps(second.conductivity) {
        fail LookAlikes { first: first.name, second: second.name }
      }
    }
  }

  if recipe.milking is some(milking) {
    for stage in recipe.stages {
      is_slower = milking.flow.max is some(top) and top < stage.flow.min
      if not is_slower { fail FastMilk { stage: stage.name } }
    }
  }

  recipe
}
