// Why a stage didn't earn its time, and what a technician should look at.
import ./clock
import ./reading { Reading, Value }
import ./recipe { Level, Recipe, Stage }
import ./timeline { Timeline }

pub type Fault =
  | no_chemical
  | too_weak
  | too_strong
  | too_cold
  | too_hot
  | low_flow
  | high_flow
  | no_temperature
  | no_flow_reading
  | no_conductivity
  | unlogged
  | cut_short

// `seconds` is how much of the stage the fault affected.
pub data Finding { fault: Fault, seconds: Int }

// Plain water is whatever the recipe accepts as a rinse, or under a tenth of a wash's strength.
fn is_plain_water(recipe: Recipe, wash: Stage, conductivity: Value) -> Bool {
  conductivity < wash.conductivity.min / 10.0
    or recipe.stages.any(stage => stage.kind is :rinse and stage.conductivity.has(conductivity))
}

table temperature_fault(level: Level) -> Fault? {
  :missing => :no_temperature
  :low     => :too_cold
  :within  => none
  :high    => :too_hot
}

table flow_fault(level: Level) -> Fault? {
  :missing => :no_flow_reading
  :low     => :low_flow
  :within  => none
  :high    => :high_flow
}

fn strength_fault(recipe: Recipe, stage: Stage, measured: Value?) -> Fault? {
  value = measured else return :no_conductivity
  if stage.conductivity.has(value) { return none }
  if value > stage.conductivity.min { return :too_strong }
  if stage.kind is not :rinse and is_plain_water(recipe, stage, value) {
    :no_chemical
  } else {
    :too_weak
  }
}

// It says that the liquid was wrong, rather than its flow or a sensor.
fn Fault.blames_liquid(self) -> Bool {
  self is :no_chemical | :too_weak | :too_strong | :too_cold | :too_hot
}

fn faults_in(recipe: Recipe, stage: Stage, reading: Reading) -> [Fault?; 3] {
  [
    temperature_fault(stage.temperature.level(reading.temperature)),
    flow_fault(stage.flow.level(reading.flow)),
    strength_fault(recipe, stage, reading.conductivity),
  ]
}

// Returns the main faults of a stage that has stopped, worst first.
pub fn find(recipe: Recipe, timeline: Timeline, index: Size) -> List<Finding> {
  stage = recipe.stages[index]
  var affected = Map<Fault, Int>(), duration = 0
  for position, second in timeline.seconds {
    // A gap in the log at either end of the stage may have been part of it.
    if timeline.seconds.get(position - 1) is some(before)
        and (before.stage == index or second.stage == index) {
      gap = second.at - before.at - 1
      affected.get_or_insert(:unlogged, 0) += gap
      duration += gap
    }

    if second.stage != index { continue }
    duration += 1
    var present = List<Fault>()
    for reading in second.readings {
      for found in faults_in(recipe, stage, reading) { present.push_unique(found else continue) }
    }

    // With no flow reading, the probes may only be showing what stands in a drained line.
    if second.readings.all(row => row.flow is none) {
      present.retain(fault => not fault.blames_liquid())
    }

    for fault in present { affected.increment(fault) }
  }

  // Every stage loses a little time as it warms up and mixes, which would bury the real cause.
  // But a gap can be any length, and can't have cost more than the stage's time.
  costs = affected.map((fault, seconds) => {
    if fault is :unlogged { min(seconds, stage.seconds) } else { seconds }
  })

  worst = costs.max() else 0
  affected.retain((_, seconds) => seconds > 0 and seconds * 4 >= worst)
  if duration < stage.seconds { affected[:cut_short] = stage.seconds - duration }
  affected.map((fault, seconds) => Finding { fault, seconds }).sorted_by(found => -found.seconds)
}

pub fn Finding.explain(self, stage: Stage) -> Text {
  time = clock.text(@seconds)
  chemical = stage.kind.name
  match @fault {
    :no_chemical =>
      "no {chemical} for {time}. The {chemical} drum may be empty, or its pump has failed."
    :too_weak if stage.kind is :rinse =>
      "conductivity too low for {time}. The probe may be dry or fouled."
    :too_weak => "too weak for {time}. The {chemical} drum may be low, or its dosing tube worn."
    :too_strong if stage.kind is :rinse =>
      "not clear for {time}. Milk or chemical may be left in the line: check the drain valves."
    :too_strong => "too strong for {time}. Check the {chemical} dose and the water level."
    :too_cold => "too cold for {time}. The water heater may have failed or run out."
    :too_hot => "too hot for {time}. Check the thermostat and the mixing valve."
    :low_flow => "flow too low for {time}. Look for a blocked filter, an air leak or a worn pump."
    :high_flow => "flow too high for {time}. Look for an open bypass valve."
    :no_temperature => "no temperature reading for {time}. Check that probe and its cable."
    :no_flow_reading => "no flow reading for {time}. Check the flow meter and its cable."
    :no_conductivity => "no conductivity reading for {time}. Check that probe and its cable."
    :unlogged => "nothing logged for {time}. The logger has to write a row every second."
    :cut_short => "stopped {time} early. Check the washer's timer, and that the pump didn't trip."
  }
}
