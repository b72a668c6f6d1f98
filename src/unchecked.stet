// Seconds in which a dead sensor could have hidden milk. Enough of them end a clean line.
import ./reading { Reading, Sensor, dead_value }
import ./recipe { Recipe, is_between, is_stronger_than_water }
import ./stretches { is_flowing }
import ./ticks { Tick }
import ./timeline { Time }

spec fn is_milk_but_for_a_probe(recipe: Recipe, row: Reading) -> Bool {
  recipe.milking is some(milking)
    and is_between(row.flow, milking.flow)
    and (row.temperature is none or row.conductivity is none)
    and (row.temperature is none or is_between(row.temperature, milking.temperature))
    and (row.conductivity is none or is_between(row.conductivity, milking.conductivity))
}

spec fn is_unchecked_row(recipe: Recipe, row: Reading) -> Bool {
  (is_flowing(recipe, row) and (row.conductivity else -1.0) < 0.0)
    or ((row.flow else -999.0) <= -999.0
      and row.conductivity is some(strength)
      and is_stronger_than_water(recipe, strength)
      and recipe.stages[recipe.stages.size - 1].kind is :rinse)
    or is_milk_but_for_a_probe(recipe, row)
}

pub spec fn is_unchecked(recipe: Recipe, tick: Tick) -> Bool {
  any row in tick.readings { is_unchecked_row(recipe, row) }
}

spec fn shows_water(recipe: Recipe, tick: Tick) -> Bool {
  any row in tick.readings {
    is_flowing(recipe, row)
      and row.conductivity is some(strength)
      and not is_stronger_than_water(recipe, strength)
  }
}

// From `start` to `end`, no other second shows water, and each is within `end_seconds` of the last
// unchecked one.
spec fn is_run(recipe: Recipe, ticks: [Tick], start: Int, end: Int) -> Bool {
  0 <= start <= end <= ticks.size and every later in start..end {
    (is_unchecked(recipe, ticks[later]) or not shows_water(recipe, ticks[later]))
      and every earlier in start..later {
        ticks[later].at - ticks[earlier].at <= recipe.end_seconds
          or not is_unchecked(recipe, ticks[earlier])
          or any between in earlier + 1..later { is_unchecked(recipe, ticks[between]) }
      }
  }
}

spec fn unchecked_seconds(recipe: Recipe, ticks: [Tick]) -> Int {
  ticks.count(tick => is_unchecked(recipe, tick))
}

pub spec fn has_unchecked_run(recipe: Recipe, ticks: [Tick]) -> Bool {
  any end in 0..=ticks.size {
    any start in 0..end {
      is_run(recipe, ticks, start, end)
        and unchecked_seconds(recipe, ticks[start..end]) >= recipe.settle_seconds
    }
  }
}

// A recipe that ends with a wash may leave chemical standing in the line.
pub fn is_unmetered(recipe: Recipe, row: Reading) -> Bool {
  is_metered = row.flow is some(flow) and flow > dead_value
  not is_metered
    and recipe.stages[recipe.stages.size - 1].kind is :rinse
    and row.conductivity is some(strength)
    and recipe.is_chemical(strength)
}

// It has the flow of milk, however slow that is, and no other value rules that out.
fn flows_like_milk(recipe: Recipe, row: Reading) -> Bool {
  recipe.milking is some(milking) and milking.flow.has(row.flow) and not milking.excludes(row)
}

fn is_left_unchecked_by(sensor: Sensor, recipe: Recipe, row: Reading) -> Bool {
  match sensor {
    :temperature => row.temperature is none and flows_like_milk(recipe, row)
    :flow => is_unmetered(recipe, row)
    :conductivity => {
      has_strength = row.conductivity is some(strength) and strength >= 0.0
      has_flow = row.flow is some(flow) and not recipe.is_still(flow)
      (has_flow and not has_strength) or (row.conductivity is none and flows_like_milk(recipe, row))
    }
  }
}

pub fn has_dead_sensor_in(recipe: Recipe, row: Reading) -> Bool {
  claim result == is_unchecked_row(recipe, row)

  Sensor.all.any(sensor => is_left_unchecked_by(sensor, recipe, row))
}

pub fn has_dead_sensor(recipe: Recipe, tick: Tick) -> Bool {
  claim result == is_unchecked(recipe, tick)

  tick.readings.any(row => has_dead_sensor_in(recipe, row))
}

// The unchecked seconds since the last clear flow or long break. Drains don't end the count, since
// milk comes in bursts.
pub data Count { seconds: Int = 0, last: Time = 0, sensors: List<Sensor> = [] }

pub fn Count.has_lapsed(self, recipe: Recipe, now: Int) -> Bool {
  @seconds > 0 and now - @last >= recipe.end_seconds
}

pub fn Count.is_ended_by(self, recipe: Recipe, tick: Tick) -> Bool {
  claim if result {
    @seconds > 0
      and (tick.at - @last > recipe.end_seconds
        or (shows_water(recipe, tick) and not is_unchecked(recipe, tick)))
  }

  @has_lapsed(recipe, tick.at - 1)
    or (@seconds > 0 and tick.is_clear(recipe) and not has_dead_sensor(recipe, tick))
}

pub fn Count.add(edit self, recipe: Recipe, tick: Tick) {
  claim if is_unchecked(recipe, tick) {
    @seconds == old @seconds + 1 and @last == tick.at and not @sensors.is_empty()
  } else {
    identical(self, old self)
  }

  if not has_dead_sensor(recipe, tick) { return }
  (@seconds, @last) = (@seconds + 1, tick.at)
  for sensor in Sensor.all {
    if tick.readings.any(row => is_left_unchecked_by(sensor, recipe, row)) {
      @sensors.push_unique(sensor)
    }
  }
}

pub fn Count.is_complete(self, recipe: Recipe) -> Bool { @seconds >= recipe.settle_seconds }

// Why some seconds are judged as a wash.
pub type Grounds =
  | flow                                           // It's because of what was seen to flow.
  | unchecked_seconds(dead_sensors: List<Sensor>)  // Otherwise they'd be no more than a flush.

// Returns the grounds that the first complete count in these seconds gives, if there is one.
pub fn grounds_in(recipe: Recipe, ticks: [Tick]) -> Grounds? {
  claim if has_unchecked_run(recipe, ticks) {
    result is :unchecked_seconds(dead_sensors) and not dead_sensors.is_empty()
  }

  var count = Count {}
  spec var last = 0
  for position, tick in ticks {
    invariant 0 <= count.seconds < recipe.settle_seconds
    invariant if count.seconds > 0 {
      0 <= last < position
        and ticks[last].at == count.last
        and is_unchecked(recipe, ticks[last])
        and every later in last + 1..position { not is_unchecked(recipe, ticks[later]) }
    }

    invariant every start in 0..=position {
      if is_run(recipe, ticks, start, position) {
        unchecked_seconds(recipe, ticks[start..position]) <= count.seconds
      }
    }

    invariant every end in 0..=position {
      every start in 0..end {
        if is_run(recipe, ticks, start, end) {
          unchecked_seconds(recipe, ticks[start..end]) < recipe.settle_seconds
        }
      }
    }

    if count.is_ended_by(recipe, tick) { count = Count {} }
    count.add(recipe, tick)
    if count.is_complete(recipe) { return :unchecked_seconds(count.sensors) }
    spec last = if is_unchecked(recipe, tick) { position } else { last }
  }

  none
}
