// One second of a log that runs all day, and what flowed in it.
import ./ignored { IgnoredRun }
import ./reading { Reading }
import ./recipe { Milking, Recipe, fits, is_milk, is_stronger_than_water }
import ./signs
import ./timeline { Second, Time, has_same_rows }
import ./unchecked { has_dead_sensor, is_unchecked, is_unmetered }
import ./wash { Wash }

pub data Tick {
  at: Time,
  written: Text,  // Its time, as the log has it.
  readings: List<Reading>,
  backward_rows: Size = 0,          // They went back in time, before the next second.
  ignored_run: IgnoredRun? = none,  // The latest one before its first row.
} where readings.size > 0

pub spec fn seconds_of(ticks: [Tick]) -> [Second] {
  ticks.map(tick => Second { at: tick.at, readings: tick.readings, stage: none })
}

pub type Flow =
  | milk
  | other  // One of its values rules milk out.
  | doubtful  // It could be milk, but it lacks a value or shares its second with a still row.
  | unchecked_milk  // It shows no flow, but a dead sensor could have hidden milk.
  | unchecked_other  // Likewise, but what it hid can't have been milk.
  | unseen

pub fn Tick.has_flow(self, recipe: Recipe) -> Bool {
  @readings.any(row => signs.shows_flow(recipe, row))
}

pub fn Tick.flow(self, recipe: Recipe, milking: Milking) -> Flow {
  claim (result is :milk) == every row in @readings { is_milk(row, milking) }

  // However little flows in an unchecked second, it's never passed over as idle.
  claim if is_unchecked(recipe, self) { result is not :unseen }

  if @readings.all(row => milking.is_met_by(row)) { return :milk }
  if not @has_flow(recipe) {
    if not has_dead_sensor(recipe, self) { return :unseen }

    // What a dead meter writes can't rule milk out.
    is_hidden_other = @readings.any(row => {
      is_unmetered(recipe, row) and milking.excludes(Reading { ..row, flow: none })
    })

    return if is_hidden_other { :unchecked_other } else { :unchecked_milk }
  }

  is_other = @readings.any(row => signs.shows_flow(recipe, row) and milking.excludes(row))
  if is_other { :other } else { :doubtful }
}

// With the flow meter out, a rinse can't be told from standing water, but it may begin a wash.
pub fn Tick.may_be_first_stage(self, recipe: Recipe) -> Bool {
  @readings.any(row => row.flow is none and fits(recipe.stages[0], row))
}

pub spec fn is_made_of(wash: Wash, ticks: [Tick]) -> Bool {
  every second in wash.timeline.seconds {
    any tick in ticks { tick.at == second.at }
  }
}

pub spec fn is_ascending(ticks: [Tick]) -> Bool {
  every later in 0..ticks.size {
    every earlier in 0..later { ticks[earlier].at < ticks[later].at }
  }
}

// The wash has just the rows of these seconds as they came, once `skipped` seconds are left out.
pub spec fn has_rows_of(wash: Wash, ticks: [Tick], skipped: Int) -> Bool {
  0 <= skipped
    and skipped + wash.timeline.seconds.size == ticks.size
    and every position, second in wash.timeline.seconds {
      second.at == ticks[skipped + position].at
        and identical(second.readings, ticks[skipped + position].readings)
    }
}

// Returns the wash that these seconds would be alone.
pub fn wash_of(recipe: Recipe, ticks: [Tick]) -> Wash {
  claim identical(result.recipe, recipe) and is_made_of(result, ticks)
  claim if is_ascending(ticks) { has_rows_of(result, ticks, 0) }

  var alone = Wash.new(recipe)
  for position, tick in ticks {
    invariant if is_ascending(ticks) { has_rows_of(alone, ticks[..position], 0) }

    for index, row in tick.readings {
      invariant if is_ascending(ticks) {
        alone.timeline.seconds.size == position + min(index, 1)
          and every earlier in 0..position {
            alone.timeline.seconds[earlier].at == ticks[earlier].at
              and identical(alone.timeline.seconds[earlier].readings, ticks[earlier].readings)
          }
          and if index > 0 {
            alone.timeline.seconds[position].at == tick.at
              and identical(alone.timeline.seconds[position].readings, tick.readings[..index])
          }
      }

      alone.add(tick.at, row) catch _ { panic("the ticks are in order") }
    }
  }

  alone
}

fn carries_chemical(recipe: Recipe, row: Reading) -> Bool {
  strength = row.conductivity else return false
  last = recipe.stages[recipe.stages.size - 1]
  signs.shows_flow(recipe, row)
    and (recipe.is_chemical(strength)
      or (last.kind is :rinse and last.conductivity.level(strength) is :high)
      or recipe.stages.any(stage => stage.kind is not :rinse and fits(stage, row)))
}

// It has flow of a known strength, and none of that is chemical.
pub fn Tick.is_clear(self, recipe: Recipe) -> Bool {
  @readings.any(row => row.conductivity is not none and signs.shows_flow(recipe, row))
    and not @readings.any(row => carries_chemical(recipe, row))
}

// A row shows flow that's stronger than any rinse allows.
pub spec fn is_chemical(recipe: Recipe, tick: Tick) -> Bool {
  any row in tick.readings {
    row.flow is some(flow)
      and recipe.stages.any(stage => flow >= stage.flow.min / 10.0)
      and row.conductivity is some(strength)
      and is_stronger_than_water(recipe, strength)
  }
}

// These positions hold chemical, in one second after another.
spec fn is_unbroken(recipe: Recipe, ticks: [Tick], start: Int, end: Int) -> Bool {
  0 <= start and end <= ticks.size and every position in start..end {
    is_chemical(recipe, ticks[position])
      and ticks[position].at - ticks[start].at == position - start
  }
}

pub spec fn has_unbroken_chemical(recipe: Recipe, ticks: [Tick]) -> Bool {
  any end in 0..=ticks.size { is_unbroken(recipe, ticks, end - recipe.settle_seconds, end) }
}

// As in a leak, only clear flow or a break as long as a drain ends a spell of chemical.
pub fn has_lasting_chemical(recipe: Recipe, ticks: [Tick]) -> Bool {
  claim if has_unbroken_chemical(recipe, ticks) { result }

  var count = 0, last = 0
  for position, tick in ticks {
    invariant 0 <= count < recipe.settle_seconds
    invariant every start in 0..position {
      if is_unbroken(recipe, ticks, start, position) {
        count >= position - start and last == ticks[position - 1].at
      }
    }

    invariant every end in 0..=position {
      not is_unbroken(recipe, ticks, end - recipe.settle_seconds, end)
    }

    if tick.readings.any(row => carries_chemical(recipe, row)) {
      if tick.at - last > recipe.drain_seconds { count = 0 }
      (count, last) = (count + 1, tick.at)
      if count >= recipe.settle_seconds { return true }
    } else if tick.is_clear(recipe) {
      count = 0
    }
  }

  false
}
