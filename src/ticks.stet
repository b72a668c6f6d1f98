// One second of a log that runs all day, and what flowed in it.
import ./reading { Reading }
import ./recipe { Milking, Recipe, fits, is_milk }
import ./signs
import ./timeline { Time }

// `written` is its time as the log has it.
pub data Tick { at: Time, written: Text, readings: List<Reading> } where readings.size > 0

pub type Flow =
  | milk
  | other     // One of its values rules milk out.
  | doubtful  // It could be milk, but it lacks a value or shares its second with a still row.
  | unseen

pub fn Tick.has_flow(self, recipe: Recipe) -> Bool {
  @readings.any(row => signs.shows_flow(recipe, row))
}

pub fn Tick.flow(self, recipe: Recipe, milking: Milking) -> Flow {
  claim (result is :milk) == every row in @readings { is_milk(row, milking) }

  if @readings.all(row => milking.is_met_by(row)) { return :milk }
  if not @has_flow(recipe) { return :unseen }
  is_other = @readings.any(row => {
    signs.shows_flow(recipe, row)
      and (milking.temperature.excludes(row.temperature)
        or milking.flow.excludes(row.flow)
        or milking.conductivity.excludes(row.conductivity))
  })

  if is_other { :other } else { :doubtful }
}

// With the flow meter out, a rinse can't be told from standing water, but it may begin a wash.
pub fn Tick.may_be_first_stage(self, recipe: Recipe) -> Bool {
  @readings.any(row => row.flow is none and fits(recipe.stages[0], row))
}
