// After a milking, a wash begins by pushing the milk out of the line. At that speed it looks like
// acid out of its turn.
import ./recipe { Milking, Recipe, fits }
import ./signs
import ./ticks { Tick, has_rows_of, is_ascending, is_made_of, wash_of }
import ./wash { Wash }

// Whether the flow in a second has milk's temperature and strength. It's none if it doesn't say.
fn is_like_milk(recipe: Recipe, milking: Milking, tick: Tick) -> Bool? {
  var answer: Bool? = none
  for row in tick.readings {
    if not signs.shows_flow(recipe, row) { continue }
    if milking.temperature.excludes(row.temperature)
        or milking.conductivity.excludes(row.conductivity)
        or fits(recipe.stages[0], row) {
      return false
    }

    if row.temperature is not none and row.conductivity is not none { answer = true }
  }

  answer
}

// Returns the position of the last second of the milk that opens `ticks`, unless there's none or it
// outlasts the first stage.
fn last_milk(recipe: Recipe, milking: Milking, ticks: [Tick]) -> Size? {
  var last: Size? = none, last_flow = ticks[0].at
  for position, tick in ticks {
    if tick.at - last_flow > recipe.drain_seconds { break }
    if tick.has_flow(recipe) { last_flow = tick.at }
    if not (is_like_milk(recipe, milking, tick) else continue) { break }
    if tick.at - ticks[0].at >= recipe.stages[0].seconds { return none }
    last = position
  }

  last
}

// Whether the flow in `ticks` from `start` on is the first stage of `rest`, with no drain before it
// has been recognized. It's none if the log doesn't say yet.
fn leads_into_first_stage(ticks: [Tick], start: Size, rest: Wash) -> Bool? {
  var last_flow = ticks[start - 1].at
  for position, tick in ticks[start..] {
    if tick.at - last_flow > rest.recipe.drain_seconds { return false }
    if not tick.has_flow(rest.recipe) { continue }
    if rest.timeline.seconds[position].stage is some(stage) { return stage == 0 }
    last_flow = tick.at
  }

  none
}

// Returns the wash that these seconds make after a milking. It leaves out any opening milk that
// leads into the recipe's opening rinse, or that still may.
pub fn wash_after_milking(recipe: Recipe, ticks: [Tick], is_over: Bool) -> Wash {
  claim identical(result.recipe, recipe) and is_made_of(result, ticks)
  claim if is_ascending(ticks) {
    has_rows_of(result, ticks, ticks.size - result.timeline.seconds.size)
  }

  alone = wash_of(recipe, ticks)
  milking = recipe.milking else return alone
  if recipe.stages[0].kind is not :rinse { return alone }

  // A dribble that was too brief to be a stage isn't the wash's opening.
  first = alone.timeline.seconds.find_where(second => second.stage is not none) else return alone
  start = first + (ticks[first..].find_where(tick => tick.has_flow(recipe)) else return alone)
  end = start + 1 + (last_milk(recipe, milking, ticks[start..]) else return alone)
  rest = wash_of(recipe, ticks[end..])
  if leads_into_first_stage(ticks, end, rest) else (not is_over) { rest } else { alone }
}
