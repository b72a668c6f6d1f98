// Seconds in which a dead sensor could have hidden milk. Enough of them end a clean line.
import ./recipe { Recipe, is_stronger_than_water }
import ./stretches { is_flowing }
import ./ticks { Tick }

pub spec fn is_unchecked(recipe: Recipe, tick: Tick) -> Bool {
  any row in tick.readings {
    is_flowing(recipe, row) and (row.conductivity else -1.0) < 0.0
  }
}

spec fn shows_water(recipe: Recipe, tick: Tick) -> Bool {
  any row in tick.readings {
    is_flowing(recipe, row)
      and row.conductivity is some(strength)
      and not is_stronger_than_water(recipe, strength)
  }
}

// From `start` to `end`, no other second shows water, and no unchecked second is followed by a
// break of `end_seconds` before the next.
spec fn is_run(recipe: Recipe, ticks: [Tick], start: Int, end: Int) -> Bool {
  0 <= start <= end <= ticks.size and every later in start..end {
    if is_unchecked(recipe, ticks[later]) {
      every earlier in start..later {
        ticks[later].at - ticks[earlier].at <= recipe.end_seconds
          or not is_unchecked(recipe, ticks[earlier])
          or any between in earlier + 1..later { is_unchecked(recipe, ticks[between]) }
      }
    } else {
      not shows_water(recipe, ticks[later])
    }
  }
}

pub spec fn has_unchecked_run(recipe: Recipe, ticks: [Tick]) -> Bool {
  any end in 0..=ticks.size {
    any start in 0..end {
      is_run(recipe, ticks, start, end)
        and ticks[start..end].count(tick => is_unchecked(recipe, tick)) >= recipe.settle_seconds
    }
  }
}
