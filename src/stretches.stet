// What the readings alone say about a wash's liquid, for claims that don't trust recognition.
import ./reading { Reading }
import ./recipe { Recipe, is_like }
import ./timeline { Second }

pub spec fn is_flowing(recipe: Recipe, reading: Reading) -> Bool {
  reading.flow is some(flow) and recipe.stages.any(stage => flow >= stage.flow.min / 10.0)
}

pub spec fn is_wash(recipe: Recipe, index: Int) -> Bool {
  0 <= index < recipe.stages.size and recipe.stages[index].kind is not :rinse
}

pub spec fn is_only_like(recipe: Recipe, reading: Reading, index: Int) -> Bool {
  every other, stage in recipe.stages { is_like(reading, stage) == (other == index) }
}

// One of a second's rows has this wash flowing at its own temperature and strength, and no row
// could be another wash.
pub spec fn holds_wash(recipe: Recipe, rows: [Reading], wash: Int) -> Bool {
  opaque

  is_wash(recipe, wash)
    and rows.any(row => is_flowing(recipe, row) and is_like(row, recipe.stages[wash]))
    and every row in rows {
      every stage in recipe.stages {
        if stage.kind is not :rinse and is_like(row, stage) { is_only_like(recipe, row, wash) }
      }
    }
}

pub spec fn time_to_settle(recipe: Recipe, index: Int) -> Int {
  min(recipe.settle_seconds, recipe.stages.get(index)?.seconds else 1)
}

// From `start`, one second after another holds this wash, for long enough to be a stage.
pub spec fn is_stretch(recipe: Recipe, seconds: [Second], start: Int, wash: Int) -> Bool {
  end = start + time_to_settle(recipe, wash)
  0 <= start
    and end <= seconds.size
    and every position in start..end { holds_wash(recipe, seconds[position].readings, wash) }
}

// Some second of each stretch was given to its wash.
pub spec fn misses_no_stretch(recipe: Recipe, seconds: [Second]) -> Bool {
  every wash in 0..recipe.stages.size {
    every start in 0..seconds.size {
      if is_stretch(recipe, seconds, start, wash) {
        any position in start..start + time_to_settle(recipe, wash) {
          seconds[position].stage == wash
        }
      }
    }
  }
}

// No second ahead of a stretch is a later stage's, and none behind it is an earlier stage's.
pub spec fn has_stretches_in_turn(recipe: Recipe, seconds: [Second]) -> Bool {
  every wash in 0..recipe.stages.size {
    every start in 0..seconds.size {
      if is_stretch(recipe, seconds, start, wash) {
        every position, second in seconds {
          if second.stage is some(stage) {
            (position >= start or stage <= wash)
              and (position < start + time_to_settle(recipe, wash) or stage >= wash)
          }
        }
      }
    }
  }
}

// By the readings alone, a wash ran after one that the recipe has later.
pub spec fn has_swapped_washes(recipe: Recipe, seconds: [Second]) -> Bool {
  any later in 0..recipe.stages.size {
    any first in 0..seconds.size {
      is_stretch(recipe, seconds, first, later) and any earlier in 0..later {
        any second in first + time_to_settle(recipe, later)..seconds.size {
          is_stretch(recipe, seconds, second, earlier)
        }
      }
    }
  }
}
