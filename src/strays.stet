// What the readings alone say about a misdosed wash, for claims that don't trust recognition.
import ./course { is_all_still }
import ./judge { good_seconds, is_ascending }
import ./reading { Reading }
import ./recipe { Recipe, is_between, is_stronger_than_water, meets_all_three }
import ./stretches { is_flowing, is_wash, time_to_settle }
import ./timeline { Second }

// Chemical is flowing at this wash's temperature and no other wash's, but not at its strength.
pub spec fn is_misdosed_row(recipe: Recipe, row: Reading, wash: Int) -> Bool {
  is_wash(recipe, wash)
    and is_flowing(recipe, row)
    and row.conductivity is some(strength)
    and is_stronger_than_water(recipe, strength)
    and not is_between(strength, recipe.stages[wash].conductivity)
    and every index, stage in recipe.stages {
      stage.kind is :rinse or is_between(row.temperature, stage.temperature) == (index == wash)
    }
}

pub spec fn is_misdosed(recipe: Recipe, rows: [Reading], wash: Int) -> Bool {
  every row in rows { is_misdosed_row(recipe, row, wash) }
}

pub spec fn is_all_misdosed(
  recipe: Recipe,
  seconds: [Second],
  start: Int,
  end: Int,
  wash: Int,
) -> Bool {
  0 <= start < end <= seconds.size
    and every position in start..end { is_misdosed(recipe, seconds[position].readings, wash) }
}

pub spec fn is_drain(recipe: Recipe, seconds: [Second], start: Int, end: Int) -> Bool {
  is_all_still(recipe, seconds, start, end)
    and start < end
    and seconds[end - 1].at - seconds[start].at + 1 >= recipe.drain_seconds
}

// The log's start counts as a drain.
pub spec fn is_after_drain(recipe: Recipe, seconds: [Second], position: Int) -> Bool {
  is_all_still(recipe, seconds, 0, position)
    or any start in 0..position { is_drain(recipe, seconds, start, position) }
}

// `start..end` is a run of its own, of a misdosed wash, for long enough to be a stage.
pub spec fn is_misdosed_run(
  recipe: Recipe,
  seconds: [Second],
  start: Int,
  end: Int,
  wash: Int,
) -> Bool {
  is_all_misdosed(recipe, seconds, start, end, wash)
    and end - start >= time_to_settle(recipe, wash)
    and is_after_drain(recipe, seconds, start)
    and any drained in end..=seconds.size { is_drain(recipe, seconds, end, drained) }
}

// The last stage that any second below `end` was given to, or -1.
pub spec fn stage_before(seconds: [Second], end: Int) -> Int {
  claim result >= -1
  decreases max(end, 0)

  if end <= 0 { return -1 }
  if seconds.get(end - 1)?.stage is some(stage) { stage } else { stage_before(seconds, end - 1) }
}

// It has the temperature or the strength of the next stage, or of the latest if that's a wash.
pub spec fn could_be_due(recipe: Recipe, row: Reading, latest: Int) -> Bool {
  any index, stage in recipe.stages {
    (index == latest + 1 or (index == latest and stage.kind is not :rinse))
      and (is_between(row.temperature, stage.temperature)
        or is_between(row.conductivity, stage.conductivity))
  }
}

pub spec fn could_be_in_turn(recipe: Recipe, seconds: [Second], start: Int, end: Int) -> Bool {
  0 <= start and end <= seconds.size and any position in start..end {
    any row in seconds[position].readings {
      could_be_due(recipe, row, stage_before(seconds, start))
    }
  }
}

// Unless it could be a stage in its turn, some second of the run was given to this wash.
pub spec fn is_accounted_for(
  recipe: Recipe,
  seconds: [Second],
  start: Int,
  end: Int,
  wash: Int,
) -> Bool {
  could_be_in_turn(recipe, seconds, start, end)
    or (0 <= start
      and end <= seconds.size
      and any position in start..end { seconds[position].stage == wash })
}

pub spec fn misses_no_run(recipe: Recipe, seconds: [Second]) -> Bool {
  every wash in 0..recipe.stages.size {
    every end in 0..seconds.size {
      every start in 0..end {
        if is_misdosed_run(recipe, seconds, start, end, wash) {
          is_accounted_for(recipe, seconds, start, end, wash)
        }
      }
    }
  }
}

pub spec fn has_stray_run(recipe: Recipe, seconds: [Second]) -> Bool {
  any wash in 0..recipe.stages.size {
    any end in 0..seconds.size {
      any start in 0..end {
        is_misdosed_run(recipe, seconds, start, end, wash)
          and not could_be_in_turn(recipe, seconds, start, end)
      }
    }
  }
}

spec fn is_full_and_in_order(recipe: Recipe, seconds: [Second]) -> Bool {
  is_ascending(seconds, recipe.stages.size)
    and every index, stage in recipe.stages { good_seconds(seconds, index, stage) >= stage.seconds }
}

proof fn is_last_stage(seconds: [Second], end: Int, stage_count: Int) {
  require end <= seconds.size, is_ascending(seconds, stage_count)

  spec latest = stage_before(seconds, end)
  claim latest == -1
    or any position in 0..end { seconds[position].stage is some(stage) and stage == latest }
  claim every position in 0..end {
    if seconds[position].stage is some(stage) { min(stage, stage_count) <= latest }
  }

  decreases max(end, 0)

  if end > 0 { is_last_stage(seconds, end - 1, stage_count) }
}

// A stray is behind the latest stage, or else the next stage's seconds can only come after it.
pub proof fn stray_run_breaks_order(recipe: Recipe, seconds: [Second]) {
  claim not (misses_no_run(recipe, seconds)
    and has_stray_run(recipe, seconds)
    and is_full_and_in_order(recipe, seconds))

  if misses_no_run(recipe, seconds) and is_full_and_in_order(recipe, seconds) {
    prove every wash in 0..recipe.stages.size {
      every end in 0..seconds.size {
        every start in 0..end {
          if is_misdosed_run(recipe, seconds, start, end, wash) {
            could_be_in_turn(recipe, seconds, start, end)
          }
        }
      }
    } by {
      run_is_in_turn(recipe, seconds, start, end, wash)
    }
  }
}

proof fn run_is_in_turn(recipe: Recipe, seconds: [Second], start: Int, end: Int, wash: Int) {
  require is_full_and_in_order(recipe, seconds), is_all_misdosed(recipe, seconds, start, end, wash)
  require is_accounted_for(recipe, seconds, start, end, wash)
  claim could_be_in_turn(recipe, seconds, start, end)

  is_last_stage(seconds, start, recipe.stages.size)
  latest = stage_before(seconds, start)
  if wash > latest + 1 {
    next = recipe.stages[latest + 1]
    prove good_seconds(seconds, latest + 1, next) > 0
    prove any second in seconds {
      second.stage == latest + 1 and meets_all_three(second.readings[0], next)
    }
  }
}
