// The rules that fill a bar and pass a wash. They hold however the seconds were given to stages.
import ./leaks
import ./recipe { Recipe, Stage, meets_all_three }
import ./timeline { Second, Time, Timeline }

// If a second has several readings, they all have to meet the stage.
pub fn is_good(second: Second, stage: Stage) -> Bool {
  claim result == every reading in second.readings { meets_all_three(reading, stage) }

  // Missing readings earn no time.
  claim every reading in second.readings {
    if reading.temperature is none or reading.flow is none or reading.conductivity is none {
      not result
    }
  }

  second.readings.all(reading => stage.is_met_by(reading))
}

pub spec fn good_seconds(seconds: [Second], index: Int, stage: Stage) -> Int {
  seconds.count(
    second => second.stage == index
      and every reading in second.readings { meets_all_three(reading, stage) }
  )
}

// Returns the position from which a stage's bar counts. Only a closing rinse's is ever emptied.
pub fn bar_start(recipe: Recipe, timeline: Timeline, index: Size) -> Size {
  claim result <= timeline.seconds.size
  claim if result > 0 {
    index == recipe.stages.size - 1
      and leaks.follows_spell(recipe, timeline.seconds, result)
      and not leaks.has_filled(recipe, timeline.seconds, result)
  }

  if index == recipe.stages.size - 1 { leaks.find(recipe, timeline.seconds).bar_start } else { 0 }
}

// Returns the number of seconds in the bar of the stage at `index`.
pub fn earned(recipe: Recipe, timeline: Timeline, index: Size) -> Size {
  require index < recipe.stages.size
  claim result == good_seconds(
    timeline.seconds[bar_start(recipe, timeline, index)..],
    index,
    recipe.stages[index],
  )

  counted = timeline.seconds[bar_start(recipe, timeline, index)..]
  counted.count(second => second.stage == index and is_good(second, recipe.stages[index]))
}

// The last stage's bar was a second short until this one, which earned that.
pub spec fn was_filled_at(recipe: Recipe, timeline: Timeline, at: Time) -> Bool {
  last = recipe.stages.size - 1
  stage = recipe.stages[last]
  counted = timeline.seconds[bar_start(recipe, timeline, last)..]
  any position in 0..counted.size {
    counted[position].at == at
      and good_seconds(counted[..position], last, stage) == stage.seconds - 1
      and good_seconds(counted[..position + 1], last, stage) == stage.seconds
  }
}

// Returns the second that filled the last stage's bar, if that's full.
pub fn filled_at(recipe: Recipe, timeline: Timeline) -> Time? {
  claim (result is none)
    == (earned(recipe, timeline, recipe.stages.size - 1)
      < recipe.stages[recipe.stages.size - 1].seconds)
  claim if result is some(at) { was_filled_at(recipe, timeline, at) }

  last = recipe.stages.size - 1
  stage = recipe.stages[last]
  counted = timeline.seconds[bar_start(recipe, timeline, last)..]
  var count = 0
  for position, second in counted {
    invariant count == good_seconds(counted[..position], last, stage) < stage.seconds

    if second.stage == last and is_good(second, stage) { count += 1 }
    if count == stage.seconds { return second.at }
  }

  none
}

spec fn is_in_order(seconds: [Second], index: Int) -> Bool {
  every second in seconds {
    every other in seconds {
      if second.stage == index and other.stage is some(later) and later > index {
        second.at < other.at
      }
    }
  }
}

// From one second to a later one, the stage never goes back, as far as the recipe has stages.
pub spec fn is_ascending(seconds: [Second], stage_count: Int) -> Bool {
  every later in 0..seconds.size {
    every earlier in 0..later {
      if seconds[earlier].stage is some(first) and seconds[later].stage is some(next) {
        next >= min(first, stage_count)
      }
    }
  }
}

// Returns a later stage of the recipe that ran before some second of this one, if there is one.
pub fn overtaken_by(timeline: Timeline, index: Size) -> Size? {
  claim (result is none) == is_in_order(timeline.seconds, index)

  last = try timeline.seconds.find_last_where(second => second.stage == index)
  before = timeline.seconds[..last]
  before.first_where(second => second.stage is some(later) and later > index)?.stage
}

pub fn passes(recipe: Recipe, timeline: Timeline) -> Bool {
  claim result == every index, stage in recipe.stages {
    earned(recipe, timeline, index) >= stage.seconds and is_in_order(timeline.seconds, index)
  }

  claim every index, stage in recipe.stages {
    if result {
      good_seconds(timeline.seconds, index, stage) >= stage.seconds
    }
  }

  // A wash never passes if a second of one stage follows a second of a later one.
  claim if result { is_ascending(timeline.seconds, recipe.stages.size) }

  // A skipped stage never passes.
  claim every index in 0..recipe.stages.size {
    if timeline.seconds.all(second => second.stage != index) { not result }
  }

  // No mistake in recognizing stages can pass a line that never got what a stage needs.
  claim every stage in recipe.stages {
    if timeline.seconds.count(second => meets_all_three(second.readings[0], stage))
        < stage.seconds {
      not result
    }
  }

  for index, stage in recipe.stages {
    if earned(recipe, timeline, index) < stage.seconds { return false }
    if overtaken_by(timeline, index) is not none { return false }
  }

  true
}
