// What it means for a log to follow its recipe. This is a plain model for claims, which goes by the
// rows alone.
import ./judge { good_seconds, is_ascending }
import ./leaks
import ./reading { Reading }
import ./recipe { Recipe, is_like, meets_all_three }
import ./timeline { Second, Timeline }

// How far a faultless wash has got.
pub spec data Course {
  stage: Int = -1,           // It's -1 until the first stage begins.
  earned: Int = 0,           // That stage's seconds so far.
  is_apart: Bool = true,     // A drain, or the log's start, came before that stage.
  has_drained: Bool = true,  // A drain has come after it.
  still_since: Int? = none,
}

pub spec fn is_still(recipe: Recipe, rows: [Reading]) -> Bool {
  every row in rows {
    row.flow is some(flow) and recipe.stages.all(stage => flow < stage.flow.min / 10.0)
  }
}

pub spec fn is_all_still(recipe: Recipe, seconds: [Second], start: Int, end: Int) -> Bool {
  0 <= start
    and end <= seconds.size
    and every position in start..end { is_still(recipe, seconds[position].readings) }
}

pub spec fn meets(recipe: Recipe, rows: [Reading], index: Int) -> Bool {
  0 <= index < recipe.stages.size
    and every row in rows { meets_all_three(row, recipe.stages[index]) }
}

pub spec fn is_unlike(recipe: Recipe, rows: [Reading], index: Int) -> Bool {
  if 0 <= index < recipe.stages.size {
    every row in rows { not is_like(row, recipe.stages[index]) }
  }
}

pub spec fn Course.is_full(self, recipe: Recipe) -> Bool {
  if 0 <= @stage < recipe.stages.size { @earned >= recipe.stages[@stage].seconds }
}

// Returns none if this second departs from the recipe.
pub spec fn Course.then(self, recipe: Recipe, at: Int, rows: [Reading]) -> Course? {
  // The flow may pause at any time, but only a stage that has had its time may drain.
  if is_still(recipe, rows) {
    since = @still_since else at
    drains = at - since + 1 >= recipe.drain_seconds
    if drains and not @is_full(recipe) { return none }
    return Course { ..self, has_drained: @has_drained or drains, still_since: since }
  }

  // With no drain between two stages, the second mustn't look like the first.
  if not @has_drained and meets(recipe, rows, @stage) {
    if not @is_apart and not is_unlike(recipe, rows, @stage - 1) { return none }
    return Course { ..self, earned: @earned + 1, still_since: none }
  }

  if not @is_full(recipe) or not meets(recipe, rows, @stage + 1) { return none }
  if not @has_drained and not is_unlike(recipe, rows, @stage) { return none }
  Course { stage: @stage + 1, earned: 1, is_apart: @has_drained, has_drained: false }
}

pub spec fn course_of(recipe: Recipe, seconds: [Second], count: Int) -> Course? {
  decreases max(count, 0)

  if count <= 0 { return Course {} }
  last = try seconds.get(count - 1)
  (try course_of(recipe, seconds, count - 1)).then(recipe, last.at, last.readings)
}

// Every stage has run in its turn for its full time, and nothing else has.
pub spec fn follows_recipe(recipe: Recipe, seconds: [Second]) -> Bool {
  course_of(recipe, seconds, seconds.size) is some(course)
    and course.stage == recipe.stages.size - 1
    and course.is_full(recipe)
}

// Every bar is full, the stages are in order, and all the flow met the stage that it was given to.
pub spec fn is_faultless(recipe: Recipe, seconds: [Second]) -> Bool {
  is_ascending(seconds, recipe.stages.size)
    and (every index, stage in recipe.stages {
      good_seconds(seconds, index, stage) >= stage.seconds
    })
    and every second in seconds {
      if second.stage is some(stage) {
        meets(recipe, second.readings, stage)
      } else {
        is_still(recipe, second.readings)
      }
    }
}

pub proof fn faultless_wash_passes(recipe: Recipe, timeline: Timeline) {
  claim if is_faultless(recipe, timeline.seconds) { judge.passes(recipe, timeline) }
  claim if is_faultless(recipe, timeline.seconds) {
    leaks.find(recipe, timeline.seconds).leaks.is_empty()
  }

  seconds = timeline.seconds
  last = recipe.stages.size - 1
  rinse = recipe.stages[last]
  if is_faultless(recipe, seconds) and leaks.find(recipe, seconds).leaks.first() is some(leak) {
    prove any position in 0..leak.first { seconds[position].stage == last }
    prove every position in leak.first..seconds.size {
      not leaks.is_too_strong(seconds[position], recipe, rinse)
    } by {
      prove is_still(recipe, seconds[position].readings)
        or meets(recipe, seconds[position].readings, last)
    }
  }
}
