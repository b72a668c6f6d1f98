// Brings together the other parts' three arguments, for each thing that a row can do.
part of tracker

pub spec fn Tracker.is_caught_up(self, recipe: Recipe, seconds: [Second]) -> Bool {
  (recipe.drain_seconds == 1 or @has_followed(recipe, seconds))
    and @is_in_step(recipe, seconds, seconds.size)
    and @is_watching(recipe, seconds, seconds.size)
}

// Looking at one more second leaves the run's earlier standings as good as they were.
proof fn step_keeps_run(
  now: Standing,
  earlier: Standing,
  run: Run,
  recipe: Recipe,
  seconds: [Second],
  before: [Second],
) {
  require keeps_stages(seconds, before, earlier.decided), now.is_step_from(earlier, recipe, seconds)
  require now.is_labeled_from(earlier, seconds, before)
  claim if earlier.is_sound(recipe, before) { now.is_sound(recipe, seconds) }
  claim if earlier.is_tidy(before) { now.is_tidy(seconds) }
  claim run.start.outlasts(earlier, recipe, seconds, before)
  claim run.checkpoint.outlasts(earlier, recipe, seconds, before)

  step_is_sound(now, earlier, recipe, seconds, before)
  stays_tidy(now, earlier, seconds, before)
  stays_sound(run.start, recipe, seconds, before)
}

spec fn Standing.outlasts(
  self,
  later: Standing,
  recipe: Recipe,
  seconds: [Second],
  before: [Second],
) -> Bool {
  if @decided <= later.decided <= seconds.size {
    (not @is_sound(recipe, before) or @is_sound(recipe, seconds))
      and (not @is_linked(before) or @is_linked(seconds))
  }
}

pub proof fn survives_record(
  tracker: Tracker,
  recipe: Recipe,
  timeline: Timeline,
  earlier: Timeline,
  at: Time,
  reading: Reading,
) {
  spec seconds = timeline.seconds
  spec before = earlier.seconds
  spec last = seconds.size - 1
  spec is_new = seconds.size > before.size

  require tracker.is_caught_up(recipe, before), adds_row(before, seconds, at, reading)
  require if is_new {
    seconds[last].stage is none and identical(seconds, before + [seconds[last]])
  } else {
    seconds[last].stage == before[last].stage
      and identical(seconds, before.with_item_at(last, seconds[last]))
  }

  claim tracker.is_in_step(recipe, seconds, before.size)
    and tracker.is_watching(recipe, seconds, before.size)
  claim if recipe.drain_seconds > 1 {
    if is_new {
      tracker.has_reached(recipe, seconds, last)
    } else {
      tracker.can_go_back(recipe, seconds)
        and (tracker.has_followed(recipe, seconds) or needs_revision(recipe, seconds[last]))
    }
  }

  claim if not is_new
      and recipe.has_no_look_alikes()
      and course_of(recipe, seconds, seconds.size) is not none {
    is_uniform(recipe, seconds[last])
  }

  watches_after_record(tracker, recipe, seconds, before, at, reading)
  if is_new {
    survives_new_second(tracker, recipe, seconds, before)
    in_step_before_second(tracker, recipe, seconds, before)
  } else {
    in_step_after_row(tracker, recipe, seconds, before, reading)
  }
}

// A second that had to be revised is no part of a faultless wash, a drain or a steady stray.
pub proof fn survives_revision(
  now: Tracker,
  earlier: Tracker,
  recipe: Recipe,
  timeline: Timeline,
  before: Timeline,
) {
  spec count = before.seconds.size

  require count > 0, not is_plain(recipe, before.seconds[count - 1].readings)
  require not recipe.has_no_look_alikes() or course_of(recipe, before.seconds, count) is none
  require earlier.is_watching(recipe, before.seconds, count),
    now.keeps_past(earlier, timeline.seconds, before.seconds)

  claim now.is_in_step(recipe, timeline.seconds, count)
    and now.is_watching(recipe, timeline.seconds, count)

  keeps_watching(now, earlier, recipe, timeline.seconds, before.seconds, count)
}

pub proof fn recognizes_all(tracker: Tracker, recipe: Recipe, seconds: [Second]) {
  require tracker.is_caught_up(recipe, seconds)
  claim if recipe.has_no_look_alikes() and follows_recipe(recipe, seconds) {
    is_faultless(recipe, seconds)
  }

  claim if recipe.drain_seconds > 1 { misses_no_stretch(recipe, seconds) }
  claim if recipe.has_no_look_alikes() { misses_no_run(recipe, seconds) }

  gives_every_stretch(tracker, recipe, seconds)
}
