// Why no stretch of a wash goes unrecognized: each of its seconds is a vote for that wash, and only
// a vote for another stage or a drain could start its count again.
part of tracker

// Each second in `start..end` holds this wash, and none below `decided` has been given to it.
spec fn is_missed(
  recipe: Recipe,
  seconds: [Second],
  decided: Int,
  start: Int,
  end: Int,
  wash: Int,
) -> Bool {
  0 <= start and end <= seconds.size and every position in start..end {
    holds_wash(recipe, seconds[position].readings, wash)
      and not (position < decided and seconds[position].stage == wash)
  }
}

spec fn Standing.has_caught(self, recipe: Recipe, seconds: [Second]) -> Bool {
  @seen <= seconds.size and every wash in 0..recipe.stages.size {
    every start in 0..=@seen - time_to_settle(recipe, wash) {
      not is_missed(recipe, seconds, @decided, start, start + time_to_settle(recipe, wash), wash)
    }
  }
}

spec fn Standing.has_counted(self, recipe: Recipe, seconds: [Second]) -> Bool {
  every wash in 0..recipe.stages.size {
    every start in 0..=@seen {
      if is_missed(recipe, seconds, @decided, start, @seen, wash) {
        @recognizer.votes_for(wash) >= @seen - start
      }
    }
  }
}

spec fn Standing.is_sound(self, recipe: Recipe, seconds: [Second]) -> Bool {
  opaque

  @has_caught(recipe, seconds) and @has_counted(recipe, seconds)
}

// No second in `start..end` holds a wash.
spec fn is_clear(recipe: Recipe, seconds: [Second], start: Int, end: Int) -> Bool {
  0 <= start and end <= seconds.size and every position in start..end {
    every wash in 0..recipe.stages.size { not holds_wash(recipe, seconds[position].readings, wash) }
  }
}

// The rows are the same, and so are the stages below `decided`.
spec fn keeps_stages(seconds: [Second], before: [Second], decided: Int) -> Bool {
  has_same_rows(seconds, before) and every position, second in seconds {
    if position < decided { second.stage == before[position].stage }
  }
}

// A standing only depends on the seconds that it has seen, and the stages that it has decided.
spec fn Standing.is_unaffected(self, recipe: Recipe, seconds: [Second], before: [Second]) -> Bool {
  @seen <= seconds.size and @seen <= before.size and every position in 0..@seen {
    (position >= @decided or seconds[position].stage == before[position].stage)
      and every wash in 0..recipe.stages.size {
        if holds_wash(recipe, seconds[position].readings, wash) {
          holds_wash(recipe, before[position].readings, wash)
        }
      }
  }
}

proof fn stays_sound(standing: Standing, recipe: Recipe, seconds: [Second], before: [Second]) {
  claim if standing.is_sound(recipe, before) and standing.is_unaffected(recipe, seconds, before) {
    standing.is_sound(recipe, seconds)
  }
}

// The second after those that `earlier` had seen was given to any wash that it holds, or else was
// counted for it.
spec fn Standing.is_step_from(self, earlier: Standing, recipe: Recipe, seconds: [Second]) -> Bool {
  @seen == earlier.seen + 1 and @seen <= seconds.size and every wash in 0..recipe.stages.size {
    if holds_wash(recipe, seconds[earlier.seen].readings, wash) {
      @has_taken_for(earlier, recipe, seconds, wash)
    }
  }
}

spec fn Standing.has_taken_for(
  self,
  earlier: Standing,
  recipe: Recipe,
  seconds: [Second],
  wash: Size,
) -> Bool {
  (@decided == @seen and earlier.seen < seconds.size and seconds[earlier.seen].stage == wash)
    or earlier.recognizer.votes_for(wash) + 1
      == @recognizer.votes_for(wash)
      < time_to_settle(recipe, wash)
}

proof fn step_is_sound(
  now: Standing,
  earlier: Standing,
  recipe: Recipe,
  seconds: [Second],
  before: [Second],
) {
  require keeps_stages(seconds, before, earlier.decided), now.decided >= earlier.decided
  require now.is_step_from(earlier, recipe, seconds)
  claim if earlier.is_sound(recipe, before) { now.is_sound(recipe, seconds) }

  if earlier.is_sound(recipe, before) { stays_sound(earlier, recipe, seconds, before) }
}

// Seconds that hold no wash can be skipped, and the votes can be dropped after one.
proof fn skip_is_sound(
  now: Standing,
  earlier: Standing,
  recipe: Recipe,
  seconds: [Second],
  before: [Second],
) {
  require keeps_stages(seconds, before, earlier.decided)
  claim if earlier.is_sound(recipe, before)
      and now.decided >= earlier.decided
      and now.seen >= earlier.seen
      and is_clear(recipe, seconds, earlier.seen, now.seen)
      and (identical(now.recognizer, earlier.recognizer)
        or is_clear(recipe, seconds, max(now.seen - 1, 0), now.seen)) {
    now.is_sound(recipe, seconds)
  }

  stays_sound(earlier, recipe, seconds, before)
}

// What holds whatever the last second's rows are, since the tracker can go back to before them.
spec fn Tracker.can_go_back(self, recipe: Recipe, seconds: [Second]) -> Bool {
  last = max(seconds.size - 1, 0)
  is_rooted = if @run is some(run) {
    run.start.is_sound(recipe, seconds)
      and run.checkpoint.is_sound(recipe, seconds)
      and run.start.seen <= run.checkpoint.seen <= last
      and run.start.decided <= run.checkpoint.decided <= @now.decided
  } else {
    @now.is_sound(recipe, seconds)
      and @now.decided == @now.seen <= last
      and is_clear(recipe, seconds, @now.seen, last)
  }

  is_rooted
    and if @still_from is some(from) {
      from < seconds.size and is_clear(recipe, seconds, from, last)
    }
}

// It has taken in the seconds below `end`.
spec fn Tracker.has_reached(self, recipe: Recipe, seconds: [Second], end: Int) -> Bool {
  @can_go_back(recipe, seconds)
    and if @run is not none { @now.seen == end and @now.is_sound(recipe, seconds) }
}

spec fn Tracker.has_followed(self, recipe: Recipe, seconds: [Second]) -> Bool {
  @has_reached(recipe, seconds, seconds.size)
    and if seconds.size > 0 and (@run is none or @still_from is not none) {
      is_clear(recipe, seconds, seconds.size - 1, seconds.size)
    }
}

proof fn survives_new_second(
  tracker: Tracker,
  recipe: Recipe,
  seconds: [Second],
  before: [Second],
) {
  require seconds.size == before.size + 1
  require every position, second in before { identical(seconds[position], second) }
  claim if tracker.has_followed(recipe, before) {
    tracker.has_reached(recipe, seconds, before.size)
  }

  stays_sound(tracker.now, recipe, seconds, before)
}

proof fn gives_every_stretch(tracker: Tracker, recipe: Recipe, seconds: [Second]) {
  claim if tracker.has_followed(recipe, seconds) { misses_no_stretch(recipe, seconds) }
}
