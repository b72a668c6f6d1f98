// Why a misdosed run of its own is recognized: the tracker's run is that run, nothing in it earns
// time, and so its second look gives it the right dose.
part of tracker

spec fn earns_nothing(recipe: Recipe, seconds: [Second], start: Int, end: Int) -> Bool {
  0 <= start and end <= seconds.size and every position in start..end {
    every index in 0..recipe.stages.size { not meets(recipe, seconds[position].readings, index) }
  }
}

// Any second that has been given a stage has the current one, and a new current one has a second.
spec fn Standing.is_labeled_from(
  self,
  earlier: Standing,
  seconds: [Second],
  before: [Second],
) -> Bool {
  seconds.size == before.size
    and earlier.decided <= @decided
    and @seen <= seconds.size
    and (every position, second in seconds {
      second.stage == before[position].stage
        or (earlier.decided <= position < @decided and second.stage == @recognizer.current)
    })
    and (@recognizer.current == earlier.recognizer.current
      or (@recognizer.current is not none
        and earlier.seen < @decided
        and seconds[earlier.seen].stage == @recognizer.current))
}

// The recognizer's current stage is the last one in the timeline that it has decided.
spec fn Standing.is_linked(self, seconds: [Second]) -> Bool {
  @recognizer.next() - 1 == stage_before(seconds, @decided)
}

spec fn Standing.is_tidy(self, seconds: [Second]) -> Bool {
  @seen <= seconds.size and @is_linked(seconds) and is_unassigned(seconds, @decided)
}

proof fn same_stage_before(seconds: [Second], before: [Second], end: Int) {
  claim if end <= min(seconds.size, before.size)
      and every position in 0..end { seconds[position].stage == before[position].stage } {
    stage_before(seconds, end) == stage_before(before, end)
  }

  decreases max(end, 0)

  if end > 0 { same_stage_before(seconds, before, end - 1) }
}

proof fn stays_tidy(now: Standing, earlier: Standing, seconds: [Second], before: [Second]) {
  claim if earlier.is_tidy(before) and now.is_labeled_from(earlier, seconds, before) {
    now.is_tidy(seconds)
  }

  if earlier.is_tidy(before) and now.is_labeled_from(earlier, seconds, before) {
    same_stage_before(seconds, before, earlier.decided)
  }
}

// `start..end` is a misdosed wash that isn't due, for long enough, and then perhaps stillness.
spec fn is_stray(
  recipe: Recipe,
  seconds: [Second],
  start: Int,
  end: Int,
  wash: Int,
  latest: Int,
) -> Bool {
  0 <= start
    and start + time_to_settle(recipe, wash) <= end <= seconds.size
    and every position in start..end {
      rows = seconds[position].readings
      (is_still(recipe, rows) and position >= start + time_to_settle(recipe, wash))
        or (is_misdosed(recipe, rows, wash)
          and every row in rows { not could_be_due(recipe, row, latest) })
    }
}

spec fn is_given(seconds: [Second], start: Int, end: Int, wash: Int) -> Bool {
  0 <= start
    and end <= seconds.size
    and any position in start..end { seconds[position].stage == wash }
}

// If the run in `start..end` was a stray, one of its first seconds has been given to its wash.
spec fn has_found_stray(
  recipe: Recipe,
  seconds: [Second],
  before: [Second],
  start: Int,
  end: Int,
) -> Bool {
  every wash in 0..recipe.stages.size {
    if recipe.has_no_look_alikes()
        and is_stray(recipe, before, start, end, wash, stage_before(before, start)) {
      is_given(seconds, start, start + time_to_settle(recipe, wash), wash)
    }
  }
}

// No second below this will be looked at again.
spec fn Tracker.frozen(self) -> Int {
  if @run is some(run) { run.start.decided } else { @now.decided }
}

spec fn Tracker.has_earned_nothing(self) -> Bool {
  if @run is some(run) { identical(@now.progress, run.start.progress) }
}

spec fn Tracker.is_anchored(self, seconds: [Second], end: Int) -> Bool {
  @now.is_tidy(seconds)
    and if @run is some(run) {
      run.start.is_linked(seconds)
        and run.checkpoint.is_linked(seconds)
        and run.start.seen == run.start.decided <= run.checkpoint.decided <= @now.decided
        and run.checkpoint.seen < seconds.size
        and @now.seen == end
    } else {
      @now.decided == @now.seen <= max(seconds.size - 1, 0)
    }
}

spec fn Tracker.keeps_past(self, earlier: Tracker, seconds: [Second], before: [Second]) -> Bool {
  @is_anchored(seconds, seconds.size)
    and keeps_stages(seconds, before, earlier.frozen())
    and @frozen() >= earlier.frozen()
}

// What taking in the last second does to the run.
spec fn Tracker.is_noted_from(
  self,
  earlier: Tracker,
  recipe: Recipe,
  seconds: [Second],
  before: [Second],
) -> Bool {
  last = before.last() else return false
  position = before.size - 1
  is_stopped = recipe.shows_stillness(telling(recipe, last))
  from = earlier.still_from else position
  drains = is_stopped
    and before.get(from) is some(first)
    and last.at - first.at + 1 >= recipe.drain_seconds
  is_moved_on = if @run is some(run) {
    run.start.seen == (if earlier.run is none { position } else { earlier.frozen() })
      and (@has_earned_nothing()
        or not earlier.has_earned_nothing()
        or not earns_nothing(recipe, before, run.start.seen, before.size))
  } else if earlier.run is not none {
    @frozen() == position
      and (not earlier.has_earned_nothing()
        or has_found_stray(recipe, seconds, before, earlier.frozen(), position))
  } else {
    true
  }

  (@run is none) == (drains or (is_stopped and earlier.run is none))
    and (not is_stopped or (@still_from == from and from < before.size))
    and is_moved_on
}

// The seconds below `end` have the times and rows that they had, and may have gained rows.
spec fn has_grown(seconds: [Second], before: [Second], end: Int) -> Bool {
  0 <= end <= min(seconds.size, before.size) and every position in 0..end {
    seconds[position].at == before[position].at
      and before[position].readings.size <= seconds[position].readings.size
      and every index, row in before[position].readings {
        identical(row, seconds[position].readings[index])
      }
  }
}

spec fn is_own_run(recipe: Recipe, seconds: [Second], start: Int, end: Int, wash: Int) -> Bool {
  is_all_misdosed(recipe, seconds, start, end, wash) and is_after_drain(recipe, seconds, start)
}

// More rows can only stop a second from being all still or all misdosed.
proof fn was_so_before(recipe: Recipe, seconds: [Second], before: [Second], count: Int) {
  require has_grown(seconds, before, count)
  claim every end in 0..=count {
    every start in 0..=end {
      (not is_all_still(recipe, seconds, start, end) or is_all_still(recipe, before, start, end))
        and (not is_drain(recipe, seconds, start, end) or is_drain(recipe, before, start, end))
    }
  }

  claim every end in 0..=count {
    not is_after_drain(recipe, seconds, end) or is_after_drain(recipe, before, end)
  }

  claim every position in 0..count {
    every wash in 0..recipe.stages.size {
      not is_misdosed(recipe, seconds[position].readings, wash)
        or is_misdosed(recipe, before[position].readings, wash)
    }
  }
}

spec fn Tracker.is_done_with(
  self,
  recipe: Recipe,
  seconds: [Second],
  start: Int,
  end: Int,
  wash: Int,
) -> Bool {
  end <= @frozen()
    and (end - start < time_to_settle(recipe, wash)
      or is_accounted_for(recipe, seconds, start, end, wash))
}

proof fn stays_done(
  now: Tracker,
  earlier: Tracker,
  recipe: Recipe,
  seconds: [Second],
  before: [Second],
  start: Int,
  end: Int,
  wash: Int,
) {
  require 0 <= start <= end, has_grown(seconds, before, end), now.frozen() >= earlier.frozen()
  require every position in 0..min(end, earlier.frozen()) {
    seconds[position].stage == before[position].stage
  }

  claim if earlier.is_done_with(recipe, before, start, end, wash) {
    now.is_done_with(recipe, seconds, start, end, wash)
  }
}

// Once it has taken in `count` seconds, a misdosed run of its own is its open run until it drains.
spec fn Tracker.is_watching_run(
  self,
  recipe: Recipe,
  seconds: [Second],
  count: Int,
  start: Int,
  end: Int,
  wash: Int,
) -> Bool {
  opaque

  is_open = @run is not none and @frozen() == start and @has_earned_nothing()
  is_done = @is_done_with(recipe, seconds, start, end, wash)
  if recipe.has_no_look_alikes() and is_own_run(recipe, seconds, start, end, wash) {
    (is_open or (is_done and end < count) or not is_all_still(recipe, seconds, end, count))
      and (is_done or every drained in end..=count { not is_drain(recipe, seconds, end, drained) })
  }
}

spec fn Tracker.knows_drains(self, recipe: Recipe, seconds: [Second], count: Int) -> Bool {
  opaque

  (@run is none or not is_after_drain(recipe, seconds, count)) and every start in 0..count {
    if is_all_still(recipe, seconds, start, count) { @still_from is some(from) and from <= start }
  }
}

spec fn Tracker.is_watching(self, recipe: Recipe, seconds: [Second], count: Int) -> Bool {
  opaque

  @is_anchored(seconds, count)
    and @knows_drains(recipe, seconds, count)
    and every wash in 0..recipe.stages.size {
      every end in 0..=count {
        every start in 0..end { @is_watching_run(recipe, seconds, count, start, end, wash) }
      }
    }
}

// Its rows are all still, or all one misdosed wash.
spec fn is_plain(recipe: Recipe, rows: [Reading]) -> Bool {
  is_still(recipe, rows) or any wash in 0..recipe.stages.size { is_misdosed(recipe, rows, wash) }
}

proof fn plain_rows(recipe: Recipe, second: Second) {
  claim if is_still(recipe, second.readings) { recipe.shows_stillness(telling(recipe, second)) }
  claim every wash in 0..recipe.stages.size {
    if is_misdosed(recipe, second.readings, wash) {
      not recipe.shows_stillness(telling(recipe, second))
    }
  }

  claim every index in 0..recipe.stages.size {
    not (is_plain(recipe, second.readings) and meets(recipe, second.readings, index))
  }
}

// Either the tracker is as it was, or the last second has nothing to do with such runs.
proof fn keeps_watching(
  now: Tracker,
  earlier: Tracker,
  recipe: Recipe,
  seconds: [Second],
  before: [Second],
  count: Int,
) {
  require earlier.is_watching(recipe, before, count), has_grown(seconds, before, count)
  require now.is_anchored(seconds, count), now.frozen() >= earlier.frozen()
  require every position in 0..min(count, earlier.frozen()) {
    seconds[position].stage == before[position].stage
  }

  require identical(now, earlier)
    or (count > 0 and not is_plain(recipe, seconds[count - 1].readings))
  claim now.is_watching(recipe, seconds, count)

  was_so_before(recipe, seconds, before, count)
  prove every wash in 0..recipe.stages.size {
    every end in 0..=count {
      every start in 0..end {
        now.is_watching_run(recipe, seconds, count, start, end, wash)
      }
    }
  } by {
    prove earlier.is_watching_run(recipe, before, count, start, end, wash)
    stays_done(now, earlier, recipe, seconds, before, start, end, wash)
    prove if is_own_run(recipe, seconds, start, end, wash) {
      is_own_run(recipe, before, start, end, wash)
    }
  }
}

proof fn watches_after_record(
  tracker: Tracker,
  recipe: Recipe,
  seconds: [Second],
  before: [Second],
  at: Time,
  reading: Reading,
) {
  require tracker.is_watching(recipe, before, before.size), adds_row(before, seconds, at, reading)
  require every position, second in seconds { second.stage == before.get(position)?.stage }
  claim tracker.is_watching(recipe, seconds, before.size)

  keeps_watching(tracker, tracker, recipe, seconds, before, before.size)
}

proof fn notes_drain(
  now: Tracker,
  earlier: Tracker,
  recipe: Recipe,
  seconds: [Second],
  before: Timeline,
) {
  spec count = seconds.size

  require count > 0, has_same_rows(seconds, before.seconds)
  require earlier.knows_drains(recipe, before.seconds, count - 1),
    now.is_noted_from(earlier, recipe, seconds, before.seconds)

  claim now.knows_drains(recipe, seconds, count)
}

proof fn notes_run(
  now: Tracker,
  earlier: Tracker,
  recipe: Recipe,
  seconds: [Second],
  before: [Second],
  start: Int,
  end: Int,
  wash: Int,
) {
  spec count = seconds.size

  require 0 <= start < end <= count, 0 <= wash < recipe.stages.size
  require earlier.is_anchored(before, count - 1),
    now.keeps_past(earlier, seconds, before),
    now.is_noted_from(earlier, recipe, seconds, before)
  require earlier.knows_drains(recipe, before, count - 1), now.knows_drains(recipe, seconds, count)
  require start == count - 1
    or earlier.is_watching_run(recipe, before, count - 1, start, min(end, count - 1), wash)

  claim now.is_watching_run(recipe, seconds, count, start, end, wash)

  if recipe.has_no_look_alikes() and is_own_run(recipe, seconds, start, end, wash) {
    was_so_before(recipe, seconds, before, count)
    was_so_before(recipe, before, seconds, count)
    prove is_own_run(recipe, before, start, end, wash)
    plain_rows(recipe, before[count - 1])
    was_open =
      earlier.run is not none and earlier.frozen() == start and earlier.has_earned_nothing()
    if is_all_still(recipe, before, end, count) {
      prove every position in start..count {
        every index in 0..recipe.stages.size { not meets(recipe, before[position].readings, index) }
      } by {
        plain_rows(recipe, before[position])
      }
    }

    if end < count {
      stays_done(now, earlier, recipe, seconds, before, start, end, wash)
      if is_all_still(recipe, before, end, count) {
        if was_open and now.run is none and end - start >= time_to_settle(recipe, wash) {
          same_stage_before(seconds, before, start)
          prove could_be_in_turn(recipe, before, start, end)
            or is_stray(recipe, before, start, count - 1, wash, stage_before(before, start))
        }
      }
    }
  }
}

pub proof fn watches_after_second(
  now: Tracker,
  earlier: Tracker,
  recipe: Recipe,
  seconds: [Second],
  before: Timeline,
) {
  spec count = seconds.size

  require count > 0, earlier.is_watching(recipe, before.seconds, count - 1)
  require now.keeps_past(earlier, seconds, before.seconds),
    now.is_noted_from(earlier, recipe, seconds, before.seconds)

  claim now.is_watching(recipe, seconds, count)

  notes_drain(now, earlier, recipe, seconds, before)
  prove every wash in 0..recipe.stages.size {
    every end in 0..=count {
      every start in 0..end {
        now.is_watching_run(recipe, seconds, count, start, end, wash)
      }
    }
  } by {
    notes_run(now, earlier, recipe, seconds, before.seconds, start, end, wash)
  }
}
