// Why a wash that follows its recipe passes: the tracker keeps in step with the model's course.
part of tracker

spec fn is_recognized(course: Course, recipe: Recipe) -> Bool {
  course.stage < 0 or course.earned >= time_to_settle(recipe, course.stage)
}

// The stage that the recognizer should have got to, or -1.
spec fn current_of(course: Course, recipe: Recipe) -> Int {
  if is_recognized(course, recipe) { course.stage } else { course.stage - 1 }
}

spec fn course_after(recipe: Recipe, seconds: [Second], position: Int) -> Course {
  course_of(recipe, seconds, position + 1) else Course {}
}

spec fn Standing.counts_match(self, recipe: Recipe, course: Course) -> Bool {
  is_known = is_recognized(course, recipe)
  -1 <= course.stage < recipe.stages.size
    and @progress.size == recipe.stages.size
    and (if @recognizer.current is some(stage) { Int(stage) } else { -1 })
      == current_of(course, recipe)
    and @recognizer.has_drained == (if is_known { course.has_drained } else { course.is_apart })
    and (@recognizer.has_drained or @recognizer.is_dosed)
    and (course.stage >= 0 or course.has_drained)
    and (not course.has_drained or course.is_full(recipe))
    and (course.stage != 0 or course.is_apart)
    and every index, stage in recipe.stages {
      if index < course.stage {
        @progress[index] >= stage.seconds
      } else if index > course.stage {
        @progress[index] == 0 and @recognizer.votes_for(index) == 0
      } else {
        is_known or @recognizer.votes_for(index) == course.earned
      }
    }
}

// Each second that it has seen is still, or meets the stage that it has or is waiting for.
spec fn Standing.stages_match(self, recipe: Recipe, seconds: [Second], course: Course) -> Bool {
  @seen <= seconds.size
    and is_ascending(seconds, recipe.stages.size)
    and every position, second in seconds {
      if second.stage is some(stage) {
        position < @decided
          and stage <= current_of(course, recipe)
          and meets(recipe, second.readings, stage)
          and (position < @seen - 1 or stage == course.stage)
      } else if position < @seen {
        is_still(recipe, second.readings)
          or (position >= @decided and meets(recipe, second.readings, course.stage))
      }
    }
}

spec fn meeting(recipe: Recipe, seconds: [Second], start: Int, end: Int, stage: Int) -> Int {
  claim result >= 0
  decreases max(end, 0)

  if end <= max(start, 0) or end > seconds.size { return 0 }
  meeting(recipe, seconds, start, end - 1, stage)
    + if meets(recipe, seconds[end - 1].readings, stage) { 1 } else { 0 }
}

// Every second that it counts is in a bar.
spec fn is_backed(progress: [Int], recipe: Recipe, seconds: [Second]) -> Bool {
  progress.size == recipe.stages.size and every index, stage in recipe.stages {
    progress[index] <= good_seconds(seconds, index, stage)
  }
}

spec fn Standing.nearly_matches(self, recipe: Recipe, seconds: [Second], course: Course) -> Bool {
  @counts_match(recipe, course)
    and @stages_match(recipe, seconds, course)
    and is_backed(@progress, recipe, seconds)
    and (course.stage < 0
      or @progress[course.stage] + meeting(recipe, seconds, @decided, @seen, course.stage)
        >= course.earned)
}

spec fn Standing.matches(self, recipe: Recipe, seconds: [Second], course: Course) -> Bool {
  @nearly_matches(recipe, seconds, course)
    and (not is_recognized(course, recipe) or @decided == @seen)
}

// If the seconds up to this one follow the recipe, and it isn't a drain, it has kept in step.
spec fn Standing.keeps_course(
  self,
  earlier: Standing,
  recipe: Recipe,
  seconds: [Second],
  before: [Second],
) -> Bool {
  opaque

  if earlier.is_on_course(recipe, before) {
    course_of(recipe, before, earlier.seen + 1) is some(next) and @matches(recipe, seconds, next)
  }
}

spec fn Standing.is_on_course(self, recipe: Recipe, seconds: [Second]) -> Bool {
  opaque

  recipe.has_no_look_alikes()
    and course_of(recipe, seconds, @seen) is some(course)
    and course_of(recipe, seconds, @seen + 1) is some(next)
    and not next.has_drained
    and @matches(recipe, seconds, course)
}

spec fn is_unassigned(seconds: [Second], start: Int) -> Bool {
  every position, second in seconds { position < start or second.stage is none }
}

// What a second's rows say about the one that speaks for it.
proof fn told(recipe: Recipe, rows: [Reading], reading: Reading) {
  require any row in rows { identical(row, reading) }
  claim if is_still(recipe, rows) { recipe.shows_stillness(reading) }
  claim every index, stage in recipe.stages {
    if meets(recipe, rows, index) {
      meets_all_three(reading, stage)
        and not recipe.shows_stillness(reading)
        and not is_still(recipe, rows)
    }
  }
}

// `now` is `earlier` with its undecided seconds given to this stage.
spec fn Standing.has_decided(
  self,
  earlier: Standing,
  recipe: Recipe,
  seconds: [Second],
  before: [Second],
  stage: Size,
) -> Bool {
  identical(self, Standing { ..earlier, decided: earlier.seen, progress: @progress })
    and has_same_rows(seconds, before)
    and (every position, second in before {
      is_taken =
        earlier.decided <= position < @seen and not recipe.shows_stillness(telling(recipe, second))
      seconds[position].stage == if is_taken { stage } else { second.stage }
    })
}

spec fn has_counted_for(progress: [Int], earlier: [Int], stage: Size, at_least: Int) -> Bool {
  progress.size == earlier.size and every index, count in earlier {
    if index == stage { progress[index] >= count + at_least } else { progress[index] == count }
  }
}

proof fn decision_keeps_course(
  now: Standing,
  earlier: Standing,
  recipe: Recipe,
  seconds: [Second],
  before: [Second],
  course: Course,
) {
  spec stage = max(course.stage, 0)

  require earlier.nearly_matches(recipe, before, course),
    is_recognized(course, recipe),
    0 <= course.stage < recipe.stages.size
  require now.has_decided(earlier, recipe, seconds, before, stage)
  require has_counted_for(
    now.progress,
    earlier.progress,
    stage,
    meeting(recipe, before, earlier.decided, earlier.seen, stage),
  )
  require is_backed(now.progress, recipe, seconds)

  claim now.matches(recipe, seconds, course)

  prove every second in before {
    (not is_still(recipe, second.readings) or recipe.shows_stillness(telling(recipe, second)))
      and (not meets(recipe, second.readings, stage)
        or not recipe.shows_stillness(telling(recipe, second)))
  }
}

proof fn vote_keeps_course(
  now: Standing,
  earlier: Standing,
  recipe: Recipe,
  seconds: [Second],
  reading: Reading,
  vote: Vote,
) {
  spec course = course_after(recipe, seconds, earlier.seen - 1)
  spec next = course_after(recipe, seconds, earlier.seen)

  require earlier.is_on_course(recipe, seconds)
  require earlier.seen < seconds.size,
    any row in seconds[earlier.seen].readings { identical(row, reading) }
  require not recipe.shows_stillness(reading)
  require now.recognizer.has_voted(
    earlier.recognizer,
    recipe,
    reading,
    earlier.is_full(recipe),
    vote,
  )
  require now.seen == earlier.seen + 1,
    now.decided == earlier.decided,
    now.progress == earlier.progress

  claim now.nearly_matches(recipe, seconds, next) and vote.stage == next.stage
  claim (now.recognizer.current == vote.stage) == is_recognized(next, recipe)
  claim recipe.stages[vote.stage].is_met_by(reading)

  rows = seconds[earlier.seen].readings
  prove earlier.matches(recipe, seconds, course)
    and course.then(recipe, seconds[earlier.seen].at, rows) == next
  told(recipe, rows, reading)
  prove meets(recipe, rows, next.stage) and is_like(reading, recipe.stages[next.stage])

  if next.stage != course.stage or not is_recognized(course, recipe) {
    prove earlier.recognizer.next() == next.stage
    prove earlier.recognizer.moves_on(recipe.stages, reading, earlier.is_full(recipe))
  }
}

// No stage from the course's on had earned anything when the run began.
spec fn Standing.is_before(self, recipe: Recipe, course: Course) -> Bool {
  @progress.size == recipe.stages.size
    and every index, count in @progress { index < course.stage or count == 0 }
}

spec fn Tracker.matches(self, recipe: Recipe, seconds: [Second], course: Course, end: Int) -> Bool {
  is_in_step = if @run is some(run) {
    not course.has_drained and @now.seen == end and run.start.is_before(recipe, course)
  } else {
    course.has_drained and @now.seen <= end and is_all_still(recipe, seconds, @now.seen, end)
  }

  is_timed = if @still_from is some(from) {
    from < end <= seconds.size and course.still_since is some(since) and since == seconds[from].at
  } else {
    course.still_since is none
  }

  is_in_step and is_timed and @now.matches(recipe, seconds, course)
}

// If the seconds below `end` follow the recipe, it has recognized them as the model does.
spec fn Tracker.is_in_step(self, recipe: Recipe, seconds: [Second], end: Int) -> Bool {
  opaque

  if recipe.has_no_look_alikes() and course_of(recipe, seconds, end) is some(course) {
    @matches(recipe, seconds, course, end)
  }
}

// Every second follows the recipe, and it's in step up to the last.
spec fn Tracker.is_on_course(self, recipe: Recipe, seconds: [Second]) -> Bool {
  recipe.has_no_look_alikes()
    and course_of(recipe, seconds, seconds.size) is not none
    and @is_in_step(recipe, seconds, seconds.size - 1)
}

proof fn last_second_is_on_course(
  tracker: Tracker,
  recipe: Recipe,
  seconds: [Second],
  reading: Reading,
) {
  spec last = seconds.size - 1
  spec course = course_after(recipe, seconds, last - 1)

  require last >= 0, tracker.is_on_course(recipe, seconds)
  require any row in seconds[last].readings { identical(row, reading) }

  claim tracker.matches(recipe, seconds, course, last)
  claim identical(
    course.then(recipe, seconds[last].at, seconds[last].readings),
    some(course_after(recipe, seconds, last)),
  )
  claim recipe.shows_stillness(reading) == is_still(recipe, seconds[last].readings)
  claim reading.flow is not none
}

// The model ignores stages, and any seconds after those that it's asked about.
proof fn same_course(recipe: Recipe, seconds: [Second], before: [Second], end: Int) {
  require end <= seconds.size, end <= before.size
  require every position in 0..end {
    seconds[position].at == before[position].at
      and identical(seconds[position].readings, before[position].readings)
  }

  claim identical(course_of(recipe, seconds, end), course_of(recipe, before, end))
  decreases max(end, 0)

  if end > 0 { same_course(recipe, seconds, before, end - 1) }
}

proof fn same_meeting(
  recipe: Recipe,
  seconds: [Second],
  before: [Second],
  start: Int,
  end: Int,
  stage: Int,
) {
  require end <= seconds.size, end <= before.size
  require every position in 0..end {
    if meets(recipe, before[position].readings, stage) {
      meets(recipe, seconds[position].readings, stage)
    }
  }

  claim meeting(recipe, seconds, start, end, stage) >= meeting(recipe, before, start, end, stage)
  decreases max(end, 0)

  if end > 0 { same_meeting(recipe, seconds, before, start, end - 1, stage) }
}

proof fn in_step_before_second(
  tracker: Tracker,
  recipe: Recipe,
  seconds: [Second],
  before: [Second],
) {
  require seconds.size == before.size + 1, seconds[before.size].stage is none
  require identical(seconds, before + [seconds[before.size]])
  claim if tracker.is_in_step(recipe, before, before.size) {
    tracker.is_in_step(recipe, seconds, before.size)
  }

  same_course(recipe, seconds, before, before.size)
  if tracker.is_in_step(recipe, before, before.size)
      and recipe.has_no_look_alikes()
      and course_of(recipe, before, before.size) is some(course) {
    prove is_backed(tracker.now.progress, recipe, seconds)
  }
}

// One more row that keeps to the recipe changes neither the model nor the tracker.
proof fn in_step_after_row(
  tracker: Tracker,
  recipe: Recipe,
  seconds: [Second],
  before: [Second],
  reading: Reading,
) {
  require seconds.size == before.size, seconds.size > 0

  spec last = seconds.size - 1

  require identical(seconds, before.with_item_at(last, seconds[last]))
  require seconds[last].at == before[last].at, seconds[last].stage == before[last].stage
  require identical(seconds[last].readings, before[last].readings + [reading])
  require tracker.is_in_step(recipe, before, before.size)

  claim tracker.is_in_step(recipe, seconds, seconds.size)
  claim if recipe.has_no_look_alikes() and course_of(recipe, seconds, seconds.size) is not none {
    is_uniform(recipe, seconds[last])
  }

  same_course(recipe, seconds, before, last)
  if recipe.has_no_look_alikes() and course_of(recipe, seconds, seconds.size) is some(course) {
    (rows, fewer) = (seconds[last].readings, before[last].readings)
    told(recipe, rows, fewer[0])
    told(recipe, fewer, fewer[0])
    prove if is_still(recipe, rows) { is_still(recipe, fewer) }
    prove every index in -2..=recipe.stages.size {
      (not meets(recipe, rows, index) or meets(recipe, fewer, index))
        and (not is_unlike(recipe, rows, index) or is_unlike(recipe, fewer, index))
    }

    prove is_still(recipe, rows) or meets(recipe, rows, course.stage)
    prove identical(course_of(recipe, before, before.size), some(course))
    prove tracker.matches(recipe, before, course, before.size)
    same_meeting(recipe, seconds, before, tracker.now.decided, tracker.now.seen, course.stage)
    prove is_backed(tracker.now.progress, recipe, seconds)
    prove tracker.now.stages_match(recipe, seconds, course)
  }
}

// Its rows are all still, or all meet one stage, which is the second's if it has one.
spec fn is_uniform(recipe: Recipe, second: Second) -> Bool {
  if second.stage is some(stage) {
    meets(recipe, second.readings, stage)
  } else {
    is_still(recipe, second.readings)
      or any index in 0..recipe.stages.size { meets(recipe, second.readings, index) }
  }
}
