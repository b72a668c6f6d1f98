// Follows the timeline as it grows, and gives each second of flow to a stage.
part proofs/dosed_wash, proofs/good_wash, proofs/stray_wash, proofs/tracker

import ./course {
  Course, course_of, follows_recipe, is_all_still, is_faultless, is_still, is_unlike, meets,
}
import ./judge { good_seconds, is_ascending }
import ./reading { Reading }
import ./recipe { Recipe, is_like, meets_all_three }
import ./recognizer { Recognizer, Vote, with_right_dose }
import ./signs { telling }
import ./strays {
  could_be_due, could_be_in_turn, is_accounted_for, is_after_drain, is_all_misdosed, is_drain,
  is_misdosed, misses_no_run, stage_before,
}
import ./stretches { holds_wash, misses_no_stretch, is_only_like, time_to_settle }
import ./timeline { Second, Time, Timeline, adds_row, has_same_rows }

pub type Activity =
  | waiting  // Nothing has flowed yet.
  | recognizing(likeliest: Size)
  | running(stage: Size)
  | drained

// How far recognition has got. It's small, so a copy can be kept to go back to.
type Standing {
  recognizer: Recognizer,
  activity: Activity = :waiting,

  // The flow in `decided..seen` of the timeline goes to the next stage that's recognized.
  decided: Size = 0,
  seen: Size = 0,

  // Each stage's good seconds, by what they were taken for. This only guides the recognizer. The
  // bars and the verdict are worked out from the timeline.
  progress: List<Int>,
}
  claim @decided <= @seen

// The flow since the last drain. `checkpoint` is from before its latest second. It only moves up
// when it's used, so a log with one row a second doesn't pay for it.
type Run { start: Standing, checkpoint: Standing }

pub type Tracker { now: Standing, run: Run? = none, still_from: Size? = none }

// `repeated` has the rinses that are known to run again ahead of their wash.
pub fn Tracker.new(recipe: Recipe, take repeated: List<Size> = []) -> Tracker {
  progress = List.filled(recipe.stages.size, 0)
  Tracker { now: Standing { recognizer: Recognizer.new(repeated), progress } }
}

pub fn Tracker.activity(self) -> Activity { @now.activity }
pub fn Tracker.latest_stage(self) -> Size? { @now.recognizer.current }

// Returns how long the line has been still, by the log's own clock.
pub fn Tracker.still_seconds(self, timeline: Timeline) -> Int {
  from = @still_from else return 0
  timeline.seconds[timeline.seconds.size - 1].at - timeline.seconds[from].at + 1
}

// Takes in the timeline's last second.
pub fn Tracker.note_second(edit self, recipe: Recipe, edit timeline: Timeline) {
  claim has_same_rows(timeline.seconds, old timeline.seconds)
  claim if recipe.drain_seconds > 1
      and (old self).has_reached(recipe, old timeline.seconds, old timeline.seconds.size - 1) {
    @has_followed(recipe, timeline.seconds)
  }

  claim if (old self).is_in_step(recipe, old timeline.seconds, timeline.seconds.size - 1) {
    @is_in_step(recipe, timeline.seconds, timeline.seconds.size)
  }

  claim if (old self).is_anchored(old timeline.seconds, timeline.seconds.size - 1) {
    @keeps_past(old self, timeline.seconds, old timeline.seconds)
      and @is_noted_from(old self, recipe, timeline.seconds, old timeline.seconds)
  }

  position = timeline.seconds.size - 1
  reading = telling(recipe, timeline.seconds[position])
  spec is_good = @is_on_course(recipe, timeline.seconds)
  proof if is_good {
    last_second_is_on_course(self, recipe, timeline.seconds, reading)
  }

  if recipe.shows_stillness(reading) {
    @still_from = @still_from else position
    if @still_seconds(timeline) >= recipe.drain_seconds and @run.take() is some(run) {
      @now.end_run(recipe, edit timeline, run.start)
    }
  } else {
    if reading.flow is not none { @still_from = none }
    if @run is none {
      @now = Standing { ..@now, decided: position, seen: position }
      proof skip_is_sound(@now, old @now, recipe, timeline.seconds, timeline.seconds)
      proof stays_tidy(@now, old @now, timeline.seconds, timeline.seconds)
      @run = Run { start: @now, checkpoint: @now }
    }
  }

  if @run is some(run) {
    spec (earlier, before) = (@now, timeline.seconds)
    prove if is_good {
      identical(before, old timeline.seconds) and @now.is_on_course(recipe, before)
    }

    @now.advance(recipe, edit timeline, none)
    proof step_keeps_run(@now, earlier, run, recipe, timeline.seconds, before)
  }

  prove if is_good {
    @now.matches(recipe, timeline.seconds, course_after(recipe, old timeline.seconds, position))
  }
}

// Whether a second's last row changes what it shows, so that it has to be recognized again.
pub fn needs_revision(recipe: Recipe, second: Second) -> Bool {
  claim if recipe.has_no_look_alikes() and second.readings.size > 1 and is_uniform(recipe, second) {
    not result
  }

  claim if second.readings.size > 1 and is_plain(recipe, second.readings) { not result }

  claim every wash in 0..recipe.stages.size {
    if not result and holds_wash(recipe, second.readings, wash) {
      holds_wash(recipe, second.readings[..second.readings.size - 1], wash)
    }
  }

  proof plain_rows(recipe, second)
  signs.is_outranked(recipe, second) or is_just_spoiled(recipe, second)
}

// Recognizes the last second again. But a drain that an earlier row of it completed stands.
pub fn Tracker.revise_second(edit self, recipe: Recipe, edit timeline: Timeline) {
  claim has_same_rows(timeline.seconds, old timeline.seconds)
  claim if recipe.drain_seconds > 1 and (old self).can_go_back(recipe, old timeline.seconds) {
    @has_followed(recipe, timeline.seconds)
  }

  claim if timeline.seconds.size > 0
      and (old self).is_anchored(old timeline.seconds, timeline.seconds.size) {
    @keeps_past(old self, timeline.seconds, old timeline.seconds)
  }

  if edit @run is some(run) {
    @now.go_back(edit timeline, run.checkpoint)
    proof stays_sound(@now, recipe, timeline.seconds, old timeline.seconds)
    @now.advance_to(recipe, edit timeline, timeline.seconds.size - 1, none)
    run.checkpoint = @now
  }

  @note_second(recipe, edit timeline)
}

// Whether a second was good for its stage until its last row.
fn is_just_spoiled(recipe: Recipe, second: Second) -> Bool {
  stage = recipe.stages[second.stage else return false]
  last = second.readings.size - 1
  not stage.is_met_by(second.readings[last])
    and second.readings[..last].find_last_where(reading => not stage.is_met_by(reading)) is none
}

// If a run that has drained was a wash out of its turn, it's recognized again as if its dose had
// been right. The timeline keeps the true readings, so that earns no time.
fn Standing.end_run(edit self, recipe: Recipe, edit timeline: Timeline, start: Standing) {
  claim @decided == @seen == old @seen
  claim has_same_rows(timeline.seconds, old timeline.seconds)
  claim if (old self).is_sound(recipe, old timeline.seconds)
      and start.is_sound(recipe, old timeline.seconds)
      and start.seen <= @seen
      and is_clear(recipe, old timeline.seconds, max(@seen - 1, 0), @seen) {
    @is_sound(recipe, timeline.seconds)
  }

  spec course = course_of(recipe, old timeline.seconds, old @seen) else Course {}
  spec is_good = (old self).matches(recipe, old timeline.seconds, course)
    and start.is_before(recipe, course)
    and course.is_full(recipe)
    and not course.has_drained
  claim if is_good {
    @matches(recipe, timeline.seconds, Course { ..course, has_drained: true })
  }

  spec is_anchored = (old self).is_tidy(old timeline.seconds)
    and start.is_linked(old timeline.seconds)
    and start.seen == start.decided <= old @decided
  claim if is_anchored {
    @is_tidy(timeline.seconds)
      and keeps_stages(timeline.seconds, old timeline.seconds, start.decided)
  }

  claim if is_anchored and identical(old @progress, start.progress) {
    has_found_stray(recipe, timeline.seconds, old timeline.seconds, start.seen, @seen)
  }

  end = @seen
  stray = @stray_since(recipe, timeline, start)
  prove if is_good {
    start.progress[course.stage] < recipe.stages[course.stage].seconds <= @progress[course.stage]
      and stray is none
  }

  if stray is some(wash) {
    dosed_from = timeline.seconds[start.seen..end].find_where(
      second => recognizer.has_arrived(recipe, telling(recipe, second), wash)
    )
    @go_back(edit timeline, start)
    proof stays_sound(self, recipe, timeline.seconds, old timeline.seconds)
    spec is_found = recipe.has_no_look_alikes()
      and is_stray(recipe, old timeline.seconds, start.seen, end, wash, start.recognizer.next() - 1)
    prove if is_found { dosed_from == 0 }
    @advance_to(recipe, edit timeline, start.seen + (dosed_from else 0), none)

    @advance_to(recipe, edit timeline, end, wash)
  }

  spec (earlier, before) = (self, timeline.seconds)
  if not @recognizer.has_drained and @recognizer.current is some(stage) {
    @decide(recipe, edit timeline, stage, stray)
  }

  @decided = end
  @recognizer.drain()
  if @activity is not :waiting { @activity = :drained }
  proof skip_is_sound(self, earlier, recipe, timeline.seconds, before)
  proof stays_tidy(self, earlier, timeline.seconds, before)
}

fn Standing.stray_since(self, recipe: Recipe, timeline: Timeline, start: Standing) -> Size? {
  // A run in which a stage earned its time is that stage's, whatever followed.
  claim every index, stage in recipe.stages {
    if index < min(start.progress.size, @progress.size)
        and start.progress[index] < stage.seconds <= @progress[index] {
      result is none
    }
  }

  claim every wash in 0..recipe.stages.size {
    if identical(@progress, start.progress)
        and is_stray(
          recipe,
          timeline.seconds,
          start.seen,
          @seen,
          wash,
          start.recognizer.next() - 1,
        ) {
      result == wash
    }
  }

  for index, stage in recipe.stages {
    if start.progress[index] < stage.seconds <= @progress[index] { return none }
  }

  readings = timeline.seconds[start.seen..@seen].map(second => telling(recipe, second))
  prove every wash in 0..recipe.stages.size {
    if is_stray(recipe, timeline.seconds, start.seen, @seen, wash, start.recognizer.next() - 1) {
      start.recognizer.is_stray(recipe, readings, wash)
    }
  }

  start.recognizer.stray_wash(recipe, readings, start.is_full(recipe))
}

fn Standing.is_full(self, recipe: Recipe) -> Bool {
  @recognizer.current is some(stage) and @progress[stage] >= recipe.stages[stage].seconds
}

fn Standing.go_back(edit self, edit timeline: Timeline, earlier: Standing) {
  claim identical(self, earlier)
  claim keeps_stages(timeline.seconds, old timeline.seconds, earlier.decided)
  claim if is_unassigned(old timeline.seconds, old @decided) {
    is_unassigned(timeline.seconds, earlier.decided)
  }

  for position in earlier.decided..@decided { timeline.assign(position, none) }
  self = earlier
}

fn Standing.advance_to(edit self, recipe: Recipe, edit timeline: Timeline, end: Size, dose: Size?) {
  claim @seen == max(end, old @seen) and @decided >= old @decided
  claim keeps_stages(timeline.seconds, old timeline.seconds, old @decided)
  claim if (old self).is_sound(recipe, old timeline.seconds) { @is_sound(recipe, timeline.seconds) }
  claim if (old self).is_tidy(old timeline.seconds) { @is_tidy(timeline.seconds) }
  claim if end <= old @seen {
    identical(self, old self) and identical(timeline, old timeline)
  }

  spec wash = dose else 0
  spec settled = old @seen + time_to_settle(recipe, wash)
  spec is_dosed = dose is not none
    and recipe.has_no_look_alikes()
    and settled <= end
    and is_all_misdosed(recipe, old timeline.seconds, old @seen, settled, wash)
  claim if is_dosed {
    is_given(timeline.seconds, old @seen, min(settled, @decided), wash)
  }

  while @seen < end {
    invariant if is_dosed {
      is_given(timeline.seconds, old @seen, min(settled, @decided), wash)
        or (@seen < settled and @seen - old @seen <= @recognizer.votes_for(wash))
    }

    spec (earlier, before) = (self, timeline.seconds)
    @advance(recipe, edit timeline, dose)
    proof step_is_sound(self, earlier, recipe, timeline.seconds, before)
    proof stays_tidy(self, earlier, timeline.seconds, before)
  }
}

// Looks at the next second, as if it had the right dose for the wash that `dose` names, if any.
fn Standing.advance(edit self, recipe: Recipe, edit timeline: Timeline, dose: Size?) {
  claim @decided >= old @decided
  claim keeps_stages(timeline.seconds, old timeline.seconds, old @decided)
  claim @is_step_from(old self, recipe, timeline.seconds)
  claim @is_labeled_from(old self, timeline.seconds, old timeline.seconds)
  claim if dose is none and earns_nothing(recipe, old timeline.seconds, old @decided, @seen) {
    identical(@progress, old @progress)
  }

  claim if dose is some(wash)
      and recipe.has_no_look_alikes()
      and is_misdosed(recipe, (old timeline.seconds)[old @seen].readings, wash) {
    @has_taken_for(old self, recipe, timeline.seconds, wash)
  }

  claim if dose is none {
    @keeps_course(old self, recipe, timeline.seconds, old timeline.seconds)
  }

  reading = with_right_dose(recipe, telling(recipe, timeline.seconds[@seen]), dose)
  is_up_to_date = @decided == @seen
  was_in_doubt = @recognizer.has_drained or not is_up_to_date
  @seen += 1
  if recipe.shows_stillness(reading) {
    if is_up_to_date { @decided = @seen }

    return
  }

  // It can't vote, but the stage around it has to know why it earned nothing.
  if not signs.can_vote(recipe, reading) {
    if @recognizer.current is some(stage) and not was_in_doubt {
      @decide(recipe, edit timeline, stage, dose)
    }

    return
  }

  is_full = @is_full(recipe)
  vote = @recognizer.vote(recipe, reading, is_full)
  spec before = timeline.seconds
  spec is_good = dose is none and (old self).is_on_course(recipe, before)
  spec next = course_after(recipe, before, old @seen)
  proof if is_good {
    vote_keeps_course(self, old self, recipe, before, reading, vote)
  }

  if @recognizer.current != vote.stage {
    @activity = :recognizing(vote.stage)
    return
  }

  // While the next stage may be arriving, only a good second extends this one.
  @activity = :running(vote.stage)
  if vote.is_deciding or not was_in_doubt or recipe.stages[vote.stage].is_met_by(reading) {
    spec voted = self
    @decide(recipe, edit timeline, vote.stage, dose)
    proof if is_good {
      decision_keeps_course(self, voted, recipe, timeline.seconds, before, next)
    }

    // Only a drain after its bar is full ends a stage, and not a pause that came just before.
    if not is_full and @is_full(recipe) { @recognizer.resume() }
  }
}

// The undecided seconds always go together. If the readings flicker as one stage gives way to the
// next, splitting them would interleave the two, and that would count as out of order.
fn Standing.decide(edit self, recipe: Recipe, edit timeline: Timeline, stage: Size, dose: Size?) {
  claim @has_decided(old self, recipe, timeline.seconds, old timeline.seconds, stage)
  claim if dose is none and earns_nothing(recipe, old timeline.seconds, old @decided, @seen) {
    identical(@progress, old @progress)
  }

  spec is_true = dose is none
    and is_backed(old @progress, recipe, old timeline.seconds)
    and is_unassigned(old timeline.seconds, old @decided)
  claim if is_true {
    is_backed(@progress, recipe, timeline.seconds)
      and has_counted_for(
        @progress,
        old @progress,
        stage,
        meeting(recipe, old timeline.seconds, old @decided, @seen, stage),
      )
  }

  for position in @decided..@seen {
    invariant if is_true { is_unassigned(timeline.seconds, position) }
    invariant if is_true { is_backed(@progress, recipe, timeline.seconds) }
    invariant if is_true {
      has_counted_for(
        @progress,
        old @progress,
        stage,
        meeting(recipe, old timeline.seconds, @decided, position, stage),
      )
    }

    second = timeline.seconds[position]
    if recipe.shows_stillness(telling(recipe, second)) { continue }
    is_good = second.readings.all(
      reading => recipe.stages[stage].is_met_by(with_right_dose(recipe, reading, dose))
    )
    if is_good { @progress[stage] += 1 }
    timeline.assign(position, stage)
  }

  @decided = @seen
}
