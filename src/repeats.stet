// Finds the rinses that ran again, or went on after a pause. Once a rinse's bar is full, more of
// its water looks like a later rinse, until the wash that seemed skipped arrives.
import ./reading { Reading }
import ./recipe { Recipe, Stage, fits }
import ./signs
import ./timeline { Timeline }
import ./tracker { Tracker }

// What has run since a rinse that a wash should follow. So far that's only water like the rinse,
// and then perhaps other flow, which could be the wash warming up.
type Interlude {
  rinse: Size,
  has_begun: Bool = false,   // Some of it was taken for that wash.
  is_misread: Bool = false,  // Some was taken for a third stage, or for the rinse once more.
  last_other: Size? = none,  // The position of the latest second of other flow.
  wash_seconds: Int = 0,     // The seconds of other flow that show the wash.
}

type Outcome = undecided | was_repeat | was_not

pub type Repeats { pub readonly rinses: List<Size> = [], open: List<Interlude> = [] }

pub fn Repeats.new() -> Repeats { Repeats {} }

// Whether what's flowing could yet turn out to be a skipped wash, warming up.
pub fn Repeats.may_be_warming_up(self) -> Bool {
  @open.any(interlude => interlude.is_misread and interlude.last_other is not none)
}

// Looks at the timeline's last row, which the tracker has taken in. Returns true if that adds to
// `rinses`, which happens once at most for each.
pub fn Repeats.note_row(edit self, recipe: Recipe, timeline: Timeline, tracker: Tracker) -> Bool {
  if timeline.seconds.last()?.stage is some(stage)
      and recipe.stages[stage].kind is :rinse
      and is_wash_after(recipe, stage + 1, stage)
      and not @rinses.has(stage)
      and not @open.any(interlude => interlude.rinse == stage) {
    @open.push(Interlude { rinse: stage })
  }

  var repeated = List<Size>()
  for index in reverse 0..@open.size {
    outcome = @open[index].note_row(recipe, timeline, tracker)
    if outcome is :was_repeat { repeated.push(@open[index].rinse) }
    if outcome is not :undecided { _ = @open.remove(index) }
  }

  // All the water was the earliest one's, so the later rinses never ran.
  rinse = repeated.min() else return false
  @open.retain(interlude => interlude.rinse < rinse)
  @rinses.push(rinse)
  true
}

// Whether a stage is a wash that follows this rinse, with no other rinse between them.
fn is_wash_after(recipe: Recipe, index: Size, rinse: Size) -> Bool {
  rinse < index < recipe.stages.size
    and recipe.stages[rinse + 1..index + 1].all(stage => stage.kind is not :rinse)
}

// Whether a row shows flow that can't be this rinse's water. A missing value doesn't show that.
fn is_other_flow(recipe: Recipe, row: Reading, rinse: Stage) -> Bool {
  signs.shows_flow(recipe, row)
    and (rinse.temperature.excludes(row.temperature)
      or rinse.conductivity.excludes(row.conductivity))
}

// Whether a row is this wash's own liquid, or can only be that with its dose wrong or still to
// come.
fn shows_wash(recipe: Recipe, row: Reading, wash: Size) -> Bool {
  if fits(recipe.stages[wash], row) { return true }
  recipe.stages.find_last_where(stage => stage.temperature.has(row.temperature)) == wash
    and signs.can_vote(recipe, row)
    and signs.sign(recipe, row) is not :wash
}

fn Interlude.note_row(edit self, recipe: Recipe, timeline: Timeline, tracker: Tracker) -> Outcome {
  (stages, seconds) = (recipe.stages, timeline.seconds)
  second = seconds[seconds.size - 1]
  row = second.readings[second.readings.size - 1]
  latest = tracker.latest_stage() else return :was_not

  is_other = is_other_flow(recipe, row, stages[@rinse])
  if is_other {
    is_counted = @last_other == seconds.size - 1
    if not is_counted and shows_wash(recipe, row, @rinse + 1) { @wash_seconds += 1 }
    @last_other = seconds.size - 1
  }

  // Whatever was given to the rinse itself didn't run after it.
  if @last_other is some(position) and seconds[position].stage == @rinse {
    (@last_other, @wash_seconds) = (none, 0)
  }

  // Having skipped the wash, the tracker may take it for something else.
  wash = stages[@rinse + 1]
  has_arrived = (@last_other is not none and is_wash_after(recipe, latest, @rinse))
    or (not @has_begun and @wash_seconds >= min(recipe.settle_seconds, wash.seconds))
  if has_arrived {
    return if @is_misread { :was_repeat } else { :was_not }
  }

  if latest == @rinse + 1 {
    @has_begun = true
  } else if latest != @rinse or @has_begun {
    @is_misread = true
  }

  // Other flow wasn't warming up if it drains, turns out to be another wash, or clears.
  other = seconds[@last_other else return :undecided]
  is_over = if recipe.shows_stillness(row) {
    tracker.still_seconds(timeline) >= recipe.drain_seconds
  } else if is_other {
    stages[latest].kind is not :rinse and fits(stages[latest], row) and not fits(wash, row)
  } else {
    fits(stages[@rinse], row) and second.at - other.at >= recipe.settle_seconds
  }

  if is_over { :was_not } else { :undecided }
}
