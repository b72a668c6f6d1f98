// One wash as it unfolds: its readings, and the stage that each second was recognized as.
import ./course { course_of, follows_recipe, is_faultless }
import ./reading { Reading }
import ./recipe { Recipe }
import ./repeats { Repeats }
import ./strays { misses_no_run }
import ./stretches { misses_no_stretch }
import ./timeline { Time, Timeline, adds_row, has_same_rows, is_backward }
import ./tracker { Activity, Tracker }

pub type Wash {
  pub readonly recipe: Recipe,
  pub readonly timeline: Timeline = Timeline.new(),
  tracker: Tracker,
  repeats: Repeats = Repeats.new(),
  backward_rows: Size = 0,
}
  claim @tracker.is_caught_up(@recipe, @timeline.seconds)
  // A wash that follows its recipe is recognized without a fault.
  claim if @recipe.has_no_look_alikes() and follows_recipe(@recipe, @timeline.seconds) {
    is_faultless(@recipe, @timeline.seconds)
  }
  // A wash at its own temperature and strength is always recognized, however the log goes on.
  claim if @recipe.drain_seconds > 1 { misses_no_stretch(@recipe, @timeline.seconds) }
  // So is a misdosed one in a run of its own, unless it could be a stage in its turn.
  claim if @recipe.has_no_look_alikes() { misses_no_run(@recipe, @timeline.seconds) }

pub fn Wash.new(take recipe: Recipe) -> Wash { Wash { tracker: Tracker.new(recipe), recipe } }

// A reading is older than the one before it.
pub data Backward {}

pub fn Wash.add(edit self, at: Time, reading: Reading) {
  // The timeline holds the log's own rows, even after a second look with a made-up strength.
  claim if succeeds {
    adds_row(old @timeline.seconds, @timeline.seconds, at, reading)
  }

  // Only a row that goes back in time is left out, and each of those is counted.
  claim fails == is_backward(old @timeline.seconds, at)
  claim if fails { identical(@timeline, old @timeline) }
  claim @backward_rows == old @backward_rows + if fails { 1 } else { 0 }
  claim identical(@recipe, old @recipe)

  @record(at, reading)
  if @repeats.note_row(@recipe, @timeline, @tracker) { @recognize_again() }
}

// Goes through the whole log again, knowing which rinses were repeated.
fn Wash.recognize_again(edit self) {
  claim has_same_rows(@timeline.seconds, old @timeline.seconds)
  claim @backward_rows == old @backward_rows and identical(@recipe, old @recipe)

  seconds = @timeline.seconds
  var again = Wash {
    ..self,
    timeline: Timeline.new(),
    tracker: Tracker.new(@recipe, @repeats.rinses),
  }

  for position, second in seconds {
    for index, reading in second.readings {
      invariant again.timeline.seconds.size == position + min(index, 1)
        and has_same_rows(again.timeline.seconds[..position], seconds[..position])
      invariant if index > 0 {
        again.timeline.seconds[position].at == second.at
          and identical(again.timeline.seconds[position].readings, second.readings[..index])
      }

      again.record(second.at, reading) catch _ { panic("the timeline is in order") }
    }
  }

  self = again
}

fn Wash.record(edit self, at: Time, reading: Reading) {
  claim if succeeds {
    adds_row(old @timeline.seconds, @timeline.seconds, at, reading)
  }

  claim fails == is_backward(old @timeline.seconds, at)
  claim if fails { identical(@timeline, old @timeline) }
  claim @backward_rows == old @backward_rows + if fails { 1 } else { 0 }
  claim identical(@recipe, old @recipe)

  recorded = @timeline.record(at, reading)
  if recorded is :backward {
    @backward_rows += 1
    fail Backward {}
  }

  spec before = @timeline
  proof tracker.survives_record(@tracker, @recipe, before, old @timeline, at, reading)
  if recorded is :new_second(_) {
    @tracker.note_second(@recipe, edit @timeline)
    proof tracker.watches_after_second(@tracker, old @tracker, @recipe, @timeline.seconds, before)
  } else if tracker.needs_revision(@recipe, @timeline.seconds[@timeline.seconds.size - 1]) {
    @tracker.revise_second(@recipe, edit @timeline)
    proof tracker.survives_revision(@tracker, old @tracker, @recipe, @timeline, before)
  }

  proof tracker.recognizes_all(@tracker, @recipe, @timeline.seconds)
}

// Counts rows that went back in time, and were left out before they got here.
pub fn Wash.count_backward_rows(edit self, count: Size) { @backward_rows += count }

pub fn Wash.activity(self) -> Activity { @tracker.activity() }
pub fn Wash.latest_stage(self) -> Size? { @tracker.latest_stage() }
pub fn Wash.may_be_warming_up(self) -> Bool { @repeats.may_be_warming_up() }
pub fn Wash.still_seconds(self) -> Int { @tracker.still_seconds(@timeline) }

// Enough rows have gone back in time to hide a stage, or a whole second wash, as when a logger
// restarts its clock.
pub fn Wash.has_clock_gone_back(self) -> Bool { @backward_rows >= @recipe.settle_seconds }
