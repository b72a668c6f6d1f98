// One wash as it unfolds: its readings, and the stage that each second was recognized as.
import ./course { course_of, follows_recipe, is_faultless }
import ./reading { Reading }
import ./recipe { Recipe }
import ./stretches { misses_no_stretch }
import ./timeline { Time, Timeline, adds_row, is_backward }
import ./tracker { Activity, Tracker }

pub type Wash {
  pub readonly recipe: Recipe,
  pub readonly timeline: Timeline = Timeline.new(),
  tracker: Tracker,
  backward_readings: Int = 0,
}
  claim if @recipe.drain_seconds > 1 { @tracker.has_followed(@recipe, @timeline.seconds) }
  claim @tracker.is_in_step(@recipe, @timeline.seconds, @timeline.seconds.size)
  // A wash that follows its recipe is recognized without a fault.
  claim if @recipe.has_no_look_alikes() and follows_recipe(@recipe, @timeline.seconds) {
    is_faultless(@recipe, @timeline.seconds)
  }
  // A wash at its own temperature and strength is always recognized, however the log goes on.
  claim if @recipe.drain_seconds > 1 { misses_no_stretch(@recipe, @timeline.seconds) }

pub fn Wash.new(take recipe: Recipe) -> Wash { Wash { tracker: Tracker.new(recipe), recipe } }

// A reading is older than the one before it.
pub data Backward {}

pub fn Wash.add(edit self, at: Time, reading: Reading) {
  // The timeline holds the log's own rows, even after a second look with a made-up strength.
  claim if succeeds {
    adds_row(old @timeline.seconds, @timeline.seconds, at, reading)
  }

  // Only a row that goes back in time is left out, and each of those is counted.
  claim fails == is_backward(old @timeline.seconds, at)
  claim if fails { identical(@timeline, old @timeline) }
  claim @backward_readings == old @backward_readings + if fails { 1 } else { 0 }
  claim identical(@recipe, old @recipe)

  match @timeline.record(at, reading) {
    :backward => {
      @backward_readings += 1
      fail Backward {}
    }
    :same_second => {
      proof tracker.survives_new_row(@tracker, @recipe, @timeline.seconds, old @timeline.seconds)
      proof tracker.in_step_after_row(
        @tracker,
        @recipe,
        @timeline.seconds,
        old @timeline.seconds,
        reading,
      )
      if tracker.needs_revision(@recipe, @timeline.seconds[@timeline.seconds.size - 1]) {
        spec before = @timeline.seconds
        @tracker.revise_second(@recipe, edit @timeline)
        proof tracker.same_course(@recipe, @timeline.seconds, before, before.size)
      }
    }
    :new_second(_) => {
      proof tracker.survives_new_second(@tracker, @recipe, @timeline.seconds, old @timeline.seconds)
      proof tracker.in_step_before_second(
        @tracker,
        @recipe,
        @timeline.seconds,
        old @timeline.seconds,
      )
      @tracker.note_second(@recipe, edit @timeline)
    }
  }

  proof tracker.finishes_in_step(@tracker, @recipe, @timeline.seconds)
  proof tracker.gives_every_stretch(@tracker, @recipe, @timeline.seconds)
}

pub fn Wash.activity(self) -> Activity { @tracker.activity() }
pub fn Wash.latest_stage(self) -> Size? { @tracker.latest_stage() }
pub fn Wash.still_seconds(self) -> Int { @tracker.still_seconds(@timeline) }

// Enough readings have been refused to hide a stage, or a whole second wash, as when a logger
// restarts its clock.
pub fn Wash.has_lost_order(self) -> Bool { @backward_readings >= @recipe.settle_seconds }
