// One wash as it unfolds: takes readings, and gives each second of flow to a stage.
import ./reading { Reading }
import ./recipe { Recipe }
import ./recognizer { Recognizer }
import ./timeline { Time, Timeline, adds_row, is_backward }

pub type Activity =
  | waiting  // Nothing has flowed yet.
  | recognizing(likeliest: Size)
  | running(stage: Size)
  | drained

// The flow since the last drain, and how the wash stood before it.
type Run { positions: List<Size> = [], recognizer: Recognizer, progress: List<Int> }

pub type Wash {
  pub readonly recipe: Recipe,
  pub readonly timeline: Timeline = Timeline.new(),
  pub readonly activity: Activity = :waiting,
  recognizer: Recognizer = Recognizer.new(),
  run: Run? = none,

  // The seconds that go to the next stage recognized, by position, and what each was taken for.
  undecided: List<(Size, Reading)> = [],
  still_since: Time? = none,
  backward_readings: Int = 0,

  // Each stage's good seconds, by what they were taken for. This only guides the recognizer. The
  // bars and the verdict are worked out from the timeline.
  progress: List<Int>,
}

pub fn Wash.new(take recipe: Recipe) -> Wash {
  Wash { progress: List.filled(recipe.stages.size, 0), recipe }
}

// A reading is older than the one before it.
pub data Backward {}

pub fn Wash.add(edit self, at: Time, reading: Reading) {
  // The timeline holds the log's own rows, even after a second look with a made-up strength.
  claim if succeeds {
    adds_row(old @timeline.seconds, @timeline.seconds, at, reading)
  }

  // Only a row that goes back in time is left out, and each of those is counted.
  claim fails == is_backward(old @timeline.seconds, at)
  claim if fails { identical(@timeline, old @timeline) }
  claim @backward_readings == old @backward_readings + if fails { 1 } else { 0 }
  claim identical(@recipe, old @recipe)

  match @timeline.record(at, reading) {
    :backward => {
      @backward_readings += 1
      fail Backward {}
    }
    :same_second => {}
    :new_second(position) => if reading.flow is some(flow) and @recipe.is_still(flow) {
      @note_stillness(at)
    } else {
      if reading.flow is not none { @still_since = none }
      if @run is none { @run = Run { recognizer: @recognizer, progress: @progress } }
      if edit @run is some(run) { run.positions.push(position) }
      @note_flow(position, reading)
    }
  }
}

pub fn Wash.latest_stage(self) -> Size? { @recognizer.current }

// Enough readings have been refused to hide a stage, or a whole second wash, as when a logger
// restarts its clock.
pub fn Wash.has_lost_order(self) -> Bool { @backward_readings >= @recipe.settle_seconds }

// Returns how long the line has been still, by the log's own clock.
pub fn Wash.still_seconds(self) -> Int {
  since = @still_since else return 0
  last = @timeline.seconds.last() else panic("only a reading makes the line still")
  last.at - since + 1
}

fn Wash.note_stillness(edit self, at: Time) {
  @still_since = @still_since else at
  if @still_seconds() < @recipe.drain_seconds { return }

  if @run.take() is some(run) { @reconsider(run) }
  if not @recognizer.has_drained and @recognizer.current is some(stage) { @decide(stage) }
  @undecided.clear()
  @recognizer.drain()
  if @activity is not :waiting { @activity = :drained }
}

// If a run that has drained was a wash out of its turn, recognizes it again as if its dose had been
// right. The timeline keeps the true readings, so that earns no time.
fn Wash.reconsider(edit self, take run: Run) {
  // A run in which a stage earned its time is that stage's, whatever followed.
  for index, stage in @recipe.stages {
    if run.progress[index] < stage.seconds <= @progress[index] { return }
  }

  readings = run.positions.map(position => @timeline.seconds[position].readings[0])
  was_full = is_current_full(@recipe, run.recognizer, run.progress)
  stray = run.recognizer.stray_wash(@recipe, readings, was_full) else return
  (@recognizer, @progress, @undecided) = (run.recognizer, run.progress, [])
  for index, reading in recognizer.with_right_dose(@recipe, readings, @recipe.stages[stray]) {
    @note_flow(run.positions[index], reading)
  }
}

fn is_current_full(recipe: Recipe, seen: Recognizer, progress: [Int]) -> Bool {
  seen.current is some(stage) and progress[stage] >= recipe.stages[stage].seconds
}

fn Wash.note_flow(edit self, position: Size, reading: Reading) {
  was_in_doubt = @recognizer.has_drained or not @undecided.is_empty()
  @undecided.push((position, reading))

  // It can't vote, but the stage around it has to know why it earned nothing.
  if not reading.is_complete() {
    if @activity is :running(stage) and not was_in_doubt { @decide(stage) }
    return
  }

  is_full = is_current_full(@recipe, @recognizer, @progress)
  vote = @recognizer.vote(@recipe, reading, is_full)
  if @recognizer.current != vote.stage {
    @activity = :recognizing(vote.stage)
    return
  }

  // While the next stage may be arriving, only a good second extends this one.
  @activity = :running(vote.stage)
  if vote.is_deciding or not was_in_doubt or @recipe.stages[vote.stage].is_met_by(reading) {
    @decide(vote.stage)
  }
}

// The undecided seconds always go together. If the readings flicker as one stage gives way to the
// next, splitting them would interleave the two, and that would count as out of order.
fn Wash.decide(edit self, stage: Size) {
  for (position, reading) in replace(edit @undecided, []) {
    @timeline.assign(position, stage)
    if @recipe.stages[stage].is_met_by(reading) { @progress[stage] += 1 }
  }
}
