// Works out which stage is in the line. That's a looser question than whether the stage is doing
// its work: a hot wash with no detergent is still the hot wash.
//
// Each second of flow votes for the stage that it most resembles, and the first stage to get enough
// votes is recognized. Then the count starts again. So a slug of milk or leftover chemical isn't
// taken for a stage, and a noisy sensor can't hide one.
//
// A misdosed wash out of its turn looks like milk, leftovers or mixing until it drains without
// having become anything else. So each run of flow gets a second look, whole, at its drain.
import ./reading { Reading }
import ./recipe { Recipe, Stage, fits, is_between, is_like }
import ./signs
import ./strays { could_be_due, is_misdosed_row }
import ./stretches { is_only_like, is_wash, time_to_settle }

pub type Recognizer {
  pub readonly current: Size? = none,     // The stage that was last recognized.
  pub readonly has_drained: Bool = true,  // The line has emptied since then.
  pub readonly is_dosed: Bool = false,    // The current stage has reached its strength.
  seconds_run: Int = 0,                   // The votes that the current stage has had.
  votes: Map<Size, Size> = Map(),
  repeated: List<Size>,  // The rinses that are known to run again ahead of their wash.
}

pub fn Recognizer.new(take repeated: List<Size>) -> Recognizer { Recognizer { repeated } }

fn is_misdosed(stage: Stage, reading: Reading) -> Bool {
  stage.kind is not :rinse
    and stage.temperature.has(reading.temperature)
    and not stage.conductivity.has(reading.conductivity)
}

pub fn Recognizer.next(self) -> Int {
  if @current is some(index) { index + 1 } else { 0 }
}

fn Recognizer.due(self, stages: [Stage]) -> Size? {
  if @next() < stages.size { @next() } else { none }
}

// Returns the stage that's still in the line, or that stopped short and may resume.
fn Recognizer.ongoing(self, is_full: Bool) -> Size? {
  if @has_drained and is_full { none } else { @current }
}

fn Recognizer.is_awaiting_dose(self) -> Bool { not @has_drained and not @is_dosed }

// A rinse may be carrying out milk or chemical for as long as the recipe has it run.
fn Recognizer.is_clearing(self, stages: [Stage], index: Size) -> Bool {
  stages[index].kind is :rinse and (@current != index or @seconds_run < stages[index].seconds)
}

// Finds the nearest stage that passes a test, looking ahead in the recipe and then back.
fn Recognizer.nearest(self, stages: [Stage], is_match: fn(Stage) -> Bool) -> Size? {
  for index in @next()..stages.size {
    if is_match(stages[index]) { return index }
  }

  stages.find_last_where(is_match)
}

pub spec fn Recognizer.goes_on(self, stages: [Stage], reading: Reading) -> Bool {
  not @has_drained
    and @current is some(index)
    and index < stages.size
    and is_like(reading, stages[index])
}

pub spec fn Recognizer.moves_on(self, stages: [Stage], reading: Reading, is_full: Bool) -> Bool {
  has_ended = @current is none
    or if @has_drained { is_full } else { @is_dosed and not @goes_on(stages, reading) }
  has_ended
    and stages.get(@next()) is some(due)
    and is_like(reading, due)
    and every stage in stages { stage.kind == due.kind or not is_like(reading, stage) }
}

// Returns the stage that a reading resembles. `is_full` says whether the current stage has earned
// all its time. Each step here is only reached if those above it have no answer.
fn Recognizer.likeliest(self, stages: [Stage], reading: Reading, is_full: Bool) -> Size {
  // Wherever the wash has got to, a chemical at its own temperature and strength is never passed
  // off as a faulty stretch of another stage.
  claim if stages.any(stage => stage.kind is not :rinse and fits(stage, reading)) {
    result < stages.size and fits(stages[result], reading)
  }

  // A stage goes on while it fits, and then gives way to the next one.
  claim if @goes_on(stages, reading) { result == @current }
  claim if @moves_on(stages, reading, is_full) { result == @next() }

  // The ongoing stage goes on. Any other chemical is taken for what it is, even out of its turn.
  ongoing = @ongoing(is_full)
  if ongoing is some(index) and fits(stages[index], reading) { return index }
  chemical = @nearest(stages, stage => stage.kind is not :rinse and fits(stage, reading))
  if chemical is some(index) { return index }

  // At its own temperature, the ongoing wash has just the wrong dose, unless a stage takes over.
  if ongoing is some(index) and is_misdosed(stages[index], reading) {
    return @taking_over(stages, reading, is_full) else index
  }

  // An expected stage, even with a fault, is likelier than a rinse out of its turn.
  if @expected(stages, reading) is some(index) { return index }
  if @expected_with_fault(stages, reading, is_full) is some(index) { return index }
  @nearest(stages, stage => fits(stage, reading)) else @presumed(stages, reading)
}

// Returns the stage that takes over from an ongoing wash that reads as misdosed, if any does. The
// further that wash has got, the less it takes.
fn Recognizer.taking_over(self, stages: [Stage], reading: Reading, is_full: Bool) -> Size? {
  // A wash that's waiting for its chemical can look exactly like the rinse after it.
  if @is_awaiting_dose() { return none }

  if @due(stages) is some(index) {
    if fits(stages[index], reading) { return index }

    // Plain water in an unfinished wash means that it has lost its chemical.
    may_follow = not @has_drained and (is_full or stages[index].kind is not :rinse)
    if may_follow and stages[index].conductivity.has(reading.conductivity) { return index }
  }

  // An unfinished wash that has lost its chemical can look exactly like a rinse out of its turn.
  if is_full { @nearest(stages, stage => fits(stage, reading)) } else { none }
}

// Returns the stage that's due, or else a rinse that's known to run again, if the reading fits it.
fn Recognizer.expected(self, stages: [Stage], reading: Reading) -> Size? {
  if @due(stages) is some(index) and fits(stages[index], reading) { return index }
  index = try @current
  if @repeated.has(index) and fits(stages[index], reading) { index } else { none }
}

// Returns the ongoing or due stage that a fault would explain. A reading may suit both, and then a
// due wash's temperature counts for most, and the ongoing stage's strength for more than the due's.
fn Recognizer.expected_with_fault(self, stages: [Stage], reading: Reading, is_full: Bool) -> Size? {
  (ongoing, due) = (@ongoing(is_full), @due(stages))
  may_have_ended = @has_drained
    or (is_full and ongoing is some(last) and not stages[last].temperature.has(reading.temperature))
  if due is some(index) and may_have_ended and is_misdosed(stages[index], reading) { return index }

  if ongoing is some(index) and stages[index].conductivity.has(reading.conductivity) {
    return index
  }

  if due is some(index) and stages[index].conductivity.has(reading.conductivity) {
    // Without a drain, only a new chemical ends an unfinished stage.
    is_new_chemical = stages[index].kind is not :rinse
      and not (ongoing is some(last) and @is_clearing(stages, last))
    if @has_drained or is_full or is_new_chemical { return index }
  }

  // A wash that has never had its chemical can look like an earlier rinse, as its water cools.
  index = try ongoing
  is_cooling_undosed = @is_awaiting_dose()
    and stages[index].kind is not :rinse
    and stages[index].temperature.level(reading.temperature) is :low
    and stages[..index].any(stage => fits(stage, reading))
  if is_cooling_undosed { index } else { none }
}

// A reading that fits nothing goes by the order, unless it has a strength that only another wash
// explains.
fn Recognizer.presumed(self, stages: [Stage], reading: Reading) -> Size {
  in_turn = if @current is some(index) and (@due(stages) is none or not @has_drained) {
    index
  } else {
    @next()
  }

  if @is_clearing(stages, in_turn) or is_misdosed(stages[in_turn], reading) { return in_turn }

  by_strength = @nearest(stages, stage => {
    stage.kind is not :rinse and stage.conductivity.has(reading.conductivity)
  })

  by_strength else in_turn
}

fn votes_needed(recipe: Recipe, stage: Size) -> Int {
  min(recipe.settle_seconds, recipe.stages[stage].seconds)
}

pub spec fn Recognizer.votes_for(self, stage: Size) -> Size { @votes.get(stage) else 0 }

pub data Vote { stage: Size, is_deciding: Bool }

// A wash at its own temperature and strength always gets the vote, and enough votes decide.
pub spec fn Recognizer.has_voted(
  self,
  earlier: Recognizer,
  recipe: Recipe,
  reading: Reading,
  is_full: Bool,
  vote: Vote,
) -> Bool {
  count = earlier.votes_for(vote.stage) + 1
  vote.stage < recipe.stages.size
    and (every wash in 0..recipe.stages.size {
      if is_wash(recipe, wash) and is_only_like(recipe, reading, wash) { vote.stage == wash }
    })
    and (not earlier.goes_on(recipe.stages, reading) or vote.stage == earlier.current)
    and (not earlier.moves_on(recipe.stages, reading, is_full) or vote.stage == earlier.next())
    and vote.is_deciding == (count >= time_to_settle(recipe, vote.stage))
    and (if vote.is_deciding {
      @current == vote.stage and not @has_drained
    } else {
      @votes_for(vote.stage) == count
        and @current == earlier.current
        and @has_drained == earlier.has_drained
    })
    and (every other: Size {
      other == vote.stage or @votes_for(other) <= earlier.votes_for(other)
    })
    and if @current == vote.stage {
      @is_dosed or not is_like(reading, recipe.stages[vote.stage])
    } else {
      @is_dosed == earlier.is_dosed
    }
}

// Counts one second that can vote.
pub fn Recognizer.vote(edit self, recipe: Recipe, reading: Reading, is_full: Bool) -> Vote {
  claim @has_voted(old self, recipe, reading, is_full, result)

  index = @likeliest(recipe.stages, reading, is_full)
  stage = recipe.stages[index]
  count = (@votes.get(index) else 0) + 1
  @votes[index] = count
  if @current == index { @seconds_run += 1 }

  is_deciding = count >= votes_needed(recipe, index)
  if is_deciding {
    if @current != index { (@is_dosed, @seconds_run) = (false, count) }
    (@current, @has_drained) = (index, false)

    // A second with no temperature may be the very wash that other seconds have voted for.
    if reading.temperature is none { @votes[index] = 0 } else { @votes.clear() }
  }

  if @current == index and stage.conductivity.level(reading.conductivity) is :within | :high {
    @is_dosed = true
  }

  Vote { stage: index, is_deciding }
}

pub fn Recognizer.drain(edit self) { (@has_drained, @votes) = (true, Map()) }

// The current stage is back in the line, without waiting for its votes.
pub fn Recognizer.resume(edit self) { @has_drained = false }

type Liquid = water | chemical_of(stage: Size) | unknown_chemical

spec fn is_unlike_all(recipe: Recipe, reading: Reading, due: [Size]) -> Bool {
  every index in due {
    index < recipe.stages.size
      and not is_between(reading.temperature, recipe.stages[index].temperature)
      and not is_between(reading.conductivity, recipe.stages[index].conductivity)
  }
}

// Says what a reading that can vote is, if it's what a run of its own has settled at.
fn Recognizer.liquid(self, recipe: Recipe, reading: Reading, due: [Size]) -> Liquid {
  claim every wash in 0..recipe.stages.size {
    if is_misdosed_row(recipe, reading, wash) and is_unlike_all(recipe, reading, due) {
      result is :chemical_of(index) and index == wash
    }
  }

  stages = recipe.stages
  well_dosed = @nearest(stages, stage => stage.kind is not :rinse and fits(stage, reading))
  if well_dosed is some(index) { return :chemical_of(index) }

  strength = reading.conductivity else panic("the reading can vote")
  if not recipe.is_chemical(strength) { return :water }

  for index in due {
    if stages[index].temperature.has(reading.temperature)
        or stages[index].conductivity.has(strength) {
      return :chemical_of(index)
    }
  }

  // Washes may share a temperature, and then it's the one whose strength is closest.
  least_error = stages
    .filter_map(stage => if is_misdosed(stage, reading) {
      stage.conductivity.distance(strength)
    } else {
      none
    })
    .min()
  misdosed = @nearest(stages, stage => {
    is_misdosed(stage, reading) and stage.conductivity.distance(strength) == least_error
  })

  if misdosed is some(index) { :chemical_of(index) } else { :unknown_chemical }
}

// All of the run's flow is this wash, misdosed and not due, and it lasts long enough to be a stage.
pub spec fn Recognizer.is_stray(self, recipe: Recipe, run: [Reading], wash: Int) -> Bool {
  run.size >= time_to_settle(recipe, wash) and every position, reading in run {
    if recipe.shows_stillness(reading) {
      position >= time_to_settle(recipe, wash)
    } else {
      is_misdosed_row(recipe, reading, wash) and not could_be_due(recipe, reading, @next() - 1)
    }
  }
}

// Returns the wash that a whole run settled at, unless that was due. `self` and `is_full` are as
// they stood before the run.
pub fn Recognizer.stray_wash(self, recipe: Recipe, run: [Reading], is_full: Bool) -> Size? {
  claim every wash in 0..recipe.stages.size {
    if @is_stray(recipe, run, wash) { result == wash }
  }

  stages = recipe.stages

  // The next stage is due, and so is the rest of a wash that stopped short.
  var due = List<Size>()
  if not is_full and @current is some(index) and stages[index].kind is not :rinse {
    due.push(index)
  }

  if @due(stages) is some(index) { due.push(index) }

  var settled = Liquid.water, votes = Map<Liquid, Int>(), seconds = Map<Liquid, Int>()
  for position, reading in run {
    invariant every wash in 0..stages.size {
      if @is_stray(recipe, run, wash) {
        settled == :chemical_of(wash)
          or (settled is :water
            and (votes.get(:chemical_of(wash)) else 0) == position < time_to_settle(recipe, wash))
      }
    }

    // Only its temperature says which wash a misdosed one is.
    if reading.temperature is none or recipe.shows_stillness(reading) { continue }
    if not signs.can_vote(recipe, reading) { continue }
    liquid = @liquid(recipe, reading, due)
    votes.increment(liquid)
    seconds.increment(liquid)
    needed = if liquid is :chemical_of(index) {
      votes_needed(recipe, index)
    } else {
      recipe.settle_seconds
    }

    if votes[liquid] < needed { continue }
    votes.clear()

    // A wash that cools toward its end is still that wash.
    is_cooling = settled is :chemical_of(index)
      and stages[index].temperature.level(reading.temperature) is :low
      and seconds[liquid] < seconds[settled]
      and liquid is not :water
      and not stages.any(stage => fits(stage, reading))
    if not is_cooling { settled = liquid }
  }

  if settled is :chemical_of(index) and not due.has(index) { index } else { none }
}

// Whether chemical is flowing at a wash's temperature. Until then, a run is only warming up.
pub fn has_arrived(recipe: Recipe, reading: Reading, wash: Size) -> Bool {
  reading.conductivity is some(strength)
    and recipe.is_chemical(strength)
    and recipe.stages[wash].temperature.has(reading.temperature)
    and not recipe.shows_stillness(reading)
}

// Returns a reading as it would have been with the right dose for `wash`, if that names one.
pub fn with_right_dose(recipe: Recipe, reading: Reading, wash: Size?) -> Reading {
  claim if wash is none or recipe.stages.any(stage => is_like(reading, stage)) {
    identical(result, reading)
  }

  claim identical(result, Reading { ..reading, conductivity: result.conductivity })
  claim if wash is some(index)
      and recipe.has_no_look_alikes()
      and is_misdosed_row(recipe, reading, index) {
    is_only_like(recipe, result, index)
  }

  (some(index), some(strength)) = (wash, reading.conductivity) else return reading
  if not recipe.is_chemical(strength) or recipe.stages.any(stage => fits(stage, reading)) {
    return reading
  }

  Reading { ..reading, conductivity: recipe.stages[index].conductivity.min }
}
