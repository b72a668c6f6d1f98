// The rules that have to hold of any recipe, tried on drawn ones.
import json
import ./course
import ./reading { Reading, Value }
import ./recipe { Kind, Range, Recipe, Stage }
import ./report { Report }
import ./samples { Spell, bar_times, repeated, spell, still, wash_of }

// With so few choices, stages often repeat, overlap, or share just a temperature or a strength.
type Band = Int where 0 <= it <= 3
type Brief = Int where 1 <= it <= 20
type Overrun = Int where 0 <= it <= 20  // It can be long enough to be taken for another stage.
type Spot = bottom | middle | top

// A stage of a recipe, and how a good wash runs it.
data Step {
  kind: Kind,
  heat: Band,
  strength: Band,
  is_wide: Bool,  // Its ranges reach into the next band.
  least_flow: Brief,
  seconds: Brief,
  spots: [Spot; 2],  // Its readings take turns between these parts of their ranges.
  extra_seconds: Overrun,
  drains: Bool,
}

type Steps = List<Step> where it.size <= 7
data Plan { first: Step, others: Steps, settle_seconds: Brief, drain_seconds: Brief }

fn Step.stage(self, name: Str) -> Stage {
  (coolest, weakest) = (F64(10 + 20 * @heat), F64(3 + 4 * @strength))
  Stage {
    name,
    kind: @kind,
    seconds: @seconds,
    temperature: Range { min: coolest, max: coolest + if @is_wide { 25.0 } else { 15.0 } },
    flow: Range { min: F64(10 * @least_flow) },
    conductivity: if @kind is :rinse {
      Range { min: 0.0, max: if @is_wide { 1.5 } else { 1.0 } }
    } else {
      Range { min: weakest, max: weakest + if @is_wide { 5.0 } else { 3.0 } }
    },
  }
}

// Returns the recipe and its steps, without any step that the program would refuse it for.
fn Plan.accepted(self) -> (Recipe, List<Step>) {
  var steps: List<Step> = [@first]
  var made = Recipe {
    name: "Drawn",
    stages: [@first.stage("0")],
    settle_seconds: @settle_seconds,
    drain_seconds: @drain_seconds,
  }

  for step in @others {
    longer = Recipe { ..made, stages: made.stages + [step.stage("{steps.size}")] }
    made = Recipe.parse(json.encode(longer)) catch recipe.LookAlikes(_) { continue }
    steps.push(step)
  }

  (made, steps)
}

fn value_at(range: Range, spot: Spot) -> Value {
  top = range.max else 500.0
  match spot {
    :bottom => range.min
    :middle => (range.min + top) / 2.0
    :top => top
  }
}

fn reading_at(stage: Stage, spot: Spot) -> Reading {
  Reading {
    temperature: value_at(stage.temperature, spot),
    flow: value_at(stage.flow, spot),
    conductivity: value_at(stage.conductivity, spot),
  }
}

fn is_within(value: Value?, range: Range) -> Bool {
  value is some(number) and range.min <= number <= (range.max else number)
}

fn is_like(stage: Stage, reading: Reading) -> Bool {
  is_within(reading.temperature, stage.temperature)
    and is_within(reading.conductivity, stage.conductivity)
}

fn drain(recipe: Recipe) -> List<Spell> { [spell(still, recipe.drain_seconds)] }

// Returns each stage's part of a good wash. A stage that looks like the last has a drain before it.
fn good_parts(recipe: Recipe, steps: [Step]) -> List<List<Spell>> {
  List.filled_by(steps.size, index => {
    step = steps[index]
    readings = step.spots.map(spot => reading_at(recipe.stages[index], spot))
    looks_alike = index > 0 and readings.any(reading => is_like(recipe.stages[index - 1], reading))
    seconds = recipe.stages[index].seconds + step.extra_seconds
    flow = List.filled_by(seconds, at => spell(readings[at % 2], 1))
    if step.drains or looks_alike { drain(recipe) + flow } else { flow }
  })
}

fn joined(parts: [List<Spell>]) -> List<Spell> { parts.flat_map(part => copy part) }

// Returns the report on a good wash that has a run of its own ahead of the stage at `place`.
fn with_run(recipe: Recipe, parts: [List<Spell>], place: Size, run: List<Spell>) -> Report {
  spells = joined(parts[..place]) + drain(recipe) + run + drain(recipe) + joined(parts[place..])
  Report.of(wash_of(spells, recipe), is_called_over: true)
}

test "a wash that follows any recipe passes, and loses no second" (plan: Plan) {
  (recipe, steps) = plan.accepted()
  done = wash_of(joined(good_parts(recipe, steps)), recipe)
  shown = Report.of(done)
  expect shown.verdict is :passed and shown.causes.is_empty()
  expect shown.bars.map(bar => Int(bar.earned))
    == steps.map(step => step.seconds + step.extra_seconds)

  // The proof that it passes has this for its condition.
  claim course.follows_recipe(recipe, done.timeline.seconds)
}

// Gives every stage time to be recognized well before its bar is full.
fn lengthened(take recipe: Recipe) -> Recipe {
  for edit stage in recipe.stages { stage.seconds += recipe.settle_seconds }
  recipe
}

// Returns a good wash with an upset in one stage, which has `left` seconds still to earn.
fn interrupted(
  recipe: Recipe,
  steps: [Step],
  index: Size,
  left: Size,
  upset: Spell,
) -> List<Spell> {
  var parts = good_parts(recipe, steps)
  parts[index].insert(parts[index].size - steps[index].extra_seconds - left, upset)
  joined(parts)
}

test "a pause before a bar is full changes no bar" (plan: Plan) {
  set_time_limit(120s)
  (brief, steps) = plan.accepted()
  recipe = lengthened(brief)
  undisturbed = Report.of(wash_of(joined(good_parts(recipe, steps)), recipe))
  for index, step in steps {
    for left in 1..=step.seconds {
      spells = interrupted(recipe, steps, index, left, spell(still, recipe.drain_seconds))
      shown = Report.of(wash_of(spells, recipe))
      expect (index, left, shown.verdict, bar_times(shown))
        == (index, left, :passed, bar_times(undisturbed))
    }
  }
}

// Strengths in halves of a mS/cm.
type Strength = Int where 0 <= it <= 50

test "a wash whose dose goes wrong partway is still that wash" (
  plan: Plan,
  strength: Strength,
  left: u8,
  seconds: u8,
  spot: Spot,
) {
  set_time_limit(120s)
  (brief, steps) = plan.accepted()
  recipe = lengthened(brief)
  undisturbed = Report.of(wash_of(joined(good_parts(recipe, steps)), recipe))
  for index, wash in recipe.stages {
    if wash.kind is :rinse { continue }
    for conductivity in [0.5, F64(strength) / 2.0] {
      misdosed = Reading { ..reading_at(wash, spot), conductivity }

      // The sensors can't tell it from another wash, or from the next stage coming early.
      is_wash = recipe.stages.any(stage => stage.kind is not :rinse and is_like(stage, misdosed))
      is_next = recipe.stages.get(index + 1) is some(next)
        and is_within(conductivity, next.conductivity)
        and (next.kind is not :rinse or is_like(next, misdosed))
      if is_wash or is_next { continue }

      upset = spell(misdosed, seconds)
      spells = interrupted(recipe, steps, index, 1 + left % steps[index].seconds, upset)
      shown = Report.of(wash_of(spells, recipe))
      expect (misdosed, shown.verdict, bar_times(shown))
        == (misdosed, :passed, bar_times(undisturbed))
    }
  }
}

// What comes between a stray's seconds, or is missing from them. The proofs only cover `steady`.
type Hitch = steady | slugs | gaps | no_conductivity | no_temperature | no_flow_value

fn run_of(recipe: Recipe, stray: Reading, hitch: Hitch) -> List<Spell> {
  beat: List<Spell> = match hitch {
    :steady => [spell(stray, 1)]
    :slugs => [spell(stray, 1), spell(still, recipe.drain_seconds - 1)]
    :gaps => [spell(stray, 1), spell(none, 30)]
    :no_conductivity => [spell(stray, 1), spell(Reading { ..stray, conductivity: none }, 2)]
    :no_temperature => [spell(stray, 1), spell(Reading { ..stray, temperature: none }, 2)]
    :no_flow_value => [spell(Reading { ..stray, flow: none }, 1)]
  }

  repeated(recipe.settle_seconds, beat)
}

// Strengths in halves of a mS/cm, from above what any of these recipes takes for water.
type Dose = Int where 4 <= it <= 50

test "a wash out of its turn in any recipe fails, at any dose" (
  plan: Plan,
  dose: Dose,
  spot: Spot,
  hitch: Hitch,
) {
  set_time_limit(120s)
  (recipe, steps) = plan.accepted()
  (stages, parts) = (recipe.stages, good_parts(recipe, steps))
  for wash in stages.filter(stage => stage.kind is not :rinse) {
    right = reading_at(wash, spot)
    for stray in [right, Reading { ..right, conductivity: F64(dose) / 2.0 }] {
      for place in 0..=stages.size {
        // More of the wash that has just run is in order, and so is the due stage with a fault.
        is_more = place > 0
          and stages[place - 1].kind is not :rinse
          and is_within(stray.temperature, stages[place - 1].temperature)
        is_due = stages.get(place) is some(due)
          and if stages.any(stage => is_like(stage, stray)) {
            is_like(due, stray)
          } else {
            is_within(stray.temperature, due.temperature)
              or is_within(stray.conductivity, due.conductivity)
          }

        if is_more or is_due { continue }

        shown = with_run(recipe, parts, place, run_of(recipe, stray, hitch))
        expect (place, stray, shown.verdict) == (place, stray, :failed)
      }
    }
  }
}

test "running a rinse again ahead of a wash is no fault, and stands in for no other stage" (
  plan: Plan,
  times: Band,
) {
  set_time_limit(120s)
  (recipe, steps) = plan.accepted()
  (stages, parts) = (recipe.stages, good_parts(recipe, steps))
  undisturbed = bar_times(Report.of(wash_of(joined(parts), recipe)))
  for place in 1..stages.size {
    if stages[place - 1].kind is not :rinse or stages[place].kind is :rinse { continue }

    // Water at a wash's temperature is that wash with an empty drum, if a like wash follows it.
    (rinse, wash) = (stages[place - 1], stages[place])
    is_as_warm = steps[place - 1].spots.any(spot => {
      is_within(value_at(rinse.temperature, spot), wash.temperature)
    })

    is_twice = stages[place + 1..].any(later => {
      steps[place].spots.any(spot => is_like(later, reading_at(wash, spot)))
    })

    if is_as_warm and is_twice { continue }

    again = repeated(times + 1, drain(recipe) + parts[place - 1])
    shown = with_run(recipe, parts, place, again)
    expect (place, shown.verdict, bar_times(shown)[place..])
      == (place, :passed, undisturbed[place..])

    // It can't make up for the wash or the stage after it, though a wash that overlaps one may.
    for missing in place..min(place + 2, stages.size) {
      var fewer = copy parts
      fewer[missing] = drain(recipe)
      if with_run(recipe, fewer, place, []).verdict is :passed { continue }
      expect (place, missing, with_run(recipe, fewer, place, again).verdict)
        == (place, missing, :failed)
    }
  }
}

test "a wash with no chemical reads the same if it cools to any earlier rinse's water" (
  plan: Plan,
  spot: Spot,
  seconds: u8,
) {
  set_time_limit(120s)
  (brief, steps) = plan.accepted()
  recipe = lengthened(brief)
  (stages, parts) = (recipe.stages, good_parts(recipe, steps))
  for index, wash in stages {
    if wash.kind is :rinse { continue }
    var others = copy parts
    others[index] = []
    undosed = spell(Reading { ..reading_at(wash, spot), conductivity: 0.5 }, wash.seconds)
    steady = with_run(recipe, others, index, [undosed])
    for rinse in stages[..index].filter(stage => stage.kind is :rinse) {
      // Water that's just like the next stage is that stage.
      cooled = reading_at(rinse, spot)
      is_next = stages.get(index + 1) is some(next) and is_like(next, cooled)
      if is_next or wash.temperature.level(cooled.temperature) is not :low { continue }

      shown = with_run(recipe, others, index, [undosed, spell(cooled, seconds)])
      expect (index, cooled, shown.bars) == (index, cooled, steady.bars)
    }
  }
}
