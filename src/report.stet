// How a wash stands: each stage's bar and status, the verdict, and its likely causes.
import ./clock
import ./course
import ./faults
import ./judge
import ./leaks { Leak }
import ./outages
import ./reading { Sensor }
import ./signs
import ./strays
import ./stretches
import ./timeline { Second }
import ./unchecked { Grounds }
import ./wash { Wash }

pub type Status =
  | waiting
  | running
  | paused  // It stopped with time still to earn, and may yet resume.
  | done
  | fell_short
  | skipped
  | out_of_order(after: Size)

pub fn Status.is_failure(self) -> Bool { self is :fell_short | :skipped | :out_of_order(_) }

pub data Bar { earned: Size, status: Status }

pub type Verdict =
  | not_started
  | washing
  | cannot_pass  // A stage has failed, and the washer is still going.
  | passed
  | failed

pub data Cause { subject: Text, explanation: Text }

pub type Report {
  pub readonly grounds: Grounds,
  pub readonly bars: List<Bar>,
  pub readonly verdict: Verdict,
  pub readonly causes: List<Cause>,
}

fn has_reached(wash: Wash, index: Int) -> Bool {
  wash.timeline.seconds.any(second => second.stage is some(stage) and stage >= index)
}

// The log itself shows the wash's end.
pub fn has_ended(wash: Wash) -> Bool {
  wash.activity() is :drained
    and (has_reached(wash, wash.recipe.stages.size - 1)
      or wash.still_seconds() >= wash.recipe.end_seconds)
}

fn bar(wash: Wash, index: Size, is_over: Bool) -> Bar {
  require index < wash.recipe.stages.size
  claim result.earned == judge.earned(wash.recipe, wash.timeline, index)

  // A stage is never marked done with time still to earn.
  claim if result.status is :done { result.earned >= wash.recipe.stages[index].seconds }

  earned = judge.earned(wash.recipe, wash.timeline, index)
  has_run = wash.timeline.seconds.any(second => second.stage == index)
  is_past = is_over or has_reached(wash, index + 1)
  status: Status = if judge.overtaken_by(wash.timeline, index) is some(later) {
    :out_of_order(later)
  } else if earned >= wash.recipe.stages[index].seconds {
    :done
  } else {
    unfinished_status(has_run, is_past, wash.activity() is :drained)
  }

  Bar { earned, status }
}

table unfinished_status(has_run: Bool, is_past: Bool, is_drained: Bool) -> Status {
  false | false | _     => :waiting
  false | true  | _     => :skipped
  true  | true  | _     => :fell_short
  true  | false | true  => :paused
  true  | false | false => :running
}

// Returns a second's stage, if a whole row at that stage's temperature bears it out. Its strength
// isn't asked, since a wash out of its turn has the same causes at any dose.
fn sure_stage(wash: Wash, second: Second) -> Size? {
  index = try second.stage
  range = wash.recipe.stages[index].temperature
  is_sure = second.readings.any(row => row.is_complete() and range.has(row.temperature))
  if is_sure { index } else { none }
}

// Counts the seconds in which a stage could have run in its turn without being seen. Those have no
// row with all three values, and don't show a still line.
fn blind_seconds(wash: Wash, index: Size) -> Int {
  all = wash.timeline.seconds
  start = all.find_last_where(second => sure_stage(wash, second) is some(other) and other < index)
  rest = all[(start else 0)..]
  end = rest.find_where(second => sure_stage(wash, second) is some(other) and other > index)
  turn = if end is some(last) { rest[..last + 1] } else { rest }
  seen = turn.count(second => {
    second.readings.any(row => row.is_complete())
      or wash.recipe.shows_stillness(signs.telling(wash.recipe, second))
  })

  first = turn.first() else return 0
  turn[turn.size - 1].at - first.at + 1 - seen
}

fn explain_skip(wash: Wash, index: Size) -> Text {
  blind = blind_seconds(wash, index)
  if blind >= wash.recipe.stages[index].seconds {
    "never seen, but readings are missing for {clock.text(blind)}. Check the probes and the logger."
  } else {
    "skipped. Check the washer's program and this stage's fill valve."
  }
}

fn explain_shortfall(wash: Wash, index: Size) -> List<Text> {
  stage = wash.recipe.stages[index]
  var explanations =
    faults.find(wash.recipe, wash.timeline, index).map(found => found.explain(stage))
  lost = wash.timeline.seconds[..judge.bar_start(wash.recipe, wash.timeline, index)]
  if lost.any(second => second.stage == index and judge.is_good(second, stage)) {
    explanations.insert(
      0,
      "chemical came in during it, so its time began again. Check the dosing pumps.",
    )
  }

  explanations
}

// After the last rinse, any wash is out of order, and has that for its cause.
fn is_named_as_wash(wash: Wash, leak: Leak) -> Bool {
  wash.timeline.seconds[leak.first..leak.last + 1].any(
    second => second.stage is some(index) and wash.recipe.stages[index].kind is not :rinse
  )
}

// `logged` is the same wash as its log has it, which shows what the sensors missed.
fn washer_causes(wash: Wash, bars: [Bar], is_called_over: Bool, logged: Wash) -> List<Cause> {
  stages = wash.recipe.stages
  var causes = List<Cause>()
  for index, stage in stages {
    explanations: List<Text> = match bars[index].status {
      :waiting | :running | :paused | :done => []
      :fell_short => explain_shortfall(wash, index)
      :skipped => [explain_skip(logged, index)]
      :out_of_order(later) => [
        "ran after {stages[later].name}. Check the washer's program, and look for swapped drums.",
      ]
    }

    for explanation in explanations { causes.push(Cause { subject: stage.name, explanation }) }
  }

  if wash.may_be_warming_up() and not is_called_over { return causes }

  found_leaks = leaks.find(wash.recipe, wash.timeline.seconds).leaks
  if found_leaks.any(leak => not is_named_as_wash(wash, leak)) {
    rinse = stages[stages.size - 1]
    causes.push(Cause {
      subject: "Leak",
      explanation: "chemical got into the line after {rinse.name}. Check the dosing pumps.",
    })
  }

  causes
}

fn is_out_of_order(bars: [Bar]) -> Bool { bars.any(shown => shown.status is :out_of_order(_)) }

// Returns the wash and its bars as they would be if the liquid that the flow meter missed had been
// standing still, provided that would mend a broken order.
fn mended_by_standing(wash: Wash, bars: [Bar], is_called_over: Bool) -> (Wash, List<Bar>)? {
  if not is_out_of_order(bars) { return none }
  standing = try outages.if_standing(wash)
  is_over = is_called_over or has_ended(standing)
  its_bars = List.filled_by(bars.size, index => bar(standing, index, is_over))
  if is_out_of_order(its_bars) { none } else { (standing, its_bars) }
}

// Returns one cause for any sensors that made it a wash and any that were `silent` throughout.
fn sensor_causes(grounds: Grounds, silent: [Sensor]) -> List<Cause> {
  (sensors, harm) = match grounds {
    :flow => (copy silent, "With a sensor out for the whole wash, no stage could earn its time.")
    :unchecked_seconds(dead) => (
      dead + silent.filter(sensor => not dead.has(sensor)),
      "With a sensor out, milk may have run unseen.",
    )
  }

  if sensors.is_empty() { return [] }
  names = sensors.map(sensor => "the {sensor.device}").join(" and ")
  [Cause { subject: "Sensor", explanation: "check {names}. {harm}" }]
}

const meter_cause = Cause {
  subject: "Log",
  explanation: "the flow meter was out, and the liquid may only have been standing. "
    + "If it flowed, it was a wash out of its turn. Check the meter and its cable.",
}

const clock_cause = Cause {
  subject: "Log",
  explanation: "its clock went back, so the order is unknown. Start a new log for each wash.",
}

// Returns all of a wash's causes, in the order that they're shown.
fn likely_causes(
  wash: Wash,
  grounds: Grounds,
  bars: [Bar],
  verdict: Verdict,
  is_called_over: Bool,
) -> List<Cause> {
  if verdict is :passed { return [] }

  silent = if verdict is :failed | :cannot_pass {
    outages.silent_sensors(wash, grounds)
  } else {
    []
  }

  of_sensors = sensor_causes(grounds, silent)
  of_clock: List<Cause> = if wash.has_clock_gone_back() { [clock_cause] } else { [] }
  if not silent.is_empty() {
    // Two sensors can't tell the stages apart, so what they say of any stage may be false.
    of_sensors + of_clock
  } else if mended_by_standing(wash, bars, is_called_over) is some((standing, its_bars)) {
    // Standing liquid misleads recognition from there on, so the washer is judged without it.
    of_sensors + [meter_cause] + of_clock + washer_causes(standing, its_bars, is_called_over, wash)
  } else {
    of_sensors + of_clock + washer_causes(wash, bars, is_called_over, wash)
  }
}

// `is_called_over` ends the wash for a reason that isn't in the log, such as a key press. The
// `grounds` only affect the causes.
pub fn Report.of(wash: Wash, is_called_over: Bool = false, grounds: Grounds = :flow) -> Report {
  claim (result.verdict is :passed)
    == (judge.passes(wash.recipe, wash.timeline)
      and not wash.has_clock_gone_back()
      and leaks.find(wash.recipe, wash.timeline.seconds).leaks.is_empty())
  claim result.bars.size == wash.recipe.stages.size
  claim every index, shown in result.bars {
    shown.earned == judge.earned(wash.recipe, wash.timeline, index)
  }

  claim if is_called_over { result.verdict is :passed | :failed }

  // A line that took in chemical after its last rinse never passes.
  claim if leaks.took_in_chemical(wash.recipe, wash.timeline.seconds) { result.verdict is :failed }

  // Nor does one that wasn't rinsed in full after its last chemical, whenever that came.
  claim if result.verdict is :passed { leaks.is_rinsed_out(wash.recipe, wash.timeline.seconds) }

  // A wash that the readings show out of its turn never passes, whatever it was taken for.
  claim if wash.recipe.drain_seconds > 1 and result.verdict is :passed {
    stretches.has_stretches_in_turn(wash.recipe, wash.timeline.seconds)
      and not stretches.has_swapped_washes(wash.recipe, wash.timeline.seconds)
  }

  // Nor does it because its dose was wrong too.
  claim if wash.recipe.has_no_look_alikes()
      and strays.has_stray_run(wash.recipe, wash.timeline.seconds) {
    result.verdict is not :passed
  }

  // A wash that follows any recipe passes.
  claim if wash.recipe.has_no_look_alikes()
      and course.follows_recipe(wash.recipe, wash.timeline.seconds)
      and not wash.has_clock_gone_back() {
    result.verdict is :passed
  }

  proof strays.stray_run_breaks_order(wash.recipe, wash.timeline.seconds)
  proof course.faultless_wash_passes(wash.recipe, wash.timeline)
  is_over = is_called_over or has_ended(wash)
  bars = List.filled_by(wash.recipe.stages.size, index => bar(wash, index, is_over))
  found_leaks = leaks.find(wash.recipe, wash.timeline.seconds).leaks
  verdict: Verdict = if wash.has_clock_gone_back() or not found_leaks.is_empty() {
    :failed
  } else if judge.passes(wash.recipe, wash.timeline) {
    :passed
  } else if is_over {
    :failed
  } else if bars.any(shown => shown.status.is_failure()) {
    :cannot_pass
  } else if wash.activity() is :waiting {
    :not_started
  } else {
    :washing
  }

  causes = likely_causes(wash, grounds, bars, verdict, is_called_over)
  Report { grounds, bars, verdict, causes }
}
