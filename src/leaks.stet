// Chemical that gets into the line once the recipe's last rinse has earned its time.
import ./judge { good_seconds }
import ./recipe { Recipe, Stage }
import ./timeline { Second }

pub spec fn carries_chemical(second: Second, recipe: Recipe, rinse: Stage) -> Bool {
  any reading in second.readings {
    reading.flow is some(flow)
      and recipe.stages.any(stage => flow >= stage.flow.min / 10.0)
      and reading.conductivity is some(strength)
      and rinse.conductivity.max is some(allowed)
      and strength > allowed
  }
}

// These positions hold chemical, in one second after another.
spec fn is_unbroken(recipe: Recipe, seconds: [Second], start: Int, end: Int) -> Bool {
  0 <= start and end <= seconds.size and every position in start..end {
    carries_chemical(seconds[position], recipe, recipe.stages[recipe.stages.size - 1])
      and seconds[position].at - seconds[start].at == position - start
  }
}

// The recipe ends with a rinse that earned its time, and `settle_seconds` of chemical in a row
// followed, whatever stage they were taken for.
pub spec fn took_in_chemical(recipe: Recipe, seconds: [Second]) -> Bool {
  last = recipe.stages.size - 1
  rinse = recipe.stages[last]
  rinse.kind is :rinse and any start in 0..=seconds.size - recipe.settle_seconds {
    good_seconds(seconds[..start], last, rinse) >= rinse.seconds
      and is_unbroken(recipe, seconds, start, start + recipe.settle_seconds)
  }
}

// If the recipe ends with a rinse, that had its whole time after any `settle_seconds` of chemical
// in a row.
pub spec fn is_rinsed_out(recipe: Recipe, seconds: [Second]) -> Bool {
  last = recipe.stages.size - 1
  rinse = recipe.stages[last]
  rinse.kind is not :rinse or every end in recipe.settle_seconds..=seconds.size {
    if is_unbroken(recipe, seconds, end - recipe.settle_seconds, end) {
      good_seconds(seconds[end..], last, rinse) >= rinse.seconds
    }
  }
}

// Returns the position of the first second after the recipe's last stage had earned its time.
fn after_last_stage(recipe: Recipe, seconds: [Second]) -> Size {
  spec last = recipe.stages.size - 1
  claim result <= seconds.size
  claim every start in 0..seconds.size {
    (start >= result)
      == (good_seconds(seconds[..start], last, recipe.stages[last]) >= recipe.stages[last].seconds)
  }

  index = recipe.stages.size - 1
  stage = recipe.stages[index]
  var earned = 0
  for position, second in seconds {
    if earned >= stage.seconds { return position }
    if second.stage == index and judge.is_good(second, stage) { earned += 1 }
  }

  seconds.size
}

type Flow = chemical | clear | unseen

fn flow_in(second: Second, recipe: Recipe, rinse: Stage) -> Flow {
  claim (result is :chemical) == carries_chemical(second, recipe, rinse)

  var found = Flow.unseen
  for reading in second.readings {
    if reading.flow is not some(flow) or recipe.is_still(flow) { continue }
    match rinse.conductivity.level(reading.conductivity) {
      :high => return :chemical
      :low | :within => found = :clear
      :missing => {}
    }
  }

  found
}

// The positions of a leak's first and last seconds.
pub data Leak { first: Size, last: Size }

// It follows the last rinse's full time, and holds `at_least` seconds of chemical.
spec fn is_real(leak: Leak, recipe: Recipe, seconds: [Second], at_least: Int) -> Bool {
  last = recipe.stages.size - 1
  rinse = recipe.stages[last]
  rinse.kind is :rinse
    and leak.first <= leak.last < seconds.size
    and good_seconds(seconds[..leak.first], last, rinse) >= rinse.seconds
    and seconds[leak.first..leak.last + 1].count(second => carries_chemical(second, recipe, rinse))
      >= at_least
}

// Clear flow ends a leak. A gap between slugs or a dropped reading doesn't, unless it's as long as
// a drain.
pub fn find(recipe: Recipe, seconds: [Second]) -> List<Leak> {
  claim if took_in_chemical(recipe, seconds) { not result.is_empty() }

  // A clean line is never blamed, and nor are leftovers that the rinse is still carrying out.
  claim every leak in result { is_real(leak, recipe, seconds, recipe.settle_seconds) }

  rinse = recipe.stages[recipe.stages.size - 1]
  if rinse.kind is not :rinse { return [] }

  var found = List<Leak>(), latest = Leak { first: 0, last: 0 }, count = 0
  from = after_last_stage(recipe, seconds)
  for position in from..seconds.size {
    invariant count >= 0
    invariant if count > 0 {
      latest.last < position and is_real(latest, recipe, seconds, count)
    }

    invariant every start in from..position {
      if is_unbroken(recipe, seconds, start, position) {
        count >= position - start and latest.last == position - 1
      }
    }

    invariant every start in from..=position - recipe.settle_seconds {
      if is_unbroken(recipe, seconds, start, start + recipe.settle_seconds) { not found.is_empty() }
    }

    flow = flow_in(seconds[position], recipe, rinse)
    if flow is :clear { count = 0 }
    if flow is not :chemical { continue }

    if count == 0 or seconds[position].at - seconds[latest.last].at > recipe.drain_seconds {
      (latest.first, count) = (position, 0)
    }

    latest.last = position
    count += 1
    if count > recipe.settle_seconds { _ = found.pop() }
    if count >= recipe.settle_seconds { found.push(latest) }
  }

  found
}
