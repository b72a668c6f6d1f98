// Lasting chemical in a recipe's closing rinse. It empties a bar that isn't full yet, and after
// that it's a leak.
import ./judge { good_seconds }
import ./recipe { Recipe, Stage, meets_all_three }
import ./timeline { Second }

// A row shows flow that's stronger than this rinse allows.
pub spec fn is_too_strong(second: Second, recipe: Recipe, rinse: Stage) -> Bool {
  any reading in second.readings {
    reading.flow is some(flow)
      and recipe.stages.any(stage => flow >= stage.flow.min / 10.0)
      and reading.conductivity is some(strength)
      and rinse.conductivity.max is some(allowed)
      and strength > allowed
  }
}

// These positions hold chemical, in one second after another.
spec fn is_unbroken(recipe: Recipe, seconds: [Second], start: Int, end: Int) -> Bool {
  0 <= start and end <= seconds.size and every position in start..end {
    is_too_strong(seconds[position], recipe, recipe.stages[recipe.stages.size - 1])
      and seconds[position].at - seconds[start].at == position - start
  }
}

// `start..end` ends with chemical, and holds `at_least` seconds of it but none that the rinse
// earned.
spec fn is_spell(recipe: Recipe, seconds: [Second], start: Int, end: Int, at_least: Int) -> Bool {
  last = recipe.stages.size - 1
  rinse = recipe.stages[last]
  rinse.kind is :rinse
    and 0 <= start < end <= seconds.size
    and is_too_strong(seconds[end - 1], recipe, rinse)
    and good_seconds(seconds[start..end], last, rinse) == 0
    and seconds[start..end].count(second => is_too_strong(second, recipe, rinse)) >= at_least
}

pub spec fn follows_spell(recipe: Recipe, seconds: [Second], position: Int) -> Bool {
  opaque

  any start in 0..position {
    is_spell(recipe, seconds, start, position, recipe.settle_seconds)
  }
}

// Below `end`, the last stage earned its whole time with no spell of chemical to interrupt it.
pub spec fn has_filled(recipe: Recipe, seconds: [Second], end: Int) -> Bool {
  last = recipe.stages.size - 1
  end <= seconds.size and any full in 0..=end {
    any start in 0..full {
      good_seconds(seconds[start..full], last, recipe.stages[last]) >= recipe.stages[last].seconds
        and every position in start + 1..=full { not follows_spell(recipe, seconds, position) }
    }
  }
}

// The recipe ends with a rinse that earned its time, and `settle_seconds` of chemical in a row
// followed, whatever stage they were taken for.
pub spec fn took_in_chemical(recipe: Recipe, seconds: [Second]) -> Bool {
  recipe.stages[recipe.stages.size - 1].kind is :rinse
    and any start in 0..=seconds.size - recipe.settle_seconds {
      has_filled(recipe, seconds, start)
        and is_unbroken(recipe, seconds, start, start + recipe.settle_seconds)
    }
}

// If the recipe ends with a rinse, that had its whole time after any `settle_seconds` of chemical
// in a row.
pub spec fn is_rinsed_out(recipe: Recipe, seconds: [Second]) -> Bool {
  last = recipe.stages.size - 1
  rinse = recipe.stages[last]
  rinse.kind is not :rinse or every end in recipe.settle_seconds..=seconds.size {
    if is_unbroken(recipe, seconds, end - recipe.settle_seconds, end) {
      good_seconds(seconds[end..], last, rinse) >= rinse.seconds
    }
  }
}

type Rinsing = chemical | clear | unseen

fn rinsing_in(second: Second, recipe: Recipe, rinse: Stage) -> Rinsing {
  claim (result is :chemical) == is_too_strong(second, recipe, rinse)
  spec is_met = (any stage in recipe.stages { identical(stage, rinse) })
    and every reading in second.readings { meets_all_three(reading, rinse) }
  claim if is_met { result is :clear }

  var found = Rinsing.unseen
  for index, reading in second.readings {
    invariant if is_met and index > 0 { found is :clear }

    if reading.flow is none or recipe.shows_stillness(reading) { continue }
    match rinse.conductivity.level(reading.conductivity) {
      :high => return :chemical
      :low | :within => found = :clear
      :missing => {}
    }
  }

  found
}

// The positions of a leak's first and last seconds.
pub data Leak { first: Size, last: Size }

// The closing rinse's bar counts the seconds from position `bar_start` on.
pub data Found { bar_start: Size = 0, leaks: List<Leak> = [] }

// It's lasting chemical that came once the last rinse's bar was full.
spec fn is_real(leak: Leak, recipe: Recipe, seconds: [Second], bar_start: Int) -> Bool {
  last = recipe.stages.size - 1
  rinse = recipe.stages[last]
  is_spell(recipe, seconds, leak.first, leak.last + 1, recipe.settle_seconds)
    and 0 <= bar_start <= leak.first
    and good_seconds(seconds[bar_start..leak.first], last, rinse) >= rinse.seconds
}

// Clear flow ends a spell of chemical. A gap between slugs or a dropped reading doesn't, unless
// it's as long as a drain.
pub fn find(recipe: Recipe, seconds: [Second]) -> Found {
  claim if took_in_chemical(recipe, seconds) { not result.leaks.is_empty() }

  // Lasting chemical either empties the bar or is a leak.
  claim if recipe.stages[recipe.stages.size - 1].kind is :rinse and result.leaks.is_empty() {
    every end in result.bar_start + 1..=seconds.size {
      not is_unbroken(recipe, seconds, end - recipe.settle_seconds, end)
    }
  }

  // Nothing else empties it, and a full one is never emptied.
  claim result.bar_start <= seconds.size
  claim result.bar_start == 0 or follows_spell(recipe, seconds, result.bar_start)
  claim not has_filled(recipe, seconds, result.bar_start)

  // A clean line is never blamed, and nor are leftovers that the rinse is still carrying out.
  claim every leak in result.leaks { is_real(leak, recipe, seconds, result.bar_start) }

  index = recipe.stages.size - 1
  rinse = recipe.stages[index]
  if rinse.kind is not :rinse { return Found {} }

  var leaks = List<Leak>(), latest = Leak { first: 0, last: 0 }, count = 0
  var bar_start: Size = 0, earned = 0
  for position, second in seconds {
    invariant count >= 0 and bar_start <= position
    invariant earned == good_seconds(seconds[bar_start..position], index, rinse)
    invariant bar_start == 0 or follows_spell(recipe, seconds, bar_start)
    invariant not has_filled(recipe, seconds, bar_start)
    invariant leaks.is_empty() or earned >= rinse.seconds
    invariant every leak in leaks { is_real(leak, recipe, seconds, bar_start) }
    invariant if count > 0 {
      latest.last < position
        and is_spell(recipe, seconds, latest.first, latest.last + 1, count)
        and good_seconds(seconds[latest.first..position], index, rinse) == 0
    }

    invariant every start in 0..position {
      if is_unbroken(recipe, seconds, start, position) {
        count >= position - start and latest.last == position - 1
      }
    }

    invariant every end in bar_start + 1..=position {
      if is_unbroken(recipe, seconds, end - recipe.settle_seconds, end) { not leaks.is_empty() }
    }

    if second.stage == index and judge.is_good(second, rinse) { earned += 1 }
    rinsing = rinsing_in(second, recipe, rinse)
    if rinsing is :clear { count = 0 }
    if rinsing is not :chemical { continue }

    if count == 0 or second.at - seconds[latest.last].at > recipe.drain_seconds {
      (latest.first, count) = (position, 0)
    }

    latest.last = position
    count += 1
    if count < recipe.settle_seconds { continue }

    if earned < rinse.seconds {
      (bar_start, earned) = (position + 1, 0)
    } else {
      if count > recipe.settle_seconds { _ = leaks.pop() }
      leaks.push(latest)
    }
  }

  Found { bar_start, leaks }
}
