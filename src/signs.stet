// What a row shows of the line, and which of a second's rows speaks for it.
import ./reading { Reading }
import ./recipe { Recipe, fits, is_like, meets_all_three }
import ./strays { is_misdosed_row }
import ./stretches { holds_wash, is_flowing, is_only_like }
import ./timeline { Second }

// Of a second's rows, the one with the sign that's latest here decides its stage. So an air slug
// or a dropped value in one row can't hide what another saw.
pub type Sign =
  | unknown  // It has no flow value.
  | still
  | incomplete  // Something is flowing, but it can't say what.
  | water
  | chemical
  | wash  // It has all three values, and the temperature and strength of a wash.

pub fn sign(recipe: Recipe, reading: Reading) -> Sign {
  claim every wash in 0..recipe.stages.size {
    if is_misdosed_row(recipe, reading, wash) { result is :chemical }
  }

  claim (result is :still) == recipe.shows_stillness(reading)
  claim every stage in recipe.stages {
    if recipe.has_no_look_alikes() and meets_all_three(reading, stage) {
      result == if stage.kind is :rinse { :water } else { :wash }
    }
  }

  claim (result is :wash)
    == (is_flowing(recipe, reading)
      and recipe.stages.any(stage => stage.kind is not :rinse and is_like(reading, stage)))

  if recipe.shows_stillness(reading) { return :still }
  if not can_vote(recipe, reading) {
    return if reading.flow is none { :unknown } else { :incomplete }
  }

  if not reading.is_complete() { return :chemical }
  if recipe.stages.any(stage => stage.kind is not :rinse and fits(stage, reading)) { return :wash }
  if reading.conductivity is some(strength) and recipe.is_chemical(strength) {
    :chemical
  } else {
    :water
  }
}

// A row that lacks a value earns nothing, but its other two may still show a wash. If it had no say
// then, a failed probe would hide a wash out of its turn.
pub fn can_vote(recipe: Recipe, reading: Reading) -> Bool {
  strength = reading.conductivity else return false
  reading.is_complete() or recipe.stages.any(stage => {
    shows_it = if reading.temperature is none {
      reading.flow is not none and stage.conductivity.has(strength)
    } else {
      stage.temperature.has(reading.temperature)
        and (stage.conductivity.has(strength) or recipe.is_chemical(strength))
    }

    stage.kind is not :rinse and shows_it
  })
}

// With no flow value, only a row that can vote is taken to be flowing.
pub fn shows_flow(recipe: Recipe, reading: Reading) -> Bool {
  not recipe.shows_stillness(reading) and (reading.flow is not none or can_vote(recipe, reading))
}

// Returns the row that speaks for a second. If several have the same sign, it's the first.
pub fn telling(recipe: Recipe, second: Second) -> Reading {
  claim any row in second.readings { identical(row, result) }

  // No other row can hide one that shows a wash.
  claim every wash in 0..recipe.stages.size {
    if holds_wash(recipe, second.readings, wash) {
      is_flowing(recipe, result) and is_only_like(recipe, result, wash)
    }
  }

  if second.readings.size == 1 { return second.readings[0] }
  second.readings.max_by(reading => Int(sign(recipe, reading))) else panic("a second has a row")
}

// Whether a second's last row took over as the one that speaks for it.
pub fn is_outranked(recipe: Recipe, second: Second) -> Bool {
  claim if second.readings.size > 1
      and sign(recipe, second.readings[0])
        == sign(recipe, second.readings[second.readings.size - 1]) {
    not result
  }

  claim every wash in 0..recipe.stages.size {
    if not result and holds_wash(recipe, second.readings, wash) {
      holds_wash(recipe, second.readings[..second.readings.size - 1], wash)
    }
  }

  last = second.readings.size - 1
  rank = Int(sign(recipe, second.readings[last]))

  // Searching backward keeps this quick if a stuck clock puts a whole log in one second.
  second.readings[..last].find_last_where(reading => Int(sign(recipe, reading)) >= rank) is none
}
