// What a row shows of the line, and which of a second's rows speaks for it.
import ./reading { Reading }
import ./recipe { Recipe, fits }
import ./timeline { Second }

// Of a second's rows, the one with the sign that's latest here decides its stage. So an air slug
// or a dropped value in one row can't hide what another saw.
pub type Sign =
  | unknown  // It has no flow value.
  | still
  | incomplete  // Something is flowing, but it can't say what.
  | water
  | chemical
  | wash  // It has the temperature and the strength of a wash.

pub fn sign(recipe: Recipe, reading: Reading) -> Sign {
  flow = reading.flow else return :unknown
  if recipe.is_still(flow) { return :still }

  (some(_), some(strength)) = (reading.temperature, reading.conductivity) else return :incomplete
  if recipe.stages.any(stage => stage.kind is not :rinse and fits(stage, reading)) { return :wash }
  if recipe.is_chemical(strength) { :chemical } else { :water }
}

// Returns the row that speaks for a second. If several have the same sign, it's the first.
pub fn telling(recipe: Recipe, second: Second) -> Reading {
  if second.readings.size == 1 { return second.readings[0] }
  second.readings.max_by(reading => Int(sign(recipe, reading))) else panic("a second has a row")
}

// Whether a second's last row took over as the one that speaks for it.
pub fn is_outranked(recipe: Recipe, second: Second) -> Bool {
  last = second.readings.size - 1
  rank = Int(sign(recipe, second.readings[last]))

  // Searching backward keeps this quick if a stuck clock puts a whole log in one second.
  second.readings[..last].find_last_where(reading => Int(sign(recipe, reading)) >= rank) is none
}
