// Chemical that gets into the line once the recipe's last rinse has earned its time.
import ./judge { good_seconds }
import ./recipe { Recipe, Stage }
import ./timeline { Second }

spec fn carries_chemical(second: Second, recipe: Recipe, rinse: Stage) -> Bool {
  any reading in second.readings {
    reading.flow is some(flow)
      and recipe.stages.any(stage => flow >= stage.flow.min / 10.0)
      and reading.conductivity is some(strength)
      and rinse.conductivity.max is some(allowed)
      and strength > allowed
  }
}

// The recipe ends with a rinse that earned its time, and `settle_seconds` of chemical in a row
// followed, whatever stage they were taken for.
pub spec fn took_in_chemical(recipe: Recipe, seconds: [Second]) -> Bool {
  last = recipe.stages.size - 1
  rinse = recipe.stages[last]
  rinse.kind is :rinse and any start in 0..=seconds.size - recipe.settle_seconds {
    good_seconds(seconds[..start], last, rinse) >= rinse.seconds
      and every position in start..start + recipe.settle_seconds {
        carries_chemical(seconds[position], recipe, rinse)
          and seconds[position].at - seconds[start].at == position - start
      }
  }
}
