// The example recipe, and readings for it, which the other tests share.
import ./reading { Reading, Value }
import ./recipe { Recipe }

pub const recipe_json: [u8] = embed "../examples/recipe.json"

pub fn parlor() -> Recipe {
  Recipe.parse(recipe_json) catch e { panic("{e}") }
}

pub fn pumped(temperature: Value, conductivity: Value) -> Reading {
  Reading { temperature, flow: 100.0, conductivity }
}

pub const detergent = pumped(70.0, 12.0)
pub const warm_water = pumped(40.0, 0.5)
