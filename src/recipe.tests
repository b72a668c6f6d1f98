import ./samples { all_day, all_day_json, detergent, parlor, pumped, recipe_json }

// Returns why the example recipe is refused after this edit.
fn refusal(before: Str, after: Str) -> Text {
  _ = Recipe.parse(recipe_json.replace(before, after)) catch e { return "{e}" }
  "accepted"
}

test "a range includes both of its ends, and nothing beyond them" {
  wash = parlor().stages[1]
  expect wash.is_met_by(pumped(each(60.0, 85.0), each(9.0, 16.0)))
  expect not wash.is_met_by(pumped(each(59.999, 85.001), 12.0))
  expect not wash.is_met_by(pumped(70.0, each(8.999, 16.001)))
  expect wash.is_met_by(Reading { ..detergent, flow: 80.0 })
  expect not wash.is_met_by(Reading { ..detergent, flow: 79.999 })
}

test "a reading with a missing value meets nothing" {
  wash = parlor().stages[1]
  expect not wash.is_met_by(Reading { ..detergent, temperature: none })
  expect not wash.is_met_by(Reading { ..detergent, flow: none })
  expect not wash.is_met_by(Reading { ..detergent, conductivity: none })
}

test "a mistake in a recipe is refused, with its place" {
  expect refusal(`"max": 85`, `"max": 55`) == `"stages[1].temperature": min is above max`
  expect refusal(`"seconds": 240`, `"seconds": 0`).contains("stages[1].seconds")
  expect refusal(`"max": 85`, `"mx": 85`).contains("mx")
  expect refusal(`"max": 85`, `"max": 1e999`).contains("stages[1].temperature.max")
  expect refusal(`"min": 80`, `"min": 0`).contains("the flow's min must be above 0")
  expect refusal(`"acid"`, `"soap"`).contains("stages[3].kind")
  expect Recipe.parse(`{"name": "Empty", "stages": []}`) fails json.Error { path: "stages", .. }
}

test "a recipe in which plain water would pass for acid is refused" {
  expect refusal(`"min": 3,`, `"min": 1.5,`).contains(`"Acid wash" can't be told apart`)
  expect refusal(`"min": 3,`, `"min": 1.6,`) == "accepted"
}

test "a milking's flow needs a max below every stage's minimum" {
  expect Recipe { ..all_day(), milking: none } == parlor() and all_day().milking?.seconds == 300

  (flow, is_refused) = each((`8, "max": 79.9`, false), (`8, "max": 80`, true), ("8", true))
  edited = all_day_json.replace(`8, "max": 50`, flow)
  if is_refused {
    expect Recipe.parse(edited) fails FastMilk { .. }
  } else {
    _ = Recipe.parse(edited)
  }
}

test "a milking has to be slower than the gentlest stage" {
  var gentle = all_day()
  gentle.stages[3].flow.min = 50.0
  expect Recipe.parse(json.encode(gentle)) fails FastMilk { stage: "Acid wash" }
}

test "a time zone needs its standard name" {
  known = each("America/Chicago", "UTC", "US/Central")
  expect refusal(`"stages"`, "\"time_zone\": \"{known}\", \"stages\"") == "accepted"

  unknown = each("America/Chicgo", "", "America", "utc", "localtime", "posixrules", "-06:00")
  expect refusal(`"stages"`, "\"time_zone\": \"{unknown}\", \"stages\"").contains("time_zone")
}
