// What the tests that read a whole log share.
import ./feed { Feed }
import ./printout
import ./recipe { Recipe }
import ./samples { all_day, header, parlor }
import ./wash { Wash }

pub fn fed(contents: [u8], recipe: Recipe = parlor()) -> Feed {
  var made = Feed.new(recipe)
  made.update(contents)
  made
}

// Returns the rows of a log that's one wash.
pub fn wash_in(whole: Feed) -> Wash {
  :one_wash(wash, _) = whole.intake.recording else panic("it runs all day")
  wash.value
}

pub fn fed_in(zone: Str, rows: Str, recipe: Recipe = all_day()) -> Feed {
  fed(header + rows, Recipe { ..recipe, time_zone: zone })
}

// Returns what --report prints.
pub fn text_of(whole: Feed) -> Text { printout.text(whole, whole.history()) }

// Any step up to 15 is no jump.
pub type Step = Int where -20 <= it <= 20
