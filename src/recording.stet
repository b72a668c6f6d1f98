// The rows that have been recorded. They're one wash, or a day if the recipe has `milking`.
import ./day { Day }
import ./history { History }
import ./ignored { IgnoredRun }
import ./recipe { Recipe }
import ./rows { Row }
import ./timeline { Second, Time, adds_row, is_backward }
import ./wash { Wash }

// One wash is shared with its entry. `written` is its first row's time, as the log has it.
pub type Recording = one_wash(wash: Frozen<Wash>, written: Text) | all_day(day: Day)

pub spec fn Recording.seconds(self) -> [Second] {
  match self {
    :one_wash(wash, _) => wash.timeline.seconds
    :all_day(day) => day.seconds()
  }
}

pub fn Recording.new(take recipe: Recipe) -> Recording {
  claim result.seconds().size == 0 and identical(result.recipe(), old recipe)

  if recipe.milking is some(milking) {
    :all_day(Day.new(recipe, milking))
  } else {
    :one_wash(Frozen.of(Wash.new(recipe)), "")
  }
}

pub fn Recording.recipe(self) -> read Recipe {
  match self {
    :one_wash(wash, _) => wash.recipe
    :all_day(day) => day.recipe()
  }
}

pub fn Recording.last_time(self) -> Time? {
  claim result == @seconds().last()?.at

  match self {
    :one_wash(wash, _) => wash.timeline.seconds.last()?.at
    :all_day(day) => day.last_time()
  }
}

// Fails if the row goes back in time. `ignored_run` is the latest one before it.
pub fn Recording.add(edit self, at: Time, row: Row, ignored_run: IgnoredRun?) {
  claim fails == is_backward((old self).seconds(), at)
  claim if fails { identical(@seconds(), (old self).seconds()) }
  claim if succeeds { adds_row((old self).seconds(), @seconds(), at, row.reading) }
  claim identical(@recipe(), (old self).recipe())

  match edit self {
    :one_wash(wash, written) => {
      if written.is_empty() { written = row.written }
      wash.edit_value(rows => rows.add(at, row.reading))
    }
    :all_day(day) => day.add(at, row.written, row.reading, ignored_run)
  }
}

// `ignored_run` is the latest one in the log.
pub fn Recording.history(self, ignored_run: IgnoredRun?, is_called_over: Bool) -> History {
  match self {
    :one_wash(wash, written) => History.of_one_wash(wash, written, is_called_over)
    :all_day(day) => History { ..day.history(is_called_over), ignored_run }
  }
}
