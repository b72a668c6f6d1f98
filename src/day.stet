// Follows a log that runs all day, a row at a time.
import ./history { Entry, History, entries_with, follow_each_other, share_nothing }
import ./parts { Splitter }
import ./reading { Reading }
import ./recipe { Milking, Recipe }
import ./ticks { Tick }
import ./timeline { Time }
import ./wash { Backward }

pub type Day {
  settled: List<Frozen<Entry>> = [],  // No later row can change these.
  splitter: Splitter,
  latest: Tick? = none,  // It may get more rows, so the splitter doesn't have it yet.
}
  claim share_nothing(@settled) and follow_each_other(@settled)
  claim every entry in @settled {
    @splitter.first_start() is some(next) and entry.is_before(next)
  }
  claim @splitter.is_before(@latest?.at else 0)

pub fn Day.new(take recipe: Recipe, take milking: Milking) -> Day {
  Day { splitter: Splitter.new(recipe, milking) }
}

pub fn Day.last_time(self) -> Time? { @latest?.at }

pub fn Day.add(edit self, at: Time, written: Str, reading: Reading) {
  if edit @latest is some(latest) and at <= latest.at {
    if at < latest.at {
      latest.refused += 1
      fail Backward {}
    }

    latest.readings.push(reading)
    return
  }

  if replace(edit @latest, Tick { at, written, readings: [reading] }) is some(whole) {
    @splitter.add(whole, @settled)
  }

  while @splitter.take_settled() is some(part) {
    @settled.push(Frozen.of(Entry.of(@splitter.recipe, part, @settled, false)))
  }
}

// Returns the entries as they would stand if the latest second got no more rows. Only the last few
// are judged afresh.
pub fn Day.history(self, is_called_over: Bool = false) -> History {
  claim share_nothing(result.entries) and follow_each_other(result.entries)

  var splitter = copy @splitter
  latest = @latest else return History {}
  splitter.add(latest, @settled)
  splitter.stop_counting(latest.at, @settled)
  History {
    early_milk: splitter.early_milk(),
    seconds_to_end: splitter.seconds_to_end(latest.at),
    entries: entries_with(@splitter.recipe, @settled, splitter.into_parts(), is_called_over),
  }
}
