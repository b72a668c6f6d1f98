// Follows a log that runs all day, a row at a time.
import ./history { Entry, History, are_cut_from, entries_with, follow_each_other, share_nothing }
import ./ignored { IgnoredRun }
import ./reading { Reading }
import ./recipe { Milking, Recipe }
import ./splitter { Splitter }
import ./ticks { Tick, seconds_of }
import ./timeline { Second, Time, adds_row, has_same_rows, is_backward }
import ./wash { Backward }

pub type Day {
  settled: List<Frozen<Entry>> = [],  // No later row can change these.
  splitter: Splitter,
  latest: Tick? = none,  // It may get more rows, so the splitter doesn't have it yet.
}
  claim share_nothing(@settled) and follow_each_other(@settled)
  claim every entry in @settled {
    @splitter.first_start() is some(next) and entry.is_before(next)
  }
  claim @splitter.is_before(@latest?.at else 0)
  claim are_cut_from(@settled, @splitter.ticks())
  claim @latest is not none or @splitter.ticks().size == 0

pub spec fn Day.ticks(self) -> [Tick] {
  @splitter.ticks() + if @latest is some(latest) { [latest] } else { [] }
}

// Every row that has been recorded, though only a wash keeps its own.
pub spec fn Day.seconds(self) -> [Second] { seconds_of(@ticks()) }

pub fn Day.new(take recipe: Recipe, take milking: Milking) -> Day {
  claim result.seconds().size == 0

  Day { splitter: Splitter.new(recipe, milking) }
}

pub fn Day.recipe(self) -> read Recipe { @splitter.recipe }

pub fn Day.last_time(self) -> Time? {
  claim result == @seconds().last()?.at

  @latest?.at
}

pub fn Day.add(
  edit self,
  at: Time,
  written: Str,
  reading: Reading,
  ignored_run: IgnoredRun? = none,
) {
  // Only a row that goes back in time is left out, and any other is kept as it came.
  claim fails == is_backward((old self).seconds(), at)
  claim if fails { identical(@seconds(), (old self).seconds()) }
  claim if succeeds { adds_row((old self).seconds(), @seconds(), at, reading) }

  if edit @latest is some(latest) and at <= latest.at {
    if at < latest.at {
      latest.backward_rows += 1
      fail Backward {}
    }

    latest.readings.push(reading)
    return
  }

  if replace(edit @latest, Tick { at, written, readings: [reading], ignored_run }) is some(whole) {
    proof history.stay_cut(@settled, @splitter.ticks(), [whole])
    @splitter.add(whole, @settled)
  }

  spec given = @splitter.ticks()
  while @splitter.take_settled() is some(part) {
    invariant identical(@splitter.ticks(), given) and are_cut_from(@settled, given)

    entry = Entry.of(@splitter.recipe, part, @settled, false)
    proof history.is_cut_as_its_part(entry, part, given, @settled.last()?.kind is :milking(_))
    @settled.push(Frozen.of(entry))
  }
}

// Returns the entries as they would stand if the latest second got no more rows. Only the last few
// are judged afresh.
pub fn Day.history(self, is_called_over: Bool = false) -> History {
  claim share_nothing(result.entries) and follow_each_other(result.entries)
  claim are_cut_from(result.entries, @ticks())
  claim every entry in result.entries { @last_time() is some(last) and entry.is_before(last + 1) }

  var splitter = copy @splitter
  latest = @latest else return History {}
  splitter.add(latest, @settled)
  splitter.stop_counting(latest.at, @settled)
  proof history.stay_cut(@settled, @splitter.ticks(), [latest])
  (early_milk, seconds_to_end) = (splitter.early_milk(), splitter.seconds_to_end(latest.at))
  parts = splitter.into_parts()
  entries = entries_with(@splitter.recipe, @settled, parts, is_called_over, proof_only(@ticks()))
  History { entries, early_milk, seconds_to_end }
}
