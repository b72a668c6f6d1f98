// The entries of a log, and whether they leave the line clean.
import ./ignored { IgnoredRun }
import ./judge
import ./parts { Part, are_apart }
import ./purge
import ./recipe { Recipe }
import ./report { Report }
import ./splitter { EarlyMilk }
import ./ticks { Tick, has_lasting_chemical, has_rows_of, has_unbroken_chemical, wash_of }
import ./timeline { Time }
import ./unchecked { Grounds, grounds_in, has_unchecked_run }
import ./wash { Wash }

pub type Kind =
  | milking(is_on_unwashed_line: Bool)
  | flush
  | wash(report: Report, rows: Frozen<Wash>)

// The panel knows an entry by its start. So a wash that's the whole log starts with the log, and is
// the same entry before and after its first row comes.
pub type Start = with_log | at(Time)

pub data Entry {
  start: Start,
  written: Text,  // Its first row's time, as the log has it.
  length: Int,
  kind: Kind,
  has_clock_gone_back: Bool,  // Enough rows went back, in it or after it, to hide anything.

  // The rest only apply to a log that runs all day.
  has_ended: Bool = false,          // The log shows that nothing more can join it.
  passed_at: Time? = none,          // The second that gave it its pass.
  ignored_run: IgnoredRun? = none,  // The latest one before its start.
}

pub fn Entry.has_passed(self) -> Bool { @kind is :wash(report, _) and report.verdict is :passed }

// It would be no wash if its sensors had worked, and it hasn't passed.
pub fn Entry.is_only_unchecked(self) -> Bool {
  @kind is :wash(report, _) and report.grounds is :unchecked_seconds(_) and not @has_passed()
}

// It's over by then, and none of the rows that its bars count is from then on.
pub spec fn Entry.is_before(self, at: Int) -> Bool {
  @start is :at(start)
    and start + @length <= at
    and (if @passed_at is some(passed) { passed < at })
    and if @kind is :wash(_, wash) {
      every second in wash.timeline.seconds { second.at < at }
    }
}

pub spec fn Entry.has_no_earlier_rows(self) -> Bool {
  @start is :at(start)
    and @length > 0
    and if @kind is :wash(_, wash) {
      every second in wash.timeline.seconds { second.at >= start }
    }
}

// They're in order, no second is in two of them, and no wash has a row of another's.
pub spec fn share_nothing(entries: [Frozen<Entry>]) -> Bool {
  every later in 0..entries.size {
    entries[later].has_no_earlier_rows()
      and entries[later].start is :at(start)
      and every earlier in 0..later { entries[earlier].is_before(start) }
  }
}

// A wash has the rows of `log[first..end]`, which runs from its start to its last flow or beyond.
// Only one that `may_skip` leaves any out, and those are at its opening.
spec fn Entry.is_found_at(self, log: [Tick], first: Int, end: Int, may_skip: Bool) -> Bool {
  0 <= first < end <= log.size
    and @start is :at(start)
    and log[first].at == start
    and log[end - 1].at >= start + @length - 1
    and @kind is :wash(_, wash)
    and has_rows_of(wash.value, log[first..end], end - first - wash.timeline.seconds.size)
    and (may_skip or wash.timeline.seconds.size == end - first)
}

pub spec fn Entry.is_cut_from(self, log: [Tick], may_skip: Bool) -> Bool {
  opaque

  @kind is not :wash(_, _) or any first in 0..log.size {
    any end in first + 1..=log.size { @is_found_at(log, first, end, may_skip) }
  }
}

// Each wash has the log's own rows, less any that it opens with after a milking.
pub spec fn are_cut_from(entries: [Frozen<Entry>], log: [Tick]) -> Bool {
  every position in 0..entries.size {
    entries[position].is_cut_from(log, position > 0 and entries[position - 1].kind is :milking(_))
  }
}

// A wash has its part's rows.
pub spec fn Entry.has_rows_of(self, part: Part, may_skip: Bool) -> Bool {
  if @kind is :wash(_, _) and part.is_within_bounds() {
    not part.is_milking
      and if part.is_found_at(part.ticks, 0) {
        @is_found_at(part.ticks, 0, part.ticks.size, may_skip)
      }
  }
}

pub proof fn is_cut_as_its_part(entry: Entry, part: Part, log: [Tick], may_skip: Bool) {
  claim if part.is_within_bounds() and part.is_cut_from(log) and entry.has_rows_of(part, may_skip) {
    entry.is_cut_from(log, may_skip)
  }
}

pub proof fn stay_cut(entries: [Frozen<Entry>], log: [Tick], more: [Tick]) {
  require are_cut_from(entries, log)
  claim are_cut_from(entries, log + more)
}

// The entries are oldest first. They're shared, since the panel gets new ones every second.
pub data History {
  entries: List<Frozen<Entry>> = [],
  early_milk: EarlyMilk? = none,
  seconds_to_end: Int? = none,      // Flow that comes sooner joins the wash that's under way.
  ignored_run: IgnoredRun? = none,  // The latest one in the log.
}

pub fn History.newest_start(self) -> Start? { @entries.last()?.start }

// A wash has passed, and only flushes have come since, with the log's clock in order. Any run of
// ignored lines came before the pass.
spec fn is_washed(entries: [Frozen<Entry>], ignored_run: IgnoredRun?) -> Bool {
  any position in 0..entries.size {
    entries[position].kind is :wash(report, _)
      and report.verdict is :passed
      and (if ignored_run is some(run) {
        entries[position].passed_at is some(at) and run.after < at
      })
      and every later in position + 1..entries.size {
        entries[later].kind is :flush and not entries[later].has_clock_gone_back
      }
  }
}

// A flush comes on a clean line, and a milking is marked just if it doesn't, unless it's the first.
pub spec fn Entry.may_follow(self, before: [Frozen<Entry>]) -> Bool {
  match @kind {
    :milking(is_marked) => is_marked == (before.size > 0 and not is_washed(before, @ignored_run))
    :flush => is_washed(before, @ignored_run)
    :wash(_, _) => true
  }
}

pub spec fn follow_each_other(entries: [Frozen<Entry>]) -> Bool {
  every position in 0..entries.size { entries[position].may_follow(entries[..position]) }
}

pub fn History.is_clean(self) -> Bool {
  claim result == (is_washed(@entries, @ignored_run) and @early_milk is none)

  @early_milk is none and leaves_clean(@entries, @ignored_run)
}

// The entries would leave the line clean, but for lines that were ignored.
pub fn History.is_spoiled_by_ignored_run(self) -> Bool {
  leaves_clean(@entries, none) and not leaves_clean(@entries, @ignored_run)
}

fn leaves_clean(entries: [Frozen<Entry>], ignored_run: IgnoredRun?) -> Bool {
  claim result == is_washed(entries, ignored_run)

  entries.last_where(entry => entry.kind is not :flush or entry.has_clock_gone_back) is some(entry)
    and entry.has_passed()
    and if ignored_run is some(run) { entry.passed_at is some(at) and run.after < at } else { true }
}

// Without `milking`, the log is one wash.
pub fn History.of_one_wash(wash: Frozen<Wash>, written: Str, is_called_over: Bool) -> History {
  whole = Entry {
    start: :with_log,
    written,
    length: wash.timeline.span(),
    kind: :wash(Report.of(wash.value, is_called_over), wash),
    has_clock_gone_back: wash.has_clock_gone_back(),
  }

  History { entries: [Frozen.of(whole)] }
}

// Judges the part that follows the entries `before`. `is_called_over` is as for a report.
pub fn Entry.of(
  recipe: Recipe,
  part: Part,
  before: [Frozen<Entry>],
  is_called_over: Bool,
) -> Entry {
  claim result.start == :at(part.start)
  claim if part.is_within_bounds() {
    result.has_no_earlier_rows() and result.is_before(part.end + 1)
  }

  claim if result.kind is :wash(report, rows) {
    identical(report, Report.of(rows.value, part.has_ended or is_called_over, report.grounds))
  }

  // Lines that are ignored before the last bar is full don't spoil a pass, and any later ones do.
  claim result.ignored_run == part.ignored_run
  claim if result.has_passed() {
    result.kind is :wash(_, rows)
      and result.passed_at is some(at)
      and judge.was_filled_at(recipe, rows.timeline, at)
  }

  claim result.has_rows_of(part, before.last()?.kind is :milking(_))

  claim (result.kind is :milking(_)) == part.is_milking
  claim result.may_follow(before)

  // Lasting chemical is never let off as a flush.
  claim if result.kind is :flush { not has_unbroken_chemical(recipe, part.ticks) }

  // Nor is what a dead sensor could have hidden.
  claim if result.kind is :flush { not has_unchecked_run(recipe, part.ticks) }

  claim if result.kind is :wash(report, _) and part.has_ended {
    report.verdict is :passed | :failed
  }

  // Rows that go back in time could hide anything.
  claim if part.backward_rows >= recipe.settle_seconds {
    result.has_clock_gone_back and not result.has_passed()
  }

  was_clean = leaves_clean(before, part.ignored_run)
  kind: Kind = if part.is_milking {
    :milking(not was_clean and not before.is_empty())
  } else {
    is_over = part.has_ended or is_called_over
    rows = rows_of(recipe, part, before.last()?.kind is :milking(_), is_over)
    wash_or_flush(recipe, part, rows, was_clean, is_over)
  }

  passed_at = if kind is :wash(report, rows) and report.verdict is :passed {
    judge.filled_at(recipe, rows.timeline)
  } else {
    none
  }

  Entry {
    start: :at(part.start),
    written: part.written,
    length: part.last_flow - part.start + 1,
    kind,
    has_clock_gone_back: part.backward_rows >= recipe.settle_seconds,
    has_ended: part.has_ended,
    passed_at,
    ignored_run: part.ignored_run,
  }
}

// Returns the rows that a part is judged on, if it's no milking.
fn rows_of(recipe: Recipe, part: Part, is_after_milking: Bool, is_over: Bool) -> Wash {
  var rows = if is_after_milking {
    purge.wash_after_milking(recipe, part.ticks, is_over)
  } else {
    wash_of(recipe, part.ticks)
  }

  rows.count_backward_rows(part.backward_rows)
  rows
}

// On a clean line, it takes lasting chemical, unchecked seconds or a pass to make a wash.
fn wash_or_flush(
  recipe: Recipe,
  part: Part,
  take rows: Wash,
  was_clean: Bool,
  is_over: Bool,
) -> Kind {
  grounds: Grounds? = if not was_clean or has_lasting_chemical(recipe, part.ticks) {
    :flow
  } else {
    grounds_in(recipe, part.ticks)
  }

  report = Report.of(rows, is_over, grounds else :flow)
  is_flush = grounds is none and report.verdict is not :passed
  if is_flush { :flush } else { :wash(report, Frozen.of(rows)) }
}

// Returns the entries `before`, and then one for each of the parts that follow them. Only the
// claims use `log`, which is what they were cut from.
pub fn entries_with(
  recipe: Recipe,
  before: [Frozen<Entry>],
  parts: [Part],
  is_called_over: Bool,
  log: ProofOnly<List<Tick>>,
) -> List<Frozen<Entry>> {
  spec is_apart = share_nothing(before) and are_apart(parts) and every entry in before {
    every part in parts { entry.is_before(part.start) }
  }

  spec is_cut = are_cut_from(before, log)
    and every part in parts { part.is_within_bounds() and part.is_cut_from(log) }

  claim if is_apart { share_nothing(result) }
  claim if is_apart and parts.last() is some(last) {
    every entry in result { entry.is_before(last.end + 1) }
  }

  claim if is_cut { are_cut_from(result, log) }
  claim if follow_each_other(before) { follow_each_other(result) }

  var entries = copy before
  for index, part in parts {
    invariant if is_apart {
      share_nothing(entries) and every entry in entries {
        every later in index..parts.size { entry.is_before(parts[later].start) }
      }
    }

    entries.push(Frozen.of(Entry.of(recipe, part, entries, is_called_over)))
  }

  entries
}
