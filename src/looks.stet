// The words, marks and colors for how things stand.
import extra/tui
import ./clock
import ./feed { Feed }
import ./history { Entry, History, Kind }
import ./recipe { Recipe }
import ./report { Status, Verdict }

// Each look has a mark and words as well as a color, for screens and eyes that lack color.
pub table status_look(status: Status) -> (Str, Str, tui.Color) {
  :waiting         => ("·", "waiting", :usual)
  :running         => ("►", "running", :cyan)
  :paused          => ("‖", "paused", :yellow)
  :done            => ("✓", "done", :green)
  :fell_short      => ("✗", "fell short", :red)
  :skipped         => ("✗", "skipped", :red)
  :out_of_order(_) => ("✗", "out of order", :red)
}

pub table verdict_look(verdict: Verdict) -> (Str, tui.Color) {
  :not_started => ("WAITING", :usual)
  :washing     => ("WASHING", :cyan)
  :cannot_pass => ("CANNOT PASS", :red)
  :passed      => ("PASSED", :green)
  :failed      => ("FAILED", :red)
}

pub table line_look(is_clean: Bool) -> (Str, tui.Color) {
  true  => ("CLEAN", :green)
  false => ("NOT CLEAN", :red)
}

pub table kind_title(kind: Kind) -> Str {
  :milking(_) => "Milking"
  :flush      => "Flush"
  :wash(_, _) => "Wash"
}

// Returns what counts against a milking or a flush. A wash has causes instead.
pub fn marks(entry: Entry) -> List<Text> {
  var found = List<Text>()
  if entry.kind is :milking(true) { found.push("on an unwashed line") }
  if entry.has_clock_gone_back and entry.kind is not :wash(_, _) {
    found.push("the log's clock went back")
  }

  found
}

// Returns an entry's start, length and kind.
pub fn heading(entry: Entry) -> Text {
  start = if entry.written.is_empty() { "no rows" } else { entry.written[..] }
  "{start.pad_start(7)}  {clock.text(entry.length).pad_start(7)}  {kind_title(entry.kind).pad_end(7)}"
}

// Returns an entry's verdict or its marks.
pub fn outcome(entry: Entry) -> (Text, tui.Color) {
  :wash(shown, _) = entry.kind else return (marks(entry).join(", and "), :red)
  (word, color) = verdict_look(shown.verdict)
  (word, color)
}

pub const no_entries = "The log has no milking or wash yet."

// Returns what there is to say of the log, besides its entries.
pub fn notices(feed: Feed, history: History, silence: Duration) -> List<Text> {
  [
    ignored_run_notice(history, feed.recipe()),
    early_milk_notice(history, feed.recipe()),
    wait_notice(history, silence),
    ignored_lines_warning(feed),
  ].filter_map(notice => notice)
}

fn ignored_run_notice(history: History, recipe: Recipe) -> Text? {
  if not history.is_spoiled_by_ignored_run() { return none }
  count = (try recipe.milking).seconds.with_commas()
  "The line isn't clean because {count} or more lines in a row were ignored, and could hide a milking."
}

fn early_milk_notice(history: History, recipe: Recipe) -> Text? {
  (milk, needed) = (try history.early_milk, (try recipe.milking).seconds)
  "This may be a milking: {clock.text(milk.seconds)} / {clock.text(needed)} of milk since {milk.written}."
}

// A wash that's restarted too soon is still the one that failed. Seconds with no rows count too.
fn wait_notice(history: History, silence: Duration) -> Text? {
  newest = try history.entries.last()
  left = (try history.seconds_to_end) - silence.seconds()
  has_failed = newest.kind is :wash(shown, _) and shown.verdict is :failed | :cannot_pass
  if not has_failed or newest.has_ended or left <= 0 { return none }
  "Wait {clock.text(left)} with no flow before washing again, or it's still the same wash."
}

fn ignored_lines_warning(feed: Feed) -> Text? {
  first = try feed.intake.ignored.first
  count = feed.intake.ignored.count.with_noun("line", "lines")
  "Ignored {count} of the log. Line {first.number}: {first.problem.message}."
}
