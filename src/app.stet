// The panel's state, and what the log, the clock and the technician can do to it.
import ./feed { Feed }
import ./history { Entry, History, Start }
import ./reading { Sensor }
import ./recipe { Recipe }
import ./trend { Trend }
import ./wash { Wash }

pub type App {
  pub readonly feed: Feed,
  pub readonly history: History,
  pub readonly opened: Start? = none,  // The start of a wash that was opened from the history.
  pub cursor: Size? = none,            // The chosen entry, while the history is showing.
  pub readonly selected: Size = 0,
  pub readonly trends: List<Trend> = [],  // The selected stage's, if a wash is on the screen.
  pub readonly is_called_over: Bool = false,
  pub readonly silence: Duration = 0s,  // How long it has been since the log had a new second.
  pub read_error: Text? = none,
}
  claim @feed.is_faithful()
  // The entries, with their bars and verdicts, are never stale.
  claim identical(@history, @feed.history(@is_called_over or is_abandoned(@feed, @silence)))

pub fn App.new(take recipe: Recipe) -> App {
  empty = Feed.new(recipe)
  var made = App { history: empty.history(), feed: empty }
  made.update_trends()
  made
}

fn App.update_trends(edit self) {
  @trends = if @wash() is some(wash) {
    Sensor.all.map(sensor => Trend.of(wash, @selected, sensor))
  } else {
    []
  }
}

// The entry that's on the screen.
pub fn App.entry(self) -> read Entry? { @history.entries[try @position()].value }

fn App.position(self) -> Size? {
  @history.entries.find_last_where(entry => @opened is none or entry.start == @opened)
}

// The wash that's on the screen, unless that shows something else.
fn App.wash(self) -> read Wash? {
  if (try @entry()).kind is :wash(_, rows) { rows.value } else { none }
}

// It's the same log as before, and it has no row for a new second.
spec fn is_idle(before: Feed, after: Feed, log: [u8]) -> Bool {
  before.is_continued_by(log) and after.last_time() == before.last_time()
}

pub fn App.receive(edit self, log: [u8]) {
  // The entries don't depend on what the log held before.
  claim @feed.is_reading_of(log) and identical(@feed.recipe(), (old @feed).recipe())

  // Only a new second or a new log shows that the logger is at work.
  claim if is_idle(old @feed, @feed, log) {
    @silence == old @silence
  } else if not old @is_called_over {
    identical(@history, @feed.history(false))
  }

  // What the technician did to one log doesn't carry over to the next.
  if not @feed.is_continued_by(log) {
    self = App { ..App.new(@feed.recipe()), cursor: @cursor, read_error: @read_error }
  }

  @receive_more(log[@feed.consumed.size..])
}

// Takes all of the log that follows the lines that the feed has consumed.
pub fn App.receive_more(edit self, more: [u8]) {
  claim @feed.is_reading_of(old @feed.consumed + more)
  claim identical(@feed.recipe(), (old @feed).recipe())
  claim @silence == if @feed.last_time() == (old @feed).last_time() { old @silence } else { 0s }
  claim old @is_called_over or not @is_called_over

  (shown, newest, last_time) = (@progress(), @history.newest_start(), @feed.last_time())

  // A wash that's the whole log would have to be copied, if its old entry still shared it.
  @history = History {}
  @feed.extend(more)
  if @feed.last_time() != last_time { @silence = 0s }
  @history = history_of(@feed, @is_called_over, @silence)

  // Ending one wash by hand mustn't end the next.
  if @is_called_over and @history.newest_start() != newest {
    @is_called_over = false
    @history = history_of(@feed, false, @silence)
  }

  if @position() is none { @opened = none }
  @follow(shown)
}

// Which entry is on the screen, and the stage that it has reached.
data Progress { start: Start?, stage: Size? }

fn App.progress(self) -> Progress {
  Progress { start: @entry()?.start, stage: @wash()?.latest_stage() }
}

// The selection moves when a new stage begins, and otherwise stays where the technician put it.
fn App.follow(edit self, before: Progress) {
  now = @progress()
  if now != before { @selected = now.stage else 0 }
  @update_trends()
}

pub fn App.pass_time(edit self, time: Duration) {
  (shown, was_abandoned) = (@progress(), is_abandoned(@feed, @silence))
  @silence += time
  if is_abandoned(@feed, @silence) != was_abandoned {
    @history = history_of(@feed, @is_called_over, @silence)
    @follow(shown)
  }
}

pub fn App.toggle_history(edit self) {
  @cursor = if @cursor is none { @position() else 0 } else { none }
}

// Shows the entry at this position in the history, or with none, whichever is newest.
pub fn App.open(edit self, position: Size?) {
  shown = @progress()
  @opened = position.map(index => @history.entries[index].start)
  @cursor = none
  @follow(shown)
}

pub fn App.can_call_over(self) -> Bool {
  @history.entries.last() is some(newest) and newest.kind is :wash(_, _) and not newest.has_ended
}

pub fn App.toggle_called_over(edit self) {
  shown = @progress()
  @is_called_over = not @is_called_over
  @history = history_of(@feed, @is_called_over, @silence)
  @follow(shown)
}

pub fn App.select(edit self, stage: Size) {
  if stage == @selected { return }
  @selected = stage
  @update_trends()
}

// The logger has stopped, so a wash that's under way is over.
fn is_abandoned(feed: Feed, silence: Duration) -> Bool {
  is_yet_to_begin = feed.intake.recording is :one_wash(wash, _) and wash.activity() is :waiting
  not is_yet_to_begin and silence.seconds() >= feed.recipe().end_seconds
}

fn history_of(feed: Feed, is_called_over: Bool, silence: Duration) -> History {
  feed.history(is_called_over or is_abandoned(feed, silence))
}
