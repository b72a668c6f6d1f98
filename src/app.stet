// The panel's state, and what the log, the clock and the technician can do to it.
import ./feed { Feed }
import ./reading { Sensor }
import ./recipe { Recipe }
import ./report { Report }
import ./trend { Trend }
import ./wash { Wash }

pub type App {
  pub readonly feed: Feed,
  pub readonly report: Report,
  pub readonly selected: Size = 0,
  pub readonly trends: List<Trend>,  // The selected stage's, for each sensor.
  pub readonly is_called_over: Bool = false,
  pub readonly silence: Duration = 0s,  // How long it has been since the log had a new second.
  pub read_error: Text? = none,
}
  claim @feed.is_faithful()
  // The bars and the verdict are never stale.
  claim identical(
    @report,
    Report.of(@feed.wash, @is_called_over or is_abandoned(@feed.wash, @silence)),
  )

pub fn App.new(recipe: Recipe) -> App {
  empty = Feed.new(recipe)
  App { report: Report.of(empty.wash), trends: trends_of(empty.wash, 0), feed: empty }
}

fn trends_of(wash: Wash, stage: Size) -> List<Trend> {
  Sensor.all.map(sensor => Trend.of(wash, stage, sensor))
}

// The wash that's on the screen.
pub fn App.wash(self) -> read Wash { @feed.wash }

// It's the same log as before, and it has no row for a new second.
spec fn is_idle(before: Feed, after: Feed, log: [u8]) -> Bool {
  before.is_continued_by(log)
    and after.wash.timeline.seconds.size == before.wash.timeline.seconds.size
}

pub fn App.receive(edit self, log: [u8]) {
  // The wash doesn't depend on what the log held before.
  claim @feed.is_reading_of(log) and identical(@feed.wash.recipe, old @feed.wash.recipe)

  // Only a new second or a new log shows that the logger is at work.
  claim if is_idle(old @feed, @feed, log) {
    @silence == old @silence
  } else if not old @is_called_over {
    identical(@report, Report.of(@feed.wash, false))
  }

  // Ending one wash by hand mustn't end the next.
  is_new_log = not @feed.is_continued_by(log)
  if is_new_log { @is_called_over = false }

  before = @feed.wash.latest_stage()
  seconds_before = @feed.wash.timeline.seconds.size
  @feed.update(log)
  if is_new_log or @feed.wash.timeline.seconds.size != seconds_before { @silence = 0s }

  // The selection moves when a new stage begins, and otherwise stays where the technician put it.
  latest = @feed.wash.latest_stage()
  if latest != before { @selected = latest else 0 }

  @report = report_on(@feed.wash, @is_called_over, @silence)
  @trends = trends_of(@feed.wash, @selected)
}

pub fn App.pass_time(edit self, time: Duration) {
  was_abandoned = is_abandoned(@feed.wash, @silence)
  @silence += time
  if is_abandoned(@feed.wash, @silence) != was_abandoned {
    @report = report_on(@feed.wash, @is_called_over, @silence)
  }
}

pub fn App.toggle_called_over(edit self) {
  @is_called_over = not @is_called_over
  @report = report_on(@feed.wash, @is_called_over, @silence)
}

pub fn App.select(edit self, stage: Size) {
  if stage == @selected { return }
  @selected = stage
  @trends = trends_of(@feed.wash, stage)
}

// The logger has stopped in the middle of a wash.
fn is_abandoned(wash: Wash, silence: Duration) -> Bool {
  wash.activity() is not :waiting and silence.seconds() >= wash.recipe.end_seconds
}

fn report_on(wash: Wash, is_called_over: Bool, silence: Duration) -> Report {
  Report.of(wash, is_called_over or is_abandoned(wash, silence))
}
