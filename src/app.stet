// The panel's state, and what the log, the clock and the technician can do to it.
import ./feed { Feed }
import ./reading { Sensor }
import ./recipe { Recipe }
import ./report { Report }
import ./trend { Trend }
import ./wash { Wash }

pub type App {
  pub readonly feed: Feed,
  pub readonly report: Report,
  pub readonly selected: Size = 0,
  pub readonly trends: List<Trend>,  // The selected stage's, for each sensor.
  pub readonly is_called_over: Bool = false,
  pub readonly silence: Duration = 0s,  // How long it has been since the log changed.
  pub read_error: Text? = none,
}

pub fn App.new(recipe: Recipe) -> App {
  empty = Feed.new(recipe)
  App { report: Report.of(empty.wash), trends: trends_of(empty.wash, 0), feed: empty }
}

fn trends_of(wash: Wash, stage: Size) -> List<Trend> {
  Sensor.all.map(sensor => Trend.of(wash, stage, sensor))
}

// The wash that's on the screen.
pub fn App.wash(self) -> read Wash { @feed.wash }

pub fn App.receive(edit self, log: [u8]) {
  // Ending one wash by hand mustn't end the next.
  if not @feed.is_continued_by(log) { @is_called_over = false }

  before = @wash().latest_stage()
  @feed.update(log)
  @silence = 0s
  @follow(before)
  @refresh()
}

pub fn App.pass_time(edit self, time: Duration) {
  was_abandoned = @is_abandoned()
  @silence += time
  if @is_abandoned() != was_abandoned { @refresh() }
}

pub fn App.toggle_called_over(edit self) {
  @is_called_over = not @is_called_over
  @refresh()
}

pub fn App.select(edit self, stage: Size) {
  if stage == @selected { return }
  @selected = stage
  @refresh()
}

// The logger has stopped in the middle of a wash.
fn App.is_abandoned(self) -> Bool {
  @feed.wash.activity() is not :waiting and @silence.seconds() >= @feed.wash.recipe.end_seconds
}

fn App.refresh(edit self) {
  @report = Report.of(@wash(), @is_called_over or @is_abandoned())
  @trends = trends_of(@wash(), @selected)
}

// The selection moves when a new stage begins, and otherwise stays where the technician put it.
fn App.follow(edit self, before: Size?) {
  latest = @wash().latest_stage()
  if latest != before { @selected = latest else 0 }
}
