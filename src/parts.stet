// The milkings and washes that a log which runs all day is cut into. splitter says which seconds
// are a milking's, and the rest are given to washes here.
//
// Unchecked seconds with no flow value, or too slow a one, are only flow once there are enough of
// them, on a clean line. So from an unchecked second on, seconds wait for that count.
import ./history { Entry, entries_with }
import ./ignored { IgnoredRun }
import ./recipe { Recipe }
import ./report { Report }
import ./ticks { Flow, Tick, is_ascending, wash_of }
import ./timeline { Time }
import ./unchecked { Count }

// The seconds from `start` to `end` are this part's. Only a wash keeps their rows.
pub data Part {
  is_milking: Bool,
  start: Time,
  written: Text,
  last_flow: Time,
  end: Time,
  ticks: List<Tick> = [],
  flow_seconds: Int = 0,
  doubtful_seconds: Int = 0,
  backward_rows: Size = 0,  // They went back in time in it, or before the next part.
  has_ended: Bool = false,
  ignored_run: IgnoredRun?,  // The latest one before its start.
}

pub spec fn Part.is_within_bounds(self) -> Bool {
  @start <= @last_flow <= @end and every tick in @ticks { @start <= tick.at <= @end }
}

// A wash has every second from its start to its end, and they're those of `log` from `first` on.
pub spec fn Part.is_found_at(self, log: [Tick], first: Int) -> Bool {
  0 <= first
    and first + @ticks.size <= log.size
    and identical(@ticks, log[first..first + @ticks.size])
    and is_ascending(@ticks)
    and @ticks.first()?.at == @start
    and @ticks.last()?.at == @end
}

pub spec fn Part.is_cut_from(self, log: [Tick]) -> Bool {
  @is_milking or any first in 0..log.size { @is_found_at(log, first) }
}

// They're in order, and no second is in two of them.
pub spec fn are_apart(parts: [Part]) -> Bool {
  every later in 0..parts.size {
    parts[later].is_within_bounds()
      and every earlier in 0..later { parts[earlier].end < parts[later].start }
  }
}

fn Part.beginning_at(tick: Tick, is_milking: Bool) -> Part {
  Part {
    is_milking,
    start: tick.at,
    written: tick.written,
    last_flow: tick.at,
    end: tick.at,
    ignored_run: tick.ignored_run,
  }
}

// Brief flow is no entry, unless that's all that the recipe asks for.
fn Part.is_entry(self, recipe: Recipe) -> Bool {
  seconds = @flow_seconds + @doubtful_seconds
  if @is_milking or seconds >= recipe.settle_seconds { return true }
  recipe.stages.all(stage => stage.seconds <= seconds)
    and Report.of(wash_of(recipe, @ticks)).verdict is :passed
}

// A second that hasn't gone to a part yet, and what flowed in it.
pub data Held { tick: Tick, flow: Flow }

pub spec fn ticks_in(held: [Held]) -> [Tick] { held.map(one => one.tick) }

spec fn are_in_order(held: [Held]) -> Bool {
  every later in 0..held.size {
    every earlier in 0..later { held[earlier].tick.at < held[later].tick.at }
  }
}

// Every second that has gone to a part, or been passed over as idle. Only proofs have them, so they
// make no difference to `==`.
type Placed { ticks: ProofOnly<List<Tick>> = proof_only([]) }

Placed is Equal {
  fn equals(self, _other: Placed) -> Bool { true }
}

// The parts that have ended, oldest first, and the one that's under way.
pub type Parts {
  pub readonly ended: List<Part> = [],
  pub readonly open: Part? = none,
  count: Count = Count {},          // Once it's complete, its seconds keep their wash going.
  awaiting_count: List<Held> = [],  // Until then, these are the seconds from its first on.

  // Until a part ends, another count couldn't make a wash, so none is begun.
  has_judged_count: Bool = false,
  placed: Placed = Placed {},
}
  claim are_apart(@ended)
  claim if @open is some(part) {
    part.is_within_bounds() and every earlier in @ended { earlier.end < part.start }
  }
  claim are_in_order(@awaiting_count)
    and every held in @awaiting_count { end_before(@ended, @open, held.tick.at) }
  claim every part in @ended { part.is_cut_from(@placed.ticks) }
  claim if @open is some(part) and not part.is_milking {
    part.is_found_at(@placed.ticks, @placed.ticks.size - part.ticks.size)
  }

spec fn end_before(ended: [Part], open: Part?, at: Int) -> Bool {
  (every part in ended { part.end < at }) and if open is some(part) { part.end < at }
}

pub spec fn Parts.are_before(self, at: Int) -> Bool {
  end_before(@ended, @open, at) and every held in @awaiting_count { held.tick.at < at }
}

// The held seconds are in order, after all those that have been given to a part.
pub spec fn are_in_turn(parts: Parts, held: [Held]) -> Bool {
  are_in_order(held) and every one in held { parts.are_before(one.tick.at) }
}

pub spec fn Parts.ticks(self) -> [Tick] { @placed.ticks + ticks_in(@awaiting_count) }

pub spec fn Parts.keep_first(self, earlier: Parts) -> Bool {
  if earlier.ended.size > 0 {
    @ended.size > 0 and @ended[0].start == earlier.ended[0].start
  }
}

pub fn Parts.new() -> Parts { Parts {} }

pub fn Parts.is_milking(self) -> Bool { @open?.is_milking == true }

// Ends the part that's under way. A wash with too little flow is dropped.
pub fn Parts.close(edit self, recipe: Recipe, has_ended: Bool = true) {
  claim @open is none and @keep_first(old self)
  claim every at: Int {
    if (old self).are_before(at) { @are_before(at) }
  }

  part = @open.take() else return
  @has_judged_count = false
  if part.is_entry(recipe) {
    @ended.push(Part { ..part, has_ended })
  } else {
    @count_backward_rows(part.backward_rows)
  }
}

pub fn Parts.count_backward_rows(edit self, count: Size) {
  if edit @open is some(part) {
    part.backward_rows += count
  } else if edit @ended.last() is some(part) {
    part.backward_rows += count
  }
}

fn Parts.close_if_rested(edit self, recipe: Recipe, now: Int) {
  if @open is some(part) and now - part.last_flow >= recipe.end_seconds { @close(recipe) }
}

// No flow has come up to `now`, apart from what's been given.
pub fn Parts.wait_until(edit self, recipe: Recipe, now: Int) {
  claim identical(@ticks(), (old self).ticks())
  claim @keep_first(old self)
  claim every at: Int {
    if (old self).are_before(at) { @are_before(at) }
  }

  if @count.has_lapsed(recipe, now) { @stop_counting(recipe) }
  if @awaiting_count.is_empty() { @close_if_rested(recipe, now) }
}

// Takes a second that's in no milking. `before` has the entries that came before these parts.
pub fn Parts.add_outside_milking(
  edit self,
  recipe: Recipe,
  take held: Held,
  before: [Frozen<Entry>],
) {
  proved require @are_before(held.tick.at)
  claim identical(@ticks(), (old self).ticks() + [held.tick])
  claim @are_before(held.tick.at + 1) and @keep_first(old self)

  if @count.is_ended_by(recipe, held.tick) { @stop_counting(recipe) }
  @count_or_place(recipe, held)
  if not @awaiting_count.is_empty() and @count.is_complete(recipe) { @judge_count(recipe, before) }
}

// Unchecked seconds only make a wash of what would be a flush or nothing, on a clean line. It takes
// the parts' entries to know that, and taking the seconds for flow changes the parts. So it's tried
// on a copy.
fn Parts.would_count_make_wash(self, recipe: Recipe, before: [Frozen<Entry>]) -> Bool {
  var trial = copy self
  trial.place_awaiting(recipe)
  log = trial.placed.ticks
  entries = entries_with(recipe, before, trial.as_they_stand(recipe), false, log)
  entries.last() is some(newest) and newest.is_only_unchecked()
}

// Keeps a complete count if it makes a wash, and otherwise drops it.
fn Parts.judge_count(edit self, recipe: Recipe, before: [Frozen<Entry>]) {
  claim identical(@ticks(), (old self).ticks())
  claim @keep_first(old self)
  claim every at: Int {
    if (old self).are_before(at) { @are_before(at) }
  }

  if @would_count_make_wash(recipe, before) { @place_awaiting(recipe) } else { @count = Count {} }
  @has_judged_count = true

  // A dropped count may have begun in a wash that has since ended, so its seconds are given again.
  again = replace(edit @awaiting_count, [])
  for index, earlier in again {
    invariant identical(@ticks() + ticks_in(again[index..]), (old self).ticks())
    invariant are_in_turn(self, again[index..]) and @keep_first(old self)

    @count_or_place(recipe, earlier)
  }
}

fn Parts.count_or_place(edit self, recipe: Recipe, take held: Held) {
  proved require @are_before(held.tick.at)
  claim identical(@ticks(), (old self).ticks() + [held.tick])
  claim @are_before(held.tick.at + 1) and @keep_first(old self)

  if @awaiting_count.is_empty() { @close_if_rested(recipe, held.tick.at - 1) }
  was_complete = @count.is_complete(recipe)
  if not @has_judged_count or was_complete { @count.add(recipe, held.tick) }
  is_decided = @awaiting_count.is_empty() and (@count.seconds == 0 or was_complete)
  if is_decided { @place(recipe, held) } else { @awaiting_count.push(held) }
}

pub fn Parts.stop_counting(edit self, recipe: Recipe) {
  @count = Count {}
  @place_awaiting(recipe)
}

fn Parts.place_awaiting(edit self, recipe: Recipe) {
  claim identical(@ticks(), (old self).ticks())
  claim @awaiting_count.is_empty() and @keep_first(old self)
  claim every at: Int {
    if (old self).are_before(at) { @are_before(at) }
  }

  waited = replace(edit @awaiting_count, [])
  for index, held in waited {
    invariant identical(@ticks() + ticks_in(waited[index..]), (old self).ticks())

    @place(recipe, held)
  }
}

// Gives a second to the wash that's under way, or that it begins.
fn Parts.place(edit self, recipe: Recipe, take held: Held) {
  proved require @awaiting_count.is_empty() and @are_before(held.tick.at)
  claim identical(@ticks(), (old self).ticks() + [held.tick])
  claim @awaiting_count.is_empty() and @are_before(held.tick.at + 1) and @keep_first(old self)

  Held { tick, flow } = take held
  @close_if_rested(recipe, tick.at - 1)
  has_flow = tick.has_flow(recipe)
    or (flow is :unchecked_milk | :unchecked_other and @count.is_complete(recipe))
  if @open is none {
    is_stray_milk = flow is :doubtful and @ended.last()?.is_milking == true
    if not is_stray_milk and (has_flow or tick.may_be_first_stage(recipe)) {
      @open = Part.beginning_at(tick, is_milking: false)
    }
  }

  @placed.ticks = proof_only(@placed.ticks + [tick])
  edit wash = @open else return @count_backward_rows(tick.backward_rows)
  if has_flow {
    wash.last_flow = tick.at
    if flow is :doubtful | :unchecked_milk {
      wash.doubtful_seconds += 1
    } else {
      wash.flow_seconds += 1
    }
  }

  wash.end = tick.at
  wash.backward_rows += tick.backward_rows
  wash.ticks.push(tick)
}

// Takes a second of a milking.
pub fn Parts.add_milk(edit self, recipe: Recipe, tick: Tick) {
  proved require @are_before(tick.at)
  claim identical(@ticks(), (old self).ticks() + [tick])
  claim @are_before(tick.at + 1) and @keep_first(old self)

  @stop_counting(recipe)
  if not @is_milking() {
    // What could have been milk was this milking's, as far as anyone can tell.
    if edit @open is some(wash) { wash.doubtful_seconds = 0 }
    @close(recipe)
    @open = Part.beginning_at(tick, is_milking: true)
  }

  @placed.ticks = proof_only(@placed.ticks + [tick])
  @count_backward_rows(tick.backward_rows)
  edit milking = @open else panic("it has begun")
  (milking.last_flow, milking.end) = (tick.at, tick.at)
}

// Removes the oldest part, once another has ended after it.
pub fn Parts.take_settled(edit self) -> Part? {
  if @ended.size > 1 { @ended.remove(0) } else { none }
}

// Returns the parts, with any that's under way.
pub fn Parts.as_they_stand(take self, recipe: Recipe) -> List<Part> {
  claim every part in result { part.is_cut_from((old self).ticks()) }

  var parts = self
  parts.close(recipe, has_ended: false)
  parts.ended
}
