// Finds the milkings in a log that runs all day, and passes each second on to its parts.
//
// Milk can't be told from slow acid until enough of it has come. So from a milk second on, seconds
// wait for more milk. They either go to a milking, or are let go in their order, as if there were
// none.
import ./history { Entry }
import ./parts { Held, Part, Parts, are_apart, are_in_turn, ticks_in }
import ./recipe { Milking, Recipe }
import ./ticks { Tick }
import ./timeline { Time }

pub type Splitter {
  pub readonly recipe: Recipe,
  milking: Milking,
  parts: Parts = Parts.new(),

  // In a milking, these are the seconds since its last milk. Otherwise they begin with a milk
  // second that may start one.
  awaiting_milk: Deque<Held> = Deque(),
  milk_seconds: Int = 0,   // How many of them are milk.
  other_seconds: Int = 0,  // How many have flow that rules milk out.
  last_milk: Time = 0,
}
  claim are_in_turn(@parts, @awaiting_milk.items())

pub spec fn Splitter.is_before(self, at: Int) -> Bool {
  @parts.are_before(at) and every held in @awaiting_milk.items() { held.tick.at < at }
}

// Every second that it has been given.
pub spec fn Splitter.ticks(self) -> [Tick] { @parts.ticks() + ticks_in(@awaiting_milk.items()) }

// The start of the oldest part that has ended, and hasn't been taken.
pub spec fn Splitter.first_start(self) -> Time? { @parts.ended.first()?.start }

pub fn Splitter.new(take recipe: Recipe, take milking: Milking) -> Splitter {
  Splitter { recipe, milking }
}

// Takes the next second, with all its rows. `before` has the entries of the parts that were taken.
pub fn Splitter.add(edit self, take tick: Tick, before: [Frozen<Entry>]) {
  proved require @is_before(tick.at)
  claim identical(@ticks(), (old self).ticks() + [tick])
  claim @is_before(tick.at + 1)
  claim if (old self).first_start() is some(start) { @first_start() == start }

  (at, flow) = (tick.at, tick.flow(@recipe, @milking))
  @wait_until(at - 1, before)
  if flow is :milk { (@last_milk, @milk_seconds) = (at, @milk_seconds + 1) }
  if flow is :other { @other_seconds += 1 }
  @awaiting_milk.push_back(Held { tick, flow })

  if flow is :milk and (@parts.is_milking() or @milk_seconds >= @milking.seconds) {
    while @awaiting_milk.pop_front() is some(held) {
      invariant are_in_turn(@parts, @awaiting_milk.items())
        and @is_before(at + 1)
        and @parts.keep_first(old @parts)

      @parts.add_milk(@recipe, held.tick)
    }

    (@milk_seconds, @other_seconds) = (0, 0)
  }

  if @parts.is_milking() and @other_seconds >= @recipe.settle_seconds { @parts.close(@recipe) }
  @wait_until(at, before)
}

// Lets go of the seconds that can't be in a milking, now that the log is known up to `now`.
fn Splitter.wait_until(edit self, now: Int, before: [Frozen<Entry>]) {
  claim identical(@ticks(), (old self).ticks())
  claim if (old self).is_before(now + 1) { @is_before(now + 1) }
  claim @parts.keep_first(old @parts)

  has_milk_stopped = now - @last_milk >= @recipe.end_seconds
  if @parts.is_milking() {
    if not has_milk_stopped { return }
    @parts.close(@recipe)
  }

  while @awaiting_milk.first() is some(first) {
    invariant identical(@ticks(), (old self).ticks())

    may_start =
      first.flow is :milk and @other_seconds < @recipe.settle_seconds and not has_milk_stopped
    if may_start { break }

    held = @awaiting_milk.pop_front() else panic("there's a first")
    if held.flow is :milk { @milk_seconds -= 1 }
    if held.flow is :other { @other_seconds -= 1 }
    @parts.add_outside_milking(@recipe, held, before)
  }

  @parts.wait_until(
    @recipe,
    if @awaiting_milk.first() is some(first) { first.tick.at - 1 } else { now },
  )
}

// Lets go of the seconds that wait for a count, as if no more unchecked ones could come after
// `now`.
pub fn Splitter.stop_counting(edit self, now: Time, before: [Frozen<Entry>]) {
  claim identical(@ticks(), (old self).ticks())
  claim if (old self).first_start() is some(start) { @first_start() == start }

  @parts.stop_counting(@recipe)
  @wait_until(now, before)
}

// Removes the oldest part, once another has ended after it.
pub fn Splitter.take_settled(edit self) -> Part? {
  claim identical(@ticks(), (old self).ticks())
  claim if result is some(part) {
    part.is_within_bounds()
      and part.is_cut_from(@ticks())
      and (old self).first_start() == part.start
      and @first_start() is some(next)
      and part.end < next
  } else {
    identical(self, old self)
  }

  claim every at: Int {
    if (old self).is_before(at) { @is_before(at) }
  }

  @parts.take_settled()
}

// Milk that's still too brief for a milking.
pub data EarlyMilk { written: Text, seconds: Int }

pub fn Splitter.early_milk(self) -> EarlyMilk? {
  if @parts.is_milking() { return none }
  EarlyMilk { written: (try @awaiting_milk.first()).tick.written, seconds: @milk_seconds }
}

// Returns how long after `now` the line has to stay still to end the wash that's under way.
pub fn Splitter.seconds_to_end(self, now: Time) -> Int? {
  wash = try @parts.open
  if wash.is_milking { return none }
  held_flow =
    @awaiting_milk.filter_map(held => if held.tick.has_flow(@recipe) { held.tick.at } else { none })
  @recipe.end_seconds - (now - (held_flow.last() else wash.last_flow))
}

// Returns the parts as they stand, with any that's under way.
pub fn Splitter.into_parts(take self) -> List<Part> {
  claim are_apart(result)
  claim every at: Int {
    if (old self).is_before(at) {
      every part in result { part.end < at }
    }
  }

  claim every part in result { part.is_cut_from((old self).ticks()) }
  claim if (old self).first_start() is some(start) { result.first()?.start == start }

  var parts = take @parts
  if parts.is_milking() {
    parts.count_backward_rows(@awaiting_milk.map(held => held.tick.backward_rows).sum())
  }

  parts.as_they_stand(@recipe)
}
