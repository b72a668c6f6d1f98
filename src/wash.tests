import ./judge
import ./samples {
  Spell, acid, by_the_book, cold_water, detergent, full_bars, hot_water, parlor, pumped, repeated,
  replacing, shortened, spell, still, warm_water, wash_of, with_drains, with_run,
}

fn Wash.bars(self) -> List<Size> {
  List.filled_by(@recipe.stages.size, index => judge.earned(@recipe, @timeline, index))
}

fn Wash.passes(self) -> Bool { judge.passes(@recipe, @timeline) }

// Returns the stages that were recognized, in the order they ran.
fn Wash.sequence(self) -> List<Size> {
  var stages = @timeline.seconds.filter_map(second => second.stage)
  stages.dedup()
  stages
}

fn drained_or_not(spells: List<Spell>) -> List<Spell> { each(spells, with_drains(spells)) }

test "a wash by the book passes, and loses no second to recognition" {
  done = wash_of(drained_or_not(by_the_book))
  expect done.bars() == full_bars and done.passes()
}

test "a stage is recognized at its fifteenth second" {
  expect wash_of([spell(still, 30)]).activity() is :waiting
  expect wash_of([spell(warm_water, 14)]).activity() == :recognizing(0)
  expect wash_of([spell(warm_water, 15)]).activity() == :running(0)
  expect wash_of([spell(warm_water, 15), spell(still, 9)]).activity() == :running(0)
  expect wash_of([spell(warm_water, 15), spell(still, 10)]).activity() is :drained
}

test "a stage that's briefer than fifteen seconds is still recognized" {
  brief = shortened(parlor(), stages: 3)
  expect wash_of(drained_or_not(by_the_book.map(one => spell(one.reading, 3))), brief).passes()
}

test "one second too few fails any stage" {
  var spells = by_the_book
  spells[each(0..5)].seconds -= 1
  done = wash_of(drained_or_not(spells))
  expect done.sequence() == [0, 1, 2, 3, 4] and not done.passes()
}

test "of all the ways to run up to five liquids, only the recipe's passes" {
  set_time_limit(120s)
  liquids = [warm_water, detergent, cold_water, acid]
  count = each(1..=5)
  has_drains = each(false, true)
  for code in 0..4.pow(count) {
    order = List.filled_by(count, place => code / 4.pow(place) % 4)
    spells = order.map(liquid => spell(liquids[liquid], 240))
    done = wash_of(if has_drains { with_drains(spells) } else { spells })
    expect (order, done.passes()) == (order, order == [0, 1, 2, 3, 2])
  }
}

test "a chemical out of its turn fails a wash whose bars are all full" {
  var spells = by_the_book
  (chemical, place) = each(
    (acid, 0),
    (acid, 1),
    (acid, 2),
    (acid, 5),
    (detergent, 0),
    (detergent, 3),
    (detergent, 4),
    (detergent, 5),
  )
  spells.insert(place, spell(chemical, 15))
  expect not wash_of(drained_or_not(spells)).passes()
}

test "a chemical out of its turn fails a wash even at the wrong temperature" {
  var spells = by_the_book
  (strength, place) = each((4.5, 1), (4.5, 5), (12.0, 3), (12.0, 5))
  spells.insert(place, spell(pumped(20.0, strength), 15))
  expect not wash_of(drained_or_not(spells)).passes()
}

test "a run of its own is the wash that it settles at" {
  (weak_acid, weak_detergent) = (pumped(40.0, 2.5), pumped(70.0, 8.0))
  cases: List<(List<Spell>, Size)> = [
    ([spell(weak_acid, 100), spell(weak_detergent, 15)], 1),
    ([spell(weak_detergent, 30), spell(weak_acid, 100)], 3),
    ([spell(weak_detergent, 100), spell(pumped(45.0, 8.0), 90)], 1),  // It cools.
    ([spell(weak_detergent, 100), spell(cold_water, 14)], 1),
    ([spell(weak_detergent, 100), spell(cold_water, 15)], 4),  // It clears.
    ([spell(pumped(70.0, 4.5), 100)], 1),  // Its temperature counts, and not its strength.
    ([spell(pumped(40.0, 12.0), 100)], 3),
  ]
  for (run, stage) in cases {
    expect (run, wash_of(with_drains(by_the_book[..4]) + run + [spell(still, 10)]).latest_stage())
      == (run, stage)
  }
}

test "a run with the temperature or the strength of the stage that's due is that stage" {
  (place, faulty) = each((0, pumped(40.0, 2.5)), (1, pumped(40.0, 12.0)), (3, pumped(70.0, 4.5)))
  done = wash_of(with_run(place, [spell(faulty, 120)]))
  expect done.sequence() == [0, 1, 2, 3, 4] and done.passes()
}

test "a wash that stopped short is still due, and a rinse isn't" {
  resumed = wash_of(with_run(1, with_drains([spell(detergent, 30), spell(pumped(40.0, 12.0), 60)])))
  expect resumed.sequence() == [0, 1, 2, 3, 4] and resumed.passes()
  expect wash_of(with_drains([spell(warm_water, 30), spell(pumped(40.0, 2.5), 60)])).sequence()
    == [0, 3]
}

test "what follows a full stage with no drain isn't a run of its own" {
  done = wash_of(replacing(1, [spell(detergent, 240), spell(pumped(45.0, 8.0), 300)]))
  expect done.bars() == full_bars and done.passes()
}

test "of two washes at one temperature, a misdosed run is the one that's closer in strength" {
  var hot_acid = parlor()
  hot_acid.stages[3].temperature = hot_acid.stages[1].temperature
  (strength, stage) = each((2.0, 3), (6.5, 3), (8.5, 1), (20.0, 1))
  done = wash_of(with_drains([spell(pumped(70.0, strength), 15)]), hot_acid)
  expect done.sequence() == [stage]
}

test "a misdosed run needs only its wash's own time, if that's brief" {
  var brief = parlor()
  brief.stages[1].seconds = 5
  seconds = each(4, 5)
  expect wash_of(with_run(4, [spell(pumped(70.0, 20.0), seconds)]), brief).passes()
    == (seconds == 4)
}

test "a recipe with no rinse tells a misdosed wash from water" {
  washes = Recipe { ..parlor(), stages: [parlor().stages[1], parlor().stages[3]] }
  extra = each(hot_water, pumped(70.0, 8.0))
  washes_run = with_drains([spell(detergent, 240), spell(acid, 120), spell(extra, 60)])
  expect wash_of(washes_run, washes).passes() == (extra == hot_water)
}

test "what a failed stage leaves in the pipes doesn't resume it" {
  cool = pumped(50.0, 12.0)
  done = wash_of([
    spell(warm_water, 60),
    spell(cool, 240),
    spell(still, 20),
    spell(cool, 2),
    spell(cold_water, 45),
  ])
  expect done.timeline.seconds.count(second => second.stage == 1) == 240
}

test "a noisy probe can't hide a chemical out of its turn" {
  noisy = repeated(10, [spell(acid, 5), spell(pumped(40.0, 7.0), 1)])
  expect wash_of(by_the_book + noisy).sequence() == [0, 1, 2, 3, 4, 3]
}

test "readings that flicker between two stages don't put them out of order" {
  flicker = each(warm_water, pumped(55.0, 7.0))
  handover: List<Spell> = [spell(warm_water, 60), spell(detergent, 3), spell(flicker, 1)]
  done = wash_of(handover + by_the_book[1..])
  expect done.sequence() == [0, 1, 2, 3, 4] and done.passes()
}

test "a skipped stage doesn't confuse the ones after it" {
  skipped = each(0..5)
  all: List<Size> = [0, 1, 2, 3, 4]
  expect wash_of(replacing(skipped, [])).sequence() == all.filter(stage => stage != skipped)
}

test "a faulty stage is still recognized, and earns nothing" {
  (stage, faulty) = each(
    (0, cold_water),
    (1, hot_water),
    (1, pumped(20.0, 12.0)),
    (1, pumped(70.0, 20.0)),
    (1, Reading { ..detergent, flow: 40.0 }),
    (3, warm_water),
    (3, pumped(15.0, 4.5)),
  )
  var spells = by_the_book, bars = full_bars
  spells[stage].reading = faulty
  bars[stage] = 0
  done = wash_of(drained_or_not(spells))
  expect done.sequence() == [0, 1, 2, 3, 4] and done.bars() == bars
}

test "every stage is recognized when the heater is dead" {
  spells = [0.5, 12.0, 0.5, 4.5, 0.5].map(strength => spell(pumped(15.0, strength), 240))
  done = wash_of(drained_or_not(spells))
  expect done.sequence() == [0, 1, 2, 3, 4] and done.bars() == [0, 0, 240, 0, 240]
}

test "what happens in any real line doesn't fail a wash" {
  spells = each(
    replacing(0, [spell(pumped(36.0, 5.0), 10), spell(warm_water, 60)]),  // Milk is like acid.
    replacing(1, [spell(hot_water, 60), spell(detergent, 240)]),          // The dose comes late.
    replacing(3, [spell(warm_water, 60), spell(acid, 120)]),
    replacing(1, [spell(detergent, 240), spell(pumped(45.0, 12.0), 90)]),  // It cools.
    replacing(2, [spell(pumped(20.0, 4.0), 40), spell(cold_water, 45)]),  // It's slow to clear.
    replacing(2, [spell(warm_water, 40), spell(cold_water, 45)]),  // The pipes are still hot.
    replacing(1, [spell(detergent, 235), spell(still, 60), spell(detergent, 5)]),  // A pause.
    replacing(
      0,
      List.filled_by(24, slug => spell(if slug % 2 == 0 { warm_water } else { still }, 5)),
    ),
  )
  done = wash_of(spells)
  expect done.bars() == full_bars and done.passes()
}

type Upset = no_row | no_temperature | no_flow | no_conductivity | weak_flow

test "upsets cost exactly the seconds they touch" (upsets: List<(u8, Upset)>) {
  var seconds = List.filled(256, spell(detergent, 1))
  for (at, upset) in upsets {
    seconds[at].reading = match upset {
      :no_row => none
      :no_temperature => Reading { ..detergent, temperature: none }
      :no_flow => Reading { ..detergent, flow: none }
      :no_conductivity => Reading { ..detergent, conductivity: none }
      :weak_flow => Reading { ..detergent, flow: 79.0 }
    }
  }

  good = 15 + 256 - Set.of(upsets.map(upset => upset.0)).size
  done = wash_of(replacing(1, seconds + [spell(detergent, 15)]))
  expect done.bars() == [60, good, 45, 120, 45] and done.passes() == (good >= 240)
}
