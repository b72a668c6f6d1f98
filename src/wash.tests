import ./judge
import ./samples {
  Spell, acid, by_the_book, cold_water, detergent, hot_water, parlor, pumped, replacing, spell,
  still, warm_water, wash_of, with_drains,
}

fn Wash.bars(self) -> List<Size> {
  List.filled_by(@recipe.stages.size, index => judge.earned(@recipe, @timeline, index))
}

fn Wash.passes(self) -> Bool { judge.passes(@recipe, @timeline) }

// Returns the stages that were recognized, in the order they ran.
fn Wash.sequence(self) -> List<Size> {
  var stages = @timeline.seconds.filter_map(second => second.stage)
  stages.dedup()
  stages
}

fn drained_or_not(spells: List<Spell>) -> List<Spell> { each(spells, with_drains(spells)) }

test "a wash by the book passes, and loses no second to recognition" {
  done = wash_of(drained_or_not(by_the_book))
  expect done.bars() == [60, 240, 45, 120, 45] and done.passes()
}

test "a stage is recognized at its fifteenth second" {
  expect wash_of([spell(still, 30)]).activity is :waiting
  expect wash_of([spell(warm_water, 14)]).activity == :recognizing(0)
  expect wash_of([spell(warm_water, 15)]).activity == :running(0)
  expect wash_of([spell(warm_water, 15), spell(still, 9)]).activity == :running(0)
  expect wash_of([spell(warm_water, 15), spell(still, 10)]).activity is :drained
}

test "a stage that's briefer than that is still recognized" {
  var brief = parlor()
  for edit stage in brief.stages { stage.seconds = 3 }
  expect wash_of(drained_or_not(by_the_book.map(one => spell(one.reading, 3))), brief).passes()
}

test "one second too few fails any stage" {
  var spells = by_the_book
  spells[each(0..5)].seconds -= 1
  done = wash_of(drained_or_not(spells))
  expect done.sequence() == [0, 1, 2, 3, 4] and not done.passes()
}

test "of all the ways to run up to five liquids, only the recipe's passes" {
  set_time_limit(120s)
  liquids = [warm_water, detergent, cold_water, acid]
  count = each(1..=5)
  has_drains = each(false, true)
  for code in 0..4.pow(count) {
    order = List.filled_by(count, place => code / 4.pow(place) % 4)
    spells = order.map(liquid => spell(liquids[liquid], 240))
    done = wash_of(if has_drains { with_drains(spells) } else { spells })
    expect (order, done.passes()) == (order, order == [0, 1, 2, 3, 2])
  }
}

test "a chemical out of its turn fails a wash whose bars are all full" {
  var spells = by_the_book
  (chemical, place) = each(
    (acid, 0),
    (acid, 1),
    (acid, 2),
    (acid, 5),
    (detergent, 0),
    (detergent, 3),
    (detergent, 4),
    (detergent, 5),
  )
  spells.insert(place, spell(chemical, 15))
  expect not wash_of(drained_or_not(spells)).passes()
}

test "so does one that's at the wrong temperature" {
  var spells = by_the_book
  (strength, place) = each((4.5, 1), (4.5, 5), (12.0, 3), (12.0, 5))
  spells.insert(place, spell(pumped(20.0, strength), 15))
  expect not wash_of(drained_or_not(spells)).passes()
}

test "what a failed stage leaves in the pipes doesn't resume it" {
  cool = pumped(50.0, 12.0)
  done = wash_of([
    spell(warm_water, 60),
    spell(cool, 240),
    spell(still, 20),
    spell(cool, 2),
    spell(cold_water, 45),
  ])
  expect done.timeline.seconds.count(second => second.stage == 1) == 240
}

test "a noisy probe can't hide a chemical out of its turn" {
  noisy = List.filled(10, [spell(acid, 5), spell(pumped(40.0, 7.0), 1)])
    .flat_map(pair => [pair[0], pair[1]])
  expect wash_of(by_the_book + noisy).sequence() == [0, 1, 2, 3, 4, 3]
}

test "readings that flicker between two stages don't put them out of order" {
  flicker = each(warm_water, pumped(55.0, 7.0))
  handover: List<Spell> = [spell(warm_water, 60), spell(detergent, 3), spell(flicker, 1)]
  done = wash_of(handover + by_the_book[1..])
  expect done.sequence() == [0, 1, 2, 3, 4] and done.passes()
}

test "a skipped stage doesn't confuse the ones after it" {
  skipped = each(0..5)
  all: List<Size> = [0, 1, 2, 3, 4]
  expect wash_of(replacing(skipped, [])).sequence() == all.filter(stage => stage != skipped)
}

test "a faulty stage is still recognized, and earns nothing" {
  (stage, faulty) = each(
    (0, cold_water),
    (1, hot_water),
    (1, pumped(20.0, 12.0)),
    (1, pumped(70.0, 20.0)),
    (1, Reading { ..detergent, flow: 40.0 }),
    (3, warm_water),
    (3, pumped(15.0, 4.5)),
  )
  var spells = by_the_book, bars: List<Size> = [60, 240, 45, 120, 45]
  spells[stage].reading = faulty
  bars[stage] = 0
  done = wash_of(drained_or_not(spells))
  expect done.sequence() == [0, 1, 2, 3, 4] and done.bars() == bars
}

test "every stage is recognized when the heater is dead" {
  spells = [0.5, 12.0, 0.5, 4.5, 0.5].map(strength => spell(pumped(15.0, strength), 240))
  done = wash_of(drained_or_not(spells))
  expect done.sequence() == [0, 1, 2, 3, 4] and done.bars() == [0, 0, 240, 0, 240]
}

test "what happens in any real line doesn't fail a wash" {
  spells = each(
    replacing(0, [spell(pumped(36.0, 5.0), 10), spell(warm_water, 60)]),  // Milk is like acid.
    replacing(1, [spell(hot_water, 60), spell(detergent, 240)]),          // The dose comes late.
    replacing(3, [spell(warm_water, 60), spell(acid, 120)]),
    replacing(1, [spell(detergent, 240), spell(pumped(45.0, 12.0), 90)]),  // It cools.
    replacing(2, [spell(pumped(20.0, 4.0), 40), spell(cold_water, 45)]),  // It's slow to clear.
    replacing(2, [spell(warm_water, 40), spell(cold_water, 45)]),  // The pipes are still hot.
    replacing(1, [spell(detergent, 235), spell(still, 60), spell(detergent, 5)]),  // A pause.
    replacing(
      0,
      List.filled_by(24, slug => spell(if slug % 2 == 0 { warm_water } else { still }, 5)),
    ),
  )
  done = wash_of(spells)
  expect done.bars() == [60, 240, 45, 120, 45] and done.passes()
}

type Upset = no_row | no_temperature | no_flow | no_conductivity | weak_flow

test "upsets cost exactly the seconds they touch" (upsets: List<(u8, Upset)>) {
  var seconds = List.filled(256, spell(detergent, 1))
  for (at, upset) in upsets {
    seconds[at].reading = match upset {
      :no_row => none
      :no_temperature => Reading { ..detergent, temperature: none }
      :no_flow => Reading { ..detergent, flow: none }
      :no_conductivity => Reading { ..detergent, conductivity: none }
      :weak_flow => Reading { ..detergent, flow: 79.0 }
    }
  }

  good = 15 + 256 - Set.of(upsets.map(upset => upset.0)).size
  done = wash_of(replacing(1, seconds + [spell(detergent, 15)]))
  expect done.bars() == [60, good, 45, 120, 45] and done.passes() == (good >= 240)
}
