import ./reading { Reading }
import ./samples { detergent, parlor, warm_water }
import ./timeline { Time }

// Two seconds of pre-rinse, and then two of hot wash.
fn brief() -> Recipe {
  Recipe { ..parlor(), stages: parlor().stages[..2].map(stage => Stage { ..stage, seconds: 2 }) }
}

fn timeline_of(rows: [(Time, Reading, Size)]) -> Timeline {
  var made = Timeline.new()
  for (at, reading, stage) in rows {
    if made.record(at, reading) is :new_second(index) { made.assign(index, stage) }
  }

  made
}

test "a wash passes at its last needed second" {
  rows: List<(Time, Reading, Size)> = [
    (0, warm_water, 0),
    (1, warm_water, 0),
    (2, detergent, 1),
    (3, detergent, 1),
  ]
  count = each(0..=4)
  expect passes(brief(), timeline_of(rows[..count])) == (count == 4)
}

test "full bars in the wrong order don't pass" {
  swapped =
    timeline_of([(0, detergent, 1), (1, detergent, 1), (2, warm_water, 0), (3, warm_water, 0)])
  expect earned(brief(), swapped, each(0, 1)) == 2
  expect overtaken_by(swapped, 0) == 1 and overtaken_by(swapped, 1) is none
  expect not passes(brief(), swapped)
}

test "conditions that hold in different seconds earn nothing" {
  taking_turns = timeline_of([
    (0, Reading { ..detergent, temperature: 50.0 }, 1),
    (1, Reading { ..detergent, flow: 50.0 }, 1),
    (2, Reading { ..detergent, conductivity: 5.0 }, 1),
  ])
  expect earned(brief(), taking_turns, 1) == 0
}

test "a gap, a repeated second and a step back in time earn nothing" {
  expect earned(brief(), timeline_of([(5, detergent, 1), (500, detergent, 1)]), 1) == 2
  expect earned(brief(), timeline_of([(5, detergent, 1), (each(4, 5), detergent, 1)]), 1) == 1
}

test "one bad reading spoils its second, whether it comes first or last" {
  expect earned(brief(), timeline_of([(5, detergent, 1), (5, warm_water, 1)]), 1) == 0
  expect earned(brief(), timeline_of([(5, warm_water, 1), (5, detergent, 1)]), 1) == 0
}
