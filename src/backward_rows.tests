// Rows that go back in time, in a log that runs all day.
import ./day_samples { day_of, outline, outline_of, start_of, two_milkings, unmetered_milk }
import ./history { History }
import ./samples {
  Spell, a_milking, cold_water, good_wash, idle, milk, on_clean_line, spell, ticks_of,
}

// Returns a log's history, with this many rows that go back after each of these times.
fn going_back(spells: [Spell], counts: [(Int, Size)]) -> History {
  var made = day_of([])
  for tick in ticks_of(spells) {
    made.add(tick.at, tick.written, tick.readings[0]) catch _ { panic("time went back") }
    for (at, count) in counts {
      if at == tick.at {
        for _ in 0..count {
          made.add(0, "0", milk) catch _ {}
        }
      }
    }
  }

  made.history()
}

test "rows that go back count against the entry that they come in or follow, and no other" {
  log = idle(10) + two_milkings(good_wash) + idle(700)
  (at, expected) = each(
    (each(5, 100, 1929), "10 milking, 1930 passed, 6140 milking, 8060 passed: clean"),
    (each(1930, 2600, 6139), "10 milking, 1930 failed, 6140 marked milking, 8060 passed: clean"),
    (each(6140, 8059), "10 milking, 1930 passed, 6140 milking, 8060 passed: clean"),
    (each(8060, 9369), "10 milking, 1930 passed, 6140 milking, 8060 failed: not clean"),
  )
  shown = going_back(log, [(at, 15)])
  expect outline_of(shown) == expected
  blamed = shown.entries.find_last_where(entry => start_of(entry.value) <= at)
  for index, entry in shown.entries { expect entry.has_clock_gone_back == (index == blamed) }
}

test "rows that go back add up within an entry, and not across entries" {
  log = two_milkings(good_wash)
  expect outline_of(going_back(log, [(1919, 14), (1920, 14), (8049, 14), (8050, 14)]))
    == outline(log)
  expect going_back(log, [(2000, 14), (5000, 1)]).entries[1].kind is :wash(shown, _)
    and shown.causes.map(cause => cause.subject) == ["Log"]
  expect going_back(a_milking + idle(20), [(1799, 7), (1810, 8)]).entries[0].has_clock_gone_back
}

test "rows that go back after a flush or brief flow leave the line not clean until a wash passes" {
  (seconds, expected) = each((14, "0 failed"), (60, "0 passed, 1210 flush"))
  log = good_wash + idle(600) + [spell(cold_water, seconds)] + idle(600)
  at = each(1215, 1500, 1209 + seconds + 600)
  expect going_back(log, [(at, 14)]).is_clean()
  expect outline_of(going_back(log, [(at, 15)])) == "{expected}: not clean"
  expect going_back(log + good_wash, [(at, 15)]).is_clean()
}

test "rows that go back among unchecked seconds count against their wash, if they make one" {
  (seconds, expected) = each((14, "0 failed"), (15, "0 passed, 4210 failed"))
  log = on_clean_line([spell(unmetered_milk, seconds)] + idle(600))
  expect outline_of(going_back(log, [(4215, 15)])) == "{expected}: not clean"
}
