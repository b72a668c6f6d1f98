import ./feed_samples { Step, fed, wash_in }
import ./report { Report }
import ./samples { all_day, by_the_book, good_wash, log_of, one_round, spell, still, wash_of }

test "a pass doesn't stand once the logger has restarted its clock" {
  count = each(14, 15)
  again = List.filled_by(count, at => "{at},40,100,4.5\n").join("")
  shown = Report.of(wash_in(fed(log_of(by_the_book) + again)))
  expect shown.verdict == if count < 15 { :passed } else { :failed }
  expect shown.causes.any(cause => cause.subject == "Log") == (count == 15)
}

test "one row that's far in the future is ignored, and the rest are read" {
  garbled = fed(log_of(good_wash).replace("\n100,", "\n99999,70,100,12\n100,"))
  expect Report.of(wash_in(garbled)).verdict is :passed
  expect Report.of(wash_in(garbled)).bars == Report.of(wash_of(good_wash)).bars
  expect garbled.intake.ignored.count == 1 and garbled.intake.ignored.first?.number == 102
}

test "a clock that's put forward, and stays there, is believed" {
  var spells = good_wash
  spells[1].seconds = 10
  spells.insert(2, spell(none, 300))
  spells.insert(3, spell(still, 10))
  later = fed(log_of(spells))
  expect Report.of(wash_in(later)).verdict is :passed and later.intake.ignored.count == 0
  expect wash_in(later) == wash_of(spells)
}

test "a row is ignored for its time just if it goes back, or jumps ahead and the next returns" (
  steps: List<Step>,
) {
  var times: List<Int> = [1000]
  for step in steps.first_items(40) { times.push(times[times.size - 1] + step) }

  // A jump can't be judged until there's a row after it.
  times.append([2000, 2000])

  var kept: List<Int> = [1000], ignored = List<Int>(), went_back = 0
  for index in 1..times.size {
    (before, at, next) = (kept[kept.size - 1], times[index], times.get(index + 1) else 2000)
    if at < before { went_back += 1 }
    if at < before or (at > before + 15 and before <= next < at) {
      ignored.push(index + 2)
    } else {
      kept.push(at)
    }
  }

  shown = fed(log_of([]) + times.map(at => "{at},40,100,0.5\n").join(""))
  expect wash_in(shown).timeline.seconds
      .flat_map(second => second.readings.map(_ => Int(second.at)))
    == kept
  expect shown.intake.ignored.count == ignored.size
    and shown.intake.ignored.first?.number == ignored.first()
  expect wash_in(shown).has_clock_gone_back() == (went_back >= 15)

  // A log that runs all day keeps the same rows.
  long = fed(shown.consumed, Recipe { ..all_day(), end_seconds: 2000 })
  expect (long.intake.ignored.count, long.intake.ignored.first)
    == (shown.intake.ignored.count, shown.intake.ignored.first)
  for entry in long.history().entries {
    expect entry.kind is :wash(_, rows)
      and rows.timeline == wash_in(shown).timeline
      and entry.has_clock_gone_back == (went_back >= 15)
  }
}

test "garbled times anywhere in a good wash leave it as it was" (garbles: List<(u16, u32)>) {
  var lines = log_of(good_wash).lines().map(line => "{line}\n")
  ahead = Map.of(garbles, ((place, seconds)) => (1 + place % (lines.size - 2), seconds))
  for index, seconds in ahead { lines[index].add("{index + 15 + Int(seconds)},40,100,4.5\n") }

  garbled = fed(lines.join(""))
  expect wash_in(garbled) == wash_of(good_wash) and garbled.intake.ignored.count == ahead.size
}

test "a jump waits for the next row, and is still the first ignored line if others come between" {
  waiting = log_of([]) + "5,40,100,1\n99,40,100,1\noops\n"
  expect wash_in(fed(waiting)).timeline.span() == 1
    and fed(waiting).intake.ignored.first?.number == 4

  returned = fed(waiting + "6,40,100,1\n")
  expect wash_in(returned).timeline.span() == 2 and returned.intake.ignored.count == 2
  expect returned.intake.ignored.first == IgnoredLine { number: 3, problem: :jumps_ahead }
}

test "one garbled time doesn't end a wash or a milking" {
  at = each(100, 2000)
  garbled = fed(log_of(one_round).replace("\n{at},", "\n99999,70,100,12\n{at},"), all_day())
  expect garbled.history() == fed(log_of(one_round), all_day()).history()
}
