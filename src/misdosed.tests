// Washes that run out of their turn, with a wrong dose or a missing value.
import ./reading { Reading }
import ./report { Report }
import ./report_samples { Course, Dose, report_of, run_of, statuses_of }
import ./samples {
  Spell, acid, bar_times, by_the_book, cause_lines, detergent, full_bars, parlor, pumped, replacing,
  spell, wash_of, with_drains, with_run,
}

test "a misdosed hot wash after the last rinse is out of order" {
  finished = report_of(with_run(5, [spell(pumped(70.0, each(20.0, 8.0)), 240)]))
  expect finished.verdict is :failed and bar_times(finished) == full_bars
  expect statuses_of(finished) == [:done, :out_of_order(2), :done, :done, :done]
}

test "weak acid ahead of the hot wash puts that out of order" {
  finished = report_of(with_run(1, [spell(pumped(40.0, 2.5), 120)]))
  expect finished.verdict is :failed and bar_times(finished) == full_bars
  expect finished.bars[1].status == :out_of_order(3)
  expect cause_lines(finished)[0].starts_with("Hot wash: ran after Acid wash.")
}

test "a weak hot wash at the log's start reads as a full one does" {
  weak = report_of(with_run(0, [spell(pumped(70.0, 8.0), 120)]))
  right = report_of(with_run(0, [spell(detergent, 120)]))
  expect weak.verdict is :failed
  expect statuses_of(weak) == statuses_of(right) and weak.causes == right.causes
}

test "a wash out of its turn fails even if its flow or its temperature is missing throughout" {
  (place, stray) = each(
    (1, Reading { ..acid, temperature: none }),
    (1, Reading { ..acid, flow: none }),
    (1, Reading { ..pumped(40.0, 2.5), flow: none }),
    (3, Reading { ..detergent, temperature: none }),
    (5, Reading { ..detergent, flow: none }),
    (5, Reading { ..pumped(70.0, 20.0), flow: none }),
  )
  seconds = each(14, 15)
  finished = report_of(with_run(place, [spell(stray, seconds)]))
  expect finished.verdict == if seconds == 15 { :failed } else { :passed }
  expect statuses_of(finished).any(status => status is :out_of_order(_)) == (seconds == 15)
  expect bar_times(finished) == full_bars
}

test "seconds with no temperature can't outvote those that show a wash out of its turn" {
  flicker: List<Spell> = [spell(Reading { ..acid, temperature: none }, 2), spell(acid, 1)]
  run = List.filled_by(30, at => flicker[at % 2])
  finished = report_of(with_run(each(0, 1, 2, 5), run))
  expect finished.verdict is :failed
}

test "a run that's too brief, or no stronger than a rinse, isn't a wash" {
  expect report_of(with_run(5, [spell(pumped(70.0, 20.0), 14)])).verdict is :passed
  expect report_of(with_run(5, [spell(pumped(70.0, 20.0), 15)])).verdict is :failed
  expect report_of(with_run(5, [spell(pumped(70.0, 1.5), 240)])).verdict is :passed
}

test "milk, mixing and leftovers that lead into a stage aren't a wash" {
  murky = pumped(40.0, 2.5)
  var spells = with_drains(by_the_book)
  spells.insert(4, spell(murky, 40))
  spells.insert(2, spell(murky, 30))
  spells.insert(0, spell(murky, 40))
  finished = report_of(spells)
  expect finished.verdict is :passed and bar_times(finished) == full_bars
}

test "a wash in its turn with one fault is still that wash" {
  (faulty, cause) = each((pumped(40.0, 12.0), "too cold"), (pumped(70.0, 8.0), "too weak"))
  finished = report_of(replacing(1, [spell(faulty, 240)]))
  expect finished.verdict is :failed and finished.causes.size == 1
  expect cause_lines(finished)[0].starts_with("Hot wash: {cause} for 4:00.")
}

test "out of its turn, a wash reads the same at any dose" (dose: Dose, extra_seconds: u8) {
  set_time_limit(120s)
  stages = parlor().stages
  (wash, temperature, right_dose) = each((1, 70.0, 12.0), (3, 40.0, 4.5))
  (strength, seconds) = (F64(dose) / 100.0, 15 + Int(extra_seconds))
  for place in 0..=5 {
    is_due = stages.get(place) is some(due)
      and (due.temperature.has(temperature) or due.conductivity.has(strength))
    if is_due { continue }

    for course in Course.all {
      // Detergent as weak as acid cools into what the sensors can only call a true acid wash.
      if course is :cooling and wash == 1 and stages[3].conductivity.has(strength) { continue }

      done = wash_of(with_run(place, run_of(course, temperature, strength, seconds)))
      dosed = Report.of(done)
      right = report_of(with_run(place, run_of(course, temperature, right_dose, seconds)))
      expect (place, course, dosed.verdict, statuses_of(dosed), dosed.causes)
        == (place, course, right.verdict, statuses_of(right), right.causes)

      // Only more of the wash that has just run leaves the order whole.
      if place != wash + 1 {
        expect Report.of(done, is_called_over: true).verdict is :failed
      }

      if not stages[wash].conductivity.has(strength) and course is not :late_dose {
        expect dosed.bars[wash].earned <= full_bars[wash]
      }
    }
  }
}
