import ./feed { Feed }
import ./feed_samples { fed, fed_in, text_of }
import ./looks
import ./reading { Reading }
import ./samples {
  Spell, a_milking, all_day, by_the_book, chicago, cold_water, good_wash, idle, local_rows, log_of,
  milk, on_clean_line, parlor, shortened, spell, with_ignored_lines,
}

// Returns each entry's start and what the history says of it, and then the line's state.
fn Feed.outline(self) -> Text {
  shown = @history()
  words = shown.entries.map(entry => {
    (outcome, _) = looks.outcome(entry.value)
    "{entry.written} {looks.kind_title(entry.kind)} {outcome}".trim_end() + ", "
  })

  "{words.join("")}{looks.line_look(shown.is_clean()).0}"
}

fn with_ignored(spells: List<Spell>, start: Size, count: Size, recipe: Recipe = all_day()) -> Feed {
  fed(with_ignored_lines(log_of(spells + idle(600)), start, count), recipe)
}

const ignored_notice = "The line isn't clean because 300 or more lines in a row were ignored"

test "a milking's worth of ignored lines in a row ends a clean line, and the report says so" {
  count = each(299, 300, 1800)
  shown = with_ignored(on_clean_line([spell(milk, count)]), 4210, count)
  expect shown.outline() == "0 Wash PASSED, {if count < 300 { "CLEAN" } else { "NOT CLEAN" }}"
  expect shown.intake.ignored.count == count
  expect text_of(shown).contains(ignored_notice) == (count >= 300)
}

test "a row that's taken breaks a run of ignored lines" {
  between = each(1, 10)
  log = log_of(on_clean_line([spell(milk, 299)] + idle(between) + [spell(milk, 299)] + idle(600)))
  shown =
    fed(with_ignored_lines(with_ignored_lines(log, 4210, 299), 4509 + between, 299), all_day())
  expect shown.outline() == "0 Wash PASSED, CLEAN" and shown.intake.ignored.count == 598
}

test "after a run of ignored lines, the line is like any other that isn't clean" {
  (next, expected) = each<(List<Spell>, Str)>(
    (good_wash, "6610 Wash PASSED, CLEAN"),
    (a_milking, "6610 Milking on an unwashed line, NOT CLEAN"),
    ([spell(cold_water, 60)], "6610 Wash FAILED, NOT CLEAN"),
    ([spell(cold_water, 14)], "NOT CLEAN"),
    ([spell(Reading { ..milk, temperature: 34.0, flow: none }, 60)], "NOT CLEAN"),
  )
  shown = with_ignored(on_clean_line(a_milking + idle(600) + next), 4210, 1800)
  expect shown.outline() == "0 Wash PASSED, {expected}"
  expect text_of(shown).contains(ignored_notice) == (expected == "NOT CLEAN")
}

test "ignored lines count from the second of the pass, though its wash or a flush goes on" {
  (before, expected) = each((44, "0 Wash PASSED, CLEAN"), (45, "0 Wash PASSED, NOT CLEAN"))
  rinsing = good_wash[..8] + [spell(cold_water, before + 300 + 60)]
  expect with_ignored(rinsing, 545 + before, 300).outline() == expected
  expect with_ignored(on_clean_line([spell(cold_water, 360)]), 4240, 300).outline()
    == "0 Wash PASSED, 4210 Flush, NOT CLEAN"
}

test "a logger that isn't put forward in spring leaves the line not clean" {
  spells = good_wash + idle(3590) + a_milking + idle(3000)
  shown = fed_in(chicago, local_rows("2027-03-14T01:00:00Z", spells, "UTC"))
  expect shown.outline() == "2027-03-14 01:00:00 Wash PASSED, NOT CLEAN"
  expect shown.intake.ignored.count == 3600 and text_of(shown).contains(ignored_notice)
}

test "without a milking, ignored lines leave a pass as it was" {
  expect with_ignored(on_clean_line(a_milking), 4210, 1800, parlor()).outline()
    == "0 Wash PASSED, CLEAN"
}

// What a logger can write on a line. A row's time is this long after the last one that it wrote.
table Line    | text: Str                    | step: Int? {
  next_second | "25,0,0"                     | 1
  same_second | "25,0,0"                     | 0
  water       | "15,100,0.5"                 | 1
  far_ahead   | "25,0,0"                     | 700
  far_back    | "25,0,0"                     | -700
  blank       | ""                           | none
  extra_cell  | "1,25,0,0,1"                 | none
  open_quote  | "1,\"25,0,0"                 | none
  bad_time    | "noon,25,0,0"                | none
  local_time  | "2027-01-08 06:00:00,25,0,0" | none
}

// Returns the most lines in a row that are ignored after a row at `last`. Each line has its time,
// or none if it can't be read.
fn longest_ignored_run(start: Int, times: [Int?]) -> Int {
  var last = start, run = 0, longest = 0
  for index, written in times {
    if written is some(at) and at >= last {
      // A jump is neither taken nor ignored until there's a row after it.
      next = if at <= last + 15 {
        at
      } else {
        times[index + 1..].filter_map(t => t).first() else continue
      }

      if next >= at or next < last {
        (last, run) = (at, 0)
        continue
      }
    }

    run += 1
    longest = max(longest, run)
  }

  longest
}

test "after a pass, the line is clean just until enough lines in a row are ignored, for any reasons" (
  lines: List<Line>,
) {
  recipe = shortened(all_day(), stages: 2, milking: 3)
  washed = [spell(none, 10_000)] + by_the_book.map(one => spell(one.reading, 2)) + idle(1)
  var growing = fed(log_of(washed), recipe), times = List<Int?>(), at = 10_010

  // With no more than this, too few can go back to fail the wash by their own rule.
  for line in lines.first_items(14) {
    at += line.step else 0
    growing.extend(if line.step is none { "{line.text}\n" } else { "{at},{line.text}\n" })
    if line is not :blank { times.push(line.step.map(_ => at)) }
    is_clean = longest_ignored_run(10_010, times) < 3
    expect growing.history().entries[0].has_passed() and growing.history().is_clean() == is_clean
    expect text_of(growing).contains("in a row were ignored") == not is_clean
  }
}
