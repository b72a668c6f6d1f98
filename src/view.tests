// A Session runs the view with no terminal.
import ./reading { Reading }
import ./recipe { Recipe }
import ./samples {
  Spell, a_milking, all_day, by_the_book, cold_water, detergent, good_wash, hot_water, idle, leak,
  log_of, milk, on_clean_line, one_round, parlor, pumped, repeated, replacing, shortened, spell,
  still, warm_water, with_ignored_lines,
}

const midway: List<Spell> = [spell(warm_water, 60), spell(detergent, 120)]

fn watching(spells: [Spell], recipe: Recipe = parlor()) -> App {
  var panel = App.new(recipe)
  panel.receive(log_of(spells))
  panel
}

// Returns the text on the screen after these keys are typed.
fn App.screen(edit self, keys: Str = "", size: (Int, Int) = (80, 24)) -> Text {
  var session = ui.Session.new(size, theme)
  session.send_keys(keys)
  frame = session.render((edit provider) => with ui.View = edit provider { show(edit self) })
  frame.text()
}

test "a bar is half full at half of its time" {
  var panel = watching(midway)
  text = panel.screen()
  row = text.lines()[3]
  expect row.contains("► Hot wash") and row.contains("2:00 / 4:00 running")
  expect row.count("▆") > 0 and row.count("·") - row.count("▆") is 0 | 1
  expect text.contains("WASHING  Hot wash is in the line.")
}

test "the verdict is shown with its causes" {
  var good = watching(by_the_book), bad = watching(replacing(1, [spell(hot_water, 240)]))
  expect good.screen().contains("PASSED")
  expect bad.screen().contains(each("FAILED", "The detergent drum may be empty"))
}

test "a wash that's out of order never has a pass on the screen, though its bars fill" {
  spells = by_the_book[..1] + [spell(pumped(40.0, 4.5), 15)] + by_the_book[1..] + [spell(still, 10)]
  count = each(3..=7)
  var panel = watching(spells[..count])
  text = panel.screen()
  expect text.lines()[3].contains("✗ Hot wash") and text.lines()[3].contains("4:00 out of order")
  expect text.contains(if count == 7 { "FAILED" } else { "CANNOT PASS" })
  expect not text.contains("PASSED") and not text.contains("Every stage did its work")
}

test "a leak after the final rinse takes the pass off the screen" {
  var panel = watching(by_the_book)
  expect panel.screen().contains("PASSED")
  panel.receive(log_of(by_the_book + [spell(leak, 15)]))
  expect panel.screen().contains(each("FAILED", "after Final rinse. Check the dosing pumps."))
}

test "the screen shows which condition is holding a bar back" {
  var panel = watching(midway + [spell(hot_water, 120)])
  lines = panel.screen().lines().map(line => line.words().list().join(" "))
  expect lines[10].contains("Temperature 60–85 °C 70.0 ok 70.0–70.0")
  expect lines[11].contains("Flow ≥ 80 L/min 100.0 ok")
  expect lines[12].contains("Strength 9–16 mS/cm 0.50 low 0.50–12.00 ━━━━━━━━━━▼▼▼▼▼▼▼▼▼▼")

  // The pre-rinse is over, so the line isn't too hot for it.
  earlier = panel.screen("\x1b[A")
  expect earlier.contains("35–45 °C") and not earlier.contains("high")
}

test "e ends a wash and reopens it, and doesn't end the next one" {
  var panel = watching(midway)
  expect panel.screen("e").contains("Hot wash: stopped 2:00 early")
  expect panel.screen("e").contains("WASHING")
  expect panel.screen("e").contains("FAILED")
  panel.receive(log_of([spell(warm_water, 20)]))
  expect panel.screen().contains("WASHING")
}

test "a log's first row leaves its one wash selected, opened and ended as it was" {
  var panel = watching([])
  _ = panel.screen("\x1b[Beh\r")
  panel.receive(log_of([spell(none, 100), spell(still, 1)]))
  expect panel.selected == 1 and panel.screen().contains(each("OLD WASH from 100", "FAILED"))
}

test "the selection stays put until a new stage begins" {
  var panel = watching(midway)
  expect panel.selected == 1
  _ = panel.screen("\x1b[A")
  panel.receive(log_of(by_the_book[..2]))
  expect panel.selected == 0
  panel.receive(log_of(by_the_book[..3]))
  expect panel.selected == 2
}

test "a silent log earns nothing, is pointed out, and in the end fails the wash" {
  var panel = watching(midway)
  panel.pass_time(599s)
  text = panel.screen()
  expect text.contains("hasn't moved on for 9:59") and text.contains("2:00 / 4:00 running")
  panel.pass_time(1s)
  expect panel.screen().contains("FAILED")
  panel.receive(log_of(by_the_book))
  expect panel.screen().contains("PASSED")
}

test "a wash that failed because its logger stopped says so" {
  var panel = watching(midway)
  panel.pass_time(600s)
  expect panel.screen().contains(each("FAILED", "hasn't moved on for 10:00"))
}

test "wherever a log stops short of the wash's end, the screen says that it stopped" (
  is_faulty: Bool,
  cut: u16,
  silence: u16,
  presses_e: Bool,
) {
  whole = log_of(replacing(1, [spell(if is_faulty { hot_water } else { detergent }, 240)]))
  lines = whole.lines()

  // The last 21 rows fill the final rinse's bar, and drain it.
  var panel = App.new(parlor())
  panel.receive(lines[..1 + cut % (lines.size - 21)].join("\n") + "\n")
  panel.pass_time(Duration.from_seconds(5 + Int(silence)))
  expect panel.screen(if presses_e { "e" } else { "" }).contains("hasn't moved on")

  // A logger may stop once the wash is over.
  panel.receive(whole)
  panel.pass_time(Duration.from_seconds(silence))
  expect not panel.screen().contains("hasn't moved on")
}

test "a logger that only writes errors fails the wash as a silent one does" {
  var panel = watching(midway), log = log_of(midway)
  for _ in 0..10 {
    panel.pass_time(60s)
    log.add("ERROR sensor bus timeout\n")
    panel.receive(log)
  }

  expect panel.screen().contains("FAILED")
}

test "an ignored line is pointed out" {
  var panel = App.new(parlor())
  panel.receive(log_of([]) + "noon,1,2,3\n")
  expect panel.screen().contains("Ignored 1 line of the log. Line 2: its time isn't")
}

test "on a small screen, the causes can be scrolled to their end" {
  var panel = watching(midway)
  top = panel.screen("e", (50, 16))
  expect top.contains("Hot wash: stopped") and not top.contains("Final rinse: skipped")
  expect panel.screen("\t" + "\x1b[B".repeat(9), (50, 16)).contains("Final rinse: skipped")
}

test "the screen can be drawn at any size" (columns: u8, rows: u8) {
  var panel = watching(midway)
  _ = panel.screen("e", (columns, rows))
}

fn day_screen(spells: [Spell], keys: Str = "") -> Text {
  var panel = watching(spells, all_day())
  panel.screen(keys)
}

fn says_clean(screen: Str) -> Bool { screen.lines()[0].trim().starts_with("CLEAN") }
fn says_not_clean(screen: Str) -> Bool { screen.lines()[0].trim().starts_with("NOT CLEAN") }

test "the screen always says whether the line is clean, with or without a milking" {
  recipe = each(parlor(), all_day())
  size = each((80, 24), (20, 6))
  var empty = watching([], recipe), unfinished = watching(midway, recipe)
  var washed = watching(good_wash, recipe), soiled = watching(good_wash + a_milking, recipe)
  expect says_not_clean(empty.screen("", size)) and says_not_clean(unfinished.screen("", size))
  expect says_clean(washed.screen("", size)) and says_not_clean(soiled.screen("", size))
}

test "the screen follows the newest entry" {
  expect day_screen(idle(60)).contains("no milking or wash yet")
  expect day_screen(a_milking).contains(each("Milking from 0", "30:00", "needs a wash"))
  expect day_screen(one_round).contains(each("Wash from 1920", "PASSED", "4:00 / 4:00 done"))
  expect day_screen(one_round + idle(600) + [spell(cold_water, 20)]).contains("Flush from 3130")
  expect day_screen(a_milking + idle(600) + a_milking).contains("on an unwashed line")
  expect not day_screen(one_round + a_milking).contains("unwashed")
}

test "milk that's still too brief may be a milking, with no failure and no clean line" {
  text = day_screen(good_wash + [spell(milk, 100)])
  expect text.contains("This may be a milking: 1:40 / 5:00 of milk since 610.")
  expect says_not_clean(text) and not text.contains(each("FAILED", "CANNOT PASS", "✗"))
}

test "a dead sensor is named as soon as it has ended a clean line, and stays in the history" {
  (run, name) = each(
    (Reading { ..milk, conductivity: none }, "conductivity probe"),
    (Reading { ..milk, temperature: 34.0, flow: none }, "flow meter"),
  )
  var panel = watching(on_clean_line([spell(run, 14)]), all_day())
  expect says_clean(panel.screen())
  panel.receive(log_of(on_clean_line([spell(run, 15)])))
  expect says_not_clean(panel.screen()) and panel.screen().contains("Sensor: check the {name}.")

  // It's the same as for a panel that's opened afterward.
  log = on_clean_line([spell(run, 15)] + idle(600) + good_wash)
  panel.receive(log_of(log))
  expect panel.history == watching(log, all_day()).history
  expect says_clean(panel.screen()) and panel.screen("h").contains("Sensor: check the {name}.")
}

test "ignored lines end a clean line as they come, and the screen says that they did" {
  var panel = watching(on_clean_line([]), all_day())
  for count in [299, 300] {
    panel.receive(with_ignored_lines(log_of(on_clean_line([spell(milk, count)])), 4210, count))
    text = panel.screen()
    expect text.contains("PASSED") and says_not_clean(text) == (count == 300)
    expect text.contains("isn't clean because 300 or more lines in a row") == (count == 300)
  }
}

test "e ends just the wash that's under way" {
  var panel = watching(midway, all_day())
  expect panel.screen("e").contains("FAILED")
  panel.receive(log_of(midway + idle(30)))
  expect panel.screen().contains("FAILED")
  panel.receive(log_of(midway + idle(600) + midway))
  expect panel.screen().contains("WASHING")

  // With no wash under way, it has nothing to end or reopen.
  before = each(idle(10), a_milking, midway + idle(600))
  var early = watching(before, all_day())
  _ = early.screen("e")
  expect early == watching(before, all_day())
}

test "a logger that runs all day is always missed, and its silence only ends an unfinished wash" {
  var washed = watching(good_wash + idle(600), all_day()), unfinished = watching(midway, all_day())
  washed.pass_time(600s)
  expect says_clean(washed.screen()) and washed.screen().contains("hasn't moved on for 10:00")
  unfinished.pass_time(599s)
  expect unfinished.screen().contains("WASHING")
  unfinished.pass_time(1s)
  expect unfinished.screen().contains("FAILED")
}

test "a failed wash shows how long to wait, and one that starts then is new" {
  failed = replacing(1, [spell(hot_water, 240)])
  expect day_screen(failed).contains("Wait 9:40 with no flow before washing again")
  expect day_screen(failed + idle(579)).contains("Wait 0:01")
  expect day_screen(failed + idle(579) + good_wash).contains(each("FAILED", "Wait 9:40"))
  expect day_screen(failed + idle(580) + good_wash).contains("PASSED")
  expect day_screen(failed + idle(100) + [spell(milk, 1)] + idle(10)).contains("Wait 9:50")
  expect day_screen(midway, "e").contains("Wait 10:00")
  expect not day_screen(each(good_wash, midway, failed + idle(580))).contains("Wait")
  expect not day_screen(failed + idle(580) + [spell(cold_water, 5)]).contains("Wait")

  var silent = watching(failed, all_day()), alone = watching(failed)
  silent.pass_time(60s)
  expect silent.screen().contains("Wait 8:40") and not alone.screen().contains("Wait")
}

const up = "\x1b[A"
const escape = "\x1b"

const bad_day =
  a_milking + idle(120) + replacing(1, [spell(hot_water, 240)]) + idle(3600) + one_round

test "h shows and hides each entry's start, length and kind, and its verdict and cause or its mark" {
  var panel = watching(bad_day, all_day())
  lines = panel.screen("h").lines().map(line => line.replace("│", "").words().list().join(" "))
  expect lines[2..8] == [
    "0 30:00 Milking",
    "1920 9:50 Wash FAILED",
    "Hot wash: no detergent for 4:00. The detergent drum may be empty,",
    "or its pump has failed.",
    "6130 30:00 Milking on an unwashed line",
    "► 8050 9:50 Wash PASSED",
  ]
  expect says_clean(panel.screen())
  expect panel.screen(each("h", escape)) == day_screen(bad_day)
}

test "an old wash stays open as the log grows, until Esc" {
  var panel = watching(bad_day, all_day())
  opened = panel.screen("h{up}{up}\r")
  expect opened.contains("OLD WASH from 1920") and opened.contains("FAILED") and says_clean(opened)
  expect opened.contains("0:00 / 4:00 fell short") and not opened.contains("The line may not")
  expect panel.screen(up.repeat(3)).contains("0.50–0.50")

  panel.receive(log_of(bad_day + a_milking + idle(120) + midway))
  grown = panel.screen()
  expect grown.contains("OLD WASH from 1920") and says_not_clean(grown) and panel.selected == 1

  following = panel.screen(escape)
  expect following.contains("Wash from 10580") and not following.contains("OLD")
}

test "e leaves an old wash as it was, and ends the newest" {
  var panel = watching(one_round + idle(600) + midway, all_day())
  _ = panel.screen("h{up}\r")
  expect panel.screen("e").contains("PASSED")
  expect panel.screen(escape).contains("FAILED")
}

test "Enter doesn't open a milking, and a new log closes an old wash" {
  var panel = watching(bad_day, all_day())
  expect panel.screen("h{up}\r").contains("History") and panel.opened is none
  expect panel.screen("{up}\r").contains("OLD")
  panel.receive(log_of(each(one_round, [])))
  expect not panel.screen().contains("OLD")
}

test "no keys, at any size, change the entries or upset the screen as the log changes" (
  steps: List<(u8, u8)>,
  columns: u8,
  rows: u8,
) {
  brief = shortened(each(parlor(), all_day()), milking: 20, end: 30)
  log = repeated(4, [spell(milk, 20), spell(hot_water, 20), spell(still, 30)])
  var panel = App.new(brief), session = ui.Session.new((columns, rows), theme)
  for (key, size) in steps.first_items(20) {
    panel.receive(log_of(log.first_items(size % 13)))
    session.send_keys(["h", up, "\x1b[B", "\r", escape, "\t"][key % 6])
    _ = session.render((edit provider) => with ui.View = edit provider { show(edit panel) })
    expect panel.history == watching(log.first_items(size % 13), brief).history
  }
}
