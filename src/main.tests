// These tests run the real main on a fake terminal. Time is simulated, so waiting takes no time.
import json
import sockets { FakeSignals }
import system { FakeDisk, FakeEnv, FakeLog, FakeStdin, FakeStdout }
import tasks
import unix { FakeTerminal }
import ./day_samples { with_slow_milk }
import ./reading { Reading, Value }
import ./samples {
  Spell, a_milking, all_day, all_day_json, blanked, by_the_book, chicago, cold_water, detergent,
  good_wash, header, hot_water, idle, local_rows, log_of, milk, on_clean_line, one_round, parlor,
  pumped, recipe_json, replacing, spell, warm_water, with_ignored_lines, with_probe, without,
}

fn disk_with_recipe() -> FakeDisk {
  var disk = FakeDisk.new()
  disk.write_file("recipe.json", recipe_json)
  disk
}

with Env = FakeEnv { vars: Map(), arguments: ["recipe.json", "wash.csv"] },
  Fs, Disk = disk_with_recipe(),
  Log = FakeLog.new(),
  Signals = FakeSignals.new(),
  Stdin = FakeStdin { input: [], stays_open: true },
  Stdout, Console = FakeStdout.new(),
  Terminal = FakeTerminal.new()

test "the panel waits for the log, and follows it while a logger writes" {
  run_as_written()  // If the q were lost, the program would rightly keep running.
  Stdin.after(10s, "q")
  (code, _) = tasks.all(
    () => main(),
    () => {
      for count in 1..=5 {
        _ = tasks.sleep(1s)
        expect Stdout.out.contains("Waiting for the log") and not Stdout.out.contains("PASSED")
        Fs.write_file("wash.csv", log_of(by_the_book[..count]))
      }
    },
  )
  expect code == 0 and Terminal.mode is :normal and Stdout.out.contains("PASSED")
}

test "a bad recipe stops the program before it takes the screen" {
  Fs.write_file("recipe.json", "shopping list")
  expect main() == 2 and Stdout.out.is_empty()
  expect Log.lines.any(line => line.contains("can't use the recipe"))
}

test "a folder isn't a log" {
  Fs.write_file("logs/monday.csv", "")
  var log = LogFile.new("logs")
  expect log.news([]) fails io.Error { reason: :is_folder, .. }
}

test "a pass doesn't outlive its log" {
  var panel = App.new(parlor()), log = LogFile.new("wash.csv")
  Fs.write_file("wash.csv", log_of(by_the_book))
  poll(edit log, edit panel)
  expect panel.entry()?.kind is :wash(passed, _) and passed.verdict is :passed

  io.remove("wash.csv")
  poll(edit log, edit panel)
  expect panel.entry()?.kind is :wash(gone, _) and gone.verdict is :not_started
  expect panel.read_error is not none
}

// What can become of the log between two polls.
type Change = written(stages: u8) | removed | moved_away | moved_back | made_a_folder

fn Change.make(self) {
  match self {
    :written(stages) => {
      io.remove("wash.csv")
      io.save("wash.csv", log_of(by_the_book[..stages % 6]))
    }
    :removed => io.remove("wash.csv")
    :moved_away => if io.exists("wash.csv") {
      io.remove("old.csv")
      io.rename("wash.csv", "old.csv")
    }
    :moved_back => if io.exists("old.csv") {
      io.remove("wash.csv")
      io.rename("old.csv", "wash.csv")
    }
    :made_a_folder => {
      io.remove("wash.csv")
      io.make_folders("wash.csv")
    }
  }
}

test "whatever becomes of the file, the panel is as if it had just been opened" (
  changes: List<Change>,
) {
  var watching = App.new(parlor()), log = LogFile.new("wash.csv", piece_size: each(100, 1 << 20))
  for change in changes {
    _ = tasks.sleep(poll_interval)
    change.make()
    poll(edit log, edit watching)

    var opened = App.new(parlor()), reopened = LogFile.new("wash.csv")
    poll(edit reopened, edit opened)
    expect (watching.history, watching.read_error) == (opened.history, opened.read_error)
    expect watching.feed == opened.feed
  }
}

test "Ctrl-C isn't a success" {
  run_as_written()
  Stdin.after(1s, "\x03")
  expect main() == 130
}

test "the terminal is put back after SIGTERM" {
  run_as_written()  // If the signal were lost, the program would rightly keep running.
  Signals.after(1s, :term)
  _ = main()
  expect Terminal.mode is :normal and Signals.exit_signal == :term
}

test "the program says so if there's no terminal" {
  Terminal.attached = false
  expect main() == 1 and Log.lines.any(line => line.contains("can't use the terminal"))
}

// Returns the exit code and the output of --report, with no terminal.
fn reported(recipe: [u8], log: Str?) -> (u8, Text) {
  Terminal.attached = false
  Env.arguments = ["--report", "recipe.json", "wash.csv"]
  Fs.write_file("recipe.json", recipe)
  if log is some(text) { Fs.write_file("wash.csv", text) }
  code = main()
  (code, Stdout.out.utf8_lossy())
}

test "--report prints every entry, each wash's bars and causes, the warnings and the line's state" {
  failed = replacing(1, [spell(hot_water, 200)])
  log = a_milking
    + idle(120)
    + failed
    + idle(3640)
    + one_round
    + idle(600)
    + [spell(cold_water, 60)]
  (code, text) = reported(all_day_json, log_of(log) + "noon,1,2,3\n9999,")
  expect code == 0
  expect text == """
    Recipe: Parlor line

          0    30:00  Milking
       1920     9:10  Wash     FAILED
        Pre-rinse       1:00 / 1:00  done
        Hot wash        0:00 / 4:00  fell short
        Middle rinse    0:45 / 0:45  done
        Acid wash       2:00 / 2:00  done
        Final rinse     0:45 / 0:45  done
        Hot wash: no detergent for 3:20. The detergent drum may be empty, or its pump has failed.
        Hot wash: stopped 0:40 early. Check the washer's timer, and that the pump didn't trip.
       6130    30:00  Milking  on an unwashed line
       8050     9:50  Wash     PASSED
        Pre-rinse       1:00 / 1:00  done
        Hot wash        4:00 / 4:00  done
        Middle rinse    0:45 / 0:45  done
        Acid wash       2:00 / 2:00  done
        Final rinse     0:45 / 0:45  done
       9260     1:00  Flush

    Ignored 1 line of the log. Line 9322: its time isn't seconds or RFC 3339.
    The log's last line is unfinished, and wasn't read.
    The line is CLEAN.

    """
}

test "--report exits with 1 if the line isn't clean" {
  (log, words) = each(
    (one_round + idle(3600) + a_milking, "6130    30:00  Milking"),
    (good_wash + [spell(milk, 10)], "This may be a milking"),
    (by_the_book[..2] + idle(5), "WASHING"),
    (idle(0), "no milking or wash"),
  )
  (code, text) = reported(all_day_json, log_of(log))
  expect code == 1 and text.contains(words) and text.ends_with("The line is NOT CLEAN.\n")
}

test "--report says to check a dead probe, and exits with 1" {
  hidden = one_round + idle(3600) + a_milking + idle(600)
  log = on_clean_line(with_probe(each(none, some(-999.0)), hidden))
  (code, text) = reported(all_day_json, log_of(log))
  expect code == 1 and text.ends_with("The line is NOT CLEAN.\n")
  expect text.contains("Sensor: check the conductivity probe.") and not text.contains("Flush")
}

test "--report exits with 1 once a milking's worth of lines have been ignored" {
  log = with_ignored_lines(log_of(on_clean_line(a_milking + idle(600))), 4210, 1800)
  (code, text) = reported(all_day_json, log)
  expect code == 1 and text.ends_with("The line is NOT CLEAN.\n")
}

test "without a milking, --report prints the log as one wash" {
  (log, verdict, expected) = each(
    (one_round + idle(3600) + one_round, "FAILED", 1),
    (good_wash, "PASSED", 0),
    (idle(0), "WAITING", 1),
  )
  (code, text) = reported(recipe_json, log_of(log))
  expect Int(code) == expected and text.count("  Wash  ") == 1 and text.contains(verdict)
}

test "--report exits with 2 if it can't read the log or use the recipe" {
  (recipe, log, words) = each<(List<u8>, Text?, Str)>(
    (copy all_day_json, none, "can't read the log"),
    (
      all_day_json.replace(`8, "max": 50`, each("8", `8, "max": 80`)),
      some(log_of(good_wash)),
      "needs a max below",
    ),
  )
  expect reported(recipe, log) == (2, "") and Log.lines.any(line => line.contains(words))
}

// Returns the log of these spells and a closing rest.
fn rested(spells: List<Spell>) -> Text { log_of(spells + idle(600)) }

const clock_restart = "0,25,0,0\n".repeat(15)

// Returns the causes that --report gives for a log whose one entry is a failed wash.
fn causes_of_failure(log: Str, recipe: Recipe = all_day()) -> List<Text> {
  (code, text) = reported(json.encode(recipe), log)
  entries = text.split_text("\n\n").list()[1].lines()
  expect code == 1 and entries[0].ends_with("Wash     FAILED")
  expect entries[1..].all(line => line.starts_with("    "))
  entries[1 + recipe.stages.size..].map(line => "{line.trim()}")
}

test "--report says what to check if a wash is too hot, too strong or too fast" {
  var recipe = all_day()
  (row, max_flow, cause) = each<(Reading, Value?, Str)>(
    (pumped(90.0, 12.0), none, "too hot for 4:00. Check the thermostat and the mixing valve."),
    (
      pumped(70.0, 17.0),
      none,
      "too strong for 4:00. Check the detergent dose and the water level.",
    ),
    (detergent, 90.0, "flow too high for 4:00. Look for an open bypass valve."),
  )
  recipe.stages[1].flow.max = max_flow
  expect causes_of_failure(rested(replacing(1, [spell(row, 240)])), recipe) == ["Hot wash: {cause}"]
}

test "--report says what to check if a rinse's conductivity is too high or too low" {
  var recipe = all_day()
  (strength, least, cause) = each(
    (
      2.0,
      0.0,
      "not clear for 0:45. Milk or chemical may be left in the line: check the drain valves.",
    ),
    (0.1, 0.2, "conductivity too low for 0:45. The probe may be dry or fouled."),
  )
  for rinse in [0, 2, 4] { recipe.stages[rinse].conductivity.min = least }
  log = rested(replacing(2, [spell(pumped(15.0, strength), 45)]))
  expect causes_of_failure(log, recipe) == ["Middle rinse: {cause}"]
}

test "--report names an empty sanitizer drum" {
  var recipe = all_day()
  recipe.stages[3].kind = :sanitizer
  expect causes_of_failure(rested(replacing(3, [spell(warm_water, 120)])), recipe) == [
    "Acid wash: no sanitizer for 2:00. The sanitizer drum may be empty, or its pump has failed.",
  ]
}

test "--report names each sensor that was blank in a stage, or the logger if it wrote no rows" {
  (row, causes) = each<(Reading?, List<Str>)>(
    (
      Reading { temperature: none, flow: none, conductivity: none },
      [
        "no temperature reading for 2:20. Check that probe and its cable.",
        "no flow reading for 2:20. Check the flow meter and its cable.",
        "no conductivity reading for 2:20. Check that probe and its cable.",
      ],
    ),
    (none, ["nothing logged for 2:20. The logger has to write a row every second."]),
  )
  expect causes_of_failure(rested(replacing(1, [spell(detergent, 100), spell(row, 140)])))
    == causes.map(cause => "Hot wash: {cause}")
}

test "--report names a sensor that gave nothing ahead of a clock that went back" {
  log = rested(blanked(:temperature, good_wash)) + clock_restart
  [sensor, clock] = causes_of_failure(log) else panic("there should be two causes")
  expect sensor
    == "Sensor: check the temperature probe. "
      + "With a sensor out for the whole wash, no stage could earn its time."
  expect clock.starts_with("Log: its clock went back")
}

test "--report gives a milking both of its marks" {
  (code, text) = reported(all_day_json, rested(a_milking + idle(600) + a_milking) + clock_restart)
  expect code == 1
  expect text.lines()[2..5] == [
    "      0    30:00  Milking",
    "   2400    30:00  Milking  on an unwashed line, and the log's clock went back",
    "",
  ]
}

test "two dropouts add up to a failed wash in a trickle of water, but not in clear flow" {
  flow = each(5.0, 20.0)
  water = Reading { ..cold_water, flow }
  dropout = spell(without(water, :conductivity), 10)
  log = rested(on_clean_line([dropout, spell(water, 30), dropout]))
  (code, text) = reported(json.encode(with_slow_milk(all_day())), log)
  lines = text.lines()
  expect lines[2] == "      0     9:50  Wash     PASSED"
  if flow == 5.0 {
    expect lines[8] == "   4210     0:50  Wash     FAILED"
    expect lines[14].starts_with("    Sensor: check the conductivity probe.")
    expect code == 1 and text.ends_with("The line is NOT CLEAN.\n")
  } else {
    expect code == 0 and lines[8..] == ["   4210     0:50  Flush", "", "The line is CLEAN."]
  }
}

test "a line above the header is ignored with a warning" {
  (code, text) = reported(all_day_json, "Parlor logger\n" + rested(good_wash))
  expect code == 0 and text.lines()[2].ends_with("Wash     PASSED")
  expect text.lines().last_items(2) == [
    "Ignored 1 line of the log. Line 1: "
      + "the header must name time, temperature, flow and conductivity once each.",
    "The line is CLEAN.",
  ]
}

test "a name can't add a line to the report" {
  forged = recipe_json.replace("Parlor line", `x\nThe line is CLEAN.`)
  expect not reported(forged, "").1.lines().has("The line is CLEAN.")
}

fn in_zone(zone: Str, recipe: [u8] = all_day_json) -> List<u8> {
  recipe.replace(`"stages"`, "\"time_zone\": \"{zone}\", \"stages\"")
}

// Returns the exit code of --report, and its lines apart from the recipe's name, bars and causes.
fn summary(recipe: [u8], rows: Str) -> (u8, List<Text>) {
  (code, text) = reported(recipe, header + rows)
  (
    code,
    text.lines()[1..]
      .filter(line => line != "" and not line.starts_with("    "))
      .map(line => "{line}"),
  )
}

const six_am = "2027-01-08T06:00:00-06:00"
const morning = one_round + idle(600)

test "local times are read in the recipe's zone, and shown as they were written" {
  (between, fraction) = each((" ", ""), ("T", ""), (" ", ".250"))
  rows = local_rows(six_am, morning, pattern: "%F{between}%T{fraction}")
  (code, lines) = summary(in_zone(chicago), rows)
  expect code == 0
  expect lines == [
    "2027-01-08{between}06:00:00{fraction}    30:00  Milking",
    "2027-01-08{between}06:32:00{fraction}     9:50  Wash     PASSED",
    "The line is CLEAN.",
  ]
}

test "without a zone, local times are ignored, and the warning says to set one" {
  (code, lines) = summary(all_day_json, local_rows(six_am, morning))
  expect code == 1
  expect lines == [
    "The log has no milking or wash yet.",
    "Ignored 3,130 lines of the log. Line 2: its time is local, so set time_zone in the recipe.",
    "The line is NOT CLEAN.",
  ]
}

test "a log may change to local times, whatever the computer's own zone and date" {
  run_as_written()
  Env.vars["TZ"] = each("UTC", "Asia/Tokyo")
  _ = tasks.sleep(24h * each(0, 182))

  start = each("2027-01-08T12:00:00Z", "2027-07-08T12:00:00Z")
  wash = good_wash + idle(600)
  (before, after) = (local_rows(start, wash, "UTC", "%FT%TZ"), local_rows(start, wash))
  rows = (before.lines()[..200] + after.lines()[200..]).join("\n") + "\n"
  expect summary(in_zone(chicago), rows)
    == (0, ["{start}     9:50  Wash     PASSED", "The line is CLEAN."])
}

test "one wash may have local times, and run into the new year" {
  rows = local_rows("2027-12-31T23:55:00+13:00", good_wash + idle(600), "Pacific/Auckland")
  expect summary(in_zone("Pacific/Auckland", recipe_json), rows)
    == (0, ["2027-12-31 23:55:00    20:10  Wash     PASSED", "The line is CLEAN."])
}

test "a line with a malformed local time is ignored" {
  bad = "2027-02-30 06:00:00,25,0,0\n08/01/2027 06:00:00,25,0,0\n2027-01-08 06:00,25,0,0\n"
  rows = local_rows(six_am, morning).replace("2027-01-08 06:00:10", bad + "2027-01-08 06:00:10")
  (code, lines) = summary(in_zone(chicago), rows)
  expect code == 0
  expect lines == [
    "2027-01-08 06:00:00    30:00  Milking",
    "2027-01-08 06:32:00     9:50  Wash     PASSED",
    "Ignored 3 lines of the log. Line 12: its time isn't seconds or RFC 3339.",
    "The line is CLEAN.",
  ]
}

test "local times that go back fail the wash" {
  rows = local_rows(six_am, morning) + local_rows("2027-01-08T06:10:00-06:00", idle(60))
  (code, lines) = summary(in_zone(chicago), rows)
  expect code == 1
  expect lines == [
    "2027-01-08 06:00:00    30:00  Milking",
    "2027-01-08 06:32:00     9:50  Wash     FAILED",
    "Ignored 60 lines of the log. Line 3132: its time goes backward.",
    "The line is NOT CLEAN.",
  ]
}

test "an unknown zone refuses the recipe" {
  expect reported(in_zone(each("America/Chicgo", "america/chicago", "")), header) == (2, "")
  expect Log.lines.any(line => line.contains("time_zone"))
}

// What a logger or an editor can do to the log without replacing the file.
type Edit = append(bytes: u16) | overwrite(place: u16) | cut(place: u16) | wait

test "a long log that's changed in place is soon read as if it had just been opened" (
  edits: List<Edit>,
) {
  set_time_limit(120s)
  source = log_of(good_wash + [spell(milk, 300)] + good_wash).into_bytes()
  var watching = App.new(all_day()), log = LogFile.new("wash.csv", piece_size: 1000)
  io.save("wash.csv", source[..8000])
  poll(edit log, edit watching)
  for change in edits.first_items(12) {
    _ = tasks.sleep(poll_interval)
    file = io.open_to_write("wash.csv")
    size = file.size()
    match change {
      :append(bytes) => file.add(source[size..].first_items(bytes % 3000))
      :overwrite(place) => if size > 0 {
        // It grows too, or the edit would be plain from its size.
        file.write_at(place % size, "7")
        file.add(source[size..].first_items(20))
      }
      :cut(place) => file.resize(size - place % (size / 4 + 1))
      :wait => {}
    }

    poll(edit log, edit watching)
  }

  for _ in 0..source.size / 1000 + 2 { poll(edit log, edit watching) }
  var opened = App.new(all_day())
  opened.receive(io.read("wash.csv"))
  expect (watching.feed, watching.history) == (opened.feed, opened.history)
}

test "of a long log that has only grown, just the new part is passed on" {
  (first, rest) = (log_of(good_wash), "610,25,0,0\n611,")
  var log = LogFile.new("wash.csv", piece_size: 1000)
  io.save("wash.csv", first)
  expect log.news([]) == :whole(copy first.bytes)
  io.open_to_write("wash.csv").add(rest)
  expect log.news(first) == :more(copy rest.bytes)
  for _ in 0..20 { expect log.news(first) is :unchanged }

  // A line that has changed its length is noticed at once.
  io.open_to_write("wash.csv").write_at(0, first.replace("\n300,", "\n300.0,") + rest)
  expect log.news(first) is :whole(_)
}
