// Types into the built program, PROGRAM, on a terminal of its own, and checks what it draws.
import exec
import io
import net
import settings
import tasks
import time
import tzdata
import extra/tui

const recipe =
  `{"name": "Short", "stages": [{"name": "Hot wash", "kind": "detergent", "seconds": 30,`
    + `"temperature": {"min": 60}, "flow": {"min": 80}, "conductivity": {"min": 9}}]}`

const milking = `"milking": {"seconds": 300, "temperature": {"min": 10, "max": 40},`
  + `"flow": {"min": 8, "max": 50}, "conductivity": {"min": 1.5, "max": 7}},`

const header = "time,temperature,flow,conductivity\n"
const seconds_in_a_day = 86_400

fn rows(first: Int, count: Size, values: Str) -> Text {
  List.filled_by(count, index => "{first + index},{values}\n").join("")
}

// Plays the program's output on `screen`, which is a terminal emulator, until that shows `text`.
fn wait_for(terminal: net.Conn, edit screen: tui.Pane, text: Str) {
  while not screen.frame(0).text().contains(text) {
    output = tasks.limit_waits(10s, () => terminal.next()) catch _ { none }
    _ = screen.push(output else panic("it didn't show {text}, but {screen.frame(0).text()}"))
  }
}

// Starts the program on recipe.json and wash.csv, and gives `steps` its terminal.
fn with_panel<E>(steps: fn(net.Conn, edit tui.Pane) fails E) {
  program = settings.program("PROGRAM") else panic("PROGRAM isn't set")
  options = exec.Start {
    input: :terminal,
    output: :terminal,
    rows: 24,
    columns: 80,
    input_permit: exec.any_input(),
  }

  :started(child) =
    exec.start("{program} recipe.json wash.csv", options) else panic("it didn't start")
  terminal = Exec.stream(child, :input) else panic("it has no terminal")
  var screen = tui.Pane.new(80, 24, 0)
  steps(terminal, edit screen)
  terminal.add("q".bytes)

  // Read to the end, since it can't end while the terminal's buffer is full.
  while tasks.limit_waits(10s, () => terminal.next()) is not none {}
  if not exec.wait_for_end(child) is :exited(0) { panic("it didn't end cleanly") }
}

fn follow_one_wash(terminal: net.Conn, edit screen: tui.Pane) {
  wait_for(terminal, edit screen, "Waiting for the log")

  io.save("wash.csv", header + rows(0, 20, "70,100,12"))
  wait_for(terminal, edit screen, "0:20 / 0:30 running")
  io.append_lines("wash.csv", rows(25, 10, "70,100,12"))
  wait_for(terminal, edit screen, "0:30 / 0:30 done")
  wait_for(terminal, edit screen, "PASSED")

  // Each second's last row changes what it shows, for two days. Then the logger's clock sticks.
  pairs = List.filled_by(2 * seconds_in_a_day, at => "{at},70,100,0.5\n{at},70,100,12\n").join("")
  stuck = ["70,100,0.5", "70,100,12", "70,100,8"].map(values => "172800,{values}\n".repeat(100_000))
  io.save("wash.csv", header + pairs + stuck.join(""))
  wait_for(terminal, edit screen, "48:00:01")

  // A whole day of plain hot water replaces the log.
  io.save("wash.csv", header + rows(0, seconds_in_a_day, "70,100,0.5"))
  wait_for(terminal, edit screen, "24:00:00")
  terminal.add("e".bytes)
  wait_for(terminal, edit screen, "drum may be empty")
}

// Each day has a milking and a wash, and the last day's wash has no detergent.
fn follow_a_month(terminal: net.Conn, edit screen: tui.Pane) {
  days = List.filled_by(31, day => {
    start = day * seconds_in_a_day
    rows(start, 1800, "35,20,4.8")
      + rows(start + 1800, 60, if day < 30 { "70,100,12" } else { "70,100,0.5" })
      + rows(start + 1860, seconds_in_a_day - 1860, "25,0,0")
  })

  io.save("wash.csv", header + days.join(""))
  wait_for(terminal, edit screen, "Wash from 2593800")
  terminal.add("h\x1b[H\x1b[B\r".bytes)
  wait_for(terminal, edit screen, "OLD WASH from 1800")
  wait_for(terminal, edit screen, "NOT CLEAN")

  io.append_lines("wash.csv", rows(31 * seconds_in_a_day, 45, "70,100,12"))
  wait_for(terminal, edit screen, "  CLEAN")
  terminal.add("\x1b".bytes)
  wait_for(terminal, edit screen, "0:45 / 0:30 done")

  // A new logger adds a column for a day, and then the line is washed again.
  io.append_lines("wash.csv", rows(31 * seconds_in_a_day + 45, seconds_in_a_day, "35,20,4.8,1"))
  wait_for(terminal, edit screen, "lines in a row were ignored")
  wait_for(terminal, edit screen, "NOT CLEAN")
  io.append_lines("wash.csv", rows(32 * seconds_in_a_day + 45, 45, "70,100,12"))
  wait_for(terminal, edit screen, "  CLEAN")

  // Then the conductivity probe dies, and milk runs for a day.
  rested = 32 * seconds_in_a_day + 90
  io.append_lines(
    "wash.csv",
    rows(rested, 600, "25,0,0") + rows(rested + 600, seconds_in_a_day, "35,20,"),
  )
  wait_for(terminal, edit screen, "check the conductivity probe")
  wait_for(terminal, edit screen, "NOT CLEAN")
}

fn chicago_rows(start: Str, count: Size, values: Str) -> Text {
  first = time.parse(start) else panic("it isn't a time")
  zone = tzdata.load("America/Chicago") else panic("it isn't a zone")
  List.filled_by(count, index => "{zone.format("%F %T", first + 1s * index)},{values}\n").join("")
}

// After a month the logger is off as the clocks go back, so all of it is read again at 02:00.
fn follow_local_times(terminal: net.Conn, edit screen: tui.Pane) {
  io.save(
    "wash.csv",
    header + chicago_rows("2027-10-07T00:00:00-05:00", 31 * seconds_in_a_day, "25,0,0"),
  )
  io.append_lines("wash.csv", chicago_rows("2027-11-07T01:59:40-06:00", 20, "70,100,12"))
  wait_for(terminal, edit screen, "Wash from 2027-11-07 01:59:40")
  io.append_lines("wash.csv", chicago_rows("2027-11-07T02:00:00-06:00", 10, "70,100,12"))
  wait_for(terminal, edit screen, "0:30 / 0:30 done")
}

fn main() {
  io.save("recipe.json", recipe)
  with_panel(follow_one_wash)

  io.remove("wash.csv")
  io.save("recipe.json", recipe.replace(`"stages"`, milking + `"stages"`))
  with_panel(follow_a_month)

  io.remove("wash.csv")
  io.save(
    "recipe.json",
    recipe.replace(`"stages"`, milking + `"time_zone": "America/Chicago", "stages"`),
  )
  with_panel(follow_local_times)
}
