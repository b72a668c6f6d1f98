// These tests run the real main on a fake terminal. Time is simulated, so waiting takes no time.
import sockets { FakeSignals }
import system { FakeDisk, FakeEnv, FakeLog, FakeStdin, FakeStdout }
import tasks
import unix { FakeTerminal }
import ./samples { by_the_book, log_of, parlor, recipe_json }

fn disk_with_recipe() -> FakeDisk {
  var disk = FakeDisk.new()
  disk.write_file("recipe.json", recipe_json)
  disk
}

with Env = FakeEnv { vars: Map(), arguments: ["recipe.json", "wash.csv"] },
  Fs, Disk = disk_with_recipe(),
  Log = FakeLog.new(),
  Signals = FakeSignals.new(),
  Stdin = FakeStdin { input: [], stays_open: true },
  Stdout, Console = FakeStdout.new(),
  Terminal = FakeTerminal.new()

test "it waits for the log, and follows it while a logger writes" {
  run_as_written()  // If the q were lost, the program would rightly keep running.
  Stdin.after(10s, "q")
  (code, _) = tasks.all(
    () => main(),
    () => {
      for count in 1..=5 {
        _ = tasks.sleep(1s)
        expect Stdout.out.contains("Waiting for the log") and not Stdout.out.contains("PASSED")
        Fs.write_file("wash.csv", log_of(by_the_book[..count]))
      }
    },
  )
  expect code == 0 and Terminal.mode is :normal and Stdout.out.contains("PASSED")
}

test "a bad recipe stops it before it takes the screen" {
  Fs.write_file("recipe.json", "shopping list")
  expect main() == 2 and Stdout.out.is_empty()
  expect Log.lines.any(line => line.contains("can't use the recipe"))
}

test "a folder isn't a log" {
  Fs.write_file("logs/monday.csv", "")
  var log = LogFile { path: "logs" }
  expect log.read_if_changed() fails io.Error { reason: :is_folder, .. }
}

test "a pass doesn't outlive its log" {
  var panel = App.new(parlor()), log = LogFile { path: "wash.csv" }
  Fs.write_file("wash.csv", log_of(by_the_book))
  poll(edit log, edit panel)
  expect panel.entry()?.kind is :wash(passed) and passed.verdict is :passed

  io.remove("wash.csv")
  poll(edit log, edit panel)
  expect panel.entry()?.kind is :wash(gone) and gone.verdict is :not_started
  expect panel.read_error is not none
}

// What can become of the log between two polls.
type Change = written(stages: u8) | removed | moved_away | moved_back | made_a_folder

fn Change.make(self) {
  match self {
    :written(stages) => {
      io.remove("wash.csv")
      io.save("wash.csv", log_of(by_the_book[..stages % 6]))
    }
    :removed => io.remove("wash.csv")
    :moved_away => if io.exists("wash.csv") {
      io.remove("old.csv")
      io.rename("wash.csv", "old.csv")
    }
    :moved_back => if io.exists("old.csv") {
      io.remove("wash.csv")
      io.rename("old.csv", "wash.csv")
    }
    :made_a_folder => {
      io.remove("wash.csv")
      io.make_folders("wash.csv")
    }
  }
}

test "whatever becomes of the file, the panel is as if it had just been opened" (
  changes: List<Change>,
) {
  var watching = App.new(parlor()), log = LogFile { path: "wash.csv" }
  for change in changes {
    _ = tasks.sleep(poll_interval)
    change.make()
    poll(edit log, edit watching)

    var opened = App.new(parlor()), reopened = LogFile { path: "wash.csv" }
    poll(edit reopened, edit opened)
    expect (watching.history, watching.read_error) == (opened.history, opened.read_error)
    expect watching.feed == opened.feed
  }
}

test "Ctrl-C isn't a success" {
  run_as_written()
  Stdin.after(1s, "\x03")
  expect main() == 130
}

test "the terminal is put back after SIGTERM" {
  run_as_written()  // If the signal were lost, the program would rightly keep running.
  Signals.after(1s, :term)
  _ = main()
  expect Terminal.mode is :normal and Signals.exit_signal == :term
}

test "it says so if there's no terminal" {
  Terminal.attached = false
  expect main() == 1 and Log.lines.any(line => line.contains("can't use the terminal"))
}
