// washwatch [--report] RECIPE LOG
//
// Follows the log of a pipe wash, and shows whether each stage did its work.
import cli
import io
import screen_io { ScreenIo }
import terminal
import extra/term_ui as ui
import ./app { App }
import ./feed { Feed }
import ./log_file { LogFile }
import ./printout
import ./recipe { Recipe }
import ./view

// Shows whether each stage of a milk line's wash did its work.
data Options {
  recipe: cli.File,  // the intended stages, in JSON
  log: cli.File,     // a growing CSV file of time, temperature, flow and conductivity
  report: Bool,      // print every entry and the line's state, and exit with 0 only if it's clean
}

Options is cli.Cli { recipe as "RECIPE", log as "LOG" }

const poll_interval = 250ms

// How long the program has to finish after a signal such as SIGTERM.
const time_to_stop = 5s

// The logger may not have started yet, so a failure is shown, and the next poll tries again.
fn poll(edit log: LogFile, edit app: App) {
  app.pass_time(poll_interval)
  news = log.news(app.feed.consumed) catch e {
    // A log that can't be read counts as empty, so that no verdict outlives it.
    app.receive([])
    app.read_error = "{e}"
    return
  }

  app.read_error = none
  match news {
    :unchanged => {}
    :more(bytes) => app.receive_more(bytes)
    :whole(contents) => app.receive(contents)
  }
}

fn run_on_screen(edit log: LogFile, edit app: App) -> ui.Ending {
  (ending, received) = terminal.full_screen(time_to_stop, screen => with ScreenIo = screen.io() {
    // Undo would copy the whole wash for each event, and leave a stale verdict up after a panic.
    ui.run_without_undo(
      ui.Options { theme: view.theme },
      (edit provider) => with ui.View = edit provider {
        if ui.every("poll", poll_interval) { poll(edit log, edit app) }
        view.show(edit app)
      },
    )
  })

  // If a signal stopped the program, it exits by that signal once main has returned.
  if received is some(signal) { Signals.exit_with_signal(signal) }
  ending
}

fn print_report(recipe: Recipe, log: Path) -> u8 {
  contents = log_file.read_whole(log) catch e {
    return io.report(2, "washwatch: can't read the log: {e}")
  }

  var whole = Feed.new(recipe)
  whole.update(contents)
  history = whole.history()
  io.write_stdout(printout.text(whole, history)) catch e {
    return io.report(2, "washwatch: the report was lost: {e}")
  }

  if history.is_clean() { 0 } else { 1 }
}

fn main() -> u8 {
  options = cli.read<Options>("washwatch") catch e { return cli.report(e) }
  intended = Recipe.parse(io.read(options.recipe.path())) catch e {
    return io.report(2, "washwatch: can't use the recipe: {e}")
  }

  if options.report { return print_report(intended, options.log.path()) }

  var app = App.new(intended), log = LogFile.new(options.log.path())
  poll(edit log, edit app)
  ending = run_on_screen(edit log, edit app) catch e {
    return io.report(1, "washwatch: can't use the terminal: {e}")
  }

  match ending {
    :quit => 0
    :interrupted => 130  // as a shell reports Ctrl-C
  }
}
