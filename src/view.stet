// What the screen shows, and what each key does.
import extra/term_ui as ui
import extra/tui { Run, Style }
import ./app { App }
import ./clock
import ./conditions_view
import ./report { Bar, Status, Verdict }
import ./recipe { Stage }

// A logger that buffers its rows can be this late without anything being wrong.
const normal_silence = 5s

const rows_for_all_panels = 19

pub fn show(edit app: App) {
  ui.row(gap: 2, padding: (1, 0), () => {
    ui.label("Milk Line Wash Watch", style: Style { bold: true })
    ui.label(app.wash().recipe.name, width: :fill)
    ui.label(clock.text(app.wash().timeline.span()))
  })

  // On a small screen, the verdict and its causes matter most.
  ui.with_size((_, rows) => {
    show_stages(edit app, max_rows: max(rows / 3, 1))
    if rows >= rows_for_all_panels { conditions_view.show(app) }
    show_verdict(app)
  })

  for warning in warnings(app) { ui.text(warning, style: Style { color: :yellow }) }

  if ui.is_pressed(:char('e'), help: if app.is_called_over { "reopen" } else { "end wash" }) {
    app.toggle_called_over()
  }

  if ui.is_pressed(:char('q'), help: "quit") { ui.quit() }
  ui.row(gap: 2, () => {
    for (key, help) in [("↑↓", "move"), ("tab", "stages or causes")] {
      ui.styled_text(
        [
          Run { text: key, style: Style { bold: true } },
          Run { text: " {help}", style: theme.muted },
        ],
        wraps: false,
      )
    }

    ui.key_help()
  })
}

// Each look has a mark and words as well as a color, for screens and eyes that lack color.
table status_look(status: Status) -> (Str, Str, tui.Color) {
  :waiting         => ("·", "waiting", :usual)
  :running         => ("►", "running", :cyan)
  :paused          => ("‖", "paused", :yellow)
  :done            => ("✓", "done", :green)
  :fell_short      => ("✗", "fell short", :red)
  :skipped         => ("✗", "skipped", :red)
  :out_of_order(_) => ("✗", "out of order", :red)
}

table verdict_look(verdict: Verdict) -> (Str, tui.Color) {
  :not_started => ("WAITING", :usual)
  :washing     => ("WASHING", :cyan)
  :cannot_pass => ("CANNOT PASS", :red)
  :passed      => ("PASSED", :green)
  :failed      => ("FAILED", :red)
}

// Rounds down, so that a bar that looks full is full.
fn filled_cells(earned: Size, needed: recipe.Seconds, width: Size) -> Int {
  claim 0 <= result <= width
  claim if width > 0 { (result == width) == (earned >= needed) }

  if earned >= needed { width } else { earned * width / needed }
}

fn show_stages(edit app: App, max_rows: Size) {
  count = app.wash().recipe.stages.size
  ui.panel("Stages", height: :fixed(min(count, max_rows) + 2), () => {
    chosen = ui.list("stages", count, app.selected, index => {
      show_stage(app.wash().recipe.stages[index], app.report.bars[index], index == app.selected)
    })

    app.select(chosen)
  })
}

fn show_stage(stage: Stage, bar: Bar, is_selected: Bool) {
  (mark, words, color) = status_look(bar.status)
  ui.row(gap: 1, padding: (1, 0), () => {
    ui.label(mark, style: Style { color })
    ui.label(stage.name, style: Style { reverse: is_selected }, width: :percent(23))
    ui.canvas(height: :fixed(1), (edit frame) => {
      frame.put(0, 0, "·".repeat(frame.columns), Style { dim: true })
      frame.put(0, 0, "▆".repeat(filled_cells(bar.earned, stage.seconds, frame.columns)), Style {
        color,
      })
    })

    ui.label(
      "{clock.text(bar.earned)} / {clock.text(stage.seconds)}",
      align: :right,
      width: :fixed(17),
    )
    ui.label(words, style: Style { color }, width: :fixed(12))
  })
}

// The selected stage's name is highlighted, and not its whole row, which would invert its bar.
pub const theme = ui.Theme { selection: Style {}, inactive_selection: Style {} }

fn headline(app: App) -> Text {
  stages = app.wash().recipe.stages
  match (app.report.verdict, app.wash().activity()) {
    (:passed, _) => "Every stage did its work, in order."
    (:failed, _) => "The line may not be clean."
    (_, :waiting) => "No stage has begun."
    (_, :recognizing(index)) => "This looks like {stages[index].name}…"
    (_, :running(index)) => "{stages[index].name} is in the line."
    (_, :drained) => "The line has drained."
  }
}

fn show_verdict(app: App) {
  (word, color) = verdict_look(app.report.verdict)
  ui.panel("Verdict", height: :fill, padding: (1, 0), () => {
    ui.styled_text([
      Run { text: " {word} ", style: Style { color, bold: true, reverse: true } },
      Run { text: " {headline(app)}" },
    ])
    ui.scroll(
      "causes",
      () => for cause in app.report.causes {
        ui.styled_text([
          Run { text: "{cause.subject}: ", style: Style { bold: true } },
          Run { text: cause.explanation },
        ])
      },
    )
  })
}

// A wash may have failed only because its logger stopped.
fn needs_more_rows(app: App) -> Bool {
  app.report.verdict is not :passed and not report.has_ended(app.wash())
}

fn warnings(app: App) -> List<Text> {
  var lines = List<Text>()
  if app.feed.first_bad_line is some(bad) {
    count = app.feed.bad_line_count.with_noun("line", "lines")
    lines.push("Ignored {count} of the log. Line {bad.number}: {bad.problem.message}.")
  }

  if app.read_error is some(reason) {
    lines.push("Waiting for the log: {reason}")
  } else if app.silence >= normal_silence and needs_more_rows(app) {
    detail = if app.feed.has_unfinished_line { ", and its last line is unfinished" } else { "" }
    lines.push("The log hasn't moved on for {clock.text(app.silence.seconds())}{detail}.")
  }

  lines
}
