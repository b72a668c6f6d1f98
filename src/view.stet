// What the screen shows, and what each key does.
import extra/term_ui as ui
import extra/tui { Run, Style }
import ./app { App }
import ./clock
import ./conditions_view
import ./history_view
import ./looks { line_look, status_look, verdict_look }
import ./report { Bar, Report }
import ./recipe { Stage }
import ./wash { Wash }

// A logger that buffers its rows can be this late without anything being wrong.
const normal_silence = 5s

const rows_for_all_panels = 19

pub fn show(edit app: App) {
  ui.row(gap: 2, padding: (1, 0), () => {
    (word, color) = line_look(app.history.is_clean())
    ui.label(" {word} ", style: badge(color), width: :fixed(word.size + 2))
    ui.label("Milk Line Wash Watch", style: Style { bold: true })
    ui.label(app.feed.recipe().name, width: :fill)
    ui.label(clock.text(app.entry()?.length else 0))
  })

  if app.cursor is some(cursor) {
    history_view.show(edit app, cursor)
  } else {
    show_entry(edit app)
  }

  for warning in warnings(app) { ui.text(warning, style: Style { color: :yellow }) }

  is_following = app.cursor is none and app.opened is none
  if not is_following and ui.is_pressed(:escape, help: "newest") { app.open(none) }
  if ui.is_pressed(:char('h'), help: "history") { app.toggle_history() }

  ending = if app.is_called_over {
    "reopen"
  } else if is_following {
    "end wash"
  } else {
    "end newest"
  }

  if app.can_call_over() and ui.is_pressed(:char('e'), help: ending) { app.toggle_called_over() }

  if ui.is_pressed(:char('q'), help: "quit") { ui.quit() }
  ui.row(gap: 2, () => {
    if app.cursor is not none or app.entry()?.kind is :wash(_, _) { show_key("↑↓", "move") }
    if app.cursor is none and app.entry()?.kind is :wash(_, _) {
      show_key("tab", if is_following { "stages or causes" } else { "causes" })
    }

    ui.key_help()
  })
}

fn show_key(key: Str, help: Str) {
  ui.styled_text(
    [Run { text: key, style: Style { bold: true } }, Run { text: " {help}", style: theme.muted }],
    wraps: false,
  )
}

fn show_entry(edit app: App) {
  if app.entry() is some(entry) {
    if app.opened is not none {
      ui.label(" OLD WASH from {entry.written}", style: badge(:yellow))
    } else if app.feed.intake.recording is :all_day(_) {
      ui.label(" {looks.kind_title(entry.kind)} from {entry.written}", style: theme.muted)
    }
  }

  if app.entry()?.kind is :wash(shown, rows) {
    show_wash(edit app, shown, rows)
  } else {
    show_no_wash(app)
  }
}

fn badge(color: tui.Color) -> Style { Style { color, bold: true, reverse: true } }

// On a small screen, the verdict and its causes matter most.
fn show_wash(edit app: App, shown: Report, wash: Frozen<Wash>) {
  ui.with_size((_, rows) => {
    show_stages(edit app, shown, max_rows: max(rows / 3, 1))
    if rows >= rows_for_all_panels { conditions_view.show(app, wash.value) }
    show_verdict(app, shown, wash.value)
  })
}

fn show_no_wash(app: App) {
  ui.panel("Line", height: :fill, padding: (1, 0), () => {
    entry = app.entry() else return ui.text(looks.no_entries)
    ui.text(
      if entry.kind is :flush {
        "Flow with no lasting chemical, on a clean line, is only a flush."
      } else {
        "The line needs a wash after this milking."
      }
    )
    for mark in looks.marks(entry) { ui.text("✗ {mark}", style: Style { color: :red }) }
  })
}

// Rounds down, so that a bar that looks full is full.
fn filled_cells(earned: Size, needed: recipe.Seconds, width: Size) -> Int {
  claim 0 <= result <= width
  claim if width > 0 { (result == width) == (earned >= needed) }

  if earned >= needed { width } else { earned * width / needed }
}

fn show_stages(edit app: App, shown: Report, max_rows: Size) {
  count = app.feed.recipe().stages.size
  ui.panel("Stages", height: :fixed(min(count, max_rows) + 2), () => {
    chosen = ui.list("stages", count, app.selected, index => {
      show_stage(app.feed.recipe().stages[index], shown.bars[index], index == app.selected)
    })

    app.select(chosen)
  })
}

fn show_stage(stage: Stage, bar: Bar, is_selected: Bool) {
  (mark, words, color) = status_look(bar.status)
  ui.row(gap: 1, padding: (1, 0), () => {
    ui.label(mark, style: Style { color })
    ui.label(stage.name, style: Style { reverse: is_selected }, width: :percent(23))
    ui.canvas(height: :fixed(1), (edit frame) => {
      frame.put(0, 0, "·".repeat(frame.columns), Style { dim: true })
      frame.put(0, 0, "▆".repeat(filled_cells(bar.earned, stage.seconds, frame.columns)), Style {
        color,
      })
    })

    ui.label(
      "{clock.text(bar.earned)} / {clock.text(stage.seconds)}",
      align: :right,
      width: :fixed(17),
    )
    ui.label(words, style: Style { color }, width: :fixed(12))
  })
}

// The selected stage's name is highlighted, and not its whole row, which would invert its bar.
pub const theme = ui.Theme { selection: Style {}, inactive_selection: Style {} }

fn headline(app: App, shown: Report, wash: Wash) -> Text {
  stages = wash.recipe.stages
  match (shown.verdict, wash.activity()) {
    (:passed, _) => "Every stage did its work, in order."
    (:failed, _) if app.opened is not none => "It may not have left the line clean."
    (:failed, _) => "The line may not be clean."
    (_, :waiting) => "No stage has begun."
    (_, :recognizing(index)) => "This looks like {stages[index].name}…"
    (_, :running(index)) => "{stages[index].name} is in the line."
    (_, :drained) => "The line has drained."
  }
}

fn show_verdict(app: App, shown: Report, wash: Wash) {
  (word, color) = verdict_look(shown.verdict)
  ui.panel("Verdict", height: :fill, padding: (1, 0), () => {
    ui.styled_text([
      Run { text: " {word} ", style: badge(color) },
      Run { text: " {headline(app, shown, wash)}" },
    ])
    ui.scroll(
      "causes",
      () => for cause in shown.causes {
        ui.styled_text([
          Run { text: "{cause.subject}: ", style: Style { bold: true } },
          Run { text: cause.explanation },
        ])
      },
    )
  })
}

// A wash may have failed only because its logger stopped, and one that runs all day shouldn't.
fn needs_more_rows(app: App) -> Bool {
  match app.feed.intake.recording {
    :one_wash(wash, _) => not (app.history.is_clean() or report.has_ended(wash.value))
    :all_day(_) => true
  }
}

fn warnings(app: App) -> List<Text> {
  var lines = looks.notices(app.feed, app.history, app.silence)
  if app.read_error is some(reason) {
    lines.push("Waiting for the log: {reason}")
  } else if app.silence >= normal_silence and needs_more_rows(app) {
    detail = if app.feed.has_unfinished_line { ", and its last line is unfinished" } else { "" }
    lines.push("The log hasn't moved on for {clock.text(app.silence.seconds())}{detail}.")
  }

  lines
}
