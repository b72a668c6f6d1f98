// The list of entries, from which an old wash is opened.
import extra/term_ui as ui
import extra/tui { Style }
import ./app { App }
import ./history { Entry }
import ./looks

pub fn show(edit app: App, cursor: Size) {
  ui.panel("History", height: :fill, padding: (1, 0), () => {
    count = app.history.entries.size
    if count == 0 { return ui.text(looks.no_entries) }

    chosen = ui.list("entries", count, min(cursor, count - 1), index => {
      show_entry(app.history.entries[index].value, is_chosen: index == cursor)
    })

    app.cursor = chosen
    if app.history.entries[chosen].kind is :wash(_, _) and ui.is_pressed(:enter, help: "open") {
      app.open(chosen)
    }
  })
}

fn show_entry(entry: Entry, is_chosen: Bool) {
  (outcome, color) = looks.outcome(entry)
  ui.row(gap: 2, () => {
    ui.label("{if is_chosen { "►" } else { " " }} {looks.heading(entry)}", style: Style {
      reverse: is_chosen,
    })

    ui.label(outcome, style: Style { color, bold: true })
  })

  if entry.kind is :wash(shown, _) and shown.causes.first() is some(cause) {
    ui.column(padding: (4, 0), () => ui.text("{cause.subject}: {cause.explanation}"))
  }
}
