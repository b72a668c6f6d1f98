// The panel that sets the sensors beside what the selected stage needs.
import extra/term_ui as ui
import extra/tui { Run, Style }
import ./app { App }
import ./reading { Sensor }
import ./recipe { Level, Range }
import ./wash { Wash }

table level_look(level: Level) -> (Str, Str, tui.Color) {
  :missing => ("?", "no reading", :yellow)
  :low     => ("▼", "low", :red)
  :within  => ("━", "ok", :green)
  :high    => ("▲", "high", :red)
}

pub fn show(app: App, wash: Wash) {
  stage = wash.recipe.stages[app.selected]
  ui.panel(stage.name, padding: (1, 0), () => {
    muted = Style { dim: true }
    show_row(["", "Needs", "Now", "Seen"].map(text => Run { text, style: muted }), [
      Run { text: "Over the stage", style: muted },
    ])
    for sensor in Sensor.all {
      shown = app.trends[Int(sensor)]
      seen = shown.extremes.map(
        ((low, high)) => "{low.to_fixed(sensor.places)}–{high.to_fixed(sensor.places)}"
      )
      cells = [
        Run { text: sensor.title },
        Run { text: "{range_text(stage.range(sensor))} {sensor.unit}" },
        latest_value(app, wash, sensor),
        Run { text: seen else "" },
      ]
      show_row(cells, shown.strip.map(level => {
        (mark, _, color) = level_look(level)
        Run { text: mark, style: Style { color } }
      }))
    }
  })
}

const column_widths: [Size; 4] = [11, 15, 11, 12]

fn show_row(cells: [Run], strip: List<Run>) {
  ui.row(gap: 1, () => {
    for index, cell in cells {
      ui.label(cell.text, style: cell.style, width: :fixed(column_widths[index]))
    }

    ui.styled_text(strip, wraps: false, width: :fill)
  })
}

fn range_text(range: Range) -> Text {
  if range.max is some(top) { "{range.min}–{top}" } else { "≥ {range.min}" }
}

// It's only compared with the selected stage while that stage is in the line. A wash that has ended
// doesn't know what's there now.
fn latest_value(app: App, wash: Wash, sensor: Sensor) -> Run {
  if app.entry()?.has_ended == true { return Run { text: "" } }
  second = wash.timeline.seconds.last() else return Run { text: "" }
  value = second.readings[second.readings.size - 1].value(sensor)
  number = value.map(measured => "{measured.to_fixed(sensor.places)} ") else ""
  is_live = wash.activity() is :running(stage) | :recognizing(stage) and stage == app.selected
  if value is not none and not is_live { return Run { text: number } }

  (_, word, color) = level_look(wash.recipe.stages[app.selected].range(sensor).level(value))
  Run { text: "{number}{word}", style: Style { color } }
}
