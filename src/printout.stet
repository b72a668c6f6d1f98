// The record that --report prints.
import printf
import ./clock
import ./feed { Feed }
import ./history { History }
import ./looks
import ./recipe { Recipe }
import ./report { Report }

fn wash_lines(recipe: Recipe, shown: Report) -> List<Text> {
  width = recipe.stages.map(stage => stage.name.char_count()).max() else 0
  var lines = List<Text>()
  for index, stage in recipe.stages {
    bar = shown.bars[index]
    (_, status, _) = looks.status_look(bar.status)
    time = "{clock.text(bar.earned)} / {clock.text(stage.seconds)}"
    lines.push("    {stage.name.pad_end(width)}  {time.pad_start(13)}  {status}")
  }

  lines + shown.causes.map(cause => "    {cause.subject}: {cause.explanation}")
}

pub fn text(feed: Feed, history: History) -> Text {
  recipe = feed.recipe()
  var lines: List<Text> = ["Recipe: {recipe.name}", ""]
  for entry in history.entries {
    (outcome, _) = looks.outcome(entry.value)
    lines.push("{looks.heading(entry.value)}  {outcome}".trim_end())
    if entry.kind is :wash(shown, _) { lines.append(wash_lines(recipe, shown)) }
  }

  if history.entries.is_empty() { lines.push(looks.no_entries) }
  lines.push("")
  lines.append(looks.notices(feed, history, 0s))
  if feed.has_unfinished_line {
    lines.push("The log's last line is unfinished, and wasn't read.")
  }

  (state, _) = looks.line_look(history.is_clean())
  lines.push("The line is {state}.")

  // A name in the recipe mustn't be able to add a line of its own to the record.
  lines.map(line => "{printf.replace_control_chars(line)}\n").join("")
}
