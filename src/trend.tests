import ./samples { detergent, pumped, replacing, spell, wash_of }

test "a strip shows when a sensor was off, or silent" {
  done = wash_of(replacing(1, [
    spell(pumped(90.0, 12.0), 50),
    spell(detergent, 50),
    spell(none, 50),
    spell(pumped(52.5, 12.0), 50),
  ]))
  shown = Trend.of(done, 1, :temperature)
  quarters: List<Level> = [:high, :within, :missing, :low]
  expect shown.strip == List.filled_by(20, part => quarters[part / 5])
  expect shown.extremes == (52.5, 90.0)
}

test "a stage that hasn't run has no trend" { expect Trend.of(wash_of([]), 0, :flow) == Trend {} }
