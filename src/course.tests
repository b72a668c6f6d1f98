// A proof is only worth as much as its condition, so these try the model on logs.
import ./samples {
  Spell, by_the_book, detergent, hot_water, replacing, spell, still, wash_of, with_drains,
}

test "the model takes a wash by the book, with or without drains, gaps and slugs" {
  done = wash_of(
    each(
      by_the_book,
      with_drains(by_the_book),
      replacing(1, [spell(detergent, 5), spell(none, 60), spell(still, 9), spell(detergent, 300)]),
    )
  )
  claim follows_recipe(done.recipe, done.timeline.seconds)
}

test "the model doesn't take a wash with a stage that's missing, short or faulty" {
  runs: List<List<Spell>> = [[], [spell(detergent, 239)], [spell(hot_water, 240)]]
  done = wash_of(replacing(1, runs[each(0..3)]))
  claim not follows_recipe(done.recipe, done.timeline.seconds)
}
