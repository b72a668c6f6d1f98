// A proof is only worth as much as its condition, so these try the conditions on logs.
import ./samples { acid, by_the_book, detergent, pumped, spell, wash_of, with_drains, with_run }
import ./stretches

test "a misdosed run is a stray unless the stage before or after could explain it" {
  (wash, reading, is_stray) = each(
    (1, pumped(70.0, 8.0), [true, false, false, true, true, true]),
    (3, pumped(40.0, 2.5), [false, true, true, false, false, true]),
  )
  (place, length) = (each(0..=5), each(14, 15))
  done = wash_of(with_run(place, [spell(reading, length)]))
  start = with_drains(by_the_book[..place]).sum(one => Int(one.seconds))
  (recipe, seconds, end) = (done.recipe, done.timeline.seconds, start + length)
  claim is_misdosed_run(recipe, seconds, start, end, wash) == (length == 15)
  claim could_be_in_turn(recipe, seconds, start, end) == not is_stray[place]
}

test "fifteen seconds of a wash at its own dose are a stretch" {
  (wash, reading) = each((1, detergent), (3, acid))
  seconds = each(14, 15)
  done = wash_of(with_run(0, [spell(reading, seconds)]))
  claim stretches.is_stretch(done.recipe, done.timeline.seconds, 0, wash) == (seconds == 15)
}
