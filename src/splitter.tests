import ./reading { Reading }
import ./samples {
  Spell, a_milking, all_day, blanked, cold_water, detergent, empty_line, good_wash, idle, milk,
  repeated, shortened, spell, still, ticks_of,
}

fn split(log: [Tick], recipe: Recipe = all_day()) -> Splitter {
  var splitter = Splitter.new(recipe, recipe.milking else panic("it runs all day"))
  for tick in log { splitter.add(tick, []) }
  splitter.stop_counting(log.last()?.at else 0, [])
  splitter
}

// Returns each part's kind, and its first and last seconds of flow.
fn outline(spells: [Spell]) -> Text {
  split(ticks_of(spells))
    .into_parts()
    .map(part => "{if part.is_milking { "milking" } else { "wash" }} {part.start}-{part.last_flow}")
    .join(", ")
}

test "a milking may come in slugs" {
  slugs = repeated(30, [spell(milk, 10)] + idle(50))
  expect outline(a_milking + idle(120) + good_wash) == "milking 0-1799, wash 1920-2509"
  expect outline(slugs + idle(120) + good_wash) == "milking 0-1749, wash 1920-2509"
}

test "ten minutes with no flow, or no rows, end a wash or a milking" {
  quiet = each(empty_line, none, Reading { ..empty_line, flow: none })
  expect outline(good_wash + [spell(quiet, 580)] + good_wash) == "wash 0-589, wash 1190-1779"
  expect outline(good_wash + [spell(quiet, 579)] + good_wash) == "wash 0-1778"
  expect outline(a_milking + [spell(quiet, 600)] + a_milking) == "milking 0-1799, milking 2400-4199"
  expect outline(a_milking + [spell(quiet, 599)] + a_milking) == "milking 0-4198"
}

test "milk that's too brief for a milking is a wash's, once it has stopped" {
  expect outline(good_wash + [spell(milk, 300)]) == "wash 0-589, milking 610-909"

  brief = good_wash + [spell(milk, 299)]
  expect outline(brief + idle(599)) == "wash 0-589"
  expect split(ticks_of(brief + idle(599))).early_milk()
    == EarlyMilk { written: "610", seconds: 299 }
  expect outline(brief + idle(600)) == "wash 0-908"
  expect split(ticks_of(brief + idle(600))).early_milk() is none
}

test "a milking starts at the first milk that has little enough other flow after it" {
  broken = [spell(milk, 100), spell(cold_water, 10), spell(milk, 100)]
  expect outline(broken + [spell(cold_water, 4), spell(milk, 200)]) == "milking 0-413"
  expect outline(broken + [spell(cold_water, 5), spell(milk, 200)]) == "wash 0-109, milking 110-414"
}

test "milk that lacks a value neither ends a milking nor begins a wash beside it" {
  blind = each(
    Reading { ..milk, temperature: none },
    Reading { ..milk, flow: none },
    Reading { ..milk, conductivity: none },
  )
  gap = [spell(blind, 60)]
  expect outline(gap + a_milking + gap + a_milking + gap + idle(120) + good_wash)
    == "milking 60-3719, wash 3900-4489"
  expect outline([spell(milk, 299)] + gap) == ""

  // On its own it's flow that nothing accounts for.
  expect outline(gap) == "wash 0-59"
}

test "a second is only milk if all its rows are" {
  extra = each(empty_line, detergent)
  var log = ticks_of(a_milking)
  for edit tick in log[900..960] { tick.readings.push(extra) }
  starts = split(log).into_parts().map(part => Int(part.start))
  expect starts == if extra == detergent { [0, 900, 960] } else { [0] }
}

test "a wash whose flow meter is out is still a wash, from its first stage" {
  blind = blanked(:flow, good_wash)
  expect outline(a_milking + idle(120) + blind) == "milking 0-1799, wash 1920-2444"
}

type Piece = milk | other | still | no_rows
type Length = Int where 1 <= it <= 7

// Returns the last second of the milking that starts at `start`, if one does.
fn model_milking(log: [Piece], start: Size) -> Size? {
  if log[start] is not :milk { return none }
  var last = start, count = 0, among = 0, since = 0
  for at in start..log.size {
    if log[at] is :other { (among, since) = (among + 1, since + 1) }
    if log[at] is :milk { (last, count, since) = (at, count + 1, 0) }
    if (count < 5 and among >= 3) or since >= 3 or at - last >= 6 { break }
  }

  if count >= 5 { last } else { none }
}

// A plain model of how a whole log is cut. Each entry is (is a milking, start, last flow).
fn model(log: [Piece]) -> List<(Bool, Int, Int)> {
  var entries = List<(Bool, Int, Int)>(), at = 0
  while at < log.size {
    start = at
    at += 1
    if model_milking(log, start) is some(last) {
      entries.push((true, start, last))
      at = last + 1
    } else if log[start] is :milk | :other {
      var last = start
      while at < log.size and at - last <= 6 and model_milking(log, at) is none {
        if log[at] is :milk | :other { last = at }
        at += 1
      }

      if log[start..at].count(piece => piece is :milk | :other) >= 3 {
        entries.push((false, start, last))
      }
    }
  }

  entries
}

test "any log is cut as a plain model cuts it, and a wash has just its own rows" (
  pieces: List<(Piece, Length)>,
) {
  seconds =
    pieces.flat_map(((piece, length)) => List.filled(length, piece)) + List.filled(6, Piece.still)
  log = ticks_of(seconds.map(piece => match piece {
    :milk => spell(milk, 1)
    :other => spell(detergent, 1)
    :still => spell(empty_line, 1)
    :no_rows => spell(none, 1)
  }))

  found = split(log, shortened(all_day(), milking: 5, settle: 3, drain: 2, end: 6)).into_parts()
  expect found.map(part => (part.is_milking, Int(part.start), Int(part.last_flow)))
    == model(seconds)
  for index, part in found {
    next = found.get(index + 1)?.start else Int.max_value()
    expect part.has_ended and part.end < next
    if part.is_milking { continue }
    expect part.ticks == log.filter(tick => part.start <= tick.at < min(next, part.last_flow + 7))
  }
}
