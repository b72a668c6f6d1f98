// A proof is only worth as much as its condition, so this tries the conditions on logs.
import ./samples { cold_water, leak, parlor, spell, wash_of }

test "chemical is a leak just if the closing rinse had filled its bar" {
  rinse = Stage { ..parlor().stages[4], seconds: 4 }
  brief = Recipe { ..parlor(), stages: [rinse], settle_seconds: 2 }
  (before, between, after) = (each(0, 3, 4), each(1, 4), each(1, 4))
  water = [before, between, after].map(n => spell(cold_water, n))
  done = wash_of([water[0], spell(leak, 2), water[1], spell(leak, 2), water[2]], brief)
  claim took_in_chemical(brief, done.timeline.seconds) == (before == 4 or between == 4)
  claim is_rinsed_out(brief, done.timeline.seconds) == (after == 4)
}
