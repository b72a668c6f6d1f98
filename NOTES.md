# Notes
README.md explains the terms that are used here, and a chemical stage is also called a wash, as in "the
hot wash". The examples use examples/all-day.json.

## Rules that must always hold
1. A second counts toward a stage only if temperature, flow and strength all meet the recipe in that
   second. So missing readings earn no time.
2. No second is counted twice, or toward two stages, or belongs to two entries. One run of water never
   counts for two rinses, and no wash earns time from another.
3. A skipped or out-of-order stage always prevents a passing verdict, even if its dose was wrong too.
4. A wash passes only when every bar is full, and a wash that follows the recipe does pass.
5. A line that took in chemical after its last rinse never passes. A wash that ends with a rinse passes
   only if that rinse earned its whole time after the last lasting chemical.
6. The line is clean only if a wash has passed, and no milking, failed wash or lasting chemical has come
   since. In an all-day log, it never stays clean through `settle_seconds` unchecked seconds, or a
   milking's worth of ignored lines in a row. But a flush of clear water with a brief dropout in its
   readings leaves it clean.
7. Watching the log grow, reading it afterward and `--report` give the same entries and results, apart
   from a wash that was ended by the e key or a silent logger.
8. The entries and verdicts don't depend on the zone or the date that the panel's computer is set to. If
   the log has no local times, they don't depend on `time_zone` either.
9. A log with -999 for a temperature or a conductivity gives just the answers that it gives with a
   blank.

Rules 1, 3, 4 and 5 are about one wash and its own rows. The milk that a wash pushes out after a milking
isn't a stage.

## Other rules

### The recipe and the log
- A recipe is refused if it has an unknown field, a minimum flow that isn't above 0, or two stages of
  different kinds that overlap in both temperature and conductivity. A zone's name is case-sensitive.
- A line isn't read until it has its line ending. A line above the header, a damaged row and a row that
  goes back in time are each ignored. `settle_seconds` rows that go back fail a wash, since they could
  hide a stage.
- A fraction of a second is dropped. A local time needs its seconds, and one space or a capital `T`.
- A row that jumps ahead isn't shown, and doesn't end the logger's silence, until the next row comes.
  Ignored lines don't count as the row before it or the next. If it's damaged, it isn't one of the rows
  that go back.
- Lengths and waits are in time that really passed, so a change of the clocks is no gap and no step
  back.
- In the repeated hour, a time in seconds or with an offset shows which time round it is for the local
  times that it runs into or out of.
- If the clocks turn out to have gone back unseen, they did so before the log's first row if that's in
  the repeated hour, or else in the longest believed jump that ends in it. Reading the log again can
  change a verdict. In an all-day log, a wash that moves is no longer opened, or ended by the e key.

### What a second shows
- Flow under a tenth of the stages' lowest minimum is no flow, unless it's a milking's or unchecked.
- Several rows in one second earn one second, and only if they all meet the recipe. One row that's too
  strong makes it a second of a leak.
- A second is recognized by its most telling row: a wash's own liquid, or else other chemical, water,
  flow with a value missing, or no flow, in that order. Of equals it's the first. A drain that an
  earlier row of the second completed stands.
- A row with no temperature has a say in its stage if it's flowing at a wash's strength, and reads as
  that wash would at the wrong temperature. One with no flow value has a say if it's chemical at a
  wash's temperature. No other row with a missing value has one.
- In a recipe with no rinse, water is anything under a tenth of the strongest wash's minimum.

### Recognizing a stage
- Anything briefer than `settle_seconds` (or the stage's own time, if less) isn't a stage.
- A stage's good seconds add up, even across a pause. Stages need no drain between them, unless they
  look alike. A drain after a full bar ends that stage, so the same liquid again is the next stage like
  it, if any.
- Water at an unfinished wash's temperature is that wash without its chemical. A wash that has never had
  its dose, and cools with no drain into an earlier rinse's range, is still that wash, unless that's
  just like the next stage. Once it has had its dose, any water that's just like the next stage is that
  stage. It has had its dose once it has reached its minimum strength, at or after the second in which
  it was recognized.
- Early in a rinse, chemical that isn't at its own wash's temperature is taken for leftovers.
- A run settles at the last thing that it held for long enough to be a stage. But a wash that cools for
  less time than it was hot is still that wash.
- Of washes that share a temperature, a misdosed run is the one that's closest in strength.

### Extra rinsing
- Once a rinse's bar is full, more of its water looks like a later rinse. When the wash between them
  arrives, and all that ran since the rinse was plain water like it, the later rinse gives those seconds
  back and has to earn its own time afterward. Neither the wash nor its warming up is then a leak.
- Extra plain water isn't out of order if it can be part of a neighboring rinse, or a wash waiting for
  its dose.
- A skipped wash has arrived even without its chemical, after `settle_seconds` at its temperature, if no
  later stage shares that.
- Where a recipe has a wash twice, one that follows extra rinsing is the earlier of them. So if that one
  really was skipped, it's the later one that's called skipped. But water that was taken for the earlier
  one, at its temperature, stays that wash with an empty drum.
- After extra rinsing, a wash's warming up is any other flow that leads into it with no drain, no other
  wash and under `settle_seconds` of clear water between. A missing value doesn't make water other flow.
  While chemical could still be that, no cause calls it a leak.

### The verdict
- The pass shows once every bar is full, and is withdrawn if a stage then runs out of order or chemical
  follows the last rinse.
- "Cannot pass" shows as soon as a stage is skipped, out of order or left behind short. It becomes
  "failed" when the last stage drains, or the wash ends by `end_seconds` or the e key. Chemical after
  the last rinse is "failed" at once, and a misdosed wash there is called a leak until it drains.
- A wash that failed only by stopping early carries on if the washer does, unless an all-day log has
  shown its end.
- `--report` doesn't end an unfinished wash.

### The causes
- They come in this order: a dead sensor, the flow meter's part in a broken order, a clock that went
  back, each stage's causes, and a leak.
- Sensors that gave nothing from a wash's first flow to its last share one cause, which replaces all the
  stages' once the wash has failed or cannot pass. A reading in a drain between its stages counts, and a
  wash with no flow names none.
- A wash that only unchecked seconds made names the sensor from the start, and not just once it has
  failed. That cause names each sensor that was out among the seconds that were counted, and any that
  gave nothing throughout.
- The flow meter is blamed for a broken order if that would be whole had each run of chemical with no
  flow value been standing still. Plain water or a drain ends such a run. The other causes are then
  those of the wash without it, though the bars still count it. Until some stage is out of order, the
  stages that it overtook are only called skipped.
- A second has a flow reading if any of its rows does, and -999 is one. A second without one never adds
  to a cause that says the liquid was too hot, cold, weak or strong, but it does add to "no temperature
  reading" and "no conductivity reading". So if all three values are blank for 140 s of the hot wash, it
  has a cause for each.
- A skipped stage is blamed on the sensors only if they missed enough seconds for it, between the stages
  on either side, while the line wasn't known to be still.
- A fault is left out of a stage's causes if it lasted under a quarter as long as the worst one. For
  that, gaps in the log count as no longer than the stage's time.
- A closing rinse that falls short is only said to have had chemical come in if that cost it seconds.
  Its other causes follow.

### The entries of an all-day log
- An entry's length runs to its last second of milk or flow. A wash's rows go on until it ends.
- A milking starts where its `seconds` of milk come with fewer than `settle_seconds` of other flow, and
  no break of `end_seconds`, among them. From the first of them until it's known whether that's a
  milking, no row reaches a wash. It ends at its last milk before `settle_seconds` of other flow, or
  `end_seconds`, pass with none.
- A row with a missing value is other flow if its other values can't be milk. A negative conductivity
  above -999 rules milk out, so `settle_seconds` of it ahead of a milking are a failed wash.
- Flow is doubtful if it could be milk, but lacks a value or shares its second with a still row. It
  begins no wash after a milking, and makes no entry of one that a milking cuts off. Anywhere else it
  counts as flow, so that a dead probe can't keep a line clean.
- With no flow value, only chemical at a wash's temperature is flow, or unchecked seconds that make a
  wash. But liquid like the first stage gives such a wash its start, and so does a dribble.
- Fewer than `settle_seconds` of flow make no entry. But a wash that passes is a wash, even if it's that
  brief or has no lasting chemical.
- In a flush, chemical is what's too strong for the closing rinse or for every rinse, or is a wash's own
  liquid. A wash on a clean line shows as a flush until that has lasted.
- If a recipe ends with a wash, chemical that follows within `end_seconds` is still that wash's.
- If the entry before a wash is a milking, however long ago, the wash may push milk out for as long as
  its opening rinse's time, if that leads into the rinse with no drain. That milk is timed by the clock,
  stops at water like the rinse, and is no fault while it could still lead into that. A dribble may come
  first, if it drained and was too brief to be a stage.
- Rows that go back in time count against the entry that they come in or follow, so they can fail a wash
  hours after it ended. A milking or a flush with enough of them keeps its kind, and says that the clock
  went back.

### Unchecked seconds and ignored lines
- On a clean line, once the wash that passed has ended, a second is unchecked if one of its rows is like
  any of these:
  - It has flow, and its conductivity is missing or negative.
  - Its flow is in the milking's range, however slow that is. It lacks a temperature or a conductivity,
    and any that it has is in the milking's range too.
  - The recipe ends with a rinse, and the row's flow is missing, or -999 or less, while it's stronger
    than any rinse allows.
- The wash that unchecked seconds make starts with the first of them, or with the flush that they're in.
  It passes or fails on its rows, and they name no sensor if it passes or has lasting chemical.
- A flow of -999 or less that isn't unchecked is no flow, even with chemical at a wash's temperature.
- A second is clear flow if it has flow with a strength, and none of its rows is chemical or unchecked.
  Water under a tenth of the stages' flow isn't, even if the milking's range has that flow. So with the
  milking's `min` at 2, two dropouts of 10 s in water at 5 L/min make a failed wash, and at 20 L/min
  they don't.
- A break among unchecked seconds is the time from one to the next, whatever else flows in it.
- Unchecked seconds that could be milk make no entry of their own if a milking cuts them off. They still
  make a wash of any flush that they're in.
- Unchecked seconds with no flow value, or too slow a one, keep the wash that they made going, until
  clear flow or a break of `end_seconds`. A good wash that comes sooner is the same entry, and names no
  sensor.
- Ignored lines only count against the line if they come after the second that fills a wash's last bar.
  Their reasons don't matter, they make no entry, and the wash keeps its verdict. A flush or a milking
  that began before them is still one on a clean line. They're only given as the reason while the
  entries would leave the line clean.
- A row that's taken breaks a run of ignored lines. A blank line neither adds to it nor breaks it. Nor
  does a row that jumps ahead, until the next row shows which it does. So the line can show NOT CLEAN
  until a jump is believed.

### The screen and the exit code
- Without `milking`, the one entry runs from the first row to the last, and the line is clean while it
  has passed.
- A log that has stopped for 5 seconds gets a warning, unless it's one wash that has passed or whose end
  it shows.
- Once a log is over 8 MB, an edit that keeps its lines' lengths, made as it grows, may take a second to
  show for each 32 MB of the log.
- A wash that cannot pass shows how long to wait, as a failed one does.
- The e key does nothing unless the newest entry is a wash that the log hasn't ended, and it doesn't
  shorten that wait.
- Enter only opens a wash. A new log closes it.
- Quitting exits with 0, whatever the verdict. `--report` exits with 2 if its output is lost.
