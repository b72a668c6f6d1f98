# Milk Line Wash Watch

After milking, a dairy's pipes (the *line*) are cleaned by a series of rinses and chemical washes,
called *stages*. This program tells a technician whether each stage really did its work.

You give it a *recipe*, which lists the stages, and a *log* of temperature, flow and conductivity, which
shows how strong the chemical is. It recognizes each stage as it happens, and fills that stage's bar
only in the seconds when all three values meet the recipe. It ends with a verdict and the likely causes,
such as an empty detergent drum, and it always says whether the line is CLEAN or NOT CLEAN.

## Running it
Build the program, make the log of a pretend wash whose detergent has run out, and ask for a report:

    stet build
    python3 examples/logger.py empty-drum --speed 10000 > tmp/wash.csv
    tmp/main --report examples/recipe.json tmp/wash.csv

It prints this:

    Recipe: Parlor line

          0    13:55  Wash     FAILED
        Pre-rinse       1:25 / 1:00  done
        Hot wash        0:00 / 4:00  fell short
        Middle rinse    1:12 / 0:45  done
        Acid wash       2:29 / 2:00  done
        Final rinse     1:13 / 0:45  done
        Hot wash: no detergent for 4:57. The detergent drum may be empty, or its pump has failed.

    The line is NOT CLEAN.

The exit code is 0 if the line is clean, 1 if it isn't, and 2 if the log can't be read or the recipe is
refused. To watch a wash on a full-screen panel as its log grows, leave out `--report`:

    python3 examples/logger.py empty-drum > tmp/wash.csv &
    tmp/main examples/recipe.json tmp/wash.csv

That plays the wash at 20 times its speed, and q quits. In place of `empty-drum`, you can try `good`,
`no-acid`, `cold`, `low-flow`, `skipped` or `swapped`. This plays a whole day of milkings and washes:

    python3 examples/logger.py all-day --speed 500 > tmp/day.csv &
    tmp/main examples/all-day.json tmp/day.csv

| Key | What it does |
|-|-|
| ↑ ↓ | Chooses a stage. Its strips show when each sensor was in range (━), low (▼), high (▲) or missing (?) |
| Tab | Moves between the stages and the causes, to scroll a long list |
| e | Ends the newest wash if it's unfinished, and gives its verdict, or reopens it |
| h | Shows or hides the history. There ↑ ↓ and Enter open an old wash, which stays open as the log grows |
| Esc | Goes back to following the newest milking or wash |
| q | Quits |

## What's proved, and what's only tested
The compiler proves these rules for every accepted recipe and every log. The last section gives [their
exact terms](#the-exact-terms-of-the-proofs).
- A bar only counts seconds in which all three values met the recipe. A missing reading earns nothing,
  and no second is counted twice.
- A wash only passes if every bar is full and the stages were recognized in order. If it ends with a
  rinse, that rinse earned its whole time after any unbroken 15 seconds (by default) of flowing
  chemical.
- A wash that follows the recipe exactly does pass, unless the log's clock went back.
- The line only counts as clean if a wash has passed, and no milking or other wash has been found since.
- Watching a log grow gives the same results as opening it afterward, unless a wash was ended by the e
  key or by a silent logger.

The rest is only tested, and only on made-up logs. That includes finding where each milking and wash
starts and ends, recognizing a stage that warms up or lacks readings, most of reading the log's text and
its local times, the causes, the screen, and the text and exit code of `--report`. So CLEAN is no
guarantee, and the [limits](#limits) list the known ways that it can be wrong.

## The recipe
The recipe is a JSON file with a `name` and its `stages` in order, like
[examples/recipe.json](examples/recipe.json). A stage has a `name`, a `kind` (`rinse`, `detergent`,
`acid` or `sanitizer`), the `seconds` it has to earn, and ranges for `temperature` (°C), `flow` (L/min)
and `conductivity` (mS/cm). A range has a `min` and may have a `max`, and includes both. Four settings
may go beside `stages`:

| Setting | Default | Meaning |
|-|-|-|
| `settle_seconds` | 15 | How long the line must resemble a stage for it to be recognized. Those seconds then count too. Raise it if milk or slow mixing is taken for a stage |
| `drain_seconds` | 10 | How long without flow is a *drain*, which means that the line has emptied. If the washer pumps in bursts, set it above the gap between them |
| `end_seconds` | 600 | How long without flow, or without a row for a new second, fails an unfinished wash. In an all-day log, it ends any wash or milking |
| `time_zone` | none | The farm's zone, by a standard name such as `America/Chicago` or `UTC`. Set it if the logger writes local times. An unknown name refuses the recipe |

For a log that runs all day, add `milking`, with `seconds` and the three ranges, as in
[examples/all-day.json](examples/all-day.json). Its flow needs a `max` below every stage's `min`.
Without `milking`, the whole log is one wash.

## The log
The log is a CSV file with a row every second. The panel only reads it. It starts afresh when the file
is emptied or replaced, and shows no wash while the file is gone or can't be read.

    time,temperature,flow,conductivity
    0,38.2,104.0,0.61
    1,38.4,,0.60

Columns can be in any order, and others are ignored. `time` is in seconds, or RFC 3339 as in
`2027-01-08T06:00:00Z`. With `time_zone` it may also be local, as in `2027-01-08 06:00:00` or
`2027-01-08T06:00:00`. One log may mix these. A value that isn't a number is a missing reading, and so
is a temperature or a conductivity of -999 or less.

A line of the log that can't be used is *ignored*, with a warning. A row that *jumps* ahead by more than
`settle_seconds` waits for the next one. If that's earlier than it, and no earlier than the row before,
the jump is ignored. Any other jump is believed.

Local times carry on through a change of the clocks, and a time that the clocks skipped is ignored. When
they go back, one hour is shown twice: the *first time round* is before the change, and the *second time
round* is after it. A row in that hour goes by the one before it. A log that starts or resumes in that
hour is taken for the first time round, and is read again if it runs straight on into the end of the
second.

## How a wash is judged
A *chemical stage* is any that isn't a rinse. A *run* is the flow between two drains, and the log's
start counts as a drain. The stage that's *due* is the next one, or a chemical stage that stopped short.

**A stage out of its turn** prevents a pass. That holds for a *misdosed* one too, which is a run that
settles at a chemical stage's temperature, and is stronger than any rinse allows but outside that
stage's strength. It earns no time. If it has the temperature or the strength of the stage that's due,
it's that stage with a fault.

**Lasting chemical** is `settle_seconds` of flow that's too strong for a rinse, at any temperature. Only
clear flow, or `drain_seconds` with no chemical seen, starts that count again. If the recipe ends with a
rinse whose bar isn't full yet, lasting chemical empties that bar. Once it's full, that's a *leak*, which
fails the wash, and clean water doesn't bring the pass back.

**Extra rinsing** is allowed, so a rinse may pause or run again. The panel may call the next chemical
stage skipped, and even show FAILED, until that stage arrives.

## A log that runs all day
With `milking` in the recipe, the log is cut into *entries* of three kinds.

- **A milking** needs its `seconds` of milk, which may come in bursts. Until there's enough, the panel
  says that it may be one, and that the line isn't clean. It's marked "on an unwashed line" if the line
  wasn't clean, unless it's the log's first entry.
- **A wash** begins with any other flow, and ends at a milking or after `end_seconds` with no flow. If
  it hasn't passed by then, it has failed. If it's restarted sooner it's the same wash, so a failed one
  shows how long to wait. After a milking, it may begin by pushing the milk out.
- **A flush** is such flow on a clean line, with no lasting chemical. The line stays clean.

The line starts as not clean, and is clean from a pass until a milking or another wash. Three other
things could hide a milking, so they too leave it not clean until a later wash passes:
- `settle_seconds` rows go back in time.
- As many of the log's lines in a row are ignored as the milking has `seconds`. The screen and
  `--report` say so.
- `settle_seconds` seconds are *unchecked*, with no clear flow and no break of `end_seconds` among them.
  They make a wash of their own, whose first cause names the dead sensor. Roughly, a second is unchecked
  if something flows with no conductivity, milk may be flowing with no temperature, or the flow meter is
  out while the liquid is too strong for a rinse. [NOTES.md](NOTES.md) has the exact rule.

## Limits
The numbers here are for the example recipes.

### The line can show CLEAN when it's dirty
The logger can hide a milking or chemical:
- **A logger whose clock stops hides everything after it.** All its rows share one second, so no milking
  is listed. Chemical after the final rinse is hidden too, with or without `milking`. The screen says
  that the log hasn't moved on, but `--report` gives no warning.
- A logger that slows down, as to a row a minute, turns a milking into a flush, with no warning.
- A logger that's off can hide a milking. The panel warns while the log is silent, but the history
  doesn't show the gap.
- Ignored lines can hide a milking, if a row that's taken comes each time before there are enough of
  them.
- Local times can be put in the wrong time round, which can't happen to times with an offset. A logger
  that's off for over an hour, from the first time round to the second, seems to have been off for an
  hour less. So two halves of a wash that were an hour apart can pass as one.

A faulty sensor can hide them too:
- A milking can be hidden by a sensor that's stuck at a believable number, by the conductivity probe and
  the flow meter being out together, or by a probe that dies before the passed wash has ended.
- A negative flow above -999 counts as none, so a meter that writes -1 is like one that's stuck at 0. If
  the recipe ends with a chemical stage, so is one that writes -999, and a blank meter hides milk that's
  at no chemical stage's temperature.
- A probe's error code above -999 is believed. So a temperature of -127 hides milk that comes in bursts,
  and a conductivity of -1 hides milk that's under a tenth of the stages' flow.
- Within a wash, any negative flow counts as none, and so does a missing one between two still rows. So
  acid out of its turn passes if the meter writes -999, or only ever reads 0 or nothing. With
  `drain_seconds` at 1, so does acid whose every second begins with a still row.
- A chemical stage isn't seen while the log has no rows or no conductivity. With no temperature, it's
  only seen at a chemical stage's strength.

Milk or chemical can be too brief to be seen:
- Chemical that isn't lasting is no leak. So it passes, however long it goes on, if every 15th second is
  clear.
- A chemical stage isn't seen if drains break it into runs that are each too brief to be a stage. On a
  clean line, full-strength chemical with no rinse is then only a flush, as at 14 s on and 10 s off.
- Milk that's too brief for a milking leaves a clean line clean, if it comes in bursts that are each too
  brief to be lasting chemical. So does a whole milking in such bursts, if each opens with a surge above
  the milking's flow.

Three sensors can't tell every liquid from another:
- On a clean line, a wash with every drum empty is only a flush.
- A misdosed stage isn't seen as out of order until the log shows the drain after it. It's never seen so
  if it leads straight into another stage or into clear water, or follows a full stage with no drain.
  Nor is it if it's like the stage that's due, as weak acid is like a warm pre-rinse with milk in it.
- A run isn't out of order if it's no stronger than a rinse allows, or has neither the temperature nor
  the strength of any chemical stage.
- Where a rinse is due, a run that has a chemical stage's strength, but no temperature or none of
  theirs, is taken for leftovers until it has outlasted that rinse's time by `settle_seconds`. So 74 s
  of full-strength detergent at 59 °C ahead of the pre-rinse passes.

### A good wash can fail, or a clean line show NOT CLEAN
- A garbled time in the very first row, or the same one in two rows together, fails a good wash. Times
  that jitter around a whole second can too, since 4.99 and then 6.01 leave a second with no row.
- In the hour that the clocks repeat, a step back of `end_seconds` or more, or of half an hour, is taken
  for the change. If it was a fault of two rows or more, the real change then looks like an hour of rows
  that go back.
- A shorter step back is taken for a fault. So a logger that's off for 50 to 60 minutes, and comes on
  the second time round, seems to have gone back. That fails the wash before it.
- If a log starts the second time round, and has a gap at that hour's end, the gap seems an hour longer.
- Without `milking`, a second wash or a milking in the log shows up as stages out of order.
- The cause says to look for swapped drums if extra rinsing has one odd second, such as 31 °C as a cold
  rinse starts again. It does too if the milk that a wash pushes out has one: it's enough that the first
  is water, or that a later one reads as water does.
- A hot wash that fills cold gets the same cause. `settle_seconds` of water like a later rinse are taken
  for that rinse, even if they lead into the hot wash with no drain, or are heating up before their
  dose.
- A pause as long as a drain, after a bar is full, ends that stage. If a later stage is like it, that
  can fail a good wash, unless it's a rinse that a chemical stage follows.
- While the flow meter gives nothing, chemical or warm milk at a chemical stage's temperature counts as
  that stage, even if it's only standing in the line. If nothing else broke the order, and that run has
  no flow value in any row, the first cause says that the meter was out.
- If the milking's flow has a `min` of 0, a probe that's blank in a still line can end a clean one.
- One second that looks like milk after a pass keeps the line from showing CLEAN for `end_seconds`.

### An entry or a cause can mislead
- Slow acid or a slow leak can pass for milk, since only the flow tells them apart. An acid wash with a
  blocked filter can show as a milking, between two failed washes.
- Milk that's too brief for a milking is taken for a wash, and usually fails as acid out of its turn.
- A rinse that stopped short isn't due. So after a short pre-rinse, a warm run that never clears is
  taken for acid.
- Water that's just like the next rinse is that rinse. So if a recipe's acid is as cold as its rinse, a
  drum that runs dry partway reads as "stopped early".

### Speed and upkeep
- A month of rows opens in about a second, and takes about twice the log's size in memory. One wash that
  goes on for days takes many times more, and makes keys lag by up to half a second after a month. That
  happens if the flow never rests and no milking is seen, or strong liquid stands in the line with the
  flow meter out.
- In a log of over 8 MB, an edit in place that keeps its lines' lengths can take a few seconds to be
  noticed.
- The zones' rules are built in, and the computer's own zone and date aren't used. If the law changes
  the farm's clocks, build the program again with a newer Stet.

## The exact terms of the proofs
These hold for any recipe that the program accepts, and any log.

**The rows.** A temperature or a conductivity of -999 or less becomes a missing value, just as a cell
with no number does, and every other number is kept. The rest of turning a line into a row is only
tested. From there on:
- Each row is recorded as it came, unless it goes back in time, or is a jump that's still waiting or
  that the next row came back from. Nothing else is recorded, and recognizing a stage never changes a
  row.
- With `milking`, a wash has every recorded row from its start to its last flow, unchanged, and no row
  that wasn't recorded. Only after a milking can it leave out some at its opening.

**Local times,** from 1971 to 9998, by the zone rules that are built in:
- A time that the farm's clocks showed is always taken for a second in which they showed it.
- `time_zone` doesn't change how any other form of time is read. That it leaves the whole report of a
  log with no local times as it was is only tested.
- When the log is read again, each line is taken once, in order.

In the hour that the clocks repeat, it isn't proved that a row is put in the right time round. The rule
for picking is proved right for a row that's close to the one it's compared with. How the panel uses
that rule, and finds a wrong guess, is only tested.

In the next two parts, "the log" means the rows that one wash was given. From here on, "flow" is at
least a tenth of the lowest minimum of any stage, even if the recipe's milk can be slower. Unchecked
seconds include the slower ones.

**The bars and the verdict,** given the stage that each second was recognized as:
- A bar counts exactly those seconds of its stage in which all three values met the recipe. A missing
  value or a gap earns nothing, and no second is counted twice. If the recipe ends with a rinse, the bar
  of that *closing rinse* counts them from where it was last emptied. It's only emptied before it's
  full, and by at least `settle_seconds` of chemical with none of its own good seconds between them.
- The verdict is a pass exactly when every stage has its full time, no stage has a second after a later
  stage began, no leak was found after the last rinse, and fewer than `settle_seconds` rows went back in
  time. So a stage that was never recognized prevents a pass, and so does one that was recognized out of
  order. That one run never stands in for two like stages is only tested.
- A wash only passes if its closing rinse earned its whole time after any `settle_seconds` in a row of
  flow that's too strong for it. Once that bar is full, they always fail the wash. A leak is never found
  with fewer such seconds than that. What happens when they aren't in a row, in the rinse or after it,
  is only tested.
- No mistake in recognition can pass a wash that has too few seconds meeting some stage.

**Recognition.** Here "long enough" is `settle_seconds`, or the stage's own time if that's less.
- A wash that follows the recipe passes, unless `settle_seconds` rows went back in time. That means that
  every row of flow meets its stage, and the stages run in turn for at least their time. Each drains
  only at its end, and does drain if the next looks like it. Gaps in the log and between bursts are
  allowed. Warming up, mixing, missing values, a longer pause and extra rinsing are only tested.
- A chemical stage that flows at its own temperature and strength for long enough in a row, in any row
  of each second, is recognized. So there's no pass if a later stage was recognized before it, or an
  earlier one after it. This is proved where `drain_seconds` is above 1, and no row of those seconds is
  like another chemical stage. It's only tested for one that the recipe has twice, or that comes in
  bursts, lacks a value or is at the wrong temperature.
- A wash never passes with a misdosed stage out of its turn, if that's a run of its own that lasts long
  enough. This is proved where every row of the run is stronger than water, outside the stage's
  strength, and at that stage's temperature and no other chemical stage's. Out of its turn means that no
  row has the temperature or the strength of the stage after the last one recognized, or of that last
  one if it's a chemical stage. Other such runs, as when they warm up, cool or come in bursts, are only
  tested.

**A log that runs all day.**
- The entries are in order, no second is in two of them, and no wash's bars count a second of another
  entry. A row that meets a stage is never milk.
- Given the entries, and where the ignored lines came, the line is clean exactly when a wash has passed,
  only flushes have come since with their clock in order, no milking's worth of ignored lines (as many
  in a row as its `seconds`) has come since the second that filled its last bar, and no milk is waiting
  to be a milking. A milking is marked exactly when there are entries before it, and they and any
  ignored lines didn't leave the line clean.
- The line is never clean while a milking's worth of ignored lines have been counted since the last row
  that was taken. Counting them, and remembering them once rows come again, are only tested.
- A flush only begins on a clean line, and never has `settle_seconds` in a row of flow that's stronger
  than every rinse allows. Nor does it have `settle_seconds` unchecked seconds with no other second of
  water, and no break of `end_seconds`, among them.
- A wash that has ended has passed or failed. It hasn't passed if `settle_seconds` rows that went back
  were counted against it.

It isn't proved that a milking, lasting chemical or a dead sensor always ends a clean line. That depends
on finding where each entry starts and ends, which is only tested. Also only tested are which entry a
row that goes back counts against, how much milk a wash pushes out, and that a brief dropout leaves a
flush a flush.

**Watching.** However the log grew, shrank or was replaced, the panel has the entries, bars, verdicts
and warnings about ignored lines that it would have if it had just been opened. The exception is a wash
that was ended by the e key, or by `end_seconds` of silence from the logger. Only a row for a new
second, or a new log, ends that silence. Timing it, and noticing that the file has changed or gone, are
only tested.

The finer rules in [NOTES.md](NOTES.md) are only tested. The proofs take it that the program doesn't
panic: indexes and arithmetic that aren't proved safe are checked at run time.
