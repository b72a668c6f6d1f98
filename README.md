# Milk Line Wash Watch

A terminal panel that follows the sensor log of a dairy's pipe wash. It recognizes each stage as it
happens, and fills that stage's bar only while temperature, flow and strength all meet the recipe.
It ends with a verdict and likely causes, such as an empty detergent drum.

    stet build
    python3 examples/logger.py empty-drum > tmp/wash.csv &
    tmp/main examples/recipe.json tmp/wash.csv

That plays a pretend wash at 20 times its speed. Also try `good`, `no-acid`, `cold`, `low-flow`,
`skipped` and `swapped`. For a day of milkings and washes, and then its record:

    python3 examples/logger.py all-day --speed 500 > tmp/day.csv &
    tmp/main examples/all-day.json tmp/day.csv
    tmp/main --report examples/all-day.json tmp/day.csv

| Key | What it does |
|-|-|
| ↑ ↓ | Chooses a stage. Its strips show when each sensor was in range (━), low (▼), high (▲) or missing (?) |
| Tab | Moves between the stages and the causes, to scroll a long list |
| e | Ends the newest wash if it's unfinished, and gives its verdict, or reopens it |
| h | Shows or hides the history. There ↑ ↓ and Enter open an old wash, which stays open as the log grows |
| Esc | Goes back to following the newest entry |
| q | Quits |

The top of the screen always says whether the line is CLEAN or NOT CLEAN.

`--report` needs no terminal. It prints the recipe's name, every entry oldest first, each wash's bars
and causes, the warnings about bad lines, and the line's state. It exits with 0 if the line is clean,
1 if it isn't, and 2 if the log can't be read or the recipe is refused.

## The recipe
A JSON file with a `name` and its `stages` in order, like [examples/recipe.json](examples/recipe.json).
A stage has a `name`, a `kind` (`rinse`, `detergent`, `acid` or `sanitizer`), the `seconds` it has to
earn, and ranges for `temperature` (°C), `flow` (L/min) and `conductivity` (mS/cm). A range has a
`min` and may have a `max`, and includes both. Four settings may go beside `stages`:

| Setting | Default | Meaning |
|-|-|-|
| `settle_seconds` | 15 | How long the line must resemble a stage for it to be recognized. Those seconds then count too. Raise it if milk or slow mixing is taken for a stage |
| `drain_seconds` | 10 | How long without flow is a drain. Set it above the gap between slugs |
| `end_seconds` | 600 | How long without flow, or without a row for a new second, fails an unfinished wash. In an all-day log, it ends any wash or milking |
| `time_zone` | none | The farm's zone, by a standard name such as `America/Chicago` or `UTC`. Set it if the logger writes local times. An unknown name refuses the recipe |

For a log that runs all day, add `milking`, with `seconds` and the three ranges, as in
[examples/all-day.json](examples/all-day.json). Its flow needs a `max` below every stage's `min`.

## The log
A CSV file with a row every second. The panel only reads it, and waits if it isn't there.

    time,temperature,flow,conductivity
    0,38.2,104.0,0.61
    1,38.4,,0.60

Columns can be in any order, and others are ignored. `time` is in seconds, or RFC 3339 as in
`2027-01-08T06:00:00Z`. With `time_zone` it may also be local, as in `2027-01-08 06:00:00` or
`2027-01-08T06:00:00`. One log may mix these. A value that isn't a number is a missing reading, and so
is a temperature or a conductivity of -999 or less.

A row that jumps ahead by more than `settle_seconds` waits for the next one. If that's earlier than it,
and no earlier than the row before, the jump is ignored with a warning. Any other jump is believed. So
a garbled time in the very first row, or the same one in two rows together, still fails a good wash.
Times that jitter around a whole second can too: 4.99 and then 6.01 leave a second with no row.

Without `milking`, the log is one wash, and a second wash or a milking in it shows up as stages out of
order. The panel starts afresh when the file is emptied or replaced, and shows no wash while it's gone
or can't be read.

### When the clocks change
A wash or a milking with local times carries on through a change of the clocks. A time that they skipped
is a bad line. In the hour that they repeat, a row goes by the one before it. A log that starts or
resumes in that hour is taken for the first time round, and is read again if it runs straight on into
the end of the second. Local times can't settle everything in that hour, as times with an offset do:
- A step back of `end_seconds` or more, or of half an hour, is taken for the change. If it was a fault of
  two rows or more, the real change then looks like an hour of rows that go back.
- A shorter one is taken for a fault. So by default, a logger that's off for 50 to 60 minutes, and comes
  on the second time round, seems to have gone back. That fails the wash before it.
- A logger that's off for over an hour, from the first time round to the second, seems to have been off for
  an hour less. So two halves of a wash that were an hour apart can pass as one.
- If a log starts the second time round, and has a gap at that hour's end, the gap seems an hour longer, and
  can fail a good wash.

The zones' rules are built in, and the computer's own zone and date aren't used. If the law changes the
farm's clocks, build the panel again with a newer Stet.

## A log that runs all day
With `milking`, the log has entries.

- **A milking** starts where its `seconds` of milk come with fewer than `settle_seconds` of other flow
  among them. Until there's enough, the panel says that it may be one, and that the line isn't clean.
  It ends at its last milk before `settle_seconds` of other flow, or `end_seconds`, pass with none. It's
  marked "on an unwashed line" if the line wasn't clean, unless it's the log's first entry.
- **A wash** begins with any other flow, and ends at a milking or after `end_seconds` with no flow. It's
  judged on its own rows, and one that has ended without passing has failed. If it's restarted sooner
  it's the same wash, so a failed one shows how long to wait. With fewer than `settle_seconds` of flow,
  it isn't an entry. After a milking, it may push milk out for as long as its opening rinse's time, if
  that leads into the rinse with no drain.
- **A flush** is a wash with no lasting chemical or dead sensor, on a clean line. The line stays clean.
- **A dead sensor** makes a wash of what might have been a flush. On a clean line, once the wash that
  passed has ended, a second is *unchecked* if a row has flow, and its conductivity is missing or
  negative. It also is if a row's flow is in the milking's range, it lacks a temperature or a
  conductivity, and any that it has is in the milking's range too. That holds however slow the flow is.
  And if the recipe ends with a rinse, it is if a row's flow is missing, or -999 or less, and it's
  stronger than any rinse allows. `settle_seconds` of them make a wash, if there's no other second
  of clear flow, and no break of `end_seconds`, among them. It starts with the first of them, or with
  the flush that they're in. It passes or fails on its rows, and unless it passes or has lasting
  chemical, its first cause names the sensor. But what could be milk makes no entry of its own if a
  milking cuts it off.

The line starts as not clean, and is clean from a pass until a milking or another wash. Rows that go
back in time count against the entry that they come in or follow, and `settle_seconds` of them leave
the line not clean until a later wash passes.

**Ignored lines** could hide a milking. So a clean line stops being clean once as many lines in a row as
the milking's `seconds` have been ignored with a warning, for whatever reasons, and the screen and
`--report` say so. A row that's taken breaks the run. They make no entry, and the wash that passed keeps
its verdict. The line is then like any other that isn't clean, until a later wash passes.

Its limits:
- **Slow acid or a slow leak can pass for milk,** since only the flow tells them apart. An acid wash with
  a blocked filter can show as a milking, between two failed washes.
- **A logger whose clock stops hides everything after it.** All its rows share one second, so no milking
  is listed, and the line stays CLEAN. The screen says that the log hasn't moved on, but `--report` gives no
  warning. Chemical after the final rinse is hidden in the same way, with or without `milking`.
- **A logger that slows down,** as to a row a minute, turns a milking into a flush, with no warning.
- **A logger that's off can hide a milking,** and the line then stays CLEAN. The panel warns while the
  log is silent, but the history doesn't show the gap.
- **So can ignored lines,** if a row that's taken breaks them into runs that are each too short.
- **Some dead sensors can still hide one:** a sensor that's stuck at a believable number, the conductivity
  probe and the flow meter out together, or a probe that dies before the passed wash has ended. A negative
  flow above -999 counts as none, so a meter that writes -1 is like one that's stuck at 0. If the recipe ends
  with a wash, so is one that writes -999, and a blank meter hides milk that's at no wash's temperature.
  A probe's error code above -999 is believed too. So a temperature of -127 hides milk that comes in bursts,
  and a conductivity of -1 hides milk that's under a tenth of the stages' flow.
- If the milking's flow has a `min` of 0, a probe that's blank in a still line can end a clean one.
- One second that looks like milk after a pass keeps the line from showing CLEAN for `end_seconds`.
- Milk that's too brief for a milking is taken for a wash, and usually fails as acid out of its turn.
  In slugs that are each too brief to be lasting chemical, it leaves a clean line clean. So does a whole
  milking in such slugs, if each opens with a surge above the milking's flow.
- On a clean line, a wash with every drum empty is only a flush. So is full-strength chemical with no rinse,
  if drains break it up, as at 14 s on and 10 s off.
- One odd second in the milk that a wash pushes out can fail a good wash, as if its drums were swapped. It's
  enough that the first is water, or that a later one reads as water does.

A month of rows opens in about a second, and takes about twice the log's size in memory. Keys only lag
if one wash goes on for days, as when the flow never rests and no milking is seen, or strong liquid
stands in the line with the flow meter out: by up to half a second after a month.

## Extra rinsing
A rinse may pause, or run again. Once its bar is full, more of its water looks like a later rinse, so
the panel may call the wash between them skipped, and even show FAILED. When that wash arrives, and
all that ran since the rinse was plain water like it, the later rinse gives those seconds back and has
to earn its own time afterward. Neither the wash nor its warming up is then a leak.

Two things can still fail a good wash, with a cause that says to look for swapped drums:
- Extra rinsing has one odd second, such as 31 °C as a cold rinse starts again.
- A hot wash fills cold. `settle_seconds` of water like a later rinse are taken for that rinse, even if
  they lead into the wash with no drain, or are heating up before their dose.

## Chemical where it shouldn't be
A run of its own, between drains, that settles at a wash's temperature and stronger than any rinse
allows, is that wash, however weak or strong. The log's start counts as a drain. Out of its turn it
prevents a pass, just as it would with the right dose, and it earns no time. If it has the
temperature or the strength of the stage that's due, it's that stage with a fault. A wash that stopped
short is still due, but a rinse isn't. So after a short pre-rinse, a warm run that never clears is
taken for acid.

Three sensors can't tell every misdosed wash from milk, leftovers or mixing. It isn't seen as out of
order:
- until the log shows the drain after it;
- if it leads straight into another stage or into clear water, or follows a full stage with no drain;
- if it's like the stage that's due, as weak acid is like a warm pre-rinse with milk in it;
- if it's no stronger than a rinse allows, or at no wash's temperature and of no wash's strength.

At any dose, a wash isn't seen while the log has no rows or no conductivity, or if drains break it
into runs that are each too brief to be a stage. With no temperature it's only seen at a wash's
strength. Where a rinse is due, a run that has a wash's strength, but no temperature or no wash's
temperature, is taken for leftovers until it has outlasted that rinse's time by `settle_seconds`.
So with the example recipe, 74 s of full-strength detergent at 59 °C ahead of the pre-rinse passes.

A negative flow counts as none, and so does a missing one between two still rows. So acid out of its
turn passes if the meter writes -999, or only ever reads 0 or nothing. With `drain_seconds` at 1, so
does acid whose every second begins with a still row.

While the flow meter gives nothing, chemical or warm milk at a wash's temperature counts as that wash,
even if it's only standing in the line, and can fail a good wash. If nothing else broke the order, and
that run has no flow value in any row, the first cause says that the meter was out.

Where the recipe ends with a rinse, `settle_seconds` in a row of flow that's stronger than it allows
is a spell of chemical, at any temperature, drain or no drain. Before that rinse's bar is full, a spell
empties it, and the rinse has to earn its whole time again. After that it's a leak, which fails the
wash, and clean water doesn't bring the pass back. Anything briefer isn't seen. Only clear flow, or
`drain_seconds` with no chemical seen, breaks a spell. So by default, chemical passes however long it
lasts if every 15th second is clear.

## An empty drum
Water at a wash's temperature is that wash without its chemical. If it has never had its dose, it
still is as it cools, with no drain, into an earlier rinse's range. But water that's just like the next
rinse is that rinse. So if a recipe's acid is as cold as its rinse, a drum that runs dry partway reads
as "stopped early".

## A sensor that's out
If a sensor gave no reading from a failed wash's first flow to its last, one cause names it, in place of
all the stages' causes. And a second with no flow reading never adds to a cause that says the liquid was
too hot, cold, weak or strong. Neither changes a bar or a verdict.

## What's proved
For any recipe that the program accepts, and any log:

**The rows.** A temperature or a conductivity of -999 or less becomes a missing value, just as a cell with
no number does, and every other number is kept. The rest of turning a line into a row is only tested. From
there on:
- Each row is recorded as it came, unless it goes back in time, or is a jump that's still waiting or that
  the next row came back from. Nothing else is recorded, and recognizing a stage never changes a row.
- With `milking`, a wash has every recorded row from its start to its last flow, unchanged, and no row
  that wasn't recorded. Only after a milking can it leave out some at its opening.

**Local times,** from 1971 to 9998, by the zone rules that are built in:
- A time that the farm's clocks showed is always taken for a second in which they showed it.
- `time_zone` doesn't change how any other form of time is read. That it leaves the whole report of a log
  with no local times as it was is only tested.
- When the log is read again, each line is taken once, in order.

In the hour that the clocks repeat, it isn't proved that a row is put in the right time round. The rule
for picking is proved right for a row that's close to the one it's compared with. How the panel uses that
rule, and finds a wrong guess, is only tested. It can pick wrongly, and that can pass or fail a wash.

In the next two parts, "the log" means the rows that one wash was given. From here on, "flow" is at least
a tenth of the lowest minimum of any stage, even if the recipe's milk can be slower. Unchecked seconds
include the slower ones.

**The bars and the verdict,** given the stage that each second was recognized as:
- A bar counts exactly those seconds of its stage in which all three values met the recipe. A missing
  value or a gap earns nothing, and no second is counted twice. A closing rinse's bar counts them
  from where it was last emptied. It's only emptied before it's full, and by at least `settle_seconds`
  of chemical with none of its own good seconds between them.
- The verdict is a pass exactly when every stage has its full time, no stage has a second after a
  later stage began, no leak was found after the last rinse, and fewer than `settle_seconds` rows
  were refused for going back in time. So a stage that was never recognized prevents a pass, and so
  does one that was recognized out of order. That one run never stands in for two like stages is
  only tested.
- A wash only passes if its closing rinse earned its whole time after any `settle_seconds` in a row of
  flow that's too strong for it. Once that bar is full, they always fail the wash. A leak is never
  found with fewer such seconds than that. What happens when they aren't in a row, in the rinse or
  after it, is only tested.
- No mistake in recognition can pass a wash that has too few seconds meeting some stage.

**Recognition.** Here "long enough" is `settle_seconds`, or the wash's own time if that's less.
- A wash that follows the recipe passes, unless `settle_seconds` rows went back in time. That means
  that every row of flow meets its stage, and the stages run in turn for at least their time. Each
  drains only at its end, and does drain if the next looks like it. Gaps in the log and between slugs
  are allowed. Warming up, mixing, missing values, a longer pause and extra rinsing are only
  tested. Such a pause after a bar is full ends that stage. If a later stage is like it, that can
  fail a good wash, unless it's a rinse that a wash follows.
- A wash that flows at its own temperature and strength for long enough in a row, in any row of each
  second, is recognized. So there's no pass if a later stage was recognized before it, or an earlier
  one after it. This is proved where `drain_seconds` is above 1, and no row of those seconds is like
  another wash. It's only tested for a wash that the recipe has twice, or that comes in slugs, lacks a
  value or is at the wrong temperature.
- A misdosed wash out of its turn never passes, if it's a run of its own, between drains, that lasts
  long enough. This is proved where every row of the run is stronger than water, outside the wash's
  strength, and at that wash's temperature and no other wash's. Out of its turn means that no row has
  the temperature or the strength of the stage after the last one recognized, or of that last one if
  it's a wash. Other such runs, as when they warm up, cool or come in slugs, are only tested.

**A log that runs all day.**
- The entries are in order, no second is in two of them, and no wash's bars count a second of another
  entry. A row that meets a stage is never milk.
- Given the entries, and where each run of ignored lines came, the line is clean exactly when a wash has
  passed, only flushes have come since with their clock in order, no milking's worth of ignored lines has
  come since the second that filled its last bar, and no milk is waiting to be a milking. A milking is marked
  exactly when there are entries before it, and they and any ignored lines didn't leave the line clean.
- The line is never clean while a milking's worth of ignored lines have been counted since the last row that
  was taken. Counting them, and remembering the run once rows come again, are only tested.
- A flush only begins on a clean line, and never has `settle_seconds` in a row of flow that's stronger
  than every rinse allows. Nor does it have `settle_seconds` unchecked seconds with no other second of
  water, and no break of `end_seconds`, among them.
- A wash that has ended has passed or failed. It hasn't passed if `settle_seconds` rows that went back
  were counted against it.

It isn't proved that a milking, lasting chemical or a dead sensor always ends a clean line. That depends
on finding where each entry starts and ends, which is only tested. The limits above give logs in which milk
runs and the line stays CLEAN. Also only tested are which entry a row that goes back counts against, how much
milk a wash pushes out, and that a brief dropout leaves a flush a flush.

**Watching.** However the log grew, shrank or was replaced, the panel has the entries, bars, verdicts and
warnings about bad lines that it would have if it had just been opened. The exception is a wash that was
ended by the e key, or by `end_seconds` of silence from the logger. Only a row for a new second, or a new
log, ends that silence. Timing it, and noticing that the file has changed or gone, are only tested. In a log
of over 8 MB, an edit in place that keeps its lines' lengths can take a few seconds to be noticed.

The causes, the screen, the text and exit code of `--report` and the finer rules of recognition in
[NOTES.md](NOTES.md) are only tested, and only on made-up logs. The proofs take it that the program
doesn't panic: indexes and arithmetic that aren't proved safe are checked at run time.
