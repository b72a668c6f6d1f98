# Reviews
Bugs 1 to 5 have since been fixed, and so has the gap about ignored lines. The other gaps stay as limits,
and README.md gives those that can leave the line CLEAN or fail a good wash.

## 2027-01-08, at a599a28
The recipe is examples/all-day.json, unless a case says otherwise. Logs have a row each second from
time 0. Idle, a milking and the good wash are as in TICKET.md. "A clean line" is the good wash and
3,600 s idle, so what follows starts at 4210. Each log ends with 600 s idle.

### Bugs, worst first
**1. A dead temperature probe keeps the line CLEAN through a milking that comes in bursts.**
- Input: a clean line, and then 30 times over, 10 s with a blank temperature, flow 20 and
  conductivity 4.8, and 50 s idle.
- Right answer: NOT CLEAN, and exit code 1. With 35 °C in those rows it's a milking, and with the
  conductivity blank instead it's a FAILED wash. NOTES.md says that flow which could be milk, but lacks a
  value, counts "so that a dead probe can't keep a line clean". README.md lists the dead sensors that can
  still hide a milking, and this isn't one of them.
- The program: `4210 29:10 Flush`, no warning, "The line is CLEAN", and exit code 0. The screen says CLEAN
  too, and it's the same with -999. Three such milkings with no wash between are three flushes. A later
  milking with a working probe isn't marked "on an unwashed line".

**2. A dead probe hides a whole milking, if the recipe's milk flows slowly.**
- Input: the recipe with the milking's flow `min` at 2, which is accepted. A clean line, and then 1,800 s
  at 35 °C and flow 5, with a blank conductivity.
- Right answer: NOT CLEAN, with a FAILED wash at 4210 that names the conductivity probe, as at flow 20.
  This recipe calls 5 L/min the flow of milk, and with 4.8 in those rows the program lists a milking of
  30:00. README.md says that a row with flow and no conductivity is unchecked. NOTES.md only discounts
  flow under a tenth of "the recipe's lowest minimum", and the lowest in this one is 2.
- The program: no entry after the first wash, no warning, CLEAN, and exit code 0. It's the same with a
  conductivity of -999, or with 4.8 and a blank temperature.

### Gaps for the owner to decide
Each of these was seen, and follows a rule in README.md or NOTES.md.

The line stays CLEAN, with exit code 0, though milk ran:
- **Ignored lines never end a clean line,** however many there are. There's only the warning. A milking
  was lost in each of these ways: a new logger writes local times, and the recipe has no `time_zone`; a new
  logger adds a column, under a header of its own; a logger isn't put forward in spring.
- **Bursts of milk that each open with a surge** are a flush. This was bug 1's input at 35 °C, with flow 60
  in the first second of each burst. No sensor is out, and there's no warning.
- **A probe that goes blank soon after a pass.** With a milking 300 s later, there's one PASSED wash of 45:10.
- **A milking at 34 °C isn't listed** if the meter writes -1, if the meter and the conductivity probe both
  write -999, or if the meter writes -999 and the recipe ends with a wash. Nor is one while the logger is off.

The line is CLEAN, though chemical was left in it or ran out of turn:
- After the final rinse, 10 minutes at 2.5 mS/cm pass if every 15th second is clear.
- On a clean line, 20 minutes of full-strength detergent, 14 s on and 10 s off, with no rinse, are a flush.
- Ahead of the pre-rinse, these pass: 120 s of acid with flow -999, with a blank conductivity, or at
  2.2 mS/cm; and 74 s of detergent at 59 °C.

In `America/Chicago` on 2027-11-07, local times give another verdict than the same rows in seconds:
- **A failed wash can pass.** The log starts at 01:10. A wash stops after its hot wash, the logger is off
  for 61 minutes, and the other stages follow. That's one PASSED wash and CLEAN, with no warning. In seconds
  it's two FAILED washes.
- A good wash fails if the log starts the second time round, and has no rows from 01:59:50 to 02:00:09.
- A good wash fails afterward if the logger is off for 55 minutes, from 01:55 the first time round.

Also, a slip of 20 minutes in that hour gets no warning of its own, and then 3,599 good rows are ignored.
And without `time_zone`, a line of units under the header hides the advice to set it.

### Also tried, with no bug found
- Local times in 599 zones, across each change in 2027 and 2045, against Python's. The 15 that differed
  all belong to Canada, Cuba, Moldova or Morocco, and Python had the older zone rules (2025b, not 2026f).
  Also 35 odd times and 22 odd zone names.
- 2,000 nights around the autumn change, with outages and mixed forms, against the same rows in seconds.
  The 13 that differed had an outage in the repeated hour, of the kinds above.
- 6,000 logs with flow -999 against a blank flow, and 20,000 against a model of unchecked seconds and
  lasting chemical.
- About 8,000 noisy washes with ramps, slugs and dropouts: good, skipped, swapped, cold, slow, weak and empty.
- 30,000 odd recipes and logs, for panics.
- A month of rows in 14 patterns. Most took about a second, and the worst took 7 s, for about 50,000 washes.
- The screen: a log that grows, is read again, is replaced, is removed or is behind a link, the keys, and
  sizes down to 1 by 1. For `--report`: a byte order mark, CR LF, a log twice over, a pipe and a full disk.

## 2027-01-09, at 719adf5
The code is the same as above, so those two bugs stand, and the terms are the same. This review looked
at the causes, other recipes, a conductivity or temperature of -999, the logger's clock and the terminal.

### Bugs, worst first
**3. A conductivity of -999 counts as clear water, so a line with chemical left in it is CLEAN.**
- Input: the good wash, whose final rinse goes straight on into 600 s at 15 °C, flow 100 and 2.5. Every
  tenth of those rows has a conductivity of -999.
- Right answer: FAILED for a leak, NOT CLEAN, and exit code 1, as it is with a blank for each -999. The
  probe never showed clear water, and README.md says that "only clear flow, or `drain_seconds` with no
  chemical seen, breaks a spell". NOTES.md's rule 8 says that such a line never passes.
- The program: PASSED, no warning, CLEAN, and exit code 0. It's the same on the screen, with
  examples/recipe.json, and if those 600 s come just before the final rinse's last second.
- It also lets chemical off as a flush. On a clean line, run 14 times over 14 s at 70 °C, flow 100 and 12,
  and then 1 s of that with -999. NOTES.md says that an unchecked second isn't clear flow, and with blanks
  it's a FAILED wash. The program has `4210 3:30 Flush` and CLEAN. It's the same with milk's values.

**4. A dead flow meter gets the heater and both drums blamed.**
- Input: the good wash, with a blank flow in each of its 610 rows.
- Right answer: FAILED, with causes that only speak of the missing readings. Every row of both washes has
  the right temperature and strength.
- The program: FAILED, and it names the meter. But four of its nine causes are false: "Hot wash: too cold
  for 2:45. The water heater may have failed", "Hot wash: no detergent for 2:45. The detergent drum may be
  empty", and the same two for the acid, for 1:25. It also says that the 4:00 hot wash had no flow reading
  for 6:45. It's the same with examples/recipe.json.

**5. A probe that writes -999 in a wash gets a drum or the heater blamed, and isn't named.**
- Input: the good wash, with a conductivity of -999 through the hot wash.
- Right answer: FAILED, with a cause that says to check the probe, as with blanks. No liquid reads -999,
  and on a clean line the program itself takes that for a dead probe.
- The program: FAILED, and the only cause is "no detergent for 4:00. The detergent drum may be empty, or
  its pump has failed". With a temperature of -999 instead, the only cause is "too cold for 4:00. The water
  heater may have failed or run out".

### Gaps for the owner to decide
Each of these was seen, and follows a rule in README.md or NOTES.md.

The line stays CLEAN, with exit code 0, and README.md's limits don't give the case:
- **A logger's clock that stops hides everything after it.** Take a clean line and a milking, and write
  each time above 4000 as 4000. The milking isn't listed, and `--report` has no warning, even after a
  month of such rows. The screen does say that the log hasn't moved on. Likewise one wash passes with
  240 rows of detergent after its final rinse, if they share a time.
- **A logger that slows to a row a minute** turns a milking into a flush, with no warning.

A wash whose stages all had their time is FAILED, and its cause says to look for swapped drums:
- **The hot wash fills cold.** 15 s of water at 25 °C lead into it with no drain, or the water heats from
  20 to 70 °C over 120 s before it's dosed. It "ran after Middle rinse".
- **Extra rinsing has one odd second.** The middle rinse runs twice, or pauses with its bar full, and is at
  31 °C in its first second back. Without that second it passes. In a simulated line with warm rinses,
  whose probe cools in the drains, 26 of 95 washes with a rinse run twice ahead of a wash failed.
- **The milk that a wash pushes out has one odd second.** After a milking, 41 s at 36 °C, flow 100 and 4.5
  lead into the good wash. It fails if the first of them is water, or the 11th reads 1.0 or -999. It
  passes if that one is blank.

A wash that should fail does, but its causes or bars mislead:
- With the temperature blank through the good wash, both rinses ahead of a wash are "not clear", and
  both washes "stopped early". The probe is named too.
- Weak detergent at 5 mS/cm, which cools from 78 to 40 °C over 600 s, fills the acid's bar. After the true
  cause, the middle rinse is called skipped, and the drums swapped.
- With flow -999 throughout, one wash stays WAITING, and nothing names the meter.

### Also tried, with no bug found
- About 16,000 simulated washes in 14 recipes, with sanitizers, cold acid, like rinses or a wash last.
  They were good, or had a stage skipped, swapped, paused, repeated or empty. No bad one passed, each
  empty drum was named, and the only good ones that failed had the extra rinsing above.
- 2,500 days in those recipes, with up to 4 rows a second, pump ramps, and milk in bursts and pushed out.
  Every order of up to six liquids in six more recipes, and 480 dropouts in a wash with time to spare.
- A year of rows (7 s, 1.1 GB), a recipe of 200 stages, and days of seconds whose rows disagree.
- On a real terminal: the history, an old wash, the e key, a hangup, a pipe or a device as the log, and
  the timing of silence while keys are held. Silence isn't counted while the program is suspended.
