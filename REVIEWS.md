# Reviews

## 2027-01-08, at a599a28
The recipe is examples/all-day.json, unless a case says otherwise. Logs have a row each second from
time 0. Idle, a milking and the good wash are as in TICKET.md. "A clean line" is the good wash and
3,600 s idle, so what follows starts at 4210. Each log ends with 600 s idle.

### Bugs, worst first
**1. A dead temperature probe keeps the line CLEAN through a milking that comes in bursts.**
- Input: a clean line, and then 30 times over, 10 s with a blank temperature, flow 20 and
  conductivity 4.8, and 50 s idle.
- Right answer: NOT CLEAN, and exit code 1. With 35 °C in those rows it's a milking, and with the
  conductivity blank instead it's a FAILED wash. NOTES.md says that flow which could be milk, but lacks a
  value, counts "so that a dead probe can't keep a line clean". README.md lists the dead sensors that can
  still hide a milking, and this isn't one of them.
- The program: `4210 29:10 Flush`, no warning, "The line is CLEAN", and exit code 0. The screen says CLEAN
  too, and it's the same with -999. Three such milkings with no wash between are three flushes. A later
  milking with a working probe isn't marked "on an unwashed line".

**2. A dead probe hides a whole milking, if the recipe's milk flows slowly.**
- Input: the recipe with the milking's flow `min` at 2, which is accepted. A clean line, and then 1,800 s
  at 35 °C and flow 5, with a blank conductivity.
- Right answer: NOT CLEAN, with a FAILED wash at 4210 that names the conductivity probe, as at flow 20.
  This recipe calls 5 L/min the flow of milk, and with 4.8 in those rows the program lists a milking of
  30:00. README.md says that a row with flow and no conductivity is unchecked. NOTES.md only discounts
  flow under a tenth of "the recipe's lowest minimum", and the lowest in this one is 2.
- The program: no entry after the first wash, no warning, CLEAN, and exit code 0. It's the same with a
  conductivity of -999, or with 4.8 and a blank temperature.

### Gaps for the owner to decide
Each of these was seen, and follows a rule in README.md or NOTES.md.

The line stays CLEAN, with exit code 0, though milk ran:
- **Ignored lines never end a clean line,** however many there are. There's only the warning. A milking
  was lost in each of these ways: a new logger writes local times, and the recipe has no `time_zone`; a new
  logger adds a column, under a header of its own; a logger isn't put forward in spring.
- **Bursts of milk that each open with a surge** are a flush. This was bug 1's input at 35 °C, with flow 60
  in the first second of each burst. No sensor is out, and there's no warning.
- **A probe that goes blank soon after a pass.** With a milking 300 s later, there's one PASSED wash of 45:10.
- **A milking at 34 °C isn't listed** if the meter writes -1, if the meter and the conductivity probe both
  write -999, or if the meter writes -999 and the recipe ends with a wash. Nor is one while the logger is off.

The line is CLEAN, though chemical was left in it or ran out of turn:
- After the final rinse, 10 minutes at 2.5 mS/cm pass if every 15th second is clear.
- On a clean line, 20 minutes of full-strength detergent, 14 s on and 10 s off, with no rinse, are a flush.
- Ahead of the pre-rinse, these pass: 120 s of acid with flow -999, with a blank conductivity, or at
  2.2 mS/cm; and 74 s of detergent at 59 °C.

In `America/Chicago` on 2027-11-07, local times give another verdict than the same rows in seconds:
- **A failed wash can pass.** The log starts at 01:10. A wash stops after its hot wash, the logger is off
  for 61 minutes, and the other stages follow. That's one PASSED wash and CLEAN, with no warning. In seconds
  it's two FAILED washes.
- A good wash fails if the log starts the second time round, and has no rows from 01:59:50 to 02:00:09.
- A good wash fails afterward if the logger is off for 55 minutes, from 01:55 the first time round.

Also, a slip of 20 minutes in that hour gets no warning of its own, and then 3,599 good rows are ignored.
And without `time_zone`, a line of units under the header hides the advice to set it.

### Also tried, with no bug found
- Local times in 599 zones, across each change in 2027 and 2045, against Python's. The 15 that differed
  all belong to Canada, Cuba, Moldova or Morocco, and Python had the older zone rules (2025b, not 2026f).
  Also 35 odd times and 22 odd zone names.
- 2,000 nights around the autumn change, with outages and mixed forms, against the same rows in seconds.
  The 13 that differed had an outage in the repeated hour, of the kinds above.
- 6,000 logs with flow -999 against a blank flow, and 20,000 against a model of unchecked seconds and
  lasting chemical.
- About 8,000 noisy washes with ramps, slugs and dropouts: good, skipped, swapped, cold, slow, weak and empty.
- 30,000 odd recipes and logs, for panics.
- A month of rows in 14 patterns. Most took about a second, and the worst took 7 s, for about 50,000 washes.
- The screen: a log that grows, is read again, is replaced, is removed or is behind a link, the keys, and
  sizes down to 1 by 1. For `--report`: a byte order mark, CR LF, a log twice over, a pipe and a full disk.
