# Notes

## Open questions
- **Does a log hold one wash?** Assumed so. Milking, or a second wash, in the same file shows up as
  stages out of order. The panel starts afresh when the file is emptied or replaced.
- **Must a stage's time be unbroken?** Assumed not: its good seconds add up, even across a pause.

## Rules that must always hold
1. A second counts toward a stage only if temperature, flow and strength all meet the recipe in
   that second.
2. Missing readings earn no time.
3. No second is counted twice, or toward two stages.
4. A skipped or out-of-order stage always prevents a passing verdict.
5. A wash passes only when every bar is full, and a wash that follows the recipe does pass.
6. The panel shows the same result whether it watched the log grow or read it afterward.
