# Notes

## Open questions
- **What did the tanks hold when the logs begin?** SPEC.md gives only aliases and capacities. The
  tank list may have an `opening` column, and a tank without a figure there starts empty.
- **Does a transfer that overfills or overdraws a tank still count?** It does, in full, and its
  entry is reported. Cutting it down to fit would hide the very gap that an inspector looks for.

## What must always hold
1. When two aliases start at the same place, the longer one is taken.
2. A transfer between tanks takes out of one exactly the litres that it puts into the other, so the
   water on board changes only by what came from the sea or went to it.
3. A tank's level is never below zero or above its capacity unless the entry that caused it is
   reported.
4. Every transfer names the log line that it came from.
5. No entry about ballast goes missing: it becomes transfers, or it is listed with its text.
6. An entry that is unclear, or whose quantities disagree, moves no water.
