# Notes

## Open questions
- **What makes a night pass?** A circle may play over a real month, or in one afternoon. So a contest either runs by the clock, or its host runs each shift.
- **What is a team?** One account, whose password its people share. Nothing stops one person from entering under two accounts to get more trials, but the list of teams shows every entry.
- **Which effects count?** The seven settings and their 21 pairs. Three settings never interact on this grinder, so reports leave those out.

## Rules that always hold
1. We're told that two effects are inseparable exactly when their highs and lows were identical, or opposite, across our trials.
2. Our estimates come from our own measurements alone, and nobody else sees our plans or measurements.
3. Our trials run in exactly the order that we submitted.
4. No team gets more than eight trials in a night.
5. Once a night has run, its plan and its measurements never change.
6. Every team tunes the same grinder, and nobody is shown how it works until the production day is over.
7. Our score is the rejects that our chosen settings make, and better settings never score worse.
