# Notes

## Open questions
- **Is it enough that the login which ends is the least recently used of the 32 oldest?** The owner asked for the least recently used of all 1,000. The server library looks only at the 32 oldest, and won't list an account's logins to a caller who is still logging in. The two differ only if all 32 have been used since some newer login last was. One of the 32 then ends in its place, and has to log in again. To be exact, we'd have to keep logins ourselves.

## Rules that always hold
1. We're told that two effects are inseparable exactly when their highs and lows were identical, or opposite, across our trials.
2. Our estimates come from our own measurements alone, and nobody else sees our plans or measurements.
3. Our trials run on the night that we planned them for, in exactly the order that we submitted.
4. No team gets more than eight trials in a night.
5. Once a night has run, its plan and its measurements never change.
6. Every team tunes the same grinder, and nobody is shown how it works until the production day is over.
7. Our score is the rejects that our chosen settings make, and better settings never score worse.
8. Only the host or the clock runs a shift, and the clock keeps to the times that we were given.
9. A fit gives us a figure for a term or a setup exactly when our trials settle it, and that figure is the least-squares one.
10. A fit comes from our own measurements alone, and tells us nothing else about the grinder or another team.
11. Picking effects never changes an estimate that we're shown.
12. We get an estimate for every effect that we picked, once, and for no other.
13. A fit carries each warning exactly when its rule in README.md says so.
14. Once we've changed our password, neither the old one nor an earlier token gets anyone into our account.
15. The server never calls itself healthy while a shift is over a minute late.

## Other rules
- A contest either runs by the clock, or its host runs each shift.
- A team is one account, whose password its people share. Nothing stops one person from entering under two accounts to get more trials, but the list of teams shows every entry.
- The effects are the seven settings and their 21 pairs. The grinder has no interactions of three or more settings, so reports and fits leave those out.
- A host may play, and sees no more than any team. With no clock, they can run a night or the production day before their rivals are ready.
- If the server is down at a shift's time, every missed shift runs as soon as it's back, so teams can lose nights, or go unscored. Until a late shift has run, it still takes plans and choices.
- An answer from `/healthz` is reused for a quarter of a second. So that rule 15 holds, its 503 may begin that much early, and it may also end that much late.
- Anyone who can reach the server may sign up, and anyone with a contest's id may enter it, under any name that's free. A name may copy a rival's with letters from another alphabet, with full-width ones, or by Turkish case. Names that differ only in a regional flag, such as England's and Scotland's, count as the same. Nothing is ever removed, so unwanted entries can fill a contest, and enough accounts can fill the server.
- A plan of more than eight trials is refused whole. A setup may be repeated, and a team may plan any night ahead.
- Trials that a team doesn't use are lost. Its report on a night with no plan has no measurements.
- Effects that never varied have identical or opposite patterns, so they're called inseparable too. With one trial or none, that's all 28.
- The machine starts cold for each team on each night, and on the production day.
- A team may enter until the production day. It can't leave or be removed, and accounts and contests can't be deleted.
- A contest's host and its number of nights never change, and nor does a team's name.
- Every team grinds the same production rings. Teams that tie share a place, and one that chose nothing is listed as unscored.
- The results show each team's choice. Its plans and measurements stay private.
- A contest's first shift by the clock has to be in the future. Later ones don't follow daylight saving.
- A team may have to log in again before its production day, since a contest can outlast a login.
- A new password may be the same as the old one. That ends every earlier token, but the password still logs in.
- `POST /password` gives its 400 before any 403, and a missing password gets that 400 too. After ten wrong old passwords, an account gets one try every 30 seconds, and 429 in between.
- Names have 1 to 80 characters, and at least one has to be visible. A contest's teams need different names, ignoring case, the amount of space between words and invisible characters.
- In a new name, U+2800 counts as a space, and Unicode's format, control and default-ignorable characters as invisible. One with any of U+202A to U+202E or U+2066 to U+2069, which redirect text, gets 400. Names that are already saved stay, even if they'd now be refused.
- A contest has at most 100 teams. An account hosts at most 1,000 contests, and enters at most 1,000.
- A term or a prediction is settled if every set of values that fits best agrees on it. That's exact, so one that's nearly tangled still gets its figure, however wild.
- A fit's figure that's exactly halfway between two tenths goes to the even one, as in a report.
- A fit whose terms include `warm_up` has no `no_warm_up` warning, even if the trials don't settle that term.
- A term has to be spelled just as the report spells it, and an empty one is unknown. Like a malformed night, an unknown term gets its 400 before any 403 or 404.
- A trimmed report has every `inseparable` warning of the full one, whole, whatever was picked (rule 1). Its other warnings name only picked effects.
- A picked effect has to be spelled just as the report spells it, so `warm_up` and an empty name are unknown. The first unknown one is named in a 400, which comes before any 403 or 404.
