# Notes

## Rules that always hold
These are in a team's words.

1. We're told that two effects are inseparable exactly when their highs and lows were identical, or opposite, across our trials.
2. Our estimates and fits come from our own measurements alone, and tell us nothing else about the grinder or another team. Nobody else sees our plans or measurements.
3. Our trials run on the night that we planned them for, in exactly the order that we submitted.
4. No team gets more than eight trials in a night.
5. Once a night has run, its plan and its measurements never change.
6. Every team tunes the same grinder, and nobody is shown how it works until the production day is over.
7. Our score is the rejects that our chosen settings make, and better settings never score worse.
8. Only the host or the clock runs a shift, and the clock keeps to the times that we were given.
9. A fit gives us a figure for a term or a setup exactly when our trials settle it, and that figure is the least-squares one.
10. We get one estimate for each effect that we picked, and no other. Picking never changes an estimate.
11. A fit carries each warning exactly when its rule in README.md says so.
12. Once we've changed our password, neither the old one nor an earlier token gets anyone into our account.
13. The server never calls itself healthy while a shift is over a minute late.

## Other rules
Neither SPEC.md nor README.md gives these.

**Contests**
- A host who plays sees no more than any team. With no clock, they can run a night or the production day before their rivals are ready.
- A contest's first shift by the clock has to be in the future. Later ones don't follow daylight saving.
- Until a late shift has run, it still takes plans and choices.
- An account hosts at most 1,000 contests, and enters at most 1,000.
- Accounts and contests can't be deleted, so enough of them can fill the server.

**Names**
- A new team's or contest's name has 1 to 80 characters, and at least one has to be visible. U+2800 counts as a space, and Unicode's format, control and default-ignorable characters count as invisible. A name with any of U+202A to U+202E or U+2066 to U+2069, which redirect text, gets 400. A new team's name has to differ from each rival's by more than case, the amount of space between words and invisible characters. So names that differ only in a regional flag, such as England's and Scotland's, count as the same, but a copy in another alphabet's letters, in full-width ones or by Turkish case gets in.

**Trials**
- A plan of more than eight trials is refused whole. A setup may be repeated, and a team may plan any night ahead.
- Trials that a team doesn't use are lost. Its report on a night with no plan has no measurements.
- The machine starts cold for each team on each night, and on the production day.
- The grinder has no interactions of three or more settings, so reports and fits leave those out.

**Reports and fits**
- Effects that never varied have identical or opposite patterns, so they're called inseparable too. With one trial or none, that's all 28.
- Whether a figure is settled is worked out exactly, so one that's nearly tangled is still given, however wild.
- A figure that's exactly halfway between two tenths goes to the even one.
- An `effect=` or a `term=` that's empty, or isn't spelled just as the report spells it, is unknown. The first such name is quoted in a 400. That comes before any 403 or 404, as the 400 for a malformed `night=` does.

**Passwords**
- A new password may be the same as the old one. That ends every earlier token, but the password still logs in.
- `POST /password` gives its 400 before any 403, and a missing password gets that 400 too. After ten wrong old passwords, an account gets one try every 30 seconds, and 429 in between.

**Health**
- An answer from `/healthz` is reused for a quarter of a second. So that rule 13 holds, its 503 may begin that much early, and it may also end that much late.
