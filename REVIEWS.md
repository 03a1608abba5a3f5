# Reviews

## 2027-01-09, at 900a6a2

### Bug
**A team can still enter under a blank name, or under a rival's name with an invisible character added.** This is minor: no score is wrong, and no secret gets out.

- **Input.** In a contest that has a team called `Red`, other accounts send these to `POST /contests/ID/teams`. U+2800 is the blank Braille cell, which is what people often paste to get an empty name. U+FFF9 is a format character.

  | Body | Right answer | The program's |
  |-|-|-|
  | `{"name":"\u2800"}` | 400 | 201 |
  | `{"name":"\ufff9"}` | 400 | 201 |
  | `{"name":"Red\u2800"}` | 409, `name_taken` | 201 |
  | `{"name":"Red\ufff9"}` | 409, `name_taken` | 201 |

- **Why.** NOTES.md says that at least one of a name's characters has to be visible, and that teams need different names, ignoring invisible characters. With U+200B in their place, the program does give 400 and 409. The notes allow a look-alike from another alphabet's letters, but these aren't letters.
- **What followed.** After the production day, the standings had two lines that read `Red`, with 1,758 and 1,898 rejects, and an unscored team with a blank name. `POST /contests` also takes `{"name":"\u2800"}`.

### For the owner to decide
1. **A fit can suggest a very bad setup, with no warning.** README.md says to choose once `trials_short` is 0. With just enough trials there are no standard errors, and a plan that's nearly tangled gives wild figures, as NOTES.md allows. Of 150 contests with 30 random setups, 128 got a suggestion from all 29 terms. In 15 of those it was predicted to have a negative roughness, and in 33 it made over 1,000 rejects, where the best makes about 40. With 32 setups, 12 of 141 made over 1,000. A plan that was searched for predicted -46,068.5 nm. Should the fit, or README.md, warn of that?
2. **A trimmed report isn't trimmed of `inseparable` warnings.** This is the open question in NOTES.md. With README.md's plan, `?effect=wheel_speed` gives seven of them, which name all 28 effects, and six don't mention wheel_speed. The ticket asked for warnings that name only picked effects. No figure is wrong.
3. **A name can be made to display backward.** `{"name":"\u202edeR"}` gets 201 beside `Red`, and is sent back with its right-to-left override. A screen that obeys that shows `Red`, and may reverse the rest of the line. README.md warns of look-alikes, but NOTES.md allows only those from another alphabet.

### Tried on the built server, with no fault found
- **Answers.** One contest of 100 teams and 31 nights, with random, repeated, tangled, short and missing plans. 500 reports and 500 fits, on random nights, effects and terms, matched a separate model in exact fractions. That covered figures, standard errors, warnings and their order. The measurements, limit and places agreed with the revealed grinder. The ticket's cases held, apart from the figures that depend on its made-up measurements.
- **Input.** The edges of nights, plans, setups, names and `first_shift`, and empty, repeated, escaped and very long queries.
- **Callers.** Strangers, a host who hasn't entered, a rival, an ended login, and repeated idempotency keys.
- **Races.** 104 teams for 100 places, 16 for one name, four runs of each night, and plans that raced a shift or a kill.
- **Restarts and files.** No acknowledged plan was lost in 16 kills. A second server on the same folder is refused, and so is a journal that's cut in half after a clean stop. A linked folder works.
- **The clock.** A shift ran on time, one that was missed ran after a restart, and 1,000 that were due together all ran. Downtime of days was only tried through the project's own tests.
- **Speed.** A full month's fit took at most 25 ms alone, and 0.9 s with 100 teams asking at once.
- **README.md's commands** work. The last gets 400 if it's run on the one-night example, whose `suggested_setup` is null.

## 2027-01-09, a second review, at cf15a15

**No new bug.** This looked where the review above didn't. The code hasn't changed since then, so its bug and its three questions are still open.

### For the owner to decide
1. **A team can't change or recover its password.** Its people share one, and no route changes it or ends anyone else's login. So someone who moves to a rival team can still read the old team's trials and change its choice, and a host who forgets theirs can't finish a contest that has no clock. Neither README.md nor NOTES.md says so.
2. **A login doesn't always last the 30 days that NOTES.md gives.** An account keeps 20, which is the server library's default. After a join and 20 more logins, the first token got 401, though it was seconds old. One that was used between logins survived. So a script that logs in on each run signs out its teammates, who have to log in again. Raise the limit, or note it?
3. **A journal that's cut short after a crash is accepted.** I ran 31 nights, killed the server and cut the journal in half. It started with `next_night` 11, so 21 nights were gone, and the log said only that 71 incomplete bytes were removed. The same cut after a clean stop is refused. The damage came from outside, and this is the store's way of recovering, but README.md tells a host nothing about backups.
4. **`/healthz` says `ok` while nothing can be saved.** With the journal unable to grow, a plan got 507 and a due shift waited, but `/healthz` gave 200. A host who watches it wouldn't learn that the clock had stalled.
5. **Two fits look surer than they are.** Both give the right least-squares figures.
   - README.md's plan, repeated for six nights and fitted on the seven settings, has `trials_short` 0, 40 spare trials and a scatter of 6.6 to 10.7 nm, so it passes README.md's checks. Yet 26 of 100 suggestions made over 1,000 rejects. Only `inseparable_from` warns, and the four steps don't say to read it.
   - With `warm_up` left out of `term=`, predictions aren't for "the warm machine". The first was typically 26 nm too smooth, with a standard error of 8.
6. **More edges of names.** `Işık` and `IŞIK` both get in, though they differ only in Turkish case, and so do `Red` and the full-width `Ｒｅｄ`. A name with Scotland's flag gets 409 beside the same name with England's, since the flags differ only in characters that count as invisible.

### Tried on the built server, with no fault found
- **Downtime of days.** A scratch build saved 107 contests that were half a day to 400 days overdue, with up to 100 teams and 31 nights. The committed build caught up, through eight kills. Each plan ran once and in order, the results had the saved choices, and the next shift kept its time.
- **An upgrade.** Data from the first version (1ff80d2) kept its plans, measurements, estimates, choices, results and logins. Its clock went on, and a contest with names that are now refused played to its end.
- **Scores and noise.** Over 1,000 contests, 6,000 scores agreed with a separate model of the production day, to within chance. All 1,000 grinders differed, and the noise was 8.5 nm, with no pattern between teams or slots.
- **README.md's four steps,** after six nights of different random setups, made at most 63 rejects in 100 contests.
- **Accounts.** Odd names and passwords, a sign-up that asks for a role, wrong guesses, 16 racing for one name, 100 joining and logging in at once, and two teams with one idempotency key. The log had no token, password or contest id that I searched for.
- **Input.** Misspelled, repeated and wrongly typed fields, bad UTF-8, time zones, leap seconds and far dates, odd query syntax, and HEAD or GET on a route that writes.
- **Limits.** The 1,001st contest or entry is refused. One account's 100,000 idempotency keys didn't fill a 64 MB server, or stop its clock.
- **Files.** A shift that was due while the journal couldn't grow ran whole once it could. Writes get 503 once the data is replaced, moved or deleted in use. A flipped bit is refused at the next start. Files that were overwritten in place gave 503 in one try, and in the other took writes and were then refused at the next start.
- **Timing.** A host's run of a night took 0.9 ms with 100 plans, and 0.3 to 0.4 ms with one or none. That shows roughly how many teams had planned. I didn't time other replies.
