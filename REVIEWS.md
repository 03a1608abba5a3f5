# Reviews

## 2027-01-09, at 900a6a2

### Bug
**A team can still enter under a blank name, or under a rival's name with an invisible character added.** This is minor: no score is wrong, and no secret gets out.

- **Input.** In a contest that has a team called `Red`, other accounts send these to `POST /contests/ID/teams`. U+2800 is the blank Braille cell, which is what people often paste to get an empty name. U+FFF9 is a format character.

  | Body | Right answer | The program's |
  |-|-|-|
  | `{"name":"\u2800"}` | 400 | 201 |
  | `{"name":"\ufff9"}` | 400 | 201 |
  | `{"name":"Red\u2800"}` | 409, `name_taken` | 201 |
  | `{"name":"Red\ufff9"}` | 409, `name_taken` | 201 |

- **Why.** NOTES.md says that at least one of a name's characters has to be visible, and that teams need different names, ignoring invisible characters. With U+200B in their place, the program does give 400 and 409. The notes allow a look-alike from another alphabet's letters, but these aren't letters.
- **What followed.** After the production day, the standings had two lines that read `Red`, with 1,758 and 1,898 rejects, and an unscored team with a blank name. `POST /contests` also takes `{"name":"\u2800"}`.

### For the owner to decide
1. **A fit can suggest a very bad setup, with no warning.** README.md says to choose once `trials_short` is 0. With just enough trials there are no standard errors, and a plan that's nearly tangled gives wild figures, as NOTES.md allows. Of 150 contests with 30 random setups, 128 got a suggestion from all 29 terms. In 15 of those it was predicted to have a negative roughness, and in 33 it made over 1,000 rejects, where the best makes about 40. With 32 setups, 12 of 141 made over 1,000. A plan that was searched for predicted -46,068.5 nm. Should the fit, or README.md, warn of that?
2. **A trimmed report isn't trimmed of `inseparable` warnings.** This is the open question in NOTES.md. With README.md's plan, `?effect=wheel_speed` gives seven of them, which name all 28 effects, and six don't mention wheel_speed. The ticket asked for warnings that name only picked effects. No figure is wrong.
3. **A name can be made to display backward.** `{"name":"\u202edeR"}` gets 201 beside `Red`, and is sent back with its right-to-left override. A screen that obeys that shows `Red`, and may reverse the rest of the line. README.md warns of look-alikes, but NOTES.md allows only those from another alphabet.

### Tried on the built server, with no fault found
- **Answers.** One contest of 100 teams and 31 nights, with random, repeated, tangled, short and missing plans. 500 reports and 500 fits, on random nights, effects and terms, matched a separate model in exact fractions. That covered figures, standard errors, warnings and their order. The measurements, limit and places agreed with the revealed grinder. The ticket's cases held, apart from the figures that depend on its made-up measurements.
- **Input.** The edges of nights, plans, setups, names and `first_shift`, and empty, repeated, escaped and very long queries.
- **Callers.** Strangers, a host who hasn't entered, a rival, an ended login, and repeated idempotency keys.
- **Races.** 104 teams for 100 places, 16 for one name, four runs of each night, and plans that raced a shift or a kill.
- **Restarts and files.** No acknowledged plan was lost in 16 kills. A second server on the same folder is refused, and so is a journal that's cut in half after a clean stop. A linked folder works.
- **The clock.** A shift ran on time, one that was missed ran after a restart, and 1,000 that were due together all ran. Downtime of days was only tried through the project's own tests.
- **Speed.** A full month's fit took at most 25 ms alone, and 0.9 s with 100 teams asking at once.
- **README.md's commands** work. The last gets 400 if it's run on the one-night example, whose `suggested_setup` is null.
