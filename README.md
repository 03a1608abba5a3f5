# Eight Trials a Night

This is an HTTP service for a process improvement game. Teams plan a few grinding trials each night, and learn which causes their plan can't tell apart.

Each contest invents a bearing grinder with seven settings. Some of them interact, and the machine drifts as it warms. Teams try to make the raceways as smooth as they can. At the month's end, each team's chosen settings grind 2,000 rings, and the team with the fewest rejects wins.

## Run the server

    stet build
    tmp/main

It listens on `HOST` and `PORT` (127.0.0.1:8080), and saves its data in the folder `DATA` (data/).

## Play a contest

Leave a new server running, and enter this page's examples in order, in one other shell. They need curl 7.82 or later. One account hosts a contest of five nights, and plays in it too.

**1. Sign up, start a contest and enter it.**

```sh
api=127.0.0.1:8080
field() { sed -n "s/.*\"$1\":\"\([^\"]*\)\".*/\1/p"; }
token=$(curl -s $api/join --json '{"name":"red","password":"a long password"}' | field token)
call() { curl -s -H "Authorization: Bearer $token" "$@"; echo; }

contest=$api/contests/$(call $api/contests --json '{"name":"Practice","nights":5}' | field id)
call $contest/teams --json '{"name":"Red"}'
```

**2. Plan the first night, and run it.** A plan lists up to eight *setups*, in the order that they're to run. A setup is seven signs, `+` for high and `-` for low, in this order: `wheel_speed`, `work_speed`, `feed_rate`, `depth_of_cut`, `coolant_flow`, `dress_lead`, `spark_out`. Here `play` sends a night's plan as the team, and then runs that night as the host.

```sh
play() {
  call -X PUT $contest/nights/$1/plan --json "{\"trials\":$2}"
  call -X POST $contest/nights/$1/run
}
play 1 '["---+++-","+----++","-+--+-+","++-+---","--++--+","+-+-+--","-++--+-","+++++++"]'
```

**3. Read the report.** It estimates each *effect*, which is a setting or a pair of settings. It also warns that this plan leaves each setting inseparable from three pairs.

```sh
call $contest/report
```

**4. Untangle them with more nights.** The second night reverses every sign of the first, which frees the settings from the pairs. The other three tell the pairs apart.

```sh
play 2 '["+++---+","-++++--","+-++-+-","--+-+++","++--++-","-+-+-++","+--++-+","-------"]'
play 3 '["+-+-++-","--+-+--","-+-----","+------","+--+--+","+-+--++","+--++--","+--++++"]'
play 4 '["---+-+-","-+--+++","++++-+-","-++-+-+","--++++-","+++-+--","+-+++-+","---++-+"]'
play 5 '["--++-++","------+","+---+-+","++---++","--++---","++-++-+","----++-","-+-+++-"]'
```

**5. Fit the effects together, and choose the setup that the fit suggests.** With these 40 trials, it has a suggestion and no warnings.

```sh
call $contest/fit
setup=$(call $contest/fit | field suggested_setup)
call -X PUT $contest/choice --json "{\"setup\":\"$setup\"}"
```

**6. Run the production day, and read the results.** They show the team's rejects, the best setup and how the grinder really worked.

```sh
call -X POST $contest/production-day
call $contest/results
```

## Routes

| Route | Who | What it does |
|-|-|-|
| `POST /join`, `POST /login` | anyone | Takes `name` and `password`, and returns a bearer `token`, which `POST /logout` ends |
| `POST /password` | any account | Takes `old_password` and `new_password`, and returns a new `token`. All of the account's earlier tokens end |
| `POST /contests` | any account | Takes `name`, and optionally `nights` (1 to 31, or else 30) and `first_shift`. Give the `id` that it returns to the teams |
| `GET /contests` | any account | Lists those that you host or have entered |

The rest are under `/contests/ID`:

| Route | Who | What it does |
|-|-|-|
| `GET` | host, teams | Shows the settings, the teams and the next night |
| `POST /teams` | any account | Enters you as a team, under `name` |
| `PUT`, `GET /nights/N/plan` | a team | Its 1 to 8 `trials`, in order. It can replace them until that night runs |
| `GET /nights/N/report` | a team | That night's report. `effect=` trims it |
| `GET /report` | a team | One report on all its nights, or on some, as in `?night=1&night=2`. `effect=` trims it too |
| `GET /fit` | a team | Fits the effects together, and predicts every setup. It takes `night=` as the report does, and `term=` |
| `PUT`, `GET /choice` | a team | Its `setup` for the production day |
| `POST /nights/N/run` | host | Runs the next night for every team |
| `POST /production-day` | host | Ends the contest, after its last night |
| `GET /results` | host, teams | The standings, the best setup and the grinder's true effects |

## Read a report

`measurements` has each trial's `slot` in its night, its `setup` and its `roughness_nm`. Lower is better. A measurement scatters by about 8 nm, so after eight balanced trials an effect under 12 nm may be noise.

`analysis.estimates` has the seven settings and their 21 pairs, unless you pick fewer. A pair counts as high when its two settings agree.
- `change_nm` is the mean roughness at high minus the mean at low, or null if only one was tried.
- `high_ran_later_by` is the same difference for the slots. The estimate takes in that many trials' worth of warm-up.
- `partly_tangled_with` lists the effects of which a third or more leaks into this estimate, apart from the inseparable ones.

`analysis.warnings` each have a `kind`, the `effects` concerned, and a `message`:

| Kind | Meaning |
|-|-|
| `inseparable` | These effects' highs and lows were identical or opposite in every trial |
| `never_varied` | These weren't tried both ways |
| `partly_tangled` | The highs and lows of these partly follow those of other effects, which leak into them. That can happen in a balanced plan too |
| `warm_up` | The highs of these ran a slot or more before or after their lows, going by the `high_ran_later_by` that's shown. That's rounded to a tenth, so a gap of 0.95 counts |

## Trim a report

To see just some effects, name each with `effect=`, spelled as the report spells it:

```sh
call "$contest/nights/1/report?effect=feed_rate&effect=wheel_speed*feed_rate"
call "$contest/report?night=1&effect=spark_out"
```

You get one estimate for each, in the usual order and just as in the full report, with the same `nights` and `measurements`. Picking a pair doesn't pick its settings, or the other way round. Any other name, even `warm_up`, gets 400 with the code `unknown_effect`.

The warnings name only the picked effects, and one with none left is dropped. **The exception is `inseparable`:** those warnings all stay whole, whatever you pick, since leaving an effect out doesn't untangle it.

## Read a fit

A report estimates each effect alone, so once nights are pooled unevenly, effects leak into one another. A fit estimates them together, by least squares. Roughness is a baseline, plus half of each picked effect where it's high, minus half where it's low, plus `warm_up` times the trial's slot.

There are 29 *terms*: the 28 effects, spelled as in the report, and `warm_up`. Name some with `term=`, or none to get them all. A figure is null unless your trials *settle* it, which means that all the sets of values that fit best agree on it.

1. **Get enough trials.** At least `trials_short` more are needed to settle every term, so all 29 take four nights or more. Until then, pick fewer.
2. **Keep the terms that matter:** `warm_up`, and those whose `change_nm` is more than about twice its `standard_error_nm`.
3. **Check the scatter.** A `scatter_nm` well above 8 nm suggests a missing term. With few `spare_trials` it's only a rough guide.
4. **Read the `warnings` before you choose.** Each is a reason why the suggestion may be a bad one, even when `trials_short` is 0. Having none is no guarantee.
5. **Choose.** `suggested_setup` never becomes your choice by itself, so send it before the production day. Once `trials_short` is 0, it isn't null.

This fits just three terms:

```sh
call "$contest/fit?term=feed_rate&term=wheel_speed*feed_rate&term=warm_up"
```

| Field | Meaning |
|-|-|
| `nights`, `trials` | The nights, as in the report, and their number of measurements |
| `terms` | Each picked `term`, with its `change_nm` from low to high (for `warm_up`, from one slot to the next), its `standard_error_nm`, and the effects that it's `inseparable_from`, picked or not. Leaving one of those out doesn't untangle it. Three or more terms can be tangled although no two are inseparable |
| `trials_short` | The picked terms, plus one for the baseline, minus the *rank*, which is how many independent things the trials determine |
| `spare_trials` | `trials` minus the rank. With none, the scatter and every standard error are null |
| `scatter_nm` | How far a measurement typically lies from the fit |
| `predictions` | All 128 setups, each with its `setup`, its `roughness_nm` (at slot 8, the warm machine, if `warm_up` is among the terms), the `standard_error_nm` of that mean, and its `times_tried`. The smoothest comes first and nulls last. Ties go by the first sign that differs, `+` first |
| `suggested_setup` | The first prediction's setup, or null if any prediction is null |
| `warnings` | These are shaped like a report's, and come in the order below. The last two have empty `effects` |

| Kind | When a fit has it |
|-|-|
| `inseparable` | It has every one that the report on the same nights has, whole, whatever terms are picked. Repeating a plan doesn't untangle them, but other setups can |
| `few_spare_trials` | `spare_trials` is under 8. The suggestion may be far off, so run more trials |
| `no_warm_up` | `warm_up` isn't among the terms, so the predictions aren't for the warm machine |

## Read the results

On the production day the machine warms by one trial's worth every 25 rings, until it's as warm as in a night's eighth trial. A ring scatters by about 40 nm, and is a reject if it's rougher than `limit_nm`. That's 80 nm above what `best_setup` gives on the warm machine.

Every team grinds the same rings. The `standings` show each team's choice and its rejects, and teams that tie share a place. A team that chose nothing is listed in `unscored_teams`.

## Share an account

A team is one account, whose password its people share. A login lasts 30 days, so a long contest can outlast it. An account can have 1,000 logins at once, and beyond that, the least recently used of its 32 oldest ends.

Someone who leaves keeps full access until you change the password, and could change it themselves. So do that soon:

```sh
token=$(call $api/password --json '{"old_password":"a long password",
  "new_password":"another long password"}' | field token)
```

Everyone else then logs in with the new one. A wrong old password gets 403, and a new one that joining would refuse (too short, too common, or the account's name) gets 400. Both have the code `bad_password`, and change nothing. **A forgotten password can't be recovered.**

## Host a contest

A *shift* is a night or the production day. The host runs each one, unless the contest has a `first_shift`, such as `"2030-03-01T22:00:00Z"`. Then only the clock does, with a night every 24 hours, and the production day 24 hours after the last.

- **Downtime costs teams their nights.** The clock doesn't pause. Every shift that was missed runs as soon as the server is back, one after another, and that may include the production day. Ask teams to save plans ahead, and a choice early.
- **Back up by copying the data folder while the server is stopped.** To restore it, stop the server and put the copy in the folder's place. If the folder's files are cut short after a crash, the server may still start, with nights missing.
- **Watch `GET /healthz`,** which anyone may call. It gives 503 while any contest's night or production day by the clock is more than 60 seconds late, as when there's no room to save it, and 200 again once none is. It names no contest. It doesn't try to save, so it misses a full disk until a shift is late, and a contest that its host runs never counts.
- **Entry is open.** Anyone who can reach the server may sign up, and anyone with a contest's id may enter it, even under a second account. Blank names are refused, and so is a rival's with other case, spacing or invisible characters, but some look-alikes get in, such as `Ｒｅｄ` beside `Red`. You can't remove an entry, and a contest is full at 100. So give the id only to your teams, check the list of teams, and keep the server where only your players can reach it.

## What's proved, and what's only tested

As a player, you can rely on these things, which `stet prove` proves of the code:
- Your trials run on their night, in your order, and on the same grinder as everyone else's.
- Your reports and fits come from your own measurements alone, and their estimates and predictions are right to the nearest tenth. For a fit, that's checked on every call.
- You're told that two effects are inseparable exactly when their highs and lows were identical or opposite across your trials.
- Nothing that a rival or the host can look up depends on your plans or measurements. Your choice and the grinder stay hidden until the results.
- The score that's saved for you comes from your own choice, and a smoother setup never scores worse.

The rest of this page gives the details, and says where the proofs stop. The tests that it mentions are run by `stet test --scripts`.

### Limits of all the proofs
The proofs trust the library's store and sign-in, and cover only the calls that don't panic. The sizes of inputs and the quotas are checked as the server runs. These things are only tested:
- A route reads the right caller, nights, effects and terms from your request. It accepts a valid write, and saves the plan or the choice that you sent.
- A route sends just what it looked up, and writes it correctly as JSON. Reports and fits are proved to match what's saved, but **it's only tested that you're shown the results, your plan, your choice and the contest as they were saved.**
- The lists of 28 effects and 29 terms are right, and teams and contests can have just the names that NOTES.md allows.
- A new password shuts out the old one and every earlier token, and a login lasts as long as this page says.
- Only a contest's host and its teams can see it and its results.
- The server survives crashes, and requests that race one another.

### Reports
You can get a report on any nights that have run. It has all of your measurements for those nights, in order and each once, and no others. It has one estimate for each effect that you picked, in the usual order, or for every effect if you picked none. Picking changes no estimate that you're shown, and doesn't change the nights or the measurements.

Two effects are called inseparable exactly when their highs and lows are identical or opposite across your trials, whether or not you picked them. The warning's equation, with its minus signs, holds in every trial. `change_nm`, `high_ran_later_by` and `partly_tangled_with` are as "Read a report" describes them, with figures to the nearest tenth. The other three warnings name just the picked effects whose estimates call for them.

The order of the warnings and their words are only tested, including how an equation is written. So is the dropping of a warning that names no effect.

### Fits
You can get a fit on any nights that have run, and it's made from all of your measurements for those nights, and no others. A picked term or a setup has a figure exactly when your trials settle it, and that figure is the least-squares one, to the nearest tenth. This rests on a check of the solver's answers on every call, which gives 500 in place of a wrong figure.

Each of the 128 setups is listed once, with the right `times_tried`. The suggestion is null exactly when some prediction is. Otherwise it's the first prediction's setup, and none is shown as smoother. A term's `inseparable_from` has just the other effects whose highs and lows are identical or opposite to its own.

A fit's warnings begin with the report's `inseparable` ones, whole. Then comes `few_spare_trials`, just when the `spare_trials` that's shown is under 8, and then `no_warm_up`, just when that term isn't fitted.

It's only tested that the solver's check always passes, and that a fit of 31 full nights takes under a second. The standard errors, `scatter_nm`, `trials_short`, `spare_trials` and `nights` are only tested too. So are the words of the last two warnings, and the order of ties and of the predictions after the first.

### Plans and shifts
These hold of all that's saved, whether by a route or by the clock. A contest keeps its host, its number of nights and its grinder. A team enters itself before the end, and is never removed or renamed. Only you can change your plan or your choice, and only until it has run. Measurements and results never change.

Nights pass one by one. Each runs every plan that's saved for it, and no trials run at any other time. Your trials are just your saved plan, in its order, and at most eight a night. Each measurement is within 24 nm of what the contest's grinder gives at that slot.

Only its host runs a contest that has no clock. With a clock, no shift runs before it's due, each is due 24 hours after the one before, and nobody moves or stops the clock.

It's only tested that the clock starts at `first_shift`, and that a shift does run once it's due. How a grinder is invented, and the usual size of the noise, are only tested too.

### Results
A contest's results are saved just when it ends, and they reveal its grinder. They list each team once, with its own saved choice, or as unscored. That rests on teams having different names, which the store checks as the server runs.

Every score is its setup's rejects on one and the same day of 2,000 rings on that grinder, and your place follows from how many teams had fewer. A setup that's smoother on average never has more rejects, or a worse place. No setup is smoother than `best_setup`. The day's warm-up and its limit are as "Read the results" describes them.

What counts as a reject, and the usual scatter of the rings, are only tested.

### Secrets
What a GET looks up for you depends on the grinder only through your own measurements, and on no other team's plans, measurements or choice. The same goes for being refused. The exception is the results, which show the grinder and the choices once the contest is over.

Apart from the store's own code in src/state.stet and src/rules.stet, only the night shift and the production day can read a grinder, or open your plans, measurements or choice for anyone but you. Neither shift returns anything to its caller. The night shift changes only measurements and the count of nights, and the production day changes only its contest and that contest's results.

It's only tested that these proofs, in src/secrecy.stet, cover every GET of saved data, and that the replies to POST and PUT give nothing away. Nothing checks whether the time that a reply takes gives anything away.

### Health
The check behind `/healthz` passes exactly when no contest's next shift is more than 60 seconds late. It's only tested that the route runs that check on the saved data at the right time, and answers 200 or 503 to match.
