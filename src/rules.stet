// The rules that every change to the stored data follows, table by table. Each is under the table
// whose changed rows it tests, though it may look at others.
//
// A rule takes two steps. `tx.keeps_rule` refuses a change that breaks it as the server runs, and
// the `proved require` after it has `stet prove` show that no route or job makes such a change.
// A quota has just `tx.guard_rule`, since callers can reach it. They get 409 with its message.
part of state

const max_contests_per_host = 1_000
const max_entries_per_account = 1_000
const max_teams_per_contest = 100

fn team_rules(before: State, after: State, edit tx: Tx) {
  own_entry = tx.keeps_rule(
    "a team enters itself before the end, and stays",
    after.teams.all_changes(before.teams, ((id, team_id), earlier, _) => {
      earlier is none and team_id == tx.user_id and after.contests.get(id)?.is_over == false
    }),
  )
  proved require own_entry

  tx.guard_rule(
    "an account's entries are limited",
    after.teams.count_by(it => it.account, tx.user_id) <= max_entries_per_account,
    message: "You've entered too many contests.",
  )
  tx.guard_rule(
    "a contest's teams are limited",
    after.teams.all_changes(
      before.teams,
      ((id, _), _, _) => after.teams.count_under(id) <= max_teams_per_contest,
    ),
    message: "This contest is full.",
  )
}

fn plan_rules(before: State, after: State, edit tx: Tx) {
  own_plans = tx.keeps_rule(
    "only a team changes its plans",
    after.plans.all_changes(before.plans, ((id, team_id, _), _, plan) => {
      team_id == tx.user_id
        and after.teams.has((id, team_id))
        and (plan?.owner else team_id) == team_id
    }),
  )
  proved require own_plans

  plan_is_fixed = tx.keeps_rule(
    "a plan is fixed once its night has run",
    after.plans.all_changes(before.plans, ((id, _, night), _, _) => {
      before.contests.get(id) is some(contest)
        and night > contest.nights_run
        and night > after.nights_run(id)
    }),
  )
  proved require plan_is_fixed
}

fn run_rules(before: State, after: State, edit tx: Tx) {
  run_is_final =
    tx.keeps_rule("measurements never change", after.runs.all_old_rows(before.runs, _ => false))
  proved require run_is_final

  as_planned = tx.keeps_rule(
    "a team's trials are just its plan, in order",
    after.runs.all_changes(before.runs, (key, _, run) => {
      reader = private_rows.read_as(key.1)
      run?.read(reader) is some(trials)
        and before.plans.get(key)?.read(reader) is some(plan)
        and follows_plan(trials, plan)
    }),
  )
  proved require as_planned

  same_grinder = tx.keeps_rule(
    "every team's trials run on the contest's grinder",
    after.runs.all_changes(before.runs, ((id, team_id, _), _, run) => {
      run?.read(private_rows.read_as(team_id)) is some(trials)
        and after.grinders.get(id) is some(machine)
        and machine.explains(trials)
    }),
  )
  proved require same_grinder

  on_its_night = tx.keeps_rule(
    "trials run only on the night that passes",
    after.runs.all_changes(before.runs, ((id, _, night), _, _) => {
      night == before.nights_run(id) + 1 and night == after.nights_run(id)
    }),
  )
  proved require on_its_night
}

fn choice_rules(before: State, after: State, edit tx: Tx) {
  own_choice = tx.keeps_rule(
    "only a team changes its choice, until the end",
    after.choices.all_changes(before.choices, ((id, team_id), _, choice) => {
      team_id == tx.user_id
        and after.teams.has((id, team_id))
        and (choice?.owner else team_id) == team_id
        and before.contests.get(id)?.is_over == false
    }),
  )
  proved require own_choice
}

fn contest_rules(before: State, after: State, edit tx: Tx) {
  same_host_and_nights = tx.keeps_rule(
    "a contest keeps the host and the nights it began with",
    after.contests.all_changes(before.contests, (id, earlier, later) => {
      contest = later else return false
      original = earlier else return contest.host_id == tx.user_id and after.grinders.has(id)
      contest.host_id == original.host_id and contest.nights == original.nights
    }),
  )
  proved require same_host_and_nights

  runs_every_plan = tx.keeps_rule(
    "nights pass one by one, and each runs every plan",
    after.contests.all_changes(before.contests, (id, _, _) => {
      night = after.nights_run(id)
      night <= before.nights_run(id)
        or (night == before.nights_run(id) + 1 and after.has_run_every_plan(id, night))
    }),
  )
  proved require runs_every_plan

  stays_run = tx.keeps_rule(
    "a shift that has run stays run",
    after.contests.all_changes(before.contests, (_, earlier, later) => {
      later is some(contest)
        and contest.nights_run >= (earlier?.nights_run else 0)
        and earlier?.is_over != true
    }),
  )
  proved require stays_run

  by_host_or_clock = tx.keeps_rule(
    "only its host or its clock runs a contest",
    after.contests.all_changes(before.contests, (_, earlier, later) => {
      contest = later else return false
      original = earlier else return contest.nights_run == 0
      may_move_on(original, contest, tx.user_id, tx.now)
    }),
  )
  proved require by_host_or_clock

  ends_with_results = tx.keeps_rule(
    "a contest ends with its results",
    after.contests.all_changes(before.contests, (id, _, later) => {
      later?.is_over != true or after.results.has(id)
    }),
  )
  proved require ends_with_results

  tx.guard_rule(
    "a host's contests are limited",
    after.contests.count_by(it => it.host, tx.user_id) <= max_contests_per_host,
    message: "You host too many contests.",
  )
}

// A contest with no clock is its host's to run. One that has a clock changes only by running a
// shift that's due, and its next comes a day after that one.
fn may_move_on(earlier: Contest, later: Contest, user_id: Str, now: Moment) -> Bool {
  due = earlier.next_shift else return user_id == earlier.host_id and later.next_shift is none
  due <= now
    and if earlier.nights_run < earlier.nights {
      later.nights_run == earlier.nights_run + 1 and later.next_shift == due + 24h
    } else {
      later.is_over
    }
}

fn State.nights_run(self, id: Str) -> Int { @contests.get(id)?.nights_run else 0 }

fn State.has_run_every_plan(self, id: Str, night: Int) -> Bool {
  @teams.keys_in(:under(id)).all(((_, team_id)) => {
    @runs.has((id, team_id, night)) or not @plans.has((id, team_id, night))
  })
}

fn grinder_rules(before: State, after: State, edit tx: Tx) {
  grinder_is_final = tx.keeps_rule(
    "a grinder never changes",
    after.grinders.all_old_rows(before.grinders, _ => false),
  )
  proved require grinder_is_final
}

fn result_rules(before: State, after: State, edit tx: Tx) {
  results_are_final =
    tx.keeps_rule("results never change", after.results.all_old_rows(before.results, _ => false))
  proved require results_are_final

  wait_for_the_end = tx.keeps_rule(
    "results wait until the contest is over",
    after.results.all_changes(before.results, (id, _, _) => {
      after.contests.get(id)?.is_over == true
    }),
  )
  proved require wait_for_the_end

  as_chosen = tx.keeps_rule(
    "each team is scored on its own choice",
    after.results.all_changes(before.results, (id, _, saved) => {
      saved is some(scores) and after.lists_every_team(id, scores)
    }),
  )
  proved require as_chosen

  as_ground = tx.keeps_rule(
    "results come from the contest's grinder",
    after.results.all_changes(before.results, (id, _, saved) => {
      saved is some(scores)
        and after.grinders.get(id) is some(machine)
        and scores.agree_with(machine)
    }),
  )
  proved require as_ground

  // The day's rings aren't saved, so this is proved, but can't be checked as the server runs.
  if not tx.skips_proof {
    proved require every id: Text {
      if before.results.row(id) is none and after.results.row(id) is some(scores) {
        after.grinders.row(id) is some(machine) and scores.count_a_day_on(machine)
      }
    }
  }
}

// The results have one line for each team, with the setup that it chose, or as unscored if it
// chose none. No two teams of a contest have the same name.
fn State.lists_every_team(self, id: Str, results: Results) -> Bool {
  team_keys = @teams.keys_in(:under(id))
  results.standings.size + results.unscored_teams.size == team_keys.size and team_keys.all(key => {
    choice = @choices.get(key)?.read(private_rows.read_as(key.1))
    @teams.get(key) is some(team) and results.lists(team.name, choice)
  })
}
