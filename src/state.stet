// The stored data, and the rules that every change to it follows.
import unicode
import server/private_rows { Private }
import server/saved_state { Tx }
import server/store
import ./contest { Contest, Team }
import ./grinder { Grinder }
import ./production { Results }
import ./trials { Measurement, Plan, Setup, follows_plan }

const max_contests_per_host = 1_000
const max_entries_per_account = 1_000
const max_teams_per_contest = 100

pub data ContestIndexes { host: store.Index<Text>, shifts: store.Due }

pub ContestIndexes is store.Indexes<Text, Contest> {
  fn add_keys(edit self, _id: Text, contest: Contest) {
    @host.add(contest.host_id)
    @shifts.add(contest.next_shift)
  }
}

pub data TeamIndexes { account: store.Index<Text>, name: store.Index<(Text, Text)> }

pub TeamIndexes is store.Indexes<(Text, Text), Team> {
  fn add_keys(edit self, key: (Text, Text), team: Team) {
    (contest_id, account_id) = key
    @account.add(account_id)

    // This keeps two teams from sharing a name whichever route saves them, and the results rely on
    // that. New names face a stricter test, `contests.is_name_taken`. The index can't use that one,
    // since the server wouldn't start on names that were saved before there was such a test.
    @name.add_unique((contest_id, unicode.name_key(team.name)))
  }
}

// Every key begins with a contest's id. A team's rows have its account's id next, and then
// any night's number.
pub type State {
  pub contests: store.Table<Text, Contest, store.InMemory, ContestIndexes> = store.Table(),
  pub teams: store.Table<(Text, Text), Team, store.InMemory, TeamIndexes> = store.Table(),
  pub plans: store.Table<(Text, Text, Int), Private<Plan>> = store.Table(),
  pub runs: store.Table<(Text, Text, Int), Private<List<Measurement>>> = store.Table(),
  grinders: store.Table<Text, Grinder> = store.Table(),
  pub choices: store.Table<(Text, Text), Private<Setup>> = store.Table(),
  pub results: store.Table<Text, Results> = store.Table(),
}

pub State is store.Tables

pub const database = saved_state.Database<State>.new()

pub fn State.add_grinder(edit self, id: Str, take grinder: Grinder) {
  @grinders.insert(id, grinder)
}

// The grinder is the answer to the game, so package.stet lets only the shifts call this.
pub fn State.grinder(self, id: Str) -> Grinder {
  @grinders.get(id) else panic("every contest has a grinder")
}

pub State is saved_state.Stored {
  keeps_members = true

  fn rules(before: State, after: State, edit tx: Tx) {
    // A new table won't compile until it's listed here.
    State { contests, teams, plans, runs, grinders, choices, results } = after

    same_terms = contests.all_changes(before.contests, (id, earlier, later) => {
      contest = later else return false
      original = earlier else return contest.host_id == tx.user_id and grinders.has(id)
      contest.host_id == original.host_id and contest.nights == original.nights
    })

    kept_same_terms =
      tx.keeps_rule("a contest keeps the host and the nights it began with", same_terms)
    proved require kept_same_terms

    own_entry = teams.all_changes(before.teams, ((id, team_id), earlier, _) => {
      earlier is none and team_id == tx.user_id and contests.get(id)?.is_over == false
    })

    kept_own_entry = tx.keeps_rule("a team enters itself before the end, and stays", own_entry)
    proved require kept_own_entry

    own_plans = plans.all_changes(before.plans, ((id, team_id, _), _, plan) => {
      team_id == tx.user_id and teams.has((id, team_id)) and (plan?.owner else team_id) == team_id
    })

    kept_own_plans = tx.keeps_rule("only a team changes its plans", own_plans)
    proved require kept_own_plans

    in_time = plans.all_changes(before.plans, ((id, _, night), _, _) => {
      before.contests.get(id) is some(contest)
        and night > contest.nights_run
        and night > after.nights_run(id)
    })

    kept_in_time = tx.keeps_rule("a plan is fixed once its night has run", in_time)
    proved require kept_in_time

    is_final = runs.all_old_rows(before.runs, _ => false)
      and grinders.all_old_rows(before.grinders, _ => false)
      and results.all_old_rows(before.results, _ => false)
    kept_is_final = tx.keeps_rule("grinders and their results never change", is_final)
    proved require kept_is_final

    as_planned = runs.all_changes(before.runs, (key, _, run) => {
      reader = private_rows.read_as(key.1)
      run?.read(reader) is some(trials)
        and before.plans.get(key)?.read(reader) is some(plan)
        and follows_plan(trials, plan)
    })

    kept_as_planned = tx.keeps_rule("a team's trials are just its plan, in order", as_planned)
    proved require kept_as_planned

    same_grinder = runs.all_changes(before.runs, ((id, team_id, _), _, run) => {
      run?.read(private_rows.read_as(team_id)) is some(trials)
        and grinders.get(id) is some(machine)
        and machine.explains(trials)
    })

    kept_same_grinder =
      tx.keeps_rule("every team's trials run on the contest's grinder", same_grinder)
    proved require kept_same_grinder

    in_turn = runs.all_changes(before.runs, ((id, _, night), _, _) => {
      night == before.nights_run(id) + 1 and night == after.nights_run(id)
    })

    kept_in_turn = tx.keeps_rule("trials run only on the night that passes", in_turn)
    proved require kept_in_turn

    all_run = contests.all_changes(before.contests, (id, _, _) => {
      night = after.nights_run(id)
      night <= before.nights_run(id)
        or (night == before.nights_run(id) + 1 and after.has_run_every_plan(id, night))
    })

    kept_all_run = tx.keeps_rule("nights pass one by one, and each runs every plan", all_run)
    proved require kept_all_run

    moves_on = contests.all_changes(before.contests, (_, earlier, later) => {
      later is some(contest)
        and contest.nights_run >= (earlier?.nights_run else 0)
        and earlier?.is_over != true
    })

    kept_moves_on = tx.keeps_rule("a shift that has run stays run", moves_on)
    proved require kept_moves_on

    on_time = contests.all_changes(before.contests, (_, earlier, later) => {
      contest = later else return false
      original = earlier else return contest.nights_run == 0
      may_move_on(original, contest, tx.user_id, tx.now)
    })

    kept_on_time = tx.keeps_rule("only its host or its clock runs a contest", on_time)
    proved require kept_on_time

    own_choice = choices.all_changes(before.choices, ((id, team_id), _, choice) => {
      team_id == tx.user_id
        and teams.has((id, team_id))
        and (choice?.owner else team_id) == team_id
        and before.contests.get(id)?.is_over == false
    })

    kept_own_choice = tx.keeps_rule("only a team changes its choice, until the end", own_choice)
    proved require kept_own_choice

    at_the_end =
      results.all_changes(before.results, (id, _, _) => contests.get(id)?.is_over == true)
    kept_at_the_end = tx.keeps_rule("results wait until the contest is over", at_the_end)
    proved require kept_at_the_end

    has_results = contests.all_changes(
      before.contests,
      (id, _, later) => later?.is_over != true or results.has(id),
    )
    kept_has_results = tx.keeps_rule("a contest ends with its results", has_results)
    proved require kept_has_results

    as_chosen = results.all_changes(
      before.results,
      (id, _, saved) => saved is some(scores) and after.lists_every_team(id, scores),
    )
    kept_as_chosen = tx.keeps_rule("each team is scored on its own choice", as_chosen)
    proved require kept_as_chosen

    as_ground = results.all_changes(before.results, (id, _, saved) => {
      saved is some(scores) and grinders.get(id) is some(machine) and scores.agree_with(machine)
    })

    kept_as_ground = tx.keeps_rule("results come from the contest's grinder", as_ground)
    proved require kept_as_ground

    tx.guard_rule(
      "a host's contests are limited",
      contests.count_by(it => it.host, tx.user_id) <= max_contests_per_host,
      message: "You host too many contests.",
    )
    tx.guard_rule(
      "an account's entries are limited",
      teams.count_by(it => it.account, tx.user_id) <= max_entries_per_account,
      message: "You've entered too many contests.",
    )
    tx.guard_rule(
      "a contest's teams are limited",
      teams.all_changes(
        before.teams,
        ((id, _), _, _) => teams.count_under(id) <= max_teams_per_contest,
      ),
      message: "This contest is full.",
    )

    // These are proved of every change too, though nothing checks them as the server runs.
    if not tx.skips_proof {
      proved require every id: Text {
        if before.results.row(id) is none and results.row(id) is some(scores) {
          grinders.row(id) is some(machine) and scores.count_a_day_on(machine)
        }
      }

      proved require if before.has_run_just_its_plans() { after.has_run_just_its_plans() }
    }
  }
}

// A contest with no clock is its host's to run. One that has a clock changes only by running a
// shift that's due, and its next comes a day after that one.
fn may_move_on(earlier: Contest, later: Contest, user_id: Str, now: Moment) -> Bool {
  due = earlier.next_shift else return user_id == earlier.host_id and later.next_shift is none
  due <= now
    and if earlier.nights_run < earlier.nights {
      later.nights_run == earlier.nights_run + 1 and later.next_shift == due + 24h
    } else {
      later.is_over
    }
}

fn State.nights_run(self, id: Str) -> Int { @contests.get(id)?.nights_run else 0 }

fn State.has_run_every_plan(self, id: Str, night: Int) -> Bool {
  @teams.keys_in(:under(id)).all(((_, team_id)) => {
    @runs.has((id, team_id, night)) or not @plans.has((id, team_id, night))
  })
}

// The results have one line for each team, with the setup that it chose, or as unscored if it
// chose none. No two teams of a contest have the same name.
fn State.lists_every_team(self, id: Str, results: Results) -> Bool {
  team_keys = @teams.keys_in(:under(id))
  results.standings.size + results.unscored_teams.size == team_keys.size and team_keys.all(key => {
    choice = @choices.get(key)?.read(private_rows.read_as(key.1))
    @teams.get(key) is some(team) and results.lists(team.name, choice)
  })
}

// Every plan for a night that has passed was run as it was submitted, and nothing else was run.
spec fn State.has_run_just_its_plans(self) -> Bool {
  every key: (Text, Text, Int) {
    (id, team_id, night) = key
    is_planned = @plans.row(key) is not none
    has_passed = night <= (@contests.row(id)?.nights_run else 0)
    (if is_planned { @teams.row((id, team_id)) is not none })
      and if is_planned and has_passed { @ran_as_planned(key) } else { @runs.row(key) is none }
  }
}

pub proof fn a_new_server_has_run_nothing() { claim State {}.has_run_just_its_plans() }

pub spec fn State.ran_as_planned(self, key: (Text, Text, Int)) -> Bool {
  reader = private_rows.read_as(key.1)
  @runs.row(key)?.read(reader) is some(trials)
    and @plans.row(key)?.read(reader) is some(plan)
    and follows_plan(trials, plan)
}

pub spec fn State.ran_on_its_grinder(self, key: (Text, Text, Int)) -> Bool {
  @runs.row(key)?.read(private_rows.read_as(key.1)) is some(trials)
    and @grinders.row(key.0) is some(machine)
    and machine.explains(trials)
}

pub spec fn State.differs_only_in_grinders(self, was: State) -> Bool {
  identical(self, State { ..was, grinders: @grinders })
}

// The contest has moved on by a night, and only the teams' runs have changed besides.
pub spec fn State.differs_only_by_a_night(self, was: State, id: Str) -> Bool {
  identical(self, State { ..was, contests: @contests, runs: @runs })
    and @contests.differs_only_at(was.contests, id)
    and @contests.row(id) is some(contest)
    and was.contests.row(id) is some(earlier)
    and contest.nights_run == earlier.nights_run + 1
    and contest == Contest { ..earlier, nights_run: contest.nights_run }
}

// The contest is over, and only its results have changed besides.
pub spec fn State.differs_only_by_the_end(self, was: State, id: Str) -> Bool {
  identical(self, State { ..was, contests: @contests, results: @results })
    and @contests.differs_only_at(was.contests, id)
    and @results.differs_only_at(was.results, id)
    and @contests.row(id)?.is_over == true
}
