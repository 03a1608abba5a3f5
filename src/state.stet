// The stored data. rules.stet has each table's rules, which every change follows.
import unicode
import server/private_rows { Private }
import server/saved_state { Tx }
import server/store
import ./contest { Contest, Team }
import ./grinder { Grinder }
import ./production { Results }
import ./trials { Measurement, Plan, Setup, follows_plan }

part rules

pub data ContestIndexes { host: store.Index<Text>, shifts: store.Due }

pub ContestIndexes is store.Indexes<Text, Contest> {
  fn add_keys(edit self, _id: Text, contest: Contest) {
    @host.add(contest.host_id)
    @shifts.add(contest.next_shift)
  }
}

pub data TeamIndexes { account: store.Index<Text>, name: store.Index<(Text, Text)> }

pub TeamIndexes is store.Indexes<(Text, Text), Team> {
  fn add_keys(edit self, key: (Text, Text), team: Team) {
    (contest_id, account_id) = key
    @account.add(account_id)

    // This keeps two teams from sharing a name whichever route saves them, and the results rely on
    // that. New names face a stricter test, `contests.is_name_taken`. The index can't use that one,
    // since the server wouldn't start on names that were saved before there was such a test.
    @name.add_unique((contest_id, unicode.name_key(team.name)))
  }
}

// Every key begins with a contest's id. A team's rows have its account's id next, and then
// any night's number.
pub type State {
  pub contests: store.Table<Text, Contest, store.InMemory, ContestIndexes> = store.Table(),
  pub teams: store.Table<(Text, Text), Team, store.InMemory, TeamIndexes> = store.Table(),
  pub plans: store.Table<(Text, Text, Int), Private<Plan>> = store.Table(),
  pub runs: store.Table<(Text, Text, Int), Private<List<Measurement>>> = store.Table(),
  grinders: store.Table<Text, Grinder> = store.Table(),
  pub choices: store.Table<(Text, Text), Private<Setup>> = store.Table(),
  pub results: store.Table<Text, Results> = store.Table(),
}

pub State is store.Tables

pub const database = saved_state.Database<State>.new()

pub fn State.add_grinder(edit self, id: Str, take grinder: Grinder) {
  @grinders.insert(id, grinder)
}

// The grinder is the answer to the game, so package.stet lets only the shifts call this.
pub fn State.grinder(self, id: Str) -> Grinder {
  @grinders.get(id) else panic("every contest has a grinder")
}

pub State is saved_state.Stored {
  keeps_members = true

  fn rules(before: State, after: State, edit tx: Tx) {
    // A new table won't compile until it's listed here. Give it its rules too.
    State { teams: _, plans: _, runs: _, choices: _, contests: _, grinders: _, results: _ } = after

    team_rules(before, after, edit tx)
    plan_rules(before, after, edit tx)
    run_rules(before, after, edit tx)
    choice_rules(before, after, edit tx)
    contest_rules(before, after, edit tx)
    grinder_rules(before, after, edit tx)
    result_rules(before, after, edit tx)

    // This one spans the tables. It's proved of every change, though nothing checks it as the
    // server runs. The proofs in the calls above only reach the routes if this function has one of
    // its own.
    if not tx.skips_proof {
      proved require if before.has_run_just_its_plans() { after.has_run_just_its_plans() }
    }
  }
}

// Every plan for a night that has passed was run as it was submitted, and nothing else was run.
spec fn State.has_run_just_its_plans(self) -> Bool {
  every key: (Text, Text, Int) {
    (id, team_id, night) = key
    is_planned = @plans.row(key) is not none
    has_passed = night <= (@contests.row(id)?.nights_run else 0)
    (if is_planned { @teams.row((id, team_id)) is not none })
      and if is_planned and has_passed { @ran_as_planned(key) } else { @runs.row(key) is none }
  }
}

pub proof fn a_new_server_has_run_nothing() { claim State {}.has_run_just_its_plans() }

pub spec fn State.ran_as_planned(self, key: (Text, Text, Int)) -> Bool {
  reader = private_rows.read_as(key.1)
  @runs.row(key)?.read(reader) is some(trials)
    and @plans.row(key)?.read(reader) is some(plan)
    and follows_plan(trials, plan)
}

pub spec fn State.ran_on_its_grinder(self, key: (Text, Text, Int)) -> Bool {
  @runs.row(key)?.read(private_rows.read_as(key.1)) is some(trials)
    and @grinders.row(key.0) is some(machine)
    and machine.explains(trials)
}

pub spec fn State.differs_only_in_grinders(self, was: State) -> Bool {
  identical(self, State { ..was, grinders: @grinders })
}

// The contest has moved on by a night, and only the teams' runs have changed besides.
pub spec fn State.differs_only_by_a_night(self, was: State, id: Str) -> Bool {
  identical(self, State { ..was, contests: @contests, runs: @runs })
    and @contests.differs_only_at(was.contests, id)
    and @contests.row(id) is some(contest)
    and was.contests.row(id) is some(earlier)
    and contest.nights_run == earlier.nights_run + 1
    and contest == Contest { ..earlier, nights_run: contest.nights_run }
}

// The contest is over, and only its results have changed besides.
pub spec fn State.differs_only_by_the_end(self, was: State, id: Str) -> Bool {
  identical(self, State { ..was, contests: @contests, results: @results })
    and @contests.differs_only_at(was.contests, id)
    and @results.differs_only_at(was.results, id)
    and @contests.row(id)?.is_over == true
}
