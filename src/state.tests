// These tests break each rule in rules.stet on purpose. The routes never do, so nothing else
// would notice if a rule were weakened or removed.
import random
import ./designs { measured, setup, setups }
import ./grinder { Cause }
import ./production { Day, Entry }

const march = Contest { name: "March", host_id: "host", nights: 2 }
const finished = Contest { ..march, nights_run: 2, is_over: true }
const machine = Grinder { causes: [], warming: 5 }

// The rules, under the names and in the order that rules.stet has them.
const own_entry = "a team enters itself before the end, and stays"
const own_plans = "only a team changes its plans"
const plan_is_fixed = "a plan is fixed once its night has run"
const run_is_final = "measurements never change"
const as_planned = "a team's trials are just its plan, in order"
const same_grinder = "every team's trials run on the contest's grinder"
const on_its_night = "trials run only on the night that passes"
const own_choice = "only a team changes its choice, until the end"
const same_host_and_nights = "a contest keeps the host and the nights it began with"
const runs_every_plan = "nights pass one by one, and each runs every plan"
const stays_run = "a shift that has run stays run"
const by_host_or_clock = "only its host or its clock runs a contest"
const ends_with_results = "a contest ends with its results"
const grinder_is_final = "a grinder never changes"
const results_are_final = "results never change"
const wait_for_the_end = "results wait until the contest is over"
const as_chosen = "each team is scored on its own choice"
const as_ground = "results come from the contest's grinder"

// Returns the first rule that `user_id` would break by this edit. The tests name that rule, so that
// another one can't hide its loss.
fn State.refusal(self, user_id: Str, make_edit: fn(edit State)) -> Text? {
  var after = copy self, tx = saved_state.fake_tx(user_id, Moment.epoch())
  make_edit(edit after)
  saved_state.run_rules(self, after, edit tx)
  tx.broken_rule.map(broken => "{broken.text()}")
}

fn State.allows(self, user_id: Str, make_edit: fn(edit State)) -> Bool {
  @refusal(user_id, make_edit) is none
}

fn State.add_contest(edit self, id: Str) {
  @contests.put(id, march)
  @grinders.put(id, machine)
}

fn State.add_contests(edit self, count: Int) {
  for number in 0..count { @add_contest("{number}") }
}

test "a host has at most 1,000 contests" {
  expect State {}.allows("host", state => state.add_contests(1_000))
  expect State {}.refusal("host", state => state.add_contests(1_001))
    == "You host too many contests."
}

fn State.add_team(edit self, id: Str, account_id: Str) {
  @teams.put((id, account_id), Team { name: account_id })
}

test "an account enters at most 1,000 contests" {
  var before = State {}
  count = each(1_000, 1_001)
  before.add_contests(count)
  is_allowed = before.allows("red", state => for id in 0..count { state.add_team("{id}", "red") })
  expect is_allowed == (count == 1_000)
}

test "a contest has at most 100 teams" {
  var before = State {}
  count = each(99, 100)
  before.add_contest("march")
  for number in 0..count { before.add_team("march", "{number}") }
  expect before.allows("red", state => state.add_team("march", "red")) == (count == 99)
}

fn with_two_teams() -> State {
  var state = State {}
  state.add_contest("march")
  for team_id in ["red", "blue"] { state.add_team("march", team_id) }
  state
}

test "a contest begins with its own host and a grinder" {
  expect State {}.allows("host", state => state.add_contest("march"))
  expect State {}.refusal("red", state => state.add_contest("march")) == same_host_and_nights
  expect State {}.refusal("host", state => state.contests.put("march", march))
    == same_host_and_nights
}

test "a contest keeps its host and its nights, and is never removed" {
  before = with_two_teams()
  changed = each(
    Contest { ..march, host_id: "red" },
    Contest { ..march, nights: 1 },
    Contest { ..march, nights: 3 },
  )
  user_id = each("host", "red", "")
  expect before.refusal(user_id, state => state.contests.put("march", changed))
    == same_host_and_nights
  expect before.refusal(user_id, state => state.contests.remove("march")) == same_host_and_nights
}

test "a team enters itself, in a contest that's under way" {
  var before = with_two_teams()
  expect before.allows("green", state => state.add_team("march", "green"))
  expect before.refusal("host", state => state.add_team("march", "green")) == own_entry
  expect before.refusal("green", state => state.add_team("april", "green")) == own_entry
  before.contests.put("march", finished)
  expect before.refusal("green", state => state.add_team("march", "green")) == own_entry
}

test "nobody removes or renames a team" {
  before = with_two_teams()
  user_id = each("host", "red", "")
  red = ("march", "red")
  expect before.refusal(user_id, state => state.teams.remove(red)) == own_entry
  expect before.refusal(user_id, state => state.teams.put(red, Team { name: "pink" })) == own_entry
}

const two_trials = "------- +++++++"

fn State.add_plan(edit self, team_id: Str, night: Int, owner: Str = "red") {
  plan: Plan = setups(two_trials)
  @plans.put(("march", team_id, night), Private(owner, plan))
}

test "only a team changes its plans" {
  before = with_two_teams()
  expect before.allows("red", state => state.add_plan("red", 1))
  expect before.refusal("blue", state => state.add_plan("red", 1)) == own_plans
  expect before.refusal("red", state => state.add_plan("red", 1, owner: "blue")) == own_plans
  expect before.refusal("host", state => state.add_plan("host", 1, owner: "host")) == own_plans
}

test "a plan is fixed once its night has run, and the night stays run" {
  var before = with_two_teams()
  before.contests.put("march", Contest { ..march, nights_run: 1 })
  expect before.allows("red", state => state.add_plan("red", 2))
  expect before.refusal("red", state => state.add_plan("red", 1)) == plan_is_fixed
  expect before.refusal("host", state => state.contests.put("march", march)) == stays_run
}

fn State.pass_night(edit self, night: Size) {
  @contests.put("march", Contest { ..march, nights_run: night })
}

test "a plan can't change as its night passes" {
  refusal = with_two_teams().refusal("red", state => {
    state.add_plan("red", 1)
    state.pass_night(1)
  })

  expect refusal == plan_is_fixed
}

fn State.add_run(edit self, team_id: Str, plan: Str, night: Int = 1, roughness: Int = 500) {
  @runs.put(("march", team_id, night), Private(team_id, measured(plan, (_, _) => roughness)))
}

// Returns the rule that's broken if the first night passes, and this is the only run that's saved.
fn State.refusal_of_run(self, team_id: Str, plan: Str, night: Int = 1) -> Text? {
  @refusal("host", state => {
    state.add_run(team_id, plan, night)
    state.pass_night(1)
  })
}

test "a team's trials are just its plan, in order" {
  var before = with_two_teams()
  before.add_plan("red", 1)
  expect before.refusal_of_run("red", two_trials) is none
  expect before.refusal_of_run("blue", two_trials) == as_planned
  for other in ["+++++++ -------", "-------", "------- +++++++ -------"] {
    expect before.refusal_of_run("red", other) == as_planned
  }
}

// The contest's grinder gives 500 nm and then 505 nm.
test "measurements are within 24 nm of what the contest's own grinder gives" {
  var before = with_two_teams()
  before.add_plan("red", 1)
  roughness = each(480, 481, 524, 525)
  refusal = before.refusal("host", state => {
    state.add_run("red", two_trials, roughness: roughness)
    state.pass_night(1)
  })

  expect refusal == if roughness is 481 | 524 { none } else { some(same_grinder) }
}

test "trials run only on the night that passes" {
  var before = with_two_teams()
  for night in [1, 2] { before.add_plan("red", night) }
  expect before.refusal("red", state => state.add_run("red", two_trials)) == on_its_night
  expect before.refusal_of_run("red", two_trials, night: 2) == on_its_night
  before.pass_night(1)
  expect before.refusal("host", state => state.add_run("red", two_trials)) == on_its_night
}

test "a night that passes runs every plan for it" {
  var before = with_two_teams()
  for team_id in ["red", "blue"] { before.add_plan(team_id, 1, owner: team_id) }
  expect before.refusal("host", state => state.pass_night(1)) == runs_every_plan
  expect before.refusal_of_run(each("red", "blue"), two_trials) == runs_every_plan
  expect before.allows("host", state => {
    for team_id in ["red", "blue"] { state.add_run(team_id, two_trials) }
    state.pass_night(1)
  })
}

test "a night with no plans passes, but none is skipped" {
  var before = with_two_teams()
  expect before.allows("host", state => state.pass_night(1))
  before.add_plan("red", 1)
  expect before.refusal("host", state => state.pass_night(2)) == runs_every_plan
}

test "grinders and measurements never change" {
  var before = with_two_teams()
  before.add_plan("red", 1)
  before.add_run("red", two_trials)
  before.pass_night(1)
  expect before.refusal("host", state => state.add_run("red", two_trials, roughness: 501))
    == run_is_final
  expect before.refusal("host", state => state.runs.remove(("march", "red", 1))) == run_is_final
  expect before.refusal("host", state => state.grinders.remove("march")) == grinder_is_final
  other = Grinder { ..machine, warming: 6 }
  expect before.refusal("host", state => state.grinders.put("march", other)) == grinder_is_final
}

test "only its host runs a contest that has no clock, from its first night" {
  before = with_two_teams()
  expect before.refusal(each("red", ""), state => state.pass_night(1)) == by_host_or_clock
  timed = Contest { ..march, next_shift: Moment.epoch() }
  expect before.refusal("host", state => state.contests.put("march", timed)) == by_host_or_clock
  refusal = State {}.refusal("host", state => {
    state.add_contest("march")
    state.pass_night(1)
  })

  expect refusal == by_host_or_clock
}

// These tests make their changes at the epoch.
fn by_clock(nights_run: Size, due_in: Duration) -> Contest {
  Contest { ..march, nights_run, next_shift: Moment.epoch() + due_in }
}

fn refusal_of_move(earlier: Contest, later: Contest) -> Text? {
  var before = with_two_teams()
  before.contests.put("march", earlier)
  before.refusal(each("host", ""), state => state.contests.put("march", later))
}

test "by the clock, a night runs once it's due, and the next is due a day after it was" {
  expect refusal_of_move(by_clock(0, 0s), by_clock(1, 24h)) is none
  expect refusal_of_move(by_clock(1, -2h), by_clock(2, 22h)) is none
  expect refusal_of_move(by_clock(0, 1ms), by_clock(1, 24h + 1ms)) == by_host_or_clock
  for later in [
    by_clock(1, 24h),
    by_clock(1, 1s),
    by_clock(0, 22h),
    Contest { ..march, nights_run: 1 },
  ] {
    expect refusal_of_move(by_clock(0, -2h), later) == by_host_or_clock
  }
}

fn State.add_choice(edit self, team_id: Str = "red", owner: Str = "red", signs: Str = "+++++++") {
  @choices.put(("march", team_id), Private(owner, setup(signs)))
}

test "only a team changes its choice, until the end" {
  var before = with_two_teams()
  expect before.allows("red", state => state.add_choice())
  expect before.refusal("blue", state => state.add_choice()) == own_choice
  expect before.refusal("red", state => state.add_choice(owner: "blue")) == own_choice
  expect before.refusal("host", state => state.add_choice("host", "host")) == own_choice
  before.contests.put("march", finished)
  expect before.refusal("red", state => state.add_choice()) == own_choice
}

// Red has chosen all highs, blue all lows, and green nothing.
fn before_production() -> State {
  var state = with_two_teams()
  state.add_team("march", "green")
  state.add_choice("red", "red", "+++++++")
  state.add_choice("blue", "blue", "-------")
  state.pass_night(2)
  state
}

// `scored` has each team's name and then its setup.
fn results_of(
  scored: [(Text, Text)],
  take unscored: List<Text>,
  grinder: Grinder = machine,
) -> Results {
  var rng = random.new(1)
  entries = scored.map(((team, signs)) => Entry { team, setup: setup(signs) })
  Day(grinder, edit rng).results(entries, unscored)
}

const true_choices: List<(Text, Text)> = [("red", "+++++++"), ("blue", "-------")]

fn State.end_with(edit self, take results: Results) {
  @contests.put("march", finished)
  @results.put("march", results)
}

test "a contest ends and gets its results together, and then both are final" {
  var before = before_production()
  results = results_of(true_choices, ["green"])
  expect before.refusal("host", state => state.results.put("march", results)) == wait_for_the_end
  expect before.refusal("host", state => state.contests.put("march", finished)) == ends_with_results
  expect before.allows("host", state => state.end_with(results))
  before.end_with(results)
  expect before.refusal("host", state => state.results.remove("march")) == results_are_final
  reopened = Contest { ..finished, is_over: false }
  expect before.refusal("host", state => state.contests.put("march", reopened)) == stays_run
}

test "by the clock, the production day waits until it's due, and can't be put off" {
  var before = before_production()
  due_in = each(0ms, 1ms)
  before.contests.put("march", by_clock(2, due_in))
  expect before.refusal("host", state => state.end_with(results_of(true_choices, ["green"])))
    == if due_in == 0ms { none } else { some(by_host_or_clock) }
  expect refusal_of_move(by_clock(2, due_in), by_clock(2, 24h)) == by_host_or_clock
}

test "the results list each team once, with its own choice" {
  wrong = each(
    results_of([("red", "-------"), ("blue", "+++++++")], ["green"]),
    results_of([("red", "+++++++")], ["blue", "green"]),
    results_of(true_choices + [("green", "+++++++")], []),
    results_of(true_choices + [("red", "-------")], ["green"]),
    results_of(true_choices, []),
    results_of(true_choices, ["green", "red"]),
  )
  expect before_production().refusal("host", state => state.end_with(wrong)) == as_chosen
}

// A high wheel speed is smoother on this one, by twice `swing`.
fn with_wheel(swing: Int) -> Grinder {
  Grinder { ..machine, causes: [Cause { effect: :main(:wheel_speed), swing: -swing }] }
}

test "results come from the contest's grinder, and not another" {
  var before = before_production()
  before.grinders.put("march", with_wheel(30))
  grinder = each(with_wheel(30), with_wheel(31), machine, Grinder { ..with_wheel(30), warming: 6 })
  results = results_of(true_choices, ["green"], grinder)
  expect before.refusal("host", state => state.end_with(results))
    == if grinder == with_wheel(30) { none } else { some(as_ground) }
}

test "a rougher setup never comes out ahead" {
  var before = before_production(), results = results_of(true_choices, ["green"], with_wheel(30))
  before.grinders.put("march", with_wheel(30))
  expect results.standings.map(row => row.team) == ["red", "blue"]
  if each(true, false) { results.standings[1].rejects = 0 } else { results.standings[0].place = 3 }
  expect before.refusal("host", state => state.end_with(results)) == as_ground
}
