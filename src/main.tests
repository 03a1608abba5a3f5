// Tests of the whole server, which find each route by themselves.
import json
import server/access_test { Customer }
import server/request_search
import server/scenarios { TestClient, kill, start }
import ./contests { ContestView }
import ./designs { foldover, screening, setups }
import ./production { Results }
import ./scenes {
  choose, enter_as, log_in, play_nights, reach_password_route, report_at, sign_up, start_contest,
  submit, with_server,
}
import ./trials { Plan, Setup }

// Returns a contest that the owner hosts and has entered, with a plan for each night and the first
// one run. On the way it sends each route a request that works, for the tests below to copy.
fn contest_under_way(owner: TestClient, name: Str, nights: Int) -> Text {
  contest = start_contest(owner, nights, name)
  expect enter_as(owner, contest, name).status() == 201
  plan = "------- +++++++"
  for night in 2..=nights { expect submit(owner, contest, night, plan).status() == 200 }
  play_nights(owner, contest, [owner], [plan])
  for page in ["plan", "report"] {
    expect owner.get("{contest}/nights/1/{page}").status() == 200
  }

  expect owner.get("{contest}/fit").status() == 200
  expect choose(owner, contest, "+++++++").status() == 200
  contest
}

// A customer has one contest that's over, and one that's under way.
fn set_up_customer(name: Str) -> Customer {
  (owner, spare) = (reach_password_route(sign_up(name)), log_in(name))
  finished = contest_under_way(owner, name, nights: 1)
  expect owner.post("{finished}/production-day", "").status() == 204
  expect owner.get("{finished}/results").status() == 200
  _ = contest_under_way(owner, name, nights: 2)
  Customer { people: [owner], leavers: [(spare, spare.new_request("POST", "/logout", ""))] }
}

test "each route keeps customers apart" with scenarios {
  set_time_limit(5m)

  // A contest's id is its invitation, so it lets anyone enter.
  access_test.run(with_server, set_up_customer, [:shared_input("POST /contests/:id/teams", "id")])
}

test "no sequence of requests breaks a rule" (seed: request_search.Seed) with scenarios {
  request_search.run(with_server, seed, set_up_customer)
}

type Player = red | blue
type AskedNight = Int where 1 <= it <= 3

type Action =
  | enter(Player)
  | plan(Player, AskedNight, Plan)
  | choose(Player, Setup)
  | run(AskedNight)
  | production_day
  | crash

type Actions = List<Action> where it.size <= 20

// A contest of two nights, as README.md describes it.
data Model {
  teams: List<Player> = [],
  plans: Map<(Player, Int), List<Setup>> = Map(),
  choices: Map<Player, Setup> = Map(),
  nights_run: Int = 0,
  is_over: Bool = false,
}

// Returns the status that the server should give.
fn Model.apply(edit self, action: Action) -> Int {
  match action {
    :enter(player) => {
      if @is_over or @teams.has(player) { return 409 }
      @teams.push(player)
      201
    }
    :plan(player, night, plan) => {
      if not @teams.has(player) or night > 2 { return 404 }
      if night <= @nights_run { return 409 }
      @plans[(player, night)] = plan
      200
    }
    :choose(player, setup) => {
      if not @teams.has(player) { return 404 }
      if @is_over { return 409 }
      @choices[player] = setup
      200
    }
    :run(night) => {
      if night != @nights_run + 1 or night > 2 { return 409 }
      @nights_run = night
      204
    }
    :production_day => {
      if @nights_run < 2 or @is_over { return 409 }
      @is_over = true
      204
    }
    :crash => 200
  }
}

fn send(action: Action, contest: Str, host: TestClient, players: [TestClient]) -> Int {
  reply = match action {
    :enter(player) => enter_as(players[Int(player)], contest, player.name)
    :plan(player, night, plan) =>
      submit(players[Int(player)], contest, night, plan.map(setup => "{setup}").join(" "))
    :choose(player, setup) => choose(players[Int(player)], contest, "{setup}")
    :run(night) => host.post("{contest}/nights/{night}/run", "")
    :production_day => host.post("{contest}/production-day", "")
    :crash => {
      kill()
      start([])
      host.get(contest)
    }
  }

  reply.status()
}

// The store's rules would also hold on a server that refused everything.
test "the server accepts, runs and scores just what a plain model does" (
  early: Actions,
  late: Actions,
  plan: Plan,
) with scenarios {
  set_time_limit(120s)

  // A short run may draw no action that saves a plan, so each input is also tried after these. They
  // replace a plan, plan ahead, and are refused for want of a team and of a night.
  planning: List<Action> = [
    :plan(:red, 1, setups(screening)),
    :plan(:red, 1, plan),
    :plan(:red, 2, setups(foldover)),
    :plan(:blue, 1, plan),
    :plan(:red, 3, plan),
  ]
  opening = [Action.enter(:red)] + each(planning, [])
  with_server(() => {
    host = sign_up("host")
    contest = start_contest(host, nights: 2)
    players = Player.all.map(player => sign_up(player.name))
    var model = Model {}
    ending: List<Action> = [:run(1), :plan(:red, 1, plan), :run(2), :production_day]
    for action in opening + early + ending + late {
      expect send(action, contest, host, players) == model.apply(action)
      shown = json.decode<ContestView>(host.get(contest).body)
      expect shown.next_night == [1, 2].get(model.nights_run) and shown.is_over == model.is_over
      expect shown.teams == model.teams.map(player => "{player.name}").sorted()
    }

    results = json.decode<Results>(host.get("{contest}/results").body)
    expect results.standings.size + results.unscored_teams.size == model.teams.size
    for player in model.teams {
      report = report_at(players[Int(player)], "{contest}/report")
      expect report.measurements.map(trial => trial.setup)
        == [1, 2].flat_map(night => model.plans.get((player, night)) else [])
      expect results.standings.first_where(row => row.team == player.name)?.setup
        == model.choices.get(player)
      expect results.unscored_teams.has(player.name) == not model.choices.has(player)
    }
  })
}
