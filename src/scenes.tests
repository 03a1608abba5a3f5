// Steps for the tests that run the real server on a simulated network, disk and clock.
import json
import server/scenarios { Reply, TestClient, anonymous, as_user }
import ./main
import ./production { Results }
import ./reports { Report }

pub fn with_server(scene: fn()) { scenarios.run(main.main, scene) }

pub fn sign_up(name: Str) -> TestClient {
  as_user(name).with_login(anonymous().post("/join", "name={name}&password={name}+password", :form))
}

pub fn log_in(name: Str) -> TestClient {
  as_user(name)
    .with_login(anonymous().post("/login", "name={name}&password={name}+password", :form))
}

// The tests that find routes by themselves can't guess a password, so they only try POST /password
// if they've seen a request to it work. This sends one for them to copy. It sets the account's
// password to what it was, and returns the only login that's left.
pub fn reach_password_route(client: TestClient) -> TestClient {
  password = "{client.name}+password"
  changed = client.post("/password", "old_password={password}&new_password={password}", :form)
  as_user(client.name).with_login(changed)
}

// Returns the new contest's path.
pub fn start_contest(host: TestClient, nights: Int, name: Str = "March") -> Text {
  created = host.post("/contests", json.object().put("name", name).put("nights", nights).finish())
  "/contests/{created.text_at("id")}"
}

// The body that enters a team under this name, or starts a contest of the usual length.
pub fn name_body(name: Str) -> Text { json.object().put("name", name).finish() }

pub fn enter_as(client: TestClient, contest: Str, name: Str) -> Reply {
  client.post("{contest}/teams", name_body(name))
}

pub fn new_team(contest: Str, name: Str) -> TestClient {
  team = sign_up(name)
  expect enter_as(team, contest, name).status() == 201
  team
}

pub fn plan_body(plan: Str) -> Text {
  json.object().put("trials", plan.words().map(signs => "{signs}")).finish()
}

pub fn submit(team: TestClient, contest: Str, night: Int, plan: Str) -> Reply {
  team.put("{contest}/nights/{night}/plan", plan_body(plan))
}

pub fn choose(team: TestClient, contest: Str, signs: Str) -> Reply {
  team.put("{contest}/choice", json.object().put("setup", signs).finish())
}

// Each team submits the plan that's beside it, and then the host runs that night.
pub fn play_night(host: TestClient, contest: Str, night: Int, plans: [(TestClient, Text)]) {
  for (team, plan) in plans { expect submit(team, contest, night, plan).status() == 200 }
  expect host.post("{contest}/nights/{night}/run", "").status() == 204
}

// Plays a night for each plan, starting from the first night, in which all of these teams try it.
pub fn play_nights(host: TestClient, contest: Str, teams: [TestClient], plans: [Str]) {
  for at, plan in plans {
    play_night(host, contest, at + 1, teams.map(team => (team, "{plan}")))
  }
}

// Returns a team and its contest of six nights, in which these plans have run.
pub fn team_after(host: TestClient, plans: [Str]) -> (TestClient, Text) {
  contest = start_contest(host, nights: 6)
  red = new_team(contest, "red")
  play_nights(host, contest, [red], plans)
  (red, contest)
}

// Runs the production day, and returns the results.
pub fn finish_contest(host: TestClient, contest: Str) -> Results {
  expect host.post("{contest}/production-day", "").status() == 204
  json.decode<Results>(host.get("{contest}/results").body)
}

pub fn report_at(team: TestClient, path: Str) -> Report { json.decode<Report>(team.get(path).body) }
