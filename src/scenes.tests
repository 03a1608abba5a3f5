// Steps for the tests that run the real server on a simulated network, disk and clock.
import json
import server/scenarios { Reply, TestClient, anonymous, as_user }
import ./main
import ./reports { Report }

pub fn with_server(scene: fn()) { scenarios.run(main.main, scene) }

pub fn sign_up(name: Str) -> TestClient {
  as_user(name).with_login(anonymous().post("/join", "name={name}&password={name}+password", :form))
}

pub fn log_in(name: Str) -> TestClient {
  as_user(name)
    .with_login(anonymous().post("/login", "name={name}&password={name}+password", :form))
}

// Sets the account's password to what it was, and returns its only login that's left.
pub fn renew_password(client: TestClient) -> TestClient {
  password = "{client.name}+password"
  changed = client.post("/password", "old_password={password}&new_password={password}", :form)
  as_user(client.name).with_login(changed)
}

// Returns the new contest's path.
pub fn start_contest(host: TestClient, nights: Int, name: Str = "March") -> Text {
  created = host.post("/contests", json.object().put("name", name).put("nights", nights).finish())
  "/contests/{created.text_at("id")}"
}

pub fn new_team(contest: Str, name: Str) -> TestClient {
  team = sign_up(name)
  expect team.post("{contest}/teams", json.object().put("name", name).finish()).status() == 201
  team
}

pub fn plan_body(plan: Str) -> Text {
  json.object().put("trials", plan.words().map(signs => "{signs}")).finish()
}

pub fn submit(team: TestClient, contest: Str, night: Int, plan: Str) -> Reply {
  team.put("{contest}/nights/{night}/plan", plan_body(plan))
}

pub fn choose(team: TestClient, contest: Str, signs: Str) -> Reply {
  team.put("{contest}/choice", json.object().put("setup", signs).finish())
}

// Returns a team and its contest of six nights, in which these plans have run.
pub fn team_after(host: TestClient, plans: [Str]) -> (TestClient, Text) {
  contest = start_contest(host, nights: 6)
  red = new_team(contest, "red")
  for at, plan in plans {
    expect submit(red, contest, at + 1, plan).status() == 200
    expect host.post("{contest}/nights/{at + 1}/run", "").status() == 204
  }

  (red, contest)
}

pub fn report_at(team: TestClient, path: Str) -> Report { json.decode<Report>(team.get(path).body) }
