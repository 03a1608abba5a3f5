// Plays the largest contest on the built server, with real sockets and files. It runs in an empty
// folder, with the program's path in PROGRAM, a free port in PORT, and its address in URL.
import exec
import json { Json }
import random
import settings
import unix
import web

data Login is Json { name: Text, password: Text }
data Joined is Json { token: Text }
data Contest is Json { id: Text }
data Trial { setup: Text }
data Estimate { effect: Text, change_nm: F64 }
data Analysis { estimates: List<Estimate> }
data Report is Json { measurements: List<Trial>, analysis: Analysis }
data Fit is Json { trials: Int, trials_short: Int, scatter_nm: F64 }
data Standing { team: Text, setup: Text, rejects: Int }
data Results is Json { standings: List<Standing>, best_rejects: Int }

const team_count = 100
const nights = 31

// Starts the server, and waits until it says that it's ready.
fn start() -> exec.Child {
  program = settings.program("PROGRAM") else panic("PROGRAM isn't set")
  options = exec.Start { output: :pipe, error: :inherit, overrides: exec.any_environment() }
  :started(server) = exec.start(program, options) else panic("the server didn't start")
  if Exec.stream(server, :output)?.next() is none { panic("the server didn't start") }
  server
}

fn sign_up(name: Str) -> web.Client {
  url = settings.url("URL") else panic("URL isn't set")
  var api = web.Client { site: web.site(url) }
  token =
    api.post_json<Joined>("/join", json.encode(Login { name, password: "a long password" })).token
  api.auth = web.bearer_from_secret(copy token, url)
  api
}

// A month of trials, which is different for each team.
fn trials_of(team_number: Int) -> List<Text> {
  var rng = random.new(team_number)
  List.filled_by(8 * nights, _ => signs_of(rng.below(128)))
}

fn name_of(team_number: Int) -> Text { "{team_number.zero_pad(2)}{"🔧".repeat(78)}" }

fn signs_of(bits: Int) -> Text { bits.to_radix(2, 7).replace("0", "-").replace("1", "+") }

fn put(team: web.Client, path: Url, body: Str) {
  _ = team.request(path, web.Request { method: "PUT", body: :json(body) })
}

fn main() {
  var server = start()
  host = sign_up("host")
  id = host.post_json<Contest>(
    "/contests",
    json.object().put("name", "March").put("nights", nights).finish(),
  ).id
  var teams = List<web.Client>()
  for number in 0..team_count {
    team = sign_up("team{number}")
    name = name_of(number)
    _ = team.post_json<Contest>("/contests/{id}/teams", json.object().put("name", name).finish())
    trials = trials_of(number)
    for night in 1..=nights {
      plan = copy trials[8 * (night - 1)..8 * night]
      put(team, "/contests/{id}/nights/{night}/plan", json.object().put("trials", plan).finish())
    }

    // No two teams choose the same setup.
    put(team, "/contests/{id}/choice", json.object().put("setup", signs_of(number)).finish())
    teams.push(team)
  }

  for night in 1..=nights {
    _ = host.post("/contests/{id}/nights/{night}/run", :json(`{}`))
  }

  _ = host.post("/contests/{id}/production-day", :json(`{}`))

  // The month is really on the disk.
  _ = exec.stop(server, :kill, 0s)
  server = start()
  for number, team in teams {
    report = team.get_json<Report>("/contests/{id}/report")
    if report.measurements.map(trial => trial.setup) != trials_of(number) {
      panic("a team's trials aren't the ones that it submitted")
    }

    // The teams pick from 1 to 28 effects, and name them backward.
    picked = report.analysis.estimates.last_items(number % 28 + 1)
    var url: Url = "/contests/{id}/report"
    for found in picked.reversed() { url = url.add_query_param("effect", found.effect) }
    trimmed = team.get_json<Report>(url)
    if trimmed.analysis.estimates != picked or trimmed.measurements != report.measurements {
      panic("a trimmed report isn't part of the full one")
    }

    asked_at = Clock.monotonic()
    fit = team.get_json<Fit>("/contests/{id}/fit")
    if Clock.monotonic() - asked_at > 1s { panic("a fit of a full month took over a second") }

    // With every term, only the noise of about 8.5 nm is left. Chance moves that by about 0.4.
    if fit.trials != 8 * nights or fit.trials_short != 0 or not (5.7 < fit.scatter_nm < 11.3) {
      panic("a full month's fit doesn't explain the grinder")
    }
  }

  results = host.get_json<Results>("/contests/{id}/results")
  scores = results.standings.map(standing => standing.rejects)
  if scores.size != team_count or not scores.is_sorted() or scores[0] < results.best_rejects {
    panic("the standings are wrong")
  }

  for number in 0..team_count {
    standing = results.standings.first_where(row => row.team == name_of(number))
    if standing?.setup != signs_of(number) { panic("a team wasn't scored on its own choice") }
  }

  // On Windows, :term is a kill.
  stopped = exec.stop(server, :term, 10s)
  if stopped is not :exited(0) and Process.system() is not :windows {
    panic("the server didn't stop cleanly")
  }
}
