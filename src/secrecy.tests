import server/scenarios { TestClient, anonymous, served_routes }
import server/two_worlds
import ./designs { foldover, screening }
import ./scenes {
  choose, enter_as, new_team, plan_body, play_night, reach_password_route, sign_up, start_contest,
  submit, with_server,
}

// If this fails, give the new route a case in `Get`, so that the proofs cover it too.
test "the proofs cover every GET of stored data" with scenarios {
  with_server(() => {
    gets = served_routes().filter(((method, _)) => method == "GET").map(((_, path)) => path)
    expect gets.sorted() == [
      "/contests",
      "/contests/:id",
      "/contests/:id/choice",
      "/contests/:id/fit",
      "/contests/:id/nights/:night/plan",
      "/contests/:id/nights/:night/report",
      "/contests/:id/report",
      "/contests/:id/results",
      "/healthz",
    ]
  })
}

// Leaves out the number that follows each mention of this field.
fn without_values_of(field: Str, body: Str) -> Text {
  body.split_text("\"{field}\":").map(rest => "{rest[rest.bytes.skip(0, number)..]}").join(field)
}

const number = ascii_set("-.0123456789")

// Returns all of a reply but what's bound to differ between two contests: the id, the caller's own
// measurements and estimates, and the headers that give its length, time and id.
fn seen_in(reply: scenarios.Reply, id: Str) -> Text {
  headers = reply.header_text.lines().filter(line => {
    line.lower_ascii().cut(':').0 is not "content-length" | "date" | "x-request-id"
  })

  var body = copy reply.body
  for field in ["roughness_nm", "change_nm", "standard_error_nm", "scatter_nm"] {
    body = without_values_of(field, body)
  }

  "{reply.status()} {headers} {body}".replace(id, "ID")
}

data Cast { host: TestClient, red: TestClient, idle: TestClient, stranger: TestClient }

fn body_for(route: Str) -> Text {
  if route.ends_with("/plan") { return plan_body(screening) }
  if route.ends_with("/choice") { `{"setup":"+-+-+-+"}` } else { "" }
}

// Plays a contest until just before its production day, with everyone calling each of its routes
// twice for each night. Returns its path, and what they saw.
fn play_up_to_production(cast: Cast) -> (Text, List<Text>) {
  created = cast.host.post("/contests", `{"name":"March","nights":2}`)
  id = created.text_at("id")
  var seen: List<Text> = [seen_in(created, id)]
  for team in [cast.red, cast.idle] {
    seen.push(seen_in(enter_as(team, "/contests/{id}", team.name), id))
  }

  routes = served_routes().filter(((_, route)) => route.contains(":id"))
  for night in ["1", "1", "2", "2"] {
    for (method, route) in routes {
      for client in [cast.red, cast.idle, cast.stranger, cast.host] {
        if client.name == "idle" and method == "PUT" { continue }
        if client.name == "host" and night == "2" and route.ends_with("/production-day") {
          continue
        }

        path = route.replace(":id", id).replace(":night", night)
        seen.push(
          "{client.name} {method} {route}: {seen_in(client.call(method, path, body_for(route)), id)}"
        )
      }
    }
  }

  ("/contests/{id}", seen)
}

test "until the production day, only your own measurements tell one grinder from another"
    with scenarios {
  set_time_limit(120s)
  with_server(() => {
    cast = Cast {
      host: sign_up("host"),
      red: sign_up("red"),
      idle: sign_up("idle"),
      stranger: sign_up("stranger"),
    }

    plays = List.filled_by(6, _ => play_up_to_production(cast))
    var grinders = Set<Text>()
    for (contest, seen) in plays {
      for at, reply in seen { expect reply == plays[0].1[at] }
      expect cast.red.get("{contest}/report").int_at("measurements.size") == 16
      expect cast.host.post("{contest}/production-day", "").status() == 204
      grinders.add(cast.host.get("{contest}/results").json_at("true_effects"))
    }

    expect grinders.size == plays.size
  })
}

test "neither a rival nor the host can tell what a team tried" with scenarios {
  set_time_limit(120s)
  two_worlds.run(with_server, worlds => {
    host = reach_password_route(sign_up("host"))
    contest = start_contest(host, nights: 2)
    (red, blue) = (new_team(contest, "red"), reach_password_route(new_team(contest, "blue")))
    _ = submit(blue, contest, 1, screening)
    _ = worlds.secretly_either(
      owner: red,
      outsiders: [blue, host, anonymous()],
      () => submit(red, contest, 1, foldover),
      () => submit(red, contest, 1, "+++++++"),
    )
    play_night(host, contest, 1, [])
  })
}

test "until the production day, neither a rival nor the host can tell what a team chose"
    with scenarios {
  set_time_limit(120s)

  // The results are meant to show each team's choice.
  two_worlds.run(with_server, except: ["POST /contests/:id/production-day"], worlds => {
    host = reach_password_route(sign_up("host"))
    contest = start_contest(host, nights: 2)
    (red, blue) = (new_team(contest, "red"), reach_password_route(new_team(contest, "blue")))
    _ = choose(blue, contest, "+++++++")
    _ = worlds.secretly(
      owner: red,
      outsiders: [blue, host, anonymous()],
      () => choose(red, contest, "+++++++"),
    )
    play_night(host, contest, 1, [])
  })
}
