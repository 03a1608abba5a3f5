import json
import tasks
import time
import server/scenarios {
  TestClient, anonymous, becomes_true, kill, move_clock, set_disk_fault, start, wait,
}
import ./designs { foldover, screening }
import ./production { Results }
import ./scenes {
  choose, enter_as, finish_contest, log_in, new_team, play_night, play_nights, report_at, sign_up,
  start_contest, submit, with_server,
}
import ./trials { Setup, all_setups }

fn trials_run(team: TestClient, contest: Str, night: Int) -> Text {
  report = report_at(team, "{contest}/nights/{night}/report")
  report.measurements.map(trial => "{trial.setup}").join(" ")
}

test "each team's own plan runs in its order, and only on its night" with scenarios {
  with_server(() => {
    host = sign_up("host")
    contest = start_contest(host, nights: 2)
    (red, blue) = (new_team(contest, "red"), new_team(contest, "blue"))
    _ = submit(red, contest, 2, screening)
    _ = submit(blue, contest, 2, foldover)
    play_night(host, contest, 1, [(red, "+++++++ ------- +++++++")])
    expect trials_run(red, contest, 1) == "+++++++ ------- +++++++"
    expect trials_run(blue, contest, 1) == ""
    expect blue.get("{contest}/nights/2/report").status() == 404
    expect blue.get(contest).int_at("next_night") == 2

    play_night(host, contest, 2, [])
    expect trials_run(red, contest, 2) == screening and trials_run(blue, contest, 2) == foldover
  })
}

// If the noise repeated, a team that ran a plan again would learn nothing, and be surer of it.
test "the same plan gets fresh noise on each night, and for each team" with scenarios {
  with_server(() => {
    host = sign_up("host")
    contest = start_contest(host, nights: 2)
    teams = [new_team(contest, "red"), new_team(contest, "blue")]
    play_nights(host, contest, teams, [screening; 2])
    var runs = Set<Text>()
    for night in [1, 2] {
      for team in teams {
        runs.add(team.get("{contest}/nights/{night}/report").json_at("measurements"))
      }
    }

    expect runs.size == 4
  })
}

test "only the host runs a night, once and in turn" with scenarios {
  with_server(() => {
    host = sign_up("host")
    contest = start_contest(host, nights: 2)
    red = new_team(contest, "red")
    expect red.post("{contest}/nights/1/run", "").status() == 403
    statuses = [2, 1, 1, 2, 3].map(night => host.post("{contest}/nights/{night}/run", "").status())
    expect statuses == [409, 204, 409, 204, 409]
    expect submit(red, contest, 2, screening).text_at("error") == "night_has_run"
  })
}

test "a plan that races the shift either runs whole or is refused" with scenarios {
  with_server(() => {
    host = sign_up("host")
    contest = start_contest(host, nights: 2)
    red = new_team(contest, "red")
    _ = submit(red, contest, 1, screening)
    statuses = simulate(only: [], () => tasks.map_index(3, task => {
      reply = if task == 0 {
        submit(red, contest, 1, foldover)
      } else {
        host.post("{contest}/nights/1/run", "")
      }

      reply.status()
    }))

    expect statuses[0] is 200 | 409 and statuses[1..].sorted() == [204, 409]
    expect trials_run(red, contest, 1) == if statuses[0] == 200 { foldover } else { screening }
  })
}

test "whatever fails, a night runs for every team or for none, and never twice" with scenarios {
  with_server(() => {
    host = sign_up("host")
    contest = start_contest(host, nights: 2)
    teams = [new_team(contest, "red"), new_team(contest, "blue")]
    for team in teams { _ = submit(team, contest, 1, "+++++++ -------") }
    first_try = simulate(() => host.post("{contest}/nights/1/run", ""))

    has_run = host.get(contest).int_at("next_night") == 2
    if first_try.end is :status(204) { expect has_run }
    expect host.post("{contest}/nights/1/run", "").status() == if has_run { 409 } else { 204 }
    for team in teams { expect trials_run(team, contest, 1) == "+++++++ -------" }
  })
}

test "the production day scores each team's last choice, and ends the contest" with scenarios {
  with_server(() => {
    host = sign_up("host")
    contest = start_contest(host, nights: 1)
    (red, blue) = (new_team(contest, "red"), new_team(contest, "blue"))
    idle = new_team(contest, "idle")
    _ = choose(red, contest, "-------")
    for team in [red, blue] { _ = choose(team, contest, "++-+--+") }
    expect red.get("{contest}/choice").text_at("setup") == "++-+--+"
    expect idle.get("{contest}/choice").status() == 404
    expect host.post("{contest}/production-day", "").text_at("error") == "nights_left"
    play_night(host, contest, 1, [])
    expect host.get("{contest}/results").status() == 404
    expect red.post("{contest}/production-day", "").status() == 403
    expect host.post("{contest}/production-day", "").status() == 204

    results = json.decode<Results>(idle.get("{contest}/results").body)
    expect results.standings.map(row => "{row.place} {row.team} {row.setup}").sorted()
      == ["1 blue ++-+--+", "1 red ++-+--+"]
    expect results.unscored_teams == ["idle"]
    expect sign_up("stranger").get("{contest}/results").status() == 404
    too_late = [
      choose(idle, contest, "-------"),
      enter_as(host, contest, "late"),
      host.post("{contest}/production-day", ""),
    ]
    expect too_late.all(reply => reply.text_at("error") == "contest_over")
  })
}

// Works out a roughness as a player would, from what the results reveal.
fn predict(results: Results, setup: Setup, slot: Int) -> Int {
  doubled = results.true_effects.sum(known => if known.effect.is_high(setup) {
    known.change_nm
  } else {
    -known.change_nm
  })

  500 + doubled / 2 + results.warming_nm_per_trial * (slot - 1)
}

fn explains(results: Results, team: TestClient, contest: Str) -> Bool {
  measured = report_at(team, "{contest}/report").measurements
  measured.all(trial => (trial.roughness - predict(results, trial.setup, trial.slot)).abs() <= 24)
}

// The mean of a setup's rejects over all possible days. A ring scatters by the sum of three numbers
// from -40 to 40, and the machine is fully warm after 175 rings. One day's count has a standard
// deviation of at most 23.
fn expected_rejects(results: Results, setup: Setup) -> Int {
  var ways = 0
  for slot in 1..=8 {
    rings = if slot < 8 { 25 } else { 1_825 }
    margin = results.limit_nm - predict(results, setup, slot)
    for first_two in -80..=80 {
      ways += rings * (81 - first_two.abs()) * (40 + first_two - margin).clamp(0, 81)
    }
  }

  ways / 81.pow(3)
}

test "the grinder that's revealed explains every team's measurements" with scenarios {
  with_server(() => {
    host = sign_up("host")
    contest = start_contest(host, nights: 2)
    teams = [new_team(contest, "red"), new_team(contest, "blue")]
    play_nights(host, contest, teams, [screening, foldover])
    results = finish_contest(host, contest)
    expect all_setups().map(setup => predict(results, setup, 1)).min()
      == predict(results, results.best_setup, 1)
    for team in teams {
      expect team.get("{contest}/report").int_at("measurements.size") == 16
      expect explains(results, team, contest)
    }
  })
}

// Returns a contest that's ready for its production day. Each account has entered under the name
// that's before it, and made the choice that's after it.
fn contest_with_choices(host: TestClient, entries: [(Text, TestClient, Text?)]) -> Text {
  contest = start_contest(host, nights: 1)
  for (name, team, choice) in entries {
    expect enter_as(team, contest, name).status() == 201
    if choice is some(signs) { expect choose(team, contest, signs).status() == 200 }
  }

  play_nights(host, contest, entries.map(entry => entry.1), [screening])
  contest
}

test "each team is scored on its own choice in that contest, on that contest's grinder"
    with scenarios {
  with_server(() => {
    host = sign_up("host")
    (ann, bo, cy, di) = (sign_up("ann"), sign_up("bo"), sign_up("cy"), sign_up("di"))

    // The teams' names aren't in the order of their accounts, and both contests are open at once.
    march = contest_with_choices(host, [
      ("c", ann, "+++++++"),
      ("d", bo, none),
      ("a", cy, "-------"),
      ("b", di, "+-+-+-+"),
    ])
    april =
      contest_with_choices(host, [("a", ann, none), ("b", bo, "++--++-"), ("c", cy, "-+-+-+-")])
    for (contest, scored, unscored) in [
      (march, "a -------, b +-+-+-+, c +++++++", "d"),
      (april, "b ++--++-, c -+-+-+-", "a"),
    ] {
      results = finish_contest(host, contest)
      expect results.standings.map(row => "{row.team} {row.setup}").sorted().join(", ") == scored
      expect results.unscored_teams == [unscored]
      expect explains(results, ann, contest)
      for row in results.standings {
        expect (row.rejects - expected_rejects(results, row.setup)).abs() <= 100
      }
    }
  })
}

// A scene begins at 09:00 on this day.
const tonight = `{"name":"March","nights":2,"first_shift":"2027-03-01T22:00:00Z"}`

fn skip(time: Duration) {
  move_clock(time)
  wait(5s)
}

test "by the clock, a shift runs each day, and the host can't hurry it" with scenarios {
  with_server(() => {
    host = sign_up("host")
    contest = "/contests/{host.post("/contests", tonight).text_at("id")}"
    red = new_team(contest, "red")
    _ = submit(red, contest, 1, screening)
    expect host.post("{contest}/nights/1/run", "").text_at("error") == "runs_by_clock"
    skip(12h + 58m)
    expect red.get(contest).int_at("next_night") == 1
    skip(2m)
    expect trials_run(red, contest, 1) == screening
    expect red.get(contest).text_at("next_shift").starts_with("2027-03-02T22:00:00")
    skip(24h)
    expect trials_run(red, contest, 2) == "" and red.get("{contest}/results").status() == 404
    skip(24h)
    expect red.get("{contest}/results").status() == 200
    expect host.post("/contests", tonight).status() == 400
  })
}

test "shifts that fell due while the server was down run when it's back" with scenarios {
  with_server(() => {
    contest = "/contests/{sign_up("host").post("/contests", tonight).text_at("id")}"
    red = new_team(contest, "red")
    for at, plan in [screening, foldover] { _ = submit(red, contest, at + 1, plan) }
    kill()
    skip(48h)
    start([])
    wait(5s)
    expect trials_run(red, contest, 1) == screening and trials_run(red, contest, 2) == foldover
    expect red.get(contest).text_at("next_shift").starts_with("2027-03-03T22:00:00")
  })
}

test "the clock runs the longest contest to its end, a night a day" with scenarios {
  set_time_limit(120s)
  with_server(() => {
    month = `{"name":"March","nights":31,"first_shift":"2027-03-01T22:00:00Z"}`
    contest = "/contests/{sign_up("host").post("/contests", month).text_at("id")}"
    var red = new_team(contest, "red")
    expect choose(red, contest, "+++++++").status() == 200
    for night in 1..=31 {
      expect red.get(contest).int_at("next_night") == night
      expect submit(red, contest, night, screening).status() == 200
      skip(24h)

      // A login lasts 30 days, which is less than this contest.
      if night == 30 {
        expect red.get(contest).status() == 401
        red = log_in("red")
      }

      expect trials_run(red, contest, night) == screening
    }

    expect red.get("{contest}/results").status() == 404
    skip(24h)
    expect red.get("{contest}/results").text_at("standings.0.team") == "red"
  })
}

fn health() -> Int { anonymous().get("/healthz").status() }

test "the server is unhealthy while a night or the production day is over a minute late"
    with scenarios {
  with_server(() => {
    host = sign_up("host")
    _ = start_contest(host, nights: 1, name: "Run by its host")
    contest = "/contests/{host.post("/contests", tonight).text_at("id")}"
    for _ in ["night 1", "night 2", "the production day"] {
      due = host.get(contest).text_at("next_shift")
      set_disk_fault(:full)
      move_clock((time.parse(due) else panic("that's a time")) - Clock.now())
      wait(30s)
      expect health() == 200
      wait(60s)
      unhealthy = anonymous().get("/healthz")
      expect unhealthy.status() == 503
      expect not unhealthy.contains("March")
        and not unhealthy.contains(contest.trim_prefix("/contests/"))
      expect host.get(contest).text_at("next_shift") == due

      set_disk_fault(:ok)
      expect becomes_true(2m, () => not host.get(contest).contains(due))
      wait(1s)
      expect health() == 200
    }

    skip(48h)
    expect host.get("{contest}/results").status() == 200 and health() == 200
  })
}

type Seconds = Int where 1 <= it <= 100
type FirstShifts = List<Seconds> where 1 <= it.size <= 4

// It asks often enough to get an answer that the library has kept from before the minute was up.
test "the server never calls itself healthy while any contest's shift is over a minute late" (
  first_shifts: FirstShifts,
) with scenarios {
  set_time_limit(120s)
  with_server(() => {
    host = sign_up("host")
    times = first_shifts.map(seconds => Clock.now() + 1m + 1s * seconds)
    for due in times {
      body = json.object().put("name", "March").put("first_shift", "{due}").finish()
      expect host.post("/contests", body).status() == 201
    }

    set_disk_fault(:full)
    earliest = times.min() else panic("there's a contest")
    wait(earliest + 59s - Clock.now())
    while Clock.now() - earliest < 61s {
      late_by = Clock.now() - earliest
      status = health()
      if late_by > 60s { expect status == 503 }
      if Clock.now() - earliest < 59_750ms { expect status == 200 }
      wait(70ms)
    }
  })
}
