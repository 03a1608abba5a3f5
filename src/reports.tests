import server/scenarios { Reply, TestClient, anonymous }
import server/two_worlds
import ./designs { foldover, screening }
import ./scenes { new_team, sign_up, start_contest, submit, with_server }

fn report_at(team: TestClient, path: Str) -> Report { json.decode<Report>(team.get(path).body) }

fn group_sizes(reply: Reply) -> List<Int> {
  warnings = json.decode<Report>(reply.body).analysis.warnings
  warnings.filter(warning => warning.kind is :inseparable).map(warning => Int(warning.effects.size))
}

test "a team's own foldover untangles its settings, and a rival's doesn't" with scenarios {
  with_server(() => {
    host = sign_up("host")
    contest = start_contest(host, nights: 3)
    (red, blue) = (new_team(contest, "red"), new_team(contest, "blue"))
    for team in [red, blue] { _ = submit(team, contest, 1, screening) }
    _ = host.post("{contest}/nights/1/run", "")
    first_morning = blue.get("{contest}/report")
    expect group_sizes(first_morning) == [4; 7]

    _ = submit(red, contest, 2, foldover)
    _ = host.post("{contest}/nights/2/run", "")
    expect group_sizes(red.get("{contest}/report")) == [3; 7]
    expect blue.get("{contest}/report").body == first_morning.body
  })
}

test "a report covers the nights that are asked for, each once" with scenarios {
  with_server(() => {
    host = sign_up("host")
    contest = start_contest(host, nights: 4)
    red = new_team(contest, "red")
    expect red.get("{contest}/report").json_at("nights") == "[]"
    for night in 1..=3 {
      _ = submit(red, contest, night, screening)
      _ = host.post("{contest}/nights/{night}/run", "")
    }

    chosen = red.get("{contest}/report?night=3&night=1&night=3")
    expect chosen.json_at("nights") == "[1,3]" and chosen.int_at("measurements.size") == 16
    expect red.get("{contest}/report?night=4").status() == 404
    expect host.get("{contest}/report").status() == 403
  })
}

test "a report is its nights' measurements, end to end in the order that they ran" with scenarios {
  with_server(() => {
    host = sign_up("host")
    contest = start_contest(host, nights: 4)
    red = new_team(contest, "red")
    for (night, plan) in [(4, "+++++++"), (1, screening), (3, "------- -------")] {
      _ = submit(red, contest, night, plan)
    }

    for night in 1..=4 { _ = host.post("{contest}/nights/{night}/run", "") }
    by_night = [1, 2, 3, 4].map(night => report_at(red, "{contest}/nights/{night}/report"))
    expect by_night.map(found => found.measurements.size) == [8, 0, 2, 1]

    cases: List<(Text, List<Night>)> = [
      ("", [1, 3, 4]),
      ("?night=4&night=2&night=1&night=4", [1, 4]),
      ("?night=2", []),
    ]
    for (query, nights) in cases {
      found = report_at(red, "{contest}/report{query}")
      expect found.nights == nights
      expect found.measurements == nights.flat_map(night => by_night[night - 1].measurements)
      expect found.analysis == analyze(found.measurements)
    }
  })
}

test "neither a rival nor the host can tell what a team tried" with scenarios {
  set_time_limit(120s)
  two_worlds.run(with_server, worlds => {
    host = sign_up("host")
    contest = start_contest(host, nights: 2)
    (red, blue) = (new_team(contest, "red"), new_team(contest, "blue"))
    _ = submit(blue, contest, 1, screening)
    _ = worlds.secretly_either(
      owner: red,
      outsiders: [blue, host, anonymous()],
      () => submit(red, contest, 1, foldover),
      () => submit(red, contest, 1, "+++++++"),
    )
    _ = host.post("{contest}/nights/1/run", "")
  })
}
