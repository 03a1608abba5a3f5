import server/scenarios { Reply }
import ./designs { foldover, mixed, screening }
import ./scenes {
  new_team, play_night, play_nights, report_at, sign_up, start_contest, submit, team_after,
  with_server,
}

fn group_sizes(reply: Reply) -> List<Int> {
  warnings = json.decode<Report>(reply.body).analysis.warnings
  warnings.filter(warning => warning.kind is :inseparable).map(warning => Int(warning.effects.size))
}

test "a team's own foldover untangles its settings, and a rival's doesn't" with scenarios {
  with_server(() => {
    host = sign_up("host")
    contest = start_contest(host, nights: 3)
    (red, blue) = (new_team(contest, "red"), new_team(contest, "blue"))
    play_nights(host, contest, [red, blue], [screening])
    first_morning = blue.get("{contest}/report")
    expect group_sizes(first_morning) == [4; 7]

    play_night(host, contest, 2, [(red, foldover)])
    expect group_sizes(red.get("{contest}/report")) == [3; 7]
    expect blue.get("{contest}/report").body == first_morning.body
  })
}

test "a report covers the nights that are asked for, each once" with scenarios {
  with_server(() => {
    host = sign_up("host")
    contest = start_contest(host, nights: 4)
    red = new_team(contest, "red")
    expect red.get("{contest}/report").json_at("nights") == "[]"
    play_nights(host, contest, [red], [screening; 3])

    chosen = red.get("{contest}/report?night=3&night=1&night=3")
    expect chosen.json_at("nights") == "[1,3]" and chosen.int_at("measurements.size") == 16
    expect red.get("{contest}/report?night=4").status() == 404
    expect host.get("{contest}/report").status() == 403
  })
}

test "a report is its nights' measurements, end to end in the order that they ran" with scenarios {
  with_server(() => {
    host = sign_up("host")
    contest = start_contest(host, nights: 4)
    red = new_team(contest, "red")
    for (night, plan) in [(4, "+++++++"), (1, screening), (3, "------- -------")] {
      _ = submit(red, contest, night, plan)
    }

    for night in 1..=4 { play_night(host, contest, night, []) }
    by_night = [1, 2, 3, 4].map(night => report_at(red, "{contest}/nights/{night}/report"))
    expect by_night.map(found => found.measurements.size) == [8, 0, 2, 1]

    cases: List<(Text, List<Night>)> = [
      ("", [1, 3, 4]),
      ("?night=4&night=2&night=1&night=4", [1, 4]),
      ("?night=2", []),
    ]
    for (query, nights) in cases {
      found = report_at(red, "{contest}/report{query}")
      expect found.nights == nights
      expect found.measurements == nights.flat_map(night => by_night[night - 1].measurements)
      expect found.analysis == analyze(found.measurements)
    }
  })
}

test "a gap of 1.25 slots either way is shown as the even tenth, 1.2" with scenarios {
  (plan, shown) = each(
    ("+------ ------- +------ +------ +------", "1.2"),
    ("+------ +------ +------ ------- +------", "-1.2"),
  )
  with_server(() => {
    (red, contest) = team_after(sign_up("host"), [plan])
    reply = red.get("{contest}/report")
    expect reply.text_at("analysis.estimates.0.effect") == "wheel_speed"
    expect reply.json_at("analysis.estimates.0.high_ran_later_by") == shown
  })
}

test "both reports are trimmed to the picked effects, and keep their measurements" with scenarios {
  with_server(() => {
    (red, contest) = team_after(sign_up("host"), [mixed])
    cases: List<(Text, List<Int>)> = [
      ("effect=feed_rate&effect=wheel_speed", [0, 2]),
      ("effect=spark_out&effect=spark_out", [6]),
      ("effect=wheel_speed*work_speed", [7]),
    ]
    for path in ["{contest}/report", "{contest}/nights/1/report"] {
      full = report_at(red, path)
      for (query, places) in cases {
        found = report_at(red, "{path}?{query}")
        expect found.nights == [1] and found.measurements == full.measurements
        expect found.analysis.estimates == places.map(at => full.analysis.estimates[at])
        expect found.analysis == analyze(full.measurements, places.map(at => all_effects[at]))
      }

      every_effect = all_effects.reversed().map(effect => "effect={effect}").join("&")
      expect red.get("{path}?{every_effect}").body == red.get(path).body
    }
  })
}

test "effects and nights can be picked together" with scenarios {
  with_server(() => {
    host = sign_up("host")
    (red, contest) = team_after(host, [mixed])
    picks = "effect=feed_rate&effect=wheel_speed"
    first_morning = red.get("{contest}/report?{picks}")
    play_night(host, contest, 2, [(red, screening)])
    expect red.get("{contest}/report?night=1&{picks}").body == first_morning.body

    // One night's report takes its night from the path alone.
    expect red.get("{contest}/nights/1/report?night=2&night=x&{picks}").body == first_morning.body

    both = report_at(red, "{contest}/report?effect=depth_of_cut&effect=feed_rate")
    (feed, depth) = (Effect.main(:feed_rate), Effect.main(:depth_of_cut))
    expect both.nights == [1, 2] and both.measurements.size == 16
    expect both.analysis.estimates.map(found => found.effect) == [feed, depth]
    expect both.analysis.estimates.map(found => found.high_ran_later_by) == [0.5, -1.5]
    expect both.analysis.warnings.map(warning => warning.kind) == [:partly_tangled, :warm_up]
    expect both.analysis.warnings.map(warning => warning.effects) == [[feed, depth], [depth]]
  })
}

test "a trimmed report still tells of every inseparable group" with scenarios {
  with_server(() => {
    (red, contest) = team_after(sign_up("host"), [screening])
    for path in ["{contest}/report", "{contest}/nights/1/report"] {
      expect group_sizes(red.get("{path}?effect=wheel_speed")) == [4; 7]
    }
  })
}
