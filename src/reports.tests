import server/scenarios { Reply, TestClient, anonymous }
import server/two_worlds
import ./analysis { Warning }
import ./designs { foldover, follow_up, mixed, one_at_a_time, screening }
import ./effects { all_effects }
import ./fits { all_terms }
import ./scenes { new_team, renew_password, sign_up, start_contest, submit, with_server }

fn report_at(team: TestClient, path: Str) -> Report { json.decode<Report>(team.get(path).body) }

fn group_sizes(reply: Reply) -> List<Int> {
  warnings = json.decode<Report>(reply.body).analysis.warnings
  warnings.filter(warning => warning.kind is :inseparable).map(warning => Int(warning.effects.size))
}

test "a team's own foldover untangles its settings, and a rival's doesn't" with scenarios {
  with_server(() => {
    host = sign_up("host")
    contest = start_contest(host, nights: 3)
    (red, blue) = (new_team(contest, "red"), new_team(contest, "blue"))
    for team in [red, blue] { _ = submit(team, contest, 1, screening) }
    _ = host.post("{contest}/nights/1/run", "")
    first_morning = blue.get("{contest}/report")
    expect group_sizes(first_morning) == [4; 7]

    _ = submit(red, contest, 2, foldover)
    _ = host.post("{contest}/nights/2/run", "")
    expect group_sizes(red.get("{contest}/report")) == [3; 7]
    expect blue.get("{contest}/report").body == first_morning.body
  })
}

test "a report covers the nights that are asked for, each once" with scenarios {
  with_server(() => {
    host = sign_up("host")
    contest = start_contest(host, nights: 4)
    red = new_team(contest, "red")
    expect red.get("{contest}/report").json_at("nights") == "[]"
    for night in 1..=3 {
      _ = submit(red, contest, night, screening)
      _ = host.post("{contest}/nights/{night}/run", "")
    }

    chosen = red.get("{contest}/report?night=3&night=1&night=3")
    expect chosen.json_at("nights") == "[1,3]" and chosen.int_at("measurements.size") == 16
    expect red.get("{contest}/report?night=4").status() == 404
    expect host.get("{contest}/report").status() == 403
  })
}

test "a report is its nights' measurements, end to end in the order that they ran" with scenarios {
  with_server(() => {
    host = sign_up("host")
    contest = start_contest(host, nights: 4)
    red = new_team(contest, "red")
    for (night, plan) in [(4, "+++++++"), (1, screening), (3, "------- -------")] {
      _ = submit(red, contest, night, plan)
    }

    for night in 1..=4 { _ = host.post("{contest}/nights/{night}/run", "") }
    by_night = [1, 2, 3, 4].map(night => report_at(red, "{contest}/nights/{night}/report"))
    expect by_night.map(found => found.measurements.size) == [8, 0, 2, 1]

    cases: List<(Text, List<Night>)> = [
      ("", [1, 3, 4]),
      ("?night=4&night=2&night=1&night=4", [1, 4]),
      ("?night=2", []),
    ]
    for (query, nights) in cases {
      found = report_at(red, "{contest}/report{query}")
      expect found.nights == nights
      expect found.measurements == nights.flat_map(night => by_night[night - 1].measurements)
      expect found.analysis == analyze(found.measurements)
    }
  })
}

// Returns a team and its contest of six nights, in which these plans have run.
fn team_after(host: TestClient, plans: [Str]) -> (TestClient, Text) {
  contest = start_contest(host, nights: 6)
  red = new_team(contest, "red")
  for at, plan in plans {
    expect submit(red, contest, at + 1, plan).status() == 200
    expect host.post("{contest}/nights/{at + 1}/run", "").status() == 204
  }

  (red, contest)
}

test "a gap of 1.25 slots either way is shown as the even tenth, 1.2" with scenarios {
  (plan, shown) = each(
    ("+------ ------- +------ +------ +------", "1.2"),
    ("+------ +------ +------ ------- +------", "-1.2"),
  )
  with_server(() => {
    (red, contest) = team_after(sign_up("host"), [plan])
    reply = red.get("{contest}/report")
    expect reply.text_at("analysis.estimates.0.effect") == "wheel_speed"
    expect reply.json_at("analysis.estimates.0.high_ran_later_by") == shown
  })
}

test "both reports are trimmed to the picked effects, and keep their measurements" with scenarios {
  with_server(() => {
    (red, contest) = team_after(sign_up("host"), [mixed])
    cases: List<(Text, List<Int>)> = [
      ("effect=feed_rate&effect=wheel_speed", [0, 2]),
      ("effect=spark_out&effect=spark_out", [6]),
      ("effect=wheel_speed*work_speed", [7]),
    ]
    for path in ["{contest}/report", "{contest}/nights/1/report"] {
      full = report_at(red, path)
      for (query, places) in cases {
        found = report_at(red, "{path}?{query}")
        expect found.nights == [1] and found.measurements == full.measurements
        expect found.analysis.estimates == places.map(at => full.analysis.estimates[at])
        expect found.analysis == analyze(full.measurements, places.map(at => all_effects[at]))
      }

      every_effect = all_effects.reversed().map(effect => "effect={effect}").join("&")
      expect red.get("{path}?{every_effect}").body == red.get(path).body
    }
  })
}

test "effects and nights can be picked together" with scenarios {
  with_server(() => {
    host = sign_up("host")
    (red, contest) = team_after(host, [mixed])
    picks = "effect=feed_rate&effect=wheel_speed"
    first_morning = red.get("{contest}/report?{picks}")
    _ = submit(red, contest, 2, screening)
    _ = host.post("{contest}/nights/2/run", "")
    expect red.get("{contest}/report?night=1&{picks}").body == first_morning.body

    // One night's report takes its night from the path alone.
    expect red.get("{contest}/nights/1/report?night=2&night=x&{picks}").body == first_morning.body

    both = report_at(red, "{contest}/report?effect=depth_of_cut&effect=feed_rate")
    (feed, depth) = (Effect.main(:feed_rate), Effect.main(:depth_of_cut))
    expect both.nights == [1, 2] and both.measurements.size == 16
    expect both.analysis.estimates.map(found => found.effect) == [feed, depth]
    expect both.analysis.estimates.map(found => found.high_ran_later_by) == [0.5, -1.5]
    expect both.analysis.warnings.map(warning => warning.kind) == [:partly_tangled, :warm_up]
    expect both.analysis.warnings.map(warning => warning.effects) == [[feed, depth], [depth]]
  })
}

test "a trimmed report still tells of every inseparable group" with scenarios {
  with_server(() => {
    (red, contest) = team_after(sign_up("host"), [screening])
    for path in ["{contest}/report", "{contest}/nights/1/report"] {
      expect group_sizes(red.get("{path}?effect=wheel_speed")) == [4; 7]
    }
  })
}

test "an unknown effect is named, before any 403 or 404" with scenarios {
  with_server(() => {
    host = sign_up("host")
    (red, contest) = team_after(host, [mixed])
    stranger = sign_up("stranger")
    cases = [
      (red, "report?", 200),
      (red, "nights/1/report?", 200),
      (red, "report?night=2&", 404),
      (red, "nights/2/report?", 404),
      (red, "nights/32/report?", 404),
      (red, "nights/first/report?", 404),
      (host, "report?", 403),
      (host, "nights/1/report?", 403),
      (stranger, "report?", 404),
      (stranger, "nights/1/report?", 404),
    ]
    for (caller, page, status) in cases {
      expect caller.get("{contest}/{page}effect=feed_rate").status() == status
      for name in ["feed", "feed_rate*wheel_speed", "warm_up", "", "Feed_rate", `a"b\{name}`] {
        for good in ["", "effect=feed_rate&"] {
          refusal = caller.get("{contest}/{page}{good}effect={name.percent_encode()}")
          expect refusal.status() == 400 and refusal.text_at("error") == "unknown_effect"
          expect refusal.text_at("message").starts_with("\"{name}\" isn't")
        }
      }
    }

    for page in ["report", "nights/1/report"] {
      for name in ["feed_rate", "feed"] {
        expect anonymous().get("{contest}/{page}?effect={name}").status() == 401
      }
    }

    expect red.get("{contest}/report?night=first&effect=feed_rate").text_at("field") == "night"
    expect red.get("{contest}/fit?effect=feed").body == red.get("{contest}/fit").body
  })
}

test "a refusal quotes the first unknown name, and says what it should have been" with scenarios {
  with_server(() => {
    (red, contest) = team_after(sign_up("host"), [mixed])
    for page in ["report", "nights/1/report"] {
      refusal = red.get("{contest}/{page}?effect=feed_rate&effect=speed&effect=feed")
      expect refusal.status() == 400 and refusal.text_at("error") == "unknown_effect"
      expect refusal.text_at("message") == `"speed" isn't an effect as the report spells it.`
    }

    refusal = red.get("{contest}/fit?term=warm_up&term=speed&term=feed")
    expect refusal.status() == 400 and refusal.text_at("error") == "unknown_term"
    expect refusal.text_at("message")
      == `"speed" isn't warm_up, or an effect as the report spells it.`
  })
}

test "both reports ignore a term" with scenarios {
  with_server(() => {
    (red, contest) = team_after(sign_up("host"), [mixed])
    for path in ["{contest}/report", "{contest}/nights/1/report"] {
      expect red.get("{path}?term=speed").body == red.get(path).body
    }
  })
}

test "a fit is made from just the report on its nights, during the contest and after it"
    with scenarios {
  with_server(() => {
    host = sign_up("host")
    contest = start_contest(host, nights: 3)
    (red, blue) = (new_team(contest, "red"), new_team(contest, "blue"))
    for (night, plan) in [(1, screening), (2, foldover)] { _ = submit(red, contest, night, plan) }
    for night in 1..=3 { _ = submit(blue, contest, night, one_at_a_time) }
    _ = host.post("{contest}/nights/1/run", "")
    first_morning = red.get("{contest}/fit")
    for night in 2..=3 { _ = host.post("{contest}/nights/{night}/run", "") }
    expect red.get("{contest}/fit?night=1").body == first_morning.body

    both = red.get("{contest}/fit")
    expect both.json_at("nights") == "[1,2]" and both.int_at("trials") == 16
    expect both.int_at("trials_short") == 15 and both.int_at("spare_trials") == 1
    expect host.post("{contest}/production-day", "").status() == 204
    expect red.get("{contest}/fit").body == both.body

    picks = "term=warm_up&term=wheel_speed*feed_rate&term=feed_rate&term=warm_up"
    picked: List<Term> = [
      :effect(:main(:feed_rate)),
      :effect(:interaction(:wheel_speed, :feed_rate)),
      :warm_up,
    ]
    for team in [red, blue] {
      for nights in ["", "night=3", "night=3&night=2&night=2"] {
        found = report_at(team, "{contest}/report?{nights}")
        for (query, terms) in [("", all_terms), (picks, picked)] {
          expect team.get("{contest}/fit?{nights}&{query}").body
            == json.encode(fit_to(found.nights, found.measurements, terms))
        }
      }
    }
  })
}

test "before any night, a fit has all of its fields, and each figure is null" with scenarios {
  with_server(() => {
    contest = start_contest(sign_up("host"), nights: 1)
    reply = new_team(contest, "red").get("{contest}/fit")
    expect reply.status() == 200
    expect reply.body.starts_with(
      `{"nights":[],"trials":0,"terms":[{"term":"wheel_speed","change_nm":null,`
        + `"standard_error_nm":null,"inseparable_from":["work_speed","feed_rate",`
    )
    expect reply.body.contains(
      `{"term":"warm_up","change_nm":null,"standard_error_nm":null,"inseparable_from":[]}],`
        + `"trials_short":30,"spare_trials":0,"scatter_nm":null,"predictions":[{"setup":"+++++++",`
    )
    expect reply.body.ends_with(
      `{"setup":"-------","roughness_nm":null,"standard_error_nm":null,"times_tried":0}],`
        + `"suggested_setup":null,"warnings":`
        + "{reply.json_at("warnings")}}"
    )
  })
}

const seven_settings = "term=wheel_speed&term=work_speed&term=feed_rate&term=depth_of_cut"
  + "&term=coolant_flow&term=dress_lead&term=spark_out"

data Warned is Json { warnings: List<Warning> }

fn warnings_in(fitted: Reply) -> List<Warning> { json.decode<Warned>(fitted.body).warnings }

// Each warning's kind, and how many effects it names.
fn outline(fitted: Reply) -> Text {
  warnings_in(fitted).map(warning => "{warning.kind.name} {warning.effects.size}").join(", ")
}

test "a fit of one repeated plan warns that its settings are still tangled" with scenarios {
  with_server(() => {
    (red, contest) = team_after(sign_up("host"), [screening; 6])
    tangles = "inseparable 4, ".repeat(7)
    fitted = red.get("{contest}/fit?{seven_settings}")
    expect fitted.int_at("spare_trials") == 40 and fitted.json_at("suggested_setup") != "null"
    expect outline(fitted) == "{tangles}no_warm_up 0"
    expect warnings_in(fitted)[..7] == report_at(red, "{contest}/report").analysis.warnings[..7]

    first_night = red.get("{contest}/fit?{seven_settings}&night=1")
    expect first_night.int_at("spare_trials") == 0
    expect outline(first_night) == "{tangles}few_spare_trials 0, no_warm_up 0"
    expect first_night.text_at("warnings.7.message").contains("may be far off. Run more trials")
    expect first_night.text_at("warnings.8.message").contains("aren't for the warm machine")
  })
}

test "a fit's warnings go as its trials and terms allow" with scenarios {
  with_server(() => {
    (red, contest) = team_after(sign_up("host"), [screening, foldover, follow_up])
    tangles = "inseparable 3, ".repeat(7)
    cases: List<(Text, Int, Text)> = [
      ("night=1&night=2&{seven_settings}", 8, "{tangles}no_warm_up 0"),
      ("night=1&night=2&{seven_settings}&term=warm_up", 7, "{tangles}few_spare_trials 0"),
      ("{seven_settings}&term=warm_up", 15, ""),
      ("", 1, "few_spare_trials 0"),
    ]
    for (query, spare_trials, warnings) in cases {
      fitted = red.get("{contest}/fit?{query}")
      expect fitted.int_at("spare_trials") == spare_trials and outline(fitted) == warnings
    }

    expect red.get("{contest}/fit").json_at("suggested_setup") == "null"
  })
}

test "before any night, a fit warns that nothing can be told apart" with scenarios {
  with_server(() => {
    (red, contest) = team_after(sign_up("host"), [])
    expect outline(red.get("{contest}/fit")) == "inseparable 28, few_spare_trials 0"
  })
}

test "a fit's suggestion doesn't become the team's choice" with scenarios {
  with_server(() => {
    host = sign_up("host")
    contest = start_contest(host, nights: 1)
    red = new_team(contest, "red")
    _ = submit(red, contest, 1, screening)
    _ = host.post("{contest}/nights/1/run", "")
    fitted = red.get("{contest}/fit?term=feed_rate")
    expect fitted.text_at("suggested_setup") == fitted.text_at("predictions.0.setup")
    expect red.get("{contest}/choice").status() == 404
  })
}

test "a fit names an unknown term, and refuses whatever the report does" with scenarios {
  with_server(() => {
    host = sign_up("host")
    contest = start_contest(host, nights: 2)
    (red, stranger) = (new_team(contest, "red"), sign_up("stranger"))
    for name in ["feed", "feed_rate*wheel_speed", "Warm_up", "", `a"b\{term}`, `{name}`] {
      refusal = red.get("{contest}/fit?term=warm_up&term={name.percent_encode()}")
      expect refusal.status() == 400 and refusal.text_at("error") == "unknown_term"
      expect refusal.text_at("message").starts_with("\"{name}\" isn't")
    }

    cases = [
      (red, "night=1", 404),
      (red, "night=32", 400),
      (red, "night=first", 400),
      (host, "", 403),
      (stranger, "", 404),
      (anonymous(), "", 401),
    ]
    for (caller, query, status) in cases {
      refusal = caller.get("{contest}/fit?{query}")
      expect refusal.status() == status
      expect refusal.body == caller.get("{contest}/report?{query}").body
    }
  })
}

test "neither a rival nor the host can tell what a team tried" with scenarios {
  set_time_limit(120s)
  two_worlds.run(with_server, worlds => {
    host = renew_password(sign_up("host"))
    contest = start_contest(host, nights: 2)
    (red, blue) = (new_team(contest, "red"), renew_password(new_team(contest, "blue")))
    _ = submit(blue, contest, 1, screening)
    _ = worlds.secretly_either(
      owner: red,
      outsiders: [blue, host, anonymous()],
      () => submit(red, contest, 1, foldover),
      () => submit(red, contest, 1, "+++++++"),
    )
    _ = host.post("{contest}/nights/1/run", "")
  })
}
