import json { Json }
import server/scenarios { Reply }
import ./designs { foldover, follow_up, one_at_a_time, screening }
import ./fits { all_terms }
import ./scenes {
  finish_contest, new_team, play_night, report_at, sign_up, start_contest, submit, team_after,
  with_server,
}
import ./warnings { Warning }

test "a fit is made from just the report on its nights, during the contest and after it"
    with scenarios {
  with_server(() => {
    host = sign_up("host")
    contest = start_contest(host, nights: 3)
    (red, blue) = (new_team(contest, "red"), new_team(contest, "blue"))
    for (night, plan) in [(1, screening), (2, foldover)] { _ = submit(red, contest, night, plan) }
    play_night(host, contest, 1, [(blue, one_at_a_time)])
    first_morning = red.get("{contest}/fit")
    for night in 2..=3 { play_night(host, contest, night, [(blue, one_at_a_time)]) }
    expect red.get("{contest}/fit?night=1").body == first_morning.body

    both = red.get("{contest}/fit")
    expect both.json_at("nights") == "[1,2]" and both.int_at("trials") == 16
    expect both.int_at("trials_short") == 15 and both.int_at("spare_trials") == 1
    _ = finish_contest(host, contest)
    expect red.get("{contest}/fit").body == both.body

    picks = "term=warm_up&term=wheel_speed*feed_rate&term=feed_rate&term=warm_up"
    picked: List<Term> = [
      :effect(:main(:feed_rate)),
      :effect(:interaction(:wheel_speed, :feed_rate)),
      :warm_up,
    ]
    for team in [red, blue] {
      for nights in ["", "night=3", "night=3&night=2&night=2"] {
        found = report_at(team, "{contest}/report?{nights}")
        for (query, terms) in [("", all_terms), (picks, picked)] {
          expect team.get("{contest}/fit?{nights}&{query}").body
            == json.encode(fit_to(found.nights, found.measurements, terms))
        }
      }
    }
  })
}

test "before any night, a fit has all of its fields, and each figure is null" with scenarios {
  with_server(() => {
    contest = start_contest(sign_up("host"), nights: 1)
    reply = new_team(contest, "red").get("{contest}/fit")
    expect reply.status() == 200
    expect reply.body.starts_with(
      `{"nights":[],"trials":0,"terms":[{"term":"wheel_speed","change_nm":null,`
        + `"standard_error_nm":null,"inseparable_from":["work_speed","feed_rate",`
    )
    expect reply.body.contains(
      `{"term":"warm_up","change_nm":null,"standard_error_nm":null,"inseparable_from":[]}],`
        + `"trials_short":30,"spare_trials":0,"scatter_nm":null,"predictions":[{"setup":"+++++++",`
    )
    expect reply.body.ends_with(
      `{"setup":"-------","roughness_nm":null,"standard_error_nm":null,"times_tried":0}],`
        + `"suggested_setup":null,"warnings":`
        + "{reply.json_at("warnings")}}"
    )
  })
}

const seven_settings = "term=wheel_speed&term=work_speed&term=feed_rate&term=depth_of_cut"
  + "&term=coolant_flow&term=dress_lead&term=spark_out"

data Warned is Json { warnings: List<Warning> }

fn warnings_in(fitted: Reply) -> List<Warning> { json.decode<Warned>(fitted.body).warnings }

// Each warning's kind, and how many effects it names.
fn outline(fitted: Reply) -> Text {
  warnings_in(fitted).map(warning => "{warning.kind.name} {warning.effects.size}").join(", ")
}

test "a fit of one repeated plan warns that its settings are still tangled" with scenarios {
  with_server(() => {
    (red, contest) = team_after(sign_up("host"), [screening; 6])
    tangles = "inseparable 4, ".repeat(7)
    fitted = red.get("{contest}/fit?{seven_settings}")
    expect fitted.int_at("spare_trials") == 40 and fitted.json_at("suggested_setup") != "null"
    expect outline(fitted) == "{tangles}no_warm_up 0"
    expect warnings_in(fitted)[..7] == report_at(red, "{contest}/report").analysis.warnings[..7]

    first_night = red.get("{contest}/fit?{seven_settings}&night=1")
    expect first_night.int_at("spare_trials") == 0
    expect outline(first_night) == "{tangles}few_spare_trials 0, no_warm_up 0"
    expect first_night.text_at("warnings.7.message").contains("may be far off. Run more trials")
    expect first_night.text_at("warnings.8.message").contains("aren't for the warm machine")
  })
}

test "a fit's warnings go as its trials and terms allow" with scenarios {
  with_server(() => {
    (red, contest) = team_after(sign_up("host"), [screening, foldover, follow_up])
    tangles = "inseparable 3, ".repeat(7)
    cases: List<(Text, Int, Text)> = [
      ("night=1&night=2&{seven_settings}", 8, "{tangles}no_warm_up 0"),
      ("night=1&night=2&{seven_settings}&term=warm_up", 7, "{tangles}few_spare_trials 0"),
      ("{seven_settings}&term=warm_up", 15, ""),
      ("", 1, "few_spare_trials 0"),
    ]
    for (query, spare_trials, warnings) in cases {
      fitted = red.get("{contest}/fit?{query}")
      expect fitted.int_at("spare_trials") == spare_trials and outline(fitted) == warnings
    }

    expect red.get("{contest}/fit").json_at("suggested_setup") == "null"
  })
}

test "before any night, a fit warns that nothing can be told apart" with scenarios {
  with_server(() => {
    (red, contest) = team_after(sign_up("host"), [])
    expect outline(red.get("{contest}/fit")) == "inseparable 28, few_spare_trials 0"
  })
}

test "a fit's suggestion doesn't become the team's choice" with scenarios {
  with_server(() => {
    host = sign_up("host")
    contest = start_contest(host, nights: 1)
    red = new_team(contest, "red")
    play_night(host, contest, 1, [(red, screening)])
    fitted = red.get("{contest}/fit?term=feed_rate")
    expect fitted.text_at("suggested_setup") == fitted.text_at("predictions.0.setup")
    expect red.get("{contest}/choice").status() == 404
  })
}
