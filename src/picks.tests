import server/scenarios { anonymous }
import ./designs { mixed }
import ./scenes { new_team, sign_up, start_contest, team_after, with_server }

test "an unknown effect is named, before any 403 or 404" with scenarios {
  with_server(() => {
    host = sign_up("host")
    (red, contest) = team_after(host, [mixed])
    stranger = sign_up("stranger")
    cases = [
      (red, "report?", 200),
      (red, "nights/1/report?", 200),
      (red, "report?night=2&", 404),
      (red, "nights/2/report?", 404),
      (red, "nights/32/report?", 404),
      (red, "nights/first/report?", 404),
      (host, "report?", 403),
      (host, "nights/1/report?", 403),
      (stranger, "report?", 404),
      (stranger, "nights/1/report?", 404),
    ]
    for (caller, page, status) in cases {
      expect caller.get("{contest}/{page}effect=feed_rate").status() == status
      for name in ["feed", "feed_rate*wheel_speed", "warm_up", "", "Feed_rate", `a"b\{name}`] {
        for good in ["", "effect=feed_rate&"] {
          refusal = caller.get("{contest}/{page}{good}effect={name.percent_encode()}")
          expect refusal.status() == 400 and refusal.text_at("error") == "unknown_effect"
          expect refusal.text_at("message").starts_with("\"{name}\" isn't")
        }
      }
    }

    for page in ["report", "nights/1/report"] {
      for name in ["feed_rate", "feed"] {
        expect anonymous().get("{contest}/{page}?effect={name}").status() == 401
      }
    }

    expect red.get("{contest}/report?night=first&effect=feed_rate").text_at("field") == "night"
    expect red.get("{contest}/fit?effect=feed").body == red.get("{contest}/fit").body
  })
}

test "a refusal quotes the first unknown name, and says what it should have been" with scenarios {
  with_server(() => {
    (red, contest) = team_after(sign_up("host"), [mixed])
    for page in ["report", "nights/1/report"] {
      refusal = red.get("{contest}/{page}?effect=feed_rate&effect=speed&effect=feed")
      expect refusal.status() == 400 and refusal.text_at("error") == "unknown_effect"
      expect refusal.text_at("message") == `"speed" isn't an effect as the report spells it.`
    }

    refusal = red.get("{contest}/fit?term=warm_up&term=speed&term=feed")
    expect refusal.status() == 400 and refusal.text_at("error") == "unknown_term"
    expect refusal.text_at("message")
      == `"speed" isn't warm_up, or an effect as the report spells it.`
  })
}

test "both reports ignore a term" with scenarios {
  with_server(() => {
    (red, contest) = team_after(sign_up("host"), [mixed])
    for path in ["{contest}/report", "{contest}/nights/1/report"] {
      expect red.get("{path}?term=speed").body == red.get(path).body
    }
  })
}

test "a fit names an unknown term, and refuses whatever the report does" with scenarios {
  with_server(() => {
    host = sign_up("host")
    contest = start_contest(host, nights: 2)
    (red, stranger) = (new_team(contest, "red"), sign_up("stranger"))
    for name in ["feed", "feed_rate*wheel_speed", "Warm_up", "", `a"b\{term}`, `{name}`] {
      refusal = red.get("{contest}/fit?term=warm_up&term={name.percent_encode()}")
      expect refusal.status() == 400 and refusal.text_at("error") == "unknown_term"
      expect refusal.text_at("message").starts_with("\"{name}\" isn't")
    }

    cases = [
      (red, "night=1", 404),
      (red, "night=32", 400),
      (red, "night=first", 400),
      (host, "", 403),
      (stranger, "", 404),
      (anonymous(), "", 401),
    ]
    for (caller, query, status) in cases {
      refusal = caller.get("{contest}/fit?{query}")
      expect refusal.status() == status
      expect refusal.body == caller.get("{contest}/report?{query}").body
    }
  })
}
