import server/scenarios { anonymous }
import ./scenes { new_team, sign_up, start_contest, with_server }

test "a contest lasts a month, unless its host asks for fewer nights" with scenarios {
  with_server(() => {
    host = sign_up("host")
    expect host.post("/contests", `{"name":"March"}`).int_at("nights") == 30
    expect host.post("/contests", `{"name":"Workshop","nights":3}`).int_at("nights") == 3
    for body in [`{"name":" "}`, `{"name":"a","nights":0}`, `{"name":"a","nights":32}`] {
      expect host.post("/contests", body).status() == 400
    }

    expect anonymous().post("/contests", `{"name":"March"}`).status() == 401
  })
}

test "only its host and its teams see a contest" with scenarios {
  with_server(() => {
    (host, stranger) = (sign_up("host"), sign_up("stranger"))
    contest = start_contest(host, nights: 2)
    red = new_team(contest, "red")
    expect host.post("{contest}/teams", `{"name":"blue"}`).status() == 201
    for client in [host, red] {
      expect client.get(contest).json_at("teams") == `["blue","red"]`
      expect client.get("/contests").int_at("contests.size") == 1
    }

    expect stranger.get(contest).status() == 404
    expect stranger.get("/contests").int_at("contests.size") == 0
  })
}

test "a team enters once, under a name of its own" with scenarios {
  with_server(() => {
    contest = start_contest(sign_up("host"), nights: 2)
    (red, blue) = (new_team(contest, "red"), sign_up("blue"))
    expect red.post("{contest}/teams", `{"name":"pink"}`).text_at("error") == "already_entered"
    expect blue.post("{contest}/teams", `{"name":" RED"}`).text_at("error") == "name_taken"
    expect blue.post("/contests/unknown/teams", `{"name":"blue"}`).status() == 404
  })
}

test "a name can't be invisible, or differ from a rival's only in what's invisible" with scenarios {
  with_server(() => {
    host = sign_up("host")
    contest = start_contest(host, nights: 2)
    _ = new_team(contest, "red")
    expect host.post("{contest}/teams", `{"name":"red\u200b"}`).status() == 409
    expect host.post("{contest}/teams", `{"name":"\u00ad"}`).status() == 400
    expect host.post("/contests", `{"name":"\u00ad"}`).status() == 400
  })
}
