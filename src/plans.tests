import server/scenarios { kill, start }
import ./designs { screening }
import ./scenes { new_team, plan_body, sign_up, start_contest, submit, with_server }

test "a team's latest plan is kept, in its order, through a crash" with scenarios {
  with_server(() => {
    contest = start_contest(sign_up("host"), nights: 2)
    red = new_team(contest, "red")
    expect submit(red, contest, 2, screening).status() == 200
    expect submit(red, contest, 2, "+++++++ ------- +++++++").status() == 200
    kill()
    start([])
    expect red.get("{contest}/nights/2/plan").body == plan_body("+++++++ ------- +++++++")
    expect red.get("{contest}/nights/1/plan").status() == 404
  })
}

test "a plan that's too long, empty or misspelled is refused whole" with scenarios {
  with_server(() => {
    contest = start_contest(sign_up("host"), nights: 2)
    red = new_team(contest, "red")
    expect submit(red, contest, 1, screening).status() == 200
    for plan in ["------- {screening}", "", "+++++++ +++"] {
      expect submit(red, contest, 1, plan).status() == 400
    }

    expect red.get("{contest}/nights/1/plan").body == plan_body(screening)
    for night in [0, 3, 32] {
      expect submit(red, contest, night, screening).status() == 404
    }
  })
}

test "only a team can plan, and nobody else sees its plan" with scenarios {
  with_server(() => {
    host = sign_up("host")
    contest = start_contest(host, nights: 2)
    (red, blue) = (new_team(contest, "red"), new_team(contest, "blue"))
    expect submit(host, contest, 1, screening).status() == 403
    expect submit(sign_up("stranger"), contest, 1, screening).status() == 404
    expect submit(red, contest, 1, screening).status() == 200
    for other in [host, blue] { expect other.get("{contest}/nights/1/plan").status() == 404 }
  })
}
