// Tests of the whole server, which find each route by themselves.
import json
import server/access_test { Customer }
import server/request_search
import server/scenarios
import ./scenes { log_in, sign_up, start_contest, submit, with_server }

fn set_up_customer(name: Str) -> Customer {
  (owner, spare) = (sign_up(name), log_in(name))
  contest = start_contest(owner, nights: 2, name: name)
  expect owner.post("{contest}/teams", json.object().put("name", name).finish()).status() == 201
  for night in 1..=2 {
    expect submit(owner, contest, night, "------- +++++++").status() == 200
  }

  expect owner.post("{contest}/nights/1/run", "").status() == 204
  for page in ["plan", "report"] {
    expect owner.get("{contest}/nights/1/{page}").status() == 200
  }

  Customer { people: [owner], leavers: [(spare, spare.new_request("POST", "/logout", ""))] }
}

test "each route keeps customers apart" with scenarios {
  set_time_limit(5m)

  // A contest's id is its invitation, so it lets anyone enter.
  access_test.run(with_server, set_up_customer, [:shared_input("POST /contests/:id/teams", "id")])
}

test "no sequence of requests breaks a rule" (seed: request_search.Seed) with scenarios {
  request_search.run(with_server, seed, set_up_customer)
}
