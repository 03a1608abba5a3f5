// Tests of the whole server, which find each route by themselves.
import json
import server/access_test { Customer }
import server/request_search
import server/scenarios { TestClient }
import ./scenes { log_in, sign_up, start_contest, submit, with_server }

// Hosts and enters a contest, and plays its first night.
fn begin_playing(owner: TestClient, name: Str, nights: Int) -> Text {
  contest = start_contest(owner, nights, name)
  expect owner.post("{contest}/teams", json.object().put("name", name).finish()).status() == 201
  for night in 1..=nights {
    expect submit(owner, contest, night, "------- +++++++").status() == 200
  }

  expect owner.post("{contest}/nights/1/run", "").status() == 204
  for page in ["plan", "report"] {
    expect owner.get("{contest}/nights/1/{page}").status() == 200
  }

  expect owner.put("{contest}/choice", `{"setup":"+++++++"}`).status() == 200
  contest
}

// A customer has one contest that's over, and one that's under way.
fn set_up_customer(name: Str) -> Customer {
  (owner, spare) = (sign_up(name), log_in(name))
  finished = begin_playing(owner, name, nights: 1)
  expect owner.post("{finished}/production-day", "").status() == 204
  expect owner.get("{finished}/results").status() == 200
  _ = begin_playing(owner, name, nights: 2)
  Customer { people: [owner], leavers: [(spare, spare.new_request("POST", "/logout", ""))] }
}

test "each route keeps customers apart" with scenarios {
  set_time_limit(5m)

  // A contest's id is its invitation, so it lets anyone enter.
  access_test.run(with_server, set_up_customer, [:shared_input("POST /contests/:id/teams", "id")])
}

test "no sequence of requests breaks a rule" (seed: request_search.Seed) with scenarios {
  request_search.run(with_server, seed, set_up_customer)
}
