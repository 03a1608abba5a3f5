import server/scenarios { anonymous }
import ./scenes { sign_up, with_server }

test "a contest lasts a month, unless its host asks for fewer nights" with scenarios {
  with_server(() => {
    host = sign_up("host")
    expect host.post("/contests", `{"name":"March"}`).int_at("nights") == 30
    expect host.post("/contests", `{"name":"Workshop","nights":3}`).int_at("nights") == 3
    for body in [`{"name":" "}`, `{"name":"a","nights":0}`, `{"name":"a","nights":32}`] {
      expect host.post("/contests", body).status() == 400
    }

    expect anonymous().post("/contests", `{"name":"March"}`).status() == 401
  })
}
