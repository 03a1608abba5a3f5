import json
import server/scenarios { Reply, TestClient, anonymous, as_user, kill, start }
import ./designs { screening }
import ./scenes { new_team, sign_up, start_contest, submit, with_server }

fn send_login(path: Str, name: Str, password: Str) -> Reply {
  anonymous().post(path, json.object().put("name", name).put("password", password).finish())
}

fn send_change(client: TestClient, old_password: Str, new_password: Str) -> Reply {
  body = json.object().put("old_password", old_password).put("new_password", new_password)
  client.post("/password", body.finish())
}

fn is_signed_in(client: TestClient) -> Bool {
  status = client.get("/contests").status()
  expect status is 200 | 401
  status == 200
}

test "a new password shuts out the old one, and every earlier token" with scenarios {
  with_server(() => {
    host = sign_up("host")
    contest = start_contest(host, nights: 1)
    (red, leaver) = (new_team(contest, "red"), scenes.log_in("red"))
    plan = submit(red, contest, 1, screening).json_at("trials")
    expect send_change(anonymous(), "red password", "another long password").status() == 401
    for (old_password, new_password, status) in [
      ("not the password", "another long password", 403),
      ("red password", "short", 400),
    ] {
      refusal = send_change(red, old_password, new_password)
      expect refusal.status() == status and refusal.text_at("error") == "bad_password"
      expect is_signed_in(red) and is_signed_in(leaver)
    }

    changed = send_change(red, "red password", "another long password")
    expect changed.status() == 200
    renewed = as_user("red").with_login(changed)
    for _ in ["before a restart", "after it"] {
      expect not is_signed_in(red) and not is_signed_in(leaver) and is_signed_in(host)
      expect send_login("/login", "red", "red password").status() == 401
      expect renewed.get("{contest}/nights/1/plan").json_at("trials") == plan
      expect send_login("/login", "red", "another long password").status() == 200
      kill()
      start([])
    }
  })
}
