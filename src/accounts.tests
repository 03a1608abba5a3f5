import json
import tasks
import server/scenarios {
  Reply, TestClient, anonymous, as_user, kill, move_clock, power_loss, start, wait,
}
import ./designs { screening }
import ./scenes { new_team, sign_up, start_contest, submit, with_server }

fn send_login(path: Str, name: Str, password: Str) -> Reply {
  anonymous().post(path, json.object().put("name", name).put("password", password).finish())
}

fn send_change(client: TestClient, old_password: Str, new_password: Str) -> Reply {
  body = json.object().put("old_password", old_password).put("new_password", new_password)
  client.post("/password", body.finish())
}

fn is_signed_in(client: TestClient) -> Bool {
  status = client.get("/contests").status()
  expect status is 200 | 401
  status == 200
}

test "a new password shuts out the old one, and every earlier token" with scenarios {
  with_server(() => {
    host = sign_up("host")
    contest = start_contest(host, nights: 1)
    (red, leaver) = (new_team(contest, "red"), scenes.log_in("red"))
    plan = submit(red, contest, 1, screening).json_at("trials")
    expect send_change(anonymous(), "red password", "another long password").status() == 401
    for (old_password, new_password, status) in [
      ("not the password", "another long password", 403),
      ("red password", "short", 400),
    ] {
      refusal = send_change(red, old_password, new_password)
      expect refusal.status() == status and refusal.text_at("error") == "bad_password"
      expect is_signed_in(red) and is_signed_in(leaver)
    }

    changed = send_change(red, "red password", "another long password")
    expect changed.status() == 200
    renewed = as_user("red").with_login(changed)
    for _ in ["before a restart", "after it"] {
      expect not is_signed_in(red) and not is_signed_in(leaver) and is_signed_in(host)
      expect send_login("/login", "red", "red password").status() == 401
      expect renewed.get("{contest}/nights/1/plan").json_at("trials") == plan
      expect send_login("/login", "red", "another long password").status() == 200
      kill()
      start([])
    }
  })
}

test "a bad new password or a missing old one gets 400, before any 403" with scenarios {
  with_server(() => {
    red = sign_up("red")
    for refusal in [
      send_change(red, "not the password", "short"),
      red.post("/password", `{"new_password":"another long password"}`),
    ] {
      expect refusal.status() == 400 and refusal.text_at("error") == "bad_password"
    }

    expect is_signed_in(red)
  })
}

type Secret = first | second | third

fn Secret.text(self) -> Text { "the {@name} password" }

// A token is picked by its position among all that have been given out, counting round.
type Step =
  | log_in(Secret)
  | log_out(token: u8)
  | change(token: u8, from: Secret, to: Secret)
  | lose_power

type Steps = List<Step> where it.size <= 12

test "just the latest password, and the tokens given out since it was set, get into an account" (
  steps: Steps,
) with scenarios {
  set_time_limit(120s)
  with_server(() => {
    var current = Secret.first
    var tokens =
      [as_user("red").with_login(send_login("/join", "red", current.text()))].map(it => (it, true))
    for step in steps {
      match step {
        :log_in(secret) => {
          reply = send_login("/login", "red", secret.text())
          expect reply.status() == if secret == current { 200 } else { 401 }
          if secret == current { tokens.push((as_user("red").with_login(reply), true)) }
        }
        :log_out(token) => {
          at = token % tokens.size
          expect tokens[at].0.post("/logout", "").status() == if tokens[at].1 { 204 } else { 401 }
          tokens[at].1 = false
        }
        :change(token, from, to) => {
          (client, is_live) = tokens[token % tokens.size]
          reply = send_change(client, from.text(), to.text())
          expect reply.status()
            == if not is_live { 401 } else if from != current { 403 } else { 200 }

          // Guesses are limited, as the next test shows.
          if reply.status() == 403 { wait(30s) }
          if reply.status() == 200 {
            current = to
            for edit earlier in tokens { earlier.1 = false }
            tokens.push((as_user("red").with_login(reply), true))
          }
        }
        :lose_power => {
          power_loss()
          start([])
        }
      }

      for (client, is_live) in tokens { expect is_signed_in(client) == is_live }
    }
  })
}

test "a token can't be used to guess the password quickly" with scenarios {
  with_server(() => {
    red = sign_up("red")
    guesses = List.filled_by(11, _ => send_change(red, "a guess", "another long password").status())
    expect guesses == List.filled(10, 403) + [429]
    wait(30s)
    expect send_change(red, "red password", "another long password").status() == 200
  })
}

test "a new password is refused just when joining would refuse it" with scenarios {
  password = each(
    "",
    "7 chars",
    "8 chars!",
    "iloveyou",
    "Équipe Straße",
    " équipe STRASSE\n",
    "E\u{301}quipe Straße",
    "Équipe  Straße",
    "Équipe Straße\u{0}",
    "é".repeat(2_048),
    "é".repeat(2_049),
  )
  with_server(() => {
    name = "Équipe Straße"
    team = as_user("team").with_login(send_login("/join", name, "a long password"))

    // Joining looks at the password before it finds that the name is taken.
    joined = send_login("/join", name, password)
    expect joined.text_at("error") is "bad_password" | "taken"
    changed = send_change(team, "a long password", password)
    if joined.status() == 400 {
      expect changed.status() == 400 and changed.body == joined.body
      expect is_signed_in(team) and send_login("/login", name, "a long password").status() == 200
    } else {
      expect changed.status() == 200 and send_login("/login", name, password).status() == 200
    }
  })
}

test "a login that races a new password doesn't outlast the old one" with scenarios {
  with_server(() => {
    red = sign_up("red")
    replies = simulate(only: [], () => tasks.map_index(3, task => if task == 0 {
      send_change(red, "red password", "another long password")
    } else {
      send_login("/login", "red", "red password")
    }))

    expect is_signed_in(as_user("red").with_login(replies[0]))
    for reply in replies[1..] {
      expect reply.status() == 401 or not is_signed_in(as_user("leaver").with_login(reply))
    }
  })
}

test "of two new passwords that are sent at once, just one is taken" with scenarios {
  with_server(() => {
    clients = [sign_up("red"), scenes.log_in("red")]
    secrets = [Secret.first, Secret.second]
    replies = simulate(only: [], () => tasks.map_index(2, at => {
      send_change(clients[at], "red password", secrets[at].text())
    }))

    expect replies.count(reply => reply.status() == 200) == 1
    for at, reply in replies {
      is_taken = reply.status() == 200
      expect send_login("/login", "red", secrets[at].text()).status()
        == if is_taken { 200 } else { 401 }
      expect not is_signed_in(clients[at])
      if is_taken { expect is_signed_in(as_user("red").with_login(reply)) }
    }
  })
}

test "whatever fails, the password and the tokens change together or not at all" with scenarios {
  with_server(() => {
    (red, leaver) = (sign_up("red"), scenes.log_in("red"))
    reply = simulate(() => send_change(red, "red password", "another long password"))

    has_changed = send_login("/login", "red", "another long password").status() == 200
    if reply.end is :status(200) { expect has_changed }
    expect is_signed_in(leaver) == not has_changed
    expect send_login("/login", "red", "red password").status()
      == if has_changed { 401 } else { 200 }
  })
}

// So a script that logs in on each run doesn't sign out its teammates.
test "each of 1,000 logins lasts, and one more ends just the least recently used" with scenarios {
  set_time_limit(120s)
  with_server(() => {
    var clients = [sign_up("red")] + List.filled_by(999, _ => scenes.log_in("red"))
    kill()
    move_clock(29 * 24h)
    start([])
    expect clients.count(is_signed_in) == 1_000

    // The first 31 are then used again. Only the 32 oldest can be ended, as README.md says.
    wait(1m)
    expect clients[..31].all(is_signed_in)
    clients.push(scenes.log_in("red"))
    for at, client in clients { expect is_signed_in(client) == (at != 31) }
  })
}
