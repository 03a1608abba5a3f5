// Fills an account with logins on the built server, with real password hashes, and then changes its
// password. It runs as run.stet does.
import exec
import json { Json }
import settings
import tasks
import web

data Login is Json { name: Text, password: Text }
data NewPassword is Json { old_password: Text, new_password: Text }
data LoggedIn is Json { token: Text }

fn send(client: web.Client, path: Url, body: Str) -> web.Client {
  url = settings.url("URL") else panic("URL isn't set")
  token = client.post_json<LoggedIn>(path, body).token
  web.Client { site: web.site(url), auth: web.bearer_from_secret(copy token, url) }
}

fn count_with_status(clients: [web.Client], status: u16) -> Int {
  clients.count(client => client.send("/contests", web.Request {}).status() == status)
}

fn main() {
  program = settings.program("PROGRAM") else panic("PROGRAM isn't set")
  options = exec.Start { output: :pipe, error: :inherit, overrides: exec.any_environment() }
  :started(server) = exec.start(program, options) else panic("the server didn't start")
  if Exec.stream(server, :output)?.next() is none { panic("the server didn't start") }

  stranger = web.Client { site: web.site(settings.url("URL") else panic("URL isn't set")) }
  (old_password, new_password) = ("o".repeat(4_096), "n".repeat(4_096))
  login = json.encode(Login { name: "red", password: old_password })
  joined = send(stranger, "/join", login)
  teammates = tasks.map_index(3, _ => List.filled_by(333, _ => send(stranger, "/login", login)))
  clients = [joined] + teammates.flat_map(own => own)
  if count_with_status(clients, 200) != 1_000 { panic("a login ended early") }

  renewed = send(clients[0], "/password", json.encode(NewPassword { old_password, new_password }))
  if count_with_status(clients, 401) != 1_000 { panic("a login outlasted its password") }
  if count_with_status([renewed], 200) != 1 { panic("the new token doesn't work") }
  _ = exec.stop(server, :term, 10s)
}
