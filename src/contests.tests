import json
import tasks
import unicode
import server/members
import server/saved_state
import server/scenarios { anonymous, kill, start }
import ./accounts
import ./main
import ./scenes {
  choose, enter_as, finish_contest, name_body, new_team, play_night, sign_up, start_contest, submit,
  with_server,
}

test "a contest lasts a month, unless its host asks for fewer nights" with scenarios {
  with_server(() => {
    host = sign_up("host")
    expect host.post("/contests", `{"name":"March"}`).int_at("nights") == 30
    expect host.post("/contests", `{"name":"Workshop","nights":3}`).int_at("nights") == 3
    for body in [`{"name":" "}`, `{"name":"a","nights":0}`, `{"name":"a","nights":32}`] {
      expect host.post("/contests", body).status() == 400
    }

    expect anonymous().post("/contests", `{"name":"March"}`).status() == 401
  })
}

test "only its host and its teams see a contest" with scenarios {
  with_server(() => {
    (host, stranger) = (sign_up("host"), sign_up("stranger"))
    contest = start_contest(host, nights: 2)
    red = new_team(contest, "red")
    expect enter_as(host, contest, "blue").status() == 201
    for client in [host, red] {
      expect client.get(contest).json_at("teams") == `["blue","red"]`
      expect client.get("/contests").int_at("contests.size") == 1
    }

    expect stranger.get(contest).status() == 404
    expect stranger.get("/contests").int_at("contests.size") == 0
  })
}

test "an account's contests are listed once each, by name, with capitals first" with scenarios {
  with_server(() => {
    host = sign_up("host")
    contests = ["b", "a", "C"].map(name => start_contest(host, nights: 1, name: name))
    expect enter_as(host, contests[0], "Red").status() == 201
    listed = json.decode<ContestList>(host.get("/contests").body).contests
    expect listed.map(contest => contest.name) == ["C", "a", "b"]
  })
}

test "a team enters once, under a name of its own" with scenarios {
  with_server(() => {
    contest = start_contest(sign_up("host"), nights: 2)
    (red, blue) = (new_team(contest, "red"), sign_up("blue"))
    expect enter_as(red, contest, "pink").text_at("error") == "already_entered"
    expect enter_as(blue, contest, " RED").text_at("error") == "name_taken"
    expect enter_as(blue, "/contests/unknown", "blue").status() == 404
  })
}

test "after the production day, a second entry, a plan and a new team each get their own refusal"
    with scenarios {
  with_server(() => {
    host = sign_up("host")
    contest = start_contest(host, nights: 1)
    red = new_team(contest, "Red")
    play_night(host, contest, 1, [])
    _ = finish_contest(host, contest)
    for (refusal, code) in [
      (enter_as(red, contest, "Pink"), "already_entered"),
      (submit(red, contest, 1, "+++++++"), "night_has_run"),
      (enter_as(sign_up("late"), contest, "Red"), "contest_over"),
    ] {
      expect refusal.status() == 409 and refusal.text_at("error") == code
    }
  })
}

test "a name has at most 80 characters, however many bytes they take" with scenarios {
  with_server(() => {
    host = sign_up("host")
    contest = start_contest(host, nights: 1)
    for (length, status) in [(81, 400), (80, 201)] {
      name = "\u{e9}".repeat(length)
      expect enter_as(host, contest, name).status() == status
      expect host.post("/contests", name_body(name)).status() == status
    }
  })
}

test "a name can't be invisible, or differ from a rival's only in what's invisible" with scenarios {
  with_server(() => {
    host = sign_up("host")
    contest = start_contest(host, nights: 2)
    _ = new_team(contest, "red")

    // This one is sent as a JSON escape.
    expect host.post("{contest}/teams", `{"name":"red\u200b"}`).status() == 409
    expect enter_as(host, contest, "\u{ad}").status() == 400
    expect host.post("/contests", name_body("\u{ad}")).status() == 400
  })
}

test "a name can't hide behind a blank Braille cell, a format character or a change of direction"
    with scenarios {
  with_server(() => {
    host = sign_up("host")
    contest = start_contest(host, nights: 1)
    for name in ["Red", "Red Team"] { _ = new_team(contest, name) }
    for name in ["\u{2800}", "\u{fff9}", "\u{2800} \u{2800}", "\u{202e}deR", "\u{2067}Blue"] {
      expect enter_as(host, contest, name).status() == 400
      expect host.post("/contests", name_body(name)).status() == 400
    }

    for name in ["Red\u{2800}", "Red\u{fff9}", "Red\u{2800}Team"] {
      refusal = enter_as(host, contest, name)
      expect refusal.status() == 409 and refusal.text_at("error") == "name_taken"
    }

    for at, name in ["שלום", "\u{2817}\u{2811}\u{2819}", "Ｒｅｄ"] {
      expect enter_as(sign_up("team{at}"), contest, name).status() == 201
    }
  })
}

// Returns the character at this position among those that have a Unicode property, counting round.
fn char_with(property: Str, position: u16) -> Char {
  ranges = unicode.property_ranges(property) else panic("Unicode has that property")
  count = ranges.size / 2
  (first, last) = (ranges[2 * (position % count)], ranges[2 * (position % count) + 1])
  Char.of(u32(first + position / count % (last - first + 1))) else panic("that's a character")
}

type Filler = ignorable(u16) | control(u16) | format(u16) | space(u16) | blank_braille
type Fillers = List<Filler> where it.size <= 3

// Text that leaves no mark. It has no whitespace unless `may_space`.
fn unseen(fillers: Fillers, may_space: Bool) -> Text {
  chars = fillers.map(filler => match filler {
    :ignorable(position) => char_with("Default_Ignorable_Code_Point", position)
    :control(position) => char_with("Control", position)
    :format(position) => char_with("Format", position)
    :space(position) => char_with("White_Space", position)
    :blank_braille => '\u{2800}'
  })

  chars
    .filter(char => may_space or not (char.is_space() or char == '\u{2800}'))
    .map(char => "{char}")
    .join("")
}

const redirects = [0x202a, 0x202b, 0x202c, 0x202d, 0x202e, 0x2066, 0x2067, 0x2068, 0x2069]

fn code_points(properties: [Str]) -> Set<Int> {
  var found = Set<Int>()
  for property in properties {
    ranges = unicode.property_ranges(property) else panic("Unicode has that property")
    for range in ranges.chunks(2) {
      for code in range[0]..=range[1] { found.add(code) }
    }
  }

  found
}

test "of all of Unicode, just the listed characters count as a space, as invisible or as a redirect" {
  set_time_limit(120s)
  var spaces = code_points(["White_Space"])
  spaces.add(0x2800)
  invisible = code_points(["Default_Ignorable_Code_Point", "Control", "Format"])
  for code in 0..=0x10_ffff {
    char = Char.of(u32(code)) else continue
    (is_space, read) = (spaces.has(code), as_read("1{char}2"))
    expect (read == "1 2") == is_space and (read == "12") == (invisible.has(code) and not is_space)
    expect (VisibleName.of("{char}") is none) == (is_space or invisible.has(code))
    expect (VisibleName.of("1{char}2") is none) == redirects.has(code)
  }
}

test "a name is taken or blank just when it reads that way" (
  around: Fillers,
  inside: Fillers,
  between: Fillers,
) with scenarios {
  set_time_limit(120s)
  with_server(() => {
    host = sign_up("host")
    contest = start_contest(host, nights: 1)
    _ = new_team(contest, "red")
    expect enter_as(sign_up("rival"), contest, "Café Crew").status() == 201
    (edge, hidden, gap) = (unseen(around, true), unseen(inside, false), unseen(between, true))
    for (name, status_as_read) in [
      ("{edge}{hidden}{gap}", 400),
      ("{edge}R{hidden}ED{edge}", 409),
      ("{edge}cafe{hidden}\u{301} {gap}crew", 409),
      ("{edge}Caf{hidden}é{hidden}Crew", 201),
    ] {
      status = if name.chars.any(char => redirects.has(Int(char))) { 400 } else { status_as_read }
      expect enter_as(host, contest, name).status() == status
      expect host.post("/contests", name_body(name)).status()
        == if status == 400 { 400 } else { 201 }
    }
  })
}

test "of teams that enter at once under names that read alike, just one gets in" with scenarios {
  with_server(() => {
    contest = start_contest(sign_up("host"), nights: 2)
    clients = ["ann", "bo", "cy"].map(name => sign_up(name))
    names = ["red", "red\u{200b}", "r\u{ad}ed"]
    statuses = simulate(only: [], () => tasks.map_index(3, at => {
      enter_as(clients[at], contest, names[at]).status()
    }))

    expect statuses.sorted() == [201, 409, 409]
  })
}

// Stands for an earlier release, by saving a team under any name that the stored type allows.
fn serve_any_name() {
  with saved_state.Store = database.open() {
    http.serve(
      "127.0.0.1",
      scenarios.port,
      http.Config {},
      request => members.identify_caller(request, database.members()),
      http.coded_errors,
      router => {
        accounts.add_routes(edit router)
        router.write("POST /contests", create)
        router.write("POST /contests/:id/teams", enter_unchecked)
      },
      store: database.upkeep(),
    )
  }
}

data AnyTeam is Json { name: contest.Name }

fn enter_unchecked(caller: SignedIn<Text>, request: Request, id: Str, new: AnyTeam) -> Response {
  database.write(request, caller, (state, tx) => {
    state.teams.insert((id, tx.user_id), Team { name: new.name })
    http.empty(201)
  })
}

fn either_release() -> u8 {
  if Env.get("RELEASE") != "earlier" { return main.main() }
  serve_any_name() catch _ { return 1 }
  0
}

test "teams whose saved names would now be refused play to the end" with scenarios {
  scenarios.run(either_release, settings: ["RELEASE=earlier"], () => {
    host = sign_up("host")
    contest = start_contest(host, nights: 1)
    saved: List<Text> = ["Red", "Red\u{2800}", "\u{202e}deR"]
    teams = [0, 1, 2].map(at => sign_up("team{at}"))
    for at, team in teams { expect enter_as(team, contest, saved[at]).status() == 201 }

    kill()
    start(["RELEASE=this"])

    expect enter_as(host, contest, "\u{2800}").status() == 400
    for team in teams + [new_team(contest, "Blue")] {
      expect choose(team, contest, "+++++++").status() == 200
    }

    play_night(host, contest, 1, [])
    results = finish_contest(host, contest)
    expect results.standings.map(row => "{row.team}").sorted() == (saved + ["Blue"]).sorted()
  })
}
