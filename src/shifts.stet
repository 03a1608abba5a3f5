// The plant's side of the game. Nothing else runs the grinder.
import error
import random { Rng }
import server/http { Request, Response, SignedIn }
import server/jobs
import server/private_rows { Private }
import server/saved_state { Tx }
import server/verbs { Verbs }
import ./access
import ./contest { Night }
import ./grinder { invent }
import ./production { Day, Entry }
import ./state { State, database }

const max_lateness = 60s

pub fn add_routes(edit router: http.Router<Text>) {
  router.write("POST /contests/:id/nights/:night/run", start_night)
  router.write("POST /contests/:id/production-day", start_production)
  router.background(
    () => jobs.when_due(database, state => state.contests.times(it => it.shifts), run_due_shift)
  )

  // The router reuses this answer for 250 ms, so it has to hold until then.
  router.health("/healthz", () => is_on_time(database.state(), Clock.now() + 250ms))
}

// Whether the clock has kept up, with every contest that it runs.
pub fn is_on_time(state: State, now: Moment) -> Bool {
  claim result == every id: Text {
    if state.contests.row(id)?.next_shift is some(due) { now - due <= 60s }
  }

  soonest = state.contests.all_by(it => it.shifts.index).limit(1).values().first() else return true
  due = soonest.next_shift else panic("a contest in that index has a next shift")
  now - due <= max_lateness
}

fn run_due_shift(edit state: State, edit tx: Tx, id: Str) {
  var contest = state.contests.get(id) else panic("a contest that's due is there")
  due = contest.next_shift else panic("a contest that's due has a next shift")
  if due > tx.now { panic("a shift that's due isn't in the future") }
  if contest.next_night() is none { return run_production(edit state, id) }
  contest.next_shift = due + 24h
  state.contests.put(id, contest)
  run_night(edit state, id)
}

// The host names the night, so that a request that's sent twice can't use up two.
fn start_night(caller: SignedIn<Text>, request: Request, id: Str, night: Night) -> Response {
  database.write(request, caller, (state, tx) => {
    if access.writer_for(tx).contest_to_run(state, id).next_night() != night {
      fail error.conflict("Each night runs once, in order.", code: "not_next")
    }

    run_night(edit state, id)
    http.empty(204)
  })
}

fn start_production(caller: SignedIn<Text>, request: Request, id: Str) -> Response {
  database.write(request, caller, (state, tx) => {
    contest = access.writer_for(tx).contest_to_run(state, id)
    contest.check_not_over()
    if contest.next_night() is not none {
      fail error.conflict("There are still nights to run.", code: "nights_left")
    }

    run_production(edit state, id)
    http.empty(204)
  })
}

// Only the next three functions handle a grinder (see main.stet). None has a result or can fail, so
// the grinder can only get out through the rows that their claims let them change.
pub fn install_grinder(edit state: State, id: Str) fails nothing {
  claim state.differs_only_in_grinders(old state)

  var rng = fresh_rng()
  state.add_grinder(id, invent(edit rng))
}

// Runs every team's plan for the next night. A team that has no plan loses that night's trials.
fn run_night(edit state: State, id: Str) fails nothing {
  claim state.differs_only_by_a_night(old state, id)

  var contest = state.contests.get(id) else panic("the caller has found the contest")
  night = contest.next_night() else panic("the caller has checked that a night is left")
  machine = state.grinder(id)
  team_keys = state.teams.keys_in(:under(id))
  for done, (_, team_id) in team_keys {
    invariant every key: (Text, Text, Int) {
      identical(state.runs.row(key), (old state).runs.row(key))
        or (key.0 == id
          and key.2 == night
          and state.ran_as_planned(key)
          and state.ran_on_its_grinder(key))
    }

    invariant every at in 0..done {
      key = (id, team_keys[at].1, night)
      state.plans.row(key) is none or state.ran_as_planned(key)
    }

    stored = state.plans.get((id, team_id, night)) else continue
    plan = stored.read(private_rows.read_as(team_id)) else panic("a plan belongs to its team")
    var rng = fresh_rng()
    state.runs.insert((id, team_id, night), Private(team_id, machine.run(plan, edit rng)))
  }

  contest.nights_run = night
  state.contests.put(id, contest)
}

// Scores every team that has chosen a setup, and ends the contest.
fn run_production(edit state: State, id: Str) fails nothing {
  claim state.differs_only_by_the_end(old state, id)

  var contest = state.contests.get(id) else panic("the caller has found the contest")
  var entries = List<Entry>(), unscored = List<Text>()
  team_keys = state.teams.keys_in(:under(id))
  for done, key in team_keys {
    invariant entries.size + unscored.size == done
    invariant every at in 0..done { is_collected(state, team_keys[at], entries, unscored) }

    team = state.teams.get(key) else panic("its key was just found")
    if state.choices.get(key) is some(stored) {
      setup = stored.read(private_rows.read_as(key.1)) else panic("a choice belongs to its team")
      entries.push(Entry { team: team.name, setup })
    } else {
      unscored.push(team.name)
    }
  }

  var rng = fresh_rng()
  day = Day(state.grinder(id), edit rng)
  state.results.insert(id, day.results(entries, unscored))
  contest.next_shift = none
  contest.is_over = true
  state.contests.put(id, contest)
}

spec fn is_collected(state: State, key: (Text, Text), entries: [Entry], unscored: [Text]) -> Bool {
  team = state.teams.row(key) else return false
  setup =
    state.choices.row(key)?.read(private_rows.read_as(key.1)) else return unscored.has(team.name)
  any entry in entries { entry.team == team.name and entry.setup == setup }
}

fn fresh_rng() -> Rng { random.new(Random.bytes(8).load_le64(0)) }
