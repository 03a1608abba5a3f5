// Who may do what. Handlers reach a contest, or a team's rows, only through these functions.
import error
import server/http
import server/private_rows { Reader }
import server/saved_state { Tx }
import ./contest { Contest, Night }
import ./state { State }
import ./trials { Measurement, Plan, Setup }

// Who is asking.
pub check Viewer { reader: Reader }

pub fn viewer_for(caller: http.SignedIn<Text>) -> Viewer {
  claim result.id() == caller.id

  Viewer { reader: private_rows.read_as(caller.id) }
}

pub fn writer_for(tx: Tx) -> Viewer {
  claim result.id() == tx.user_id

  Viewer { reader: private_rows.read_as(tx.user_id) }
}

pub fn Viewer.id(self) -> Str { @reader.owner }

// The contests that the viewer hosts or has entered.
pub fn Viewer.contest_ids(self, state: State) -> List<Text> {
  var ids = Set.of(state.contests.all_with_key(it => it.host, @id()).keys())
  for (contest_id, _) in state.teams.all_with_key(it => it.account, @id()).keys() {
    ids.add(contest_id)
  }

  ids.keys()
}

// To anyone but its host and its teams, a contest doesn't exist.
pub fn Viewer.contest(self, state: State, id: Str) -> Contest {
  contest = error.found(state.contests.get(id))
  if contest.host_id != @id() and not state.teams.has((id, @id())) { fail error.not_found() }
  contest
}

// Whoever has been given a contest's id may enter it, once.
pub fn Viewer.contest_to_enter(self, state: State, id: Str) -> Contest {
  if state.teams.has((id, @id())) {
    fail error.conflict("You've already entered this contest.", code: "already_entered")
  }

  error.found(state.contests.get(id))
}

pub fn Viewer.entered_contest(self, state: State, id: Str) -> Contest {
  contest = @contest(state, id)
  if not state.teams.has((id, @id())) {
    fail error.forbidden("Enter the contest first.", code: "not_a_team")
  }

  contest
}

pub fn Viewer.contest_to_run(self, state: State, id: Str) -> Contest {
  contest = @contest(state, id)
  if contest.host_id != @id() {
    fail error.forbidden("Only the host runs the shifts.", code: "not_the_host")
  }

  // Its teams are counting on the times that they were given.
  if contest.next_shift is not none {
    fail error.conflict("This contest runs by the clock.", code: "runs_by_clock")
  }

  contest
}

pub fn Viewer.plan(self, state: State, id: Str, night: Night) -> Plan? {
  stored = try state.plans.get((id, @id(), night))
  stored.read(@reader)
}

pub fn Viewer.measurements(self, state: State, id: Str, night: Night) -> List<Measurement>? {
  stored = try state.runs.get((id, @id(), night))
  stored.read(@reader)
}

pub fn Viewer.choice(self, state: State, id: Str) -> Setup? {
  stored = try state.choices.get((id, @id()))
  stored.read(@reader)
}
