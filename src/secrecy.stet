// Proves that no GET's reply or refusal depends on a grinder, or on another team's rows. Nothing
// calls this code.
import error
import server/private_rows { Private }
import ./access { Viewer }
import ./contest { Night }
import ./contests { ContestList, ContestView }
import ./effects { Effect }
import ./fit_route
import ./fits { Fit, Term }
import ./grinder { Grinder }
import ./plans { Choice, PlanBody }
import ./production { Results }
import ./reports { Report }
import ./results
import ./shifts
import ./state { State }
import ./trials { Measurement, Plan, Setup }

// Every GET that reads the stored data. Add a case for each new one.
pub type Get =
  | contests
  | contest(id: Text)
  | plan(id: Text, night: Night)
  | choice(id: Text)
  | report(id: Text, nights: List<Night>, picked: List<Effect>)
  | fit(id: Text, nights: List<Night>, terms: List<Term>)
  | results(id: Text)
  | health(now: Moment)

fn Get.is_about(self, contest_id: Str) -> Bool {
  match self {
    :contests | :health(_) => false
    :contest(id) | :plan(id, _) | :choice(id) | :report(id, _, _) | :fit(id, _, _) | :results(id) =>
      id == contest_id
  }
}

type Reply =
  | contests(ContestList)
  | contest(ContestView)
  | plan(PlanBody)
  | choice(Choice)
  | report(Report)
  | fit(Fit)
  | results(Results)
  | health(Bool)
  | refused(error.Error)

fn reply_to(state: State, viewer: Viewer, get: Get) -> Reply {
  {
    match get {
      :contests => Reply.contests(contests.contest_list(state, viewer))
      :contest(id) => :contest(contests.overview(state, viewer, id))
      :plan(id, night) => :plan(plans.saved_plan(state, viewer, id, night))
      :choice(id) => :choice(plans.saved_choice(state, viewer, id))
      :report(id, nights, picked) => :report(reports.report(state, viewer, id, nights, picked))
      :fit(id, nights, terms) => :fit(fit_route.fit(state, viewer, id, nights, terms))
      :results(id) => :results(results.saved_results(state, viewer, id))
      :health(now) => :health(shifts.is_on_time(state, now))
    }
  } catch refusal {
    :refused(refusal)
  }
}

// Whichever grinder a contest is given, the reply is the same. So the grinder reaches a player only
// by what the shifts save: that team's measurements, and at the end the results.
pub fn ignores_the_grinder(
  state: State,
  viewer: Viewer,
  get: Get,
  id: Str,
  take one: Grinder,
  take another: Grinder,
) -> ProofOnly<Bool> fails nothing {
  claim result

  first = reply_to(with_grinder(copy state, id, one), viewer, get)
  second = reply_to(with_grinder(copy state, id, another), viewer, get)
  proof_only(identical(first, second))
}

fn with_grinder(take state: State, id: Str, take grinder: Grinder) -> State {
  state.add_grinder(id, grinder)
  state
}

// One of a team's rows, or none if it has no such row.
pub type TeamRow =
  | plan(night: Int, Private<Plan>?)
  | run(night: Int, Private<List<Measurement>>?)
  | choice(Private<Setup>?)

// Whatever is planned, measured or chosen by another team, or in another contest, the reply is the
// same.
pub fn ignores_other_teams(
  edit state: State,
  viewer: Viewer,
  get: Get,
  id: Str,
  team_id: Str,
  row: TeamRow,
) -> ProofOnly<Bool> fails nothing {
  claim result

  if team_id == viewer.id() and get.is_about(id) { return proof_only(true) }
  before = reply_to(state, viewer, get)
  match row {
    :plan(night, some(plan)) => state.plans.put((id, team_id, night), plan)
    :plan(night, none) => state.plans.remove((id, team_id, night))
    :run(night, some(run)) => state.runs.put((id, team_id, night), run)
    :run(night, none) => state.runs.remove((id, team_id, night))
    :choice(some(choice)) => state.choices.put((id, team_id), choice)
    :choice(none) => state.choices.remove((id, team_id))
  }

  after = reply_to(state, viewer, get)
  proof_only(identical(before, after))
}
