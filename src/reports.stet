// The routes for the report that a team comes back to in the morning.
import error
import json { Json }
import server/http { Request, SignedIn }
import server/private_rows
import server/verbs { Verbs }
import ./access { Viewer }
import ./analysis { Analysis, analyze, each_pick_has_one_estimate }
import ./contest { Contest, Night }
import ./effects { Effect, all_effects }
import ./picks
import ./state { State, database }
import ./trials { Measurement }

pub fn add_routes(edit router: http.Router<Text>) {
  router.with_errors(picks.quote_unknown_name, group => {
    group.read("GET /contests/:id/nights/:night/report", show_night_report)
    group.read("GET /contests/:id/report", show_report)
  })
}

pub data Report is Json { nights: List<Night>, measurements: List<Measurement>, analysis: Analysis }

// Covers the nights in `asked`, or if that's empty, all that have run. Likewise, it estimates the
// effects in `picked`, or else all of them.
pub fn report(state: State, viewer: Viewer, id: Str, asked: [Night], picked: [Effect]) -> Report {
  spec contest = state.contests.row(id)
  spec nights_run = contest?.nights_run else 0
  spec is_team = contest is not none and state.teams.row((id, viewer.id())) is not none
  claim succeeds == (is_team and every night in asked { night <= nights_run })

  // It has all of the team's saved measurements for those nights, in order and each once.
  claim if succeeds and contest is some(found) {
    result.measurements
      == wanted_nights(found, asked).flat_map(night => saved_trials(state, id, viewer.id(), night))
  }

  claim if succeeds and contest is some(found) {
    result.nights == wanted_nights(found, asked)
      .filter(night => saved_trials(state, id, viewer.id(), night).size > 0)
  }

  claim if succeeds { result.analysis.is_true_to(result.measurements, picked) }

  entered = viewer.entered_contest(state, id)
  if asked.any(night => night > entered.nights_run) {
    fail error.not_found("That night hasn't run.")
  }

  nights = wanted_nights(entered, asked)
  runs = nights.map(night => (night, viewer.measurements(state, id, night) else []))
  prove contest is some(found)
    and identical(found, entered)
    and wanted_nights(found, asked) == nights
  prove every at, run in runs {
    run.0 == nights[at] and run.1 == saved_trials(state, id, viewer.id(), nights[at])
  }

  prove runs.map(run => run.0) == nights
  prove runs.flat_map(run => run.1)
    == nights.flat_map(night => saved_trials(state, id, viewer.id(), night))
  prove runs.filter(run => run.1.size > 0).map(run => run.0)
    == nights.filter(night => saved_trials(state, id, viewer.id(), night).size > 0)
  report_on(runs, picked)
}

// Each estimate that a team is shown is one of the full report's, on the same nights and trials.
pub fn picking_changes_no_estimate(
  state: State,
  viewer: Viewer,
  id: Str,
  nights: [Night],
  picked: [Effect],
) -> ProofOnly<Bool> {
  claim if succeeds { result }

  full = report(state, viewer, id, nights, [])
  trimmed = report(state, viewer, id, nights, picked)
  proof each_pick_has_one_estimate(full.analysis, full.measurements, [])
  proof each_pick_has_one_estimate(trimmed.analysis, trimmed.measurements, picked)
  prove every found in trimmed.analysis.estimates { all_effects.has(found.effect) }

  proof_only(
    trimmed.nights == full.nights
      and trimmed.measurements == full.measurements
      and every found in trimmed.analysis.estimates { full.analysis.estimates.has(found) }
  )
}

fn report_on(runs: [(Night, List<Measurement>)], picked: [Effect]) -> Report {
  nights = runs.filter(((_, trials)) => not trials.is_empty()).map(((night, _)) => night)
  measurements = runs.flat_map(((_, trials)) => trials)
  Report { nights, measurements, analysis: analyze(measurements, picked) }
}

// A night that's named twice still counts once.
pub fn wanted_nights(contest: Contest, asked: [Night]) -> List<Night> {
  claim every night: Night {
    result.has(night) == (night <= contest.nights_run and (asked.size == 0 or asked.has(night)))
  }

  claim every at in 1..result.size { result[at - 1] < result[at] }

  var nights = List<Night>()
  for night in 1..=contest.nights_run {
    if asked.is_empty() or asked.has(night) { nights.push(night) }
  }

  nights
}

pub spec fn saved_trials(state: State, id: Str, team_id: Str, night: Night) -> [Measurement] {
  state.runs.row((id, team_id, night))?.read(private_rows.read_as(team_id)) else []
}

// This reads ?effect=feed_rate&effect=wheel_speed*feed_rate.
data NightReportQuery is http.Query { effect: List<Text> = [] }

// The night is read after the effects, since an unknown effect's 400 comes before any 404.
fn show_night_report(
  caller: SignedIn<Text>,
  request: Request,
  id: Str,
  night: http.Later<Night>,
  query: NightReportQuery,
) -> Report {
  picked = picks.read_effects(query.effect)
  nights = [night.read()]
  database.read(request, state => report(state, access.viewer_for(caller), id, nights, picked))
}

// This reads ?night=1&night=2&effect=feed_rate.
data ReportQuery is http.Query { night: List<Night> = [], effect: List<Text> = [] }

fn show_report(caller: SignedIn<Text>, request: Request, id: Str, query: ReportQuery) -> Report {
  (nights, picked) = (query.night, picks.read_effects(query.effect))
  database.read(request, state => report(state, access.viewer_for(caller), id, nights, picked))
}
