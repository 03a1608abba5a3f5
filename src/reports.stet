// What a team comes back to in the morning, and at the month's end.
import error
import json { Json }
import server/http { Request, SignedIn }
import server/private_rows
import server/verbs { Verbs }
import ./access { Viewer }
import ./analysis { Analysis, analyze }
import ./contest { Contest, Night }
import ./effects { Effect, all_effects }
import ./fits { Fit, Term, fit_to }
import ./production { Results }
import ./state { State, database }
import ./trials { Measurement }

pub fn add_routes(edit router: http.Router<Text>) {
  router.with_errors(echo_unknown_name, group => {
    group.read("GET /contests/:id/nights/:night/report", show_night)
    group.read("GET /contests/:id/report", show_nights)
    group.read("GET /contests/:id/fit", show_fit)
  })

  router.read("GET /contests/:id/results", show_results)
}

pub data Report is Json { nights: List<Night>, measurements: List<Measurement>, analysis: Analysis }

// Covers the nights in `asked`, or if that's empty, all that have run. Likewise, it estimates the
// effects in `picked`, or else all of them.
pub fn report(state: State, viewer: Viewer, id: Str, asked: [Night], picked: [Effect]) -> Report {
  spec contest = state.contests.row(id)
  spec nights_run = contest?.nights_run else 0
  spec is_team = contest is not none and state.teams.row((id, viewer.id())) is not none
  claim succeeds == (is_team and every night in asked { night <= nights_run })

  // It has all of the team's saved measurements for those nights, in order and each once.
  claim if succeeds and contest is some(found) {
    result.measurements
      == wanted_nights(found, asked).flat_map(night => saved_trials(state, id, viewer.id(), night))
  }

  claim if succeeds and contest is some(found) {
    result.nights == wanted_nights(found, asked)
      .filter(night => saved_trials(state, id, viewer.id(), night).size > 0)
  }

  claim if succeeds { result.analysis.is_true_to(result.measurements, picked) }
  claim if succeeds { result.analysis.has_just(picked) }
  claim if succeeds { result.analysis.ignores_picks(result.measurements) }
  claim if succeeds { result.analysis.has_whole_groups(result.measurements) }

  entered = viewer.entered_contest(state, id)
  if asked.any(night => night > entered.nights_run) {
    fail error.not_found("That night hasn't run.")
  }

  nights = wanted_nights(entered, asked)
  runs = nights.map(night => (night, viewer.measurements(state, id, night) else []))
  prove contest is some(found)
    and identical(found, entered)
    and wanted_nights(found, asked) == nights
  prove every at, run in runs {
    run.0 == nights[at] and run.1 == saved_trials(state, id, viewer.id(), nights[at])
  }

  prove runs.map(run => run.0) == nights
  prove runs.flat_map(run => run.1)
    == nights.flat_map(night => saved_trials(state, id, viewer.id(), night))
  prove runs.filter(run => run.1.size > 0).map(run => run.0)
    == nights.filter(night => saved_trials(state, id, viewer.id(), night).size > 0)
  report_on(runs, picked)
}

// Each estimate that a team is shown is one of the full report's, on the same nights and trials.
pub fn picking_changes_no_estimate(
  state: State,
  viewer: Viewer,
  id: Str,
  nights: [Night],
  picked: [Effect],
) -> ProofOnly<Bool> {
  claim if succeeds { result }

  full = report(state, viewer, id, nights, [])
  trimmed = report(state, viewer, id, nights, picked)
  prove every found in trimmed.analysis.estimates { all_effects.has(found.effect) }

  proof_only(
    trimmed.nights == full.nights
      and trimmed.measurements == full.measurements
      and every found in trimmed.analysis.estimates { full.analysis.estimates.has(found) }
  )
}

fn report_on(runs: [(Night, List<Measurement>)], picked: [Effect]) -> Report {
  claim result.analysis.is_true_to(result.measurements, picked)
  claim result.analysis.has_just(picked)
  claim result.analysis.ignores_picks(result.measurements)
  claim result.analysis.has_whole_groups(result.measurements)

  nights = runs.filter(((_, trials)) => not trials.is_empty()).map(((night, _)) => night)
  measurements = runs.flat_map(((_, trials)) => trials)
  Report { nights, measurements, analysis: analyze(measurements, picked) }
}

// A night that's named twice still counts once.
fn wanted_nights(contest: Contest, asked: [Night]) -> List<Night> {
  claim every night: Night {
    result.has(night) == (night <= contest.nights_run and (asked.size == 0 or asked.has(night)))
  }

  claim every at in 1..result.size { result[at - 1] < result[at] }

  var nights = List<Night>()
  for night in 1..=contest.nights_run {
    if asked.is_empty() or asked.has(night) { nights.push(night) }
  }

  nights
}

spec fn saved_trials(state: State, id: Str, team_id: Str, night: Night) -> [Measurement] {
  state.runs.row((id, team_id, night))?.read(private_rows.read_as(team_id)) else []
}

// This reads ?effect=feed_rate&effect=wheel_speed*feed_rate.
data WantedEffects is http.Query { effect: List<Text> = [] }

// The night is read after the effects, since an unknown effect's 400 comes before any 404.
fn show_night(
  caller: SignedIn<Text>,
  request: Request,
  id: Str,
  night: http.Later<Night>,
  wanted: WantedEffects,
) -> Report {
  picked = read_effects(wanted.effect)
  nights = [night.read()]
  database.read(request, state => report(state, access.viewer_for(caller), id, nights, picked))
}

// This reads ?night=1&night=2&effect=feed_rate.
data Wanted is http.Query { night: List<Night> = [], effect: List<Text> = [] }

fn show_nights(caller: SignedIn<Text>, request: Request, id: Str, wanted: Wanted) -> Report {
  (nights, picked) = (wanted.night, read_effects(wanted.effect))
  database.read(request, state => report(state, access.viewer_for(caller), id, nights, picked))
}

fn read_effects(names: [Text]) -> List<Effect> {
  names.map(name => Effect.read(name) else fail unknown_effect(name))
}

// A fit is worked out from the team's report on those nights, and from nothing else.
pub fn fit(state: State, viewer: Viewer, id: Str, nights: [Night], terms: [Term]) -> Fit {
  spec contest = state.contests.row(id)
  spec is_team = contest is not none and state.teams.row((id, viewer.id())) is not none
  claim succeeds == (is_team and every night in nights { night <= (contest?.nights_run else 0) })

  claim if succeeds and contest is some(entered) {
    own = wanted_nights(entered, nights)
      .flat_map(night => saved_trials(state, id, viewer.id(), night))
    result.is_true_to(own, terms)
  }

  claim if succeeds {
    reported = report(state, viewer, id, nights, []).analysis.warnings
    result.warns_as_due(reported.filter(warning => warning.kind is :inseparable))
  }

  found = report(state, viewer, id, nights, [])
  fit_to(found.nights, found.measurements, terms)
}

// This reads ?night=1&term=feed_rate&term=warm_up.
data WantedFit is http.Query { night: List<Night> = [], term: List<Text> = [] }

fn show_fit(caller: SignedIn<Text>, request: Request, id: Str, wanted: WantedFit) -> Fit {
  terms = wanted.term.map(name => Term.read(name) else fail unknown_term(name))
  database.read(request, state => fit(state, access.viewer_for(caller), id, wanted.night, terms))
}

// An error's own message is logged, so the caller's text travels beside it.
fn unknown_term(name: Str) -> error.Error {
  refusal = error.bad_request(code: "unknown_term")
  error.with_sentence(refusal, `"{name}" isn't warm_up, or an effect as the report spells it.`, [
    ("name", name),
  ])
}

fn unknown_effect(name: Str) -> error.Error {
  refusal = error.bad_request(code: "unknown_effect")
  error.with_sentence(refusal, `"{name}" isn't an effect as the report spells it.`, [
    ("name", name),
  ])
}

fn echo_unknown_name(_: Request, failure: error.Error) -> http.Response {
  (sentence, [(_, name)]) = (failure.sentence() else fail failure) else fail failure
  message = sentence.replace(`{name}`, name)
  http.json(400, json.object().put("error", failure.client_code()).put("message", message).finish())
}

fn show_results(caller: SignedIn<Text>, request: Request, id: Str) -> Results {
  database.read(request, state => results(state, access.viewer_for(caller), id))
}

pub fn results(state: State, viewer: Viewer, id: Str) -> Results {
  _ = viewer.contest(state, id)
  state.results.get(id) else fail error.not_found("The production day hasn't run.")
}
