// The route for a team's fit. fits.stet does the arithmetic.
import server/http { Request, SignedIn }
import server/verbs { Verbs }
import ./access { Viewer }
import ./contest { Night }
import ./fits { Fit, Term, fit_to }
import ./picks
import ./reports { report, saved_trials, wanted_nights }
import ./state { State, database }

pub fn add_routes(edit router: http.Router<Text>) {
  router.with_errors(picks.quote_unknown_name, group => {
    group.read("GET /contests/:id/fit", show_fit)
  })
}

// A fit is worked out from the team's report on those nights, and from nothing else.
pub fn fit(state: State, viewer: Viewer, id: Str, nights: [Night], terms: [Term]) -> Fit {
  spec contest = state.contests.row(id)
  spec is_team = contest is not none and state.teams.row((id, viewer.id())) is not none
  claim succeeds == (is_team and every night in nights { night <= (contest?.nights_run else 0) })

  claim if succeeds and contest is some(entered) {
    own = wanted_nights(entered, nights)
      .flat_map(night => saved_trials(state, id, viewer.id(), night))
    result.is_true_to(own, terms)
  }

  claim if succeeds {
    reported = report(state, viewer, id, nights, []).analysis.warnings
    result.warns_as_due(reported.filter(warning => warning.kind is :inseparable))
  }

  found = report(state, viewer, id, nights, [])
  fit_to(found.nights, found.measurements, terms)
}

// This reads ?night=1&term=feed_rate&term=warm_up.
data FitQuery is http.Query { night: List<Night> = [], term: List<Text> = [] }

fn show_fit(caller: SignedIn<Text>, request: Request, id: Str, query: FitQuery) -> Fit {
  terms = picks.read_terms(query.term)
  database.read(request, state => fit(state, access.viewer_for(caller), id, query.night, terms))
}
