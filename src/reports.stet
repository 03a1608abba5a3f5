// What a team comes back to in the morning, and at the month's end.
import error
import json { Json }
import server/http { Request, SignedIn }
import server/private_rows { Private }
import server/verbs { Verbs }
import ./access { Viewer }
import ./analysis { Analysis, analyze }
import ./contest { Night }
import ./production { Results }
import ./state { State, database }
import ./trials { Measurement }

pub fn add_routes(edit router: http.Router<Text>) {
  router.read("GET /contests/:id/nights/:night/report", show_night)
  router.read("GET /contests/:id/report", show_nights)
  router.read("GET /contests/:id/results", show_results)
}

data Report is Json { nights: List<Night>, measurements: List<Measurement>, analysis: Analysis }

// Covers those of the nights on which the viewer's team ran trials.
fn report(state: State, viewer: Viewer, id: Str, wanted: [Night]) -> Report {
  claim result.analysis.is_true_to(result.measurements)

  runs = wanted.map(night => (night, viewer.measurements(state, id, night) else []))
  report_on(runs)
}

fn report_on(runs: [(Night, List<Measurement>)]) -> Report {
  claim result.analysis.is_true_to(result.measurements)

  nights = runs.filter(((_, trials)) => not trials.is_empty()).map(((night, _)) => night)
  measurements = runs.flat_map(((_, trials)) => trials)
  Report { nights, measurements, analysis: analyze(measurements) }
}

// Whatever is measured by another team, or in another contest, a team's report stays the same.
pub fn ignores_others(
  edit state: State,
  viewer: Viewer,
  id: Str,
  wanted: [Night],
  key: (Text, Text, Int),
  take run: Private<List<Measurement>>,
) -> Bool fails nothing {
  claim result

  if key.0 == id and key.1 == viewer.id() { return true }
  before = report(state, viewer, id, wanted)
  state.runs.put(key, run)
  before == report(state, viewer, id, wanted)
}

fn show_night(caller: SignedIn<Text>, request: Request, id: Str, night: Night) -> Report {
  show_nights(caller, request, id, Wanted { night: [night] })
}

// This reads ?night=1&night=2. With no nights, the report covers all that have run.
data Wanted is http.Query { night: List<Night> = [] }

fn show_nights(caller: SignedIn<Text>, request: Request, id: Str, wanted: Wanted) -> Report {
  database.read(request, state => {
    viewer = access.viewer_for(caller)
    nights_run = viewer.entered_contest(state, id).nights_run
    if wanted.night.any(night => night > nights_run) {
      fail error.not_found("That night hasn't run.")
    }

    // A night that's named twice still counts once.
    var nights = List<Night>()
    for night in 1..=nights_run {
      if wanted.night.is_empty() or wanted.night.has(night) { nights.push(night) }
    }

    report(state, viewer, id, nights)
  })
}

fn show_results(caller: SignedIn<Text>, request: Request, id: Str) -> Results {
  database.read(request, state => {
    _ = access.viewer_for(caller).contest(state, id)
    state.results.get(id) else fail error.not_found("The production day hasn't run.")
  })
}
