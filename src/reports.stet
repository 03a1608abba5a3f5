// What a team comes back to in the morning.
import error
import json { Json }
import server/http { Request, SignedIn }
import server/verbs { Verbs }
import ./access { Viewer }
import ./analysis { Analysis, analyze }
import ./contest { Night }
import ./state { State, database }
import ./trials { Measurement }

pub fn add_routes(edit router: http.Router<Text>) {
  router.read("GET /contests/:id/nights/:night/report", show_night)
}

data Report is Json { nights: List<Night>, measurements: List<Measurement>, analysis: Analysis }

// Covers those of the nights on which the viewer's team ran trials.
fn report(state: State, viewer: Viewer, id: Str, wanted: [Night]) -> Report {
  claim result.analysis.is_true_to(result.measurements)

  var nights = List<Night>(), measurements = List<Measurement>()
  for night in wanted {
    measurements.append(viewer.measurements(state, id, night) else continue)
    nights.push(night)
  }

  Report { nights, measurements, analysis: analyze(measurements) }
}

fn show_night(caller: SignedIn<Text>, request: Request, id: Str, night: Night) -> Report {
  database.read(request, state => {
    viewer = access.viewer_for(caller)
    if night > viewer.entered_contest(state, id).nights_run {
      fail error.not_found("That night hasn't run.")
    }

    report(state, viewer, id, [night])
  })
}
