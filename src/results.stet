// The route for a contest's results, which the production day has saved.
import error
import server/http { Request, SignedIn }
import server/verbs { Verbs }
import ./access { Viewer }
import ./production { Results }
import ./state { State, database }

pub fn add_routes(edit router: http.Router<Text>) {
  router.read("GET /contests/:id/results", show_results)
}

fn show_results(caller: SignedIn<Text>, request: Request, id: Str) -> Results {
  database.read(request, state => saved_results(state, access.viewer_for(caller), id))
}

pub fn saved_results(state: State, viewer: Viewer, id: Str) -> Results {
  _ = viewer.contest(state, id)
  state.results.get(id) else fail error.not_found("The production day hasn't run.")
}
