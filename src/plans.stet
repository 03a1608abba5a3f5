// The routes by which a team says what the grinder is to do.
import error
import json { Json }
import server/http { Request, Response, SignedIn }
import server/private_rows { Private }
import server/verbs { Verbs }
import ./access { Viewer }
import ./contest { Night }
import ./state { State, database }
import ./trials { Plan, Setup }

pub fn add_routes(edit router: http.Router<Text>) {
  router.write("PUT /contests/:id/nights/:night/plan", submit_plan)
  router.read("GET /contests/:id/nights/:night/plan", show_plan)
  router.write("PUT /contests/:id/choice", choose)
  router.read("GET /contests/:id/choice", show_choice)
}

pub data PlanBody is Json { trials: Plan }

// A second plan replaces the first, so sending several gains a team nothing.
fn submit_plan(
  caller: SignedIn<Text>,
  request: Request,
  id: Str,
  night: Night,
  body: PlanBody,
) -> Response {
  database.write(request, caller, (state, tx) => {
    contest = access.writer_for(tx).entered_contest(state, id)
    if night > contest.nights { fail error.not_found("The contest has no such night.") }
    if night <= contest.nights_run {
      fail error.conflict("That night has already run.", code: "night_has_run")
    }

    state.plans.put((id, tx.user_id, night), Private(tx.user_id, body.trials))
    http.json_of(200, body)
  })
}

fn show_plan(caller: SignedIn<Text>, request: Request, id: Str, night: Night) -> PlanBody {
  database.read(request, state => saved_plan(state, access.viewer_for(caller), id, night))
}

pub fn saved_plan(state: State, viewer: Viewer, id: Str, night: Night) -> PlanBody {
  PlanBody { trials: error.found(viewer.plan(state, id, night)) }
}

// The setup that a team wants for the production day.
pub data Choice is Json { setup: Setup }

fn choose(caller: SignedIn<Text>, request: Request, id: Str, choice: Choice) -> Response {
  database.write(request, caller, (state, tx) => {
    access.writer_for(tx).entered_contest(state, id).check_not_over()
    state.choices.put((id, tx.user_id), Private(tx.user_id, choice.setup))
    http.json_of(200, choice)
  })
}

fn show_choice(caller: SignedIn<Text>, request: Request, id: Str) -> Choice {
  database.read(request, state => saved_choice(state, access.viewer_for(caller), id))
}

pub fn saved_choice(state: State, viewer: Viewer, id: Str) -> Choice {
  Choice { setup: error.found(viewer.choice(state, id)) }
}
