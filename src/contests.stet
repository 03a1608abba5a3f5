// The routes for starting a contest, entering it and seeing how far it has got.
import codec
import error
import json { Json }
import server/http { Created, Reply, Request, Response, SignedIn }
import server/verbs { Verbs }
import ./access { Viewer }
import ./contest { Contest, Night, Team, VisibleName, as_read }
import ./shifts
import ./state { State, database }
import ./trials { Setting, trials_per_night }

pub fn add_routes(edit router: http.Router<Text>) {
  router.write("POST /contests", create)
  router.read("GET /contests", list)
  router.read("GET /contests/:id", show)
  router.write("POST /contests/:id/teams", enter)
}

pub data ContestView {
  id: Text,
  name: Text,
  nights: Int,
  next_night: Night?,
  next_shift: Moment?,
  is_over: Bool,
  trials_per_night: Int,
  settings: List<Setting>,
  teams: List<Text>,
}

ContestView is Json { writes_null = true }

fn view(state: State, id: Str, contest: Contest) -> ContestView {
  ContestView {
    id,
    name: contest.name,
    nights: contest.nights,
    next_night: contest.next_night(),
    next_shift: contest.next_shift,
    is_over: contest.is_over,
    trials_per_night,
    settings: Setting.all,
    teams: state.teams.all().under(id).values().map(team => "{team.name}").sorted(),
  }
}

data NewContest is Json { name: VisibleName, nights: Night = 30, first_shift: Moment? }

fn create(caller: SignedIn<Text>, request: Request, new: NewContest) -> Response {
  // The id is the invitation, so it mustn't be guessable.
  id = codec.hex(Random.bytes(16))
  database.write(request, caller, (state, tx) => {
    if new.first_shift is some(time) and time <= tx.now {
      fail error.bad_request("The first shift has to be in the future.")
    }

    contest = Contest {
      name: new.name,
      host_id: tx.user_id,
      nights: new.nights,
      next_shift: new.first_shift,
    }

    state.contests.insert(id, contest)
    shifts.install_grinder(edit state, id)
    Created(view(state, id, contest)).respond()
  })
}

pub data Listed { id: Text, name: Text }
pub data ContestList is Json { contests: List<Listed> }

fn list(caller: SignedIn<Text>, request: Request) -> ContestList {
  database.read(request, state => contest_list(state, access.viewer_for(caller)))
}

pub fn contest_list(state: State, viewer: Viewer) -> ContestList {
  listed = viewer.contest_ids(state).map(id => Listed { id, name: viewer.contest(state, id).name })
  ContestList { contests: listed.sorted_by(contest => contest.name[..]) }
}

fn show(caller: SignedIn<Text>, request: Request, id: Str) -> ContestView {
  database.read(request, state => overview(state, access.viewer_for(caller), id))
}

pub fn overview(state: State, viewer: Viewer, id: Str) -> ContestView {
  view(state, id, viewer.contest(state, id))
}

data NewTeam is Json { name: VisibleName }

fn enter(caller: SignedIn<Text>, request: Request, id: Str, new: NewTeam) -> Response {
  database.write(request, caller, (state, tx) => {
    contest = access.writer_for(tx).contest_to_enter(state, id)
    contest.check_not_over()
    if is_name_taken(state, id, new.name) {
      fail error.conflict("Another team has that name.", code: "name_taken")
    }

    state.teams.insert((id, tx.user_id), Team { name: new.name })
    Created(view(state, id, contest)).respond()
  })
}

// The unique index in `TeamIndexes` isn't enough here. It has to allow the names that are already
// saved, so it lets through one that differs from a rival's only in spacing or invisible
// characters.
fn is_name_taken(state: State, id: Str, name: Str) -> Bool {
  wanted = as_read(name)
  state.teams.all().under(id).values().any(rival => as_read(rival.name) == wanted)
}
