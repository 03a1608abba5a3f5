// The routes for starting a contest.
import codec
import json { Json }
import server/http { Created, Reply, Request, Response, SignedIn }
import server/verbs { Verbs }
import ./contest { Contest, Name, Night }
import ./state { database }

pub fn add_routes(edit router: http.Router<Text>) { router.write("POST /contests", create) }

data NewContest is Json { name: Name, nights: Night = 30 }
data ContestView is Json { id: Text, name: Text, nights: Int }

fn create(caller: SignedIn<Text>, request: Request, new: NewContest) -> Response {
  // The id is the invitation, so it mustn't be guessable.
  id = codec.hex(Random.bytes(16))
  database.write(request, caller, (state, tx) => {
    state.contests.insert(id, Contest { name: new.name, host_id: tx.user_id, nights: new.nights })
    Created(ContestView { id, name: new.name, nights: new.nights }).respond()
  })
}
