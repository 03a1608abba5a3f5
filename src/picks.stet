// Reads the effects and terms that a query picks, and refuses the first name that's unknown.
import error
import json
import server/http { Request, Response }
import ./effects { Effect }
import ./fits { Term }

pub fn read_effects(names: [Text]) -> List<Effect> {
  names.map(
    name => Effect.read(name)
      else fail unknown(name, "unknown_effect", "isn't an effect as the report spells it.")
  )
}

pub fn read_terms(names: [Text]) -> List<Term> {
  names.map(
    name => Term.read(name) else fail unknown(
      name,
      "unknown_term",
      "isn't warm_up, or an effect as the report spells it.",
    )
  )
}

// An error's own message is logged, and a caller's text mustn't be. So the name and the complaint
// travel beside it, and `quote_unknown_name` joins them for the reply.
fn unknown(name: Str, code: error.Sentence, complaint: Literal) -> error.Error {
  error.with_sentence(error.bad_request(code: code), complaint, [("name", name)])
}

// A route that reads picks gives this to `with_errors`. It passes any other failure on.
pub fn quote_unknown_name(_: Request, failure: error.Error) -> Response {
  (complaint, [(_, name)]) = (failure.sentence() else fail failure) else fail failure
  message = "\"{name}\" {complaint}"
  http.json(400, json.object().put("error", failure.client_code()).put("message", message).finish())
}
