// Refusals that name cups.
import error
import json { Json }
import server/http

// An error's own message is logged, so it can't hold names. They go beside it, and take the place
// of {cups} in `sentence` if the route's errors are `reply_with_names`.
pub fn with_names(take e: error.Error, sentence: Literal, named: [Text]) -> error.Error {
  error.with_sentence(e, sentence, [("cups", named.join(", "))])
}

data Refusal is Json { error: Text, code: Text }

pub fn reply_with_names(_: http.Request, e: error.Error) -> http.Response {
  some((sentence, [("cups", listed)])) = e.sentence() else fail e
  http.json(e.status, json.encode(Refusal {
    error: sentence.replace(`{cups}`, listed),
    code: e.client_code(),
  }))
}
