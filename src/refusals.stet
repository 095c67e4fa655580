// Refusals that name a path, which a client needs in order to put things right.
import error
import json
import server/http { Request, Response }

// The path is sent to the client, but kept out of the log.
pub fn conflict_at(code: error.Sentence, message: Literal, tree: Str, path: Str) -> error.Error {
  error.with_sentence(error.conflict(code: code), message, [("tree", tree), ("path", path)])
}

// Makes the response for every failure.
pub fn respond(request: Request, failure: error.Error) -> Response {
  (message, values) = failure.sentence() else return http.coded_errors(request, failure)

  // The library attaches sentences too, with placeholders that only it fills in.
  if not values.any(((name, _)) => name == "path") { return http.coded_errors(request, failure) }
  var body = json.object().put("error", failure.client_code()).put("message", message)
  for (name, value) in values { body = body.put(name, value) }
  http.json(failure.status, body.finish())
}
