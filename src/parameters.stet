// Refuses a query parameter that a route doesn't take, which the library would ignore.
import error
import json { Json }
import url
import server/http { Request, Response }

// If it were ignored, `?dry_run=1` would enable rules, `?tags=hold` would store a version without
// the tag that protects it, and `?version=3` on a delete would hide the whole file.
//
// Handlers take their other inputs as `http.Later`, so that a bad one doesn't hide this refusal.
pub fn refuse_unknown(request: Request, known: [Str] = []) {
  query = request.target().cut('?').1 else return
  for parameter in url.parse_query(query) {
    if not known.has(parameter.name) {
      fail error.with_field(error.bad_request(code: "unknown_parameter"), parameter.name)
    }
  }
}

data Refusal is Json { error: Text, message: Text, field: Text }

// It's `http.coded_errors`, except for this refusal. That would leave out a name that's empty, and
// put any other in front of the sentence.
pub fn coded_errors(request: Request, failure: error.Error) -> Response {
  if failure.client_code() != "unknown_parameter" { return http.coded_errors(request, failure) }
  refusal = Refusal {
    error: failure.client_code(),
    message: "This route doesn't take that query parameter.",
    field: error.field_of(failure),
  }

  http.json(400, json.encode(refusal))
}
