// Why a request is turned down. Unlike an `error.Error`, a refusal may quote what the caller wrote,
// because it's sent to them and never logged.
import json { Json }
import server/http { Response }

pub table Reason | status: u16 {
  forbidden      | 403
  not_found      | 404
  taken          | 409
  in_use         | 409
  bad_definition | 400
  bad_formula    | 400
  loop           | 409
  computed       | 400
  bad_value      | 400
  bad_request    | 400
}

pub data Refusal {
  reason: Reason,
  message: Text,
  field: Text? = none,       // the query's parameter that's at fault
  position: Int? = none,     // the character of a bad formula that's at fault, counting from 1
  loop: List<Text>? = none,  // each field reads the next, and the last is the first again
}

pub Refusal is Json { reason as "error" }

pub fn Refusal.new(reason: Reason, take message: Text) -> Refusal { Refusal { reason, message } }

pub fn bad_parameter(name: Str, problem: Str) -> Refusal {
  Refusal { reason: :bad_request, message: "{name}: {problem}", field: name }
}

// Turns a refusal into its response.
pub fn answer(handle: fn() -> Response fails Refusal) -> Response {
  handle() catch refusal { refusal.response() }
}

pub fn Refusal.response(self) -> Response { http.json(@reason.status, json.encode(self)) }
