// The reply to a request that's refused with more to say than an `error.Error` can hold.
import format
import json { Json }
import server/http { Response }

data Body<Details> { error: Text, message: Text, details: format.Flat<Details> }
Body<Details: Json> is Json

// The body begins as the library's errors do, and goes on with the fields of `details`.
pub fn reply<Details: Json>(
  status: u16,
  code: Str,
  message: Str,
  take details: Details,
) -> Response {
  http.json(status, json.encode(Body { error: code, message, details: format.Flat(details) }))
}
