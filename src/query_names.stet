// Refusing a query that has a name which its route doesn't take. The library would ignore that
// filter, and the reply would look like the answer.
import json { Json }
import url
import server/http { Request, Response }
import ./refusals

// An `error.Error` would leave out a `field` that's empty.
data UnknownName is Json { field: Text }

// Returns a 400 with this message, unless each of the query's names is known.
pub fn refusal(request: Request, known: [Text], message: Str) -> Response? {
  query = try request.target().cut('?').1
  field = try url.parse_query(query).first_where(param => not known.has(param.name))?.name
  refusals.reply(400, "unknown_name", message, UnknownName { field })
}
