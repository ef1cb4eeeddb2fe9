// Adds a GET, which refuses a query field that its handler doesn't take. The library's own routes
// skip one, and so would answer a question that wasn't asked.
import error
import format
import serving
import type_parts
import url
import server/http { Input, Reply, Request }
import server/marks
import ./core/history { ContainerId }
import ./inputs

// B is the handler's caller, and `..A` stands for the parameters that are read from the request.
pub inline fn add<B: http.Verified<Text> + Copy, A: record of Input + HasFields, R: Reply>(
  edit router: http.Router<Text>,
  route: Route<B, A>,
  handler: exposed fn(B, ..A) -> R fails error.Error allowing serving.Traceless and marks.InRead,
) {
  from handler

  router.reads(route.planned, call => {
    check_fields(call.request, fields_of<A>)
    handler(call.verified(), ..call.inputs<A>()).respond()
  })
}

fn check_fields(request: Request, taken: [Str]) {
  query = request.target().cut('?').1 else return
  for field in url.parse_query(query) {
    if not taken.has(field.name) {
      fail inputs.invalid(field.name, "isn't a field of this query")
    }
  }
}

// The query fields that a handler's parameter is read from.
trait HasFields { const fields: List<Str> }

every http.Query is HasFields {
  fields = format.names_of<Self, http.InQuery>()
}

pub Request is HasFields { fields = [] }
pub ContainerId is HasFields { fields = [] }

const fields_of<A: record of Input + HasFields>: List<Str> = {
  var all = List<Str>()
  for _part<F> in A { all.extend(F.fields) }
  all
}

// A method and a path, as in "GET /containers/:id/events", which is checked against its handler.
pub type Route<B, A> { planned: read http.Planned<http.Reads, B> }

pub Route<B: http.Verified<Text>, A: record of Input> is FromLiteral<()> {
  fn plan(pieces: [Str], _known: [type_parts.Nothing?]) -> http.Planned<http.Reads, B>
      fails type_parts.Refused {
    http.plan<http.Reads, Text, B>(pieces[0], [], http.taken_by<A>)
  }

  fn fill(plan: http.Planned<http.Reads, B>, .._holes: ()) -> Route<B, A> {
    Route { planned: plan }
  }
}
