// Refuses a query parameter that a route doesn't take. The server library would skip it, so a
// misspelled or misplaced one would seem to have worked. Every handler takes an `Only` or a
// `NoQuery`, ahead of its query or its body.
import error
import format
import url
import server/http { Request }

// The query has no name but those of T's fields. The handler takes the T as an input of its own,
// since the library's access test can't find the fields of one that's wrapped.
pub data Only<T> {}

pub Only<T: http.Query> is http.Input {
  source = :query

  fn read(request: Request, _name: Str) -> Only<T> {
    refuse_all_but(request, names_of<T>)
    Only {}
  }
}

pub data Nothing {}
pub Nothing is http.Query

pub type NoQuery = Only<Nothing>

const names_of<T: http.Query>: List<Text> = {
  :record(fields) = format.layout<T, http.InQuery>.shape() else panic("a query is a record")
  fields.map(field => field.name)
}

fn refuse_all_but(request: Request, taken: [Text]) {
  (_, query) = request.target().cut('?')
  for parameter in url.parse_query(query else return) {
    if not taken.has(parameter.name) {
      refusal = error.bad_request("isn't a parameter of this route", code: "unknown_parameter")
      fail error.with_field(refusal, parameter.name)
    }
  }
}
