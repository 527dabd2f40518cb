// What the lists that come in pages have in common.
import error
import url
import server/http { Request }

pub type PageSize = Int where 1 <= it <= 200

pub const usual_size: PageSize = 50

// The query of a list that has no filters.
pub data WantedPage is http.Query { from: Text = "", limit: PageSize = usual_size }

// An `http.Query` skips names that it doesn't have, so a list would seem to have been filtered when
// it wasn't. `filters` are the names that this list takes, besides those for paging.
pub fn refuse_unknown_parameters(request: Request, filters: [Str] = []) {
  query = request.target().cut('?').1 else return
  for parameter in url.parse_query(query) {
    if parameter.name is not ("from" | "limit") and not filters.has(parameter.name) {
      refusal = error.bad_request("isn't a parameter of this list", code: "unknown_name")
      fail error.with_field(refusal, parameter.name)
    }
  }
}
