// Checks the names in a query, since `http.Query` ignores one that it doesn't know. A view that
// lost a filter would pass every state's money off as one state's.
import error
import url
import server/http { Request }

pub fn allow_only(request: Request, names: [Str]) {
  for param in url.parse_query(request.target().cut('?').1 else "") {
    if not names.has(param.name) {
      fail error.with_field(
        error.bad_request("isn't a known field", code: "unknown_name"),
        param.name,
      )
    }
  }
}
