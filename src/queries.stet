// Refuses a query parameter that its route doesn't take. The library would ignore it, and so answer
// a misspelled question as if it were another.
import error
import url
import server/http

// These are the fields of each handler's `http.Query` inputs. The plan takes `as_of` only to give
// it a refusal of its own.
table takes(method: Str, route: Str, parameter: Str) -> Bool {
  "GET" or "HEAD" | "/people"                      | "cursor"                       => true
  "GET"           | "/people/:name/authority"      | "as_of" or "at"                => true
  "GET"           | "/reports"                     | "as_of" or "cursor" or "limit" => true
  "GET"           | "/reports/:number"             | "as_of"                        => true
  "GET"           | "/reports/:number/corrections" | "as_of"                        => true
  "GET"           | "/lookback"                    | "as_of"                        => true
  "GET" or "HEAD" | "/plan"                        | "as_of"                        => true
  _               | _                              | _                              => false
}

fn first_unknown(request: http.Request, route: Str) -> Text? {
  (_, query) = request.target().cut('?')
  url.parse_query(try query).first_where(it => not takes(request.method, route, it.name))?.name
}

// The library's usual order of checks, with this one before any handler. A health check skips it.
pub data RefuseUnknown {}

pub RefuseUnknown is http.Order<Text> {
  fn answer(self, edit arrived: http.Arrived<Text>, steps: http.OrderSteps<Text>) -> http.Response {
    arrived.require_path()
    route = arrived.require_route()
    if first_unknown(arrived.request(), arrived.pattern(route)) is some(name) {
      arrived.require_caller()  // A 401 or a 403 comes first.
      fail error.with_field(error.bad_request("isn't a known field", code: "unknown_name"), name)
    }

    arrived.run(steps, route)
  }
}
