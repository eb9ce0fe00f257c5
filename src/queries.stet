// Which query parameters each route takes. The library would ignore any other, and a caller would
// take the reply for the answer to what they asked.
import error
import url
import server/http

const paging: List<Text> = ["limit", "after"]

// These are the fields of each handler's `http.Query` records.
fn names_taken(route: Str) -> List<Text> {
  match route {
    "GET /accounts" | "GET /regions" | "GET /tables" => paging
    "GET /addresses/:id/assignments" | "GET /addresses/:id/visits" => paging
    "GET /districts" => paging + ["region_id"]
    "GET /addresses" | "GET /my/addresses" => paging + ["district_id", "enumerator_id", "status"]
    "GET /outstanding" => paging + ["district_id", "enumerator_id", "region_id"]
    "POST /districts/:id/close" => ["despite_missing_returns", "despite_no_addresses"]
    else => []
  }
}

// Fails with 400, naming the first parameter that the request's route doesn't take.
pub fn check_names(request: http.Request) {
  query = request.target().cut('?').1 else return
  method = if request.method == "HEAD" { "GET" } else { request.method }
  taken = names_taken("{method} {request.route()}")
  for param in url.parse_query(query) {
    if not taken.has(param.name) {
      unknown = error.bad_request("isn't a parameter of this route", code: "unknown_name")
      fail error.with_field(unknown, param.name)
    }
  }
}
