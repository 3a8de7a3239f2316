// A request is carried out whole, or refused. The library refuses an unknown field in a body that a
// handler reads, but would pass over a body or a name in the query that it doesn't read. So here a
// route takes neither unless it's listed.
import error
import json { Json }
import url
import server/http
import ./access { Bearer }

// The largest body is a fund with 400 labels, all of whose characters are escaped.
pub const max_body = 512 << 10

table takes_name(route: Str, name: Str) -> Bool {
  "GET /accounts" or "GET /students"   | "after" or "limit"                => true
  "GET /funds" or "GET /unspent-funds" | "after" or "limit"                => true
  "GET /funds/:id/eligible-students"   | "after" or "limit"                => true
  "GET /scores" or "GET /ranking"      | "after" or "limit"                => true
  "GET /conflicts"                     | "after" or "limit"                => true
  "GET /applications"                  | "after" or "limit" or "has_award" => true
  "GET /awards"                        | "after" or "limit" or "student_id" or "fund_id" => true
  _                                    | _                                 => false
}

table takes_body(route: Str) -> Bool {
  "POST /accounts"                          => true
  "POST /funds" or "PATCH /funds/:id"       => true
  "POST /students" or "PATCH /students/:id" => true
  "POST /applications" or "PUT /applications/:id/score" => true
  else                                      => false
}

data EmptyObject is Json {}

// Every request but a health check comes here before its route.
pub data Strict {}

pub Strict is http.Order<Bearer> {
  fn answer(
    self,
    edit arrived: http.Arrived<Bearer>,
    steps: http.OrderSteps<Bearer>,
  ) -> http.Response {
    arrived.require_path()
    found = arrived.require_route()
    arrived.require_caller()
    arrived.read_body(steps, max_body)

    method = if found.method == "HEAD" { "GET" } else { found.method }
    route = "{method} {arrived.pattern(found)}"
    refuse_unknown_names(route, arrived.request().target())
    if not takes_body(route) { refuse_any_content(arrived.body()) }
    arrived.run(steps, found)
  }
}

fn refuse_unknown_names(route: Str, target: Str) {
  (_, query) = target.cut('?')
  for param in url.parse_query(query else return) {
    if not takes_name(route, param.name) {
      refusal = error.bad_request("isn't a name that this route takes", code: "unknown_name")
      fail error.with_field(refusal, param.name)
    }
  }
}

fn refuse_any_content(body: [u8]) {
  if body.is_empty() { return }
  _ = json.decode_strict<EmptyObject>(body) catch _ {
    fail error.bad_request("This route takes no body, or an empty JSON object.", code: "no_body")
  }
}
