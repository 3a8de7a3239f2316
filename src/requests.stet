// A request is carried out whole, or refused. The library refuses an unknown field in a body that a
// handler reads, but would pass over a body or a name in the query that it doesn't read. So those
// are refused here.
import error
import json { Json }
import url
import server/http
import ./access { Bearer }
import ./routes { Routes, Takes }

// The largest body is a fund with 400 labels, all of whose characters are escaped.
pub const max_body = 512 << 10

data EmptyObject is Json {}

// Every request but a health check comes here before its route.
pub type Strict { takes: Map<Text, Takes> }

pub fn Strict.new() -> Strict { Strict { takes: Map() } }

pub Strict is Routes {
  Id = Bearer
  fn add(edit self, route: Str, takes: Takes, _serve: fn(edit access.Router)) {
    @takes[route] = takes
  }
}

pub Strict is http.Order<Bearer> {
  fn answer(
    self,
    edit arrived: http.Arrived<Bearer>,
    steps: http.OrderSteps<Bearer>,
  ) -> http.Response {
    arrived.require_path()
    found = arrived.require_route()
    arrived.require_caller()
    arrived.read_body(steps, max_body)

    method = if found.method == "HEAD" { "GET" } else { found.method }

    // A route that was added straight to the router takes nothing.
    takes = @takes.get("{method} {arrived.pattern(found)}") else Takes {}
    refuse_unknown_names(takes.query_names, arrived.request().target())
    if not takes.has_body { refuse_any_content(arrived.body()) }
    arrived.run(steps, found)
  }
}

fn refuse_unknown_names(known: [Text], target: Str) {
  (_, query) = target.cut('?')
  for param in url.parse_query(query else return) {
    if not known.has(param.name) {
      refusal = error.bad_request("isn't a name that this route takes", code: "unknown_name")
      fail error.with_field(refusal, param.name)
    }
  }
}

fn refuse_any_content(body: [u8]) {
  if body.is_empty() { return }
  _ = json.decode_strict<EmptyObject>(body) catch _ {
    fail error.bad_request("This route takes no body, or an empty JSON object.", code: "no_body")
  }
}
