// A request is carried out whole, or refused.
import json
import keys
import server/scenarios { anonymous, served_routes }
import server/test_db
import ./access
import ./each_route { Request }
import ./helpers {
  Person, SmallRound, admin, awards, run_match, small_round, test_keys, three_fund_round,
  with_server,
}

with scenarios, Keys, keys.KeyChecks = test_keys()

test "matching refuses a body or a query, and makes no offers" {
  with_server(() => {
    _ = small_round()
    expect admin().post("/matching", `{"dry_run": true}`).status() == 400
    expect admin().post("/matching", "not json").status() == 400
    expect admin().post("/matching?dry_run=true", "").status() == 400
    expect awards() == []
    expect admin().post("/matching", "\{}").body == `{"offers":2,"total":6000.00,"unscored":0}`
  })
}

test "an answer, a revocation, a conflict or a new token is refused if it has a body" {
  with_server(() => {
    SmallRound { max, ann, .. } = small_round()
    _ = run_match()
    for (client, verb) in [(ann.client, "decline"), (ann.client, "accept"), (admin(), "revoke")] {
      expect client.post("/awards/{ann.award(1)}/{verb}", `{"amount": 500}`).status() == 400
    }

    expect max.client.put("/students/{ann.id}/conflict", `{"conflict": false}`).status() == 400
    expect admin().get("/scores").json_at("items.0.counts") == "true"
    expect admin().post("/accounts/{ann.id}/token", `{"days": 7}`).status() == 400

    own = ann.client.get("/awards")
    expect own.json_at("items.0.amount") == "3000.00" and own.text_at("items.0.status") == "offered"
    expect ann.answer(ann.award(1), "accept").status() == 200
  })
}

test "a list refuses a filter that it doesn't have, or an empty one" {
  with_server(() => {
    _ = small_round()
    _ = run_match()
    for (target, name) in [
      ("/applications?has_awards=true", "has_awards"),
      ("/awards?status=accepted", "status"),
      ("/awards?student_id=", "student_id"),
      ("/awards?fund_id=", "fund_id"),
      ("/scores?application_id=1", "application_id"),
      ("/funds/1?x=1", "x"),
    ] {
      refused = admin().get(target)
      expect refused.status() == 400 and refused.text_at("error").starts_with("{name}: ")
    }

    expect anonymous().get("/applications?has_awards=true").status() == 401
    first = admin().get("/applications?has_award=true&limit=1&after=")
    expect first.text_at("items.0.name") == "ann" and first.text_at("next") != ""
    expect anonymous().get("/healthz?x=1").status() == 200
  })
}

test "only an officers' route refuses another role before it refuses a body or a query" {
  with_server(() => {
    member = three_fund_round().max.client
    expect member.post("/matching?dry_run=true", "").status() == 403
    expect member.post("/matching", `{"dry_run": true}`).status() == 403
    expect member.get("/awards").status() == 403 and member.get("/awards?x=1").status() == 400
  })
}

test "a body is refused even if the row doesn't exist" {
  with_server(() => {
    _ = three_fund_round()
    expect admin().post("/awards/999/revoke", "").status() == 404
    expect admin().post("/awards/999/revoke", `{"amount": 1}`).status() == 400
  })
}

// ## Every route

fn good_requests() -> List<Request> {
  each_route.good_requests(Person { id: access.admin_id, client: admin() })
}

fn saved_rows() -> List<List<Text?>> {
  test_db.rows("""
    select account::text from account union select fund::text from fund
    union select student::text from student union select application::text from application
    union select score::text from score union select conflict::text from conflict
    union select award::text from award order by 1
    """)
}

// Spoils each good request. It then has to get 400 and change nothing, or 401 from a stranger.
fn expect_all_refused(spoil: fn(Request) -> Request, naming: Str? = none) {
  with_server(() => {
    requests = good_requests()
    before = saved_rows()
    for request in requests.map(good => spoil(good)) {
      refused = request.send()
      expect refused.status() == 400
      if naming is some(name) { expect refused.text_at("field") == name }
      expect request.send_as(anonymous()).status() == 401
    }

    expect saved_rows() == before
  })
}

test "there's a good request for each route" {
  with_server(() => {
    routes = served_routes().filter(((_, path)) => path != "/healthz")
    expect good_requests().map(request => request.method).sorted()
      == routes.map(((method, _)) => method).sorted()
  })
}

test "each route takes its good request, with an empty object in place of no body" {
  no_body = each("", "\{}", " \{ }\n")
  with_server(() => {
    for request in good_requests() {
      body = if request.body.is_empty() { no_body } else { request.body }
      expect Request { ..copy request, body }.send().status() is 200 | 201
    }
  })
}

test "each list can be paged" {
  with_server(() => {
    for request in good_requests().filter(request => request.method == "GET") {
      is_list = request.send().contains(`"items"`)
      expect (admin().get("{request.path}?limit=1&after=").status() == 200) == is_list
    }
  })
}

test "a HEAD takes the names that its GET does" {
  with_server(() => {
    expect admin().call("HEAD", "/awards?fund_id=1&limit=1", "").status() == 200
    expect admin().call("HEAD", "/awards?x=1", "").status() == 400
  })
}

// No route can use this value, so one that doesn't refuse it has ignored it.
const nonsense = "%21"

test "no route ignores a name in its query that another route takes" {
  name = each("after", "limit", "has_award", "student_id", "fund_id")
  expect_all_refused(good => Request { ..copy good, path: "{good.path}?{name}={nonsense}" })
}

type Name = Text where it.size <= 20

test "no route ignores any name in its query, and its refusal says which" (name: Name) {
  set_time_limit(2m)
  unknown = "x{name}"
  expect_all_refused(
    good => Request { ..copy good, path: "{good.path}?{unknown.percent_encode()}=1" },
    naming: unknown,
  )
}

test "no route ignores a query that isn't a name and a value" {
  query = each("dry_run", "dry_run=", "=1", "&&x", "%zz", "%ff=1", "limit=1;x=1", "LIMIT=1")
  expect_all_refused(good => Request { ..copy good, path: "{good.path}?{query}" })
}

test "no route ignores a field of its body" (name: Name, value: Int?) {
  set_time_limit(2m)
  field = "{json.quote("x{name}")}:{json.encode(value)}"
  expect_all_refused(good => {
    rest = if good.body.strip_prefix("\{") is some(fields) { ",{fields}" } else { "}" }
    Request { ..copy good, body: "\{{field}{rest}" }
  })
}

test "no route ignores a body that isn't one JSON object" {
  body = each("[]", "null", "0", `""`, " ", "\{", "\{}\{}", "amount=500")
  expect_all_refused(good => Request { ..copy good, body })
}
