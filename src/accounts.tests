import keys
import tasks
import server/scenarios { anonymous }
import ./each_route { Request, good_requests }
import ./helpers { admin, after_lag, test_keys, with_server, with_token }

with scenarios, Keys, keys.KeyChecks = test_keys()

test "only officers add accounts and hand out tokens" {
  with_server(() => {
    (olga, max) = (helpers.add_account("olga", "officer"), helpers.add_account("max", "committee"))
    expect olga.client.get("/accounts").int_at("items.size") == 3
    expect max.client.get("/accounts").status() == 403
    expect max.client.post("/accounts", `{"name":"eve","role":"officer"}`).status() == 403
    expect max.client.post("/accounts/{olga.id}/token", "").status() == 403
    expect anonymous().get("/accounts").status() == 401
    expect with_token("eve", "a token that was never issued").get("/accounts").status() == 401
  })
}

test "a new token ends the last one" {
  with_server(() => {
    olga = helpers.add_account("olga", "officer")
    token = admin().post("/accounts/{olga.id}/token", "").text_at("token")
    expect olga.client.get("/accounts").status() == 401
    expect with_token("olga", token).get("/accounts").status() == 200
    expect admin().post("/accounts/99/token", "").status() == 404
    expect admin().post("/accounts/1/token", "").text_at("code") == "admin_token"
  })
}

test "a token that's asked for again with the same key is a new one" {
  with_server(() => {
    ann = helpers.three_fund_round().ann
    officer = admin().with_header("idempotency-key", "a token for Ann")
    path = "/accounts/{ann.id}/token"
    (first, second) = (officer.post(path, ""), officer.post(path, ""))
    expect first.status() == 201 and second.status() == 201
    expect with_token("ann", first.text_at("token")).get("/awards").status() == 401
    expect with_token("ann", second.text_at("token")).get("/awards").status() == 200
  })
}

test "whoever has an old token can't use it to undo its replacement" {
  with_server(() => {
    olga = helpers.add_account("olga", "officer")
    path = "/accounts/{olga.id}/token"
    thief = olga.client.with_slow_body(1s)
    (stolen, replaced) =
      tasks.all(() => thief.post(path, "\{  }"), () => after_lag(100, () => admin().post(path, "")))

    expect stolen.status() == 401
    expect with_token("olga", replaced.text_at("token")).get("/accounts").status() == 200
  })
}

test "no write is saved if its token is replaced while it's on its way" {
  set_time_limit(5m)
  with_server(() => {
    requests = good_requests(helpers.add_account("olga", "officer"))
    good = each(requests.filter(request => request.method != "GET"))

    // A body takes time to arrive, so each write is given one.
    write = Request { ..copy good, body: if good.body.is_empty() { "\{  }" } else { good.body } }
    (late, replaced) = tasks.all(
      () => write.send_as(write.caller.client.with_slow_body(1s)),
      () => after_lag(100, () => admin().post("/accounts/{write.caller.id}/token", "")),
    )

    expect late.status() == 401
    expect write.send_as(with_token("new", replaced.text_at("token"))).status() < 300
  })
}

test "an account needs a name, and isn't a student's" {
  with_server(() => {
    expect admin().post("/accounts", `{"name":" ","role":"officer"}`).status() == 400
    expect admin().post("/accounts", `{"name":"ann","role":"student"}`).status() == 400
  })
}
