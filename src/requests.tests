// A request is carried out whole, or refused.
import keys
import server/scenarios { anonymous }
import ./helpers { SmallRound, admin, awards, run_match, small_round, test_keys, with_server }

with scenarios, Keys, keys.KeyChecks = test_keys()

test "matching refuses a body or a query, and makes no offers" {
  with_server(() => {
    _ = small_round()
    expect admin().post("/matching", `{"dry_run": true}`).status() == 400
    expect admin().post("/matching", "not json").status() == 400
    expect admin().post("/matching?dry_run=true", "").status() == 400
    expect awards() == []
    expect admin().post("/matching", "\{}").body == `{"offers":2,"total":6000.00,"unscored":0}`
  })
}

test "an answer, a revocation, a conflict or a new token is refused if it has a body" {
  with_server(() => {
    SmallRound { max, ann, .. } = small_round()
    _ = run_match()
    for (client, verb) in [(ann.client, "decline"), (ann.client, "accept"), (admin(), "revoke")] {
      expect client.post("/awards/{ann.award(1)}/{verb}", `{"amount": 500}`).status() == 400
    }

    expect max.client.put("/students/{ann.id}/conflict", `{"conflict": false}`).status() == 400
    expect admin().get("/scores").json_at("items.0.counts") == "true"
    expect admin().post("/accounts/{ann.id}/token", `{"days": 7}`).status() == 400

    own = ann.client.get("/awards")
    expect own.json_at("items.0.amount") == "3000.00" and own.text_at("items.0.status") == "offered"
    expect ann.answer(ann.award(1), "accept").status() == 200
  })
}

test "a list refuses a filter that it doesn't have, or an empty one" {
  with_server(() => {
    _ = small_round()
    _ = run_match()
    for (target, name) in [
      ("/applications?has_awards=true", "has_awards"),
      ("/awards?status=accepted", "status"),
      ("/awards?student_id=", "student_id"),
      ("/awards?fund_id=", "fund_id"),
      ("/scores?application_id=1", "application_id"),
      ("/funds/1?x=1", "x"),
    ] {
      refused = admin().get(target)
      expect refused.status() == 400 and refused.text_at("error").starts_with("{name}: ")
    }

    expect anonymous().get("/applications?has_awards=true").status() == 401
    first = admin().get("/applications?has_award=true&limit=1&after=")
    expect first.text_at("items.0.name") == "ann" and first.text_at("next") != ""
    expect anonymous().get("/healthz?x=1").status() == 200
  })
}
