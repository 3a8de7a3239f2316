import json
import keys
import server/scenarios
import ./helpers { admin, correct_fund, test_keys, three_fund_round, with_server }

with scenarios, Keys, keys.KeyChecks = test_keys()

test "an officer records a fund, and corrects part of it" {
  with_server(() => {
    id = helpers.add_fund("1000.50", `{"majors":[" Nursing"],"min_gpa":3}`)
    expect admin().get("/funds/{id}").json_at("donated") == "1000.50"
    expect admin().get("/funds").text_at("items.0.restrictions.majors.0") == "nursing"

    changed = correct_fund(id, `{"donated":2000,"restrictions":{"counties":["KERN"]}}`)
    expect changed.json_at("donated") == "2000.00"
    expect changed.json_at("restrictions")
      == `{"majors":["nursing"],"counties":["kern"],"min_gpa":3.00}`
    expect correct_fund(99, "\{}").status() == 404
  })
}

test "a fund with a bad amount or unclear restrictions is refused" {
  with_server(() => {
    for body in [
      `{"name":"a","donated":-1,"restrictions":{}}`,
      `{"name":"a","donated":0.001,"restrictions":{}}`,
      `{"name":"a","donated":10000000000.01,"restrictions":{}}`,
      `{"name":"a","donated":1}`,
      `{"name":"a","donated":1,"restrictions":{"major":"art"}}`,
      `{"name":"a","donated":1,"restrictions":{"majors":[" "]}}`,
      `{"name":"a","donated":1,"restrictions":{"min_gpa":5.01}}`,
    ] {
      expect admin().post("/funds", body).status() == 400
    }

    expect admin().get("/funds").int_at("items.size") == 0
  })
}

test "only officers see or change funds" {
  with_server(() => {
    id = helpers.add_fund("10")
    for person in [helpers.enroll("ann"), helpers.add_account("max", "committee")] {
      expect person.client.get("/funds").status() == 403
      expect person.client.get("/funds/{id}").status() == 403
      expect person.client.patch("/funds/{id}", `{"donated":99}`).status() == 403
      expect person.client.post("/funds", `{"name":"a","donated":1,"restrictions":{}}`).status()
        == 403
    }
  })
}

test "a fund that's sent again with its key is added once, and the key can't add another" {
  with_server(() => {
    _ = three_fund_round()
    officer = admin().with_header("idempotency-key", "a gift")
    for _ in 0..2 {
      added = officer.post("/funds", `{"name":"Gift","donated":100,"restrictions":{}}`)
      expect added.status() == 201 and added.int_at("id") == 4
    }

    other = officer.post("/funds", `{"name":"Gift","donated":200,"restrictions":{}}`)
    expect other.status() == 409 and other.text_at("code") == "key_reused"
    expect admin().get("/funds/5").status() == 404
  })
}

test "a fund lists up to 200 majors and 200 counties" {
  with_server(() => {
    _ = three_fund_round()
    for kind in ["majors", "counties"] {
      for (count, status) in [(201, 400), (200, 200)] {
        labels = json.encode(List.filled_by(count, i => "label {i}"))
        change = "\{\"restrictions\":\{\"{kind}\":{labels}}}"
        expect correct_fund(3, change).status() == status
      }
    }
  })
}
