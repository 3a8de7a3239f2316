import keys
import server/scenarios
import ./helpers { admin, enroll, test_keys, with_server }

with scenarios, Keys, keys.KeyChecks = test_keys()

test "a student's cap is their cost less their other aid, and never below zero" {
  with_server(() => {
    path = "/students/{enroll("ann", cost: "9000.25", other_aid: "4000.50").id}"
    expect admin().get(path).json_at("need_cap") == "4999.75"
    expect admin().patch(path, `{"other_aid":9500}`).json_at("need_cap") == "0.00"
    expect admin().patch(path, `{"other_aid":-1}`).status() == 400
    expect admin().patch(path, `{"need_cap":5}`).status() == 400
  })
}

test "an officer corrects part of a student's record" {
  with_server(() => {
    ann = enroll("ann", major: "Art")
    changed = admin().patch("/students/{ann.id}", `{"name":"Anne","county":" INYO","gpa":3.5}`)
    expect changed.text_at("major") == "art" and changed.text_at("county") == "inyo"
    expect changed.json_at("gpa") == "3.50"
    expect admin().get("/accounts").text_at("items.1.name") == "Anne"
    expect not admin().patch("/students/{ann.id}", `{"gpa":null}`).body.contains("gpa")
  })
}

test "a student reads only their own record, and the committee reads none" {
  with_server(() => {
    (ann, bo) = (enroll("ann"), enroll("bo"))
    expect ann.client.get("/students").int_at("items.size") == 1
    expect ann.client.get("/students/{ann.id}").text_at("name") == "ann"
    expect ann.client.get("/students/{bo.id}").status() == 404
    expect ann.client.patch("/students/{ann.id}", `{"cost_of_attendance":99999}`).status() == 403
    expect helpers.add_account("max", "committee").client.get("/students").status() == 403
  })
}

test "a name has up to 200 characters" {
  with_server(() => {
    ann = helpers.three_fund_round().ann
    for (size, status) in [(201, 400), (200, 200)] {
      expect ann.correct("\{\"name\":\"{"a".repeat(size)}\"}").status() == status
    }
  })
}
