import keys
import tasks
import server/scenarios
import ./helpers { add_account, admin, enroll, test_keys, with_server }

with scenarios, Keys, keys.KeyChecks = test_keys()

test "a student applies once, even from two places at the same time" {
  with_server(() => {
    ann = enroll("ann")
    statuses = tasks.map_index(2, _ => ann.client.post("/applications", "\{}").status())
    expect statuses.sorted() == [201, 409]
    expect admin().post("/applications", "\{}").status() == 403
    expect add_account("max", "committee").client.post("/applications", "\{}").status() == 403
  })
}

test "the committee reads every application, and a student only their own" {
  with_server(() => {
    (ann, bo, max) = (enroll("ann", cost: "4321"), enroll("bo"), add_account("max", "committee"))
    expect ann.client.post("/applications", `{"statement":"I paint."}`).status() == 201

    listed = max.client.get("/applications")
    expect listed.text_at("items.0.name") == "ann" and not listed.contains("4321")
    expect ann.client.get("/applications").text_at("items.0.statement") == "I paint."
    expect bo.client.get("/applications").int_at("items.size") == 0
  })
}

test "a statement has up to 10,000 characters, and applying again doesn't replace it" {
  with_server(() => {
    _ = helpers.three_fund_round()
    di = enroll("di").client
    statuses = ["a".repeat(10_001), "first", "second"].map(
      text => di.post("/applications", "\{\"statement\":\"{text}\"}").status()
    )
    expect statuses == [400, 201, 409]
    expect di.get("/applications").text_at("items.0.statement") == "first"
  })
}
