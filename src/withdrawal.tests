// An officer can take a student out of the round, and put them back.
import keys
import server/scenarios { Reply }
import ./helpers {
  Person, add_account, add_fund, admin, awards, balance, correct_fund, eligible_for, enroll, race,
  run_match, signed_in, test_keys, with_server,
}

with scenarios, Keys, keys.KeyChecks = test_keys()

fn Person.set_withdrawn(self, value: Str) -> Reply { @correct("\{\"withdrawn\":{value}}") }

fn add_di(withdrawn: Str) -> Reply {
  admin().post(
    "/students",
    """
      \{"name":"di","major":"art","county":"kern","cost_of_attendance":1000,"other_aid":0,
      "withdrawn":{withdrawn}}
      """,
  )
}

test "a record always shows `withdrawn`, and a correction that leaves it out keeps it" {
  with_server(() => {
    ann = enroll("ann")
    expect admin().get("/students").json_at("items.0.withdrawn") == "false"
    for value in ["true", "false"] {
      expect add_di(value).json_at("withdrawn") == value
      expect ann.set_withdrawn(value).json_at("withdrawn") == value
      expect ann.correct(`{"name":"Anne"}`).json_at("withdrawn") == value
      expect ann.client.get("/students/{ann.id}").json_at("withdrawn") == value
    }
  })
}

test "only an officer sets `withdrawn`, and only to true or false" {
  with_server(() => {
    ann = enroll("ann")
    _ = ann.set_withdrawn("true")
    for value in [`"yes"`, `"false"`, "null", "0"] {
      expect ann.set_withdrawn(value).status() == 400 and add_di(value).status() == 400
    }

    for person in [ann, add_account("max", "committee")] {
      expect person.client.patch("/students/{ann.id}", `{"withdrawn":false}`).status() == 403
    }

    listed = admin().get("/students")
    expect listed.int_at("items.size") == 1 and listed.json_at("items.0.withdrawn") == "true"
  })
}

// Ann scored 90 and Bo 60. Each needs 1000, which is all that the fund has.
fn two_rivals_for_a_fund() -> (Person, Person, Int) {
  (max, ann, bo) = (add_account("max", "committee"), enroll("ann"), enroll("bo"))
  _ = [max.score(ann.apply(), 90), max.score(bo.apply(), 60)]
  (ann, bo, add_fund("1000"))
}

test "a withdrawn student's revoked award goes to the next applicant, who then keeps it" {
  with_server(() => {
    (ann, _bo, fund) = two_rivals_for_a_fund()
    _ = run_match()
    expect ann.set_withdrawn("true").status() == 200
    expect awards() == ["ann {fund} 1000.00"] and balance(fund) == "0.00"

    expect admin().post("/awards/{ann.award(1)}/revoke", "").status() == 200
    expect eligible_for(fund) == ["bo 1000.00 ready"]
    expect run_match().int_at("offers") == 1 and awards() == ["bo {fund} 1000.00"]
    expect admin().get("/ranking").int_at("items.0.student_id") == ann.id
    expect admin().get("/students/{ann.id}").json_at("need_cap") == "1000.00"

    expect ann.correct(`{"name":"Anne"}`).json_at("withdrawn") == "true"
    _ = ann.set_withdrawn("false")
    expect run_match().int_at("offers") == 0
    _ = correct_fund(fund, `{"donated":1400}`)
    expect run_match().int_at("offers") == 1
    expect awards() == ["Anne {fund} 400.00", "bo {fund} 1000.00"]
  })
}

test "a withdrawn student isn't waiting for a score" {
  with_server(() => {
    fund = add_fund("1000")
    _ = [signed_in("di", add_di("true").int_at("id")).apply(), enroll("ed").apply()]
    expect run_match().body == `{"offers":0,"total":0.00,"unscored":1}`
    expect eligible_for(fund) == ["ed 1000.00 not_scored"]
  })
}

test "a withdrawn student can still answer their offer" {
  (verb, left) = each(("decline", "1000.00"), ("accept", "0.00"))
  with_server(() => {
    (ann, _bo, fund) = two_rivals_for_a_fund()
    _ = [run_match(), ann.set_withdrawn("true")]
    expect ann.client.get("/students/{ann.id}").json_at("withdrawn") == "true"
    expect ann.answer(ann.award(1), verb).status() == 200 and balance(fund) == left
  })
}

test "a run under way makes no offer to a student once an officer is told they're withdrawn" {
  with_server(() => {
    (ann, _bo, fund) = two_rivals_for_a_fund()
    (matched, listed) = race(
      () => run_match(),
      () => {
        expect ann.set_withdrawn("true").status() == 200
        admin().get("/awards?student_id={ann.id}")
      },
    )

    winner = if listed.int_at("items.size") == 0 { "bo" } else { "ann" }
    expect matched.int_at("offers") == 1 and awards() == ["{winner} {fund} 1000.00"]
  })
}
