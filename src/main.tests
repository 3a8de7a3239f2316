// Tests of the whole server: through faults, and for leaks between callers.
import keys
import server/access_test { Customer }
import server/scenarios
import server/test_db
import ./helpers {
  add_account, add_fund, admin, awards, balance, correct_fund, enroll, run_match, test_keys,
  with_server,
}

with scenarios, Keys, keys.KeyChecks = test_keys()

// ## Faults

test "whatever fails during matching and declining, retries leave exact balances" {
  set_time_limit(5m)
  with_server(() => {
    (max, ann, bo) = (add_account("max", "committee"), enroll("ann"), enroll("bo"))
    fund = add_fund("1500")
    _ = [max.score(ann.apply(), 90), max.score(bo.apply(), 80)]

    officer = admin().with_header("idempotency-key", "first run")
    simulate(() => {
      if officer.post("/matching", "").end is :status(200) {
        _ = ann.answer(ann.award(1), "decline")
      }
    })

    expect officer.post("/matching", "").body == `{"offers":2,"total":1500.00,"unscored":0}`
    expect ann.answer(ann.award(1), "decline").status() == 200
    expect awards() == ["bo {fund} 500.00"] and balance(fund) == "1000.00"
  })
}

// The lost run holds its key or its turn until the database ends its transaction, which has to be
// soon.
test "a run whose connection goes silent can be retried" {
  nth = each(1..=20)
  with_server(() => {
    _ = add_account("max", "committee").score(enroll("ann").apply(), 90)
    fund = add_fund("1500")
    officer = admin().with_header("idempotency-key", "first run")
    _ = simulate(replay: "stalled(sql_request, {nth})", () => officer.post("/matching", ""))
    expect officer.post("/matching", "").status() == 200
    expect awards() == ["ann {fund} 1000.00"]
  })
}

// ## Access

fn set_up_student(name: Str) -> Customer {
  _ = enroll("a classmate").apply()
  student = enroll(name, cost: "1000")
  member = add_account("a member", "committee")
  _ = [add_fund("300"), add_fund("300"), add_fund("400")]
  _ = [member.score(student.apply(), 50), run_match()]
  _ = add_account("a relative", "committee").declare_conflict(student)
  first = student.client.get("/awards?limit=1")
  rest = student.client.get("/awards?after={first.text_at("next")}")
  _ = student.answer(rest.int_at("items.0.id"), "decline")
  _ = student.answer(first.int_at("items.0.id"), "accept")

  // Meet their need again, or the next student's set-up would rightly bring them another offer.
  _ = add_fund("300")
  _ = run_match()
  _ = correct_fund(add_fund("0"), `{"name":"Empty","restrictions":{"min_gpa":3}}`)

  for list in ["/students", "/applications"] {
    _ = student.client.get("{list}?after={admin().get("{list}?limit=1").text_at("next")}")
  }

  Customer {
    people: [student.client],
    staff: [admin(), member.client],
    staff_only: [
      "/accounts/*",
      "/funds/*",
      "/unspent-funds",
      "POST /students",
      "PATCH /students/:id",
      "/students/:id/conflict",
      "/conflicts",
      "/applications/:id/score",
      "/scores",
      "/ranking",
      "/matching",
      "/awards/:id/revoke",
    ],
    never_changes: [
      ([student.client, member.client], "select * from student"),
      ([student.client, member.client], "select * from fund"),
      ([member.client], "select * from award"),
    ],
  }
}

// This finds each route by itself, including any that's added later, and fails if one student can
// see or change another's data.
test "each route keeps students apart" {
  set_time_limit(5m)
  access_test.run(with_server, set_up_student, read_rows: test_db.rows)
}
