import keys
import server/scenarios
import ./helpers {
  SmallRound, add_account, add_fund, admin, awards, correct_fund, eligible_for, enroll, is_last,
  lines_of, run_match, small_round, test_keys, three_fund_round, with_server,
}

with scenarios, Keys, keys.KeyChecks = test_keys()

test "officers see which funds have money left" {
  with_server(() => {
    (ann, _spent, partly_spent) = (enroll("ann"), add_fund("999.99"), add_fund("50"))
    _ = [add_account("max", "committee").score(ann.apply(), 50), run_match()]

    listed = admin().get("/unspent-funds")
    expect listed.int_at("items.size") == 1 and listed.int_at("items.0.id") == partly_spent
    expect listed.json_at("items.0.balance") == "49.99"
    expect ann.client.get("/unspent-funds").status() == 403
  })
}

test "officers see who qualifies for a fund and still has need" {
  with_server(() => {
    max = add_account("max", "committee")
    fund = add_fund("5000", `{"majors":["art"],"counties":["kern"],"min_gpa":3}`)
    (met, ann) = (enroll("met", gpa: "3"), enroll("ann", gpa: "3"))
    _ = [
      max.score(met.apply(), 90),
      max.score(ann.apply(), 80),
      run_match(),
      ann.answer(ann.award(1), "decline"),
    ]

    _ = max.score(enroll("bo", other_aid: "250", gpa: "4").apply(), 70)
    _ = enroll("cy", gpa: "3").apply()
    _ = [enroll("di", gpa: "3"), enroll("low", gpa: "2.99"), enroll("new")]
    _ = [enroll("far", county: "inyo", gpa: "4"), enroll("law", major: "law", gpa: "4")]

    expect eligible_for(fund) == [
      "ann 1000.00 declined",
      "bo 750.00 ready",
      "cy 1000.00 not_scored",
      "di 1000.00 not_applied",
    ]
    expect eligible_for(add_fund("1")).size == 8
    expect admin().get("/funds/99/eligible-students").status() == 404
    expect max.client.get("/funds/{fund}/eligible-students").status() == 403
  })
}

test "a student whose only score is conflicted waits for another" {
  with_server(() => {
    (max, ann, fund) = (add_account("max", "committee"), enroll("ann"), add_fund("5000"))
    id = ann.apply()
    _ = [max.score(id, 90), max.declare_conflict(ann)]
    expect eligible_for(fund) == ["ann 1000.00 not_scored"] and run_match().int_at("offers") == 0

    _ = add_account("mia", "committee").score(id, 0)
    expect eligible_for(fund) == ["ann 1000.00 ready"] and run_match().int_at("offers") == 1
  })
}

test "a student is ready again for a fund whose award was revoked, but not one they declined" {
  with_server(() => {
    (max, ann) = (add_account("max", "committee"), enroll("ann"))
    (revoked, declined) = (add_fund("600.25"), add_fund("5000"))
    _ = [max.score(ann.apply(), 90), run_match(), ann.answer(ann.award(1), "accept")]
    expect eligible_for(revoked).is_empty()

    _ = admin().post("/awards/{ann.award(1)}/revoke", "")
    expect eligible_for(revoked) == ["ann 600.25 ready"]

    _ = ann.answer(ann.award(2), "decline")
    expect eligible_for(revoked) == ["ann 1000.00 ready"]
    expect eligible_for(declined) == ["ann 1000.00 declined"]

    // Another score wouldn't make her ready for the fund that she declined.
    _ = max.declare_conflict(ann)
    expect eligible_for(revoked) == ["ann 1000.00 not_scored"]
    expect eligible_for(declined) == ["ann 1000.00 declined"]
  })
}

test "nobody is ready for an empty fund, until money comes back to it" {
  with_server(() => {
    SmallRound { bo, fund, .. } = small_round()
    _ = run_match()
    expect eligible_for(fund) == ["cy 3000.00 fund_empty", "di 3000.00 not_applied"]

    _ = correct_fund(fund, `{"min_award":500}`)
    expect eligible_for(fund) == ["cy 3000.00 below_min_award", "di 3000.00 not_applied"]

    _ = [correct_fund(fund, `{"min_award":null}`), bo.answer(bo.award(1), "decline")]
    expect eligible_for(fund)
      == ["bo 3000.00 declined", "cy 3000.00 ready", "di 3000.00 not_applied"]
  })
}

test "both reports are paged, with 1 to 200 items to a page" {
  (path, shown, first_line, last_line) = each(
    ("/unspent-funds", "id balance", "1 1500.00", "3 700.00"),
    (
      "/funds/2/eligible-students",
      "name unmet_need stage",
      "bo 1500.00 fund_empty",
      "cy 2000.00 fund_empty",
    ),
  )
  with_server(() => {
    _ = three_fund_round()
    first = admin().get("{path}?limit=1")
    last = admin().get("{path}?limit=1&after={first.text_at("next")}")
    expect lines_of(first, shown.words().list()) == [first_line]
    expect lines_of(last, shown.words().list()) == [last_line] and is_last(last)
    for limit in [0, 201] { expect admin().get("{path}?limit={limit}").status() == 400 }
  })
}

test "a student who declined is still listed after a new gift, and is offered none of it" {
  with_server(() => {
    bo = three_fund_round().bo
    expect bo.answer(bo.award(2), "decline").json_at("amount") == "500.00"
    expect correct_fund(2, `{"donated":10000}`).status() == 200
    expect run_match().body == `{"offers":1,"total":2000.00,"unscored":0}`
    expect awards().last() == "cy 2 2000.00"

    fund = admin().get("/funds/2")
    expect fund.json_at("balance") == "6000.00" and fund.int_at("recipients") == 2
    expect eligible_for(2) == ["bo 2000.00 declined"]
  })
}
