import keys
import server/scenarios
import ./helpers {
  add_account, add_fund, admin, awards, balance, correct_fund, enroll, race, run_match, test_keys,
  with_server,
}

with scenarios, Keys, keys.KeyChecks = test_keys()

test "the best-scored are served first, up to their caps, from funds that they qualify for" {
  with_server(() => {
    max = add_account("max", "committee")
    open = add_fund("1000")
    nursing = add_fund("5000", `{"majors":["Nursing"],"counties":["Kern"],"min_gpa":3}`)
    ann = enroll("ann", cost: "2000", major: "nursing", county: "inyo", gpa: "4")
    bo = enroll("bo", cost: "900", other_aid: "199.99")
    cy = enroll("cy", cost: "1500", major: "NURSING", gpa: "3")
    di = enroll("di", cost: "100", other_aid: "500")
    _ = [max.score(ann.apply(), 60), max.score(bo.apply(), 80), max.score(cy.apply(), 90)]
    _ = [max.score(di.apply(), 100)]

    expect run_match().body == `{"offers":3,"total":2500.00,"unscored":0}`
    expect awards() == ["ann {open} 299.99", "bo {open} 700.01", "cy {nursing} 1500.00"]
    expect balance(open) == "0.00" and balance(nursing) == "3500.00"
    expect max.client.post("/matching", "").status() == 403
    expect ann.client.post("/matching", "").status() == 403
  })
}

test "another run only hands out what's new" {
  with_server(() => {
    (max, ann, fund) = (add_account("max", "committee"), enroll("ann"), add_fund("600"))
    _ = max.score(ann.apply(), 50)
    expect run_match().int_at("offers") == 1 and run_match().int_at("offers") == 0

    _ = correct_fund(fund, `{"donated":5000}`)
    _ = run_match()
    expect awards() == ["ann {fund} 600.00", "ann {fund} 400.00"]
  })
}

test "a conflicted score wins nothing" {
  with_server(() => {
    (max, mia) = (add_account("max", "committee"), add_account("mia", "committee"))
    (ann, bo, cy, fund) = (enroll("ann"), enroll("bo"), enroll("cy"), add_fund("1500"))
    ann_id = ann.apply()
    _ = [max.score(ann_id, 100), mia.score(ann_id, 40), mia.score(bo.apply(), 50)]
    _ = [max.score(cy.apply(), 100), max.declare_conflict(ann), max.declare_conflict(cy)]

    expect run_match().int_at("unscored") == 1
    expect awards() == ["ann {fund} 500.00", "bo {fund} 1000.00"]

    // Cy gets nothing even when there's money to spare.
    _ = [correct_fund(fund, `{"donated":2500}`), run_match()]
    expect awards() == ["ann {fund} 500.00", "ann {fund} 500.00", "bo {fund} 1000.00"]
  })
}

test "when two officers match at once, the money is handed out once" {
  with_server(() => {
    (max, olga) = (add_account("max", "committee"), add_account("olga", "officer"))
    (ann, bo, fund) = (enroll("ann"), enroll("bo"), add_fund("1500"))
    _ = [max.score(ann.apply(), 90), max.score(bo.apply(), 80)]

    (first, second) = race(() => run_match(), () => olga.client.post("/matching", ""))

    expect [first.int_at("offers"), second.int_at("offers")].sorted() == [0, 2]
    expect awards() == ["ann {fund} 1000.00", "bo {fund} 500.00"]
  })
}

test "a run that races a conflict counts the score throughout, or not at all" {
  with_server(() => {
    max = add_account("max", "committee")
    (ann, bo, fund) = (enroll("ann"), enroll("bo"), add_fund("1500"))
    _ = [max.score(ann.apply(), 90), max.score(bo.apply(), 80)]

    (matched, declared) = race(() => run_match(), () => max.declare_conflict(ann))

    expect declared.status() == 200 and admin().get("/ranking").int_at("items.size") == 1
    if matched.int_at("unscored") == 0 {
      expect awards() == ["ann {fund} 1000.00", "bo {fund} 500.00"]
    } else {
      expect awards() == ["bo {fund} 1000.00"]
    }
  })
}

test "a run under way doesn't award on a score whose conflict is already on record" {
  with_server(() => {
    max = add_account("max", "committee")
    (ann, bo, fund) = (enroll("ann"), enroll("bo"), add_fund("1000"))
    _ = [max.score(ann.apply(), 90), max.score(bo.apply(), 80)]

    (matched, listed) = race(
      () => run_match(),
      () => {
        expect max.declare_conflict(ann).status() == 200
        admin().get("/awards")
      },
    )

    expect matched.status() == 200
    if listed.int_at("items.size") == 0 { expect awards() == ["bo {fund} 1000.00"] }
  })
}
