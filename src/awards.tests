import keys
import tasks
import server/scenarios
import ./helpers {
  Person, Round, add_account, add_fund, admin, awards, balance, enroll, is_last, lines_of, race,
  refusal_of, run_match, test_keys, three_fund_round, with_server,
}

with scenarios, Keys, keys.KeyChecks = test_keys()

const first = 2_000_001
const second = 2_000_002

// Ann's first offer is 600.25 from fund 1, and her second is 399.75 from fund 2.
fn ann_with_offers() -> Person {
  ann = enroll("ann")
  _ = add_account("max", "committee").score(ann.apply(), 90)
  expect [add_fund("600.25"), add_fund("500")] == [1, 2]
  expect run_match().int_at("offers") == 2
  ann
}

test "declining returns the exact amount to its own fund, once" {
  with_server(() => {
    ann = ann_with_offers()
    for _ in 0..2 {
      expect ann.answer(first, "decline").text_at("status") == "declined"
      expect balance(1) == "600.25" and balance(2) == "100.25"
    }

    expect ann.answer(first, "accept").text_at("code") == "already_declined"
    expect admin().post("/awards/{first}/revoke", "").status() == 409
    expect balance(1) == "600.25"
  })
}

test "declined money goes to the next applicant, and isn't offered back" {
  with_server(() => {
    (ann, bo) = (ann_with_offers(), enroll("bo"))
    _ = [
      add_account("mia", "committee").score(bo.apply(), 10),
      ann.answer(first, "decline"),
      run_match(),
    ]
    expect awards() == ["ann 2 399.75", "ann 2 100.25", "bo 1 600.25"]
  })
}

test "an accepted award keeps its money until an officer revokes it" {
  with_server(() => {
    ann = ann_with_offers()
    expect ann.answer(first, "accept").text_at("status") == "accepted"
    expect ann.answer(first, "decline").text_at("code") == "already_accepted"
    expect balance(1) == "0.00"

    // She wins outside aid, which can't be recorded while she holds both awards.
    expect admin().patch("/students/{ann.id}", `{"other_aid":500}`).status() == 409
    expect admin().post("/awards/{first}/revoke", "").text_at("status") == "revoked"
    expect balance(1) == "600.25"
    expect admin().patch("/students/{ann.id}", `{"other_aid":500}`).status() == 200
    _ = run_match()
    expect awards() == ["ann 2 399.75", "ann 1 100.25"]
  })
}

test "only a student answers their awards, and only they and officers see them" {
  with_server(() => {
    (ann, bo, mia) = (ann_with_offers(), enroll("bo"), add_account("mia", "committee"))
    expect bo.answer(first, "decline").status() == 404
      and bo.answer(first, "accept").status() == 404
    expect mia.answer(first, "decline").status() == 403
      and ann.answer(first, "revoke").status() == 403
    expect admin().post("/awards/{first}/accept", "").status() == 403

    expect ann.client.get("/awards").text_at("items.1.fund_name") == "Alumni Fund"
    expect bo.client.get("/awards?student_id={ann.id}").int_at("items.size") == 0
    expect mia.client.get("/awards").status() == 403
    expect admin().get("/awards?fund_id=2").int_at("items.0.id") == second
    expect admin().get("/awards?student_id={bo.id}").int_at("items.size") == 0
  })
}

test "a list of awards can be narrowed by student and fund together, and is paged as narrowed" {
  with_server(() => {
    Round { ann, bo, cy, .. } = three_fund_round()
    shown = ["student_id", "fund_id", "amount"]
    expect lines_of(admin().get("/awards?student_id={bo.id}&fund_id=2"), shown)
      == ["{bo.id} 2 500.00"]
    expect lines_of(admin().get("/awards?student_id={cy.id}&fund_id=2"), shown) == []
    expect lines_of(ann.client.get("/awards?fund_id=2"), shown) == ["{ann.id} 2 2000.00"]

    page = admin().get("/awards?fund_id=1&limit=2")
    expect lines_of(page, shown) == ["{ann.id} 1 1000.00", "{bo.id} 1 1000.00"]
    last = admin().get("/awards?fund_id=1&limit=2&after={page.text_at("next")}")
    expect lines_of(last, shown) == ["{cy.id} 1 1000.00"] and is_last(last)
  })
}

test "of an accept and two declines at once, only one answer holds" {
  with_server(() => {
    (ann, answers) = (ann_with_offers(), ["decline", "accept", "decline"])
    statuses =
      simulate(only: [], () => tasks.map_index(3, i => ann.answer(first, answers[i]).status()))
    expect (statuses, balance(1)) == ([200, 409, 200], "600.25")
      or (statuses, balance(1)) == ([409, 200, 409], "0.00")
  })
}

test "of a decline and a revoke at once, one holds, and the money comes back once" {
  with_server(() => {
    ann = ann_with_offers()
    (declined, revoked) =
      race(() => ann.answer(first, "decline"), () => admin().post("/awards/{first}/revoke", ""))

    expect balance(1) == "600.25" and balance(2) == "100.25"

    // Only a decline keeps her from being offered the fund again.
    _ = run_match()
    if declined.status() == 200 {
      expect revoked.text_at("code") == "already_declined"
      expect awards() == ["ann 2 399.75", "ann 2 100.25"]
    } else {
      expect revoked.status() == 200 and declined.text_at("code") == "already_revoked"
      expect awards() == ["ann 2 399.75", "ann 1 600.25"]
    }
  })
}

test "the database itself refuses to resize, revive or delete an award" {
  with_server(() => {
    _ = ann_with_offers().answer(first, "decline")
    expect refusal_of("update award set status = 'offered' where id = {first}")
      .contains("only_moves_on")
    expect refusal_of("update award set amount = 1, status = 'declined' where id = {second}")
      .contains("only_moves_on")
    expect refusal_of("delete from award where id = {second}").contains("stays_on_record")
  })
}
