import keys
import server/scenarios
import ./helpers { add_account, add_fund, enroll, run_match, save_rows, test_keys, with_server }

with scenarios, Keys, keys.KeyChecks = test_keys()

test "each student's awards are numbered on from their last" {
  awards = [9, 7, 9].map(student_id => NewAward { student_id, fund_id: 1, amount: 5 })
  expect numbered(awards, Map.of_pairs([(7, 7_000_004)])).map(each => each.id)
    == [9_000_001, 7_000_005, 9_000_002]
}

test "awards that were numbered from one counter keep their ids, and no new one collides" {
  with_server(() => {
    (ann, bo, fund) = (enroll("ann"), enroll("bo"), add_fund("5000"))
    _ = [add_account("max", "committee").score(ann.apply(), 50).status(), bo.apply()]
    save_rows("""
      insert into award (id, student_id, fund_id, amount)
      values (1, {ann.id}, {fund}, 10), ({ann.award(1)}, {bo.id}, {fund}, 10)
      """)

    expect run_match().int_at("offers") == 1
    expect ann.answer(1, "accept").json_at("amount") == "10.00"
    expect ann.answer(ann.award(2), "accept").json_at("amount") == "990.00"
  })
}
