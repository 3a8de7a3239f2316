import keys
import server/scenarios
import ./helpers {
  Person, add_account, add_fund, admin, awards, correct_fund, enroll, new_award, race, refusal_of,
  run_match, save_rows, test_keys, with_server,
}

with scenarios, Keys, keys.KeyChecks = test_keys()

// Ann has a cap of 1000, and is about to be offered all 600 of the fund.
fn applicant_and_restricted_fund() -> (Person, Int) {
  ann = enroll("ann", gpa: "3.5")
  _ = add_account("max", "committee").score(ann.apply(), 50)
  (ann, add_fund("600", `{"majors":["art"],"counties":["kern"],"min_gpa":3}`))
}

test "the database itself refuses an award that breaks a rule" {
  with_server(() => {
    (ann, fund) = applicant_and_restricted_fund()
    _ = run_match()
    expect refusal_of(new_award(ann, fund, 1)).contains("more than it was given")
    expect refusal_of(new_award(ann, add_fund("5000"), 401)).contains("need cap")
    for asked in [`{"majors":["law"]}`, `{"counties":["inyo"]}`, `{"min_gpa":3.51}`] {
      expect refusal_of(new_award(ann, add_fund("5000", asked), 1)).contains("restrictions")
    }

    _ = ann.correct(`{"withdrawn":true}`)
    expect refusal_of(new_award(ann, add_fund("5000"), 1))
      .contains("new_award_is_for_student_in_round")
    _ = ann.correct(`{"withdrawn":false}`)

    save_rows(new_award(ann, add_fund("5000"), 400))
  })
}

test "the database itself refuses an award that breaks a fund's limits" {
  with_server(() => {
    ((ann, fund), bo) = (applicant_and_restricted_fund(), enroll("bo", gpa: "3"))
    _ = [bo.apply(), correct_fund(fund, `{"max_award":100,"max_recipients":1}`).status()]
    expect refusal_of(new_award(ann, fund, 101)).contains("max_award")
    save_rows(new_award(ann, fund, 60))
    expect refusal_of(new_award(ann, fund, 41)).contains("max_award")
    expect refusal_of(new_award(bo, fund, 1)).contains("max_recipients")
    save_rows(new_award(ann, fund, 40))
    expect refusal_of("update fund set min_award = 101").contains("fund_limits_are_in_order")
  })
}

test "the database itself refuses a label whose apostrophes or spaces were left as typed" {
  with_server(() => {
    _ = applicant_and_restricted_fund()
    for label in ["mary’s", "san  luis", "san\u{a0}luis"] {
      expect refusal_of("update student set major = {label}").contains("labels_are_tidy")
      expect refusal_of("update student set county = {label}").contains("labels_are_tidy")
      expect refusal_of("update fund set majors = array['art', {label}]")
        .contains("labels_are_tidy")
      expect refusal_of("update fund set counties = array[{label}]").contains("labels_are_tidy")
    }
  })
}

test "a correction is refused if it would put an award outside the rules" {
  with_server(() => {
    (ann, fund) = applicant_and_restricted_fund()
    _ = run_match()
    for change in [
      `{"other_aid":400.01}`,
      `{"cost_of_attendance":599.99}`,
      `{"major":"law"}`,
      `{"county":"inyo"}`,
      `{"gpa":2.99}`,
      `{"gpa":null}`,
    ] {
      expect admin().patch("/students/{ann.id}", change).status() == 409
    }

    for change in [`{"donated":599.99}`, `{"restrictions":{"majors":["law"]}}`] {
      expect correct_fund(fund, change).status() == 409
    }

    expect admin().patch("/students/{ann.id}", `{"other_aid":400,"gpa":3}`).status() == 200
    expect correct_fund(fund, `{"restrictions":{"majors":[]}}`).status() == 200
  })
}

test "a correction that races matching either comes first or is refused" {
  with_server(() => {
    (ann, fund) = applicant_and_restricted_fund()
    (path, change, amount) = each(
      ("/students/{ann.id}", `{"other_aid":900}`, "100.00"),
      ("/funds/{fund}", `{"donated":50}`, "50.00"),
    )
    (matched, corrected) = race(() => run_match(), () => admin().patch(path, change))

    expect matched.status() == 200
    if corrected.status() == 200 {
      expect awards() == ["ann {fund} {amount}"]
    } else {
      expect corrected.status() == 409 and awards() == ["ann {fund} 600.00"]
    }
  })
}

test "a change that races matching either rules the student out first or is refused" {
  with_server(() => {
    (ann, fund) = applicant_and_restricted_fund()
    (path, change) = each(
      ("/students/{ann.id}", `{"major":"law"}`),
      ("/funds/{fund}", `{"restrictions":{"counties":["inyo"]}}`),
    )
    before = admin().get(path).body
    (matched, changed) = race(() => run_match(), () => admin().patch(path, change))

    if changed.status() == 200 {
      expect matched.int_at("offers") == 0 and awards().is_empty()
    } else {
      expect changed.status() == 409 and matched.int_at("offers") == 1
      expect awards() == ["ann {fund} 600.00"]
      expect admin().get(path).body
        == before.replace(`"balance":600.00,"recipients":0`, `"balance":0.00,"recipients":1`)
    }
  })
}
