// The list of applications shows what each applicant has been awarded, and can be narrowed by it.
import keys
import server/scenarios { Reply, TestClient }
import ./helpers {
  Round, add_account, add_fund, admin, correct_fund, enroll, is_last, lines_of, run_match,
  test_keys, with_server,
}

with scenarios, Keys, keys.KeyChecks = test_keys()

// Each student has a cap of 3000. Matching offers Ann 2000 and 1000, and Bo 2000 and 500.50.
fn unmatched_round() -> Round {
  (ann, bo, cy) = (enroll("ann", "3000"), enroll("bo", "4000", "1000"), enroll("cy", "3000"))
  max = add_account("max", "committee")
  _ = [max.score(ann.apply(), 90), max.score(bo.apply(), 80), max.score(cy.apply(), 70)]
  _ = correct_fund(add_fund("4000"), `{"max_award":2000}`)
  _ = add_fund("1500.50")
  Round { ann, bo, cy, max }
}

fn matched_round() -> Round {
  round = unmatched_round()
  expect run_match().body == `{"offers":4,"total":5500.50,"unscored":0}`
  round
}

// Each line has an applicant's name, what they've been awarded and their unmet need.
fn totals_in(page: Reply) -> List<Text> { lines_of(page, ["name", "awarded", "unmet_need"]) }

fn listed(reader: TestClient) -> List<Text> { totals_in(reader.get("/applications")) }

// The names of those who have an award, and of those who don't.
fn narrowed(reader: TestClient) -> (Text, Text) {
  (
    lines_of(reader.get("/applications?has_award=true"), ["name"]).join(" "),
    lines_of(reader.get("/applications?has_award=false"), ["name"]).join(" "),
  )
}

test "before matching, nobody has been awarded anything" {
  with_server(() => {
    _ = unmatched_round()
    expect listed(admin()) == ["ann 0.00 3000.00", "bo 0.00 3000.00", "cy 0.00 3000.00"]
    expect narrowed(admin()) == ("", "ann bo cy")
  })
}

test "an applicant's awards from all funds are added up" {
  with_server(() => {
    _ = matched_round()
    expect listed(admin()) == ["ann 3000.00 0.00", "bo 2500.50 499.50", "cy 0.00 3000.00"]
    expect narrowed(admin()) == ("ann bo", "cy")
  })
}

test "a student sees their own figures alone" {
  with_server(() => {
    bo = matched_round().bo.client
    expect listed(bo) == ["bo 2500.50 499.50"]
    expect totals_in(bo.get("/applications?has_award=true")) == ["bo 2500.50 499.50"]
    expect narrowed(bo) == ("bo", "")
  })
}

test "declined and revoked awards don't count, and a later run's do" {
  with_server(() => {
    Round { ann, bo, .. } = matched_round()
    expect ann.answer(ann.award(1), "accept").json_at("amount") == "2000.00"
    expect ann.answer(ann.award(2), "decline").json_at("amount") == "1000.00"
    for nth in [1, 2] {
      expect admin().post("/awards/{bo.award(nth)}/revoke", "").status() == 200
    }

    expect listed(admin()) == ["ann 2000.00 1000.00", "bo 0.00 3000.00", "cy 0.00 3000.00"]
    expect narrowed(admin()) == ("ann", "bo cy")

    expect run_match().status() == 200
    expect listed(admin()) == ["ann 2000.00 1000.00", "bo 3000.00 0.00", "cy 500.50 2499.50"]
    expect narrowed(admin()) == ("ann bo cy", "")
  })
}

test "unmet need follows a correction, and a withdrawal changes neither figure" {
  with_server(() => {
    Round { bo, cy, .. } = matched_round()
    expect bo.correct(`{"other_aid":1400}`).status() == 200
    corrected: List<Text> = ["ann 3000.00 0.00", "bo 2500.50 99.50", "cy 0.00 3000.00"]
    expect listed(admin()) == corrected

    for student in [bo, cy] { expect student.correct(`{"withdrawn":true}`).status() == 200 }
    expect listed(admin()) == corrected
    expect listed(bo.client) == ["bo 2500.50 99.50"]
    expect narrowed(admin()) == ("ann bo", "cy")
  })
}

test "an unscored applicant whose aid is above their cost has no award and no need" {
  with_server(() => {
    _ = matched_round()
    di = enroll("di", cost: "3000", other_aid: "3500")
    expect di.client.post("/applications", "\{}").body
      == "\{\"id\":4,\"student_id\":{di.id},\"statement\":\"\"}"
    expect listed(admin())[2..] == ["cy 0.00 3000.00", "di 0.00 0.00"]
    expect narrowed(admin()) == ("ann bo", "cy di")
  })
}

test "the committee's list has every application, and neither figure" {
  with_server(() => {
    page = matched_round().max.client.get("/applications")
    expect page.int_at("items.size") == 3
    expect page.json_at("items.1")
      == `{"id":2,"student_id":3,"name":"bo","major":"art","statement":""}`
  })
}

test "the committee can't narrow the list" {
  with_server(() => {
    max = matched_round().max.client
    for has_award in [true, false] {
      expect max.get("/applications?has_award={has_award}").status() == 403
    }
  })
}

test "a has_award that's neither true nor false is refused" {
  with_server(() => {
    values = ["maybe", "", "1", "0", "on", "off", "yes", "null", "True", "true&has_award=false"]
    expect values.filter(value => admin().get("/applications?has_award={value}").status() != 400)
      == []
  })
}

test "a narrowed list has 200 matching applications to a page" {
  set_time_limit(5m)
  with_server(() => {
    max = add_account("max", "committee")
    for n in 0..450 {
      _ = max.score(enroll("{n}", major: if n % 2 == 1 { "nursing" } else { "art" }).apply(), 50)
    }

    _ = add_fund("225000", `{"majors":["nursing"]}`)
    expect run_match().int_at("offers") == 225

    for (has_award, start, figures) in [(true, 1, "1000.00 0.00"), (false, 0, "0.00 1000.00")] {
      expected = List.filled_by(225, i => "{start + 2 * i} {figures}")
      first = admin().get("/applications?has_award={has_award}")
      last = admin().get("/applications?has_award={has_award}&after={first.text_at("next")}")
      expect totals_in(first) == expected[..200]
      expect totals_in(last) == expected[200..] and is_last(last)
    }
  })
}
