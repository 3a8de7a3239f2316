// A donor can limit the size and the number of a fund's awards.
import keys
import server/scenarios { Reply }
import server/test_db
import ./database
import ./helpers {
  Person, add_account, add_fund, admin, awards, correct_fund, enroll, lines_of, race, run_match,
  steps_before, test_keys, with_server,
}
import ./main

with scenarios, Keys, keys.KeyChecks = test_keys()

// `limits` is members of a JSON object, without its braces.
fn post_fund(donated: Str, limits: Str) -> Reply {
  admin().post("/funds", "\{\"name\":\"Gift\",\"donated\":{donated},\"restrictions\":\{},{limits}}")
}

fn add_limited_fund(donated: Str, limits: Str) -> Int { post_fund(donated, limits).int_at("id") }

// The members of a fund from its `donated` to its `recipients`.
fn figures_in(fund: Str) -> Text {
  (_, rest) = fund.cut_text(`"donated":`)
  (rest else panic("a fund shows what was donated")).cut_text(`,"restrictions"`).0
}

// ## Recording them

test "a fund shows the limits that it has, a correction keeps them, and null lifts one" {
  with_server(() => {
    added = post_fund("900", `"max_award":500,"min_award":500,"max_recipients":1000000`)
    id = added.int_at("id")
    expect figures_in(added.body)
      == `900.00,"max_award":500.00,"min_award":500.00,"max_recipients":1000000,"balance":900.00,"recipients":0`
    expect admin().get("/funds/{id}").body == added.body
    expect correct_fund(id, `{"name":"Gift"}`).body == added.body
    for list in ["/funds", "/unspent-funds"] {
      expect admin().get(list).json_at("items.0") == added.body
    }

    expect figures_in(correct_fund(id, `{"min_award":null,"max_recipients":1}`).body)
      == `900.00,"max_award":500.00,"max_recipients":1,"balance":900.00,"recipients":0`
    expect figures_in(correct_fund(id, `{"max_award":null,"max_recipients":null}`).body)
      == `900.00,"balance":900.00,"recipients":0`
    expect figures_in(post_fund("1", `"max_award":null,"min_award":0.01`).body)
      == `1.00,"min_award":0.01,"balance":1.00,"recipients":0`
  })
}

test "a bad limit is refused, and so is a minimum that would end up above the maximum" {
  with_server(() => {
    id = add_limited_fund("900", `"max_award":500`)
    before = admin().get("/funds").body
    for limits in [
      `"max_award":0`,
      `"max_award":-1`,
      `"max_award":10.001`,
      `"max_award":10000000000.01`,
      `"max_award":"lots"`,
      `"min_award":0`,
      `"max_recipients":0`,
      `"max_recipients":1.5`,
      `"max_recipients":1000001`,
      `"max_recipients":true`,
      `"min_award":600,"max_award":500`,
      `"recipients":1`,
    ] {
      expect post_fund("900", limits).status() == 400
        and correct_fund(id, "\{{limits}}").status() == 400
    }

    refused = correct_fund(id, `{"min_award":600}`)
    expect refused.status() == 400 and refused.contains("min_award can't be above max_award")
    expect admin().get("/funds").body == before

    expect correct_fund(id, `{"min_award":600,"max_award":null}`).status() == 200
    expect correct_fund(id, `{"max_award":599.99}`).status() == 400
  })
}

test "a bad limit is the fault that's named, if it comes before another" {
  with_server(() => {
    expect post_fund("900", `"max_award":0,"colour":"red"`).text_at("field") == "max_award"

    // A correction is read in the order of the fund's own members.
    id = add_limited_fund("900", `"max_award":500`)
    expect correct_fund(id, `{"max_award":0,"restrictions":null}`).text_at("field") == "max_award"
  })
}

test "two corrections at once can't put the minimum above the maximum" {
  with_server(() => {
    id = add_fund("900")
    (first, second) =
      race(() => correct_fund(id, `{"min_award":600}`), () => correct_fund(id, `{"max_award":500}`))

    expect [first.status(), second.status()].sorted() == [200, 400]
    expect admin().get("/funds/{id}").body
      == if first.status() == 200 { first.body } else { second.body }
  })
}

// ## Matching

// Ann, Bo, Cy and Di, or as many as there are caps, have applied and scored 90, 80, 70 and 60.
fn scored_applicants(caps: [Str]) -> List<Person> {
  max = add_account("max", "committee")
  List.filled_by(caps.size, i => {
    student = enroll(["ann", "bo", "cy", "di"][i], cost: caps[i])
    _ = max.score(student.apply(), 90 - 10 * i)
    student
  })
}

fn shown(fund: Int, member: Str) -> Text { admin().get("/funds/{fund}").json_at(member) }

// Each eligible student's name and stage.
fn stages(fund: Int) -> Text {
  lines_of(admin().get("/funds/{fund}/eligible-students"), ["name", "stage"]).join(", ")
}

test "a fund is spread over several students, and keeps what's too little to offer" {
  with_server(() => {
    _ = scored_applicants(["3000"; 4])
    fund = add_limited_fund("5200", `"max_award":2000,"min_award":500`)
    first_awards: List<Text> = ["ann {fund} 2000.00", "bo {fund} 2000.00", "cy {fund} 1200.00"]
    expect run_match().int_at("offers") == 3 and awards() == first_awards

    expect figures_in(correct_fund(fund, `{"donated":5600}`).body)
      == `5600.00,"max_award":2000.00,"min_award":500.00,"balance":400.00,"recipients":3`
    expect run_match().int_at("offers") == 0
    expect admin().get("/unspent-funds").json_at("items.0.balance") == "400.00"
    expect stages(fund)
      == "ann at_max_award, bo at_max_award, cy below_min_award, di below_min_award"

    expect not correct_fund(fund, `{"min_award":null}`).contains("min_award")
    expect stages(fund) == "ann at_max_award, bo at_max_award, cy ready, di ready"
    expect run_match().int_at("offers") == 1 and awards() == first_awards + ["cy {fund} 400.00"]
    expect shown(fund, "recipients") == "3"
  })
}

// Returns Ann and the fund, once Ann has accepted 2500, Bo has declined and Cy has been offered it.
fn pass_on_a_place() -> (Person, Int) {
  [ann, bo, _cy] = scored_applicants(["3000"; 3]) else panic("there are three")
  fund = add_limited_fund("10000", `"max_award":2500,"max_recipients":2`)
  expect run_match().int_at("offers") == 2
  expect awards() == ["ann {fund} 2500.00", "bo {fund} 2500.00"]
  expect stages(fund) == "ann at_max_award, bo at_max_award, cy fund_full"
  expect run_match().int_at("offers") == 0

  _ = [ann.answer(ann.award(1), "accept"), bo.answer(bo.award(1), "decline")]
  expect shown(fund, "recipients") == "1" and shown(fund, "balance") == "7500.00"
  expect stages(fund) == "ann at_max_award, bo declined, cy ready"
  expect run_match().int_at("offers") == 1
  expect awards() == ["ann {fund} 2500.00", "cy {fund} 2500.00"]
  (ann, fund)
}

test "a place that's declined goes to the next applicant" {
  with_server(() => { _ = pass_on_a_place() })
}

test "an award of a fixed size passes over someone who needs a cent less" {
  with_server(() => {
    _ = scored_applicants(["999.99", "1000", "3000", "3000"])
    fund = add_limited_fund("2000", `"min_award":1000,"max_award":1000`)
    expect stages(fund) == "ann below_min_award, bo ready, cy ready, di ready"
    expect run_match().int_at("offers") == 2
    expect awards() == ["bo {fund} 1000.00", "cy {fund} 1000.00"]
  })
}

test "limits don't change the order of funds, and no offer shrinks to make room for a minimum" {
  with_server(() => {
    _ = scored_applicants(["3000"; 2])
    older = add_limited_fund("5000", `"max_award":2800`)
    newer = add_limited_fund("5000", `"min_award":500,"max_award":4000,"max_recipients":1`)
    expect run_match().body == `{"offers":3,"total":5800.00,"unscored":0}`
    expect awards() == ["ann {older} 2800.00", "bo {older} 2200.00", "bo {newer} 800.00"]
  })
}

test "when two officers match at once, a fund's places are filled once" {
  with_server(() => {
    _ = scored_applicants(["3000"; 4])
    olga = add_account("olga", "officer")
    fund = add_limited_fund("10000", `"max_award":1000,"max_recipients":2`)
    (first, second) = race(() => run_match(), () => olga.client.post("/matching", ""))

    expect [first.int_at("offers"), second.int_at("offers")].sorted() == [0, 2]
    expect awards() == ["ann {fund} 1000.00", "bo {fund} 1000.00"]
  })
}

// ## Eligible students

test "only a stage that would be ready gives way to a limit, and then to the first that applies" {
  with_server(() => {
    _ = [scored_applicants(["3000"; 2]).size, enroll("cy").apply(), enroll("di").id]
    fund = add_limited_fund("500", `"min_award":500,"max_award":500,"max_recipients":1`)
    _ = run_match()
    waiting = "cy not_scored, di not_applied"
    expect stages(fund) == "ann at_max_award, bo fund_full, {waiting}"

    _ = correct_fund(fund, `{"max_award":null}`)
    expect stages(fund) == "ann below_min_award, bo fund_full, {waiting}"
    _ = correct_fund(fund, `{"max_recipients":2}`)
    expect stages(fund) == "ann below_min_award, bo below_min_award, {waiting}"

    // With no minimum, no limit is in the way, but the fund is empty.
    _ = correct_fund(fund, `{"min_award":null}`)
    expect stages(fund) == "ann fund_empty, bo fund_empty, {waiting}"
  })
}

// ## Corrections

// The correction also has a new name, which mustn't be saved without the rest.
fn expect_in_the_way(fund: Int, limit: Str, value: Str) {
  before = admin().get("/funds/{fund}").body
  refused = correct_fund(fund, "\{\"name\":\"Renamed\",\"{limit}\":{value}}")
  expect refused.status() == 409 and admin().get("/funds/{fund}").body == before
  expect ["max_award", "max_recipients"].filter(name => refused.contains(name)) == [limit]
}

test "a limit can't be put below what's held, and no correction changes an award" {
  with_server(() => {
    (ann, fund) = pass_on_a_place()
    expect_in_the_way(fund, "max_award", "2499.99")
    expect_in_the_way(fund, "max_recipients", "1")

    expect correct_fund(fund, `{"max_award":2800}`).status() == 200
    expect run_match().body == `{"offers":2,"total":600.00,"unscored":0}`
    expect awards()
      == ["ann {fund} 2500.00", "ann {fund} 300.00", "cy {fund} 2500.00", "cy {fund} 300.00"]
    expect shown(fund, "recipients") == "2" and shown(fund, "balance") == "4400.00"
    expect_in_the_way(fund, "max_award", "2799.99")

    before = admin().get("/awards").body
    expect correct_fund(fund, `{"min_award":2600}`).status() == 200
    expect admin().get("/awards").body == before

    expect admin().post("/awards/{ann.award(1)}/revoke", "").status() == 200
    expect stages(fund) == "ann below_min_award, bo declined, cy at_max_award"
    expect shown(fund, "recipients") == "2" and run_match().int_at("offers") == 0
  })
}

test "a limit that races matching either comes first or is refused" {
  (limit, if_first) = each(
    (`{"max_award":1000}`, "ann 1 1000.00, bo 1 1000.00"),
    (`{"max_recipients":1}`, "ann 1 3000.00"),
  )
  with_server(() => {
    (_, olga, fund) =
      (scored_applicants(["3000"; 2]), add_account("olga", "officer"), add_fund("10000"))
    (matched, corrected) =
      race(() => olga.client.post("/matching", ""), () => correct_fund(fund, limit))

    expect matched.status() == 200
    if corrected.status() == 200 {
      expect awards().join(", ") == if_first
    } else {
      expect corrected.status() == 409 and awards() == ["ann 1 3000.00", "bo 1 3000.00"]
    }
  })
}

// A run of the last release without limits has offered Ann 3000.
const earlier_round: Sql = """
  insert into account (name, role) values ('max', 'committee'), ('ann', 'student');
  insert into fund (name, donated, majors, counties)
    values ('Alumni Fund', 9000, array[]::text[], array[]::text[]);
  insert into student (id, name, major, county, cost_of_attendance, other_aid)
    values (3, 'ann', 'art', 'kern', 3000, 0);
  insert into application (student_id, statement) values (3, '');
  insert into score values (3, 2, 90);
  insert into award (id, student_id, fund_id, amount) values (3000001, 3, 1, 3000)
  """

test "an award from before the upgrade counts toward the limits, even once its student withdraws" {
  steps = steps_before(database.add_fund_limits)
  test_db.run(main.main, steps, inserts: [earlier_round], () => {
    _ = add_account("mia", "committee").score(enroll("bo", cost: "3000").apply(), 80)
    expect figures_in(admin().get("/funds/1").body) == `9000.00,"balance":6000.00,"recipients":1`
    expect_in_the_way(1, "max_award", "2500")
    expect correct_fund(1, `{"max_recipients":1}`).status() == 200

    expect admin().patch("/students/3", `{"withdrawn":true}`).status() == 200
    expect stages(1) == "bo fund_full" and run_match().int_at("offers") == 0

    _ = admin().post("/awards/3000001/revoke", "")
    expect run_match().int_at("offers") == 1 and awards() == ["bo 1 3000.00"]
  })
}
