// A major or a county is the same however its apostrophes and spaces were typed, and whenever it
// was saved.
import json
import keys
import sql
import server/scenarios
import server/test_db
import ./database
import ./helpers {
  add_account, add_fund, admin, awards, eligible_for, enroll, run_match, test_keys, with_server,
}
import ./main

with scenarios, Keys, keys.KeyChecks = test_keys()

test "the best applicant isn't passed over for an apostrophe" {
  with_server(() => {
    (max, fund) = (add_account("max", "committee"), add_fund("1000", `{"counties":["St. Mary’s"]}`))
    (ann, bo) = (enroll("ann", county: "St. Mary's"), enroll("bo", county: "St. Mary’s"))
    _ = [max.score(ann.apply(), 90), max.score(bo.apply(), 60)]

    expect eligible_for(fund) == ["ann 1000.00 ready", "bo 1000.00 ready"]
    expect admin().get("/funds/{fund}").json_at("restrictions.counties") == `["st. mary's"]`
    expect run_match().int_at("offers") == 1 and awards() == ["ann {fund} 1000.00"]

    path = "/students/{ann.id}"
    expect admin().patch(path, `{"county":" ST.  MARY‘S "}`).text_at("county") == "st. mary's"
    expect admin().patch(path, `{"county":"St Marys"}`).status() == 409
  })
}

test "nobody is passed over for the spaces between words" {
  with_server(() => {
    fund = add_fund("1000", `{"majors":["Women’s Studies"],"counties":["San Luis Obispo"]}`)
    cy = enroll("cy", major: `women's\tstudies`, county: "San\u{a0}Luis  Obispo")
    _ = add_account("max", "committee").score(cy.apply(), 70)

    shown = cy.client.get("/students/{cy.id}")
    expect shown.text_at("major") == "women's studies"
    expect shown.text_at("county") == "san luis obispo"
    expect run_match().int_at("offers") == 1 and awards() == ["cy {fund} 1000.00"]
  })
}

test "the limit of 100 characters is on the form that's stored" {
  with_server(() => {
    path = "/students/{enroll("cy").id}"
    gap = " ".repeat(120)
    for word in ["b", "b".repeat(98)] {
      body = json.object().put("county", "a{gap}{word}").finish()
      expect admin().patch(path, body).text_at("county") == "a {word}"
    }

    too_long = json.object().put("county", "a{gap}{"b".repeat(99)}").finish()
    expect admin().patch(path, too_long).status() == 400

    fund = add_fund("1", "\{\"majors\":[\"a{gap}b\"]}")
    expect admin().get("/funds/{fund}").json_at("restrictions.majors") == `["a b"]`
  })
}

// ## What an earlier release saved

// That release had this many migrations, and kept apostrophes and spaces as they were typed.
const earlier_steps = 19

// Ann (90) and Bo (60) have applied, and a run has passed her over.
const earlier_round: Sql = """
  insert into account (name, role) values ('max', 'committee'), ('ann', 'student'), ('bo', 'student');
  insert into fund (name, donated, majors, counties)
    values ('Alumni Fund', 2000, array[]::text[], array['prince george’s']);
  insert into student (id, name, major, county, cost_of_attendance, other_aid)
    values (3, 'ann', 'art', 'prince george''s', 1000, 0), (4, 'bo', 'art', 'prince george’s', 1000, 0);
  insert into application (student_id, statement) values (3, ''), (4, '');
  insert into score values (3, 2, 90), (4, 2, 60);
  insert into award (id, student_id, fund_id, amount) values (4000001, 4, 1, 1000)
  """

test "counties that are already saved needn't be typed again, and no award changes" {
  steps = database.Migrations.steps[..earlier_steps]
  test_db.run(main.main, steps, inserts: [earlier_round], () => {
    expect admin().get("/funds/1").json_at("restrictions.counties") == `["prince george's"]`
    for id in [3, 4] {
      expect admin().get("/students/{id}").text_at("county") == "prince george's"
    }

    expect test_db.rows("select id || ' ' || status from award") == [[some("4000001 offered")]]
    expect awards() == ["bo 1 1000.00"]
    expect run_match().int_at("offers") == 1 and awards() == ["ann 1 1000.00", "bo 1 1000.00"]
  })
}
