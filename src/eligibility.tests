// A restriction is decided in three places: matching, the database's rule and the report of
// eligible students. These tests hold all three to `Restrictions.admit`, which is proved to follow
// the rule.
import json { Json }
import keys
import server/scenarios
import ./helpers {
  Person, add_account, add_fund, admin, awards, correct_fund, enroll, new_award, refusal_of,
  run_match, save_rows, test_keys, with_server,
}
import ./restrictions { Gpa, Label, Profile, Restrictions, RestrictionsInput, stored_label }

with scenarios, Keys, keys.KeyChecks = test_keys()

data Details is Json { major: Label, county: Label, gpa: Gpa? }

fn Details.meets(self, asked: RestrictionsInput) -> Bool {
  profile = Profile { major: stored_label(@major), county: stored_label(@county), gpa: @gpa }
  RestrictionsInput { majors, counties, min_gpa } = asked.as_stored()
  Restrictions { majors, counties, min_gpa }.admit(profile)
}

// Ann has been scored, and needs far more than these tests' funds have.
fn scored_student(details: Details) -> Person {
  ann = enroll("ann")
  expect admin().patch("/students/{ann.id}", json.encode(details)).status() == 200
  _ = add_account("max", "committee").score(ann.apply(), 50)
  ann
}

fn expect_one_answer(details: Details, all_asked: [RestrictionsInput]) {
  ann = scored_student(details)
  var expected = List<Text>(), matched = List<Text>()
  for asked in all_asked {
    fund = add_fund("3", json.encode(asked))
    is_eligible = details.meets(asked)
    expect admin().get("/funds/{fund}/eligible-students").int_at("items.size")
      == if is_eligible { 1 } else { 0 }

    if is_eligible {
      save_rows(new_award(ann, fund, 1))
      expected.push("ann {fund} 1.00")
      matched.push("ann {fund} 2.00")
    } else {
      expect refusal_of(new_award(ann, fund, 1)).contains("restrictions")
    }
  }

  expect run_match().status() == 200
  expect awards().sorted() == (expected + matched).sorted()
}

// The same two labels are used for majors and for counties, so that mixing those up shows.
test "matching, the database and the report agree on every mix of restrictions" {
  set_time_limit(5m)
  lists: List<List<Label>> = [[], ["york"], ["kent", "york"]]
  minimums: List<Gpa?> = [none, 0.00, 3.00]
  var all_asked = List<RestrictionsInput>()
  for majors in lists {
    for counties in lists {
      for min_gpa in minimums {
        all_asked.push(RestrictionsInput { majors, counties, min_gpa })
      }
    }
  }

  (major, county) = each(
    ("york", "york"),
    ("york", "kent"),
    ("kent", "york"),
    ("yor", "york"),
    ("york", "new york"),
  )
  gpas: List<Gpa?> = [none, 0.00, 2.99, 3.00, 3.01]
  gpa = each(gpas)
  with_server(() => expect_one_answer(Details { major, county, gpa }, all_asked))
}

// Each student's label, a donor's, and whether they're the same. Most mean something in a SQL array
// or pattern.
test "matching, the database and the report agree on awkward labels" {
  (own, asked, is_same) = each(
    (" Doña Ana", "DON\u{303}A ANA ", true),
    ("dona ana", "doña ana", false),
    ("null", "NULL", true),
    ("art, law", "art, law", true),
    ("art", "art,law", false),
    ("art", "\{art}", false),
    ("\"art\"", "art", false),
    ("o'brien \\ \"x\"", "O'Brien \\ \"X\"", true),
    ("art", "%", false),
    ("art", "a_t", false),
    ("st. mary's", "St Marys", false),
    ("de kalb", "dekalb", false),
    ("mary's", "mary`s", false),
    ("mary\u{b4}s", "mary\u{2032}s", false),
    ("san luis", "san\u{200b}luis", false),
  )
  details = Details { major: own, county: own, gpa: none }
  all_asked = [
    RestrictionsInput { majors: [asked] },
    RestrictionsInput { counties: ["kern", asked] },
  ]
  expect all_asked.all(restrictions => details.meets(restrictions) == is_same)
  with_server(() => expect_one_answer(details, all_asked))
}

// Postgres can't store a NUL.
fn expect_nul_refused(label: Label) {
  quoted = json.quote(label)
  expect admin().patch("/students/{enroll("ann").id}", "\{\"major\":{quoted}}").status() == 400
  expect correct_fund(add_fund("1"), "\{\"restrictions\":\{\"majors\":[{quoted}]}}").status() == 400
}

test "a label with a NUL is refused" { with_server(() => expect_nul_refused("a\x00")) }

// A random label is seldom the student's, so the second fund lists theirs too.
test "matching, the database and the report agree on any labels" (
  details: Details,
  other: Label,
  min_gpa: Gpa?,
) {
  set_time_limit(5m)
  with_server(() => {
    for label in [details.major, details.county, other] {
      if label.contains("\x00") { return expect_nul_refused(label) }
    }

    expect_one_answer(details, [
      RestrictionsInput { majors: [other], min_gpa },
      RestrictionsInput {
        majors: [other, details.major],
        counties: [details.county, other],
        min_gpa,
      },
      RestrictionsInput { counties: [other] },
    ])
  })
}
