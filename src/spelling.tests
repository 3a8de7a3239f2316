// A major or a county is the same however its apostrophes and spaces were typed, and whenever it
// was saved.
import json
import keys
import sql
import unicode
import server/scenarios { start, wait_for }
import server/test_db
import ./database
import ./helpers {
  add_account, add_fund, admin, awards, eligible_for, enroll, run_match, save_rows, signed_in,
  steps_before, test_keys, with_server,
}
import ./main
import ./restrictions { Restrictions }

with scenarios, Keys, keys.KeyChecks = test_keys()

test "the best applicant isn't passed over for an apostrophe" {
  with_server(() => {
    (max, fund) = (add_account("max", "committee"), add_fund("1000", `{"counties":["St. Mary’s"]}`))
    (ann, bo) = (enroll("ann", county: "St. Mary's"), enroll("bo", county: "St. Mary’s"))
    _ = [max.score(ann.apply(), 90), max.score(bo.apply(), 60)]

    expect eligible_for(fund) == ["ann 1000.00 ready", "bo 1000.00 ready"]
    expect admin().get("/funds/{fund}").json_at("restrictions.counties") == `["st. mary's"]`
    expect run_match().int_at("offers") == 1 and awards() == ["ann {fund} 1000.00"]

    path = "/students/{ann.id}"
    expect admin().patch(path, `{"county":" ST.  MARY‘S "}`).text_at("county") == "st. mary's"
    expect admin().patch(path, `{"county":"St Marys"}`).status() == 409
  })
}

test "nobody is passed over for the spaces between words" {
  with_server(() => {
    fund = add_fund("1000", `{"majors":["Women’s Studies"],"counties":["San Luis Obispo"]}`)
    cy = enroll("cy", major: `women's\tstudies`, county: "San\u{a0}Luis  Obispo")
    _ = add_account("max", "committee").score(cy.apply(), 70)

    shown = cy.client.get("/students/{cy.id}")
    expect shown.text_at("major") == "women's studies"
    expect shown.text_at("county") == "san luis obispo"
    expect run_match().int_at("offers") == 1 and awards() == ["cy {fund} 1000.00"]
  })
}

test "the limit of 100 characters is on the form that's stored" {
  with_server(() => {
    path = "/students/{enroll("cy").id}"
    gap = " ".repeat(120)
    for word in ["b", "b".repeat(98)] {
      body = json.object().put("county", "a{gap}{word}").finish()
      expect admin().patch(path, body).text_at("county") == "a {word}"
    }

    too_long = json.object().put("county", "a{gap}{"b".repeat(99)}").finish()
    expect admin().patch(path, too_long).status() == 400

    fund = add_fund("1", "\{\"majors\":[\"a{gap}b\"]}")
    expect admin().get("/funds/{fund}").json_at("restrictions.majors") == `["a b"]`
  })
}

// ## What an earlier release saved

// That release kept apostrophes and spaces as they were typed.
const untidy_steps = steps_before(database.create_tidy_label)

// Ann (90) and Bo (60) have applied, and a run has passed her over.
const earlier_round: Sql = """
  insert into account (name, role) values ('max', 'committee'), ('ann', 'student'), ('bo', 'student');
  insert into fund (name, donated, majors, counties)
    values ('Alumni Fund', 2000, array[]::text[], array['prince george’s']);
  insert into student (id, name, major, county, cost_of_attendance, other_aid)
    values (3, 'ann', 'art', 'prince george''s', 1000, 0), (4, 'bo', 'art', 'prince george’s', 1000, 0);
  insert into application (student_id, statement) values (3, ''), (4, '');
  insert into score values (3, 2, 90), (4, 2, 60);
  insert into award (id, student_id, fund_id, amount) values (4000001, 4, 1, 1000)
  """

test "counties that are already saved needn't be typed again, and no award changes" {
  test_db.run(main.main, untidy_steps, inserts: [earlier_round], () => {
    expect admin().get("/funds/1").json_at("restrictions.counties") == `["prince george's"]`
    for id in [3, 4] {
      record = admin().get("/students/{id}")
      expect record.text_at("county") == "prince george's"
      expect record.json_at("withdrawn") == "false"
    }

    expect test_db.rows("select id || ' ' || status from award") == [[some("4000001 offered")]]
    expect awards() == ["bo 1 1000.00"]
    expect run_match().int_at("offers") == 1 and awards() == ["ann 1 1000.00", "bo 1 1000.00"]
  })
}

// ## Any spelling, saved at any time

const apostrophes: List<Text> = ["'", "\u{2018}", "\u{2019}", "\u{2bb}", "\u{2bc}"]

// Whatever is dropped at the ends.
fn white_space() -> List<Text> {
  var found = List<Text>()
  for code in 0..0x10000 {
    char = Char.of(u32(code)) else continue
    if unicode.trim("{char}").is_empty() { found.push("{char}") }
  }

  found
}

const spaces = white_space()

// A piece of a label, as it should be shown and as someone might type it.
table Piece  | shown: Str {
  letter     | "é"
  apostrophe | "'"
  word       | " a"
}

type Way = Int where 0 <= it <= 49

fn Piece.typed(self, way: Way) -> Text {
  match self {
    :letter => ["é", "É", "e\u{301}"][way % 3]
    :apostrophe => apostrophes[way % apostrophes.size]
    :word => spaces[way % spaces.size] + spaces[way / 7].repeat(way % 3) + "a"
  }
}

// Each piece, with how the donor and the student typed it.
type Spellings = List<(Piece, Way, Way)> where it.size <= 30

fn save_as_earlier_release(asked: Str, own: Str) {
  (old_asked, old_own) = (unicode.name_key(asked), unicode.name_key(own))
  save_rows("""
    with accounts as (insert into account (name, role) values ('ann', 'student')),
      funds as (insert into fund (name, donated, majors, counties)
        values ('Fund', 1000, array['zoo', {old_asked}], array[{old_asked}, 'inyo']))
    insert into student (id, name, major, county, cost_of_attendance, other_aid)
      values (2, 'ann', {old_own}, {old_own}, 1000, 0)
    """)
}

// Ann and fund 1 are from before the upgrade, and Bo and fund 2 from after it. Each student should
// meet both funds' restrictions.
fn expect_same_label(asked: Str, own: Str, shown: Str) {
  test_db.run(main.main, untidy_steps, autostart: false, () => {
    save_as_earlier_release(asked, own)
    start([])
    wait_for(1m, () => admin().get("/healthz").end is :status(200))
    restrictions = json.encode(Restrictions { majors: ["zoo", asked], counties: [asked, "inyo"] })
    _ = add_fund("1000", restrictions)
    (ann, bo) = (signed_in("ann", 2), enroll("bo"))
    expect bo.correct(json.object().put("major", own).put("county", own).finish()).status() == 200
    max = add_account("max", "committee")
    _ = [max.score(bo.apply(), 90), max.score(ann.apply(), 60)]

    for fund in [1, 2] {
      expect eligible_for(fund) == ["ann 1000.00 ready", "bo 1000.00 ready"]
      expect admin().get("/funds/{fund}").json_at("restrictions")
        == json.encode(Restrictions { majors: ["zoo", shown], counties: [shown, "inyo"] })
    }

    expect run_match().status() == 200 and awards() == ["ann 2 1000.00", "bo 1 1000.00"]
    for student in [ann, bo] {
      record = admin().get("/students/{student.id}")
      expect record.text_at("major") == shown and record.text_at("county") == shown

      retyped = json.object().put("major", asked).put("county", asked).finish()
      expect student.correct(retyped).body == record.body
      expect student.correct(json.object().put("county", "{own}s").finish()).status() == 409
    }
  })
}

test "a label is the same however it was typed, and whenever it was saved" (pieces: Spellings) {
  set_time_limit(5m)
  var asked = "x", own = "X", shown = "x"
  for (piece, donors_way, students_way) in pieces {
    asked.add(piece.typed(donors_way))
    own.add(piece.typed(students_way))
    shown.add(piece.shown)
  }

  expect_same_label(asked, own, shown)
}

// The last letter has an apostrophe in it, which only comes out as it's put in lower case.
test "every apostrophe and every kind of white space counts as the plain one" {
  expect_same_label(
    "x{spaces.join("x")}x{apostrophes.join("")}\u{149}",
    "x{" x".repeat(spaces.size - 1)}{spaces.join("")}x''''''n",
    "x{" x".repeat(spaces.size)}''''''n",
  )
}
