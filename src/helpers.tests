// What the scenes share. A scene runs the real server beside an empty database, on a simulated
// network and clock.
import json
import keys { FakeKeys }
import sql
import tasks
import server/db { Db, Schema }
import server/scenarios { Reply, TestClient, as_user, wait }
import server/test_db
import ./database
import ./main

const admin_token: Str = "the admin's token for tests"

// The test database accepts any client, so its password is empty.
pub fn test_keys() -> FakeKeys {
  FakeKeys.with_keys([("DATABASE_URL", "".bytes), ("ADMIN_TOKEN", admin_token.bytes)])
}

pub fn with_server(scene: fn()) { test_db.run(main.main, database.Migrations.steps, scene) }

// The migrations that a database had before `step`, for a test of the upgrade from there.
pub fn steps_before(step: db.Step) -> List<db.Step> {
  steps = database.Migrations.steps
  at = steps.find_where(other => other.statement() == step.statement())
  steps[..at else panic("it's one of the migrations")]
}

pub fn with_token(name: Str, token: Str) -> TestClient {
  as_user(name).with_header("authorization", "Bearer {token}").with_timeout(10m)
}

pub fn admin() -> TestClient { with_token("admin", admin_token) }

pub data Person { id: Int, client: TestClient }

pub fn signed_in(name: Str, id: Int) -> Person {
  Person { id, client: with_token(name, admin().post("/accounts/{id}/token", "").text_at("token")) }
}

pub fn add_account(name: Str, role: Str) -> Person {
  body = json.object().put("name", name).put("role", role).finish()
  signed_in(name, admin().post("/accounts", body).int_at("id"))
}

pub fn add_fund(donated: Str, restrictions: Str = "\{}") -> Int {
  body = "\{\"name\":\"Alumni Fund\",\"donated\":{donated},\"restrictions\":{restrictions}}"
  admin().post("/funds", body).int_at("id")
}

// An officer corrects a fund.
pub fn correct_fund(id: Int, change: Str) -> Reply { admin().patch("/funds/{id}", change) }

pub fn enroll(
  name: Str,
  cost: Str = "1000",
  other_aid: Str = "0",
  major: Str = "art",
  county: Str = "kern",
  gpa: Str = "null",
) -> Person {
  body = """
    \{"name":"{name}","major":"{major}","county":"{county}","gpa":{gpa},
    "cost_of_attendance":{cost},"other_aid":{other_aid}}
    """
  signed_in(name, admin().post("/students", body).int_at("id"))
}

// An officer corrects this student's record.
pub fn Person.correct(self, change: Str) -> Reply { admin().patch("/students/{@id}", change) }

// Returns the application's id.
pub fn Person.apply(self) -> Int { @client.post("/applications", "\{}").int_at("id") }

pub fn Person.score(self, application_id: Int, points: Int) -> Reply {
  @client.put("/applications/{application_id}/score", json.object().put("points", points).finish())
}

pub fn Person.declare_conflict(self, student: Person) -> Reply {
  @client.put("/students/{student.id}/conflict", "")
}

// The id of this student's first award, or their second and so on.
pub fn Person.award(self, nth: Int) -> Int { @id * 1_000_000 + nth }

pub fn Person.answer(self, award_id: Int, verb: Str) -> Reply {
  @client.post("/awards/{award_id}/{verb}", "")
}

// Sends a write straight to the database, past every route.
pub fn save_rows(statement: sql.Statement) {
  with db.Pool = db.new_pool(), Db = test_db.of_scene() {
    _ = db.transaction(tx => tx.execute(statement))
  }
}

// Why the database refuses a write that a faulty route might send. The test fails if it's saved.
pub fn refusal_of(statement: sql.Statement) -> Text {
  save_rows(statement) catch e { return "{e.detail()}" }
  panic("the database saved it")
}

pub fn new_award(student: Person, fund_id: Int, dollars: Int) -> sql.Statement {
  "insert into award (student_id, fund_id, amount) values ({student.id}, {fund_id}, {dollars})"
}

pub fn run_match() -> Reply { admin().post("/matching", "") }

// A matching run takes about 100 ms of a scene's time, and any other request about 30.
pub type Lag = Int where 0 <= it <= 130

pub fn after_lag<T>(lag: Lag, call: fn() -> T) -> T {
  if lag > 0 { wait(Duration.from_ms(lag)) }
  call()
}

// Runs the test many times, with `second` starting at several points in `first`, and after it. If
// they only started together, the shorter one would always win.
pub fn race(first: concurrent fn() -> Reply, second: concurrent fn() -> Reply) -> (Reply, Reply) {
  lag = each(0, 10, 20, 30, 40, 50, 60, 70, 80, 110)
  simulate(only: [], () => tasks.all(() => first(), () => after_lag(lag, second)))
}

pub fn balance(fund_id: Int) -> Text { admin().get("/funds/{fund_id}").json_at("balance") }

// Each line has the student's name, the fund's id and the amount of an award that stands. They're
// in the order that the students enrolled, and then oldest first.
pub fn awards() -> List<Text> {
  test_db.rows("""
    select name || ' ' || fund_id || ' ' || amount from award join student on student.id = student_id
    where status in ('offered', 'accepted') order by award.id
    """)
    .map(row => row[0] else panic("none of its parts can be null"))
}

// Each item of a page, as if it were a reply by itself.
pub fn items_of(page: Reply) -> List<Reply> {
  List.filled_by(page.int_at("items.size"), i => Reply { ..page, body: page.json_at("items.{i}") })
}

// Has a line for each item of a page, with these of its members. A name or a stage is shown as its
// text, and any other as its JSON.
pub fn lines_of(page: Reply, members: [Str]) -> List<Text> {
  items_of(page).map(
    item => members
      .map(member => if member is "name" | "stage" {
        item.text_at(member)
      } else {
        item.json_at(member)
      })
      .join(" ")
  )
}

pub fn is_last(page: Reply) -> Bool { not page.contains(`"next"`) }

// Each line has a student's name, their unmet need and their stage.
pub fn eligible_for(fund_id: Int) -> List<Text> {
  lines_of(admin().get("/funds/{fund_id}/eligible-students"), ["name", "unmet_need", "stage"])
}

pub data SmallRound { max: Person, ann: Person, bo: Person, cy: Person, fund: Int }

// Max has scored Ann, Bo and Cy in that order, and Di hasn't applied. The fund covers two of them.
pub fn small_round() -> SmallRound {
  max = add_account("max", "committee")
  [ann, bo, cy, _] =
    ["ann", "bo", "cy", "di"].map(name => enroll(name, cost: "3000")) else panic("there are four")
  _ = [max.score(ann.apply(), 90), max.score(bo.apply(), 80), max.score(cy.apply(), 70)]
  SmallRound { max, ann, bo, cy, fund: add_fund("6000") }
}

pub data Round { max: Person, ann: Person, bo: Person, cy: Person }

// Max has scored Ann, Bo and Cy in that order, and each has a cap of 3000. A run has offered each
// 1000 from fund 1, which is its `max_award` and leaves it 1500. It has emptied fund 2, with 2000
// for Ann and 500 for Bo. Nobody qualifies for the 700 in fund 3.
pub fn three_fund_round() -> Round {
  max = add_account("max", "committee")
  (ann, bo, cy) = (enroll("ann", "3000"), enroll("bo", "3000"), enroll("cy", "3000"))
  _ = [max.score(ann.apply(), 90), max.score(bo.apply(), 80), max.score(cy.apply(), 70)]
  _ = correct_fund(add_fund("4500"), `{"max_award":1000}`)
  _ = [add_fund("2500"), add_fund("700", `{"majors":["law"]}`)]
  expect run_match().body == `{"offers":5,"total":5500.00,"unscored":0}`
  Round { max, ann, bo, cy }
}
