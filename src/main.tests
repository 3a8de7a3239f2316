// Tests of the whole server: against a plain model, through faults, and for leaks between callers.
import keys
import tasks
import server/access_test { Customer }
import server/scenarios
import server/test_db
import ./helpers {
  Person, add_account, add_fund, admin, awards, balance, enroll, run_match, test_keys, with_server,
}

with scenarios, Keys, keys.KeyChecks = test_keys()

// ## A plain model
// It's written from SPEC.md and NOTES.md, and hands out money a dollar at a time. Students and
// funds are known by their positions. Fund 0 is for law students, and the other two are open.

type Who = Int where 0 <= it <= 2
type Dollars = Int where 0 <= it <= 9
type Level = Int where 0 <= it <= 4

type Action =
  | score(member: Who, student: Who, points: Level)
  | conflict(member: Who, student: Who)
  | run
  | accept(Who)
  | decline(Who)
  | revoke(Who)
  | set_aid(student: Who, dollars: Dollars)
  | switch_major(Who)
  | set_donated(fund: Who, dollars: Dollars)

type Actions = List<Action> where it.size <= 20

data Held { student: Int, fund: Int, dollars: Int, status: Text }

data Model {
  donated: List<Int> = [4, 5, 3],
  aid: List<Int> = [0, 2, 1],
  is_in_law: List<Bool> = [true, false, true],
  scores: Map<(Int, Int), Int> = Map(),
  conflicts: Set<(Int, Int)> = Set(),
  awards: List<Held> = [],
}

const cost = 7
const names: List<Text> = ["ann", "bo", "cy"]

fn Held.stands(self) -> Bool { @status == "offered" or @status == "accepted" }

fn Model.left_in(self, fund: Int) -> Int {
  @donated[fund] - @awards.filter(a => a.stands() and a.fund == fund).sum(a => a.dollars)
}

fn Model.need_of(self, student: Int) -> Int {
  held = @awards.filter(a => a.stands() and a.student == student).sum(a => a.dollars)
  max(cost - @aid[student], 0) - held
}

fn Model.is_sound(self) -> Bool {
  [0, 1, 2].all(i => @left_in(i) >= 0 and @need_of(i) >= 0)
    and @awards.all(a => not a.stands() or a.fund != 0 or @is_in_law[a.student])
}

// Six times the mean, which is a whole number for up to three scores.
fn Model.merit(self, student: Int) -> Int? {
  counted = [0, 1, 2]
    .filter(member => not @conflicts.has((member, student)))
    .filter_map(member => @scores.get((member, student)))
  if counted.is_empty() { none } else { counted.sum() * 6 / counted.size }
}

fn Model.run(edit self) {
  scored = [0, 1, 2].filter_map(student => @merit(student).map(merit => (-merit, student)))
  for (_, student) in scored.sorted() {
    for fund in 0..3 {
      if fund == 0 and not @is_in_law[student] { continue }
      if @awards.any(a => a.student == student and a.fund == fund and a.status == "declined") {
        continue
      }

      var dollars = 0
      while dollars < @left_in(fund) and dollars < @need_of(student) { dollars += 1 }
      if dollars > 0 {
        @awards.push(Held { student, fund, dollars, status: "offered" })
      }
    }
  }
}

// Keeps a correction only if every award is still within the rules.
fn Model.correct(edit self, change: fn(edit Model), status: Int) {
  var changed = copy self
  change(edit changed)
  expect status == if changed.is_sound() { 200 } else { 409 }
  if changed.is_sound() { self = changed }
}

// `back` counts from the newest award.
fn Model.answer(edit self, students: [Person], back: Int, verb: Str, status: Str) {
  count = @awards.size - back
  if count < 1 { return }
  owner = @awards[count - 1].student
  id = students[owner].award(@awards[..count].count(a => a.student == owner))
  edit award = @awards[count - 1]
  client = if verb == "revoke" { admin() } else { students[award.student].client }
  is_allowed =
    award.status == "offered" or award.status == status or (award.stands() and verb == "revoke")
  expect client.post("/awards/{id}/{verb}", "").status() == if is_allowed { 200 } else { 409 }
  if is_allowed { award.status = status }
}

fn Model.act(edit self, action: Action, students: [Person], members: [Person]) {
  match action {
    :score(member, student, points) => {
      is_conflicted = @conflicts.has((member, student))
      expect members[member].score(student + 1, points).status()
        == if is_conflicted { 403 } else { 200 }
      if not is_conflicted { @scores[(member, student)] = points }
    }
    :conflict(member, student) => {
      expect members[member].declare_conflict(students[student]).status() == 200
      @conflicts.add((member, student))
    }
    :run => {
      expect run_match().status() == 200
      @run()
    }
    :accept(back) => @answer(students, back, "accept", "accepted")
    :decline(back) => @answer(students, back, "decline", "declined")
    :revoke(back) => @answer(students, back, "revoke", "revoked")
    :set_aid(student, dollars) => {
      reply = admin().patch("/students/{students[student].id}", "\{\"other_aid\":{dollars}}")
      @correct(model => model.aid[student] = dollars, reply.status())
    }
    :switch_major(student) => {
      major = if @is_in_law[student] { "art" } else { "law" }
      reply = admin().patch("/students/{students[student].id}", "\{\"major\":\"{major}\"}")
      @correct(model => model.is_in_law[student] = major == "law", reply.status())
    }
    :set_donated(fund, dollars) => {
      reply = admin().patch("/funds/{fund + 1}", "\{\"donated\":{dollars}}")
      @correct(model => model.donated[fund] = dollars, reply.status())
    }
  }
}

test "the server agrees with a plain model" (before: Actions, after: Actions) {
  set_time_limit(5m)
  with_server(() => {
    var model = Model {}
    members = ["max", "mia", "mo"].map(name => add_account(name, "committee"))
    students = List.filled_by(3, i => {
      enroll(names[i], "{cost}", "{model.aid[i]}", if model.is_in_law[i] { "law" } else { "art" })
    })

    for i in 0..3 {
      expect students[i].apply() == i + 1
      expect add_fund("{model.donated[i]}", if i == 0 { `{"majors":["law"]}` } else { "\{}" })
        == i + 1
      model.act(:score(i, i, 2), students, members)
    }

    for action in before + [:run] + after + [:run] {
      model.act(action, students, members)
      standing = model.awards.filter(award => award.stands()).sorted_by(award => award.student)
      expect awards() == standing.map(a => "{names[a.student]} {a.fund + 1} {a.dollars}.00")
    }

    for i in 0..3 { expect balance(i + 1) == "{model.left_in(i)}.00" }
  })
}

// ## Faults

test "whatever fails during matching and declining, retries leave exact balances" {
  set_time_limit(5m)
  with_server(() => {
    (max, ann, bo) = (add_account("max", "committee"), enroll("ann"), enroll("bo"))
    fund = add_fund("1500")
    _ = [max.score(ann.apply(), 90), max.score(bo.apply(), 80)]

    officer = admin().with_header("idempotency-key", "first run")
    simulate(() => {
      if officer.post("/matching", "").end is :status(200) {
        _ = ann.answer(offer_to(ann), "decline")
      }
    })

    expect officer.post("/matching", "").body == `{"offers":2,"total":1500.00,"unscored":0}`
    expect ann.answer(offer_to(ann), "decline").status() == 200
    expect awards() == ["bo {fund} 500.00"] and balance(fund) == "1000.00"
  })
}

// The lost run's transaction holds its key until the database ends it, which has to be soon.
test "a run whose connection goes silent can be retried" {
  with_server(() => {
    _ = add_account("max", "committee").score(enroll("ann").apply(), 90)
    fund = add_fund("1500")
    officer = admin().with_header("idempotency-key", "first run")
    _ = simulate(replay: "stalled(sql_request, 3)", () => officer.post("/matching", ""))
    expect officer.post("/matching", "").status() == 200
    expect awards() == ["ann {fund} 1000.00"]
  })
}

fn offer_to(student: Person) -> Int {
  first = test_db.rows("select id from award where student_id = {student.id}")[0][0]
  first?.to_int() else panic("an id is a number")
}

// ## Access

fn set_up_student(name: Str) -> Customer {
  _ = enroll("a classmate").apply()
  student = enroll(name, cost: "1000")
  member = add_account("a member", "committee")
  _ = [add_fund("300"), add_fund("300"), add_fund("400")]
  _ = [member.score(student.apply(), 50), run_match()]
  _ = add_account("a relative", "committee").declare_conflict(student)
  first = student.client.get("/awards?limit=1")
  rest = student.client.get("/awards?after={first.text_at("next")}")
  _ = student.answer(rest.int_at("items.0.id"), "decline")
  _ = student.answer(first.int_at("items.0.id"), "accept")

  // Meet their need again, or the next student's set-up would rightly bring them another offer.
  _ = add_fund("300")
  _ = run_match()
  _ = admin().patch("/funds/{add_fund("0")}", `{"name":"Empty","restrictions":{"min_gpa":3}}`)

  for list in ["/students", "/applications"] {
    _ = student.client.get("{list}?after={admin().get("{list}?limit=1").text_at("next")}")
  }

  Customer {
    people: [student.client],
    staff: [admin(), member.client],
    staff_only: [
      "/accounts/*",
      "/funds/*",
      "/unspent-funds",
      "POST /students",
      "PATCH /students/:id",
      "/students/:id/conflict",
      "/conflicts",
      "/applications/:id/score",
      "/scores",
      "/ranking",
      "/matching",
      "/awards/:id/revoke",
    ],
    never_changes: [
      ([student.client, member.client], "select * from student"),
      ([student.client, member.client], "select * from fund"),
      ([member.client], "select * from award"),
    ],
  }
}

// This finds each route by itself, including any that's added later, and fails if one student can
// see or change another's data.
test "each route keeps students apart" {
  set_time_limit(5m)
  access_test.run(with_server, set_up_student, read_rows: test_db.rows)
}
