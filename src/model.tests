// Compares the server with a plain model, which is written from SPEC.md and NOTES.md and calls none
// of the server's code. Students, members and funds are known by their positions.
import json { Json }
import keys
import tasks
import server/scenarios { Reply, wait }
import ./helpers {
  Lag, Person, add_account, add_fund, admin, after_lag, correct_fund, enroll, hold_up_runs,
  run_match, test_keys, with_server,
}

with scenarios, Keys, keys.KeyChecks = test_keys()

// ## What can happen
// There are few values of each kind, so that they often meet.

type Student = Int where 0 <= it <= 4
type Member = Int where 0 <= it <= 2
type Fund = Int where 0 <= it <= 3
type Pick = Int where 0 <= it <= 15
type Points = Int where 0 <= it <= 4
type Usd = Decimal(2)
type Money = Usd where 0 <= it <= 9.99
type Limit = Usd where 0.01 <= it <= 3.99
type Places = Int where 1 <= it <= 3
type Gpa = Decimal(2) where 2.99 <= it <= 3.01
type Major = art | law | music
type County = kern | inyo | mono
type Status = offered | accepted | declined | revoked
Status is Json

data Profile { major: Major, county: County, gpa: Gpa? }

type Majors = List<Major> where it.size <= 2
type Counties = List<County> where it.size <= 2
data Asked { majors: Majors = [], counties: Counties = [], min_gpa: Gpa? = none }

// A PATCH keeps what it leaves out, so a none has to be sent.
Profile is Json { writes_null = true }
Asked is Json { writes_null = true }

type Action =
  | apply(Student)
  | score(member: Member, student: Student, points: Points)
  | conflict(member: Member, student: Student)
  | run
  | accept(Pick)
  | decline(Pick)
  | revoke(Pick)
  | set_cost(Student, Money)
  | set_aid(Student, Money)
  | set_profile(Student, Profile)
  | set_withdrawn(Student, Bool)
  | set_donated(Fund, Money)
  | set_asked(Fund, Asked)
  | set_max_award(Fund, Limit?)
  | set_min_award(Fund, Limit?)
  | set_max_recipients(Fund, Places?)

type Actions = List<Action> where it.size <= 20

// ## The model

data Record { name: Text, profile: Profile, cost: Usd, aid: Usd, is_withdrawn: Bool = false }

data Gift {
  donated: Usd,
  asked: Asked,
  max_award: Limit? = none,
  min_award: Limit? = none,
  max_recipients: Places? = none,
}

data Held { student: Int, fund: Int, amount: Usd, status: Status }

data Model {
  students: List<Record>,
  funds: List<Gift>,
  applied: List<Int> = [],
  scores: Map<(Int, Int), Int> = Map(),
  conflicts: Set<(Int, Int)> = Set(),
  awards: List<Held> = [],
}

fn Held.stands(self) -> Bool { @status is :offered | :accepted }

fn Model.left_in(self, fund: Int) -> Usd {
  @funds[fund].donated - @awards.filter(a => a.stands() and a.fund == fund).sum(a => a.amount)
}

fn Model.awarded(self, student: Int) -> Usd {
  @awards.filter(a => a.stands() and a.student == student).sum(a => a.amount)
}

fn Model.need_of(self, student: Int) -> Usd {
  max(@students[student].cost - @students[student].aid, 0) - @awarded(student)
}

// Has an item for each restriction that the fund has, which says whether the student meets it.
fn Model.tests_of(self, student: Int, fund: Int) -> List<Bool> {
  (profile, asked) = (@students[student].profile, @funds[fund].asked)
  var tests = List<Bool>()
  if asked.majors.size > 0 { tests.push(asked.majors.has(profile.major)) }
  if asked.counties.size > 0 { tests.push(asked.counties.has(profile.county)) }
  if asked.min_gpa is some(least) { tests.push(profile.gpa is some(gpa) and gpa >= least) }
  tests
}

fn Model.qualifies(self, student: Int, fund: Int) -> Bool {
  not @tests_of(student, fund).has(false)
}

fn Model.has_declined(self, student: Int, fund: Int) -> Bool {
  @awards.any(a => a.student == student and a.fund == fund and a.status == :declined)
}

const all_students = [0, 1, 2, 3, 4]
const all_members = [0, 1, 2]
const all_funds = [0, 1, 2, 3]

fn Model.share(self, student: Int, fund: Int) -> Usd {
  @awards.filter(a => a.stands() and a.student == student and a.fund == fund).sum(a => a.amount)
}

fn Model.recipients(self, fund: Int) -> List<Int> {
  all_students.filter(student => @share(student, fund) > 0)
}

fn Model.is_within_limits(self, fund: Int) -> Bool {
  if @funds[fund].max_recipients is some(most) and @recipients(fund).size > most { return false }
  most = @funds[fund].max_award else return true
  all_students.all(student => @share(student, fund) <= most)
}

fn Model.is_full_for(self, student: Int, fund: Int) -> Bool {
  most = @funds[fund].max_recipients else return false
  not @recipients(fund).has(student) and @recipients(fund).size == most
}

// The least of their need, the balance and what's left of `max_award`, found a cent at a time.
fn Model.most_for(self, student: Int, fund: Int) -> Usd {
  (left, need, share) = (@left_in(fund), @need_of(student), @share(student, fund))
  var amount: Usd = 0
  while amount < left and amount < need {
    if @funds[fund].max_award is some(most) and share + amount == most { break }
    amount += 0.01
  }

  amount
}

fn Model.is_too_small(self, amount: Usd, fund: Int) -> Bool {
  @funds[fund].min_award is some(least) and amount < least
}

fn Model.is_sound(self) -> Bool {
  all_funds.all(fund => @left_in(fund) >= 0 and @is_within_limits(fund))
    and all_students.all(student => @need_of(student) >= 0)
    and @awards.all(a => not a.stands() or @qualifies(a.student, a.fund))
}

fn Model.counted(self, student: Int) -> List<Int> {
  all_members
    .filter(member => not @conflicts.has((member, student)))
    .filter_map(member => @scores.get((member, student)))
}

// Six times the mean is a whole number for up to three scores. The sort is stable, so ties stay in
// the order of applying.
fn Model.ranking(self) -> List<Int> {
  @applied
    .filter(student => not @counted(student).is_empty())
    .sorted_by(student => -(@counted(student).sum() * 6 / @counted(student).size))
}

fn Model.stage(self, student: Int, fund: Int) -> Text {
  if not @applied.has(student) { return "not_applied" }
  if @has_declined(student, fund) { return "declined" }
  if not @ranking().has(student) { return "not_scored" }
  if @funds[fund].max_award is some(most) and @share(student, fund) == most {
    return "at_max_award"
  }

  if @is_full_for(student, fund) { return "fund_full" }
  if @is_too_small(@most_for(student, fund), fund) { return "below_min_award" }
  if @left_in(fund) == 0 { "fund_empty" } else { "ready" }
}

fn Model.run(edit self) -> Text {
  first_new = @awards.size
  for student in @ranking() {
    if @students[student].is_withdrawn { continue }
    for fund in all_funds.sorted_by(fund => -@tests_of(student, fund).size) {
      if not @qualifies(student, fund) or @has_declined(student, fund) { continue }
      amount = @most_for(student, fund)
      if amount > 0 and not @is_too_small(amount, fund) and not @is_full_for(student, fund) {
        @awards.push(Held { student, fund, amount, status: :offered })
      }
    }
  }

  unscored = @applied.filter(student => @counted(student).is_empty())
  json.object()
    .put("offers", @awards.size - first_new)
    .put("total", @awards[first_new..].sum(a => a.amount))
    .put("unscored", unscored.count(student => not @students[student].is_withdrawn))
    .finish()
}

// Keeps a correction only if every award is still within the rules.
fn Model.correct(edit self, change: fn(edit Model)) -> Text {
  var changed = copy self
  change(edit changed)
  for gift in changed.funds {
    if gift.min_award is some(least) and gift.max_award is some(most) and least > most {
      return "400"
    }
  }

  if not changed.is_sound() { return "409" }
  self = changed
  "200"
}

fn Model.answer(edit self, at: Int, status: Status) -> Text {
  edit award = @awards[at]
  is_allowed =
    award.status == :offered or award.status == status or (award.stands() and status == :revoked)
  if not is_allowed { return "409" }
  award.status = status
  "200"
}

// Returns the status that the server should reply with, or for a run, its body.
fn Model.act(edit self, action: Action) -> Text {
  match action {
    :apply(student) => {
      if @applied.has(student) { return "409" }
      @applied.push(student)
      "201"
    }
    :score(member, student, points) => {
      if not @applied.has(student) { return "404" }
      if @conflicts.has((member, student)) { return "403" }
      @scores[(member, student)] = points
      "200"
    }
    :conflict(member, student) => {
      @conflicts.add((member, student))
      "200"
    }
    :run => @run()
    :accept(at) => @answer(at, :accepted)
    :decline(at) => @answer(at, :declined)
    :revoke(at) => @answer(at, :revoked)
    :set_cost(student, cost) => @correct(model => model.students[student].cost = cost)
    :set_aid(student, aid) => @correct(model => model.students[student].aid = aid)
    :set_profile(student, profile) => @correct(model => model.students[student].profile = profile)
    :set_withdrawn(student, is_withdrawn) => {
      @students[student].is_withdrawn = is_withdrawn
      "200"
    }
    :set_donated(fund, donated) => @correct(model => model.funds[fund].donated = donated)
    :set_asked(fund, asked) => @correct(model => model.funds[fund].asked = asked)
    :set_max_award(fund, most) => @correct(model => model.funds[fund].max_award = most)
    :set_min_award(fund, least) => @correct(model => model.funds[fund].min_award = least)
    :set_max_recipients(fund, most) => @correct(model => model.funds[fund].max_recipients = most)
  }
}

// Points an answer at an award that exists. While there's none, it runs matching instead.
fn Model.aim(self, action: Action) -> Action {
  match action {
    :accept(_) | :decline(_) | :revoke(_) if @awards.is_empty() => :run
    :accept(pick) => :accept(pick % @awards.size)
    :decline(pick) => :decline(pick % @awards.size)
    :revoke(pick) => :revoke(pick % @awards.size)
    else => action
  }
}

// ## The server

data Campus { students: List<Person>, members: List<Person> }

fn Campus.send(self, model: Model, action: Action) -> Text {
  reply = match action {
    :apply(student) => @students[student].client.post("/applications", "\{}")
    :score(member, student, points) => @members[member].score(@application_id(student), points)
    :conflict(member, student) => @members[member].declare_conflict(@students[student])
    :run => return run_match().body
    :accept(at) => @students[model.awards[at].student].answer(@award_id(model, at), "accept")
    :decline(at) => @students[model.awards[at].student].answer(@award_id(model, at), "decline")
    :revoke(at) => admin().post("/awards/{@award_id(model, at)}/revoke", "")
    :set_cost(student, cost) => @correct(student, "\{\"cost_of_attendance\":{cost}}")
    :set_aid(student, aid) => @correct(student, "\{\"other_aid\":{aid}}")
    :set_profile(student, profile) => @correct(student, json.encode(profile))
    :set_withdrawn(student, is_withdrawn) => @correct(student, "\{\"withdrawn\":{is_withdrawn}}")
    :set_donated(fund, donated) => set_term(fund, "donated", "{donated}")
    :set_asked(fund, asked) => set_term(fund, "restrictions", json.encode(asked))
    :set_max_award(fund, most) => set_term(fund, "max_award", json.encode(most))
    :set_min_award(fund, least) => set_term(fund, "min_award", json.encode(least))
    :set_max_recipients(fund, most) => set_term(fund, "max_recipients", json.encode(most))
  }

  "{reply.status()}"
}

fn set_term(fund: Int, member: Str, value: Str) -> Reply {
  correct_fund(fund + 1, "\{\"{member}\":{value}}")
}

fn Campus.correct(self, student: Int, change: Str) -> Reply {
  admin().patch("/students/{@students[student].id}", change)
}

// If the student hasn't applied, it's an id that no application has.
fn Campus.application_id(self, student: Int) -> Int {
  own = @students[student].client.get("/applications")
  if own.int_at("items.size") == 0 { 0 } else { own.int_at("items.0.id") }
}

fn Campus.award_id(self, model: Model, at: Int) -> Int {
  student = model.awards[at].student
  @students[student].award(model.awards[..=at].count(a => a.student == student))
}

// ## What an officer is shown

type Mean = Decimal(4)

data AwardRow is Json { id: Int, student_id: Int, fund_id: Int, amount: Usd, status: Status }

data FundRow is Json {
  id: Int,
  donated: Usd,
  max_award: Limit?,
  min_award: Limit?,
  max_recipients: Places?,
  balance: Usd,
  recipients: Int,
  restrictions: Asked,
}

data ApplicationRow is Json { student_id: Int, awarded: Usd, unmet_need: Usd }
data ScoreRow is Json { member_id: Int, points: Int, counts: Bool }
data RankRow is Json { place: Int, student_id: Int, score: Mean, scored_by: Int }
data EligibleRow is Json { student_id: Int, unmet_need: Usd, stage: Text }

data Books {
  awards: List<AwardRow>,
  funds: List<FundRow>,
  unspent_funds: List<FundRow>,
  applications: List<ApplicationRow>,
  with_award: List<ApplicationRow>,
  without_award: List<ApplicationRow>,
  scores: List<ScoreRow>,
  ranking: List<RankRow>,
  eligible_by_fund: List<List<EligibleRow>>,
}

fn items<T: Json + Owned>(path: Str) -> List<T> {
  json.decode<List<T>>(admin().get(path).json_at("items"))
}

fn shown_books() -> Books {
  Books {
    awards: items("/awards"),
    funds: items("/funds"),
    unspent_funds: items("/unspent-funds"),
    applications: items("/applications"),
    with_award: items("/applications?has_award=true"),
    without_award: items("/applications?has_award=false"),
    scores: items("/scores"),
    ranking: items("/ranking"),
    eligible_by_fund: all_funds.map(
      fund => items<EligibleRow>("/funds/{fund + 1}/eligible-students")
    ),
  }
}

fn Campus.expected_books(self, model: Model) -> Books {
  funds = all_funds.map(fund => {
    Gift { donated, asked, max_award, min_award, max_recipients } = model.funds[fund]
    FundRow {
      id: fund + 1,
      donated,
      max_award,
      min_award,
      max_recipients,
      balance: model.left_in(fund),
      recipients: model.recipients(fund).size,
      restrictions: asked,
    }
  })

  applications = @expected_applications(model)
  Books {
    awards: @expected_awards(model),
    funds,
    unspent_funds: funds.filter(fund => fund.balance > 0),
    applications,
    with_award: applications.filter(application => application.awarded > 0),
    without_award: applications.filter(application => application.awarded == 0),
    scores: @expected_scores(model),
    ranking: @expected_ranking(model),
    eligible_by_fund: all_funds.map(fund => @expected_eligible(model, fund)),
  }
}

fn Campus.expected_awards(self, model: Model) -> List<AwardRow> {
  awards = List.filled_by(model.awards.size, at => {
    Held { student, fund, amount, status } = model.awards[at]
    student_id = @students[student].id
    AwardRow { id: @award_id(model, at), student_id, fund_id: fund + 1, amount, status }
  })

  awards.sorted_by(award => award.id)
}

fn Campus.expected_applications(self, model: Model) -> List<ApplicationRow> {
  model.applied.map(student => ApplicationRow {
    student_id: @students[student].id,
    awarded: model.awarded(student),
    unmet_need: model.need_of(student),
  })
}

fn Campus.expected_scores(self, model: Model) -> List<ScoreRow> {
  model.applied.flat_map(student => all_members.filter_map(member => {
    points = try model.scores.get((member, student))
    counts = not model.conflicts.has((member, student))
    ScoreRow { member_id: @members[member].id, points, counts }
  }))
}

fn Campus.expected_ranking(self, model: Model) -> List<RankRow> {
  ranking = model.ranking()
  List.filled_by(ranking.size, at => {
    counted = model.counted(ranking[at])
    score = Mean.from_ratio(counted.sum(), counted.size, :half_up) else panic("a mean fits")
    RankRow { place: at + 1, student_id: @students[ranking[at]].id, score, scored_by: counted.size }
  })
}

fn Campus.expected_eligible(self, model: Model, fund: Int) -> List<EligibleRow> {
  all_students
    .filter(student => not model.students[student].is_withdrawn)
    .filter(student => model.qualifies(student, fund) and model.need_of(student) > 0)
    .map(student => EligibleRow {
      student_id: @students[student].id,
      unmet_need: model.need_of(student),
      stage: model.stage(student, fund),
    })
}

// ## Tests

fn Campus.take_steps(self, edit model: Model, actions: [Action]) {
  for action in actions {
    aimed = model.aim(action)
    reply = @send(model, aimed)
    expect reply == model.act(aimed)
  }
}

// Compares the books after each action too.
fn Campus.play(self, edit model: Model, actions: [Action]) {
  for action in actions {
    @take_steps(edit model, [action])
    expect shown_books() == @expected_books(model)
  }
}

fn setting(fund: Fund, limits: (Limit?, Limit?, Places?)) -> List<Action> {
  (most, least, places) = limits
  [:set_max_award(fund, most), :set_min_award(fund, least), :set_max_recipients(fund, places)]
}

fn record(name: Str, major: Major, county: County, gpa: Gpa?, aid: Usd) -> Record {
  Record { name, profile: Profile { major, county, gpa }, cost: 5.25, aid }
}

// There's less money than need, and the oldest fund is the least restricted. Cy, Ann and Bo have
// applied in that order and are tied, Di is waiting for a score, and Ed hasn't applied.
fn open_campus() -> (Campus, Model) {
  var model = Model {
    students: [
      record("ann", :law, :kern, 3.00, 0),
      record("bo", :art, :kern, none, 2.01),
      record("cy", :law, :inyo, 3.01, 0.99),
      record("di", :law, :kern, 2.99, 1.5),
      record("ed", :music, :kern, 3.01, 0.1),
    ],
    funds: [
      Gift { donated: 4.5, asked: Asked {} },
      Gift { donated: 2.07, asked: Asked { majors: [:law] } },
      Gift { donated: 6.33, asked: Asked { counties: [:kern], min_gpa: 3.00 } },
      Gift { donated: 1.1, asked: Asked { counties: [:inyo, :kern] } },
    ],
  }

  campus = Campus {
    students: model.students.map(
      student => enroll(student.name, "{student.cost}", "{student.aid}")
    ),
    members: ["max", "mia", "mo"].map(name => add_account(name, "committee")),
  }

  for i, student in model.students { _ = campus.correct(i, json.encode(student.profile)) }
  for fund in model.funds { _ = add_fund("{fund.donated}", json.encode(fund.asked)) }

  applying: List<Action> = [:apply(2), :apply(0), :apply(1), :apply(3)]
  for action in applying + [:score(0, 0, 2), :score(1, 1, 2), :score(2, 2, 2)] {
    expect campus.send(model, action) == model.act(action)
  }

  (campus, model)
}

test "the server agrees with a plain model" (before: Actions, after: Actions) {
  set_time_limit(5m)
  with_server(() => {
    var (campus, model) = open_campus()
    campus.play(edit model, before + [:run] + after + [:run])
  })
}

// Few series of actions set several limits before the money has gone, so here each fund starts with
// its own.
test "the server agrees with a plain model when the funds start with limits" (
  limits: [(Limit?, Limit?, Places?); 4],
  actions: Actions,
) {
  set_time_limit(5m)
  with_server(() => {
    var (campus, model) = open_campus()
    for fund in all_funds { campus.play(edit model, setting(fund, limits[fund])) }
    campus.play(edit model, [:run, :apply(4), :score(0, 3, 4), :score(0, 4, 3)])
    campus.play(edit model, actions + [:run])
  })
}

// Whether a run offers a withdrawn student anything once they're back. It's then undone.
fn is_offered_alone(student_id: Int) -> Bool {
  _ = admin().patch("/students/{student_id}", `{"withdrawn":false}`)
  offers = run_match().int_at("offers")
  for award in items<AwardRow>("/awards?student_id={student_id}").last_items(offers) {
    _ = admin().post("/awards/{award.id}/revoke", "")
  }

  _ = admin().patch("/students/{student_id}", `{"withdrawn":true}`)
  offers > 0
}

// This asks matching itself, since the model's stages could share a mistake with the report.
test "a student is ready just if a run with no other student or money makes them an offer" (
  limits: [(Limit?, Limit?, Places?); 4],
  actions: Actions,
) {
  set_time_limit(5m)
  limited_funds = each(0, 4)
  with_server(() => {
    var (campus, model) = open_campus()
    for fund in 0..limited_funds { campus.take_steps(edit model, setting(fund, limits[fund])) }
    campus.take_steps(edit model, [:run, :score(0, 3, 4)])
    campus.take_steps(edit model, actions)

    Books { funds, eligible_by_fund, .. } = shown_books()
    for student in campus.students { _ = student.correct(`{"withdrawn":true}`) }
    for fund in all_funds {
      for at, row in funds {
        _ = set_term(at, "donated", "{row.donated - if at == fund { 0 } else { row.balance }}")
      }

      for row in eligible_by_fund[fund] {
        expect (row.stage == "ready") == is_offered_alone(row.student_id)
      }
    }
  })
}

// Whether `replies` and `books` are what the two actions give, if they're taken in this order.
fn Campus.is_explained_by(
  self,
  model: Model,
  actions: [Action],
  replies: [Text],
  books: Books,
) -> Bool {
  var after = copy model
  actions.map(action => after.act(action)) == replies and @expected_books(after) == books
}

test "an action that races matching ends as if one of them came first" (
  before: Actions,
  action: Action,
  lag: Lag,
) {
  set_time_limit(5m)
  with_server(() => {
    var (campus, model) = open_campus()
    campus.play(edit model, before)
    racing: List<Action> = [:run, model.aim(action)]
    replies = tasks.map_index(2, i => after_lag(lag * i, () => campus.send(model, racing[i])))

    books = shown_books()
    expect campus.is_explained_by(model, racing, replies, books)
      or campus.is_explained_by(model, racing.reversed(), replies.reversed(), books)
  })
}

// A conflict can raise a mean, lower it or leave no score, and so move money to or from anyone.
test "a conflict that's on record before a run's awards are, comes before that run" (
  before: Actions,
  pick: Pick,
) {
  set_time_limit(5m)
  lag = each(0, 30, 60, 80)
  with_server(() => {
    var (campus, model) = open_campus()

    // The money is left for the run that's raced.
    campus.play(edit model, before.filter(action => action is :apply(_) | :score(_, _, _)))
    (member, student) = model.scores.keys()[pick % model.scores.size]
    racing: List<Action> = [:conflict(member, student), :run]

    (matched, (declared, shown)) = tasks.all(
      () => campus.send(model, :run),
      () => after_lag(lag, () => (campus.send(model, racing[0]), items<AwardRow>("/awards"))),
    )

    books = shown_books()
    expect campus.is_explained_by(model, racing, [declared, matched], books)
      or (shown == books.awards
        and campus.is_explained_by(model, racing.reversed(), [matched, declared], books))
  })
}

type Picks = List<Pick> where 1 <= it.size <= 20

// If an answer got in first, the run would start again, and so could be kept from ever finishing.
fn expect_answers_to_wait(seconds: Int, picks: Picks) {
  with_server(() => {
    var (campus, model) = open_campus()
    campus.take_steps(edit model, [:run, :apply(4), :score(0, 3, 4), :score(0, 4, 3)])

    // Each award has one answer, however often it's sent, so their order doesn't matter.
    answers: List<Action> = picks.map(pick => {
      at = pick % model.awards.size
      kinds: List<Action> = [:decline(at), :accept(at), :revoke(at)]
      kinds[(at + picks[0]) % 3]
    })

    (_, matched, answered) = tasks.all(
      () => hold_up_runs(seconds),
      () => after_lag(100, () => campus.send(model, :run)),
      () => {
        wait(1s)
        tasks.map(answers, answer => campus.send(model, answer))
      },
    )

    expect campus.is_explained_by(model, [:run] + answers, [matched] + answered, shown_books())
  })
}

test "answers wait for a run that's under way, and none is lost" (picks: Picks) {
  set_time_limit(5m)
  expect_answers_to_wait(3, picks)
}

test "answers wait for a run that takes nearly all of its time" {
  set_time_limit(5m)
  expect_answers_to_wait(280, [each(0, 1, 2), 0, 1, 2, 3, 4, 5, 6, 7, 8, 9, 10, 11, 12, 13, 14, 15])
}
