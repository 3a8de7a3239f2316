// A plain model of the service, which is written from SPEC.md, README.md and NOTES.md and calls
// none of the server's code. Students, members and funds are known by their positions.
//
// campus.tests sends its actions to the real server, and books.tests compares what an officer is
// then shown. The tests that use them are in agreement.tests, races.tests and turns.tests.
import json { Json }

// ## What can happen
// There are few values of each kind, so that they often meet.

pub type Student = Int where 0 <= it <= 4
pub type Member = Int where 0 <= it <= 2
pub type Fund = Int where 0 <= it <= 3
pub type Pick = Int where 0 <= it <= 15
pub type Points = Int where 0 <= it <= 4
pub type Usd = Decimal(2)
pub type Money = Usd where 0 <= it <= 9.99
pub type Limit = Usd where 0.01 <= it <= 3.99
pub type Places = Int where 1 <= it <= 3
pub type Gpa = Decimal(2) where 2.99 <= it <= 3.01
pub type Major = art | law | music
pub type County = kern | inyo | mono
pub type Status = offered | accepted | declined | revoked
Status is Json

pub data Profile { major: Major, county: County, gpa: Gpa? }

pub type Majors = List<Major> where it.size <= 2
pub type Counties = List<County> where it.size <= 2
pub data Asked { majors: Majors = [], counties: Counties = [], min_gpa: Gpa? = none }

// A PATCH keeps what it leaves out, so a none has to be sent.
Profile is Json { writes_null = true }
Asked is Json { writes_null = true }

pub type Action =
  | apply(Student)
  | score(member: Member, student: Student, points: Points)
  | conflict(member: Member, student: Student)
  | run
  | accept(Pick)
  | decline(Pick)
  | revoke(Pick)
  | set_cost(Student, Money)
  | set_aid(Student, Money)
  | set_profile(Student, Profile)
  | set_withdrawn(Student, Bool)
  | set_donated(Fund, Money)
  | set_asked(Fund, Asked)
  | set_max_award(Fund, Limit?)
  | set_min_award(Fund, Limit?)
  | set_max_recipients(Fund, Places?)

pub type Actions = List<Action> where it.size <= 20

// ## The model

pub data Record { name: Text, profile: Profile, cost: Usd, aid: Usd, is_withdrawn: Bool = false }

pub data Gift {
  donated: Usd,
  asked: Asked,
  max_award: Limit? = none,
  min_award: Limit? = none,
  max_recipients: Places? = none,
}

pub data Held { student: Int, fund: Int, amount: Usd, status: Status }

pub data Model {
  students: List<Record>,
  funds: List<Gift>,
  applied: List<Int> = [],
  scores: Map<(Int, Int), Int> = Map(),
  conflicts: Set<(Int, Int)> = Set(),
  awards: List<Held> = [],
}

fn Held.stands(self) -> Bool { @status is :offered | :accepted }

pub fn Model.left_in(self, fund: Int) -> Usd {
  @funds[fund].donated - @awards.filter(a => a.stands() and a.fund == fund).sum(a => a.amount)
}

pub fn Model.awarded(self, student: Int) -> Usd {
  @awards.filter(a => a.stands() and a.student == student).sum(a => a.amount)
}

pub fn Model.need_of(self, student: Int) -> Usd {
  max(@students[student].cost - @students[student].aid, 0) - @awarded(student)
}

// Has an item for each restriction that the fund has, which says whether the student meets it.
fn Model.tests_of(self, student: Int, fund: Int) -> List<Bool> {
  (profile, asked) = (@students[student].profile, @funds[fund].asked)
  var tests = List<Bool>()
  if asked.majors.size > 0 { tests.push(asked.majors.has(profile.major)) }
  if asked.counties.size > 0 { tests.push(asked.counties.has(profile.county)) }
  if asked.min_gpa is some(least) { tests.push(profile.gpa is some(gpa) and gpa >= least) }
  tests
}

pub fn Model.qualifies(self, student: Int, fund: Int) -> Bool {
  not @tests_of(student, fund).has(false)
}

fn Model.has_declined(self, student: Int, fund: Int) -> Bool {
  @awards.any(a => a.student == student and a.fund == fund and a.status == :declined)
}

pub const all_students = [0, 1, 2, 3, 4]
pub const all_members = [0, 1, 2]
pub const all_funds = [0, 1, 2, 3]

fn Model.share(self, student: Int, fund: Int) -> Usd {
  @awards.filter(a => a.stands() and a.student == student and a.fund == fund).sum(a => a.amount)
}

pub fn Model.recipients(self, fund: Int) -> List<Int> {
  all_students.filter(student => @share(student, fund) > 0)
}

fn Model.is_within_limits(self, fund: Int) -> Bool {
  if @funds[fund].max_recipients is some(most) and @recipients(fund).size > most { return false }
  most = @funds[fund].max_award else return true
  all_students.all(student => @share(student, fund) <= most)
}

fn Model.is_full_for(self, student: Int, fund: Int) -> Bool {
  most = @funds[fund].max_recipients else return false
  not @recipients(fund).has(student) and @recipients(fund).size == most
}

// The least of their need, the balance and what's left of `max_award`, found a cent at a time.
fn Model.most_for(self, student: Int, fund: Int) -> Usd {
  (left, need, share) = (@left_in(fund), @need_of(student), @share(student, fund))
  var amount: Usd = 0
  while amount < left and amount < need {
    if @funds[fund].max_award is some(most) and share + amount == most { break }
    amount += 0.01
  }

  amount
}

fn Model.is_too_small(self, amount: Usd, fund: Int) -> Bool {
  @funds[fund].min_award is some(least) and amount < least
}

fn Model.is_sound(self) -> Bool {
  all_funds.all(fund => @left_in(fund) >= 0 and @is_within_limits(fund))
    and all_students.all(student => @need_of(student) >= 0)
    and @awards.all(a => not a.stands() or @qualifies(a.student, a.fund))
}

pub fn Model.counted(self, student: Int) -> List<Int> {
  all_members
    .filter(member => not @conflicts.has((member, student)))
    .filter_map(member => @scores.get((member, student)))
}

// Six times the mean is a whole number for up to three scores. The sort is stable, so ties stay in
// the order of applying.
pub fn Model.ranking(self) -> List<Int> {
  @applied
    .filter(student => not @counted(student).is_empty())
    .sorted_by(student => -(@counted(student).sum() * 6 / @counted(student).size))
}

pub fn Model.stage(self, student: Int, fund: Int) -> Text {
  if not @applied.has(student) { return "not_applied" }
  if @has_declined(student, fund) { return "declined" }
  if not @ranking().has(student) { return "not_scored" }
  if @funds[fund].max_award is some(most) and @share(student, fund) == most {
    return "at_max_award"
  }

  if @is_full_for(student, fund) { return "fund_full" }
  if @is_too_small(@most_for(student, fund), fund) { return "below_min_award" }
  if @left_in(fund) == 0 { "fund_empty" } else { "ready" }
}

fn Model.run(edit self) -> Text {
  first_new = @awards.size
  for student in @ranking() {
    if @students[student].is_withdrawn { continue }
    for fund in all_funds.sorted_by(fund => -@tests_of(student, fund).size) {
      if not @qualifies(student, fund) or @has_declined(student, fund) { continue }
      amount = @most_for(student, fund)
      if amount > 0 and not @is_too_small(amount, fund) and not @is_full_for(student, fund) {
        @awards.push(Held { student, fund, amount, status: :offered })
      }
    }
  }

  unscored = @applied.filter(student => @counted(student).is_empty())
  json.object()
    .put("offers", @awards.size - first_new)
    .put("total", @awards[first_new..].sum(a => a.amount))
    .put("unscored", unscored.count(student => not @students[student].is_withdrawn))
    .finish()
}

// Keeps a correction only if every award is still within the rules.
fn Model.correct(edit self, change: fn(edit Model)) -> Text {
  var changed = copy self
  change(edit changed)
  for gift in changed.funds {
    if gift.min_award is some(least) and gift.max_award is some(most) and least > most {
      return "400"
    }
  }

  if not changed.is_sound() { return "409" }
  self = changed
  "200"
}

fn Model.answer(edit self, at: Int, status: Status) -> Text {
  edit award = @awards[at]
  is_allowed =
    award.status == :offered or award.status == status or (award.stands() and status == :revoked)
  if not is_allowed { return "409" }
  award.status = status
  "200"
}

// Returns the status that the server should reply with, or for a run, its body.
pub fn Model.act(edit self, action: Action) -> Text {
  match action {
    :apply(student) => {
      if @applied.has(student) { return "409" }
      @applied.push(student)
      "201"
    }
    :score(member, student, points) => {
      if not @applied.has(student) { return "404" }
      if @conflicts.has((member, student)) { return "403" }
      @scores[(member, student)] = points
      "200"
    }
    :conflict(member, student) => {
      @conflicts.add((member, student))
      "200"
    }
    :run => @run()
    :accept(at) => @answer(at, :accepted)
    :decline(at) => @answer(at, :declined)
    :revoke(at) => @answer(at, :revoked)
    :set_cost(student, cost) => @correct(model => model.students[student].cost = cost)
    :set_aid(student, aid) => @correct(model => model.students[student].aid = aid)
    :set_profile(student, profile) => @correct(model => model.students[student].profile = profile)
    :set_withdrawn(student, is_withdrawn) => {
      @students[student].is_withdrawn = is_withdrawn
      "200"
    }
    :set_donated(fund, donated) => @correct(model => model.funds[fund].donated = donated)
    :set_asked(fund, asked) => @correct(model => model.funds[fund].asked = asked)
    :set_max_award(fund, most) => @correct(model => model.funds[fund].max_award = most)
    :set_min_award(fund, least) => @correct(model => model.funds[fund].min_award = least)
    :set_max_recipients(fund, most) => @correct(model => model.funds[fund].max_recipients = most)
  }
}
