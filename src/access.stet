// Who is calling, and which rows they may reach. A statement takes each table from one of these
// functions, so a handler can't reach rows that its caller may not.

import error
import json { Json }
import keys
import sql { Row }
import server/auth
import server/http
import server/row_ids
import server/tables
import server/verbs

// ## Callers

// The library knows a role by its position here, and counts the last one as staff.
pub type Role = student | committee | officer
pub Role is Json
pub Role is Row

pub type Officer = http.Staff<Text>

// Anyone who is signed in. Their role decides which rows they see.
pub check User { id: Int, role: Role }

pub User is verbs.Caller<Text> {
  checks = []
  fn admit(take by: http.SignedIn<Text>, _: (), edit _tx: verbs.NoDatabase) -> User {
    User { id: account_id(by), role: Role.all[by.role] }
  }
}

pub check Student { pub readonly id: Int }

pub Student is verbs.Caller<Text> {
  checks = ["student"]
  fn admit(take by: http.SignedIn<Text>, _: (), edit _tx: verbs.NoDatabase) -> Student {
    if by.role != Int(Role.student) { fail error.forbidden() }
    Student { id: account_id(by) }
  }
}

// A member of the committee. An officer isn't one, so those who award money don't also score.
pub check Member { pub readonly id: Int }

pub Member is verbs.Caller<Text> {
  checks = ["committee"]
  fn admit(take by: http.SignedIn<Text>, _: (), edit _tx: verbs.NoDatabase) -> Member {
    if by.role != Int(Role.committee) { fail error.forbidden() }
    Member { id: account_id(by) }
  }
}

fn account_id(caller: http.SignedIn<Text>) -> Int {
  caller.id.to_int() else panic("sign_in names each caller by their account's id")
}

// The first officer, whom the first migration adds.
pub const admin_id = 1

data TokenOwner is Row { id: Int, role: Role }

// The admin's token is a setting. Every other is stored, as its hash.
pub fn sign_in(request: http.SignInRequest, admin_token: keys.Key) -> auth.SignIn<Text> {
  proof = auth.verify_key("ADMIN_TOKEN", request.bearer(), admin_token) catch e {
    return auth.key_unavailable(e)
  }

  if proof is not none {
    return auth.by_proof_lookup(proof, _ => :found("{admin_id}", Int(Role.officer)))
  }

  auth.by_hash(request.bearer(), hash => {
    owner = Accounts.whole().find_by_token<TokenOwner>("token_hash", hash) else return :unknown
    :found("{owner.id}", Int(owner.role))
  })
}

// ## Tables

// All the rows of a table that a caller may write to.
pub type Table<T> = sql.Writable<T, sql.Everyone>

pub type Accounts {}

Accounts is tables.Shared {
  name = "account"
  fixed = ["role"]
}

pub fn accounts(_: Officer) -> Table<Accounts> { Accounts.rows() }

pub type Funds {}
Funds is tables.Shared { name = "fund" }

// A change that replies with a row's text needs the row's `Id`, which a line like this allows.
pub Funds is row_ids.Table {
  Key = Int
  fn column() -> row_ids.Column { Funds.whole().ids_in("id") }
}

pub fn funds(_: Officer) -> Table<Funds> { Funds.rows() }

pub data FundName is Row { id: Int, name: Text }

// The part of a fund that's shown with its awards.
pub fn fund_names() -> sql.Rows<FundName> { "select id, name from {Funds.rows()}" }

pub type Students {}

Students is tables.Shared {
  name = "student"
  fixed = ["id"]
}

pub Students is row_ids.Table {
  Key = Int
  fn column() -> row_ids.Column { Students.whole().ids_in("id") }
}

pub fn students(_: Officer) -> Table<Students> { Students.rows() }

pub data ApplicantName is Row { id: Int, name: Text, major: Text }

// The part of a student's record that's shown with their application.
pub fn applicant_names() -> sql.Rows<ApplicantName> {
  "select id, name, major from {Students.rows()}"
}

// The committee scores on merit, so it doesn't see anyone's finances.
pub fn students_seen_by(user: User) -> sql.Rows<Students> {
  match user.role {
    :officer => Students.rows().read_only()
    :student => Students.rows().where("id = {user.id}").read_only()
    :committee => fail error.forbidden()
  }
}

pub type Applications {}

Applications is tables.Shared {
  name = "application"
  fixed = ["student_id"]
}

pub Applications is row_ids.Table {
  Key = Int
  fn column() -> row_ids.Column { Applications.whole().ids_in("id") }
}

pub fn applications(_: Officer) -> sql.Rows<Applications> { Applications.rows().read_only() }

pub fn applications_to_score(_: Member) -> sql.Rows<Applications> {
  Applications.rows().read_only()
}

pub fn own_application(student: Student) -> Table<Applications> {
  Applications.rows().restrict_to("student_id = {student.id}")
}

pub fn applications_seen_by(user: User) -> sql.Rows<Applications> {
  match user.role {
    :officer | :committee => Applications.rows().read_only()
    :student => Applications.rows().where("student_id = {user.id}").read_only()
  }
}

pub type Scores {}

Scores is tables.Shared {
  name = "score"
  fixed = ["student_id", "member_id"]
}

pub fn own_scores(member: Member) -> Table<Scores> {
  Scores.rows().restrict_to("member_id = {member.id}")
}

// A score stays on record once its member has declared a conflict, but it no longer counts.
pub fn counted_scores(_: Officer) -> sql.Rows<Scores> {
  Scores.rows().read_only().where("""
    not exists (select 1 from {Conflicts.rows()}
      where conflict.student_id = score.student_id and conflict.member_id = score.member_id)
    """)
}

pub fn scores_seen_by(user: User) -> sql.Rows<Scores> {
  match user.role {
    :officer => Scores.rows().read_only()
    :committee => Scores.rows().where("member_id = {user.id}").read_only()
    :student => fail error.forbidden()
  }
}

pub type Conflicts {}

Conflicts is tables.Shared {
  name = "conflict"
  fixed = ["student_id", "member_id"]
}

pub fn own_conflicts(member: Member) -> Table<Conflicts> {
  Conflicts.rows().restrict_to("member_id = {member.id}")
}

pub fn conflicts_seen_by(user: User) -> sql.Rows<Conflicts> {
  match user.role {
    :officer => Conflicts.rows().read_only()
    :committee => Conflicts.rows().where("member_id = {user.id}").read_only()
    :student => fail error.forbidden()
  }
}

pub type Awards {}

Awards is tables.Shared {
  name = "award"
  fixed = ["student_id", "fund_id", "amount"]
}

pub fn awards(_: Officer) -> Table<Awards> { Awards.rows() }

// Those that are offered or accepted. An offer holds its money until it's declined or revoked.
pub fn standing_awards(_: Officer) -> sql.Rows<Awards> { Awards.rows().read_only().where("stands") }

pub fn own_awards(student: Student) -> Table<Awards> {
  Awards.rows().restrict_to("student_id = {student.id}")
}

pub fn awards_seen_by(user: User) -> sql.Rows<Awards> {
  match user.role {
    :officer => Awards.rows().read_only()
    :student => Awards.rows().where("student_id = {user.id}").read_only()
    :committee => fail error.forbidden()
  }
}
