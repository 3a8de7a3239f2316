// Who is calling, and which rows they may reach. A statement takes each table from one of these
// functions, so a handler can't reach rows that its caller may not.

import error
import json { Json }
import keys
import sql { Row }
import server/auth
import server/db { Tx }
import server/http
import server/row_ids
import server/tables
import server/verbs

// ## Callers

// The library knows a role by its position here.
pub type Role = student | committee | officer
pub Role is Json
pub Role is Row

// Whose token a request came with. The admin's is a setting, so it has no stored hash.
pub type Bearer { account_id: Int, token_hash: [u8; 32]? }

pub type Router = http.Router<Bearer>

// Anyone who is signed in. Their role decides which rows they see.
pub check User { id: Int, role: Role }

pub User is verbs.Caller<Bearer> {
  checks = []
  may_write = false  // since it doesn't call `confirmed_id`
  fn admit(take by: http.SignedIn<Bearer>, _: (), edit _tx: verbs.NoDatabase) -> User {
    User { id: by.id.account_id, role: Role.all[by.role] }
  }
}

pub check Officer { pub readonly id: Int }

pub Officer is verbs.Caller<Bearer> {
  checks = ["officer"]
  role = Int(Role.officer)
  fn admit(take by: http.SignedIn<Bearer>, _: (), edit tx: Tx) -> Officer {
    Officer { id: confirmed_id(edit tx, by, :officer) }
  }
}

pub check Student { pub readonly id: Int }

pub Student is verbs.Caller<Bearer> {
  checks = ["student"]
  fn admit(take by: http.SignedIn<Bearer>, _: (), edit tx: Tx) -> Student {
    Student { id: confirmed_id(edit tx, by, :student) }
  }
}

// A member of the committee. An officer isn't one, so those who award money don't also score.
pub check Member { pub readonly id: Int }

pub Member is verbs.Caller<Bearer> {
  checks = ["committee"]
  fn admit(take by: http.SignedIn<Bearer>, _: (), edit tx: Tx) -> Member {
    Member { id: confirmed_id(edit tx, by, :committee) }
  }
}

// A token can be replaced after `sign_in` has seen it, so the request's own transaction looks
// again. It takes no lock, which would let a thief's requests hold the replacement off.
fn confirmed_id(edit tx: Tx, by: http.SignedIn<Bearer>, role: Role) -> Int {
  if by.role != Int(role) { fail error.forbidden() }
  id = by.id.account_id
  hash = by.id.token_hash else return id
  tx.one<Int>("select id from {Accounts.rows()} where id = {id} and token_hash = {hash}")
    else fail error.new(401, "That token has been replaced.", code: "token_replaced")
}

// The first officer, whom the first migration adds.
pub const admin_id = 1

data TokenOwner is Row { id: Int, role: Role }

// The admin's token is a setting. Every other is stored, as its hash.
pub fn sign_in(request: http.SignInRequest, admin_token: keys.Key) -> auth.SignIn<Bearer> {
  proof = auth.verify_key("ADMIN_TOKEN", request.bearer(), admin_token) catch e {
    return auth.key_unavailable(e)
  }

  if proof is not none {
    admin = Bearer { account_id: admin_id, token_hash: none }
    return auth.by_proof_lookup_with_id(proof, _ => :found(admin, Int(Role.officer)), id_text)
  }

  auth.by_hash_with_id(request.bearer(), find_bearer, id_text)
}

fn find_bearer(take hash: [u8; 32]) -> auth.LookupResult<Bearer> {
  owner = Accounts.whole().find_by_token<TokenOwner>("token_hash", hash) else return :unknown
  :found(Bearer { account_id: owner.id, token_hash: hash }, Int(owner.role))
}

fn id_text(bearer: Bearer) -> Text { "{bearer.account_id}" }

// ## Tables

// All the rows of a table that a caller may write to.
pub type Table<T> = sql.Writable<T, sql.Everyone>

pub type Accounts {}

Accounts is tables.Shared {
  name = "account"
  fixed = ["role"]
}

pub fn accounts(_: Officer) -> Table<Accounts> { Accounts.rows() }

pub type Funds {}
Funds is tables.Shared { name = "fund" }

// A change that replies with a row's text needs the row's `Id`, which a line like this allows.
pub Funds is row_ids.Table {
  Key = Int
  fn column() -> row_ids.Column { Funds.whole().ids_in("id") }
}

pub fn funds(_: Officer) -> Table<Funds> { Funds.rows() }

pub data FundName is Row { id: Int, name: Text }

// The part of a fund that's shown with its awards.
pub fn fund_names() -> sql.Rows<FundName> { "select id, name from {Funds.rows()}" }

pub type Students {}

Students is tables.Shared {
  name = "student"
  fixed = ["id"]
}

pub Students is row_ids.Table {
  Key = Int
  fn column() -> row_ids.Column { Students.whole().ids_in("id") }
}

pub fn students(_: Officer) -> Table<Students> { Students.rows() }

// Those who haven't withdrawn.
pub fn students_in_round(_: Officer) -> sql.Rows<Students> {
  Students.rows().read_only().where("not withdrawn")
}

pub data ApplicantName is Row { id: Int, name: Text, major: Text }

// The part of a student's record that's shown with their application.
pub fn applicant_names() -> sql.Rows<ApplicantName> {
  "select id, name, major from {Students.rows()}"
}

// The committee scores on merit, so it doesn't see anyone's finances.
pub fn sees_finances(user: User) -> Bool { user.role is :officer | :student }

pub fn students_seen_by(user: User) -> sql.Rows<Students> {
  match user.role {
    :officer => Students.rows().read_only()
    :student => Students.rows().where("id = {user.id}").read_only()
    :committee => fail error.forbidden()
  }
}

pub type Applications {}

Applications is tables.Shared {
  name = "application"
  fixed = ["student_id"]
}

pub Applications is row_ids.Table {
  Key = Int
  fn column() -> row_ids.Column { Applications.whole().ids_in("id") }
}

pub fn applications(_: Officer) -> sql.Rows<Applications> { Applications.rows().read_only() }

pub fn applications_to_score(_: Member) -> sql.Rows<Applications> {
  Applications.rows().read_only()
}

pub fn own_application(student: Student) -> Table<Applications> {
  Applications.rows().restrict_to("student_id = {student.id}")
}

pub fn applications_seen_by(user: User) -> sql.Rows<Applications> {
  match user.role {
    :officer | :committee => Applications.rows().read_only()
    :student => Applications.rows().where("student_id = {user.id}").read_only()
  }
}

pub type Scores {}

Scores is tables.Shared {
  name = "score"
  fixed = ["student_id", "member_id"]
}

pub fn own_scores(member: Member) -> Table<Scores> {
  Scores.rows().restrict_to("member_id = {member.id}")
}

pub fn scores_seen_by(user: User) -> sql.Rows<Scores> {
  match user.role {
    :officer => Scores.rows().read_only()
    :committee => Scores.rows().where("member_id = {user.id}").read_only()
    :student => fail error.forbidden()
  }
}

pub type Tallies {}
Tallies is tables.Shared { name = "tally" }

// Has a row for each applicant who has a score that counts. A score stays on record once its member
// has declared a conflict, but it no longer counts.
pub fn tallies(_: Officer) -> sql.Rows<Tallies> {
  Tallies.rows().read_only().where("scored_by > 0")
}

pub type Conflicts {}

Conflicts is tables.Shared {
  name = "conflict"
  fixed = ["student_id", "member_id"]
}

pub fn own_conflicts(member: Member) -> Table<Conflicts> {
  Conflicts.rows().restrict_to("member_id = {member.id}")
}

pub fn conflicts_seen_by(user: User) -> sql.Rows<Conflicts> {
  match user.role {
    :officer => Conflicts.rows().read_only()
    :committee => Conflicts.rows().where("member_id = {user.id}").read_only()
    :student => fail error.forbidden()
  }
}

pub type Recusals {}
Recusals is tables.Shared { name = "recusals" }

pub fn recusals(_: Officer) -> Table<Recusals> { Recusals.rows() }

pub type Awards {}

Awards is tables.Shared {
  name = "award"
  fixed = ["student_id", "fund_id", "amount"]
}

pub fn awards(_: Officer) -> Table<Awards> { Awards.rows() }

// Those that are offered or accepted. An offer holds its money until it's declined or revoked.
fn standing(awards: sql.Rows<Awards>) -> sql.Rows<Awards> { awards.where("stands") }

pub fn standing_awards(_: Officer) -> sql.Rows<Awards> { standing(Awards.rows().read_only()) }

pub fn standing_awards_seen_by(user: User) -> sql.Rows<Awards> { standing(awards_seen_by(user)) }

pub fn own_awards(student: Student) -> Table<Awards> {
  Awards.rows().restrict_to("student_id = {student.id}")
}

pub fn awards_seen_by(user: User) -> sql.Rows<Awards> {
  match user.role {
    :officer => Awards.rows().read_only()
    :student => Awards.rows().where("student_id = {user.id}").read_only()
    :committee => fail error.forbidden()
  }
}
