// The tables, and the rules that the database keeps whichever route writes to them.
import server/db
import server/db_rules
import server/idempotency_sql

const has_no_conflict: Literal = """
  not exists (select 1 from conflict
    where conflict.student_id = new.student_id and conflict.member_id = new.member_id)
  """

pub type Migrations {}

// At startup the server runs any of these that it hasn't run before. To change a table, add a step
// at the end, and never edit one that has run.
pub Migrations is db.Schema {
  steps = [
    db.app_id("96e92eaa57626927"),
    idempotency_sql.create_table,
    db.step(
      "create_account",
      """
        create table account (
          id bigserial primary key,
          name text not null,
          role text not null check (role in ('student', 'committee', 'officer')),
          token_hash bytea unique);
        insert into account (name, role) values ('admin', 'officer')
        """,
    ),
    db.step(
      "create_fund",
      """
        create table fund (
          id bigserial primary key,
          name text not null,
          donated numeric(13, 2) not null check (donated >= 0),
          majors text[] not null,
          counties text[] not null,
          min_gpa numeric(3, 2))
        """,
    ),
    db.step(
      "create_student",
      """
        create table student (
          id bigint primary key references account,
          name text not null,
          major text not null,
          county text not null,
          gpa numeric(3, 2),
          cost_of_attendance numeric(13, 2) not null check (cost_of_attendance >= 0),
          other_aid numeric(13, 2) not null check (other_aid >= 0),
          need_cap numeric(13, 2) not null
            generated always as (greatest(cost_of_attendance - other_aid, 0)) stored)
        """,
    ),
    db.step(
      "create_application",
      """
        create table application (
          id bigserial primary key,
          student_id bigint not null unique references student,
          statement text not null)
        """,
    ),
    db.step(
      "create_score",
      """
        create table score (
          student_id bigint not null references application (student_id),
          member_id bigint not null references account,
          points int not null check (points between 0 and 100),
          primary key (student_id, member_id));
        create index score_by_member on score (member_id)
        """,
    ),
    db.step(
      "create_conflict",
      """
        create table conflict (
          student_id bigint not null references student,
          member_id bigint not null references account,
          primary key (student_id, member_id));
        create index conflict_by_member on conflict (member_id)
        """,
    ),
    db_rules.on_insert("new_score_has_no_conflict", "score", has_no_conflict),
    db_rules.on_update("changed_score_has_no_conflict", "score", has_no_conflict),
    db.step(
      "create_award",
      """
        create table award (
          id bigserial primary key,
          student_id bigint not null references application (student_id),
          fund_id bigint not null references fund,
          amount numeric(13, 2) not null check (amount > 0),
          status text not null default 'offered'
            check (status in ('offered', 'accepted', 'declined', 'revoked')),
          stands boolean not null generated always as (status in ('offered', 'accepted')) stored);
        create index award_by_student on award (student_id);
        create index award_by_fund on award (fund_id)
        """,
    ),
  ]
}
