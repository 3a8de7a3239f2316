// Today's schema, a table at a time, with the rules that the database keeps whichever route writes.
// Each step is a migration, and is in force unless it's under "Superseded". `Migrations`, at the
// end, has the order that they run in. It also adds the library's table of idempotency keys.
//
//   account      Everyone who signs in
//   student      A student's record and their cap
//   fund         What a donor gave, and their restrictions and limits
//   application  One for each student who has applied
//   score        A member's points for an applicant
//   conflict     A member's conflict of interest with a student
//   tally        The total of each applicant's scores that count, kept by triggers
//   recusals     How many scores a conflict has stopped from counting, kept by a trigger
//   award        Each offer and what became of it. Balances and needs are worked out from these
//
// A step can say what happens to a build from before it, as after a rollback:
// - `.ignorable()` means that the older build still works correctly, so a deploy may go back to it.
// - `.block_rollback()` means that it would do harm, so it won't even start.
// - With neither, a deploy refuses to go back, unless the step only creates an index.
import server/db
import server/db_rules
import server/idempotency_sql

// ## account

const create_account = db.step(
  "create_account",
  """
    create table account (
      id bigserial primary key,
      name text not null,
      role text not null check (role in ('student', 'committee', 'officer')),
      token_hash bytea unique);
    insert into account (name, role) values ('admin', 'officer')
    """,
)

// ## student

const create_student = db.step(
  "create_student",
  """
    create table student (
      id bigint primary key references account,
      name text not null,
      major text not null,
      county text not null,
      gpa numeric(3, 2),
      cost_of_attendance numeric(13, 2) not null check (cost_of_attendance >= 0),
      other_aid numeric(13, 2) not null check (other_aid >= 0),
      need_cap numeric(13, 2) not null
        generated always as (greatest(cost_of_attendance - other_aid, 0)) stored)
    """,
)

// An older build would make offers to withdrawn students, so it mustn't start.
const add_student_withdrawn = db.step(
  "add_student_withdrawn",
  "alter table student add column withdrawn boolean not null default false",
).block_rollback()

// ## fund

const create_fund = db.step(
  "create_fund",
  """
    create table fund (
      id bigserial primary key,
      name text not null,
      donated numeric(13, 2) not null check (donated >= 0),
      majors text[] not null,
      counties text[] not null,
      min_gpa numeric(3, 2))
    """,
)

// An older build would ignore the limits, so it mustn't start.
pub const add_fund_limits = db.step(
  "add_fund_limits",
  """
    alter table fund
      add column max_award numeric(13, 2) check (max_award > 0),
      add column min_award numeric(13, 2) check (min_award > 0),
      add column max_recipients int check (max_recipients > 0),
      add constraint fund_limits_are_in_order check (min_award <= max_award)
    """,
).block_rollback()

// ## The labels of student and fund

// Does to a label's apostrophes and white space what `restrictions.stored_label` does.
pub const create_tidy_label = db.step(
  "create_tidy_label",
  """
    create function tidy_label(label text) returns text language sql immutable
      return regexp_replace(
        regexp_replace(label, '[\\u2018\\u2019\\u02bb\\u02bc]', '''', 'g'),
        '[\\t-\\r \\u0085\\u00a0\\u1680\\u2000-\\u200a\\u2028\\u2029\\u202f\\u205f\\u3000]+', ' ', 'g')
    """,
)

const student_labels_are_tidy = db.step(
  "student_labels_are_tidy",
  """
    alter table student add constraint student_labels_are_tidy
      check (major = tidy_label(major) and county = tidy_label(county)) not valid
    """,
)

const fund_labels_are_tidy = db.step(
  "fund_labels_are_tidy",
  """
    alter table fund add constraint fund_labels_are_tidy
      check (array_to_string(majors || counties, ',')
        = tidy_label(array_to_string(majors || counties, ','))) not valid
    """,
)

// This rewrites the labels that were saved before those checks, and adds nothing to the schema.
// Both tables change in one transaction, or an award would break its restrictions in between. An
// older build would compare labels as they were typed, so it mustn't start.
const tidy_saved_labels = db.step(
  "tidy_saved_labels",
  """
    update student set major = tidy_label(major), county = tidy_label(county)
      where major <> tidy_label(major) or county <> tidy_label(county);
    update fund set
      majors = array(select tidy_label(label)
        from unnest(majors) with ordinality as listed (label, place) order by place),
      counties = array(select tidy_label(label)
        from unnest(counties) with ordinality as listed (label, place) order by place)
      where exists (select 1 from unnest(majors || counties) label
        where label <> tidy_label(label))
    """,
).block_rollback()

// ## application

const create_application = db.step(
  "create_application",
  """
    create table application (
      id bigserial primary key,
      student_id bigint not null unique references student,
      statement text not null)
    """,
)

// ## score

const create_score = db.step(
  "create_score",
  """
    create table score (
      student_id bigint not null references application (student_id),
      member_id bigint not null references account,
      points int not null check (points between 0 and 100),
      primary key (student_id, member_id));
    create index score_by_member on score (member_id)
    """,
)

const has_no_conflict: Literal = """
  not exists (select 1 from conflict
    where conflict.student_id = new.student_id and conflict.member_id = new.member_id)
  """

const new_score_has_no_conflict =
  db_rules.on_insert("new_score_has_no_conflict", "score", has_no_conflict)

const changed_score_has_no_conflict =
  db_rules.on_update("changed_score_has_no_conflict", "score", has_no_conflict)

// ## conflict

const create_conflict = db.step(
  "create_conflict",
  """
    create table conflict (
      student_id bigint not null references student,
      member_id bigint not null references account,
      primary key (student_id, member_id));
    create index conflict_by_member on conflict (member_id)
    """,
)

// A score counts unless its conflict is on record, so losing one would bring the score back. These
// two are ignorable, since no build has ever changed or deleted a conflict.
const conflict_stays_on_record =
  db_rules.on_delete("conflict_stays_on_record", "conflict", "false").ignorable()

const conflict_never_changes =
  db_rules.on_update("conflict_never_changes", "conflict", "false").ignorable()

// ## tally

// The sum and the number of each applicant's scores that count, kept by the same transaction as the
// score or the conflict. A change only adds its difference, since reading the other scores would
// make members who score at once conflict. Equal means are equal as floats too. It's ignorable,
// since the triggers keep it right whichever build writes.
const create_tally = db.step(
  "create_tally",
  """
    create table tally (
      student_id bigint primary key,
      application_id bigint not null,
      points bigint not null,
      scored_by bigint not null,
      mean float8 generated always as (points::float8 / nullif(scored_by, 0)) stored);
    create function add_to_tally(student bigint, more_points int, more_scores int)
      returns void language plpgsql as $$
      begin
        insert into tally select student_id, id, more_points, more_scores
          from application where student_id = student
        on conflict (student_id) do update
          set points = tally.points + more_points, scored_by = tally.scored_by + more_scores;
      end $$;
    create function tally_score() returns trigger language plpgsql as $$
      begin
        if tg_op <> 'INSERT' and not exists (select 1 from conflict
            where student_id = old.student_id and member_id = old.member_id) then
          perform add_to_tally(old.student_id, -old.points, -1);
        end if;
        -- A rule refuses a new or a changed score that has a conflict.
        if tg_op <> 'DELETE' then
          perform add_to_tally(new.student_id, new.points, 1);
        end if;
        return null;
      end $$;
    create function tally_conflict() returns trigger language plpgsql as $$
      begin
        perform add_to_tally(student_id, -points, -1) from score
          where student_id = new.student_id and member_id = new.member_id;
        return null;
      end $$;
    create trigger tally_score after insert or update or delete on score
      for each row execute function tally_score();
    create trigger tally_conflict after insert on conflict
      for each row execute function tally_conflict();
    insert into tally select student_id, application.id, sum(points), count(*)
      from score join application using (student_id)
      where not exists (select 1 from conflict
        where conflict.student_id = score.student_id and conflict.member_id = score.member_id)
      group by student_id, application.id;
    create index tally_by_place on tally (mean desc, application_id) where scored_by > 0
    """,
).ignorable()

// ## recusals

// Its one row changes whenever a conflict stops a score from counting, so that a matching run can
// tell that its ranking is out of date. It's ignorable, since the trigger keeps it right whichever
// build writes.
const create_recusals = db.step(
  "create_recusals",
  """
    create table recusals (id int primary key check (id = 1), total bigint not null);
    insert into recusals values (1, 0);
    create function count_recusal() returns trigger language plpgsql as $$
      begin
        update recusals set total = total + 1 where exists (select 1 from score
          where score.student_id = new.student_id and score.member_id = new.member_id);
        return null;
      end $$;
    create trigger count_recusal after insert on conflict
      for each row execute function count_recusal()
    """,
).ignorable()

// ## award

const create_award = db.step(
  "create_award",
  """
    create table award (
      id bigserial primary key,
      student_id bigint not null references application (student_id),
      fund_id bigint not null references fund,
      amount numeric(13, 2) not null check (amount > 0),
      status text not null default 'offered'
        check (status in ('offered', 'accepted', 'declined', 'revoked')),
      stands boolean not null generated always as (status in ('offered', 'accepted')) stored);
    create index award_by_student on award (student_id);
    create index award_by_fund on award (fund_id)
    """,
)

const award_only_moves_on = db_rules.on_update(
  "award_only_moves_on",
  "award",
  """
    (new.student_id, new.fund_id, new.amount) = (old.student_id, old.fund_id, old.amount)
      and (old.status = 'offered' or (old.status = 'accepted' and new.status = 'revoked'))
    """,
)

const award_stays_on_record = db_rules.on_delete("award_stays_on_record", "award", "false")

// A rule holds at the commit, so this also starts a matching run again if someone that it was about
// to make an offer to has been withdrawn since it began.
const new_award_is_for_student_in_round = db_rules.on_insert(
  "new_award_is_for_student_in_round",
  "award",
  "exists (select 1 from student where student.id = new.student_id and not student.withdrawn)",
)

// ## What the awards that stand have to keep to
// Matching never breaks these five, but an officer's correction to a fund or a student can.
// `min_award` has no rule, since it can be raised above awards that stand.

const fund_is_not_overdrawn = db_rules.always(
  "fund_is_not_overdrawn",
  "fund",
  """
    donated >= (select coalesce(sum(amount), 0) from award
      where award.fund_id = fund.id and award.stands)
    """,
  message: "The fund would have awarded more than it was given. Revoke an award first.",
)

const student_is_within_cap = db_rules.always(
  "student_is_within_cap",
  "student",
  """
    need_cap >= (select coalesce(sum(amount), 0) from award
      where award.student_id = student.id and award.stands)
    """,
  message: "The student's awards would be above their need cap. Revoke an award first.",
)

const award_meets_restrictions = db_rules.always(
  "award_meets_restrictions",
  "award",
  """
    not stands or exists (select 1 from fund, student
      where fund.id = award.fund_id and student.id = award.student_id
        and (cardinality(fund.majors) = 0 or student.major = any(fund.majors))
        and (cardinality(fund.counties) = 0 or student.county = any(fund.counties))
        and (fund.min_gpa is null or student.gpa >= fund.min_gpa))
    """,
  message: "An award would break its donor's restrictions. Revoke it first.",
)

// Without the `+ 0`, Postgres may add up one fund's shares by reading every award in student order.
const each_share_is_within_max_award = db_rules.always(
  "each_share_is_within_max_award",
  "fund",
  """
    max_award is null or not exists (select 1 from award
      where award.fund_id = fund.id and award.stands
      group by award.student_id + 0 having sum(award.amount) > fund.max_award)
    """,
  message: "A student's share would be above the fund's max_award. Revoke an award first.",
)

const fund_is_within_max_recipients = db_rules.always(
  "fund_is_within_max_recipients",
  "fund",
  """
    max_recipients is null or max_recipients >= (select count(distinct award.student_id)
      from award where award.fund_id = fund.id and award.stands)
    """,
  message: "The fund would have more recipients than its max_recipients. Revoke an award first.",
)

// ## How Postgres finds awards
// These only affect speed, which is why two are ignorable. The indexes today are award_by_student
// and award_by_fund, from `create_award`, and award_by_fund_in_order.

// If one fund or one student has most of the awards, Postgres expects that of every other too, and
// reads the whole table for each. This tells it to expect about 100 to a fund, and 5 to a student.
pub const expect_awards_to_be_spread = db.step(
  "expect_awards_to_be_spread",
  """
    alter table award
      alter column fund_id set (n_distinct = -0.01),
      alter column student_id set (n_distinct = -0.2);
    analyze award
    """,
).ignorable()

// A fund that does have most of them is then still paged without sorting them for each page. Adding
// them up is twice as quick by award_by_fund, so that stays.
const index_awards_by_fund_in_order = db.step(
  "index_awards_by_fund_in_order",
  "create index award_by_fund_in_order on award (fund_id, id)",
)

// A run can multiply the awards at a stroke, and plans that were made for a few would be kept until
// Postgres noticed. This replaces them at once, even for the rules at that run's commit.
const analyze_new_awards = db.step(
  "analyze_new_awards",
  """
    create function analyze_awards() returns trigger language plpgsql as $$
      begin
        analyze award;
        return null;
      end $$;
    create trigger analyze_awards after insert on award
      for each statement execute function analyze_awards()
    """,
).ignorable()

// ## Superseded
// Each of these two pairs cancels out, and leaves nothing in today's schema. They stay because
// databases have run them.

// This rule could make Postgres read every award, so `each_share_is_within_max_award` replaced it.
const shares_are_within_max_award = db_rules.always(
  "shares_are_within_max_award",
  "fund",
  """
    max_award is null or not exists (select 1 from award
      where award.fund_id = fund.id and award.stands
      group by award.student_id having sum(award.amount) > fund.max_award)
    """,
  message: "A student's share would be above the fund's max_award. Revoke an award first.",
)

const drop_shares_are_within_max_award = db_rules.drop("shares_are_within_max_award")

// This was a first try at making that rule quick. It was undone, since after a run had been rolled
// back, Postgres could read all of the index to find one student's awards.
const index_awards_by_share = db.step(
  "index_awards_by_share",
  "create index award_by_share on award (fund_id, student_id); drop index award_by_fund",
)

const index_awards_by_fund_again = db.step(
  "index_awards_by_fund_again",
  "create index award_by_fund on award (fund_id); drop index award_by_share",
)

// ## The order

pub type Migrations {}

// At startup the server runs any of these that it hasn't run before. To change a table, write a new
// step beside it above and add that at the end here. Never edit or reorder those that have run.
pub Migrations is db.Schema {
  steps = [
    db.app_id("96e92eaa57626927"),
    idempotency_sql.create_table,
    create_account,
    create_fund,
    create_student,
    create_application,
    create_score,
    create_conflict,
    new_score_has_no_conflict,
    changed_score_has_no_conflict,
    create_award,
    fund_is_not_overdrawn,
    student_is_within_cap,
    award_meets_restrictions,
    award_only_moves_on,
    award_stays_on_record,
    conflict_stays_on_record,
    conflict_never_changes,
    create_recusals,
    create_tidy_label,
    // The two checks come before the saved labels are tidied, so that an older copy that's still
    // serving can't add one that's missed.
    student_labels_are_tidy,
    fund_labels_are_tidy,
    tidy_saved_labels,
    add_student_withdrawn,
    new_award_is_for_student_in_round,
    add_fund_limits,
    shares_are_within_max_award,  // superseded
    fund_is_within_max_recipients,
    index_awards_by_share,       // superseded
    index_awards_by_fund_again,  // superseded
    each_share_is_within_max_award,
    drop_shares_are_within_max_award,  // superseded
    expect_awards_to_be_spread,
    index_awards_by_fund_in_order,
    analyze_new_awards,
    create_tally,
  ]
}
