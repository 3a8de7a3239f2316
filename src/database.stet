// The tables, and the rules that the database keeps whichever route writes to them.
import server/db
import server/db_rules
import server/idempotency_sql

const has_no_conflict: Literal = """
  not exists (select 1 from conflict
    where conflict.student_id = new.student_id and conflict.member_id = new.member_id)
  """

pub type Migrations {}

// At startup the server runs any of these that it hasn't run before. To change a table, add a step
// at the end, and never edit one that has run.
pub Migrations is db.Schema {
  steps = [
    db.app_id("96e92eaa57626927"),
    idempotency_sql.create_table,
    db.step(
      "create_account",
      """
        create table account (
          id bigserial primary key,
          name text not null,
          role text not null check (role in ('student', 'committee', 'officer')),
          token_hash bytea unique);
        insert into account (name, role) values ('admin', 'officer')
        """,
    ),
    db.step(
      "create_fund",
      """
        create table fund (
          id bigserial primary key,
          name text not null,
          donated numeric(13, 2) not null check (donated >= 0),
          majors text[] not null,
          counties text[] not null,
          min_gpa numeric(3, 2))
        """,
    ),
    db.step(
      "create_student",
      """
        create table student (
          id bigint primary key references account,
          name text not null,
          major text not null,
          county text not null,
          gpa numeric(3, 2),
          cost_of_attendance numeric(13, 2) not null check (cost_of_attendance >= 0),
          other_aid numeric(13, 2) not null check (other_aid >= 0),
          need_cap numeric(13, 2) not null
            generated always as (greatest(cost_of_attendance - other_aid, 0)) stored)
        """,
    ),
    db.step(
      "create_application",
      """
        create table application (
          id bigserial primary key,
          student_id bigint not null unique references student,
          statement text not null)
        """,
    ),
    db.step(
      "create_score",
      """
        create table score (
          student_id bigint not null references application (student_id),
          member_id bigint not null references account,
          points int not null check (points between 0 and 100),
          primary key (student_id, member_id));
        create index score_by_member on score (member_id)
        """,
    ),
    db.step(
      "create_conflict",
      """
        create table conflict (
          student_id bigint not null references student,
          member_id bigint not null references account,
          primary key (student_id, member_id));
        create index conflict_by_member on conflict (member_id)
        """,
    ),
    db_rules.on_insert("new_score_has_no_conflict", "score", has_no_conflict),
    db_rules.on_update("changed_score_has_no_conflict", "score", has_no_conflict),
    db.step(
      "create_award",
      """
        create table award (
          id bigserial primary key,
          student_id bigint not null references application (student_id),
          fund_id bigint not null references fund,
          amount numeric(13, 2) not null check (amount > 0),
          status text not null default 'offered'
            check (status in ('offered', 'accepted', 'declined', 'revoked')),
          stands boolean not null generated always as (status in ('offered', 'accepted')) stored);
        create index award_by_student on award (student_id);
        create index award_by_fund on award (fund_id)
        """,
    ),
    // Matching never breaks these three, but an officer's correction to a fund or a student can.
    db_rules.always(
      "fund_is_not_overdrawn",
      "fund",
      """
        donated >= (select coalesce(sum(amount), 0) from award
          where award.fund_id = fund.id and award.stands)
        """,
      message: "The fund would have awarded more than it was given. Revoke an award first.",
    ),
    db_rules.always(
      "student_is_within_cap",
      "student",
      """
        need_cap >= (select coalesce(sum(amount), 0) from award
          where award.student_id = student.id and award.stands)
        """,
      message: "The student's awards would be above their need cap. Revoke an award first.",
    ),
    db_rules.always(
      "award_meets_restrictions",
      "award",
      """
        not stands or exists (select 1 from fund, student
          where fund.id = award.fund_id and student.id = award.student_id
            and (cardinality(fund.majors) = 0 or student.major = any(fund.majors))
            and (cardinality(fund.counties) = 0 or student.county = any(fund.counties))
            and (fund.min_gpa is null or student.gpa >= fund.min_gpa))
        """,
      message: "An award would break its donor's restrictions. Revoke it first.",
    ),
    db_rules.on_update(
      "award_only_moves_on",
      "award",
      """
        (new.student_id, new.fund_id, new.amount) = (old.student_id, old.fund_id, old.amount)
          and (old.status = 'offered' or (old.status = 'accepted' and new.status = 'revoked'))
        """,
    ),
    db_rules.on_delete("award_stays_on_record", "award", "false"),
    // A score counts unless its conflict is on record, so losing one would bring the score back.
    db_rules.on_delete("conflict_stays_on_record", "conflict", "false").ignorable(),
    db_rules.on_update("conflict_never_changes", "conflict", "false").ignorable(),
    // Its one row changes whenever a conflict stops a score from counting, so that a matching run
    // can tell that its ranking is out of date.
    db.step(
      "create_recusals",
      """
        create table recusals (id int primary key check (id = 1), total bigint not null);
        insert into recusals values (1, 0);
        create function count_recusal() returns trigger language plpgsql as $$
          begin
            update recusals set total = total + 1 where exists (select 1 from score
              where score.student_id = new.student_id and score.member_id = new.member_id);
            return null;
          end $$;
        create trigger count_recusal after insert on conflict
          for each row execute function count_recusal()
        """,
    ).ignorable(),
    // Does to a label's apostrophes and white space what `restrictions.stored_label` does.
    db.step(
      "create_tidy_label",
      """
        create function tidy_label(label text) returns text language sql immutable
          return regexp_replace(
            regexp_replace(label, '[\\u2018\\u2019\\u02bb\\u02bc]', '''', 'g'),
            '[\\t-\\r \\u0085\\u00a0\\u1680\\u2000-\\u200a\\u2028\\u2029\\u202f\\u205f\\u3000]+', ' ', 'g')
        """,
    ),
    // These two come before the saved labels are tidied, so that an older copy that's still serving
    // can't add one that's missed.
    db.step(
      "student_labels_are_tidy",
      """
        alter table student add constraint student_labels_are_tidy
          check (major = tidy_label(major) and county = tidy_label(county)) not valid
        """,
    ),
    db.step(
      "fund_labels_are_tidy",
      """
        alter table fund add constraint fund_labels_are_tidy
          check (array_to_string(majors || counties, ',')
            = tidy_label(array_to_string(majors || counties, ','))) not valid
        """,
    ),
    // Both tables change in one transaction, or an award would break its restrictions in between.
    db.step(
      "tidy_saved_labels",
      """
        update student set major = tidy_label(major), county = tidy_label(county)
          where major <> tidy_label(major) or county <> tidy_label(county);
        update fund set
          majors = array(select tidy_label(label)
            from unnest(majors) with ordinality as listed (label, place) order by place),
          counties = array(select tidy_label(label)
            from unnest(counties) with ordinality as listed (label, place) order by place)
          where exists (select 1 from unnest(majors || counties) label
            where label <> tidy_label(label))
        """,
    ).block_rollback(),
    // An older build would make offers to withdrawn students, so it mustn't start.
    db.step(
      "add_student_withdrawn",
      "alter table student add column withdrawn boolean not null default false",
    ).block_rollback(),
    // A rule holds at the commit, so this also starts a matching run again if someone that it was
    // about to make an offer to has been withdrawn since it began.
    db_rules.on_insert(
      "new_award_is_for_student_in_round",
      "award",
      "exists (select 1 from student where student.id = new.student_id and not student.withdrawn)",
    ),
    // An older build would ignore the limits, so it mustn't start.
    db.step(
      "add_fund_limits",
      """
        alter table fund
          add column max_award numeric(13, 2) check (max_award > 0),
          add column min_award numeric(13, 2) check (min_award > 0),
          add column max_recipients int check (max_recipients > 0),
          add constraint fund_limits_are_in_order check (min_award <= max_award)
        """,
    ).block_rollback(),
    // Matching never breaks these two either. `min_award` has no rule, since it can be raised above
    // awards that stand.
    db_rules.always(
      "shares_are_within_max_award",
      "fund",
      """
        max_award is null or not exists (select 1 from award
          where award.fund_id = fund.id and award.stands
          group by award.student_id having sum(award.amount) > fund.max_award)
        """,
      message: "A student's share would be above the fund's max_award. Revoke an award first.",
    ),
    db_rules.always(
      "fund_is_within_max_recipients",
      "fund",
      """
        max_recipients is null or max_recipients >= (select count(distinct award.student_id)
          from award where award.fund_id = fund.id and award.stands)
        """,
      message: "The fund would have more recipients than its max_recipients. Revoke an award first.",
    ),
    // Without this, Postgres may add up one fund's shares by reading every award in student order.
    db.step(
      "index_awards_by_share",
      "create index award_by_share on award (fund_id, student_id); drop index award_by_fund",
    ),
    // After a run has been rolled back, Postgres may read all of that index to find one student's
    // awards. So it's undone, and the rule's `+ 0` keeps Postgres from going in student order.
    db.step(
      "index_awards_by_fund_again",
      "create index award_by_fund on award (fund_id); drop index award_by_share",
    ),
    db_rules.always(
      "each_share_is_within_max_award",
      "fund",
      """
        max_award is null or not exists (select 1 from award
          where award.fund_id = fund.id and award.stands
          group by award.student_id + 0 having sum(award.amount) > fund.max_award)
        """,
      message: "A student's share would be above the fund's max_award. Revoke an award first.",
    ),
    db_rules.drop("shares_are_within_max_award"),
    // If one fund or one student has most of the awards, Postgres expects that of every other too,
    // and reads the whole table for each. This tells it to expect about 100 to a fund, and 5 to a
    // student.
    db.step(
      "expect_awards_to_be_spread",
      """
        alter table award
          alter column fund_id set (n_distinct = -0.01),
          alter column student_id set (n_distinct = -0.2);
        analyze award
        """,
    ).ignorable(),
    // A fund that does have most of them is then still paged without sorting them for each page.
    // Adding them up is twice as quick by award_by_fund, so that stays.
    db.step(
      "index_awards_by_fund_in_order",
      "create index award_by_fund_in_order on award (fund_id, id)",
    ),
    // A run can multiply the awards at a stroke, and plans that were made for a few would be kept
    // until Postgres noticed. This replaces them at once, even for the rules at that run's commit.
    db.step(
      "analyze_new_awards",
      """
        create function analyze_awards() returns trigger language plpgsql as $$
          begin
            analyze award;
            return null;
          end $$;
        create trigger analyze_awards after insert on award
          for each statement execute function analyze_awards()
        """,
    ).ignorable(),
    // The sum and the number of each applicant's scores that count, kept by the same transaction as
    // the score or the conflict. A change only adds its difference, since reading the other scores
    // would make members who score at once conflict. Equal means are equal as floats too.
    db.step(
      "create_tally",
      """
        create table tally (
          student_id bigint primary key,
          application_id bigint not null,
          points bigint not null,
          scored_by bigint not null,
          mean float8 generated always as (points::float8 / nullif(scored_by, 0)) stored);
        create function add_to_tally(student bigint, more_points int, more_scores int)
          returns void language plpgsql as $$
          begin
            insert into tally select student_id, id, more_points, more_scores
              from application where student_id = student
            on conflict (student_id) do update
              set points = tally.points + more_points, scored_by = tally.scored_by + more_scores;
          end $$;
        create function tally_score() returns trigger language plpgsql as $$
          begin
            if tg_op <> 'INSERT' and not exists (select 1 from conflict
                where student_id = old.student_id and member_id = old.member_id) then
              perform add_to_tally(old.student_id, -old.points, -1);
            end if;
            -- A rule refuses a new or a changed score that has a conflict.
            if tg_op <> 'DELETE' then
              perform add_to_tally(new.student_id, new.points, 1);
            end if;
            return null;
          end $$;
        create function tally_conflict() returns trigger language plpgsql as $$
          begin
            perform add_to_tally(student_id, -points, -1) from score
              where student_id = new.student_id and member_id = new.member_id;
            return null;
          end $$;
        create trigger tally_score after insert or update or delete on score
          for each row execute function tally_score();
        create trigger tally_conflict after insert on conflict
          for each row execute function tally_conflict();
        insert into tally select student_id, application.id, sum(points), count(*)
          from score join application using (student_id)
          where not exists (select 1 from conflict
            where conflict.student_id = score.student_id and conflict.member_id = score.member_id)
          group by student_id, application.id;
        create index tally_by_place on tally (mean desc, application_id) where scored_by > 0
        """,
    ).ignorable(),
  ]
}
