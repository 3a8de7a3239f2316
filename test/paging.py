#!/usr/bin/env python3
"""Reads every list to its end, and checks that no page goes through much more than it shows.

This counts the rows that Postgres reads, and not seconds, so it needn't be large.
"""
from service import (
    ADMIN, add_account, add_applicants, every_row, execute, match, number, with_two_copies,
)

APPLICANTS = 10_000

# A list that reads one row of each applicant for each of its pages reads 50 for each that it shows.
# The ranking counts off the places before a page, which is half of that.
MOST_READS_FOR_EACH = 35


def rows_read():
    # A connection reports its counts as it ends, and the server opens another.
    number("""
        select count(pg_terminate_backend(pid, 10000)) from pg_stat_activity
        where datname = current_database() and usename = user and pid <> pg_backend_pid()
        """)
    return number("""
        select sum(seq_tup_read) + (select sum(idx_tup_read) from pg_stat_user_indexes)
        from pg_stat_user_tables
        """)


def scene():
    add_applicants(APPLICANTS, cap=1000)
    member, *_ = [add_account("committee") for _ in range(4)]
    execute(f"""
        insert into score select student_id, account.id, (student_id * account.id) % 101
          from application, account where role = 'committee';
        insert into conflict select student_id, 1 from application;
        insert into fund (name, donated, majors, counties, max_award)
          values ('half', {APPLICANTS * 50}, '{{}}', '{{}}', 100)
        """)
    match()
    execute(f"""
        insert into fund (name, donated, majors, counties)
          select 'new', 1, '{{}}', '{{}}' from generate_series(1, {APPLICANTS})
        """)
    execute("vacuum analyze account, student, application, score, conflict, tally, fund, award")

    # Each page of eligible students also adds up its fund's awards. slow/long_lists.py times that.
    lists = [(ADMIN, path) for path in """
        /accounts /students /funds /unspent-funds /funds/2/eligible-students /applications
        /applications?has_award=true /applications?has_award=false /scores /conflicts /ranking
        /awards /awards?fund_id=1
        """.split()] + [(member, "/applications"), (member, "/scores")]

    too_slow = []
    for token, path in lists:
        before = rows_read()
        shown = len(every_row(path, token))
        assert shown >= APPLICANTS // 2, (path, shown)
        reads = (rows_read() - before) // shown
        print(f"{path}: {reads} rows read for each shown", flush=True)
        if reads > MOST_READS_FOR_EACH:
            too_slow.append(path)
    assert not too_slow, too_slow


with_two_copies(scene)
