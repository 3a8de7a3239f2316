#!/usr/bin/env python3
"""Grows a round by sudden steps, and checks that no request then reads the awards over and over.

Before each step, Postgres is given statistics and plans that suit the round as it was, and nothing
tends it afterward. This counts rows, and not seconds, so it needn't be large.
"""
import time

from service import ADMIN, add_applicants, call, every_row, execute, match, number, with_two_copies

APPLICANTS, FUNDS = 4000, 1000

# A step's requests, with the database's own rules, read each award some tens of times in all. One
# that reads them all for each fund or each student does so a thousand times or more.
MOST_READS_OF_EACH = 200


def add_funds(count, donated, max_award="null"):
    execute(f"""
        insert into fund (name, donated, majors, counties, max_award, max_recipients)
          select 'fund', {donated}, '{{}}', '{{}}', {max_award}, {APPLICANTS + 1}
          from generate_series(1, {count})
        """)


def read_reports():
    for path in ["/funds", "/unspent-funds", "/applications", "/funds/1/eligible-students"]:
        every_row(path)


def awards_read():
    time.sleep(11)  # An idle connection reports its counts within 10 s.
    return number("select seq_tup_read + idx_tup_fetch from pg_stat_user_tables where relname = 'award'")


def check_step(label, step):
    before = awards_read()
    step()
    read_reports()
    assert match()["offers"] == 0
    reads = (awards_read() - before) // number("select count(*) from award")
    print(f"{label}: each award was read {reads} times", flush=True)
    assert reads <= MOST_READS_OF_EACH, label


def one_student_has_every_award():
    add_applicants(1, cap=1040)
    add_funds(1, donated=0)
    for donated in range(1, 41):
        if donated == 20:
            execute("analyze award")
        call(ADMIN, "PATCH", "/funds/1", {"donated": donated})
        assert match()["offers"] == 1
        read_reports()


def many_students_share_one_fund():
    add_applicants(APPLICANTS, cap=1040)
    execute("update fund set max_award = 40, donated = 40 * (select count(*) from student)")
    assert match()["offers"] == APPLICANTS


def many_funds_are_added():
    add_funds(FUNDS, donated=400, max_award=100)
    read_reports()
    assert match()["offers"] == 4 * FUNDS


def scene():
    execute("alter table award set (autovacuum_enabled = off)")
    one_student_has_every_award()
    check_step("many students", many_students_share_one_fund)
    execute("analyze award")
    check_step("many funds", many_funds_are_added)


with_two_copies(scene)
