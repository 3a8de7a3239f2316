#!/usr/bin/env python3
"""Spreads 2,000 limited funds over 50,000 applicants, in 250,000 awards. It takes about a minute.

After `stet build`, run it from an empty folder, with PROJECT as the project's:

    PROGRAM=$PROJECT/tmp/main PORT=8080 $PROJECT/kit/bin/with-database $PROJECT/slow/many_awards.py
"""
import pathlib
import sys

sys.path.insert(0, str(pathlib.Path(__file__).resolve().parent.parent / "test"))
from service import (
    ADMIN, add_applicants, call, execute, match, timed, while_healthy, with_two_copies,
)


def scene():
    # Each applicant needs five awards, and each fund has money left once its places are filled.
    add_applicants(50_000, cap=10_000)
    execute("""
        insert into fund (name, donated, majors, counties, max_award, min_award, max_recipients)
          select 'limited', 260000, '{}', '{}', 2000, 500, 125 from generate_series(1, 2000)
        """)
    assert timed("matching", match) == {"offers": 250_000, "total": 500_000_000, "unscored": 0}

    # Now everyone is short, and is compared with every fund's shares.
    execute("update student set cost_of_attendance = 11000")
    assert timed("matching again", match)["offers"] == 0

    funds = timed("unspent funds", lambda: call(ADMIN, "GET", "/unspent-funds"))["items"]
    assert {(fund["balance"], fund["recipients"]) for fund in funds} == {(10_000, 125)}
    listed = timed("eligible students", lambda: call(ADMIN, "GET", "/funds/1/eligible-students"))
    assert {student["stage"] for student in listed["items"]} == {"at_max_award", "fund_full"}
    won = timed("applicants with awards", lambda: call(ADMIN, "GET", "/applications?has_award=true"))
    assert [(a["awarded"], a["unmet_need"]) for a in won["items"]] == [(10_000, 1000)] * 200

    # Finding that there's nobody takes every applicant's sum.
    others = timed("applicants without", lambda: call(ADMIN, "GET", "/applications?has_award=false"))
    assert others == {"items": []}
    timed("correction", lambda: call(ADMIN, "PATCH", "/funds/1", {"max_award": 1999.99}, 409))


with_two_copies(lambda: while_healthy(scene))
