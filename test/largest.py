#!/usr/bin/env python3
"""Sends the largest requests that the limits allow, and matches a large university."""
from service import (
    ADMIN, add_account, add_applicants, call, execute, match, timed, token_of, while_healthy,
    with_two_copies,
)

MOST_MONEY = 10_000_000_000
WIDE = "\N{GRADUATION CAP}"  # It takes 12 bytes once JSON has escaped it.


def send_largest_requests():
    labels = [f"{n:03}{WIDE * 97}" for n in range(200)]
    restrictions = {"majors": labels, "counties": labels, "min_gpa": 5}
    fund = {"name": WIDE * 200, "donated": MOST_MONEY, "restrictions": restrictions}
    fund |= {"max_award": MOST_MONEY, "min_award": MOST_MONEY, "max_recipients": 1_000_000}
    student = {"name": WIDE * 200, "major": labels[-1], "county": labels[-1], "gpa": 5}
    student |= {"cost_of_attendance": MOST_MONEY, "other_aid": 0}
    for _ in range(200):
        call(ADMIN, "POST", "/funds", fund, 201)
        token = token_of(call(ADMIN, "POST", "/students", student, 201))
        call(token, "POST", "/applications", {"statement": WIDE * 10_000}, 201)

    call(ADMIN, "PATCH", "/funds/1", fund)
    for path in ["/funds", "/unspent-funds", "/applications", "/funds/1/eligible-students"]:
        assert len(timed(path, lambda: call(ADMIN, "GET", path))["items"]) == 200


def match_among_largest_funds():
    execute("""
        insert into fund (name, donated, majors, counties, min_gpa)
          select 'copy', 1, majors, counties, min_gpa from fund, generate_series(1, 4)
        """)
    outcome = timed("matching among the largest funds", match)
    assert outcome["unscored"] == 200, outcome
    execute("delete from fund where name = 'copy'")


def match_large_university():
    member = add_account("committee")
    for id in range(1, 201):
        call(member, "PUT", f"/applications/{id}/score", {"points": id % 101})
    add_applicants(50_000, cap=10_000)

    # No applicant qualifies for these 2,000 small funds, so each is compared with all of them. That
    # takes longer than a transaction may usually stay silent.
    execute("""
        insert into fund (name, donated, majors, counties)
          select 'small', 1000, '{law,war,zoo}', '{}' from generate_series(1, 1700);
        insert into fund (name, donated, majors, counties)
          select 'small', 1000, array(select generate_series(100, 299)::text), '{}'
          from generate_series(1, 300)
        """)
    open_fund = {"name": "open", "donated": 250_000_000, "restrictions": {}}
    call(ADMIN, "POST", "/funds", open_fund, 201)

    outcome = timed("matching", match)
    assert outcome["total"] == 200 * MOST_MONEY + 250_000_000, outcome

    # These are the first 200 applications, with the longest statements and the largest awards.
    won = timed("applicants with awards", lambda: call(ADMIN, "GET", "/applications?has_award=true"))
    assert [(a["awarded"], a["unmet_need"]) for a in won["items"]] == [(MOST_MONEY, 0)] * 200


def scene():
    send_largest_requests()
    match_among_largest_funds()
    match_large_university()


with_two_copies(lambda: while_healthy(scene))
