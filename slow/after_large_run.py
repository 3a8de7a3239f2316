#!/usr/bin/env python3
"""Follows a small run with a large one, and times the requests that come straight afterward.

Run it as many_awards.py says, once with `one_fund` after it and once with `one_student`, which say
who has all of the small run's awards. Each needs an empty database, and takes about two minutes.
"""
import pathlib
import sys
import time

sys.path.insert(0, str(pathlib.Path(__file__).resolve().parent.parent / "test"))
from service import ADMIN, add_applicants, call, execute, match, timed, with_two_copies


def scene(applicants, cap, funds, donated, large_funds):
    add_applicants(applicants, cap)
    for _ in range(funds):
        call(ADMIN, "POST", "/funds", {"name": "small", "donated": donated, "restrictions": {}}, 201)
    assert match()["offers"] == applicants * funds

    add_applicants(50_000, cap=10_000, major="'major ' || id % 20")
    execute(f"""
        insert into fund (name, donated, majors, counties, max_award)
          select 'large', 250000, array['major ' || n % 20], '{{}}', 2000
          from generate_series(1, {large_funds}) n
        """)

    # By then Postgres has taken its statistics from the small run's awards.
    time.sleep(65)
    assert timed("large run", match)["offers"] == 125 * large_funds
    unspent = timed("unspent funds", lambda: call(ADMIN, "GET", "/unspent-funds"), within=5)
    assert unspent == {"items": []}
    assert timed("next run", match, within=8)["offers"] == 0


ROUNDS = {
    "one_fund": dict(applicants=100, cap=1000, funds=1, donated=100_000, large_funds=2000),
    "one_student": dict(applicants=1, cap=6000, funds=60, donated=100, large_funds=400),
}

with_two_copies(lambda: scene(**ROUNDS[sys.argv[1]]))
