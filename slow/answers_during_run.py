#!/usr/bin/env python3
"""Matches 50,000 applicants again while a student answers an offer every 5 s.

Run it as many_awards.py says, once with `accepts` after it and once with `declines`. Each needs an
empty database, and takes a minute or two.
"""
import concurrent.futures
import pathlib
import random
import sys

sys.path.insert(0, str(pathlib.Path(__file__).resolve().parent.parent / "test"))
from service import (
    ADMIN, add_applicants, call, every_row, execute, match, timed, token_of, with_two_copies,
)


def match_while_students(verb, status):
    # As Postgres would have done in the days since the first run.
    execute("analyze student, application, score, fund, award")
    offers = random.Random(1).sample(every_row("/awards"), 100)
    tokens = {offer["student_id"]: token_of({"id": offer["student_id"]}) for offer in offers}

    def answer(offer, copy):
        call(tokens[offer["student_id"]], "POST", f"/awards/{offer['id']}/{verb}", copy=copy)
        return offer["id"]

    # No student waits for another's reply, and they go to each copy in turn.
    with concurrent.futures.ThreadPoolExecutor(len(offers) + 1) as pool:
        run, answers = pool.submit(timed, f"matching during {verb}s", match, within=120), []
        while not concurrent.futures.wait([run], timeout=5 if answers else 1).done:
            answers.append(pool.submit(answer, offers[len(answers)], len(answers) % 2))

    answered = sorted(each.result() for each in answers)
    assert answered == [award["id"] for award in every_row("/awards") if award["status"] == status]
    assert answered, "the run ended before anyone answered"
    return run.result()


def accepts():
    add_applicants(50_000, cap=3000)
    fund = {"name": "large", "donated": 50_000_000, "max_award": 1000, "restrictions": {}}
    call(ADMIN, "POST", "/funds", fund, 201)
    assert timed("matching", match) == {"offers": 50_000, "total": 50_000_000, "unscored": 0}

    execute("""
        insert into fund (name, donated, majors, counties)
          select 'open', 50000, '{}', '{}' from generate_series(1, 1000)
        """)
    outcome = match_while_students("accept", "accepted")
    assert outcome == {"offers": 25_000, "total": 50_000_000, "unscored": 0}, outcome


def declines():
    add_applicants(50_000, cap=10_000, county="'county ' || id % 254")
    execute("""
        insert into fund (name, donated, majors, counties, min_award, max_award, max_recipients)
          select 'local', 20000, '{}',
            array(select 'county ' || (n + i) % 254 from generate_series(1, 100) i), 2500, 2500, 3
          from generate_series(1, 2000) n
        """)
    assert timed("matching", match)["offers"] == 6000

    execute("update fund set max_recipients = 4")
    assert match_while_students("decline", "declined")["offers"] >= 2000

    timed("matching once they stop", match)
    assert [(f["recipients"], f["balance"]) for f in every_row("/funds")] == [(4, 10_000)] * 2000


with_two_copies({"accepts": accepts, "declines": declines}[sys.argv[1]])
