#!/usr/bin/env python3
"""Reads the scores, the ranking and a fund's eligible students of 50,000 applicants to their ends.

Run it as many_awards.py says, on a quiet machine. It takes about a minute.
"""
import collections
import decimal
import fractions
import pathlib
import sys

sys.path.insert(0, str(pathlib.Path(__file__).resolve().parent.parent / "test"))
from service import (
    ADMIN, add_account, add_applicants, call, every_row, execute, match, timed, with_two_copies,
)


def read(path):
    return timed(path, lambda: every_row(path), within=10)


def check_ranking(scores):
    points = collections.defaultdict(list)
    for score in scores:
        if score["counts"]:
            points[score["application_id"]].append(score["points"])
    order = sorted(points, key=lambda id: (-fractions.Fraction(sum(points[id]), len(points[id])), id))
    expected = [
        (place, id, decimal.Decimal(sum(points[id])) / len(points[id]), len(points[id]))
        for place, id in enumerate(order, 1)
    ]
    ranking = read("/ranking")
    assert [(r["place"], r["application_id"], r["score"], r["scored_by"]) for r in ranking] == expected
    return ranking


def scene():
    add_applicants(50_000, cap=10_000)
    members = [add_account("committee") for _ in range(4)]
    execute("""
        insert into score select student_id, account.id, abs(hashint8(student_id * account.id)) % 101
          from application, account where role = 'committee'
        """)
    call(ADMIN, "POST", "/funds", {"name": "open", "donated": 1_000_000, "restrictions": {}}, 201)

    scores = read("/scores")
    keys = [(score["application_id"], score["member_id"]) for score in scores]
    assert keys == sorted(set(keys)) and len(keys) == 250_000
    ranking = check_ranking(scores)
    eligible = [student["student_id"] for student in read("/funds/1/eligible-students")]
    assert eligible == sorted(row["student_id"] for row in ranking)

    middle = ranking[25_000]
    conflict = call(members[0], "PUT", f"/students/{middle['student_id']}/conflict")
    scores[keys.index((middle["application_id"], conflict["member_id"]))]["counts"] = False
    assert check_ranking(scores) != ranking

    # Each page of eligible students needs the fund's balance and recipients, however many it has.
    fund = {"name": "wide", "donated": 60_000_000, "restrictions": {}}
    call(ADMIN, "POST", "/funds", fund | {"max_award": 1000, "max_recipients": 50_000}, 201)
    match()
    assert len(read("/funds/2/eligible-students")) == 49_900


with_two_copies(scene)
