#!/usr/bin/env python3
"""Runs a whole round through two copies of the built program, which share one database.

Two officers match at once, students answer and are withdrawn while they match again, and the books
are then checked from the API alone. STUDENTS and FUNDS set the size.
"""
import collections
import concurrent.futures
import os
import random

from service import ADMIN, add_account, call, every_row, match, timed, token_of, with_two_copies

STUDENTS = int(os.environ.get("STUDENTS", 1000))
FUNDS = int(os.environ.get("FUNDS", 100))
MAJORS = [f"major {n}" for n in range(40)]
COUNTIES = [f"county {n}" for n in range(60)]

chance = random.Random(1)


def in_parallel(work, items):
    with concurrent.futures.ThreadPoolExecutor(8) as pool:
        return list(pool.map(work, items))


def random_fund():
    asked = {"majors": chance.sample(MAJORS, chance.choice([0, 1, 3]))}
    asked["counties"] = chance.sample(COUNTIES, chance.choice([0, 0, 5]))
    asked["min_gpa"] = chance.choice([None, 3, 3.5])
    cents = chance.randrange(1_200_000 * STUDENTS // FUNDS)
    fund = {"name": "A fund", "donated": cents / 100, "restrictions": asked}
    if chance.random() < 0.5:
        fund["max_award"] = chance.choice([None, 2000, 2500.50])
        fund["min_award"] = chance.choice([None, 500, 2000])
        fund["max_recipients"] = chance.choice([None, 2, 20])
    return fund


def random_student():
    return {
        "name": "A student",
        "major": chance.choice(MAJORS),
        "county": chance.choice(COUNTIES),
        "gpa": chance.randrange(200, 401) / 100,
        "cost_of_attendance": 20_000,
        "other_aid": chance.randrange(2_200_000) / 100,
    }


def enroll_and_score(details, member, points):
    student = call(ADMIN, "POST", "/students", details, 201)
    token = token_of(student)
    application = call(token, "POST", "/applications", {}, 201)
    call(member, "PUT", f"/applications/{application['id']}/score", {"points": points})
    return student["id"], token


def qualifies(student, fund):
    asked = fund["restrictions"]
    return (
        student["major"] in (asked.get("majors") or [student["major"]])
        and student["county"] in (asked.get("counties") or [student["county"]])
        and student["gpa"] >= asked.get("min_gpa", 0)
    )


def could_offer(fund, need, share):
    amount = min(need, fund["balance"], fund.get("max_award", fund["donated"]) - share)
    has_place = share > 0 or fund["recipients"] != fund.get("max_recipients")
    return has_place and amount > 0 and amount >= fund.get("min_award", 0)


def check_applications(students, held):
    listed = every_row("/applications")
    assert sorted(application["student_id"] for application in listed) == sorted(students)
    for application in listed:
        id = application["student_id"]
        figures = (application["awarded"], application["unmet_need"])
        assert figures == (held[id], students[id]["need_cap"] - held[id]), application
    assert every_row("/applications?has_award=true") == [a for a in listed if a["awarded"] > 0]
    assert every_row("/applications?has_award=false") == [a for a in listed if a["awarded"] == 0]


def check_books():
    funds = {fund["id"]: fund for fund in every_row("/funds")}
    students = {student["id"]: student for student in every_row("/students")}
    spent, held, declined = collections.Counter(), collections.Counter(), set()
    shares = collections.defaultdict(collections.Counter)
    for award in every_row("/awards"):
        assert award["amount"] >= funds[award["fund_id"]].get("min_award", 0), award
        assert qualifies(students[award["student_id"]], funds[award["fund_id"]]), award
        if award["status"] == "declined":
            declined.add((award["student_id"], award["fund_id"]))
        else:
            spent[award["fund_id"]] += award["amount"]
            held[award["student_id"]] += award["amount"]
            shares[award["fund_id"]][award["student_id"]] += award["amount"]

    check_applications(students, held)
    for id, fund in funds.items():
        assert 0 <= fund["balance"] == fund["donated"] - spent[id], fund
        assert len(shares[id]) == fund["recipients"] <= fund.get("max_recipients", STUDENTS), fund
        assert max(shares[id].values(), default=0) <= fund.get("max_award", fund["donated"]), fund
    unspent = [fund for fund in funds.values() if fund["balance"] > 0]
    assert unspent == every_row("/unspent-funds")
    for id, student in students.items():
        cap = max(student["cost_of_attendance"] - student["other_aid"], 0)
        assert held[id] <= cap, student
        if held[id] < cap and not student["withdrawn"]:
            for fund in unspent:
                if qualifies(student, fund) and (id, fund["id"]) not in declined:
                    share = shares[fund["id"]][id]
                    assert not could_offer(fund, cap - held[id], share), (student, fund)


def awards_of(student_id):
    return [award["id"] for award in call(ADMIN, "GET", f"/awards?student_id={student_id}")["items"]]


def withdraw(student_id):
    """Returns the awards that the student had once the officer was told."""
    call(ADMIN, "PATCH", f"/students/{student_id}", {"withdrawn": True})
    return awards_of(student_id)


def withdraw_during(run):
    """A new gift would meet everyone's need, and some of them are withdrawn as it's handed out."""
    gift = {"name": "A gift", "donated": 20_000 * STUDENTS, "restrictions": {}}
    fund = call(ADMIN, "POST", "/funds", gift, 201)
    in_need = call(ADMIN, "GET", f"/funds/{fund['id']}/eligible-students?limit=20")["items"]
    ids = [student["student_id"] for student in in_need]
    assert len(ids) == 20, ids
    _, *held = in_parallel(lambda step: step(), [run] + [lambda id=id: withdraw(id) for id in ids])
    assert held == [awards_of(id) for id in ids]


def run_round():
    officers, member = [ADMIN, add_account("officer")], add_account("committee")

    def offers_by(copy):
        return match(officers[copy], copy)["offers"]

    for _ in range(FUNDS):
        call(ADMIN, "POST", "/funds", random_fund(), 201)
    people = [(random_student(), member, chance.randrange(101)) for _ in range(STUDENTS)]
    tokens = dict(timed("enroll", lambda: in_parallel(lambda p: enroll_and_score(*p), people)))

    counts = sorted(timed("two runs at once", lambda: in_parallel(offers_by, [0, 1])))
    print("offers:", counts)
    assert counts[0] == 0 and counts[1] > STUDENTS // 4, counts

    # Each answer is sent to both copies, and now and then an officer matches again.
    offers = every_row("/awards")[:1000]
    steps = []
    for at, offer in enumerate(offers):
        path = f"/awards/{offer['id']}/{chance.choice(['accept', 'decline'])}"
        token = tokens[offer["student_id"]]
        steps += [lambda t=token, p=path, c=copy: call(t, "POST", p, copy=c) for copy in (0, 1)]
        if at % 150 == 0:
            steps.append(lambda copy=at // 150 % 2: offers_by(copy))
    timed("answers during runs", lambda: in_parallel(lambda step: step(), steps))

    timed("last run", lambda: offers_by(0))
    timed("ranking", lambda: call(ADMIN, "GET", "/ranking"))
    timed("eligible students", lambda: call(ADMIN, "GET", "/funds/1/eligible-students"))
    timed("check", check_books)

    timed("withdrawals during a run", lambda: withdraw_during(lambda: offers_by(1)))
    timed("check", check_books)


with_two_copies(run_round)
