# Restricted Fund Awarder

An HTTP service on Postgres that awards scholarships from donor-restricted funds. Students apply, a
committee scores them, and officers run matching, which serves the best-scored first, up to their
need, from funds that they qualify for. NOTES.md has the rules and the open questions.

## Running it
Postgres 14 or later has to be installed. This starts the service on a development database:

    export ADMIN_TOKEN=$(openssl rand -hex 16)
    stet run

For production, `stet release` builds it into out/. Set `DATABASE_URL` and `ADMIN_TOKEN`, and if you
need them, `HOST`, `PORT` and `HOSTS` (the names that it answers to). It migrates the database as it
starts, and several copies can share one.

`ADMIN_TOKEN` signs in the first officer. Here's a whole round, in a shell that has it too:

    api() { curl -s -X "$2" "127.0.0.1:8080$3" -H "Authorization: Bearer $1" ${4:+--json "$4"}; echo; }
    token() { api "$ADMIN_TOKEN" POST "/accounts/$1/token" | cut -d '"' -f 4; }

    api "$ADMIN_TOKEN" POST /funds '{"name": "Nursing Fund", "donated": 5000, "restrictions": {"majors": ["Nursing"]}}'
    api "$ADMIN_TOKEN" POST /students '{"name": "Ann", "major": "Nursing", "county": "Kern", "cost_of_attendance": 9000, "other_aid": 6000}'
    api "$ADMIN_TOKEN" POST /accounts '{"name": "Max", "role": "committee"}'
    ann=$(token 2) max=$(token 3)

    api "$ann" POST /applications '{"statement": "I want to be a nurse."}'
    api "$max" PUT /applications/1/score '{"points": 90}'
    api "$ADMIN_TOKEN" POST /matching    # {"offers":1,"total":3000.00,"unscored":0}
    api "$ann" POST /awards/2000001/accept
    api "$ADMIN_TOKEN" GET /unspent-funds

## Routes
| Route | Who | What it takes or does |
|-|-|-|
| `POST /accounts`, `GET /accounts` | Officers | `name`, and a `role` of `officer` or `committee` |
| `POST /accounts/:id/token` | Officers | Shows a new token once, and ends the last one |
| `POST /students`, `PATCH /students/:id` | Officers | `name`, `major`, `county`, `cost_of_attendance`, `other_aid` and an optional `gpa`. The student's id is also their account's |
| `GET /students`, `GET /students/:id` | Officers, or a student for their own | Shows the `need_cap` too |
| `POST /funds`, `PATCH /funds/:id` | Officers | `name`, `donated`, and `restrictions`, which may have `majors`, `counties` and `min_gpa`. For a new gift, raise `donated` |
| `GET /funds`, `GET /funds/:id` | Officers | Shows the `balance` too |
| `POST /applications` | Students | An optional `statement` |
| `GET /applications` | Officers, the committee, or a student for their own | |
| `PUT /students/:id/conflict` | The committee | Declares a conflict of interest |
| `PUT /applications/:id/score` | The committee | `points`, from 0 to 100 |
| `GET /conflicts`, `GET /scores` | Officers, or a member for their own | A score says whether it `counts` |
| `GET /ranking` | Officers | The order in which matching serves applicants |
| `POST /matching` | Officers | Offers what's left to those who still need it |
| `GET /awards` | Officers, or a student for their own | Can be narrowed by `?student_id=` and `?fund_id=` |
| `POST /awards/:id/accept`, `/decline` | The award's student | |
| `POST /awards/:id/revoke` | Officers | Returns an offered or accepted award to its fund |
| `GET /unspent-funds` | Officers | The funds that have money left |
| `GET /funds/:id/eligible-students` | Officers | Those who qualify and have `unmet_need`. Each one's `stage` is `ready`, `not_applied`, `not_scored` or `declined` |
| `GET /healthz` | Anyone | |

Amounts are JSON numbers, in dollars with up to two places. A list has up to 200 `items`, and a `next`
to pass as `?after=` if there are more. An error has an `error` and sometimes a `code`. A write that's
sent again with the same `Idempotency-Key` header isn't done twice, except that it issues a new token.

## How sure it is
**Proved,** of the function that decides a run's offers (src/allocation.stet), for any balances,
needs and ranking that it's given:
- Each offer meets its fund's restrictions, and isn't from a fund that the student declined.
- The offers take no more from a fund than its balance, and give nobody more than their unmet need.
- If an applicant is left short, every fund that they could have had was used up, by them or by
  those ranked above them.

It's also proved that the table of status changes has no way out of declined or revoked. Reading the
balances, needs and ranking from the database, and saving the offers, are only tested.

**Checked by the database at every commit,** whichever route or copy writes (src/database.stet):
- No fund is overdrawn, no student is above their cap, and no standing award breaks a restriction.
- An award keeps its student, fund and amount, and is never deleted or brought back. A balance is
  what was donated less the awards that stand, so a decline can't be refunded twice.
- No score is added or changed by a member who has declared a conflict with that student.

**Only tested:** the ranking, and that a conflicted score drops out of it; who may see and do what;
the two reports; and races, crashes and retries. The tests compare the server with a plain model, race
two real copies of it, and match 50,000 applicants against 2,000 funds, which takes a few seconds.
The scripts in test/ need Python 3 and psql.
