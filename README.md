# Restricted Fund Awarder

An HTTP service on Postgres that awards scholarships from donor-restricted funds. Students apply, a
committee scores them, and officers run matching, which serves the best-scored first, up to their
need, from funds that they qualify for. NOTES.md has the rules and the open questions.

## Running it
Postgres 14 or later has to be installed. This starts the service on a development database:

    export ADMIN_TOKEN=$(openssl rand -hex 16)
    stet run

For production, `stet release` builds it into out/. Set `DATABASE_URL` and `ADMIN_TOKEN`, and if you
need them, `HOST`, `PORT`, `HOSTS` (the names that it answers to) and `SQL_POOL` (its connections to
the database, which are 16 by default and at least 4). It migrates the database as it starts, and
several copies can share one. Its role has to own the tables, since a run refreshes Postgres's
statistics on the awards. When upgrading from a release that has no limits on funds,
stop the old copies first. They'd ignore `min_award`, the database refuses their writes if those break
the newer rules, and they won't start again. If that release has no `withdrawn` either, saved majors
and counties are then rewritten, which takes seconds for 50,000 students.

`ADMIN_TOKEN` signs in the first officer. Here's a whole round, in a shell that has it too:

    api() { curl -s -X "$2" "127.0.0.1:8080$3" -H "Authorization: Bearer $1" ${4:+--json "$4"}; echo; }
    token() { api "$ADMIN_TOKEN" POST "/accounts/$1/token" | cut -d '"' -f 4; }

    api "$ADMIN_TOKEN" POST /funds '{"name": "Nursing Fund", "donated": 5000, "restrictions": {"majors": ["Nursing"]}}'
    api "$ADMIN_TOKEN" POST /students '{"name": "Ann", "major": "Nursing", "county": "Kern", "cost_of_attendance": 9000, "other_aid": 6000}'
    api "$ADMIN_TOKEN" POST /accounts '{"name": "Max", "role": "committee"}'
    ann=$(token 2) max=$(token 3)

    api "$ann" POST /applications '{"statement": "I want to be a nurse."}'
    api "$max" PUT /applications/1/score '{"points": 90}'
    api "$ADMIN_TOKEN" POST /matching    # {"offers":1,"total":3000.00,"unscored":0}
    api "$ann" POST /awards/2000001/accept
    api "$ADMIN_TOKEN" GET /unspent-funds

## Routes
| Route | Who | What it takes or does |
|-|-|-|
| `POST /accounts`, `GET /accounts` | Officers | `name`, and a `role` of `officer` or `committee` |
| `POST /accounts/:id/token` | Officers | Shows a new token once, and ends the last one |
| `POST /students`, `PATCH /students/:id` | Officers | `name`, `major`, `county`, `cost_of_attendance`, `other_aid`, an optional `gpa`, and `withdrawn`, which is false unless given. A PATCH keeps what it leaves out. The student's id is also their account's |
| `GET /students`, `GET /students/:id` | Officers, or a student for their own | Shows the `need_cap` too |
| `POST /funds`, `PATCH /funds/:id` | Officers | `name`, `donated`, and `restrictions`, which may have `majors`, `counties` and `min_gpa`. A PATCH keeps any that it leaves out, so lift one with `[]` or a `null` minimum. For a new gift, raise `donated`. It may also have the limits below |
| `GET /funds`, `GET /funds/:id` | Officers | Shows the `balance` and the number of `recipients` too |
| `POST /applications` | Students | An optional `statement` |
| `GET /applications` | Officers, the committee, or a student for their own | Shows the sum that each student has been `awarded`, in offered and accepted awards, and their `unmet_need`. Can be narrowed by `?has_award=true` or `false`. The committee sees neither amount, and gets 403 for a narrowed list |
| `PUT /students/:id/conflict` | The committee | Declares a conflict of interest |
| `PUT /applications/:id/score` | The committee | `points`, from 0 to 100 |
| `GET /conflicts`, `GET /scores` | Officers, or a member for their own | A score says whether it `counts` |
| `GET /ranking` | Officers | The order in which matching serves applicants |
| `POST /matching` | Officers | Offers what's left to those who still need it and aren't withdrawn, within each fund's limits |
| `GET /awards` | Officers, or a student for their own | Can be narrowed by `?student_id=` and `?fund_id=` |
| `POST /awards/:id/accept`, `/decline` | The award's student | Waits while a matching run is under way |
| `POST /awards/:id/revoke` | Officers | Returns an offered or accepted award to its fund |
| `GET /unspent-funds` | Officers | The funds that have money left |
| `GET /funds/:id/eligible-students` | Officers | Those who qualify, have `unmet_need` and aren't withdrawn. Each one's `stage` is `ready`, `not_applied`, `not_scored` or `declined`, or if only the fund is in the way, `at_max_award`, `fund_full`, `below_min_award` or `fund_empty` |
| `GET /healthz` | Anyone | |

Amounts are JSON numbers, in dollars with up to two places. A list has up to 200 `items`, and a `next`
to pass as `?after=` if there are more, beside whatever narrowed it. An error has an `error` and
sometimes a `code`. A write that's sent again with the same `Idempotency-Key` header isn't done twice,
except that it issues a new token.

On every route but the health check, an unknown field, or a name in the query that the route doesn't
take, gets a 400 that names it. Accepting, declining, revoking, matching, declaring a conflict, issuing
a token and each GET take no body, or `{}`. An empty `student_id` or `fund_id` gets 400, and an empty
`after` gives the first page.

A fund may have three limits, beside `donated`. It shows those that it has, and `null` lifts one.

| Limit | What it is | It takes |
|-|-|-|
| `max_award` | The most that one student may hold from the fund, over all runs | An amount above zero |
| `min_award` | The smallest offer that the fund makes | An amount above zero, and not above `max_award` |
| `max_recipients` | The most students who may hold its money at once | A whole number from 1 to 1,000,000 |

So "two awards of $2,500" is `"min_award": 2500, "max_award": 2500, "max_recipients": 2`.

A major or a county is compared, stored and shown in one form, which has up to 100 characters. That's
in lower case, with no white space at either end, one plain space between words, and a straight
apostrophe for any of ‘ ’ ʻ and ʼ. Nothing more is guessed: "St Marys" is another county than
"St. Mary's", and its students don't qualify for that county's funds.

## How sure it is
A proof here knows which values a statement is given, but not what the database does with them. So
each one starts at the rows that were read, and stops at the call that saves.

**Proved of a matching run** (src/plan.stet and src/matching.stet), whatever balances, limits,
shares, needs, declines and places in the ranking it reads, and in whatever order, as long as no student
or fund is read twice:
- Each award meets its fund's restrictions, and isn't from a fund that the student declined.
- The awards take no more from a fund than its balance, and give nobody more than their unmet need.
- No award is below its fund's `min_award`, takes a share above `max_award`, or takes the number of
  recipients above `max_recipients`. A fund makes an applicant one award at most.
- Nobody is left short while a fund that they could have had can still make them an offer within its
  limits, or could if it had given nothing to those ranked below them. So if that fund has no limits,
  it's used up, and none of it goes to anyone ranked lower.
- Funds with more kinds of restriction are spent first, and then the oldest. Nobody gets an award from
  a later fund while an earlier one can still make them an offer, unless that award is below the
  earlier one's `min_award`.
- A run that succeeds saves exactly those awards, once. Each one's id follows on from the last id
  that was read for its student, whoever else gets an award (src/award_ids.stet).

Each offer is also as large as its fund can make it, but for a fund with a `min_award` that's only
tested. With a minimum of $500, the proofs would allow $500 for a student who should get $900.

**Proved of accepting, declining and revoking** (src/awards.stet), for the award that was read:
- Only its status is changed, and only from offered, or from accepted to revoked. Once the award has
  been found, neither of those changes is refused.
- The reply has the status that was asked for. That's saved once, or not at all if the award had it.

**Checked by the database at every commit,** whichever route or copy writes (src/database.stet):
- No fund is overdrawn, no student is above their cap, and no standing award breaks a restriction.
- No share is above its fund's `max_award`, no fund has more recipients than its `max_recipients`, and
  no `min_award` is above its `max_award`.
- No award is added for a student who's withdrawn.
- An award keeps its student, fund and amount, and is never deleted or brought back. A balance is
  what was donated less the awards that stand, so a decline can't be refunded twice.
- No score is added or changed by a member who has declared a conflict with that student, and no
  conflict is changed or deleted.
- No major or county is saved with one of those four apostrophes, or with any white space but single
  plain spaces.

**Only tested:**
- The SQL that works out balances, shares, recipients, needs, declines and places, including that a
  conflicted score and a withdrawn student drop out, the two reports and their stages, each
  application's `awarded` and `unmet_need`, the two lists by `has_award`, and the totals in a run's
  reply. They're compared with a plain model after each of a series of generated actions
  (src/agreement.tests). That covers the running total of each applicant's scores, which the database
  keeps and the ranking is read from.
- That a student is `ready` just if a run with no other student or money makes them an offer
  (src/agreement.tests).
- How a list by `has_award` is paged, and which values that takes (src/awarded.tests), and how the
  scores and the ranking are (src/scores.tests).
- That no offer shrinks to make room for another fund's minimum, and which values a limit takes
  (src/limits.tests).
- That a run starts again if a conflict is declared, or a student that it would make an offer to is
  withdrawn, while it's under way.
- That matching, the database and the report of eligible students agree on who meets a restriction
  (src/eligibility.tests), and that case, apostrophes and spacing don't matter in a label, even one
  that an earlier release saved (src/spelling.tests).
- That each route refuses a body, a field or a query name that it doesn't take (src/requests.tests).
- Who may see and do what, which status each route asks for, and that a write is refused once its
  token has been replaced.
- That no reply tells a member of a student's finances or another member's scores and conflicts, or
  tells a student of scores or a classmate's finances (src/secrets.tests). That leaves out how long a
  reply takes, and what a student can guess from their own offers when money is short.
- That answers and revocations wait for a run, however long it takes, and that none is lost
  (src/turns.tests).
- Races, crashes and retries. Matching is raced with each of the model's actions, and a decline with
  an accept and with a revoke. Only some orders and faults are tried.

The scripts in test/ race two real copies of the server, and match 50,000 applicants against 2,000
funds, which takes seconds and mustn't fail the health check. They also count the rows that Postgres
reads for each list, and as a round suddenly grows. They need Python 3 and psql.

Those in slow/ are run by hand, and each has 50,000 applicants. These are their times on four cores:

| Script | What it does | It takes |
|-|-|-|
| many_awards.py | Limited funds make 250,000 awards in one run | 45 s |
| answers_during_run.py | Matches again while a student answers every 5 s | 6 to 20 s |
| after_large_run.py | Lists the unspent funds and matches again, straight after a large run | 1 s |
| long_lists.py | Reads all 250,000 scores, the whole ranking, or a fund's eligible students | 1 to 4 s each, or 9 s for a fund with 50,000 recipients and a limit on them |
