# Restricted Fund Awarder

This service helps a college's aid office to award scholarships from donated funds. A donor may
restrict a fund to certain majors, home counties or grades, and may limit the size and the number of
its awards. Students apply, a committee scores them, and an officer then runs matching. That offers
money to the best-scored applicants first, from the funds that they qualify for, and never more than
their cost of attendance minus their other aid. Students accept or decline each offer, and money
that's declined goes back to its fund for the next run.

It's an HTTP API with its data in Postgres, and everyone signs in with a token. SPEC.md is the
owner's brief, NOTES.md has the finer rules, and AGENTS.md is for whoever changes the code.

## Running a round
You need Stet, Postgres 14 or later, curl and openssl. The first officer signs in with the setting
`ADMIN_TOKEN`, which has to have at least 16 bytes. From this folder, save a random one in .env,
which git ignores, and start the service on a development database:

    (umask 077; echo "export ADMIN_TOKEN=$(openssl rand -hex 16)" > .env)
    . ./.env
    stet run

Once it prints `ready 8080`, open a second shell in the same folder. Read the token there too, and
define two helpers. `api` sends a request with someone's token, and `token` issues one for an account.

    . ./.env
    api() { curl -s -X "$2" "127.0.0.1:8080$3" -H "Authorization: Bearer $1" -H "Content-Type: application/json" -d "${4-}"; echo; }
    token() { api "$ADMIN_TOKEN" POST "/accounts/$1/token" | cut -d '"' -f 4; }

The officer adds a fund, a student named Ann and a committee member named Max, and issues their
tokens. In a new database Ann's account is 2 and Max's is 3. To start again with a new one, stop the
service and remove the folder that `stet run` named.

    api "$ADMIN_TOKEN" POST /funds '{"name": "Nursing Fund", "donated": 5000, "restrictions": {"majors": ["Nursing"]}}'
    api "$ADMIN_TOKEN" POST /students '{"name": "Ann", "major": "Nursing", "county": "Kern", "cost_of_attendance": 9000, "other_aid": 6000}'
    api "$ADMIN_TOKEN" POST /accounts '{"name": "Max", "role": "committee"}'
    ann=$(token 2) max=$(token 3)

Ann applies, Max scores her application, and the officer runs matching. Ann needs $3,000, so the
run replies `{"offers":1,"total":3000.00,"unscored":0}`.

    api "$ann" POST /applications '{"statement": "I want to be a nurse."}'
    api "$max" PUT /applications/1/score '{"points": 90}'
    api "$ADMIN_TOKEN" POST /matching

Ann reads her offer and accepts it. The officer then sees that the fund has $2,000 left.

    api "$ann" GET /awards
    api "$ann" POST /awards/2000001/accept
    api "$ADMIN_TOKEN" GET /unspent-funds

## What to watch for
- A student who's entered twice has two caps, and so can be offered twice their need, because nothing
  tells the service that the two records are one person.
- A conflict takes a student's id where a score takes an application's, so check the `student_id` on
  the application first, since a conflict with the wrong student can't be taken back.
- Paging through the ranking while members are still scoring can miss someone, or show them twice,
  because each page has the places as they then stand.

## Routes
An account has one of three roles: an officer, a member of the committee, or a student.

| Route | Who | What it takes or does |
|-|-|-|
| `POST /accounts`, `GET /accounts` | Officers | `name`, and a `role` of `officer` or `committee` |
| `POST /accounts/:id/token` | Officers | Shows a new token once, and ends the last one |
| `POST /students`, `PATCH /students/:id` | Officers | `name`, `major`, `county`, `cost_of_attendance`, `other_aid`, an optional `gpa`, and `withdrawn`, which is false unless given. A PATCH keeps what it leaves out. The student's id is also their account's |
| `GET /students`, `GET /students/:id` | Officers, or a student for their own | Shows the `need_cap` too |
| `POST /funds`, `PATCH /funds/:id` | Officers | `name`, `donated`, and `restrictions`, which may have `majors`, `counties` and `min_gpa`. A PATCH keeps any that it leaves out, so lift one with `[]` or a `null` minimum. For a new gift, raise `donated`. It may also have the limits below |
| `GET /funds`, `GET /funds/:id` | Officers | Shows the `balance` and the number of `recipients` too |
| `POST /applications` | Students | An optional `statement` |
| `GET /applications` | Officers, the committee, or a student for their own | Shows the sum that each student has been `awarded`, in offered and accepted awards, and their `unmet_need`. Can be narrowed by `?has_award=true` or `false`. The committee sees neither amount, and gets 403 for a narrowed list |
| `PUT /students/:id/conflict` | The committee | Declares a conflict of interest |
| `PUT /applications/:id/score` | The committee | `points`, from 0 to 100 |
| `GET /conflicts`, `GET /scores` | Officers, or a member for their own | A score says whether it `counts` |
| `GET /ranking` | Officers | The order in which matching serves applicants |
| `POST /matching` | Officers | Offers what's left to those who still need it and aren't withdrawn, within each fund's limits |
| `GET /awards` | Officers, or a student for their own | Can be narrowed by `?student_id=` and `?fund_id=` |
| `POST /awards/:id/accept`, `/decline` | The award's student | Waits while a matching run is under way |
| `POST /awards/:id/revoke` | Officers | Returns an offered or accepted award to its fund |
| `GET /unspent-funds` | Officers | The funds that have money left |
| `GET /funds/:id/eligible-students` | Officers | Those who qualify, have `unmet_need` and aren't withdrawn. Each one's `stage` is `ready`, `not_applied`, `not_scored` or `declined`, or if only the fund is in the way, `at_max_award`, `fund_full`, `below_min_award` or `fund_empty` |
| `GET /healthz` | Anyone | |

Amounts are JSON numbers, in dollars with up to two places. A list has up to 200 `items`, and a `next`
to pass as `?after=` if there are more, beside whatever narrowed it. An error has an `error` and
sometimes a `code`. A write that's sent again with the same `Idempotency-Key` header isn't done twice,
except that it issues a new token.

On every route but the health check, an unknown field, or a name in the query that the route doesn't
take, gets a 400 that names it. Accepting, declining, revoking, matching, declaring a conflict, issuing
a token and each GET take no body, or `{}`. An empty `student_id` or `fund_id` gets 400, as does a
`has_award` that isn't `true` or `false`. An empty `after` gives the first page.

A fund may have three limits, beside `donated`. It shows those that it has, and `null` lifts one.

| Limit | What it is | It takes |
|-|-|-|
| `max_award` | The most that one student may hold from the fund, over all runs | An amount above zero |
| `min_award` | The smallest offer that the fund makes | An amount above zero, and not above `max_award` |
| `max_recipients` | The most students who may hold its money at once | A whole number from 1 to 1,000,000 |

So "two awards of $2,500" is `"min_award": 2500, "max_award": 2500, "max_recipients": 2`.

A major or a county is compared, stored and shown in one form, which has up to 100 characters. That's
in lower case, with no white space at either end, one plain space between words, and a straight
apostrophe for any of ‘ ’ ʻ and ʼ. Nothing more is guessed: "St Marys" is another county than
"St. Mary's", and its students don't qualify for that county's funds.

## Running it in production
`stet release` builds the service into out/. It needs `DATABASE_URL` and `ADMIN_TOKEN`. You can also
set `HOST` and `PORT`, which say where it listens, `HOSTS`, which lists the names that it answers to,
and `SQL_POOL`, which is its number of connections to the database. That's 16 by default, and has to
be at least 4.

The service migrates the database as it starts, and several copies can share one database. Its role
in Postgres has to own the tables, since a run refreshes Postgres's statistics on the awards.

When you upgrade from a release that has no limits on funds, stop the old copies first. They'd ignore
`min_award`, the database refuses their writes if those break the newer rules, and they won't start
again. If that release has no `withdrawn` either, the saved majors and counties are then rewritten,
which takes seconds for 50,000 students.

## What's proved and what's only tested
A proof covers every input, while a test covers only those that it tries. `stet prove --thorough`
checks the proofs, and `stet test --thorough --scripts` runs the tests.

A proof here knows which values a statement is given, but not what the database does with them. So
each one starts at the rows that were read, and stops at the call that saves.

### Proved
A student's share of a fund is what they hold from it in offered and accepted awards, and a recipient
is a student who has a share.

These are proved of a matching run (src/plan.stet and src/matching.stet). They hold whatever
balances, limits, shares, needs, declines and places in the ranking it reads, and in whatever order,
as long as no student or fund is read twice.
- Each award meets its fund's restrictions, and isn't from a fund that the student declined.
- The awards take no more from a fund than its balance, and give nobody more than their unmet need.
- No award is below its fund's `min_award`, takes a share above `max_award`, or takes the number of
  recipients above `max_recipients`. A fund makes an applicant one award at most.
- Nobody is left short while a fund that they could have had can still make them an offer within its
  limits, or could if it had given nothing to those ranked below them. So if that fund has no limits,
  it's used up, and none of it goes to anyone ranked lower.
- Funds with more of the three kinds of restriction are spent first, and then the oldest. Nobody gets
  an award from a later fund while an earlier one can still make them an offer, unless that award is
  below the earlier one's `min_award`.
- A run that succeeds saves exactly those awards, once. Each one's id follows on from the last id
  that was read for its student, whoever else gets an award (src/award_ids.stet).

Each offer is also as large as its fund can make it, but for a fund with a `min_award` that's only
tested. With a minimum of $500, the proofs would allow $500 for a student who should get $900.

These are proved of accepting, declining and revoking (src/awards.stet), for the award that was read.
- Only its status is changed, and only from offered, or from accepted to revoked. Once the award has
  been found, neither of those changes is refused.
- The reply has the status that was asked for. That's saved once, or not at all if the award had it.

### Checked by the database
The database checks these at every commit, whichever route or copy writes (src/database.stet).
- No fund is overdrawn, no student is above their cap, and no standing award breaks a restriction.
- No share is above its fund's `max_award`, no fund has more recipients than its `max_recipients`, and
  no `min_award` is above its `max_award`.
- No award is added for a student who's withdrawn.
- An award keeps its student, fund and amount, and is never deleted or brought back. A balance is
  what was donated less the awards that stand, so a decline can't be refunded twice.
- No score is added or changed by a member who has declared a conflict with that student, and no
  conflict is changed or deleted.
- No major or county is saved with one of those four apostrophes, or with any white space but single
  plain spaces.

### Only tested
- SQL works out the balances, shares, recipients, needs, declines and places, and leaves out a
  conflicted score and a withdrawn student. It also makes the two reports and their stages, each
  application's `awarded` and `unmet_need`, the two lists by `has_award`, and the running totals of
  scores that the ranking is read from. All of those, and the totals in a run's reply, are compared
  with a plain model after each of a series of generated actions (src/model.tests and
  src/agreement.tests).
- A student is `ready` just if a run with no other student or money makes them an offer
  (src/agreement.tests).
- The pages of a list by `has_award` add up to the whole list, and it takes only `true` and `false`
  (src/awarded.tests). The pages of the scores and of the ranking add up too (src/scores.tests).
- No offer shrinks to make room for another fund's minimum, and a limit takes only the values above
  (src/limits.tests).
- A run starts again if a conflict is declared, or a student that it would make an offer to is
  withdrawn, while it's under way (src/races.tests and src/withdrawal.tests).
- Matching, the database and the report of eligible students agree on who meets a restriction
  (src/eligibility.tests). Case, apostrophes and spacing don't matter in a major or a county, even
  one that an earlier release saved (src/spelling.tests).
- Each route refuses a body, a field or a query name that it doesn't take (src/requests.tests).
- Each role can see and do only what the table of routes says, accepting, declining and revoking each
  ask for the right status, and a write is refused once its token has been replaced.
- No reply tells a member of a student's finances or another member's scores and conflicts, or tells
  a student of scores or a classmate's finances (src/secrets.tests). That leaves out how long a reply
  takes, and what a student can guess from their own offers when money is short.
- Answers and revocations wait for a run, even one that takes nearly all of its time, and none is
  lost (src/turns.tests).
- The books stay right through races, crashes and retries. Matching is raced with each of the model's
  actions (src/races.tests), and a decline with an accept and with a revoke. Only some orders and
  faults are tried.

The scripts in test/ run the built program, and need Python 3 and psql. They race two copies of the
server, and match 50,000 applicants against 2,000 funds, which takes seconds and mustn't fail the
health check. They count the rows that Postgres reads for each list, and as a round suddenly grows.
They also check which settings the server refuses to start with.

The scripts in slow/ are run by hand, as the top of slow/many_awards.py shows, and each has 50,000
applicants. These are their times on four cores:

| Script | What it does | It takes |
|-|-|-|
| many_awards.py | Limited funds make 250,000 awards in one run | 45 s |
| answers_during_run.py | Matches again while a student answers every 5 s | 6 to 20 s |
| after_large_run.py | Lists the unspent funds and matches again, straight after a large run | 1 s |
| long_lists.py | Reads all 250,000 scores, the whole ranking, or a fund's eligible students | 1 to 4 s each, but for the last list |

The last list in long_lists.py is the eligible students of a fund that has 50,000 recipients and a
limit on them. It takes about 10 s, and so it can miss the script's limit, which is also 10 s.
