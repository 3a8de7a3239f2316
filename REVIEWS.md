# Reviews

## 2027-01-06, at e28952f
I found no wrong amount, no broken rule and no leak. There are two bugs of speed, both at the
50,000 applicants that README.md speaks of.

### Bugs, worst first
The large rounds were loaded by SQL, as in slow/many_awards.py, on Postgres 15 with four cores.

**1. After a small first run and then a large one, the unspent funds and the next run time out.**
- Input: score 100 applicants with caps of $1,000, add one open fund of $100,000, and match. Then
  add 50,000 scored applicants with caps of $10,000, spread evenly over 20 majors, and 2,000 funds of
  $250,000, each for one of those majors and with a `max_award` of 2,000. Wait 65 s, and match, which
  makes 250,000 awards in 50 s. Straight afterward, send `GET /unspent-funds` and `POST /matching`.
- Right answer: `{"items":[]}` and a run with no offers, within seconds. SPEC.md says that officers
  can ask which funds have money left, and this is when they would. The same two requests took 0.2 s
  and 2.7 s once I had run `analyze award` by hand.
- What it did: the report got 504 after 30 s, and the run took 51 s. With funds of $100,000, and so
  100,000 awards, the report took 14 s, and the slowness then passed by itself.
- A worse but less likely input: the first run gives one student 60 awards of $100, and the large
  round has 400 such funds, so it makes 50,000 awards. The run straight after that has nothing to
  offer, yet **got 503 after 5 minutes**, against 1.4 s after `analyze award`. With 20,000 applicants
  and funds of $100,000 it took 82 s.
- No data was lost. With no first run, or one of 12 students and 5 funds, neither was slow at
  100,000 awards.

**2. Reading all the scores, or the whole ranking, takes minutes.**
- Input: 50,000 applicants, each scored by five members, with the tables analyzed and nothing else
  running. An officer follows `next` through `GET /scores`, and through `GET /ranking`.
- Right answer: seconds, as for other lists. All 50,000 applications take 1.8 s, and 60,000 awards
  take 1 s. Neither slow list can be narrowed, so paging is the only way to find one applicant's
  scores or place.
- What it did: the scores took 175 s, and the ranking 117 s. With 10,000 applicants they take 5.7 s
  and 2.5 s, so five times the rows take 30 to 45 times as long. In another round, one fund's 42,000
  eligible students took 27 s.

### For the owner to decide
I saw each of these. They may be what you want, but could hurt someone. The first four aren't in
NOTES.md or README.md as risks.
- **A misspelled filter gives the whole list.** `?has_awards=true` and `?has-award=true` get 200 with
  every application, so award letters could go to everyone. `/awards?student_id=` lists everyone's
  awards too. A misspelled name in a body gets 400.
- **The lists for letters don't show who's withdrawn or unscored.** `?has_award=true` has a withdrawn
  student with no mark. `false` has those who declined and those still waiting for a score, who'd
  get a letter of regret.
- **An empty fund's eligible students are `ready`,** though no run can offer them its money.
- **An invisible character makes another county.** A student from "St. Mary's", pasted with U+200B or
  U+FEFF, got nothing from that county's fund. Nor did "St Marys", as README.md says.
- **A $1 correction can cost a student a whole accepted award.** To record $1 more of other aid, I
  had to revoke an accepted $1,000. The next run gave it all to a later applicant who scored better.
- **Declining $5 closes a fund for good,** even after a gift takes it to $5,000.
- **Money can stay unspent while a student goes without.** Ann qualified for two funds of $1,000 and
  Bo for one. She got his, and he got nothing.
- **A conflict undoes no offer.** An offer that rested on one member's score alone was accepted after
  that member declared a conflict.
- **Nothing is held for the unscored.** An applicant with one score of 0 took the whole fund.
- **A withdrawn student can still accept,** and a student who accepted can't then decline.
- **Any officer can score as a member,** by issuing that member's token.
- NOTES.md's open question stands: the committee sees neither `awarded` nor `unmet_need`.

### What I tried, and found sound
- A round of 1,500 applicants and 100 funds, made through the API on two copies. Four runs at once
  handed the money out once. Then 24 callers sent 6,000 answers, revocations, corrections, conflicts,
  scores, reads and runs, with no 5xx. Balances, caps, restrictions, `max_award`, `max_recipients`,
  `awarded`, `unmet_need` and both narrowed lists agreed with my own sums of the awards.
- Killing the server while it saved 20,000 awards: none were kept, and the retry made them once.
  Withdrawing the best applicant during a run of 100,000 awards: they got none.
- Strangers, members and classmates on every list and on others' awards. Repeats with an
  `Idempotency-Key`, and that key from another caller or on another award.
- Odd amounts, nulls, duplicate and unknown fields, awkward Unicode labels, the largest fund and
  statement, bad values of `has_award`, `limit` and `after`, and pages of one item.

I didn't try an upgrade from an older release, or a run past its limit of 1 GiB.

## 2027-01-07, at 7e9bf07
This looked where the review above didn't. The code hasn't changed since, so its two bugs stand. I
found one more, also at 50,000 applicants, and no wrong amount, broken rule, leak or lost data.

### The bug
The applicants and most funds were loaded by SQL, on Postgres 15 with four cores. The tables were
analyzed before each run, so the first bug above plays no part.

**A large second run fails after four minutes, if students are answering their offers meanwhile.**
- Input: 50,000 scored applicants with caps of $3,000, and one open fund of $50,000,000 with a
  `max_award` of 1,000. Match, which offers each of them $1,000. Add 1,000 open funds of $50,000.
  Send `POST /matching` again, while one student, picked at random, accepts their offer every 5 s.
- Right answer: 25,000 offers that total $50,000,000, in about a minute. The run takes 21 to 24 s
  with nobody answering. NOTES.md says that if other writes keep making a run start again, they wait
  while it runs alone, and it gives a 503 only for a run that's past 5 minutes. Students answer for
  days after the letters go out, and that's when an officer offers the money that has come back.
- What it did: **503 "it can't be done now" after 256 s, with no offers made.** All 51 accepts got
  200, after waiting up to 15 s. Once they stopped, the same run succeeded in 21 s. With an answer
  every 2 s, a fifth of them declines, it got 503 after 260 s.
- It doesn't need one huge fund. Spread the applicants over 254 counties, with caps of $10,000. Add
  2,000 funds of $20,000, each for 100 counties and for three awards of exactly $2,500, and match.
  Raise each `max_recipients` to 4, and match while one student declines every 5 s. That got 503
  after 272 s, and took 24 s once they stopped.
- With a decline only every 10 s, the first input succeeded in 72 s. With 20,000 applicants or fewer
  it succeeded in 11 s at most, even at two answers a second. So did some rounds of 50,000, in up to
  44 s, such as one whose first awards came from 1,000 open funds.

### For the owner to decide
I saw each of these, and none is in the list above.
- **A conflict can land on the wrong student, for good.** Scoring takes an application's id, and a
  conflict takes a student's. A member who had scored application 4 sent `PUT /students/4/conflict`,
  and got 200 with no name. Their score for application 2 stopped counting, and the one that they
  meant still counted. Nobody can take it back.
- **Accepting, declining, matching and declaring a conflict ignore a body,** where other writes
  refuse an unknown field. Declining with `{"amount": 500}` gave up the whole $3,000.
  `{"dry_run": true}` made real offers, and `{"conflict": false}` declared a conflict.
- **A student who's entered twice has two caps.** I added Ann twice with the same details, and she
  was offered $6,000 against a need of $3,000, while Bo got nothing. A record has no student number.
- **One officer's gift can overwrite another's.** A gift is recorded as a new total. On a fund of
  $3,000, gifts of $1,000 and $500 were sent as 4,000 and then 3,500, which left $3,500 with no
  warning. A PATCH with a wrong `If-Match` succeeds too.
- **A revoked award comes back at the next run.** Ann's accepted $3,000 was revoked, and then offered
  to her again from the same fund. An officer has no way to bar one student from one fund.
- **An application can't be mended.** One sent as `{}` has an empty statement for good, and sending
  it again with the statement gets 409.
- **Nothing records who revoked an award or changed a fund.** The log has the caller and the time,
  but not which award or fund, as in `POST /awards/:id/revoke caller ADMIN_TOKEN on -`.
- **Paging the ranking during scoring can miss someone.** A new score between two pages of two gave
  applications 1, 2, 2 and 3, and left out 4, which had become the best.
- **A dash makes another county.** "Miami-Dade" is stored differently with an en dash or a
  no-break hyphen, and so is "O'Brien" with ´ or `. "Kern, Inyo" is accepted as a single county.

### What I tried, and found sound
- Upgrades from ce38778, b27b29f and d8c1995, each with a round made through that release's API.
  Awards, balances, scores, conflicts, tokens, cursors and `Idempotency-Key` replies all carried over.
  Old labels took today's form, corrections and another run worked, and the old build wouldn't start.
- A run past 1 GiB, with 4,000 of the largest funds: it got 500, saved nothing, and the server stayed
  healthy. With 2,000 it succeeded.
- SIGTERM during a run of 250,000 awards, and then cutting its database connection: neither saved
  any. Another officer's run made them once, and a retry of the first made none.
- Up to 250 callers at once answering offers from one fund, and 100 on a fund with 50,000 recipients.
  Also 8 to 64 at once adding, correcting, applying and scoring. There was no 5xx.
- Students' reads during a run of 35 s, which took 0.2 s at most. Paging through 250,000 awards, and
  through the students, accounts, funds and applications beside them, took under 6 s for each list.
- About 26,000 Unicode labels: each stored form stays the same when it's sent again, and doesn't
  depend on how accents were typed. Nulls, wrong shapes and partial `restrictions` in a PATCH never
  lifted a restriction by accident.

I didn't try a connection pooler, a failover, a restored backup, or any other version of Postgres.
