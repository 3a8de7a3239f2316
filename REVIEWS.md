# Reviews

## 2027-01-06, at e28952f
I found no wrong amount, no broken rule and no leak. There are two bugs of speed, both at the
50,000 applicants that README.md speaks of.

### Bugs, worst first
The large rounds were loaded by SQL, as in slow/many_awards.py, on Postgres 15 with four cores.

**1. After a small first run and then a large one, the unspent funds and the next run time out.**
- Input: score 100 applicants with caps of $1,000, add one open fund of $100,000, and match. Then
  add 50,000 scored applicants with caps of $10,000, spread evenly over 20 majors, and 2,000 funds of
  $250,000, each for one of those majors and with a `max_award` of 2,000. Wait 65 s, and match, which
  makes 250,000 awards in 50 s. Straight afterward, send `GET /unspent-funds` and `POST /matching`.
- Right answer: `{"items":[]}` and a run with no offers, within seconds. SPEC.md says that officers
  can ask which funds have money left, and this is when they would. The same two requests took 0.2 s
  and 2.7 s once I had run `analyze award` by hand.
- What it did: the report got 504 after 30 s, and the run took 51 s. With funds of $100,000, and so
  100,000 awards, the report took 14 s, and the slowness then passed by itself.
- A worse but less likely input: the first run gives one student 60 awards of $100, and the large
  round has 400 such funds, so it makes 50,000 awards. The run straight after that has nothing to
  offer, yet **got 503 after 5 minutes**, against 1.4 s after `analyze award`. With 20,000 applicants
  and funds of $100,000 it took 82 s.
- No data was lost. With no first run, or one of 12 students and 5 funds, neither was slow at
  100,000 awards.

**2. Reading all the scores, or the whole ranking, takes minutes.**
- Input: 50,000 applicants, each scored by five members, with the tables analyzed and nothing else
  running. An officer follows `next` through `GET /scores`, and through `GET /ranking`.
- Right answer: seconds, as for other lists. All 50,000 applications take 1.8 s, and 60,000 awards
  take 1 s. Neither slow list can be narrowed, so paging is the only way to find one applicant's
  scores or place.
- What it did: the scores took 175 s, and the ranking 117 s. With 10,000 applicants they take 5.7 s
  and 2.5 s, so five times the rows take 30 to 45 times as long. In another round, one fund's 42,000
  eligible students took 27 s.

### For the owner to decide
I saw each of these. They may be what you want, but could hurt someone. The first four aren't in
NOTES.md or README.md as risks.
- **A misspelled filter gives the whole list.** `?has_awards=true` and `?has-award=true` get 200 with
  every application, so award letters could go to everyone. `/awards?student_id=` lists everyone's
  awards too. A misspelled name in a body gets 400.
- **The lists for letters don't show who's withdrawn or unscored.** `?has_award=true` has a withdrawn
  student with no mark. `false` has those who declined and those still waiting for a score, who'd
  get a letter of regret.
- **An empty fund's eligible students are `ready`,** though no run can offer them its money.
- **An invisible character makes another county.** A student from "St. Mary's", pasted with U+200B or
  U+FEFF, got nothing from that county's fund. Nor did "St Marys", as README.md says.
- **A $1 correction can cost a student a whole accepted award.** To record $1 more of other aid, I
  had to revoke an accepted $1,000. The next run gave it all to a later applicant who scored better.
- **Declining $5 closes a fund for good,** even after a gift takes it to $5,000.
- **Money can stay unspent while a student goes without.** Ann qualified for two funds of $1,000 and
  Bo for one. She got his, and he got nothing.
- **A conflict undoes no offer.** An offer that rested on one member's score alone was accepted after
  that member declared a conflict.
- **Nothing is held for the unscored.** An applicant with one score of 0 took the whole fund.
- **A withdrawn student can still accept,** and a student who accepted can't then decline.
- **Any officer can score as a member,** by issuing that member's token.
- NOTES.md's open question stands: the committee sees neither `awarded` nor `unmet_need`.

### What I tried, and found sound
- A round of 1,500 applicants and 100 funds, made through the API on two copies. Four runs at once
  handed the money out once. Then 24 callers sent 6,000 answers, revocations, corrections, conflicts,
  scores, reads and runs, with no 5xx. Balances, caps, restrictions, `max_award`, `max_recipients`,
  `awarded`, `unmet_need` and both narrowed lists agreed with my own sums of the awards.
- Killing the server while it saved 20,000 awards: none were kept, and the retry made them once.
  Withdrawing the best applicant during a run of 100,000 awards: they got none.
- Strangers, members and classmates on every list and on others' awards. Repeats with an
  `Idempotency-Key`, and that key from another caller or on another award.
- Odd amounts, nulls, duplicate and unknown fields, awkward Unicode labels, the largest fund and
  statement, bad values of `has_award`, `limit` and `after`, and pages of one item.

I didn't try an upgrade from an older release, or a run past its limit of 1 GiB.
