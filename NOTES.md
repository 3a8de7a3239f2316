# Notes

## Rules that must always hold
1. A donor's money only goes to students who meet the donor's restrictions.
2. No fund gives out more than it was given, even when two officers act at once.
3. No student holds more than their cost of attendance minus their other aid, even when two
   officers act at once.
4. Declining returns the exact amount to the fund that it came from, once.
5. A member can't score an applicant they've declared a conflict with, and their earlier score
   stops counting.
6. No applicant is left short while a fund that could still have made them an offer, within its
   limits, goes to someone ranked lower in the same run, or stays unspent.
7. Only a student answers their own awards, and only they and the officers see their finances.
8. Members learn nothing of each other's scores or conflicts. Students learn nothing of any, beyond
   what they can guess from which funds they're offered, and how much.
9. Matching, the list of eligible students and the check on corrections agree on who meets a
   restriction, however its apostrophes and spaces were typed, and whenever it was saved.
10. Once an officer has been told that a student is withdrawn, no new offer is made to them while
    they stay so, even by a run that was already under way. They aren't counted in `unscored`, and
    money that they could have had goes to the next applicant. Withdrawing ends none of their awards,
    which can still be answered or revoked, and they stay in the ranking.
11. No share is ever above its fund's `max_award`, and no fund ever has more recipients than its
    `max_recipients`, over any number of runs, even when two officers act at once. A share is the sum
    of one student's offered and accepted awards from the fund, and a recipient is a student with a
    share, even a withdrawn one. A correction that would break either limit gets 409 and names it.
    `min_award` only governs new offers, so it can be raised above awards that stand.
12. An application's `awarded` is the sum of the student's offered and accepted awards as they stand
    at that moment, and its `unmet_need` is their cap less that, even if they're withdrawn.
    `?has_award=true` lists those whose `awarded` is above zero, and `false` the others, so while
    nothing changes each application is in exactly one of an officer's two lists, once.
13. No write is carried out with part of its body or its query ignored, and no list is returned with
    a filter ignored. A body or a query name that the route doesn't take gets 400, even on a GET, and
    whether or not its row exists. Two refusals come before that: someone who isn't signed in gets
    401, and on a route that's only for officers, any other role gets 403. A refused request changes
    nothing.
14. An eligible student is `ready` only if that fund could make them an offer now.
15. Students' answers can't keep a run from finishing, and a run loses none of them.

## Other rules

### Accounts and requests
- A database holds one round, with one application for each student.
- An account has one role for good.
- Officers are trusted with everyone's tokens: any officer can issue a member's token and score with
  it, or add another officer. An account can't be closed, so replacing its token is how to shut
  someone out.
- Once a token is replaced, a write that came with it gets 401. One that the database had already
  begun may still finish, as if it had come just before.
- The admin's token is only ever the `ADMIN_TOKEN` setting.
- There's no rate limit. Each write with a new `Idempotency-Key` keeps about 500 bytes for a day.
- An amount is at most $10 billion, and a GPA at most 5. A name has up to 200 characters, and a
  statement 10,000. A fund lists up to 200 majors and 200 counties. Text with a NUL character is
  refused.

### Students and funds
- A student whose other aid is above their cost has a cap of zero.
- A student has to meet every restriction that a fund has. An empty list restricts nothing, and a
  student with no GPA doesn't meet a minimum.
- A correction that would put an award outside the rules is refused. An officer revokes the award
  first, which returns its money, and then corrects the record.

### Scores and conflicts
- Applicants rank by the mean of their counted scores. A tie goes to whoever applied first.
- An applicant with no counted score waits for one, and matching holds no money back for them. One
  counted score is enough, and a score of 0 is a score.
- A member's new score replaces their last.
- A conflict can be declared before the student applies. It undoes no award, and an offer that was
  made before it can still be accepted.

### Matching
- A fund offers the least of an applicant's unmet need, its balance, and `max_award` less their share,
  so an award may be partial. It offers nothing if that's below `min_award`, even as a top-up, or if
  they aren't a recipient and it has `max_recipients`, counting those from this run. Money that nobody
  can be offered stays in the fund, which is listed as unspent.
- An eligible student who would be `ready` has the first of these stages that applies: `at_max_award`
  if their share has reached it, `fund_full` if they aren't a recipient and the fund has
  `max_recipients`, `below_min_award` if the least of those three amounts is now below it, and
  `fund_empty` if the balance is zero.
- Matching doesn't rearrange awards to place more money. If Ann qualifies for two funds and Bo for
  one, she may get his, leaving him with nothing while her other fund is unspent.
- A run goes by the scores and applications as they were when it began, but starts again if a
  conflict stops a score from counting before the awards are saved, or if someone that it would make
  an offer to is withdrawn. If corrections or conflicts keep making it start again, they wait while
  it runs alone, for up to about 15 s each.
- A run may take 5 minutes, which includes its wait for earlier runs and answers. Past that it gets
  503, and has saved all of its awards or none, so run it again.
- A run may use 1 GiB of memory, which holds about 2,000 funds whose lists are as long as they can
  be. Past that it fails with 500, and saves nothing.

### Awards
- An offer holds its money, and counts toward the cap, until it's declined or revoked. It never
  expires, and a later run doesn't take it back for a better-scored applicant.
- A student's answer is final. Sending the same one again succeeds and changes nothing, and the
  other one gets 409.
- Accepting, declining and revoking wait for any run that's under way or was sent before them, for up
  to 30 minutes in all. So money that's declined during a run is left for the next one.
- Money that comes back is only offered again when an officer next runs matching. A revoked award's
  student is considered again, for the same fund too.
- A student who declined is offered other funds' money, but never that fund's again, even after a
  new gift to it.
- Each student's awards are numbered apart from everyone else's, so student 7's are 7000001, 7000002
  and so on, and a list of awards goes by student.
