# Notes

## Open questions
None.

## Rules that must always hold
1. A donor's money only goes to students who meet the donor's restrictions.
2. No fund gives out more than it was given, even when two officers act at once.
3. No student holds more than their cost of attendance minus their other aid, even when two
   officers act at once.
4. Declining returns the exact amount to the fund that it came from, once.
5. A member can't score an applicant they've declared a conflict with, and their earlier score
   stops counting.
6. No applicant is left short while a fund that could still have made them an offer, within its
   limits, goes to someone ranked lower in the same run, or stays unspent.
7. Only a student answers their own awards, and only they and the officers see their finances.
8. Members learn nothing of each other's scores or conflicts. Students learn nothing of any, beyond
   what they can guess from which funds they're offered, and how much.
9. Matching, the list of eligible students and the check on corrections agree on who meets a
   restriction, however its apostrophes and spaces were typed, and whenever it was saved.
10. Once an officer has been told that a student is withdrawn, no new offer is made to them while
    they stay so, even by a run that was already under way.
11. No share is ever above its fund's `max_award`, and no fund ever has more recipients than its
    `max_recipients`, over any number of runs, even when two officers act at once.
12. An application's `awarded` and `unmet_need` agree with the student's awards and cap as they stand
    at that moment, after any run, answer, revocation or correction.
13. While nothing changes, each application is in exactly one of an officer's two lists by
    `has_award`, once.
14. No write is carried out with part of its body or its query ignored, and no list is returned with
    a filter ignored. A refused request changes nothing.
15. An eligible student is `ready` only if that fund could make them an offer now.
16. Students' answers can't keep a run from finishing, and a run loses none of them. Every rule on
    balances, caps, limits, conflicts and withdrawals still holds while they overlap.

## Other rules
- A database holds one round, with one application for each student.
- An account has one role for good. Officers don't score or answer awards.
- Officers are trusted with everyone's tokens: any officer can issue a member's token and score with
  it, or add another officer. An account can't be closed, so replacing its token is how to shut
  someone out.
- Once a token is replaced, a write that came with it gets 401. One that the database had already
  begun may still finish, as if it had come just before.
- A request with a body or a query name that its route doesn't take gets 400 whatever the caller's
  role, and whether or not its row exists. That includes a GET with a body, which could be meant as a
  filter. Someone who isn't signed in gets 401.
- The admin's token is only ever the `ADMIN_TOKEN` setting.
- There's no rate limit. Each write with a new `Idempotency-Key` keeps about 500 bytes for a day.
- A correction that would put an award outside the rules is refused. An officer revokes the award
  first, which returns its money, and then corrects the record.
- A student's share of a fund is the sum of their offered and accepted awards from it, over all runs.
  A recipient is a student with a share, even a withdrawn one. Declining or revoking frees that much
  of the share, and frees the place once nothing of it is left.
- A correction that would put `max_award` below a share, or `max_recipients` below the number of
  recipients, gets 409 and names that limit. `min_award` only governs new offers, so it can be raised
  above awards that stand. No correction changes an award.
- Only officers see a fund's limits and its number of recipients.
- Matching offers a withdrawn student nothing, and doesn't count them in `unscored`. They aren't
  among any fund's eligible students, and money that they could have had goes to the next applicant.
- A withdrawn student keeps their cap, application, scores, place in the ranking and awards, which
  can still be accepted, declined and revoked. Once they're no longer withdrawn they're in the next
  run as usual, and nothing is taken back from anyone.
- An application's `awarded` is the sum of the student's offered and accepted awards, from all funds
  and runs, and its `unmet_need` is their cap less that. A withdrawn student's has both too.
- The committee sees neither amount, since they add up to a student's cap.
- `?has_award=true` lists the applications whose `awarded` is above zero, and `false` the others. Any
  other value gets 400, even an empty one.
- A student whose other aid is above their cost has a cap of zero.
- A student has to meet every restriction that a fund has. An empty list restricts nothing, and a
  student with no GPA doesn't meet a minimum.
- Applicants rank by the mean of their counted scores. A tie goes to whoever applied first.
- An applicant with no counted score waits for one, and matching holds no money back for them. One
  counted score is enough, and a score of 0 is a score.
- A member's new score replaces their last.
- A conflict can be declared before the student applies, and can't be taken back. It undoes no
  award, and an offer that was made before it can still be accepted.
- Accepting, declining and revoking wait for any run that's under way or was sent before them, for up
  to 30 minutes in all. So money that's declined during a run is left for the next one. A run waits
  for earlier runs and answers, and that counts toward its 5 minutes.
- A run goes by the scores and applications as they were when it began, but starts again if a
  conflict stops a score from counting before the awards are saved, or if someone that it would make
  an offer to is withdrawn. If corrections or conflicts keep making it start again, they wait while
  it runs alone, for up to about 15 s each.
- Matching spends the funds with the most kinds of restriction first, and then the oldest. Limits
  don't count as kinds of restriction.
- A fund offers the least of an applicant's unmet need, its balance, and `max_award` less their share,
  so an award may be partial. It offers nothing if that's below `min_award`, even as a top-up, or if
  they aren't a recipient and it has `max_recipients`, counting those from this run. Money that nobody
  can be offered stays in the fund, which is listed as unspent.
- Matching never shrinks one offer to make room for another fund's minimum.
- An eligible student who would be `ready` has the first of these stages that applies: `at_max_award`
  if their share has reached it, `fund_full` if they aren't a recipient and the fund has
  `max_recipients`, `below_min_award` if the least of those three amounts is now below it, and
  `fund_empty` if the balance is zero.
- Matching doesn't rearrange awards to place more money. If Ann qualifies for two funds and Bo for
  one, she may get his, leaving him with nothing while her other fund is unspent.
- An offer holds its money, and counts toward the cap, until it's declined or revoked. It never
  expires, and a later run doesn't take it back for a better-scored applicant.
- Money that comes back is only offered again when an officer next runs matching. A revoked award's
  student is considered again, for the same fund too, unless they're withdrawn.
- A student who declined is offered other funds' money, but never that fund's again, even after a
  new gift to it.
- Each student's awards are numbered apart from everyone else's, so student 7's are 7000001, 7000002
  and so on, and a list of awards goes by student. Awards from before this rule keep their ids.
- A student's answer is final. Sending the same one again succeeds and changes nothing, and the
  other one gets 409.
- An amount is at most $10 billion, and a GPA at most 5. A name has up to 200 characters, and a
  statement 10,000. A fund lists up to 200 majors and 200 counties. Text with a NUL character is
  refused.
- A run may use 1 GiB of memory, which holds about 2,000 funds whose lists are as long as they can
  be. Past that it fails with 500, and saves nothing.
- A run may take 5 minutes, and one that makes 250,000 awards takes a minute or two. Past that limit it
  gets 503, and has saved all of its awards or none, so run it again.
