# Notes

## Open questions
The spec is silent on these. Each has the answer that the program gives today.

- **What if a correction would put an award outside the rules,** as when a student wins outside aid
  or changes major? The correction is refused. An officer revokes the award first, which returns
  its money, and then corrects the record and runs matching again. The spec has no revoking, but
  without it the record could never be corrected.
- **Is an applicant with no counted score served?** No. They wait for a score, and matching doesn't
  hold money back for them. One counted score is enough.
- **Does a conflict undo awards that were already made?** No. It changes the ranking for later
  matching, and an officer can revoke an award if it should go.
- **Is a student who declined offered other money?** Yes, from other funds, but never again from
  the fund that they declined.
- **Are there award years?** No. A database holds one round, with one application for each student.

## Rules that must always hold
1. A donor's money only goes to students who meet the donor's restrictions.
2. No fund gives out more than it was given, even when two officers act at once.
3. No student holds more than their cost of attendance minus their other aid, even when two
   officers act at once.
4. Declining returns the exact amount to the fund that it came from, once.
5. A member can't score an applicant they've declared a conflict with, and their earlier score
   stops counting.
6. No applicant is left short while a fund that they could have had goes to someone with a lower
   score in the same run, or stays unspent.
7. Only a student answers their own awards, and only they and the officers see their finances.
