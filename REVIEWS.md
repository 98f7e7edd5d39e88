# Reviews

## 2027-01-08, of 017d076

One small bug was found. Nothing was seen to give a wrong status or lookback, or to change a past answer.

### Bug: the plan's "first by name" depends on capitals

**Input.** On a fresh service, `ann`, `Bo`, `cy` and `wes` join with those spellings, and are made engineers.
The first three hold stress on wings from 2026-01-01. A is a wing report by `wes` that requires stress.
Then do either of these, and ask `GET /plan`. Dates are midnight UTC in 2026.

1. Record paper signatures on A by `ann` and `Bo`, both dated 04-01. Withdraw all authority from each of
   them, from 03-01 until 06-01.
2. Record a paper signature on A by `cy`, dated 04-01. Withdraw all of his authority from 03-01, with no end.

**Right answer.** `ann`, both times. She ties with `Bo`, on `signed_at` in the first and on steps so far in
the second. The ticket and README.md give a tie to the first by name, and NOTES.md says that a name ignores case.

**What it did.** It asked `Bo`, both times. People choose their own spelling when they join, and can't be
renamed. The harm is small, since whoever is asked is still eligible.

### For the owner to decide

Each of these was seen, and follows the rules as they're written, but could hurt a user.

1. **A second account gets round the rules about people.** `wes2` was proposed for a report by `wes`, signed
   it, and made it supported. NOTES.md has a manager vouch for one account each, but with no password reset,
   a second account is the only way back for someone who forgets theirs. A manager can also do it alone:
   `max` joined as `max2`, made that a manager, and used it to grant `max` authority.
2. **A manager can make their own report supported, with nobody else involved.** `max` recorded a paper
   signature in Ann's name on a report that he wrote. On another of his, he reversed the withdrawal of her
   authority with a backdated grant. Both got 201, though correcting his own report's title gets 403.
3. **One spell of a fast clock spoils the answers until real time catches up.** A report was registered
   while the clock was 20 days fast, and the clock was put back to 03-01. A withdrawal made that day was
   stamped 03-21, so the lookback as of 03-02 had no findings. The plan of 03-01 proposed someone whose grant
   began on 03-10. With the clock fast again, he signed, and the signature stayed valid once it was put right.
4. **Someone who has left keeps their authority.** A paper signature dated after its signer was made an
   outsider was accepted, and made its report supported. Only a withdrawal prevents that.
5. **An archive can outgrow the lookback and the plan,** as README.md says, and neither can be asked for in
   parts. With each report citing 500 unsupported ones, today's lookback got 500 `unsure` at 15,000 reports,
   and the plan got 507 `over_memory` at 25,000. Questions about an earlier time still worked.
6. **A data file that's cut short after a crash loses acknowledged records.** After `kill -9`, and with its
   last 20 bytes removed, the store opened without the last withdrawal, and the plan was empty. The only
   warning was a line in the log. After a clean stop, it refuses to open. This is the library's way.

### What else was tried

All of it was on the built server, but for the clock, which was set in a test that isn't committed.

- 4,200 random grants, withdrawals, reports, signatures, voids, corrections and changes of role. After each,
  the plan and the lookback matched a model written for this review. 1,470 past answers were the same at
  the end, with kills and restarts on the way.
- Two corrections at once that would make a cycle, four requests at once to sign, and 400 past questions
  that raced with writes. A retry with an `idempotency-key` over a restart, a second server on the same
  data, and reading as a stranger and as an outsider.
- Times with nanoseconds, offsets, a leap second and the year 0000. Odd `as_of` values, cursors and query
  strings, repeated and misspelled fields, and names with spaces, accents and percent signs.
- 300 engineers with 90,000 grants, and 100,000 unsupported reports: the lookback took 1.5 s, and the plan
  1.1 s. A past page stayed the same on a busy server, after 60,000 more reports of 500 citations each.
