# Reviews

## 2027-01-08, of 017d076

One small bug was found. Nothing was seen to give a wrong status or lookback, or to change a past answer.

### Bug: the plan's "first by name" depends on capitals

**Input.** On a fresh service, `ann`, `Bo`, `cy` and `wes` join with those spellings, and are made engineers.
The first three hold stress on wings from 2026-01-01. A is a wing report by `wes` that requires stress.
Then do either of these, and ask `GET /plan`. Dates are midnight UTC in 2026.

1. Record paper signatures on A by `ann` and `Bo`, both dated 04-01. Withdraw all authority from each of
   them, from 03-01 until 06-01.
2. Record a paper signature on A by `cy`, dated 04-01. Withdraw all of his authority from 03-01, with no end.

**Right answer.** `ann`, both times. She ties with `Bo`, on `signed_at` in the first and on steps so far in
the second. The ticket and README.md give a tie to the first by name, and NOTES.md says that a name ignores case.

**What it did.** It asked `Bo`, both times. People choose their own spelling when they join, and can't be
renamed. The harm is small, since whoever is asked is still eligible.

### For the owner to decide

Each of these was seen, and follows the rules as they're written, but could hurt a user.

1. **A second account gets round the rules about people.** `wes2` was proposed for a report by `wes`, signed
   it, and made it supported. NOTES.md has a manager vouch for one account each, but with no password reset,
   a second account is the only way back for someone who forgets theirs. A manager can also do it alone:
   `max` joined as `max2`, made that a manager, and used it to grant `max` authority.
2. **A manager can make their own report supported, with nobody else involved.** `max` recorded a paper
   signature in Ann's name on a report that he wrote. On another of his, he reversed the withdrawal of her
   authority with a backdated grant. Both got 201, though correcting his own report's title gets 403.
3. **One spell of a fast clock spoils the answers until real time catches up.** A report was registered
   while the clock was 20 days fast, and the clock was put back to 03-01. A withdrawal made that day was
   stamped 03-21, so the lookback as of 03-02 had no findings. The plan of 03-01 proposed someone whose grant
   began on 03-10. With the clock fast again, he signed, and the signature stayed valid once it was put right.
4. **Someone who has left keeps their authority.** A paper signature dated after its signer was made an
   outsider was accepted, and made its report supported. Only a withdrawal prevents that.
5. **An archive can outgrow the lookback and the plan,** as README.md says, and neither can be asked for in
   parts. With each report citing 500 unsupported ones, today's lookback got 500 `unsure` at 15,000 reports,
   and the plan got 507 `over_memory` at 25,000. Questions about an earlier time still worked.
6. **A data file that's cut short after a crash loses acknowledged records.** After `kill -9`, and with its
   last 20 bytes removed, the store opened without the last withdrawal, and the plan was empty. The only
   warning was a line in the log. After a clean stop, it refuses to open. This is the library's way.

### What else was tried

All of it was on the built server, but for the clock, which was set in a test that isn't committed.

- 4,200 random grants, withdrawals, reports, signatures, voids, corrections and changes of role. After each,
  the plan and the lookback matched a model written for this review. 1,470 past answers were the same at
  the end, with kills and restarts on the way.
- Two corrections at once that would make a cycle, four requests at once to sign, and 400 past questions
  that raced with writes. A retry with an `idempotency-key` over a restart, a second server on the same
  data, and reading as a stranger and as an outsider.
- Times with nanoseconds, offsets, a leap second and the year 0000. Odd `as_of` values, cursors and query
  strings, repeated and misspelled fields, and names with spaces, accents and percent signs.
- 300 engineers with 90,000 grants, and 100,000 unsupported reports: the lookback took 1.5 s, and the plan
  1.1 s. A past page stayed the same on a busy server, after 60,000 more reports of 500 citations each.

## 2027-01-08, a second review, of 1090b7c

The code is the same as above, and this review looked where that one didn't. One bug was found, in the plan's
speed. Nothing was seen to give a wrong status or lookback, or to change a past answer.

### Bug: with many part families and renewed grants, the plan takes a minute and then fails

**Input.** There are 2,000 part families, and four disciplines. Each of 300 engineers has one discipline, and
is granted it for a block of part families, a year at a time, back from 2027. There are only 2,000 reports,
one for each family, with no citations. Each requires all four disciplines, and has paper signatures for them
by someone with no authority. Ask `GET /plan`, with nothing else running.

**Right answer.** 8,000 steps, within a few seconds. README.md gives 1 to 3 s for 300 engineers and fifty
times as many reports, and the ticket says that the plan stays within its times. The only cause of failure
that it names is dense citation. A grant is for one discipline and one family, so a large supplier has many.

**What it did,** on four cores. The lookback took 0.01 s each time.

| Families for each engineer | Years | Grants | `GET /plan` |
|-|-|-|-|
| 100 | 1 | 30,000 | 1.5 s |
| 100 | 5 | 150,000 | 7.6 s |
| 100 | 10 | 300,000 | 20 to 26 s. Of eight at once, one got 504 |
| 300 | 1 | 90,000 | 4.4 s |
| 300 | 5 | 450,000 | 42 s |
| 300 | 7 to 8 | 653,000 | 504 `unavailable` after 60 s, both times |

With 500 families and 500 reports, 300,000 grants took 4 s. Grants are never removed, and the plan can't be
asked for in parts, so it only gets worse as they're renewed.

### For the owner to decide

Each of these was seen, and follows the rules as they're written, but could hurt a user.

1. **A report can leave the lookback while one that it cites has no approval.** B cites A, whose only approval
   was lost. A's `disciplines` were corrected from stress to fire. A was then `awaiting_signatures`, with no
   valid signature, yet B left the lookback and the plan was empty. Likewise, D cites C, which had stress lost
   and fire unsigned. Carrying out the whole plan cleared D, and left C unapproved.
2. **A stranger's account can be named as an author.** Wes's account is `Wes Smith`, and someone who was never
   admitted joined as `wsmith`. A manager registered Wes's report under `wsmith`, with no warning. The plan
   then proposed `Wes Smith` for it, and his signature got 201. Look-alike names can join too, such as `wes`
   with a Cyrillic `е`. No manager has vouched for an outsider's name.
3. **Removing a stolen account doesn't undo what the thief did, or end their session.** A signature that the
   account had made stayed valid, and voiding it got 409 `not_paper`. README.md's steps for a stolen account
   cover only roles, and not signatures, grants or corrections. When the account was admitted again, its old
   token worked again, until the password was changed.
4. **A second, shorter grant doesn't narrow the first.** Cy held stress on wings with no end, and was granted
   it again until 06-01. That got 201, and his signature of 08-01 stayed valid. Only a withdrawal narrows,
   though a manager could read "the one recorded last wins" otherwise.
5. **An engineer can stop a report from being corrected.** Wes named every manager and admin among its authors,
   and each then got 403 for a correction. It takes a new manager to put it right.
6. **Swapping the data folder under a running server loses a write.** After the folder was moved aside and a
   backup was put in its place, a withdrawal got 201. After a restart, its report was supported again. With
   the folder deleted, writes got 503, but `GET /healthz` still got 200. This is the library's way.

### What else was tried

All of it was on the built server.

- Every past page of 3,000 large reports, at three moments, through 18,000 corrections, a kill and restarts.
  Each was the same byte for byte, and no report was missed or repeated.
- 100,000 unsupported reports in 2,000 families, with four signatures and ten citations each, and 90,000 grants.
  The lookback took 1 to 2 s and the plan 6 to 8 s, and the server peaked at 560 MB, where README.md says about
  200. With 24 lookbacks or 8 plans at once, and 512 MB to 2 GB of memory, some were refused. The server stayed
  up, and writes didn't wait.
- 20,000 strangers, and then an engineer, whom the plan and `GET /people` still found. One report with 3,000
  corrections and 2,000 signatures, and a chain of 3,000 citations that was built by corrections.
- A data folder reached through a link, a flipped byte, a missing file, and a limit on the size of files. At
  that limit, past questions, a withdrawal and a removal still worked, and nothing acknowledged was lost.
- Voiding a signature by the time that its reply showed, down to microseconds. Odd report numbers, names in
  other scripts and Unicode forms, odd values of `ADMIN_NAME`, bodies of the wrong type or encoding, and a
  report at every limit at once. One `idempotency-key` sent 16 times at once, reused, and sent with a question.
