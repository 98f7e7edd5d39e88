# Notes

## Rules that must always hold
1. Asking what was believed at a past time always gives the same answer, whatever follows, whatever the
   clock does and whoever is removed. No correction erases a record.
2. A signature counts exactly if it hasn't been voided, its signer isn't one of the report's authors, and
   they had authority for its discipline and the report's part family when they signed. All of that goes
   by what has been recorded since, corrections included. A report is supported exactly if the signatures
   that count cover every required discipline.
3. The lookback misses no unsupported signature, no unsupported report, and no report that rests on one.
4. The plan has a step for every approval that was lost, and a report comes after all that it now rests on.
   A step has an engineer whenever anyone is eligible, and never one who wrote the report or has no authority
   to sign it. Who gets a step never affects which steps there are, their order or their depths.
5. Only a quality manager changes authority, and never their own.
6. Whoever signs here has authority for it at that moment, going by all that's known then. No signature, on
   paper or not, is saved while its signer or whoever records it is one of the report's authors, or is dated
   more than five minutes past the machine's time.
7. Only a quality manager makes a correction, and never to a report that they're an author or a signer of.
   Only a paper signature can be voided, and that never takes a step off the plan or makes a report supported.
8. No report ever rests on itself, however corrections are timed.
9. Any admin can be removed by another, and no requests, however they're timed, leave the service
   without an admin.
10. Once an account is set to `outsider`, no token that it had then ever works again.

## Other rules
Accounts
- The manager who admits an account vouches that it's the person it names, and their only one.
- Accounts are never renamed or removed. A name ignores case, and can't be an email address.
- A write that's under way when its caller is made an outsider gets 401, and saves nothing.

Authority
- A period includes its `from`, but not its `until`. Either may be in the past or the future.
- A grant only adds authority, and a withdrawal only takes it away, so a second, shorter grant leaves the first
  whole. Where a grant and a withdrawal cover the same moment, the one that was recorded later decides it. So a
  withdrawal cancels a grant that hasn't begun, and a backdated grant makes that period's signatures valid again.
- A withdrawal that matches no discipline and part family ever granted to that person is refused, as a
  likely misspelling.
- Asking for the authority of someone who had no decisions yet gets 404.

Reports and signatures
- Disciplines and part families are lower-case codes, and needn't be declared. Report numbers keep their case.
- An engineer can register only a report that names them as an author. A manager can register any.
- A signature is for one discipline that the report requires. One person may sign for several.
- Signing is refused while the signer's own earlier signature is valid. A paper signature is recorded
  even without authority, and then shows as unsupported.
- A manager who's an author gets `own_record` for someone else's paper signature only if nothing else is
  wrong with it.

Corrections
- A report's signers are those with a signature on it that hasn't been voided, even an invalid one, or one
  for a discipline that was dropped.
- A manager may add themselves to a report's authors. After that, only another manager can correct it.
- A correction is refused for the first of these that applies: its body, an unknown report, `own_record`,
  an unknown author, citation or signature, and then `citation_cycle` or `not_paper`. A void that names a
  signer who has no account gets `no_such_signature`.
- A null field in a correction is refused. A correction that changes nothing is accepted, and is listed. Its
  `after` has the values as they were saved: names as their accounts spell them, and no repeats.

The lookback and the plan
- An unsupported signature stays in the lookback after its report is signed again.
- Two names that are the same in lower case, as `İ` is with an `i` and a combining dot, go by their own code points.

Times and queries
- A time is refused unless it falls in the years 0000 to 9999 in UTC. For no end, leave out `until`.
- An empty `as_of` or `at` is refused, and so is an `as_of` that isn't over yet, such as today's date. Asking
  about a recent time may save a marker, so that nothing can be recorded at or before it.
- A request to sign is judged by the records' clock, so while that's ahead, a grant may be used up to five minutes
  early. A paper signature can't be dated after that clock.
- An unknown query parameter is refused before the body or any value is looked at, even if the request
  repeats an `idempotency-key`.
