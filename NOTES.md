# Notes

## Open questions for the owner
None.

## Rules that must always hold
1. Asking what was believed at a past time always gives the same answer, whatever follows, whatever the
   clock does and whoever is removed.
2. A signature counts exactly if it hasn't been voided, its signer isn't one of the report's authors, and
   they had authority for its discipline and the report's part family when they signed. All of that goes
   by what has been recorded since, corrections included.
3. A report is supported exactly if its valid signatures cover every required discipline.
4. The lookback misses no unsupported signature, no unsupported report, and no report that rests on one.
5. Nobody is proposed to approve a report they wrote, or one that they have no authority to sign.
6. The plan has a step for every approval that was lost, and a report comes after all that it now rests on.
7. Only a quality manager changes authority, and nobody grants it to themselves.
8. Whoever signs here has authority for it at that moment, going by all that's known then.
9. Any admin can be removed by another, and no requests, however they're timed, leave the service
   without an admin.
10. No new signature is dated more than five minutes past the machine's time.
11. No report ever rests on itself, however corrections are timed.
12. Voiding a signature never takes a step off the plan, or makes a report supported.
13. No correction erases a record.
14. Only a quality manager makes a correction, and never to a report that they're an author or a signer of.
    Only a paper signature can be voided.
15. A step of the plan has an engineer whenever anyone is eligible. Who gets a step never affects which
    steps there are, their order or their depths.
16. Nobody records a signature, of any kind, on a report that they're an author of at the time.
17. Once an account is set to `outsider`, no token that it had then ever works again.

## Other rules
- The service is for one supplier, and everyone who's admitted sees every record.
- There's no quota on storage.
- The manager who admits an account vouches that it's the person it names, and their only one. The rules
  about authors and one's own authority go by account. There's no password reset.
- Accounts are never renamed or removed. A name ignores case, and can't be an email address.
- Someone who leaves is made an outsider. An outsider can't sign and isn't proposed, but what they
  signed or recorded stands, and so does their authority until it's withdrawn.
- A write that's under way when its caller is made an outsider gets 401, and saves nothing.
- A period includes its `from`, but not its `until`. Either may be in the past or the future.
- A time is refused unless it falls in the years 0000 to 9999 in UTC. For no end, leave out `until`.
- Where decisions overlap, the one recorded last wins. So a withdrawal cancels a grant that hasn't
  begun, and a backdated grant reverses a withdrawal and makes that period's signatures valid again.
- A withdrawal that matches no discipline and part family ever granted to that person is refused, as a
  likely misspelling.
- A manager can't record a grant, a withdrawal or a paper signature of their own.
- Disciplines and part families are lower-case codes, and needn't be declared. Report numbers keep their case.
- An engineer can register only a report that names them as an author. A manager can register any.
- A signature is for one discipline that the report requires. One person may sign for several.
- An author's own signature is refused, on paper too.
- A manager who's an author gets `own_record` for someone else's paper signature only if nothing else is
  wrong with it. One that's already recorded counts, even if whoever recorded it is an author.
- A report's signers are those with a signature on it that hasn't been voided, even an invalid one, or one
  for a discipline that was dropped.
- A correction is refused for the first of these that applies: its body, an unknown report, `own_record`,
  an unknown author, citation or signature, and then `citation_cycle` or `not_paper`.
- A void that names a signer who has no account gets `no_such_signature`.
- A null field in a correction is refused. One that changes nothing is accepted, and is listed.
- A correction's `after` has the values as they were saved: names as their accounts spell them,
  and no repeats.
- A manager may add themselves to a report's authors. After that, only another manager can correct it.
- Signing is refused while the signer's own earlier signature is valid. A paper signature is recorded
  even without authority, and then shows as unsupported.
- An unsupported signature stays in the lookback after its report is signed again.
- A report that only cites an unsupported one is listed in the lookback, however long the chain of
  citations. It stays supported, and has no step in the plan.
- A report that's only awaiting signatures doesn't affect those that cite it, and the plan leaves out
  disciplines that were never signed.
- The plan sends a step back to an eligible person with a signature on its report, for its discipline, that
  hasn't been voided, however many steps they have. Of several, it picks the latest `signed_at`, and then
  goes by name. It never goes back to a signer who is now one of the report's authors.
- Any other step goes to the eligible person with the fewest steps so far, and then by name. Steps that went
  back count, from their place in the plan on. Someone whose signature was voided may still be picked this way.
- Two names that are the same in lower case, as `İ` is with an `i` and a combining dot, go by their own code points.
- The plan is only a proposal, so it isn't stored, has no `as_of`, and doesn't limit who signs or in what order.
- An `as_of` that isn't over yet, such as today's date, is refused. Asking about a recent time may save
  a marker, so that nothing can be recorded at or before it.
- An empty `as_of` or `at` is refused.
- An unknown query parameter is refused before the body or any value is looked at, even if the request
  repeats an `idempotency-key`.
- Asking for the authority of someone who had no decisions yet gets 404.
- The records' clock never goes back. If the machine's does, new records keep the latest time so far
  until it catches up.
- A request to sign is judged by the records' clock, so within the five minutes allowed, a grant may be
  used that much early. One that would be refused anyway gets its usual refusal, and not `clock_ahead`.
- A paper signature can't be dated after the records' clock, even by less than five minutes.
