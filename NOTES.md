# Notes

## Open questions for the owner
- **Must a report be signed again only because it cites an unsupported one?** We assume not, since
  the spec says that a report stays supported while its own valid signatures cover it. The lookback
  lists it, however long the chain of citations, but the plan has no step for it.
- **May an author sign their own report?** The spec only says that they aren't proposed. We refuse
  the signature too.

## Rules that must always hold
1. Asking what was believed at a past time always gives the same answer, whatever follows.
2. A signature counts exactly if its signer had authority for that discipline and part family when
   they signed, going by all that has been recorded since.
3. A report is supported exactly if its valid signatures cover every required discipline.
4. The lookback misses no unsupported signature, and no report that rests on an unsupported report.
5. Nobody is proposed to approve a report they wrote, or one that they have no authority to sign.
6. The plan has a step for every approval that was lost, and a report comes after those it cites.
7. Only a quality manager changes authority, and nobody grants it to themselves.
