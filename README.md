# Signature Authority Lookback

An HTTP service that records engineers' authority to sign test reports, and traces which approvals
need redoing when that authority is withdrawn retroactively.

Records are only ever added. Each grant or withdrawal says when it applies (`from` and `until`), and
the service stamps it with when it became known (`recorded_at`).

## Run it

    stet build
    ADMIN_NAME=quinn ADMIN_PASSWORD='a long password' tmp/main

It listens on `HOST` (127.0.0.1) and `PORT` (8080), and keeps its data in the folder `DATA` (data).
Back that up before you upgrade from a build that has no corrections, which can't open it afterward.

In another shell, with curl and jq, admit two engineers and let them sign for stress on wings:

```sh
api() { curl -s -X "$2" "127.0.0.1:8080$3" -H "Authorization: Bearer $1" ${4:+--json} ${4:+"$4"}; echo; }
token() { curl -s "127.0.0.1:8080$1" -d "name=$2&password=a+long+password" | jq -r .token; }

quinn=$(token /login quinn) ann=$(token /join ann) bo=$(token /join bo)
for name in ann bo; do
  api $quinn PUT /people/$name/role '{"role":"engineer"}'
  api $quinn POST /people/$name/grants \
    '{"discipline":"stress","part_family":"wing","from":"2026-01-01T00:00:00Z","reason":"Trained"}'
done

# Ann signs TR-1, and Bo signs TR-2, which cites it.
details='"title":"Load test","part_family":"wing","disciplines":["stress"],"authors":["quinn"]'
api $quinn POST /reports '{"number":"TR-1",'"$details"'}'
api $quinn POST /reports '{"number":"TR-2","cites":["TR-1"],'"$details"'}'
api $ann POST /reports/TR-1/signatures '{"discipline":"stress"}'
before=$(api $bo POST /reports/TR-2/signatures '{"discipline":"stress"}' | jq -r .recorded_at)

# An audit finds that Ann's authority should have ended months ago.
api $quinn POST /people/ann/withdrawals '{"from":"2026-06-01T00:00:00Z","reason":"Training lapsed"}'
api $quinn GET /lookback                  # TR-1 is unsupported, and TR-2 cites it.
api $quinn GET "/lookback?as_of=$before"  # Nothing was known to be wrong then.
api $quinn GET /plan                      # Bo should sign TR-1.
api $bo POST /reports/TR-1/signatures '{"discipline":"stress"}'
```

### If an account is stolen

Whatever its role, all that it signed or recorded still stands after it's removed. So:

1. Make it an outsider, even if it's one already, by `PUT /people/:name/role`. That ends all of its sessions,
   and their tokens never work again. It takes an admin to remove a manager or another admin.
2. Withdraw any authority that it has for the time of the theft, in every discipline and family. The lookback then
   shows what the thief signed. A signature that was made in the service can't be voided.
3. Check what it recorded in that time, by `recorded_by` and `recorded_at`, and put that right. An engineer
   can have registered reports. A manager or an admin can also have recorded grants, withdrawals, paper
   signatures, voids and corrections, and changed roles, so compare `GET /people` with who should be there.
4. Have its owner log in and change its password, by `PUT /me/password`, before it's admitted again. Until
   then, a thief who knows the password can log in too. If the thief has changed it, leave the account an
   outsider, since there's no password reset.

If it's an admin's and there's no other admin, first restart with a new `ADMIN_NAME`, which no account has, and
an `ADMIN_PASSWORD`. A name that's already in use is left as it is, so this never gives a removed admin their
role back. The thief could remove the new admin first, so do this on a `HOST` or `PORT` that they can't reach.

Earlier builds didn't end an outsider's sessions. So if one of them removed an account, set it to `outsider`
again before you admit it.

### If someone leaves

Make them an outsider, and withdraw their authority from when they left. Until it's withdrawn, a paper signature
in their name still counts, even one that's dated after they left.

## API

The roles are `outsider`, `engineer`, `manager` (a quality manager) and `admin`, and each includes
those before it. Anyone can join, but is an outsider, who sees no records, until they're admitted.
Times are RFC 3339, `?` marks an optional field, and a refusal is `{"error": code, "message": text}`.
To retry a write safely, send an `idempotency-key` header. An account may have 32 requests under way,
counting those whose replies it hasn't read, and gets 429 for any more.

| Route | Who | Input | What it does |
|-|-|-|-|
| `POST /join`, `POST /login` | anyone | `name`, `password` | Returns a bearer `token` |
| `POST /logout` | outsider | | Ends the session |
| `PUT /me/password` | outsider | `old_password`, `new_password` | Returns a new `token` |
| `GET /people` | engineer | `cursor?` | Lists names and roles |
| `PUT /people/:name/role` | manager | `role` | Sets someone else's role, from their next request. An admin may give anyone any role. A manager may change only outsiders and engineers, and can't make an admin. Setting `outsider` ends all of their sessions, but they can still log in |
| `POST /people/:name/grants` | manager | `discipline`, `part_family`, `from`, `until?`, `reason` | Grants authority |
| `POST /people/:name/withdrawals` | manager | `discipline?`, `part_family?`, `from`, `until?`, `reason` | Narrows it. A discipline or family that's left out means all of them |
| `GET /people/:name/authority` | engineer | `at?`, `as_of?` | Shows the decisions, and what they allow at the time `at` (by default `as_of`, or now) |
| `POST /reports` | engineer | `number`, `title`, `part_family`, `disciplines`, `authors`, `cites?` | Registers a report |
| `GET /reports` | engineer | `cursor?`, `limit?`, `as_of?` | Lists reports by number. Pass `next` as the next `cursor` until it's null, even after a short page |
| `GET /reports/:number` | engineer | `as_of?` | Shows its status, and whether each signature is valid |
| `POST /reports/:number/signatures` | engineer | `discipline` | Signs it now, as the caller |
| `POST /reports/:number/paper-signatures` | manager | `signer`, `discipline`, `signed_at` | Records a signature that was made earlier. A manager who's its signer, or among the report's current authors, gets 403 `own_record` |
| `POST /reports/:number/voids` | manager | `signer`, `discipline`, `signed_at`, `reason` | Voids a paper signature |
| `POST /reports/:number/corrections` | manager | `reason`, `title?`, `part_family?`, `disciplines?`, `authors?`, `cites?` | Replaces each field that's sent, and needs at least one |
| `GET /reports/:number/corrections` | engineer | `as_of?` | Lists both kinds of correction, oldest first |
| `GET /lookback` | engineer | `as_of?` | Lists reports that are unsupported, have an unsupported signature, or whose citations lead to an unsupported report |
| `GET /plan` | engineer | | Lists the approvals to redo, cited reports first, with an engineer for each, or null if nobody is eligible |
| `GET /healthz` | anyone | | Says that the server is up |

`as_of` asks what was believed at a past time, or at the end of a past date in UTC, such as 2027-01-07.

Every route but `GET /healthz` refuses a query parameter that it doesn't take, even an empty one, with 400
`unknown_name` and the name in `field`. Names are exact, case included. A caller who isn't signed in, or
whose role is too low, gets 401 or 403 first. An `as_of` on the plan gets `bad_as_of`.

A report is `supported` if each discipline that it requires has a valid signature. It's `unsupported`
if one of them is `lost`, which means that it was signed but has no valid signature. Otherwise it's
`awaiting_signatures`.

Nobody can record a signature on a report that they're an author of. A grant isn't about any one report,
though, so a backdated grant can still restore a signature on a report that its granter wrote.

A report may have 32 disciplines, 100 authors and 500 citations. The lookback and the plan read every
report, and may each use 1 GiB and 30 s. This is how long they took on four cores, with the whole server's
peak memory. There were 300 engineers, and every report had lost all of its disciplines.

| Families | Grants | Reports | Signatures | Citations | The lookback | The plan |
|-|-|-|-|-|-|-|
| 1 | 300 | 100,000 | 100,000 | 0 | 0.3 s, 140 MB | 0.6 s, 130 MB |
| 2,000 | 300,000 | 2,000 | 8,000 | 0 | 0.03 s, 50 MB | 0.3 s, 70 MB |
| 2,000 | 630,000 | 2,000 | 8,000 | 0 | 0.3 s, 130 MB | 0.7 s, 180 MB |
| 2,000 | 630,000 | 100,000 | 400,000 | 980,000 | 1.6 s, 620 MB | 1.7 s, 450 MB |

In the second row, the signer had never had a grant. A thousand corrections add nothing noticeable to the
first. There's no quota on storage, so an archive can outgrow the limits: with 500 unsupported reports, and
others that each cited all of those, today's lookback failed at 15,000 reports, and the plan at 25,000.

### Whom the plan asks

Someone is eligible for a step if they're on the staff, have authority now for its discipline and the
report's part family, and aren't one of the report's authors. Steps are given out in the plan's order.

- **A step goes back** to an eligible person who has a signature on that report for that discipline, on paper
  or not, however many steps they have already. A voided signature doesn't count. If there are several such
  people, it goes to the one with the latest `signed_at`, and then to the first by name.
- **Any other step** goes to the eligible person with the fewest steps so far, counting those that went back,
  and then to the first by name.

Names are compared as if they were in lower case, by Unicode code point, so the order is `ann`, `Bo`, `Zed`,
`éloi`, `Émile`. A reply spells each as its account does.

The plan is only a proposal, and doesn't limit who signs.

### Correcting a mistake

Both kinds of correction return the report as it then stands. From then on, every answer and every request
to sign goes by it, but an earlier `as_of` gets the answer that it always did. A manager who's among the
report's current authors or signers gets 403 `own_record`.

- **A voided signature** leaves the report and the lookback, never counts again, and may be entered anew.
  Its discipline, while required, is `lost` until it has a valid signature. The request gets 404
  `no_such_signature` if none stands, and 409 `not_paper` if its signer made it in the service.
- **Corrected details** have the limits and refusals of registering, and a request with none gets 400
  `empty_correction`. A signature is judged for the corrected part family, and is invalid while its signer
  is an author. One for a dropped discipline is still judged and listed, but doesn't affect the status.
- **Corrected citations** may name any registered report, and the lookback's order and the plan's `depth`
  follow them. If the report would then rest on itself, the request gets 409 `citation_cycle`. Other writes
  wait while that's looked into, which takes about 0.3 s if it rests on 100,000 reports.

Each listed correction has `kind`, `reason`, `recorded_by` and `recorded_at`. Kind `void` also has the
`signature`, and kind `details` has `before` and `after`, with just the fields that were sent.

### If the machine's clock has run fast

The records keep their own clock, which never goes back, so it stays ahead once the machine's is put right.
While it's more than five minutes ahead, a request to sign that would otherwise be accepted gets 503
`clock_ahead`, with both times in its message, and saves nothing. Signing resumes by itself once the gap is
five minutes or less.

Meanwhile work can go on by paper, though a `signed_at` more than five minutes past the machine's time gets
400 `not_past`. Grants, withdrawals, reports and questions work as usual, by the records' clock.

A signature that's made while the machine's clock is itself wrong isn't noticed.

## What's proved, and what isn't

These limits apply to all of the proofs:
- They trust the library that stores the rows, and what it says of the caller's name and role.
- A person means an account. Someone with two accounts can approve their own report, or grant themselves
  authority, and nothing detects it.
- "Now" goes by the records' clock, which stays ahead if the machine's is set back.
- They're about the answers that are given, and not about having the time and memory to give one.

**Proved of every route, and also checked on every change:**
- No grant, withdrawal, report, signature or correction is edited or removed.
- No new record is stamped earlier than the records' clock, or than the machine's time.
- The records' clock never goes back, and is never moved more than a millisecond past the machine's time.
- No new signature, on paper or not, is dated more than five minutes past the machine's time. In this rule
  and the two above, that time stands still if the machine's clock is set back by a minute or less.
- Only a manager grants or withdraws authority, and never their own.
- Only a manager records a paper signature, and never one that they signed.
- Any other signature is made now by its signer, who has authority for it now.
- No signature is saved on a report that has its signer, or whoever records it, as an author at the time.
- Only a manager makes a correction, and never to a report that they're then an author or a signer of.
- Only a paper signature is voided, and the void shows it as it was recorded.
- A report cites only reports that were already registered when it was registered or corrected, and no
  correction leaves its report resting on itself.

**Checked on every change, but not proved:** whoever it makes an outsider has no session left.

**Proved of corrections.** No run of changes leaves any report resting on itself, directly or through
others. No run of voids makes a lost approval stop being lost, or gives a discipline a valid signature, so
none takes a step off the plan or makes a report supported.

**Proved of the past.** Once the records' clock has passed a moment, no run of changes alters which
records had been made by then. Nor does it alter any field of the lookback, of a single report, of its
corrections or of an engineer's authority as of that moment. Every question with an `as_of` checks that
the clock has passed it.

**Proved of the answers,** against the stored records that had been made by `as_of`, or by now. Each
of a report's details is taken from the last stored correction that gives it, if there is one.
- An engineer's `decisions` are all of theirs and no others. They hold a scope exactly if a grant covers
  its discipline, part family and time, and no withdrawal that's stored after that grant does.
- A report shows all of its signatures that haven't been voided, and no others. Each is valid exactly if its
  signer isn't an author, and held that scope when they signed. The report is supported exactly if the valid
  ones cover each required discipline, and its lost and unsigned disciplines are worked out exactly.
- A report's list of corrections has all of its own and no others, in the order that they're stored.
- A page lists only reports that were known, each with the right signatures and status.
- The lookback lists every unsupported report and signature, and every citation that leads to an unsupported
  report. It finds nothing else, lists no report twice, and gives each the right status.
- The plan has one step for each lost approval, and no others. A report comes after all that it cites,
  even through other reports, and its `depth` is its longest chain of citations. Each step names one of the
  staff who has authority now and didn't write the report, unless the staff has no such person.
- If any such person has a signature on the step's report, for its discipline, that hasn't been voided, the
  step goes to the one with the latest `signed_at`, and then to the first by name. Names are compared in lower
  case.

What's said of cycles and of repeated steps is for a store that only this service has written. The lookback
and the plan check for a cycle on every call, and would fail if they met one.

**Only tested:**
- Which reports are on which page of `GET /reports`, and its `next`. So it's only tested that a past
  page never changes.
- What each route hands to the proved functions: its `as_of` and `at`, the time now, the account that a
  name stands for, and who is on the staff.
- Copying a report's details, its `lost` and `unsigned`, or a correction's details into a reply, and writing
  the reply as JSON.
- That a valid request is accepted and saved as it was sent, that decisions and corrections are stored in
  the order that they were made, and that records outlast crashes, slow disks and a clock that's set back.
- That a void takes the signature that was asked for, that a correction's `before` is right, and that
  `citation_cycle` is given only for a real cycle.
- That data from before there were corrections opens, and gives the same answers and pages.
- Signing in, giving roles, and that an outsider can't sign or learn anything of the records. Every change
  of role is tried by every role.
- That the token of a session that was ended never works again, and that no other change of role ends one.
- That any admin can be removed by another, and that admins who remove each other at once leave one.
- That the five minutes also hold after a small step back of the clock, and when signing resumes.
- That every route refuses unknown query parameters.
- How the plan shares out the steps that don't go back to an earlier signer, and the order of steps of the
  same depth.
- That the plan, the lookback and an engineer's authority stay quick however many scopes have been granted
  or withdrawn. The plan is tried with 630,000 grants, and slow/renewals.stet does that on the built program.
- That later records add nothing to the memory that a past question takes, and the limit on an account's
  requests.

Over random histories, a slow model checks every field of the reports, their pages and corrections, the
engineers' authority, the lookback and the plan. At the end it asks about each past moment again. The built
program is run on 20,000 reports, which are then corrected into one chain, and with its memory nearly full.
