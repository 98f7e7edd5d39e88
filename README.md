# Signature Authority Lookback

An aerospace supplier lets named engineers sign test reports for particular disciplines and part families.
Sometimes an audit finds that an engineer's authority should have ended months ago. This HTTP service records
the authority, the reports and their signatures, so that it can then answer two questions:

- **The lookback** says which signatures no longer count, and which reports are affected, even through citations.
- **The plan** says in what order to sign them again, and whom to ask.

Records are only ever added. Each grant or withdrawal says when it applies (`from` and `until`), and the service
stamps it with when it became known (`recorded_at`). So you can also ask what was believed on any past date.

SPEC.md is the owner's brief, NOTES.md has the finer rules, and AGENTS.md is for whoever changes the code.

## Run it

Build the server, and start it with a name and a password for its first admin:

    stet build
    ADMIN_NAME=quinn ADMIN_PASSWORD='a long password' tmp/main

It listens on `HOST` (127.0.0.1) and `PORT` (8080), and keeps its data in the folder `DATA` (data).

Run this example in another shell. It needs curl and jq, and begins by admitting two engineers and letting them
sign for stress on wings.

```sh
api() { curl -s -X "$2" "127.0.0.1:8080$3" -H "Authorization: Bearer $1" ${4:+--json} ${4:+"$4"}; echo; }
token() { curl -s "127.0.0.1:8080$1" -d "name=$2&password=a+long+password" | jq -r .token; }

quinn=$(token /login quinn) ann=$(token /join ann) bo=$(token /join bo)
for name in ann bo; do
  api $quinn PUT /people/$name/role '{"role":"engineer"}'
  api $quinn POST /people/$name/grants \
    '{"discipline":"stress","part_family":"wing","from":"2026-01-01T00:00:00Z","reason":"Trained"}'
done

# Ann signs TR-1, and Bo signs TR-2, which cites it.
details='"title":"Load test","part_family":"wing","disciplines":["stress"],"authors":["quinn"]'
api $quinn POST /reports '{"number":"TR-1",'"$details"'}'
api $quinn POST /reports '{"number":"TR-2","cites":["TR-1"],'"$details"'}'
api $ann POST /reports/TR-1/signatures '{"discipline":"stress"}'
before=$(api $bo POST /reports/TR-2/signatures '{"discipline":"stress"}' | jq -r .recorded_at)

# An audit finds that Ann's authority should have ended months ago.
api $quinn POST /people/ann/withdrawals '{"from":"2026-06-01T00:00:00Z","reason":"Training lapsed"}'
api $quinn GET /lookback
api $quinn GET "/lookback?as_of=$before"
api $quinn GET /plan

# Bo carries out the plan.
api $bo POST /reports/TR-1/signatures '{"discipline":"stress"}'
```

Each request prints its reply on one line, and your times will differ from those below. The lookback finds that
TR-1 has lost its approval for stress. TR-2's own signature is good, but it cites TR-1, so it's listed too:

```json
{"as_of": null, "findings": [
  {"report": "TR-1", "status": "unsupported", "lost": ["stress"],
   "unsupported_signatures": [
     {"signer": "ann", "discipline": "stress", "signed_at": "2027-01-08T19:42:49.656Z",
      "recorded_by": "ann", "recorded_at": "2027-01-08T19:42:49.656Z"}],
   "affected_citations": []},
  {"report": "TR-2", "status": "supported", "lost": [],
   "unsupported_signatures": [],
   "affected_citations": ["TR-1"]}]}
```

The second lookback asks about a moment before the withdrawal, when nothing was known to be wrong:

```json
{"as_of": "2027-01-08T19:42:49.663Z", "findings": []}
```

The plan asks Bo to sign TR-1. A step's `depth` is its report's longest chain of citations, and lower depths
come first. Once Bo has signed, TR-1 is supported again and the plan is empty.

```json
{"steps": [{"report": "TR-1", "depth": 0, "discipline": "stress", "engineer": "bo"}]}
```

## Roles and statuses

The roles are `outsider`, `engineer`, `manager` (a quality manager) and `admin`, and each includes those before
it. Anyone can join, but is an outsider, who sees no records, until a manager admits them by giving them a higher
role. Everyone who has been admitted is on the staff. The service is for one supplier, so they all see every record.

A signature is valid if its signer had authority for its discipline and the report's part family when they signed,
and isn't one of the report's authors. An engineer signs in the service, or a manager records a signature that
was made on paper. Nobody can record a signature on a report that they're an author of.

A report is `supported` if each discipline that it requires has a valid signature. It's `unsupported`
if one of them is `lost`, which means that it was signed but has no valid signature. Otherwise it's
`awaiting_signatures`. A report rests on those that it cites, and on all that they rest on.

## Routes

In this table, `?` marks an optional field. Times are RFC 3339, and `as_of` asks what was believed at a past time,
or at the end of a past date in UTC, such as 2027-01-07.

| Route | Who | Input | What it does |
|-|-|-|-|
| `POST /join`, `POST /login` | anyone | `name`, `password` | Returns a bearer `token` |
| `POST /logout` | outsider | | Ends the session |
| `PUT /me/password` | outsider | `old_password`, `new_password` | Returns a new `token` |
| `GET /people` | engineer | `cursor?` | Lists names and roles |
| `PUT /people/:name/role` | manager | `role` | Sets someone else's role, from their next request. An admin may give anyone any role. A manager may change only outsiders and engineers, and can't make an admin. Setting `outsider` ends all of their sessions, but they can still log in |
| `POST /people/:name/grants` | manager | `discipline`, `part_family`, `from`, `until?`, `reason` | Grants authority |
| `POST /people/:name/withdrawals` | manager | `discipline?`, `part_family?`, `from`, `until?`, `reason` | Narrows it. A discipline or family that's left out means all of them |
| `GET /people/:name/authority` | engineer | `at?`, `as_of?` | Shows the decisions, and what they allow at the time `at` (by default `as_of`, or now) |
| `POST /reports` | engineer | `number`, `title`, `part_family`, `disciplines`, `authors`, `cites?` | Registers a report |
| `GET /reports` | engineer | `cursor?`, `limit?`, `as_of?` | Lists reports by number. Pass `next` as the next `cursor` until it's null, even after a short page |
| `GET /reports/:number` | engineer | `as_of?` | Shows its status, and whether each signature is valid |
| `POST /reports/:number/signatures` | engineer | `discipline` | Signs it now, as the caller |
| `POST /reports/:number/paper-signatures` | manager | `signer`, `discipline`, `signed_at` | Records a signature that was made earlier. A manager who's its signer, or among the report's current authors, gets 403 `own_record` |
| `POST /reports/:number/voids` | manager | `signer`, `discipline`, `signed_at`, `reason` | Voids a paper signature |
| `POST /reports/:number/corrections` | manager | `reason`, `title?`, `part_family?`, `disciplines?`, `authors?`, `cites?` | Replaces each field that's sent, and needs at least one |
| `GET /reports/:number/corrections` | engineer | `as_of?` | Lists both kinds of correction, oldest first |
| `GET /lookback` | engineer | `as_of?` | Lists reports that are unsupported, have an unsupported signature, or whose citations lead to an unsupported report |
| `GET /plan` | engineer | | Lists the approvals to redo, cited reports first, with an engineer for each, or null if nobody is eligible |
| `GET /healthz` | anyone | | Says that the server is up |

A report may have 32 disciplines, 100 authors and 500 citations. A refusal is `{"error": code, "message": text}`.
To retry a write safely, send an `idempotency-key` header. An account may have 32 requests under way, counting
those whose replies it hasn't read, and gets 429 for any more.

Every route but `GET /healthz` refuses a query parameter that it doesn't take, even an empty one, with 400
`unknown_name` and the name in `field`. Names are exact, case included. A caller who isn't signed in, or
whose role is too low, gets 401 or 403 first. An `as_of` on the plan gets `bad_as_of`.

### Whom the plan asks

Someone is eligible for a step if they're on the staff, have authority now for its discipline and the
report's part family, and aren't one of the report's authors. Steps are given out in the plan's order.

- **A step goes back** to an eligible person who has a signature on that report for that discipline, on paper
  or not, however many steps they have already. A voided signature doesn't count. If there are several such
  people, it goes to the one with the latest `signed_at`, and then to the first by name.
- **Any other step** goes to the eligible person with the fewest steps so far, counting those that went back,
  and then to the first by name.

Names are compared as if they were in lower case, by Unicode code point, so the order is `ann`, `Bo`, `Zed`,
`éloi`, `Émile`. A reply spells each as its account does.

The plan is only a proposal. It isn't stored, and doesn't limit who signs or in what order.

### Correcting a mistake

Both kinds of correction return the report as it then stands. From then on, every answer and every request
to sign goes by it, but an earlier `as_of` gets the answer that it always did. A manager who's among the
report's current authors or signers gets 403 `own_record`.

- **A voided signature** leaves the report and the lookback, never counts again, and may be entered anew.
  Its discipline, while required, is `lost` until it has a valid signature. The request gets 404
  `no_such_signature` if none stands, and 409 `not_paper` if its signer made it in the service.
- **Corrected details** have the limits and refusals of registering, and a request with none gets 400
  `empty_correction`. A signature is judged for the corrected part family, and is invalid while its signer
  is an author. One for a dropped discipline is still judged and listed, but doesn't affect the status.
- **Corrected citations** may name any registered report, and the lookback's order and the plan's `depth`
  follow them. If the report would then rest on itself, the request gets 409 `citation_cycle`. Other writes
  wait while that's looked into, which takes about 0.3 s if it rests on 100,000 reports.

Each listed correction has `kind`, `reason`, `recorded_by` and `recorded_at`. Kind `void` also has the
`signature`, and kind `details` has `before` and `after`, with just the fields that were sent.

## Looking after the service

### If someone leaves

Make them an outsider, and withdraw their authority from when they left. Until it's withdrawn, a paper signature
in their name still counts, even one that's dated after they left.

### If an account is stolen

Whatever its role, all that it signed or recorded still stands after it's removed. So:

1. Make it an outsider, even if it's one already, by `PUT /people/:name/role`. That ends all of its sessions,
   and their tokens never work again. It takes an admin to remove a manager or another admin.
2. Withdraw any authority that it has for the time of the theft, in every discipline and family. The lookback then
   shows what the thief signed. A signature that was made in the service can't be voided.
3. Check what it recorded in that time, by `recorded_by` and `recorded_at`, and put that right. An engineer
   can have registered reports. A manager or an admin can also have recorded grants, withdrawals, paper
   signatures, voids and corrections, and changed roles, so compare `GET /people` with who should be there.
4. Have its owner log in and change its password, by `PUT /me/password`, before it's admitted again. Until
   then, a thief who knows the password can log in too. If the thief has changed it, leave the account an
   outsider, since there's no password reset.

If it's an admin's and there's no other admin, first restart with a new `ADMIN_NAME`, which no account has, and
an `ADMIN_PASSWORD`. A name that's already in use is left as it is, so this never gives a removed admin their
role back. The thief could remove the new admin first, so do this on a `HOST` or `PORT` that they can't reach.

### If the machine's clock has run fast

The records keep their own clock, which never goes back, so it stays ahead once the machine's is put right.
While it's more than five minutes ahead, a request to sign that would otherwise be accepted gets 503
`clock_ahead`, with both times in its message, and saves nothing. Signing resumes by itself once the gap is
five minutes or less.

Meanwhile work can go on by paper, though a `signed_at` more than five minutes past the machine's time gets
400 `not_past`. Grants, withdrawals, reports and questions work as usual, by the records' clock.

The answers stay skewed until the machine's clock catches up. New records are stamped with the records' time, so
an `as_of` before that leaves them out, and the plan may ask someone whose grant hasn't really begun. A signature
that's made while the machine's clock is itself wrong isn't noticed.

### Upgrading

Back up the data folder before you upgrade from a build that has no corrections, since that build can't open it
afterward. Early builds also didn't end an outsider's sessions. If one of those removed an account, set it to
`outsider` again before you admit it.

### Keeping the data safe

Stop the server before you move or replace its data folder. Otherwise it may acknowledge writes that are gone
after a restart. `GET /healthz` gets 200 even if the folder has been deleted. If a data file is cut short after a
crash, the server opens it without its last records, and says so only in its log.

### How large an archive can be

The lookback and the plan read every report, and can't be asked for in parts. Each may use 1 GiB and 30 s, and
if many run at once and memory is short, some are refused. This is how long they took on four cores, with the whole
server's peak memory. There were 300 engineers, and every report had lost all of its disciplines.

| Families | Grants | Reports | Signatures | Citations | The lookback | The plan |
|-|-|-|-|-|-|-|
| 1 | 300 | 100,000 | 100,000 | 0 | 0.3 s, 140 MB | 0.6 s, 130 MB |
| 2,000 | 300,000 | 2,000 | 8,000 | 0 | 0.03 s, 50 MB | 0.3 s, 70 MB |
| 2,000 | 630,000 | 2,000 | 8,000 | 0 | 0.3 s, 130 MB | 0.7 s, 180 MB |
| 2,000 | 630,000 | 100,000 | 400,000 | 980,000 | 1.6 s, 620 MB | 1.7 s, 450 MB |

In the second row, the signer had never had a grant. A thousand corrections add nothing noticeable to the
first. There's no quota on storage, so an archive can outgrow the limits: with 500 unsupported reports, and
others that each cited all of those, today's lookback failed at 15,000 reports, and the plan at 25,000.

## What the rules don't prevent

- **A person means an account.** Someone with two accounts can approve their own report, or grant themselves
  authority, and nothing detects it. There's no password reset, so someone who forgets theirs needs a second account.
- **An author may be any account,** even an outsider's whose name only looks like an engineer's. If a report names
  the wrong one, its real author can be proposed for it, and can sign it.
- **A manager's grant can help their own report.** A grant isn't about any one report, so a backdated grant can
  restore a signature on a report that its granter wrote.
- **A report can leave the lookback while one that it cites has no approval.** That happens when the cited report
  goes from `unsupported` to `awaiting_signatures`, as when its lost discipline is corrected to another, or is signed
  again while another is still unsigned.
- **A report that names every manager and admin as an author can't be corrected** until there's a new manager.

## What's proved, and what's only tested

SPEC.md makes three promises.

1. **Asking what was believed on a past date always gives the same answer.** This is proved for the lookback, a
   single report, its corrections and an engineer's authority. For the pages of `GET /reports`, it's only tested.
2. **A report stays supported if its remaining valid signatures cover every required discipline.** This is proved,
   and so is that no other report is called supported.
3. **Nobody is proposed to approve a report they wrote.** This is proved, going by the report's authors as they've
   been corrected.

The proofs hold for every input, within these limits:

- They trust the library that stores the rows, and what it says of the caller's name and role.
- They take a person to be an account.
- They take "now" from the records' clock, which stays ahead if the machine's is set back. For them, the machine's
  time stands still if its clock is set back by a minute or less.
- What they say of cycles and of repeated steps is for a store that only this service has written. The lookback
  and the plan check for a cycle on every call, and would fail if they met one.
- They're about the answers that are given, and not about having the time and memory to give one.
- They stop short of the request and the JSON reply, as the list of what's only tested explains.

### Proved of the answers

Each answer is proved against the stored records that had been made by `as_of`, or by now. Each of a report's
details is taken from the last stored correction that gives it, if there is one.

**The past.** Once the records' clock has passed a moment, no run of changes alters which records had been made
by then, or any field of the four answers in the first promise. Every question with an `as_of` checks that the
clock has passed it.

**Authority.** An engineer's `decisions` are all of theirs and no others. They hold authority for a discipline
and part family at a time exactly if a grant covers that, and no withdrawal that's stored after the grant does.

**Reports.** A report shows all of its signatures that haven't been voided, and no others. Each is valid exactly
if its signer isn't an author, and had the authority when they signed. Its status and its lost and unsigned
disciplines are worked out exactly. Its list of corrections has all of its own and no others, in the order that
they're stored. A page lists only reports that were known, each with the right signatures and status.

**The lookback** lists every unsupported report and signature, and every citation that leads to an unsupported
report. It finds nothing else, lists no report twice, and gives each the right status.

**The plan** has one step for each lost approval, and no others. A report comes after all that it rests on, and
its `depth` is its longest chain of citations. Each step names someone eligible, unless nobody is. If an eligible
person has a signature that brings the step back, it goes to the one with the latest `signed_at`, and then to the
first by name in lower case.

### Proved of the changes

No route can break these rules, and the store also checks them on every change.

**Records.** No grant, withdrawal, report, signature or correction is edited or removed. No new one is stamped
earlier than the records' clock, or than the machine's time. That clock never goes back, and is never moved more
than a millisecond past the machine's time.

**Authority.** Only a manager grants or withdraws authority, and never their own.

**Signatures.** Only a manager records a paper signature, and never one that they signed. Any other is made now
by its signer, who has authority for it now. None is dated more than five minutes past the machine's time. None is
saved on a report that has its signer, or whoever records it, as an author at the time.

**Corrections.** Only a manager makes a correction, and never to a report that they're then an author or a signer
of. Only a paper signature is voided, and the void shows it as it was recorded.

**Citations.** A report cites only reports that were already registered when it was registered or corrected, and
no correction leaves its report resting on itself.

Two more things are proved of any run of changes. It leaves no report resting on itself. If it only voids
signatures, every lost approval stays lost and no discipline gains a valid signature, so it takes no step off the
plan and makes no report supported.

### Only tested

**Requests and replies.** Tests cover what each route hands to the proved functions: its `as_of` and `at`, the time
now, the account that a name stands for, and who is on the staff. They cover copying a report's details, its `lost`
and `unsigned`, or a correction's details into a reply, and writing that as JSON. They also cover which reports are
on which page, each page's `next`, and that every route refuses unknown query parameters.

**Saving.** Tests show that a valid request is accepted and saved as it was sent, and that decisions and corrections
are stored in the order that they were made. They show that records outlast crashes, slow disks and a clock that's
set back, and that data from before there were corrections opens and gives the same answers and pages. They also
try the five-minute limit after a small step back of the clock, and when signing resumes.

**Corrections.** Tests show that a void takes the signature that was asked for, that a correction's `before` is
right, and that `citation_cycle` is given only for a real cycle.

**The plan.** Tests cover how it shares out the steps that don't go back, and the order of steps of the same depth.

**Accounts.** Tests cover signing in and every change of role by every role, and show that an outsider can't sign
or learn anything of the records. They show that any admin can be removed by another, and that admins who remove
each other at once leave one. They show that an ended session's token never works again, and that only the role
`outsider` ends sessions. The store checks on every change that whoever is made an outsider has no session left,
but that isn't proved.

**Time and memory.** Tests show that the plan, the lookback and an engineer's authority stay quick however many
disciplines and families have been granted or withdrawn. The plan is tried with 630,000 grants, which
slow/renewals.stet also sends to the built program. They show that later records add nothing to the memory that a
past question takes, and that an account's requests are limited.

Over random histories, a slow model checks every field of the reports, their pages and corrections, the
engineers' authority, the lookback and the plan. At the end it asks about each past moment again. The built
program is run on 20,000 reports, which are then corrected into one chain, and with its memory nearly full.
