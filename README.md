# Signature Authority Lookback

An HTTP service that records engineers' authority to sign test reports, and traces which approvals
need redoing when that authority is withdrawn retroactively.

Records are only ever added. Each grant or withdrawal says when it applies (`from` and `until`), and
the service stamps it with when it became known (`recorded_at`).

## Run it

    stet build
    ADMIN_NAME=quinn ADMIN_PASSWORD='a long password' tmp/main

It listens on `HOST` (127.0.0.1) and `PORT` (8080), and keeps its data in the folder `DATA` (data).

In another shell, with curl and jq, admit two engineers and let them sign for stress on wings:

```sh
api() { curl -s -X "$2" "127.0.0.1:8080$3" -H "Authorization: Bearer $1" ${4:+--json} ${4:+"$4"}; echo; }
token() { curl -s "127.0.0.1:8080$1" -d "name=$2&password=a+long+password" | jq -r .token; }

quinn=$(token /login quinn) ann=$(token /join ann) bo=$(token /join bo)
for name in ann bo; do
  api $quinn PUT /people/$name/role '{"role":"engineer"}'
  api $quinn POST /people/$name/grants \
    '{"discipline":"stress","part_family":"wing","from":"2026-01-01T00:00:00Z","reason":"Trained"}'
done

# Ann signs TR-1, and Bo signs TR-2, which cites it.
details='"title":"Load test","part_family":"wing","disciplines":["stress"],"authors":["quinn"]'
api $quinn POST /reports '{"number":"TR-1",'"$details"'}'
api $quinn POST /reports '{"number":"TR-2","cites":["TR-1"],'"$details"'}'
api $ann POST /reports/TR-1/signatures '{"discipline":"stress"}'
before=$(api $bo POST /reports/TR-2/signatures '{"discipline":"stress"}' | jq -r .recorded_at)

# An audit finds that Ann's authority should have ended months ago.
api $quinn POST /people/ann/withdrawals '{"from":"2026-06-01T00:00:00Z","reason":"Training lapsed"}'
api $quinn GET /lookback                  # TR-1 is unsupported, and TR-2 cites it.
api $quinn GET "/lookback?as_of=$before"  # Nothing was known to be wrong then.
api $quinn GET /plan                      # Bo should sign TR-1.
api $bo POST /reports/TR-1/signatures '{"discipline":"stress"}'
```

## API

The roles are `outsider`, `engineer`, `manager` (a quality manager) and `admin`, and each includes
those before it. Anyone can join, but is an outsider, who sees no records, until they're admitted.
Times are RFC 3339, `?` marks an optional field, and a refusal is `{"error": code, "message": text}`.
To retry a write safely, send an `idempotency-key` header.

| Route | Who | Input | What it does |
|-|-|-|-|
| `POST /join`, `POST /login` | anyone | `name`, `password` | Returns a bearer `token` |
| `POST /logout` | outsider | | Ends the session |
| `PUT /me/password` | outsider | `old_password`, `new_password` | Returns a new `token` |
| `GET /people` | engineer | `cursor?` | Lists names and roles |
| `PUT /people/:name/role` | manager | `role` | Sets the role of someone below the caller, up to the caller's own |
| `POST /people/:name/grants` | manager | `discipline`, `part_family`, `from`, `until?`, `reason` | Grants authority |
| `POST /people/:name/withdrawals` | manager | `discipline?`, `part_family?`, `from`, `until?`, `reason` | Narrows it. A discipline or family that's left out means all of them |
| `GET /people/:name/authority` | engineer | `at?`, `as_of?` | Shows the decisions, and what they allow at the time `at` (by default `as_of`, or now) |
| `POST /reports` | engineer | `number`, `title`, `part_family`, `disciplines`, `authors`, `cites?` | Registers a report |
| `GET /reports` | engineer | `cursor?`, `limit?`, `as_of?` | Lists reports by number. Pass `next` as the next `cursor` |
| `GET /reports/:number` | engineer | `as_of?` | Shows its status, and whether each signature is valid |
| `POST /reports/:number/signatures` | engineer | `discipline` | Signs it now, as the caller |
| `POST /reports/:number/paper-signatures` | manager | `signer`, `discipline`, `signed_at` | Records a signature that was made earlier |
| `GET /lookback` | engineer | `as_of?` | Lists reports that have an unsupported signature, or whose citations lead to an unsupported report |
| `GET /plan` | engineer | | Lists the approvals to redo, cited reports first, with an engineer for each, or null if nobody is eligible |
| `GET /healthz` | anyone | | Says that the server is up |

`as_of` asks what was believed at a past time, or at the end of a past date in UTC, such as 2027-01-07.

A report is `supported` if each discipline that it requires has a valid signature. It's `unsupported`
if one of them is `lost`, which means that it was signed but has no valid signature. Otherwise it's
`awaiting_signatures`.

A report may have 32 disciplines, 100 authors and 500 citations. The lookback and the plan read every
report, and may each use 1 GiB and 30 s. With 300 engineers and 100,000 reports, all unsupported, they
take 1 to 3 s and about 200 MB.

## What's proved, and what isn't

**Proved,** trusting the library that stores the rows:
- No route edits or removes a decision, a report or a signature, stamps one earlier than the records'
  clock, or sets that clock back.
- No route saves an author's signature on their own report.
- A report cites only reports that were already registered, and has a greater `depth` than each.
- Given an engineer's decisions, a signature is valid exactly if a grant covers its discipline, part
  family and time, and no withdrawal that was recorded after that grant does.
- Given its signatures, a report is supported exactly if the valid ones cover each required discipline.
- Given the assessed reports with cited ones first, the lookback lists every unsupported signature,
  and every citation that leads to an unsupported report.
- Given the assessed reports by depth, the plan keeps that order, and has a step for each lost
  approval and no others. Each step names someone who has authority now and didn't write the report,
  unless the staff has no such person.

**Checked on every change:** only a manager decides authority, and never their own. A signature is
either made now by its signer, or recorded by a manager.

**Only tested:** fetching and sorting the records that those proofs are given, leaving out what was
recorded after `as_of`, and writing the replies. So "a past answer never changes" is tested as a whole,
including through crashes, slow disks and a clock that's set back. Also only tested are roles, that the
lookback lists nothing extra, and how the plan shares out work. The whole server is compared with a slow
model over random histories, and the built program is run on 20,000 reports.
