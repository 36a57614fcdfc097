# Parallel Count Reconciliation

An HTTP service on Postgres for election observers. Observers submit copies of the results posted at
polling stations, two clerks enter each one independently, and analysts add official announcements.
The service compares them candidate by candidate, suggests likely copying errors, and reports the
verified totals, the unexplained gaps and whether the missing stations could change the lead.

## Running it
It needs an empty database on Postgres 14 or later, and makes its own tables.

    stet build
    export ADMIN_TOKEN=$(openssl rand -hex 16)
    DATABASE_URL=postgres://USER:PASSWORD@HOST/DATABASE tmp/main &

It listens on `HOST` (127.0.0.1) and `PORT` (8080). In production, put it behind a proxy that
handles TLS, and list its public names in `HOSTS`. Several copies can share a database.

## A first count
This uses curl and jq. The official figure for Ama has two digits swapped.

```sh
api() { token=$1 route=$2; shift 2; curl -sS "127.0.0.1:${PORT:-8080}$route" -H "Authorization: Bearer $token" "$@"; }
hire() {
  id=$(api "$ADMIN_TOKEN" /accounts --json "{\"name\": \"$1\", \"role\": \"$2\"}" | jq .id)
  api "$ADMIN_TOKEN" "/accounts/$id/token" -X POST | jq -r .token
}
abena=$(hire Abena observer) efua=$(hire Efua clerk) kwame=$(hire Kwame clerk) esi=$(hire Esi analyst)

api "$ADMIN_TOKEN" /contests --json '{"name": "Ho West", "candidates": ["Ama", "Kofi"], "stations": [
  {"code": "D0101", "name": "Chapel", "registered_voters": 700},
  {"code": "D0102", "name": "Market", "registered_voters": 250}]}'

printf '%s' '%PDF- a stand-in for a scan' | api "$abena" /contests/1/stations/D0101/sheets --data-binary @-
api "$efua" /sheets/1/entries --json '{"votes": {"Ama": 412, "Kofi": 98}, "rejected": 3}'
api "$kwame" /sheets/1/entries --json '{"votes": {"Ama": 412, "Kofi": 98}, "rejected": 3}'
api "$esi" /contests/1/announcements --json '{"source": "Returning officer", "stations": ["D0101"],
  "votes": {"Ama": 142, "Kofi": 98}}'

api "$esi" /announcements/1/comparison   # "verdict":"possible_copying_error", by "swapped_digits"
api "$esi" /contests/1/report            # "lead":{"leader":"Ama","margin":314,"is_safe":true}
```

## Routes
All but `/healthz` need a bearer token. An admin may also do what an analyst may.

| Who | Route | What it does |
|-|-|-|
| admin | `POST /accounts`, `GET /accounts` | Adds `{name, role}`, or lists the accounts |
| admin | `POST` or `DELETE /accounts/:id/token` | Replaces or revokes a token |
| admin | `POST /contests` | Adds `{name, candidates, stations}`, with the whole register |
| admin | `PUT /contests/:id/stations/:code` | Adds or corrects a station: `{name, registered_voters}` |
| any | `GET /contests`, `/contests/:id`, `/contests/:id/stations` | Shows contests and registers |
| observer | `POST /contests/:id/stations/:code/sheets` | Submits a sheet. The body is a JPEG, PNG, WebP or PDF |
| any | `GET /contests/:id/sheets`, `/sheets/:id/picture` | Shows sheets, filtered by `?station=` or `?status=` (`open`, `agreed`, `set_aside`). Observers see only their own |
| clerk | `GET /contests/:id/queue` | Lists the open sheets that this clerk hasn't entered |
| clerk | `POST /sheets/:id/entries` | Enters `{votes, rejected}` |
| analyst | `GET /sheets/:id/entries` | Shows what each clerk entered |
| analyst | `POST /sheets/:id/set-aside` | Takes a sheet out of the count, for a `{reason}` |
| analyst | `POST /contests/:id/announcements` | Adds `{source, stations, votes}` |
| analyst | `GET /contests/:id/announcements`, `/announcements/:id` | Shows announcements as they were recorded |
| analyst | `POST /announcements/:id/withdraw` | Takes one out of the gaps report, for a `{reason}` |
| analyst | `GET /announcements/:id/comparison` | Compares one with the verified sheets |
| analyst | `GET /contests/:id/report` | Gives the verified totals, the missing voters and the lead |
| analyst | `GET /contests/:id/gaps` | Sorts announcements by verdict, and lists the stations that none covers |
| analyst | `GET /contests/:id/unverified`, `/contests/:id/stations/:code` | Lists the unverified stations, or shows one station's standing |

A list with `items` is a page: pass its `next` as `?after=`, and a size as `?limit=`. A refusal is
`{"error": …}`, often with a `code` or a `field`. Send an `Idempotency-Key` to retry a write safely.

A contest may have 40 candidates and 100,000 stations, and a station's figures go up to a million.
A sheet may take 20 MiB, and an observer may have 20 at one station. With 41,000 stations and 13
candidates, each report took under a second.

## Reading the reports
An unverified station's `reason` is `no_sheet`, `awaiting_entries`, `clerks_disagree`,
`sheets_conflict` or `more_ballots_than_voters`.

A comparison has a row for each candidate, whose `difference` is announced less verified.

| Verdict | Meaning |
|-|-|
| `matches` | Every station is verified, and every figure is the same |
| `incomplete` | Some stations are unverified, and could make up the differences. `may_omit_unverified` says that the announcement has no votes for them at all |
| `possible_copying_error` | Suggestions account exactly for every difference |
| `unexplained` | Nothing accounts for the rows marked `is_gap`, or there are `excess_votes` beyond the unverified stations' voters |

A suggestion is `swapped_digits`, `swapped_rows` or `omitted_station`. It says whether the slip
`fits_subtotal`, counts the stations at any one of which it would fit, and names the first 20. It's
a lead to follow up, and not a finding: in a large batch, a small difference often fits by chance.

## What's proved, and what's tested
Proved, for any entries and stations that the rules in src/rules/ are given:
- A station is verified exactly when two different clerks agree on every figure of one sheet, no
  other agreed figures differ, and it has no more ballots than voters.
- A candidate's total is the sum of their votes at the verified stations.
- The report calls a lead safe exactly when the candidate that it names leads every rival by more
  than the voters at the unverified stations.
- A safe lead can't be tied or lost, as long as the verified figures and the register stand, and no
  missing station gives a rival more votes than it has voters.
- A comparison's verified figures and differences come from the recorded numbers, whatever is
  suggested. Its verdict is `matches` or `incomplete` exactly when the table above says so.

Checked by the database on every write, and tested: a clerk enters a sheet once, a contest has a
picture once, and the figures of entries and announcements are never changed or deleted.

Only tested:
- Loading each station once, with the entries of just its own sheets that aren't set aside, and
  writing the results as JSON under the right names.
- Finding copying errors, and so the choice between `possible_copying_error` and `unexplained`.
- Which reason an unverified station is given, and the sorting in the gaps report.
- Who may call each route, including that a clerk can't see another's figures.
- Clerks who race or retry, and the largest contest.

NOTES.md has the open questions and the smaller rules.
