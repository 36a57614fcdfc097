# Parallel Count Reconciliation

This service lets election observers check official results against the sheets that are posted at
polling stations. It reports the totals that they have verified, the official figures that differ,
which of those look like copying errors, and whether the missing stations could change the lead. It's
an HTTP service that keeps its data in Postgres.

## Starting the service
Give it an empty database on Postgres 14 or later, and it makes its own tables.

    stet build
    export ADMIN_TOKEN=$(openssl rand -hex 16)
    DATABASE_URL=postgres://USER:PASSWORD@HOST/DATABASE tmp/main &

It listens on `HOST` (127.0.0.1) and `PORT` (8080). In production, put it behind a proxy that
handles TLS, and list its public names in `HOSTS`. Several copies can share a database.

## A first count
Once the service is listening, run this in the same shell. It needs curl 7.82 or later, and jq. It
adds four accounts and a practice contest, none of which can be deleted.

```sh
api() { token=$1 route=$2; shift 2; curl -sS "127.0.0.1:${PORT:-8080}$route" -H "Authorization: Bearer $token" "$@"; }
hire() {
  id=$(api "$ADMIN_TOKEN" /accounts --json "{\"name\": \"$1\", \"role\": \"$2\"}" | jq .id)
  api "$ADMIN_TOKEN" "/accounts/$id/token" -X POST | jq -r .token
}
abena=$(hire Abena observer) efua=$(hire Efua clerk) kwame=$(hire Kwame clerk) esi=$(hire Esi analyst)

name="Practice $(openssl rand -hex 4)"
contest=$(api "$ADMIN_TOKEN" /contests --json '{"name": "'"$name"'", "candidates": ["Ama", "Kofi"], "stations": [
  {"code": "D0101", "name": "Chapel", "registered_voters": 700},
  {"code": "D0102", "name": "Market", "registered_voters": 250}]}' | jq .id)

sheet=$(api "$abena" "/contests/$contest/stations/D0101/sheets" --data-binary '%PDF- a stand-in for a scan' | jq .id)
for clerk in "$efua" "$kwame"; do
  api "$clerk" "/sheets/$sheet/entries" --json '{"station": "D0101", "votes": {"Ama": 412, "Kofi": 98},
    "rejected": 3}' | jq .sheet_status
done
announcement=$(api "$esi" "/contests/$contest/announcements" --json '{"source": "Returning officer",
  "stations": ["D0101"], "votes": {"Ama": 142, "Kofi": 98}}' | jq .id)

api "$esi" "/announcements/$announcement/comparison" | jq -c '[.verdict, .suggestions[].kind]'
api "$esi" "/contests/$contest/report" | jq -c .lead
```

It prints the lines below. The second clerk's entry closes the sheet, the official figure for Ama has
two digits swapped, and the 250 voters at the missing station can't undo her lead.

```text
"open"
"agreed"
["possible_copying_error","swapped_digits"]
{"leader":"Ama","margin":314,"is_safe":true}
```

## Running a count
1. **An admin** gives each person one account, and adds the contest with its whole register of
   stations.
2. **Observers** submit a photo or a scan of each station's results. Each such copy is a *sheet*.
3. **Clerks** take sheets from their queue, and enter the figures and the station's code as they read
   them on the paper. Each gets one try, and never sees a colleague's figures. A sheet stays open
   until two of them agree on every figure.
4. **Analysts** record each official *announcement*, for one station or a batch, and read the
   reports. One that's mistyped or superseded is withdrawn, since figures are never edited.

A station is *verified*, and counts once, when it has an agreed sheet with no more ballots than
voters, and no other agreed sheet differs. Sheets that an analyst has set aside play no part. An
unverified station has a `reason`.

| Reason | What to do |
|-|-|
| `no_sheet` | Have an observer submit one. |
| `awaiting_entries` | Have two clerks enter the same sheet. |
| `clerks_disagree` | Have another clerk enter it, or set it aside and submit it again. |
| `sheets_conflict` | Its agreed sheets differ, so set aside those that are wrong. |
| `more_ballots_than_voters` | Correct the register, or set the sheet aside. |

If a clerk's code isn't the one that the sheet was filed under, they get 409 `wrong_station` and keep
their try. They should tell an analyst, who can move the sheet while it's open. Only entries that
named a sheet's present station count.

## Reading the reports
### The totals and the lead
The report adds up the verified stations. A lead is safe exactly when its margin exceeds the
`ballots_at_stake` at all the others. At each, those are its registered voters, or the votes and
rejected ballots on its largest agreed sheet if those are more.

### Comparisons and gaps
A comparison sets one announcement beside the verified sheets. Each candidate's `difference` is
their announced votes less their verified ones. The gaps report sorts a contest's announcements by
these verdicts.

| Verdict | Meaning |
|-|-|
| `matches` | Every station is verified, and every figure is the same. |
| `incomplete` | Some stations are unverified, and could make up the differences. |
| `possible_copying_error` | Suggested slips account exactly for every difference. |
| `unexplained` | Nothing accounts for the rows marked `is_gap`, or there are `excess_votes` beyond the unverified stations' registered voters. |

Once all of its stations are verified, a comparison suggests the slips that fit: `swapped_digits`,
`swapped_rows`, `omitted_station` or `repeated_station`. Each says whether it `fits_subtotal`, counts
the stations at any one of which it would fit, and names the first 20.

Until then, a row is a gap if its difference is negative, beyond the unverified stations' voters, or
outside the sum of their *ranges*. A candidate's range at a station is from their lowest to their
highest figure on its agreed sheets, or from 0 to its voters if it has none. So even a difference of
0 can be a gap.

`may_omit_unverified` says that the announcement has no votes at all for its unverified stations. It
can be true of an `unexplained` announcement, as when one of those stations has an agreed sheet.

### Traces and origins
One bad figure is flagged at every level above it. A trace shows where it arose, by comparing an
announcement with its *parts*. Those are chosen from the announcements that aren't withdrawn, and
that cover some of its stations, but not all, and no others. Those with the most stations go first,
and the newest among equals, skipping any that shares a station with one already taken. Stations in
no part are *direct*.

| In a trace | Meaning |
|-|-|
| `expected` | The parts' announced votes, plus the verified votes at direct stations |
| `introduced` | Announced less expected, which is the difference that arose at this level |
| `inherited` | The parts' announced votes, less the verified votes at their stations |
| `votes_in_question` | The votes lost at this level, plus those gained beyond the unverified direct stations' voters. If more lie outside those stations' ranges, it's that number |

A trace judges `introduced` as a comparison does `difference`, with each part standing as one
verified station. It says `adds_up` in place of `matches`, since our sheets may not bear the parts out.

Origins lists the announcements that aren't withdrawn, and whose trace is `unexplained` or a
`possible_copying_error`, with the most votes in question first.

### Before you rely on a report
- **Votes that were moved on purpose often pass as a possible copying error in a large batch,**
  because some station fits by chance. A suggestion is something to follow up, and not a finding.
- **A contradicting copy gives no warning until two clerks agree on it.** Until then its station
  stays verified, and the lead may be called safe.
- **Two announcements for the same stations aren't set against each other.** While a sheet is
  missing, 400/100 and 100/400 can both be `incomplete`.
- **A total that leaves a station off its list can still match.** Check a final total's stations
  against the register.
- **A running tally can clear the right officer, as well as list the wrong one.** Parts are inferred,
  and may not be what the officer added up. Withdraw the tallies, and look at `parts` before you
  challenge anyone. An officer who corrects a part's mistake is listed too.
- **An old figure that's typed in late counts as the newer,** and so displaces its correction as a
  part. Withdraw it once it's recorded.
- **A station that's added by mistake spoils any batch that lists it.** It can't be removed, so give
  it 0 voters. It's still unverified, so the batch won't match or get suggestions.
- **A slip in an amendment can make a lead safe, and the old figure isn't kept.** If 700 voters
  become 70, only the server's log shows the change, and it has just the 70.
- **A wrong agreed sheet can cause or hide a gap** until it's set aside.
- **One paper can count at two stations** if clerks copy the code from the queue, and not the paper.

## Routes
Every route but `/healthz` needs a bearer token. An admin may also do what an analyst may.

| Who | Route | What it does |
|-|-|-|
| admin | `POST /accounts`, `GET /accounts` | Adds `{name, role}`, or lists the accounts |
| admin | `POST` or `DELETE /accounts/:id/token` | Replaces or revokes a token. For account 1, change `ADMIN_TOKEN` and restart instead |
| admin | `POST /contests` | Adds `{name, candidates, stations}`, with the whole register |
| admin | `PUT /contests/:id/stations/:code` | Adds or corrects a station: `{name, registered_voters}` |
| any | `GET /contests`, `/contests/:id`, `/contests/:id/stations` | Shows contests and registers |
| observer | `POST /contests/:id/stations/:code/sheets` | Submits a sheet. The body is a JPEG, PNG, WebP or PDF |
| any | `GET /contests/:id/sheets`, `/sheets/:id/picture` | Shows sheets, filtered by `?station=` or `?status=` (`open`, `agreed`, `set_aside`). Observers see only their own, and clerks none that are set aside |
| clerk | `GET /contests/:id/queue` | Lists the open sheets that this clerk hasn't entered |
| clerk | `POST /sheets/:id/entries` | Enters `{station, votes, rejected}` |
| analyst | `GET /sheets/:id/entries` | Shows what each clerk entered, with the `station` that they named |
| analyst | `POST /sheets/:id/set-aside` | Takes a sheet out of the count, for a `{reason}` |
| analyst | `POST /sheets/:id/move` | Files an open sheet under another station: `{station, reason}` |
| analyst | `POST /contests/:id/announcements` | Adds `{source, stations, votes}` |
| analyst | `GET /contests/:id/announcements`, `/announcements/:id` | Shows announcements as they were recorded |
| analyst | `POST /announcements/:id/withdraw` | Takes one out of the gaps report, origins and others' parts, for a `{reason}` |
| analyst | `GET /announcements/:id/comparison` | Compares one with the verified sheets |
| analyst | `GET /announcements/:id/trace` | Compares one with the announcements beneath it |
| analyst | `GET /contests/:id/report` | Gives the verified totals, the missing voters, the ballots at stake and the lead |
| analyst | `GET /contests/:id/gaps` | Sorts announcements by verdict, and lists the stations that none covers |
| analyst | `GET /contests/:id/origins` | Lists the announcements at which gaps arose |
| analyst | `GET /contests/:id/unverified`, `/contests/:id/stations/:code` | Lists the unverified stations, or shows one station's standing |

A list with `items` is a page: pass its `next` as `?after=`, and a size as `?limit=`. A refusal is
`{"error": …}`, often with a `code` or a `field`. Send an `Idempotency-Key` to retry a write safely.
NOTES.md has the finer rules.

## What's proved, and what's only tested
### Proved
The proofs cover the decisions and the arithmetic, for every input. They don't promise that a
request gets an answer.

- Each station counts once. It's verified exactly when two different clerks who both named it agree
  on every figure of one sheet, no other agreed figures differ, and it has no more ballots than voters.
- An unverified station's ballots at stake, ranges and `reason` are right. Choosing between
  `awaiting_entries` and `clerks_disagree` is only tested.
- A sheet's entries close it exactly when two different clerks agree, and an entry that names another
  station is refused. Votes that are sent by name go to the right candidates.
- Only an open sheet can be moved, and one that no two clerks agree on changes no totals or ballots at
  stake. Each sheet is shown with just its own moves.
- The report's totals, leader and margin are right, and a lead is safe exactly when its margin exceeds
  the ballots at stake. It then can't be tied or lost, whether each unverified station ends up with
  one of its agreed sheets or with any result that its voters allow. That supposes that the register
  and the verified stations stay as they are.
- A comparison shows the recorded figures under the right names, whatever it suggests. Its verdict,
  gaps and excess votes follow the rules above, and the gaps report files it under that verdict.
- Each suggested slip gives exactly the announced figures in its rows. Once all the stations are
  verified, every slip of the four kinds that fits by itself is suggested. That the verdict rests on the
  best combination of them is only tested, as are the kind, candidates and stations that a reply names.
- A trace has each station in exactly one part or as direct, and follows a comparison's rules for gaps
  and slips. Its parts, `expected`, `introduced` and `inherited` are as described above.
- Origins lists just the announcements at whose own level a gap arose. If the gaps report flags one,
  origins lists it or one beneath it. The `verdict` and `votes_in_question` that traces and origins
  show are only tested.
- The search for slips runs off the cores that serve requests, and a report on a whole contest waits
  its turn before it loads the stations.

### Checked at run time, and tested
The database refuses any write that breaks one of these rules, whoever sends it. Whoever owns its
tables can still alter them or drop the rules.

- A contest lists a station once and has a picture once, and a clerk enters a sheet once.
- No contest, account, station, sheet, entry, move or announcement is deleted or given a new id.
- Entries, moves, announced figures, candidates and roles never change. Account 1 has no stored token.
- Setting a sheet aside and withdrawing an announcement each record who and why, and are final.
- An update can't close a sheet unless two clerks who named its station agree on it, or reopen one.
- Sheets and stations stay in their contest. A sheet changes station only while it's open, and by a
  move that records who and why.

The service checks that a contest's candidates have different names whenever it adds or loads one.

### Only tested
Tests are all that check the rest, which includes these:
- The right records are loaded, passed to the proved functions, saved and shown. Generated work is
  compared with a plain model in src/model.tests.
- Each route admits just its own roles, and nothing is saved with a token that has ended.
- No reply tells a clerk a colleague's figures or an analyst's words. How long a reply takes isn't
  examined.
- Official figures never verify a station, a refused entry or move changes nothing, and an observer
  can't pass their quota.
- `may_omit_unverified` and the list of unannounced stations are right.
- People can race, retry, and go on working while reports run. The scripts in slow/ time that on
  large contests, and have to be run by hand.

## Limits
A contest may have 40 candidates and 100,000 stations, and a station's figures go up to a million.
A sheet may take 20 MiB, and an observer may have 20 at one station. A request is stopped after 30 s.

A server works out eight reports at once, and four for one account, while the rest wait their turn.
Each holds one of its 16 connections to the database, so don't set `SQL_POOL` any lower. While one
ran, clerks and observers waited 0.2 s at most.

These times are from four cores, with 13 candidates and 41,000 stations that are each announced.

| Work | Time |
|-|-|
| The totals, a comparison or a trace | Under 1 s |
| The gaps report | 1.5 s, and 20 ms more for each national announcement. It failed with 2,000 |
| Origins | 1 s |
| Origins or the nation's trace, among national running tallies | 4 s with 300, and about 20 s with 2,000. They failed with 3,500 |

In the largest contest, each announcement that's hard to explain takes about 3 s to compare and 6 s
to trace. A page of 1,000 sheets took 0.3 s with 50 moves each, and failed with 200 each. Ending a
token waits for its writes in hand, which took 1.4 s with 32 uploads of 20 MB.

## Upgrading
A new build upgrades the database when it starts. Take care if the old build didn't record each
entry's `station`:

- Stop every copy of the old build, since it would count every entry. It won't start again afterward.
- Expect clerks to be held up briefly. With 200,000 entries, that took 3 s.
- Check each sheet that already has `moves`. Its entries are taken to name the station that it has at
  the upgrade, even if they were made before it was moved.
