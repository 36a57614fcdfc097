# Parallel Count Reconciliation

An HTTP service on Postgres for election observers. Observers submit copies of the results posted at
polling stations, two clerks enter each one independently, and analysts add official announcements.
The service compares them candidate by candidate, suggests likely copying errors, and reports the
verified totals, the unexplained gaps and whether the missing stations could change the lead.

## Running it
It needs an empty database on Postgres 14 or later, and makes its own tables.

    stet build
    export ADMIN_TOKEN=$(openssl rand -hex 16)
    DATABASE_URL=postgres://USER:PASSWORD@HOST/DATABASE tmp/main &

It listens on `HOST` (127.0.0.1) and `PORT` (8080). In production, put it behind a proxy that
handles TLS, and list its public names in `HOSTS`. Several copies can share a database.

## A first count
Once the service is listening, run this in the same shell. It needs curl 7.82 or later, and jq. It
adds four accounts and a practice contest, none of which can be deleted.

```sh
api() { token=$1 route=$2; shift 2; curl -sS "127.0.0.1:${PORT:-8080}$route" -H "Authorization: Bearer $token" "$@"; }
hire() {
  id=$(api "$ADMIN_TOKEN" /accounts --json "{\"name\": \"$1\", \"role\": \"$2\"}" | jq .id)
  api "$ADMIN_TOKEN" "/accounts/$id/token" -X POST | jq -r .token
}
abena=$(hire Abena observer) efua=$(hire Efua clerk) kwame=$(hire Kwame clerk) esi=$(hire Esi analyst)

name="Practice $(openssl rand -hex 4)"
contest=$(api "$ADMIN_TOKEN" /contests --json '{"name": "'"$name"'", "candidates": ["Ama", "Kofi"], "stations": [
  {"code": "D0101", "name": "Chapel", "registered_voters": 700},
  {"code": "D0102", "name": "Market", "registered_voters": 250}]}' | jq .id)

sheet=$(api "$abena" "/contests/$contest/stations/D0101/sheets" --data-binary '%PDF- a stand-in for a scan' | jq .id)
for clerk in "$efua" "$kwame"; do
  api "$clerk" "/sheets/$sheet/entries" --json '{"station": "D0101", "votes": {"Ama": 412, "Kofi": 98},
    "rejected": 3}' | jq .sheet_status
done
announcement=$(api "$esi" "/contests/$contest/announcements" --json '{"source": "Returning officer",
  "stations": ["D0101"], "votes": {"Ama": 142, "Kofi": 98}}' | jq .id)

api "$esi" "/announcements/$announcement/comparison" | jq -c '[.verdict, .suggestions[].kind]'
api "$esi" "/contests/$contest/report" | jq -c .lead
```

It prints the lines below. The second clerk's entry closes the sheet, the official figure for Ama has
two digits swapped, and the 250 voters at the missing station can't undo her lead.

```text
"open"
"agreed"
["possible_copying_error","swapped_digits"]
{"leader":"Ama","margin":314,"is_safe":true}
```

## Routes
All but `/healthz` need a bearer token. An admin may also do what an analyst may.

| Who | Route | What it does |
|-|-|-|
| admin | `POST /accounts`, `GET /accounts` | Adds `{name, role}`, or lists the accounts |
| admin | `POST` or `DELETE /accounts/:id/token` | Replaces or revokes a token. For account 1, change `ADMIN_TOKEN` and restart instead |
| admin | `POST /contests` | Adds `{name, candidates, stations}`, with the whole register |
| admin | `PUT /contests/:id/stations/:code` | Adds or corrects a station: `{name, registered_voters}` |
| any | `GET /contests`, `/contests/:id`, `/contests/:id/stations` | Shows contests and registers |
| observer | `POST /contests/:id/stations/:code/sheets` | Submits a sheet. The body is a JPEG, PNG, WebP or PDF |
| any | `GET /contests/:id/sheets`, `/sheets/:id/picture` | Shows sheets, filtered by `?station=` or `?status=` (`open`, `agreed`, `set_aside`). Observers see only their own, and clerks none that are set aside |
| clerk | `GET /contests/:id/queue` | Lists the open sheets that this clerk hasn't entered |
| clerk | `POST /sheets/:id/entries` | Enters `{station, votes, rejected}` |
| analyst | `GET /sheets/:id/entries` | Shows what each clerk entered, with the `station` that they named |
| analyst | `POST /sheets/:id/set-aside` | Takes a sheet out of the count, for a `{reason}` |
| analyst | `POST /sheets/:id/move` | Files an open sheet under another station: `{station, reason}` |
| analyst | `POST /contests/:id/announcements` | Adds `{source, stations, votes}` |
| analyst | `GET /contests/:id/announcements`, `/announcements/:id` | Shows announcements as they were recorded |
| analyst | `POST /announcements/:id/withdraw` | Takes one out of the gaps report, origins and others' parts, for a `{reason}` |
| analyst | `GET /announcements/:id/comparison` | Compares one with the verified sheets |
| analyst | `GET /announcements/:id/trace` | Compares one with the announcements beneath it |
| analyst | `GET /contests/:id/report` | Gives the verified totals, the missing voters, the ballots at stake and the lead |
| analyst | `GET /contests/:id/gaps` | Sorts announcements by verdict, and lists the stations that none covers |
| analyst | `GET /contests/:id/origins` | Lists the announcements at which gaps arose |
| analyst | `GET /contests/:id/unverified`, `/contests/:id/stations/:code` | Lists the unverified stations, or shows one station's standing |

A list with `items` is a page: pass its `next` as `?after=`, and a size as `?limit=`. A refusal is
`{"error": …}`, often with a `code` or a `field`. Send an `Idempotency-Key` to retry a write safely.

Revoking or replacing a token waits for the writes that it has in hand, and any that come later get
401. That took about 0.1 s while its holder sent 1 MB pictures over 200 connections, and 1.4 s with
20 MB over 32. A report that it had already begun is still sent.

An entry's `station` is the code as the clerk reads it on the paper. If the sheet was filed under
another, an entry that would otherwise be taken gets 409 `wrong_station`. Nothing is saved, and the
clerk keeps their try. They should tell an analyst, who can move the sheet. This can't catch clerks
who copy the code from the queue.

A moved sheet keeps its id, picture, observer, time, entries and place in the queue, and counts
toward its observer's copies at the new station alone. A move is refused with the first of these:
404, 409 `sheet_closed` if it's agreed or set aside, 400 if `station` isn't in its contest's
register, 409 `same_station`, and 409 `too_many_copies`.

Only entries that named a sheet's present station count toward closing it, and toward that station's
standing. The others stay on record, and count again if it's moved back. Their clerks get no second
try. **Entries that were saved before the service recorded their `station` are taken to name their
sheet's station at the upgrade,** even if it had been moved, so check any such sheet that has `moves`.
With 200,000 entries, the upgrade held up clerks for 3 s. An older build won't start afterward. Stop
any that's still serving, since it would count every entry.

Wherever a moved sheet is shown, it has `moves`, oldest first, each with `from`, `to`, `analyst_id`
and `reason`. Clerks don't get the `reason`, since it could quote a colleague's figures.

A contest may have 40 candidates and 100,000 stations, and a station's figures go up to a million.
A sheet may take 20 MiB, and an observer may have 20 at one station. It may be moved any number of
times. A page of 1,000 sheets took 0.3 s with 50 moves each, and failed with 200 each.

With 41,000 stations and 13 candidates, adding an announcement, comparing it and reporting the totals
each took under a second, even just after 400 small contests. The gaps report took up to 1.5 s with
an announcement for each station, and about 20 ms more for each that covers them all. With 2,000 of
those it failed, since a request is stopped after 30 s. At the limits, each announcement that's hard
to explain takes about 3 s.

The totals, the unverified stations, gaps, origins, comparisons and traces are worked out beside the
other calls. While one ran, clerks and observers waited 0.2 s at most. A server runs eight at once,
and four for one account, and the rest wait their turn within their 30 s. Each holds one of its 16
connections to the database, so don't set `SQL_POOL` any lower.

Traces and origins were timed on four cores, with those 41,000 stations announced singly, in 276
constituencies, in 16 regions and as a whole. The running tallies grow evenly from a few stations to
nearly all. Each costs about 11 ms, or twice that if it covers the whole country.

| With | A constituency's trace | The nation's trace | Origins |
|-|-|-|-|
| No running tallies | 0.1 s | 0.9 s | 1 s |
| 146 in each constituency | 0.1 s | 3 s | 4 s |
| 300 national ones | 0.2 s | 4 s | 4 s |
| 800 | 0.4 s | 9 s | 10 s |
| 2,000 | 1 s | 19 s | 22 s |
| 3,500 | 2 s | 504 after 30 s | 504 after 30 s |

A tally that's withdrawn isn't loaded. With 100,000 stations and 40 candidates, a trace that's hard
to explain took 6 s, and so did origins with one of those.

## Reading the reports
An unverified station's `reason` is `no_sheet`, `awaiting_entries`, `clerks_disagree`,
`sheets_conflict` or `more_ballots_than_voters`. Its `ballots_at_stake` are its registered voters,
or the ballots on its largest agreed sheet if those are more. Ballots are votes plus rejected.
Sheets that are set aside, and figures that no two clerks agree on, play no part. The report has
their sum under the same name, and a lead is safe exactly when its margin exceeds that.

A comparison has a row for each candidate, whose `difference` is announced less verified. It goes by
registered voters and not by ballots at stake, so that more votes than voters still stand out.

Each candidate has a **range** at each unverified station: from their lowest to their highest figure
on its agreed sheets that aren't set aside, or from 0 to its registered voters if there are none.
While an announcement has unverified stations, a row is a gap if its `difference` is negative, beyond
their voters, or outside the sum of their ranges. So even a difference of 0 can be a gap. **A wrong
agreed sheet can cause or hide such a gap until it's set aside.**

| Verdict | Meaning |
|-|-|
| `matches` | Every station is verified, and every figure is the same |
| `incomplete` | Some stations are unverified, and could make up the differences |
| `possible_copying_error` | Suggestions account exactly for every difference |
| `unexplained` | Nothing accounts for the rows marked `is_gap`, or there are `excess_votes` beyond the unverified stations' voters |

`may_omit_unverified` says that the announcement has no votes at all for its unverified stations. It
can be true of an `unexplained` announcement, as when one of those stations has an agreed sheet.

A suggestion is `swapped_digits`, `swapped_rows`, `omitted_station` or `repeated_station`, which is
one that was added twice. It says whether the slip `fits_subtotal`, counts the stations at any one of
which it would fit, and names the first 20. It's a lead to follow up, and not a finding: in a large
batch, a small difference often fits by chance.

## Tracing a gap
One bad figure is flagged by the comparison at every level above it. A trace shows where it arose.

An announcement's **parts** are chosen from its contest's announcements that aren't withdrawn, and
that cover some of its stations, but not all, and no others. Those with the most stations are taken
first, and the newest among equals, skipping any that shares a station with one already taken.
Stations in no part are **direct**. A withdrawn announcement can still be traced.

**Parts are inferred on each request, so they may not be what the officer really added up.** For
instance, a running tally that's larger than a region is taken ahead of it. Origins can then list the
wrong officer too, for a figure that they faithfully took from that region. Withdrawing the tallies
puts it right. Look at `parts` before challenging anyone.

| In a trace | Meaning |
|-|-|
| `expected` | The parts' announced votes, plus the verified votes at direct stations |
| `introduced` | Announced less expected: the difference that arose at this level |
| `inherited` | The parts' announced votes, less the verified votes at their stations |
| `votes_in_question` | The size of all negative `introduced` figures, plus however far the positive ones together exceed the voters at unverified direct stations. If it's more, the total by which the `introduced` figures lie outside those stations' ranges |

A trace judges `introduced` as a comparison does `difference`, with each part standing as one
verified station. So only unverified direct stations stop the search for slips or excuse extra votes,
and without any there's no `excess_votes`. In place of `matches` the verdict is `adds_up`, since our
sheets may not bear the parts out. A suggestion also has `part_count`, and `parts` with the 20 lowest
ids. Its stations are the direct ones, and its subtotal is `expected`.

Origins has the `announcement_id`, `source`, `verdict` and `votes_in_question` of each announcement
that isn't withdrawn, and whose trace is `unexplained` or `possible_copying_error`. The most votes in
question come first, and the oldest among equals. An officer who corrects a part's mistake is listed
too, since their figures don't add up, though their comparison `matches`.

## What's proved, and what's tested
### Proved
The proofs cover the decisions and the arithmetic. Loading the right records from the database,
saving what was decided and copying it into a reply are only tested. No proof promises that a request
gets an answer.

The count:
- Each station counts once, and is judged by all the entries on its sheets that named it, and no
  others. Only two clerks' reading of the code keeps a second photo of its paper from counting at
  another station.
- A station is verified exactly when two different clerks who both named it agree on every figure of
  one sheet, no other agreed figures differ, and it has no more ballots than voters.
- An unverified station's `reason` is true, though choosing between `awaiting_entries` and
  `clerks_disagree` is only tested. Its ballots at stake are the greater of its voters and the
  ballots on its largest agreed sheet. Its ranges come from all of its agreed sheets, and no others.
- A sheet's entries close it exactly when two different clerks agree. Unless it's set aside, its
  figures then count, or its station's reason is `sheets_conflict` or `more_ballots_than_voters`.
  That closing it goes by just the entries that named its station is tested, and checked at run time.
- Whether an entry closes a sheet depends only on whether a colleague typed just the same.
- The check of an entry's `station` passes exactly when it's the code that the sheet was filed under
  at the time. That a refused entry saves nothing is only tested.
- Votes that are sent by name are put in the order of the ballot, with none lost or added.

Moves:
- The check of a move passes exactly when the sheet is open, and the station was found and isn't its
  own. Finding it in the register, the quota and the order of refusals are only tested.
- A station that gains or loses a sheet stays verified with the same figures, or stays unverified
  with the same ballots at stake, so long as no two clerks who named it agree on that sheet.
- Each sheet is shown with all of its own moves, and no others. That the oldest comes first is only
  tested.

The report:
- The total under each candidate's name is the sum of their votes at the verified stations. The
  counts of stations, of missing voters and of ballots at stake are right too.
- Safe or not, the leader that it names is ahead of every rival, and of the nearest by the margin.
  It names nobody only in a tie for first place.
- It calls a lead safe exactly when that candidate leads every rival by more than the ballots at
  stake. So a safe lead always exceeds the voters at the unverified stations.
- A safe lead can't be tied or lost, whether each unverified station ends up with one of the sheets
  that are already agreed there, or with any result that its registered voters allow. That supposes
  that the register doesn't change, and that verified stations stay verified. One stops counting if
  clerks agree on a conflicting copy, or if its agreed sheets are set aside.

Comparisons:
- The verified figures and the differences come from the recorded numbers, whatever is suggested,
  and each row is shown under its own candidate's name.
- A suggested slip would give exactly the announced figures in its rows. Its `fits_subtotal` and its
  count of stations are right. Naming its kind, its candidates and those stations is only tested.
- Once all of an announcement's stations are verified, every slip of the four kinds that fits is
  suggested. Two slips in one row aren't looked for.
- `matches` and `incomplete` are given exactly when the table of verdicts says so.
  `possible_copying_error` needs suggestions that share no row, and that between them account for
  every difference. That such a set is found whenever there is one is only tested.
- When all the stations are verified, `is_gap` marks just the differences that are left by one
  set of suggestions which share no row. Until then it marks those that are negative, beyond the
  missing voters or outside their ranges, and `excess_votes` is how far the extra votes together
  exceed those voters.
- An announcement is never `incomplete` if a difference lies outside its stations' ranges.
- A figure that differs from the verified total makes its announcement `unexplained`, unless a
  slip gives it or the missing voters could.
- The gaps report puts each announcement under its own verdict and no other. If that's
  `unexplained` or `possible_copying_error`, each of its differences and gaps is shown.

Traces and origins:
- Parts are chosen as "Tracing a gap" says, and listed by id. Each of the announcement's stations is
  in exactly one part or is direct.
- `expected`, `introduced` and `inherited` are as the table says, under each candidate's own name.
  The last two add up to the `difference` of a comparison with the same stations.
- A comparison's rules for gaps and slips hold for a trace too, with each part standing as a verified
  station. A slip fits each part that it names, and its count of them is right.
- Origins lists just the announcements whose unverified direct stations, if any, can't make up their
  `introduced` figures. The most votes in question come first, and the oldest among equals. The
  `verdict` and `votes_in_question` that traces and origins show are only tested.
- If an announcement's comparison is `unexplained` or `possible_copying_error`, origins lists it or
  one beneath it: a part, a part's part, and so on.

Load:
- Every comparison and trace is worked out in the library's call for long work, and so off the cores
  that serve requests. The totals, the unverified stations, gaps and origins wait their turn before
  they load a contest. That comparisons and traces do too, and that other calls then don't have to
  wait, are only tested.

### Checked at run time, and tested
The database refuses any insert, update or delete that breaks one of these, whoever sends it:
- A contest lists a station once and has a picture once, and a clerk enters a sheet once.
- The figures of entries and announcements are never changed or deleted.
- Setting a sheet aside and withdrawing an announcement each record who and why, and are final.
- An update can't close a sheet unless two clerks who named its station agree on it, or reopen one.
- A sheet has exactly one station, both stay in their contest, and neither is deleted.
- A sheet changes station only while it's open, and by a move that records who and why. A move is
  never changed or deleted.
- A contest's candidates and an account's role never change, and account 1 has no stored token.
- No contest, account, station, sheet, entry, move or announcement is deleted or given a new id, so
  no other row can take its place. Their tables can't be truncated.

Whoever owns the tables can still alter them or drop these rules, as the service's migrations do.

That a contest's candidates have different names is checked whenever it's added or loaded.

### Only tested
- Which records are saved and loaded, such as that sheets which are set aside and withdrawn
  announcements are left out. Also what each route passes to the proved functions, and what it does
  with their answers. Generated work is compared with a plain model in src/model.tests.
- That a clerk never learns another's figures, since a proof can't see what a statement returns.
  Every route, including any new one, has to give clerks and observers the same replies in two
  worlds that differ only in those figures, even for an entry with the wrong station. It has to give
  clerks the same whatever an analyst wrote, too. That doesn't compare how long a reply takes.
- Who may call each route. A new one has to refuse clerks and observers until the test lists it.
  Each listed write has to refuse a token that ends while its body is arriving. One that's
  already in the database can't be saved once the token has ended, or let a later write in first.
- That the suggestions which are chosen leave the fewest gaps, against a search of every choice.
- Which 20 stations and parts a suggestion names.
- That a trace loads every announcement that could be a part.
- That official figures never verify a station or change the report, which loads no announcement.
- `may_omit_unverified`, the stations that no announcement covers, and writing replies as JSON.
- That a refused move changes nothing, and that a move is recorded with its caller and their reason.
- Clerks and analysts who race or retry, observers who upload at once, and the largest contest, both
  alone and among many small ones.
- That a token in heavy use can be ended, and that people can work while reports run. The gate
  doesn't run the scripts in slow/, which time that on large contests.

NOTES.md has the rules that must always hold, and the smaller ones.
