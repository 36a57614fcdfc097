# Reviews

## 2027-01-08, at ef0310f
I found one bug, which shows under load. I saw no wrong total, verdict or lead, and no saved work lost.

### What I tried
All of it ran against the built server, on Postgres 15 and four cores.
- 400 random contests with moved, conflicting and overfull sheets, and 4,000 announcements with
  planted slips. Reports, comparisons, gaps, traces and origins all agreed with a separate model.
- Odd names, repeated JSON keys, bad figures and cursors, strangers, and reused idempotency keys.
- 40 clerks racing for sheets, moves racing with uploads at the quota, and 48 large uploads at once.
- Killing the server amid 2,400 writes, and retrying them with their keys. Each was saved once.
- A national queue with stale statistics, and the largest contest with five sheets at each station.

### Bug: one analyst's report makes clerks' entries and observers' uploads fail
**Input.** Contest 1 has 41,000 stations and 13 candidates. Each station is verified at 10, 11, … 22
votes, and announced singly. There are 300 running tallies, built as in test/national_count.py, but
each has 9 votes too many for the first candidate and 9 too few for the second. In contest 2, four
observers each upload a small sheet every 50 ms, and 20 clerks read their queues and enter sheets
without a pause. For 90 s, one analyst calls `GET /contests/1/gaps`, one call at a time.

**Right answer.** Valid entries and uploads get 201, and queues get 200. The report only reads
another contest, and is well within README.md's limits, which warn only that it may itself fail.

**What it did.** Every report succeeded, in about 13 to 18 s. Meanwhile 19 entries, 5 queues and
1 upload waited about 4 s and got 503, `it can't be done now`, so they have to be sent again. For
most, the log says `the transaction was idle for too long between statements, and was rolled back`.
A second run had 8, 2 and 1. In 30 s without the analyst, none of 40,000 calls failed or took 0.2 s.

`GET /announcements/:id/comparison` does it too, for test/nationwide.py's announcement once every
station is verified: 20 and 21 failures in two runs of 60 s. Origins on that contest took 12 s and
caused none. It takes a busy server. With 20 clerks who paused between entries I saw waits of up to
5 s, but no failures.

### For the owner to decide
README.md or NOTES.md names the rule behind each of these. I tried them, and they could hurt a user.
Figures are Ama/Kofi.
1. **Moved votes often pass as a copying error.** In a batch of 150 stations with random figures, I
   moved 1, 2, … 200 votes from Ama to Kofi. The gaps report called 68 of those 200 announcements
   `possible_copying_error`, with no row a gap, including the one that moved 198. It doesn't show
   that a slip fits only at some station. Should those be told apart?
2. **One paper can count at two stations.** D1 is verified at 412/98. A clerk enters a second photo
   of its paper as D1, and an analyst wrongly moves that to D2. One more clerk copies D2 from the
   queue, and the report has 824/196, safe. Without a move, it takes two such clerks. The list of
   entries doesn't show that the first named D1. This is NOTES.md's second open question.
3. **A safe lead gives no warning of a copy that contradicts it.** D1 is verified at 412/98, and D2
   has 100 voters. One clerk enters a second D1 sheet as 98/412. The report and D1's standing show no
   sign of it, and the lead is safe. When the next clerk agrees, there's no leader at all.
4. **Announcements that contradict each other aren't flagged until a sheet is verified.** D1 has no
   sheet, and is announced at 400/100 and then at 100/400. Both are `incomplete`, and origins is empty.
5. **A running tally gets an honest officer listed.** D1 to D4 are each verified at 100/50. A region
   announces 230/100 for D1 and D2, and the nation faithfully gives 430/200. Origins lists just the
   region, until a true tally of D2 to D4 is added, and then the nation too. Withdrawing the tally
   puts it right. The owner has already accepted this one.
6. **A station that's added by mistake spoils any batch that lists it,** even with 0 voters. With D1
   verified at 412/98, announcing 412/98 for both is `incomplete`, and 142/98 is `unexplained`.

### Also seen
One racing entry, of over 200,000, got 500. Postgres had rejected the update that closes its sheet
with an internal error, XX000 in `MultiXactIdCreateFromMembers`. It didn't happen again, and I don't
count it as this program's bug.

## 2027-01-08, second review, at 545e13d
I looked where the review above didn't, and found two bugs, the second of them minor. No call to the
service gave a wrong total or lead, or lost saved work. The code hasn't changed, so the bug above is
still open.

### What I tried
All of it ran against the built server, on Postgres 15 and four cores.
- Ending the tokens of an observer, a clerk and an admin while they were busy.
- Uploads that are cut short, 1,000 slow ones at once, and 60 downloads of 20 MiB at once.
- 32 analysts asking for national reports at once, and 200 clerks on two copies of the server.
- Cutting the database's connections amid 7,500 writes, which were retried with their keys on either
  copy. Each was saved once.
- Upgrading data from e6eb3ae and d4e9a95, a dump and restore, and codes in another collation.
- The database's own rules, from psql, and that each of 5,000 amendments is logged.

### Bug 1: an observer who keeps uploading can stop their token from being revoked
**Input.** A contest has 41,000 stations. Account 2, an observer, uploads over 8 connections without
a pause. Each picture is different, has 3 MB of random bytes, and goes to the next station. After
2 s, the admin calls `DELETE /accounts/2/token`.

**Right answer.** 204 once the uploads in hand have ended, none of which took half a second, and then
401 for the observer. README.md says that this route revokes a token. Revoking or replacing it is the
service's only way to stop a stolen token from flooding the clerks' queue.

**What it did.** The admin waited 30 s and got 503, `it can't be done now`. Meanwhile 2,093 more
sheets were saved, about 6 GB that can't be deleted, and afterward the token still worked. Once the
observer stopped, the same call gave 204 at once. `POST /accounts/2/token` fails in the same way.

With 6 to 12 connections and pictures of 1 or 3 MB, seven of eight runs failed, and the other took
27 s. All four with 12 connections failed. It isn't overload: revoking an idle account during the
wait took at most 0.03 s. It does take a fast link and a large register. The token ended within a
second with 4 connections, with pictures of 300 KB, or with 150 stations.

The wait hurts others too. With 16 connections sending 1 MB, and four clerks busy in another contest,
revoking took 30 s and 18 s in two runs, in which 114 and 18 valid entries got 503. The log has
Postgres's code 53200. Nothing failed in the 32 s of the same load before the admin's call.

### Bug 2, minor: the database lets a contest's candidates and an account's role change
This needs SQL access. No route does it.

**Input.** In contest 1, D1 is verified at Ama 412 and Kofi 98, and D2 has 100 voters. As the app's
database user, send:

    with d as (delete from contest where id = 1 returning *)
    insert into contest select id, name, '{Kofi,Ama}' from d

**Right answer.** A refusal, as a plain `update` gets. README.md says that the database refuses "any
insert, update or delete" that changes a contest's candidates or an account's role, "whoever sends it".

**What it did.** It was saved, and the report then gave Kofi a safe lead of 314. A like statement on
`account` made a clerk an analyst, whose old token then read a colleague's figures.

### More for the owner to decide
Each follows a rule in README.md or NOTES.md, but could hurt a user. Figures are Ama/Kofi.
1. **A copy that differs only in rejected ballots takes a gap out of the reports.** D1 has 700 voters,
   is verified at 412/98 with 3 rejected, and is announced at 50/600, which is `unexplained`. Clerks
   then agree on another observer's copy, at 412/98 with 8 rejected. The announcement becomes
   `incomplete` and origins is empty, though both sheets have the same votes. An overfull sheet hides
   one too: with 500 voters and an agreed 412/98, announcing 10/480 is `incomplete`. Should an
   announcement that contradicts every agreed sheet be flagged?
2. **A final total that leaves a station off its list raises nothing.** D1 and D2 are each verified at
   100/50, and D3 at 10/400, and each is announced singly. A final total lists just D1 and D2, at
   200/100, so the wrong candidate wins. It `matches`, and no station is unannounced. Only an analyst
   who reads it beside the report would notice.
3. **One tally can hide the votes that vanished from another.** D1 to D3 have 700 voters each, and no
   sheets. D1 and D2 are announced together at 900/100, and all three at 400/700, which origins lists
   for 500 lost votes. Adding 350/150 for D2 and D3 empties origins. README.md warns that a tally can
   get the wrong officer listed, but not that it can clear the right one.
4. **An old figure that's typed in late gets an honest officer listed.** D1 and its batch are both
   announced correctly. An analyst then records D1's earlier figure of 142/98, since corrected to
   412/98. It counts as the newer, so origins lists the batch too, for 270 votes.
5. **A slip in an amendment can make a lead safe, and only the log shows it.** D1 is verified at
   412/98. Changing D2's voters from 700 to 70 makes the lead safe. No route shows that D2 was amended,
   and neither the database nor the log keeps the 700.
