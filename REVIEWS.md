# Reviews

## 2027-01-08, at ef0310f
I found one bug, which shows under load. I saw no wrong total, verdict or lead, and no saved work lost.

### What I tried
All of it ran against the built server, on Postgres 15 and four cores.
- 400 random contests with moved, conflicting and overfull sheets, and 4,000 announcements with
  planted slips. Reports, comparisons, gaps, traces and origins all agreed with a separate model.
- Odd names, repeated JSON keys, bad figures and cursors, strangers, and reused idempotency keys.
- 40 clerks racing for sheets, moves racing with uploads at the quota, and 48 large uploads at once.
- Killing the server amid 2,400 writes, and retrying them with their keys. Each was saved once.
- A national queue with stale statistics, and the largest contest with five sheets at each station.

### Bug: one analyst's report makes clerks' entries and observers' uploads fail
**Input.** Contest 1 has 41,000 stations and 13 candidates. Each station is verified at 10, 11, … 22
votes, and announced singly. There are 300 running tallies, built as in test/national_count.py, but
each has 9 votes too many for the first candidate and 9 too few for the second. In contest 2, four
observers each upload a small sheet every 50 ms, and 20 clerks read their queues and enter sheets
without a pause. For 90 s, one analyst calls `GET /contests/1/gaps`, one call at a time.

**Right answer.** Valid entries and uploads get 201, and queues get 200. The report only reads
another contest, and is well within README.md's limits, which warn only that it may itself fail.

**What it did.** Every report succeeded, in about 13 to 18 s. Meanwhile 19 entries, 5 queues and
1 upload waited about 4 s and got 503, `it can't be done now`, so they have to be sent again. For
most, the log says `the transaction was idle for too long between statements, and was rolled back`.
A second run had 8, 2 and 1. In 30 s without the analyst, none of 40,000 calls failed or took 0.2 s.

`GET /announcements/:id/comparison` does it too, for test/nationwide.py's announcement once every
station is verified: 20 and 21 failures in two runs of 60 s. Origins on that contest took 12 s and
caused none. It takes a busy server. With 20 clerks who paused between entries I saw waits of up to
5 s, but no failures.

### For the owner to decide
README.md or NOTES.md names the rule behind each of these. I tried them, and they could hurt a user.
Figures are Ama/Kofi.
1. **Moved votes often pass as a copying error.** In a batch of 150 stations with random figures, I
   moved 1, 2, … 200 votes from Ama to Kofi. The gaps report called 68 of those 200 announcements
   `possible_copying_error`, with no row a gap, including the one that moved 198. It doesn't show
   that a slip fits only at some station. Should those be told apart?
2. **One paper can count at two stations.** D1 is verified at 412/98. A clerk enters a second photo
   of its paper as D1, and an analyst wrongly moves that to D2. One more clerk copies D2 from the
   queue, and the report has 824/196, safe. Without a move, it takes two such clerks. The list of
   entries doesn't show that the first named D1. This is NOTES.md's second open question.
3. **A safe lead gives no warning of a copy that contradicts it.** D1 is verified at 412/98, and D2
   has 100 voters. One clerk enters a second D1 sheet as 98/412. The report and D1's standing show no
   sign of it, and the lead is safe. When the next clerk agrees, there's no leader at all.
4. **Announcements that contradict each other aren't flagged until a sheet is verified.** D1 has no
   sheet, and is announced at 400/100 and then at 100/400. Both are `incomplete`, and origins is empty.
5. **A running tally gets an honest officer listed.** D1 to D4 are each verified at 100/50. A region
   announces 230/100 for D1 and D2, and the nation faithfully gives 430/200. Origins lists just the
   region, until a true tally of D2 to D4 is added, and then the nation too. Withdrawing the tally
   puts it right. The owner has already accepted this one.
6. **A station that's added by mistake spoils any batch that lists it,** even with 0 voters. With D1
   verified at 412/98, announcing 412/98 for both is `incomplete`, and 142/98 is `unexplained`.

### Also seen
One racing entry, of over 200,000, got 500. Postgres had rejected the update that closes its sheet
with an internal error, XX000 in `MultiXactIdCreateFromMembers`. It didn't happen again, and I don't
count it as this program's bug.
