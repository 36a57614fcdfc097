# Notes

## Rules that must always hold
1. A station counts, and a sheet closes as agreed, only after two different clerks who both named
   that station agree on every figure of one sheet. Official figures never verify a station, or
   change the verified totals or the lead, even if they agree with each other.
2. A station counts once, however many sheets, entries or announcements it has. In a trace it's in
   exactly one part or is direct, so every candidate's `inherited` plus `introduced` is the
   comparison's `difference`.
3. A clerk never sees the figures that another clerk entered, or an analyst's words about them.
4. An entry that names another station than its sheet's is never saved, and tells the clerk nothing
   about a colleague's figures.
5. Nothing alters the figures of an entry or an announcement, least of all a suggested explanation.
6. A lead is called safe only when it exceeds the registered voters at all unverified stations, and
   can't be tied or lost, whether each of those ends up with one of its agreed sheets or with any
   result that its registered voters allow.
7. No difference is hidden. An announcement matches only if all of its stations are verified, and
   every candidate's figure is the same as ours. A suggestion gives exactly the announced figures in
   its rows, and a difference that nothing accounts for is reported as unexplained.
8. No gap is lost. An announcement is never `incomplete` if a difference lies outside its stations'
   ranges. If it's `unexplained` or a `possible_copying_error`, and isn't withdrawn, origins lists it
   or one beneath it: a part, a part's part, and so on.
9. A sheet is filed under exactly one station at a time, and never leaves its contest. It changes
   station only by a move that stays on record, with who made it and why. A refused move changes
   nothing.
10. Setting a sheet aside and withdrawing an announcement each need a reason, and can't be undone.
11. Once a token has ended, nothing more is saved with it, even by a request that had already begun.
    Its holder can't keep it from ending.
12. No report makes a clerk's or an observer's call fail, or wait for seconds.

## Other rules
### Accounts and the register
- Two clerks are two accounts. Admins are trusted to give each person one, and to keep the register
  right.
- Work stands after a token is revoked, and a report that it had already begun is still sent.
- Amendments aren't held to the limit of 100,000 stations.

### Sheets and entries
- A contest refuses a file that it already has, even for another station, unless that was set aside.
- A closed sheet, or one that the clerk has already entered, is refused as such whichever station
  the entry names. A second try would let a clerk guess at a match.
- A clerk may learn that their entry closed a sheet, and so that a colleague typed the same figures.

### Moves
- A sheet may be moved any number of times. It keeps its id, picture, observer, time, entries and
  place in the queue, and counts toward its observer's copies at the new station alone.
- An entry counts again if its sheet is moved back to the station that it named. A move gives its
  clerk no second try.
- A move is refused with the first of these: 400 for a bad reason or a body that can't be read, as in
  setting aside; 404; 409 `sheet_closed`; 400 if `station` isn't in the register, or isn't a code at
  all; 409 `same_station`; and 409 `too_many_copies`.
- Wherever a moved sheet is shown, it has `moves`, oldest first, each with `from`, `to`, `analyst_id`
  and `reason`. Clerks don't get the `reason`.

### Reports
- A tie for first place has no leader, and is never safe.
- Announcements are compared on votes alone, and not on rejected ballots.
- Ranges are for each candidate alone, so an announcement that takes Ama's figure from one agreed
  sheet and Kofi's from another can still be `incomplete`.
- A station that's added twice fits where the differences aren't all zero, and are exactly its votes.
  So it also fits an announcement for that station alone, whose figures are all doubled.
- A swap may be of any two digits. A figure under ten is read with a zero in front, so 7 can be 70.
- Slips in different rows can explain an announcement together. Two slips in one row, such as two
  omitted stations, are left unexplained. Where suggestions share a row, those that leave the fewest
  gaps count toward the verdict. If two choices leave as few, the order of the ballot decides which
  rows are marked as gaps, though never the verdict.
- A trace lists its parts by id, and has `excess_votes` only if a direct station is unverified. In
  its suggestions, the subtotal is `expected` and the stations are the direct ones. Each also has
  `part_count`, and `parts` with the 20 lowest ids.
- Of origins with as many votes in question, the oldest comes first.
- The gaps report and origins aren't paged.
