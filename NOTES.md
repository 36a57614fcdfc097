# Notes

## Rules that must always hold
1. A station counts, and a sheet closes as agreed, only after two different clerks who both named
   that station agree on every figure of one sheet. Official figures never verify a station, or
   change the verified totals or the lead, even if they agree with each other.
2. A station counts once, however many sheets, entries or announcements it has. In a trace it's in
   exactly one part or is direct, so every candidate's `inherited` plus `introduced` is the
   comparison's `difference`.
3. A clerk never sees the figures that another clerk entered, or an analyst's words about them.
4. An entry that names another station than its sheet's is never saved, and tells the clerk nothing
   about a colleague's figures.
5. Nothing alters the figures of an entry or an announcement, least of all a suggested explanation.
6. A lead is called safe only when it exceeds the registered voters at all unverified stations, and
   can't be tied or lost, whether each of those ends up with one of its agreed sheets or with any
   result that its registered voters allow.
7. No difference is hidden. An announcement matches only if all of its stations are verified, and
   every candidate's figure is the same as ours. A suggestion gives exactly the announced figures in
   its rows, and a difference that nothing accounts for is reported as unexplained.
8. No gap is lost. An announcement is never `incomplete` if a difference lies outside its stations'
   ranges. If it's `unexplained` or a `possible_copying_error`, and isn't withdrawn, origins lists it
   or one beneath it: a part, a part's part, and so on.
9. A sheet is filed under exactly one station at a time, and never leaves its contest. It changes
   station only by a move that stays on record, with who made it and why. A refused move changes
   nothing.
10. Setting a sheet aside and withdrawing an announcement each need a reason, and can't be undone.
11. Once a token has ended, nothing more is saved with it, even by a request that had already begun.
    Its holder can't keep it from ending.
12. No report makes a clerk's or an observer's call fail, or wait for seconds.

## Other rules
- Two clerks are two accounts. Admins are trusted to give each person one, and to keep the register
  right. Each amendment of the register is logged, and a station can't be removed from it.
  One that's added by mistake stays unverified, so give it 0 voters. Amendments aren't held to the
  limit of 100,000 stations.
- A contest's candidates and an account's role never change, and neither is deleted, even by SQL.
  Work stands after a token is revoked.
- A sheet's figures are each candidate's votes and the rejected ballots. Announcements are compared
  on votes alone.
- The two clerks have to agree on the same sheet, which then takes no more entries.
- If the first two disagree, more clerks enter the sheet, until some two agree on every figure. No
  clerk gets a second try, since that would let them guess at a match.
- A closed sheet, or one that the clerk has already entered, is refused as such whichever station
  the entry names.
- A clerk may learn that their entry closed a sheet, and so that a colleague typed the same figures.
- A station whose agreed sheet has more ballots than it has registered voters stays unverified. So
  does one whose agreed sheets conflict, until an analyst sets aside those that are wrong.
- A later copy that clerks haven't yet agreed on doesn't stop a verified station from counting.
- A team with only two clerks settles a disagreement by setting the sheet aside and submitting it
  again.
- A contest refuses a file that it already has, even for another station, unless that was set aside.
- A move with a bad reason, or a body that can't be read, gets 400 before any other refusal, as
  setting aside does. A `station` that isn't in the form of a code is one that isn't in the register.
- A running tally can be a part, since the figures can't tell us what an officer added up.
- Announcements may overlap. Of two, the newer is the one with the higher id, whenever the officers
  made them.
- A comparison only looks for copying errors once all of an announcement's stations are verified, and
  a trace once all of its direct stations are. An unverified one stops the search even with 0 voters.
- Ranges are for each candidate alone, so an announcement that takes Ama's figure from one agreed
  sheet and Kofi's from another can still be `incomplete`.
- A station that's added twice fits where the differences aren't all zero, and are exactly its votes.
  So it also fits an announcement for that station alone, whose figures are all doubled.
- A slip that fits only at some station of a batch still gives `possible_copying_error`, though it
  may fit by chance.
- A swap may be of any two digits. A figure under ten is read with a zero in front, so 7 can be 70.
- Slips in different rows can explain an announcement together. Two slips in one row, such as two
  omitted stations, are left unexplained. Where suggestions share a row, those that leave the fewest
  gaps count toward the verdict. If two choices leave as few, the order of the ballot decides which
  rows are marked as gaps, though never the verdict.
- The gaps report and origins aren't paged. README.md gives their limits.
- A tie for first place has no leader, and is never safe.
