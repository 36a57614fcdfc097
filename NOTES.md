# Notes

## Open questions
- **Should a station count if its sheet shows more ballots than it has registered voters?** The spec
  doesn't say. If it did, one bad sheet could make a lead look safe, or overturn one that had been
  called safe. So the figures are kept, but the station stays unverified.
- **What if two copies of a station's sheet are each agreed, with different figures?** Neither
  counts until an analyst sets one aside.
- **What if the first two clerks disagree?** More clerks enter the sheet, until some two agree on
  every figure. No clerk gets a second try at a sheet, since that would let them guess at a match.

## Rules that must always hold
1. A station counts only after two different clerks agree on every figure of one of its sheets.
2. A station counts once, however many sheets, entries or announcements it has.
3. A clerk never sees the figures that another clerk entered.
4. Nothing alters the figures of an entry or an announcement, least of all a suggested explanation.
5. A lead is called safe only when it exceeds the registered voters at all unverified stations.
6. No difference is hidden. An announcement matches only if all of its stations are verified, and
   every candidate's figure is the same as ours.
