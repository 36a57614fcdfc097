// Loads stations with their standing. That's worked out from the entries each time, and never
// stored, so it can't be left behind when a sheet is set aside or the register is amended.
import serving
import server/db { Tx }
import ./access { Analyst }
import ./contests { Contest }
import ./database
import ./rules/register { Filed, Listed, Register }

// Returns each of the contest's stations once, in the order of their codes.
pub fn load_all(edit tx: Tx, analyst: Analyst, contest: Contest) -> Register {
  load(edit tx, analyst, contest, none)
}

// Like `load_all`, for just the stations with these codes.
pub fn load_some(edit tx: Tx, analyst: Analyst, contest: Contest, codes: [Text]) -> Register {
  load(edit tx, analyst, contest, codes)
}

fn load(edit tx: Tx, analyst: Analyst, contest: Contest, only: [Text]?) -> Register {
  // Each table has its own filter. Postgres may expect a new contest to be as small as the others,
  // and would then join its stations to its sheets by trying every pair.
  var wanted = access.stations().where("contest_id = {contest.id}")
  var sheets =
    access.sheets_to_review(analyst).where("contest_id = {contest.id} and status <> 'set_aside'")
  if only is some(codes) {
    wanted = wanted.where("code = any({codes})")
    sheets = sheets.where("station = any({codes})")
  }

  database.plan_for_values(edit tx)
  serving.yielding(
    () => Register(
      tx.all<Listed>("select * from {wanted} order by code"),
      tx.all<Text>("select station from {sheets}"),
      tx.all<Filed>("""
        select sheet.station, entry.station as named, sheet_id, clerk_id, votes, rejected
        from {access.all_entries(analyst)} join {sheets} on sheet.id = entry.sheet_id
        """),
    )
  )
}
