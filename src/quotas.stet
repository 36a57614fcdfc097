// An observer may have only so many sheets at one station. Those that are set aside don't count.
import error
import sql
import server/db { Tx }
import server/row
import ./access { Analyst, Observer }

const max_copies = 20

// Says whose copies are counted, and where.
pub data Quota { contest_id: Int, station: Text, observer_id: Int }

// Counts a sheet that this observer is submitting, or fails with 409 if their quota is full.
pub fn add_copy(edit tx: Tx, observer: Observer, contest_id: Int, station: Str) {
  take_place(
    edit tx,
    access.own_quotas(observer),
    Quota { contest_id, station, observer_id: observer.id },
    if_full: "you've already sent {max_copies} copies for this station",
  )
}

// Stops counting one sheet.
pub fn release_copy(edit tx: Tx, analyst: Analyst, quota: Quota) {
  tx.execute("""
    update {access.quotas_to_adjust(analyst)} set copies = copies - 1
    where contest_id = {quota.contest_id} and station = {quota.station}
      and observer_id = {quota.observer_id}
    """)
}

// Counts one sheet at the station `to` instead, or fails with 409 if the quota there is full.
pub fn transfer_copy(edit tx: Tx, analyst: Analyst, from: Quota, to: Str) {
  rows = access.quotas_to_adjust(analyst)

  // Both are locked in order, or moves in opposite directions could deadlock.
  _ = tx.all<Int>("""
    select copies from {rows}
    where contest_id = {from.contest_id} and station in ({from.station}, {to})
      and observer_id = {from.observer_id}
    order by station for update
    """)

  release_copy(edit tx, analyst, from)
  take_place(
    edit tx,
    rows,
    Quota { ..from, station: to },
    if_full: "its observer already has {max_copies} copies at that station",
  )
}

// Counting the sheets would make an upload conflict with those at other stations, and each conflict
// stores a picture again. Changing a row of its own reads nothing that they write.
fn take_place(
  edit tx: Tx,
  rows: sql.Writable<access.Quotas, sql.Everyone>,
  quota: Quota,
  take if_full: error.Sentence,
) {
  copies = row.required(tx.execute_one<Int>("""
    insert into {rows} (contest_id, station, observer_id, copies)
    values ({quota.contest_id}, {quota.station}, {quota.observer_id}, 1)
    on conflict (contest_id, station, observer_id) do update set copies = quota.copies + 1
    returning copies
    """))
  if copies > max_copies { fail error.conflict(if_full, code: "too_many_copies") }
}
