// Why a gap at one level was either introduced there, or is a gap in one of its parts.
part of tracing

spec fn introduced(register: Register, whole: Announced, found: Breakdown, row: Int) -> Int {
  figure(whole.votes, row)
    - announced_votes(found.parts, row)
    - register.votes_in(found.direct, row)
}

// An announcement is borne out if its unverified stations, if any, could make up its differences.
spec fn is_borne_out(register: Register, announced: Announced, rows: Int) -> Bool {
  every row in 0..rows { difference(register, announced, row) >= 0 }
    and range_list(0, rows).sum(row => difference(register, announced, row))
      <= register.missing_voters_in(announced.stations)
    and every row in 0..rows {
      register.is_in_ranges(difference(register, announced, row), announced.stations, row)
    }
}

proof fn flagged_unless_borne_out(
  announced: [Int],
  stations: [totals.Station],
  parts: [Announced],
) {
  require totals.is_each_once(stations)

  claim if comparison.compare(announced, stations, parts) returns found {
    is_flagged(found)
      != (every row in 0..announced.size { found.differences[row] >= 0 }
        and found.differences.sum() <= totals.unverified_voters(stations)
        and every row in 0..announced.size {
          totals.outside_ranges(found.differences[row], stations, row) == 0
        })
  }
}

proof fn difference_by_parts(register: Register, whole: Announced, found: Breakdown, row: Int) {
  require found.counts_each_once(whole)
    and every at in whole.stations { at < register.stations.size }

  claim difference(register, whole, row)
    == introduced(register, whole, found, row)
      + found.parts.sum(each => difference(register, each, row))

  collation.sum_by_parts(found, whole, register.stations.size, at => register.votes_of(at, row))
}

proof fn ranges_by_parts(register: Register, whole: Announced, found: Breakdown, row: Int) {
  require found.counts_each_once(whole)
    and every at in whole.stations { at < register.stations.size }
  require every each in found.parts {
    register.is_in_ranges(difference(register, each, row), each.stations, row)
  }

  require register.is_in_ranges(introduced(register, whole, found, row), found.direct, row)

  claim register.is_in_ranges(difference(register, whole, row), whole.stations, row)

  difference_by_parts(register, whole, found, row)
  collation.sum_by_parts(found, whole, register.stations.size, at => register.lowest_of(at, row))
  collation.sum_by_parts(found, whole, register.stations.size, at => register.highest_of(at, row))
  sum_le(
    found.parts,
    each => each.stations.sum(at => register.lowest_of(at, row)),
    each => difference(register, each, row),
  )
  sum_le(
    found.parts,
    each => difference(register, each, row),
    each => each.stations.sum(at => register.highest_of(at, row)),
  )
}

proof fn borne_out_by_parts(register: Register, whole: Announced, found: Breakdown, rows: Size) {
  require found.counts_each_once(whole)
    and every at in whole.stations { at < register.stations.size }
  require every each in found.parts { is_borne_out(register, each, rows) }
  require every row in 0..rows { introduced(register, whole, found, row) >= 0 }
  require range_list(0, rows).sum(row => introduced(register, whole, found, row))
    <= register.missing_voters_in(found.direct)
  require every row in 0..rows {
    register.is_in_ranges(introduced(register, whole, found, row), found.direct, row)
  }

  claim is_borne_out(register, whole, rows)

  prove every row in 0..rows {
    register.is_in_ranges(difference(register, whole, row), whole.stations, row)
  } by {
    ranges_by_parts(register, whole, found, row)
  }

  prove every row in 0..rows {
    difference(register, whole, row)
      == introduced(register, whole, found, row)
        + found.parts.sum(each => difference(register, each, row))
  } by {
    difference_by_parts(register, whole, found, row)
  }

  collation.sum_by_parts(found, whole, register.stations.size, at => register.missing_voters_of(at))
  sum_by_rows_or_columns(
    found.parts,
    range_list(0, rows),
    (each, row) => difference(register, each, row),
    each => range_list(0, rows).sum(row => difference(register, each, row)),
    row => difference(register, whole, row) - introduced(register, whole, found, row),
  )
  sum_le(
    found.parts,
    each => range_list(0, rows).sum(row => difference(register, each, row)),
    each => register.missing_voters_in(each.stations),
  )
}

proof fn flagged_is_not_borne_out(register: Register, whole: Announced, compared: Comparison) {
  require compared == comparison.compare(whole.votes, register.pick(whole.stations))
  require is_flagged(compared)

  claim not is_borne_out(register, whole, whole.votes.size)

  flagged_unless_borne_out(whole.votes, register.pick(whole.stations), [])
  prove every row in 0..whole.votes.size {
    compared.differences[row] == difference(register, whole, row)
  }
}

proof fn gap_of_no_part_is_flagged(
  register: Register,
  collation: Collation,
  whole: Announced,
  found: Trace,
  rows: Size,
) {
  require found == Trace(register, collation, whole) and rows == whole.votes.size
  require every at in whole.stations { at < register.stations.size }
  require every each in found.breakdown.parts { is_borne_out(register, each, rows) }

  claim is_flagged(found.own) or is_borne_out(register, whole, rows)

  if not is_flagged(found.own) {
    flagged_unless_borne_out(
      whole.votes,
      register.pick(found.breakdown.direct),
      found.breakdown.parts,
    )
    prove every row in 0..rows {
      found.own.differences[row] == introduced(register, whole, found.breakdown, row)
    }

    borne_out_by_parts(register, whole, found.breakdown, rows)
  }
}

proof fn gap_leads_to_origin(
  register: Register,
  collation: Collation,
  listed: List<Origin>,
  beneath: [Announced],
  whole: Announced,
  rows: Size,
) {
  require listed == origins(register, collation) and beneath.has(whole)
  require every each in beneath {
    collation.ranked.has(each)
      and each.votes.size == rows
      and every inner in collation.break_down(each).parts { beneath.has(inner) }
  }

  require every at in whole.stations { at < register.stations.size }
  require not is_borne_out(register, whole, rows)

  claim any each in beneath { listed.any(origin => origin.id == each.id) }

  decreases whole.stations.size

  found = Trace(register, collation, whole)
  if found.breakdown.parts.first_where(each => not is_borne_out(register, each, rows))
      is some(inner) {
    prove beneath.has(inner) and inner.is_inside(whole)
    gap_leads_to_origin(register, collation, listed, beneath, inner, rows)
  } else {
    gap_of_no_part_is_flagged(register, collation, whole, found, rows)
  }
}
