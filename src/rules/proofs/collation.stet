// Why anything that's added up over an announcement's stations can be added up part by part.
part of collation

proof fn sum_at_one(only: Int, count: Size, weight: fn(Int) -> Int) {
  claim range_list(0, count).sum(at => if at == only { weight(at) } else { 0 })
    == if 0 <= only < count { weight(only) } else { 0 }
}

spec fn covers(stations: [Size], at: Int) -> Bool { stations.any(each => each == at) }

proof fn sum_over_register(stations: [Size], count: Size, weight: fn(Int) -> Int) {
  require every at in 0..stations.size {
    every earlier in 0..at { stations[earlier] < stations[at] }
  }

  require every at in stations { at < count }

  claim stations.sum(at => weight(at))
    == range_list(0, count).sum(at => if covers(stations, at) { weight(at) } else { 0 })

  if stations.last() is some(last) {
    rest = stations[..stations.size - 1]
    sum_over_register(rest, count, weight)
    sum_at_one(last, count, weight)
  }
}

proof fn sum_where_covered(parts: [Announced], at: Size, amount: Int) {
  claim parts.sum(each => if covers(each.stations, at) { amount } else { 0 })
    == amount * parts.count(each => each.stations.has(at))
}

pub proof fn sum_by_parts(found: Breakdown, whole: Announced, count: Size, weight: fn(Int) -> Int) {
  require found.counts_each_once(whole) and every at in whole.stations { at < count }

  claim whole.stations.sum(at => weight(at))
    == found.direct.sum(at => weight(at))
      + found.parts.sum(each => each.stations.sum(at => weight(at)))

  sum_over_register(whole.stations, count, weight)
  sum_over_register(found.direct, count, weight)
  prove every each in found.parts {
    each.stations.sum(at => weight(at))
      == range_list(0, count).sum(at => if covers(each.stations, at) { weight(at) } else { 0 })
  } by {
    sum_over_register(each.stations, count, weight)
  }

  prove every at in 0..count {
    found.parts.sum(each => if covers(each.stations, at) { weight(at) } else { 0 })
      == (if covers(whole.stations, at) { weight(at) } else { 0 })
        - (if covers(found.direct, at) { weight(at) } else { 0 })
  } by {
    sum_where_covered(found.parts, at, weight(at))
  }

  sum_by_rows_or_columns(
    found.parts,
    range_list(0, count),
    (each, at) => if covers(each.stations, at) { weight(at) } else { 0 },
    each => each.stations.sum(at => weight(at)),
    at => (if covers(whole.stations, at) { weight(at) } else { 0 })
      - (if covers(found.direct, at) { weight(at) } else { 0 }),
  )
}
