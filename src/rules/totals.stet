// Adds up the verified stations, and says whether the others could change the lead.
import ./verification { Count, Standing, most_ballots }

pub data Station { code: Text, name: Text, registered: Count, standing: Standing }

// The most ballots that this station could yet add to the count. An agreed sheet may have more than
// the station's voters, since the register can be wrong.
pub fn Station.ballots_at_stake(self) -> Int {
  match @standing {
    :verified(_) => 0
    :unverified(pending) => max(Int(@registered), pending.agreed_ballots())
  }
}

pub spec fn is_each_once(stations: [Station]) -> Bool {
  every at in 0..stations.size {
    every earlier in 0..at { stations[earlier].code != stations[at].code }
  }
}

// A candidate is known by their row on the ballot. An unverified station has no votes.
pub spec fn votes_at(station: Station, row: Int) -> Int {
  if station.standing is :verified(figures) { figures.votes.get(row) else 0 } else { 0 }
}

pub spec fn verified_votes(stations: [Station], row: Int) -> Int {
  stations.sum(station => votes_at(station, row))
}

pub spec fn unverified_voters(stations: [Station]) -> Int {
  stations.sum(station => if station.standing is :unverified(_) { station.registered } else { 0 })
}

pub spec fn at_stake(station: Station) -> Int {
  :unverified(pending) = station.standing else return 0
  ballots = most_ballots(pending.agreed)
  if ballots > station.registered { ballots } else { station.registered }
}

pub spec fn ballots_at_stake(stations: [Station]) -> Int {
  stations.sum(station => at_stake(station))
}

pub data Totals {
  votes: List<Int>,
  unverified_stations: Int,
  unverified_voters: Int,
  ballots_at_stake: Int,
}

// Every total comes from here, so each route has to prove that it counts a station once.
pub fn add_up(stations: [Station], rows: Size) -> Totals {
  proved require is_each_once(stations)

  claim result.votes.size == rows
  claim every row in 0..rows { result.votes[row] == verified_votes(stations, row) }
  claim result.unverified_stations == stations.count(station => station.standing is :unverified(_))
  claim result.unverified_voters == unverified_voters(stations)
  claim result.ballots_at_stake == ballots_at_stake(stations)

  Totals {
    votes: List.filled_by(rows, row => add_up_row(stations, row)),
    unverified_stations: stations.count(station => station.standing is :unverified(_)),
    unverified_voters: stations.sum(station => {
      if station.standing is :verified(_) { 0 } else { Int(station.registered) }
    }),
    ballots_at_stake: stations.sum(station => station.ballots_at_stake()),
  }
}

fn add_up_row(stations: [Station], row: Size) -> Int {
  claim result == verified_votes(stations, row)

  var total = 0
  for station in stations {
    if station.standing is :verified(figures) { total += figures.votes[row] }
  }

  total
}

// A candidate's range at an unverified station is from their lowest figure on its agreed sheets to
// their highest, or from 0 to its voters if it has none. A verified station has no more to add.
pub spec fn lowest_at(station: Station, row: Int) -> Int {
  :unverified(pending) = station.standing else return 0
  pending.agreed.map(sheet => Int(sheet.votes.get(row) else 0)).min() else 0
}

pub spec fn highest_at(station: Station, row: Int) -> Int {
  :unverified(pending) = station.standing else return 0
  pending.agreed.map(sheet => Int(sheet.votes.get(row) else 0)).max() else Int(station.registered)
}

// Returns how far these votes lie outside the sum of the unverified stations' ranges.
pub spec fn outside_ranges(votes: Int, stations: [Station], row: Int) -> Int {
  max(stations.sum(station => lowest_at(station, row)) - votes, 0)
    + max(votes - stations.sum(station => highest_at(station, row)), 0)
}

pub fn distance_from_ranges(votes: Int, stations: [Station], row: Size) -> Int {
  claim result == outside_ranges(votes, stations, row)

  var low = 0, high = 0
  for at, station in stations {
    invariant low == stations[..at].sum(each => lowest_at(each, row))
    invariant high == stations[..at].sum(each => highest_at(each, row))

    :unverified(pending) = station.standing else continue
    figures = pending.agreed.map(sheet => Int(sheet.votes[row]))
    low += figures.min() else 0
    high += figures.max() else Int(station.registered)
  }

  max(low - votes, 0) + max(votes - high, 0)
}

// `leader` is none in a tie for first place. `margin` is the lead over the nearest rival.
pub data Lead { leader: Size?, margin: Int, is_safe: Bool }

pub fn Totals.lead(self) -> Lead {
  require @votes.size >= 2 and @ballots_at_stake >= 0

  claim result.is_safe == (result.margin > @ballots_at_stake)
  claim if result.leader is some(leader) {
    leader < @votes.size
      and result.margin > 0
      and every row in 0..@votes.size {
        row == leader or @votes[leader] - @votes[row] >= result.margin
      }
      and any row in 0..@votes.size { @votes[leader] - @votes[row] == result.margin }
  }

  claim if result.leader is none {
    result.margin == 0 and every row in 0..@votes.size {
      any other in 0..@votes.size { other != row and @votes[other] >= @votes[row] }
    }
  }

  var first: Size = 0, second: Size = 1
  if @votes[1] > @votes[0] { swap(edit first, edit second) }
  for row in 2..@votes.size {
    invariant first < row and second < row and first != second and @votes[first] >= @votes[second]

    // They are the top two of the rows so far.
    invariant every seen in 0..row { seen == first or @votes[seen] <= @votes[second] }

    if @votes[row] > @votes[first] {
      second = first
      first = row
    } else if @votes[row] > @votes[second] {
      second = row
    }
  }

  margin = @votes[first] - @votes[second]
  Lead {
    leader: if margin > 0 { first } else { none },
    margin,
    is_safe: margin > @ballots_at_stake,
  }
}

// `later` is the same stations after more results have come in. Those that were verified are
// unchanged, and no other gives the rival more votes than it has ballots at stake.
pub spec fn could_follow(now: [Station], later: [Station], rival: Int) -> Bool {
  now.size == later.size and every at in 0..now.size {
    if now[at].standing is :verified(_) {
      later[at] == now[at]
    } else {
      votes_at(later[at], rival) <= at_stake(now[at])
    }
  }
}

// No result within the ballots at stake undoes a safe lead. register.stet shows that this covers
// every agreed sheet.
pub proof fn safe_lead_is_never_lost(
  now: [Station],
  later: [Station],
  rows: Size,
  lead: Lead,
  rival: Size,
) {
  require is_each_once(now)
  require rows >= 2 and lead == add_up(now, rows).lead() and lead.is_safe
  require rival < rows and lead.leader != rival and could_follow(now, later, rival)

  claim lead.leader is some(row) and verified_votes(later, row) > verified_votes(later, rival)

  // The rival can gain on anyone by at most the ballots at stake.
  prove every row in 0..rows {
    verified_votes(later, row) - verified_votes(later, rival)
      >= verified_votes(now, row) - verified_votes(now, rival) - ballots_at_stake(now)
  }
}
