// Puts a contest's stored rows together, so that each station is there once with its own standing.
import sql { Row }
import ./totals { Lead, Station, is_each_once, verified_votes, votes_at }
import ./verification { Count, Entry, Figures, most_ballots }

pub data Listed is Row { code: Text, name: Text, registered_voters: Count }

// An entry, the station that its sheet is filed under, and the one that its clerk named. Those may
// differ once the sheet has been moved, and the entry then counts at neither.
pub data Filed is Row { station: Text, named: Text, entry: Entry }

pub spec fn entries_at(code: Str, filed: [Filed]) -> [Entry] {
  filed.filter(each => each.station == code and each.named == code).map(each => each.entry)
}

spec fn two_clerks_named(code: Str, figures: Figures, filed: [Filed]) -> Bool {
  any first in filed {
    first.named == code and first.entry.figures == figures and any second in filed {
      second.named == code
        and second.entry.figures == figures
        and second.entry.clerk_id != first.entry.clerk_id
    }
  }
}

pub type Register { pub readonly stations: List<Station>, positions: Map<Text, Size> }
  claim is_each_once(@stations)
  claim every code, at in @positions { at < @stations.size and @stations[at].code == code }

// `with_sheet` has the station of each sheet that isn't set aside, and `filed` has those sheets'
// entries. Any of the lists may be in any order, and may name a station many times.
pub fn Register.new(listed: [Listed], with_sheet: [Text], take filed: List<Filed>) -> Register {
  // No station is lost, since its voters would no longer stand in the way of a safe lead.
  claim every row in listed {
    any station in result.stations { station.code == row.code }
  }

  claim every station in result.stations {
    any row in listed {
      row.code == station.code
        and row.name == station.name
        and row.registered_voters == station.registered
    }
  }

  // A station is judged by all of its own entries, and no others.
  claim every station in result.stations {
    station.standing == verification.standing(
      station.registered,
      with_sheet.has(station.code),
      entries_at(station.code, old filed),
    )
  }

  // The harm to rule out: a station counts on the word of a clerk who was reading another's paper.
  claim every station in result.stations {
    if station.standing is :verified(figures) { two_clerks_named(station.code, figures, old filed) }
  }

  // Its largest agreed sheet is what a safe lead has to allow for, and they all give its ranges.
  claim every station in result.stations {
    if station.standing is :unverified(pending) {
      verification.is_most_agreed(most_ballots(pending.agreed), entries_at(station.code, old filed))
        and verification.is_all_agreed(pending.agreed, entries_at(station.code, old filed))
    }
  }

  entries = by_station(filed)
  has_sheet = Set.of(with_sheet)
  var stations = List<Station>(), positions = Map<Text, Size>()
  for row in listed {
    Listed { code, name, registered_voters: registered } = row
    if positions.has(code) { continue }
    standing = verification.standing(registered, has_sheet.has(code), entries.get(code) else [])
    positions[code] = stations.size
    stations.push(Station { code, name, registered, standing })
  }

  Register { stations, positions }
}

fn by_station(take filed: List<Filed>) -> Map<Text, List<Entry>> {
  claim every code: Text { (result.get(code) else []) == entries_at(code, old filed) }

  var entries = Map<Text, List<Entry>>()
  for at, each in take filed {
    invariant every code: Text {
      (entries.get(code) else []) == entries_at(code, (old filed)[..at])
    }

    Filed { station, named, entry } = take each
    if named == station { entries.get_or_insert(station, []).push(entry) }
  }

  entries
}

// Returns the stations that have these codes, all of which have to be in the register. They're in
// its order, which is much quicker to copy and search than that of a large tally.
pub fn Register.batch(self, codes: [Text]) -> List<Station> {
  claim is_each_once(result)
  claim every station in result { codes.has(station.code) and @stations.has(station) }
  claim every code in codes {
    any station in result { station.code == code }
  }

  @pick(@locate(codes) else panic("a station never leaves the register"))
}

// Some of a register's stations, each once and in its order. These take far less room than codes.
pub type Positions = List<Size> where every at in 1..it.size { it[at - 1] < it[at] }

// Returns none if any of the codes isn't in the register.
pub fn Register.locate(self, codes: [Text]) -> Positions? {
  claim if result is some(located) {
    every at in located { at < @stations.size and codes.has(@stations[at].code) }
      and every code in codes {
        located.any(at => at < @stations.size and @stations[at].code == code)
      }
  }

  var found = List<Size>()
  for code in codes { found.push(try @positions.get(code)) }
  found.sort()
  found.dedup()
  found
}

pub spec fn Register.votes_of(self, at: Int, row: Int) -> Int {
  if @stations.get(at) is some(station) { votes_at(station, row) } else { 0 }
}

pub spec fn Register.missing_voters_of(self, at: Int) -> Int {
  if @stations.get(at) is some(station) and station.standing is :unverified(_) {
    station.registered
  } else {
    0
  }
}

pub spec fn Register.lowest_of(self, at: Int, row: Int) -> Int {
  if @stations.get(at) is some(station) { totals.lowest_at(station, row) } else { 0 }
}

pub spec fn Register.highest_of(self, at: Int, row: Int) -> Int {
  if @stations.get(at) is some(station) { totals.highest_at(station, row) } else { 0 }
}

pub spec fn Register.votes_in(self, positions: [Size], row: Int) -> Int {
  positions.sum(at => @votes_of(at, row))
}

pub spec fn Register.missing_voters_in(self, positions: [Size]) -> Int {
  positions.sum(at => @missing_voters_of(at))
}

pub spec fn Register.is_in_ranges(self, votes: Int, positions: [Size], row: Int) -> Bool {
  positions.sum(at => @lowest_of(at, row)) <= votes <= positions.sum(at => @highest_of(at, row))
}

pub fn Register.pick(self, positions: Positions) -> List<Station> {
  claim is_each_once(result)
  claim result.size == positions.size
    and every at in 0..result.size { @stations.get(positions[at]) == result[at] }
  claim every row: Int { verified_votes(result, row) == @votes_in(positions, row) }
  claim totals.unverified_voters(result) == @missing_voters_in(positions)
  claim every votes: Int {
    every row: Int {
      (totals.outside_ranges(votes, result, row) == 0) == @is_in_ranges(votes, positions, row)
    }
  }

  positions.map(at => @stations[at])
}

// `later` is the same stations once the count is over. Those that were verified are unchanged. Each
// other has one of its agreed sheets, or gives the rival no more votes than it has voters.
spec fn could_end_as(now: [Station], later: [Station], filed: [Filed], rival: Int) -> Bool {
  now.size == later.size and every at in 0..now.size {
    if now[at].standing is :verified(_) {
      later[at] == now[at]
    } else {
      votes_at(later[at], rival) <= now[at].registered
        or (later[at].standing is :verified(figures)
          and verification.two_clerks_agree(entries_at(now[at].code, filed), figures))
    }
  }
}

// The harm to rule out: the group calls a lead safe, and then the missing stations undo it, perhaps
// by a sheet that its own clerks had already agreed on.
pub proof fn safe_lead_survives_the_count(
  listed: [Listed],
  with_sheet: [Text],
  filed: List<Filed>,
  now: Register,
  later: [Station],
  rows: Size,
  lead: Lead,
  rival: Size,
) {
  require now.stations == Register(listed, with_sheet, filed).stations
  require rows >= 2 and lead == totals.add_up(now.stations, rows).lead() and lead.is_safe
  require rival < rows and lead.leader != rival and could_end_as(now.stations, later, filed, rival)

  claim lead.leader is some(row) and verified_votes(later, row) > verified_votes(later, rival)

  totals.safe_lead_is_never_lost(now.stations, later, rows, lead, rival)
}
