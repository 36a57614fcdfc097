// Infers which smaller announcements an announcement was added up from.
part proofs/collation

import ./register { Positions }

pub data Announced { id: Int, stations: Positions, votes: List<Int> }

// Returns true if it covers some of the whole's stations, but not all, and no others.
pub spec fn Announced.is_inside(self, whole: Announced) -> Bool {
  @stations.size < whole.stations.size and every at in @stations { whole.stations.has(at) }
}

// The one with the most stations goes first, and the newest among equals.
pub spec fn Announced.goes_before(self, other: Announced) -> Bool {
  @stations.size > other.stations.size
    or (@stations.size == other.stations.size and @id >= other.id)
}

// A contest's announcements that aren't withdrawn, in the order that they're tried as parts.
// `starting_at` has, for each station, the places in that order of those whose first station it is.
pub type Collation { pub readonly ranked: List<Announced>, starting_at: List<List<Size>> }
  claim every rank in 0..@ranked.size {
    every earlier in 0..rank { @ranked[earlier].goes_before(@ranked[rank]) }
  }
  claim every rank in 0..@ranked.size { is_indexed(@ranked[rank], rank, @starting_at) }

spec fn is_indexed(announced: Announced, rank: Int, starting_at: [List<Size>]) -> Bool {
  announced.stations.size > 0
    and announced.stations[0] < starting_at.size
    and starting_at[announced.stations[0]].any(each => each == rank)
}

pub fn Collation.new(station_count: Size, take current: List<Announced>) -> Collation {
  claim is_permutation(result.ranked, old current)

  current.sort_by(each => (-each.stations.size, -each.id))
  var starting_at = List.filled(station_count, List<Size>())
  for rank, each in current { starting_at[each.stations[0]].push(rank) }
  Collation { ranked: current, starting_at }
}

// `parts` is in the order of their ids, and `direct` has the stations that are in none of them.
pub data Breakdown { parts: List<Announced>, direct: Positions }

// Returns true if each of the whole's stations is in exactly one part or is direct, and no other
// station is either.
pub spec fn Breakdown.counts_each_once(self, whole: Announced) -> Bool {
  every at: Size {
    @parts.count(each => each.stations.has(at)) + one_if(@direct.has(at))
      == one_if(whole.stations.has(at))
  }
}

pub spec fn one_if(is_so: Bool) -> Int {
  if is_so { 1 } else { 0 }
}

// Returns true if `other` is one of the parts, or shares a station with one that goes before it.
pub spec fn is_taken_or_displaced(other: Announced, parts: [Announced]) -> Bool {
  any taken in parts {
    taken.goes_before(other) and any at in other.stations { taken.stations.has(at) }
  }
}

pub fn Collation.break_down(self, whole: Announced) -> Breakdown {
  claim result.counts_each_once(whole)
  claim every each in result.parts { @ranked.has(each) and each.is_inside(whole) }
  claim every other in @ranked {
    if other.is_inside(whole) { is_taken_or_displaced(other, result.parts) }
  }

  claim every at in 1..result.parts.size { result.parts[at - 1].id <= result.parts[at].id }

  var is_free = List.filled(@starting_at.size, false)
  mark(edit is_free, whole.stations, true)

  var parts = List<Announced>()
  ranks = @ranks_to_try(whole)
  for tried, rank in ranks {
    // Each of the whole's stations is in one part so far, or is still free.
    invariant every at: Size {
      parts.count(each => each.stations.has(at)) + one_if(is_free.get(at) == true)
        == one_if(whole.stations.has(at))
    }

    // What's taken goes before all that's left, and what was skipped had to be.
    invariant every each in parts {
      every later in tried..ranks.size {
        ranks[later] >= @ranked.size or each.goes_before(@ranked[ranks[later]])
      }
    }

    invariant every done in 0..tried {
      ranks[done] < @ranked.size
        and (not @ranked[ranks[done]].is_inside(whole)
          or is_taken_or_displaced(@ranked[ranks[done]], parts))
    }

    other = @ranked[rank]
    if other.stations.size < whole.stations.size and other.stations.all(at => is_free[at]) {
      mark(edit is_free, other.stations, false)
      parts.push(other)
    }
  }

  parts.sort_by_int(each => each.id)
  Breakdown { parts, direct: whole.stations.filter(at => is_free[at]) }
}

fn mark(edit is_free: [Bool], stations: [Size], value: Bool) {
  claim every at in stations { at < is_free.size }
  claim every at in 0..is_free.size {
    is_free[at] == if stations.has(at) { value } else { (old is_free)[at] }
  }

  for at in stations { is_free[at] = value }
}

// A part has to start at one of the whole's stations, so a constituency needn't try every
// announcement in the country.
fn Collation.ranks_to_try(self, whole: Announced) -> List<Size> {
  claim every at in 0..result.size {
    every earlier in 0..at { result[earlier] <= result[at] }
  }

  claim every rank in 0..@ranked.size {
    if @ranked[rank].is_inside(whole) { result.has(rank) }
  }

  whole.stations.flat_map(at => @starting_at[at]).sorted()
}
