// Infers which smaller announcements an announcement was added up from.
import ./register { Positions }

pub data Announced { id: Int, stations: Positions, votes: List<Int> }

// A contest's announcements that aren't withdrawn, in the order that they're tried as parts.
// `starting_at` has, for each station, the places in that order of those whose first station it is.
pub type Collation { pub readonly ranked: List<Announced>, starting_at: List<List<Size>> }

pub fn Collation.new(station_count: Size, take current: List<Announced>) -> Collation {
  current.sort_by(each => (-each.stations.size, -each.id))
  var starting_at = List.filled(station_count, List<Size>())
  for rank, each in current { starting_at[each.stations[0]].push(rank) }
  Collation { ranked: current, starting_at }
}

// `parts` is in the order of their ids, and `direct` has the stations that are in none of them.
pub data Breakdown { parts: List<Announced>, direct: Positions }

pub fn Collation.break_down(self, whole: Announced) -> Breakdown {
  var is_free = List.filled(@starting_at.size, false)
  for at in whole.stations { is_free[at] = true }

  var parts = List<Announced>()
  for rank in @ranks_to_try(whole) {
    other = @ranked[rank]
    if other.stations.size < whole.stations.size and other.stations.all(at => is_free[at]) {
      for at in other.stations { is_free[at] = false }
      parts.push(other)
    }
  }

  parts.sort_by_int(each => each.id)
  Breakdown { parts, direct: whole.stations.filter(at => is_free[at]) }
}

// A part has to start at one of the whole's stations, so a constituency needn't try every
// announcement in the country.
fn Collation.ranks_to_try(self, whole: Announced) -> List<Size> {
  whole.stations.flat_map(at => @starting_at[at]).sorted()
}
