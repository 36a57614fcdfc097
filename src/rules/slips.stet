// Looks for the copying errors that would account for a difference. A difference is an announced
// figure less the verified one, and there's one for each row of the ballot.
import ./totals { Station }

pub type Slip = omitted_station | swapped_rows(Size, Size) | swapped_digits(Size)

// Returns true if this slip, where it fits, accounts for the whole of that row's difference.
pub fn Slip.covers(self, row: Int) -> Bool {
  match self {
    :omitted_station => true
    :swapped_rows(first, second) => row == first or row == second
    :swapped_digits(only) => row == only
  }
}

// Returns true if making this slip while copying `votes` gives exactly the differences in the rows
// that it covers.
pub fn Slip.fits(self, votes: [Int], differences: [Int]) -> Bool {
  match self {
    :omitted_station => every row in 0..differences.size { votes[row] + differences[row] == 0 }
    :swapped_rows(first, second) => {
      votes[first] + differences[first] == votes[second]
        and votes[second] + differences[second] == votes[first]
    }
    :swapped_digits(row) => is_digit_swap(votes[row], votes[row] + differences[row])
  }
}

pub fn Slip.fits_at(self, station: Station, differences: [Int]) -> Bool {
  station.standing is :verified(figures) and @fits(figures.votes, differences)
}

// Returns true if exchanging two digits of `recorded` gives `copied`. A figure under ten may have
// been written with a zero in front, so 7 can become 70, as 70 can become 7.
fn is_digit_swap(recorded: Int, copied: Int) -> Bool {
  // Moving digits always changes a number by a multiple of nine, which rules most pairs out at
  // once.
  if recorded == copied or (recorded - copied) % 9 != 0 { return false }

  var high = 10
  while high <= max(recorded, 10) {
    var low = 1
    while low < high {
      (high_digit, low_digit) = (recorded / high % 10, recorded / low % 10)
      if copied - recorded == (low_digit - high_digit) * (high - low) { return true }
      low *= 10
    }

    high *= 10
  }

  false
}

// In a large batch, a small difference can fit thousands of stations by chance.
const max_examples = 20

// A slip, and where it could have been made: in copying the subtotal, or at any one of
// `station_count` stations. `examples` has the positions of the first of those.
pub data Suggestion { slip: Slip, fits_subtotal: Bool, station_count: Int, examples: List<Size> }

// `subtotal` is the sum of the stations' votes. Slips that cover more rows come first.
pub fn suggest(stations: [Station], subtotal: [Int], differences: [Int]) -> List<Suggestion> {
  slips_to_try(differences)
    .map(slip => locate(slip, stations, subtotal, differences))
    .filter(found => found.fits_subtotal or found.station_count > 0)
}

fn slips_to_try(differences: [Int]) -> List<Slip> {
  var rows = List<Size>()
  for row, difference in differences {
    if difference != 0 { rows.push(row) }
  }

  if rows.is_empty() { return [] }

  var slips: List<Slip> = [:omitted_station]
  for at, first in rows {
    for second in rows[at + 1..] {
      if differences[first] == -differences[second] { slips.push(:swapped_rows(first, second)) }
    }
  }

  slips + rows.map(row => Slip.swapped_digits(row))
}

fn locate(slip: Slip, stations: [Station], subtotal: [Int], differences: [Int]) -> Suggestion {
  var station_count = 0, examples = List<Size>()
  for at, station in stations {
    if not slip.fits_at(station, differences) { continue }
    station_count += 1
    if examples.size < max_examples { examples.push(at) }
  }

  fits_subtotal = slip is not :omitted_station and slip.fits(subtotal, differences)
  Suggestion { slip, fits_subtotal, station_count, examples }
}
