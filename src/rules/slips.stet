// Looks for the copying errors that would account for a difference. A difference is an announced
// figure less the expected one, and there's one for each row of the ballot. In a trace, each part
// stands as one more verified station.
part proofs/slips

import ./collation { Announced }
import ./totals { Station }

pub type Slip = omitted_station | repeated_station | swapped_rows(Size, Size) | swapped_digits(Size)

// Returns true if `accounts_for` says what this slip does to that row.
pub spec fn Slip.bears_on(self, row: Int) -> Bool {
  self is :omitted_station | :repeated_station
    or (self is :swapped_rows(first, second) and (first == row or second == row))
    or (self is :swapped_digits(only) and only == row)
}

// Returns true if this slip, where it fits, accounts for the whole of that row's difference.
pub fn Slip.covers(self, row: Int) -> Bool {
  claim result == @bears_on(row)

  match self {
    :omitted_station | :repeated_station => true
    :swapped_rows(first, second) => row == first or row == second
    :swapped_digits(only) => row == only
  }
}

// Returns true for 1, 10, 100 and so on.
pub spec fn is_place(value: Int) -> Bool {
  value == 1 or (value >= 10 and value % 10 == 0 and is_place(value / 10))
}

// Takes the digits out of these two places, and puts each back in the other's.
pub spec fn with_digits_swapped(figure: Int, high: Int, low: Int) -> Int {
  if high < 1 or low < 1 { return figure }
  (high_digit, low_digit) = (figure / high % 10, figure / low % 10)
  figure - high_digit * high - low_digit * low + low_digit * high + high_digit * low
}

// A figure under ten may have been written with a zero in front, so 7 can become 70, as 70 can
// become 7.
pub spec fn has_digits_swapped(recorded: Int, copied: Int) -> Bool {
  copied != recorded and any high: Int {
    is_place(high) and high <= max(recorded, 10) and any low: Int {
      is_place(low) and low < high and copied == with_digits_swapped(recorded, high, low)
    }
  }
}

pub spec fn figure(figures: [Int], row: Int) -> Int { figures.get(row) else 0 }

// Returns true if making this slip while copying `votes` changes something, and gives exactly the
// differences in the rows that it covers.
pub spec fn Slip.accounts_for(self, votes: [Int], differences: [Int]) -> Bool {
  match self {
    :omitted_station => differences.any(difference => difference != 0)
      and every row in 0..differences.size { differences[row] == -figure(votes, row) }
    :repeated_station => differences.any(difference => difference != 0)
      and every row in 0..differences.size { differences[row] == figure(votes, row) }
    :swapped_rows(first, second) => first < second < differences.size
      and figure(votes, first) != figure(votes, second)
      and differences[first] == figure(votes, second) - figure(votes, first)
      and differences[second] == figure(votes, first) - figure(votes, second)
    :swapped_digits(row) => row < differences.size
      and has_digits_swapped(figure(votes, row), figure(votes, row) + differences[row])
  }
}

pub spec fn Slip.accounts_at(self, station: Station, differences: [Int]) -> Bool {
  station.standing is :verified(figures) and @accounts_for(figures.votes, differences)
}

// The expected figures aren't a station's, so they can't be what was omitted or repeated.
pub spec fn Slip.accounts_in_expected(self, expected: [Int], differences: [Int]) -> Bool {
  self is not :omitted_station | :repeated_station and @accounts_for(expected, differences)
}

// What the differences have to be like for a slip to account for them, whatever the votes were.
spec fn Slip.is_worth_trying(self, differences: [Int]) -> Bool {
  match self {
    :omitted_station | :repeated_station => differences.any(difference => difference != 0)
    :swapped_rows(first, second) => first < second < differences.size
      and differences[first] != 0
      and differences[first] == -differences[second]
    :swapped_digits(row) => row < differences.size and differences[row] != 0
  }
}

fn Slip.fits(self, votes: [Int], differences: [Int]) -> Bool {
  claim if @is_worth_trying(differences) { result == @accounts_for(votes, differences) }

  match self {
    :omitted_station => every row in 0..differences.size { votes[row] + differences[row] == 0 }
    :repeated_station => every row in 0..differences.size { votes[row] == differences[row] }
    :swapped_rows(first, second) => {
      votes[first] + differences[first] == votes[second]
        and votes[second] + differences[second] == votes[first]
    }
    :swapped_digits(row) => is_digit_swap(votes[row], votes[row] + differences[row])
  }
}

fn Slip.fits_at(self, station: Station, differences: [Int]) -> Bool {
  claim if @is_worth_trying(differences) { result == @accounts_at(station, differences) }

  station.standing is :verified(figures) and @fits(figures.votes, differences)
}

fn is_digit_swap(recorded: Int, copied: Int) -> Bool {
  claim result == has_digits_swapped(recorded, copied)

  // Moving digits always changes a number by a multiple of nine, which rules most pairs out at
  // once.
  proof swap_moves_by_nines(recorded, copied)
  if recorded == copied or (recorded - copied) % 9 != 0 { return false }

  var high = 10
  while high <= max(recorded, 10) {
    invariant is_place(high) and high >= 10

    var low = 1
    while low < high {
      invariant is_place(low) and no_swap_below(recorded, copied, high, low)

      (high_digit, low_digit) = (recorded / high % 10, recorded / low % 10)
      if copied - recorded == (low_digit - high_digit) * (high - low) { return true }
      proof no_place_between(low)
      low *= 10
    }

    proof no_place_between(high)
    high *= 10
  }

  false
}

// In a large batch, a small difference can fit thousands of stations by chance.
const max_named = 20

// A slip, and where it could have been made: in copying the expected figures, or at any one of
// `station_count` stations or `part_count` parts. It names the first few of each, the stations by
// their positions among those that were searched.
pub data Suggestion {
  slip: Slip,
  fits_expected: Bool,
  station_count: Int,
  station_positions: List<Size>,
  part_count: Int = 0,
  part_ids: List<Int> = [],
}

// Returns true if the slip fits somewhere, and just where the suggestion says that it does.
pub spec fn Suggestion.is_true(
  self,
  stations: [Station],
  parts: [Announced],
  expected: [Int],
  differences: [Int],
) -> Bool {
  (@fits_expected or @station_positions.size > 0 or @part_ids.size > 0)
    and @is_located(stations, parts, expected, differences)
}

pub spec fn Suggestion.is_located(
  self,
  stations: [Station],
  parts: [Announced],
  expected: [Int],
  differences: [Int],
) -> Bool {
  @fits_expected == @slip.accounts_in_expected(expected, differences)
    and @station_count == stations.count(station => @slip.accounts_at(station, differences))
    and @station_positions.size == min(@station_count, 20)
    and every at in @station_positions {
      at < stations.size and @slip.accounts_at(stations[at], differences)
    }
    and @part_count == parts.count(each => @slip.accounts_for(each.votes, differences))
    and @part_ids.size == min(@part_count, 20)
    and every id in @part_ids {
      parts.any(each => each.id == id and @slip.accounts_for(each.votes, differences))
    }
}

pub spec fn Slip.fits_somewhere(
  self,
  stations: [Station],
  parts: [Announced],
  expected: [Int],
  differences: [Int],
) -> Bool {
  @accounts_in_expected(expected, differences)
    or stations.any(station => @accounts_at(station, differences))
    or parts.any(each => @accounts_for(each.votes, differences))
}

// `expected` is the sum of the stations' and the parts' votes. Slips that cover more rows come
// first.
pub fn suggest(
  stations: [Station],
  parts: [Announced],
  expected: [Int],
  differences: [Int],
) -> List<Suggestion> {
  claim every found in result { found.is_true(stations, parts, expected, differences) }
  claim every slip: Slip {
    if slip.fits_somewhere(stations, parts, expected, differences) {
      result.any(found => found.slip == slip)
    }
  }

  slips_to_try(differences)
    .map(slip => locate(slip, stations, parts, expected, differences))
    .filter(found => found.fits_expected or found.station_count > 0 or found.part_count > 0)
}

fn slips_to_try(differences: [Int]) -> List<Slip> {
  claim every slip: Slip { result.has(slip) == slip.is_worth_trying(differences) }

  if differences.all(difference => difference == 0) { return [] }

  var slips: List<Slip> = [:omitted_station, :repeated_station]
  for first, difference in differences {
    if difference == 0 { continue }
    for second in first + 1..differences.size {
      invariant every slip: Slip {
        slips.has(slip)
          == (slip.is_worth_trying(differences) and slip.is_listed_before(first, second))
      }

      if difference == -differences[second] { slips.push(:swapped_rows(first, second)) }
    }
  }

  for row, difference in differences {
    invariant every slip: Slip {
      slips.has(slip)
        == (slip.is_worth_trying(differences)
          and not (slip is :swapped_digits(later) and later >= row))
    }

    if difference != 0 { slips.push(:swapped_digits(row)) }
  }

  slips
}

fn locate(
  slip: Slip,
  stations: [Station],
  parts: [Announced],
  expected: [Int],
  differences: [Int],
) -> Suggestion {
  claim result.slip == slip
  claim if slip.is_worth_trying(differences) {
    result.is_located(stations, parts, expected, differences)
  }

  var station_count = 0, station_positions = List<Size>()
  for at, station in stations {
    if not slip.fits_at(station, differences) { continue }
    station_count += 1
    if station_positions.size < max_named { station_positions.push(at) }
  }

  var part_count = 0, part_ids = List<Int>()
  for each in parts {
    if not slip.fits(each.votes, differences) { continue }
    part_count += 1
    if part_ids.size < max_named { part_ids.push(each.id) }
  }

  fits_expected =
    slip is not :omitted_station | :repeated_station and slip.fits(expected, differences)
  Suggestion { slip, fits_expected, station_count, station_positions, part_count, part_ids }
}
